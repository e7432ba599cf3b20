// Shows that a passage's verdicts agree with its readings, if no accepted number has a rival.
part of verdict

spec fn are_unrivaled(verdicts: [Verdict], readings: [Reading], leaders: [Number]) -> Bool {
  every at, verdict in verdicts {
    if verdict is :accept(accepted) {
      leaders.get(at) == accepted
        and rival.is_unrivaled(accepted, readings, leaders)
        and every other in leaders { phantom.is_more_than_bad_frames(accepted, other, readings) }
    }
  }
}

proof fn unrivaled_agree(verdicts: [Verdict], readings: [Reading], leaders: [Number]) {
  require verdicts.size == leaders.size, are_unrivaled(verdicts, readings, leaders)
  claim agrees_with_readings(verdicts, readings, verdicts.size)

  prove every reading in readings {
    if passes(verdicts) and is_surely_whole(reading) { accounts_for(verdicts, reading, readings) }
  } by {
    is_accounted_for(verdicts, readings, leaders, reading)
  }

  prove every reading in readings {
    if passes(verdicts) and opens_or_is_whole(reading) {
      accepts_number_read(verdicts, reading, readings)
    }
  } by {
    is_not_overruled(verdicts, readings, leaders, reading)
  }
}

// The number is a leader, or else the leader that it's nearest to has dismissed it.
proof fn is_accounted_for(
  verdicts: [Verdict],
  readings: [Reading],
  leaders: [Number],
  reading: Reading,
) {
  require verdicts.size == leaders.size, are_unrivaled(verdicts, readings, leaders)
  require passes(verdicts), readings.has(reading), is_surely_whole(reading)
  claim accounts_for(verdicts, reading, readings)

  text = number_text(reading)
  if leaders.find_where(leader => leader.text.bytes == text) is some(at) {
    // Every leader was accepted.
    prove verdicts[at] is :accept(accepted)
      and accepted.text.bytes.slice(0, 11) == text.slice(0, 11)
  } else if rival.is_confirmed(reading, readings) {
    at = leaders.find(nearest(reading, leaders) else leaders[0]) else 0
    prove verdicts[at] is :accept(accepted)
      and accepted.text.bytes.slice(4, 11) == text.slice(4, 11)
  }
}

// The number is a leader, or else the leader that it's nearest to was read in one piece.
proof fn is_not_overruled(
  verdicts: [Verdict],
  readings: [Reading],
  leaders: [Number],
  reading: Reading,
) {
  require verdicts.size == leaders.size, are_unrivaled(verdicts, readings, leaders)
  require passes(verdicts), readings.has(reading), opens_or_is_whole(reading)
  claim accepts_number_read(verdicts, reading, readings)

  at = leaders.find_where(leader => leader.text.bytes == number_text(reading))
    else leaders.find(nearest(reading, leaders) else leaders[0])
    else 0
  prove verdicts[at] is :accept(accepted)
    and (rival.was_read(accepted, readings) or accepted.text.bytes == number_text(reading))
}
