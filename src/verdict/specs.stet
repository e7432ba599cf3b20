// The terms that the claims about verdicts use. They're written apart from the code that they
// check.
part of verdict

// The truck has a load, and goes through with no clerk.
spec fn passes(verdicts: [Verdict]) -> Bool {
  not verdicts.is_empty() and verdicts.all(verdict => verdict is :accept(_))
}

spec fn has_short_list(verdict: Verdict) -> Bool {
  if verdict is :clerk(_, _, candidates) { candidates.size <= 3 } else { true }
}

// What README.md gives as the reason for every line of the passage. It's crowded if there are three
// containers even when the confusable ones are taken for one.
spec fn reason_to_stop(passage: Passage, containers: [Container]) -> Reason? {
  if not passage.has_departure { return :no_departure }
  if passage.has_overflowed { return :too_many_readings }
  distinct = containers.count(container => not container.is_confusable)
  if distinct >= 2 and containers.size >= 3 { :crowded } else { none }
}

spec fn may_accept(accepted: Number, container: Container, booked: [Number], margin: Int) -> Bool {
  is_safe(accepted, container.tally, booked, margin)
    and not container.is_confusable
    and container.is_anchored
}

// The number is valid, no other comes close, and the readings gave points to each of its
// characters.
spec fn is_safe(accepted: Number, tally: Tally, booked: [Number], margin: Int) -> Bool {
  text = accepted.text.bytes
  number.is_valid(text)
    and tally.leads_by(text, if booked.has(accepted) { margin - margin / 2 } else { margin })
    and every column in 0..11 { tally.points[column][text[column]] >= 300 }
}

// This is about the readings as they were sent, however they're then cut, sorted and lined up.
spec fn agrees_with_readings(verdicts: [Verdict], readings: [Reading], containers: Int) -> Bool {
  (if passes(verdicts) {
    every reading in readings {
      if is_surely_whole(reading) { accounts_for(verdicts, reading, readings) }
    }
  })
    and (if passes(verdicts) {
      every reading in readings {
        if opens_or_is_whole(reading) { accepts_number_read(verdicts, reading, readings) }
      }
    })
    and every verdict in verdicts {
      if verdict is :accept(accepted) { owes_nothing_to_code(accepted, readings, containers) }
    }
}

// The number that was read is accepted, or else it's no sign of another container. It is one if
// it's of an accepted number's series, or if two cameras read it and no accepted number has its
// serial.
spec fn accounts_for(verdicts: [Verdict], reading: Reading, readings: [Reading]) -> Bool {
  text = number_text(reading)
  accepts(verdicts, text, 0, 11)
    or (not accepts(verdicts, text, 0, 8)
      and (if rival.is_confirmed(reading, readings) { accepts(verdicts, text, 4, 11) }))
}

// The accepted numbers weren't all pieced together, or else one is this reading's.
spec fn accepts_number_read(verdicts: [Verdict], reading: Reading, readings: [Reading]) -> Bool {
  any verdict in verdicts {
    verdict is :accept(accepted)
      and (rival.was_read(accepted, readings) or accepted.text.bytes == number_text(reading))
  }
}

// Some accepted number is the same as `text` in these columns.
spec fn accepts(verdicts: [Verdict], text: [u8], start: Int, end: Int) -> Bool {
  any verdict in verdicts {
    verdict is :accept(accepted) and accepted.text.bytes.slice(start, end) == text.slice(start, end)
  }
}

// The number isn't just another that was read whole, with a character dropped and a code's first in
// its place, unless that's of the same series and a second container was found.
spec fn owes_nothing_to_code(accepted: Number, readings: [Reading], containers: Int) -> Bool {
  text = accepted.text.bytes
  every reading in readings {
    other = number_text(reading)
    if is_whole(reading) and phantom.may_be_dropped_from(text, other, readings) {
      other == text or (other[..8] == text[..8] and containers >= 2)
    }
  }
}

// The reading is whole and sure, and its seven digits differ in two places or more from
// those of each accepted number.
spec fn is_unmatched(reading: Reading, verdicts: [Verdict]) -> Bool {
  is_surely_whole(reading) and every verdict in verdicts {
    if verdict is :accept(accepted) {
      rival.differ_in_two_digits(accepted.text.bytes, number_text(reading))
    }
  }
}

// No accepted number may be a few bad frames of a container's best, even if that goes to a clerk.
spec fn has_no_phantom_of_any_best(
  verdicts: [Verdict],
  containers: [Container],
  readings: [Reading],
) -> Bool {
  every verdict in verdicts {
    if verdict is :accept(accepted) {
      every other in containers {
        phantom.is_more_than_bad_frames(accepted, other.best.number, readings)
      }
    }
  }
}

// No accepted number may be a few bad frames of another accepted one.
spec fn has_no_phantom_of_accepted(verdicts: [Verdict], readings: [Reading]) -> Bool {
  every a in verdicts {
    every b in verdicts {
      if a is :accept(first) and b is :accept(second) {
        phantom.is_more_than_bad_frames(first, second, readings)
      }
    }
  }
}

// Each accepted number is booked, and no other line accepts it.
spec fn accepts_only(verdicts: [Verdict], booked: [Number]) -> Bool {
  every at, verdict in verdicts {
    if verdict is :accept(accepted) {
      booked.has(accepted) and every other in 0..at { verdicts[other] != verdict }
    }
  }
}

spec fn accepts_all(verdicts: [Verdict], booked: [Number]) -> Bool {
  verdicts.size == booked.size and every valid in booked {
    any verdict in verdicts { verdict is :accept(accepted) and accepted == valid }
  }
}

spec fn is_empty_as_booked(passage: Passage) -> Bool {
  passage.readings.is_empty()
    and passage.booking is some(booking)
    and booking.numbers.is_empty()
    and passage.has_departure
    and not passage.has_overflowed
}

// The booking counts and has two numbers, and just one container was found.
spec fn lacks_container(passage: Passage, containers: [Container]) -> Bool {
  reason_to_stop(passage, containers) is none
    and containers.size == 1
    and passage.booking is some(booking)
    and booking.numbers.size == 2
}

// The line is the same, or else it asks for a clerk.
spec fn is_same_or_clerk_for_any_reason(before: Verdict, after: Verdict) -> Bool {
  after == before or (after is :clerk(_, _, _) and has_short_list(after))
}

// The line is the same, or else it asks for a clerk. That's for the reason that it already had, or
// for `inconsistent` if it had none.
spec fn is_same_or_clerk_keeping_reason(before: Verdict, after: Verdict) -> Bool {
  after == before
    or (after is :clerk(reason, _, _)
      and has_short_list(after)
      and if before is :clerk(given, _, _) { reason == given } else { reason == :inconsistent })
}
