// Decides, for each container in a passage, whether to accept a number or to ask for a clerk.
import ./align { Template, blank }
import ./evidence { Evidence, nearest }
import ./gate { Passage }
import ./marks
import ./number { Number, width }
import ./phantom
import ./ranking { Candidate }
import ./reading { Reading, unreadable }
import ./rival
import ./separate { Container }
import ./sighting { is_surely_whole, is_whole, number_text, opens_or_is_whole }
import ./tally { Tally, was_seen }

// How many points a number has to lead every other valid number by. A booked one needs half.
pub type Margin = Int where it >= 1

// This is more than one reading can put between two lookalikes, which is 500.
pub const default_margin: Margin = 700

// An accepted number needs more points than one perfect reading gives, and some in every column. If
// it's booked, and has a sure clean reading, it only needs those in every column.
const min_score = 11_001
const min_column_points = 300

// The most points that the check digit may overrule. It may settle a doubtful character, but if the
// cameras are sure of a number that fails it, then the number may be painted wrongly.
const max_correction = 700

// Among enough readings, even noise has a clear leader. So a number also needs this share of the
// score that it would have if they all agreed.
const min_agreement_percent = 85

const max_containers = 2
const max_candidates = 3

// README.md explains each of these.
pub type Reason =
  | no_departure
  | too_many_readings
  | no_readings
  | unreadable
  | crowded
  | confusable
  | incomplete
  | check_digit
  | inconsistent
  | close
  | weak
  | not_booked
  | not_seen

pub type Verdict =
  | accept(Number)
  | empty
  | clerk(reason: Reason, seen: Template, candidates: List<Candidate>)

// Returns a verdict for each container, or just one if none was found. If two were booked and only
// one was found, there's a second verdict for the other.
pub fn judge_passage(passage: Passage, margin: Margin) -> List<Verdict> {
  claim result.size
    == if lacks_container(passage, separate.containers(passage.readings)) {
      2
    } else {
      max(separate.containers(passage.readings).size, 1)
    }

  claim result.size <= 4
  claim every verdict in result { has_short_list(verdict) }

  // No truck passes with more than two containers, or with a third line beside them.
  claim every a in 0..result.size {
    every b in 0..a {
      if result[a] is :accept(_) and result[b] is :accept(_) { result.size == 2 }
    }
  }

  claim if reason_to_stop(passage, separate.containers(passage.readings)) is some(expected) {
    every verdict in result { verdict is :clerk(reason, _, _) and reason == expected }
  }

  claim every at, verdict in result {
    if verdict is :accept(accepted) {
      separate.containers(passage.readings).get(at) is some(container)
        and may_accept(accepted, container, passage.booking?.numbers else [], margin)
        and passage.has_departure
        and not passage.has_overflowed
    }
  }

  claim agrees_with_readings(result, passage.readings, separate.containers(passage.readings).size)

  // No truck passes if a number was surely read that's two digits or more from each accepted one.
  claim if passes(result) {
    every reading in passage.readings { not is_unmatched(reading, result) }
  }

  // No container is added by a few frames that dropped a digit of another and went on to its code.
  claim are_told_from(result, separate.containers(passage.readings), passage.readings)
  claim are_told_apart(result, passage.readings)

  // The check digit makes up no character.
  claim every verdict in result {
    if verdict is :accept(accepted) {
      every column in 0..11 { was_seen(accepted.text[column], passage.readings) }
    }
  }

  // Only booked numbers are accepted, and a truck that passes has each of them just once.
  claim if passage.booking is some(booking) { accepts_only(result, booking.numbers) }
  claim if passage.booking is some(booking) and passes(result) {
    accepts_all(result, booking.numbers)
  }

  // A truck passes as empty only if it's booked so and no camera read anything.
  claim if result.has(:empty) { result.size == 1 and is_empty_as_booked(passage) }

  containers = separate.containers(passage.readings)
  doubt = passage_doubt(passage, containers)
  booking = if doubt is none { passage.booking } else { none }
  booked = booking?.numbers else []
  if containers.is_empty() {
    if passage.readings.is_empty() and booking is not none and booked.is_empty() { return [:empty] }
    nothing_found: Reason = if passage.readings.is_empty() { :no_readings } else { :unreadable }
    verdict: Verdict = :clerk(doubt else nothing_found, blank, [])
    return refer_unmatched([verdict], Evidence(passage.readings, [separate.no_container]))
  }

  evidence = Evidence(passage.readings, containers)
  verdicts = if doubt is some(reason) {
    containers.map(container => refer(container, reason, evidence))
  } else {
    judge_all(evidence, booked, margin)
  }

  judged = refer_unmatched(verdicts, evidence)

  // With a third container beside two accepted ones, the passage would have been crowded.
  prove every a in 0..judged.size {
    every b in 0..a {
      if judged[a] is :accept(_) and judged[b] is :accept(_) { judged.size == 2 }
    }
  }

  if booking is none { judged } else { check_load(judged, evidence, booked) }
}

// Returns a reason to think that the passage's readings aren't all of one truck's.
fn passage_doubt(passage: Passage, containers: [Container]) -> Reason? {
  if not passage.has_departure { return :no_departure }
  if passage.has_overflowed { return :too_many_readings }

  // The confusable ones may all be one container.
  distinct = containers.count(container => not container.is_confusable)
  fewest = if distinct < containers.size { distinct + 1 } else { distinct }
  if fewest > max_containers { :crowded } else { none }
}

fn judge_all(evidence: Evidence, booked: [Number], margin: Margin) -> List<Verdict> {
  claim result.size == evidence.containers.size
  claim every at, verdict in result {
    has_short_list(verdict)
      and verdict is not :empty
      and if verdict is :accept(accepted) {
        may_accept(accepted, evidence.containers[at], booked, margin)
      } else {
        true
      }
  }

  claim agrees_with_readings(result, evidence.readings, evidence.containers.size)
  claim are_told_apart(result, evidence.readings)
    and are_told_from(result, evidence.containers, evidence.readings)

  var verdicts = List<Verdict>()
  for container in evidence.containers {
    invariant are_unrivaled(verdicts, evidence.readings, evidence.leaders)

    verdicts.push(judge_container(container, evidence, booked, margin))
  }

  proof unrivaled_agree(verdicts, evidence.readings, evidence.leaders)
  verdicts
}

// Accepts the container's best number, or gives the first reason not to.
fn judge_container(
  container: Container,
  evidence: Evidence,
  booked: [Number],
  margin: Margin,
) -> Verdict {
  claim has_short_list(result) and result is not :empty
  claim if result is :accept(accepted) {
    accepted == container.best.number
      and may_accept(accepted, container, booked, margin)
      and rival.is_unrivaled(accepted, evidence.readings, evidence.leaders)
      and every other in evidence.leaders {
        phantom.is_more_than_bad_frames(accepted, other, evidence.readings)
      }
  }

  if container.is_confusable { return refer(container, :confusable, evidence) }
  if points_doubt(container, evidence, booked, margin) is some(reason) {
    return refer(container, reason, evidence)
  }

  best = container.best.number
  contender = rival.find(evidence, best)
    else marks.hidden_rival(evidence, best, (other, unmarked) => {
      points_doubt(other, unmarked, booked, margin) is none
    })

  if contender is not none { return refer(container, :inconsistent, evidence, contender) }
  if not container.is_anchored { return refer(container, :weak, evidence) }
  if evidence.leaders.any(other => phantom.may_be_bad_frames(best, other, evidence)) {
    return refer(container, :confusable, evidence)
  }

  :accept(best)
}

// Returns the first reason that the container's points give not to accept its best number.
fn points_doubt(
  container: Container,
  evidence: Evidence,
  booked: [Number],
  margin: Margin,
) -> Reason? {
  claim if result is none {
    is_safe(container.best.number, container.tally, booked, margin)
  }

  Container { tally, best, .. } = container
  if tally.consensus().has(unreadable) { return :incomplete }
  if tally.top_score() - best.score > max_correction { return :check_digit }

  is_booked = booked.has(best.number)
  if best.score < min_score and not (is_booked and evidence.has_sure_clean(best.number)) {
    return :weak
  }

  if best.score * 100 < tally.unanimous_score * min_agreement_percent { return :inconsistent }

  min_lead = if is_booked { margin.ceil_div(2) } else { margin }
  if ranking.lead(tally, best.number) < min_lead { return :close }
  for column in 0..width {
    if tally.points[column][best.number.text[column]] < min_column_points { return :weak }
  }

  none
}

// Compares the containers that were found with the booked ones.
fn check_load(verdicts: [Verdict], evidence: Evidence, booked: [Number]) -> List<Verdict> {
  require verdicts.size == evidence.containers.size

  claim result.size == if verdicts.size == 1 and booked.size == 2 { 2 } else { verdicts.size }
  claim every at, verdict in result {
    verdicts.get(at) == verdict or (verdict is :clerk(_, _, _) and has_short_list(verdict))
  }

  claim accepts_only(result, booked)
  claim if passes(result) { result == verdicts }
  claim if passes(result) and booked.size <= 2 { accepts_all(result, booked) }

  found = refer_unbooked(verdicts, evidence, booked)
  if found is [only] and booked.size == 2 { [only, not_seen(only, booked)] } else { found }
}

// The line for the booked numbers that the only container isn't taken for.
fn not_seen(found: Verdict, booked: [Number]) -> Verdict {
  best: Number? = match found {
    :accept(accepted) => accepted
    :empty => none
    :clerk(_, _, candidates) => candidates.first()?.number
  }

  missing = booked.filter(valid => valid != best)
  :clerk(:not_seen, blank, missing.map(valid => Candidate { number: valid, score: 0 }))
}

// Asks for a clerk where a number that isn't booked would be accepted. This comes after every other
// reason, so that it hides none of them.
fn refer_unbooked(verdicts: [Verdict], evidence: Evidence, booked: [Number]) -> List<Verdict> {
  require verdicts.size == evidence.containers.size

  // This only adds clerks, and leaves no number accepted that isn't booked, or that's on two lines.
  claim result.size == verdicts.size
  claim every at, verdict in result { is_kept_or_referred(verdicts[at], verdict) }
  claim accepts_only(result, booked)

  var referred = copy verdicts
  for at, verdict in verdicts {
    invariant every done, line in referred { is_kept_or_referred(verdicts[done], line) }
    invariant accepts_only(referred[..at], booked)

    :accept(accepted) = verdict else continue
    is_booked = booked.has(accepted)

    // Two lines with one number mustn't pass for two booked containers.
    if is_booked and verdicts.count(other => other == verdict) == 1 { continue }
    reason: Reason = if is_booked { :confusable } else { :not_booked }
    container = evidence.containers[at]
    referred[at] = refer(container, reason, evidence)
  }

  // A sure reading that was let off for being like a number that's now refused has to be listed.
  if referred == verdicts { referred } else { refer_unmatched(referred, evidence) }
}

// A number that was surely read, and that's unlike each accepted one, may be a second container's.
// Unless a clerk is already told of it, it holds up the nearest container and joins its list.
fn refer_unmatched(verdicts: [Verdict], evidence: Evidence) -> List<Verdict> {
  require verdicts.size == evidence.containers.size

  // This only adds clerks.
  claim result.size == verdicts.size
  claim every at, verdict in result { only_adds_clerk(verdicts[at], verdict) }

  claim if passes(result) {
    result == verdicts
      and every reading in evidence.readings { not is_unmatched(reading, verdicts) }
  }

  // Any other passage is left alone.
  claim result == verdicts or any reading in evidence.readings { is_unmatched(reading, verdicts) }

  accepted = verdicts.filter_map(verdict => if verdict is :accept(valid) { valid } else { none })
  unmatched = rival.unmatched(evidence, accepted)
  listed = verdicts.flat_map(verdict => verdict.listed())
  unlisted = unmatched.filter(sighting => not listed.has(sighting.number))
  var referred = copy verdicts
  if unlisted.is_empty() {
    prove if passes(verdicts) { unmatched.is_empty() }
    prove every valid in accepted {
      any verdict in verdicts { verdict is :accept(other) and other == valid }
    }

    return referred
  }

  leaders = evidence.leaders
  needed = Set.of(unmatched.map(sighting => sighting.number))
  assigned = unlisted.map(sighting => (nearest(sighting.reading, leaders), sighting.number))
  for at, container in evidence.containers {
    invariant every done in 0..at {
      if assigned[0].0 == leaders[done] { referred[done] is :clerk(_, _, _) }
    }

    added =
      assigned.filter_map(((leader, valid)) => if leader == leaders[at] { valid } else { none })
    if added.is_empty() { continue }
    referred[at] = make_room(verdicts[at], container, evidence, added, needed)
  }

  prove not passes(referred)
  referred
}

// Makes a clerk's line of the verdict, and finds room in its list for `added`. Its best candidate
// stays. Then come those that are `needed`, those that were read in some other way, and the rest.
fn make_room(
  verdict: Verdict,
  container: Container,
  evidence: Evidence,
  added: [Number],
  needed: Set<Number>,
) -> Verdict {
  claim result is :clerk(_, _, _) and only_adds_clerk(verdict, result)

  (reason, listed) = if verdict is :clerk(given, _, _) {
    (given, verdict.listed())
  } else {
    (Reason.inconsistent, refer(container, :inconsistent, evidence).listed())
  }

  var in_readings = numbers_read(container, evidence)
  if rival.find(evidence, container.best.number) is some(other) { in_readings.push(other) }
  wanted = best_first(listed + added, container.tally).sorted_by(
    valid => (valid != listed.first(), not needed.has(valid), not in_readings.has(valid))
  )
  clerk_line(reason, container.tally, wanted)
}

// The line is the same, or else it asks for a clerk, for the same reason as before if it had one.
spec fn only_adds_clerk(before: Verdict, after: Verdict) -> Bool {
  after == before
    or (after is :clerk(reason, _, _)
      and has_short_list(after)
      and if before is :clerk(given, _, _) { reason == given } else { reason == :inconsistent })
}

// The line is the same, or else it asks for a clerk.
spec fn is_kept_or_referred(before: Verdict, after: Verdict) -> Bool {
  after == before or (after is :clerk(_, _, _) and has_short_list(after))
}

// Each accepted number is booked, and no other line accepts it.
spec fn accepts_only(verdicts: [Verdict], booked: [Number]) -> Bool {
  every at, verdict in verdicts {
    if verdict is :accept(accepted) {
      booked.has(accepted) and every other in 0..at { verdicts[other] != verdict }
    }
  }
}

spec fn accepts_all(verdicts: [Verdict], booked: [Number]) -> Bool {
  verdicts.size == booked.size and every valid in booked {
    any verdict in verdicts { verdict is :accept(accepted) and accepted == valid }
  }
}

spec fn may_accept(accepted: Number, container: Container, booked: [Number], margin: Int) -> Bool {
  is_safe(accepted, container.tally, booked, margin)
    and not container.is_confusable
    and container.is_anchored
}

// The number is valid, no other comes close, and the readings gave points to each of its
// characters.
spec fn is_safe(accepted: Number, tally: Tally, booked: [Number], margin: Int) -> Bool {
  text = accepted.text.bytes
  number.is_valid(text)
    and tally.leads_by(text, if booked.has(accepted) { margin - margin / 2 } else { margin })
    and every column in 0..11 { tally.points[column][text[column]] >= 300 }
}

// This is about the readings as they were sent, however they're then cut, sorted and lined up.
spec fn agrees_with_readings(verdicts: [Verdict], readings: [Reading], containers: Int) -> Bool {
  (if passes(verdicts) {
    every reading in readings {
      if is_surely_whole(reading) { accounts_for(verdicts, reading, readings) }
    }
  })
    and (if passes(verdicts) {
      every reading in readings {
        if opens_or_is_whole(reading) { accepts_number_read(verdicts, reading, readings) }
      }
    })
    and every verdict in verdicts {
      if verdict is :accept(accepted) { owes_nothing_to_code(accepted, readings, containers) }
    }
}

// The truck has a load, and goes through with no clerk.
spec fn passes(verdicts: [Verdict]) -> Bool {
  not verdicts.is_empty() and verdicts.all(verdict => verdict is :accept(_))
}

// The number that was read is accepted, or else it's no sign of another container. It is one if
// it's of an accepted number's series, or if two cameras read it and no accepted number has its
// serial.
spec fn accounts_for(verdicts: [Verdict], reading: Reading, readings: [Reading]) -> Bool {
  text = number_text(reading)
  accepts(verdicts, text, 0, 11)
    or (not accepts(verdicts, text, 0, 8)
      and (if rival.is_confirmed(reading, readings) { accepts(verdicts, text, 4, 11) }))
}

// The reading is surely of a whole number, and its seven digits differ in two places or more from
// those of each accepted number.
spec fn is_unmatched(reading: Reading, verdicts: [Verdict]) -> Bool {
  is_surely_whole(reading) and every verdict in verdicts {
    if verdict is :accept(accepted) {
      rival.differ_in_two_digits(accepted.text.bytes, number_text(reading))
    }
  }
}

// The accepted numbers weren't all pieced together, or else one is this reading's.
spec fn accepts_number_read(verdicts: [Verdict], reading: Reading, readings: [Reading]) -> Bool {
  any verdict in verdicts {
    verdict is :accept(accepted)
      and (rival.was_read(accepted, readings) or accepted.text.bytes == number_text(reading))
  }
}

// Some accepted number is the same as `text` in these columns.
spec fn accepts(verdicts: [Verdict], text: [u8], start: Int, end: Int) -> Bool {
  any verdict in verdicts {
    verdict is :accept(accepted) and accepted.text.bytes.slice(start, end) == text.slice(start, end)
  }
}

// The number isn't just another that was read whole, with a character dropped and a code's first in
// its place, unless that's of the same series and a second container was found.
spec fn owes_nothing_to_code(accepted: Number, readings: [Reading], containers: Int) -> Bool {
  text = accepted.text.bytes
  every reading in readings {
    other = number_text(reading)
    if is_whole(reading) and phantom.may_be_dropped_from(text, other, readings) {
      other == text or (other[..8] == text[..8] and containers >= 2)
    }
  }
}

spec fn are_told_from(verdicts: [Verdict], containers: [Container], readings: [Reading]) -> Bool {
  every verdict in verdicts {
    if verdict is :accept(accepted) {
      every other in containers {
        phantom.is_more_than_bad_frames(accepted, other.best.number, readings)
      }
    }
  }
}

spec fn are_told_apart(verdicts: [Verdict], readings: [Reading]) -> Bool {
  every a in verdicts {
    every b in verdicts {
      if a is :accept(first) and b is :accept(second) {
        phantom.is_more_than_bad_frames(first, second, readings)
      }
    }
  }
}

spec fn has_short_list(verdict: Verdict) -> Bool {
  if verdict is :clerk(_, _, candidates) { candidates.size <= 3 } else { true }
}

// What README.md gives as the reason for every line of the passage. It's crowded if there are three
// containers even when the confusable ones are taken for one.
spec fn reason_to_stop(passage: Passage, containers: [Container]) -> Reason? {
  if not passage.has_departure { return :no_departure }
  if passage.has_overflowed { return :too_many_readings }
  distinct = containers.count(container => not container.is_confusable)
  if distinct >= 2 and containers.size >= 3 { :crowded } else { none }
}

spec fn is_empty_as_booked(passage: Passage) -> Bool {
  passage.readings.is_empty()
    and passage.booking is some(booking)
    and booking.numbers.is_empty()
    and passage.has_departure
    and not passage.has_overflowed
}

// The booking counts and has two numbers, and just one container was found.
spec fn lacks_container(passage: Passage, containers: [Container]) -> Bool {
  reason_to_stop(passage, containers) is none
    and containers.size == 1
    and passage.booking is some(booking)
    and booking.numbers.size == 2
}

// The clerk's line for a container. Numbers that were read may have too few points to be listed,
// but the clerk needs to see them. So there's always room for two, and first for the `contender`.
fn refer(
  container: Container,
  reason: Reason,
  evidence: Evidence,
  contender: Number? = none,
) -> Verdict {
  claim result is :clerk(given, _, _) and given == reason and has_short_list(result)

  var wanted = numbers_read(container, evidence).filter(valid => valid != contender)
  if contender is some(other) { wanted.insert(0, other) }
  wanted.truncate(max_candidates - 1)

  // The check digit can fill one gap. With more, any list would be arbitrary, and mislead the
  // clerk.
  tally = container.tally
  if tally.consensus().count(symbol => symbol == unreadable) <= 1 {
    wanted.extend(ranking.best_candidates(tally, max_candidates).map(candidate => candidate.number))
  }

  clerk_line(reason, tally, wanted)
}

// Lists as many of the `wanted` numbers as there's room for, taking them in that order.
fn clerk_line(reason: Reason, tally: Tally, wanted: [Number]) -> Verdict {
  claim result is :clerk(given, _, _) and given == reason and has_short_list(result)

  listed = best_first(Set.of(wanted).keys().first_items(max_candidates), tally)
  :clerk(
    reason,
    tally.consensus(),
    listed.map(valid => Candidate { number: valid, score: tally.score(valid) }),
  )
}

// Ties are in alphabetical order.
fn best_first(numbers: [Number], tally: Tally) -> List<Number> {
  numbers.sorted_by(valid => (-tally.score(valid), valid.text[..]))
}

// The numbers on a clerk's line, best first.
fn Verdict.listed(self) -> List<Number> {
  :clerk(_, _, candidates) = self else return []
  candidates.map(candidate => candidate.number)
}

// The numbers that were read for the container, best first.
fn numbers_read(container: Container, evidence: Evidence) -> List<Number> {
  best_first(rival.numbers_read(evidence, container.best.number), container.tally)
}

spec fn are_unrivaled(verdicts: [Verdict], readings: [Reading], leaders: [Number]) -> Bool {
  every at, verdict in verdicts {
    if verdict is :accept(accepted) {
      leaders.get(at) == accepted
        and rival.is_unrivaled(accepted, readings, leaders)
        and every other in leaders { phantom.is_more_than_bad_frames(accepted, other, readings) }
    }
  }
}

proof fn unrivaled_agree(verdicts: [Verdict], readings: [Reading], leaders: [Number]) {
  require verdicts.size == leaders.size, are_unrivaled(verdicts, readings, leaders)
  claim agrees_with_readings(verdicts, readings, verdicts.size)

  prove every reading in readings {
    if passes(verdicts) and is_surely_whole(reading) { accounts_for(verdicts, reading, readings) }
  } by {
    is_accounted_for(verdicts, readings, leaders, reading)
  }

  prove every reading in readings {
    if passes(verdicts) and opens_or_is_whole(reading) {
      accepts_number_read(verdicts, reading, readings)
    }
  } by {
    is_not_overruled(verdicts, readings, leaders, reading)
  }
}

// The number is a leader, or else the leader that it's nearest to has dismissed it.
proof fn is_accounted_for(
  verdicts: [Verdict],
  readings: [Reading],
  leaders: [Number],
  reading: Reading,
) {
  require verdicts.size == leaders.size, are_unrivaled(verdicts, readings, leaders)
  require passes(verdicts), readings.has(reading), is_surely_whole(reading)
  claim accounts_for(verdicts, reading, readings)

  text = number_text(reading)
  if leaders.find_where(leader => leader.text.bytes == text) is some(at) {
    // Every leader was accepted.
    prove verdicts[at] is :accept(accepted)
      and accepted.text.bytes.slice(0, 11) == text.slice(0, 11)
  } else if rival.is_confirmed(reading, readings) {
    at = leaders.find(nearest(reading, leaders) else leaders[0]) else 0
    prove verdicts[at] is :accept(accepted)
      and accepted.text.bytes.slice(4, 11) == text.slice(4, 11)
  }
}

// The number is a leader, or else the leader that it's nearest to was read whole.
proof fn is_not_overruled(
  verdicts: [Verdict],
  readings: [Reading],
  leaders: [Number],
  reading: Reading,
) {
  require verdicts.size == leaders.size, are_unrivaled(verdicts, readings, leaders)
  require passes(verdicts), readings.has(reading), opens_or_is_whole(reading)
  claim accepts_number_read(verdicts, reading, readings)

  at = leaders.find_where(leader => leader.text.bytes == number_text(reading))
    else leaders.find(nearest(reading, leaders) else leaders[0])
    else 0
  prove verdicts[at] is :accept(accepted)
    and (rival.was_read(accepted, readings) or accepted.text.bytes == number_text(reading))
}
