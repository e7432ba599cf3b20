// Decides, for each container in a passage, whether to accept a number or to ask for a clerk.
//
// A line gets the first reason that applies to it, and `judge_passage` tries them in this order:
//
// 1. `passage_doubt`, for every line: no_departure, too_many_readings, crowded.
// 2. If no container was found: no_readings, unreadable.
// 3. `judge_container`: confusable, then the reasons from `points_doubt`, then inconsistent for a
//    rival, weak for a character that wasn't read in its place, and confusable for a phantom.
// 4. `refer_unmatched`: inconsistent, for a sure number that's unlike each accepted one.
// 5. `check_load`: not_booked, or confusable for one booked number on two lines, and then step 4
//    again. It adds any not_seen line last.
part verdict/clerk, verdict/load, verdict/specs, verdict/proofs

import ./align { Template, blank }
import ./evidence { Evidence, nearest }
import ./gate { Passage }
import ./marks
import ./number { Number, width }
import ./phantom
import ./ranking { Candidate }
import ./reading { Reading, unreadable }
import ./rival
import ./separate { Container }
import ./sighting { is_surely_whole, is_whole, number_text, opens_or_is_whole }
import ./tally { Tally, was_seen }

// How many points a number has to lead every other valid number by. A booked one needs half.
pub type Margin = Int where it >= 1

// This is more than one reading can put between two lookalikes, which is 500.
pub const default_margin: Margin = 700

// An accepted number needs more points than one perfect reading gives, and some in every column. If
// it's booked, and has a sure clean reading, it only needs those in every column.
const min_score = 11_001
const min_column_points = 300

// The most points that the check digit may overrule. It may settle a doubtful character, but if the
// cameras are sure of a number that fails it, then the number may be painted wrongly.
const max_correction = 700

// Among enough readings, even noise has a clear leader. So a number also needs this share of the
// score that it would have if they all agreed.
const min_agreement_percent = 85

const max_containers = 2

// README.md explains each of these.
pub type Reason =
  | no_departure
  | too_many_readings
  | no_readings
  | unreadable
  | crowded
  | confusable
  | incomplete
  | check_digit
  | inconsistent
  | close
  | weak
  | not_booked
  | not_seen

pub type Verdict =
  | accept(Number)
  | empty
  | clerk(reason: Reason, seen: Template, candidates: List<Candidate>)

// Returns a verdict for each container, or just one if none was found. If two were booked and only
// one was found, there's a second verdict for the other.
pub fn judge_passage(passage: Passage, margin: Margin) -> List<Verdict> {
  claim result.size
    == if lacks_container(passage, separate.containers(passage.readings)) {
      2
    } else {
      max(separate.containers(passage.readings).size, 1)
    }

  claim result.size <= 4
  claim every verdict in result { has_short_list(verdict) }

  // No truck passes with more than two containers, or with a third line beside them.
  claim every a in 0..result.size {
    every b in 0..a {
      if result[a] is :accept(_) and result[b] is :accept(_) { result.size == 2 }
    }
  }

  claim if reason_to_stop(passage, separate.containers(passage.readings)) is some(expected) {
    every verdict in result { verdict is :clerk(reason, _, _) and reason == expected }
  }

  claim every at, verdict in result {
    if verdict is :accept(accepted) {
      separate.containers(passage.readings).get(at) is some(container)
        and may_accept(accepted, container, passage.booking?.numbers else [], margin)
        and passage.has_departure
        and not passage.has_overflowed
    }
  }

  claim agrees_with_readings(result, passage.readings, separate.containers(passage.readings).size)

  // No truck passes if a number was surely read that's two digits or more from each accepted one.
  claim if passes(result) {
    every reading in passage.readings { not is_unmatched(reading, result) }
  }

  // No container is added by a few frames that dropped a digit of another and went on to its code.
  claim has_no_phantom_of_any_best(result, separate.containers(passage.readings), passage.readings)
  claim has_no_phantom_of_accepted(result, passage.readings)

  // The check digit makes up no character.
  claim every verdict in result {
    if verdict is :accept(accepted) {
      every column in 0..11 { was_seen(accepted.text[column], passage.readings) }
    }
  }

  // Only booked numbers are accepted, and a truck that passes has each of them just once.
  claim if passage.booking is some(booking) { accepts_only(result, booking.numbers) }
  claim if passage.booking is some(booking) and passes(result) {
    accepts_all(result, booking.numbers)
  }

  // A truck passes as empty only if it's booked so and no camera read anything.
  claim if result.has(:empty) { result.size == 1 and is_empty_as_booked(passage) }

  containers = separate.containers(passage.readings)
  doubt = passage_doubt(passage, containers)
  booking = if doubt is none { passage.booking } else { none }
  booked = booking?.numbers else []
  if containers.is_empty() {
    if passage.readings.is_empty() and booking is not none and booked.is_empty() { return [:empty] }
    nothing_found: Reason = if passage.readings.is_empty() { :no_readings } else { :unreadable }
    verdict: Verdict = :clerk(doubt else nothing_found, blank, [])
    return refer_unmatched([verdict], Evidence(passage.readings, [separate.no_container]))
  }

  evidence = Evidence(passage.readings, containers)
  verdicts = if doubt is some(reason) {
    containers.map(container => refer(container, reason, evidence))
  } else {
    judge_all(evidence, booked, margin)
  }

  judged = refer_unmatched(verdicts, evidence)

  // With a third container beside two accepted ones, the passage would have been crowded.
  prove every a in 0..judged.size {
    every b in 0..a {
      if judged[a] is :accept(_) and judged[b] is :accept(_) { judged.size == 2 }
    }
  }

  if booking is none { judged } else { check_load(judged, evidence, booked) }
}

// Returns a reason to think that the passage's readings aren't all of one truck's.
fn passage_doubt(passage: Passage, containers: [Container]) -> Reason? {
  if not passage.has_departure { return :no_departure }
  if passage.has_overflowed { return :too_many_readings }

  // The confusable ones may all be one container.
  distinct = containers.count(container => not container.is_confusable)
  fewest = if distinct < containers.size { distinct + 1 } else { distinct }
  if fewest > max_containers { :crowded } else { none }
}

// Judges each container, in a passage that's in no doubt.
fn judge_all(evidence: Evidence, booked: [Number], margin: Margin) -> List<Verdict> {
  claim result.size == evidence.containers.size
  claim every at, verdict in result {
    has_short_list(verdict)
      and verdict is not :empty
      and if verdict is :accept(accepted) {
        may_accept(accepted, evidence.containers[at], booked, margin)
      } else {
        true
      }
  }

  claim agrees_with_readings(result, evidence.readings, evidence.containers.size)
  claim has_no_phantom_of_accepted(result, evidence.readings)
    and has_no_phantom_of_any_best(result, evidence.containers, evidence.readings)

  var verdicts = List<Verdict>()
  for container in evidence.containers {
    // The lemma below takes this from each container to the whole passage.
    invariant are_unrivaled(verdicts, evidence.readings, evidence.leaders)

    verdicts.push(judge_container(container, evidence, booked, margin))
  }

  proof unrivaled_agree(verdicts, evidence.readings, evidence.leaders)
  verdicts
}

// Accepts the container's best number, or gives the first reason not to.
fn judge_container(
  container: Container,
  evidence: Evidence,
  booked: [Number],
  margin: Margin,
) -> Verdict {
  claim has_short_list(result) and result is not :empty
  claim if result is :accept(accepted) {
    accepted == container.best.number
      and may_accept(accepted, container, booked, margin)
      and rival.is_unrivaled(accepted, evidence.readings, evidence.leaders)
      and every other in evidence.leaders {
        phantom.is_more_than_bad_frames(accepted, other, evidence.readings)
      }
  }

  if container.is_confusable { return refer(container, :confusable, evidence) }
  if points_doubt(container, evidence, booked, margin) is some(reason) {
    return refer(container, reason, evidence)
  }

  best = container.best.number
  contender = rival.find(evidence, best)
    else marks.hidden_rival(evidence, best, (other, unmarked) => {
      points_doubt(other, unmarked, booked, margin) is none
    })

  if contender is not none { return refer(container, :inconsistent, evidence, contender) }
  if not container.is_anchored { return refer(container, :weak, evidence) }
  if evidence.leaders.any(other => phantom.may_be_bad_frames(best, other, evidence)) {
    return refer(container, :confusable, evidence)
  }

  :accept(best)
}

// Returns the first reason that the container's points give not to accept its best number.
fn points_doubt(
  container: Container,
  evidence: Evidence,
  booked: [Number],
  margin: Margin,
) -> Reason? {
  claim if result is none {
    is_safe(container.best.number, container.tally, booked, margin)
  }

  Container { tally, best, .. } = container
  if tally.consensus().has(unreadable) { return :incomplete }
  if tally.top_score() - best.score > max_correction { return :check_digit }

  is_booked = booked.has(best.number)
  if best.score < min_score and not (is_booked and evidence.has_sure_clean(best.number)) {
    return :weak
  }

  if best.score * 100 < tally.unanimous_score * min_agreement_percent { return :inconsistent }

  min_lead = if is_booked { margin.ceil_div(2) } else { margin }
  if ranking.lead(tally, best.number) < min_lead { return :close }
  for column in 0..width {
    if tally.points[column][best.number.text[column]] < min_column_points { return :weak }
  }

  none
}
