// Decides, for each container in a passage, whether to accept a number or to ask for a clerk.
import ./align { Template, blank }
import ./gate { Passage }
import ./number { Number, width }
import ./ranking { Candidate }
import ./reading { unreadable }
import ./rival
import ./separate { Container }
import ./tally { Tally }

// How many points a number has to lead every other valid number by.
pub type Margin = Int where it >= 1

// This is more than one reading can put between two lookalikes, which is 500.
pub const default_margin: Margin = 700

// An accepted number needs more points than one perfect reading gives, and some in every column.
const min_score = 11_001
const min_column_points = 300

// The most points that the check digit may overrule. It may settle a doubtful character, but if the
// cameras are sure of a number that fails it, then the number may be painted wrongly.
const max_correction = 700

// Among enough readings, even noise has a clear leader. So a number also needs this share of the
// score that it would have if they all agreed.
const min_agreement_percent = 85

const max_containers = 2
const max_candidates = 3

// README.md explains each of these.
pub type Reason =
  | no_departure
  | too_many_readings
  | no_readings
  | unreadable
  | crowded
  | confusable
  | incomplete
  | check_digit
  | inconsistent
  | close
  | weak

pub type Verdict =
  | accept(Number)
  | clerk(reason: Reason, seen: Template, candidates: List<Candidate>)

// Returns a verdict for each container, or just one if none was found.
pub fn judge_passage(passage: Passage, margin: Margin) -> List<Verdict> {
  claim result.size == max(separate.containers(passage.readings).size, 1)
  claim result.size <= 4
  claim every verdict in result { has_short_list(verdict) }

  // No truck passes with more than two containers, or with a third line beside them.
  claim every a in 0..result.size {
    every b in 0..a {
      if result[a] is :accept(_) and result[b] is :accept(_) { result.size == 2 }
    }
  }

  claim if reason_to_stop(passage, separate.containers(passage.readings)) is some(expected) {
    every verdict in result { verdict is :clerk(reason, _, _) and reason == expected }
  }

  claim every at, verdict in result {
    if verdict is :accept(accepted) {
      separate.containers(passage.readings).get(at) is some(container)
        and is_safe(accepted, container.tally, margin)
        and not container.is_confusable
        and container.is_anchored
        and not is_contradicted(accepted, container)
        and passage.has_departure
        and not passage.has_overflowed
    }
  }

  containers = separate.containers(passage.readings)
  doubt = passage_doubt(passage, containers)
  if containers.is_empty() {
    nothing_found: Reason = if passage.readings.is_empty() { :no_readings } else { :unreadable }
    return [:clerk(doubt else nothing_found, blank, [])]
  }

  leaders = containers.map(container => ranking.best_candidates(container.tally, 1)[0].number)
  containers.map(container => {
    if doubt is some(reason) { return refer(container.tally, reason) }
    if container.is_confusable { return refer(container.tally, :confusable) }
    verdict = judge_container(container.tally, margin)
    :accept(accepted) = verdict else return verdict
    if not container.is_anchored { return refer(container.tally, :weak) }
    if is_contradicted(accepted, container) { return refer(container.tally, :inconsistent) }
    other = rival.find(passage.readings, leaders, accepted) else return verdict
    refer_with(container.tally, other)
  })
}

// If every whole reading is of some other valid number, there's no sign that they're misread. The
// parts that outvote them may be another container's.
fn is_contradicted(accepted: Number, container: Container) -> Bool {
  not container.whole_texts.is_empty()
    and container.whole_texts.all(text => text != accepted.text and Number.of(text) is not none)
}

// The number is valid, no other comes close, and the readings gave points to each of its
// characters.
spec fn is_safe(accepted: Number, tally: Tally, margin: Int) -> Bool {
  text = accepted.text.bytes
  number.is_valid(text)
    and tally.leads_by(text, margin)
    and every column in 0..11 { tally.points[column][text[column]] >= 300 }
}

spec fn has_short_list(verdict: Verdict) -> Bool {
  if verdict is :clerk(_, _, candidates) { candidates.size <= 3 } else { true }
}

// What README.md gives as the reason for every line of the passage. It's crowded if there are three
// containers even when the confusable ones are taken for one.
spec fn reason_to_stop(passage: Passage, containers: [Container]) -> Reason? {
  if not passage.has_departure { return :no_departure }
  if passage.has_overflowed { return :too_many_readings }
  distinct = containers.count(container => not container.is_confusable)
  if distinct >= 2 and containers.size >= 3 { :crowded } else { none }
}

// Returns a reason to think that the passage's readings aren't all of one truck's.
fn passage_doubt(passage: Passage, containers: [Container]) -> Reason? {
  if not passage.has_departure { return :no_departure }
  if passage.has_overflowed { return :too_many_readings }

  // The confusable ones may all be one container.
  distinct = containers.count(container => not container.is_confusable)
  fewest = if distinct < containers.size { distinct + 1 } else { distinct }
  if fewest > max_containers { :crowded } else { none }
}

fn judge_container(tally: Tally, margin: Margin) -> Verdict {
  claim if result is :accept(accepted) { is_safe(accepted, tally, margin) }
  claim has_short_list(result)

  if tally.consensus().has(unreadable) { return refer(tally, :incomplete) }

  best = ranking.best_candidates(tally, 1)[0]
  if tally.top_score() - best.score > max_correction { return refer(tally, :check_digit) }
  if best.score < min_score { return refer(tally, :weak) }
  if best.score * 100 < tally.unanimous_score * min_agreement_percent {
    return refer(tally, :inconsistent)
  }

  if ranking.lead(tally, best.number) < margin { return refer(tally, :close) }
  for column in 0..width {
    points = tally.points[column][best.number.text[column]]
    if points < min_column_points { return refer(tally, :weak) }
  }

  :accept(best.number)
}

// The check digit can fill one gap. With more, any list would be arbitrary, and mislead the clerk.
fn refer(tally: Tally, reason: Reason) -> Verdict {
  claim result is :clerk(given, _, _) and given == reason and has_short_list(result)

  seen = tally.consensus()
  gaps = seen.count(symbol => symbol == unreadable)
  :clerk(reason, seen, ranking.best_candidates(tally, if gaps <= 1 { max_candidates } else { 0 }))
}

// The rival may have too few points to be listed, but the clerk needs to see it.
fn refer_with(tally: Tally, other: Number) -> Verdict {
  claim result is :clerk(_, _, _) and has_short_list(result)

  var candidates = ranking.best_candidates(tally, max_candidates)
  if not candidates.any(candidate => candidate.number == other) {
    candidates[max_candidates - 1] = Candidate { number: other, score: tally.score(other) }
  }

  :clerk(:inconsistent, tally.consensus(), candidates)
}
