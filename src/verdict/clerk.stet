// Makes the lines for a clerk, and chooses the candidates that they list.
part of verdict

const max_candidates = 3

// The clerk's line for a container. Numbers that were read may have too few points to be listed,
// but the clerk needs to see them. So there's always room for two, and first for the `contender`.
fn refer(
  container: Container,
  reason: Reason,
  evidence: Evidence,
  contender: Number? = none,
) -> Verdict {
  claim result is :clerk(given, _, _) and given == reason and has_short_list(result)

  var wanted = numbers_read(container, evidence).filter(valid => valid != contender)
  if contender is some(other) { wanted.insert(0, other) }
  wanted.truncate(max_candidates - 1)

  // The check digit can fill one gap. With more, any list would be arbitrary, and mislead the
  // clerk.
  tally = container.tally
  if tally.consensus().count(symbol => symbol == unreadable) <= 1 {
    wanted.extend(ranking.best_candidates(tally, max_candidates).map(candidate => candidate.number))
  }

  clerk_line(reason, tally, wanted)
}

// A number that was surely read, and that's unlike each accepted one, may be a second container's.
// Unless a clerk is already told of it, it holds up the nearest container and joins its list.
fn refer_unmatched(verdicts: [Verdict], evidence: Evidence) -> List<Verdict> {
  require verdicts.size == evidence.containers.size

  // This only adds clerks.
  claim result.size == verdicts.size
  claim every at, verdict in result { is_same_or_clerk_keeping_reason(verdicts[at], verdict) }

  claim if passes(result) {
    result == verdicts
      and every reading in evidence.readings { not is_unmatched(reading, verdicts) }
  }

  // Any other passage is left alone.
  claim result == verdicts or any reading in evidence.readings { is_unmatched(reading, verdicts) }

  accepted = verdicts.filter_map(verdict => if verdict is :accept(valid) { valid } else { none })
  unmatched = rival.unmatched(evidence, accepted)
  listed = verdicts.flat_map(verdict => verdict.listed())
  unlisted = unmatched.filter(sighting => not listed.has(sighting.number))
  var referred = copy verdicts
  if unlisted.is_empty() { return referred }

  leaders = evidence.leaders
  needed = Set.of(unmatched.map(sighting => sighting.number))
  assigned = unlisted.map(sighting => (nearest(sighting.reading, leaders), sighting.number))
  for at, container in evidence.containers {
    invariant every done in 0..at {
      if assigned[0].0 == leaders[done] { referred[done] is :clerk(_, _, _) }
    }

    added =
      assigned.filter_map(((leader, valid)) => if leader == leaders[at] { valid } else { none })
    if added.is_empty() { continue }
    referred[at] = make_room(verdicts[at], container, evidence, added, needed)
  }

  prove not passes(referred)
  referred
}

// Makes a clerk's line of the verdict, and finds room in its list for `added`. Its best candidate
// stays. Then come those that are `needed`, those that were read in some other way, and the rest.
fn make_room(
  verdict: Verdict,
  container: Container,
  evidence: Evidence,
  added: [Number],
  needed: Set<Number>,
) -> Verdict {
  claim result is :clerk(_, _, _) and is_same_or_clerk_keeping_reason(verdict, result)

  (reason, listed) = if verdict is :clerk(given, _, _) {
    (given, verdict.listed())
  } else {
    (Reason.inconsistent, refer(container, :inconsistent, evidence).listed())
  }

  var in_readings = numbers_read(container, evidence)
  if rival.find(evidence, container.best.number) is some(other) { in_readings.push(other) }
  wanted = best_first(listed + added, container.tally).sorted_by(
    valid => (valid != listed.first(), not needed.has(valid), not in_readings.has(valid))
  )
  clerk_line(reason, container.tally, wanted)
}

// Lists as many of the `wanted` numbers as there's room for, taking them in that order.
fn clerk_line(reason: Reason, tally: Tally, wanted: [Number]) -> Verdict {
  claim result is :clerk(given, _, _) and given == reason and has_short_list(result)

  listed = best_first(Set.of(wanted).keys().first_items(max_candidates), tally)
  :clerk(
    reason,
    tally.consensus(),
    listed.map(valid => Candidate { number: valid, score: tally.score(valid) }),
  )
}

// The numbers that were read for the container, best first.
fn numbers_read(container: Container, evidence: Evidence) -> List<Number> {
  best_first(rival.numbers_read(evidence, container.best.number), container.tally)
}

// Ties are in alphabetical order.
fn best_first(numbers: [Number], tally: Tally) -> List<Number> {
  numbers.sorted_by(valid => (-tally.score(valid), valid.text[..]))
}

// The numbers on a clerk's line, best first.
fn Verdict.listed(self) -> List<Number> {
  :clerk(_, _, candidates) = self else return []
  candidates.map(candidate => candidate.number)
}
