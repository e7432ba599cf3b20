// Checks the containers that were found against the truck's booking.
part of verdict

// Compares the containers that were found with the booked ones.
fn check_load(verdicts: [Verdict], evidence: Evidence, booked: [Number]) -> List<Verdict> {
  require verdicts.size == evidence.containers.size

  claim result.size == if verdicts.size == 1 and booked.size == 2 { 2 } else { verdicts.size }
  claim every at, verdict in result {
    verdicts.get(at) == verdict or (verdict is :clerk(_, _, _) and has_short_list(verdict))
  }

  claim accepts_only(result, booked)
  claim if passes(result) { result == verdicts }
  claim if passes(result) and booked.size <= 2 { accepts_all(result, booked) }

  found = refer_unbooked(verdicts, evidence, booked)
  if found is [only] and booked.size == 2 { [only, not_seen(only, booked)] } else { found }
}

// Asks for a clerk where a number that isn't booked would be accepted. This comes after every other
// reason, so that it hides none of them.
fn refer_unbooked(verdicts: [Verdict], evidence: Evidence, booked: [Number]) -> List<Verdict> {
  require verdicts.size == evidence.containers.size

  // This only adds clerks, and leaves no number accepted that isn't booked, or that's on two lines.
  claim result.size == verdicts.size
  claim every at, verdict in result { is_same_or_clerk_for_any_reason(verdicts[at], verdict) }
  claim accepts_only(result, booked)

  var referred = copy verdicts
  for at, verdict in verdicts {
    invariant every done, line in referred { is_same_or_clerk_for_any_reason(verdicts[done], line) }
    invariant accepts_only(referred[..at], booked)

    :accept(accepted) = verdict else continue
    is_booked = booked.has(accepted)

    // Two lines with one number mustn't pass for two booked containers.
    if is_booked and verdicts.count(other => other == verdict) == 1 { continue }
    reason: Reason = if is_booked { :confusable } else { :not_booked }
    container = evidence.containers[at]
    referred[at] = refer(container, reason, evidence)
  }

  // A sure reading that was let off for being like a number that's now refused has to be listed.
  if referred == verdicts { referred } else { refer_unmatched(referred, evidence) }
}

// The line for the booked numbers that the only container isn't taken for.
fn not_seen(found: Verdict, booked: [Number]) -> Verdict {
  best: Number? = if found is :accept(accepted) { accepted } else { found.listed().first() }
  missing = booked.filter(valid => valid != best)
  :clerk(:not_seen, blank, missing.map(valid => Candidate { number: valid, score: 0 }))
}
