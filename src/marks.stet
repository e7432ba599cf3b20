// Gives a number that was read among marks the chance that it would have had without them. A mark
// here is a stray character, such as a `?` or a misread code, and not one from a sensor.
//
// Marks beside a number can get its last digits cut off as a code, and so cost it its points. So
// the passage is weighed once more, with nothing but the number left in each such reading.
import ./evidence { Evidence }
import ./number { Number }
import ./separate { Container }

// Returns a number that was read among marks on `best`'s container if, without them, there would be
// another container or `best` wouldn't win. `wins` says whether a container's points are enough.
pub fn hidden_rival(
  evidence: Evidence,
  best: Number,
  wins: fn(Container, Evidence) -> Bool,
) -> Number? {
  marked = evidence.sightings.filter(sighting => {
    sighting.is_whole
      and not sighting.is_clean
      and not evidence.leaders.has(sighting.number)
      and evidence.is_nearest(best, sighting.reading)
  })

  if marked.is_empty() { return none }

  cleaned = evidence.readings.map(reading => {
    marked.first_where(sighting => sighting.reading == reading)?.cleaned() else reading
  })

  containers = separate.containers(cleaned)
  unmarked = Evidence(cleaned, containers)
  still_wins =
    containers.any(container => container.best.number == best and wins(container, unmarked))
  if still_wins and unmarked.leaders.all(leader => evidence.leaders.has(leader)) { return none }
  marked.map(sighting => sighting.number).min_by(other => other.text[..])
}
