// What the rules about one passage go by, worked out once for all of them.
import ./align { Placement }
import ./number { Number }
import ./reading { Reading }
import ./separate { Container }
import ./sighting { Sighting, are_sightings_of, count_alike }

pub type Evidence {
  pub readonly readings: [Reading],        // as they were sent, with any size codes
  pub readonly sightings: List<Sighting>,  // one for each reading that has a valid number
  pub readonly containers: [Container],
  pub readonly leaders: List<Number>,  // each container's best number
}
  claim are_sightings_of(@sightings, @readings)
  claim count_alike(@sightings, @readings)
  claim @leaders.size == @containers.size
  claim every at, container in @containers { @leaders[at] == container.best.number }

pub fn Evidence.new(readings: [Reading], containers: [Container]) -> Evidence {
  claim result.readings == readings and result.containers == containers

  Evidence {
    readings,
    sightings: sighting.all_in(readings),
    containers,
    leaders: containers.map(container => container.best.number),
  }
}

// Whether some camera surely read the number, in a clean reading.
pub fn Evidence.has_sure_clean(self, valid: Number) -> Bool {
  @sightings.any(found => found.number == valid and found.is_clean and found.is_sure())
}

// The leader that the reading fits best. The rules take it to be a reading of that container.
pub fn nearest(reading: Reading, leaders: [Number]) -> Number? {
  claim if result is some(leader) { leaders.has(leader) } else { leaders.is_empty() }

  leaders.max_by(leader => placed_on(reading, leader).fit)
}

pub fn Evidence.is_nearest(self, leader: Number, reading: Reading) -> Bool {
  (nearest(reading, @leaders) else leader) == leader
}

pub fn placed_on(reading: Reading, known: Number) -> Placement {
  align.place(reading.glyphs, align.template_for(known))
}
