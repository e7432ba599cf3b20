// The lanes of one gate, and the booking and readings of the truck that's in each.
import ./booking { Booking }
import ./reading { Reading, Time }

pub const max_lanes = 64
pub const max_readings = 1000  // in one passage

// How many milliseconds before a truck's arrival a reading of it may be taken.
pub type Early = Int where 0 <= it <= 5000

pub type Refusal = no_truck | out_of_order | too_many_lanes | late | duplicate | too_many_readings

// One truck's time in a lane, from `arrived` up to but not including `ended`.
pub type Passage {
  pub readonly lane: Text,
  pub readonly earliest: Time,  // Its readings may be from this time on.
  pub readonly arrived: Time,
  pub readonly ended: Time,
  pub readonly has_departure: Bool,   // false if another arrival was sent while it was open
  pub readonly has_overflowed: Bool,  // true if a reading was refused for lack of room
  pub readonly booking: Booking?,
  pub readonly readings: List<Reading>,
}
  // Every reading was taken in this lane, while this truck was in it or just before.
  claim every reading in @readings { reading.lane == @lane and @earliest <= reading.time < @ended }

// While there's a truck in the lane, `last_mark` is when it arrived. If an earlier arrival was
// refused since, the clock may have been set back, and the lane `may_have_next_truck`.
type Lane {
  last_mark: Time,
  earliest: Time,  // A reading from before this is late.
  has_truck: Bool,
  has_overflowed: Bool = false,
  may_have_next_truck: Bool = false,
  booking: Booking? = none,
  readings: List<Reading> = [],
}

pub type Gate { early: Early, lanes: Map<Text, Lane> = Map() }
  claim every name, lane in @lanes { lane.is_own(name) }
  claim every _, lane in @lanes { lane.last_mark - @early <= lane.earliest <= lane.last_mark }

  // Once a time is late in a lane, it stays late.
  claim every method {
    @early == old @early and every name, before in old @lanes {
      @lanes.get(name) is some(after) and after.earliest >= before.earliest
    }
  }

spec fn Lane.is_own(self, name: Str) -> Bool {
  every reading in @readings { reading.lane == name and reading.time >= @earliest }
}

// The passage begins at its lane's last mark and ends at the new one. A lane's marks never go back,
// so its passages don't overlap. No reading that was taken in time is left out, and nor is the
// news that one was refused for lack of room. Its booking is the lane's, which a new mark clears.
spec fn Passage.is_cut_from(self, before: Gate, name: Str, time: Time) -> Bool {
  before.lanes.get(name) is some(lane)
    and @lane == name
    and @earliest == lane.earliest
    and @arrived == lane.last_mark
    and @ended == time
    and @has_overflowed == lane.has_overflowed
    and @booking == lane.booking
    and @readings == lane.readings.filter(reading => reading.time < time)
}

// No reading in the passage was taken too long before its truck arrived, and none that was taken
// before it ended can count for a later truck.
spec fn Gate.keeps_apart(self, passage: Passage) -> Bool {
  @lanes.get(passage.lane) is some(lane)
    and lane.earliest >= passage.ended
    and every reading in passage.readings { passage.arrived - reading.time <= @early }
}

spec fn Gate.has_new_mark(self, before: Gate, name: Str, time: Time) -> Bool {
  @lanes.get(name) is some(lane)
    and lane.last_mark == time
    and lane.booking is none
    and lane.readings.is_empty()
    and not lane.has_overflowed
    and not lane.may_have_next_truck
    and (if before.lanes.get(name) is some(earlier) { earlier.last_mark <= time })
}

spec fn Gate.differs_only_in(self, before: Gate, name: Str) -> Bool {
  every other: Text {
    other == name or @lanes.get(other) == before.lanes.get(other)
  }
}

spec fn Gate.has_truck(self, name: Str) -> Bool { @lanes.get(name)?.has_truck == true }

// Why README.md says that an arrival is refused. Any other has to be taken.
spec fn Gate.arrival_refusal(self, name: Str, time: Time) -> Refusal? {
  lane = @lanes.get(name) else return if @lanes.size < 64 { none } else { :too_many_lanes }
  is_early = time < lane.last_mark or (time == lane.last_mark and lane.has_truck)
  if is_early { :out_of_order } else { none }
}

// The same for a reading.
spec fn Gate.reading_refusal(self, reading: Reading) -> Refusal? {
  lane = @lanes.get(reading.lane) else return :no_truck
  if reading.time < lane.earliest { return :late }
  if not lane.has_truck { return :no_truck }
  if lane.readings.has(reading) { return :duplicate }
  if lane.readings.size < 1000 { none } else { :too_many_readings }
}

// When the passage before an arrival at `time` ended, or 0 if it's the lane's first.
spec fn Gate.previous_end(self, name: Str, time: Time) -> Time {
  lane = @lanes.get(name) else return 0
  if lane.has_truck { time } else { lane.last_mark }
}

// Any arrival but a repeat may be the next truck's, even if it's refused.
spec fn Gate.after_refused_arrival(self, name: Str, time: Time) -> Lane? {
  lane = try @lanes.get(name)
  if lane.has_truck and time != lane.last_mark {
    Lane { ..lane, may_have_next_truck: true }
  } else {
    lane
  }
}

pub fn Gate.new(early: Early = 0) -> Gate {
  claim result.early == early and result.lanes.is_empty()

  Gate { early }
}

// Begins a passage. If the truck before it has no departure mark, this ends that truck's passage
// and returns it.
pub fn Gate.arrive(edit self, name: Str, time: Time) -> Passage? fails Refusal {
  claim @differs_only_in(old self, name)
  claim if (old self).arrival_refusal(name, time) is some(expected) {
    fails refusal and refusal == expected
  } else {
    succeeds
  }

  claim if fails {
    @lanes.get(name) == (old self).after_refused_arrival(name, time)
  } else {
    @has_new_mark(old self, name, time)
      and @has_truck(name)
      and @lanes[name].earliest == max(time - @early, (old self).previous_end(name, time))
  }

  claim if succeeds { (result is not none) == (old self).has_truck(name) }
  claim if succeeds and result is some(passage) {
    passage.is_cut_from(old self, name, time)
      and not passage.has_departure
      and @keeps_apart(passage)
  }

  var unfinished: Passage? = none, earliest: Time = max(time - @early, 0)
  if edit @lanes.get(name) is some(lane) {
    if lane.has_truck and time < lane.last_mark { lane.may_have_next_truck = true }
    if not lane.is_in_order(time) { fail Refusal.out_of_order }
    if lane.has_truck { unfinished = lane.passage(name, time, has_departure: false) }

    // A reading from before the previous passage ended may show that truck, and not this one.
    earliest = if lane.has_truck { time } else { max(earliest, lane.last_mark) }
  } else if @lanes.size >= max_lanes {
    fail Refusal.too_many_lanes
  }

  @lanes[name] = Lane { last_mark: time, earliest, has_truck: true }
  unfinished
}

// Adds a reading to the passage in its lane.
pub fn Gate.add(edit self, take reading: Reading) fails Refusal {
  claim @differs_only_in(old self, (old reading).lane)
  claim if (old self).reading_refusal(old reading) is some(expected) {
    fails refusal and refusal == expected
  } else {
    succeeds
  }

  claim @lanes.size == (old @lanes).size
  claim every name, before in old @lanes {
    @lanes.get(name) is some(after)
      and after.last_mark == before.last_mark
      and after.earliest == before.earliest
      and after.has_truck == before.has_truck
      and after.may_have_next_truck == before.may_have_next_truck
      and after.booking == before.booking
      and after.has_overflowed
        == (before.has_overflowed
          or (name == (old reading).lane
            and (old self).reading_refusal(old reading) == :too_many_readings))
      and after.readings
        == if succeeds and name == (old reading).lane {
          before.readings + [old reading]
        } else {
          before.readings
        }
  }

  edit lane = @lanes.get(reading.lane) else fail Refusal.no_truck
  if reading.time < lane.earliest { fail Refusal.late }
  if not lane.has_truck { fail Refusal.no_truck }

  // A frame that's sent twice mustn't vote twice.
  if lane.readings.has(reading) { fail Refusal.duplicate }
  if lane.readings.size >= max_readings {
    lane.has_overflowed = true
    fail Refusal.too_many_readings
  }

  lane.readings.push(reading)
}

// Books the lane's open passage, which has to be the one that began at `arrived`.
pub fn Gate.book(edit self, name: Str, arrived: Time, booking: Booking) fails Refusal {
  claim @differs_only_in(old self, name)
  claim succeeds == ((old self).has_truck(name) and (old @lanes)[name].last_mark == arrived)
  claim if fails refusal {
    refusal == :no_truck and identical(self, old self)
  } else {
    @lanes.get(name) == Lane { ..(old @lanes)[name], booking }
  }

  edit lane = @lanes.get(name) else fail Refusal.no_truck
  if not lane.has_truck or lane.last_mark != arrived { fail Refusal.no_truck }
  lane.booking = booking
}

// Ends the lane's passage, and returns it.
pub fn Gate.depart(edit self, name: Str, time: Time) -> Passage fails Refusal {
  claim @differs_only_in(old self, name)
  claim succeeds == ((old self).has_truck(name) and time > (old @lanes)[name].last_mark)
  claim if fails {
    identical(self, old self)
  } else {
    @has_new_mark(old self, name, time) and not @has_truck(name) and @lanes[name].earliest == time
  }

  claim if succeeds {
    result.is_cut_from(old self, name, time)
      and @keeps_apart(result)
      and result.has_departure != (old @lanes)[name].may_have_next_truck
  }

  lane = @lanes.get(name) else fail Refusal.no_truck
  if not lane.has_truck { fail Refusal.no_truck }
  if not lane.is_in_order(time) { fail Refusal.out_of_order }

  passage = lane.passage(name, time, has_departure: not lane.may_have_next_truck)
  @lanes[name] = Lane { last_mark: time, earliest: time, has_truck: false }
  passage
}

// A passage takes some time, but the next truck may arrive just as one departs.
fn Lane.is_in_order(self, time: Time) -> Bool {
  if @has_truck { time > @last_mark } else { time >= @last_mark }
}

fn Lane.passage(self, name: Str, ended: Time, has_departure: Bool) -> Passage {
  proved require @is_own(name)

  // If the mark was slow to get here, the last readings may be of the next truck.
  readings = @readings.filter(reading => reading.time < ended)
  Passage {
    lane: name,
    earliest: @earliest,
    arrived: @last_mark,
    ended,
    has_departure,
    has_overflowed: @has_overflowed,
    booking: @booking,
    readings,
  }
}
