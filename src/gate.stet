// The lanes of one gate, and the truck that's in each.

pub const max_lanes = 64

// Milliseconds on the gate's own clock, which its sensors and cameras share.
pub type Time = Int where it >= 0

pub type Refusal = no_truck | out_of_order | too_many_lanes

// One truck's time in a lane, from `arrived` up to but not including `ended`.
pub type Passage {
  pub readonly lane: Text,
  pub readonly arrived: Time,
  pub readonly ended: Time,
  pub readonly has_departure: Bool,  // false if the next truck's arrival ended it
}

// While there's a truck in the lane, `last_mark` is when it arrived.
type Lane { last_mark: Time, has_truck: Bool }

pub type Gate { lanes: Map<Text, Lane> = Map() }

pub fn Gate.new() -> Gate { Gate {} }

// Begins a passage. If the truck before it has no departure mark, this ends that truck's passage
// and returns it.
pub fn Gate.arrive(edit self, name: Str, time: Time) -> Passage? fails Refusal {
  var unfinished: Passage? = none
  if @lanes.get(name) is some(lane) {
    if not lane.is_in_order(time) { fail Refusal.out_of_order }
    if lane.has_truck { unfinished = lane.passage(name, time, has_departure: false) }
  } else if @lanes.size >= max_lanes {
    fail Refusal.too_many_lanes
  }

  @lanes[name] = Lane { last_mark: time, has_truck: true }
  unfinished
}

// Ends the lane's passage, and returns it.
pub fn Gate.depart(edit self, name: Str, time: Time) -> Passage fails Refusal {
  lane = @lanes.get(name) else fail Refusal.no_truck
  if not lane.has_truck { fail Refusal.no_truck }
  if not lane.is_in_order(time) { fail Refusal.out_of_order }

  passage = lane.passage(name, time, has_departure: true)
  @lanes[name] = Lane { last_mark: time, has_truck: false }
  passage
}

// A passage takes some time, but the next truck may arrive just as one departs.
fn Lane.is_in_order(self, time: Time) -> Bool {
  if @has_truck { time > @last_mark } else { time >= @last_mark }
}

fn Lane.passage(self, name: Str, ended: Time, has_departure: Bool) -> Passage {
  Passage { lane: name, arrived: @last_mark, ended, has_departure }
}
