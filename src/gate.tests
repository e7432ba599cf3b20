import ./samples { booking_of, reading_at }

test "a passage runs from a lane's arrival to its departure" {
  var gate = Gate.new()
  expect gate.arrive("1", 100) is none
  expect gate.arrive("2", 150) is none
  expect gate.depart("1", 200)
    is Passage { lane: "1", arrived: 100, ended: 200, has_departure: true, .. }
  expect gate.depart("1", 300) fails :no_truck
  expect gate.depart("3", 300) fails :no_truck
}

test "an arrival ends a passage whose departure was missed" {
  var gate = Gate.new()
  _ = gate.arrive("1", 100)
  expect gate.arrive("1", 500)
    is some(Passage { arrived: 100, ended: 500, has_departure: false, .. })
  expect gate.depart("1", 600).arrived == 500
}

test "a lane's passages can't overlap" {
  var gate = Gate.new()
  _ = gate.arrive("1", 100)
  expect gate.arrive("1", 100) fails :out_of_order
  expect gate.depart("1", 100) fails :out_of_order
  _ = gate.depart("1", 200)
  expect gate.arrive("1", 199) fails :out_of_order
  expect gate.arrive("1", 200) is none
}

test "a gate with all the lanes that it may have goes on serving them" {
  var gate = Gate.new()
  for lane in 0..max_lanes { _ = gate.arrive("{lane}", 0) }
  expect gate.arrive("another", 0) fails :too_many_lanes
  _ = gate.depart("0", 1)
  expect gate.arrive("0", 2) is none
}

test "a passage has the readings that were taken in its lane while it lasted" {
  var gate = Gate.new()
  expect gate.add(reading_at("1", 100)) fails :no_truck
  _ = gate.arrive("1", 100)
  _ = gate.arrive("2", 100)
  expect gate.add(reading_at("1", 99)) fails :late
  for time in [199, 200, 100, Int.max_value()] { gate.add(reading_at("1", time)) }
  gate.add(reading_at("2", 150))

  expect gate.depart("1", 200).readings == [reading_at("1", 199), reading_at("1", 100)]
  expect gate.add(reading_at("1", 250)) fails :no_truck
  _ = gate.arrive("1", 300)
  expect gate.add(reading_at("1", 199)) fails :late
  expect gate.depart("1", 400).readings.is_empty()
  expect gate.depart("2", 400).readings == [reading_at("2", 150)]
}

test "a passage also has the readings that were taken just before its arrival" {
  var gate = Gate.new(early: 30)
  _ = gate.arrive("1", 100)
  expect gate.add(reading_at("1", 69)) fails :late
  for time in [70, 99] { gate.add(reading_at("1", time)) }
  passage = gate.depart("1", 200)
  expect passage.arrived == 100 and passage.readings == [reading_at("1", 70), reading_at("1", 99)]

  // With no truck in the lane, a reading from before the departure is still late.
  expect gate.add(reading_at("1", 199)) fails :late
  expect gate.add(reading_at("1", 200)) fails :no_truck
}

test "an early reading is late if it was taken before the previous truck departed" {
  var gate = Gate.new(early: 500)
  _ = gate.arrive("1", 100)
  _ = gate.depart("1", 200)
  for lane in ["1", "2"] { _ = gate.arrive(lane, 300) }
  for time in [0, 100, 199] { expect gate.add(reading_at("1", time)) fails :late }
  gate.add(reading_at("1", 200))
  gate.add(reading_at("2", 199))
}

test "a truck has no early readings if its arrival ended the previous passage" {
  var gate = Gate.new(early: 500)
  for time in [100, 1000] { _ = gate.arrive("1", time) }
  expect gate.add(reading_at("1", 999)) fails :late
  gate.add(reading_at("1", 1000))
}

test "early readings count toward the limit" {
  var gate = Gate.new(early: 5000)
  _ = gate.arrive("1", 5000)
  for time in 0..max_readings { gate.add(reading_at("1", time)) }
  expect gate.add(reading_at("1", each(4999, 5000))) fails :too_many_readings
  expect gate.depart("1", 6000).has_overflowed
}

test "a reading that's sent again is refused, but a frame may show two numbers" {
  var gate = Gate.new()
  _ = gate.arrive("1", 100)
  gate.add(reading_at("1", 150))
  expect gate.add(reading_at("1", 150)) fails :duplicate
  gate.add(reading_at("1", 150, "MSKU1234565"))
  expect gate.depart("1", 200).readings.size == 2
}

test "a passage remembers that it ran out of room, and the next one starts afresh" {
  var gate = Gate.new()
  _ = gate.arrive("1", 0)
  for time in 0..max_readings { gate.add(reading_at("1", time)) }
  expect gate.add(reading_at("1", 1500)) fails :too_many_readings
  expect gate.arrive("1", 2000)?.has_overflowed == true
  expect not gate.depart("1", 3000).has_overflowed
}

test "a passage has its last booking, which isn't one of its readings" {
  var gate = Gate.new()
  _ = gate.arrive("1", 100)
  gate.book("1", 100, booking_of("EMPTY"))
  gate.add(reading_at("1", 150))
  gate.book("1", 100, booking_of("MSKU9070323"))
  expect gate.arrive("1", 100) fails :out_of_order
  passage = gate.depart("1", 200)
  expect passage.booking == booking_of("MSKU9070323") and passage.readings.size == 1
}

test "a booking is only for the open passage that arrived at its time" {
  var gate = Gate.new()
  empty = booking_of("EMPTY")
  expect gate.book("1", 100, empty) fails :no_truck
  for lane in ["1", "2"] { _ = gate.arrive(lane, 100) }
  for time in [99, 101] { expect gate.book("2", time, empty) fails :no_truck }
  gate.book("1", 100, empty)
  expect gate.depart("2", 200).booking is none
  for time in [100, 200] { expect gate.book("2", time, empty) fails :no_truck }

  expect gate.arrive("1", 200)?.booking == empty
  expect gate.book("1", 100, empty) fails :no_truck
  expect gate.depart("1", 300).booking is none
}
