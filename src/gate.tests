test "a passage runs from a lane's arrival to its departure" {
  var gate = Gate.new()
  expect gate.arrive("1", 100) is none
  expect gate.arrive("2", 150) is none
  expect gate.depart("1", 200)
    is Passage { lane: "1", arrived: 100, ended: 200, has_departure: true, .. }
  expect gate.depart("1", 300) fails :no_truck
  expect gate.depart("3", 300) fails :no_truck
}

test "an arrival ends a passage whose departure was missed" {
  var gate = Gate.new()
  _ = gate.arrive("1", 100)
  expect gate.arrive("1", 500)
    is some(Passage { arrived: 100, ended: 500, has_departure: false, .. })
  expect gate.depart("1", 600).arrived == 500
}

test "a lane's passages can't overlap" {
  var gate = Gate.new()
  _ = gate.arrive("1", 100)
  expect gate.arrive("1", 100) fails :out_of_order
  expect gate.depart("1", 100) fails :out_of_order
  _ = gate.depart("1", 200)
  expect gate.arrive("1", 199) fails :out_of_order
  expect gate.arrive("1", 200) is none
}

test "a gate with all the lanes that it may have goes on serving them" {
  var gate = Gate.new()
  for lane in 0..max_lanes { _ = gate.arrive("{lane}", 0) }
  expect gate.arrive("another", 0) fails :too_many_lanes
  _ = gate.depart("0", 1)
  expect gate.arrive("0", 2) is none
}
