import ./samples { placement_of, tally_of }

test "a character gives points to its own symbol and to its lookalikes" {
  tally = tally_of(["CSQU3O54383"], 80)
  expect tally.points[4]['3'] == 800
  expect tally.points[4]['8'] == 400
  expect tally.points[4]['4'] == 0
  expect tally.points[5]['0'] == 720
  expect tally.points[5]['O'] == 0  // A letter can't stand there.
  expect tally.top_score() == 10 * 800 + 720
  expect tally.unanimous_score == 11 * 800
}

test "the consensus weighs confidence, and leaves a gap where nothing was read" {
  tally = tally_of(["CSQU~7?54???", "CSQU~7?54???", "C5QU4??4383"])
  expect tally.consensus()[..] == "CSQU4?54383"
}

test "one camera can't outvote three by repeating itself" {
  var tally = tally_of(["CSQU3054383", "CSQU3054383", "CSQU3054383"])
  tally.add_camera(List.filled(500, placement_of("CSQU4054383")))
  expect tally.points[4]['3'] == 2700
  expect tally.points[4]['4'] == 2000
  expect tally.unanimous_score == 11 * (2700 + 2000)
}
