import ./samples { readings_of }

// Lists each container's consensus in alphabetical order, with a `!` if it's confusable.
fn found(list: Str) -> Text {
  texts = containers(readings_of(list)).map(container => {
    container.tally.consensus().utf8_lossy() + if container.is_confusable { "!" } else { "" }
  })

  texts.sorted().join(" ")
}

expect found("") == ""
expect found("a:?? b:7") == ""

test "overlapping parts are joined" {
  expect found("a:CSQU30 b:U3054 c:54383") == "CSQU3054383"
  expect found("a:CSQU305483 b:SQU3054383") == "CSQU3054383"
}

test "parts that don't overlap aren't joined, since they may be of two containers" {
  expect found("a:CSQU30 b:54383") == "??????54383 CSQU30?????"
}

test "misreadings stay with their container" {
  expect found("a:CSQU3054383 a:C5QU3O54888 b:CSOU3054383 b:CSQU7054383 c:SQU305383")
    == "CSQU3054383"
}

test "two containers are told apart, even if each camera sees only one" {
  expect found("a:CSQU3054383 b:MSKU9070323 a:CSQU305 b:U9070323") == "CSQU3054383 MSKU9070323"
}

test "two containers of one owner are told apart, and its code alone counts for neither" {
  list = "a:MSKU1234565 b:MSKU9070323 a:234565 b:MSKU907"
  expect found(list) == "MSKU1234565 MSKU9070323"
  expect containers(readings_of("{list} c:MSKU")) == containers(readings_of(list))
}

test "consecutive numbers are two containers only if two cameras each read both" {
  expect found("a:MSKU1234565 a:MSKU1234570 b:MSKU1234565 b:MSKU1234570")
    == "MSKU1234565 MSKU1234570"
  expect found("a:MSKU1234565 a:MSKU1234565 b:MSKU1234570 b:MSKU1234570")
    == "MSKU1234565! MSKU1234570!"
}

test "valid numbers that differ in one letter are never known to be two containers" {
  list = "a:MSKU1234565 a:MSAU1234565 b:MSKU1234565 b:MSAU1234565 "
  expect found(list) == "MSAU1234565"
  expect found(list.repeat(2)) == "MSAU1234565! MSKU1234565!"
}

test "a second container that's barely seen isn't lost among the first one's readings" {
  expect found("a:CSQU3054383 ".repeat(40) + "b:70323") == "??????70323 CSQU3054383"
}

// The simulated traffic found these. Both digits that differ are lookalikes in the first, and the
// second is cut off before its check digit.
test "one reading of the next number in a series is enough to report it" {
  expect found("a:PCIU4806458 b:PCIU4806458 c:PCIU4806458 a:PCIU4806463")
    == "PCIU4806458! PCIU4806463!"
  expect found("a:EGHU5374705 b:EGHU5374705 a:EGHU537471") == "EGHU5374705! EGHU537471?!"
}

// A remainder of 0 and one of 10 both give the check digit 0, so these differ in just a 6 and an 8.
test "a sure reading of a neighbor is enough, even if one lookalike is all that differs" {
  first = "a:ONEU1351460 b:ONEU1351460 c:ONEU1351460 ".repeat(each(1, 5))
  expect found("{first} a:ONEU1351480") == "ONEU1351460! ONEU1351480!"
  expect found("{first} a:1351480") == "????1351480! ONEU1351460!"
}

test "a lookalike that's doubtful, or that no check digit bears out, is no neighbor" {
  other = each("ONEU13514~80", "ONEU135148", "ONEU1351430", "ONEU1351468")
  expect found("a:ONEU1351460 b:ONEU1351460 c:ONEU1351460 a:{other}") == "ONEU1351460"
}

test "a container isn't blanked out by a neighbor that its readings fit as well" {
  expect found("a:MSKU1234565 b:MSKU1234562 c:MSKU1234562 d:MSKU1234562")
    == "MSKU1234562! MSKU1234565!"
  expect found("a:MSCU4 b:MSCU4 c:22") == "?????????22! MSCU4??????!"
}
