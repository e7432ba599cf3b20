// Judges passages in which a number was read beside a mark or a misread code.
import ./samples { accepted_from, listed_from, read_by_all, summary_from }

// --- Such a number is protected ---

test "a second container isn't lost for what follows its number" {
  after = each("22?1", "2261", "?", "22G1?", "9510")
  expect listed_from("a:TCLU858784422G1 b:TCLU858784422G1 a:TCLU5587840{after}").has("TCLU5587840")
}

test "a second container isn't lost if two cameras misread its code" {
  expect listed_from("a:HLXU877991722G1 b:HLXU877991722G1 a:HLXU837799122?1 b:HLXU837799122?1")
    .has("HLXU8377991")
}

test "a second container isn't lost for a mark before it, even if the first is booked" {
  second = each("?BMOU0075341", "LBMOU0075341", "?BMOU007534122?1")
  load: Str? = each(none, "BMOU0035349")
  expect listed_from("a:BMOU0035349 b:BMOU0035349 a:{second}", load).has("BMOU0075341")
}

// With no mark before it, each second number goes to a clerk. With one, its end looks like a code.
test "a mark doesn't lose a number by getting its last digits cut off" {
  (list, load, second) = each(
    ("a:GESU6657466 b:GESU6657466 c:IGES~U665740345", "GESU6657466", "GESU6657403"),
    (
      "a:OOGI224224142 a:OOGI224224142 b:OOGI224224142G1 c:0OOGI224~22009",
      "OOGI2242241",
      "OOGI2242200",
    ),
    ("a:HLXU8202720 b:UHLXE82027262TT", "HLXU8202720", "HLXE8202726"),
  )
  expect listed_from(list, load).has(second)
}

test "a number with a mark before it still has to be sure" {
  expect summary_from("a:BMOU0035349 b:BMOU0035349 a:?BMOU00~75341") == "BMOU0035349"
}

// --- Unless its last digits begin a code ---

// TCLU1587842 is valid, and either its 2 or its 42 could begin a code.
test "a sure number is outvoted if its last digits begin a code that has its type letter" {
  (before, after) = each(("", "2G1"), ("", "2G"), ("", "2G?"), ("", "G?"), ("?", "2G1"))
  expect summary_from(read_by_all("TCLU8587844") + "a:{before}TCLU1587842{after}") == "TCLU8587844"
}

// No type begins with L, and G1 may be the start of a code by itself.
test "a sure number is listed if it's clean, or a code in its end is misread or cut short" {
  after = each("2?1", "261", "2?", "?G1", "L5?1", "G1")
  expect listed_from(read_by_all("TCLU8587844") + "a:TCLU1587842{after}").has("TCLU1587842")
}

// --- It outvotes no other number ---

// LTCU3387360 is valid too.
test "the truck's other container doesn't get an edge taken for an owner's first letter" {
  expect accepted_from("a:MSCU3387306 b:MSCU3387306 a:LTCLU3387360 b:LTCLU3387360")
    == ["MSCU3387306"]
}

test "a reading with a mark can't stand in for a clean one, to get its number accepted" {
  (list, load) = each(
    ("a:?MSCU0728100", "MSCU0728100"),
    ("a:MSCU072810022?1", "MSCU0728100"),
    ("a:EQSF5932759 b:~EQSF5327594 c:?EQSF5932759", "EQSF5932759"),
    ("a:~SEGU4244806 b:SEGU424806222?1 c:SEGU4248062", "SEGU4248062"),
    ("a:MSAU1234565 b:?MSKU1234565 c:?MSKU1234565 d:?MSKU1234565", "MSKU1234565"),
  )
  expect accepted_from(list, load) == []
}
