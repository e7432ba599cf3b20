// Judges passages by their points and their containers, and looks at the clerk's lists. The tests
// of the other rules are beside their modules.
import random
import ./samples {
  judge, listed_from, listed_in, named_in, read_by_all, readings_of, summary, summary_from,
}

// A container that has these points, and nothing else against it.
fn container_with(tally: Tally) -> Container {
  Container { tally, best: ranking.best_of(tally), is_confusable: false, is_anchored: true }
}

fn doubt_about(tally: Tally, margin: Margin) -> Reason? {
  points_doubt(container_with(tally), Evidence([], []), [], margin)
}

// --- The points ---

test "a number is accepted though no reading has it right" {
  expect summary_from("a:C5QU3O54383 b:CSQU305~788 c:~OU3054383") == "CSQU3054383"
}

test "the check digit settles a character that every camera doubts" {
  expect summary_from("a:CSQU3054~883 b:CSQU3054~883 c:CSQU3054~883") == "CSQU3054383"
}

test "a number that's painted with a wrong check digit isn't corrected" {
  expect summary_from("a:CSQU3054388 b:CSQU3054388").starts_with("check_digit:")
}

test "a character that nobody saw is only suggested" {
  expect summary_from("a:CSQU30?4383 b:CSQU30?4383 c:CSQU30?4383") == "incomplete:CSQU3054383"
  expect summary_from("a:CSQU30543 b:CSQU30543") == "incomplete:"

  // The 7 gives no points to the 5 that the check digit calls for.
  expect summary_from("a:CSQU30~74383 b:CSQU30?4383 c:CSQU30?4383") == "weak:CSQU3054383"
}

test "a lead of exactly the margin is enough, and a tie never is" {
  list = "a:MSKU9070323 b:MSKU9070323 c:WSKU9070323"
  expect summary_from(list) == "close:MSKU9070323"
  expect summary_from(list, margin: 451) == "close:MSKU9070323"
  expect summary_from(list, margin: 450) == "MSKU9070323"
  expect summary_from("a:MSKU9070323 b:WSKU9070323", margin: 1) == "close:MSKU9070323"
  expect summary_from("a:MSKU1234565 a:MSAU1234565 b:MSKU1234565 b:MSAU1234565")
    == "close:MSAU1234565"
}

test "one reading is never enough for a number that isn't booked" {
  expect summary_from("a:CSQU3054383", 100) == "weak:CSQU3054383"
  expect summary_from("a:CSQU3054383 a:CSQU3054383") == "CSQU3054383"
}

test "a number needs just more points than one perfect reading gives" {
  expect summary_from("a:CSQU3054383 b:CSQU3054383", 50, margin: 1) == "weak:CSQU3054383"
  expect summary_from("a:CSQU3054383 b:CSQU3054383", 51, margin: 1) == "CSQU3054383"
}

// Each of the number's characters has 2000 points.
test "the check digit overrules up to 700 points, and a number needs 85% of a unanimous score" {
  (wrong_points, unanimous_score, expected) = each(
    (2700, 22_000, "accept"),
    (2701, 22_000, "check_digit"),
    (0, 25_882, "accept"),
    (0, 25_883, "inconsistent"),
  )
  var tally = samples.tally_of(["CSQU3054383", "CSQU3054383"], 100)
  tally.points[4]['4'] = wrong_points
  tally.unanimous_score = unanimous_score
  expect expected == (doubt_about(tally, 1)?.name else "accept")
}

test "a number that leads isn't accepted if the readings mostly disagree with it" {
  texts = ["CSQU3057777", "CSQU7774383", "XXXU3054383", "CSQX7054777", "CXXU3774383"]
  expect doubt_about(samples.tally_of(texts), default_margin) == :inconsistent
}

// The load script found this.
test "no number is made out of a thousand random serials" {
  var rng = random.new(1), list = ""
  for camera in 0..1000 {
    list.add("{camera}:MSKU{rng.below(1_000_000_000_000).zero_pad(12)} ")
  }

  expect summary_from(list, 100).words().all(verdict => verdict.contains(":"))
}

// --- The passage and its containers ---

test "each container has its own verdict" {
  expect summary_from("a:CSQU3054383 b:CSQU3054383 c:MSKU90703") == "CSQU3054383 incomplete:"
}

test "cameras that are each sure of a different valid number leave it to a clerk" {
  expect summary_from("a:MSKU1234565 a:MSKU1234565 b:MSKU1234565 c:MSKU1234570 c:MSKU1234570")
    == "confusable:MSKU1234565 confusable:MSKU1234570"
}

test "doubt about one container doesn't hold up the other's number" {
  expect summary_from("a:MSKU1234565 b:MSKU1234565 c:MSKU1234570 a:CSQU3054383 b:CSQU3054383")
    == "CSQU3054383 confusable:MSKU1234565 confusable:MSKU1234570"
}

test "a passage with nothing to go on goes to a clerk" {
  expect summary_from("") == "no_readings:"
  expect summary_from("a:??? b:U") == "unreadable:"
}

test "nothing is accepted from a passage that may be of two trucks, or lacks readings" {
  expect summary_from("a:CSQU3054383 a:MSKU9070323 a:TOLU4734787 ".repeat(2))
    == "crowded:CSQU3054383 crowded:MSKU9070323 crowded:TOLU4734787"
  expect summary_from("a:CSQU3054383 ".repeat(1000)) == "CSQU3054383"
  expect summary_from("a:CSQU3054383 ".repeat(1001)) == "too_many_readings:CSQU3054383"

  readings = readings_of("a:CSQU3054383 b:CSQU3054383")
  expect summary(judge(readings, has_departure: false)) == "no_departure:CSQU3054383"
}

// No readings are known to do this, but nothing proves that two containers' best numbers differ.
test "one number on two lines doesn't pass for two booked containers" {
  container = container_with(samples.tally_of(["CSQU3054383", "CSQU3054383"]))
  line: Verdict = :accept(container.best.number)
  booked = samples.booking_of(each("CSQU3054383", "CSQU3054383 TEMU6801609")).numbers
  expect refer_unbooked([line, line], Evidence([], [container, container]), booked)
    is [:clerk(:confusable, _, _), :clerk(:confusable, _, _)]
}

// --- The clerk's list ---

test "a clerk's list has the number that was read, though it was lined up to suit another" {
  (list, painted) = each(
    ("a:MSKU9337620 b:MSKU9336223", "MSKU9337620"),
    ("a:ONEU0222220M5G1 b:ONEU a:2222220 b:2222220 c:2222220", "ONEU0222220"),
    ("a:PCIU13~314109 b:PCIU13~314109", "PCIU1314109"),
  )
  expect named_in(judge(readings_of(list), has_departure: each(true, false))).has(painted)
}

// The 6 that was read gives the rival's 2 nothing, and the 5 gives its 3 half.
test "a rival is listed last, with the points that it has" {
  container = container_with(samples.tally_of(["MSKU1234565"]))
  line = refer(container, :inconsistent, Evidence([], []), Number.of("MSKU1234523"))
  :clerk(_, _, candidates) = line else panic("no clerk")
  expect candidates[2].number.text == "MSKU1234523" and candidates[2].score == 9 * 900 + 450
}

// GOBU4224121 is valid too, and only its serial was read.
test "a near number is listed, in place of one that no camera read" {
  list = read_by_all("GOBU4224224") + "a:4224121 b:GOBU4274225"
  expect listed_from(list) == ["GOBU4224224", "GOBU4274225", "GOBU4224121"]
}

// A 9 is no code, so OOLU4880283 wasn't read cleanly.
test "a near number is listed even if the truck goes to a clerk for another reason" {
  readings = readings_of(read_by_all("OOLU4886281") + "b:OOLU48802839 a:OOLU4880621")
  verdicts = judge(readings, has_departure: false)
  expect verdicts.all(verdict => verdict is :clerk(:no_departure, _, _))
  expect listed_in(verdicts).has("OOLU4880621")
}

test "a number that was surely read is listed, even if scraps keep its container from being found" {
  scraps = "a:AB a:CD a:EF a:GH ".repeat(7)
  expect summary_from("{scraps} b:CSQU3054383") == "unreadable:CSQU3054383"
  expect summary_from("{scraps} b:CSQU305438~3") == "unreadable:"
}
