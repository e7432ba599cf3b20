import random
import ./samples { tally_of }

fn listed(tally: Tally, count: Size) -> Text {
  best_candidates(tally, count).map(found => "{found.number.text}:{found.score}").join(" ")
}

expect listed(tally_of(["CSQU3054383"]), 1) == "CSQU3054383:9900"

test "the check digit picks the lookalike of a doubtful character" {
  expect listed(tally_of(["CSQU3054~883"]), 1) == "CSQU3054383:9150"
}

test "M and W give the same check digit, so both are listed" {
  expect listed(tally_of(["WSKU9070323", "MSKU9070323"]), 2)
    == "MSKU9070323:19350 WSKU9070323:19350"
}

test "a faint check digit doesn't shorten the lead, since no rival differs in that alone" {
  tally = tally_of(["TOLU473478~7"])
  [best, second] = best_candidates(tally, 2) else panic("too few")
  expect lead(tally, best.number) == best.score - second.score
}

expect listed(Tally {}, 2) == "AAAA0000007:0 AAAA0000012:0"

// Four columns are in doubt, and the rest are certain, so the best numbers can be found by trying
// all 26,000 ways to fill those four.
test "the best candidates are those that trying every number finds" {
  var rng = random.new(each(0..12)), tally = tally_of(List.filled(9, "CS?U3?54?8?"[..]))
  for column in [2, 5, 8, 10] {
    for symbol in number.alphabet(column) { tally.points[column][symbol] = 100 * rng.below(10) }
  }

  var all = List<Candidate>()
  for letter in number.alphabet(0) {
    for digits in 0..1000 {
      text = "CS{Char(letter)}U3{digits / 100}54{digits / 10 % 10}8{digits % 10}"
      valid = Number.of(text) else continue
      var score = 0
      for column, symbol in text.bytes { score += tally.points[column][symbol] }
      all.push(Candidate { number: valid, score })
    }
  }

  all.sort_by(found => -found.score)
  expect best_candidates(tally, 5) == all[..5]
  expect lead(tally, all[0].number) == all[0].score - all[1].score
  expect lead(tally, all[9].number) == all[9].score - all[0].score
}
