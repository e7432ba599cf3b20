import random
import ./samples {
  accepted_from, accepted_in, judge, listed_from, listed_in, named_in, read_by_all, readings_of,
  summary, summary_from,
}

// A container that has these points, and nothing else against it.
fn container_with(tally: Tally) -> Container {
  Container { tally, best: ranking.best_of(tally), is_confusable: false, is_anchored: true }
}

fn doubt_about(tally: Tally, margin: Margin) -> Reason? {
  points_doubt(container_with(tally), Evidence([], []), [], margin)
}

test "a number is accepted though no reading has it right" {
  expect summary_from("a:C5QU3O54383 b:CSQU305~788 c:~OU3054383") == "CSQU3054383"
}

test "the check digit settles a character that every camera doubts" {
  expect summary_from("a:CSQU3054~883 b:CSQU3054~883 c:CSQU3054~883") == "CSQU3054383"
}

test "a number that's painted with a wrong check digit isn't corrected" {
  expect summary_from("a:CSQU3054388 b:CSQU3054388").starts_with("check_digit:")
}

test "a character that nobody saw is only suggested" {
  expect summary_from("a:CSQU30?4383 b:CSQU30?4383 c:CSQU30?4383") == "incomplete:CSQU3054383"
  expect summary_from("a:CSQU30543 b:CSQU30543") == "incomplete:"

  // The 7 gives no points to the 5 that the check digit calls for.
  expect summary_from("a:CSQU30~74383 b:CSQU30?4383 c:CSQU30?4383") == "weak:CSQU3054383"
}

test "a lead of exactly the margin is enough, and a tie never is" {
  list = "a:MSKU9070323 b:MSKU9070323 c:WSKU9070323"
  expect summary_from(list) == "close:MSKU9070323"
  expect summary_from(list, margin: 451) == "close:MSKU9070323"
  expect summary_from(list, margin: 450) == "MSKU9070323"
  expect summary_from("a:MSKU9070323 b:WSKU9070323", margin: 1) == "close:MSKU9070323"
  expect summary_from("a:MSKU1234565 a:MSAU1234565 b:MSKU1234565 b:MSAU1234565")
    == "close:MSAU1234565"
}

test "one reading is never enough" {
  expect summary_from("a:CSQU3054383", 100) == "weak:CSQU3054383"
  expect summary_from("a:CSQU3054383 a:CSQU3054383") == "CSQU3054383"
}

test "a number that leads isn't accepted if the readings mostly disagree with it" {
  texts = ["CSQU3057777", "CSQU7774383", "XXXU3054383", "CSQX7054777", "CXXU3774383"]
  expect doubt_about(samples.tally_of(texts), default_margin) == :inconsistent
}

// The load script found this.
test "no number is made out of a thousand random serials" {
  var rng = random.new(1), list = ""
  for camera in 0..1000 {
    list.add("{camera}:MSKU{rng.below(1_000_000_000_000).zero_pad(12)} ")
  }

  expect summary_from(list, 100).words().all(verdict => verdict.contains(":"))
}

test "each container has its own verdict" {
  expect summary_from("a:CSQU3054383 b:CSQU3054383 c:MSKU90703") == "CSQU3054383 incomplete:"
}

test "cameras that are each sure of a different valid number leave it to a clerk" {
  expect summary_from("a:MSKU1234565 a:MSKU1234565 b:MSKU1234565 c:MSKU1234570 c:MSKU1234570")
    == "confusable:MSKU1234565 confusable:MSKU1234570"
}

test "doubt about one container doesn't hold up the other's number" {
  expect summary_from("a:MSKU1234565 b:MSKU1234565 c:MSKU1234570 a:CSQU3054383 b:CSQU3054383")
    == "CSQU3054383 confusable:MSKU1234565 confusable:MSKU1234570"
}

test "a passage with nothing to go on goes to a clerk" {
  expect summary_from("") == "no_readings:"
  expect summary_from("a:??? b:U") == "unreadable:"
}

test "nothing is accepted from a passage that may be of two trucks, or lacks readings" {
  expect summary_from("a:CSQU3054383 a:MSKU9070323 a:TOLU4734787 ".repeat(2))
    == "crowded:CSQU3054383 crowded:MSKU9070323 crowded:TOLU4734787"
  expect summary_from("a:CSQU3054383 ".repeat(1000)) == "CSQU3054383"
  expect summary_from("a:CSQU3054383 ".repeat(1001)) == "too_many_readings:CSQU3054383"

  readings = readings_of("a:CSQU3054383 b:CSQU3054383")
  expect summary(judge(readings, has_departure: false)) == "no_departure:CSQU3054383"
}

test "a size code is no part of the number, even in a reading that lost its start" {
  (list, expected) = each(
    ("left:TEMU680160922G1 right:TEMU680160922G1 top:U680160922G1", "TEMU6801609"),
    ("left:CSNU582644345G1 right:CSNU582644345G1 top:SNU582644345G1", "CSNU5826443"),
    ("left:ONEU158002345G1 right:ONEU158002345G1 top:U158002345G1", "ONEU1580023"),
    ("left:OOLU186543322G right:OLU186543322G1", "OOLU1865433"),
    ("left:C5QU3O5438322G1 right:C5QU3O5438322G1", "CSQU3054383"),
  )
  expect summary_from(list) == expected
}

test "a size code doesn't make up for letters that no camera saw" {
  expect summary_from("left:LU855707722G1 right:U855707722G1") == "incomplete:"
}

test "two containers with size codes are both accepted" {
  first = "left:TEMU680160922G1 right:TEMU680160922G1 top:U680160922G1"
  second = "left:CSNU582644345G1 right:CSNU582644345G1 top:SNU582644345G1"
  expect summary_from("{first} {second}") == "CSNU5826443 TEMU6801609"
}

// These are MSKU5622229 and its code, and KUSG2222922 is valid.
test "a few digits and a code don't finish a number whose letters are made of digits" {
  expect summary_from("a:KU5622229 b:KU5622229 c:KU5622229 a:2922 b:2922 c:2922")
    == "weak:KUSG2222922"
}

// The drawn cuts found these. Each number's letters look like digits.
test "digits and a code don't stand in for a first letter that no camera saw" {
  texts = each(
    "ZZ525215122G 5122",
    "OIU4422420 20L",
    "OGH2224220 222422020 2020",
    "GSZ222442322B Z222 2244232 322",
    "ZO12155504 IZ 1215550 55042",
  )
  list = texts.words().map(text => "a:{text} b:{text} c:{text}").join(" ")
  expect summary_from(list).words().all(verdict => verdict.contains(":"))
}

test "a last letter that's only read as a digit still counts, if the reading goes on to the end" {
  expect summary_from("a:TOL54734709 b:TOL54734709") == "TOLS4734709"
}

// Nothing is misread. The other container's letters weren't seen, and its serial is nearly the
// same.
test "parts of two containers don't overrule a whole reading of one" {
  list = "a:ONEU0222220M5G1 b:ONEU a:2222220 b:2222220 c:2222220"
  expect summary_from(list) == "inconsistent:ONEU2222220"
}

// OGIG2721111 is valid too, and is one container's letters with the other's serial.
test "nor do they if there's a second reading of it, with a character that couldn't be read" {
  list = "a:OGIG212111745G1 b:OGIG212111? a:2721111 b:2721111 c:2721111"
  expect summary_from(list) == "inconsistent:OGIG2721111"
}

test "a whole reading with one flaw lets the parts overrule a valid one" {
  list = "a:MSAU1234565 b:MSKU12345 c:SKU1234565 d:MSKU1234"
  expect summary_from(list) == "inconsistent:MSKU1234565"
  expect summary_from("{list} d:MSKU12345~85") == "MSKU1234565"
  expect summary_from("{list} d:MS~XU1234565") == "inconsistent:MSKU1234565"
}

test "a whole reading that's valid but wrong is still overruled by other whole ones" {
  expect summary_from("a:MSAU1234565 b:MSKU1234565 c:MSKU1234565 d:MSKU1234565") == "MSKU1234565"
}

// Lined up with either number, the other reading loses a digit and gives its own few points.
test "two whole readings aren't made to agree by shifting one of them" {
  readings = readings_of("a:EQSF5932759 b:EQSF5327594")
  [:clerk(:inconsistent, _, candidates)] = judge(readings) else panic("no clerk")
  expect candidates.map(candidate => candidate.number.text).has("EQSF5932759")
  expect candidates.map(candidate => candidate.number.text).has("EQSF5327594")
  expect candidates.size == 3 and candidates.map(candidate => -candidate.score).is_sorted()

  // A second camera outvotes it, but only if it's doubtful.
  expect summary_from("a:EQSF5932759 b:~EQSF5327594") == "inconsistent:EQSF5327594"
  expect summary_from("a:EQSF5932759 b:~EQSF5327594 c:EQSF5932759") == "EQSF5932759"
  expect summary_from("a:EQSF5932759 b:EQSF5327594 c:EQSF5932759") == "inconsistent:EQSF5932759"
}

test "another serial that two cameras are sure of may be a second container's" {
  first = "a:YHNM2804843 b:YHNM2804843 c:YHNM2804843 d:YHNM2804843"
  expect summary_from("{first} a:YHNM2384843 b:YHNM2384843") == "inconsistent:YHNM2804843"
  expect summary_from("{first} a:YHNM2384843 a:YHNM2384843") == "inconsistent:YHNM2804843"
  expect summary_from("{first} a:YHNM2~3~84843 b:YHNM2~3~84843") == "YHNM2804843"

  // One digit away, it takes both cameras.
  near = "a:EISU6057030 b:EISU6057030 c:EISU6057030 d:EISU6057030 a:EISU6054030"
  expect summary_from("{near} b:EISU6054030") == "inconsistent:EISU6057030"
  expect summary_from("{near} a:EISU6054030") == "EISU6057030"
}

test "other letters that two cameras are sure of are only outvoted" {
  expect summary_from("a:MSKU9070323 b:MSKU9070323 ".repeat(2) + "c:WSKU9070323 d:WSKU9070323")
    == "MSKU9070323"
}

test "a rival holds up only the container that it's like" {
  list = "a:EQSF5932759 b:EQSF5327594 a:CSQU3054383 a:CSQU3054383"
  expect summary_from(list) == "CSQU3054383 inconsistent:EQSF5327594"
}

// The container is SEGU4244806. Without one of its 4s, and with the code's first 2, it's valid too.
test "the start of a size code doesn't finish a reading that dropped a digit" {
  dropped = each("b:SEGU4248062", "b:SEGU4248062 c:SEGU4248062 d:SEGU42480622")
  readings = readings_of("a:SEGU4244806{each("", "2", "22G1")} {dropped}")
  [:clerk(_, _, candidates)] = judge(readings) else panic("no clerk")
  expect candidates.any(candidate => candidate.number.text == "SEGU4244806")
}

// Every reading dropped a digit. The first container is WHLU6489203, and WHLU6892034 is valid too.
test "a code that one reading shows doesn't finish the others" {
  list = each(
    "a:WHLU68920345R1 a:WHLU6892034 b:LU6892034",
    "a:CMAU25929845G1 b:CMAU25929845G1 c:2984",
    "a:TGHU16698822T6 b:TGHU16698822T6 a:HU16698822T6",
    "a:TGHU27241822T6 b:41822T6",
    "a:NVND24444445R1 b:NVND2444444 c:444445",
    "a:VQZJ22840620B0 b:J22840620 a:VQZJ228",
  )
  expect summary_from(list).starts_with("weak:")
}

// The first container is EGHU6175992, and HUGI7992561 is valid.
test "a whole code doesn't become the serial of a reading that lost its start and a digit" {
  text = each("HU617992M5G1", "U86886420B0", "OG15122145G1")
  expect summary_from("a:{text} b:{text}", 75).starts_with("weak:")
}

test "a number whose own code was read isn't taken for one that dropped a digit" {
  expect summary_from("a:~SEGU4244806 b:SEGU424806222G1 c:SEGU4248062") == "SEGU4248062"
  expect summary_from("a:~SEGU4244806 b:SEGU4248062 c:SEGU4248062") == "inconsistent:SEGU4248062"

  // If the other was surely read, it may be a second container.
  expect summary_from("a:SEGU4244806 b:SEGU424806222G1 c:SEGU4248062") == "inconsistent:SEGU4248062"
}

test "readings that dropped digits and end in a code don't make a second container" {
  list = "a:XENN681212822G b:XENN681212822G c:XENN6212822 c:XENN6212822 a:822 b:822"
  expect summary_from(list) == "XENN6812128 inconsistent:XENN6212822"
}

// The second is the first without its last two digits, and with a 2 and a 3.
test "two containers of one series both pass, though one's last digits could be a code" {
  (first, second) = ("MSKU1234565{each("", "22G1")}", "MSKU1234523{each("", "22G1")}")
  list = "a:{first} a:{second} b:{first} b:{second}"
  expect summary_from(list) == "MSKU1234523 MSKU1234565"
}

// The drawn gaps found these. Each is a number with a `?` and a code, and is valid without the `?`.
test "a size code doesn't make up for a character that couldn't be read" {
  texts = each(
    "ZMAG39?82002",
    "?LKT15655232",
    "ISB?51251534",
    "SCZO?555510 ZO?5555102",
    "VELN993690?4 LN993690?",
    "CNUX96642?2 CNUX96642?22 NUX96642?2",
  )
  list = texts.words().map(text => "a:{text} b:{text}").join(" ")
  expect summary_from(list).words().all(verdict => verdict.contains(":"))
}

// The first is ONEU9175120, and 2020 is its end and its code's start. ONEU9172120 is valid too.
test "a few digits that fit in two places don't stand in for a character that nobody saw" {
  list = each(
    "a:ONEU917?12020B0 b:ONEU917?12020B0 c:2020",
    "a:UUBS01860?8 b:UUBS01860?8 c:018",
    "a:GISU244445 b:GISU244445 a:45?45 b:45?45",
    "a:ZHXQ1840 b:ZHXQ1840 a:4922G b:4922G",
    "a:BSBS4284?4345R1 b:BSBS4284?4345R1 a:4345 b:4345",
  )
  expect summary_from(list, 99).starts_with("weak:")
}

test "a stray mark is still skipped, unless a code may then be taken for the check digit" {
  text = each("?CSQU3054383", "CSQU3054383?", "CSQU305438322G?")
  expect summary_from("a:{text} b:{text}") == "CSQU3054383"
  expect summary_from("a:MSKU?1234565 b:MSKU?1234565") == "MSKU1234565"
  expect summary_from("a:CSQU?3054383 b:CSQU?3054383") == "weak:CSQU3054383"
  expect summary_from("a:CSQU?3054383 b:CSQU3054383") == "CSQU3054383"
}

// Each is valid without its doubtful character. It's also valid, or nearly, without its last.
test "a doubtful stray character isn't kept at the cost of a sure check digit" {
  (text, painted) = each(("PCIU38~939729", "PCIU3839729"), ("MSKU72~983633", "MSKU7283633"))
  readings = readings_of("a:{text} b:{text} c:{text}", 99)
  [:clerk(_, _, candidates)] = judge(readings) else panic("no clerk")
  expect candidates.any(candidate => candidate.number.text == painted)
}

test "readings without the doubtful character settle it" {
  other = each("PCIU383972922G1", "PCIU3893972")
  expect summary_from("a:PCIU38~939729 b:{other} c:{other}") == other[..11]

  // With no code after it, PCIU3839729 may be PCIU3893972 less two digits, and with a code's 29.
  first = each("PCIU38~93972", "PCIU38~939729")
  expect summary_from("a:{first} b:PCIU3839729 c:PCIU3839729") == "inconsistent:PCIU3839729"
}

test "a clerk's list has the number that was read, though it was lined up to suit another" {
  (list, painted) = each(
    ("a:MSKU9337620 b:MSKU9336223", "MSKU9337620"),
    ("a:ONEU0222220M5G1 b:ONEU a:2222220 b:2222220 c:2222220", "ONEU0222220"),
    ("a:PCIU13~314109 b:PCIU13~314109", "PCIU1314109"),
  )
  expect named_in(judge(readings_of(list), has_departure: each(true, false))).has(painted)
}

// The drawn series found these. Each last reading is another valid serial, and is cut too short.
test "a second container of the series isn't lost because its serial looks like a code" {
  (painted, serial) = each(("GOBU4224224", "4224121"), ("SSFA4244420", "4244440L5"))
  expect summary_from("a:{painted} b:{painted} a:{serial}") == "inconsistent:{painted}"
  expect summary_from("a:CUFP021968942G b:CUFP0219689 a:P0219647") == "inconsistent:CUFP0219689"
}

// OOLU3333002 is valid too.
test "a number's own end and its code aren't taken for a second container's serial" {
  expect summary_from("a:OOLU333330022T6 b:OOLU3333300 a:33330022") == "OOLU3333300"
}

test "a character is sure from a confidence of 51" {
  list = "a:ONEU1351460 b:ONEU1351460 c:ONEU1351460 d:ONEU1351460 a:ONEU1351480"
  expect summary_from(list, 50) == "ONEU1351460"
  expect summary_from(list, 51) == "confusable:ONEU1351460 confusable:ONEU1351480"
  expect summary_from("a:GOBU4224224 b:GOBU4224224 a:4224~12~1") == "GOBU4224224"
}

test "a number needs just more points than one perfect reading gives" {
  expect summary_from("a:CSQU3054383 b:CSQU3054383", 50, margin: 1) == "weak:CSQU3054383"
  expect summary_from("a:CSQU3054383 b:CSQU3054383", 51, margin: 1) == "CSQU3054383"
}

// Each of the number's characters has 2000 points.
test "the check digit overrules up to 700 points, and a number needs 85% of a unanimous score" {
  (wrong_points, unanimous_score, expected) = each(
    (2700, 22_000, "accept"),
    (2701, 22_000, "check_digit"),
    (0, 25_882, "accept"),
    (0, 25_883, "inconsistent"),
  )
  var tally = samples.tally_of(["CSQU3054383", "CSQU3054383"], 100)
  tally.points[4]['4'] = wrong_points
  tally.unanimous_score = unanimous_score
  expect expected == (doubt_about(tally, 1)?.name else "accept")
}

// The 6 that was read gives the rival's 2 nothing, and the 5 gives its 3 half.
test "a rival is listed last, with the points that it has" {
  container = container_with(samples.tally_of(["MSKU1234565"]))
  line = refer(container, :inconsistent, Evidence([], []), Number.of("MSKU1234523"))
  :clerk(_, _, candidates) = line else panic("no clerk")
  expect candidates[2].number.text == "MSKU1234523" and candidates[2].score == 9 * 900 + 450
}

test "a near number that one camera surely read goes to a clerk, however it's outvoted" {
  parts = "a:U0729180 b:MSCU072918 c:MSCU0729"
  (list, second) = each(
    (read_by_all("OOLU4886281") + "a:OOLU4880621", "OOLU4880621"),
    (read_by_all("MSCU0728100", 3) + "a:MSCU0729180 {parts}", "MSCU0729180"),
    (read_by_all("TGHU6506631", 3) + "a:TGHU6508681 ".repeat(3), "TGHU6508681"),
    (read_by_all("OOLU488628145G1") + "a:OOLU488062145G1", "OOLU4880621"),
    (read_by_all("TEMU6801609") + read_by_all("OOLU4886281") + "a:OOLU4880621", "OOLU4880621"),
  )
  verdicts = judge(readings_of(list), each(default_margin, 1))
  expect listed_in(verdicts).has(second)
}

test "a near number holds up only the container that it's like" {
  list = read_by_all("TEMU6801609") + read_by_all("OOLU4886281") + "a:OOLU4880621"
  expect summary_from(list) == "TEMU6801609 inconsistent:OOLU4886281"
}

test "a near number needs a confidence of 51 in all eleven characters, but not in its code" {
  first = readings_of(read_by_all("OOLU4886281"))
  sure = each(readings_of("a:OOLU4880621", 51), readings_of("a:OOLU4880621~4~5"))
  expect listed_in(judge(first + sure)).has("OOLU4880621")
}

test "a near number with a confidence of 50 in any character is weighed by its points" {
  (painted, other) = each(("OOLU4886281", "OOLU4880621"), ("TGHU6506631", "TGHU6508681"))
  at = each(0..11)
  var readings = readings_of("a:{other} {read_by_all(painted)}")
  readings[0].glyphs[at].confidence = 50
  verdicts = judge(readings)
  if painted == "OOLU4886281" and at >= 8 {
    // These are sorted into two containers.
    expect verdicts is [:clerk(:confusable, _, _), :clerk(:confusable, _, _)]
  } else {
    expect verdicts is [:accept(valid)] and valid.text == painted
  }
}

// EISU6054030 and WSKU9070323 are valid, and OOLU4880281 isn't.
test "a reading that's invalid, a part, or off by one digit or by letters is still outvoted" {
  (painted, other) = each(
    ("OOLU4886281", "OOLU4880281"),
    ("OOLU4886281", "OLU4880621"),
    ("EISU6057030", "EISU6054030"),
    ("MSKU9070323", "WSKU9070323"),
  )
  expect summary_from(read_by_all(painted) + "a:{other}") == painted
}

// GOBU4224121 is valid too, and only its serial was read.
test "a near number is listed, in place of one that no camera read" {
  list = read_by_all("GOBU4224224") + "a:4224121 b:GOBU4274225"
  expect listed_from(list) == ["GOBU4224224", "GOBU4274225", "GOBU4224121"]
}

// A 9 is no code, so OOLU4880283 wasn't read whole.
test "a near number is listed even if the truck goes to a clerk for another reason" {
  readings = readings_of(read_by_all("OOLU4886281") + "b:OOLU48802839 a:OOLU4880621")
  verdicts = judge(readings, has_departure: false)
  expect verdicts.all(verdict => verdict is :clerk(:no_departure, _, _))
  expect listed_in(verdicts).has("OOLU4880621")
}

test "a number that was surely read is listed, even if scraps keep its container from being found" {
  scraps = "a:AB a:CD a:EF a:GH ".repeat(7)
  expect summary_from("{scraps} b:CSQU3054383") == "unreadable:CSQU3054383"
  expect summary_from("{scraps} b:CSQU305438~3") == "unreadable:"
}

// No readings are known to do this, but nothing proves that two containers' best numbers differ.
test "one number on two lines doesn't pass for two booked containers" {
  container = container_with(samples.tally_of(["CSQU3054383", "CSQU3054383"]))
  line: Verdict = :accept(container.best.number)
  booked = samples.booking_of(each("CSQU3054383", "CSQU3054383 TEMU6801609")).numbers
  expect refer_unbooked([line, line], Evidence([], [container, container]), booked)
    is [:clerk(:confusable, _, _), :clerk(:confusable, _, _)]
}

// These are BMOU0263930 and BMOU0263945, and BMOU0263950 is valid too.
test "a check digit isn't moved up to where no camera could read a digit" {
  code = each("", "22G1")
  (first, second) = ("BMOU02639?0{code}", "BMOU02639?5{code}")
  expect accepted_from("a:{first} b:{first} a:{second} b:{second}") == []
}

// This is BMOU2465570, and one frame misreads its check digit. BMOU2465550 is valid too.
test "nor is a misread one, even if that gives the booked number" {
  load: Str? = each(none, "BMOU2465550")
  expect accepted_from("a:BMOU24655?0 b:BMOU24655?0 c:BMOU24655?5", load) == []
}

// These are BMOU2465570 and BMOU2465436, and BMOU2465457 is valid too.
test "a digit isn't moved back to a check digit that every reading stops before" {
  expect accepted_from("a:BMOU246557 b:BMOU246557 a:BMOU246543 b:BMOU246543") == []
}

// In the first, a misread digit is skipped. In the others, the second reading has no letters.
test "nor is it moved past any other mark, or in a reading that lost its start" {
  (first, second) = each(
    ("BMOU02639X0", "BMOU02639X5"),
    ("MSKU05773?0", "05773?7"),
    ("MSKU150006?", "0069?"),
    ("BMOU246543", "246557"),
  )
  expect accepted_from("a:{first} b:{first} a:{second} b:{second}") == []
}

// The drawn slips found the first two. Each fits better if the serial begins a place too early or
// late.
test "a digit isn't moved by taking the last letter for the first digit, or that for the letter" {
  list = each(
    "a:XFPB864017 a:XFPB8640 "
      + ["XFPB864012", "B840172", "XFPB864172"].map(text => read_by_all(text)).join(""),
    read_by_all("X~X888481") + read_by_all("ZHFX88848X5") + "a:ZHFXX888481 a:ZHFX8?88481",
    "a:TEMU680160 b:TEMU680160 a:~U801609 b:~U801609",
    "a:MSKU90703?3 b:MSKU90703?3 a:MSKUU907032 b:MSKUU907032",
  )
  expect accepted_from(list) == []
}

// The 5 is a check digit, and the 2 is a code's first. It looks like the 7 of BMOU0263457.
test "the start of a code doesn't give a moved digit's reading all eleven characters" {
  expect accepted_from(read_by_all("BMOU02634?7") + "a:BMOU02634?52 b:BMOU02634?52") == []
}

test "digits stay in place after a slip in the letters, or before one in the serial" {
  text = each("?TEMU68016", "TMU68016", "TEM68016", "TE?MU68016", "TEMU6801?60", "TEMU680109")
  expect summary_from("a:{text} b:{text} a:TEMU680?609 b:TEMU680?609") == "TEMU6801609"
}

test "a digit may be moved if its reading has all eleven characters, or another has it in place" {
  list = each(
    "a:TEMU680?1609 b:TEMU680?1609",
    "a:?TEMU6801609 b:?TEMU6801609",
    "a:TEMU680160922?1 b:TEMU680160922?1",
    "a:TEMU6801609 b:TEMU680609 c:TEMU68016?9",
  )
  expect summary_from(list) == "TEMU6801609"
}

// The container is MSCU2791524. Without its 1, and with the code's first 2, it's valid too.
test "a misread code doesn't let a reading that dropped a digit outvote a right one" {
  right = "MSCU2791524{each("22?1", "2261", "22G1")}"
  verdicts = judge(readings_of("a:{right} d:{right} b:MSCU2795242 c:MSCU2795242"))
  expect accepted_in(verdicts) == [] and listed_in(verdicts).has("MSCU2791524")
}

test "a number whose last digit begins a code, up to its type letter, is still outvoted" {
  expect summary_from("a:MSCU279152422G1 b:MSCU279152422G1 c:MSCU27952422G1") == "MSCU2791524"
}

test "a second container isn't lost for what follows its number" {
  after = each("22?1", "2261", "?", "22G1?", "9510")
  expect listed_from("a:TCLU858784422G1 b:TCLU858784422G1 a:TCLU5587840{after}").has("TCLU5587840")
}

test "nor if two cameras misread its code" {
  expect listed_from("a:HLXU877991722G1 b:HLXU877991722G1 a:HLXU837799122?1 b:HLXU837799122?1")
    .has("HLXU8377991")
}

test "nor for a mark before its number, whether or not the first is booked" {
  second = each("?BMOU0075341", "LBMOU0075341", "?BMOU007534122?1")
  load: Str? = each(none, "BMOU0035349")
  expect listed_from("a:BMOU0035349 b:BMOU0035349 a:{second}", load).has("BMOU0075341")
}

// TCLU1587842 is valid, and either its 2 or its 42 could begin a code.
test "a sure number is outvoted if its last digits begin a code that has its type letter" {
  (before, after) = each(("", "2G1"), ("", "2G"), ("", "2G?"), ("", "G?"), ("?", "2G1"))
  expect summary_from(read_by_all("TCLU8587844") + "a:{before}TCLU1587842{after}") == "TCLU8587844"
}

// No type begins with L, and G1 may be the start of a code by itself.
test "but not if that code is misread or cut short, or if the reading is clean" {
  after = each("2?1", "261", "2?", "?G1", "L5?1", "G1")
  expect listed_from(read_by_all("TCLU8587844") + "a:TCLU1587842{after}").has("TCLU1587842")
}

test "parts alone don't overrule a number that was read beside a mark" {
  text = each("?MSAU1234565", "LMSAU12345659")
  expect listed_from("a:{text} b:MSKU12345 c:SKU1234565 d:MSKU1234").has("MSAU1234565")
}

// With no mark before it, each second number goes to a clerk. With one, its end looks like a code.
test "a mark doesn't lose a number by getting its last digits cut off" {
  (list, load, second) = each(
    ("a:GESU6657466 b:GESU6657466 c:IGES~U665740345", "GESU6657466", "GESU6657403"),
    (
      "a:OOGI224224142 a:OOGI224224142 b:OOGI224224142G1 c:0OOGI224~22009",
      "OOGI2242241",
      "OOGI2242200",
    ),
    ("a:HLXU8202720 b:UHLXE82027262TT", "HLXU8202720", "HLXE8202726"),
  )
  expect listed_from(list, load).has(second)
}

// LTCU3387360 is valid too.
test "the truck's other container doesn't get an edge taken for an owner's first letter" {
  expect accepted_from("a:MSCU3387306 b:MSCU3387306 a:LTCLU3387360 b:LTCLU3387360")
    == ["MSCU3387306"]
}

test "a reading with a mark never helps to get its number accepted" {
  (list, load) = each(
    ("a:?MSCU0728100", "MSCU0728100"),
    ("a:MSCU072810022?1", "MSCU0728100"),
    ("a:EQSF5932759 b:~EQSF5327594 c:?EQSF5932759", "EQSF5932759"),
    ("a:~SEGU4244806 b:SEGU424806222?1 c:SEGU4248062", "SEGU4248062"),
    ("a:MSAU1234565 b:?MSKU1234565 c:?MSKU1234565 d:?MSKU1234565", "MSKU1234565"),
  )
  expect accepted_from(list, load) == []
}

test "a number with a mark before it still has to be sure" {
  expect summary_from("a:BMOU0035349 b:BMOU0035349 a:?BMOU00~75341") == "BMOU0035349"
}

// The only container is GESU9933470. Without a 9, and with the code's first 2, it's valid too.
test "two bad frames don't add a container" {
  right = "GESU993347022G1"
  frames = "a:{right} b:{right} c:{right} d:{right} ".repeat(each(1, 25))
  expect summary_from("{frames} c:GESU9334702G1 d:GFSU93347022G1")
    == "GESU9933470 confusable:GESU9334702"
}

// WHLU3519304 is WHLU3519330 without a 3, and with the code's first 4.
test "nor do a few among many add one of the same series" {
  list = read_by_all("WHLU351933042G1", 3) + "a:WHLU3519304G1 b:WHLU3519304G1"
  expect summary_from(list) == "WHLU3519330 confusable:WHLU3519304"
}

test "the second of such a pair needs two cameras, and a third as many readings" {
  (times, second, expected) = each(
    (2, "a:WHLU351930442G1 b:WHLU351930442G1", "WHLU3519304 WHLU3519330"),
    (2, "a:WHLU351930442G1 b:?WHLU351930442?1", "WHLU3519304 WHLU3519330"),
    (2, "a:WHLU351930442G1 b:WHLU351930442G1 d:WHLU3519330", "WHLU3519330 confusable:WHLU3519304"),
    (1, "a:WHLU351930442G1 a:WHLU351930442G1 b:HLU3519304", "WHLU3519330 confusable:WHLU3519304"),
  )
  expect summary_from(read_by_all("WHLU351933042G1", times) + second) == expected
}

test "a booking doesn't let one camera add such a number" {
  list = read_by_all("GESU993347022G1") + "d:GESU993347022G1 c:GESU9334702G1 d:GFSU93347022G1"
  expect accepted_from(list, "GESU9933470 GESU9334702") == ["GESU9933470"]
}

test "such a pair passes if both were read as well" {
  list = "a:WHLU351933042G1 b:WHLU351933042G1 a:WHLU351930442G1 b:WHLU351930442G1"
  expect summary_from(list) == "WHLU3519304 WHLU3519330"
}
