// Judges passages in which a second valid number was read.
import ./samples { judge, listed_from, listed_in, read_by_all, readings_of, summary_from }
import ./verdict { default_margin }

// --- Parts against a number that was read in one piece ---

// Nothing is misread. The other container's letters weren't seen, and its serial is nearly the
// same.
test "parts of two containers don't overrule a clean reading of one" {
  list = "a:ONEU0222220M5G1 b:ONEU a:2222220 b:2222220 c:2222220"
  expect summary_from(list) == "inconsistent:ONEU2222220"
}

// OGIG2721111 is valid too, and is one container's letters with the other's serial.
test "a reading with a gap doesn't help parts of two containers to overrule a clean one" {
  list = "a:OGIG212111745G1 b:OGIG212111? a:2721111 b:2721111 c:2721111"
  expect summary_from(list) == "inconsistent:OGIG2721111"
}

test "a reading of all of a number, with one flaw, lets its parts overrule a valid one" {
  list = "a:MSAU1234565 b:MSKU12345 c:SKU1234565 d:MSKU1234"
  expect summary_from(list) == "inconsistent:MSKU1234565"
  expect summary_from("{list} d:MSKU12345~85") == "MSKU1234565"
  expect summary_from("{list} d:MS~XU1234565") == "inconsistent:MSKU1234565"
}

test "parts alone don't overrule a number that was read beside a mark" {
  text = each("?MSAU1234565", "LMSAU12345659")
  expect listed_from("a:{text} b:MSKU12345 c:SKU1234565 d:MSKU1234").has("MSAU1234565")
}

// --- Outvoting ---

test "a clean reading that's wrong is still overruled by other clean ones" {
  expect summary_from("a:MSAU1234565 b:MSKU1234565 c:MSKU1234565 d:MSKU1234565") == "MSKU1234565"
}

// Lined up with either number, the other reading loses a digit and gives its own few points.
test "two clean readings aren't made to agree by shifting one of them" {
  readings = readings_of("a:EQSF5932759 b:EQSF5327594")
  [:clerk(:inconsistent, _, candidates)] = judge(readings) else panic("no clerk")
  expect candidates.map(candidate => candidate.number.text).has("EQSF5932759")
  expect candidates.map(candidate => candidate.number.text).has("EQSF5327594")
  expect candidates.size == 3 and candidates.map(candidate => -candidate.score).is_sorted()

  // A second camera outvotes it, but only if it's doubtful.
  expect summary_from("a:EQSF5932759 b:~EQSF5327594") == "inconsistent:EQSF5327594"
  expect summary_from("a:EQSF5932759 b:~EQSF5327594 c:EQSF5932759") == "EQSF5932759"
  expect summary_from("a:EQSF5932759 b:EQSF5327594 c:EQSF5932759") == "inconsistent:EQSF5932759"
}

test "another serial that two cameras are sure of may be a second container's" {
  first = "a:YHNM2804843 b:YHNM2804843 c:YHNM2804843 d:YHNM2804843"
  expect summary_from("{first} a:YHNM2384843 b:YHNM2384843") == "inconsistent:YHNM2804843"
  expect summary_from("{first} a:YHNM2384843 a:YHNM2384843") == "inconsistent:YHNM2804843"
  expect summary_from("{first} a:YHNM2~3~84843 b:YHNM2~3~84843") == "YHNM2804843"

  // One digit away, it takes both cameras.
  near = "a:EISU6057030 b:EISU6057030 c:EISU6057030 d:EISU6057030 a:EISU6054030"
  expect summary_from("{near} b:EISU6054030") == "inconsistent:EISU6057030"
  expect summary_from("{near} a:EISU6054030") == "EISU6057030"
}

test "other letters that two cameras are sure of are only outvoted" {
  expect summary_from("a:MSKU9070323 b:MSKU9070323 ".repeat(2) + "c:WSKU9070323 d:WSKU9070323")
    == "MSKU9070323"
}

test "a rival holds up only the container that it's like" {
  list = "a:EQSF5932759 b:EQSF5327594 a:CSQU3054383 a:CSQU3054383"
  expect summary_from(list) == "CSQU3054383 inconsistent:EQSF5327594"
}

// EISU6054030 and WSKU9070323 are valid, and OOLU4880281 isn't.
test "a reading that's invalid, a part, or off by one digit or by letters is still outvoted" {
  (painted, other) = each(
    ("OOLU4886281", "OOLU4880281"),
    ("OOLU4886281", "OLU4880621"),
    ("EISU6057030", "EISU6054030"),
    ("MSKU9070323", "WSKU9070323"),
  )
  expect summary_from(read_by_all(painted) + "a:{other}") == painted
}

// --- Doubtful stray characters ---

// Each is valid without its doubtful character. It's also valid, or nearly, without its last.
test "a doubtful stray character isn't kept at the cost of a sure check digit" {
  (text, painted) = each(("PCIU38~939729", "PCIU3839729"), ("MSKU72~983633", "MSKU7283633"))
  readings = readings_of("a:{text} b:{text} c:{text}", 99)
  [:clerk(_, _, candidates)] = judge(readings) else panic("no clerk")
  expect candidates.any(candidate => candidate.number.text == painted)
}

test "clean readings settle which number a reading with a doubtful stray is of" {
  other = each("PCIU383972922G1", "PCIU3893972")
  expect summary_from("a:PCIU38~939729 b:{other} c:{other}") == other[..11]

  // With no code after it, PCIU3839729 may be PCIU3893972 less two digits, and with a code's 29.
  first = each("PCIU38~93972", "PCIU38~939729")
  expect summary_from("a:{first} b:PCIU3839729 c:PCIU3839729") == "inconsistent:PCIU3839729"
}

// --- Another container of the series ---

// The drawn series found these. Each last reading is another valid serial, and is cut too short.
test "a second container of the series isn't lost because its serial looks like a code" {
  (painted, serial) = each(("GOBU4224224", "4224121"), ("SSFA4244420", "4244440L5"))
  expect summary_from("a:{painted} b:{painted} a:{serial}") == "inconsistent:{painted}"
  expect summary_from("a:CUFP021968942G b:CUFP0219689 a:P0219647") == "inconsistent:CUFP0219689"
}

// OOLU3333002 is valid too.
test "a number's own end and its code aren't taken for a second container's serial" {
  expect summary_from("a:OOLU333330022T6 b:OOLU3333300 a:33330022") == "OOLU3333300"
}

test "a character is sure from a confidence of 51" {
  list = "a:ONEU1351460 b:ONEU1351460 c:ONEU1351460 d:ONEU1351460 a:ONEU1351480"
  expect summary_from(list, 50) == "ONEU1351460"
  expect summary_from(list, 51) == "confusable:ONEU1351460 confusable:ONEU1351480"
  expect summary_from("a:GOBU4224224 b:GOBU4224224 a:4224~12~1") == "GOBU4224224"
}

// --- Near numbers, which are two digits or more from each accepted one ---

test "a near number that one camera surely read goes to a clerk, however it's outvoted" {
  parts = "a:U0729180 b:MSCU072918 c:MSCU0729"
  (list, second) = each(
    (read_by_all("OOLU4886281") + "a:OOLU4880621", "OOLU4880621"),
    (read_by_all("MSCU0728100", 3) + "a:MSCU0729180 {parts}", "MSCU0729180"),
    (read_by_all("TGHU6506631", 3) + "a:TGHU6508681 ".repeat(3), "TGHU6508681"),
    (read_by_all("OOLU488628145G1") + "a:OOLU488062145G1", "OOLU4880621"),
    (read_by_all("TEMU6801609") + read_by_all("OOLU4886281") + "a:OOLU4880621", "OOLU4880621"),
  )
  verdicts = judge(readings_of(list), each(default_margin, 1))
  expect listed_in(verdicts).has(second)
}

test "a near number holds up only the container that it's like" {
  list = read_by_all("TEMU6801609") + read_by_all("OOLU4886281") + "a:OOLU4880621"
  expect summary_from(list) == "TEMU6801609 inconsistent:OOLU4886281"
}

test "a near number needs a confidence of 51 in all eleven characters, but not in its code" {
  first = readings_of(read_by_all("OOLU4886281"))
  sure = each(readings_of("a:OOLU4880621", 51), readings_of("a:OOLU4880621~4~5"))
  expect listed_in(judge(first + sure)).has("OOLU4880621")
}

test "a near number with a confidence of 50 in any character is weighed by its points" {
  (painted, other) = each(("OOLU4886281", "OOLU4880621"), ("TGHU6506631", "TGHU6508681"))
  at = each(0..11)
  var readings = readings_of("a:{other} {read_by_all(painted)}")
  readings[0].glyphs[at].confidence = 50
  verdicts = judge(readings)
  if painted == "OOLU4886281" and at >= 8 {
    // These are sorted into two containers.
    expect verdicts is [:clerk(:confusable, _, _), :clerk(:confusable, _, _)]
  } else {
    expect verdicts is [:accept(valid)] and valid.text == painted
  }
}
