// Judges passages in which a character may not have been read in its place.
import ./samples { accepted_from, read_by_all, summary_from }

// --- The letters ---

test "a size code doesn't make up for letters that no camera saw" {
  expect summary_from("left:LU855707722G1 right:U855707722G1") == "incomplete:"
}

// These are MSKU5622229 and its code, and KUSG2222922 is valid.
test "a few digits and a code don't finish a number whose letters are made of digits" {
  expect summary_from("a:KU5622229 b:KU5622229 c:KU5622229 a:2922 b:2922 c:2922")
    == "weak:KUSG2222922"
}

// The drawn cuts found these. Each number's letters look like digits.
test "digits and a code don't stand in for a first letter that no camera saw" {
  texts = each(
    "ZZ525215122G 5122",
    "OIU4422420 20L",
    "OGH2224220 222422020 2020",
    "GSZ222442322B Z222 2244232 322",
    "ZO12155504 IZ 1215550 55042",
  )
  list = texts.words().map(text => "a:{text} b:{text} c:{text}").join(" ")
  expect summary_from(list).words().all(verdict => verdict.contains(":"))
}

test "a last letter that's only read as a digit still counts, if the reading goes on to the end" {
  expect summary_from("a:TOL54734709 b:TOL54734709") == "TOLS4734709"
}

// The first container is EGHU6175992, and HUGI7992561 is valid.
test "a full code doesn't become the serial of a reading that lost its start and a digit" {
  text = each("HU617992M5G1", "U86886420B0", "OG15122145G1")
  expect summary_from("a:{text} b:{text}", 75).starts_with("weak:")
}

// --- Gaps and stray marks ---

// The drawn gaps found these. Each is a number with a `?` and a code, and is valid without the `?`.
test "a size code doesn't make up for a character that couldn't be read" {
  texts = each(
    "ZMAG39?82002",
    "?LKT15655232",
    "ISB?51251534",
    "SCZO?555510 ZO?5555102",
    "VELN993690?4 LN993690?",
    "CNUX96642?2 CNUX96642?22 NUX96642?2",
  )
  list = texts.words().map(text => "a:{text} b:{text}").join(" ")
  expect summary_from(list).words().all(verdict => verdict.contains(":"))
}

// The first is ONEU9175120, and 2020 is its end and its code's start. ONEU9172120 is valid too.
test "a few digits that fit in two places don't stand in for a character that nobody saw" {
  list = each(
    "a:ONEU917?12020B0 b:ONEU917?12020B0 c:2020",
    "a:UUBS01860?8 b:UUBS01860?8 c:018",
    "a:GISU244445 b:GISU244445 a:45?45 b:45?45",
    "a:ZHXQ1840 b:ZHXQ1840 a:4922G b:4922G",
    "a:BSBS4284?4345R1 b:BSBS4284?4345R1 a:4345 b:4345",
  )
  expect summary_from(list, 99).starts_with("weak:")
}

test "a stray mark is still skipped, unless a code may then be taken for the check digit" {
  text = each("?CSQU3054383", "CSQU3054383?", "CSQU305438322G?")
  expect summary_from("a:{text} b:{text}") == "CSQU3054383"
  expect summary_from("a:MSKU?1234565 b:MSKU?1234565") == "MSKU1234565"
  expect summary_from("a:CSQU?3054383 b:CSQU?3054383") == "weak:CSQU3054383"
  expect summary_from("a:CSQU?3054383 b:CSQU3054383") == "CSQU3054383"
}

// --- Moved digits ---

// These are BMOU0263930 and BMOU0263945, and BMOU0263950 is valid too.
test "a check digit isn't moved up to where no camera could read a digit" {
  code = each("", "22G1")
  (first, second) = ("BMOU02639?0{code}", "BMOU02639?5{code}")
  expect accepted_from("a:{first} b:{first} a:{second} b:{second}") == []
}

// This is BMOU2465570, and one frame misreads its check digit. BMOU2465550 is valid too.
test "a misread check digit isn't moved up into a gap, even to give the booked number" {
  load: Str? = each(none, "BMOU2465550")
  expect accepted_from("a:BMOU24655?0 b:BMOU24655?0 c:BMOU24655?5", load) == []
}

// These are BMOU2465570 and BMOU2465436, and BMOU2465457 is valid too.
test "a digit isn't moved back to a check digit that every reading stops before" {
  expect accepted_from("a:BMOU246557 b:BMOU246557 a:BMOU246543 b:BMOU246543") == []
}

// In the first, a misread digit is skipped. In the others, the second reading has no letters.
test "a digit isn't moved past a misread character, or in a reading that lost its start" {
  (first, second) = each(
    ("BMOU02639X0", "BMOU02639X5"),
    ("MSKU05773?0", "05773?7"),
    ("MSKU150006?", "0069?"),
    ("BMOU246543", "246557"),
  )
  expect accepted_from("a:{first} b:{first} a:{second} b:{second}") == []
}

// The drawn slips found the first two. Each fits better if the serial begins a place too early or
// late.
test "a digit isn't moved by taking the last letter for the first digit, or that for the letter" {
  list = each(
    "a:XFPB864017 a:XFPB8640 "
      + ["XFPB864012", "B840172", "XFPB864172"].map(text => read_by_all(text)).join(""),
    read_by_all("X~X888481") + read_by_all("ZHFX88848X5") + "a:ZHFXX888481 a:ZHFX8?88481",
    "a:TEMU680160 b:TEMU680160 a:~U801609 b:~U801609",
    "a:MSKU90703?3 b:MSKU90703?3 a:MSKUU907032 b:MSKUU907032",
  )
  expect accepted_from(list) == []
}

// The 5 is a check digit, and the 2 is a code's first. It looks like the 7 of BMOU0263457.
test "the start of a code doesn't give a moved digit's reading all eleven characters" {
  expect accepted_from(read_by_all("BMOU02634?7") + "a:BMOU02634?52 b:BMOU02634?52") == []
}

test "digits stay in place after a slip in the letters, or before one in the serial" {
  text = each("?TEMU68016", "TMU68016", "TEM68016", "TE?MU68016", "TEMU6801?60", "TEMU680109")
  expect summary_from("a:{text} b:{text} a:TEMU680?609 b:TEMU680?609") == "TEMU6801609"
}

test "a digit may be moved if its reading has all eleven characters, or another has it in place" {
  list = each(
    "a:TEMU680?1609 b:TEMU680?1609",
    "a:?TEMU6801609 b:?TEMU6801609",
    "a:TEMU680160922?1 b:TEMU680160922?1",
    "a:TEMU6801609 b:TEMU680609 c:TEMU68016?9",
  )
  expect summary_from(list) == "TEMU6801609"
}
