import ./samples { readings_of, summary_from }

// Takes texts with spaces between, each from a camera of its own, and lists what's left of them.
fn left_of(texts: Str) -> Text {
  list = texts.words().map(text => "{text}:{text}").join(" ")
  cut_off(readings_of(list)).map(reading => symbols_of(reading.glyphs).utf8_lossy()).join(" ")
}

// --- What's cut off ---

expect left_of("") == ""

test "all or the start of a code is cut off any end of a number that was read cleanly" {
  code = each("22G1", "45R1", "L5G1", "4EG1")[..each(0..=4)]
  ending = "TEMU6801609"[each(0..11)..]
  expect left_of("TEMU6801609 {ending}{code}") == "TEMU6801609 {ending}"
}

test "a known number shows where a code of an unusual form begins" {
  expect left_of("TEMU6801609 EMU68016099 U68016099510") == "TEMU6801609 EMU6801609 U6801609"
}

test "a reading that has the last letter shows its own code" {
  ending = "TEMU6801609"[each(0..=3)..]
  expect left_of(ending + each("22", "22G", "22G1", "L5G1", "2261", "22G1I")) == ending
}

test "digits are taken for a code, and not for letters, unless a clean reading says otherwise" {
  expect left_of("SNU58264434") == "SNU5826443"
  expect left_of("SNU58264434 SNUS8264434") == "SNU58264434 SNUS8264434"

  // No code begins with 9.
  expect left_of("TOL54734709") == "TOL54734709"
}

test "a similar number doesn't keep a code on another container's reading" {
  expect left_of("MSCU2444422 SCU24440212") == "MSCU2444422 SCU2444021"
}

test "a code that one reading shows is found in a misread one" {
  (number, code) = each(("CSQU304383", "22G1"), ("C5QU305A383", "72G1"), ("ICSQU3054383", "22"))
  expect left_of("CSQU305438322G1 {number}{code}") == "CSQU3054383 {number}"

  // This one lost a digit, and EGHU9842682 happens to be valid.
  expect left_of("EGHU98426822K") == "EGHU984268"
}

// The simulated traffic found this. SKUI0065444 is valid.
test "a misread first digit doesn't make a valid number of what follows the first letter" {
  expect left_of("MSKUI0065444R MSKU100B5444 SKU000654445R1").words().get(1) == "MSKU100B544"
}

test "a reading of just the code is left out" {
  expect left_of("CSQU305438322G1 22G1") == "CSQU3054383"
}

test "misreadings and other text are left alone where no reading shows a code" {
  texts = "CSQU3054383 {each("CSQU30543G3", "CSQU30I54382", "3054B", "54322", "MAXGROSS", "22G1")}"
  expect left_of(texts) == texts
}

test "a few digits of another container, or other text, are left alone beside a code" {
  text = each("70322", "2200", "MSKU", "MSKU9070322", "MAXGROSS", "TARE")
  expect left_of("CSQU305438322G1 {text}") == "CSQU3054383 {text}"
}

// --- The verdicts on readings with codes ---

test "a size code is no part of the number, even in a reading that lost its start" {
  (list, expected) = each(
    ("left:TEMU680160922G1 right:TEMU680160922G1 top:U680160922G1", "TEMU6801609"),
    ("left:CSNU582644345G1 right:CSNU582644345G1 top:SNU582644345G1", "CSNU5826443"),
    ("left:ONEU158002345G1 right:ONEU158002345G1 top:U158002345G1", "ONEU1580023"),
    ("left:OOLU186543322G right:OLU186543322G1", "OOLU1865433"),
    ("left:C5QU3O5438322G1 right:C5QU3O5438322G1", "CSQU3054383"),
  )
  expect summary_from(list) == expected
}

test "two containers with size codes are both accepted" {
  first = "left:TEMU680160922G1 right:TEMU680160922G1 top:U680160922G1"
  second = "left:CSNU582644345G1 right:CSNU582644345G1 top:SNU582644345G1"
  expect summary_from("{first} {second}") == "CSNU5826443 TEMU6801609"
}

// Every reading dropped a digit. The first container is WHLU6489203, and WHLU6892034 is valid too.
test "a code that one reading shows doesn't finish others that dropped a digit" {
  list = each(
    "a:WHLU68920345R1 a:WHLU6892034 b:LU6892034",
    "a:CMAU25929845G1 b:CMAU25929845G1 c:2984",
    "a:TGHU16698822T6 b:TGHU16698822T6 a:HU16698822T6",
    "a:TGHU27241822T6 b:41822T6",
    "a:NVND24444445R1 b:NVND2444444 c:444445",
    "a:VQZJ22840620B0 b:J22840620 a:VQZJ228",
  )
  expect summary_from(list).starts_with("weak:")
}
