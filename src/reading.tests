import ./samples

test "each character gets its confidence, and an unreadable one gets none" {
  glyphs = parse_glyphs("M?5", "100,80,0") else panic("refused")
  expect glyphs.map(glyph => (glyph.symbol, glyph.confidence)) == [('M', 100), ('?', 0), ('5', 0)]
}

test "a reading is capitals and digits, with a confidence from 0 to 100 for each" {
  (text, confidences) = each(
    ("", ""),
    ("MS", "90"),
    ("MS", "90,90,90"),
    ("MS", "90,"),
    ("MS", "90,101"),
    ("MS", "90,-1"),
    ("MS", "90,0.5"),
    ("ms", "90,90"),
    ("É", "90,90"),
  )
  expect parse_glyphs(text, confidences) is none
}

expect parse_glyphs("1".repeat(16), "9,".repeat(15) + "9") is not none
expect parse_glyphs("1".repeat(17), "9,".repeat(16) + "9") is none

test "glyphs are a number only if they're exactly a valid one" {
  expect number_of(samples.glyphs("CSQU305~4383"))?.text == "CSQU3054383"
  text = each("CSQU305438", "CSQU3054388", "CSQU30543832", "C5QU3054383")
  expect number_of(samples.glyphs(text)) is none
}
