import ./samples { glyphs }

fn template_of(text: Str) -> Template {
  var template = blank
  for column in 0..width { template[column] = text[column] }
  template
}

// Shows where each character goes, with a dot for a column that gets none.
fn placed(text: Str, template: Str) -> Text {
  columns = place(glyphs(text), template_of(template)).columns
  columns.map(glyph => glyph?.symbol else '.').utf8_lossy()
}

test "a reading is lined up with a known number" {
  (text, expected) = each(
    ("CSQU3054383", "CSQU3054383"),
    ("QU305", "..QU305...."),
    ("0543", ".....0543.."),
    ("CSQU304383", "CSQU30.4383"),
    ("CSQU30I54383", "CSQU3054383"),
    ("ICSQU3054383", "CSQU3054383"),
    ("CSQU305438322G1", "CSQU3054383"),
    ("C5QU3O5?3B3", "C5QU3O5?3B3"),
  )
  expect placed(text, "CSQU3054383") == expected
}

test "with nothing known, letters and digits find their own columns" {
  (text, expected) = each(
    ("CSQ", "CSQ........"),
    ("QU305", "..QU305...."),
    ("54383", "......54383"),
    ("C5QU3O54383", "C5QU3O54383"),
    ("?S??3054", "?S??3054..."),
    ("CSQU305438322G1", "CSQU3054383"),
  )
  expect placed(text, "???????????") == expected
}

test "a character that disagrees keeps its column, so it counts against the template" {
  var text = copy "CSQU3054383".bytes
  text[each(0..width)] = each('X', '7')
  placement = place(glyphs(text.utf8_lossy(), each(1, 50, 100)), template_of("CSQU3054383"))
  expect placement.columns.filter_map(glyph => glyph?.symbol) == text
}

expect place(glyphs("CSQU3054383"), template_of("CSQU3054383")).fit == 11 * 6 * 90
expect place(glyphs("CSQU3054387"), template_of("CSQU3054383")).fit == 10 * 6 * 90 - 4 * 90

test "a placement keeps the reading's order" (sample: Glyphs, is_blank: Bool) {
  template = if is_blank { blank } else { template_of("CSQU30?4383") }
  var rest = sample[..]
  for glyph in place(sample, template).columns.filter_map(glyph => glyph) {
    rest = rest[(rest.find(glyph) else panic("out of order")) + 1..]
  }
}
