import random
import ./samples { glyphs }

fn template_of(text: Str) -> Template {
  var template = blank
  for column in 0..width { template[column] = text[column] }
  template
}

// Shows where each character goes, with a dot for a column that gets none.
fn placed(text: Str, template: Str) -> Text {
  columns = place(glyphs(text), template_of(template)).columns
  columns.map(glyph => glyph?.symbol else '.').utf8_lossy()
}

test "a reading is lined up with a known number" {
  (text, expected) = each(
    ("CSQU3054383", "CSQU3054383"),
    ("QU305", "..QU305...."),
    ("0543", ".....0543.."),
    ("CSQU304383", "CSQU30.4383"),
    ("CSQU30I54383", "CSQU3054383"),
    ("ICSQU3054383", "CSQU3054383"),
    ("CSQU305438322G1", "CSQU3054383"),
    ("C5QU3O5?3B3", "C5QU3O5?3B3"),
  )
  expect placed(text, "CSQU3054383") == expected
}

test "with nothing known, letters and digits find their own columns" {
  (text, expected) = each(
    ("CSQ", "CSQ........"),
    ("QU305", "..QU305...."),
    ("54383", "......54383"),
    ("C5QU3O54383", "C5QU3O54383"),
    ("?S??3054", "?S??3054..."),
    ("CSQU305438322G1", "CSQU3054383"),
  )
  expect placed(text, "???????????") == expected
}

test "a character that disagrees keeps its column, so it counts against the template" {
  var text = copy "CSQU3054383".bytes
  text[each(0..width)] = each('X', '7')
  placement = place(glyphs(text.utf8_lossy(), each(1, 50, 100)), template_of("CSQU3054383"))
  expect placement.columns.filter_map(glyph => glyph?.symbol) == text
}

expect place(glyphs("CSQU3054383"), template_of("CSQU3054383")).fit == 11 * 6 * 90
expect place(glyphs("CSQU3054387"), template_of("CSQU3054383")).fit == 10 * 6 * 90 - 4 * 90

test "a placement keeps the reading's order" (sample: Glyphs, is_blank: Bool) {
  template = if is_blank { blank } else { template_of("CSQU30?4383") }
  var rest = sample[..]
  for glyph in place(sample, template).columns.filter_map(glyph => glyph) {
    rest = rest[(rest.find(glyph) else panic("out of order")) + 1..]
  }
}

// What it costs to skip a glyph, with this many columns behind it.
fn skipping(glyph: Glyph, column: Int) -> Int {
  (200 + 3 * glyph.confidence) / if column == 0 or column == 11 { 2 } else { 1 }
}

// Tries every way to line the glyphs up with a whole number, from this column on.
fn best_fit(rest: [Glyph], text: Str, column: Int) -> Int {
  first = rest.first() else return if column == 11 { 0 } else { -1 }
  skipped = best_fit(rest[1..], text, column) - skipping(first, column)
  if column == 11 { return skipped }
  gain = first.confidence * (lookalike.likeness(first.symbol, text[column]) - 4)
  missed = best_fit(rest, text, column + 1) - 500
  max(best_fit(rest[1..], text, column + 1) + gain, max(skipped, missed))
}

test "the fit is the best of all the ways to line a reading up" (seed: u32) {
  var rng = random.new(seed)
  text = "CSQU3054383"
  sample = List.filled_by(rng.between(1, 5), at => Glyph {
    symbol: if rng.chance(0.7) {
      text[(Int(seed) + at) % 11]
    } else {
      samples.pick(edit rng, "CO3853")
    },
    confidence: rng.between(0, 100),
  })

  best = List.filled_by(12, start => best_fit(sample, text, start) - min(start, 1)).max()
  expect best == place(sample, template_of(text)).fit
}
