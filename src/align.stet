// Lines a reading up with a number's columns. A reading may begin and end anywhere in the number,
// miss characters in between, and have stray ones.
import ./lookalike
import ./number { Column, Number, width }
import ./reading { Glyph, Glyphs, max_glyphs, unreadable }

// A guess at a container's number, with `unreadable` in each column that nothing is known about.
pub type Template = [u8; width]

pub const blank: Template = [unreadable; width]

// The template for a number that's known in full.
pub fn template_for(known: Number) -> Template {
  var template = blank
  for column in 0..width { template[column] = known.text[column] }
  template
}

// `fit` is how well the reading agrees with the template. For each unit of its confidence, a
// character adds 6 if it's the same and 1 if it's similar, and takes 4 away if it's different.
// `sources` says where in the reading each column's character is, if the column has one.
pub data Placement { columns: [Glyph?; width], sources: [Int; width] = [0; width], fit: Int }

// Lining a reading up makes up no character.
pub spec fn Placement.is_made_of(self, glyphs: [Glyph]) -> Bool {
  every column in 0..width {
    if @columns[column] is some(glyph) { glyphs.has(glyph) }
  }
}

const neutral_likeness = 4

// Skipping a character or a column always costs more than one wrong character does, so that a
// reading can't be bent to hide what it disagrees with.
const missed_column_cost = 500

fn stray_cost(glyph: Glyph, columns_passed: Int) -> Int {
  cost = 200 + 3 * glyph.confidence

  // Text just before or after the number is common, such as a size code or the check digit's box.
  if columns_passed == 0 or columns_passed == width { cost / 2 } else { cost }
}

// This only breaks ties. Most partial readings are cut off at just one end.
pub const loose_end_cost = 1

fn agreement(glyph: Glyph, column: Column, expected: u8) -> Int {
  rate = if expected != unreadable {
    lookalike.likeness(glyph.symbol, expected) - neutral_likeness
  } else if number.is_allowed(column, glyph.symbol) {
    0
  } else if lookalike.has_twin(glyph.symbol) {
    lookalike.twin_likeness - lookalike.identical_likeness
  } else {
    -neutral_likeness
  }

  rate * glyph.confidence
}

// The entry [i][j] is the best fit of the first i glyphs that leaves off before column j.
type Fits = [[Int; width + 1]; max_glyphs + 1]

fn fits_of_prefixes(glyphs: Glyphs, template: Template) -> Fits {
  var fits: Fits = [[-loose_end_cost; width + 1]; max_glyphs + 1]
  fits[0][0] = 0
  for at, glyph in glyphs {
    fits[at + 1][0] = fits[at][0] - stray_cost(glyph, 0)
    for column in 0..width {
      placed = fits[at][column] + agreement(glyph, column, template[column])
      stray = fits[at][column + 1] - stray_cost(glyph, column + 1)
      missed = fits[at + 1][column] - missed_column_cost
      fits[at + 1][column + 1] = max(placed, max(stray, missed))
    }
  }

  fits
}

// The entry [i] is the best fit of the first i glyphs, if they reach the number's end.
pub fn fits_to_end(glyphs: Glyphs, template: Template) -> List<Int> {
  fits_of_prefixes(glyphs, template)[..glyphs.size + 1].map(row => row[width])
}

// Returns the placement that fits best.
pub fn place(glyphs: Glyphs, template: Template) -> Placement {
  claim result.is_made_of(glyphs)

  fits = fits_of_prefixes(glyphs, template)

  var end = width, fit = fits[glyphs.size][width]
  for earlier in 0..width {
    cut_short = fits[glyphs.size][earlier] - loose_end_cost
    if cut_short > fit {
      end = earlier
      fit = cut_short
    }
  }

  // Walk back along the steps that gave that fit.
  var columns: [Glyph?; width] = [none; width], sources = [0; width], left = glyphs.size
  while left > 0 and end > 0 {
    glyph = glyphs[left - 1]
    column = end - 1
    if fits[left][end] == fits[left - 1][column] + agreement(glyph, column, template[column]) {
      columns[column] = glyph
      sources[column] = left - 1
      left -= 1
      end -= 1
    } else if fits[left][end] == fits[left - 1][end] - stray_cost(glyph, end) {
      left -= 1
    } else {
      end -= 1
    }
  }

  Placement { columns, sources, fit }
}
