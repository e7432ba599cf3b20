// Decides whether each character of a container's best number was read in its place.
//
// Lining a reading up moves its characters to wherever they agree, even into a place that no camera
// saw. Three guesses at the number come into finding that out, and each answers its own question.
//
// - The `template` is what the readings were lined up with. It says which of a reading's characters
//   were taken to agree. The readings were bent to suit it, so it can't show where one belongs.
// - The `frame` is as much of the template as the readings bear out with no help from it. Only that
//   can show that a reading has no other place.
// - The `best` number is the one that may be accepted, so it has the digits that must be in place.
//   It comes from the points, and can differ from the template if the sorting didn't settle.
import ./align { Placement, Template, blank }
import ./lookalike
import ./number { Column, Number, letter_count, width }
import ./reading { Glyph, Glyphs, symbols_of, unreadable }
import ./size_code
import ./tally { Tally }

const last_letter = letter_count - 1

// One of the container's readings, without its size code, and how it lines up with the template.
pub data Aligned { glyphs: Glyphs, placement: Placement }

pub fn is_anchored(best: Number, readings: [Aligned], template: Template) -> Bool {
  frame = frame_of(readings, template)
  if not show_letters(readings, frame) { return false }

  // Each character, or a lookalike, has to be in a reading whose place isn't in doubt.
  var is_read = [false; width]
  for reading in readings {
    if reading.may_bring_in_code(template) or reading.fits_elsewhere(frame) { continue }
    for column in 0..width {
      if reading.agrees_in(column, template) and reading.has_in_place(column, best) {
        is_read[column] = true
      }
    }
  }

  not is_read.has(false)
}

// The template, as far as it's borne out by readings that begin among the letters, each lined up by
// itself. The rest may come from bare digits, and can't be used to show where they belong.
fn frame_of(readings: [Aligned], template: Template) -> Template {
  var tally = Tally {}
  tally.add_camera(readings.filter_map(reading => {
    if reading.placement.columns[last_letter] is none { return none }
    align.place(reading.glyphs, blank)
  }))

  var frame = tally.consensus()
  for column in 0..width {
    if frame[column] != template[column] { frame[column] = unreadable }
  }

  frame
}

// Whether the readings show that the letters aren't made of a serial's or a size code's digits.
fn show_letters(readings: [Aligned], frame: Template) -> Bool {
  // A digit can't be the last letter if the readings, by themselves, put it in the serial.
  has_last_letter = frame[last_letter] != unreadable
    or readings.any(reading => is_letter(reading.placement.columns[last_letter]))

  has_last_letter
    and readings.any(reading => reading.shows_first_letter())
    and readings.any(reading => reading.shows_last_letter())
}

fn Aligned.shows_first_letter(self) -> Bool {
  first = @placement.columns[0]
  is_letter(first) or (first is not none and @shows_last_letter())
}

// A letter is known to be the last if the serial follows it. A digit will do if the reading goes on
// from it to the end, since a size code in the last columns would have been cut off such a reading.
fn Aligned.shows_last_letter(self) -> Bool {
  rest = @placement.columns[last_letter..]
  (is_letter(rest[0]) and rest[1] is not none)
    or (rest[0] is some(glyph) and glyph.symbol.is_digit() and not rest.has(none))
}

// Skipping a character that couldn't be read moves the rest up, and may make a code's first the
// check digit. A mark beside the number does no harm, as long as the letters end where they should.
fn Aligned.may_bring_in_code(self, template: Template) -> Bool {
  if not size_code.can_start_with(template[width - 1]) { return false }

  text = symbols_of(@glyphs)
  inside = if is_letter(@placement.columns[last_letter]) {
    text.trim_chars("?")
  } else {
    text.strip_suffix("?") else text
  }

  @skips_gap_in(inside)
}

// Whether this stretch of the reading has more `?` than were given a column.
fn Aligned.skips_gap_in(self, text: [u8]) -> Bool {
  text.count(symbol => symbol == unreadable)
    > @placement.columns.count(glyph => glyph?.symbol == unreadable)
}

// Whether the reading could be another stretch of the number and its code, with nothing misread.
fn Aligned.fits_elsewhere(self, frame: Template) -> Bool {
  for start in 0..=width {
    if not size_code.fits_from(@glyphs, frame, start) { continue }
    for column, placed in @placement.columns {
      if placed != @glyphs.get(column - start) { return true }
    }
  }

  false
}

fn Aligned.agrees_in(self, column: Column, template: Template) -> Bool {
  @placement.columns[column] is some(glyph) and glyph.resembles(template[column])
}

// A digit has to be there with nothing skipped or dropped, unless the reading has all eleven
// characters. The letters' places are left to `show_letters`.
fn Aligned.has_in_place(self, column: Column, best: Number) -> Bool {
  if column < letter_count or @has_all_of(best) { return true }
  start = @serial_start(best) else return false
  @glyphs.get(start + column - letter_count) is some(glyph) and glyph.resembles(best.text[column])
}

// A twin will do, but no other lookalike, since a code's first may look like the check digit.
fn Aligned.has_all_of(self, best: Number) -> Bool {
  for column, placed in @placement.columns {
    glyph = placed else return false
    if lookalike.likeness(glyph.symbol, best.text[column]) < lookalike.twin_likeness {
      return false
    }
  }

  true
}

// Where in the reading the serial begins, which is negative if that was cut off.
fn Aligned.serial_start(self, best: Number) -> Int? {
  // The last letter may have been lined up as the first digit, or a misread first digit as the last
  // letter. Either moves all the rest.
  letters = best.text.bytes[..letter_count]
  first_digit = @glyphs.find_where(glyph => glyph.symbol.is_digit()) else @glyphs.size
  for start in [first_digit, max(first_digit - 1, 0)] {
    if could_end(@glyphs[..start].last_items(letter_count), letters) { return start }
  }

  Placement { columns, sources, .. } = @placement
  if columns[..letter_count].find_last_where(glyph => is_letter(glyph)) is some(last) {
    return sources[last] + columns[last..letter_count].count(glyph => glyph is not none)
  }

  // With no letter to count from, a skip or a drop may have moved the digits on either side of it.
  var starts = List<Int>()
  for column, placed in columns {
    if placed is not none { starts.push_unique(sources[column] - column + letter_count) }
  }

  if starts is [only] and not @skips_gap_in(symbols_of(@glyphs)) { only } else { none }
}

// Whether the glyphs look like the last of these letters, and the very last could be read.
fn could_end(glyphs: [Glyph], letters: [u8]) -> Bool {
  require glyphs.size <= letters.size

  if not is_letter(glyphs.last()) { return false }
  for at, letter in letters.last_items(glyphs.size) {
    if glyphs[at].symbol != unreadable and not glyphs[at].resembles(letter) { return false }
  }

  true
}

fn is_letter(column: Glyph?) -> Bool { column is some(glyph) and glyph.symbol.is_letter() }
