// Finds the valid number that a reading has, as it was sent.
//
// There's one search, for a valid number's eleven characters in a row. The rules differ in what
// they allow beside the number, since a size code's digits can make a valid number by chance.
//
// - Any sighting will do for comparing how often two numbers were read, since that treats both
//   alike.
// - A *whole* one protects its number from being outvoted or lost. That only adds clerks, so marks
//   beside the number don't matter. But a reading that dropped a digit is often valid with a code's
//   first in its place, and if the code shows that, it isn't worth a clerk.
// - One that *opens* its reading is listed for a clerk even if it isn't whole, and parts alone
//   can't overrule it. That only matters if no reading has all of the best number, so it costs few
//   clerks.
// - Only a *clean* one can help its number to outvote another, or be enough for a booked number by
//   itself. It's always whole.
import ./number { Number, width }
import ./reading { Glyph, Reading, number_of }
import ./size_code

pub type Sighting {
  pub readonly number: Number,
  pub readonly reading: Reading,
  start: Size,

  // Nothing is before the number, and at most all or the start of a size code is after it.
  pub readonly is_clean: Bool,

  // It's clean, or else the number's last digit or two don't begin a code that has its type letter.
  pub readonly is_whole: Bool,
}
  claim @start == number_start(@reading) and @number.text.bytes == number_text(@reading)
  claim @is_clean == is_clean(@reading) and @is_whole == is_whole(@reading)

pub fn Sighting.of(reading: Reading) -> Sighting? {
  claim if result is some(found) {
    found.reading == reading
  } else {
    not number.is_valid(number_text(reading))
  }

  glyphs = reading.glyphs
  for start in 0..max(glyphs.size - width + 1, 0) {
    invariant every done in 0..start { not number.is_valid(text_from(reading, done)) }

    end = start + width
    valid = number_of(glyphs[start..end]) else continue
    is_bare = start == 0 and size_code.has_form(glyphs[end..])
    ends_in_code = [end - 1, end - 2].any(at => size_code.has_type(glyphs[at..]))
    return Sighting {
      number: valid,
      reading,
      start,
      is_clean: is_bare,
      is_whole: is_bare or not ends_in_code,
    }
  }

  none
}

pub fn all_in(readings: [Reading]) -> List<Sighting> {
  claim are_sightings_of(result, readings)
  claim count_alike(result, readings)

  prove every reading in readings {
    every valid: Number {
      has_in_row(reading, valid) == (number_text(reading) == valid.text.bytes)
    }
  } by {
    in_row_is_found(reading, valid)
  }

  readings.filter_map(reading => Sighting.of(reading))
}

// The reading's number, if its sighting is clean.
pub fn clean_number(reading: Reading) -> Number? {
  claim (result is not none) == is_clean(reading)
  claim if result is some(valid) { valid.text.bytes == number_text(reading) }

  found = try Sighting.of(reading)
  if found.is_clean { found.number } else { none }
}

pub fn Sighting.opens_or_is_whole(self) -> Bool {
  claim result == opens_or_is_whole(@reading)

  @start == 0 or @is_whole
}

pub fn Sighting.has_whole(self, valid: Number) -> Bool { @is_whole and @number == valid }

pub fn Sighting.is_sure(self) -> Bool { @glyphs().all(glyph => glyph.is_sure()) }

// The number's own characters.
pub fn Sighting.glyphs(self) -> [Glyph] { @reading.glyphs[@start..@start + width] }

// The reading, with nothing but the number.
pub fn Sighting.cleaned(self) -> Reading { Reading { ..@reading, glyphs: copy @glyphs() } }

// The reading's eleven characters from `start` on, or nothing if it has fewer.
pub spec fn text_from(reading: Reading, start: Int) -> [u8] {
  (reading.glyphs.slice(start, start + 11) else []).map(glyph => u8(glyph.symbol))
}

// Where the reading has a valid number's characters in a row, or else 0. It has no room for two.
spec fn number_start(reading: Reading) -> Int {
  claim 0 <= result <= 5
  claim every start: Int {
    if number.is_valid(text_from(reading, start)) { start == result }
  }

  range_list(0, 6).first_where(start => number.is_valid(text_from(reading, start))) else 0
}

// The valid number in the reading, or else its first eleven characters.
pub spec fn number_text(reading: Reading) -> [u8] { text_from(reading, number_start(reading)) }

spec fn begins_with_number(reading: Reading) -> Bool { number.is_valid(text_from(reading, 0)) }

// The reading is a valid number, and at most a size code follows it.
pub spec fn is_clean(reading: Reading) -> Bool {
  reading.glyphs.size >= 11
    and begins_with_number(reading)
    and size_code.is_code(reading.glyphs[11..])
}

// The reading has a valid number, whatever is beside it. But unless it's clean, the number's last
// digit or two mustn't begin a code that goes on to its type letter.
pub spec fn is_whole(reading: Reading) -> Bool {
  end = number_start(reading) + 11
  is_clean(reading)
    or (number.is_valid(number_text(reading))
      and not size_code.is_typed_code_at(reading.glyphs, end - 1)
      and not size_code.is_typed_code_at(reading.glyphs, end - 2))
}

pub spec fn is_surely_whole(reading: Reading) -> Bool {
  start = number_start(reading)
  is_whole(reading) and every at, glyph in reading.glyphs {
    if start <= at < start + 11 { glyph.confidence > 50 }
  }
}

pub spec fn opens_or_is_whole(reading: Reading) -> Bool {
  begins_with_number(reading) or is_whole(reading)
}

pub spec fn has_in_row(reading: Reading, valid: Number) -> Bool {
  reading.glyphs.map(glyph => u8(glyph.symbol)).contains(valid.text.bytes)
}

pub spec fn are_sightings_of(sightings: [Sighting], readings: [Reading]) -> Bool {
  (every sighting in sightings { readings.has(sighting.reading) }) and every reading in readings {
    if number.is_valid(number_text(reading)) {
      any sighting in sightings { sighting.reading == reading }
    }
  }
}

pub spec fn are_clean_sightings(own: [Sighting], valid: Number, readings: [Reading]) -> Bool {
  every sighting in own {
    sighting.number == valid and is_clean(sighting.reading) and readings.has(sighting.reading)
  }
}

// Each number has as many sightings as there are readings that have it.
pub spec fn count_alike(sightings: [Sighting], readings: [Reading]) -> Bool {
  every valid: Number {
    sightings.count(sighting => sighting.number == valid)
      == readings.count(reading => has_in_row(reading, valid))
  }
}

// The one search misses no valid number, since a reading has no room for two.
pub proof fn in_row_is_found(reading: Reading, valid: Number) {
  claim has_in_row(reading, valid) == (number_text(reading) == valid.text.bytes)

  symbols = reading.glyphs.map(glyph => u8(glyph.symbol))
  if symbols.find_bytes(valid.text.bytes) is some(start) {
    prove text_from(reading, start) == valid.text.bytes
  } else if number_text(reading) == valid.text.bytes {
    prove appears_at(symbols, valid.text.bytes, number_start(reading))
  }
}
