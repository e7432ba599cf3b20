// Draws awkward numbers, and readings of them, for rules.tests.
import random { Rng }
import ./reading { Confidence, Reading }
import ./samples { all_symbols, pick, readings_of, size_codes, with_check_digit }

// --- Numbers ---

const lookalike_digits = "06 08 09 17 27 35 38 56 68 89"

pub fn looks_alike(a: u8, b: u8) -> Bool {
  a == b or lookalike_digits.words().any(pair => pair.has(a) and pair.has(b))
}

pub fn digits_apart(a: Str, b: Str) -> Int {
  List.filled_by(7, at => a[4 + at] != b[4 + at]).count(differs => differs)
}

// Any four letters, often ones that digits look like, and a serial that often repeats itself or
// looks like a size code.
pub fn awkward_number(edit rng: Rng) -> Text {
  letters = if rng.chance(0.5) { "OIZSGBU" } else { all_symbols[10..] }
  digits = ["24", "125", "0124568", "0123456789"][rng.below(4)]
  var start = Text()
  for at in 0..10 {
    start.push(pick(edit rng, if at < 4 { letters } else { digits }))
  }

  with_check_digit(start)
}

// Two valid numbers that are the same before the column `first`, and differ in up to three digits.
// In half of the pairs, those are all lookalikes.
pub fn similar_numbers(edit rng: Rng, first: Int) -> (Text, Text) {
  is_lookalike = rng.chance(0.5)
  loop {
    number = awkward_number(edit rng)
    var start = copy number.bytes[..10]
    for _ in 0..rng.between(1, 2) { start[rng.between(first, 9)] = pick(edit rng, "0123456789") }
    other = with_check_digit(start.utf8_lossy())
    is_alike = List.filled_by(11, at => looks_alike(number[at], other[at])).all(alike => alike)
    if other != number and (is_alike or not is_lookalike) { return (number, other) }
  }
}

// Two valid numbers that are the same, once a character is taken out of each.
pub fn shifted_numbers(edit rng: Rng) -> (Text, Text) {
  loop {
    number = awkward_number(edit rng)
    (first, last, symbols) = if rng.chance(0.8) {
      (4, 10, all_symbols[..10])
    } else {
      (0, 3, all_symbols[10..])
    }

    var other = copy number.bytes
    _ = other.remove(rng.between(first, last))
    other.insert(rng.between(first, last), pick(edit rng, symbols))
    text = other.utf8_lossy()
    if text != number and text == with_check_digit(text[..10]) { return (number, text) }
  }
}

// Two numbers whose serials are alike, but differ in two digits or more.
pub fn near_numbers(edit rng: Rng) -> (Text, Text) {
  loop {
    (number, other) = if rng.chance(0.2) {
      shifted_numbers(edit rng)
    } else {
      similar_numbers(edit rng, 4)
    }

    if digits_apart(number, other) >= 2 { return (number, other) }
  }
}

// --- Codes and confidences ---

// Half of the containers have a size code.
pub fn any_code(edit rng: Rng) -> Text {
  if rng.chance(0.5) { size_codes[rng.below(size_codes.size)] } else { "" }
}

pub fn sure_confidence(edit rng: Rng) -> Confidence { rng.between(51, 100) }

// --- Readings with nothing misread ---

// Each camera reads all of the number up to three times, with any part of what follows it.
pub fn clean_readings(edit rng: Rng, painted: Str, cameras: Int) -> Text {
  var list = ""
  for camera in 0..cameras {
    for _ in 0..rng.between(1, 3) {
      list.add("{camera}:{painted[..rng.between(11, painted.size)]} ")
    }
  }

  list
}

// One clean reading, with any sure confidences for the number and any at all for a code.
pub fn sure_reading(edit rng: Rng, number: Str) -> List<Reading> {
  var readings = readings_of("once:{number}{any_code(edit rng).first_bytes(rng.below(5))}")
  for at in 0..readings[0].glyphs.size {
    readings[0].glyphs[at].confidence = rng.between(if at < 11 { 51 } else { 0 }, 100)
  }

  readings
}

// Lists readings with nothing misread, as `readings_of` takes them. They begin no earlier than
// `first`, and may end anywhere. Several cameras may make the same cut.
pub fn cuts_of(edit rng: Rng, painted: Str, first: Int) -> Text {
  var list = ""
  for _ in 0..rng.between(1, 3) {
    start = rng.between(first, if rng.chance(0.6) { 4 } else { 10 })
    end = rng.between(if rng.chance(0.3) { start + 1 } else { 11 }, painted.size)
    for camera in 0..rng.between(1, 4) { list.add("{camera}:{painted[start..end]} ") }
  }

  list
}

// --- Readings with slips and marks ---

// A number, its code, and a reading of both that dropped a digit or two and still begins with a
// valid number.
pub fn valid_by_chance(edit rng: Rng) -> (Text, Text, Text) {
  loop {
    number = awkward_number(edit rng)
    code = size_codes[rng.below(size_codes.size)]
    var left = copy number.bytes
    for _ in 0..rng.between(1, 2) { _ = left.remove(rng.between(4, left.size - 1)) }
    text = left.utf8_lossy() + code
    if text[..11] != number and text[..11] == with_check_digit(text[..10]) {
      return (number, code, text)
    }
  }
}

// A number, its code, and another valid number that lacks one of its digits and ends in the code's
// first.
pub fn with_phantom(edit rng: Rng) -> (Text, Text, Text) {
  loop {
    (number, code, dropped) = valid_by_chance(edit rng)
    if dropped.size == 14 and code[0].is_digit() { return (number, code, copy dropped[..11]) }
  }
}

// The number, with up to five characters of any kind around it. Its last digits begin no code.
pub fn amid_marks(edit rng: Rng, number: Str) -> Text {
  loop {
    var before = "", after = any_code(edit rng).first_bytes(rng.below(5)).bytes.list()
    for _ in 0..rng.between(1, 5) {
      mark = if rng.chance(0.4) { '?' } else { pick(edit rng, all_symbols) }
      match rng.below(3) {
        0 => before.push(mark)
        1 if not after.is_empty() => after[rng.below(after.size)] = mark
        else => after.push(mark)
      }
    }

    has_type = after.first_items(2).any(symbol => "ABGHKNPRSTUVW".has(symbol))
    if before.size + after.size <= 5 and not has_type {
      return before + number + after.utf8_lossy()
    }
  }
}

// A number, and a reading of it with a doubtful stray character, as `readings_of` takes it. Half of
// the readings begin with another valid number.
pub fn with_stray(edit rng: Rng) -> (Text, Text) {
  is_tempting = rng.chance(0.5)
  loop {
    number = awkward_number(edit rng)
    at = rng.between(if is_tempting { 4 } else { 0 }, 10)
    stray = pick(edit rng, if at < 4 { all_symbols[10..] } else { all_symbols[..10] })
    text = "{number[..at]}~{Char(stray)}{number[at..]}"
    seen = text.replace("~", "")
    if not is_tempting or seen.starts_with(with_check_digit(seen[..10])) { return (number, text) }
  }
}

// A number with a `?` for one character, and perhaps a code. In half of them, leaving out the `?`
// gives a valid number.
pub fn with_gap(edit rng: Rng) -> Text {
  is_tempting = rng.chance(0.5)
  loop {
    number = awkward_number(edit rng)
    at = rng.between(if is_tempting { 4 } else { 0 }, 10)
    painted = "{number[..at]}?{number[at + 1..]}{any_code(edit rng)}"
    closed = painted.replace("?", "")
    if not is_tempting or closed.starts_with(with_check_digit(closed[..10])) { return painted }
  }
}

// A reading of the number that lacks one of its characters, since a digit is dropped or can't be
// read, or since a mark pushes the check digit out.
pub fn with_slip(edit rng: Rng, number: Str) -> Text {
  at = rng.between(4, 10)
  mark = ["?", "?", "X", "~X"][rng.below(4)]
  match rng.below(4) {
    0 => "{number[..at]}{number[at + 1..]}"
    1 => "{number[..at]}{mark}{number[at + 1..]}"
    2 => "{number[..at]}{mark}{number[at..10]}"
    else => "{number[..max(at, 8)]}"
  }
}

// Readings that suggest other numbers of this one's series, but have none of them cleanly.
pub fn distractions(edit rng: Rng, number: Str) -> Text {
  var list = ""
  for camera in 0..rng.between(1, 3) {
    other = with_check_digit("{number[..8]}{rng.below(100).zero_pad(2)}")
    text = match rng.below(4) {
      0 => "{other[rng.between(1, 4)..]}"
      1 => "{other}9"
      2 => "{other[..4]}~X{other[4..]}"
      else => "{other[..10]}?"
    }

    list.add("other{camera}:{text} ")
  }

  list
}
