// Container numbers, as in ISO 6346: four letters, six digits and a check digit.

pub const width = 11
pub const letter_count = 4
pub const modulus = 11

// Containers that were built together often travel together. They're of one series, and their
// numbers begin with this many characters in common.
pub const series_width = 8

pub type Column = Int where 0 <= it < width
pub type Remainder = Int where 0 <= it < modulus

pub type Number { pub readonly text: Text }
  claim is_valid(@text.bytes)

// Returns none unless the text is a number with a correct check digit.
pub fn Number.of(text: Str) -> Number? {
  claim (result is not none) == is_valid(text.bytes)
  claim if result is some(number) { number.text == text }

  if text.size != width { return none }
  var remainder: Remainder = 0
  for column in 0..width {
    invariant column == width or remainder == remainder_at(text.bytes, column)
    invariant every at in 0..column { is_in_form(at, text[at]) }
    invariant column < width or is_valid(text.bytes)

    remainder = try step(remainder, column, text[column])
  }

  Number { text }
}

pub fn Number.series(self) -> [u8] { @text.bytes[..series_width] }

// The six digits and the check digit.
pub fn Number.serial(self) -> [u8] { @text.bytes[letter_count..] }

// Returns the symbols that a number may have in this column.
pub fn alphabet(column: Column) -> [u8] {
  claim every symbol: u8 { result.has(symbol) == is_allowed(column, symbol) }

  if column < letter_count { "ABCDEFGHIJKLMNOPQRSTUVWXYZ".bytes } else { "0123456789".bytes }
}

pub fn is_allowed(column: Column, symbol: u8) -> Bool {
  if column < letter_count { symbol is 'A'..='Z' } else { symbol is '0'..='9' }
}

// Takes the check digit's sum one column further, given its remainder from the columns before.
// Returns none if no valid number goes on with this symbol.
pub fn step(remainder: Remainder, column: Column, symbol: u8) -> Remainder? {
  if not is_allowed(column, symbol) { return none }
  if column == width - 1 {
    return if symbol - '0' == remainder % 10 { 0 } else { none }
  }

  // Letters count up from 10, and skip 11, 22 and 33.
  place = Int(symbol) - 'A'
  value = if column < letter_count { 10 + place + (place + 9) / 10 } else { Int(symbol) - '0' }
  (remainder + (value << column)) % modulus
}

// The standard's own wording, which shares nothing with the code above.
pub spec fn is_valid(text: [u8]) -> Bool {
  text.size == 11
    and (every at in 0..11 { is_in_form(at, text[at]) })
    and remainder_at(text, 10) % 10 == text[10] - '0'
}

spec fn is_in_form(at: Int, symbol: u8) -> Bool {
  if at < 4 { 'A' <= symbol <= 'Z' } else { '0' <= symbol <= '9' }
}

pub spec fn remainder_at(text: [u8], column: Int) -> Int {
  weighted_sum(text, column).floor_mod(11)
}

// `step` keeps the standard's remainder, and refuses just what the standard does.
pub proof fn step_follows(text: [u8], column: Column) {
  require text.size == width
  claim if column < 10 and is_in_form(column, text[column]) {
    step(remainder_at(text, column), column, text[column]) == remainder_at(text, column + 1)
  } by {
    cases column
  }

  claim if is_valid(text) {
    step(remainder_at(text, column), column, text[column]) == remainder_at(text, column + 1)
  }
}

spec fn weighted_sum(text: [u8], count: Int) -> Int {
  if count <= 0 or count > text.size or count > 10 { return 0 }
  weights = [1, 2, 4, 8, 16, 32, 64, 128, 256, 512]
  weighted_sum(text, count - 1) + weights[count - 1] * standard_value(text[count - 1])
}

spec fn standard_value(symbol: u8) -> Int {
  match symbol {
    'A' => 10
    'B'..='K' => 12 + (symbol - 'B')
    'L'..='U' => 23 + (symbol - 'L')
    'V'..='Z' => 34 + (symbol - 'V')
    else => symbol - '0'
  }
}
