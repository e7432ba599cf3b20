// Which painted characters a camera mistakes for each other.

// How much a reading of one symbol says for another, in tenths.
pub type Likeness = Int where 0 <= it <= identical_likeness

pub const identical_likeness = 10
pub const twin_likeness = 9
const similar_likeness = 5

// A letter and a digit that are painted almost alike. A column allows only one of the two, so
// reading either is nearly as good as reading the right one.
const twins = "O0 I1 Z2 S5 G6 B8"

const similar = "06 08 09 17 27 35 38 56 68 89 A4 D0 Q0 U0 L1 T1 T7 Z7 B3 "
  + "BR CG CO DO EF FP GO GQ HM HN IJ IL IT KR KX MN MW OQ OU PR UV VY"

// Tables that a symbol indexes have this many entries.
pub const symbol_limit = 'Z' + 1

const likenesses = likeness_table()

fn likeness_table() -> [[Likeness; symbol_limit]; symbol_limit] {
  var rows: [[Likeness; symbol_limit]; symbol_limit] = [[0; symbol_limit]; symbol_limit]
  for symbol in 0..symbol_limit { rows[symbol][symbol] = identical_likeness }
  for (pairs, value) in [(twins[..], twin_likeness), (similar[..], similar_likeness)] {
    for pair in pairs.words() {
      rows[pair[0]][pair[1]] = value
      rows[pair[1]][pair[0]] = value
    }
  }

  rows
}

pub fn likeness(seen: u8, painted: u8) -> Likeness { likenesses[seen][painted] }

pub fn has_twin(symbol: u8) -> Bool { symbol != ' ' and twins.has(symbol) }
