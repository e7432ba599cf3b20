// Finds the valid numbers that a tally gives the highest scores.
//
// All that the later columns need to know of the earlier ones is the check digit's remainder. So a
// small table of the best way to finish, from each column and remainder, makes the search exact.
import ./number { Column, Number, Remainder, modulus, width }
import ./tally { Tally }

pub data Candidate { number: Number, score: Int }

// The entry [column][remainder] is the most points that a valid number can get from there on.
type Finishes = [[Int; modulus]; width + 1]

fn best_finishes(tally: Tally) -> Finishes {
  claim bounds_from(tally, result, 0)

  var finishes: Finishes = [[0; modulus]; width + 1]
  for column in reverse 0..width {
    // The later columns are done, and each row is worked out from the one after it.
    invariant bounds_from(tally, finishes, column)

    var row = [0; modulus]
    for remainder in 0..modulus {
      invariant every done in 0..remainder {
        bounds(row[done], tally, finishes[column + 1], column, done, none)
      }

      row[remainder] = best_finish(tally, finishes[column + 1], column, remainder)
    }

    finishes[column] = row
  }

  finishes
}

// Returns the most points from this column on, without using the symbol `barred` in it. `later` is
// the next column's finishes.
fn best_finish(
  tally: Tally,
  later: [Int; modulus],
  column: Column,
  remainder: Remainder,
  barred: u8? = none,
) -> Int {
  claim bounds(result, tally, later, column, remainder, barred)

  var best = 0
  symbols = number.alphabet(column)
  for at, symbol in symbols {
    invariant every done in symbols[..at] {
      if done != barred and number.step(remainder, column, done) is some(next) {
        tally.points[column][done] + later[next] <= best
      }
    }

    next = number.step(remainder, column, symbol) else continue
    if symbol != barred { best = max(best, tally.points[column][symbol] + later[next]) }
  }

  best
}

// Returns how many points the number leads the best of all the other valid numbers by.
pub fn lead(tally: Tally, leader: Number) -> Int {
  claim tally.leads_by(leader.text.bytes, result)

  // Every other number parts from this one at some column, and scores the same before it.
  finishes = best_finishes(tally)
  text = leader.text.bytes
  var remainder: Remainder = 0, score = 0, rival = 0
  for column in 0..width {
    invariant remainder == number.remainder_at(text, column)
    invariant score + tally.score_from(text, column) == tally.score_from(text, 0)
    invariant every done in 0..column { bounds_parting(rival, tally, finishes, text, done) }

    proof number.step_follows(text, column)

    // Two valid numbers can't differ in just the check digit.
    if column < width - 1 {
      parting = best_finish(tally, finishes[column + 1], column, remainder, barred: text[column])
      rival = max(rival, score + parting)
    }

    score += tally.points[column][text[column]]
    remainder = number.step(remainder, column, text[column]) else panic("the number is valid")
  }

  prove every other: List<u8> {
    if number.is_valid(other) and other != text { tally.score_from(other, 0) <= rival }
  } by {
    rival_is_bounded(rival, tally, finishes, text, other, 0)
  }

  score - rival
}

// The first columns of a number. `outlook` is the score of the best number that begins with them.
data Prefix { symbols: [u8; width], remainder: Remainder, score: Int, outlook: Int }

// Returns the best `count` numbers, best first. Ties are in alphabetical order.
pub fn best_candidates(tally: Tally, count: Size) -> List<Candidate> {
  claim result.size <= count

  finishes = best_finishes(tally)
  var prefixes: List<Prefix> = [Prefix { symbols: [0; width], remainder: 0, score: 0, outlook: 0 }]
  for column in 0..width {
    var longer = List<Prefix>()
    for prefix in prefixes {
      for symbol in number.alphabet(column) {
        remainder = number.step(prefix.remainder, column, symbol) else continue
        score = prefix.score + tally.points[column][symbol]
        var symbols = prefix.symbols
        symbols[column] = symbol
        longer.push(Prefix {
          symbols,
          remainder,
          score,
          outlook: score + finishes[column + 1][remainder],
        })
      }
    }

    longer.sort_by(prefix => (-prefix.outlook, prefix.symbols))
    longer.truncate(count)
    prefixes = longer
  }

  prefixes.map(prefix => Candidate {
    number: Number.of(prefix.symbols.utf8_lossy()) else panic("each step was valid"),
    score: prefix.score,
  })
}

pub fn best_of(tally: Tally) -> Candidate { best_candidates(tally, 1)[0] }

// No way to go on from this column and remainder scores more than `limit`.
spec fn bounds(
  limit: Int,
  tally: Tally,
  later: [Int; modulus],
  column: Column,
  remainder: Remainder,
  barred: u8?,
) -> Bool {
  every symbol: u8 {
    if symbol != barred and number.step(remainder, column, symbol) is some(next) {
      tally.points[column][symbol] + later[next] <= limit
    }
  }
}

spec fn bounds_from(tally: Tally, finishes: Finishes, first: Int) -> Bool {
  (every remainder in 0..modulus { finishes[width][remainder] == 0 })
    and every column in max(first, 0)..width {
      every remainder in 0..modulus {
        bounds(finishes[column][remainder], tally, finishes[column + 1], column, remainder, none)
      }
    }
}

// No number that parts from `text` at this column scores more than `rival`.
spec fn bounds_parting(
  rival: Int,
  tally: Tally,
  finishes: Finishes,
  text: [u8],
  column: Column,
) -> Bool {
  shared_score = tally.score_from(text, 0) - tally.score_from(text, column)
  bounds(
    rival - shared_score,
    tally,
    finishes[column + 1],
    column,
    number.remainder_at(text, column),
    text.get(column),
  )
}

proof fn finish_is_bounded(tally: Tally, finishes: Finishes, text: [u8], column: Int) {
  require bounds_from(tally, finishes, 0), number.is_valid(text), 0 <= column <= width
  claim tally.score_from(text, column) <= finishes[column][number.remainder_at(text, column)]
  decreases width - column

  if column < width {
    number.step_follows(text, column)
    finish_is_bounded(tally, finishes, text, column + 1)
  }
}

// Follows the two numbers from a column that they've reached together, until they part.
proof fn rival_is_bounded(
  rival: Int,
  tally: Tally,
  finishes: Finishes,
  text: [u8],
  other: [u8],
  column: Int,
) {
  require bounds_from(tally, finishes, 0), number.is_valid(text), number.is_valid(other)
  require every at in 0..width { bounds_parting(rival, tally, finishes, text, at) }
  require 0 <= column <= width, other != text, every at in 0..column { other[at] == text[at] }
  require number.remainder_at(other, column) == number.remainder_at(text, column)
  claim tally.score_from(text, 0) - tally.score_from(text, column) + tally.score_from(other, column)
    <= rival
  decreases width - column

  if column < width {
    number.step_follows(other, column)
    if other[column] == text[column] {
      rival_is_bounded(rival, tally, finishes, text, other, column + 1)
    } else {
      finish_is_bounded(tally, finishes, other, column + 1)
    }
  }
}
