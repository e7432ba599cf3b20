// Finds the valid numbers that a tally gives the highest scores.
//
// All that the later columns need to know of the earlier ones is the check digit's remainder. So a
// small table of the best way to finish, from each column and remainder, makes the search exact.
import ./number { Column, Number, Remainder, modulus, width }
import ./tally { Tally }

pub data Candidate { number: Number, score: Int }

// The entry [column][remainder] is the most points that a valid number can get from there on.
type Finishes = [[Int; modulus]; width + 1]

fn best_finishes(tally: Tally) -> Finishes {
  var finishes: Finishes = [[0; modulus]; width + 1]
  for column in reverse 0..width {
    for remainder in 0..modulus {
      finishes[column][remainder] = best_finish(tally, finishes[column + 1], column, remainder)
    }
  }

  finishes
}

// Returns the most points from this column on.
fn best_finish(tally: Tally, later: [Int; modulus], column: Column, remainder: Remainder) -> Int {
  var best = 0
  for symbol in number.alphabet(column) {
    next = number.step(remainder, column, symbol) else continue
    best = max(best, tally.points[column][symbol] + later[next])
  }

  best
}

// The first columns of a number. `outlook` is the score of the best number that begins with them.
data Prefix { symbols: [u8; width], remainder: Remainder, score: Int, outlook: Int }

// Returns the best `count` numbers, best first. Ties are in alphabetical order.
pub fn best_candidates(tally: Tally, count: Size) -> List<Candidate> {
  finishes = best_finishes(tally)
  var prefixes: List<Prefix> = [Prefix { symbols: [0; width], remainder: 0, score: 0, outlook: 0 }]
  for column in 0..width {
    var longer = List<Prefix>()
    for prefix in prefixes {
      for symbol in number.alphabet(column) {
        remainder = number.step(prefix.remainder, column, symbol) else continue
        score = prefix.score + tally.points[column][symbol]
        var symbols = prefix.symbols
        symbols[column] = symbol
        longer.push(Prefix {
          symbols,
          remainder,
          score,
          outlook: score + finishes[column + 1][remainder],
        })
      }
    }

    longer.sort_by(prefix => (-prefix.outlook, prefix.symbols))
    longer.truncate(count)
    prefixes = longer
  }

  prefixes.map(prefix => Candidate {
    number: Number.of(prefix.symbols.utf8_lossy()) else panic("each step was valid"),
    score: prefix.score,
  })
}
