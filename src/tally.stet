// Adds up the evidence for each symbol in each column of one container's number.
import ./align { Placement, Template, blank }
import ./lookalike { symbol_limit }
import ./number { Number, width }
import ./reading { Glyph, Reading }

// A camera tends to repeat its own mistakes, so in each column its readings together count for no
// more confidence than this.
const max_camera_confidence = 200

// A character that's read with a confidence of 100 gives 1000 points to its own symbol, and fewer
// to its lookalikes. A number's score is the sum of its symbols' points.
pub data Tally {
  points: [[Int; symbol_limit]; width] = [[0; symbol_limit]; width],
  unanimous_score: Int = 0,  // what a number would score if every reading agreed with it
}

// Adds all of one camera's readings.
pub fn Tally.add_camera(edit self, placements: [Placement]) {
  claim @gained_only_from(old self, placements)

  for column in 0..width {
    invariant @gained_only_from(old self, placements)

    glyphs = placements.filter_map(placement => placement.columns[column])
    confidence = glyphs.sum(glyph => glyph.confidence)
    @unanimous_score += min(confidence, max_camera_confidence) * lookalike.identical_likeness
    divisor = max(confidence, max_camera_confidence)
    for symbol in number.alphabet(column) {
      points = glyphs.sum(glyph => glyph.confidence * lookalike.likeness(glyph.symbol, symbol))
      @points[column][symbol] += points * max_camera_confidence / divisor
    }
  }
}

// A symbol gets points in a column only from a character that's placed there and looks like it.
pub spec fn Tally.gained_only_from(self, before: Tally, placements: [Placement]) -> Bool {
  every column in 0..width {
    every symbol in 0..symbol_limit {
      @points[column][symbol] == before.points[column][symbol] or any placement in placements {
        placement.columns[column] is some(glyph) and speaks_for(glyph, symbol)
      }
    }
  }
}

// Every symbol that has points was read, or else a lookalike was.
pub spec fn Tally.is_from(self, readings: [Reading]) -> Bool {
  every column in 0..width {
    every symbol in 0..symbol_limit { @points[column][symbol] == 0 or was_seen(symbol, readings) }
  }
}

pub spec fn was_seen(symbol: Int, readings: [Reading]) -> Bool {
  any reading in readings {
    any glyph in reading.glyphs { speaks_for(glyph, symbol) }
  }
}

pub spec fn speaks_for(glyph: Glyph, symbol: Int) -> Bool {
  0 <= symbol < symbol_limit
    and glyph.confidence > 0
    and lookalike.likeness(glyph.symbol, u8(symbol)) > 0
}

// The leading symbol of each column, whatever the check digit says.
pub fn Tally.consensus(self) -> Template {
  var template = blank
  for column in 0..width {
    var most = 0
    for symbol in number.alphabet(column) {
      if @points[column][symbol] > most {
        most = @points[column][symbol]
        template[column] = symbol
      }
    }
  }

  template
}

// The score of the consensus, which no number can beat.
pub fn Tally.top_score(self) -> Int {
  @points.sum(points => points.max() else panic("a column has symbols"))
}

pub fn Tally.score(self, scored: Number) -> Int {
  var total = 0
  for column, symbol in scored.text.bytes { total += @points[column][symbol] }
  total
}

// What a number's columns score, from this one on.
pub spec fn Tally.score_from(self, text: [u8], column: Int) -> Int {
  if column < 0 or column >= width or column >= text.size { return 0 }
  (@points[column].get(text[column]) else 0) + @score_from(text, column + 1)
}

// No other valid number, whether or not any camera suggested it, comes within `margin` of this one.
pub spec fn Tally.leads_by(self, text: [u8], margin: Int) -> Bool {
  every other: List<u8> {
    if number.is_valid(other) and other != text {
      @score_from(other, 0) + margin <= @score_from(text, 0)
    }
  }
}
