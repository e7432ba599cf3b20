// Compares the scores that a passage's verdicts rest on with a plain model of README.md's points.
// The model shares no code with the server, and knows which column each character was painted in.
import random { Rng }
import ./lookalike
import ./reading { Glyph, Reading }
import ./samples { all_symbols, judge, pick, size_codes, with_check_digit }

// What each symbol looks like, besides its twin.
const lookalikes = "0:689DQU 1:7LT 2:7 3:58B 4:A 5:36 6:058 7:12TZ 8:0369 9:08 A:4 B:3R C:GO "
  + "D:0O E:F F:EP G:COQ H:MN I:JLT J:I K:RX L:1I M:HNW N:HM O:CDGQU P:FR Q:0GO R:BKP T:17I "
  + "U:0OV V:UY W:M X:K Y:V Z:7"

fn lookalikes_of(symbol: u8) -> Str {
  entry = lookalikes.words().first_where(word => word[0] == symbol) else return ""
  entry[2..]
}

fn tenths(seen: u8, painted: u8) -> Int {
  if seen == painted { return 10 }
  if "0O 1I 2Z 5S 6G 8B".words().any(pair => pair.has(seen) and pair.has(painted)) { return 9 }
  if lookalikes_of(seen).has(painted) { 5 } else { 0 }
}

test "each symbol looks like just those that the model lists" {
  for seen in "{all_symbols}?".bytes {
    for painted in all_symbols.bytes {
      expect lookalike.likeness(seen, painted) == tenths(seen, painted)
    }
  }
}

// A character as one camera read it.
data Vote { camera: Int, column: Int, glyph: Glyph }

// In each column, a camera's votes are scaled down to two sure ones' worth.
fn points(votes: [Vote], column: Int, symbol: u8) -> Int {
  var total = 0
  for camera in 0..4 {
    own = votes.filter(vote => vote.camera == camera and vote.column == column)
    confidence = own.sum(vote => vote.glyph.confidence)
    given = own.sum(vote => vote.glyph.confidence * tenths(vote.glyph.symbol, symbol))
    total += if confidence > 200 { given * 200 / confidence } else { given }
  }

  total
}

fn score(votes: [Vote], text: Str) -> Int {
  List.filled_by(11, column => points(votes, column, text[column])).sum()
}

// No digit comes twice, so a reading can be lined up in only one way.
fn plain_number(edit rng: Rng) -> Text {
  loop {
    var start = Text()
    for _ in 0..4 { start.push(pick(edit rng, all_symbols[10..])) }
    var digits = copy all_symbols.bytes[..10]
    rng.shuffle(edit digits)
    number = with_check_digit("{start}{digits[..6].utf8_lossy()}")
    if not digits[..6].has(number[10]) { return number }
  }
}

// Readings may lose either end, and take one of the number's characters for a lookalike. That's
// never a digit for a letter or the reverse, which leaves it open where the serial begins. Every
// reading that reaches the end has the whole code, if there is one.
fn photograph(edit rng: Rng, number: Str) -> (List<Reading>, List<Vote>) {
  code = if rng.chance(0.5) { size_codes[rng.below(3)] } else { "" }
  doubtful = rng.below(11)
  mistakes = lookalikes_of(number[doubtful]).bytes
    .filter(other => other.is_letter() == (doubtful < 4))
    .utf8_lossy()
  var readings = List<Reading>(), votes = List<Vote>()
  for camera in 0..rng.between(1, 4) {
    for _ in 0..rng.between(1, 4) {
      // With a code and no right clean reading, the server may cut too much off the others.
      is_perfect = readings.is_empty() and not code.is_empty()
      flaw_rate = if is_perfect { 0.0 } else { 0.3 }
      start = if rng.chance(flaw_rate) { rng.between(1, 2) } else { 0 }
      end = if rng.chance(flaw_rate) { rng.between(8, 10) } else { 11 }
      var glyphs = List<Glyph>()
      for column in start..end {
        is_misread = column == doubtful and not mistakes.is_empty() and rng.chance(flaw_rate)
        glyph = if is_misread {
          Glyph { symbol: pick(edit rng, mistakes), confidence: rng.between(10, 50) }
        } else {
          Glyph { symbol: number[column], confidence: rng.between(60, 100) }
        }

        glyphs.push(glyph)
        votes.push(Vote { camera, column, glyph })
      }

      if end == 11 and not code.is_empty() { glyphs.extend(samples.glyphs(code)) }
      readings.push(Reading { lane: "1", time: readings.size, camera: "{camera}", glyphs })
    }
  }

  (readings, votes)
}

test "a clerk's candidates have the scores that the model gives them" (seed: u32) {
  var rng = random.new(seed)
  for _ in 0..5 {
    number = plain_number(edit rng)
    (readings, votes) = photograph(edit rng, number)

    // No lead is this large, so the candidates are always listed.
    [:clerk(_, _, candidates)] = judge(readings, margin: 1_000_000) else panic("not one clerk")
    for candidate in candidates {
      expect candidate.score == score(votes, candidate.number.text)
    }

    if candidates.first() is some(best) { expect best.score >= score(votes, number) }
  }
}

test "a number is accepted only at a margin that it leads by in the model" (seed: u32) {
  var rng = random.new(seed)
  number = plain_number(edit rng)
  (readings, votes) = photograph(edit rng, number)
  [:accept(accepted)] = judge(readings, margin: 1) else return
  [:clerk(_, _, [_, second, _])] = judge(readings, margin: 1_000_000) else panic("not one clerk")
  lead = score(votes, accepted.text) - score(votes, second.number.text)
  expect judge(readings, margin: lead) == [:accept(accepted)]
  expect judge(readings, margin: lead + 1) is [:clerk(:close, _, _)]

  // Nor does a change of one character, and of the check digit to suit, come any closer.
  for column in 0..10 {
    for symbol in (if column < 4 { all_symbols[10..] } else { all_symbols[..10] }).bytes {
      text = accepted.text
      other = with_check_digit("{text[..column]}{Char(symbol)}{text[column + 1..10]}")
      expect other == text or score(votes, other) <= score(votes, text) - lead
    }
  }
}
