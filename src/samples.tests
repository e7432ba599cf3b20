// Makes readings for the other tests, judges them, and picks out parts of the verdicts.
import random { Rng }
import ./align { Placement }
import ./booking { Booking }
import ./gate { Gate, Passage }
import ./reading { Confidence, Glyphs, Reading, Time }
import ./tally { Tally }
import ./verdict { Margin, Verdict, default_margin }

pub const size_codes = [
  "22G1", "42G1", "45G1", "45R1", "L5G1", "22T6", "20B0", "42P3", "M5G1", "4EG1",
]

pub const all_symbols = "0123456789ABCDEFGHIJKLMNOPQRSTUVWXYZ"

// This is written apart from the code's own check digit.
pub fn with_check_digit(start: Str) -> Text {
  var total = 0
  for at, symbol in start.bytes {
    value = "0123456789A.BCDEFGHIJK.LMNOPQRSTU.VWXYZ".find(symbol) else panic("not a symbol")
    total += value * 2.pow(at)
  }

  "{start}{total % 11 % 10}"
}

pub fn pick(edit rng: Rng, symbols: Str) -> u8 {
  rng.choice(symbols.bytes) else panic("no symbols")
}

// Every character has the same confidence, but one that follows a `~` has only 30.
pub fn glyphs(text: Str, confidence: Confidence = 90) -> Glyphs {
  var confidences = List<Text>(), is_doubtful = false
  for byte in text.bytes {
    if byte != '~' {
      confidences.push(if is_doubtful { "30" } else { "{confidence}" })
    }

    is_doubtful = byte == '~'
  }

  reading.parse_glyphs(text.replace("~", ""), confidences.join(",")) else panic("a bad sample")
}

pub fn reading_at(lane: Str, time: Time, text: Str = "CSQU3054383") -> Reading {
  Reading { lane, time, camera: "rear", glyphs: glyphs(text) }
}

// The load is as on a BOOK line, such as "CSQU3054383 MSKU9070323" or "EMPTY".
pub fn booking_of(load: Str) -> Booking {
  booking.parse(load.words().list()) else panic("a bad sample")
}

// Each text is from a different camera, and has a character for every column, or `?`.
pub fn tally_of(texts: [Str], confidence: Confidence = 90) -> Tally {
  var tally = Tally {}
  for text in texts { tally.add_camera([placement_of(text, confidence)]) }
  tally
}

pub fn placement_of(text: Str, confidence: Confidence = 90) -> Placement {
  var placement = Placement { columns: [none; 11], fit: 0 }
  for column, glyph in glyphs(text, confidence) { placement.columns[column] = glyph }
  placement
}

// Reads a list such as "left:CSQU30 rear:3054~883" as readings of lane 1, at times 0, 1, 2 and on.
pub fn readings_of(list: Str, confidence: Confidence = 90) -> List<Reading> {
  var readings = List<Reading>()
  for word in list.words() {
    (camera, text) = word.cut(':')
    glyphs_read = glyphs(text else panic("a bad sample"), confidence)
    readings.push(Reading { lane: "1", time: readings.size, camera, glyphs: glyphs_read })
  }

  readings
}

// Lists the cameras a, b and c as each reading the text, as `readings_of` takes it.
pub fn read_by_all(text: Str, times: Int = 1) -> Text {
  "a:{text} b:{text} c:{text} ".repeat(times)
}

// Sends the readings through a gate, which may run out of room for them. The truck has no booking
// unless it has a `load`.
pub fn passage_of(readings: [Reading], load: Str? = none, has_departure: Bool = true) -> Passage {
  var lanes = Gate.new()
  _ = lanes.arrive("1", 0)
  if load is some(given) { lanes.book("1", 0, booking_of(given)) }
  for sample in readings {
    lanes.add(sample) catch :too_many_readings {}
  }

  if has_departure { return lanes.depart("1", 5000) }
  lanes.arrive("1", 5000) else panic("no passage")
}

// Judges the readings as one passage.
pub fn judge(
  readings: [Reading],
  margin: Margin = default_margin,
  load: Str? = none,
  has_departure: Bool = true,
) -> List<Verdict> {
  verdict.judge_passage(passage_of(readings, load, has_departure), margin)
}

// Shows each accepted number, or else the reason and the best candidate, in alphabetical order.
pub fn summary(verdicts: [Verdict]) -> Text {
  texts = verdicts.map(found => match found {
    :accept(valid) => valid.text
    :empty => "empty"
    :clerk(reason, _, candidates) => "{reason.name}:{candidates.first()?.number.text else ""}"
  })

  texts.sorted().join(" ")
}

// This and the next two judge a list, as `readings_of` takes it.
pub fn summary_from(
  list: Str,
  confidence: Confidence = 90,
  margin: Margin = default_margin,
) -> Text {
  summary(judge(readings_of(list, confidence), margin))
}

pub fn accepted_from(list: Str, load: Str? = none) -> List<Text> {
  accepted_in(judge(readings_of(list), load: load))
}

pub fn listed_from(list: Str, load: Str? = none) -> List<Text> {
  listed_in(judge(readings_of(list), load: load))
}

pub fn accepted_in(verdicts: [Verdict]) -> List<Text> {
  verdicts.filter_map(found => if found is :accept(valid) { valid.text } else { none })
}

// The numbers that are accepted, or listed for a clerk.
pub fn named_in(verdicts: [Verdict]) -> List<Text> {
  verdicts.flat_map(found => match found {
    :accept(valid) => [valid.text]
    :empty => []
    :clerk(_, _, candidates) => candidates.map(candidate => candidate.number.text)
  })
}

// The numbers that are listed for a clerk.
pub fn listed_in(verdicts: [Verdict]) -> List<Text> {
  named_in(verdicts.filter(found => found is :clerk(_, _, _)))
}
