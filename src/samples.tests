// Makes readings for the other tests.
import ./align { Placement }
import ./reading { Confidence, Glyphs, Reading, Time }
import ./tally { Tally }

// Every character has the same confidence, but one that follows a `~` has only 30.
pub fn glyphs(text: Str, confidence: Confidence = 90) -> Glyphs {
  var confidences = List<Text>(), is_doubtful = false
  for byte in text.bytes {
    if byte != '~' {
      confidences.push(if is_doubtful { "30" } else { "{confidence}" })
    }

    is_doubtful = byte == '~'
  }

  reading.parse_glyphs(text.replace("~", ""), confidences.join(",")) else panic("a bad sample")
}

pub fn reading_at(lane: Str, time: Time, text: Str = "CSQU3054383") -> Reading {
  Reading { lane, time, camera: "rear", glyphs: glyphs(text) }
}

// Each text is from a different camera, and has a character for every column, or `?`.
pub fn tally_of(texts: [Str], confidence: Confidence = 90) -> Tally {
  var tally = Tally {}
  for text in texts { tally.add_camera([placement_of(text, confidence)]) }
  tally
}

pub fn placement_of(text: Str, confidence: Confidence = 90) -> Placement {
  var placement = Placement { columns: [none; 11], fit: 0 }
  for column, glyph in glyphs(text, confidence) { placement.columns[column] = glyph }
  placement
}

// Reads a list such as "left:CSQU30 rear:3054~883" as readings of lane 1, at times 0, 1, 2 and on.
pub fn readings_of(list: Str, confidence: Confidence = 90) -> List<Reading> {
  var readings = List<Reading>()
  for word in list.words() {
    (camera, text) = word.cut(':')
    glyphs_read = glyphs(text else panic("a bad sample"), confidence)
    readings.push(Reading { lane: "1", time: readings.size, camera, glyphs: glyphs_read })
  }

  readings
}
