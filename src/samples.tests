// Makes readings for the other tests.
import ./reading { Confidence, Glyphs, Reading, Time }

// Every character has the same confidence, but one that follows a `~` has only 30.
pub fn glyphs(text: Str, confidence: Confidence = 90) -> Glyphs {
  var confidences = List<Text>(), is_doubtful = false
  for byte in text.bytes {
    if byte != '~' {
      confidences.push(if is_doubtful { "30" } else { "{confidence}" })
    }

    is_doubtful = byte == '~'
  }

  reading.parse_glyphs(text.replace("~", ""), confidences.join(",")) else panic("a bad sample")
}

pub fn reading_at(lane: Str, time: Time, text: Str = "CSQU3054383") -> Reading {
  Reading { lane, time, camera: "rear", glyphs: glyphs(text) }
}
