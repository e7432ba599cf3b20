// What a camera made of a painted number: all or part of it, and perhaps some text beside it.
import ./lookalike
import ./number { Number }

// A number has 11 characters. The rest is room for stray marks and a size code.
pub const max_glyphs = 16

// Stands for a character that the camera could see but couldn't read.
pub const unreadable: u8 = '?'

pub type Confidence = Int where 0 <= it <= 100

pub type Symbol = u8 where it is '0'..='9' | 'A'..='Z' | '?'

// One character of a reading.
pub data Glyph { symbol: Symbol, confidence: Confidence }

pub fn Glyph.is_sure(self) -> Bool { @confidence > 50 }

// Whether this is any evidence for the painted symbol.
pub fn Glyph.resembles(self, painted: u8) -> Bool {
  @confidence > 0 and lookalike.likeness(@symbol, painted) > 0
}

pub type Glyphs = List<Glyph> where 1 <= it.size <= max_glyphs

// What the glyphs say, without their confidences.
pub fn symbols_of(glyphs: [Glyph]) -> List<u8> { glyphs.map(glyph => u8(glyph.symbol)) }

// Returns none unless the glyphs are exactly a valid number.
pub fn number_of(glyphs: [Glyph]) -> Number? { Number.of(symbols_of(glyphs).utf8_lossy()) }

// Milliseconds on the gate's own clock, which its sensors and cameras share.
pub type Time = Int where it >= 0

pub data Reading { lane: Text, time: Time, camera: Text, glyphs: Glyphs }

// Pairs text such as "MS?U" with confidences such as "90,85,0,99".
pub fn parse_glyphs(text: Str, confidences: Str) -> Glyphs? {
  claim if result is some(glyphs) {
    glyphs.size == text.size and every at, glyph in glyphs { glyph.symbol == text[at] }
  }

  numbers = confidences.split(',').list()
  if numbers.size != text.size { return none }

  var glyphs = List<Glyph>()
  for at, byte in text.bytes {
    confidence = try Confidence.of(try numbers[at].parse_digits(10))

    // However sure a camera is that it can't read a character, that's no evidence.
    glyphs.push(Glyph {
      symbol: try Symbol.of(byte),
      confidence: if byte == unreadable { 0 } else { confidence },
    })
  }

  Glyphs.of(glyphs)
}
