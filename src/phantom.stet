// Looks for a *phantom*: a valid number that's on no container, and that a camera made by dropping
// a digit or two of a real one and going on to its size code.
import ./evidence { Evidence }
import ./number { Number, width }
import ./reading { Reading }
import ./sighting as sightings {
  Sighting, are_clean_sightings, has_in_row, in_row_is_found, is_clean, number_text,
}
import ./size_code

// A number that may be another's bad frames needs one reading for every three of the other's.
const max_readings_ratio = 3

// Whether every clean reading of `best` could be of `other`, with a digit or two dropped and then
// the start of a code. A code's third character is a letter, so it can't make up for more.
// `own` has those readings.
pub fn may_end_in_code(own: [Sighting], best: Number, other: Number) -> Bool {
  claim every readings: List<Reading> {
    if are_clean_sightings(own, best, readings)
        and may_be_dropped_from(best.text.bytes, other.text.bytes, readings) {
      result
    }
  }

  [width - 1, width - 2].any(end => {
    size_code.can_start_with(best.text[end])
      and is_within(best.text.bytes[..end], other.text.bytes)
      and own.all(sighting => size_code.has_form(sighting.reading.glyphs[end..]))
  })
}

// Whether `best` may only be some frames of the container `other` that dropped a digit and went on
// to its code. A second slip can hide the code, so no one reading can rule that out.
pub fn may_be_bad_frames(best: Number, other: Number, evidence: Evidence) -> Bool {
  claim if not result { is_more_than_bad_frames(best, other, evidence.readings) }

  if best == other or not size_code.can_start_with(best.text[width - 1]) { return false }
  if not is_within(best.text.bytes[..width - 1], other.text.bytes) { return false }

  own = evidence.sightings.filter(sighting => sighting.number == best)
  prove every sighting in own { has_in_row(sighting.reading, best) } by {
    in_row_is_found(sighting.reading, best)
  }

  first = own.first() else return true
  own.all(sighting => sighting.reading.camera == first.reading.camera)
    or own.size * max_readings_ratio
      < evidence.sightings.count(sighting => sighting.number == other)
}

// Whether `part` is `text` with some of its characters left out.
fn is_within(part: [u8], text: [u8]) -> Bool {
  claim if any at in 0..text.size { part == text.without(at) } { result }

  var matched = 0
  for done, symbol in text {
    invariant every at in 0..text.size {
      if part == text.without(at) {
        matched >= if done <= at { done } else { done - 1 }
      }
    }

    if part.get(matched) == symbol { matched += 1 }
  }

  matched == part.size
}

// Every clean reading of `text` could be of `other`, with a character dropped and then a code.
pub spec fn may_be_dropped_from(text: [u8], other: [u8], readings: [Reading]) -> Bool {
  text.size == 11
    and (any at in 0..other.size { text[..10] == other.without(at) })
    and text[10] is '1'..='4'
    and every own in readings {
      if is_clean(own) and number_text(own) == text { size_code.is_code(own.glyphs[10..]) }
    }
}

// If `valid` is `other` with a digit dropped and a 1, 2, 3 or 4 added, then two cameras read it,
// and at least a third as many readings have it as have `other`.
pub spec fn is_more_than_bad_frames(valid: Number, other: Number, readings: [Reading]) -> Bool {
  text = valid.text.bytes
  if valid != other
      and text[10] is '1'..='4'
      and (any at in 4..11 { text[..10] == other.text.bytes.without(at) }) {
    (any a in readings {
      any b in readings {
        a.camera != b.camera and has_in_row(a, valid) and has_in_row(b, valid)
      }
    })
      and 3 * readings.count(reading => has_in_row(reading, valid))
        >= readings.count(reading => has_in_row(reading, other))
  } else {
    true
  }
}
