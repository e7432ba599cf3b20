// Looks for another valid number that a camera read, and that the points don't do justice to.
//
// Readings get their points after they've been cut, sorted and lined up to suit the best number. A
// reading of another number may be outvoted there, or lose a character and then seem to agree. So
// this goes by the readings as they were sent.
import ./evidence { Evidence, nearest, placed_on }
import ./number { Number, letter_count, width }
import ./phantom
import ./reading { Reading, number_of, symbols_of, unreadable }
import ./sighting as sightings {
  Sighting, are_clean_sightings, clean_number, is_surely_whole, is_whole, number_text,
  opens_or_is_whole, text_from,
}
import ./size_code

// The most that a doubtful character can make a reading prefer one number to another, in the units
// of `Placement.fit`. At a confidence of 50, it adds 300 as a match and costs 350 as a stray.
const max_stray_preference = 650

// A serial that differs from an accepted one in fewer digits is likelier to be a misreading of it.
const min_digits_apart = 2

// Returns a number that keeps `best` from being accepted.
pub fn find(evidence: Evidence, best: Number) -> Number? {
  claim if result is none { is_unrivaled(best, evidence.readings, evidence.leaders) }

  own = evidence.sightings.filter(sighting => sighting.number == best and sighting.is_clean)
  outvoted = evidence.sightings
    .filter(sighting => sighting.is_whole and is_rival(sighting, evidence, own, best))
    .map(sighting => sighting.number)
  neighbors =
    evidence.readings.filter_map(reading => lost_neighbor(reading, evidence.leaders, best))
  others = overruled(evidence, own, best) + behind_strays(evidence, best)
  (outvoted + neighbors + others).min_by(rival => rival.text[..])
}

// The sure, whole sightings whose serials are unlike all of the accepted ones.
pub fn unmatched(evidence: Evidence, accepted: [Number]) -> List<Sighting> {
  claim every sighting in result { evidence.readings.has(sighting.reading) }
  claim every reading in evidence.readings {
    (any sighting in result { sighting.reading == reading })
      == (is_surely_whole(reading) and every valid in accepted {
        differ_in_two_digits(valid.text.bytes, number_text(reading))
      })
  }

  evidence.sightings.filter(sighting => {
    sighting.is_whole
      and sighting.is_sure()
      and accepted.all(valid => is_far_from(valid, sighting.number))
  })
}

fn is_far_from(a: Number, b: Number) -> Bool {
  claim result == differ_in_two_digits(a.text.bytes, b.text.bytes)

  var differences = 0
  for column in letter_count..width {
    if a.text[column] != b.text[column] { differences += 1 }
  }

  differences >= min_digits_apart
}

// The numbers that readings of `best`'s container have, or show without a doubtful character.
pub fn numbers_read(evidence: Evidence, best: Number) -> List<Number> {
  var found = Set<Number>()
  for reading in evidence.readings {
    if not evidence.is_nearest(best, reading) { continue }
    if Sighting.of(reading) is some(sighting) and sighting.opens_or_is_whole() {
      found.add(sighting.number)
    }

    found.extend(without_stray(reading))
  }

  found.keys()
}

// The other numbers that readings of `best`'s container have. Parts alone can't overrule them,
// since they may be of two containers. That takes a reading of all of `best`, with at most one
// flaw. `own` has its clean sightings.
fn overruled(evidence: Evidence, own: [Sighting], best: Number) -> List<Number> {
  claim if result.is_empty() and are_clean_sightings(own, best, evidence.readings) {
    overrules_none(best, evidence.readings, evidence.leaders)
  }

  prove if are_clean_sightings(own, best, evidence.readings) and own.first() is some(clean) {
    is_read_in(best.text.bytes, clean.reading)
  }

  if not own.is_empty() { return [] }
  misreadings = evidence.readings.filter(reading => is_misreading_of(best, reading))
  evidence.sightings.filter_map(sighting => {
    other = sighting.number
    if not sighting.opens_or_is_whole() or evidence.leaders.has(other) { return none }
    if not evidence.is_nearest(best, sighting.reading) { return none }
    if misreadings.all(flawed => is_misreading_of(other, flawed)) { other } else { none }
  })
}

// Whether the reading begins with all of the number but for one wrong character, and so is invalid.
fn is_misreading_of(valid: Number, reading: Reading) -> Bool {
  claim if result { is_read_in(valid.text.bytes, reading) }

  if reading.glyphs.size < width or number_of(reading.glyphs[..width]) is not none { return false }
  text = symbols_of(reading.glyphs[..width])
  for column in 0..width {
    if text[column] != valid.text[column] {
      return text[column] != unreadable and text[column + 1..] == valid.text.bytes[column + 1..]
    }
  }

  false
}

// The numbers that readings of `best`'s container show without a doubtful character, unless another
// of its readings is against them.
fn behind_strays(evidence: Evidence, best: Number) -> List<Number> {
  own = evidence.readings.filter(reading => evidence.is_nearest(best, reading))
  found = Set.of(own.flat_map(reading => without_stray(reading))).keys()
  found.filter(
    other => not evidence.leaders.has(other)
      and not own.any(reading => rules_out(reading, other, best))
  )
}

// Whether it takes more than a stray character for the reading to be of `other` and not of `best`.
fn rules_out(reading: Reading, other: Number, best: Number) -> Bool {
  if clean_number(reading) == best { return not without_stray(reading).has(other) }
  placed_on(reading, best).fit - placed_on(reading, other).fit > max_stray_preference
}

// The numbers that the reading has cleanly, if a doubtful character makes way for a surer last one.
fn without_stray(reading: Reading) -> List<Number> {
  last = reading.glyphs.get(width) else return []
  var found = List<Number>()
  for at, glyph in reading.glyphs[..width] {
    if glyph.is_sure() or glyph.confidence >= last.confidence { continue }
    glyphs = reading.glyphs[..at] + reading.glyphs[at + 1..]
    if clean_number(Reading { ..reading, glyphs }) is some(valid) { found.push(valid) }
  }

  found
}

// Another number of the series, if the reading surely shows its serial. In a reading that lost its
// start, the digits that differ may have been cut off as a code.
fn lost_neighbor(reading: Reading, leaders: [Number], best: Number) -> Number? {
  glyphs = reading.glyphs
  letters = glyphs.find_where(glyph => not glyph.symbol.is_letter()) else return none
  if letters >= letter_count { return none }

  // The reading has no number of its own, so it's lent the letters that it lost.
  lost = letter_count - letters
  rest = try glyphs.slice(0, width - lost)
  if not size_code.has_form(glyphs[rest.size..]) { return none }
  other = try Number.of(concat([best.text.bytes[..lost], symbols_of(rest)]).utf8_lossy())
  if other.series() != best.series() or is_ending_of(best, reading) { return none }

  is_found = leaders.any(leader => leader.serial() == other.serial())
  if rest.all(glyph => glyph.is_sure()) and not is_found { other } else { none }
}

// Whether the reading is just the end of the number, and at most a code.
fn is_ending_of(valid: Number, reading: Reading) -> Bool {
  glyphs = reading.glyphs
  for end in 1..=glyphs.size {
    if size_code.has_form(glyphs[end..]) and valid.text.ends_with(symbols_of(glyphs[..end])) {
      return true
    }
  }

  false
}

// Whether a whole sighting keeps `best` from being accepted. `own` has the clean sightings of
// `best`.
fn is_rival(sighting: Sighting, evidence: Evidence, own: [Sighting], best: Number) -> Bool {
  claim if are_clean_sightings(own, best, evidence.readings)
      and evidence.sightings.has(sighting)
      and sighting.is_whole
      and not result {
    is_unrivaled_by(best, sighting.reading, evidence.readings, evidence.leaders)
  }

  // Two containers of one series often differ as if by a code. They're both accepted only if two
  // cameras each read both.
  other = sighting.number
  is_neighbor = other.series() == best.series()
  if evidence.leaders.has(other) and is_neighbor { return false }
  if phantom.may_end_in_code(own, best, other) { return true }
  if evidence.leaders.has(other) { return false }

  // Misreadings seldom make another number of the series, so it may be a second container's.
  if sighting.is_sure() and is_neighbor { return true }
  if not evidence.is_nearest(best, sighting.reading) { return false }

  // So may one that two cameras agree on, unless it only has other letters.
  is_confirmed = has_two_cameras(evidence.sightings, other)
  if sighting.is_sure() and is_confirmed and other.serial() != best.serial() { return true }

  // A reading that's shifted to fit gives its own number hardly any points, so count the cameras.
  is_shifted_by(sighting, best) and (is_confirmed or not has_two_cameras(own, best))
}

fn is_shifted_by(sighting: Sighting, leader: Number) -> Bool {
  placed_on(sighting.reading, leader).columns.filter_map(glyph => glyph) != sighting.glyphs()
}

// Whether two cameras have whole sightings of the number.
fn has_two_cameras(sightings: [Sighting], valid: Number) -> Bool {
  claim every a in sightings {
    every b in sightings {
      if a.has_whole(valid) and b.has_whole(valid) and a.reading.camera != b.reading.camera {
        result
      }
    }
  }

  first = sightings.first_where(sighting => sighting.has_whole(valid)) else return false
  sightings.any(
    sighting => sighting.has_whole(valid) and sighting.reading.camera != first.reading.camera
  )
}

pub spec fn differ_in_two_digits(a: [u8], b: [u8]) -> Bool {
  any first in 4..11 {
    any second in first + 1..11 {
      a.get(first) != b.get(first) and a.get(second) != b.get(second)
    }
  }
}

// Another camera read the same number whole.
pub spec fn is_confirmed(reading: Reading, readings: [Reading]) -> Bool {
  any other in readings {
    other.camera != reading.camera
      and is_whole(other)
      and number_text(other) == number_text(reading)
  }
}

// What `best` needs of one whole reading, unless that's of a container's best number.
pub spec fn is_unrivaled_by(
  best: Number,
  reading: Reading,
  readings: [Reading],
  leaders: [Number],
) -> Bool {
  text = best.text.bytes
  other = number_text(reading)
  is_leader = any leader in leaders { leader.text.bytes == other }
  (if phantom.may_be_dropped_from(text, other, readings) { is_leader and other[..8] == text[..8] })
    and (if is_surely_whole(reading) and not is_leader {
      other[..8] != text[..8]
        and (if is_confirmed(reading, readings) and (nearest(reading, leaders) else best) == best {
          other[4..] == text[4..]
        })
    })
}

// The reading begins with `text`, or with no valid number and just one character misread.
pub spec fn is_read_in(text: [u8], reading: Reading) -> Bool {
  seen = text_from(reading, 0)
  seen == text
    or (seen.size == 11 and text.size == 11 and not number.is_valid(seen) and any flaw in 0..11 {
      seen[flaw] != '?' and every at in 0..11 { at == flaw or seen[at] == text[at] }
    })
}

pub spec fn was_read(valid: Number, readings: [Reading]) -> Bool {
  any reading in readings { is_read_in(valid.text.bytes, reading) }
}

// Unless `best` was read in one piece, each number that was read is a leader or is nearer to
// another one.
pub spec fn overrules_none(best: Number, readings: [Reading], leaders: [Number]) -> Bool {
  was_read(best, readings) or every reading in readings {
    if opens_or_is_whole(reading) {
      (nearest(reading, leaders) else best) != best
        or any leader in leaders { leader.text.bytes == number_text(reading) }
    }
  }
}

pub spec fn is_unrivaled(best: Number, readings: [Reading], leaders: [Number]) -> Bool {
  overrules_none(best, readings, leaders) and every reading in readings {
    if is_whole(reading) { is_unrivaled_by(best, reading, readings, leaders) }
  }
}
