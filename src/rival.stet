// Looks for another valid number that a camera read, and that the points don't do justice to.
//
// Readings get their points after they've been cut, sorted and lined up to suit the best number. A
// reading of another number may be outvoted there, or lose a character and then seem to agree. So
// this goes by the readings as they were sent.
import ./evidence { Evidence, nearest, placed_on }
import ./number { Number, letter_count, width }
import ./reading { Glyph, Reading, number_of, symbols_of, unreadable }
import ./size_code

// The most that a doubtful character can make a reading prefer one number to another, in the units
// of `Placement.fit`. At a confidence of 50, it adds 300 as a match and costs 350 as a stray.
const max_stray_preference = 650

// A serial that differs from an accepted one in fewer digits is likelier to be a misreading of it.
const min_digits_apart = 2

// A number that may be another's bad frames needs one reading for every three of the other's.
const max_readings_ratio = 3

// A reading that has a valid number's characters in a row, from `start` on. Any sighting protects
// its number from being outvoted, but only a clean one can help it to outvote another.
pub type Sighting { pub readonly number: Number, pub readonly reading: Reading, start: Size }
  claim is_whole(@reading) and @number.text.bytes == shown(@reading)
  claim @start == number_start(@reading)

fn sightings(readings: [Reading]) -> List<Sighting> {
  claim are_sightings_of(result, readings)

  readings.filter_map(reading => sighting_in(reading))
}

// A reading that dropped a digit is often valid by chance, with a code's first in its place. If the
// code shows that, it isn't worth a clerk.
fn sighting_in(reading: Reading) -> Sighting? {
  claim if result is some(found) { found.reading == reading } else { not is_whole(reading) }

  glyphs = reading.glyphs
  for start in 0..max(glyphs.size - width + 1, 0) {
    invariant every done in 0..start { not number.is_valid(text_from(reading, done)) }

    end = start + width
    whole = number_of(glyphs[start..end]) else continue
    ends_in_code = [end - 1, end - 2].any(at => size_code.has_type(glyphs[at..]))
    if ends_in_code and finished_number("", reading) is none { return none }
    return Sighting { number: whole, reading, start }
  }

  none
}

// Whether nothing is before the number, and at most a size code after it.
fn Sighting.is_clean(self) -> Bool {
  claim result == is_clean(@reading)

  @start == 0 and size_code.has_form(@reading.glyphs[width..])
}

// The number's own characters.
fn Sighting.glyphs(self) -> [Glyph] { @reading.glyphs[@start..@start + width] }

// The valid number that begins with `start`, if the reading is the rest of it and at most a code.
fn finished_number(start: [u8], reading: Reading) -> Number? {
  claim if start.is_empty() {
    if result is some(whole) {
      is_clean(reading) and whole.text.bytes == shown(reading)
    } else {
      not is_clean(reading)
    }
  }

  end = width - start.size
  glyphs = reading.glyphs
  if glyphs.size < end or not size_code.has_form(glyphs[end..]) { return none }
  Number.of(concat([start, symbols_of(glyphs[..end])]).utf8_lossy())
}

// Returns a number that keeps `best` from being accepted.
pub fn find(evidence: Evidence, best: Number) -> Number? {
  claim if result is none { is_unrivaled(best, evidence.readings, evidence.leaders) }

  all = sightings(evidence.readings)
  own = all.filter(sighting => sighting.number == best and sighting.is_clean())
  whole =
    all.filter(sighting => sighting.is_rival(all, own, evidence, best)).map(rival => rival.number)
  parts = evidence.readings.filter_map(reading => lost_neighbor(reading, evidence.leaders, best))
  others = overruled(evidence, own, best) + behind_strays(evidence, best)
  (whole + parts + others).min_by(rival => rival.text[..])
}

// The sure sightings whose serials are unlike all of the accepted ones.
pub fn unmatched(readings: [Reading], accepted: [Number]) -> List<Sighting> {
  claim every sighting in result { readings.has(sighting.reading) }
  claim every reading in readings {
    (any sighting in result { sighting.reading == reading })
      == (is_surely_whole(reading)
        and every valid in accepted { differ_in_two_digits(valid.text.bytes, shown(reading)) })
  }

  sightings(readings).filter(sighting => {
    sighting.is_sure() and accepted.all(valid => is_far_from(valid, sighting.number))
  })
}

// The sightings of other numbers on `best`'s container that aren't clean.
pub fn marked(evidence: Evidence, best: Number) -> List<Sighting> {
  sightings(evidence.readings).filter(sighting => {
    not sighting.is_clean()
      and not evidence.leaders.has(sighting.number)
      and evidence.is_nearest(best, sighting.reading)
  })
}

// The reading, with nothing but the number.
pub fn Sighting.cleaned(self) -> Reading { Reading { ..@reading, glyphs: copy @glyphs() } }

// Whether some camera surely read the number, in a clean reading.
pub fn was_surely_read(whole: Number, readings: [Reading]) -> Bool {
  sightings(readings)
    .any(sighting => sighting.number == whole and sighting.is_clean() and sighting.is_sure())
}

fn Sighting.is_sure(self) -> Bool { @glyphs().all(glyph => glyph.is_sure()) }

fn is_far_from(a: Number, b: Number) -> Bool {
  claim result == differ_in_two_digits(a.text.bytes, b.text.bytes)

  var differences = 0
  for column in letter_count..width {
    if a.text[column] != b.text[column] { differences += 1 }
  }

  differences >= min_digits_apart
}

// The numbers that readings of `best`'s container have, or show without a doubtful character.
pub fn numbers_read(evidence: Evidence, best: Number) -> List<Number> {
  var found = Set<Number>()
  for reading in evidence.readings {
    if not evidence.is_nearest(best, reading) { continue }
    if number_in(reading) is some(whole) { found.add(whole) }
    found.extend(without_stray(reading))
  }

  found.keys()
}

// The other numbers that readings of `best`'s container have. Parts alone can't overrule them,
// since they may be of two containers. That takes a reading of all of `best`, with at most one
// flaw. `own` has its clean sightings.
fn overruled(evidence: Evidence, own: [Sighting], best: Number) -> List<Number> {
  claim if result.is_empty() and are_clean_sightings(own, best, evidence.readings) {
    overrules_none(best, evidence.readings, evidence.leaders)
  }

  if not own.is_empty() { return [] }
  misreadings = evidence.readings.filter(reading => is_misreading_of(best, reading))
  evidence.readings.filter_map(reading => {
    other = try number_in(reading)
    if evidence.leaders.has(other) or not evidence.is_nearest(best, reading) { return none }
    if misreadings.all(flawed => is_misreading_of(other, flawed)) { other } else { none }
  })
}

// Whether the reading begins with all of the number but for one wrong character, and so is invalid.
fn is_misreading_of(whole: Number, reading: Reading) -> Bool {
  claim if result { is_read_in(whole.text.bytes, reading) }

  if reading.glyphs.size < width or opening_number(reading) is not none { return false }
  text = symbols_of(reading.glyphs[..width])
  for column in 0..width {
    if text[column] != whole.text[column] {
      return text[column] != unreadable and text[column + 1..] == whole.text.bytes[column + 1..]
    }
  }

  false
}

// The valid number that the reading begins with, or has whole.
fn number_in(reading: Reading) -> Number? {
  claim (result is not none) == has_number(reading)
  claim if result is some(whole) { whole.text.bytes == shown(reading) }

  opening_number(reading) else sighting_in(reading)?.number
}

// The valid number that the reading begins with, whatever follows it.
fn opening_number(reading: Reading) -> Number? {
  claim (result is not none) == begins_with_number(reading)
  claim if result is some(opening) { opening.text.bytes == shown(reading) }

  number_of(reading.glyphs.first_items(width))
}

// The numbers that readings of `best`'s container show without a doubtful character, unless another
// of its readings is against them.
fn behind_strays(evidence: Evidence, best: Number) -> List<Number> {
  own = evidence.readings.filter(reading => evidence.is_nearest(best, reading))
  found = Set.of(own.flat_map(reading => without_stray(reading))).keys()
  found.filter(
    other => not evidence.leaders.has(other)
      and not own.any(reading => rules_out(reading, other, best))
  )
}

// Whether it takes more than a stray character for the reading to be of `other` and not of `best`.
fn rules_out(reading: Reading, other: Number, best: Number) -> Bool {
  if finished_number("", reading) == best { return not without_stray(reading).has(other) }
  placed_on(reading, best).fit - placed_on(reading, other).fit > max_stray_preference
}

// The numbers that the reading has whole, if a doubtful character makes way for a surer last one.
fn without_stray(reading: Reading) -> List<Number> {
  last = reading.glyphs.get(width) else return []
  var found = List<Number>()
  for at, glyph in reading.glyphs[..width] {
    if glyph.is_sure() or glyph.confidence >= last.confidence { continue }
    glyphs = reading.glyphs[..at] + reading.glyphs[at + 1..]
    if finished_number("", Reading { ..reading, glyphs }) is some(whole) { found.push(whole) }
  }

  found
}

// Another number of the series, if the reading surely shows its serial. In a reading that lost its
// start, the digits that differ may have been cut off as a code.
fn lost_neighbor(reading: Reading, leaders: [Number], best: Number) -> Number? {
  letters = reading.glyphs.find_where(glyph => not glyph.symbol.is_letter()) else return none
  if letters >= letter_count { return none }
  start = best.text.bytes[..letter_count - letters]
  other = try finished_number(start, reading)
  if other.series() != best.series() or is_ending_of(best, reading) { return none }

  is_sure = reading.glyphs[..width - start.size].all(glyph => glyph.is_sure())
  is_found = leaders.any(leader => leader.serial() == other.serial())
  if is_sure and not is_found { other } else { none }
}

// Whether the reading is just the end of the number, and at most a code.
fn is_ending_of(whole: Number, reading: Reading) -> Bool {
  glyphs = reading.glyphs
  for end in 1..=glyphs.size {
    if size_code.has_form(glyphs[end..]) and whole.text.ends_with(symbols_of(glyphs[..end])) {
      return true
    }
  }

  false
}

// `own` has the clean sightings of `best`.
fn Sighting.is_rival(
  self,
  all: [Sighting],
  own: [Sighting],
  evidence: Evidence,
  best: Number,
) -> Bool {
  claim every readings: List<Reading> {
    if are_sightings_of(all, readings)
        and are_clean_sightings(own, best, readings)
        and all.has(self)
        and not result {
      is_unrivaled_by(best, @reading, readings, evidence.leaders)
    }
  }

  // Two containers of one series often differ as if by a code. They're both accepted only if two
  // cameras each read both.
  is_neighbor = @number.series() == best.series()
  if evidence.leaders.has(@number) and is_neighbor { return false }
  if may_end_in_code(own, best, @number) { return true }
  if evidence.leaders.has(@number) { return false }

  // Misreadings seldom make another number of the series, so it may be a second container's.
  if @is_sure() and is_neighbor { return true }
  if not evidence.is_nearest(best, @reading) { return false }

  // So may one that two cameras agree on, unless it only has other letters.
  is_confirmed = has_two_cameras(all, @number)
  if @is_sure() and is_confirmed and @number.serial() != best.serial() { return true }

  // A reading that's shifted to fit gives its own number hardly any points, so count the cameras.
  @is_shifted_by(best) and (is_confirmed or not has_two_cameras(own, best))
}

// Whether every clean reading of `best` could be of `other`, with a digit or two dropped and then
// the start of a code. A code's third character is a letter, so it can't make up for more.
fn may_end_in_code(own: [Sighting], best: Number, other: Number) -> Bool {
  claim every readings: List<Reading> {
    if are_clean_sightings(own, best, readings)
        and may_be_dropped_from(best.text.bytes, other.text.bytes, readings) {
      result
    }
  }

  [width - 1, width - 2].any(end => {
    size_code.can_start_with(best.text[end])
      and is_within(best.text.bytes[..end], other.text.bytes)
      and own.all(sighting => size_code.has_form(sighting.reading.glyphs[end..]))
  })
}

// Whether `best` may only be some frames of the container `other` that dropped a digit and went on
// to its code. A second slip can hide the code, so no one reading can rule that out.
pub fn may_be_phantom(best: Number, other: Number, readings: [Reading]) -> Bool {
  claim if not result { is_told_from(best, other, readings) }

  if best == other or not size_code.can_start_with(best.text[width - 1]) { return false }
  if not is_within(best.text.bytes[..width - 1], other.text.bytes) { return false }

  own = readings.filter(reading => contains(reading, best))
  first = own.first() else return true
  own.all(reading => reading.camera == first.camera)
    or own.size * max_readings_ratio < readings.count(reading => contains(reading, other))
}

fn contains(reading: Reading, whole: Number) -> Bool {
  claim result == has_in_row(reading, whole)

  symbols_of(reading.glyphs).contains(whole.text)
}

// Whether `part` is `whole` with some of its characters left out.
fn is_within(part: [u8], whole: [u8]) -> Bool {
  claim if any at in 0..whole.size { part == whole.without(at) } { result }

  var matched = 0
  for done, symbol in whole {
    invariant every at in 0..whole.size {
      if part == whole.without(at) {
        matched >= if done <= at { done } else { done - 1 }
      }
    }

    if part.get(matched) == symbol { matched += 1 }
  }

  matched == part.size
}

fn Sighting.is_shifted_by(self, leader: Number) -> Bool {
  placed_on(@reading, leader).columns.filter_map(glyph => glyph) != @glyphs()
}

fn has_two_cameras(all: [Sighting], whole: Number) -> Bool {
  claim every a in all {
    every b in all {
      if a.number == whole and b.number == whole and a.reading.camera != b.reading.camera { result }
    }
  }

  first = all.first_where(sighting => sighting.number == whole) else return false
  all.any(sighting => sighting.number == whole and sighting.reading.camera != first.reading.camera)
}

// The reading's eleven characters from `start` on, or nothing if it has fewer.
pub spec fn text_from(reading: Reading, start: Int) -> [u8] {
  (reading.glyphs.slice(start, start + 11) else []).map(glyph => u8(glyph.symbol))
}

// Where the reading has a valid number's characters in a row, or else 0. It has no room for two.
pub spec fn number_start(reading: Reading) -> Int {
  claim 0 <= result <= 5
  claim every start: Int {
    if number.is_valid(text_from(reading, start)) { start == result }
  }

  range_list(0, 6).first_where(start => number.is_valid(text_from(reading, start))) else 0
}

// The valid number in the reading, or else its first eleven characters.
pub spec fn shown(reading: Reading) -> [u8] { text_from(reading, number_start(reading)) }

pub spec fn begins_with_number(reading: Reading) -> Bool { number.is_valid(text_from(reading, 0)) }

// The reading is a valid number, and at most a size code follows it.
pub spec fn is_clean(reading: Reading) -> Bool {
  reading.glyphs.size >= 11
    and begins_with_number(reading)
    and size_code.is_code(reading.glyphs[11..])
}

// The reading has a valid number, whatever is beside it. But unless it's clean, the number's last
// digit or two mustn't begin a code that goes on to its type letter.
pub spec fn is_whole(reading: Reading) -> Bool {
  end = number_start(reading) + 11
  is_clean(reading)
    or (number.is_valid(shown(reading))
      and not size_code.is_typed_code_at(reading.glyphs, end - 1)
      and not size_code.is_typed_code_at(reading.glyphs, end - 2))
}

pub spec fn is_surely_whole(reading: Reading) -> Bool {
  start = number_start(reading)
  is_whole(reading) and every at, glyph in reading.glyphs {
    if start <= at < start + 11 { glyph.confidence > 50 }
  }
}

// Parts alone can't overrule such a reading.
pub spec fn has_number(reading: Reading) -> Bool {
  begins_with_number(reading) or is_whole(reading)
}

pub spec fn differ_in_two_digits(a: [u8], b: [u8]) -> Bool {
  any first in 4..11 {
    any second in first + 1..11 {
      a.get(first) != b.get(first) and a.get(second) != b.get(second)
    }
  }
}

spec fn are_sightings_of(all: [Sighting], readings: [Reading]) -> Bool {
  (every sighting in all { readings.has(sighting.reading) }) and every reading in readings {
    if is_whole(reading) {
      any sighting in all { sighting.reading == reading }
    }
  }
}

spec fn are_clean_sightings(own: [Sighting], whole: Number, readings: [Reading]) -> Bool {
  every sighting in own {
    sighting.number == whole and is_clean(sighting.reading) and readings.has(sighting.reading)
  }
}

// Another camera read the same number whole.
pub spec fn is_confirmed(reading: Reading, readings: [Reading]) -> Bool {
  any other in readings {
    other.camera != reading.camera and is_whole(other) and shown(other) == shown(reading)
  }
}

// Every clean reading of `text` could be of `other`, with a character dropped and then a code.
pub spec fn may_be_dropped_from(text: [u8], other: [u8], readings: [Reading]) -> Bool {
  text.size == 11
    and (any at in 0..other.size { text[..10] == other.without(at) })
    and text[10] is '1'..='4'
    and every own in readings {
      if is_clean(own) and shown(own) == text { size_code.is_code(own.glyphs[10..]) }
    }
}

// If `whole` is `other` with a digit dropped and a 1, 2, 3 or 4 added, then two cameras read it,
// and at least a third as many readings have it as have `other`.
pub spec fn is_told_from(whole: Number, other: Number, readings: [Reading]) -> Bool {
  text = whole.text.bytes
  if whole != other
      and text[10] is '1'..='4'
      and (any at in 4..11 { text[..10] == other.text.bytes.without(at) }) {
    (any a in readings {
      any b in readings {
        a.camera != b.camera and has_in_row(a, whole) and has_in_row(b, whole)
      }
    })
      and 3 * readings.count(reading => has_in_row(reading, whole))
        >= readings.count(reading => has_in_row(reading, other))
  } else {
    true
  }
}

spec fn has_in_row(reading: Reading, whole: Number) -> Bool {
  reading.glyphs.map(glyph => u8(glyph.symbol)).contains(whole.text.bytes)
}

// What `best` needs of one whole reading, unless that's of a container's best number.
pub spec fn is_unrivaled_by(
  best: Number,
  reading: Reading,
  readings: [Reading],
  leaders: [Number],
) -> Bool {
  text = best.text.bytes
  other = shown(reading)
  is_leader = any leader in leaders { leader.text.bytes == other }
  (if may_be_dropped_from(text, other, readings) { is_leader and other[..8] == text[..8] })
    and (if is_surely_whole(reading) and not is_leader {
      other[..8] != text[..8]
        and (if is_confirmed(reading, readings) and (nearest(reading, leaders) else best) == best {
          other[4..] == text[4..]
        })
    })
}

// The reading begins with `text`, or with no valid number and just one character misread.
pub spec fn is_read_in(text: [u8], reading: Reading) -> Bool {
  seen = text_from(reading, 0)
  seen == text
    or (seen.size == 11 and text.size == 11 and not number.is_valid(seen) and any flaw in 0..11 {
      seen[flaw] != '?' and every at in 0..11 { at == flaw or seen[at] == text[at] }
    })
}

pub spec fn was_read(whole: Number, readings: [Reading]) -> Bool {
  any reading in readings { is_read_in(whole.text.bytes, reading) }
}

// Unless `best` was read whole, each number that was read is a leader or is nearer to another one.
pub spec fn overrules_none(best: Number, readings: [Reading], leaders: [Number]) -> Bool {
  was_read(best, readings) or every reading in readings {
    if has_number(reading) {
      (nearest(reading, leaders) else best) != best
        or any leader in leaders { leader.text.bytes == shown(reading) }
    }
  }
}

pub spec fn is_unrivaled(best: Number, readings: [Reading], leaders: [Number]) -> Bool {
  overrules_none(best, readings, leaders) and every reading in readings {
    if is_whole(reading) { is_unrivaled_by(best, reading, readings, leaders) }
  }
}
