// Looks for a valid number that a camera read whole, and that the points don't do justice to.
//
// Readings get their points after they've been cut, sorted and lined up to suit the best number. A
// reading of another number may be outvoted there, or lose a character and then seem to agree. So
// this goes by the readings as they were sent.
import ./align { Placement }
import ./number { Number, letter_count, width }
import ./reading { Glyph, Reading }
import ./size_code

// A reading of a whole valid number, and at most a size code after it.
type Sighting { number: Number, reading: Reading }

fn sightings(readings: [Reading]) -> List<Sighting> {
  readings.filter_map(reading => Sighting { number: try finished_number("", reading), reading })
}

// The valid number that begins with `start`, if the reading is the rest of it and at most a code.
fn finished_number(start: [u8], reading: Reading) -> Number? {
  end = width - start.size
  glyphs = reading.glyphs
  if glyphs.size < end or not size_code.has_form(glyphs[end..]) { return none }
  Number.of(concat([start, symbols(glyphs[..end])]).utf8_lossy())
}

// Returns a number that keeps `best` from being accepted. `leaders` has each container's best.
pub fn find(readings: [Reading], leaders: [Number], best: Number) -> Number? {
  all = sightings(readings)
  whole = all.filter(sighting => sighting.is_rival(all, leaders, best)).map(rival => rival.number)
  parts = readings.filter_map(reading => lost_neighbor(reading, leaders, best))
  (whole + parts).min_by(rival => rival.text[..])
}

// Another number of the series, if the reading surely shows its serial. In a reading that lost its
// start, the digits that differ may have been cut off as a code.
fn lost_neighbor(reading: Reading, leaders: [Number], best: Number) -> Number? {
  letters = reading.glyphs.find_where(glyph => not glyph.symbol.is_letter()) else return none
  if letters >= letter_count { return none }
  start = best.text.bytes[..letter_count - letters]
  other = try finished_number(start, reading)
  if other.series() != best.series() or is_ending_of(best, reading) { return none }

  is_sure = reading.glyphs[..width - start.size].all(glyph => glyph.is_sure())
  is_found = leaders.any(leader => leader.serial() == other.serial())
  if is_sure and not is_found { other } else { none }
}

// Whether the reading is just the end of the number, and at most a code.
fn is_ending_of(whole: Number, reading: Reading) -> Bool {
  glyphs = reading.glyphs
  for end in 1..=glyphs.size {
    if size_code.has_form(glyphs[end..]) and whole.text.ends_with(symbols(glyphs[..end])) {
      return true
    }
  }

  false
}

fn symbols(glyphs: [Glyph]) -> List<u8> { glyphs.map(glyph => u8(glyph.symbol)) }

fn Sighting.is_rival(self, all: [Sighting], leaders: [Number], best: Number) -> Bool {
  // Two containers of one series often differ as if by a code. They're both accepted only if two
  // cameras each read both.
  is_neighbor = @number.series() == best.series()
  if leaders.has(@number) and is_neighbor { return false }
  if may_end_in_code(all, best, @number) { return true }
  if leaders.has(@number) { return false }

  // Misreadings seldom make another number of the series, so it may be a second container's.
  is_sure = @reading.glyphs[..width].all(glyph => glyph.is_sure())
  if is_sure and is_neighbor { return true }
  if leaders.max_by(leader => @placed_on(leader).fit) != best { return false }

  // So may one that two cameras agree on, unless it only has other letters.
  is_confirmed = has_two_cameras(all, @number)
  if is_sure and is_confirmed and @number.serial() != best.serial() { return true }

  // A reading that's shifted to fit gives its own number hardly any points, so count the cameras.
  @is_shifted_by(best) and (is_confirmed or not has_two_cameras(all, best))
}

// Whether every whole reading of `best` could be of `other`, with a digit or two dropped and then
// the start of a code. A code's third character is a letter, so it can't make up for more.
fn may_end_in_code(all: [Sighting], best: Number, other: Number) -> Bool {
  [width - 1, width - 2].any(end => {
    size_code.can_start_with(best.text[end])
      and is_within(best.text.bytes[..end], other.text.bytes)
      and all.all(own => own.number != best or size_code.has_form(own.reading.glyphs[end..]))
  })
}

// Whether `part` is `whole` with some of its characters left out.
fn is_within(part: [u8], whole: [u8]) -> Bool {
  var matched = 0
  for symbol in whole {
    if part.get(matched) == symbol { matched += 1 }
  }

  matched == part.size
}

fn Sighting.placed_on(self, leader: Number) -> Placement {
  var template = align.blank
  for column in 0..width { template[column] = leader.text[column] }
  align.place(@reading.glyphs, template)
}

fn Sighting.is_shifted_by(self, leader: Number) -> Bool {
  @placed_on(leader).columns.filter_map(glyph => glyph) != @reading.glyphs[..width]
}

fn has_two_cameras(all: [Sighting], whole: Number) -> Bool {
  first = all.first_where(sighting => sighting.number == whole) else return false
  all.any(sighting => sighting.number == whole and sighting.reading.camera != first.reading.camera)
}
