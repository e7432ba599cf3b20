// Looks for a valid number that a camera read whole, and that the points don't do justice to.
//
// Readings get their points after they've been cut, sorted and lined up to suit the best number. A
// reading of another number may be outvoted there, or lose a character and then seem to agree. So
// this goes by the readings as they were sent.
import ./align { Placement }
import ./number { Number, width }
import ./reading { Reading }
import ./size_code

// A reading of a whole valid number, and at most a size code after it.
pub type Sighting { number: Number, reading: Reading }

pub fn sightings(readings: [Reading]) -> List<Sighting> {
  readings.filter_map(reading => Sighting { number: try whole_number(reading), reading })
}

fn whole_number(reading: Reading) -> Number? {
  glyphs = reading.glyphs
  if glyphs.size < width or not size_code.has_form(glyphs[width..]) { return none }
  Number.of(glyphs[..width].map(glyph => u8(glyph.symbol)).utf8_lossy())
}

// Returns a number that keeps `best` from being accepted. `leaders` has each container's best.
pub fn find(all: [Sighting], leaders: [Number], best: Number) -> Number? {
  rivals = all.filter(sighting => sighting.is_rival(all, leaders, best))
  rivals.min_by(rival => rival.number.text[..])?.number
}

fn Sighting.is_rival(self, all: [Sighting], leaders: [Number], best: Number) -> Bool {
  // Two containers of one series often differ as if by a code. They're both accepted only if two
  // cameras each read both.
  is_neighbor = @number.series() == best.series()
  if leaders.has(@number) and is_neighbor { return false }
  if may_end_in_code(all, best, @number) { return true }
  if leaders.has(@number) { return false }

  // Misreadings seldom make another number of the series, so it may be a second container's.
  is_sure = @reading.glyphs[..width].all(glyph => glyph.is_sure())
  if is_sure and is_neighbor { return true }
  if leaders.max_by(leader => @placed_on(leader).fit) != best { return false }

  // So may one that two cameras agree on, unless it only has other letters.
  is_confirmed = has_two_cameras(all, @number)
  if is_sure and is_confirmed and @number.serial() != best.serial() { return true }

  // A reading that's shifted to fit gives its own number hardly any points, so count the cameras.
  @is_shifted_by(best) and (is_confirmed or not has_two_cameras(all, best))
}

// Whether every whole reading of `best` could be of `other`, with a digit or two dropped and then
// the start of a code. A code's third character is a letter, so it can't make up for more.
fn may_end_in_code(all: [Sighting], best: Number, other: Number) -> Bool {
  [width - 1, width - 2].any(end => {
    size_code.can_start_with(best.text[end])
      and is_within(best.text.bytes[..end], other.text.bytes)
      and all.all(own => own.number != best or size_code.has_form(own.reading.glyphs[end..]))
  })
}

// Whether `part` is `whole` with some of its characters left out.
fn is_within(part: [u8], whole: [u8]) -> Bool {
  var matched = 0
  for symbol in whole {
    if part.get(matched) == symbol { matched += 1 }
  }

  matched == part.size
}

fn Sighting.placed_on(self, leader: Number) -> Placement {
  var template = align.blank
  for column in 0..width { template[column] = leader.text[column] }
  align.place(@reading.glyphs, template)
}

fn Sighting.is_shifted_by(self, leader: Number) -> Bool {
  @placed_on(leader).columns.filter_map(glyph => glyph) != @reading.glyphs[..width]
}

fn has_two_cameras(all: [Sighting], whole: Number) -> Bool {
  first = all.first_where(sighting => sighting.number == whole) else return false
  all.any(sighting => sighting.number == whole and sighting.reading.camera != first.reading.camera)
}
