// Cuts size codes, such as 22G1, off the ends of readings.
//
// Left on, a code can fill a number's last columns while its first digits pass for letters. One
// reading often can't show where its number ends, so the passage's other readings help.
import ./align { Template, blank }
import ./lookalike
import ./number { letter_count, width }
import ./reading { Glyph, Glyphs, Reading, number_of, symbols_of, unreadable }

const code_width = 4
const max_cut = code_width + 1  // One stray character may follow a code.
const digit_count = width - letter_count

// What a code may have in each place: a length, a height, and two characters for the type.
const form: List<Text> = [
  "1234ABCDEFGHKLMNP",
  "0123456789CDEFLMNP",
  "ABCDEFGHIJKLMNOPQRSTUVWXYZ",
  "0123456789ABCDEFGHIJKLMNOPQRSTUVWXYZ",
]

// The types that ISO 6346 has assigned begin with these. Without L and M, a number's last digits
// and the start of a code such as L5G1 aren't taken for a full code.
const type_letters = "ABGHKNPRSTUVW"

// How much better a misread reading has to fit with a code than without, to show that there is one.
// That's more than one stray character at its end could make it.
const min_gain = 400

// A reading is taken to be of a known number if it fits half as well as it could.
const min_known_rate = 3

// It takes about this many characters for a container to be noticed.
const min_noticed = 4

// The symbols that the passage's codes were seen to have, each with its place in the code.
type Seen = Set<(Int, u8)>

// The number's glyphs are those before `end`. `fit` is in the units of `Placement.fit`.
data Split { end: Size, fit: Int }

// Returns the readings without their codes. Misreadings can look like the start of a code, so none
// is changed unless some reading shows one clearly.
pub fn cut_off(readings: [Reading]) -> List<Reading> {
  claim result.size <= readings.size
  claim every cut in result {
    any sent in readings {
      cut.camera == sent.camera and cut.glyphs.is_prefix_of(sent.glyphs)
    }
  }

  known = opening_numbers(readings)
  var seen = Seen()
  for reading in readings {
    glyphs = reading.glyphs
    end = known_end(glyphs, known) else flawless_end(glyphs) else clear_end(glyphs)
    for place, glyph in glyphs[end..] { seen.add((place, glyph.symbol)) }
  }

  if seen.is_empty() { return copy readings }

  // A reading that's only a code is left out.
  readings.filter_map(reading => {
    glyphs = reading.glyphs
    end = known_end(glyphs, known)
      else min(likeliest_end(glyphs, known, seen), flawless_end(glyphs) else glyphs.size)
    Reading { ..reading, glyphs: try Glyphs.of(copy glyphs[..end]) }
  })
}

// The valid numbers that some reading begins with. Lookalikes and stray characters mustn't be
// allowed for here, since they're how a serial and a code come to pass for a number.
fn opening_numbers(readings: [Reading]) -> List<Template> {
  numbers = readings.filter_map(reading => number_of(reading.glyphs.first_items(width)))
  Set.of(numbers.map(known => align.template_for(known))).keys()
}

// Where the number ends, if the reading is part of a known one, or its end and then a code.
fn known_end(glyphs: Glyphs, known: [Template]) -> Size? {
  for end in glyphs.size..=width {
    if known.any(template => is_ending(glyphs, template[..end])) { return glyphs.size }
  }

  for end in reverse max(glyphs.size - max_cut, 1)..glyphs.size {
    if not known.any(template => is_ending(glyphs[..end], template)) { continue }
    rest = glyphs[end..]
    if has_form(rest) { return end }

    // A number that lost a digit may be valid by chance, with the code's first as its last.
    if rest.size >= 2 and has_form(glyphs[end - 1..]) { return end - 1 }

    // A code of any other form needs a match that's too long to be chance.
    if end > rest.size { return end }
  }

  none
}

// Where the number ends, if the reading is one that lost its start and then a code, with nothing
// misread. It might also be a number with digits for some letters, but nothing in it can show that,
// and to cut too much only costs evidence.
fn flawless_end(glyphs: Glyphs) -> Size? {
  if glyphs.size <= digit_count { return none }
  split = best_split(glyphs, blank, Seen())
  is_flawless = split.fit >= -align.loose_end_cost
  if is_flawless and 0 < split.end < min(glyphs.size, width) { split.end } else { none }
}

// Where the number ends, taking the reading to have no code unless it clearly has.
fn clear_end(glyphs: Glyphs) -> Size {
  split = best_split(glyphs, blank, Seen())
  gain = split.fit - align.place(glyphs, blank).fit
  if split.end > 0 and gain >= min_gain { split.end } else { glyphs.size }
}

// Where the number most likely ends, in a passage that has codes.
fn likeliest_end(glyphs: Glyphs, known: [Template], seen: Seen) -> Size {
  splits = known.map(template => best_split(glyphs, template, seen))
  if splits.max_by(split => (split.fit, split.end)) is some(best) and best.fit > known_fit(glyphs) {
    return best.end
  }

  // A few digits may be all that's seen of a second container, which a cut could hide.
  end = best_split(glyphs, blank, seen).end
  is_faint = end < min_noticed and not glyphs.any(glyph => glyph.symbol.is_letter())
  if is_faint { glyphs.size } else { end }
}

// In a tie, it prefers no code, and then the longest.
fn best_split(glyphs: Glyphs, template: Template, seen: Seen) -> Split {
  var best = Split { end: glyphs.size, fit: align.place(glyphs, template).fit }
  fits = align.fits_to_end(glyphs, template)
  for end in max(glyphs.size - max_cut, 0)..glyphs.size {
    var fit = fits[end]
    for place, glyph in glyphs[end..] { fit += agreement(glyph, place, seen) }
    if fit > best.fit { best = Split { end, fit } }
  }

  best
}

// A symbol that was seen in this place counts for less than a match in the number does, so that it
// never pays for a missed column by itself.
fn agreement(glyph: Glyph, place: Size, seen: Seen) -> Int {
  rate = if place >= code_width {
    -1
  } else if form[place].has(glyph.symbol) {
    if seen.has((place, glyph.symbol)) { 4 } else { 0 }
  } else if form[place].bytes.any(symbol => could_be(glyph, symbol)) {
    -1
  } else {
    -4
  }

  rate * glyph.confidence
}

// Whether some reading shows a code where the number's last digits should be, and no reading
// has a check digit that couldn't be part of that code.
pub fn may_finish(readings: [Reading], template: Template) -> Bool {
  codes = Set.of(readings.filter_map(reading => early_code(reading.glyphs, template)))
  codes.any(code => not readings.any(reading => has_check_digit(reading.glyphs, template, code)))
}

// The code that ends a reading of this number, if it comes too early. It takes the letter of its
// type to show that it is one.
fn early_code(glyphs: Glyphs, template: Template) -> List<u8>? {
  for end in max(glyphs.size - code_width, 1)..glyphs.size - 2 {
    if not has_form(glyphs[end..]) or not type_letters.has(glyphs[end + 2].symbol) { continue }
    columns = columns_of(glyphs[..end], template) else continue

    // Further in, it's likelier to be misread digits, unless digits also stand for the last
    // letters.
    is_near_end = columns[width - 3] is not none
    is_shifted = columns[letter_count - 1] is some(glyph) and glyph.symbol.is_digit()
    if columns[width - 1] is none and (is_near_end or is_shifted) {
      return symbols_of(glyphs[end..])
    }
  }

  none
}

// Whether the reading still has the check digit once all that could be this code is cut off.
fn has_check_digit(glyphs: Glyphs, template: Template, code: [u8]) -> Bool {
  var end = max(glyphs.size - max_cut, 0)
  while not begins_alike(glyphs[end..], code) { end += 1 }

  // If the serial repeats itself, what's left may just as well stop short of the check digit.
  if is_ending(glyphs[..end], template[..width - 1]) { return false }
  columns = columns_of(glyphs[..end], template) else return false
  columns[width - 1] is some(glyph) and glyph.resembles(template[width - 1])
}

fn begins_alike(glyphs: [Glyph], code: [u8]) -> Bool {
  size = min(glyphs.size, code.size)
  is_ending(glyphs[..size], code[..size])
}

// Lines the glyphs up with the number, if they can be taken to be of it.
fn columns_of(glyphs: [Glyph], template: Template) -> [Glyph?; width]? {
  if glyphs.size < min_noticed { return none }
  placement = align.place(try Glyphs.of(copy glyphs), template)
  if placement.fit > known_fit(glyphs) { placement.columns } else { none }
}

fn known_fit(glyphs: [Glyph]) -> Int { min_known_rate * glyphs.sum(glyph => glyph.confidence) }

pub fn can_start_with(symbol: u8) -> Bool {
  claim result == fits_place(0, symbol)

  form[0].has(symbol)
}

// Whether the glyphs are all or the start of a code.
pub fn has_form(glyphs: [Glyph]) -> Bool {
  claim result == is_code(glyphs)

  if glyphs.size > code_width { return false }
  for place, glyph in glyphs {
    if not form[place].has(glyph.symbol) { return false }
  }

  true
}

// Whether the glyphs begin with a code, up to the letter of its type.
pub fn has_type(glyphs: [Glyph]) -> Bool {
  claim result == is_typed_code_at(glyphs, 0)

  glyphs.size >= 3 and has_form(glyphs[..3]) and type_letters.has(glyphs[2].symbol)
}

// Whether the glyphs could be the number's from this column on, and any that are left over a
// code's.
pub fn fits_from(glyphs: [Glyph], template: Template, start: Size) -> Bool {
  for at, glyph in glyphs {
    column = start + at
    if column >= width { return has_form(glyphs[at..]) }
    is_free = template[column] == unreadable and number.is_allowed(column, glyph.symbol)
    if not is_free and not could_be(glyph, template[column]) { return false }
  }

  true
}

fn is_ending(glyphs: [Glyph], text: [u8]) -> Bool {
  if glyphs.size > text.size { return false }
  for at, symbol in text.last_items(glyphs.size) {
    if not could_be(glyphs[at], symbol) { return false }
  }

  true
}

fn could_be(glyph: Glyph, symbol: u8) -> Bool {
  glyph.symbol == unreadable or lookalike.likeness(glyph.symbol, symbol) >= lookalike.twin_likeness
}

// All or the start of a code, in ISO 6346's own terms.
pub spec fn is_code(glyphs: [Glyph]) -> Bool {
  glyphs.size <= 4 and every place, glyph in glyphs { fits_place(place, glyph.symbol) }
}

// A code begins here, and goes on at least to the letter of one of ISO 6346's types.
pub spec fn is_typed_code_at(glyphs: [Glyph], start: Int) -> Bool {
  glyphs.slice(start, start + 3) is some(code)
    and is_code(code)
    and code[2].symbol is 'A' | 'B' | 'G' | 'H' | 'K' | 'N' | 'P' | 'R'..='W'
}

pub spec fn fits_place(place: Int, symbol: u8) -> Bool {
  match place {
    0 => symbol is '1'..='4' | 'A'..='H' | 'K'..='N' | 'P'
    1 => symbol is '0'..='9' | 'C'..='F' | 'L'..='N' | 'P'
    2 => symbol is 'A'..='Z'
    else => symbol is '0'..='9' | 'A'..='Z'
  }
}
