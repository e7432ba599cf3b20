// Drives made-up trucks past made-up cameras, and compares the verdicts with what was painted.
// The cameras' mistakes are written out here, apart from the code's own table of lookalikes.
import random { Rng }
import ./align
import ./reading { Glyph, Reading }
import ./samples {
  accepted_in, all_symbols, judge, listed_in, named_in, pick, size_codes, with_check_digit,
}

const owners = ["MSKU", "MSCU", "CMAU", "TGHU", "HLXU", "OOLU", "PCIU", "EGHU", "WHLU", "ONEU"]

const confusions = [
  "0OD8Q", "1I7L", "2Z7", "38B", "5S6", "6G8", "MWNH", "EFP", "UV", "CG", "KX", "4A",
]

// Half of the trucks have two containers, whose numbers are often related.
fn load(edit rng: Rng) -> List<Text> {
  owner = owners[rng.below(owners.size)]
  serial = rng.below(999_999)
  first = with_check_digit("{owner}{serial.zero_pad(6)}")
  other_serial = ((serial + 1 + rng.below(999_999)) % 1_000_000).zero_pad(6)
  match rng.below(10) {
    0 => [first, with_check_digit("{owner}{(serial + 1).zero_pad(6)}")]
    1 | 2 => [first, with_check_digit("{owner}{other_serial}")]
    3 | 4 => [first, with_check_digit("{owners[rng.below(owners.size)]}{other_serial}")]
    else => [first]
  }
}

// Most mistakes are lookalikes.
fn mistake(edit rng: Rng, symbol: u8) -> u8 {
  if rng.chance(0.8) and confusions.first_where(set => set.has(symbol)) is some(set) {
    return pick(edit rng, set.replace("{Char(symbol)}", ""))
  }

  pick(edit rng, all_symbols)
}

// How one camera's angle makes the text look in all of its frames.
fn view_of(edit rng: Rng, painted: Str, error_rate: F64) -> List<u8> {
  painted.bytes.map(symbol => {
    if rng.chance(error_rate / 3.0) { mistake(edit rng, symbol) } else { symbol }
  })
}

// What one frame makes of `view`.
fn misread(edit rng: Rng, painted: Str, view: [u8], error_rate: F64) -> List<Glyph> {
  var glyphs = List<Glyph>()
  for at, seen in view {
    if rng.chance(error_rate / 5.0) { continue }
    if rng.chance(error_rate / 10.0) {
      glyphs.push(Glyph { symbol: pick(edit rng, all_symbols), confidence: rng.between(10, 60) })
    }

    symbol = if rng.chance(error_rate) { mistake(edit rng, seen) } else { seen }
    is_unreadable = rng.chance(error_rate / 4.0)

    // A camera is usually less sure of a mistake, but not always.
    confidence = if symbol == painted[at] { rng.between(60, 99) } else { rng.between(20, 90) }
    glyphs.push(
      if is_unreadable {
        Glyph { symbol: '?', confidence: 0 }
      } else {
        Glyph { symbol, confidence }
      }
    )
  }

  glyphs
}

// Each camera takes up to three frames of each container, and may repeat a mistake in all of them.
// The size codes have random numbers of their own, so the rest is the same with or without them.
fn photograph(
  edit rng: Rng,
  numbers: [Text],
  error_rate: F64,
  max_frames: Int,
  has_size_codes: Bool = false,
) -> List<Reading> {
  var readings = List<Reading>()
  for painted in numbers {
    var code_rng = random.new(painted[4..].to_int() else panic("not a number"))
    code = size_codes[code_rng.below(size_codes.size)]
    for camera in ["left", "right", "top", "rear"] {
      if camera != "left" and rng.chance(0.25) { continue }
      view = view_of(edit rng, painted, error_rate)
      code_view = view_of(edit code_rng, code, error_rate)
      for _ in 0..rng.between(1, max_frames) {
        start = if rng.chance(0.2) { rng.between(1, 5) } else { 0 }
        end = if rng.chance(0.2) { rng.between(7, 10) } else { 11 }
        var seen = misread(edit rng, painted[start..end], view[start..end], error_rate)
        if has_size_codes and end == 11 {
          size = if code_rng.chance(0.5) { code_rng.between(1, 3) } else { 4 }
          seen.extend(misread(edit code_rng, code, code_view[..size], error_rate))
        }

        seen.truncate(reading.max_glyphs)
        glyphs = reading.Glyphs.of(seen) else continue
        readings.push(Reading { lane: "1", time: readings.size, camera, glyphs })
      }
    }
  }

  readings
}

data Outcomes {
  cleared: Int = 0,        // trucks that passed with just the right numbers
  referred: Int = 0,       // trucks that needed a clerk
  well_listed: Int = 0,    // those of them whose true numbers were all accepted or listed
  wrong_numbers: Int = 0,  // accepted numbers that weren't on the truck
  miscounted: Int = 0,     // trucks that passed with a container too few or too many
}

fn drive(
  seed: Int,
  trucks: Int,
  error_rate: F64,
  max_frames: Int = 3,
  has_size_codes: Bool = false,
  is_booked: Bool = false,
) -> Outcomes {
  var rng = random.new(seed), outcomes = Outcomes {}
  for _ in 0..trucks {
    numbers = load(edit rng)
    readings = photograph(edit rng, numbers, error_rate, max_frames, has_size_codes)
    verdicts = judge(readings, load: if is_booked { numbers.join(" ") } else { none })
    if verdicts.has(:empty) { panic("no truck is booked empty") }

    accepted = accepted_in(verdicts)
    listed = listed_in(verdicts)
    outcomes.wrong_numbers += accepted.count(text => not numbers.has(text))
    if accepted.size < verdicts.size {
      outcomes.referred += 1
      if numbers.all(text => accepted.has(text) or listed.has(text)) { outcomes.well_listed += 1 }
    } else if accepted.size != numbers.size {
      outcomes.miscounted += 1
    } else if accepted.sorted() == numbers.sorted() {
      outcomes.cleared += 1
    }
  }

  outcomes
}

// No reader of noisy cameras is always right, so these hold the rates. README.md quotes the same
// runs, made ten times as long.
test "with 1 character in 100 misread, nine trucks in ten pass, and none wrongly" {
  outcomes = drive(1, 500, 0.01)
  expect outcomes.wrong_numbers == 0 and outcomes.miscounted == 0
  expect outcomes.cleared >= 450
}

test "with 5 in 100 misread, four in five pass, and the clerk's list usually has the answer" {
  outcomes = drive(1, 500, 0.05)
  expect outcomes.wrong_numbers + outcomes.miscounted <= 1
  expect outcomes.cleared >= 400
  expect outcomes.well_listed * 100 >= outcomes.referred * 80
}

test "with 12 in 100 misread, the doubt goes to clerks and not into wrong numbers" {
  outcomes = drive(1, 500, 0.12)
  expect outcomes.wrong_numbers + outcomes.miscounted <= 3
  expect outcomes.cleared >= 275
}

test "a truck that lingers for up to 30 frames from each camera still usually passes" {
  outcomes = drive(1, 50, 0.05, max_frames: 30)
  expect outcomes.wrong_numbers == 0 and outcomes.miscounted == 0
  expect outcomes.cleared >= 35
}

test "size codes send hardly any more trucks to a clerk, and let no more wrong numbers in" {
  (error_rate, max_extra) = each((0.0, 0), (0.01, 2), (0.05, 10))
  without = drive(2, 400, error_rate)
  with_codes = drive(2, 400, error_rate, has_size_codes: true)
  expect with_codes.referred <= without.referred + max_extra
  expect with_codes.wrong_numbers <= without.wrong_numbers
  expect with_codes.miscounted <= without.miscounted
}

// Without bookings, 179 and 112 of these trucks pass rightly, and two wrong numbers are accepted.
test "with right bookings, fewer trucks need a clerk, and none passes with the wrong load" {
  (error_rate, min_cleared) = each((0.01, 182), (0.12, 120))
  outcomes = drive(1, 200, error_rate, has_size_codes: true, is_booked: true)
  expect outcomes.wrong_numbers == 0 and outcomes.miscounted == 0
  expect outcomes.cleared >= min_cleared
}

// The bookings are drawn from the truck's own numbers and those that a clerk would be shown, which
// are the likeliest to be accepted wrongly.
test "whatever is booked, the cameras choose and the load has to match" (seed: u32) {
  var rng = random.new(seed)
  numbers = load(edit rng)
  readings = photograph(edit rng, numbers, 0.05, rng.between(1, 2), rng.chance(0.5))
    .filter(_ => rng.chance(0.7))

  // No lead is this large, so each line has its candidates and their scores.
  lines = judge(readings, margin: 1_000_000)
  var booked = Set.of(numbers + if rng.chance(0.5) { named_in(lines) } else { [] }).keys()
  rng.shuffle(edit booked)
  booked.truncate(rng.between(1, 2))

  margin = rng.between(1, 1400)
  verdicts = judge(readings, margin, load: booked.join(" "))
  is_short = booked.size == 2 and lines is [:clerk(_, seen, _)] and seen != align.blank
  expect verdicts.size == if is_short { 2 } else { lines.size }
  if verdicts.all(found => found is not :clerk(_, _, _)) {
    expect named_in(verdicts).sorted() == booked.sorted()
  }

  for at, line in lines {
    expect named_in([verdicts[at]]).first() == named_in([line]).first()
    if verdicts[at] is :accept(accepted) {
      expect booked.has(accepted.text)
      expect line is :clerk(_, _, [best, second, ..]) and 2 * (best.score - second.score) >= margin
    }
  }
}

test "the order that readings arrive in makes no difference" {
  var rng = random.new(each(0..100))
  numbers = load(edit rng)
  var readings = photograph(edit rng, numbers, 0.12, 3, has_size_codes: each(false, true))
  before = judge(readings)
  rng.shuffle(edit readings)
  expect judge(readings) == before
}

test "any readings at all get a short answer" (truck: u8?, frames: List<(Bool, reading.Glyphs)>) {
  var readings = List<Reading>()
  if truck is some(seed) {
    var rng = random.new(seed)
    numbers = load(edit rng)
    readings = photograph(edit rng, numbers, 0.05, 1)
  }

  for (is_rear, glyphs) in frames {
    time = readings.size
    readings.push(Reading {
      lane: "1",
      time,
      camera: if is_rear { "rear" } else { "left" },
      glyphs,
    })
  }

  verdicts = judge(readings)
  expect 1 <= verdicts.size <= 4
  for found in verdicts {
    match found {
      :accept(valid) => expect valid.text == with_check_digit(valid.text[..10])
      :empty => panic("no truck is booked empty")
      :clerk(_, _, candidates) => expect candidates.size <= 3
    }
  }
}
