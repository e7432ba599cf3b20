// Tries the rules in NOTES.md on drawn numbers and readings. Unlike the rates in traffic.tests,
// these have to hold for every passage that's drawn.
import random { Rng }
import ./reading { Confidence, Glyph, Reading }
import ./samples {
  accepted_from, accepted_in, all_symbols, judge, pick, size_codes, with_check_digit,
}

const lookalike_digits = "06 08 09 17 27 35 38 56 68 89"

// Any four letters, often ones that digits look like, and a serial that often repeats itself or
// looks like a size code.
fn awkward_number(edit rng: Rng) -> Text {
  letters = if rng.chance(0.5) { "OIZSGBU" } else { all_symbols[10..] }
  digits = ["24", "125", "0124568", "0123456789"][rng.below(4)]
  var start = Text()
  for at in 0..10 {
    start.push(pick(edit rng, if at < 4 { letters } else { digits }))
  }

  with_check_digit(start)
}

// Lists readings with nothing misread, as `readings_of` takes them. They begin no earlier than
// `first`, and may end anywhere. Several cameras may make the same cut.
fn cuts_of(edit rng: Rng, painted: Str, first: Int) -> Text {
  var list = ""
  for _ in 0..rng.between(1, 3) {
    start = rng.between(first, if rng.chance(0.6) { 4 } else { 10 })
    end = rng.between(if rng.chance(0.3) { start + 1 } else { 11 }, painted.size)
    for camera in 0..rng.between(1, 4) { list.add("{camera}:{painted[start..end]} ") }
  }

  list
}

test "once a number is read whole, no cut and no size code gets another accepted" (seed: u32) {
  var rng = random.new(seed), passed = 0
  for _ in 0..50 {
    number = awkward_number(edit rng)
    var painted = number + size_codes[rng.below(size_codes.size)]
    if rng.chance(0.3) {
      painted.truncate(11)
      for _ in 0..4 { painted.push(pick(edit rng, all_symbols)) }
    }

    list = "whole:{painted[..rng.between(11, 15)]} {cuts_of(edit rng, painted, 0)}"
    accepted = accepted_from(list)
    expect accepted.all(text => text == number)
    passed += accepted.size
  }

  // One whole reading and some cuts are enough about half of the time.
  expect passed >= 5
}

// At a confidence of 70, two readings put a character just the margin ahead of its lookalikes.
test "a number that two cameras read whole passes, whatever the cuts and the code" (seed: u32) {
  var rng = random.new(seed)
  for _ in 0..20 {
    number = awkward_number(edit rng)
    painted = number + any_code(edit rng)
    list = whole_readings(edit rng, painted, 2) + cuts_of(edit rng, painted, 0)
    verdicts = judge(samples.readings_of(list, rng.between(70, 100)))
    expect verdicts.size == 1 and accepted_in(verdicts) == [number]
  }
}

test "two containers pass if two cameras read both whole, whatever the codes" (seed: u32) {
  var rng = random.new(seed)
  for _ in 0..5 {
    numbers = [awkward_number(edit rng), awkward_number(edit rng)]
    var list = ""
    for number in numbers {
      list.add(whole_readings(edit rng, number + any_code(edit rng), 2))
    }

    verdicts = judge(samples.readings_of(list))
    expect verdicts.size == 2 and accepted_in(verdicts).sorted() == numbers.sorted()
  }
}

test "no confidences get another number accepted, if nothing is misread" (seed: u32) {
  var rng = random.new(seed)
  for _ in 0..10 {
    number = awkward_number(edit rng)
    painted = number + any_code(edit rng)
    var readings =
      samples.readings_of(whole_readings(edit rng, painted, 1) + cuts_of(edit rng, painted, 0))
    for edit sample in readings {
      sample.glyphs = sample.glyphs.map(glyph => Glyph { ..glyph, confidence: rng.between(0, 100) })
    }

    expect accepted_in(judge(readings)).all(text => text == number)
  }
}

test "a whole number isn't replaced by one that's part its own and part another's" (seed: u32) {
  var rng = random.new(seed), passed = 0
  for _ in 0..50 {
    number = awkward_number(edit rng)
    start = "{awkward_number(edit rng)[..4]}{number[4..10]}"
    at = rng.between(4, 9)
    other = with_check_digit("{start[..at]}{rng.below(10)}{start[at + 1..]}")
    code = size_codes[rng.below(size_codes.size)]

    var list = "whole:{number}{code} {cuts_of(edit rng, other + code, 1)}"
    for camera in 0..3 {
      list.add("{camera}:{other[4..]} {camera}:{number[..rng.between(4, 7)]} ")
    }

    // A character that couldn't be read, or a mark before the number, is no misreading.
    gap = rng.below(11)
    list.add(["", "gap:{number[..gap]}?{number[gap + 1..]}", "mark:?{number}"][rng.below(3)])

    accepted = accepted_from(list)
    expect accepted.all(text => text == number or text == other)
    passed += accepted.size
  }

  expect passed >= 1
}

test "no cut and no size code gets a number accepted when no camera saw how it begins" (seed: u32) {
  var rng = random.new(seed)
  for _ in 0..50 {
    painted = awkward_number(edit rng) + size_codes[rng.below(size_codes.size)]
    var list = cuts_of(edit rng, painted, 1)

    // Digits alone are the likeliest to be put in the wrong columns.
    tail = painted[rng.between(4, 9)..rng.between(12, 13)]
    for camera in 0..3 { list.add("{camera}:{tail} ") }
    expect accepted_from(list) == []
  }
}

fn looks_alike(a: u8, b: u8) -> Bool {
  a == b or lookalike_digits.words().any(pair => pair.has(a) and pair.has(b))
}

// Two valid numbers that are the same before the column `first`, and differ in up to three digits.
// In half of the pairs, those are all lookalikes.
fn similar_numbers(edit rng: Rng, first: Int) -> (Text, Text) {
  is_lookalike = rng.chance(0.5)
  loop {
    number = awkward_number(edit rng)
    var start = copy number.bytes[..10]
    for _ in 0..rng.between(1, 2) { start[rng.between(first, 9)] = pick(edit rng, "0123456789") }
    other = with_check_digit(start.utf8_lossy())
    is_alike = List.filled_by(11, at => looks_alike(number[at], other[at])).all(alike => alike)
    if other != number and (is_alike or not is_lookalike) { return (number, other) }
  }
}

// Half of the containers have a size code.
fn any_code(edit rng: Rng) -> Text {
  if rng.chance(0.5) { size_codes[rng.below(size_codes.size)] } else { "" }
}

fn sure_confidence(edit rng: Rng) -> Confidence { rng.between(51, 100) }

// Each camera reads the whole number up to three times, with any part of what follows it.
fn whole_readings(edit rng: Rng, painted: Str, cameras: Int) -> Text {
  var list = ""
  for camera in 0..cameras {
    for _ in 0..rng.between(1, 3) {
      list.add("{camera}:{painted[..rng.between(11, painted.size)]} ")
    }
  }

  list
}

// Whether both numbers were accepted, or else a clerk was asked and no third one was accepted.
fn accounts_for(list: Str, confidence: Confidence, a: Str, b: Str) -> Bool {
  verdicts = judge(samples.readings_of(list, confidence))
  accepted = accepted_in(verdicts)
  accepted.all(text => text == a or text == b)
    and (accepted.size < verdicts.size or (accepted.has(a) and accepted.has(b)))
}

// Whether the text is also just what a camera could make of the number's last digits and a code's
// first, as 3333002 is of OOLU3333300. By rule 10, that's no sign of a second container.
fn may_be_end_of(number: Str, text: Str) -> Bool {
  [5, 6].any(end => number.ends_with(text[..end]) and text[end] is '1'..='4')
}

test "a second container of the same series is never lost, if it's surely read once" (seed: u32) {
  var rng = random.new(seed)
  for _ in 0..10 {
    (number, other) = similar_numbers(edit rng, 8)
    code = any_code(edit rng)
    var list = whole_readings(edit rng, number + code, rng.between(1, 4))
    list.add(cuts_of(edit rng, number + code, 0))
    glimpse = "{other[rng.between(0, 4)..]}{code.first_bytes(rng.between(0, 4))}"
    if may_be_end_of(number, glimpse) { continue }
    list.add("0:{glimpse}")
    expect accounts_for(list, sure_confidence(edit rng), number, other)
  }
}

test "a second container is never lost, if two cameras surely read its serial" (seed: u32) {
  var rng = random.new(seed)
  for _ in 0..5 {
    (number, other) = similar_numbers(edit rng, 4)
    code = any_code(edit rng)
    var list = whole_readings(edit rng, number + code, 4) + cuts_of(edit rng, number + code, 0)
    list.add(whole_readings(edit rng, other + code, 2))
    expect accounts_for(list, sure_confidence(edit rng), number, other)
  }
}

fn digits_apart(a: Str, b: Str) -> Int {
  List.filled_by(7, at => a[4 + at] != b[4 + at]).count(differs => differs)
}

// Two numbers whose serials are alike, but differ in two digits or more.
fn near_numbers(edit rng: Rng) -> (Text, Text) {
  loop {
    (number, other) = if rng.chance(0.2) {
      shifted_numbers(edit rng)
    } else {
      similar_numbers(edit rng, 4)
    }

    if digits_apart(number, other) >= 2 { return (number, other) }
  }
}

// One whole reading, with any sure confidences for the number and any at all for a code.
fn sure_reading(edit rng: Rng, number: Str) -> List<Reading> {
  var readings = samples.readings_of("once:{number}{any_code(edit rng).first_bytes(rng.below(5))}")
  for at in 0..readings[0].glyphs.size {
    readings[0].glyphs[at].confidence = rng.between(if at < 11 { 51 } else { 0 }, 100)
  }

  readings
}

test "nor is one that's two digits away, if one frame surely has all of it" (seed: u32) {
  var rng = random.new(seed)
  for _ in 0..10 {
    (number, other) = near_numbers(edit rng)
    painted = number + any_code(edit rng)
    var list = whole_readings(edit rng, painted, rng.between(1, 4)) + cuts_of(edit rng, painted, 0)
    if rng.chance(0.3) { list.add(whole_readings(edit rng, "CSQU3054383", 3)) }

    readings = samples.readings_of(list, rng.between(40, 100)) + sure_reading(edit rng, other)
    verdicts = judge(readings, if rng.chance(0.5) { 1 } else { rng.between(1, 2000) })
    expect accepted_in(verdicts).has(other) or samples.listed_in(verdicts).has(other)
  }
}

test "a clerk is told each number that was read whole, if nothing is misread" (seed: u32) {
  var rng = random.new(seed)
  for _ in 0..10 {
    (number, other) = if rng.chance(0.5) {
      shifted_numbers(edit rng)
    } else {
      similar_numbers(edit rng, 4)
    }

    var list = ""
    for painted in [number + any_code(edit rng), other + any_code(edit rng)] {
      list.add("whole:{painted} ")
      if rng.chance(0.5) { list.add(cuts_of(edit rng, painted, 1)) }
    }

    verdicts = judge(samples.readings_of(list, sure_confidence(edit rng)))
    named = samples.named_in(verdicts)
    expect accepted_in(verdicts).size == verdicts.size or (named.has(number) and named.has(other))
  }
}

// Readings that suggest other numbers of this one's series, but have none of them whole.
fn distractions(edit rng: Rng, number: Str) -> Text {
  var list = ""
  for camera in 0..rng.between(1, 3) {
    other = with_check_digit("{number[..8]}{rng.below(100).zero_pad(2)}")
    text = match rng.below(4) {
      0 => "{other[rng.between(1, 4)..]}"
      1 => "{other}9"
      2 => "{other[..4]}~X{other[4..]}"
      else => "{other[..10]}?"
    }

    list.add("other{camera}:{text} ")
  }

  list
}

test "a clerk is told a sure number that's two digits away, whatever else was read" (seed: u32) {
  var rng = random.new(seed)
  for _ in 0..10 {
    (number, other) = near_numbers(edit rng)
    list = whole_readings(edit rng, number + any_code(edit rng), rng.between(1, 4))
      + distractions(edit rng, number)
    readings = samples.readings_of(list, rng.between(40, 100)) + sure_reading(edit rng, other)
    verdicts = judge(readings, has_departure: rng.chance(0.7))
    accepted = accepted_in(verdicts)
    if accepted.all(text => digits_apart(text, other) >= 2) {
      expect samples.listed_in(verdicts).has(other)
    }
  }
}

test "each container that a clerk is told of shows something that was read" (seed: u32) {
  var rng = random.new(seed)
  for _ in 0..20 {
    (number, other) = similar_numbers(edit rng, 4)
    var list = ""
    for camera in 0..rng.between(2, 5) {
      painted = [number, other, "{number[..10]}{rng.below(10)}"][rng.below(3)]
      start = rng.below(9)
      list.add("{camera}:{painted[start..rng.between(start + 2, 11)]} ".repeat(rng.between(1, 2)))
    }

    for verdict in judge(samples.readings_of(list, sure_confidence(edit rng))) {
      if verdict is :clerk(reason, seen, _) and reason != :unreadable {
        expect seen.any(symbol => symbol != '?')
      }
    }
  }
}

// Two valid numbers that are the same, once a character is taken out of each.
fn shifted_numbers(edit rng: Rng) -> (Text, Text) {
  loop {
    number = awkward_number(edit rng)
    (first, last, symbols) = if rng.chance(0.8) {
      (4, 10, all_symbols[..10])
    } else {
      (0, 3, all_symbols[10..])
    }

    var other = copy number.bytes
    _ = other.remove(rng.between(first, last))
    other.insert(rng.between(first, last), pick(edit rng, symbols))
    text = other.utf8_lossy()
    if text != number and text == with_check_digit(text[..10]) { return (number, text) }
  }
}

test "the server never chooses between two numbers that were read equally well" (seed: u32) {
  var rng = random.new(seed)
  for _ in 0..10 {
    (number, other) = if rng.chance(0.6) {
      shifted_numbers(edit rng)
    } else {
      similar_numbers(edit rng, 4)
    }

    code = any_code(edit rng).first_bytes(rng.between(1, 4))
    var list = ""
    for camera in 0..rng.between(1, 3) {
      list.add("{camera}:{number}{code} other{camera}:{other}{code} ")
    }

    expect accounts_for(list.repeat(rng.between(1, 2)), rng.between(20, 100), number, other)
  }
}

// A number, its code, and a reading of both that dropped a digit or two and still begins with a
// valid number.
fn valid_by_chance(edit rng: Rng) -> (Text, Text, Text) {
  loop {
    number = awkward_number(edit rng)
    code = size_codes[rng.below(size_codes.size)]
    var left = copy number.bytes
    for _ in 0..rng.between(1, 2) { _ = left.remove(rng.between(4, left.size - 1)) }
    text = left.utf8_lossy() + code
    if text[..11] != number and text[..11] == with_check_digit(text[..10]) {
      return (number, code, text)
    }
  }
}

test "a code never makes up for digits that were dropped, if a camera read them all" (seed: u32) {
  var rng = random.new(seed)
  for _ in 0..10 {
    (number, code, dropped) = valid_by_chance(edit rng)
    var list = whole_readings(edit rng, number + code, rng.between(1, 2))
    for camera in 0..rng.between(1, 4) {
      start = if rng.chance(0.5) { rng.between(1, 4) } else { 0 }
      end = if rng.chance(0.5) { rng.between(12, dropped.size) } else { 11 }
      list.add("other{camera}:{dropped[start..end]} ".repeat(rng.between(1, 2)))
    }

    verdicts = judge(samples.readings_of(list, rng.between(40, 100)))
    expect accepted_in(verdicts).all(text => text == number)
  }
}

test "nor if every camera dropped them, as long as one reading has all the rest" (seed: u32) {
  var rng = random.new(seed)
  for _ in 0..20 {
    var dropped = valid_by_chance(edit rng).2
    if rng.chance(0.5) {
      number = awkward_number(edit rng)
      at = rng.between(4, 10)
      dropped = number[..at] + number[at + 1..] + size_codes[rng.below(size_codes.size)]
    }

    expect accepted_from("whole:{dropped} {cuts_of(edit rng, dropped, 0)}") == []
  }
}

// The digits are those that look like letters, so that they can fill the place of the missing ones.
test "nor if the readings have lost their start too, and have all of the code" (seed: u32) {
  var rng = random.new(seed)
  for _ in 0..40 {
    var text = Text()
    for _ in 0..rng.between(1, 3) { text.push(pick(edit rng, all_symbols[10..])) }
    for _ in 0..6 { text.push(pick(edit rng, "012568")) }
    text.add(size_codes[rng.below(size_codes.size)])
    verdicts = judge(samples.readings_of("a:{text} b:{text}", rng.between(70, 100)))
    expect accepted_in(verdicts) == []
  }
}

// A number, its code, and another valid number that lacks one of its digits and ends in the code's
// first.
fn with_phantom(edit rng: Rng) -> (Text, Text, Text) {
  loop {
    (number, code, dropped) = valid_by_chance(edit rng)
    if dropped.size == 14 and code[0].is_digit() { return (number, code, copy dropped[..11]) }
  }
}

test "a few frames that dropped a digit add no container, whatever else they got wrong" (
  seed: u32,
) {
  var rng = random.new(seed)
  for _ in 0..3 {
    (number, code, phantom) = with_phantom(edit rng)
    bad_frames = rng.between(2, 4)
    cameras = rng.between(1, 3)
    var list = ""
    for frame in 0..if cameras == 1 { 4 } else { 3 * bad_frames + 1 } {
      list.add("{frame % 4}:{number}{code} ")
    }

    for frame in 0..bad_frames {
      var text = copy "{phantom}{code[1..]}".bytes
      at = if rng.chance(0.7) { 11 } else { rng.below(text.size) }
      if rng.chance(0.7) { _ = text.remove(at) } else { text[at] = pick(edit rng, all_symbols) }
      list.add("{frame % cameras}:{text.utf8_lossy()} ")
    }

    load: Text? = if rng.chance(0.3) { "{number} {phantom}" } else { none }
    expect not accepted_in(judge(samples.readings_of(list), load: load)).has(phantom)
  }
}

// The number, with up to five characters of any kind around it. Its last digits begin no code.
fn amid_marks(edit rng: Rng, number: Str) -> Text {
  loop {
    var before = "", after = any_code(edit rng).first_bytes(rng.below(5)).bytes.list()
    for _ in 0..rng.between(1, 5) {
      mark = if rng.chance(0.4) { '?' } else { pick(edit rng, all_symbols) }
      match rng.below(3) {
        0 => before.push(mark)
        1 if not after.is_empty() => after[rng.below(after.size)] = mark
        else => after.push(mark)
      }
    }

    has_type = after.first_items(2).any(symbol => "ABGHKNPRSTUVW".has(symbol))
    if before.size + after.size <= 5 and not has_type {
      return before + number + after.utf8_lossy()
    }
  }
}

test "a number that's surely read is as safe among marks as it is by itself" (seed: u32) {
  var rng = random.new(seed)
  for _ in 0..5 {
    (number, other) = match rng.below(3) {
      0 => near_numbers(edit rng)
      1 => similar_numbers(edit rng, 4)
      else => {
        (painted, _, dropped) = valid_by_chance(edit rng)
        (copy dropped[..11], painted)
      }
    }

    // A code's letter may have taken a dropped digit's place.
    if not number[4..].bytes.all(symbol => symbol.is_digit()) { continue }

    var clean = whole_readings(edit rng, number + any_code(edit rng), rng.between(1, 4))
    var marked = copy clean
    for camera in 0..rng.between(1, 2) {
      clean.add("{camera}:{other} ")
      marked.add("{camera}:{amid_marks(edit rng, other)} ")
    }

    confidence = sure_confidence(edit rng)
    load: Text? = if rng.chance(0.3) { number } else { none }
    if samples.named_in(judge(samples.readings_of(clean, confidence), load: load)).has(other) {
      verdicts = judge(samples.readings_of(marked, confidence), load: load)
      expect samples.named_in(verdicts).has(other)
    }
  }
}

// Only its points protect such a number. With a mark before it, its end may pass for a code.
test "so is one with a doubtful character, whatever is cut off its reading" (seed: u32) {
  var rng = random.new(seed)
  for _ in 0..5 {
    (number, other) = near_numbers(edit rng)
    at = rng.below(11)
    doubtful = "{other[..at]}~{other[at..]}"
    marked = amid_marks(edit rng, other).replace(other, doubtful)
    first = whole_readings(edit rng, number + any_code(edit rng), 2)
    if accepted_from("{first} c:{doubtful}") != [number] {
      verdicts = judge(samples.readings_of("{first} c:{marked}"))
      expect verdicts.size > 1 or accepted_in(verdicts) != [number]
    }
  }
}

// A number, and a reading of it with a doubtful stray character, as `readings_of` takes it. Half of
// the readings begin with another valid number.
fn with_stray(edit rng: Rng) -> (Text, Text) {
  is_tempting = rng.chance(0.5)
  loop {
    number = awkward_number(edit rng)
    at = rng.between(if is_tempting { 4 } else { 0 }, 10)
    stray = pick(edit rng, if at < 4 { all_symbols[10..] } else { all_symbols[..10] })
    text = "{number[..at]}~{Char(stray)}{number[at..]}"
    seen = text.replace("~", "")
    if not is_tempting or seen.starts_with(with_check_digit(seen[..10])) { return (number, text) }
  }
}

test "a doubtful stray character gets no other number accepted" (seed: u32) {
  var rng = random.new(seed)
  for _ in 0..20 {
    (number, text) = with_stray(edit rng)
    painted = text + any_code(edit rng)
    var list = ""
    for camera in 0..rng.between(2, 4) {
      list.add("{camera}:{painted[..rng.between(text.size, painted.size)]} ")
    }

    verdicts = judge(samples.readings_of(list, sure_confidence(edit rng)))
    expect accepted_in(verdicts).all(accepted => accepted == number)
  }
}

// A number with a `?` for one character, and perhaps a code. In half of them, leaving out the `?`
// gives a valid number.
fn with_gap(edit rng: Rng) -> Text {
  is_tempting = rng.chance(0.5)
  loop {
    number = awkward_number(edit rng)
    at = rng.between(if is_tempting { 4 } else { 0 }, 10)
    painted = "{number[..at]}?{number[at + 1..]}{any_code(edit rng)}"
    closed = painted.replace("?", "")
    if not is_tempting or closed.starts_with(with_check_digit(closed[..10])) { return painted }
  }
}

test "nothing is accepted if there's a character that no camera could read" (seed: u32) {
  var rng = random.new(seed)
  for _ in 0..10 {
    painted = with_gap(edit rng)
    var list = whole_readings(edit rng, painted, rng.between(1, 3))
    for camera in 0..rng.between(0, 3) {
      list.add("{camera}:{painted[rng.below(4)..rng.between(11, painted.size)]} ")
    }

    expect accepted_from(list) == []
  }
}

// Each scrap of the serial is tried in turn. They often fit in several places.
test "no scrap of a number makes up for a character that no camera saw" (seed: u32) {
  var rng = random.new(seed)
  for _ in 0..8 {
    painted = with_gap(edit rng)
    gap = painted.find('?') else panic("there's a gap")
    longest = painted[..if gap >= 8 and rng.chance(0.5) { gap } else { painted.size }]
    for start in 4..10 {
      for end in start + 2..=min(start + 5, painted.size) {
        list = "a:{longest} b:{longest} a:{painted[start..end]} b:{painted[start..end]}"
        expect accepted_from(list) == []
      }
    }
  }
}

// A reading of the number that lacks one of its characters, since a digit is dropped or can't be
// read, or since a mark pushes the check digit out.
fn with_slip(edit rng: Rng, number: Str) -> Text {
  at = rng.between(4, 10)
  mark = ["?", "?", "X", "~X"][rng.below(4)]
  match rng.below(4) {
    0 => "{number[..at]}{number[at + 1..]}"
    1 => "{number[..at]}{mark}{number[at + 1..]}"
    2 => "{number[..at]}{mark}{number[at..10]}"
    else => "{number[..max(at, 8)]}"
  }
}

// The readings are all made from the number, to tempt the server, but a truck with other numbers
// could give them too. Counting from the letters, none has one of its digits, or a lookalike.
test "a number isn't accepted if no reading has one of its digits in its place" (seed: u32) {
  var rng = random.new(seed)
  for _ in 0..10 {
    number = awkward_number(edit rng)
    column = rng.between(4, 10)
    var list = ""
    for _ in 0..rng.between(2, 6) {
      text = with_slip(edit rng, number)
      if text.replace("~", "").get(column) is some(seen) and looks_alike(seen, number[column]) {
        continue
      }

      start = if rng.chance(0.3) { rng.between(1, 3) } else { 0 }
      for camera in 0..rng.between(1, 3) { list.add("{camera}:{text[start..]} ") }
    }

    load: Text? = if rng.chance(0.3) { number } else { none }
    verdicts = judge(samples.readings_of(list, rng.between(70, 100)), load: load)
    expect not accepted_in(verdicts).has(number)
  }
}

// The numbers that are accepted if the truck is booked with each container's best candidate.
fn accepted_if_booked(list: Str, confidence: Confidence) -> List<Text> {
  readings = samples.readings_of(list, confidence)
  best = Set.of(judge(readings).filter_map(found => samples.named_in([found]).first())).keys()
  if best.is_empty() { return [] }
  accepted_in(judge(readings, load: best.first_items(2).join(" ")))
}

// Without a booking, a lone reading is refused before any of this matters.
test "a booking gets no number made of a gap, a stray character or a code accepted" (seed: u32) {
  var rng = random.new(seed)
  for _ in 0..3 {
    confidence = rng.between(70, 100)
    expect accepted_if_booked("a:{with_gap(edit rng)}", confidence) == []
    expect accepted_if_booked("a:{valid_by_chance(edit rng).2}", confidence) == []

    (number, text) = with_stray(edit rng)
    accepted = accepted_if_booked("a:{text}{any_code(edit rng)}", confidence)
    expect accepted.all(other => other == number)
  }
}

test "a booking gets no number accepted over one that was read whole and rightly" (seed: u32) {
  var rng = random.new(seed)
  for _ in 0..3 {
    (number, code, dropped) = valid_by_chance(edit rng)
    others = if rng.chance(0.5) {
      cuts_of(edit rng, number + code, 0)
    } else {
      "other:{dropped[..rng.between(11, dropped.size)]}"
    }

    list = "whole:{number}{code[..rng.below(5)]} {others}"
    expect accepted_if_booked(list, rng.between(40, 100)).all(text => text == number)
  }
}

test "a booked number passes on one whole reading, whatever the code" (seed: u32) {
  var rng = random.new(seed)
  for _ in 0..5 {
    number = awkward_number(edit rng)
    list = "a:{number}{any_code(edit rng).first_bytes(rng.below(5))}"
    expect accepted_if_booked(list, rng.between(70, 100)) == [number]
  }
}
