// Tries the rules in NOTES.md on drawn numbers and readings. Unlike the rates in traffic.tests,
// these have to hold for every passage that's drawn.
import random
import ./draws {
  amid_marks, any_code, awkward_number, clean_readings, cuts_of, digits_apart, distractions,
  looks_alike, near_numbers, shifted_numbers, similar_numbers, sure_confidence, sure_reading,
  valid_by_chance, with_gap, with_phantom, with_slip, with_stray,
}
import ./reading { Confidence, Glyph }
import ./samples {
  accepted_from, accepted_in, all_symbols, judge, listed_in, named_in, pick, readings_of,
  size_codes, with_check_digit,
}

// Whether both numbers were accepted, or else a clerk was asked and no third one was accepted.
fn accounts_for(list: Str, confidence: Confidence, a: Str, b: Str) -> Bool {
  verdicts = judge(readings_of(list, confidence))
  accepted = accepted_in(verdicts)
  accepted.all(text => text == a or text == b)
    and (accepted.size < verdicts.size or (accepted.has(a) and accepted.has(b)))
}

// Whether the text is also just what a camera could make of the number's last digits and a code's
// first, as 3333002 is of OOLU3333300. By rule 8, that's no sign of a second container.
fn may_be_end_of(number: Str, text: Str) -> Bool {
  [5, 6].any(end => number.ends_with(text[..end]) and text[end] is '1'..='4')
}

// The numbers that are accepted if the truck is booked with each container's best candidate.
fn accepted_if_booked(list: Str, confidence: Confidence) -> List<Text> {
  readings = readings_of(list, confidence)
  best = Set.of(judge(readings).filter_map(found => named_in([found]).first())).keys()
  if best.is_empty() { return [] }
  accepted_in(judge(readings, load: best.first_items(2).join(" ")))
}

// --- Good readings pass ---

// At a confidence of 70, two readings put a character just the margin ahead of its lookalikes.
test "a number that two cameras read cleanly passes, whatever the cuts and the code" (seed: u32) {
  var rng = random.new(seed)
  for _ in 0..20 {
    number = awkward_number(edit rng)
    painted = number + any_code(edit rng)
    list = clean_readings(edit rng, painted, 2) + cuts_of(edit rng, painted, 0)
    verdicts = judge(readings_of(list, rng.between(70, 100)))
    expect verdicts.size == 1 and accepted_in(verdicts) == [number]
  }
}

test "two containers pass if two cameras read both cleanly, whatever the codes" (seed: u32) {
  var rng = random.new(seed)
  for _ in 0..5 {
    numbers = [awkward_number(edit rng), awkward_number(edit rng)]
    var list = ""
    for number in numbers {
      list.add(clean_readings(edit rng, number + any_code(edit rng), 2))
    }

    verdicts = judge(readings_of(list))
    expect verdicts.size == 2 and accepted_in(verdicts).sorted() == numbers.sorted()
  }
}

test "a booked number passes on one clean reading, whatever the code" (seed: u32) {
  var rng = random.new(seed)
  for _ in 0..5 {
    number = awkward_number(edit rng)
    list = "a:{number}{any_code(edit rng).first_bytes(rng.below(5))}"
    expect accepted_if_booked(list, rng.between(70, 100)) == [number]
  }
}

// --- A close call goes to a clerk ---

test "the server never chooses between two numbers that were read equally well" (seed: u32) {
  var rng = random.new(seed)
  for _ in 0..10 {
    (number, other) = if rng.chance(0.6) {
      shifted_numbers(edit rng)
    } else {
      similar_numbers(edit rng, 4)
    }

    code = any_code(edit rng).first_bytes(rng.between(1, 4))
    var list = ""
    for camera in 0..rng.between(1, 3) {
      list.add("{camera}:{number}{code} other{camera}:{other}{code} ")
    }

    expect accounts_for(list.repeat(rng.between(1, 2)), rng.between(20, 100), number, other)
  }
}

test "a doubtful stray character gets no other number accepted" (seed: u32) {
  var rng = random.new(seed)
  for _ in 0..20 {
    (number, text) = with_stray(edit rng)
    painted = text + any_code(edit rng)
    var list = ""
    for camera in 0..rng.between(2, 4) {
      list.add("{camera}:{painted[..rng.between(text.size, painted.size)]} ")
    }

    verdicts = judge(readings_of(list, sure_confidence(edit rng)))
    expect accepted_in(verdicts).all(accepted => accepted == number)
  }
}

// --- No character is made up ---

test "no cut and no size code gets a number accepted when no camera saw how it begins" (seed: u32) {
  var rng = random.new(seed)
  for _ in 0..50 {
    painted = awkward_number(edit rng) + size_codes[rng.below(size_codes.size)]
    var list = cuts_of(edit rng, painted, 1)

    // Digits alone are the likeliest to be put in the wrong columns.
    tail = painted[rng.between(4, 9)..rng.between(12, 13)]
    for camera in 0..3 { list.add("{camera}:{tail} ") }
    expect accepted_from(list) == []
  }
}

test "nothing is accepted if there's a character that no camera could read" (seed: u32) {
  var rng = random.new(seed)
  for _ in 0..10 {
    painted = with_gap(edit rng)
    var list = clean_readings(edit rng, painted, rng.between(1, 3))
    for camera in 0..rng.between(0, 3) {
      list.add("{camera}:{painted[rng.below(4)..rng.between(11, painted.size)]} ")
    }

    expect accepted_from(list) == []
  }
}

// Each scrap of the serial is tried in turn. They often fit in several places.
test "no scrap of a number makes up for a character that no camera saw" (seed: u32) {
  var rng = random.new(seed)
  for _ in 0..8 {
    painted = with_gap(edit rng)
    gap = painted.find('?') else panic("there's a gap")
    longest = painted[..if gap >= 8 and rng.chance(0.5) { gap } else { painted.size }]
    for start in 4..10 {
      for end in start + 2..=min(start + 5, painted.size) {
        list = "a:{longest} b:{longest} a:{painted[start..end]} b:{painted[start..end]}"
        expect accepted_from(list) == []
      }
    }
  }
}

// The readings are all made from the number, to tempt the server, but a truck with other numbers
// could give them too. Counting from the letters, none has one of its digits, or a lookalike.
test "a number isn't accepted if no reading has one of its digits in its place" (seed: u32) {
  var rng = random.new(seed)
  for _ in 0..10 {
    number = awkward_number(edit rng)
    column = rng.between(4, 10)
    var list = ""
    for _ in 0..rng.between(2, 6) {
      text = with_slip(edit rng, number)
      if text.replace("~", "").get(column) is some(seen) and looks_alike(seen, number[column]) {
        continue
      }

      start = if rng.chance(0.3) { rng.between(1, 3) } else { 0 }
      for camera in 0..rng.between(1, 3) { list.add("{camera}:{text[start..]} ") }
    }

    load: Text? = if rng.chance(0.3) { number } else { none }
    verdicts = judge(readings_of(list, rng.between(70, 100)), load: load)
    expect not accepted_in(verdicts).has(number)
  }
}

// --- A second container isn't lost ---

test "a second container of the same series is never lost, if it's surely read once" (seed: u32) {
  var rng = random.new(seed)
  for _ in 0..10 {
    (number, other) = similar_numbers(edit rng, 8)
    code = any_code(edit rng)
    var list = clean_readings(edit rng, number + code, rng.between(1, 4))
    list.add(cuts_of(edit rng, number + code, 0))
    glimpse = "{other[rng.between(0, 4)..]}{code.first_bytes(rng.between(0, 4))}"
    if may_be_end_of(number, glimpse) { continue }
    list.add("0:{glimpse}")
    expect accounts_for(list, sure_confidence(edit rng), number, other)
  }
}

test "a second container is never lost, if two cameras surely read its serial" (seed: u32) {
  var rng = random.new(seed)
  for _ in 0..5 {
    (number, other) = similar_numbers(edit rng, 4)
    code = any_code(edit rng)
    var list = clean_readings(edit rng, number + code, 4) + cuts_of(edit rng, number + code, 0)
    list.add(clean_readings(edit rng, other + code, 2))
    expect accounts_for(list, sure_confidence(edit rng), number, other)
  }
}

test "a second container that's two digits away isn't lost, if one frame surely has it" (
  seed: u32,
) {
  var rng = random.new(seed)
  for _ in 0..10 {
    (number, other) = near_numbers(edit rng)
    painted = number + any_code(edit rng)
    var list = clean_readings(edit rng, painted, rng.between(1, 4)) + cuts_of(edit rng, painted, 0)
    if rng.chance(0.3) { list.add(clean_readings(edit rng, "CSQU3054383", 3)) }

    readings = readings_of(list, rng.between(40, 100)) + sure_reading(edit rng, other)
    verdicts = judge(readings, if rng.chance(0.5) { 1 } else { rng.between(1, 2000) })
    expect accepted_in(verdicts).has(other) or listed_in(verdicts).has(other)
  }
}

test "a number that's surely read is as safe among marks as it is by itself" (seed: u32) {
  var rng = random.new(seed)
  for _ in 0..5 {
    (number, other) = match rng.below(3) {
      0 => near_numbers(edit rng)
      1 => similar_numbers(edit rng, 4)
      else => {
        (painted, _, dropped) = valid_by_chance(edit rng)
        (copy dropped[..11], painted)
      }
    }

    // A code's letter may have taken a dropped digit's place.
    if not number[4..].bytes.all(symbol => symbol.is_digit()) { continue }

    var clean = clean_readings(edit rng, number + any_code(edit rng), rng.between(1, 4))
    var marked = copy clean
    for camera in 0..rng.between(1, 2) {
      clean.add("{camera}:{other} ")
      marked.add("{camera}:{amid_marks(edit rng, other)} ")
    }

    confidence = sure_confidence(edit rng)
    load: Text? = if rng.chance(0.3) { number } else { none }
    if named_in(judge(readings_of(clean, confidence), load: load)).has(other) {
      verdicts = judge(readings_of(marked, confidence), load: load)
      expect named_in(verdicts).has(other)
    }
  }
}

// Only its points protect such a number. With a mark before it, its end may pass for a code.
test "a number with a doubtful character is as safe among marks as it is by itself" (seed: u32) {
  var rng = random.new(seed)
  for _ in 0..5 {
    (number, other) = near_numbers(edit rng)
    at = rng.below(11)
    doubtful = "{other[..at]}~{other[at..]}"
    marked = amid_marks(edit rng, other).replace(other, doubtful)
    first = clean_readings(edit rng, number + any_code(edit rng), 2)
    if accepted_from("{first} c:{doubtful}") != [number] {
      verdicts = judge(readings_of("{first} c:{marked}"))
      expect verdicts.size > 1 or accepted_in(verdicts) != [number]
    }
  }
}

// --- A number that was read isn't replaced ---

test "once all of a number is read, no cut and nothing after it gets another accepted" (seed: u32) {
  var rng = random.new(seed), passed = 0
  for _ in 0..50 {
    number = awkward_number(edit rng)
    var painted = number + size_codes[rng.below(size_codes.size)]
    if rng.chance(0.3) {
      painted.truncate(11)
      for _ in 0..4 { painted.push(pick(edit rng, all_symbols)) }
    }

    list = "full:{painted[..rng.between(11, 15)]} {cuts_of(edit rng, painted, 0)}"
    accepted = accepted_from(list)
    expect accepted.all(text => text == number)
    passed += accepted.size
  }

  // One reading of all of it and some cuts are enough about half of the time.
  expect passed >= 5
}

test "no confidences get another number accepted, if nothing is misread" (seed: u32) {
  var rng = random.new(seed)
  for _ in 0..10 {
    number = awkward_number(edit rng)
    painted = number + any_code(edit rng)
    var readings = readings_of(clean_readings(edit rng, painted, 1) + cuts_of(edit rng, painted, 0))
    for edit sample in readings {
      sample.glyphs = sample.glyphs.map(glyph => Glyph { ..glyph, confidence: rng.between(0, 100) })
    }

    expect accepted_in(judge(readings)).all(text => text == number)
  }
}

test "a cleanly read number isn't replaced by one that's part its own and part another's" (
  seed: u32,
) {
  var rng = random.new(seed), passed = 0
  for _ in 0..50 {
    number = awkward_number(edit rng)
    start = "{awkward_number(edit rng)[..4]}{number[4..10]}"
    at = rng.between(4, 9)
    other = with_check_digit("{start[..at]}{rng.below(10)}{start[at + 1..]}")
    code = size_codes[rng.below(size_codes.size)]

    var list = "full:{number}{code} {cuts_of(edit rng, other + code, 1)}"
    for camera in 0..3 {
      list.add("{camera}:{other[4..]} {camera}:{number[..rng.between(4, 7)]} ")
    }

    // A character that couldn't be read, or a mark before the number, is no misreading.
    gap = rng.below(11)
    list.add(["", "gap:{number[..gap]}?{number[gap + 1..]}", "mark:?{number}"][rng.below(3)])

    accepted = accepted_from(list)
    expect accepted.all(text => text == number or text == other)
    passed += accepted.size
  }

  expect passed >= 1
}

// --- A size code is no evidence ---

test "a code never makes up for digits that were dropped, if a camera read them all" (seed: u32) {
  var rng = random.new(seed)
  for _ in 0..10 {
    (number, code, dropped) = valid_by_chance(edit rng)
    var list = clean_readings(edit rng, number + code, rng.between(1, 2))
    for camera in 0..rng.between(1, 4) {
      start = if rng.chance(0.5) { rng.between(1, 4) } else { 0 }
      end = if rng.chance(0.5) { rng.between(12, dropped.size) } else { 11 }
      list.add("other{camera}:{dropped[start..end]} ".repeat(rng.between(1, 2)))
    }

    verdicts = judge(readings_of(list, rng.between(40, 100)))
    expect accepted_in(verdicts).all(text => text == number)
  }
}

test "a code never makes up for digits that every camera dropped, if one read all the rest" (
  seed: u32,
) {
  var rng = random.new(seed)
  for _ in 0..20 {
    var dropped = valid_by_chance(edit rng).2
    if rng.chance(0.5) {
      number = awkward_number(edit rng)
      at = rng.between(4, 10)
      dropped = number[..at] + number[at + 1..] + size_codes[rng.below(size_codes.size)]
    }

    expect accepted_from("full:{dropped} {cuts_of(edit rng, dropped, 0)}") == []
  }
}

// The digits are those that look like letters, so that they can fill the place of the missing ones.
test "a full code never makes up for a dropped digit in readings that lost their start" (
  seed: u32,
) {
  var rng = random.new(seed)
  for _ in 0..40 {
    var text = Text()
    for _ in 0..rng.between(1, 3) { text.push(pick(edit rng, all_symbols[10..])) }
    for _ in 0..6 { text.push(pick(edit rng, "012568")) }
    text.add(size_codes[rng.below(size_codes.size)])
    verdicts = judge(readings_of("a:{text} b:{text}", rng.between(70, 100)))
    expect accepted_in(verdicts) == []
  }
}

test "a few frames that dropped a digit add no container, whatever else they got wrong" (
  seed: u32,
) {
  var rng = random.new(seed)
  for _ in 0..3 {
    (number, code, phantom) = with_phantom(edit rng)
    bad_frames = rng.between(2, 4)
    cameras = rng.between(1, 3)
    var list = ""
    for frame in 0..if cameras == 1 { 4 } else { 3 * bad_frames + 1 } {
      list.add("{frame % 4}:{number}{code} ")
    }

    for frame in 0..bad_frames {
      var text = copy "{phantom}{code[1..]}".bytes
      at = if rng.chance(0.7) { 11 } else { rng.below(text.size) }
      if rng.chance(0.7) { _ = text.remove(at) } else { text[at] = pick(edit rng, all_symbols) }
      list.add("{frame % cameras}:{text.utf8_lossy()} ")
    }

    load: Text? = if rng.chance(0.3) { "{number} {phantom}" } else { none }
    expect not accepted_in(judge(readings_of(list), load: load)).has(phantom)
  }
}

// --- A booking doesn't choose for the cameras ---

// Without a booking, a lone reading is refused before any of this matters.
test "a booking gets no number made of a gap, a stray character or a code accepted" (seed: u32) {
  var rng = random.new(seed)
  for _ in 0..3 {
    confidence = rng.between(70, 100)
    expect accepted_if_booked("a:{with_gap(edit rng)}", confidence) == []
    expect accepted_if_booked("a:{valid_by_chance(edit rng).2}", confidence) == []

    (number, text) = with_stray(edit rng)
    accepted = accepted_if_booked("a:{text}{any_code(edit rng)}", confidence)
    expect accepted.all(other => other == number)
  }
}

test "a booking gets no number accepted over one that was read cleanly and rightly" (seed: u32) {
  var rng = random.new(seed)
  for _ in 0..3 {
    (number, code, dropped) = valid_by_chance(edit rng)
    others = if rng.chance(0.5) {
      cuts_of(edit rng, number + code, 0)
    } else {
      "other:{dropped[..rng.between(11, dropped.size)]}"
    }

    list = "full:{number}{code[..rng.below(5)]} {others}"
    expect accepted_if_booked(list, rng.between(40, 100)).all(text => text == number)
  }
}

// --- The clerk is told what was read ---

test "a clerk is told each number that was read cleanly, if nothing is misread" (seed: u32) {
  var rng = random.new(seed)
  for _ in 0..10 {
    (number, other) = if rng.chance(0.5) {
      shifted_numbers(edit rng)
    } else {
      similar_numbers(edit rng, 4)
    }

    var list = ""
    for painted in [number + any_code(edit rng), other + any_code(edit rng)] {
      list.add("full:{painted} ")
      if rng.chance(0.5) { list.add(cuts_of(edit rng, painted, 1)) }
    }

    verdicts = judge(readings_of(list, sure_confidence(edit rng)))
    named = named_in(verdicts)
    expect accepted_in(verdicts).size == verdicts.size or (named.has(number) and named.has(other))
  }
}

test "a clerk is told a sure number that's two digits away, whatever else was read" (seed: u32) {
  var rng = random.new(seed)
  for _ in 0..10 {
    (number, other) = near_numbers(edit rng)
    list = clean_readings(edit rng, number + any_code(edit rng), rng.between(1, 4))
      + distractions(edit rng, number)
    readings = readings_of(list, rng.between(40, 100)) + sure_reading(edit rng, other)
    verdicts = judge(readings, has_departure: rng.chance(0.7))
    accepted = accepted_in(verdicts)
    if accepted.all(text => digits_apart(text, other) >= 2) {
      expect listed_in(verdicts).has(other)
    }
  }
}

test "each container that a clerk is told of shows something that was read" (seed: u32) {
  var rng = random.new(seed)
  for _ in 0..20 {
    (number, other) = similar_numbers(edit rng, 4)
    var list = ""
    for camera in 0..rng.between(2, 5) {
      painted = [number, other, "{number[..10]}{rng.below(10)}"][rng.below(3)]
      start = rng.below(9)
      list.add("{camera}:{painted[start..rng.between(start + 2, 11)]} ".repeat(rng.between(1, 2)))
    }

    for verdict in judge(readings_of(list, sure_confidence(edit rng))) {
      if verdict is :clerk(reason, seen, _) and reason != :unreadable {
        expect seen.any(symbol => symbol != '?')
      }
    }
  }
}
