// Tries the rules in NOTES.md on drawn numbers and readings. Unlike the rates in traffic.tests,
// these have to hold for every passage that's drawn.
import random { Rng }
import ./samples { all_symbols, judge, pick, size_codes, with_check_digit }

// Any four letters, often ones that digits look like, and a serial that often repeats itself or
// looks like a size code.
fn awkward_number(edit rng: Rng) -> Text {
  letters = if rng.chance(0.5) { "OIZSGBU" } else { all_symbols[10..] }
  digits = ["24", "125", "0124568", "0123456789"][rng.below(4)]
  var start = Text()
  for at in 0..10 {
    start.push(pick(edit rng, if at < 4 { letters } else { digits }))
  }

  with_check_digit(start)
}

// Lists readings with nothing misread, as `readings_of` takes them. They begin no earlier than
// `first`, and may end anywhere. Several cameras may make the same cut.
fn cuts_of(edit rng: Rng, painted: Str, first: Int) -> Text {
  var list = ""
  for _ in 0..rng.between(1, 3) {
    start = rng.between(first, if rng.chance(0.6) { 4 } else { 10 })
    end = rng.between(if rng.chance(0.3) { start + 1 } else { 11 }, painted.size)
    for camera in 0..rng.between(1, 4) { list.add("{camera}:{painted[start..end]} ") }
  }

  list
}

fn accepted_from(list: Str) -> List<Text> {
  judge(samples.readings_of(list)).filter_map(found => {
    if found is :accept(valid) { valid.text } else { none }
  })
}

test "once a number is read whole, no cut and no size code gets another accepted" (seed: u32) {
  var rng = random.new(seed)
  for _ in 0..50 {
    number = awkward_number(edit rng)
    var painted = number + size_codes[rng.below(size_codes.size)]
    if rng.chance(0.3) {
      painted.truncate(11)
      for _ in 0..4 { painted.push(pick(edit rng, all_symbols)) }
    }

    list = "whole:{painted[..rng.between(11, 15)]} {cuts_of(edit rng, painted, 0)}"
    expect accepted_from(list).all(text => text == number)
  }
}

test "a whole number isn't replaced by one that's part its own and part another's" (seed: u32) {
  var rng = random.new(seed)
  for _ in 0..50 {
    number = awkward_number(edit rng)
    start = "{awkward_number(edit rng)[..4]}{number[4..10]}"
    at = rng.between(4, 9)
    other = with_check_digit("{start[..at]}{rng.below(10)}{start[at + 1..]}")
    code = size_codes[rng.below(size_codes.size)]

    var list = "whole:{number}{code} {cuts_of(edit rng, other + code, 1)}"
    for camera in 0..3 {
      list.add("{camera}:{other[4..]} {camera}:{number[..rng.between(4, 7)]} ")
    }

    expect accepted_from(list).all(text => text == number or text == other)
  }
}

test "no cut and no size code gets a number accepted when no camera saw how it begins" (seed: u32) {
  var rng = random.new(seed)
  for _ in 0..50 {
    painted = awkward_number(edit rng) + size_codes[rng.below(size_codes.size)]
    var list = cuts_of(edit rng, painted, 1)

    // Digits alone are the likeliest to be put in the wrong columns.
    tail = painted[rng.between(4, 9)..rng.between(12, 13)]
    for camera in 0..3 { list.add("{camera}:{tail} ") }
    expect accepted_from(list) == []
  }
}
