import ./samples

expect parse_request("ARRIVE in-1 1799309656000") == :arrive("in-1", 1_799_309_656_000)
expect parse_request(" DEPART  7\t0 ") == :depart("7", 0)

expect parse_request("READ 7 5 rear MSK 90,90,90") == :add(samples.reading_at("7", 5, "MSK"))

test "a reading that can't be parsed is told apart from other bad lines" {
  line = each("READ", "READ 7 5 rear MSK", "READ 7 x rear M 90", "READ 7 5 re/ar M 90")
  expect parse_request(line) == :bad_reading
}

test "a booking has no numbers, one, or two in either order" {
  (load, expected) = each(
    ("EMPTY", ""),
    ("TEMU6801609", "TEMU6801609"),
    ("OOLU4886281 TEMU6801609", "OOLU4886281 TEMU6801609"),
    ("TEMU6801609 OOLU4886281", "OOLU4886281 TEMU6801609"),
  )
  expect parse_request("BOOK 7 5 {load}") is some(:book("7", 5, booked))
    and booked.numbers.map(valid => valid.text).join(" ") == expected
}

test "a booking that can't be parsed is told apart from other bad lines" {
  line = each(
    "BOOK",
    "BOOK 7",
    "BOOK 7 EMPTY",
    "BOOK 7 -5 EMPTY",
    "BOOK 7 9223372036854775808 EMPTY",
    "BOOK 7/8 5 EMPTY",
    "BOOK 7 5 empty",
    "BOOK 7 5 EMPTY EMPTY",
    "BOOK 7 5 TEMU6801609 EMPTY",
    "BOOK 7 5 temu6801609",
    "BOOK 7 5 TEMU68016é",
    "BOOK 7 5 TEMU680160922G1",
    "BOOK 7 5 CSQU3054383 TEMU6801608",
    "BOOK 7 5 CSQU3054383 OOLU4886281 TEMU6801609",
  )
  expect parse_request(line) == :bad_booking
}

test "a line that isn't a request is refused" {
  line = each(
    "",
    "arrive 1 5",
    "BOOKED 1 5 EMPTY",
    "ARRIVE 1",
    "ARRIVE 1 5 6",
    "ARRIVE 1 -5",
    "ARRIVE 1 9223372036854775808",
    "DEPART é 5",
    "DEPART a-name-of-thirty-three-characters 5",
  )
  expect parse_request(line) is none
}

test "no line makes the parser panic" (line: List<u8>) { _ = parse_request(line) }
