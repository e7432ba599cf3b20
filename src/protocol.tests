import ./samples

expect parse_request("ARRIVE in-1 1799309656000") == :arrive("in-1", 1_799_309_656_000)
expect parse_request(" DEPART  7\t0 ") == :depart("7", 0)

expect parse_request("READ 7 5 rear MSK 90,90,90") == :add(samples.reading_at("7", 5, "MSK"))

test "a reading that can't be parsed is told apart from other bad lines" {
  line = each("READ", "READ 7 5 rear MSK", "READ 7 x rear M 90", "READ 7 5 re/ar M 90")
  expect parse_request(line) == :bad_reading
}

test "a line that isn't a request is refused" {
  line = each(
    "",
    "arrive 1 5",
    "ARRIVE 1",
    "ARRIVE 1 5 6",
    "ARRIVE 1 -5",
    "ARRIVE 1 9223372036854775808",
    "DEPART é 5",
    "DEPART a-name-of-thirty-three-characters 5",
  )
  expect parse_request(line) is none
}

test "no line makes the parser panic" (line: List<u8>) { _ = parse_request(line) }
