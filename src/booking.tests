// The answers for booked trucks.
import ./protocol
import ./reading { Reading }
import ./samples { judge, passage_of, read_by_all, readings_of }
import ./verdict { Margin, default_margin }

// The lines of the reply that follow PASSAGE. A truck with no `load` has no booking.
fn answer_to(readings: [Reading], load: Str?, margin: Margin = default_margin) -> List<Text> {
  passage = passage_of(readings, load)
  reply = protocol.passage_reply(passage, verdict.judge_passage(passage, margin))
  reply.lines()[1..].map(line => "{line}")
}

fn answer(list: Str, load: Str?, margin: Margin = default_margin) -> List<Text> {
  answer_to(readings_of(list), load, margin)
}

test "one sure clean reading is enough for a booked number" {
  list = "a:MSCU0728100{each("", "2", "22G1", "~4~5")}"
  expect answer(list, none) is [line] and line.starts_with("CLERK weak ")
  expect answer(list, "MSCU0728100") == ["ACCEPT MSCU0728100"]
  expect answer(list, each("TEMU6801609", "EMPTY")) == answer(list, none)
}

test "a booked number's one reading still has to give it a lead of half the margin" {
  expect answer_to(readings_of("a:MSCU0728100", 70), "MSCU0728100") == ["ACCEPT MSCU0728100"]
  expect answer_to(readings_of("a:MSCU0728100", 69), "MSCU0728100") is [line]
    and line.starts_with("CLERK close ")
}

test "one reading isn't enough for a booked number if any of its characters is doubtful" {
  at = each(0..11)
  margin = each(default_margin, 1)
  var readings = readings_of("a:MSCU0728100")
  readings[0].glyphs[at].confidence = 50
  expect answer_to(readings, "MSCU0728100", margin) is [line] and line.starts_with("CLERK weak ")
  readings[0].glyphs[at].confidence = 51
  expect answer_to(readings, "MSCU0728100", 1) == ["ACCEPT MSCU0728100"]
}

// A 9 is no code. In the last, the sure reading is of the other container.
test "one reading's points aren't enough for a booked number that wasn't read cleanly" {
  list =
    each("a:MSCUO728100", "a:MSCU07281009", "a:MSCU072 b:U0728100", "a:MSCUO728100 a:TEMU6801609")
  lines = answer_to(readings_of(list, 70), "MSCU0728100 TEMU6801609", 1)
  expect lines.any(line => line.starts_with("CLERK weak MSCU0728100 "))
}

test "a booked number has to lead by half the margin, rounded up" {
  list = "a:MSKU9070323 b:MSKU9070323 c:WSKU9070323"
  expect answer(list, "MSKU9070323", each(default_margin, 900)) == ["ACCEPT MSKU9070323"]

  (load, margin) =
    each(("MSKU9070323", 901), ("MSKU9070323", Int.max_value()), ("WSKU9070323", default_margin))
  expect answer(list, load, margin)
    == ["CLERK close MSKU9070323 MSKU9070323:29250 WSKU9070323:28800 CSKU9070323:27000"]
}

test "a booking doesn't break a tie" {
  load = each("MSKU9070323", "WSKU9070323")
  lines = answer("a:MSKU9070323 c:WSKU9070323", load, each(default_margin, 1))
  expect lines is [line] and line.starts_with("CLERK close ")
}

test "one sure reading is enough for a second booked container too" {
  expect answer(read_by_all("TEMU6801609") + "a:OOLU4886281", "TEMU6801609 OOLU4886281")
    == ["ACCEPT TEMU6801609", "ACCEPT OOLU4886281"]
}

test "a number that isn't booked goes to a clerk, with the usual candidates" {
  list = read_by_all("TEMU6801609")
  lines = answer(list, each("CSQU3054383", "EMPTY"))
  expect lines is [line] and line.starts_with("CLERK not_booked TEMU6801609 TEMU6801609:29700 ")
  expect lines == [answer(list, none, 1_000_000)[0].replace("close", "not_booked")]
}

test "a booked container is still accepted beside one that isn't booked" {
  list = read_by_all("TEMU6801609") + read_by_all("OOLU4886281")
  lines = answer(list, each("TEMU6801609", "TEMU6801609 CSQU3054383"))
  expect lines is [first, "ACCEPT TEMU6801609"]
    and first.starts_with("CLERK not_booked OOLU4886281 OOLU4886281:29700 ")
  expect answer(list, "TEMU6801609 OOLU4886281") == ["ACCEPT OOLU4886281", "ACCEPT TEMU6801609"]
}

test "a booking neither fills a gap nor corrects a check digit" {
  (text, reason) = each(("TEMU68?1609", "incomplete"), ("TEMU6801608", "check_digit"))
  lines = answer(read_by_all(text), "TEMU6801609")
  expect lines == answer(read_by_all(text), none) and lines[0].starts_with("CLERK {reason} ")
}

test "a near number that was surely read holds up the truck, whatever is booked" {
  list = read_by_all("OOLU4886281") + "a:OOLU4880621"
  lines = answer(list, each("OOLU4886281", "OOLU4880621", "EMPTY"))
  expect lines == answer(list, none)
  expect lines is [line]
    and line.starts_with("CLERK inconsistent ")
    and line.contains(" OOLU4880621:")
}

// All three numbers are valid. The doubtful reading has more points than the sure one.
test "a sure number is listed beside one that isn't booked, even if it's only a digit away" {
  list = read_by_all("EISU6057030") + "d:EISU6057030 a:EISU6054030 b:~EISA6057030"
  expect answer(list, none) == ["ACCEPT EISU6057030"]
  expect answer(list, "EISU6054030") is [line]
    and line.starts_with("CLERK not_booked EISU6057030 EISU6057030:")
    and line.contains(" EISU6054030:")
}

test "a booked container that isn't found is reported" {
  load = each("TEMU6801609 OOLU4886281", "OOLU4886281 TEMU6801609")
  expect answer(read_by_all("TEMU6801609"), load)
    == ["ACCEPT TEMU6801609", "CLERK not_seen ??????????? OOLU4886281:0"]
}

test "the not_seen line lists each booked number that isn't the first line's best" {
  (text, reason, listed) = each(
    ("CSQU3054383", "not_booked", "OOLU4886281:0 TEMU6801609:0"),
    ("TEMU68?1609", "incomplete", "OOLU4886281:0"),
    ("TEMU68016", "incomplete", "OOLU4886281:0 TEMU6801609:0"),
  )
  expect answer(read_by_all(text), "TEMU6801609 OOLU4886281") is [first, second]
    and first.starts_with("CLERK {reason} ")
    and second == "CLERK not_seen ??????????? {listed}"
}

test "a not_seen line doesn't keep a near number from holding up the container that was found" {
  list = read_by_all("OOLU4886281") + "a:OOLU4880621"
  expect answer(list, "OOLU4886281 OOLU4880621")
    == answer(list, none) + ["CLERK not_seen ??????????? OOLU4880621:0"]
}

test "there's no not_seen line if no container is found" {
  load = each("TEMU6801609", "TEMU6801609 OOLU4886281")
  expect answer("", load) == ["CLERK no_readings ???????????"]
  expect answer("a:AB", load) == ["CLERK unreadable ???????????"]
}

test "a passage that may be of two trucks, or lacks readings, is answered as if it had no booking" {
  load = each("EMPTY", "CSQU3054383", "CSQU3054383 TEMU6801609")
  (list, reason) = each(
    ("a:CSQU3054383 a:MSKU9070323 a:TOLU4734787 ".repeat(2), "crowded"),
    ("a:CSQU3054383 ".repeat(1001), "too_many_readings"),
  )
  lines = answer(list, load)
  expect lines == answer(list, none) and lines[0].starts_with("CLERK {reason} ")
}

test "a passage that lacks its departure is answered as if it had no booking" {
  load = each("EMPTY", "CSQU3054383", "CSQU3054383 TEMU6801609")
  readings = readings_of(each("", "a:CSQU3054383", read_by_all("CSQU3054383")))
  verdicts = judge(readings, load: load, has_departure: false)
  expect verdicts == judge(readings, has_departure: false)
  expect verdicts is [:clerk(:no_departure, _, _)]
}
