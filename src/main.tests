// These tests run the real main on a simulated network and clock.
import random
import tasks
import server/scenarios { checkpoint, close, send_sigterm, wait, write_bytes }

fn with_server(scenario: fn()) {
  scenarios.run(main, settings: ["--listen", "127.0.0.1:8090"], scenario)
}

fn with_early_server(early: Int, scenario: fn()) {
  scenarios.run(main, settings: ["--listen", "127.0.0.1:8090", "--early", "{early}"], scenario)
}

// Sends text on the named connection, which stays open, and returns what arrives within a second.
fn send(connection: Str, text: Str) -> Text {
  write_bytes(connection, text, 1s).bytes().utf8_lossy()
}

// A READ line in which every character has a confidence of 90.
fn read_line(lane: Str, time: Int, camera: Str, text: Str) -> Text {
  "READ {lane} {time} {camera} {text} {List.filled(text.size, "90"[..]).join(",")}\n"
}

// Two cameras' readings in lane 1, which is enough for a number to be accepted.
fn read_twice(time: Int, text: Str) -> Text {
  read_line("1", time, "left", text) + read_line("1", time, "rear", text)
}

test "a departure is answered with its passage's numbers" with scenarios {
  with_server(() => {
    expect send("a", "ARRIVE 1 100\r\n") == "OK\n"
    expect send("a", "READ 1 200 rear MSK 90,90\n") == "ERR bad_reading\n"
    expect send("a", read_line("1", 200, "rear", "CSQU3054383")) == "OK\n"
    expect send("a", read_line("1", 210, "left", "C5QU3O543")) == "OK\n"
    expect send("a", read_line("1", 220, "left", "MSKU907")) == "OK\n"
    expect send("a", "DEPART 1 900\nDEPART 1 950\n") == """
      PASSAGE 1 100 900 3 2
      ACCEPT CSQU3054383
      CLERK incomplete MSKU907????
      ERR no_truck

      """
  })
}

test "README.md's two examples get the replies that it shows" with scenarios {
  with_server(() => {
    unbooked = """
      ARRIVE 3 1000
      READ 3 1200 left C5QU3O543 95,70,90,95,90,80,95,90,90
      READ 3 1250 top SQU3054883 90,95,90,90,95,90,90,40,90,95
      READ 3 1300 right CSQU30?4383 90,90,85,95,90,90,0,90,85,90,90
      READ 3 2100 left MSKU9070323 80,95,90,95,90,90,90,95,90,90,90
      READ 3 2400 rear WSKU9070323 70,90,90,95,95,90,90,90,90,95,90
      DEPART 3 3000

      """
    expect send("a", unbooked) == "OK\n".repeat(6) + """
      PASSAGE 3 1000 3000 5 2
      ACCEPT CSQU3054383
      CLERK close MSKU9070323 MSKU9070323:19450 WSKU9070323:19400 CSKU9070323:18300

      """

    booked = """
      ARRIVE 3 4000
      BOOK 3 4000 TEMU6801609 OOLU4886281
      READ 3 4200 left TEMU6801609 90,95,90,90,85,90,90,95,90,90,90
      DEPART 3 6000

      """
    expect send("a", booked) == "OK\n".repeat(3) + """
      PASSAGE 3 4000 6000 1 2
      ACCEPT TEMU6801609
      CLERK not_seen ??????????? OOLU4886281:0

      """
  })
}

test "an arrival answers for the truck before, if its departure was missed" with scenarios {
  with_server(() => {
    expect send("a", "ARRIVE 1 100\nARRIVE 1 900\nDEPART 1 950\n") == """
      OK
      PASSAGE 1 100 900 0 1
      CLERK no_departure ???????????
      PASSAGE 1 900 950 0 1
      CLERK no_readings ???????????

      """
  })
}

test "a near number after a mark is listed, however the passage is booked or ends" with scenarios {
  with_server(() => {
    candidates = "BMOU0035349 BMOU0035349:27900 BWOU0035349:26550 BMOU0075341:26100"
    (rest, expected) = each(
      ("DEPART 1 9\n", "PASSAGE 1 0 9 3 1\nCLERK inconsistent {candidates}\n"),
      (
        "BOOK 1 0 BMOU0035349 BMOU0075341\nDEPART 1 9\n",
        "OK\nPASSAGE 1 0 9 3 2\nCLERK inconsistent {candidates}\n"
          + "CLERK not_seen ??????????? BMOU0075341:0\n",
      ),
      ("ARRIVE 1 9\n", "PASSAGE 1 0 9 3 1\nCLERK no_departure {candidates}\n"),
    )
    readings = read_line("1", 1, "a", "BMOU0035349")
      + read_line("1", 2, "b", "BMOU0035349")
      + read_line("1", 3, "a", "?BMOU0075341")
    expect send("a", "ARRIVE 1 0\n{readings}") == "OK\n".repeat(4)
    expect send("a", rest) == expected
  })
}

test "only an arrival uses up a lane's name, and a departure doesn't free it" with scenarios {
  with_server(() => {
    for lane in 1..=63 { expect send("a", "ARRIVE {lane} 0\n") == "OK\n" }
    for line in [read_line("x", 1, "a", "TEMU6801609"), "BOOK y 0 EMPTY\n", "DEPART z 5\n"] {
      expect send("a", line) == "ERR no_truck\n"
    }

    expect send("a", "ARRIVE 64 0\n") == "OK\n"
    expect send("a", "DEPART 1 5\n") == "PASSAGE 1 0 5 0 1\nCLERK no_readings ???????????\n"
    expect send("a", "ARRIVE 65 9\n") == "ERR too_many_lanes\n"
  })
}

// Begins a passage in lane 1, and sends it as many readings as it can hold.
fn fill_passage(connection: Str) {
  readings = List.filled_by(1000, at => read_line("1", at + 1, "a", "TEMU6801609")).join("")
  expect send(connection, "ARRIVE 1 0\n{readings}") == "OK\n".repeat(1001)
}

test "a duplicate doesn't make a full passage overflow" with scenarios {
  with_server(() => {
    fill_passage("a")
    expect send("a", read_line("1", 1, "a", "TEMU6801609")) == "ERR duplicate\n"
    expect send("a", "DEPART 1 2000\n") == "PASSAGE 1 0 2000 1000 1\nACCEPT TEMU6801609\n"
  })
}

test "a missing departure is the reason, even if the passage overflowed too" with scenarios {
  with_server(() => {
    fill_passage("a")
    expect send("a", read_line("1", 1001, "a", "TEMU6801609")) == "ERR too_many_readings\n"
    expect send("a", "ARRIVE 1 2000\n")
      .starts_with("PASSAGE 1 0 2000 1000 1\nCLERK no_departure TEMU6801609 TEMU6801609:22000 ")
  })
}

test "a duplicate may have another confidence for a ?, but not another camera" with scenarios {
  with_server(() => {
    expect send("a", "ARRIVE 1 0\n") == "OK\n"
    expect send("a", "READ 1 5 a TEMU68?1609 90,90,90,90,90,90,0,90,90,90,90\n") == "OK\n"
    expect send("a", "READ 1 5 a TEMU68?1609 90,90,90,90,90,90,77,90,90,90,90\n")
      == "ERR duplicate\n"
    expect send("a", "READ 1 5 A TEMU68?1609 90,90,90,90,90,90,77,90,90,90,90\n") == "OK\n"
  })
}

test "--margin sets how close is too close" with scenarios {
  (margin, verdict) = each(
    ("900", "ACCEPT MSKU9070323\n"),
    ("901", "CLERK close MSKU9070323 MSKU9070323:19800 WSKU9070323:18900 "),
  )
  scenarios.run(main, settings: ["--listen", "127.0.0.1:8090", "--margin", margin], () => {
    readings = read_line("1", 1, "left", "MSKU9070323") + read_line("1", 1, "rear", "MSKU9070323")
    reply = send("a", "ARRIVE 1 0\n{readings}DEPART 1 2\n")
    expect reply.starts_with("OK\nOK\nOK\nPASSAGE 1 0 2 2 1\n{verdict}")
  })
}

test "--margin 0 is a bad option" with scenarios {
  with_server(() => {
    ended = scenarios.run_command("--listen 127.0.0.1:8091 --margin 0")
    expect ended.exit_code == 2 and ended.stdout == ""
    expect ended.stderr.starts_with("error: --margin ")
  })
}

test "gates that use the same lane name at once each get their own numbers" with scenarios {
  with_server(() => {
    numbers = ["CSQU3054383", "MSKU9070323", "TOLU4734787"]
    replies = simulate(only: [], () => tasks.map(numbers, number => {
      _ = send(number, "ARRIVE 1 0\n")
      for camera in ["left", "rear"] { _ = send(number, read_line("1", 5, camera, number)) }
      send(number, "DEPART 1 9\n")
    }))

    expect replies == numbers.map(number => "PASSAGE 1 0 9 2 1\nACCEPT {number}\n")
  })
}

test "gates that book the same lane and time at once each keep their own booking" with scenarios {
  with_server(() => {
    numbers = ["CSQU3054383", "MSKU9070323", "TOLU4734787"]
    replies = simulate(only: [], () => tasks.map(numbers, number => {
      _ = send(number, "ARRIVE 1 0\n")
      _ = send(number, "BOOK 1 0 {number}\n")
      _ = send(number, read_line("1", 5, "left", number))
      send(number, "DEPART 1 9\n")
    }))

    expect replies == numbers.map(number => "PASSAGE 1 0 9 1 1\nACCEPT {number}\n")
  })
}

test "halves of a number aren't joined across lanes, passages or connections" with scenarios {
  with_server(() => {
    _ = send("a", "ARRIVE 1 0\nARRIVE 2 0\n" + read_line("1", 1, "left", "TOLU4734"))
    tail = read_line("1", 6, "rear", "U4734787")
    (between, after) = each(
      ("", read_line("2", 6, "rear", "U4734787") + "DEPART 1 9\n"),
      ("", tail + "DEPART 1 5\n"),
      ("DEPART 1 5\nARRIVE 1 5\n", tail + "DEPART 1 9\n"),
      ("DEPART 1 7\nARRIVE 1 7\n", tail + "DEPART 1 9\n"),
    )
    expect not send("a", between + after).contains("ACCEPT")

    _ = send("b", "ARRIVE 1 0\n" + read_line("1", 1, "left", "TOLU4734"))
    close("b")
    expect not send("b", "ARRIVE 1 0\n{tail}DEPART 1 9\n").contains("ACCEPT")

    // In one passage, they are joined.
    whole = "ARRIVE 1 0\n{read_line("1", 1, "left", "TOLU4734")}{tail}DEPART 1 9\n"
    expect send("c", whole).ends_with("ACCEPT TOLU4734787\n")
  })
}

test "two trucks aren't passed as one because the marks between them were refused" with scenarios {
  with_server(() => {
    _ = send("a", "ARRIVE 1 1000\n" + read_twice(1100, "MSKU9070323"))
    expect send("a", "DEPART 1 900\nARRIVE 1 950\n") == "ERR out_of_order\n".repeat(2)
    _ = send("a", read_twice(1200, "CSQU3054383"))
    expect outline(send("a", "DEPART 1 1500\n")) == [
      "CLERK no_departure CSQU3054383",
      "CLERK no_departure MSKU9070323",
      "PASSAGE 1 1000 1500 4 2",
    ]
  })
}

test "a truck that's booked empty passes, and the next one doesn't" with scenarios {
  with_server(() => {
    expect send("a", "ARRIVE 1 1000\nBOOK 1 1000 EMPTY\nDEPART 1 3000\n")
      == "OK\nOK\nPASSAGE 1 1000 3000 0 1\nEMPTY\n"
    expect send("a", "ARRIVE 1 4000\nDEPART 1 5000\n")
      == "OK\nPASSAGE 1 4000 5000 0 1\nCLERK no_readings ???????????\n"
  })
}

test "a reading, or a doubtful departure, holds up a truck that's booked empty" with scenarios {
  with_server(() => {
    (rest, reason) = each(
      (read_line("1", 2000, "a", "AB") + "DEPART 1 3000\n", "unreadable"),
      (read_line("1", 2000, "a", "?") + "DEPART 1 3000\n", "unreadable"),
      ("ARRIVE 1 3000\n", "no_departure"),
      ("ARRIVE 1 900\nDEPART 1 3000\n", "no_departure"),
    )
    reply = send("a", "ARRIVE 1 1000\nBOOK 1 1000 EMPTY\n{rest}")
    expect reply.ends_with(" 1\nCLERK {reason} ???????????\n")
  })
}

test "a reading of the next truck doesn't hold up an empty one" with scenarios {
  with_server(() => {
    _ = send("a", "ARRIVE 1 1000\nBOOK 1 1000 EMPTY\n" + read_twice(3000, "TEMU6801609"))
    expect send("a", "DEPART 1 3000\n") == "PASSAGE 1 1000 3000 0 1\nEMPTY\n"
  })
}

test "a later booking replaces an earlier one, even after the readings" with scenarios {
  with_server(() => {
    _ = send("a", "ARRIVE 1 1000\nBOOK 1 1000 CSQU3054383\n")
    for camera in ["a", "b", "c"] { _ = send("a", read_line("1", 2000, camera, "TEMU6801609")) }
    (load, line) = each(
      ("TEMU6801609", "ACCEPT TEMU6801609\n"),
      ("EMPTY", "CLERK not_booked TEMU6801609 TEMU6801609:29700 "),
    )
    reply = send("a", "BOOK 1 1000 {load}\nDEPART 1 3000\n")
    expect reply.starts_with("OK\nPASSAGE 1 1000 3000 3 1\n{line}")
  })
}

test "a refused booking changes nothing, and leaves the connection open" with scenarios {
  with_server(() => {
    expect send("a", "ARRIVE 1 1000\nBOOK 1 1000 TEMU6801609\n") == "OK\nOK\n"
    for load in [" TEMU6801608", " CSQU3054383 CSQU3054383", " EMPTY CSQU3054383", ""] {
      expect send("a", "BOOK 1 1000{load}\n") == "ERR bad_booking\n"
    }

    expect send("a", "BOOK 1 999 CSQU3054383\n") == "ERR no_truck\n"
    expect send("a", "BOOK 2 1000 CSQU3054383\n") == "ERR no_truck\n"
    expect send("a", "BOOK 2 1000 TEMU6801608\n") == "ERR bad_booking\n"
    expect send("b", "BOOK 1 1000 CSQU3054383\n") == "ERR no_truck\n"

    for camera in ["a", "b", "c"] { _ = send("a", read_line("1", 2000, camera, "TEMU6801609")) }
    expect send("a", "DEPART 1 3000\n") == "PASSAGE 1 1000 3000 3 1\nACCEPT TEMU6801609\n"
    expect send("a", "BOOK 1 1000 EMPTY\n") == "ERR no_truck\n"
  })
}

// Each frame is a camera, and when it read TEMU6801609 in lane 1.
fn temu_lines(frames: [(Str, Int)]) -> Text {
  frames.map(((camera, time)) => read_line("1", time, camera, "TEMU6801609")).join("")
}

test "--early counts the readings from just before each truck's arrival" with scenarios {
  with_early_server(500, () => {
    expect send("a", "ARRIVE 1 1000\n" + temu_lines([("a", 500), ("b", 999)])) == "OK\nOK\nOK\n"
    expect send("a", "DEPART 1 3000\n") == "PASSAGE 1 1000 3000 2 1\nACCEPT TEMU6801609\n"

    // The arrival still has to be sent first.
    early_line = read_line("1", 8600, "a", "CSQU3054383")
    expect send("a", early_line) == "ERR no_truck\n"
    expect send("a", "ARRIVE 1 9000\n{early_line}") == "OK\nOK\n"
    expect send("a", read_line("1", 9100, "b", "CSQU3054383")) == "OK\n"
    expect send("a", "DEPART 1 11000\n") == "PASSAGE 1 9000 11000 2 1\nACCEPT CSQU3054383\n"
  })
}

test "without --early, or with 0, readings from before an arrival are late" with scenarios {
  option: List<Text> = each([], ["--early", "0"])
  scenarios.run(main, settings: option + ["--listen", "127.0.0.1:8090"], () => {
    expect send("a", "ARRIVE 1 1000\n") == "OK\n"
    expect send("a", temu_lines([("a", 500), ("b", 999)])) == "ERR late\nERR late\n"
    expect send("a", "DEPART 1 3000\n")
      == "PASSAGE 1 1000 3000 0 1\nCLERK no_readings ???????????\n"
  })
}

test "a reading from before what --early allows is late" with scenarios {
  with_early_server(500, () => {
    expect send("a", "ARRIVE 1 1000\n") == "OK\n"
    expect send("a", temu_lines([("a", 499), ("b", 1200)])) == "ERR late\nOK\n"
    expect send("a", "DEPART 1 3000\n")
      .starts_with("PASSAGE 1 1000 3000 1 1\nCLERK weak TEMU6801609 ")
  })
}

test "an early reading can be a duplicate" with scenarios {
  with_early_server(500, () => {
    expect send("a", "ARRIVE 1 1000\n") == "OK\n"
    expect send("a", temu_lines([("a", 800), ("a", 800), ("a", 1000)])) == "OK\nERR duplicate\nOK\n"
    expect send("a", "DEPART 1 3000\n") == "PASSAGE 1 1000 3000 2 1\nACCEPT TEMU6801609\n"
  })
}

test "early readings hold up a truck that's booked empty at its arrival" with scenarios {
  with_early_server(500, () => {
    expect send("a", "ARRIVE 1 1000\nBOOK 1 1000 EMPTY\n") == "OK\nOK\n"
    expect send("a", temu_lines([("a", 700), ("b", 700)])) == "OK\nOK\n"
    expect send("a", "BOOK 1 700 TEMU6801609\n") == "ERR no_truck\n"
    expect send("a", "DEPART 1 3000\n")
      .starts_with("PASSAGE 1 1000 3000 2 1\nCLERK not_booked TEMU6801609 TEMU6801609:19800 ")
  })
}

test "early readings may go back to time 0, and a departure can't" with scenarios {
  with_early_server(500, () => {
    expect send("a", "ARRIVE 1 100\n" + temu_lines([("a", 0), ("b", 0)])) == "OK\nOK\nOK\n"
    expect send("a", "DEPART 1 50\n") == "ERR out_of_order\n"
    expect send("a", "DEPART 1 101\n") == "PASSAGE 1 100 101 2 1\nACCEPT TEMU6801609\n"
  })
}

test "a truck that follows closely doesn't get the number of the one before" with scenarios {
  with_early_server(500, () => {
    frames = read_twice(2900, "TEMU6801609")
    _ = send("a", "ARRIVE 1 1000\n" + each(frames, "") + each("DEPART 1 3000\n", ""))
    _ = send("a", "ARRIVE 1 3200\n")
    expect send("a", frames) == "ERR late\nERR late\n"
    expect send("a", "DEPART 1 5000\n")
      == "PASSAGE 1 3200 5000 0 1\nCLERK no_readings ???????????\n"
  })
}

test "--early may be as much as 5000" with scenarios {
  with_early_server(5000, () => {
    expect send("a", "ARRIVE 1 6000\n") == "OK\n"
    expect send("a", temu_lines([("a", 999), ("a", 1000)])) == "ERR late\nOK\n"
  })
}

test "an --early that isn't from 0 to 5000 is a bad option" with scenarios {
  with_server(() => {
    value = each("5001", "-1", "soon", "0.5")
    ended = scenarios.run_command("--listen 127.0.0.1:8091 --early {value}")
    expect ended.exit_code == 2 and ended.stderr.starts_with("error: --early ")
  })
}

test "a bad or overlong line closes the connection" with scenarios {
  with_server(() => {
    reply = write_bytes("a", "{each("DEPART 1", "x".repeat(300))}\nARRIVE 1 100\n", 1s)
    expect reply.bytes() == "BYE bad_line\n"
    expect reply.is_closed()
  })
}

test "a line may have 256 bytes, not counting its ending" with scenarios {
  with_server(() => {
    (size, expected) = each((256, "OK\n"), (257, "BYE bad_line\n"))
    expect send("a", "ARRIVE 1 1000".pad_end(size) + each("\n", "\r\n")) == expected
  })
}

test "a gate may be quiet for hours, but a client that sends no request is dropped" with scenarios {
  with_server(() => {
    expect send("gate", "ARRIVE 1 100\n") == "OK\n"
    expect send("silent", "") == ""
    wait(3h, jumps: 10)
    expect send("silent", "") == "BYE idle\n"
    expect send("gate", "ARRIVE 2 100\n") == "OK\n"
  })
}

test "a gate that stalls partway through a line is dropped" with scenarios {
  with_server(() => {
    expect send("gate", "ARRIVE 1 100\nDEPART 1") == "OK\n"
    wait(61s)
    expect send("gate", "") == "BYE idle\n"
  })
}

test "a shutdown doesn't wait for a truck to leave" with scenarios {
  with_server(() => {
    expect send("a", "ARRIVE 1 100\n") == "OK\n"
    since = checkpoint()
    send_sigterm()
    expect since.exit_codes() == [0]
    expect checkpoint().at - since.at < 4000
    expect send("a", "") == "BYE shutting_down\n"
  })
}

// The model's numbers are nothing alike, and are always read cleanly and rightly.
const model_numbers: List<Text> = ["CSQU3054383", "MSKU9070323", "TOLA4712788"]

data Frame { time: Int, camera: Text, number: Text }

data ModelLane {
  mark: Int = -1,
  last_ended: Int = -1,  // when the lane's last passage ended
  has_truck: Bool = false,
  is_doubtful: Bool = false,
  booked: List<Text>? = none,
  frames: List<Frame> = [],
}

// Like the other three, this returns the reply as `outline` gives it.
fn ModelLane.arrive(edit self, name: Str, time: Int) -> List<Text> {
  if time < @mark { @is_doubtful = true }
  if time < @mark or (time == @mark and @has_truck) { return ["ERR out_of_order"] }
  reply: List<Text> = if @has_truck { @passage(name, time, has_departure: false) } else { ["OK"] }
  last_ended = if @has_truck { time } else { @last_ended }
  self = ModelLane { mark: time, last_ended, has_truck: true }
  reply
}

fn ModelLane.depart(edit self, name: Str, time: Int) -> List<Text> {
  if not @has_truck { return ["ERR no_truck"] }
  if time <= @mark { return ["ERR out_of_order"] }
  reply = @passage(name, time, has_departure: not @is_doubtful)
  self = ModelLane { mark: time, last_ended: time }
  reply
}

fn ModelLane.add(edit self, frame: Frame, early: Int) -> List<Text> {
  is_just_early = @has_truck and @mark - frame.time <= early and frame.time >= @last_ended
  if frame.time < @mark and not is_just_early { return ["ERR late"] }
  if not @has_truck { return ["ERR no_truck"] }
  if @frames.has(frame) { return ["ERR duplicate"] }
  @frames.push(frame)
  ["OK"]
}

fn ModelLane.book(edit self, arrived: Int, numbers: [Text]) -> List<Text> {
  if numbers.size == 2 and numbers[0] == numbers[1] { return ["ERR bad_booking"] }
  if not @has_truck or arrived != @mark { return ["ERR no_truck"] }
  @booked = copy numbers
  ["OK"]
}

fn ModelLane.passage(self, name: Str, ended: Int, has_departure: Bool) -> List<Text> {
  frames = @frames.filter(frame => frame.time < ended)
  seen = model_numbers.filter(number => frames.any(frame => frame.number == number))
  doubt = if not has_departure { "no_departure" } else if seen.size == 3 { "crowded" } else { "" }
  var lines = seen.map(number => {
    if doubt != "" { return "CLERK {doubt} {number}" }
    is_repeated = frames.count(frame => frame.number == number) >= 2
    if @booked is some(booked) {
      if booked.has(number) { return "ACCEPT {number}" }
      if is_repeated { return "CLERK not_booked {number}" }
    }

    if is_repeated { "ACCEPT {number}" } else { "CLERK weak {number}" }
  })

  if doubt == "" and @booked is some(booked) {
    if booked.size == 2 and seen.size == 1 { lines.push("CLERK not_seen ???????????") }
    if booked.is_empty() and frames.is_empty() { lines.push("EMPTY") }
  }

  if lines.is_empty() {
    lines.push("CLERK {if doubt == "" { "no_readings" } else { doubt }} ???????????")
  }

  lines.push("PASSAGE {name} {@mark} {ended} {frames.size} {lines.size}")
  lines.sorted()
}

// A reply's lines in alphabetical order, without the clerk's candidates.
fn outline(reply: Str) -> List<Text> {
  reply.lines().map(line => line.words().filter(word => not word.contains(":")).join(" ")).sorted()
}

test "every reply agrees with a plain model of two gates' lanes" (seed: u32) with scenarios {
  early = each(0, 1, 5000)
  with_early_server(early, () => {
    var rng = random.new(seed), lanes = Map<(Text, Text), ModelLane>()
    for step in 0..144 {
      gate = if rng.chance(0.8) { "a" } else { "b" }
      name = if rng.chance(0.7) { "1" } else { "2" }
      time = step / 8 + rng.below(3)  // so that many times are equal or out of order
      edit lane = lanes.get_or_insert((gate, name), ModelLane {})
      (line, expected) = match rng.below(12) {
        0 | 1 if not lane.has_truck or rng.chance(0.3) =>
          ("ARRIVE {name} {time}\n", lane.arrive(name, time))
        2 => ("DEPART {name} {time}\n", lane.depart(name, time))
        10 | 11 => {
          arrived = if rng.chance(0.7) { max(lane.mark, 0) } else { time }
          numbers = List.filled_by(rng.below(3), _ => model_numbers[rng.below(3)])
          load = if numbers.is_empty() { "EMPTY" } else { numbers.join(" ") }
          ("BOOK {name} {arrived} {load}\n", lane.book(arrived, numbers))
        }
        else => {
          frame = Frame {
            time,
            camera: "{rng.below(2)}",
            number: model_numbers[rng.below(2) * rng.between(1, 2)],
          }

          (read_line(name, time, frame.camera, frame.number), lane.add(frame, early))
        }
      }

      expect outline(send(gate, line)) == expected
    }
  })
}

// Each truck has one container. The clock may be set back at any time, and departures may be lost.
test "a truck passes only with its own number, whatever the clock does" (seed: u32) with scenarios {
  with_early_server(each(0, 500), () => {
    var rng = random.new(seed), time = 10_000, is_steady = true
    for truck in 0..12 {
      number = model_numbers[truck % 3]
      for step in 0..3 {
        // An arrival at just the time of the one before would be taken for a repeat of it.
        time += 100
        if truck > 0 and rng.chance(0.1) {
          time -= 100 * rng.between(1, 5) + 1
          is_steady = false
        }

        if step == 2 and truck > 0 and rng.chance(0.1) { continue }
        lines = ["ARRIVE 1 {time}\n", read_twice(time, number), "DEPART 1 {time}\n"]
        reply = send("a", lines[step])
        expect reply.lines().all(line => not line.starts_with("ACCEPT") or line.ends_with(number))
        if step == 2 and is_steady { expect reply.ends_with("ACCEPT {number}\n") }
      }
    }
  })
}

// Trucks follow closely. Each is sent its own early frames, and then stale ones of all the trucks
// before it, from before they arrived and from just before they departed.
test "a truck that's read early passes with just its own number" (seed: u32) with scenarios {
  with_early_server(500, () => {
    var rng = random.new(seed), departed = 0, stale = ""
    for truck in 0..8 {
      number = model_numbers[truck % 3]
      arrived = departed + rng.between(1, 700)
      early_frames = read_twice(rng.between(max(arrived - 500, departed), arrived - 1), number)
      departed = arrived + rng.between(1, 300)

      expect send("a", "ARRIVE 1 {arrived}\n{early_frames}") == "OK\nOK\nOK\n"
      expect send("a", stale) == "ERR late\n".repeat(4 * truck)
      expect send("a", "DEPART 1 {departed}\n")
        == "PASSAGE 1 {arrived} {departed} 2 1\nACCEPT {number}\n"
      stale.add(early_frames + read_twice(departed - 1, number))
    }
  })
}
