// These tests run the real main on a simulated network and clock.
import server/scenarios { checkpoint, send_sigterm, wait, write_bytes }

fn with_server(scenario: fn()) {
  scenarios.run(main, settings: ["--listen", "127.0.0.1:8090"], scenario)
}

// Sends text on the named connection, which stays open, and returns what arrives within a second.
fn send(connection: Str, text: Str) -> Text {
  write_bytes(connection, text, 1s).bytes().utf8_lossy()
}

test "a departure is answered with its passage" with scenarios {
  with_server(() => {
    expect send("a", "ARRIVE 1 100\r\n") == "OK\n"
    expect send("a", "READ 1 200 rear MSK 90,90\n") == "ERR bad_reading\n"
    expect send("a", "READ 1 200 rear MSK 90,90,90\n") == "OK\n"
    expect send("a", "DEPART 1 900\nDEPART 1 950\n") == "PASSAGE 1 100 900 1\nERR no_truck\n"
  })
}

test "a bad or overlong line closes the connection" with scenarios {
  with_server(() => {
    reply = write_bytes("a", "{each("DEPART 1", "x".repeat(300))}\nARRIVE 1 100\n", 1s)
    expect reply.bytes() == "BYE bad_line\n"
    expect reply.is_closed()
  })
}

test "a gate may be quiet for hours, but a client that sends no request is dropped" with scenarios {
  with_server(() => {
    expect send("gate", "ARRIVE 1 100\n") == "OK\n"
    expect send("silent", "") == ""
    wait(3h, jumps: 10)
    expect send("silent", "") == "BYE idle\n"
    expect send("gate", "ARRIVE 2 100\n") == "OK\n"
  })
}

test "a shutdown doesn't wait for a truck to leave" with scenarios {
  with_server(() => {
    expect send("a", "ARRIVE 1 100\n") == "OK\n"
    since = checkpoint()
    send_sigterm()
    expect since.exit_codes() == [0]
    expect checkpoint().at - since.at < 4000
    expect send("a", "") == "BYE shutting_down\n"
  })
}
