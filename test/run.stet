// Runs the built server, for what a simulation can't show: real sockets, speed and memory.
import exec
import net
import random
import settings
import tasks
import unix
import server/listener

fn main() {
  program = Env.get("PROGRAM") else panic("PROGRAM isn't set")
  port = settings.port("PORT") else panic("PORT isn't set")
  command = exec.any_program(program, ["--listen", "127.0.0.1:{port}", "--early", "5000"])
  :started(server) = exec.start(command, exec.Start { output: :pipe, error: :inherit })
    else panic("the server didn't start")
  if Exec.stream(server, :output)?.next() is none { panic("the server didn't start") }

  _ = tasks.map_index(5, client => {
    socket = net.connect("127.0.0.1", port)
    var connection = listener.wrap_outgoing(socket.id(), 60s)
    if client == 0 {
      fill_every_lane(edit connection)
    } else {
      pass_trucks(edit connection, client)
    }
  })

  // On Windows, :term is a kill.
  stopped = exec.stop(server, :term, 10s)
  if stopped is not :exited(0) and Process.system() is not :windows {
    panic("the server didn't stop cleanly")
  }
}

// What a line of a reply has to be.
type Expected = exactly(Text) | beginning(Text) | clerk_listing(Text)

// A lane's 1000 readings are those in `first`, and then those in `rest`, over and over.
data Situation {
  name: Text,
  lanes: Int = 1,  // how many lanes have it
  first: List<Text> = [],
  rest: List<Text>,
  cameras: Int = 1000,
  load: Text? = none,
  lines: List<Expected>,
}

fn situations() -> List<Situation> {
  plain = Situation {
    name: "one container",
    rest: ["CSQU305438322G11"],
    lines: [:exactly("ACCEPT CSQU3054383")],
  }

  var rng = random.new(1)
  noise = List.filled_by(8, at => Situation {
    name: "noise, which is the slowest to separate",
    rest: List.filled_by(1000, _ => "MSKU{rng.below(1_000_000_000_000).zero_pad(12)}"),
    load: if at < 3 { "CSQU3054383" } else { none },
    lines: List.filled(4, Expected.beginning("CLERK ")),
  })

  others: List<Situation> = [
    Situation { ..plain, lanes: 25 },
    Situation { ..plain, name: "one booked container", lanes: 24, load: "CSQU3054383" },
    Situation {
      ..plain,
      name: "half of the readings lost their start",
      rest: ["CSQU305438322G11", "U305438322G1"],
    },
    Situation {
      ..plain,
      name: "a booked container is missing",
      load: "CSQU3054383 OOLU4880621",
      lines: [:exactly("ACCEPT CSQU3054383"), :exactly("CLERK not_seen ??????????? OOLU4880621:0")],
    },
    Situation {
      ..plain,
      name: "another container is booked",
      load: "OOLU4880621",
      lines: [:beginning("CLERK not_booked CSQU3054383 CSQU3054383:")],
    },
    Situation {
      name: "just one reading is of a second container",
      first: ["OOLU488062145G1"],
      rest: ["OOLU488628145G1"],
      lines: [:clerk_listing("OOLU4880621")],
    },
    Situation {
      name: "a second container's one reading has marks around it",
      first: ["?OOLU488062145?1"],
      rest: ["?OOLU488628145?1"],
      lines: [:clerk_listing("OOLU4880621")],
    },
    Situation {
      name: "two readings dropped a digit",
      first: ["GESU9334702G1", "GFSU93347022G1"],
      rest: ["GESU993347022G1"],
      cameras: 4,
      lines: [:exactly("ACCEPT GESU9933470"), :beginning("CLERK confusable GESU9334702 ")],
    },
    Situation {
      name: "no reading has the tenth character",
      rest: ["BMOU02639?022G1", "BMOU02639?522G1"],
      lines: [:beginning("CLERK weak ")],
    },
  ]

  noise + others
}

// Sends the most that one connection may hold: 64 lanes of 1000 readings, with names that are as
// long as they can be. Only then do the trucks depart.
fn fill_every_lane(edit connection: listener.Connection) {
  lanes = situations().flat_map(situation => List.filled(situation.lanes, situation))
  for at, situation in lanes { fill_lane(edit connection, at.zero_pad(32), situation) }

  connection.send("ARRIVE another 0\n")
  expect_line(edit connection, "ERR too_many_lanes")

  for at, situation in lanes { expect_passage(edit connection, at.zero_pad(32), situation) }
}

// The readings were taken from 5000 ms before the arrival until just before the departure.
fn fill_lane(edit connection: listener.Connection, lane: Str, situation: Situation) {
  connection.send("ARRIVE {lane} 5000\n")
  for at in 0..1000 {
    text = situation.first.get(at) else situation.rest[at % situation.rest.size]
    connection.send(read_line(lane, at * 6, (at % situation.cameras).zero_pad(32), text))
  }

  for _ in 0..=1000 { expect_line(edit connection, "OK") }
  if situation.load is some(load) {
    connection.send("BOOK {lane} 5000 {load}\n")
    expect_line(edit connection, "OK")
  }
}

fn expect_passage(edit connection: listener.Connection, lane: Str, situation: Situation) {
  connection.send("DEPART {lane} 6000\n")
  heading: List<Expected> = [:exactly("PASSAGE {lane} 5000 6000 1000 {situation.lines.size}")]
  for expected in heading + situation.lines {
    line = connection.read_line(256).utf8_lossy()
    is_right = match expected {
      :exactly(text) => line == text
      :beginning(text) => line.starts_with(text)
      :clerk_listing(number) => line.starts_with("CLERK ") and line.contains(" {number}:")
    }

    if not is_right {
      panic("{situation.name}: expected {expected}, but got {line}")
    }
  }
}

// Every such client calls its lane 1, and has a number of its own.
fn pass_trucks(edit connection: listener.Connection, client: Int) {
  number = ["MSKU9070323", "TOLU4734787", "HLXU1143116", "ZEPU0037255"][client - 1]
  for arrived in 0..2000 by 10 {
    connection.send("ARRIVE 1 {arrived}\n")
    for camera in ["left", "rear"] { connection.send(read_line("1", arrived, camera, number)) }
    connection.send("DEPART 1 {arrived + 5}\n")

    for _ in 0..3 { expect_line(edit connection, "OK") }
    expect_line(edit connection, "PASSAGE 1 {arrived} {arrived + 5} 2 1")
    expect_line(edit connection, "ACCEPT {number}")
  }
}

fn read_line(lane: Str, time: Int, camera: Str, text: Str) -> Text {
  "READ {lane} {time} {camera} {text} {List.filled(text.size, "100"[..]).join(",")}\n"
}

fn expect_line(edit connection: listener.Connection, expected: Str) {
  line = connection.read_line(256).utf8_lossy()
  if line != expected { panic("expected {expected}, but got {line}") }
}
