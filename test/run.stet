// Runs the built server, for what a simulation can't show: real sockets, speed and memory.
import exec
import net
import random
import settings
import tasks
import unix
import server/listener

fn main() {
  program = Env.get("PROGRAM") else panic("PROGRAM isn't set")
  port = settings.port("PORT") else panic("PORT isn't set")
  command = exec.any_program(program, ["--listen", "127.0.0.1:{port}", "--early", "5000"])
  :started(server) = exec.start(command, exec.Start { output: :pipe, error: :inherit })
    else panic("the server didn't start")
  if Exec.stream(server, :output)?.next() is none { panic("the server didn't start") }

  _ = tasks.map_index(5, client => {
    socket = net.connect("127.0.0.1", port)
    var connection = listener.wrap_outgoing(socket.id(), 60s)
    if client == 0 {
      fill_every_lane(edit connection)
    } else {
      pass_trucks(edit connection, client)
    }
  })

  // On Windows, :term is a kill.
  stopped = exec.stop(server, :term, 10s)
  if stopped is not :exited(0) and Process.system() is not :windows {
    panic("the server didn't stop cleanly")
  }
}

// The most that one connection may hold: 64 lanes of 1000 readings, each as long as it can be, and
// from a camera of its own. Every eighth lane is noise, which is the slowest to separate. In lane
// 1, half of the readings have lost their start. In lane 2, just one is of a second container.
// Lanes 3 to 31 are booked. Lane 3 lacks a booked container, and lane 4 has the wrong one.
// In lane 33, the one reading of a second container has marks around it. Lane 34 has only four
// cameras, and two of its readings dropped a digit. In lane 35, none has the tenth character.
// The readings were taken from 5000 ms before the arrival until just before the departure.
fn fill_every_lane(edit connection: listener.Connection) {
  var rng = random.new(1)
  for lane in 0..64 {
    name = lane.zero_pad(32)
    connection.send("ARRIVE {name} 5000\n")
    for camera in 0..1000 {
      noise = "MSKU{rng.below(1_000_000_000_000).zero_pad(12)}"
      coded = if camera % 2 == 0 { "CSQU305438322G11" } else { "U305438322G1" }
      pair = if camera == 0 { "OOLU488062145G1" } else { "OOLU488628145G1" }
      marked = if camera == 0 { "?OOLU488062145?1" } else { "?OOLU488628145?1" }
      dropped = ["GESU9334702G1", "GFSU93347022G1"].get(camera) else "GESU993347022G1"
      gapped = if camera % 2 == 0 { "BMOU02639?022G1" } else { "BMOU02639?522G1" }
      text = match lane {
        1 => coded
        2 => pair
        33 => marked
        34 => dropped
        35 => gapped
        else => if lane % 8 == 0 { noise[..] } else { "CSQU305438322G11" }
      }

      taken_by = if lane == 34 { camera % 4 } else { camera }
      connection.send(read_line(name, camera * 6, taken_by.zero_pad(32), text))
    }

    for _ in 0..=1000 { expect_line(edit connection, "OK") }
    if 3 <= lane < 32 {
      load = match lane {
        3 => "CSQU3054383 OOLU4880621"
        4 => "OOLU4880621"
        else => "CSQU3054383"
      }

      connection.send("BOOK {name} 5000 {load}\n")
      expect_line(edit connection, "OK")
    }
  }

  connection.send("ARRIVE another 0\n")
  expect_line(edit connection, "ERR too_many_lanes")

  for lane in 0..64 {
    name = lane.zero_pad(32)
    connection.send("DEPART {name} 6000\n")
    if lane % 8 == 0 {
      expect_line(edit connection, "PASSAGE {name} 5000 6000 1000 4")
      for _ in 0..4 {
        if not connection.read_line(256).starts_with("CLERK ") { panic("noise was accepted") }
      }
    } else if lane == 2 or lane == 33 {
      expect_line(edit connection, "PASSAGE {name} 5000 6000 1000 1")
      line = connection.read_line(256)
      if not line.starts_with("CLERK ") or not line.contains(" OOLU4880621:") {
        panic("a container was lost")
      }
    } else if lane == 3 {
      expect_line(edit connection, "PASSAGE {name} 5000 6000 1000 2")
      expect_line(edit connection, "ACCEPT CSQU3054383")
      expect_line(edit connection, "CLERK not_seen ??????????? OOLU4880621:0")
    } else if lane == 4 {
      expect_line(edit connection, "PASSAGE {name} 5000 6000 1000 1")
      if not connection.read_line(256).starts_with("CLERK not_booked CSQU3054383 CSQU3054383:") {
        panic("a container wasn't checked against its booking")
      }
    } else if lane == 34 {
      expect_line(edit connection, "PASSAGE {name} 5000 6000 1000 2")
      expect_line(edit connection, "ACCEPT GESU9933470")
      if not connection.read_line(256).starts_with("CLERK confusable GESU9334702 ") {
        panic("a container was made up")
      }
    } else if lane == 35 {
      expect_line(edit connection, "PASSAGE {name} 5000 6000 1000 1")
      if not connection.read_line(256).starts_with("CLERK weak ") { panic("a digit was made up") }
    } else {
      expect_line(edit connection, "PASSAGE {name} 5000 6000 1000 1")
      expect_line(edit connection, "ACCEPT CSQU3054383")
    }
  }
}

// Every such client calls its lane 1, and has a number of its own.
fn pass_trucks(edit connection: listener.Connection, client: Int) {
  number = ["MSKU9070323", "TOLU4734787", "HLXU1143116", "ZEPU0037255"][client - 1]
  for arrived in 0..2000 by 10 {
    connection.send("ARRIVE 1 {arrived}\n")
    for camera in ["left", "rear"] { connection.send(read_line("1", arrived, camera, number)) }
    connection.send("DEPART 1 {arrived + 5}\n")

    for _ in 0..3 { expect_line(edit connection, "OK") }
    expect_line(edit connection, "PASSAGE 1 {arrived} {arrived + 5} 2 1")
    expect_line(edit connection, "ACCEPT {number}")
  }
}

fn read_line(lane: Str, time: Int, camera: Str, text: Str) -> Text {
  "READ {lane} {time} {camera} {text} {List.filled(text.size, "100"[..]).join(",")}\n"
}

fn expect_line(edit connection: listener.Connection, expected: Str) {
  line = connection.read_line(256).utf8_lossy()
  if line != expected { panic("expected {expected}, but got {line}") }
}
