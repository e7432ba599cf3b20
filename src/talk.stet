// Handles one connection: it reads each line, parses it, and sends the reply.
import cores
import net
import tasks
import server/listener
import ./gate { Early, Gate, Passage, Refusal }
import ./protocol { Request }
import ./verdict { Margin }

const max_line_size = 256

pub const options: listener.Options = listener.Options {
  read_timeout: 60s,
  shutdown_timeout: 4s,
  files_per_connection: 0,
  memory_per_connection: 32 << 20,  // with every lane full of readings
  limits: tasks.Limits { cpu: :per_slice(10s), memory: 64 << 20 },
}

// Each connection has a gate of its own, so no client can add to another's passages or end them.
pub fn handle_connection(edit connection: listener.Connection, margin: Margin, early: Early) {
  var gate = Gate.new(early)
  loop {
    connection.mark_idle()  // A shutdown doesn't wait for a connection that is between requests.
    line = connection.read_line(max_line_size)

    // A bad line closes the connection. It may have been a sensor mark, and carrying on without
    // that could join two trucks' passages.
    request = protocol.parse_request(line) else return connection.send("BYE bad_line\n")

    // A gate may be quiet all night. TCP keepalive drops one that has gone.
    connection.idle_timeout = forever

    // A mark may end a passage, and earlier replies shouldn't wait while that's judged.
    if request is :arrive(_, _) | :depart(_, _) { connection.flush() }
    reply = respond(edit gate, request, margin) catch Refusal(refusal) {
      protocol.refusal_reply(refusal)
    }

    connection.send(reply)
  }
}

fn respond(edit gate: Gate, request: Request, margin: Margin) -> Text {
  match request {
    :arrive(lane, time) => judge(gate.arrive(lane, time) else return "OK\n", margin)
    :depart(lane, time) => judge(gate.depart(lane, time), margin)
    :add(reading) => {
      gate.add(reading)
      "OK\n"
    }
    :book(lane, arrived, booking) => {
      gate.book(lane, arrived, booking)
      "OK\n"
    }
    :bad_reading => "ERR bad_reading\n"
    :bad_booking => "ERR bad_booking\n"
  }
}

// This runs on a helper thread, so that a passage with many readings doesn't hold up other gates.
fn judge(passage: Passage, margin: Margin) -> Text {
  verdicts =
    cores.compute(() => verdict.judge_passage(passage, margin)) else fail listener.EndReason.aborted
  protocol.passage_reply(passage, verdicts)
}

// The listener calls this whenever a connection ends, unless handle_connection returned normally.
pub fn send_goodbye(socket: net.Conn, reason: listener.EndReason) {
  match reason {
    :full => _ = Net.write(socket, "BYE full\n")
    :idle => _ = Net.write(socket, "BYE idle\n")
    :too_long => _ = Net.write(socket, "BYE bad_line\n")
    :draining => _ = Net.write(socket, "BYE shutting_down\n")
    :stopped(_) | :closed | :aborted => {}
  }
}
