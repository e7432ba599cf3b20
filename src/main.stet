// container-numbers --listen HOST:PORT [--margin POINTS] [--early MS]
//
// Combines a port gate's camera readings into one checked number for each container, or asks for a
// clerk. README.md describes the protocol.

import cli
import net
import tasks
import server/listener
import ./gate { Early }
import ./talk
import ./verdict { Margin }

data Options is cli.Cli {
  listen: net.Address,                      // where gate systems connect
  margin: Margin = verdict.default_margin,  // the points that a number must lead by to be accepted
  early: Early = 0,                         // how many ms before an arrival a reading may be taken
}

// The exit code is 2 for a bad option, and 1 for any other failure.
fn main() {
  Options { listen: address, margin, early } = cli.read<Options>("container-numbers")
  has_listened = listener.serve(
    address.host,
    address.port,
    talk.options,
    port => Console.line("listening on {address.line_with_port(port)}"),
    connection => talk.handle_connection(edit connection, margin, early),
    talk.send_goodbye,
  )
  if not has_listened { tasks.quit(1) }
}
