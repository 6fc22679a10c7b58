// fanout --listen HOST:PORT [--window 500ms]
//
// A broker that shares the console output of a cluster's nodes with its operators. README.md has
// the protocol.

import cli
import net
import tasks
import server/listener
import ./hub { Hub }
import ./talk

// Shares the console output of a cluster's nodes, with identical lines folded together.
data Options is cli.Cli {
  listen: net.Address,       // where agents and operators connect
  window: Duration = 500ms,  // how long to collect lines before they are folded
}

// The exit code is 2 for a bad option, and 1 for any other failure.
fn main() {
  Options { listen: address, window } = cli.read<Options>("fanout")
  with Hub = hub.new(window) {
    has_listened = listener.serve(
      address.host,
      address.port,
      talk.options,
      port => Console.line("listening on {address.line_with_port(port)}"),
      connection => talk.handle_connection(edit connection),
      talk.send_goodbye,
    )
    if not has_listened { tasks.quit(1) }
  }
}
