// fanout --listen HOST:PORT [--racks FILE] [--window 500ms]
//
// A broker that shares the console output of a cluster's nodes with its operators. README.md has
// the protocol.

import cli
import io
import net
import runtime
import serving
import server/config
import server/listener
import ./arrivals { Arrivals }
import ./hub { Hub }
import ./racks
import ./selection { Racks }
import ./talk

// Shares the console output of a cluster's nodes, with identical lines folded together.
data Options is cli.Cli {
  listen: net.Address,       // where agents and operators connect
  racks: cli.File?,          // a file with a line such as "rack01 n[001-032]" for each rack
  window: Duration = 500ms,  // how long to collect lines before they are folded
}

fn read_racks(file: cli.File) -> Racks {
  racks.parse(io.read_text(file.path())) catch racks.BadLine(bad) {
    fail config.exit_error(2, "line {bad.line_number} of {file}: {bad.problem}")
  }
}

// The exit code is 2 for a bad option or a mistake in the racks file, and 1 for any other failure.
fn main() {
  Options { listen: address, racks: racks_file, window } = cli.read<Options>("fanout")
  layout = if racks_file is some(file) { read_racks(file) } else { Racks {} }
  _serving = serving.begin()
  socket = net.listen(address.host, address.port)
  port = LocalPort.of_conn(socket) else panic("a TCP socket has a port")
  Console.line("listening on {address.line_with_port(port)}")
  memory_limit = runtime.read(:memory_limit) else Int.max_value()
  with Hub = hub.new(window, memory_limit),
      Arrivals = arrivals.new(talk.options.effective_max_connections()) {
    listener.serve_on(
      socket,
      talk.options,
      () => arrivals.accept(socket),
      connection => talk.handle_connection(edit connection, layout),
      talk.send_goodbye,
    )
  }
}
