// An operator's connection. Only this task writes to its socket, so its output stays in order.
import shared_state
import server/listener
import ./hub { Hub, OperatorId }
import ./report
import ./selection

pub const max_command_size = 1 << 20

// However the connection ends, even in a panic, its Seat is dropped and the watch ends.
unique type Seat { id: OperatorId } cleanup leave(id)

fn leave(id: OperatorId) { shared_state.change(Hub, (state, _) => state.leave(id)) }

pub fn serve(edit connection: listener.Connection, text: Str) {
  nodes = Frozen.of(selection.parse(text)) catch e {
    return connection.send("error {selection.describe(e)}\n")
  }

  if nodes.is_empty() { return connection.send("error that selects no nodes\n") }
  id = shared_state.change(Hub, (state, _) => state.join(nodes))
    else return connection.send("error too many operators\n")
  seat = Seat { id }
  connection.send("watching {nodes.size} {selection.format(nodes)}\n")
  loop {
    connection.mark_idle()
    line = connection.read_line_or(
      max_command_size,
      hub.signal_for(seat.id),
      () => shared_state.read(Hub, state => state.has_posts(id)),
    )
    if line is not none { return }
    connection.send(report.render(shared_state.change(Hub, (state, _) => state.close_window(id))))
  }
}
