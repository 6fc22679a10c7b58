// An operator's connection. Only this task writes to its socket, so its output stays in order.
import shared_state
import server/listener
import ./hub { Hub, OperatorId }
import ./report
import ./selection { Racks }

pub const max_command_size = 1 << 20

// However the connection ends, even in a panic, its Seat is dropped and the watch ends.
unique type Seat { id: OperatorId } cleanup leave(id)

fn leave(id: OperatorId) { shared_state.change(Hub, (state, _) => state.leave(id)) }

pub fn serve(edit connection: listener.Connection, text: Str, racks: Racks) {
  nodes = Frozen.of(selection.parse(text, racks)) catch e {
    return connection.send("error {e.message()}\n")
  }

  id = shared_state.change(Hub, (state, _) => state.join(nodes))
    else return connection.send("error too many operators\n")
  seat = Seat { id }
  connection.send("watching {nodes.size} {selection.format(nodes)}\n")
  loop {
    if is_due(id) { send_report(edit connection, seat.id, nodes) }
    if wait_for_command(edit connection, id) is not none { return }
  }
}

fn due_at(id: OperatorId) -> MonotonicTime? { shared_state.read(Hub, state => state.due_at(id)) }

fn is_due(id: OperatorId) -> Bool { due_at(id) is some(time) and time <= Clock.monotonic() }

// Returns the operator's next line, or none as soon as the window may need attention.
fn wait_for_command(edit connection: listener.Connection, id: OperatorId) -> List<u8>? {
  due = due_at(id)
  timeout = if due is some(time) { time - Clock.monotonic() } else { forever }
  connection.mark_idle()
  event = connection.wait_for_more_input_or(hub.signal_for(id), timeout, () => due_at(id) != due)
  if event is not :input { return none }

  // A read of part of a line would hold up the reports until the rest arrived.
  has_line = connection.buffered().has('\n') or connection.buffered_size() > max_command_size + 1
  if has_line { connection.read_line(max_command_size) } else { none }
}

fn send_report(edit connection: listener.Connection, id: OperatorId, nodes: Set<Text>) {
  posts = shared_state.change(Hub, (state, _) => state.close_window(id))
  connection.send(report.render(nodes, posts))
}
