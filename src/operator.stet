// An operator's connection. Only this task writes to its socket, so its output stays in order.
import shared_state
import server/listener
import ./hub { ClosedWindow, Hub, OperatorId }
import ./report
import ./selection { Racks }

pub const max_command_size = 1 << 20

// However the connection ends, even in a panic, its Seat is dropped and the watch ends.
unique type Seat { id: OperatorId } cleanup leave(id)

fn leave(id: OperatorId) { shared_state.change(Hub, (state, _) => state.leave(id)) }

pub fn serve(edit connection: listener.Connection, first_selection: Str, racks: Racks) {
  id = shared_state.change(Hub, (state, _) => state.join())
    else return connection.send("error too many operators\n")
  seat = Seat { id }
  watch(edit connection, seat.id, first_selection, racks)
  loop {
    if is_due(id) { report_window(edit connection, id) }
    command = wait_for_command(edit connection, id) catch reason {
      // The lines that have been collected are still owed, as at a shutdown.
      report_window(edit connection, id)
      fail reason
    }

    line = (command else continue).utf8_lossy()
    match line.words().list() {
      [] => {}
      ["watch", text] => watch(edit connection, id, text, racks)
      else => {
        report_window(edit connection, id)
        return connection.send("error expected `watch SELECTION`\n")
      }
    }
  }
}

// A selection that's refused leaves the earlier one in place.
fn watch(edit connection: listener.Connection, id: OperatorId, text: Str, racks: Racks) {
  nodes = Frozen.of(selection.parse(text, racks)) catch e {
    return connection.send("error {e.message()}\n")
  }

  if shared_state.change(Hub, (state, _) => state.select(id, nodes)) is some(closed) {
    send_report(edit connection, closed)
  }

  connection.send("watching {nodes.size} {selection.format(nodes)}\n")
}

fn due_at(id: OperatorId) -> MonotonicTime? { shared_state.read(Hub, state => state.due_at(id)) }

fn is_due(id: OperatorId) -> Bool { due_at(id) is some(time) and time <= Clock.monotonic() }

// Returns the operator's next line, or none as soon as the window may need attention.
fn wait_for_command(edit connection: listener.Connection, id: OperatorId) -> List<u8>? {
  due = due_at(id)
  timeout = if due is some(time) { time - Clock.monotonic() } else { forever }
  connection.mark_idle()
  event = connection.wait_for_more_input_or(hub.signal_for(id), timeout, () => due_at(id) != due)
  if event is not :input { return none }

  // A read of part of a line would hold up the reports until the rest arrived.
  has_line = connection.buffered().has('\n') or connection.buffered_size() > max_command_size + 1
  if has_line { connection.read_line(max_command_size) } else { none }
}

fn report_window(edit connection: listener.Connection, id: OperatorId) {
  closed = shared_state.change(Hub, (state, _) => state.close_window(id)) else return
  send_report(edit connection, closed)
}

fn send_report(edit connection: listener.Connection, window: ClosedWindow) {
  connection.send(report.render(window.watched, window.posts))
  connection.mark_idle()
}
