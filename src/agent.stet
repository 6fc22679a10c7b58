// An agent's connection. After `node NAME`, all that it sends is that node's console output.
import net
import shared_state
import tasks
import server/listener
import ./arrivals { Place }
import ./console
import ./hub { Hub, OperatorId }
import ./names
import ./report { Post }

// In a flood, thousands of agents each keep one read while they wait for room.
const max_read_size = 8 << 10

// An unfinished line is passed on as a piece once its connection has been quiet for this long.
const max_pause = 2s

// The listener's timed wait for input also listens to a Notify. Nothing wakes this one.
const no_signal = tasks.Notify.new()

// An agent that's accepted gets no reply. If one closed its socket with a reply unread, its system
// would reset the connection and drop the lines that it hadn't sent yet.
pub fn serve(edit connection: listener.Connection, place: Place, node: Str) {
  claim before publish(name, _) { name == node and Place.wait_for_turn(_, node) returned _ }
  claim before publish(_, lines) { console.is_safe(lines) }

  if not names.is_name(node) { return connection.send("error {names.rule}\n") }
  var heard_at = Clock.monotonic()
  place.wait_for_turn(node)

  // A console usually rests on a prompt with no newline. If that stayed in the connection's buffer,
  // the listener would take it for an unfinished request, and a shutdown would wait for it.
  var pending = copy connection.buffered()
  connection.skip(pending.size)
  loop {
    // Lines wait as they were read, since escaping can make them four times as long. If a piece
    // follows them, it may fall due meanwhile.
    must_wait = console.may_have_line(pending) and not has_room_for(node)
    if must_wait {
      place.schedule_piece(heard_at + max_pause)
      wait_for_room(node)
    }

    // This comes first, since a read could let the next connection's turn overtake this one's.
    console.Split { lines, used } = console.split(pending)
    pending = copy pending[used..]
    ready = console.ready_size(pending)
    due_at = if ready > 0 { some(heard_at + max_pause) } else { none }
    place.schedule_piece(due_at)
    publish(node, lines)

    // Otherwise the first agent in line could fill every window, and the rest would never get in.
    if must_wait { _ = tasks.sleep(0s) }

    connection.mark_idle()
    input = {
      if due_at is some(time) and has_paused(edit connection, node, time) {
        publish(node, console.piece(pending[..ready]))
        pending = copy pending[ready..]
        place.schedule_piece(none)
      }

      connection.read_some(max_read_size)
    } catch reason {
      if not pending.is_empty() and not has_room_for(node) { wait_for_room(node) }
      publish(node, console.finish(pending))
      fail reason
    }

    heard_at = Clock.monotonic()
    place.note_read(input.size)
    pending.extend(input)
  }
}

// Waits until there's more to read, or else until it's `due_at` and there's room for a piece.
fn has_paused(edit connection: listener.Connection, node: Str, due_at: MonotonicTime) -> Bool {
  event = connection.wait_for_input_or(no_signal, due_at - Clock.monotonic(), () => false)
  if event is :input { return false }
  if not has_room_for(node) { wait_for_room(node) }

  // More may have arrived during that wait, or while the broker was held up.
  Net.peek(connection.socket) is :quiet
}

fn publish(node: Str, take lines: Text) {
  if lines.is_empty() { return }
  post = Frozen.of(Post { node, lines })
  shared_state.change(Hub, (state, tx) => state.publish(edit tx, post, Clock.monotonic()))
}

fn has_room_for(node: Str) -> Bool { full_watcher_of(node) is none }

fn full_watcher_of(node: Str) -> OperatorId? {
  shared_state.read(Hub, state => state.full_watcher_of(node))
}

// However the wait ends, its Hold is dropped, and the node can be called silent again.
unique type Hold { node: Text } cleanup release(node)

fn release(node: Str) { shared_state.change(Hub, (state, _) => state.release(node)) }

// While this waits, TCP slows the agent down, so a flood loses nothing. The wait only fails if the
// session is canceled, and then there's no more to come, so the post can go in anyway.
fn wait_for_room(node: Str) {
  shared_state.change(Hub, (state, _) => state.hold(node))
  _hold = Hold { node }
  while full_watcher_of(node) is some(id) {
    if not hub.room_signal_for(id).wait_until(forever, () => full_watcher_of(node) != id) { return }
  }
}
