// An agent's connection. After `node NAME`, all that it sends is that node's console output.
import net
import shared_state
import tasks
import server/listener
import ./arrivals { Place }
import ./console
import ./hub { Hub, OperatorId }
import ./names
import ./report { Post }

// In a flood, thousands of agents each keep one read while they wait for room.
const max_read_size = 8 << 10

// An unfinished line is passed on as a piece once its connection has been quiet for this long.
const max_pause = 2s

// The listener's timed wait for input also listens to a Notify. Nothing wakes this one.
const no_signal = tasks.Notify.new()

type Session {
  node: Str,
  place: read Place,
  heard_at: MonotonicTime,  // when the connection was last read from
  pending: List<u8> = [],   // what has been read, and not yet published
}

// An agent that's accepted gets no reply. If one closed its socket with a reply unread, its system
// would reset the connection and drop the lines that it hadn't sent yet.
pub fn serve(edit connection: listener.Connection, place: Place, node: Str) {
  claim before publish(name, _) { name == node and Place.wait_for_turn(_, node) returned _ }
  claim before publish(_, lines) { console.is_safe(lines) }

  if not names.is_name(node) { return connection.send("error {names.rule}\n") }
  var session = Session { node, place, heard_at: Clock.monotonic() }
  place.wait_for_turn(node)

  // A console usually rests on a prompt with no newline. If that stayed in the connection's buffer,
  // the listener would take it for an unfinished request, and a shutdown would wait for it.
  session.set_pending(connection.buffered())
  connection.skip(session.pending.size)
  loop {
    // This has to come before the read, which can let the node's next connection have its turn.
    session.publish_lines()

    connection.mark_idle()
    session.read_more(edit connection) catch reason {
      session.publish_last_words()
      fail reason
    }
  }
}

// Every change to `pending` is made here, because a piece can fall due during any wait that
// follows, and the node's next connection then has to wait for it.
fn Session.set_pending(edit self, take bytes: List<u8>) {
  @pending = bytes
  @place.schedule_piece(@piece_due_at())
}

// When what's pending is to be shown if no more arrives, or none if none of it can be.
fn Session.piece_due_at(self) -> MonotonicTime? {
  if console.ready_size(@pending) > 0 { @heard_at + max_pause } else { none }
}

fn Session.publish_lines(edit self) {
  // Lines wait before they're split, since escaping can make them four times as long.
  has_waited = console.may_have_line(@pending) and wait_for_room(@node)
  console.Split { lines, used } = console.split(@pending)
  publish(@node, lines)
  @set_pending(@pending[used..])

  // Otherwise the first agent in line could fill every window, and the rest would never get in.
  if has_waited { _ = tasks.sleep(0s) }
}

fn Session.publish_piece(edit self) {
  size = console.ready_size(@pending)
  publish(@node, console.piece(@pending[..size]))
  @set_pending(@pending[size..])
}

fn Session.publish_last_words(self) {
  if @pending.is_empty() { return }
  _ = wait_for_room(@node)
  publish(@node, console.finish(@pending))
}

// Waits for more input. If the node pauses first, its unfinished line is published as a piece.
fn Session.read_more(edit self, edit connection: listener.Connection) {
  if @pauses_in_mid_line(edit connection) { @publish_piece() }
  input = connection.read_some(max_read_size)
  @heard_at = Clock.monotonic()
  @place.note_read(input.size)
  @set_pending(@pending + input)
}

// Waits until there's more to read, or else until a piece is due and there's room for it. Returns
// false at once if there's nothing to make a piece of.
fn Session.pauses_in_mid_line(self, edit connection: listener.Connection) -> Bool {
  due_at = @piece_due_at() else return false
  event = connection.wait_for_input_or(no_signal, due_at - Clock.monotonic(), () => false)
  if event is :input { return false }
  _ = wait_for_room(@node)

  // This has to come last. More may have arrived during that wait, or while the broker was held up.
  Net.peek(connection.socket) is :quiet
}

// The hub never refuses a post. So a caller first waits for room, and then for nothing else.
fn publish(node: Str, take lines: Text) {
  if lines.is_empty() { return }
  post = Frozen.of(Post { node, lines })
  shared_state.change(Hub, (state, tx) => state.publish(edit tx, post, Clock.monotonic()))
}

fn full_watcher_of(node: Str) -> OperatorId? {
  shared_state.read(Hub, state => state.full_watcher_of(node))
}

// However the wait ends, its Hold is dropped, and the node can be called silent again.
unique type Hold { node: Text } cleanup release(node)

fn release(node: Str) { shared_state.change(Hub, (state, _) => state.release(node)) }

// Returns whether it had to wait. Meanwhile TCP slows the agent down, so a flood loses nothing. The
// wait only fails if the session is canceled, and then there's no more to come, so the post can go
// in anyway.
fn wait_for_room(node: Str) -> Bool {
  if full_watcher_of(node) is none { return false }
  shared_state.change(Hub, (state, _) => state.hold(node))
  _hold = Hold { node }
  while full_watcher_of(node) is some(id) {
    if not hub.room_signal_for(id).wait_until(forever, () => full_watcher_of(node) != id) { break }
  }

  true
}
