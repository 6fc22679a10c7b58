// An agent's connection. After `node NAME`, all that it sends is that node's console output.
import shared_state
import server/listener
import ./arrivals { Place }
import ./console
import ./hub { Hub }
import ./names
import ./report { Post }

const max_read_size = 64 << 10

// An agent that's accepted gets no reply. If one closed its socket with a reply unread, its system
// would reset the connection and drop the lines that it hadn't sent yet.
pub fn serve(edit connection: listener.Connection, place: Place, node: Str) {
  claim before publish(name, _) { name == node and Place.wait_for_turn(_, node) returned _ }
  claim before publish(_, lines) { console.is_safe(lines) }

  if not names.is_name(node) { return connection.send("error {names.rule}\n") }
  place.wait_for_turn(node)

  // A console usually rests on a prompt with no newline. If that stayed in the connection's buffer,
  // the listener would take it for an unfinished request, and a shutdown would wait for it.
  var pending = copy connection.buffered()
  connection.skip(pending.size)
  loop {
    // This comes first, since a read could let the next connection's turn overtake this one's.
    console.Split { lines, used } = console.split(pending)
    pending = copy pending[used..]
    publish(node, lines)

    connection.mark_idle()
    input = connection.read_some(max_read_size) catch reason {
      publish(node, console.finish(pending))
      fail reason
    }

    pending.extend(input)
  }
}

fn publish(node: Str, take lines: Text) {
  if lines.is_empty() { return }
  post = Frozen.of(Post { node, lines })
  if not has_room_for(node) { wait_for_room(node) }
  shared_state.change(Hub, (state, tx) => state.publish(edit tx, post, Clock.monotonic()))
}

fn has_room_for(node: Str) -> Bool { shared_state.read(Hub, state => state.has_room_for(node)) }

// However the wait ends, its Hold is dropped, and the node can be called silent again.
unique type Hold { node: Text } cleanup release(node)

fn release(node: Str) { shared_state.change(Hub, (state, _) => state.release(node)) }

// While this waits, TCP slows the agent down, so a flood loses nothing. The wait only fails if the
// session is canceled, and then there's no more to come, so the post can go in anyway.
fn wait_for_room(node: Str) {
  shared_state.change(Hub, (state, _) => state.hold(node))
  _hold = Hold { node }
  _ = hub.room_made.wait_until(forever, () => has_room_for(node))
}
