// An agent's connection. After `node NAME`, all that it sends is that node's console output.
import shared_state
import server/listener
import ./console
import ./hub { Hub }
import ./names
import ./report { Post }

// An agent that's accepted gets no reply. If one closed its socket with a reply unread, its system
// would reset the connection and drop the lines that it hadn't sent yet.
pub fn serve(edit connection: listener.Connection, node: Str) {
  if not names.is_name(node) { return connection.send("error {names.rule}\n") }
  loop {
    console.Split { lines, used } = console.split(connection.buffered())
    connection.skip(used)
    publish(node, lines)

    connection.mark_idle()
    connection.fill_buffer() catch reason {
      publish(node, console.finish(connection.buffered()))
      fail reason
    }
  }
}

fn publish(node: Str, take lines: Text) {
  if lines.is_empty() { return }
  post = Frozen.of(Post { node, lines })
  shared_state.change(Hub, (state, tx) => state.publish(edit tx, post, Clock.monotonic()))
}
