// An agent's connection. After `node NAME`, all that it sends is that node's console output.
import shared_state
import server/listener
import ./hub { Hub }
import ./names
import ./report { Post }

const max_line_size = 8192

pub fn serve(edit connection: listener.Connection, node: Str) {
  if not names.is_name(node) { return connection.send("error that isn't a node's name\n") }
  connection.send("ok\n")
  loop {
    connection.mark_idle()
    line = connection.read_line(max_line_size).utf8_lossy()
    post = Frozen.of(Post { node, lines: "{line}\n" })
    shared_state.change(Hub, (state, tx) => state.publish(edit tx, post, Clock.monotonic()))
  }
}
