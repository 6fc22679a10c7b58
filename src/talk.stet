// The start and the end of a connection. Its first line says whether it's an agent or an operator.
import net
import server/listener
import ./agent
import ./arrivals
import ./operator
import ./selection { Racks }

pub const options: listener.Options = listener.Options {
  shutdown_timeout: 4s,
  write_timeout: 60s,  // for an operator who reads nothing of a report
  files_per_connection: 0,
  memory_per_connection: 96 << 10,  // one read, and an unfinished line

  // Thousands of agents connect at once in a boot, and they don't read replies. One that was turned
  // away for having waited would lose its lines without knowing.
  accept_queue_timeout: forever,

  // This would hold some new sessions back, and with them every later agent that waits for one.
  queues_new_callers: false,
}

pub fn handle_connection(edit connection: listener.Connection, racks: Racks) {
  place = arrivals.place_of(connection.socket)
  connection.mark_idle()
  line = connection.read_line(operator.max_command_size).utf8_lossy()

  // A console can be quiet for days, and an operator may only listen. TCP keepalive finds a peer
  // that has gone.
  connection.idle_timeout = forever
  match line.words().list() {
    ["node", name] => agent.serve(edit connection, place, name)
    ["watch", _] | ["mask" | "mark" | "summary", ..] => {
      place.step_aside()
      operator.serve(edit connection, line, racks)
    }
    else => connection.send("error expected `node NAME` or `watch SELECTION`\n")
  }
}

// The listener calls this whenever a connection ends, unless handle_connection returned normally.
pub fn send_goodbye(socket: net.Conn, reason: listener.EndReason) {
  match reason {
    :full => _ = Net.write(socket, "error the broker is full\n")
    :too_long => _ = Net.write(socket, "error the command is too long\n")
    :draining => _ = Net.write(socket, "bye\n")
    :idle | :stopped(_) | :closed | :aborted => {}
  }
}
