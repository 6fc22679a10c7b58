// The agents and operators that scenes play, and the replies that several files expect.
import server/scenarios { close, wait, write_bytes, write_bytes_until }

// This many empty lines just fill a window.
pub const window_of_lines = 1_040_000

pub const no_record = "error there's no record, so send `mark` first\n"

// Sends text on the named connection, which stays open, and returns what arrives within the time.
pub fn send(connection: Str, text: Str, timeout: Duration = 10ms) -> Text {
  write_bytes(connection, text, timeout).bytes().utf8_lossy()
}

pub fn receive(connection: Str) -> Text { send(connection, "", 2s) }

// Like `receive`, but it reads on through pauses.
pub fn receive_all(connection: Str) -> Text {
  write_bytes_until(connection, "", 5s, _ => false).bytes().utf8_lossy()
}

// Connects an agent for each node, on a connection that has the node's name.
pub fn connect_agents(nodes: [Str]) {
  for node in nodes { expect send(node, "node {node}\n") == "" }
}

// Connects, writes and closes, as a boot script does.
pub fn say(node: Str, output: Str) {
  _ = send("script", "node {node}\n{output}", 0s)
  close("script")
}

// Connects the node, and has it send more than the network holds for an operator who isn't reading.
// Returns the report that an operator of just that node gets.
pub fn send_large_report(node: Str) -> Text {
  lines = List.filled_by(100, i => "{i}{"x".repeat(2000)}\n")
  _ = send(node, "node {node}\n{lines.join("")}")
  lines.map(line => "line 1 {node} x1 {line}").join("") + "end\n"
}

// Has an operator of `nodes` stop reading, and one of them fill its window. That holds them all up
// for 5 s.
pub fn stall_agents(nodes: Str = "n[1-3]", flooder: Str = "n1") {
  _ = send("stuck", "watch {nodes}\n")
  _ = send_large_report(flooder)
  wait(2s)
  _ = send(flooder, "\n".repeat(window_of_lines))
}

// What an operator of n1 alone gets, if the lines are all in one window.
pub fn one_report(lines: [Str]) -> Text {
  lines.map(line => "line 1 n1 x1 {line}\n").join("") + "end\n"
}

// What an operator of n1 alone gets, if each line has a window to itself.
pub fn separate_reports(lines: [Str]) -> Text { lines.map(line => one_report([line])).join("") }
