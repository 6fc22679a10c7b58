// The order of a node's lines across its connections.
import server/scenarios { close, main_host, wait }
import ../main { with_server, with_window }
import ./clients { receive, receive_all, say, send, separate_reports, stall_agents }

with scenarios

// A connection of n1 or n2, or of a stranger who never finishes a first line.
type Caller = n1 | n2 | stranger
type Visit { caller: Caller, has_two_lines: Bool, ending: Ending, finds_broker_held_up: Bool }
type Ending = closes | closes_mid_line | lingers
type Visits = List<Visit> where it.size <= 6

// Makes the connection, and returns the lines that it sent. No other visit has the same ones.
fn Visit.play(self, number: Int) -> List<Text> {
  if @finds_broker_held_up { main_host().pause(100ms) }
  lines = List.filled_by(if @has_two_lines { 2 } else { 1 }, i => "{number}.{i}")
  first_line = if @caller is :stranger { "node n" } else { "node {@caller.name}\n" }
  output = lines.join("\n") + if @ending is :closes_mid_line { "" } else { "\n" }
  _ = send(
    "visit-{number}",
    if @caller is :stranger { first_line } else { first_line + output },
    0s,
  )
  if @ending is not :lingers { close("visit-{number}") }
  if @caller is :stranger { [] } else { lines }
}

test "connections that follow one another keep their order while the broker is held up" {
  with_server(() => {
    _ = send("ann", "watch n1\n")
    simulate(only: [], () => {
      main_host().pause(500ms)
      for output in ["a\n", "b\n", "c\n"] { say("n1", output) }
      expect receive("ann") == "line 1 n1 x1 a\nline 1 n1 x1 b\nline 1 n1 x1 c\nend\n"
    })
  })
}

test "a node's last words come before the lines of its next connection" {
  with_server(() => {
    _ = send("ann", "watch n1\n")
    simulate(only: [], () => {
      main_host().pause(each(0s, 500ms))
      say("n1", "Kernel pan")
      say("n1", "Booting\n")
      expect receive("ann") == "line 1 n1 x1 Kernel pan\nline 1 n1 x1 Booting\nend\n"
    })
  })
}

test "nodes that report each step on a new connection are folded, and none is different" {
  with_server(() => {
    _ = send("ann", "watch n[1-20]\n")
    main_host().pause(500ms)
    for node in 1..=20 {
      for step in 1..=3 { say("n{node}", "step {step}\n") }
    }

    expect receive("ann")
      == [1, 2, 3].map(step => "line 20 n[1-20] x1 step {step}\n").join("") + "end\n"
  })
}

test "a node's connections keep their order while its agents are slowed" {
  with_server(() => {
    _ = send("ann", "watch n1\n")
    stall_agents("n[1-2]", flooder: "n2")
    for output in ["a\n", "b\n", "c\n", "d\ne", "f\n"] { say("n1", output) }

    expect receive("ann") == ""
    expect send("ann", "", 5s)
      == ["a", "b", "c", "d", "e", "f"].map(line => "line 1 n1 x1 {line}\n").join("") + "end\n"
  })
}

test "a rebooted node can connect again while its old connection lingers" {
  with_server(() => {
    _ = send("ann", "watch n1\n")
    _ = send("before", "node n1\ndown\n")
    _ = send("after", "node n1\nup\n")
    expect receive("ann") == "line 1 n1 x1 down\nline 1 n1 x1 up\nend\n"
  })
}

test "a lingering connection and a silent stranger don't delay a node's new lines" {
  with_server(() => {
    _ = send("ann", "watch n1\n")
    _ = send("before", "node n1\ndown\n")
    _ = send("stranger", each("", "node n"))
    _ = send("after", "node n1\nup\n")
    expect send("ann", "", 1s) == "line 1 n1 x1 down\nline 1 n1 x1 up\nend\n"

    _ = send("later", "node n1\nagain\n", 0s)
    expect send("ann", "", 1005ms) == "line 1 n1 x1 again\nend\n"
  })
}

test "a connection that keeps adding to a line doesn't delay its node's next connection" {
  with_server(() => {
    _ = send("ann", "watch n1\n")
    _ = send("before", "node n1\n.", 1s)
    _ = send("after", "node n1\nup\n", 0s)
    for _ in 0..110 { _ = send("before", ".") }

    expect send("ann", "") == separate_reports(["up"])
  })
}

test "a hung node's last words are shown after 2 s, and before those of its next boot" {
  with_window("300ms", () => {
    _ = send("ann", "watch n[1-3]\n")
    _ = send("before", "node n3\nKernel panic", 0s)
    expect send("ann", "", 2290ms) == ""
    expect send("ann", "", 20ms) == "line 1 n3 x1 Kernel panic\\\nsilent 2 n[1-2]\nend\n"
    wait(1600ms)
    _ = send("after", "node n3\nBooting\n")
    expect receive("ann") == "line 1 n3 x1 Booting\nsilent 2 n[1-2]\nend\n"
    close("before")
    expect receive_all("ann") == ""
  })
}

test "last words come before a boot that's over 2 s later, whatever is holding the broker up" {
  with_server(() => {
    _ = send("ann", "watch n3\n")
    delay = each("nothing", "a pause", "a stall")
    earlier = each("", "Oops\n")
    if delay == "a stall" { stall_agents() }
    _ = send("before", "node n3\n{earlier}Kernel panic", 500ms)
    reports = simulate(only: [], () => {
      if delay == "a pause" { main_host().pause(3s) }
      wait(1600ms)
      _ = send("after", "node n3\nBooting\n", 0s)
      wait(5s)
      receive_all("ann")
    })

    expect reports.replace("end\n", "").replace("line 1 n3 x1 ", "")
      == "{earlier}Kernel panic\\\nBooting\n"
  })
}

test "however nodes come and go, no line is lost or overtakes a connection that had ended" (
  visits: Visits,
) {
  with_server(() => {
    _ = send("ann", "watch n[1-2]\n")
    var sent = List<List<Text>>()
    reports = simulate(only: [], () => {
      for number, visit in visits { sent.push(visit.play(number)) }
      receive_all("ann")
    })

    for node in [Caller.n1, Caller.n2] {
      var unread = reports.lines().filter_map(row => {
        if row.strip_prefix("line 1 {node.name} x1 ") is some(line) { Text(line) } else { none }
      })

      for number, visit in visits {
        if visit.caller != node { continue }
        lines = sent[number]
        expect unread.filter(line => lines.has(line)) == lines
        if visit.ending is not :lingers { expect unread.first_items(lines.size) == lines }
        unread.retain(line => not lines.has(line))
      }

      expect unread.is_empty()
    }
  })
}
