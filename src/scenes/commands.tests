// A connection's first line, `watch`, and the commands that are refused.
import tasks
import server/scenarios { close, write_bytes }
import ../main { with_server, with_window }
import ./clients { connect_agents, receive, receive_all, send }

with scenarios

test "a bad first line closes the connection" {
  with_server(() => {
    reply = write_bytes("stranger", "hello\nwatch n1\n", 1s)
    expect reply.bytes() == "error expected `node NAME` or `watch SELECTION`\n"
    expect reply.is_closed()

    refusal = write_bytes("agent", "node n[1-2]\nup\n", 1s)
    expect refusal.bytes() == "error a name is 1 to 64 letters, digits, `-`, `_` or `.`\n"
    expect refusal.is_closed()
  })
}

test "an operator can watch racks" {
  with_server(() => {
    expect send("ann", "watch @rack[1-2]!n2\n") == "watching 3 n[1,3-4]\n"
    expect send("bob", "watch @rack3\n") == "error there's no rack called rack3\n"
  })
}

test "a new selection first reports what the old one had collected" {
  with_server(() => {
    connect_agents(["n1", "n2", "n3"])
    _ = send("ann", "watch n[1-2]\n")
    _ = send("n1", "before\n")
    expect send("ann", "\nwatch n3\n") == "line 1 n1 x1 before\nsilent 1 n2\nend\nwatching 1 n3\n"
    for node in ["n1", "n3"] { _ = send(node, "after\n") }

    expect receive("ann") == "line 1 n3 x1 after\nend\n"
  })
}

test "a line that races with a new selection is reported exactly once" {
  with_server(() => {
    connect_agents(["n1"])
    _ = send("ann", "watch n1\n")
    replies = simulate(only: [], () => tasks.map_index(2, i => {
      if i == 0 { send("ann", "watch n[1-2]\n") } else { send("n1", "up\n") }
    }))

    expect (replies[0] + receive_all("ann")).count("line 1 n1 x1 up\n") == 1
  })
}

test "a bad selection is refused with the reason" {
  with_server(() => {
    expect send("ann", "watch n[3-1]\n") == "error a range looks like n[001-016,020]\n"
    expect send("bob", "watch n1!n1\n") == "error that selects no nodes\n"
    expect send("cy", "watch n[0-250000]\n")
      == "error a selection may mention at most 250000 names\n"
    expect send("di", "watch n/1\n") == "error a name is 1 to 64 letters, digits, `-`, `_` or `.`\n"
  })
}

test "a refused selection, or half of a command, leaves the reports coming" {
  with_server(() => {
    _ = send("ann", "watch n1\n")
    expect send("ann", "watch @nowhere\nwat") == "error there's no rack called nowhere\n"
    _ = send("n1", "node n1\nup\n")
    expect receive("ann") == "line 1 n1 x1 up\nend\n"
    expect send("ann", "ch n2\n") == "watching 1 n2\n"
  })
}

test "only `watch` is accepted with no selection in force, and the connection stays open" {
  with_server(() => {
    if each(false, true) { expect send("ann", "watch n[\n").starts_with("error ") }
    expect send("ann", each("mask time\n", "mark\n", "summary\n", "summary without a\n"))
      == "error send `watch SELECTION` first\n"
    expect send("ann", "watch n1\n") == "watching 1 n1\n"
    _ = send("n1", "node n1\n[1.0] up\n")
    expect receive("ann") == "line 1 n1 x1 [1.0] up\nend\n"
  })
}

test "an unknown or endless command closes the connection, after the last report" {
  with_server(() => {
    (command, error) = each(
      ("node n1\n".repeat(1), "expected `watch SELECTION`"),
      ("n".repeat(2 << 20), "the command is too long"),
    )
    _ = send("ann", "watch n1\n")
    _ = send("n1", "node n1\nup\n")
    reply = write_bytes("ann", command, 1s)
    expect reply.bytes() == "line 1 n1 x1 up\nend\nerror {error}\n"
    expect reply.is_closed()
  })
}

test "a word too many after `mark` is only refused, but a mistyped command closes the connection" {
  with_window("1h", () => {
    _ = send("ann", "watch n1\nmark\n")
    _ = send("n1", "node n1\nup\n")
    expect send("ann", "mark now\n") == "error that command is just one word\n"
    reply = write_bytes("ann", each("sumary\n", "watch\n", "watch n1, n2\n"), 1s)
    expect reply.bytes() == "line 1 n1 x1 up\nend\nerror expected `watch SELECTION`\n"
    expect reply.is_closed()
  })
}

test "a command can be exactly 1 MiB long" {
  with_server(() => {
    _ = send("ann", "watch n1\n")
    longest = "watch n2".pad_end(1 << 20)
    expect send("ann", "{longest}{each("\n", "\r\n")}", 1s) == "watching 1 n2\n"
    expect send("ann", "{longest} \n", 1s) == "error the command is too long\n"
  })
}

test "an operator who leaves makes room for another" {
  with_server(() => {
    for i in 0..256 {
      expect send("operator-{i}", "watch n1\n").starts_with("watching")
    }

    expect send("late", "watch n1\n") == "error too many operators\n"
    close("operator-0")
    expect send("later", "watch n1\n").starts_with("watching")
  })
}

test "a connection whose first command was refused is one of the 256 operators" {
  with_window("1h", () => {
    for i in 0..256 {
      expect send("operator-{i}", "mark\n") == "error send `watch SELECTION` first\n"
    }

    reply = write_bytes("late", "watch n1\n", 1s)
    expect reply.bytes() == "error too many operators\n"
    expect reply.is_closed()
    expect send("operator-0", "watch n1\n") == "watching 1 n1\n"
  })
}
