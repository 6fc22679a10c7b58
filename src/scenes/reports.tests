// Which lines a report has, and when it comes.
import tasks
import server/scenarios { wait }
import ../main { with_server }
import ./clients { connect_agents, receive, send }

with scenarios

test "an operator sees only the nodes that it watches" {
  with_server(() => {
    connect_agents(["n1", "n2"])
    expect send("ann", "watch n[1-3]!n2\n") == "watching 2 n[1,3]\n"
    _ = send("n1", "up\n")
    _ = send("n2", "down\n")
    expect receive("ann") == "line 1 n1 x1 up\nsilent 1 n3\nend\n"
  })
}

test "each operator's labels have only the nodes of its own selection" {
  with_server(() => {
    nodes: List<Str> = ["n08", "n09", "n10", "n11"]
    connect_agents(nodes)
    _ = send("ann", "watch n[08-11]\n")
    _ = send("bob", "watch n[08-11]!n10\n")
    for node in nodes { _ = send(node, "booting\n") }

    expect receive("ann") == "line 4 n[08-11] x1 booting\nend\n"
    expect receive("bob") == "line 3 n[08-09,11] x1 booting\nend\n"
  })
}

test "an operator sees no lines from before its watch, nor from a node that it has dropped" {
  with_server(() => {
    connect_agents(["n1", "n2"])
    _ = send("bob", "watch n[1-2]\n")
    _ = send("ann", "watch n2\n")
    _ = send("n1", "early\n")
    expect send("ann", "watch n1\n") == "watching 1 n1\n"
    for node in ["n1", "n2"] { _ = send(node, "late\n") }

    expect receive("ann") == "line 1 n1 x1 late\nend\n"
    expect receive("bob") == "line 1 n1 x1 early\nline 2 n[1-2] x1 late\nend\n"
  })
}

test "a window opens at a watched node's line, and later lines go in the next" {
  with_server(() => {
    connect_agents(["n1", "other"])
    _ = send("ann", "watch n1\n")
    _ = send("other", "noise\n")
    wait(700ms)
    _ = send("n1", "up\n")
    wait(700ms)
    _ = send("n1", "up\n")
    expect send("ann", "", 200ms) == ""
    expect send("ann", "", 200ms) == "line 1 n1 x2 up\nend\n"

    _ = send("n1", "up\n")
    expect receive("ann") == "line 1 n1 x1 up\nend\n"
    expect receive("ann") == ""
  })
}

test "nodes that publish at once are folded, in whatever order the tasks run" {
  with_server(() => {
    _ = send("ann", "watch n[0-2]\n")
    _ = simulate(only: [], () => tasks.map_index(3, i => send("n{i}", "node n{i}\na\nb\nb\n")))
    expect receive("ann") == "line 3 n[0-2] x1 a\nline 3 n[0-2] x2 b\nend\n"
  })
}

test "a node can't forge a report, or become an operator" {
  with_server(() => {
    _ = send("ann", "watch n1\n")
    expect send("n1", "node n1\nwatch n1\n\rsilent 1 n2\x1b[K\n", 2s) == ""
    expect receive("ann") == "line 1 n1 x1 watch n1\nline 1 n1 x1 \\x0dsilent 1 n2\\x1b[K\nend\n"
  })
}

test "quiet agents and operators stay connected" {
  with_server(() => {
    connect_agents(["n1"])
    _ = send("ann", "watch n1\n")
    wait(24h)
    _ = send("n1", "up\n")
    expect receive("ann") == "line 1 n1 x1 up\nend\n"
  })
}
