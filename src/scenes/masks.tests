// The command `mask`.
import net
import tasks
import server/scenarios { wait }
import ../main { with_window }
import ./clients { connect_agents, one_report, receive, send }

with scenarios

const bad_mask = "error a mask is `time`, `name`, `time,name` or `none`\n"

test "masked lines fold, and another operator still reads them as they were sent" {
  with_window("300ms", () => {
    connect_agents(["n1", "n2", "n3"])
    for operator in ["ann", "bob"] { _ = send(operator, "watch n[1-3]\n") }

    expect send("ann", "mask time,name\n") == "masking time,name\n"
    lines: List<Str> = [
      "[    1.000001] Hostname set to n1",
      "[   12.5] Hostname set to n2",
      "[    1.000003] Hostname set to n1",
    ]
    _ = simulate(only: [], () => tasks.map_index(3, i => send("n{i + 1}", "{lines[i]}\n")))

    masked = receive("ann").lines().map(row => Text(row))
    expect masked.first_items(2).sorted() == [
      `line 1 n3 x1 \{time} Hostname set to n1`,
      `line 2 n[1-2] x1 \{time} Hostname set to \{name}`,
    ]
    expect masked[2..] == ["different 1 n3", "end"]
    expect receive("bob").lines().map(row => Text(row)).sorted()
      == ["end"] + List.filled_by(3, i => "line 1 n{i + 1} x1 {lines[i]}")
  })
}

test "a mask goes by what the node sent, in a line or in a piece" {
  with_window("300ms", () => {
    connect_agents(["n1", "x1b"])
    _ = send("ann", "watch n1,x1b\nmask time,name\n")
    for (sent, rest_of_row) in [
      ("n1 n10 an1 N1 n1-ib0 (n1)\n", `x1 \{name} n10 an1 N1 \{name}-ib0 (\{name})`),
      ("\\\{name} \\\{time}\n", `x1 \\{name} \\{time}`),
      ("\x1bn1\n", `x1 \x1b\{name}`),
      ("[  OK  ] at [1.5]\n", "x1 [  OK  ] at [1.5]"),
      ("[12] up\n", "x1 [12] up"),
      (" [1.5] up\n", "x1  [1.5] up"),
      ("[1.0] retry\n[2.0] retry\n", `x2 \{time} retry`),
      ("n1 login: ", `x1 \{name} login: \`),
    ] {
      _ = send("n1", sent)
      expect send("ann", "", 3s) == "line 1 n1 {rest_of_row}\nsilent 1 x1b\nend\n"
    }

    _ = send("x1b", "\x1b\n")
    expect receive("ann") == "line 1 x1b x1 \\x1b\nsilent 1 n1\nend\n"
  })
}

test "a name or a timestamp straight after a color code or a CR isn't masked" {
  with_window("1h", () => {
    // A named connection can't end its input and go on reading.
    operator = net.connect("127.0.0.1", 8090)
    operator.add("watch n1\nmask time,name\n".bytes)
    wait(10ms)
    _ = send("n1", "node n1\n\x1b[1mn1\n\r[1.5] n1\n")
    _ = Net.shutdown(operator)
    var reply = List<u8>()
    while operator.next() is some(bytes) { reply.extend(bytes) }

    expect reply.utf8_lossy()
      == "watching 1 n1\nmasking time,name\n" + one_report([`\x1b[1mn1`, `\x0d[1.5] \{name}`])
  })
}

test "a new mask first reports the open window, and lasts through a new selection" {
  with_window("20s", () => {
    _ = send("ann", "watch n1\n")
    _ = send("n1", "node n1\n[1.0] n1 up\n")
    expect send("ann", "mask name\n") == "line 1 n1 x1 [1.0] n1 up\nend\nmasking name\n"
    expect send("ann", "watch n[1-2]\n") == "watching 2 n[1-2]\n"
    _ = send("n1", "[2.0] n1 up\n")
    expect send("ann", each("mask color\n", "mask\n", "mask time name\n")) == bad_mask
    expect send("ann", "mask none\n")
      == "line 1 n1 x1 [2.0] \\\{name} up\nsilent 1 n2\nend\nmasking none\n"
  })
}
