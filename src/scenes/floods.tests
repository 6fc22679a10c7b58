// Operators who read slowly, and what reports say while a flood holds nodes back.
import tasks
import server/scenarios { checkpoint, wait, write_bytes_until }
import ../main { with_server, with_window }
import ./clients {
  connect_agents, receive, receive_all, say, send, send_large_report, stall_agents, window_of_lines,
}

with scenarios

// An empty line counts for 65 bytes, so this is one and a half windows.
const flood_size = 1_550_000

// Adds up the counts of the empty lines that an operator gets, until it has the flood's.
fn count_flood(operator: Str) -> Int {
  count_empty_lines(
    write_bytes_until(operator, "", 60s, reply => count_empty_lines(reply.bytes()) >= flood_size)
      .bytes()
  )
}

fn count_empty_lines(reports: [u8]) -> Int {
  reports.utf8_lossy().lines().sum(row => match row.words().list() {
    ["line", "1", "n1", times] => times[1..].to_int() else panic("no count")
    else => 0
  })
}

// How n3 behaves while agents are held up.
type Output = nothing | line | line_and_close | last_words | prompt | two_connections

test "an operator who pauses without holding anyone up loses nothing" {
  with_server(() => {
    _ = send("ann", "watch n1\n")
    report = send_large_report("n1")
    wait(20s)
    _ = send("n1", "up\n")
    wait(20s)
    expect receive("ann") == "{report}line 1 n1 x1 up\nend\n"
  })
}

// In these two, the window closes after 1 s, and the operator's 60 s start then.
test "an operator who reads nothing of a report for just under 60 s still gets it" {
  with_server(() => {
    _ = send("ann", "watch n1\n")
    report = send_large_report("n1")
    wait(60s)
    reply = write_bytes_until("ann", "", 5s, _ => false)
    expect reply.bytes() == report
    expect not reply.is_closed()
  })
}

test "an operator who reads nothing of a report for 60 s is cut off, and the others aren't" {
  with_server(() => {
    _ = send("bob", "watch n1\n")
    _ = send("stuck", "watch n1\n")
    report = send_large_report("n1")
    expect receive("bob") == report
    wait(61s)
    rest = write_bytes_until("stuck", "", 5s, _ => false)
    expect rest.is_closed()
    expect report.bytes.starts_with(rest.bytes()) and rest.bytes().size < report.size

    _ = send("n1", "up\n")
    expect receive("bob") == "line 1 n1 x1 up\nend\n"
  })
}

test "an operator who holds up a flood for under 5 s loses nothing, and its agents then go on" {
  with_server(() => {
    _ = send("ann", "watch n1\n")
    report = send_large_report("n1")
    wait(2s)
    _ = send("n1", "\n".repeat(window_of_lines))
    _ = send("n1", "up\n")
    wait(4500ms)
    reports = receive_all("ann")
    expect reports.starts_with(report)
    expect count_empty_lines(reports) == window_of_lines
    expect reports.ends_with("line 1 n1 x1 up\nend\n")
  })
}

test "an operator who stops reading is cut off in a flood, and the others lose nothing" {
  with_server(() => {
    connect_agents(["n1"])
    _ = send("stuck", "watch n[1-2]\n")
    _ = send("ann", "watch n1\n")
    _ = send("bob", "watch n3\n")
    _ = send_large_report("n2")
    wait(2s)
    since = checkpoint()
    _ = tasks.all(
      () => send("n1", "\n".repeat(flood_size)),
      () => {
        // While n1 is held up, other nodes aren't.
        wait(1s)
        _ = send("n3", "node n3\nup\n")
        expect receive("bob") == "line 1 n3 x1 up\nend\n"
        expect not since.was_logged("fell too far behind")
      },
    )

    expect count_flood("ann") == flood_size
    expect checkpoint().at - since.at < 8000
    expect since.was_logged("fell too far behind")
    rest = write_bytes_until("stuck", "", 5s, _ => false)
    expect rest.is_closed()
    expect not rest.bytes().ends_with("end\n")
  })
}

test "a node that the broker is holding back isn't called silent" {
  with_server(() => {
    _ = send("ann", "watch n[3-5]\n")
    stall_agents()
    _ = send("n3", "node n3\nECC error\n")
    _ = send("n4", "node n4\nup\n")
    expect receive("ann") == "line 1 n4 x1 up\nsilent 1 n5\nunsure 1 n3\nend\n"
    expect send("ann", "", 5s) == "line 1 n3 x1 ECC error\nsilent 2 n[4-5]\nend\n"
  })
}

test "a node that the broker is holding back is listed as unsure, after the silent ones" {
  with_window("300ms", () => {
    stall_agents("n[1-2]")
    _ = send("ann", "watch n[2-4]\n")
    _ = send("n2", "node n2\nECC error\n")
    _ = send("n3", "node n3\nReady\n")
    expect receive("ann") == "line 1 n3 x1 Ready\nsilent 1 n4\nunsure 1 n2\nend\n"
    expect send("ann", "", 6s) == "line 1 n2 x1 ECC error\nsilent 2 n[3-4]\nend\n"
  })
}

test "a dead node is unsure in a window that filled up, and silent in the next" {
  with_window("20s", () => {
    _ = send("ann", "watch n[1-2]\n")
    _ = send("n1", "node n1\n" + "x\n".repeat(1_100_000))
    first = receive("ann")
    count = first.split(' ').get(3)?.trim_prefix("x").to_int() else panic("no count")
    expect first == "line 1 n1 x{count} x\nunsure 1 n2\nend\n"
    expect send("ann", "", 21s) == "line 1 n1 x{1_100_000 - count} x\nsilent 1 n2\nend\n"
  })
}

test "in a stall, a node is silent if it has sent nothing that's still owed, or else unsure" {
  with_server(() => {
    output = each(Output.all)
    joins_late = each(false, true)
    stall_agents()
    if not joins_late { _ = send("ann", "watch n[2-4]\n") }
    match output {
      :nothing => {}
      :line => _ = send("n3", "node n3\na\n")
      :line_and_close => say("n3", "a\n")
      :last_words => say("n3", "a")
      :prompt => _ = send("n3", "node n3\na", 2s)
      :two_connections => for _ in 0..2 { say("n3", "a\n") }
    }

    wait(100ms)
    if joins_late { _ = send("ann", "watch n[2-4]\n") }
    _ = send("n4", "node n4\nup\n")
    rows = if output is :nothing { "silent 2 n[2-3]" } else { "silent 1 n2\nunsure 1 n3" }
    closing_command = each("", "watch n[2-4]\n")
    expect send("ann", closing_command, 2s).starts_with("line 1 n4 x1 up\n{rows}\nend\n")

    // Once its lines have been reported, it can be silent again.
    wait(5s)
    expect receive("ann").starts_with("line 1 n3 ") == (output is not :nothing)
    _ = send("n4", "up\n")
    expect receive("ann") == "line 1 n4 x1 up\nsilent 2 n[2-3]\nend\n"
  })
}
