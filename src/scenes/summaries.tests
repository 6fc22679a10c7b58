// The commands `mark` and `summary`, and the limits on records.
import tasks
import server/scenarios { close, wait }
import ../main { with_server, with_window }
import ../selection
import ./clients { connect_agents, no_record, receive, receive_all, send, stall_agents }

with scenarios

const too_many_records = "error too many operators have records\n"
const outgrown = "error the record grew too large, and was dropped\n"

// Has this many other operators start records of n9.
fn start_records(count: Int) {
  for i in 0..count {
    expect send("operator-{i}", "watch n9\nmark\n") == "watching 1 n9\nmarked\n"
  }
}

// Has n1 send lines that are all different, and a little too much for a record. Returns their rows.
fn overflow_record() -> Text {
  lines = List.filled_by(48 * 128 + 1, i => "{i.zero_pad(8192 - 64)}\n")
  _ = send("n1", "node n1\n{lines.join("")}")
  lines.map(line => "line 1 n1 x1 {line}").join("")
}

// Reads an operator's rows, and checks each summary against the reports since the last `marked`.
// Returns all the lines that the reports gave each of the nodes.
fn check_summaries(text: Str, nodes: [Str]) -> List<List<Text>> {
  no_lines = nodes.map(_ => List<Text>())
  var reported = no_lines, since_mark = copy no_lines, in_report = copy no_lines, is_summary = false
  for row in text.lines() {
    match row.split(' ').list() {
      ["marked"] => since_mark = copy no_lines
      ["summary"] => is_summary = true
      ["line", _, range, times, ..] => {
        line = row.split_n(' ', 5).get(4) else panic("no text")
        count = times[1..].to_int() else panic("no count")
        speakers = selection.parse(range) catch _ { panic("a label can't be read") }
        for i, node in nodes {
          if speakers.has(node) { in_report[i].grow_by(count, line) }
        }
      }
      ["end"] => {
        if is_summary {
          expect in_report == since_mark
        } else {
          for i, lines in in_report {
            reported[i].extend(lines)
            since_mark[i].extend(lines)
          }
        }

        in_report = copy no_lines
        is_summary = false
      }
      else => {}
    }
  }

  reported
}

test "a summary has all the lines since the mark, so a node that was only late isn't different" {
  with_window("300ms", () => {
    _ = send("ann", "watch n[1-6]\n")
    _ = send("n6", "node n6\nOld\n")
    expect send("ann", "mark\n") == "line 1 n6 x1 Old\nsilent 5 n[1-5]\nend\nmarked\n"
    for n in 1..=3 { _ = send("n{n}", "node n{n}\nBooting\nReady\n", 1s) }

    _ = send("n4", "node n4\nBooting\nECC error\nECC error\nReady\n", 1s)
    _ = send("n5", "node n5\nBooting\n", 1s)
    expect receive("ann").count("end\n") == 5

    start = "summary\nline 5 n[1-5] x1 Booting\nline 1 n4 x2 ECC error\n"
    expect send("ann", "summary\n")
      == "{start}line 4 n[1-4] x1 Ready\ndifferent 2 n[4-5]\nsilent 1 n6\nend\n"

    _ = send("n5", "Ready\n")
    expect send("ann", "summary\n")
      == "line 1 n5 x1 Ready\nsilent 5 n[1-4,6]\nend\n"
        + "{start}line 5 n[1-5] x1 Ready\ndifferent 1 n4\nsilent 1 n6\nend\n"
  })
}

test "nodes that start a boot again don't have it repeated, in a report or in a summary" {
  with_window("500ms", () => {
    nodes: List<Str> = ["n1", "n2", "n3", "n4", "n5", "n6", "n7"]
    steps = List.filled_by(8, i => "s{i + 1}")
    sent = List.filled_by(7, i => steps[..i + 1] + steps)
    _ = send("ann", "watch n[1-7]\nmark\n")
    for i, node in nodes { _ = send(node, "node {node}\n{sent[i].join("\n")}\n") }

    report = receive("ann")
    expect report.count("line ") == 15 and not report.contains("different")
    expect report.ends_with(steps.map(step => "line 7 n[1-7] x1 {step}\n").join("") + "end\n")
    expect check_summaries(report, nodes) == sent
    expect send("ann", "summary\n") == "summary\n{report}"
  })
}

test "while nodes publish and operators mark, each summary has just what the reports have given" {
  with_window("300ms", () => {
    nodes: List<Str> = ["n0", "n1"]
    connect_agents(nodes)
    _ = send("operator-0", "watch n[0-1]\nmask time\nmark\n")
    _ = send("operator-1", "watch n[0-1]\nmark\n")
    commands: List<Str> = ["summary", "summary", "mark", "summary"]
    steps = [0, 0, 1, 2]
    replies = simulate(only: [], () => tasks.map_index(4, i => {
      var text = ""
      for at, step in steps {
        if i < 2 {
          text.add(send("operator-{i}", "{commands[at]}\n", 0s))
        } else {
          _ = send(nodes[i - 2], "[{at}.0] step {step}\n", 0s)
        }
      }

      text
    }))

    for i in 0..2 {
      text = replies[i] + receive_all("operator-{i}") + send("operator-{i}", "summary\n")
      expect text.count("summary\n") == 4
      sent =
        List.filled_by(4, at => "{if i == 0 { `\{time}` } else { "[{at}.0]" }} step {steps[at]}")
      expect check_summaries(text, nodes) == [sent, sent]
    }
  })
}

test "a summary calls a node unsure while a flood is holding back its first line" {
  with_server(() => {
    _ = send("ann", "watch n[3-5]\nmark\n")
    stall_agents()
    _ = send("n3", "node n3\nECC error\n")
    expect send("ann", "summary\n") == "summary\nsilent 2 n[4-5]\nunsure 1 n3\nend\n"

    _ = send("n4", "node n4\nup\n")
    report = "line 1 n4 x1 up\nsilent 1 n5\nunsure 1 n3\nend\n"
    expect send("ann", "summary\n") == "{report}summary\n{report}"
    expect send("ann", "summary without ECC\n") == "summary without 0\n{report}"

    wait(6s)
    expect send("ann", "summary\n").ends_with("x1 ECC error\nsilent 1 n5\nend\n")
  })
}

test "a window that filled up is all in the summary, and makes nobody unsure afterward" {
  with_window("20s", () => {
    _ = send("ann", "watch n[1-2]\nmark\n")
    _ = send("n1", "node n1\n" + "x\n".repeat(1_100_000))
    expect receive("ann").ends_with("unsure 1 n2\nend\n")
    expect send("ann", "summary\n").ends_with("summary\nline 1 n1 x1100000 x\nsilent 1 n2\nend\n")
  })
}

test "a record lasts through refused commands, and ends at an accepted `watch` or `mask`" {
  with_window("300ms", () => {
    connect_agents(["n1"])
    _ = send("ann", "watch n[1-2]\n")
    expect send("ann", "summary\n") == no_record
    expect send("ann", "mark\nsummary\n") == "marked\nsummary\nsilent 2 n[1-2]\nend\n"
    for _ in 0..2 { _ = send("n1", "tick\n", 1s) }

    expect receive("ann") == "line 1 n1 x1 tick\nsilent 1 n2\nend\n".repeat(2)
    for command in ["mask color", "watch n[", "mark now", "summary now"] {
      reply = send("ann", "{command}\n")
      expect reply.starts_with("error ") and reply.count("\n") == 1
    }

    expect send("ann", "summary\n") == "summary\nline 1 n1 x2 tick\nsilent 1 n2\nend\n"
    _ = send("ann", each("watch n1\n", "watch n[1-2]\n", "mask none\n"))
    expect send("ann", "summary\n") == no_record
  })
}

test "a ninth operator can't have a record until one of the eight has ended" {
  with_window("300ms", () => {
    start_records(8)
    _ = send("ann", "watch n1\n")
    _ = send("n1", "node n1\nup\n")
    expect send("ann", "mark\nsummary\n") == too_many_records + no_record
    expect receive("ann") == "line 1 n1 x1 up\nend\n"
    expect send("operator-0", "mark\n") == "marked\n"
    expect send("ann", "mark\n") == too_many_records

    ending = each("", "watch n9\n", "mask none\n", "quit\n")
    if ending == "" { close("operator-0") } else { _ = send("operator-0", ending) }
    wait(10ms)
    expect send("ann", "mark\n") == "marked\n"
  })
}

test "of ten operators who mark at once, exactly eight get records" {
  with_window("20s", () => {
    for i in 0..10 { _ = send("operator-{i}", "watch n1\n") }

    _ = send("n1", "node n1\nup\n")
    replies = simulate(only: [], () => tasks.map_index(10, i => send("operator-{i}", "mark\n", 5s)))
    expect replies.count(reply => reply == "line 1 n1 x1 up\nend\nmarked\n") == 8
    expect replies.count(reply => reply == too_many_records) == 2
  })
}

test "a record that grows too large is dropped and gives up its place, and the reports go on" {
  with_window("300ms", () => {
    start_records(7)
    _ = send("ann", "watch n1\nmark\n")
    rows = overflow_record()
    expect receive("ann").replace("end\n", "") == rows
    expect send("ann", "summary\nsummary\n") == outgrown + outgrown

    expect send("bob", "watch n9\nmark\n") == "watching 1 n9\nmarked\n"
    expect send("ann", "mark\nsummary\n") == too_many_records + outgrown
    expect send("bob", "mask none\nsummary\n") == "masking none\n{no_record}"

    expect send("ann", "mark\n") == "marked\n"
    _ = send("n1", "up\n")
    expect receive("ann") == "line 1 n1 x1 up\nend\n"
    expect send("ann", "summary\n") == "summary\nline 1 n1 x1 up\nend\n"
  })
}

test "if the open window is too much for the record, `summary` is refused and leaves it open" {
  with_window("20s", () => {
    _ = send("ann", "watch n1\nmark\n")
    rows = overflow_record()
    expect send("ann", each("summary\n", "summary without 0\n"), 1s) == outgrown
    _ = send("n1", "up\n")
    expect send("ann", "", 25s) == "{rows}line 1 n1 x1 up\nend\n"
  })
}

test "a new mark isn't dropped for lines that were too much for the last one" {
  with_window("20s", () => {
    start_records(7)
    _ = send("ann", "watch n1\nmark\n")
    rows = overflow_record()
    expect send("ann", "mark\nsummary\n", 1s) == "{rows}end\nmarked\nsummary\nsilent 1 n1\nend\n"
    expect send("bob", "watch n9\nmark\n") == "watching 1 n9\n{too_many_records}"
  })
}
