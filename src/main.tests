// A scene runs the real main on a simulated network and clock, so a wait takes no time and a race
// can be repeated. The scenes of starting and stopping are here, and the others are in src/scenes/.
import tasks
import server/scenarios { checkpoint, close, send_sigterm, start, wait, write_bytes }
import ./noise
import ./selection
import ./scenes/clients {
  connect_agents, no_record, one_report, receive, receive_all, send, stall_agents,
}

with scenarios

const settings: List<Str> = ["--listen", "127.0.0.1:8090", "--racks", "racks.txt"]

pub fn with_server(scenario: fn()) { with_window("1s", scenario) }

pub fn with_window(window: Str, scenario: fn()) {
  scenarios.run(
    main,
    settings: settings + ["--window", window],
    files: [("racks.txt", "rack1 n[1-2]\nrack2 n[3-4]\n")],
    scenario,
  )
}

test "the broker doesn't start with a bad racks file" {
  scenarios.run(
    main,
    autostart: false,
    settings: settings,
    files: [("racks.txt", "a n1\nb\n")],
    () => {
      since = checkpoint()
      start([])
      expect since.exit_codes() == [2]
      expect since.was_logged("line 2 of")
    },
  )
}

test "a racks file that can't be read stops the broker with 1, and a bad option with 2" {
  (option, value, code) =
    each(("--racks", "missing.txt", 1), ("--racks", "racks.txt", 1), ("--window", "soon", 2))
  not_utf8 = concat(["rack1 n1 # ", [0xff], "\n"])
  scenarios.run(
    main,
    autostart: false,
    settings: ["--listen", "127.0.0.1:8090", option, value],
    files: [("racks.txt", not_utf8[..])],
    () => {
      since = checkpoint()
      start([])
      expect since.exit_codes() == [code]
      expect not since.output().contains("listening on")
    },
  )
}

test "a shutdown reports the open window, and waits for nobody" {
  with_server(() => {
    _ = send("ann", "watch n1\n")
    _ = send("n1", "node n1\nup\n")
    _ = send("n2", "node n2\nlogin: ")
    since = checkpoint()
    send_sigterm()
    expect since.exit_codes() == [0]
    expect checkpoint().at - since.at < 500
    expect receive("ann") == "line 1 n1 x1 up\nend\nbye\n"
  })
}

test "a shutdown doesn't report what's still held of an unfinished line" {
  with_window("1h", () => {
    _ = send("ann", "watch n[1-2]\n")
    _ = send("n1", "node n1\nup\n")
    _ = send("n2", "node n2\nlogin: ", 500ms)
    since = checkpoint()
    send_sigterm()
    expect since.exit_codes() == [0]
    expect receive("ann") == "line 1 n1 x1 up\nsilent 1 n2\nend\nbye\n"
  })
}

const too_many_records = "error too many operators have records\n"
const outgrown = "error the record grew too large, and was dropped\n"

test "a summary has all the lines since the mark, so a node that was only late isn't different" {
  with_window("300ms", () => {
    _ = send("ann", "watch n[1-6]\n")
    _ = send("n6", "node n6\nOld\n")
    expect send("ann", "mark\n") == "line 1 n6 x1 Old\nsilent 5 n[1-5]\nend\nmarked\n"
    for n in 1..=3 { _ = send("n{n}", "node n{n}\nBooting\nReady\n", 1s) }

    _ = send("n4", "node n4\nBooting\nECC error\nECC error\nReady\n", 1s)
    _ = send("n5", "node n5\nBooting\n", 1s)
    expect receive("ann").count("end\n") == 5

    start = "summary\nline 5 n[1-5] x1 Booting\nline 1 n4 x2 ECC error\n"
    expect send("ann", "summary\n")
      == "{start}line 4 n[1-4] x1 Ready\ndifferent 2 n[4-5]\nsilent 1 n6\nend\n"

    _ = send("n5", "Ready\n")
    expect send("ann", "summary\n")
      == "line 1 n5 x1 Ready\nsilent 5 n[1-4,6]\nend\n"
        + "{start}line 5 n[1-5] x1 Ready\ndifferent 1 n4\nsilent 1 n6\nend\n"
  })
}

test "a record lasts through refused commands, and ends at an accepted `watch` or `mask`" {
  with_window("300ms", () => {
    connect_agents(["n1"])
    _ = send("ann", "watch n[1-2]\n")
    expect send("ann", "summary\n") == no_record
    expect send("ann", "mark\nsummary\n") == "marked\nsummary\nsilent 2 n[1-2]\nend\n"
    for _ in 0..2 { _ = send("n1", "tick\n", 1s) }

    expect receive("ann") == "line 1 n1 x1 tick\nsilent 1 n2\nend\n".repeat(2)
    for command in ["mask color", "watch n[", "mark now", "summary now"] {
      reply = send("ann", "{command}\n")
      expect reply.starts_with("error ") and reply.count("\n") == 1
    }

    expect send("ann", "summary\n") == "summary\nline 1 n1 x2 tick\nsilent 1 n2\nend\n"
    _ = send("ann", each("watch n1\n", "watch n[1-2]\n", "mask none\n"))
    expect send("ann", "summary\n") == no_record
  })
}

// Has this many other operators start records of n9.
fn start_records(count: Int) {
  for i in 0..count {
    expect send("operator-{i}", "watch n9\nmark\n") == "watching 1 n9\nmarked\n"
  }
}

test "a ninth operator can't have a record until one of the eight has ended" {
  with_window("300ms", () => {
    start_records(8)
    _ = send("ann", "watch n1\n")
    _ = send("n1", "node n1\nup\n")
    expect send("ann", "mark\nsummary\n") == too_many_records + no_record
    expect receive("ann") == "line 1 n1 x1 up\nend\n"
    expect send("operator-0", "mark\n") == "marked\n"
    expect send("ann", "mark\n") == too_many_records

    ending = each("", "watch n9\n", "mask none\n", "quit\n")
    if ending == "" { close("operator-0") } else { _ = send("operator-0", ending) }
    wait(10ms)
    expect send("ann", "mark\n") == "marked\n"
  })
}

test "of ten operators who mark at once, exactly eight get records" {
  with_window("20s", () => {
    for i in 0..10 { _ = send("operator-{i}", "watch n1\n") }

    _ = send("n1", "node n1\nup\n")
    replies = simulate(only: [], () => tasks.map_index(10, i => send("operator-{i}", "mark\n", 5s)))
    expect replies.count(reply => reply == "line 1 n1 x1 up\nend\nmarked\n") == 8
    expect replies.count(reply => reply == too_many_records) == 2
  })
}

test "a summary calls a node unsure while a flood is holding back its first line" {
  with_server(() => {
    _ = send("ann", "watch n[3-5]\nmark\n")
    stall_agents()
    _ = send("n3", "node n3\nECC error\n")
    expect send("ann", "summary\n") == "summary\nsilent 2 n[4-5]\nunsure 1 n3\nend\n"

    _ = send("n4", "node n4\nup\n")
    report = "line 1 n4 x1 up\nsilent 1 n5\nunsure 1 n3\nend\n"
    expect send("ann", "summary\n") == "{report}summary\n{report}"
    expect send("ann", "summary without ECC\n") == "summary without 0\n{report}"

    wait(6s)
    expect send("ann", "summary\n").ends_with("x1 ECC error\nsilent 1 n5\nend\n")
  })
}

test "a window that filled up is all in the summary, and makes nobody unsure afterward" {
  with_window("20s", () => {
    _ = send("ann", "watch n[1-2]\nmark\n")
    _ = send("n1", "node n1\n" + "x\n".repeat(1_100_000))
    expect receive("ann").ends_with("unsure 1 n2\nend\n")
    expect send("ann", "summary\n").ends_with("summary\nline 1 n1 x1100000 x\nsilent 1 n2\nend\n")
  })
}

// Has n1 send lines that are all different, and a little too much for a record. Returns their rows.
fn overflow_record() -> Text {
  lines = List.filled_by(48 * 128 + 1, i => "{i.zero_pad(8192 - 64)}\n")
  _ = send("n1", "node n1\n{lines.join("")}")
  lines.map(line => "line 1 n1 x1 {line}").join("")
}

test "a record that grows too large is dropped and gives up its place, and the reports go on" {
  with_window("300ms", () => {
    start_records(7)
    _ = send("ann", "watch n1\nmark\n")
    rows = overflow_record()
    expect receive("ann").replace("end\n", "") == rows
    expect send("ann", "summary\nsummary\n") == outgrown + outgrown

    expect send("bob", "watch n9\nmark\n") == "watching 1 n9\nmarked\n"
    expect send("ann", "mark\nsummary\n") == too_many_records + outgrown
    expect send("bob", "mask none\nsummary\n") == "masking none\n{no_record}"

    expect send("ann", "mark\n") == "marked\n"
    _ = send("n1", "up\n")
    expect receive("ann") == "line 1 n1 x1 up\nend\n"
    expect send("ann", "summary\n") == "summary\nline 1 n1 x1 up\nend\n"
  })
}

test "if the open window is too much for the record, `summary` is refused and leaves it open" {
  with_window("20s", () => {
    _ = send("ann", "watch n1\nmark\n")
    rows = overflow_record()
    expect send("ann", each("summary\n", "summary without 0\n"), 1s) == outgrown
    _ = send("n1", "up\n")
    expect send("ann", "", 25s) == "{rows}line 1 n1 x1 up\nend\n"
  })
}

test "a new mark isn't dropped for lines that were too much for the last one" {
  with_window("20s", () => {
    start_records(7)
    _ = send("ann", "watch n1\nmark\n")
    rows = overflow_record()
    expect send("ann", "mark\nsummary\n", 1s) == "{rows}end\nmarked\nsummary\nsilent 1 n1\nend\n"
    expect send("bob", "watch n9\nmark\n") == "watching 1 n9\n{too_many_records}"
  })
}

// Reads an operator's rows, and checks each summary against the reports since the last `marked`.
// Returns all the lines that the reports gave each of the nodes.
fn check_summaries(text: Str, nodes: [Str]) -> List<List<Text>> {
  no_lines = nodes.map(_ => List<Text>())
  var reported = no_lines, since_mark = copy no_lines, in_report = copy no_lines, is_summary = false
  for row in text.lines() {
    match row.split(' ').list() {
      ["marked"] => since_mark = copy no_lines
      ["summary"] => is_summary = true
      ["line", _, range, times, ..] => {
        line = row.split_n(' ', 5).get(4) else panic("no text")
        count = times[1..].to_int() else panic("no count")
        speakers = selection.parse(range) catch _ { panic("a label can't be read") }
        for i, node in nodes {
          if speakers.has(node) { in_report[i].grow_by(count, line) }
        }
      }
      ["end"] => {
        if is_summary {
          expect in_report == since_mark
        } else {
          for i, lines in in_report {
            reported[i].extend(lines)
            since_mark[i].extend(lines)
          }
        }

        in_report = copy no_lines
        is_summary = false
      }
      else => {}
    }
  }

  reported
}

test "while nodes publish and operators mark, each summary has just what the reports have given" {
  with_window("300ms", () => {
    nodes: List<Str> = ["n0", "n1"]
    connect_agents(nodes)
    _ = send("operator-0", "watch n[0-1]\nmask time\nmark\n")
    _ = send("operator-1", "watch n[0-1]\nmark\n")
    commands: List<Str> = ["summary", "summary", "mark", "summary"]
    steps = [0, 0, 1, 2]
    replies = simulate(only: [], () => tasks.map_index(4, i => {
      var text = ""
      for at, step in steps {
        if i < 2 {
          text.add(send("operator-{i}", "{commands[at]}\n", 0s))
        } else {
          _ = send(nodes[i - 2], "[{at}.0] step {step}\n", 0s)
        }
      }

      text
    }))

    for i in 0..2 {
      text = replies[i] + receive_all("operator-{i}") + send("operator-{i}", "summary\n")
      expect text.count("summary\n") == 4
      sent =
        List.filled_by(4, at => "{if i == 0 { `\{time}` } else { "[{at}.0]" }} step {steps[at]}")
      expect check_summaries(text, nodes) == [sent, sent]
    }
  })
}

// Has ann send these commands and `mark`, and read the reports of what n1, n2 and so on then send.
fn record_output(commands: Str, outputs: [Str]) {
  expect send("ann", "{commands}\nmark\n").ends_with("marked\n")
  for i, output in outputs { _ = send("n{i + 1}", "node n{i + 1}\n{output}") }

  expect receive("ann").ends_with("end\n")
}

test "nodes that start a boot again don't have it repeated, in a report or in a summary" {
  with_window("500ms", () => {
    nodes: List<Str> = ["n1", "n2", "n3", "n4", "n5", "n6", "n7"]
    steps = List.filled_by(8, i => "s{i + 1}")
    sent = List.filled_by(7, i => steps[..i + 1] + steps)
    _ = send("ann", "watch n[1-7]\nmark\n")
    for i, node in nodes { _ = send(node, "node {node}\n{sent[i].join("\n")}\n") }

    report = receive("ann")
    expect report.count("line ") == 15 and not report.contains("different")
    expect report.ends_with(steps.map(step => "line 7 n[1-7] x1 {step}\n").join("") + "end\n")
    expect check_summaries(report, nodes) == sent
    expect send("ann", "summary\n") == "summary\n{report}"
  })
}

test "without the noise, a summary finds the different node, and the next plain one is as before" {
  with_window("300ms", () => {
    between: List<Str> = ["", "audit: 17\n", "audit: 18\naudit: 18\n", "ECC error\n"]
    outputs = between.map(lines => "Booting\n{lines}Ready\n")
    record_output("watch n[1-5]", outputs.map(output => output[..]))
    plain = send("ann", "summary\n")
    expect plain.count("audit:") == 2 and not plain.contains("different")
    expect send("ann", "summary without audit:\n")
      == "summary without 3\nline 4 n[1-4] x1 Booting\nline 1 n4 x1 ECC error\n"
        + "line 4 n[1-4] x1 Ready\ndifferent 1 n4\nsilent 1 n5\nend\n"
    expect send("ann", "summary\n") == plain

    _ = send("n1", "audit: 19\n")
    expect receive("ann") == "line 1 n1 x1 audit: 19\nsilent 4 n[2-5]\nend\n"
  })
}

test "a text is looked for exactly, and not in the label, and a line is left out only once" {
  with_window("300ms", () => {
    lines: List<Str> = ["tick", "audit: 1", "tick", "Audit: 2", "eth0 up", "eth1 up"]
    record_output("watch n1", [lines.join("\n") + "\n"])
    expect send("ann", "summary without audit:|eth0 up\n")
      == "summary without 2\nline 1 n1 x2 tick\n{one_report(["Audit: 2", "eth1 up"])}"
    expect send("ann", "summary without eth.|n1|x1\n") == "summary without 0\n{one_report(lines)}"
    expect send("ann", "summary without audit|audit: 1\n")
      == "summary without 1\nline 1 n1 x2 tick\n{one_report(lines[3..])}"
  })
}

test "a text is looked for in the masked and escaped line" {
  with_window("300ms", () => {
    record_output("watch n1\nmask time,name", ["[1.0] n1 up\n[2.0] ready\n\x1b[0m\n"])
    expect send("ann", `summary without \{name} up|\x1b` + "\n")
      == "summary without 2\n{one_report([`\{time} ready`])}"
    expect send("ann", "summary without 1.0\n")
      == "summary without 0\n{one_report([`\{time} \{name} up`, `\{time} ready`, `\x1b[0m`])}"
  })
}

test "a text can match part of a mask or of an escape" {
  with_window("1h", () => {
    _ = send("ann", "watch n[1-3]\nmask name\nmark\n")
    _ = send("n1", "node n1\nn1 up\n")
    _ = send("n2", "node n2\n\x1b[0m\nReady\n")
    expect send("ann", "summary without name|x1b\n")
      == "line 1 n1 x1 \\\{name} up\nline 1 n2 x1 \\x1b[0m\nline 1 n2 x1 Ready\nsilent 1 n3\nend\n"
        + "summary without 2\nline 1 n2 x1 Ready\nnoise 1 n1\nsilent 1 n3\nend\n"
  })
}

test "the texts are the bytes after one space, up to the line's ending" {
  with_window("300ms", () => {
    record_output("watch n1", ["a\n a\na \nwithout \u{fffd}\n"])
    for (command, left_out) in [
      ("summary without  a\n", 1),
      ("summary without a \r\n", 1),
      ("summary without  \n", 3),
      (" summary  without without\n", 1),
    ] {
      expect send("ann", command).starts_with("summary without {left_out}\n")
    }

    not_utf8 = concat(["summary without ", List.filled(each(1, 200), u8(0xff)), "\n"])
    expect write_bytes("ann", not_utf8, 10ms).bytes().starts_with("summary without 0\n")
  })
}

test "each piece is judged alone" {
  with_window("300ms", () => {
    record_output("watch n1", ["up\naudit: 1"])
    wait(3s)
    _ = send("n1", "7\n", 1s)
    _ = receive("ann")
    expect send("ann", "summary without 17\n").starts_with("summary without 0\n")
    expect send("ann", "summary without audit: 1\\\n")
      == "summary without 1\n{one_report(["up", "7"])}"
  })
}

test "a refused `summary without` leaves the window open, and an accepted one reports all of it" {
  with_window("20s", () => {
    _ = send("ann", "watch n1\nmark\n")
    _ = send("n1", "node n1\nup\naudit: 1\n")
    for rest in ["", " ", "\ta", " a||b", " a|", " a{"|a".repeat(16)}", " {"a".repeat(201)}"] {
      expect send("ann", "summary without{rest}\n") == "error {noise.rule}\n"
    }

    expect send("ann", "summary with a\n") == "error send `summary` or `summary without TEXTS`\n"
    expect send("ann", "summary without audit\n")
      == "{one_report(["up", "audit: 1"])}summary without 1\n{one_report(["up"])}"
    expect send("ann", "watch n1\nsummary without audit\n") == "watching 1 n1\n{no_record}"
  })
}

test "a node that sent only noise is in a row of its own, and none of its lines is shown" {
  with_window("500ms", () => {
    only_noise = "audit: x\n".repeat(5)
    record_output("watch n[1-5]", [only_noise, "audit: x\nup\n", "up\n", "up\nECC error\n"])
    lines = "line 3 n[2-4] x1 up\nline 1 n4 x1 ECC error\n"
    expect send("ann", "summary without audit:\n")
      == "summary without 6\n{lines}different 1 n4\nnoise 1 n1\nsilent 1 n5\nend\n"
    expect send("ann", "summary\n")
      == "summary\nline 2 n[1-2] x1 audit: x\nline 1 n1 x4 audit: x\n{lines}silent 1 n5\nend\n"
  })
}

test "nodes that sent only noise make no majority, and may leave no line at all" {
  with_window("500ms", () => {
    record_output("watch n[1-5]", ["audit: x\n", "audit: x\n", "audit: x\n", "up\n", "up\n"])
    expect send("ann", "summary without audit:\n")
      == "summary without 3\nline 2 n[4-5] x1 up\nnoise 3 n[1-3]\nend\n"
    expect send("ann", "summary without audit:|up\n") == "summary without 5\nnoise 5 n[1-5]\nend\n"
  })
}

test "operators who ask at once each have only their own texts left out" {
  with_window("20s", () => {
    for i in 0..3 { _ = send("operator-{i}", "watch n1\nmark\n") }

    _ = send("n1", "node n1\na\nb\n")
    commands: List<Str> = ["summary without a\n", "summary without b\n", "summary\n"]
    replies =
      simulate(only: [], () => tasks.map_index(3, i => send("operator-{i}", commands[i], 0s)))
    both = one_report(["a", "b"])
    expect List.filled_by(3, i => replies[i] + receive_all("operator-{i}")) == [
      "{both}summary without 1\n{one_report(["b"])}",
      "{both}summary without 1\n{one_report(["a"])}",
      "{both}summary\n{both}",
    ]
  })
}
