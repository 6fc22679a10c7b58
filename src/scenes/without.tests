// The command `summary without`.
import tasks
import server/scenarios { wait, write_bytes }
import ../main { with_window }
import ../noise
import ./clients { no_record, one_report, receive, receive_all, send }

with scenarios

// Has ann send these commands and `mark`, and read the reports of what n1, n2 and so on then send.
fn record_output(commands: Str, outputs: [Str]) {
  expect send("ann", "{commands}\nmark\n").ends_with("marked\n")
  for i, output in outputs { _ = send("n{i + 1}", "node n{i + 1}\n{output}") }

  expect receive("ann").ends_with("end\n")
}

test "without the noise, a summary finds the different node, and the next plain one is as before" {
  with_window("300ms", () => {
    between: List<Str> = ["", "audit: 17\n", "audit: 18\naudit: 18\n", "ECC error\n"]
    outputs = between.map(lines => "Booting\n{lines}Ready\n")
    record_output("watch n[1-5]", outputs.map(output => output[..]))
    plain = send("ann", "summary\n")
    expect plain.count("audit:") == 2 and not plain.contains("different")
    expect send("ann", "summary without audit:\n")
      == "summary without 3\nline 4 n[1-4] x1 Booting\nline 1 n4 x1 ECC error\n"
        + "line 4 n[1-4] x1 Ready\ndifferent 1 n4\nsilent 1 n5\nend\n"
    expect send("ann", "summary\n") == plain

    _ = send("n1", "audit: 19\n")
    expect receive("ann") == "line 1 n1 x1 audit: 19\nsilent 4 n[2-5]\nend\n"
  })
}

test "a node that sent only noise is in a row of its own, and none of its lines is shown" {
  with_window("500ms", () => {
    only_noise = "audit: x\n".repeat(5)
    record_output("watch n[1-5]", [only_noise, "audit: x\nup\n", "up\n", "up\nECC error\n"])
    lines = "line 3 n[2-4] x1 up\nline 1 n4 x1 ECC error\n"
    expect send("ann", "summary without audit:\n")
      == "summary without 6\n{lines}different 1 n4\nnoise 1 n1\nsilent 1 n5\nend\n"
    expect send("ann", "summary\n")
      == "summary\nline 2 n[1-2] x1 audit: x\nline 1 n1 x4 audit: x\n{lines}silent 1 n5\nend\n"
  })
}

test "nodes that sent only noise make no majority, and may leave no line at all" {
  with_window("500ms", () => {
    record_output("watch n[1-5]", ["audit: x\n", "audit: x\n", "audit: x\n", "up\n", "up\n"])
    expect send("ann", "summary without audit:\n")
      == "summary without 3\nline 2 n[4-5] x1 up\nnoise 3 n[1-3]\nend\n"
    expect send("ann", "summary without audit:|up\n") == "summary without 5\nnoise 5 n[1-5]\nend\n"
  })
}

test "a text is looked for exactly, and not in the label, and a line is left out only once" {
  with_window("300ms", () => {
    lines: List<Str> = ["tick", "audit: 1", "tick", "Audit: 2", "eth0 up", "eth1 up"]
    record_output("watch n1", [lines.join("\n") + "\n"])
    expect send("ann", "summary without audit:|eth0 up\n")
      == "summary without 2\nline 1 n1 x2 tick\n{one_report(["Audit: 2", "eth1 up"])}"
    expect send("ann", "summary without eth.|n1|x1\n") == "summary without 0\n{one_report(lines)}"
    expect send("ann", "summary without audit|audit: 1\n")
      == "summary without 1\nline 1 n1 x2 tick\n{one_report(lines[3..])}"
  })
}

test "a text is looked for in the masked and escaped line" {
  with_window("300ms", () => {
    record_output("watch n1\nmask time,name", ["[1.0] n1 up\n[2.0] ready\n\x1b[0m\n"])
    expect send("ann", `summary without \{name} up|\x1b` + "\n")
      == "summary without 2\n{one_report([`\{time} ready`])}"
    expect send("ann", "summary without 1.0\n")
      == "summary without 0\n{one_report([`\{time} \{name} up`, `\{time} ready`, `\x1b[0m`])}"
  })
}

test "a text can match part of a mask or of an escape" {
  with_window("1h", () => {
    _ = send("ann", "watch n[1-3]\nmask name\nmark\n")
    _ = send("n1", "node n1\nn1 up\n")
    _ = send("n2", "node n2\n\x1b[0m\nReady\n")
    expect send("ann", "summary without name|x1b\n")
      == "line 1 n1 x1 \\\{name} up\nline 1 n2 x1 \\x1b[0m\nline 1 n2 x1 Ready\nsilent 1 n3\nend\n"
        + "summary without 2\nline 1 n2 x1 Ready\nnoise 1 n1\nsilent 1 n3\nend\n"
  })
}

test "the texts are the bytes after one space, up to the line's ending" {
  with_window("300ms", () => {
    record_output("watch n1", ["a\n a\na \nwithout \u{fffd}\n"])
    for (command, left_out) in [
      ("summary without  a\n", 1),
      ("summary without a \r\n", 1),
      ("summary without  \n", 3),
      (" summary  without without\n", 1),
    ] {
      expect send("ann", command).starts_with("summary without {left_out}\n")
    }

    not_utf8 = concat(["summary without ", List.filled(each(1, 200), u8(0xff)), "\n"])
    expect write_bytes("ann", not_utf8, 10ms).bytes().starts_with("summary without 0\n")
  })
}

test "each piece is judged alone" {
  with_window("300ms", () => {
    record_output("watch n1", ["up\naudit: 1"])
    wait(3s)
    _ = send("n1", "7\n", 1s)
    _ = receive("ann")
    expect send("ann", "summary without 17\n").starts_with("summary without 0\n")
    expect send("ann", "summary without audit: 1\\\n")
      == "summary without 1\n{one_report(["up", "7"])}"
  })
}

test "a refused `summary without` leaves the window open, and an accepted one reports all of it" {
  with_window("20s", () => {
    _ = send("ann", "watch n1\nmark\n")
    _ = send("n1", "node n1\nup\naudit: 1\n")
    for rest in ["", " ", "\ta", " a||b", " a|", " a{"|a".repeat(16)}", " {"a".repeat(201)}"] {
      expect send("ann", "summary without{rest}\n") == "error {noise.rule}\n"
    }

    expect send("ann", "summary with a\n") == "error send `summary` or `summary without TEXTS`\n"
    expect send("ann", "summary without audit\n")
      == "{one_report(["up", "audit: 1"])}summary without 1\n{one_report(["up"])}"
    expect send("ann", "watch n1\nsummary without audit\n") == "watching 1 n1\n{no_record}"
  })
}

test "operators who ask at once each have only their own texts left out" {
  with_window("20s", () => {
    for i in 0..3 { _ = send("operator-{i}", "watch n1\nmark\n") }

    _ = send("n1", "node n1\na\nb\n")
    commands: List<Str> = ["summary without a\n", "summary without b\n", "summary\n"]
    replies =
      simulate(only: [], () => tasks.map_index(3, i => send("operator-{i}", commands[i], 0s)))
    both = one_report(["a", "b"])
    expect List.filled_by(3, i => replies[i] + receive_all("operator-{i}")) == [
      "{both}summary without 1\n{one_report(["b"])}",
      "{both}summary without 1\n{one_report(["a"])}",
      "{both}summary\n{both}",
    ]
  })
}
