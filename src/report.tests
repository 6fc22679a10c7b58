fn rendered(posts: [(Str, Str)]) -> List<Text> {
  text = render(posts.map(((node, lines)) => Frozen.of(Post { node, lines })))
  text.lines().map(line => "{line}")
}

test "identical lines fold, however the nodes' posts were split and interleaved" {
  posts = [("n02", "boot\n"), ("n01", "boot\nup\n"), ("n03", "boot\nECC\nup\n"), ("n02", "up\n")]
  expect rendered(posts)
    == ["line 3 n[01-03] x1 boot", "line 1 n03 x1 ECC", "line 3 n[01-03] x1 up", "end"]
}

test "a repeated line is counted for each node" {
  posts = [("n1", "retry\nretry\n"), ("n2", "retry\n".repeat(5)[..])]
  expect rendered(posts) == ["line 2 n[1-2] x2 retry", "line 1 n2 x3 retry", "end"]
}

test "an empty line, and one with a byte order mark, are lines like any other" {
  expect rendered([("n1", "\u{feff}a\n\n")]) == ["line 1 n1 x1 \u{feff}a", "line 1 n1 x1 ", "end"]
}

table Node | spelling: Str {
  one      | "n1"
  two      | "n2"
  padded   | "n02"
  ten      | "n10"
  other    | "r1n1"
}

table Line   | spelling: Str {
  empty      | ""
  word       | "up"
  like_end   | "end"
  like_count | "x2 up"
}

// Reads a report as an operator would, and returns the lines that it credits to a node.
fn lines_credited_to(node: Str, report: Str) -> List<Text> {
  var lines = List<Text>()
  for row in report.lines() {
    words = row.split(' ').list()
    ["line", count, range, times, ..] = words else continue
    nodes = selection.parse(range) catch _ { panic("a label can't be read") }
    if count != "{nodes.size}" { panic("a label has the wrong count") }
    if not nodes.has(node) { continue }
    for _ in 0..(times[1..].to_int() else panic("no count")) { lines.push(words[4..].join(" ")) }
  }

  lines
}

test "each node's lines can be read back from a report" (sent: List<(Node, Line)>) {
  report = render(sent.map(((node, line)) => {
    Frozen.of(Post { node: node.spelling, lines: "{line.spelling}\n" })
  }))

  for node in Node.all {
    expect lines_credited_to(node.spelling, report)
      == sent.filter(((sender, _)) => sender == node).map(((_, line)) => "{line.spelling}")
  }
}
