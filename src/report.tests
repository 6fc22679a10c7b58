import ./selection

fn rendered(watched: Str, posts: [(Str, Str)]) -> List<Text> {
  frozen = posts.map(((node, lines)) => Frozen.of(Post { node, lines }))
  render(selection.parse(watched), frozen, Set()).lines().map(line => "{line}")
}

test "identical lines fold, however the nodes' posts were split and interleaved" {
  posts = [("n02", "boot\n"), ("n01", "boot\nup\n"), ("n03", "boot\nECC\nup\n"), ("n02", "up\n")]
  expect rendered("n[01-05]", posts) == [
    "line 3 n[01-03] x1 boot",
    "line 1 n03 x1 ECC",
    "line 3 n[01-03] x1 up",
    "different 1 n03",
    "silent 2 n[04-05]",
    "end",
  ]
}

test "a repeated line is counted for each node" {
  posts = [("n1", "retry\nretry\n"), ("n2", "retry\n".repeat(5)[..])]
  expect rendered("n[1-2]", posts) == ["line 2 n[1-2] x2 retry", "line 1 n2 x3 retry", "end"]
}

test "a node is different if it skips, repeats or reorders the usual lines" {
  odd = each("a\n", "a\nb\nb\n", "b\na\n")
  expect rendered("n[1-3]", [("n1", odd), ("n2", "a\nb\n"), ("n3", "a\nb\n")]).has("different 1 n1")
}

test "nobody is different when only half agree" {
  report = rendered("n[1-4]", [("n1", "a\n"), ("n2", "a\n"), ("n3", "b\n"), ("n4", "c\n")])
  expect report == ["line 2 n[1-2] x1 a", "line 1 n3 x1 b", "line 1 n4 x1 c", "end"]
}

test "an empty line, and one with a byte order mark, are lines like any other" {
  expect rendered("n1", [("n1", "\u{feff}a\n\n")])
    == ["line 1 n1 x1 \u{feff}a", "line 1 n1 x1 ", "end"]
}

table Node | spelling: Str {
  one      | "n1"
  two      | "n2"
  padded   | "n02"
  ten      | "n10"
  other    | "r1n1"
}

table Line   | spelling: Str {
  empty      | ""
  word       | "up"
  like_end   | "end"
  like_count | "x2 up"
}

// Reads a report as an operator would, and returns the lines that it credits to a node.
fn lines_credited_to(node: Str, report: Str) -> List<Text> {
  var lines = List<Text>()
  for row in report.lines() {
    words = row.split(' ').list()
    ["line", count, range, times, ..] = words else continue
    nodes = selection.parse(range) catch _ { panic("a label can't be read") }
    if count != "{nodes.size}" { panic("a label has the wrong count") }
    if not nodes.has(node) { continue }
    for _ in 0..(times[1..].to_int() else panic("no count")) { lines.push(words[4..].join(" ")) }
  }

  lines
}

fn nodes_called(kind: Str, report: Str) -> Set<Text> {
  row = report.lines().first_where(row => row.starts_with(kind)) else return Set()
  selection.parse(row.split(' ').get(2) else panic("no range"))
}

test "a report gives each node's lines, and says who was silent, unsure or different" (
  first: (Node, Line),
  others: List<(Node, Line)>,
  held: List<Node>,
) {
  sent = [first] + others
  posts = sent.map(((node, line)) => {
    Frozen.of(Post { node: node.spelling, lines: "{line.spelling}\n" })
  })

  watched = Set.of(Node.all.map(node => "{node.spelling}"))
  report = render(watched, posts, Set.of(held.map(node => "{node.spelling}") + ["unwatched"]))
  expect watched.has_all(nodes_called("unsure", report))

  said = Node.all.map(node => {
    sent.filter(((sender, _)) => sender == node).map(((_, line)) => "{line.spelling}")
  })

  spoken = said.filter(lines => not lines.is_empty())
  usual = spoken.first_where(lines => 2 * spoken.count(other => other == lines) > spoken.size)
  for i, node in Node.all {
    expect lines_credited_to(node.spelling, report) == said[i]
    expect nodes_called("silent", report).has(node.spelling)
      == (said[i].is_empty() and not held.has(node))
    expect nodes_called("unsure", report).has(node.spelling)
      == (said[i].is_empty() and held.has(node))
    expect nodes_called("different", report).has(node.spelling)
      == (not said[i].is_empty() and usual is some(lines) and lines != said[i])
  }
}
