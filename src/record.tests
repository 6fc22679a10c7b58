import ./selection

fn record_of(watched: Str) -> Record { Record(Frozen.of(selection.parse(watched))) }

fn post(node: Str, lines: Str) -> Frozen<Post> { Frozen.of(Post { node, lines }) }

// Returns false if there's no room for the posts.
fn Record.takes(edit self, posts: [Frozen<Post>]) -> Bool {
  @add(@growth(posts) else return false)
  true
}

test "a record with no lines has a summary too" {
  expect record_of("n[1-3]").summary(Set.of(["n2"])) == "silent 2 n[1,3]\nunsure 1 n2\nend\n"
}

test "a node that was only late isn't different, and one that stopped early is" {
  var record = record_of("n[1-4]")
  expect record.takes([post("n1", "a\nb\n"), post("n2", "a\n"), post("n3", "a\n")])
  expect record.takes([post("n2", "b\n")])
  expect record.summary(Set())
    == "line 3 n[1-3] x1 a\nline 2 n[1-2] x1 b\ndifferent 1 n3\nsilent 1 n4\nend\n"
}

type Node = n1 | n2 | n02 | n3
type Line = a | b | c | end

test "a summary is the report of all the lines, wherever the windows closed" (
  windows: List<List<(Node, Line)>>,
  held: List<Node>,
) {
  var record = record_of("n[1-3,02]"), so_far = List<Frozen<Post>>()
  held_names = Set.of(held.map(node => "{node.name}"))
  for window in windows {
    posts = window.map(((node, line)) => post(node.name, "{line.name}\n"))
    expect record.takes(posts)
    so_far.extend(posts)
    if so_far.is_empty() { continue }
    expect record.summary(held_names) == report.render(record.watched, so_far, held_names)
  }
}

fn noise_of(texts: Str) -> Noise { noise.parse(" {texts}") else panic("refused") }

test "without the noise, it's the report of the other lines, and a row of the nodes that have none" (
  windows: List<List<(Node, Line)>>,
  held: List<Node>,
) {
  var record = record_of("n[1-4,02]"), rest = List<(Node, Line)>(), speakers = List<Node>()
  held_names = Set.of(held.map(node => "{node.name}"))
  for window in windows {
    expect record.takes(window.map(((node, line)) => post(node.name, "{line.name}\n")))
    rest.extend(window.filter(((_, line)) => line is :b | :c))
    for (node, _) in window { speakers.push_unique(node) }
  }

  // The order in which the nodes first spoke breaks a fold's ties.
  rest.sort_by(((node, _)) => speakers.find(node) else panic("it spoke"))
  noisy = Set.of(speakers.map(node => "{node.name}"))
    .difference(Set.of(rest.map(((node, _)) => "{node.name}")))
  var others = Record(Frozen.of(record.watched.difference(noisy)))
  expect others.takes(rest.map(((node, line)) => post(node.name, "{line.name}\n")))

  var rows = others.summary(held_names).lines().map(row => "{row}\n")
  if not noisy.is_empty() {
    at = rows.count(row => row.starts_with("line ") or row.starts_with("different "))
    rows.insert(at, "noise {noisy.size} {selection.format(noisy)}\n")
  }

  expect record.summary_without(noise_of("a|nd|e"), held_names)
    == Filtered { report: rows.join(""), left_out: windows.sum(window => window.size) - rest.size }
}

test "a node that sent only noise isn't different, silent or unsure" {
  var record = record_of("n[1-5]")
  expect record.takes([post("n1", "up\n"), post("n2", "up\na2\n"), post("n3", "a1\na1\na2\n")])
  expect record.summary_without(noise_of("a"), Set.of(["n3", "n5"])) == Filtered {
    report: "line 2 n[1-2] x1 up\nnoise 1 n3\nsilent 1 n4\nunsure 1 n5\nend\n",
    left_out: 4,
  }
}

test "noise doesn't hide the one node that said something else" {
  var record = record_of("n[1-3]")
  expect record.takes([post("n1", "a1\n"), post("n2", "a2\n"), post("n3", "a3\nECC error\n")])
  expect record.summary_without(noise_of("a"), Set()).report
    == "line 1 n3 x1 ECC error\nnoise 2 n[1-2]\nend\n"
}

test "a line adds to the size unless another node sent it in the same place, and a repeat adds 16" {
  var record = record_of("n[1-3]")
  expect record.takes([post("n1", "a\nbb\nbb\n"), post("n2", "a\n")])
    and record.size == 65 + 66 + 16
  expect record.takes([post("n1", "bb\n"), post("n2", "bb\n")]) and record.size == 147 + 16
  expect record.takes([post("n3", "bb\n")]) and record.size == 163 + 66
  expect record.takes([post("n1", "a\n")]) and record.size == 229 + 65
}

test "a record holds exactly 5,000,000 lines" {
  var record = record_of("n[0-99]")
  expect record.takes(
    List.filled_by(100, n => post("n{n}", "\n".repeat(50_000 - if n == 0 { 1 } else { 0 })))
  )
  expect not record.takes([post("n1", "\n"), post("n2", "\n")])
  expect record.takes([post("n2", "\n")]) and not record.takes([post("n2", "\n")])
}

test "a record holds exactly 48 MiB, even if its summary would only alternate two texts" {
  var record = record_of("n[1-2]")
  (a, b) = ("a".repeat(8192 - 64), "b".repeat(8192 - 64))
  expect record.takes([post("n1", "{a}\n{b}\n".repeat(48 * 64 - 1) + "{a}\n")])
  expect not record.takes([post("n1", "{b}b\n")])
  expect record.takes([post("n1", "{b}\n")]) and not record.takes([post("n2", "\n")])
}
