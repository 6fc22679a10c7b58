import ./selection

fn record_of(watched: Str) -> Record { Record(Frozen.of(selection.parse(watched))) }

fn post(node: Str, lines: Str) -> Frozen<Post> { Frozen.of(Post { node, lines }) }

// Returns false if there's no room for the posts.
fn Record.takes(edit self, posts: [Frozen<Post>]) -> Bool {
  @add(@growth(posts) else return false)
  true
}

test "a record with no lines has a summary too" {
  expect record_of("n[1-3]").summary(Set.of(["n2"])) == "silent 2 n[1,3]\nunsure 1 n2\nend\n"
}

test "a node that was only late isn't different, and one that stopped early is" {
  var record = record_of("n[1-4]")
  expect record.takes([post("n1", "a\nb\n"), post("n2", "a\n"), post("n3", "a\n")])
  expect record.takes([post("n2", "b\n")])
  expect record.summary(Set())
    == "line 3 n[1-3] x1 a\nline 2 n[1-2] x1 b\ndifferent 1 n3\nsilent 1 n4\nend\n"
}

type Node = n1 | n2 | n02 | n3
type Line = a | b | c | end

test "a summary is the report of all the lines, wherever the windows closed" (
  windows: List<List<(Node, Line)>>,
  held: List<Node>,
) {
  var record = record_of("n[1-3,02]"), so_far = List<Frozen<Post>>()
  held_names = Set.of(held.map(node => "{node.name}"))
  for window in windows {
    posts = window.map(((node, line)) => post(node.name, "{line.name}\n"))
    expect record.takes(posts)
    so_far.extend(posts)
    if so_far.is_empty() { continue }
    expect record.summary(held_names) == report.render(record.watched, so_far, held_names)
  }
}

fn noise_of(texts: Str) -> Noise { noise.parse(" {texts}") else panic("refused") }

test "without the noise, it's the report of a window that had only the other lines" (
  windows: List<List<(Node, Line)>>,
  held: List<Node>,
) {
  var record = record_of("n[1-4,02]"), left = List<Frozen<Post>>(), left_out = 0
  held_names = Set.of(held.map(node => "{node.name}"))

  // The next tests have nodes that send nothing but noise.
  last_window = Node.all.map(node => (node, Line.c))
  for window in windows + [last_window] {
    expect record.takes(window.map(((node, line)) => post(node.name, "{line.name}\n")))
    for (node, line) in window {
      is_noise = line is :a | :end
      if is_noise { left_out += 1 }

      // An empty post keeps the order in which the nodes first spoke, which breaks a fold's ties.
      left.push(post(node.name, if is_noise { "" } else { "{line.name}\n" }))
    }
  }

  expect record.summary_without(noise_of("a|nd|e"), held_names)
    == Filtered { report: report.render(record.watched, left, held_names), left_out }
}

test "a node that sent only noise keeps its first line, so it's neither silent nor unsure" {
  var record = record_of("n[1-5]")
  expect record.takes([post("n1", "up\n"), post("n2", "up\na2\n"), post("n3", "a1\na1\na2\n")])
  expect record.summary_without(noise_of("a"), Set.of(["n3", "n5"])) == Filtered {
    report: "line 2 n[1-2] x1 up\nline 1 n3 x1 a1\ndifferent 1 n3\nsilent 1 n4\nunsure 1 n5\nend\n",
    left_out: 3,
  }
}

test "the noise that nodes keep doesn't hide the one that said something else" {
  var record = record_of("n[1-3]")
  expect record.takes([post("n1", "a1\n"), post("n2", "a2\n"), post("n3", "a3\nECC error\n")])
  expect record.summary_without(noise_of("a"), Set()).report.ends_with("different 1 n3\nend\n")
}

test "a line adds to the size unless another node sent it in the same place, and a repeat adds 16" {
  var record = record_of("n[1-3]")
  expect record.takes([post("n1", "a\nbb\nbb\n"), post("n2", "a\n")])
    and record.size == 65 + 66 + 16
  expect record.takes([post("n1", "bb\n"), post("n2", "bb\n")]) and record.size == 147 + 16
  expect record.takes([post("n3", "bb\n")]) and record.size == 163 + 66
  expect record.takes([post("n1", "a\n")]) and record.size == 229 + 65
}

test "a record holds exactly 5,000,000 lines" {
  var record = record_of("n[0-99]")
  expect record.takes(
    List.filled_by(100, n => post("n{n}", "\n".repeat(50_000 - if n == 0 { 1 } else { 0 })))
  )
  expect not record.takes([post("n1", "\n"), post("n2", "\n")])
  expect record.takes([post("n2", "\n")]) and not record.takes([post("n2", "\n")])
}

test "a record holds exactly 48 MiB, even if its summary would only alternate two texts" {
  var record = record_of("n[1-2]")
  (a, b) = ("a".repeat(8192 - 64), "b".repeat(8192 - 64))
  expect record.takes([post("n1", "{a}\n{b}\n".repeat(48 * 64 - 1) + "{a}\n")])
  expect not record.takes([post("n1", "{b}b\n")])
  expect record.takes([post("n1", "{b}\n")]) and not record.takes([post("n2", "\n")])
}
