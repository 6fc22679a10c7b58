// Each word of a text is a line of one speaker. A group is shown as `line:speakers:times`.
fn folded(texts: [Str], plan: [List<Size>]) -> Text {
  groups = fold(texts.map(text => text.words().list()), plan)
  groups
    .map(group => "{group.line}:{group.speakers.map(n => "{n}").join("")}:{group.times}")
    .join(" ")
}

test "speakers in one step share a line" {
  expect folded(["a b", "a x b"], [[0, 1], [1], [0, 1]]) == "a:01:1 x:1:1 b:01:1"
}

test "a repeated line is counted each time" {
  expect folded(["a a", "a a a a a"], [[0, 1], [0, 1], [1], [1], [1]]) == "a:01:2 a:1:3"
}

test "a bad plan folds less, but loses and reorders nothing" {
  expect folded(["a b", "b a"], [[0, 1], [0, 1], [0, 1]]) == "a:0:1 b:01:1 a:1:1"
  expect folded(["a a", "a"], [[], [0, 0]]) == "a:0:2 a:1:1"
  expect folded(["a b", "a"], []) == "a:0:1 b:0:1 a:1:1"
}
