import random
import ./fold { fold }

// Each word of a text is a line of one speaker. Returns the folded lines.
fn folded(texts: [Str], weights: [Size]) -> Text {
  transcripts = texts.map(text => text.words().list())
  fold(transcripts, plan(transcripts, weights)).map(group => group.line).join(" ")
}

test "an extra or a missing line doesn't split the lines after it" {
  expect folded(["a b c", "a x b c", "a b y c", "a c"], [100, 1, 1, 1]) == "a x b y c"
  expect folded(["a x b c", "a b c"], [1, 100]) == "a x b c"
}

test "when speakers disagree about the order, most nodes' order wins" {
  expect folded(["a b c", "b a c"], [9, 1]) == "a b a c"
  expect folded(["a b c", "b a c"], [1, 9]) == "b a b c"
}

test "a speaker who missed one use of a common line shares the others" {
  expect folded(["a ok b ok c ok", "a b ok c ok"], [9, 1]) == "a ok b ok c ok"
}

test "a speaker's own lines stay together, so its repeats are counted on one line" {
  expect folded(["x x x p", "y y y q"], [1, 1]) == "x p y q"
}

test "a boot is shown once, however often each node retried before it" {
  boot = List.filled_by(20, i => "unit{i}").join(" ")
  texts = List.filled_by(50, i => "{"retry ".repeat(i + 1)}{boot} retry")
  expect folded(texts.map(text => text[..]), List.filled(50, 1))
    == "{"retry ".repeat(50)}{boot} retry"
}

// Services start in parallel, so real nodes boot in slightly different orders.
test "a boot that's a little out of order on every node still folds" {
  script = List.filled_by(200, i => if i % 10 == 0 { "ok" } else { "unit {i}" })
  var rng = random.new(1), transcripts = List<List<Str>>()
  for _ in 0..500 {
    var lines = script.map(line => line[..])
    for _ in 0..20 {
      at = rng.below(199)
      lines.swap(at, at + 1)
    }

    transcripts.push(lines)
  }

  expect plan(transcripts, List.filled(500, 1)).size < 800
}

type Word = a | b | c | d

test "a plan takes every line, and only puts the same lines together" (speakers: List<List<Word>>) {
  transcripts = speakers.map(words => words.map(word => word.name[..]))
  var said: List<Size> = List.filled(speakers.size, 0)
  for step in plan(transcripts, List.filled_by(speakers.size, i => Size(i % 3 + 1))) {
    word = speakers[step[0]][said[step[0]]]
    expect step.is_sorted()
    for speaker in step {
      expect speakers[speaker][said[speaker]] == word
      said[speaker] += 1
    }
  }

  expect said == speakers.map(words => words.size)
}

test "if speakers agree on the order, each line is shown once, whatever they skip" (
  masks: List<u8>,
) {
  script = "a b c d e f g h".words().list()
  transcripts = masks.map(mask => {
    var lines = List<Str>()
    for bit, line in script {
      if ((Int(mask) >> bit) & 1) == 1 { lines.push(line) }
    }

    lines
  })

  shown = fold(transcripts, plan(transcripts, List.filled(masks.size, 1))).map(group => group.line)
  expect shown.sorted() == script.filter(line => transcripts.any(lines => lines.has(line)))
}

// The script's lines are all different, apart from one that may come anywhere, any number of times.
test "speakers who follow one script take no more rows than it has, whatever they skip" (
  seed: u32,
) {
  var rng = random.new(seed)
  script = List.filled_by(40, i => if rng.below(2) == 0 { "retry" } else { "unit {i}" })
  lines = script.map(line => line[..])
  var transcripts: List<List<Str>> = [lines]
  for _ in 0..rng.below(10) {
    (from, to) = (rng.below(40), rng.below(40))
    var kept = List<Str>()
    for at, line in lines {
      if not (from <= at < to) and rng.below(10) > 0 { kept.push(line) }
    }

    transcripts.push(kept)
  }

  weights = List.filled_by(transcripts.size, _ => Size(1 + rng.below(100)))
  expect fold(transcripts, plan(transcripts, weights)).size <= script.size
}

test "if one speaker's lines include everyone's, in order, there are no more rows than it has lines" (
  script: List<Word>,
  seed: u32,
) {
  var rng = random.new(seed), transcripts = List<List<Str>>()
  lines = script.map(word => word.name[..])
  for _ in 0..rng.below(10) { transcripts.push(lines.filter(_ => rng.below(3) > 0)) }

  transcripts.insert(rng.below(transcripts.size + 1), lines)
  weights = List.filled_by(transcripts.size, _ => Size(1 + rng.below(100)))
  expect fold(transcripts, plan(transcripts, weights)).size <= script.size
}

test "however far each speaker got before it began again, there are no more rows than one has lines" (
  step_count: u8,
  speakers: List<(u8, u8)>,
) {
  script = List.filled_by(step_count % 30 + 1, i => "step {i}")
  steps = script.map(step => step[..])
  transcripts = speakers.map(((got, _)) => steps[..Int(got) % (steps.size + 1)] + steps)
  weights = speakers.map(((_, weight)) => Size(Int(weight) + 1))
  most_lines = transcripts.map(lines => lines.size).max() else 0
  expect fold(transcripts, plan(transcripts, weights)).size <= most_lines
}
