// Turns the posts of one window into the text that an operator reads.
import ./fold { Group, fold, repeated, replay }
import ./notation
import ./outliers
import ./plan { plan }
import ./reading { Row, credited_to, is_called, lines_of, rows_of }
import ./writing { Label, add_end, add_line_row, add_outliers, is_count_of, is_whole, label_of }

part proofs/report

// Lines that arrived together from one node. Each ends with a newline.
pub data Post { node: Text, lines: Text }

// The nodes that sent exactly the same lines in a window. Most of a healthy cluster is one voice,
// so its lines are folded once and not once for each node.
pub data Voice<T> { transcript: T, nodes: List<Text> }

// `held` has the nodes whose lines may be waiting for a later window. The claims are about the text
// itself, as an operator reads it.
pub fn render(watched: Set<Text>, posts: [Frozen<Post>], held: Set<Text>) -> Text {
  require not posts.is_empty()
  proved require every post in posts { watched.has(post.node) }
  spec rows = rows_of(result)

  // Each node is credited with exactly the lines that it sent, in order and with every repeat.
  claim every node: Text { credited_to(rows, node) == lines_of(sent_by(posts, node)) }

  // Nodes that sent the same lines are never split between rows.
  claim every row in rows {
    if row.kind == "line" { keeps_together(row.range, gather(posts)) }
  }

  claim every node: Text {
    is_called(rows, "silent", node)
      == (watched.has(node) and not held.has(node) and posts.all(post => post.node != node))
  }

  claim every node: Text {
    is_called(rows, "unsure", node)
      == (watched.has(node) and held.has(node) and posts.all(post => post.node != node))
  }

  // No watched node goes unmentioned, whichever are held.
  claim every node in watched { reading.is_accounted_for(rows, node) }

  claim every node: Text {
    is_called(rows, "different", node) == outliers.is_different(gather(posts), node)
  }

  // Whatever the nodes print, there's one `end`, and every other row has a true label.
  claim result.ends_with("end\n") and rows.size > 0 and rows[rows.size - 1].kind == "end"
  claim every row in rows[..rows.size - 1] { is_labeled(row, watched) }
  claim every row in rows { row.kind != "noise" }

  transcripts = gather(posts)
  voices = find_voices(transcripts)
  lines = voices.map(voice => split_lines(voice.transcript))
  write(watched, transcripts, voices, lines, noisy: Set(), held: held)
}

// Writes the report of transcripts that may be kept in any form. `lines` has each voice's lines.
// `noisy` has the nodes that have no transcript because all their lines were left out.
pub fn write<T: Key + Copy>(
  watched: Set<Text>,
  transcripts: Map<Text, T>,
  voices: [Voice<T>],
  lines: [List<Str>],
  noisy: Set<Text>,
  held: Set<Text>,
) -> Text {
  proved require are_voices(transcripts, voices) and are_lines_for(lines, voices.size)
  proved require every node, _ in transcripts { watched.has(node) }
  proved require every node in noisy { watched.has(node) and not transcripts.has(node) }
  spec rows = rows_of(result)
  claim credits(rows, voices, lines)
  claim every node: Text { transcripts.has(node) or credited_to(rows, node).size == 0 }
  claim every row in rows {
    if row.kind == "line" {
      keeps_together(row.range, transcripts) and is_among(row.text, lines)
    }
  }

  claim every node: Text {
    is_called(rows, "line", node) == transcripts.has(node)
      and is_called(rows, "noise", node) == noisy.has(node)
      and is_called(rows, "different", node) == outliers.is_different(transcripts, node)
  }

  claim every node: Text {
    is_unheard = watched.has(node) and not transcripts.has(node) and not noisy.has(node)
    is_called(rows, "silent", node) == (is_unheard and not held.has(node))
      and is_called(rows, "unsure", node) == (is_unheard and held.has(node))
  }

  claim if noisy.is_empty() {
    every row in rows { row.kind != "noise" }
  }

  claim result.ends_with("end\n") and rows.size > 0 and rows[rows.size - 1].kind == "end"
  claim every row in rows[..rows.size - 1] { is_labeled(row, watched) }

  var text = write_lines(proof_only(transcripts), voices, lines)
  spec line_rows = rows_of(text)

  prove every node: Text { is_called(line_rows, "line", node) == transcripts.has(node) } by {
    only_named_are_credited(line_rows, node)
  }

  unheard = outliers.unheard(watched, transcripts, noisy)
  add_outliers(edit text, "different", find_different(transcripts, voices))
  add_outliers(edit text, "noise", noisy.keys())
  add_outliers(edit text, "silent", unheard.filter(node => not held.has(node)))
  add_outliers(edit text, "unsure", unheard.filter(node => held.has(node)))
  add_end(edit text)
  text
}

// Each voice has some lines, and none has a newline in it.
pub spec fn are_lines_for(lines: [List<Str>], voice_count: Int) -> Bool {
  lines.size == voice_count and every said in lines {
    said.size > 0 and every line in said { not line.has('\n') }
  }
}

spec fn is_among(text: [u8], lines: [List<Str>]) -> Bool {
  any said in lines {
    any line in said { line.bytes == text }
  }
}

// The rows give each node exactly its voice's lines.
pub spec fn credits<T>(rows: [Row], voices: [Voice<T>], lines: [List<Str>]) -> Bool {
  lines.size == voices.size and every speaker, voice in voices {
    every node in voice.nodes { credited_to(rows, node) == lines[speaker] }
  }
}

// The row is one of the broker's kinds, and its range has only watched nodes, as many as it says.
pub spec fn is_labeled(row: Row, watched: Set<Text>) -> Bool {
  ((row.kind == "line" and row.times >= 1)
      or row.kind == "different"
      or row.kind == "noise"
      or row.kind == "silent"
      or row.kind == "unsure")
    and row.count is some(count)
    and is_count_of(row.range, count)
    and every node: Text {
      if notation.has_node(row.range, node) { watched.has(node) }
    }
}

spec fn keeps_together<T: Equal>(range: [u8], transcripts: Map<Text, T>) -> Bool {
  every a, a_sent in transcripts {
    every b, b_sent in transcripts {
      if a_sent == b_sent { notation.has_node(range, a) == notation.has_node(range, b) }
    }
  }
}

pub spec fn sent_by(posts: [Frozen<Post>], node: Str) -> [u8] {
  last = posts.last() else return []
  before = sent_by(posts[..posts.size - 1], node)
  if last.node == node { before + last.lines.bytes } else { before }
}

// Returns the transcript of each node that spoke.
pub fn gather(posts: [Frozen<Post>]) -> Map<Text, Text> {
  claim has_gathered(result, posts)

  var transcripts = Map<Text, Text>()
  for done, post in posts {
    invariant has_gathered(transcripts, posts[..done])

    transcripts.get_or_insert(post.node, "").add(post.lines)
  }

  transcripts
}

pub spec fn has_gathered(transcripts: Map<Text, Text>, posts: [Frozen<Post>]) -> Bool {
  every node: Text {
    match transcripts.get(node) {
      some(lines) => lines.bytes == sent_by(posts, node) and posts.any(post => post.node == node)
      none => sent_by(posts, node).size == 0 and posts.all(post => post.node != node)
    }
  }
}

// The voice has exactly the nodes that sent its transcript, and each just once.
spec fn is_voice<T: Key + Copy>(transcripts: Map<Text, T>, transcript: T, nodes: [Text]) -> Bool {
  nodes.size == outliers.votes_for(transcripts, transcript)
    and nodes.size > 0
    and every node: Text { nodes.has(node) == (transcripts.get(node) == transcript) }
}

// Each node that spoke is in one voice, with the others that sent the same.
pub spec fn are_voices<T: Key + Copy>(transcripts: Map<Text, T>, voices: [Voice<T>]) -> Bool {
  voices.all_distinct(voice => voice.transcript)
    and (every voice in voices { is_voice(transcripts, voice.transcript, voice.nodes) })
    and every _, transcript in transcripts {
      any voice in voices { voice.transcript == transcript }
    }
}

pub fn find_voices<T: Key + Copy>(transcripts: Map<Text, T>) -> List<Voice<T>> {
  claim are_voices(transcripts, result)

  var nodes_by_transcript = Map<T, List<Text>>()
  for node, transcript in transcripts {
    invariant every lines: T {
      (nodes_by_transcript.get(lines)?.size else 0)
          + _rest.entry_list().count(entry => entry.value == lines)
        == outliers.votes_for(transcripts, lines)
    }

    invariant every lines, nodes in nodes_by_transcript {
      nodes.size > 0 and every other: Text {
        nodes.has(other) == (transcripts.get(other) == lines and not _rest.has(other))
      }
    }

    invariant every other, lines in transcripts {
      _rest.has(other) or nodes_by_transcript.has(lines)
    }

    nodes_by_transcript.get_or_insert(transcript, []).push(node)
  }

  var voices = List<Voice<T>>()
  for (transcript, nodes) in take nodes_by_transcript.into_list() {
    voices.push(Voice { transcript, nodes })
  }

  voices
}

fn find_different<T: Key + Copy>(transcripts: Map<Text, T>, voices: [Voice<T>]) -> List<Text> {
  proved require are_voices(transcripts, voices)
  claim every node: Text { result.has(node) == outliers.is_different(transcripts, node) }

  // Lines that most nodes sent can only be the commonest.
  commonest = voices.max_by(voice => voice.nodes.size) else return []
  outliers.different(transcripts, commonest.transcript)
}

// Returns the `line` rows.
fn write_lines<T: Key + Copy>(
  transcripts: ProofOnly<Map<Text, T>>,
  voices: [Voice<T>],
  lines: [List<Str>],
) -> Text {
  proved require are_voices(transcripts, voices) and are_lines_for(lines, voices.size)
  claim is_whole(result) and every row in rows_of(result) { is_line_row(row, transcripts) }
  claim credits(rows_of(result), voices, lines)
  claim every row in rows_of(result) { is_among(row.text, lines) }

  groups = fold(lines, plan(lines, voices.map(voice => voice.nodes.size)))

  // Many lines have the same speakers, and a label takes much longer to work out than to copy.
  var text = "", labels = Map<List<Size>, Label>()
  for done, group in groups {
    invariant every speakers, label in labels { has_speakers(label.range, voices, speakers) }

    // The rows so far read as the groups so far, which `fold` has proved right.
    invariant shows(rows_of(text), groups[..done], voices)

    label = labels.get_or_insert_by(group.speakers, () => label_speakers(voices, group.speakers))
    spec before = rows_of(text)
    spec row = Row {
      kind: "line",
      count: label.count,
      range: label.range,
      times: group.times,
      text: group.line,
    }

    add_line_row(edit text, label, group.times, group.line)
    proof shows_one_more(before, row, groups[..done], group, transcripts, voices)
  }

  text
}

fn label_speakers<T>(voices: [Voice<T>], speakers: [Size]) -> Label {
  claim has_speakers(result.range, voices, speakers)

  label_of(speakers.flat_map(speaker => voices[speaker].nodes))
}

// `Str.lines` would drop a byte order mark from the first line.
pub fn split_lines(transcript: Str) -> List<Str> {
  claim result == lines_of(transcript)
    and result.size > 0
    and every line in result { not line.has('\n') }

  (transcript.strip_suffix("\n") else panic("a post ends with a newline")).split('\n').list()
}
