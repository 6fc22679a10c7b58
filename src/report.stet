// Turns the posts of one window into the text that an operator reads.
import ./fold { Group, fold, repeated, replay }
import ./notation
import ./outliers
import ./plan { plan }
import ./reading { Row, credited_to, is_called, lines_of, rows_of }
import ./writing { Label, add_end, add_line_row, add_outliers, is_count_of, is_whole, label_of }

part proofs/report

// Lines that arrived together from one node. Each ends with a newline.
pub data Post { node: Text, lines: Text }

// The nodes that sent exactly the same lines in a window. Most of a healthy cluster is one voice,
// so its lines are folded once and not once for each node.
data Voice { transcript: Text, nodes: List<Text> }

// `held` has the nodes whose lines may be waiting for a later window. The claims are about the text
// itself, as an operator reads it.
pub fn render(watched: Set<Text>, posts: [Frozen<Post>], held: Set<Text>) -> Text {
  require not posts.is_empty()
  proved require every post in posts { watched.has(post.node) }
  spec rows = rows_of(result)

  // Each node is credited with exactly the lines that it sent, in order and with every repeat.
  claim every node: Text { credited_to(rows, node) == lines_of(sent_by(posts, node)) }

  // Nodes that sent the same lines are never split between rows.
  claim every row in rows {
    if row.kind == "line" { keeps_together(row.range, gather(posts)) }
  }

  claim every node: Text {
    is_called(rows, "silent", node)
      == (watched.has(node) and not held.has(node) and posts.all(post => post.node != node))
  }

  claim every node: Text {
    is_called(rows, "unsure", node)
      == (watched.has(node) and held.has(node) and posts.all(post => post.node != node))
  }

  // No watched node goes unmentioned, whichever are held.
  claim every node in watched { reading.is_accounted_for(rows, node) }

  claim every node: Text {
    is_called(rows, "different", node) == outliers.is_different(gather(posts), node)
  }

  // Whatever the nodes print, there's one `end`, and every other row has a true label.
  claim result.ends_with("end\n") and rows.size > 0 and rows[rows.size - 1].kind == "end"
  claim every row in rows[..rows.size - 1] { is_labeled(row, watched) }

  transcripts = gather(posts)
  voices = find_voices(transcripts)
  usual = commonest(proof_only(transcripts), voices)
  different = outliers.different(transcripts, usual)

  // Lines that most nodes sent can only be the commonest.
  prove every node: Text {
    different.has(node) == outliers.is_different(transcripts, node)
  }

  var text = write_lines(proof_only(transcripts), voices)
  spec line_rows = rows_of(text)
  prove every node: Text {
    credited_to(line_rows, node) == lines_of(sent_by(posts, node))
  } by {
    only_named_are_credited(line_rows, node)
  }

  prove every node: Text { is_called(line_rows, "line", node) == transcripts.has(node) } by {
    only_named_are_credited(line_rows, node)
  }

  add_outliers(edit text, "different", different)
  add_outliers(edit text, "silent", outliers.silent(watched, transcripts, held))
  add_outliers(edit text, "unsure", outliers.unsure(watched, transcripts, held))
  add_end(edit text)
  text
}

// The row is one of the broker's kinds, and its range has only watched nodes, as many as it says.
spec fn is_labeled(row: Row, watched: Set<Text>) -> Bool {
  ((row.kind == "line" and row.times >= 1)
      or row.kind == "different"
      or row.kind == "silent"
      or row.kind == "unsure")
    and row.count is some(count)
    and is_count_of(row.range, count)
    and every node: Text {
      if notation.has_node(row.range, node) { watched.has(node) }
    }
}

spec fn keeps_together(range: [u8], transcripts: Map<Text, Text>) -> Bool {
  every a, a_sent in transcripts {
    every b, b_sent in transcripts {
      if a_sent == b_sent { notation.has_node(range, a) == notation.has_node(range, b) }
    }
  }
}

spec fn sent_by(posts: [Frozen<Post>], node: Str) -> [u8] {
  last = posts.last() else return []
  before = sent_by(posts[..posts.size - 1], node)
  if last.node == node { before + last.lines.bytes } else { before }
}

// Returns the transcript of each node that spoke.
fn gather(posts: [Frozen<Post>]) -> Map<Text, Text> {
  claim has_gathered(result, posts)

  var transcripts = Map<Text, Text>()
  for done, post in posts {
    invariant has_gathered(transcripts, posts[..done])

    transcripts.get_or_insert(post.node, "").add(post.lines)
  }

  transcripts
}

spec fn has_gathered(transcripts: Map<Text, Text>, posts: [Frozen<Post>]) -> Bool {
  every node: Text {
    match transcripts.get(node) {
      some(lines) => lines.bytes == sent_by(posts, node) and posts.any(post => post.node == node)
      none => sent_by(posts, node).size == 0 and posts.all(post => post.node != node)
    }
  }
}

// The voice has exactly the nodes that sent its transcript, and each just once.
spec fn is_voice(transcripts: Map<Text, Text>, transcript: Str, nodes: [Text]) -> Bool {
  nodes.size == outliers.votes_for(transcripts, transcript)
    and every node: Text { nodes.has(node) == (transcripts.get(node) == transcript) }
}

// Each node that spoke is in one voice, with the others that sent the same.
spec fn are_voices(transcripts: Map<Text, Text>, voices: [Voice]) -> Bool {
  voices.all_distinct(voice => voice.transcript)
    and (every voice in voices { is_voice(transcripts, voice.transcript, voice.nodes) })
    and every _, transcript in transcripts {
      any voice in voices { voice.transcript == transcript }
    }
}

fn find_voices(transcripts: Map<Text, Text>) -> List<Voice> {
  claim are_voices(transcripts, result)

  var nodes_by_transcript = Map<Str, List<Text>>()
  for node, transcript in transcripts {
    invariant every lines: Text {
      (nodes_by_transcript.get(lines)?.size else 0)
          + _rest.entry_list().count(entry => entry.value == lines)
        == outliers.votes_for(transcripts, lines)
    }

    invariant every lines, nodes in nodes_by_transcript {
      every other: Text {
        nodes.has(other) == (transcripts.get(other) == lines and not _rest.has(other))
      }
    }

    invariant every other, lines in transcripts {
      _rest.has(other) or nodes_by_transcript.has(lines)
    }

    nodes_by_transcript.get_or_insert(transcript, []).push(node)
  }

  nodes_by_transcript.map((transcript, nodes) => Voice { transcript, nodes })
}

// Returns the transcript that the most nodes sent.
fn commonest(transcripts: ProofOnly<Map<Text, Text>>, voices: [Voice]) -> Str {
  proved require are_voices(transcripts, voices)
  claim every other: Text {
    outliers.votes_for(transcripts, other) <= outliers.votes_for(transcripts, result)
  }

  (voices.max_by(voice => voice.nodes.size) else panic("some node spoke")).transcript
}

// Returns the `line` rows.
fn write_lines(transcripts: ProofOnly<Map<Text, Text>>, voices: [Voice]) -> Text {
  proved require are_voices(transcripts, voices)
  claim is_whole(result) and every row in rows_of(result) { is_line_row(row, transcripts) }
  claim every node, transcript in transcripts {
    credited_to(rows_of(result), node) == lines_of(transcript) and lines_of(transcript).size > 0
  }

  lines = voices.map(voice => split_lines(voice.transcript))
  groups = fold(lines, plan(lines, voices.map(voice => voice.nodes.size)))

  // Many lines have the same speakers, and a label takes much longer to work out than to copy.
  var text = "", labels = Map<List<Size>, Label>()
  for done, group in groups {
    invariant every speakers, label in labels { has_speakers(label.range, voices, speakers) }

    // The rows so far read as the groups so far, which `fold` has proved right.
    invariant shows(rows_of(text), groups[..done], voices)

    label = labels.get_or_insert_by(group.speakers, () => label_speakers(voices, group.speakers))
    spec before = rows_of(text)
    spec row = Row {
      kind: "line",
      count: label.count,
      range: label.range,
      times: group.times,
      text: group.line,
    }

    add_line_row(edit text, label, group.times, group.line)
    proof shows_one_more(before, row, groups[..done], group, transcripts, voices)
  }

  proof shows_all(rows_of(text), groups, transcripts, voices)
  text
}

fn label_speakers(voices: [Voice], speakers: [Size]) -> Label {
  claim has_speakers(result.range, voices, speakers)

  label_of(speakers.flat_map(speaker => voices[speaker].nodes))
}

// `Str.lines` would drop a byte order mark from the first line.
pub fn split_lines(transcript: Str) -> List<Str> {
  claim result == lines_of(transcript)
    and result.size > 0
    and every line in result { not line.has('\n') }

  (transcript.strip_suffix("\n") else panic("a post ends with a newline")).split('\n').list()
}
