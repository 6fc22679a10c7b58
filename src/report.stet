// Turns the posts of one window into the text that an operator reads.
import ./fold { fold }
import ./outliers
import ./plan { plan }
import ./selection

// Lines that arrived together from one node. Each ends with a newline.
pub data Post { node: Text, lines: Text }

// The nodes that sent exactly the same lines in a window. Most of a healthy cluster is one voice,
// so its lines are folded once and not once for each node.
data Voice { transcript: Text, nodes: List<Text> }

// `posts` are the window's, which are all from `watched` nodes. A window has at least one.
pub fn render(watched: Set<Text>, posts: [Frozen<Post>]) -> Text {
  require not posts.is_empty()

  transcripts = gather(posts)
  voices = find_voices(transcripts)
  usual = commonest(proof_only(transcripts), voices)

  var text = ""
  add_lines(edit text, voices)
  add_outliers(edit text, "different", outliers.different(transcripts, usual))
  add_outliers(edit text, "silent", outliers.silent(watched, transcripts))
  text.add("end\n")
  text
}

spec fn sent_by(posts: [Frozen<Post>], node: Str) -> [u8] {
  last = posts.last() else return []
  before = sent_by(posts[..posts.size - 1], node)
  if last.node == node { before + last.lines.bytes } else { before }
}

// Returns the transcript of each node that spoke.
fn gather(posts: [Frozen<Post>]) -> Map<Text, Text> {
  claim has_gathered(result, posts)

  var transcripts = Map<Text, Text>()
  for done, post in posts {
    invariant has_gathered(transcripts, posts[..done])

    transcripts.get_or_insert(post.node, "").add(post.lines)
  }

  transcripts
}

spec fn has_gathered(transcripts: Map<Text, Text>, posts: [Frozen<Post>]) -> Bool {
  every node: Text {
    match transcripts.get(node) {
      some(lines) => lines.bytes == sent_by(posts, node) and posts.any(post => post.node == node)
      none => sent_by(posts, node).size == 0 and posts.all(post => post.node != node)
    }
  }
}

// The voice has exactly the nodes that sent its transcript, and each just once.
spec fn is_voice(transcripts: Map<Text, Text>, transcript: Str, nodes: [Text]) -> Bool {
  nodes.size == outliers.votes_for(transcripts, transcript)
    and every node: Text { nodes.has(node) == (transcripts.get(node) == transcript) }
}

// Each node that spoke is in one voice, with the others that sent the same.
spec fn are_voices(transcripts: Map<Text, Text>, voices: [Voice]) -> Bool {
  voices.all_distinct(voice => voice.transcript)
    and (every voice in voices { is_voice(transcripts, voice.transcript, voice.nodes) })
    and every _, transcript in transcripts {
      any voice in voices { voice.transcript == transcript }
    }
}

fn find_voices(transcripts: Map<Text, Text>) -> List<Voice> {
  claim are_voices(transcripts, result)

  var nodes_by_transcript = Map<Str, List<Text>>()
  for node, transcript in transcripts {
    invariant every lines: Text {
      (nodes_by_transcript.get(lines)?.size else 0)
          + _rest.entry_list().count(entry => entry.value == lines)
        == outliers.votes_for(transcripts, lines)
    }

    invariant every lines, nodes in nodes_by_transcript {
      every other: Text {
        nodes.has(other) == (transcripts.get(other) == lines and not _rest.has(other))
      }
    }

    invariant every other, lines in transcripts {
      _rest.has(other) or nodes_by_transcript.has(lines)
    }

    nodes_by_transcript.get_or_insert(transcript, []).push(node)
  }

  nodes_by_transcript.map((transcript, nodes) => Voice { transcript, nodes })
}

// Returns the transcript that the most nodes sent.
fn commonest(transcripts: ProofOnly<Map<Text, Text>>, voices: [Voice]) -> Str {
  proved require are_voices(transcripts, voices)
  claim every other: Text {
    outliers.votes_for(transcripts, other) <= outliers.votes_for(transcripts, result)
  }

  (voices.max_by(voice => voice.nodes.size) else panic("some node spoke")).transcript
}

fn add_lines(edit text: Text, voices: [Voice]) {
  transcripts = voices.map(voice => split_lines(voice.transcript))
  steps = plan(transcripts, voices.map(voice => voice.nodes.size))

  // Many lines have the same speakers, and a label takes much longer to work out than to copy.
  var labels = Map<List<Size>, Text>()
  for group in fold(transcripts, steps) {
    label = labels.get_or_insert_by(group.speakers, () => {
      label_of(group.speakers.flat_map(speaker => voices[speaker].nodes))
    })

    text.add("line {label} x{group.times} {group.line}\n")
  }
}

fn add_outliers(edit text: Text, kind: Str, nodes: [Text]) {
  if not nodes.is_empty() { text.add("{kind} {label_of(nodes)}\n") }
}

// `Str.lines` would drop a byte order mark from the first line.
fn split_lines(transcript: Str) -> List<Str> {
  (transcript.strip_suffix("\n") else panic("a post ends with a newline")).split('\n').list()
}

// The number of nodes, and then their ranges.
fn label_of(nodes: [Text]) -> Text { "{nodes.size} {selection.format(Set.of(nodes))}" }
