// The nodes that a report points out. `transcripts` has all that each node sent in the window, and
// no entry for a node that sent nothing.

// The watched nodes that no line has come from. Those in `noisy` sent lines that were all left out.
pub fn unheard<T>(watched: Set<Text>, transcripts: Map<Text, T>, noisy: Set<Text>) -> List<Text> {
  claim every node: Text {
    result.has(node) == (watched.has(node) and not transcripts.has(node) and not noisy.has(node))
  }

  watched.keys().filter(node => not transcripts.has(node) and not noisy.has(node))
}

// How many nodes sent exactly these lines.
pub spec fn votes_for<T: Equal + Copy>(transcripts: Map<Text, T>, lines: T) -> Int {
  transcripts.values().count(each => each == lines)
}

// Returns the nodes that sent something other than `usual`, provided that more than half of those
// that spoke sent exactly that. Without such a majority, there's nothing to differ from.
pub fn different<T: Equal + Copy>(transcripts: Map<Text, T>, usual: T) -> List<Text> {
  claim if 2 * votes_for(transcripts, usual) > transcripts.size {
    every node: Text {
      result.has(node) == (transcripts.has(node) and transcripts[node] != usual)
    }
  } else {
    result.is_empty()
  }

  // Only a minority is ever blamed.
  claim result.is_empty() or 2 * result.size < transcripts.size

  if 2 * transcripts.count((_, lines) => lines == usual) <= transcripts.size { return [] }
  prove transcripts.keys().count(node => transcripts[node] != usual)
    == transcripts.values().count(lines => lines != usual)
  others = transcripts.keys().filter(node => transcripts[node] != usual)
  prove others.size == transcripts.keys().count(node => transcripts[node] != usual)
  others
}

// More than half of the nodes that spoke sent the same lines, and this one sent something else.
pub spec fn is_different<T: Equal + Copy>(transcripts: Map<Text, T>, node: Text) -> Bool {
  transcripts.get(node) is some(lines) and any _, usual in transcripts {
    2 * votes_for(transcripts, usual) > transcripts.size and lines != usual
  }
}
