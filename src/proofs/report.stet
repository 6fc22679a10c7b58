// The steps of the proof that a report reads as `render` claims.
part of report

// The range has the nodes of these voices, and no others.
spec fn has_speakers<T>(range: [u8], voices: [Voice<T>], speakers: [Size]) -> Bool {
  every node: Text {
    notation.has_node(range, node)
      == any speaker, voice in voices { speakers.has(speaker) and voice.nodes.has(node) }
  }
}

spec fn is_line_row<T: Equal>(row: Row, transcripts: Map<Text, T>) -> Bool {
  row.kind == "line"
    and row.times >= 1
    and row.count is some(count)
    and is_count_of(row.range, count)
    and (every node: Text {
      if notation.has_node(row.range, node) { transcripts.has(node) }
    })
    and keeps_together(row.range, transcripts)
}

// The rows give each node what the groups give its voice.
spec fn shows<T>(rows: [Row], groups: [Group], voices: [Voice<T>]) -> Bool {
  every speaker, voice in voices {
    every node in voice.nodes { credited_to(rows, node) == replay(groups, speaker) }
  }
}

proof fn same_copies(line: Str, times: Int) {
  claim reading.copies(line, times) == repeated(line, times)
}

proof fn shows_one_more<T: Key + Copy>(
  rows: [Row],
  row: Row,
  groups: [Group],
  group: Group,
  transcripts: Map<Text, T>,
  voices: [Voice<T>],
) {
  require are_voices(transcripts, voices), shows(rows, groups, voices)
  require has_speakers(row.range, voices, group.speakers),
    row.count is some(count) and is_count_of(row.range, count)
  require row.kind == "line", row.times == group.times, row.text == group.line.bytes
  claim shows(rows + [row], groups + [group], voices) and is_line_row(row, transcripts)

  same_copies(group.line, group.times)
}

proof fn only_named_are_credited(rows: [Row], node: Text) {
  claim credited_to(rows, node).size == 0 or is_called(rows, "line", node)
}
