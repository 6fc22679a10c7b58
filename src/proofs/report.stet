// The steps of the proof that a report reads as `render` claims.
part of report

spec fn is_whole(text: [u8]) -> Bool { text.size == 0 or text[text.size - 1] == '\n' }

spec fn is_word(text: [u8]) -> Bool { not text.has(' ') and not text.has('\n') }

proof fn one_more_line(text: [u8], line: [u8]) {
  require is_whole(text), not line.has('\n')
  claim lines_of(text + line + ['\n']) == lines_of(text) + [line]

  if text.size > 0 {
    start = text[..text.size - 1]
    prove text == start + ['\n'] + []
  }
}

proof fn first_word(word: [u8], rest: [u8]) {
  require not word.has(' ')
  claim reading.next_word(word + [' '] + rest) == (word, rest)
  claim reading.next_word(word) == (word, [])
}

proof fn number_is_word(n: Int) {
  require 0 <= n <= 0x7fff_ffff_ffff_ffff
  claim is_word(signed_decimal(n)) and parsed_int(signed_decimal(n)) == some(n)
}

proof fn line_row_reads_back(count: Size, range: [u8], times: Times, text: [u8], line: [u8]) {
  require is_word(range), not text.has('\n')
  require line
    == "line " + signed_decimal(count) + " " + range + " x" + signed_decimal(times) + " " + text
  claim not line.has('\n')
  claim read_row(line) == Row { kind: "line", count, range, times, text }

  number_is_word(count)
  from_times = ("x" + signed_decimal(times)) + [' '] + text
  from_range = range + [' '] + from_times
  from_count = signed_decimal(count) + [' '] + from_range
  prove line == "line" + [' '] + from_count
  first_word("x" + signed_decimal(times), text)
}

// The range has the nodes of these voices, and no others.
spec fn has_speakers(range: [u8], voices: [Voice], speakers: [Size]) -> Bool {
  every node: Text {
    notation.has_node(range, node)
      == any speaker, voice in voices { speakers.has(speaker) and voice.nodes.has(node) }
  }
}

spec fn is_line_row(row: Row, transcripts: Map<Text, Text>) -> Bool {
  row.kind == "line"
    and row.times >= 1
    and row.count is some(count)
    and is_count_of(row.range, count)
    and (every node: Text {
      if notation.has_node(row.range, node) { transcripts.has(node) }
    })
    and keeps_together(row.range, transcripts)
}

// The rows give each node what the groups give its voice.
spec fn shows(rows: [Row], groups: [Group], voices: [Voice]) -> Bool {
  every speaker, voice in voices {
    every node in voice.nodes { credited_to(rows, node) == replay(groups, speaker) }
  }
}

proof fn same_copies(line: Str, times: Int) {
  claim reading.copies(line, times) == repeated(line, times)
}

proof fn shows_one_more(
  rows: [Row],
  row: Row,
  groups: [Group],
  group: Group,
  transcripts: Map<Text, Text>,
  voices: [Voice],
) {
  require are_voices(transcripts, voices), shows(rows, groups, voices)
  require has_speakers(row.range, voices, group.speakers),
    row.count is some(count) and is_count_of(row.range, count)
  require row.kind == "line", row.times == group.times, row.text == group.line.bytes
  claim shows(rows + [row], groups + [group], voices) and is_line_row(row, transcripts)

  same_copies(group.line, group.times)
}

proof fn shows_all(rows: [Row], groups: [Group], transcripts: Map<Text, Text>, voices: [Voice]) {
  require are_voices(transcripts, voices), shows(rows, groups, voices)
  require every speaker, voice in voices { replay(groups, speaker) == lines_of(voice.transcript) }
  claim every node, transcript in transcripts { credited_to(rows, node) == lines_of(transcript) }
}

proof fn only_named_are_credited(rows: [Row], node: Text) {
  claim credited_to(rows, node).size == 0 or is_called(rows, "line", node)
}

// `after` has one more row, of this kind, which credits no node with a line.
spec fn adds_row(before: [Row], after: [Row], kind: [u8]) -> Bool {
  after.size == before.size + 1
    and after[..before.size] == before
    and after[before.size].kind == kind
    and every node: Text { credited_to(after, node) == credited_to(before, node) }
}

spec fn has_just(row: Row, nodes: [Text]) -> Bool {
  row.count is some(count)
    and is_count_of(row.range, count)
    and every node: Text { notation.has_node(row.range, node) == nodes.has(node) }
}

proof fn outlier_row_reads_back(kind: [u8], count: Size, range: [u8], line: [u8]) {
  require is_word(kind), is_word(range)
  require line == kind + " " + signed_decimal(count) + " " + range
  claim not line.has('\n')
  claim read_row(line).kind == kind
    and read_row(line).count == count
    and read_row(line).range == range

  number_is_word(count)
  from_count = signed_decimal(count) + [' '] + range
  prove line == kind + [' '] + from_count
}
