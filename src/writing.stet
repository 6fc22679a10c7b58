// Writes a report's rows. Each function claims how its row reads back.
import ./fold { Times }
import ./notation
import ./reading { Row, lines_of, credited_to, read_row, rows_of }
import ./selection

part proofs/writing

// Some nodes, as a row shows them.
pub type Label { pub readonly count: Size, pub readonly range: Text }
  claim is_word(@range) and is_count_of(@range, @count)

// The range expands to this many nodes.
pub spec fn is_count_of(range: [u8], count: Int) -> Bool {
  any nodes: Set<Text> {
    nodes.size == count and every node: Text { nodes.has(node) == notation.has_node(range, node) }
  }
}

pub fn label_of(nodes: [Text]) -> Label {
  claim every node: Text { notation.has_node(result.range, node) == nodes.has(node) }

  distinct_nodes = Set.of(nodes)
  Label { count: distinct_nodes.size, range: selection.format(distinct_nodes) }
}

pub fn add_line_row(edit text: Text, label: Label, times: Times, line: Str) {
  proved require is_whole(text) and not line.has('\n')
  claim is_whole(text)
  claim rows_of(text)
    == rows_of(old text)
      + [Row { kind: "line", count: label.count, range: label.range, times, text: line }]

  spec row = "line "
    + signed_decimal(label.count)
    + " "
    + label.range.bytes
    + " x"
    + signed_decimal(times)
    + " "
    + line.bytes
  proof line_row_reads_back(label.count, label.range, times, line, row)
  proof one_more_line(text, row)
  text.add("line {label.count} {label.range} x{times} {line}\n")
  prove text.bytes == (old text).bytes + row + ['\n']
}

pub fn add_outliers(edit text: Text, kind: Str, nodes: [Text]) {
  proved require is_whole(text) and is_word(kind) and kind != "line"
  claim is_whole(text)
  claim if nodes.is_empty() {
    text == old text
  } else {
    adds_row(rows_of(old text), rows_of(text), kind)
      and has_just(rows_of(text)[rows_of(old text).size], nodes)
  }

  if nodes.is_empty() { return }
  label = label_of(nodes)
  spec row = kind.bytes + " " + signed_decimal(label.count) + " " + label.range.bytes
  proof outlier_row_reads_back(kind, label.count, label.range, row)
  proof one_more_line(text, row)
  text.add("{kind} {label.count} {label.range}\n")
}

pub fn add_end(edit text: Text) {
  proved require is_whole(text)
  claim text.ends_with("end\n") and adds_row(rows_of(old text), rows_of(text), "end")

  proof one_more_line(text, "end")
  proof first_word("end", [])
  text.add("end\n")
}

pub spec fn is_whole(text: [u8]) -> Bool { text.size == 0 or text[text.size - 1] == '\n' }

pub spec fn is_word(text: [u8]) -> Bool { not text.has(' ') and not text.has('\n') }

// `after` has one more row, of this kind, which credits no node with a line.
pub spec fn adds_row(before: [Row], after: [Row], kind: [u8]) -> Bool {
  after.size == before.size + 1
    and after[..before.size] == before
    and after[before.size].kind == kind
    and every node: Text { credited_to(after, node) == credited_to(before, node) }
}

pub spec fn has_just(row: Row, nodes: [Text]) -> Bool {
  row.count is some(count)
    and is_count_of(row.range, count)
    and every node: Text { notation.has_node(row.range, node) == nodes.has(node) }
}
