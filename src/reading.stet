// How an operator reads a report's text, as README.md describes it. Only claims use this, and it
// shares no code with what writes a report.
import ./notation

// `KIND COUNT RANGE xTIMES TEXT`. A row that's shorter has empty fields.
pub spec data Row { kind: [u8], count: Int?, range: [u8], times: Int, text: [u8] }

pub spec fn rows_of(report: [u8]) -> [Row] { lines_of(report).map(line => read_row(line)) }

// The lines that end with a newline, without it.
pub spec fn lines_of(text: [u8]) -> [[u8]] {
  parts = text.parts('\n')
  parts[..parts.size - 1]
}

pub spec fn read_row(line: [u8]) -> Row {
  (kind, from_count) = next_word(line)
  (count, from_range) = next_word(from_count)
  (range, from_times) = next_word(from_range)
  (times, text) = next_word(from_times)
  Row {
    kind,
    count: parsed_int(count),
    range,
    times: parsed_int(times.strip_prefix("x") else []) else 0,
    text,
  }
}

pub spec fn next_word(text: [u8]) -> ([u8], [u8]) {
  (word, rest) = text.cut(' ')
  (word, rest else [])
}

// The lines that the rows say a node sent, in order and with each repeat written out.
pub spec fn credited_to(rows: [Row], node: Text) -> [[u8]] {
  last = rows.last() else return []
  before = credited_to(rows[..rows.size - 1], node)
  if last.kind == "line" and notation.has_node(last.range, node) {
    before + copies(last.text, last.times)
  } else {
    before
  }
}

pub spec fn copies(text: [u8], times: Int) -> [[u8]] {
  if times <= 0 { [] } else { copies(text, times - 1) + [text] }
}

// Whether a row of this kind, such as `silent`, has the node.
pub spec fn is_called(rows: [Row], kind: [u8], node: Text) -> Bool {
  any row in rows { row.kind == kind and notation.has_node(row.range, node) }
}

// The node is in exactly one of four places: the `line` rows, `noise`, `silent` or `unsure`.
pub spec fn is_accounted_for(rows: [Row], node: Text) -> Bool {
  is_noise = is_called(rows, "noise", node)
  is_silent = is_called(rows, "silent", node)
  is_unsure = is_called(rows, "unsure", node)
  if is_called(rows, "line", node) {
    not is_noise and not is_silent and not is_unsure
  } else if is_noise {
    not is_silent and not is_unsure
  } else {
    is_silent != is_unsure
  }
}
