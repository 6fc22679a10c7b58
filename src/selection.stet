// What an operator watches: ranges joined by `,` to add nodes and `!` to remove them, applied from
// left to right. A range that begins with `@` names racks, as in `@rack[01-04]!n[005,007],login1`.
import ./names
import ./notation
import ./ranges

part proofs/selection

// The most names that a selection may mention, including those that it removes. The largest
// clusters have about 160,000 nodes.
pub const max_names = 250_000

// The nodes of each rack, by its name.
pub data Racks { nodes: Map<Text, List<Text>> = Map() }

pub type Error = range(ranges.Error) | unknown_rack(Text) | no_nodes

pub fn Error.message(self) -> Text {
  match self {
    :range(:bad_name) => names.rule
    :range(:bad_range) => "a range looks like n[001-016,020]"
    :range(:too_many_names) => "a selection may mention at most {max_names} names"
    :unknown_rack(name) => "there's no rack called {name}"
    :no_nodes => "that selects no nodes"
  }
}

type Operation = add | remove

// One range of a selection, as it's written.
data Term { operation: Operation, range: Str }

// A term, with its range expanded.
data Step { operation: Operation, nodes: List<Text> }

pub fn parse(text: Str, racks: Racks = Racks {}) -> Set<Text> fails Error {
  claim if succeeds {
    every node: Text {
      result.has(node) == notation.selects(text, racks.nodes, node)
    }
  }

  terms = split_terms(text)
  var steps = List<Step>(), room = max_names
  for done, Term { operation, range } in terms {
    invariant every node: Text {
      selects(steps, node) == terms_select(terms[..done], racks, node)
    }

    nodes = look_up(range, racks, room)
    room -= nodes.size
    steps.push(Step { operation, nodes })
  }

  selected = apply(steps)
  if selected.is_empty() { fail Error.no_nodes }
  selected
}

// Returns the nodes that a range of nodes or of racks stands for, if there are at most `limit`.
fn look_up(range: Str, racks: Racks, limit: Int) -> List<Text> fails Error {
  claim if succeeds {
    every node: Text {
      result.has(node) == notation.mentions(range, racks.nodes, node)
    }
  }

  expanded = ranges.expand(range.trim_prefix("@"), limit) catch e { fail Error.range(e) }
  if not range.starts_with("@") { return expanded }

  var nodes = List<Text>()
  for done, rack in expanded {
    invariant every earlier in expanded[..done] { racks.nodes.has(earlier) }
    invariant every node: Text {
      nodes.has(node) == any earlier in expanded[..done] { racks.nodes[earlier].has(node) }
    }

    members = racks.nodes.get(rack) else fail Error.unknown_rack(rack)
    if nodes.size + members.size > limit { fail Error.range(:too_many_names) }
    nodes.extend(members)
  }

  nodes
}

// Writes a set of nodes compactly, as a selection that an operator could paste back.
pub fn format(nodes: Set<Text>) -> Text {
  require not nodes.is_empty()
  claim every node: Text { notation.has_node(result, node) == nodes.has(node) }
  claim not result.has(' ') and not result.has('\n')

  text = ranges.compact(nodes.keys().map(node => node[..])).join(",")

  // A wrong label would blame the wrong machine, so each one is expanded again before it's used.
  if not stands_for(text, nodes) { panic("a range doesn't stand for its nodes") }
  if text.has(' ') or text.has('\n') { panic("a range would break its row") }
  text
}

fn stands_for(text: Str, nodes: Set<Text>) -> Bool {
  claim if result {
    every node: Text { notation.has_node(text, node) == nodes.has(node) }
  }

  (parse(text) catch _ { return false }) == nodes
}

// Splits a selection at each `,` and `!` that's outside brackets.
fn split_terms(text: Str) -> List<Term> {
  claim are_terms_of(result, text)

  var terms = List<Term>(), operation = Operation.add, start = 0, is_in_brackets = false
  for at, byte in text.bytes {
    invariant start <= at and is_in_brackets == notation.ends_in_brackets(text.bytes[..at])
    invariant match notation.last_separator(text.bytes[..at]) {
      some(separator) => start == separator + 1
        and (operation is :add) == (text[separator] == ',')
        and are_terms_of(terms, text.bytes[..separator])
      none => start == 0 and operation is :add and terms.is_empty()
    }

    if byte is '[' | ']' { is_in_brackets = byte == '[' }
    if byte is ',' | '!' and not is_in_brackets {
      terms.push(Term { operation, range: text[start..at] })
      operation = if byte == ',' { :add } else { :remove }
      start = at + 1
    }
  }

  terms.push(Term { operation, range: text[start..] })
  terms
}

// The last step that mentions a node decides whether it's selected.
spec fn selects(steps: [Step], node: Str) -> Bool {
  last = steps.last() else return false
  if last.nodes.has(node) { last.operation is :add } else { selects(steps[..steps.size - 1], node) }
}

fn apply(steps: [Step]) -> Set<Text> {
  claim every node: Text { result.has(node) == selects(steps, node) }

  var selected = Set<Text>()
  for step in steps {
    match step.operation {
      :add => selected.extend(step.nodes)
      :remove => remove_all(edit selected, step.nodes)
    }
  }

  selected
}

fn remove_all(edit selected: Set<Text>, nodes: [Text]) {
  claim every node: Text {
    selected.has(node) == ((old selected).has(node) and not nodes.has(node))
  }

  for removed in nodes { selected.swap_remove(removed) }
}
