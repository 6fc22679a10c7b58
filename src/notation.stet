// What a range or a selection means, as README.md describes it. Only claims use this.
//
// The parser lists a range's names, and this asks whether a given name fits it. They share no code,
// and have to stay that way, or one slip could change both.

// Whether a range that the broker printed has this node. It may be several ranges, with commas.
pub spec fn has_node(label: [u8], node: Text) -> Bool { selects(label, Map(), node) }

// The last term that mentions a node decides whether it's selected.
pub spec fn selects(selection: [u8], racks: Map<Text, List<Text>>, node: Text) -> Bool {
  decreases selection.size

  at = last_separator(selection) else return mentions(selection, racks, node)
  if mentions(selection[at + 1..], racks, node) {
    selection[at] == ','
  } else {
    selects(selection[..at], racks, node)
  }
}

// Where the last `,` or `!` is that's outside brackets.
pub spec fn last_separator(text: [u8]) -> Int? {
  claim if result is some(at) { 0 <= at < text.size }

  last = text.last() else return none
  before = text[..text.size - 1]
  if last is ',' | '!' and not ends_in_brackets(before) {
    before.size
  } else {
    last_separator(before)
  }
}

pub spec fn ends_in_brackets(text: [u8]) -> Bool {
  last = text.last() else return false
  if last is '[' | ']' { last == '[' } else { ends_in_brackets(text[..text.size - 1]) }
}

pub spec fn mentions(term: [u8], racks: Map<Text, List<Text>>, node: Text) -> Bool {
  range = term.strip_prefix("@") else return covers(term, node)
  any rack, members in racks { covers(range, rack) and members.has(node) }
}

// Whether a range, such as `r[1-4]n[01-16,20]`, stands for this name.
pub spec fn covers(range: [u8], name: [u8]) -> Bool {
  decreases range.size

  (literal, bracketed) = range.cut('[')
  inside = bracketed else return name == literal
  (list, after) = inside.cut(']')
  rest = after else return false
  name.starts_with(literal) and any end in literal.size..=name.size {
    lists(list, name[literal.size..end]) and covers(rest, name[end..])
  }
}

// Whether what's between two brackets, such as `01-16,20`, has these digits.
pub spec fn lists(list: [u8], digits: [u8]) -> Bool {
  any span in list.parts(',') { spans(span, digits) }
}

// The digits have to be written as wide as the span's first number, so `08-10` has 09 and not 9.
pub spec fn spans(span: [u8], digits: [u8]) -> Bool {
  (first, last) = span.cut('-')
  number = value_of_digits(digits, 10)
  value_of_digits(first, 10) <= number <= value_of_digits(last else first, 10)
    and digits == zero_padded(number, first.size)
}
