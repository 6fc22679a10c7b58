// What a range or a selection means, as README.md describes it. Only claims use this.
//
// The parser lists a range's names, and this asks whether a given name fits it. They share no code,
// and have to stay that way, or one slip could change both.

// Whether a range, such as `r[1-4]n[01-16,20]`, stands for this name.
pub spec fn covers(range: [u8], name: [u8]) -> Bool {
  decreases range.size

  (literal, bracketed) = range.cut('[')
  inside = bracketed else return name == literal
  (list, after) = inside.cut(']')
  rest = after else return false
  name.starts_with(literal) and any end in literal.size..=name.size {
    lists(list, name[literal.size..end]) and covers(rest, name[end..])
  }
}

// Whether what's between two brackets, such as `01-16,20`, has these digits.
pub spec fn lists(list: [u8], digits: [u8]) -> Bool {
  any span in list.parts(',') { spans(span, digits) }
}

// The digits have to be written as wide as the span's first number, so `08-10` has 09 and not 9.
pub spec fn spans(span: [u8], digits: [u8]) -> Bool {
  (first, last) = span.cut('-')
  number = value_of_digits(digits, 10)
  value_of_digits(first, 10) <= number <= value_of_digits(last else first, 10)
    and digits == zero_padded(number, first.size)
}
