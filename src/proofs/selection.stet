// What `split_terms` claims, on the way to the notation.
part of selection

spec fn terms_select(terms: [Term], racks: Racks, node: Text) -> Bool {
  last = terms.last() else return false
  if notation.mentions(last.range, racks.nodes, node) {
    last.operation is :add
  } else {
    terms_select(terms[..terms.size - 1], racks, node)
  }
}

// The terms select the same nodes as the text does.
spec fn are_terms_of(terms: [Term], text: [u8]) -> Bool {
  every racks: Racks {
    every node: Text {
      terms_select(terms, racks, node) == notation.selects(text, racks.nodes, node)
    }
  }
}
