// The steps of the proof that `expand` follows the notation.
part of ranges

// The name begins with `stem`, and `rest` stands for what follows.
spec fn continues(stem: [u8], rest: [u8], name: [u8]) -> Bool {
  name.starts_with(stem) and notation.covers(rest, name[stem.size..])
}

spec fn any_continues(stems: [Text], rest: [u8], name: [u8]) -> Bool {
  any stem in stems { continues(stem, rest, name) }
}

spec fn has_added(stems: [Text], literal: [u8], longer: [Text]) -> Bool {
  longer.size == stems.size and every i, stem in stems { longer[i].bytes == stem.bytes + literal }
}

spec fn are_all_pairs(stems: [Text], numbers: [Text], pairs: [Text]) -> Bool {
  (every pair in pairs {
    any stem in stems {
      any number in numbers { pair.bytes == stem.bytes + number.bytes }
    }
  })
    and every stem in stems {
      every number in numbers {
        any pair in pairs { pair.bytes == stem.bytes + number.bytes }
      }
    }
}

// The range has the literal, the list in brackets and the rest.
spec fn is_cut(range: [u8], literal: [u8], list: [u8], rest: [u8]) -> Bool {
  range.cut('[').0 == literal
    and range.cut('[').1 is some(inside)
    and inside.cut(']').0 == list
    and inside.cut(']').1 is some(after)
    and after == rest
}

proof fn next_step(
  stems: [Text],
  range: [u8],
  literal: [u8],
  list: [u8],
  rest: [u8],
  heads: [Text],
  numbers: [Text],
  pairs: [Text],
  name: Text,
) {
  require is_cut(range, literal, list, rest),
    has_added(stems, literal, heads),
    are_all_pairs(heads, numbers, pairs)
  require every digits: List<u8> { has_digits(numbers, digits) == notation.lists(list, digits) }
  claim any_continues(pairs, rest, name) == any_continues(stems, range, name)

  prove every i, stem in stems {
    if continues(stem, range, name) { any_continues(pairs, rest, name) }
  } by {
    prove any number in numbers { continues(heads[i].bytes + number.bytes, rest, name) }
  }

  prove every i, head in heads {
    every number in numbers {
      if continues(head.bytes + number.bytes, rest, name) { continues(stems[i], range, name) }
    }
  }
}

spec fn has_digits(numbers: [Text], digits: [u8]) -> Bool {
  any number in numbers { number.bytes == digits }
}

proof fn padded_value(value: Int, width: Int) {
  require 0 <= value <= 0x7fff_ffff_ffff_ffff
  claim value_of_digits(zero_padded(value, width), 10) == value
}
