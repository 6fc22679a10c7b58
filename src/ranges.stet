// Numbered name ranges, such as `r[1-4]n[01-16,20]`.
//
// The first number of `a-b` sets the width, so `08-10` is 08, 09, 10, and `8-10` is 8, 9, 10. Names
// that differ only in their leading zeros are different nodes.
import ./names
import ./notation

part proofs/ranges

const max_digits = 18  // Any number of this many digits fits in an Int.

pub type Error = bad_name | bad_range | too_many_names

// Returns the names that a range stands for. It fails before it builds more than `limit` of them.
pub fn expand(range: Str, limit: Int) -> List<Text> fails Error {
  claim if succeeds {
    every name: Text { result.has(name) == notation.covers(range, name) }
  }

  if limit < 1 { fail Error.too_many_names }
  var stems: List<Text> = [""], rest = range
  loop {
    invariant every name: Text {
      notation.covers(range, name) == any_continues(stems, rest, name)
    }

    (literal, bracketed) = rest.cut('[')
    spec before = stems
    spec unread = rest
    add_literal(edit stems, literal)

    (inside, after) = (bracketed else break).cut(']')
    rest = after else fail Error.bad_range
    numbers = expand_numbers(inside, limit / stems.size)
    spec heads = stems
    stems = add_numbers(stems, numbers)
    prove every name: Text {
      any_continues(stems, rest, name) == any_continues(before, unread, name)
    } by {
      next_step(before, unread, literal, inside, rest, heads, numbers, stems, name)
    }
  }

  if not stems.all(stem => names.is_name(stem)) { fail Error.bad_name }
  stems
}

fn add_literal(edit stems: List<Text>, literal: Str) fails Error {
  claim if succeeds { has_added(old stems, literal, stems) }

  for edit stem in stems {
    if stem.size + literal.size > names.max_name_size { fail Error.bad_name }
    stem.add(literal)
  }
}

fn add_numbers(stems: [Text], numbers: [Text]) -> List<Text> {
  claim are_all_pairs(stems, numbers, result)

  stems.flat_map(stem => numbers.map(number => "{stem}{number}"))
}

// Expands what's between two brackets, such as `01-16,20`.
fn expand_numbers(list: Str, limit: Int) -> List<Text> fails Error {
  claim if succeeds {
    every digits: List<u8> { has_digits(result, digits) == notation.lists(list, digits) }
  }

  var numbers = List<Text>()
  for span in list.split(',') { numbers.append(expand_span(span, limit - numbers.size)) }

  numbers
}

// Expands `01-16` or `20`.
fn expand_span(span: Str, limit: Int) -> List<Text> fails Error {
  claim if succeeds {
    every digits: List<u8> { has_digits(result, digits) == notation.spans(span, digits) }
  }

  (first, after_dash) = span.cut('-')
  last = after_dash else first
  low = parse_number(first) else fail Error.bad_range
  high = parse_number(last) else fail Error.bad_range

  // In `1-010` or `001-10`, the last number as it's written wouldn't be in the range.
  if high < low or high.zero_pad(first.size) != last { fail Error.bad_range }
  if high - low >= limit { fail Error.too_many_names }
  numbers = List.filled_by(high - low + 1, i => (low + i).zero_pad(first.size))
  prove every i, number in numbers { notation.spans(span, number) } by {
    padded_value(low + i, first.size)
  }

  numbers
}

fn parse_number(digits: Str) -> Int? {
  if digits.size > max_digits { none } else { digits.parse_digits(10) }
}

// A range that's partly folded. `stem` is the start of a name, and `tail` is the folded remainder.
data Partial { stem: Str, tail: Text }

// Returns ranges that together stand for the given names, which have to be distinct. Every number
// in a name can be folded, starting with the last, so a block of racks becomes `r[1-4]n[01-16]`.
pub fn compact(nodes: [Str]) -> List<Text> {
  var ranges = List<Text>(), partials = nodes.map(node => Partial { stem: node, tail: "" })
  while not partials.is_empty() {
    // Partials that differ only in their last unfolded number share an entry.
    var families = Map<(Str, Text), List<Str>>()
    for Partial { stem, tail } in partials {
      match cut_last_number(stem) {
        some((before, digits, after)) => {
          families.get_or_insert((before, "{after}{tail}"), []).push(digits)
        }
        none => ranges.push("{stem}{tail}")
      }
    }

    partials = families.map(((stem, tail), numbers) => {
      Partial { stem, tail: "{compact_numbers(numbers)}{tail}" }
    })
  }

  ranges.map(range => (natural_key(range), range)).sorted().map(((_, range)) => range)
}

// Returns the text before a name's last number, that number, and the text after it. A longer run of
// digits than a range can hold counts as several numbers.
fn cut_last_number(name: Str) -> (Str, Str, Str)? {
  end = (try name.bytes.find_last_where(byte => byte.is_digit())) + 1
  var start = end - 1
  while start > 0 and end - start < max_digits and name[start - 1].is_digit() { start -= 1 }

  (name[..start], name[start..end], name[end..])
}

// The consecutive numbers from `first` to `last`.
data Run { first: Str, last: Str }

// Writes distinct numbers as `7` or `[01-16,20]`.
fn compact_numbers(numbers: [Str]) -> Text {
  if numbers is [only] { return only }
  var runs = List<Run>()
  for number in numbers.sorted_by(number => (number.size, number)) {
    if edit runs.last() is some(run) and number == successor(run.last) {
      run.last = number
    } else {
      runs.push(Run { first: number, last: number })
    }
  }

  items =
    runs.map(run => if run.first == run.last { "{run.first}" } else { "{run.first}-{run.last}" })
  "[{items.join(",")}]"
}

// The number that follows this one in a range. 009 is followed by 010, and 99 by 100.
fn successor(number: Str) -> Text {
  value = parse_number(number) else panic("a number that was cut from a name is valid")
  (value + 1).zero_pad(number.size)
}

// Sorting by this puts r2 before r10.
fn natural_key(range: Str) -> List<u8> {
  var key = List<u8>()
  for chunk in range.replace("[", "").bytes.chunks_by(byte => byte.is_digit()) {
    if chunk[0].is_digit() {
      key.push('0')
      key.push(u8(chunk.size))
    }

    key.extend(chunk)
  }

  key
}
