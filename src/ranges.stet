// Numbered name ranges, such as `r[1-4]n[01-16,20]`.
//
// The first number of `a-b` sets the width, so `08-10` is 08, 09, 10, and `8-10` is 8, 9, 10. Names
// that differ only in their leading zeros are different nodes.
import ./names

const max_digits = 18  // Any number of this many digits fits in an Int.

pub type Error = bad_name | bad_range | too_many_names

// Returns the names that a range stands for. It fails before it builds more than `limit` of them.
pub fn expand(range: Str, limit: Int) -> List<Text> fails Error {
  if limit < 1 { fail Error.too_many_names }
  var stems: List<Text> = [""], rest = range
  loop {
    (literal, bracketed) = rest.cut('[')
    for edit stem in stems {
      if stem.size + literal.size > names.max_name_size { fail Error.bad_name }
      stem.add(literal)
    }

    (inside, after) = (bracketed else break).cut(']')
    rest = after else fail Error.bad_range
    numbers = expand_numbers(inside, limit / stems.size)
    stems = stems.flat_map(stem => numbers.map(number => "{stem}{number}"))
  }

  if not stems.all(stem => names.is_name(stem)) { fail Error.bad_name }
  stems
}

// Expands what's between two brackets, such as `01-16,20`.
fn expand_numbers(list: Str, limit: Int) -> List<Text> fails Error {
  var numbers = List<Text>()
  for item in list.split(',') {
    (first, after_dash) = item.cut('-')
    last = after_dash else first
    low = parse_number(first) else fail Error.bad_range
    high = parse_number(last) else fail Error.bad_range

    // In `1-010` or `001-10`, the last number as it's written wouldn't be in the range.
    if high < low or high.zero_pad(first.size) != last { fail Error.bad_range }
    if high - low >= limit - numbers.size { fail Error.too_many_names }
    for value in low..=high { numbers.push(value.zero_pad(first.size)) }
  }

  numbers
}

fn parse_number(digits: Str) -> Int? {
  if digits.size > max_digits { none } else { digits.parse_digits(10) }
}
