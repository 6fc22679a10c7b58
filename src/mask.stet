// Hides the parts of a line that differ between healthy nodes, so that their lines fold.
//
// The lines have been escaped already, which doubled each backslash that the node sent. So nothing
// that it prints reads as `\{time}` or `\{name}`.
import ./report { Post }

pub table Mask | word: Str   | hides_time: Bool | hides_name: Bool {
  nothing      | "none"      | false            | false
  time         | "time"      | true             | false
  name         | "name"      | false            | true
  both         | "time,name" | true             | true
}

const spaces = ascii_set(" ")
const digits = ascii_set("0123456789")

pub fn parse(word: Str) -> Mask? { Mask.all.first_where(mask => mask.word == word) }

pub fn Mask.apply(self, post: Frozen<Post>) -> Frozen<Post> {
  if self is :nothing { return post }
  var lines = ""
  lines.reserve(post.lines.size)
  for line in report.split_lines(post.lines) {
    @add_line(edit lines, line, post.node)
    lines.push('\n')
  }

  Frozen.of(Post { node: post.node, lines })
}

// At most how many bytes longer the post gets by having its node's name hidden.
pub fn name_growth(post: Post) -> Size {
  max(`\{name}`.size - post.node.size, 0) * post.lines.count(post.node)
}

fn Mask.add_line(self, edit text: Text, line: Str, node: Str) {
  var rest = line
  if @hides_time and timestamp_size(line) is some(size) {
    text.add(`\{time}`)
    rest = line[size..]
  }

  if @hides_name and rest.contains(node) {
    add_without_name(edit text, rest, node)
  } else {
    text.add(rest)
  }
}

// The size of a timestamp such as `[   12.5]`, if the line begins with one.
fn timestamp_size(line: [u8]) -> Size? {
  if line.get(0) != '[' { return none }
  start = line.skip(1, spaces)
  point = line.skip(start, digits)
  if point == start or line.get(point) != '.' { return none }
  end = line.skip(point + 1, digits)
  if end == point + 1 or line.get(end) != ']' { return none }
  end + 1
}

fn add_without_name(edit text: Text, line: Str, node: Str) {
  var copied = 0, at = 0, follows_word = false
  while at < line.size {
    if line[at] == '\\' {
      // An escape never stands for a letter, a digit or a part of a name, though it may have some.
      at += if line.get(at + 1) == 'x' { 4 } else { 2 }
      follows_word = false
      continue
    }

    if not follows_word and starts_with_name(line.bytes[at..], node) {
      text.add(line[copied..at])
      text.add(`\{name}`)
      at += node.size
      copied = at
    } else {
      at += 1
    }

    follows_word = is_letter_or_digit(line[at - 1])
  }

  text.add(line[copied..])
}

fn starts_with_name(text: [u8], node: Str) -> Bool {
  rest = text.strip_prefix(node) else return false
  rest.is_empty() or not is_letter_or_digit(rest[0])
}

fn is_letter_or_digit(byte: u8) -> Bool { byte is 'a'..='z' | 'A'..='Z' | '0'..='9' }
