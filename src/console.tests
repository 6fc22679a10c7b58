import ./helpers { unescape }

test "only whole lines are taken, without their CR" {
  expect split("a\r\n\nb\nc") == Split { lines: "a\n\nb\n", used: 6 }
  expect finish("a\nb") == "a\nb\n"
  expect finish("a\n") == "a\n"
  expect finish("") == ""
}

test "what could control a terminal is escaped, and other text is kept" {
  expect escape("\x1b[2J\rend\0") == `\x1b[2J\x0dend\x00`
  expect escape("a\\x1b") == `a\\x1b`
  expect escape([0xff, 'a', 0xc3]) == `\xffa\xc3`
  expect escape("\u{9b}\u{202e}") == `\xc2\x9b\xe2\x80\xae`
  expect escape("41°C\tœuf") == "41°C\tœuf"
}

test "escaping loses nothing" (line: List<u8>) { expect unescape(escape(line)) == line }

test "a long line comes in marked pieces, which don't cut a character" {
  longest = "a".repeat(max_line_size)
  expect finish("{longest}\r\n") == "{longest}\n"
  expect finish("{longest}b") == "{longest}\\\nb\n"
  expect finish("{longest[1..]}œ\n") == "{longest[1..]}\\\nœ\n"
}

table Part    | spelling: Str | count: Size {
  nearly_full | "a"           | 8191
  letter      | "b"           | 1
  accent      | "œ"           | 1
  cr          | "\r"          | 1
  lf          | "\n"          | 1
}

test "the lines are the same however the input arrives" (parts: [Part; 6]) {
  var lines = "", buffer = List<u8>(), whole = ""
  for part in parts {
    whole.add(part.spelling.repeat(part.count))
    buffer.extend(part.spelling.repeat(part.count))
    taken = split(buffer)
    lines.add(taken.lines)
    buffer.remove_range(0, taken.used)
    expect buffer.size <= max_line_size + 1
  }

  expect lines + finish(buffer) == finish(whole)
}

test "the pieces of any input join up to its lines" (parts: [Part; 6]) {
  input = parts.map(part => part.spelling.repeat(part.count)).join("") + "\n"
  expect unescape(finish(input).replace("\\\n", "")) == input.replace("\r\n", "\n").bytes
}

// The pause comes just before or after the end of a part, so it may be inside a character.
test "a pause in a long line loses nothing, and leaves no piece too long" (
  before: [Part; 3],
  after: [Part; 3],
  is_early: Bool,
) {
  input = concat([
    before.map(part => part.spelling.repeat(part.count)).join(""),
    after.map(part => part.spelling.repeat(part.count)).join(""),
    "\n",
  ])
  pause_at = before.sum(part => part.spelling.size * part.count) - if is_early { 1 } else { 0 }
  Split { lines: first_lines, used } = split(input[..pause_at])
  cut_at = used + ready_size(input[used..pause_at])
  lines = first_lines + piece(input[used..cut_at]) + finish(input[cut_at..])
  expect unescape(lines.replace("\\\n", "")) == input.replace("\r\n", "\n")
  expect lines.lines().all(line => unescape(line.trim_suffix("\\")).size <= max_line_size)
  expect not lines.contains(`\xc5`)  // This is half of an œ.
}

test "only a final CR, or the start of a character, waits for what follows" {
  expect ready_size(each("", "\r")) == 0
  expect ready_size("a\r\r") == 2 and ready_size("a😀") == 5
  expect ready_size("a😀".bytes[..each(2..=4)]) == 1
  expect ready_size(['a', 0xff]) == 2 and ready_size(['a', 0xc3, '\r']) == 2
}

// These are Unicode's C1 controls, its line and paragraph separators, and what reorders a line.
test "no control character beyond ASCII is shown" {
  for (first, last) in [(0x80, 0x9f), (0x2028, 0x202e), (0x2066, 0x2069)] {
    for code in first..=last {
      char = Char.of(u32(code)) else panic("it's a character")
      expect escape("a{char}b").bytes.is_ascii()
    }
  }
}
