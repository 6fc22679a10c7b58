// Turns the bytes from a console, which may be anything, into lines that are safe to show.

// A longer line is passed on in pieces. Each piece but the last ends with a lone backslash.
pub const max_line_size = 8192

// `lines` are escaped, and each ends with a newline. They came from the first `used` bytes.
pub data Split { lines: Text, used: Size }

// Whole lines, with no ASCII control character in them but the tab.
pub spec fn is_safe(lines: [u8]) -> Bool {
  (lines.size == 0 or lines[lines.size - 1] == '\n')
    and every byte in lines { byte is '\t' | '\n' or (byte >= 0x20 and byte != 0x7f) }
}

// Takes the lines that have fully arrived. They don't depend on how the network split the input.
pub fn split(input: [u8]) -> Split {
  claim is_safe(result.lines)

  // What's held back is less than a whole line.
  claim result.used <= input.size and not input[result.used..].has('\n')
  claim input.size - result.used <= max_line_size + 1

  // A line is only taken at its end, or for its length.
  claim result.lines.is_empty() or input.has('\n') or input.size > max_line_size

  var lines = "", rest = input
  loop {
    // Two more bytes tell a line of the greatest size that ends with CR LF from a longer one.
    (before, after) = rest.first_items(max_line_size + 2).cut('\n')
    line = before.strip_suffix("\r") else before
    if line.size > max_line_size {
      start = line[..max_line_size].trim_partial_char()
      lines.add(piece(start))
      rest = rest[start.size..]
    } else if after is not none {
      lines.add("{escape(line)}\n")
      rest = rest[before.size + 1..]
    } else {
      return Split { lines, used: input.size - rest.size }
    }
  }
}

// A quick test, which is true whenever `split` would take some lines.
pub fn may_have_line(input: [u8]) -> Bool {
  claim result or split(input).lines.is_empty()

  input.has('\n') or input.size > max_line_size
}

// How much of an unfinished line may be shown before the rest of it arrives. A final CR may turn
// out to be part of the line's ending, and a character's first bytes mean nothing by themselves.
pub fn ready_size(unfinished: [u8]) -> Size {
  claim unfinished.size - 3 <= result <= unfinished.size

  (unfinished.strip_suffix("\r") else unfinished.trim_partial_char()).size
}

// Returns part of a line as a line of its own, with a lone backslash to say that it was cut.
pub fn piece(bytes: [u8]) -> Text {
  claim is_safe(result)

  "{escape(bytes)}\\\n"
}

// Returns the lines of the input that was left when its connection ended. A dying node's last words
// may have no newline.
pub fn finish(input: [u8]) -> Text {
  claim is_safe(result)

  split(if input.is_empty() or input.ends_with("\n") { input } else { concat([input, "\n"]) }).lines
}

// Writes a backslash as `\\`. Writes each byte that isn't UTF-8, or that belongs to a character
// that could control a terminal, as in `\x1b`. So lines that differ stay different.
fn escape(line: [u8]) -> Text {
  // No control character is left but the tab, so a node can't start a row or an escape sequence.
  claim every byte in result.bytes { byte == '\t' or (byte >= 0x20 and byte != 0x7f) }

  if line.all(byte => byte is ' '..='~' and byte != '\\') { return line.utf8() else panic("ASCII") }
  var text = "", at = 0
  while at < line.size {
    if line[at] == '\\' {
      text.add("\\\\")
      at += 1
    } else if line.decode_char(at) is some((char, size)) and is_shown(char) {
      text.push_char(char)
      at += size
    } else {
      text.add("\\x{line[at].hex(2)}")
      at += 1
    }
  }

  text
}

fn is_shown(char: Char) -> Bool { char == '\t' or not char.is_unsafe_to_print() }
