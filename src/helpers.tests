// Returns the bytes that a row's text stands for.
pub fn unescape(text: Str) -> List<u8> {
  var bytes = List<u8>(), at = 0
  while at < text.size {
    if text.bytes[at..].starts_with("\\x") {
      bytes.push(u8(text[at + 2..at + 4].parse_digits(16) else panic("not hex")))
      at += 4
    } else {
      bytes.push(text[at])
      at += if text[at] == '\\' { 2 } else { 1 }
    }
  }

  bytes
}
