// The names of nodes.

pub const max_name_size = 64
pub const rule = "a name is 1 to 64 letters, digits, `-`, `_` or `.`"

// A name has no space, bracket or other punctuation that could change how a report reads.
pub fn is_name(text: Str) -> Bool {
  1 <= text.size <= max_name_size and text.bytes.all(is_name_byte)
}

pub fn is_name_byte(byte: u8) -> Bool {
  byte is 'a'..='z' | 'A'..='Z' | '0'..='9' | '-' | '_' | '.'
}

expect is_name("r1n007-ib0.hpc") and is_name("n".repeat(64))
expect not is_name(each("", "n 1", "n[1]", "n1,n2", "n1!", "@rack", "nœud", "n".repeat(65)))
