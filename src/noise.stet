// The texts of `summary without TEXTS`. A line that contains any of them is noise.

const max_texts = 16
const max_text_size = 200

pub const rule = "`without` takes 1 to 16 texts of 1 to 200 bytes each, with `|` between them"

// They're bytes, since an operator's line needn't be UTF-8.
pub data Noise { texts: List<List<u8>> }

// `rest` is all of the command's line after the word `without`.
pub fn parse(rest: [u8]) -> Noise? {
  texts = (try rest.strip_prefix(" ")).split('|')
  if texts.count() > max_texts { return none }
  if texts.any(text => text.is_empty() or text.size > max_text_size) { return none }
  Noise { texts: texts.map(text => copy text) }
}

pub spec fn Noise.spares(self, line: [u8]) -> Bool {
  every text in @texts { not line.contains(text) }
}

pub fn Noise.is_in(self, line: [u8]) -> Bool {
  claim result == not @spares(line)

  @texts.any(text => line.contains(text))
}
