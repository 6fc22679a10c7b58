import ./console
import ./helpers { unescape }

// The texts that an operator reads, if the node sends these bytes and closes.
fn shown(mask: Mask, node: Str, sent: [u8]) -> Text {
  mask.apply(Frozen.of(Post { node, lines: console.finish(sent) })).lines.trim_suffix("\n")
}

test "there are four masks" {
  expect ["none", "time", "name", "time,name"].map(word => parse(word) else panic("refused"))
    == Mask.all
  expect parse(each("", "color", "Time", "name,time", "time,", "time,time", "both")) is none
}

test "each mask hides only its own part, of every line" {
  (mask, text) = each(
    (Mask.nothing, "[ 1.5] n1 up"),
    (Mask.time, `\{time} n1 up`),
    (Mask.name, `[ 1.5] \{name} up`),
    (Mask.both, `\{time} \{name} up`),
  )
  expect shown(mask, "n1", "[ 1.5] n1 up\n\n[ 1.5] n1 up") == "{text}\n\n{text}"
}

test "only a whole timestamp at the start of a line is hidden" {
  line = each("[  OK  ] at [1.5]", "[12] up", " [1.5] up", "[.5]", "[1.]", "[1.5", "[\t1.5]", "[")
  expect shown(:time, "n1", line) == line
  expect shown(:time, "n1", "[1.5][2.5]") == `\{time}[2.5]`
}

test "a name is hidden where no ASCII letter or digit touches it" {
  expect shown(:name, "n1", "n1 n10 an1 N1 n1-ib0 (n1)")
    == `\{name} n10 an1 N1 \{name}-ib0 (\{name})`
  expect shown(:name, "n1", "én1_n1é n1n1") == `é\{name}_\{name}é n1n1`
  expect shown(:name, "a-a", "a-a-a ba-a-a") == `\{name}-a ba-\{name}`
  expect shown(:name, "-a", "-a-a") == `\{name}-a`
}

test "a name is only looked for in what the timestamp leaves" {
  expect shown(:both, "1.5", "[1.5]1.5") == `\{time}\{name}`
  expect shown(:name, "1.5", "[1.5]1.5") == `[\{name}]\{name}`
  expect shown(:both, "time", "[1.5] time") == `\{time} \{name}`
}

test "masks go by the bytes that were sent, and not by their escapes" {
  expect shown(:both, "n1", `\{name} \{time}`) == `\\{name} \\{time}`
  expect shown(:both, "n1", "\x1bn1") == `\x1b\{name}`
  expect shown(:both, "x1b", "\x1b") == `\x1b`
  expect shown(:both, "x1b", `\x1b`) == `\\\{name}`
}

table Part  | spelling: List<u8> {
  timestamp | copy "[ 1.50]".bytes
  open      | ['[']
  close     | [']']
  space     | [' ']
  one       | ['1']
  point     | ['.']
  dash      | ['-']
  letter    | ['x']
  name      | copy "n1".bytes
  hex       | copy "x1b".bytes
  escape    | [0x1b]
  backslash | ['\\']
  invalid   | [0xff]
  accent    | copy "é".bytes
  fake_name | copy `{name}`.bytes
  fake_time | copy `{time}`.bytes
}

table Node | spelling: Str {
  usual    | "n1"
  hex      | "x1b"
  letter   | "x"
  number   | "1.1"
  dash     | "-"
  dashed   | "x-x"
  word     | "name"
}

type Shown = byte(u8) | time | name

// README.md's rule for masks, on the bytes that the node sent. Returns the timestamp too.
fn model(mask: Mask, node: Str, sent: [u8]) -> (List<Shown>, List<u8>) {
  var shown = List<Shown>(), at = 0
  if mask.hides_time and sent.strip_prefix("[")?.cut(']') is some((inside, some(_))) {
    numbers = inside[inside.find_where(byte => byte != ' ') else 0..].split('.').list()
    if numbers.size == 2 and numbers.all(n => n.size > 0 and n.all(byte => byte.is_digit())) {
      shown.push(:time)
      at = inside.size + 2
    }
  }

  timestamp = copy sent[..at]
  while at < sent.size {
    is_touched = [at - 1, at + node.size].any(i => {
      sent.get(i) is some(byte) and (byte.is_letter() or byte.is_digit())
    })

    is_name = mask.hides_name and sent[at..].starts_with(node) and not is_touched
    shown.push(if is_name { :name } else { :byte(sent[at]) })
    at += if is_name { node.size } else { 1 }
  }

  (shown, timestamp)
}

// Reads a text from left to right, as an operator would.
fn read_text(text: Str) -> List<Shown> {
  var shown = List<Shown>(), rest = text.bytes
  while not rest.is_empty() {
    (next, size) = if rest.starts_with(`\{time}`) {
      (Shown.time, 7)
    } else if rest.starts_with(`\{name}`) {
      (Shown.name, 7)
    } else if rest.starts_with(`\x`) {
      (Shown.byte(unescape(rest[..4].utf8_lossy())[0]), 4)
    } else {
      (Shown.byte(rest[0]), if rest.starts_with(`\\`) { 2 } else { 1 })
    }

    shown.push(next)
    rest = rest[size..]
  }

  shown
}

test "a line or a piece is masked as the rule says, and can be put back together" (
  mask: Mask,
  node: Node,
  parts: List<Part>,
  is_piece: Bool,
) {
  sent = parts.flat_map(part => part.spelling)
  lines = if is_piece { console.piece(sent) } else { console.finish(sent + ['\n']) }
  masked = mask.apply(Frozen.of(Post { node: node.spelling, lines })).lines
  expect masked.size <= lines.size + name_growth(Post { node: node.spelling, lines })
  text = masked.strip_suffix(if is_piece { "\\\n" } else { "\n" }) else panic("no ending")
  (expected, timestamp) = model(mask, node.spelling, sent)
  expect read_text(text) == expected

  restored = read_text(text).flat_map(shown => match shown {
    :byte(byte) => List.filled(1, byte)
    :time => timestamp
    :name => copy node.spelling.bytes
  })

  expect restored == sent
}
