fn finds(texts: Str, line: Str) -> Bool { (parse(" {texts}") else panic("refused")).is_in(line) }

test "there are 1 to 16 texts, after one space" {
  expect parse(" a") is not none and parse(" a" + "|b".repeat(15)) is not none
  expect parse(" a" + "|b".repeat(16)) is none
  expect parse(each("", " ", "a", "\ta", " |", " |a", " a|", " a||b")) is none
}

test "a text has at most 200 bytes, whatever they are" {
  expect parse(" a|" + "é".repeat(100)) is not none
  expect parse(" a|b" + "é".repeat(100)) is none
  expect parse(concat([" ", List.filled(200, u8(0xff))])) is not none
}

test "a line is noise if any text is anywhere in it" {
  expect finds("audit:|eth0 up", each("audit:", "audit: 1", "[1.0] eth0 up", "an audit: too"))
  expect not finds("audit:|eth0 up", each("", "audit", "up eth0"))
}

test "case and spaces matter, and there are no wildcards" {
  expect not finds(each("Eth0", "eth.", "eth*", " eth0", "up ", "eth0  up"), "eth0 up")
  expect finds(each(" ", " up", "eth0 "), "eth0 up")
}
