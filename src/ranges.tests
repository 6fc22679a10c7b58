fn expanded(range: Str) -> Text { expand(range, 100).join(" ") }

test "a range expands to its names, with their leading zeros" {
  expect expanded("login") == "login"
  expect expanded("n[8-10]") == "n8 n9 n10"
  expect expanded("n[008-010,7,07]") == "n008 n009 n010 n7 n07"
  expect expanded("n[098-101]") == "n098 n099 n100 n101"
  expect expanded("r[1-2]n[01-02]-ib") == "r1n01-ib r1n02-ib r2n01-ib r2n02-ib"
  expect expanded("n1[0-1]") == "n10 n11"
}

test "a malformed range is refused" {
  range = each("n[", "n[1", "n[]", "n[1,]", "n[-1]", "n[1-]", "n[2-1]", "n[a]", "n[1-2-3]", "n[+1]")
  expect expanded(range) fails :bad_range
}

test "a range whose ends disagree about the width is refused" {
  expect expanded(each("n[1-010]", "n[001-10]")) fails :bad_range
}

test "a range can only stand for valid names" {
  expect expanded(each("", "n]", "n [1]", "n[1]/", "n".repeat(63) + "[9-10]")) fails :bad_name
}

test "a huge range is refused without being built" {
  expect expand("n[1-10]x[1-10]", 100).size == 100
  expect expand("n[1-10]x[1-10]", 99) fails :too_many_names
  expect expand("n", 0) fails :too_many_names
  expect expanded("n[0-999999999999999999]") fails :too_many_names
  expect expanded("n[0-9999999999999999999]") fails :bad_range
}

test "any text expands within the limit, or is refused" (range: Text, limit: u8) {
  expect (expand(range, limit) catch _ { return }).size <= limit
}
