const layout = """
  # Two racks, and a row that holds both.
  rack01 n[001-004]
  rack02 n[005-008]!n006  # n006 is out for repair

  row1 @rack[01-02]
  """

fn selected(text: Str) -> Text { selection.format(selection.parse(text, parse(layout))) }

test "a rack stands for its nodes" {
  expect selected("@rack01") == "n[001-004]"
  expect selected("@rack[01-02]!n002,login") == "login,n[001,003-005,007-008]"
  expect selected("@row1!@rack01") == "n[005,007-008]"
}

test "an unknown rack is refused by name" {
  expect selected("@rack[01-03]") fails :unknown_rack("rack03")
  expect selected("@rack1") fails :unknown_rack("rack1")
}

test "a rack's nodes count toward the limit on names" {
  racks = parse("big n[1-125000]")
  expect selection.parse("@big,@big", racks).size == 125_000
  expect selection.parse("n1,@big,@big", racks) fails :range(:too_many_names)
}

test "a mistake in the file is refused with its line" {
  line = each("b", "b n1 n2", "b[1] n1", "a n2", "b n[2", "b @b", "b @a!n1")
  expect parse("a n1\n{line}") fails BadLine { line_number: 2, .. }
}
