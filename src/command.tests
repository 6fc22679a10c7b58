test "each command is read, whatever spaces are around its words" {
  expect parse(" ", has_selection: false) == :blank
  expect parse(" watch  n[1-2] ", has_selection: false) == :watch("n[1-2]")
  expect parse("mask  time,name", has_selection: true) == :mask(:both)
  expect parse("mark ", has_selection: true) == :mark
  expect parse("summary", has_selection: true) == :summary(none)
  expect parse("summary without a|b", has_selection: true)
    == :summary(Noise { texts: [['a'], ['b']] })
}

test "a missing selection is pointed out before a mistake in the rest of the command" {
  line = each("mask color", "mark now", "summary with a", "summary without")
  expect parse(line, has_selection: false) fails :no_selection
}

test "`watch` with no word or with several isn't a command" {
  line = each("watch", "watch n1, n2")
  expect parse(line, has_selection: each(false, true)) fails :not_a_command
}
