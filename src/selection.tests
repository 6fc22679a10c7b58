fn selected(text: Str) -> Text { parse(text).keys().sorted().join(" ") }

test "terms add and remove nodes from left to right" {
  expect selected("n[1-2],login,n2") == "login n1 n2"
  expect selected("n[1-5]!n[2,4]") == "n1 n3 n5"
  expect selected("n[1-5]!n[2-4],n3") == "n1 n3 n5"
  expect selected("n[1-3]!n1!n2!n9") == "n3"
  expect selected("n1!n1") == ""
}

test "removing a node doesn't remove one with other leading zeros" {
  expect selected("n[1,01,001]!n01") == "n001 n1"
}

test "an empty term is refused" {
  expect parse(each("", "n1,", "!n1", "n1,,n2", "n1!")) fails :bad_name
}

test "the limit counts the names of all terms" {
  expect parse("n[1-249999]!n1").size == 249_998
  expect parse("n[1-249999]!n[1-2]") fails :too_many_names
}
