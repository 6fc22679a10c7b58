fn selected(text: Str) -> Text { parse(text).keys().sorted().join(" ") }

test "terms add and remove nodes from left to right" {
  expect selected("n[1-2],login,n2") == "login n1 n2"
  expect selected("n[1-5]!n[2,4]") == "n1 n3 n5"
  expect selected("n[1-5]!n[2-4],n3") == "n1 n3 n5"
  expect selected("n[1-3]!n1!n2!n9") == "n3"
}

test "a selection of no nodes is refused" { expect parse("n1!n1") fails :no_nodes }

test "removing a node doesn't remove one with other leading zeros" {
  expect selected("n[1,01,001]!n01") == "n001 n1"
}

test "an empty term is refused" {
  expect parse(each("", "n1,", "!n1", "n1,,n2", "n1!", "@", "@@a")) fails :range(:bad_name)
}

test "the limit counts the names of all terms" {
  expect parse("n[1-249999]!n1").size == 249_998
  expect parse("n[1-249999]!n[1-2]") fails :range(:too_many_names)
}

fn formatted(nodes: Str) -> Text { format(Set.of(nodes.words().map(node => "{node}"))) }

test "consecutive numbers are folded, and keep their leading zeros" {
  expect formatted("n7") == "n7"
  expect formatted("n003 n001 n002 n005") == "n[001-003,005]"
  expect formatted("n8 n9 n10 n11") == "n[8-11]"
  expect formatted("n099 n100") == "n[099-100]"
  expect formatted("n1 n01 n001 n2 n02") == "n[1-2,01-02,001]"
  expect formatted("n09 n010") == "n[09,010]"
  expect formatted("n9 n010") == "n[9,010]"
  expect formatted("n0 n00 n01") == "n[0,00-01]"
}

test "every number of a name can be folded" {
  expect formatted("r1n1 r1n2 r2n1 r2n2") == "r[1-2]n[1-2]"
  expect formatted("n1-ib0 n2-ib0") == "n[1-2]-ib0"
  expect format(parse("r[1-12]n[01-32]!r3n07")) == "r[1-2,4-12]n[01-32],r3n[01-06,08-32]"
}

test "ranges are listed in the order that people count" {
  expect formatted("r10n1 r2n2 login gpu2 gpu1") == "gpu[1-2],login,r2n2,r10n1"
}

test "a number that's too long for an Int is folded too" {
  nines = "9".repeat(30)
  expect formatted("{nines}8 {nines}9") == "{nines[..13]}[{nines[..17]}8-{nines[..18]}]"
}

test "the check of a label rejects a missing node, an extra one and lost zeros" {
  nodes = Set<Text>.of(["n01", "n02"])
  expect stands_for("n[01-02]", nodes)
  expect not stands_for(each("n01", "n[01-03]", "n[1-2]", "n[01-02"), nodes)
}

// Names are built from a few pieces, so that they often differ in just one digit or in their zeros.
table Piece | spelling: Str {
  zero      | "0"
  one       | "1"
  two       | "2"
  nine      | "9"
  ten       | "10"
  n         | "n"
  dash      | "-"
  nines     | "999999999"
}

type Spelling = List<Piece> where 1 <= it.size <= 5

test "a printed range expands to exactly its nodes" (first: Spelling, others: List<Spelling>) {
  nodes = Set.of(([first] + others).map(pieces => pieces.map(piece => piece.spelling).join("")))
  expect parse(format(nodes)) == nodes
}

test "so does every subset of some names around a carry" {
  pool = ["n8", "n9", "n10", "n08", "n09", "n010", "n99", "n099", "n100", "n9a9", "n10a9"]
  for mask in 1..1 << pool.size {
    var nodes = Set<Text>()
    for bit, name in pool {
      if ((mask >> bit) & 1) == 1 { nodes.add(name) }
    }

    expect parse(format(nodes)) == nodes
  }
}
