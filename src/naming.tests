import ./scripts

test "the old number is replaced, and the rest of the name is kept" {
  (name, expected) = each(
    ("2b", "001"),
    ("02.sql", "001.sql"),
    ("2b_users.sql", "001_users.sql"),
    ("10 - café.SQL", "001_café.SQL"),
    ("7_2019_prices.sql", "001_2019_prices.sql"),
    ("-.sql", "001.sql"),
    ("2fa.sql", "001_2fa.sql"),
    ("V1__init.sql", "001_V1__init.sql"),
  )
  expect renumber([name]) == [expected]
}

fn expect_agreement(names: [Text]) {
  found = scripts.resolve(names.reversed().map(name => scripts.parse(name, "")))
  for method in Method.all { expect scripts.names_of(method.sorted(found)) == names }
}

test "the methods agree as the numbers gain a digit" {
  count = each(0, 1, 10, 100, 999, 1000, 1001)
  expect_agreement(renumber(List.filled_by(count, at => "1_{count - at}.sql")))
}

table Piece | text: Str {
  zero      | "0"
  nine      | "9"
  letter    | "b"
  bar       | "_"
  dash      | "-"
  dot       | "."
  accent    | "é"
}

test "the methods agree whatever the old names were" (spellings: List<List<Piece>>) {
  expect_agreement(renumber(spellings.map(pieces => pieces.map(piece => piece.text).join(""))))
}

test "renumbering twice changes nothing more" (spellings: List<List<Piece>>) {
  once = renumber(spellings.map(pieces => pieces.map(piece => piece.text).join("") + ".sql"))
  expect renumber(once) == once
}

test "the check refuses names that any one method puts in another order" {
  expect is_unambiguous(["01", "02", "10"])
  expect not is_unambiguous(["2", "10"])      // bytes
  expect not is_unambiguous(["02", "1"])      // plain numbers
  expect not is_unambiguous(["1_10", "1_9"])  // strverscmp
  expect not is_unambiguous(["1", "1"])
}
