import ./reading
import ./resolution
import ./scripts

test "the old number is replaced, and the rest of the name is kept" {
  (name, expected) = each(
    ("2b", "001"),
    ("02.sql", "001.sql"),
    ("2b_users.sql", "001_users.sql"),
    ("10 - café.SQL", "001_café.SQL"),
    ("7_2019_prices.sql", "001_2019_prices.sql"),
    ("-.sql", "001.sql"),
    ("2fa.sql", "001_2fa.sql"),
    ("V1__init.sql", "001_V1__init.sql"),
  )
  expect renumber([name]) == [expected]
}

fn expect_agreement(names: [Text]) {
  found = resolution.resolve(names.reversed().map(name => reading.parse(name, "")))
  for method in Method.all { expect scripts.names_of(method.sorted(found)) == names }
}

test "the methods agree as the numbers gain a digit" {
  count = each(0, 1, 10, 100, 999, 1000, 1001)
  expect_agreement(renumber(List.filled_by(count, at => "1_{count - at}.sql")))
}

table Piece | text: Str {
  zero      | "0"
  nine      | "9"
  letter    | "b"
  bar       | "_"
  dash      | "-"
  dot       | "."
  accent    | "é"
}

test "the methods agree whatever the old names were" (spellings: List<List<Piece>>) {
  expect_agreement(renumber(spellings.map(pieces => pieces.map(piece => piece.text).join(""))))
}

test "renumbering twice changes nothing more" (spellings: List<List<Piece>>) {
  once = renumber(spellings.map(pieces => pieces.map(piece => piece.text).join("") + ".sql"))
  expect renumber(once) == once
}

test "the check refuses names that any one method puts in another order" {
  expect is_unambiguous(on_disk(["01", "02", "10"]))
  expect not is_unambiguous(on_disk(["2", "10"]))      // bytes
  expect not is_unambiguous(on_disk(["02", "1"]))      // plain numbers
  expect not is_unambiguous(on_disk(["1_10", "1_9"]))  // strverscmp
  expect not is_unambiguous(on_disk(["1", "1"]))
}

fn numbered_on(kept: Str, others: Str) -> Text? {
  names = try number_on(kept.words().map(it => "{it}"), others.words().map(it => "{it}"))
  expect_agreement(names)
  names.join(" ")
}

test "new numbers go on by ones from the digits that begin the last kept name" {
  (kept, expected) = each(
    ("0003_a 0007_tags.sql", "0008_x.sql 0009.sql"),
    ("1_a 2b_seed.sql", "3_x.sql 4.sql"),
    ("2fa_7", "3_x.sql 4.sql"),
    ("0", "1_x.sql 2.sql"),
    ("098", "099_x.sql 100.sql"),
    ("0001_a 002_b 2_c 2_d", "3_x.sql 4.sql"),
    ("1.sql 10.sql", "11_x.sql 12.sql"),
    ("-1_a 2_b", "3_x.sql 4.sql"),
    ("1{"9".repeat(50)}", "2{"0".repeat(50)}_x.sql 2{"0".repeat(49)}1.sql"),
  )
  expect numbered_on(kept, "10_x.sql 2b.sql") == "{kept} {expected}"
  expect numbered_on(kept, "") == kept
}

test "names aren't kept unless the last has a number, and every method keeps their order" {
  kept =
    each("", "schema.sql", "1_a V2_b", "2_b 1_a", "2_a 10_b", "1_a 02_b", "V1_a 2_b", "1_10 1_9")
  expect numbered_on(kept, each("", "x")) is none
}

test "names aren't kept if a number would gain a digit, since it would then sort first by bytes" {
  kept = each("8_a", "98", "9998.sql")
  expect numbered_on(kept, "x") is not none and numbered_on(kept, "x y") is none
}

test "a kept name that isn't UTF-8 is judged by the bytes that are on the disk" {
  latin_1 = system.decode_file_name(concat(["1_", [0xe9]]))
  expect numbered_on("{latin_1} 1_한", "x") is not none
  expect numbered_on("1_한 {latin_1}", "x") is none
}

test "names that came from renumbering can be kept, and go on as they would have" (
  spellings: List<List<Piece>>,
) {
  names = spellings.map(pieces => pieces.map(piece => piece.text).join("") + ".sql")
  all = renumber(names)
  for count in 1..=names.size { expect number_on(all[..count], names[count..]) == all }
}
