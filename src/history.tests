import ./reading
import ./resolution

fn divided(record: Str) -> (List<Text>, List<Text>) {
  found = resolution.resolve(["1", "2", "3"].map(name => reading.parse(name, "")))
  project = divide(found, names_in(record))
  (names_of(project.applied), names_of(project.pending))
}

test "applied scripts come in the record's order" {
  expect divided("") == ([], ["1", "2", "3"])
  expect divided("3\n1") == (["3", "1"], ["2"])
  expect divided("\u{feff} 2 \r\n\r\n3\r\n1\r\n") == (["2", "3", "1"], [])
}

test "a record that doesn't fit the folder is refused" {
  expect divided("1\n02") fails :unknown("02")
  expect divided("1\n2\n1") fails :repeated("1")
}
