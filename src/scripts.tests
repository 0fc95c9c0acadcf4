fn parse_alone(name: Str, source: [u8]) -> Script { resolve([parse(name, source)])[0] }

table Sample | text: Str                              | steps: Int {
  create     | "CREATE TABLE a (x text DEFAULT ';');" | 1
  join       | "SELECT * FROM a JOIN b; -- ;"         | 2
  comment    | "/* DROP TABLE a; */"                  | 0
  grant      | "GRANT ALL ON a TO b;"                 | 0
  command    | "\\connect shop"                       | 0
}

test "each statement gives its steps or is listed" (samples: List<Sample>) {
  script = parse_alone("1.sql", samples.map(sample => sample.text).join("\n"))

  var step_lines = List<Int>(), unrecognized = List<Unrecognized>()
  for at, sample in samples {
    step_lines.grow_by(sample.steps, at + 1)
    if sample is :grant | :command {
      unrecognized.push(Unrecognized { line: at + 1, last_line: at + 1, excerpt: sample.text })
    }
  }

  expect script.steps.map(step => step.line) == step_lines
  expect script.unrecognized == unrecognized
}

test "a long statement is listed by its start and all its lines" {
  expect parse_alone("1", "GRANT\n  {"é".repeat(50)}\n;").unrecognized
    == [Unrecognized { line: 1, last_line: 3, excerpt: "GRANT {"é".repeat(33)}..." }]
}

test "a script may have a byte-order mark, or be in Latin-1" {
  drop = [Step { action: :drop("café"), script: "1", line: 1 }]
  expect parse_alone("1", "\u{feff}drop table café").steps == drop
  expect parse_alone("1", concat(["drop table caf", [0xe9]])).steps == drop
}

test "a script in UTF-16 is listed, and not skipped" {
  expect parse_alone("1", concat([[0xff, 0xfe], "d\0r\0o\0p\0"])).unrecognized.size == 1
}

test "any bytes can be read" (source: List<u8>) { _ = parse_alone("1", source) }
