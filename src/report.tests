import server/scenarios
import ./helpers { expect_report }
import ./reading
import ./resolution

fn report_on(applied: Str, pending: Str) -> Text {
  found = resolution.resolve([reading.parse("1", applied), reading.parse("2", pending)])
  project = Project { applied: [found[0]], pending: [found[1]] }
  render(write([], project, inquiry.investigate(project, 10)))
}

// These are in the order of their bytes. Names are in one group if they differ only in ASCII case.
table Spelling | key: Str | group: Int {
  upper        | "AB"     | 1
  upper_spaced | "AB c"   | 2
  title        | "Ab"     | 1
  zone_title   | "Zé"     | 3
  lower        | "ab"     | 1
  lower_spaced | "ab c"   | 2
  zone_accent  | "zÉ"     | 4
  zone_lower   | "zé"     | 3
}

table Place | sql: Str                                         | is_rehearsed: Bool {
  create    | "create table if not exists NAME (x int);"       | true
  use       | "select * from public.NAME;"                     | true
  drop      | "drop table if exists NAME;"                     | true
  from      | "alter table NAME rename to t;"                  | true
  to        | "rename table t to NAME;"                        | true
  view      | "create view NAME as select 1;"                  | true
  read      | "create view v as select * from NAME;"           | false
  grant     | "grant all on NAME to app;"                      | false
  down      | "-- +goose Down\ndrop table NAME;\n-- +goose Up" | false
}

test "whatever the verdict, the report ends with each group of rehearsed spellings" (
  mentions: List<(Spelling, Place)>,
) {
  statements = mentions.map(((name, place)) => place.sql.replace("NAME", "\"{name.key}\""))
  half = statements.size / 2
  text = report_on(statements[..half].join("\n"), statements[half..].join("\n"))

  rehearsed = Spelling.all.filter(name => mentions.any(it => it.0 == name and it.1.is_rehearsed))
  var lines = List<Text>()
  for group in 1..=4 {
    names = rehearsed.filter(name => name.group == group).map(name => name.key)
    if names.size > 1 {
      lines.push("Careful: some databases take these for one table: {names.join(", ")}\n")
    }
  }

  expect text.count("for one table") == lines.size
  expect lines.is_empty() or text.ends_with("\n\n" + lines.sorted().join(""))
}

test "a built-in table's name isn't rehearsed, so its spellings get no warning" {
  expect not report_on("select * from \"DUAL\"", "select * from dual").contains("Careful: some")
  expect report_on(
    "select * from \"DUAL\"",
    "create table dual (x int); create table \"DUAL\" (x int)",
  ).ends_with("one table: DUAL, dual\n")
}

test "an IF NOT EXISTS that created nothing isn't blamed for a table" with scenarios {
  files = [
    ("db/1.sql", "CREATE TABLE a (id int);"),
    ("db/2.sql", "CREATE TABLE IF NOT EXISTS a (id int);"),
    ("db/3.sql", "CREATE TABLE a (id int);"),
  ]
  expect_report(
    files,
    """
      By plain numbers: 1.sql, 2.sql, 3.sql
        fails at 3.sql:1: table a already exists, from 1.sql:1

      By strverscmp: 1.sql, 2.sql, 3.sql
        fails at 3.sql:1: table a already exists, from 1.sql:1

      By bytes: 1.sql, 2.sql, 3.sql
        fails at 3.sql:1: table a already exists, from 1.sql:1

      Every statement was recognized.

      No order works, so no names are proposed.

      """,
    exit_code: 1,
    options: "--tables-only",
  )
}

test "a search that may meet no dead end gives up, and says so" with scenarios {
  files = [
    ("db/1.sql", "CREATE TABLE a (id int);"),
    ("db/2.sql", "DROP TABLE a;"),
    ("db/3.sql", "SELECT * FROM a;"),
  ]
  expect_report(
    files,
    """
      By plain numbers: 1.sql, 2.sql, 3.sql
        fails at 3.sql:1: table a was dropped at 2.sql:1

      By strverscmp: 1.sql, 2.sql, 3.sql
        fails at 3.sql:1: table a was dropped at 2.sql:1

      By bytes: 1.sql, 2.sql, 3.sql
        fails at 3.sql:1: table a was dropped at 2.sql:1

      Every statement was recognized.

      None of the three works, and the search for another gave up. Raise --search-limit.

      """,
    exit_code: 1,
    options: "--search-limit 0",
  )
}
