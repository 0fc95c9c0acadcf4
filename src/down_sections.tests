import ./helpers { read_script }
import ./history { Project }
import ./inquiry
import ./rehearsal { Step }
import ./report
import ./scripts { Script }

fn first_line_of_report(script: Script) -> Text {
  project = Project { applied: [], pending: [script] }
  report.render(report.write([], project, inquiry.investigate(project, 0))).lines()[0]
}

const down_lines: List<Text> = [
  "-- +goose Down",
  "-- +MIGRATE down notransaction",
  "-- Migrate:Down\tx",
  "-- +goose down ",
]

const up_lines: List<Text> = ["-- +goose Up", "-- +migrate UP notransaction", "-- migrate:up\t"]

// How any of these is read could depend on what's elsewhere in the script. The last has no end.
const up_statements: List<Text> = [
  "/* /* */ create table café (x int references b);",
  "select * from pg_jobs;",
  "alter table v owner to app;",
  "drop table café",
]

// If it were read, each of these would change what those statements do, or where they end.
const down_pieces: List<List<u8>> = [
  concat(["\ndrop table café;"]),
  concat(["\ncreate table pg_jobs (x int); create table v (x int);"]),
  concat(["\npragma foreign_keys = off;"]),
  concat(["\nvacuum;"]),
  concat(["\ncopy b from stdin;"]),
  concat(["\ndelimiter //"]),
  concat(["\n-- +goose Down"]),
  concat(["\n-- +goose Update"]),
  concat(["\n -- +goose Up"]),
  concat([" '"]),
  concat([" */"]),
  concat([" ("]),
  concat([" ", [0xe9]]),
]

test "whatever is in Down sections, the rest reads the same, and each is named" (
  sections: List<(u8, List<u8>)>,
) {
  var source = List<u8>(), steps = List<Step>(), listed = List<Int>(), places = List<Text>()
  for (style, picks) in sections {
    up = source.count(c => c == '\n') + 1
    source.extend("{up_lines[Int(style) % up_lines.size]}\n{up_statements.join("\n")}\n")
    source.extend(down_lines[Int(style) % down_lines.size])
    for pick in picks { source.extend(down_pieces[Int(pick) % down_pieces.size]) }
    source.push('\n')

    steps.extend([
      Step { action: :use("b"), script: "1", line: up + 1 },
      Step { action: :create("café", List.filled(1, "x")), script: "1", line: up + 1 },
      Step { action: :drop("café"), script: "1", line: up + 4 },
    ])
    listed.push(up + 3)
    places.push("1:{up + 5}")
  }

  whole = concat([each("", "\u{feff}"), source.replace("\n", each("\n", "\r\n", "\r"))])
  script = read_script(whole)
  expect script.steps == steps and script.unrecognized.map(it => it.line) == listed
  expect script.source == whole
  expect first_line_of_report(script)
    == if places.is_empty() {
      "By plain numbers: 1"
    } else {
      "Down sections left out: {places.join(", ")}"
    }
}

test "a Down line ends whatever was unfinished, and the next Up starts afresh" {
  unfinished = each(
    "select 'a",
    "select 'C:\\' from a;",
    "/* a",
    "do $$ a;",
    "copy a from stdin;\n1",
    "delimiter //",
    "create trigger t begin a;",
  )
  script = read_script("{unfinished}\n-- migrate:down\n\n-- migrate:up\ndrop table a;")
  last_line = unfinished.lines().size
  expect script.unrecognized.map(it => (it.line, it.last_line)) == [(1, last_line)]
  expect script.steps == [Step { action: :drop("a"), script: "1", line: last_line + 4 }]
}

test "a Down section may be the whole script, even after a byte-order mark" {
  script = read_script("{each("", "\u{feff}")}-- +goose Down{each("", "\r", "\ndrop table a;")}")
  expect script.steps.is_empty() and script.unrecognized.is_empty()
  expect first_line_of_report(script) == "Down sections left out: 1:1"
}

test "any other line is a plain comment, and so is an Up line by itself" {
  comment = each(
    " -- +goose Down",
    "/**/-- +goose Down",
    "--+goose Down",
    "-- +goose  Down",
    "-- +goose Downgrade",
    "-- migrate:down;",
    "-- migrate: down",
    "-- +goose Up",
  )
  script = read_script("drop table\n{comment}\na;")
  expect script.steps == [Step { action: :drop("a"), script: "1", line: 1 }]
  expect first_line_of_report(script) == "By plain numbers: 1"
}

test "foreign key checks stay off across a Down section" {
  script = read_script("""
    pragma foreign_keys = off;
    -- +goose Down
    pragma foreign_keys = on;
    -- +goose Up
    create table a (x int references b);
    """)
  expect script.steps == [Step { action: :create("a", List.filled(1, "x")), script: "1", line: 5 }]
}
