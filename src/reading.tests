import random
import ./helpers { actions_in, read_script }
import ./rehearsal { Action, Step }

fn create_a() -> Action { :create("a", List.filled(1, "x")) }

table Sample | text: Str                              | steps: Int {
  create     | "CREATE TABLE a (x text DEFAULT ';');" | 1
  join       | "SELECT * FROM a JOIN b; -- ;"         | 2
  comment    | "/* DROP TABLE a; */"                  | 0
  grant      | "GRANT ALL ON a TO b;"                 | 0
  command    | "\\connect shop"                       | 0
}

test "each statement gives its steps or is listed" (samples: List<Sample>) {
  script = read_script(samples.map(sample => sample.text).join("\n"))

  var step_lines = List<Int>(), unrecognized = List<Unrecognized>()
  for at, sample in samples {
    step_lines.grow_by(sample.steps, at + 1)
    if sample is :grant | :command {
      unrecognized.push(Unrecognized { line: at + 1, last_line: at + 1, excerpt: sample.text })
    }
  }

  expect script.steps.map(step => step.line) == step_lines
  expect script.unrecognized == unrecognized
}

test "the rows of a COPY are listed with it, and aren't rehearsed" {
  script = read_script("""
    COPY notes (id, body) FROM stdin;
    1\tSign in; select a plan from the list; pay
    2\tO'Brien
    \\.
    DROP TABLE a;
    """)
  expect script.steps == [Step { action: :drop("a"), script: "1", line: 5 }]
  expect script.unrecognized.map(it => (it.line, it.last_line)) == [(1, 4)]
}

test "a # comment inside a statement isn't rehearsed" {
  script = read_script("DELETE FROM a # was: WHERE x; DROP TABLE a;\nWHERE y;")
  expect script.steps.is_empty()
  expect script.unrecognized.map(it => (it.line, it.last_line)) == [(1, 2)]
}

const prose_pieces: List<Text> = [
  "; drop table a; ", "a", " ", "\t", "'", "\"", "`", "(", ")", "[", "$$", "/*", "--", "\\\\.",
  "begin",
]

test "whatever is in rows, comments and strings, the same steps are rehearsed" (picks: List<u8>) {
  prose = picks.map(pick => prose_pieces[Int(pick) % prose_pieces.size]).join("")
  holder = each(
    "COPY a (x) FROM stdin;\n{prose}\n{prose}\n\\.",
    "copy a from STDIN with (format csv);\r\n{prose}\r\n\\.\r",
    "\\copy a from stdin\n{prose}\n\\.",
    "COPY a FROM stdin;\n\\.\n-- {prose}",
    "COPY (SELECT x FROM stdin) TO stdout; -- {prose}",
    "# {prose}",
    "VACUUM # {prose}\n;",
    "VACUUM -- {prose}\n;",
    "SELECT '{prose.replace("'", "''")}';",
    "DO $x${prose}$x$;",
  )
  script = read_script("CREATE TABLE a (x text);\n{holder}\nSELECT * FROM a;")
  expect script.steps.map(step => step.action) == [create_a(), :use("a")]
}

const routines: List<Text> = [
  "create trigger t after update of NAME on a when new.NAME > 0 begin BODY end;",
  "create procedure p(in NAME int) begin if x then BODY end if; BODY end;",
  "create or replace function f() returns int begin atomic BODY end;",
  "create event e on schedule every 1 day do l: begin while x do BODY end while; end;",
  "create procedure p is n number; begin BODY end;\n/",
  "create procedure p as BODY\nGO",
  "alter trigger t on a after insert as begin tran; BODY commit\n  go -- done",
  "if x = 1 begin BODY end else begin BODY end;",
  "if x = 1 print 1; else begin BODY end;",
  "begin try BODY end try begin catch BODY end catch;",
  "delimiter\t//\ncreate procedure p() begin BODY end//\ndelimiter ;",
]

const bodies: List<Text> = [
  "select new.NAME;",
  "update a set NAME = NAME + 1, x = NAME where NAME > 1 and not NAME;",
  "insert into a (NAME, x) select NAME, max(NAME) from a order by NAME;",
  "select case when NAME then end else end end as end from a join b on end = 1;",
  "select x,\n  NAME\nfrom a;",
]

test "nothing in a body is rehearsed, and all that's around it is" {
  before = each(
    "create table a (x int);",
    "create table a (x int)\nGO",
    "create table a (x int); begin immediate; create or replace view event as select NAME from a;",
  )
  body = "{bodies[each(0..bodies.size)]} drop table a;"
  routine = routines[each(0..routines.size)].replace("BODY", body)
  name = each("x", "begin", "end", "event", "go")
  script = read_script("{before}\n{routine}\ntruncate a;".replace("NAME", name))
  views: List<Action> = if before.contains("view event") {
    [:create_if_missing("event", none)]
  } else {
    []
  }

  expect script.steps.map(step => step.action) == [create_a()] + views + [:use("a")]
}

test "a long statement is listed by its start and all its lines" {
  expect read_script("GRANT\n  {"é".repeat(50)}\n;").unrecognized
    == [Unrecognized { line: 1, last_line: 3, excerpt: "GRANT {"é".repeat(33)}..." }]
}

test "a script may have a byte-order mark, or be in Latin-1" {
  drop = [Step { action: :drop("café"), script: "1", line: 1 }]
  expect read_script("\u{feff}drop table café").steps == drop
  expect read_script(concat(["drop table caf", [0xe9]])).steps == drop
}

test "an old Mac's script has its lines counted" {
  expect read_script("-- note\r\rdrop table a;\r").steps.map(step => step.line) == [3]
}

const multiline_pieces: List<Text> = [
  "\n",
  "drop table a;",
  "grant\nall;",
  "-- note\n",
  "# note\n",
  "select 1\nGO\n",
  "\\i other\n",
  "copy a from stdin;\n1\n\\.\n",
  "delimiter //\na; b//\ndelimiter ;\n",
]

test "a script reads the same however its lines end" (picks: List<u8>) {
  text = picks.map(pick => multiline_pieces[Int(pick) % multiline_pieces.size]).join("")
  (plain, other) = (read_script(text), read_script(text.replace("\n", each("\r\n", "\r"))))
  expect other.steps == plain.steps and other.unrecognized == plain.unrecognized
}

test "a script in UTF-16 is listed, and not skipped" {
  expect read_script(concat([[0xff, 0xfe], "d\0r\0o\0p\0"])).unrecognized.size == 1
}

test "any bytes can be read" (source: List<u8>) { _ = read_script(source) }

// No piece begins a plain comment, so every word that's drawn is part of some statement.
const pieces = """
  create alter drop table index trigger procedure view rename to owner insert into select from
  update delete truncate begin commit end case if with set grant delimiter go references join
  a b ( ) [ ] , . ; ' " ` $$ \\ # /*!
  """

// These are the first words of all that README.md says is read.
const openings = """
  create alter rename drop truncate insert replace update delete select begin start commit
  """

test "whatever comes before a statement, it's rehearsed or listed" (seed: u32) {
  var rng = random.new(seed)
  for _ in 0..20 {
    var words = pieces.words().list()

    // Each odd line is a jumble, and each even line drops a table that's named after it.
    var lines = List<Text>()
    for _ in 0..4 {
      var jumble = ""
      for _ in 0..rng.below(7) {
        at = rng.below(words.size)
        jumble.add("{words[at]} ")

        // What's between two quotes would be a string, and not a statement.
        if words[at] is "'" | "\"" | "`" | "$$" { _ = words.remove(at) }
      }

      lines.extend(["{jumble};", "drop table t{lines.size + 2};"])
    }

    script = read_script(lines.join("\n"))
    for at, text in lines {
      line = at + 1
      if script.unrecognized.any(it => it.line <= line <= it.last_line) { continue }
      if line % 2 == 0 {
        expect script.steps.has(Step { action: :drop("t{line}"), script: "1", line })
      } else if text.words().first() is some(first) and first != ";" {
        expect openings.words().has(first)
      }
    }
  }
}

test "an INSERT's columns are skipped only if the statement before it has just the same" {
  forms = [
    "insert into a (x) values (1)",
    "insert into a (x, y) values (1, 2)",
    "insert into a set x = 1",
    "insert into a set y = 1",
    "insert into a set x = 1, y = 2",
    "insert into b set x = 1",
  ]
  (first, second) = (forms[each(0..forms.size)], forms[each(0..forms.size)].replace("1", "f(3, 4)"))
  setup = "create table a (x, y); create table b (x);"
  alone = actions_in("{setup} {second}")[2..]
  is_repeat = first == second.replace("f(3, 4)", "1")
  expect alone.size > 1
  expect actions_in("{setup} {first}; {second}")
    == actions_in("{setup} {first}") + if is_repeat { alone[..1] } else { alone }
}
