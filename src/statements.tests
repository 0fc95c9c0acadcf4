fn split(script: Str) -> List<Text> { of(script).map(statement => "{statement.text}") }

fn tokens_of(script: Str) -> List<Token> {
  var all = List<Token>()
  for statement in of(script) { all.extend(statement.tokens) }
  all
}

test "semicolons end statements, and the last needs none" {
  expect split("a;; b c ;\nd\n") == ["a;", "b c ;", "d"]
  expect split(" -- a;\n/* b; */ ;").is_empty()
  expect split("-- old Mac\ra;") == ["a;"]
}

test "a statement knows its lines" {
  lines = of("-- note\na;\r\n\nb\nc;").map(found => (found.line, found.last_line))
  expect lines == [(2, 2), (4, 5)]
}

test "a semicolon in a string, a name, a comment or a body ends nothing" {
  statement = each(
    "a 'b;''c;';",
    "a \"b;\" `c;`;",
    "a $$b;$$ $x$ $$; $x$;",
    "a E'\\';';",
    "a 'it\\'s;' '\\\\';",
    "a /* ; */ -- ;\n;",
    "create rule r do (a; b);",
    "create trigger t begin a; select case when x then 1 end; b; end;",
    "create procedure p() begin if x then a; end if; case x when 1 then b; end case; c; end;",
    "DELIMITER $$\ncreate procedure p() begin a; b; end$$\ndelimiter ;",
    "if x begin a; b; end;",
    "create table event (begin date);",
    "update event set begin = 1;",
  )
  expect split("{statement}\nz") == [statement, "z"]
}

test "a body is whole, whatever its columns are called and however it begins" {
  statement = each(
    "create trigger t after insert on a begin select new.end; delete from log; end;",
    "create trigger t after update of begin on a begin delete from log; end;",
    "begin try select 1; drop table log; end try begin catch end catch;",
    "DELIMITER\t//\ncreate procedure p() begin a; b; end//\nDELIMITER ;",
  )
  expect split("{statement}\nz") == [statement, "z"]
}

test "a line that says GO ends a statement, and a procedure may follow it" {
  procedure = each("create procedure p as begin a; b; end", "create proc p as set a on; b;")
  expect split("a\nGO\n{procedure}\ngo 2\r\nz") == ["a", "GO", procedure, "go 2", "z"]
}

test "a client's command ends with its line" {
  expect split("\\i other.sql\n# don't\n.read x\na;")
    == ["\\i other.sql", "# don't", ".read x", "a;"]
}

test "only double quotes keep a name's case" {
  expect tokens_of("Café \"B\" `C` [D e] 'f'.")
    == [:word("café"), :quoted("B"), :quoted("c"), :quoted("d e"), :string("'f'"), :symbol('.')]
}

// A backslash is left out, since dialects disagree on whether it escapes a quote.
const name_pieces: List<Text> = [
  "a", "é", "1", " ", "\n", "-", "--", "/*", "*/", ".", ",", ";", "(", ")", "[", "'", "\"", "`",
  "#", "$$", " from ",
]

test "a quoted name is one token, whatever is in it and whichever the quotes" (picks: List<u8>) {
  name = picks.map(pick => name_pieces[Int(pick) % name_pieces.size]).join("")
  (open, close) = each(("[", "]"), ("\"", "\""), ("`", "`"))
  quoted = open + name.replace(close, close.repeat(2)) + close
  before = each("from ", "a.", "(", "[a], ", "x[1 + 1] = ")
  token: Token = if open == "[" and name.has('\n') { :unclear } else { :quoted(name) }
  expect tokens_of("{before}{quoted} z") == tokens_of(before) + [token, :word("z")]
}

test "what's unfinished, or depends on the dialect, is unclear" {
  script = each("'a; b", "\"a; b", "$$a; b", "/* a; b", "/*! a */", "/* /* */ a; */ b", "'C:\\'; a")
  expect tokens_of(script) == [:unclear]
  expect split(script) == [script]
}

test "any text can be split" (script: Text) { _ = split(script) }
