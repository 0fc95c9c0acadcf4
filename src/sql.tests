import ./statements

// Describes the operations of one statement, as in "use(a) create(b)".
fn read(statement: Str, checks_foreign_keys: Bool = true) -> Text {
  var words = List<Text>()
  for found in statements.of(statement) {
    meaning = meaning_of(found, checks_foreign_keys, reads_columns: false) catch _ {
      words.push("unrecognized")
      continue
    }

    match meaning {
      :operations(operations) => words.extend(operations.map(operation => describe(operation)))
      :doubt(doubt) => words.push("{doubt}")
    }
  }

  words.join(" ").replace("\"", "")
}

fn describe(operation: Operation) -> Text {
  match operation {
    :certain(:create(name, none)) => "create({name})"
    :certain(:create_if_missing(name, none)) => "create_if_missing({name})"
    :certain(action) => "{action}"
    else => "{operation}"
  }
}

test "creating a table" {
  expect read("CREATE TABLE Users (id int, at timestamp with time zone)") == "create(users)"
  expect read("create table if not exists a (x int) engine=InnoDB") == "create_if_missing(a)"
  expect read("create table a (b int references b on delete cascade, up int references a (id))")
    == "use(b) create(a)"
  expect read("create table a (call int generated always as identity (start with 1))")
    == "create(a)"
  expect read("create table a (x int) partition by range (x)") == "create(a)"
  expect read("create table a (x text check (position('@' in x) > 1)) in space") == "create(a)"
  expect read("create table a as select * from a") == "use(a) create(a)"
}

test "only the keyword AUTOINCREMENT creates sqlite_sequence" {
  expect read("create table if not exists a (id integer primary key desc AutoIncrement)")
    == "create_if_missing(a) create_if_missing(sqlite_sequence)"
  statement = each(
    "create table a (id int auto_increment) auto_increment=5",
    "create table a (autoincrement int, primary key (x, autoincrement))",
    "create table a as select 1 as autoincrement",
    "create table autoincrement (up int references autoincrement)",
    "alter table a add id integer primary key autoincrement",
  )
  expect not read(statement).contains("sqlite_sequence") and read(statement) != "unrecognized"
}

test "renaming and dropping tables" {
  expect read("alter table a rename to b") == "rename(a, b)"
  expect read("alter table s.a rename to b") == "rename(s.a, s.b)"
  expect read("alter table s.a rename to t.b") == "rename(s.a, t.b)"
  expect read("rename table a to t, b to a") == "rename(a, t) rename(b, a)"
  expect read("drop table a, b cascade") == "drop(a) drop(b)"
  expect read("drop table if exists a") == "drop_if_present(a)"
}

test "a change of owner, with no other change, may not be a table's" {
  role = each("app", "\"App User\"", "CURRENT_USER")
  expect read("ALTER TABLE ONLY public.a OWNER TO {role}") == "change_owner(a)"
  expect read("alter table a owner to {role}, add x int references b") == "use(a) use(b)"
  expect read("alter table a add x int, owner to {role}") == "use(a)"
  expect read("alter table a rename owner to {role}") == "use(a)"
}

test "statements that use one table" {
  statement = each(
    "alter table only public.a add column x int, drop column y, alter column z set not null",
    "alter table a rename column x to y",
    "alter table `A` rename x to y",
    "create unique index if not exists i on a using btree (x, y) where x > 0",
    "create index on [A] (x)",
    "select 1. from a",
    "update a as a set x = (select 1 from f() a)",
    "select * from a window w as (order by x), v as (order by y)",
    "update a set x = position('@' in lower(y))",
    "select * from a where match (x) against ('b' in boolean mode)",
    "select * from a (nolock)",
    "truncate table a restart identity",
    "insert into a (x, y) values (1, 'from b'), (2, extract(year from now()))",
    "insert into a values (1) on conflict (x) do update set x = 1, y = 2",
    "update a set x = y is distinct from z, y = 2 where x like 'b'",
    "delete from a where a.from = 1 returning x, y",
    "select distinct x, sum(y) over (partition by x) from \"a\" as b order by x, y for update",
    "select * from a, generate_series(1, 3) g group by x, y",
  )
  expect read(statement) == "use(a)"
}

test "statements that use three tables" {
  statement = each(
    "select * from a x, b as y left join c using (id, n)",
    "select * from a join b on a.x = any(array[1, y]), c",
    "select (select 1 from a) from (select x, y from b) s, c",
    "select * from ((a join b on x), lateral (select * from c) s)",
    "select x from a union select x from b where x in (select y from c)",
    "insert into a select * from b, c on duplicate key update x = 1, y = 2",
    "select * from a window, b as window, c",
    "update a set x = 1, y = 2 from b, c",
    "update a join b on x, c set x = 1, y = 2",
    "update a set x = (select 1 from b a, c)",
    "delete from a using b, c",
    "delete from a using (b join c on x)",
    "alter table a add foreign key (x) references b (id), add y int references c",
  )
  expect read(statement) == "use(a) use(b) use(c)"
}

test "while foreign keys aren't checked, REFERENCES alone isn't a use" {
  unchecked = read(
    "create table a (x int references b) as select x from c; alter table a add y int references c",
    checks_foreign_keys: false,
  )
  expect unchecked == "use(c) create(a) use(a)"
}

test "the database's built-in tables are known by their names, in any case" {
  name = each(
    "Dual",
    "\"DUAL\"",
    "sqlite_master",
    "`sqlite_schema`",
    "\"sqlite_stat1\"",
    "SQLITE_STAT4",
    "PG_roles",
    "\"pg_a.b\"",
    "\"INFORMATION_SCHEMA\".tables",
    "pg_catalog.anything",
    "shop.sys.objects",
  )
  expect read("select * from {name}").starts_with("use_built_in(")
  expect read("insert into {name} values (1)").starts_with("use_built_in(")
  expect read("drop table {name}").starts_with("drop(")
  expect read("alter table {name} rename to a").starts_with("rename(")
}

test "a name that only resembles a built-in one is ordinary" {
  name = each(
    "duals",
    "shop.dual",
    "pgbench",
    "public.pg_roles",
    "pg_shop.orders",
    "sys",
    "sys.dbo.orders",
    "\"sys.objects\"",
    "sqlite_sequence",
    "sqlite_stats",
  )
  expect read("select * from {name}").starts_with("use(")
}

test "a transaction touches no table" {
  expect read("begin; start transaction; commit work; select 1") == ""
}

test "a schema, a dot in quotes or case in double quotes makes another table" {
  names = ["a", "s.a", "\"s.a\"", "\"A\""].map(name => {
    var keys = List<Meaning>()
    for found in statements.of("drop table {name}") {
      keys.push(meaning_of(found, checks_foreign_keys: true, reads_columns: false))
    }

    keys[0]
  })

  expect Set.of(names).size == 4
}

test "a name in brackets may have any characters" {
  expect read("select * from [users-old]") == "use(users-old)"
  expect read("select x as [owner's] from a; drop table a; select 1 as [buyer's]")
    == "use(a) drop(a)"
}

test "an array's brackets hold no name" {
  array = each(
    "array[1, (select y from a)]",
    "ARRAY [']', (select y from a)]",
    "array[[x], [']'], [(select y from a)]]",
    "x[']'][(select y from a)]",
    "(x)[']'] || \"x\"[']'] || x [(select y from a)]",
  )
  expect read("select {array} from b; drop table [b-c]") == "use(a) use(b) drop(b-c)"
}

test "an alias or an option isn't taken for a table, nor a table for a function" {
  (statement, expected) = each(
    ("update u set x = 1 from a u", "unrecognized"),
    ("update top (10) a set x = 1", "unrecognized"),
    ("select * from a (updlock)", "use(a)"),
    ("select * from a u, b v for share of u, v", "use(a) use(b)"),
    ("select * from a for xml path(''), type", "use(a)"),
    ("delete from a output deleted.x, deleted.y", "use(a)"),
    ("select 99999999999999999999. from a", "use(a)"),
  )
  expect read(statement) == expected
}

test "whatever could hide a table is unrecognized" {
  statement = each(
    "grant select on a to b",
    "create view v as select * from a",
    "create temporary table a (x int)",
    "create table a like b",
    "create table a (like b)",
    "create table a (x int) inherits (b)",
    "create table a (x int",
    "create table a (x int) drop table b",
    "create table a as table b",
    "alter table a add x int drop table b",
    "alter table a add x int, rename to b",
    "alter table a rename b",
    "alter table a set schema s",
    "alter table a attach partition b default",
    "alter table if exists a rename to b",
    "insert into a values (1) go",
    "drop table a b",
    "drop table",
    "insert into a values (1) insert into b values (2)",
    "insert into a with w as (select 1 from b) select * from w",
    "select * from (with w as (select 1) select * from w) s",
    "select * into b from a",
    "select * from a where x in b",
    "select * from a where (x in b)",
    "select * from a where x not in 'b'",
    "select position('x' in (x in b)) from a",
    "insert into a values (1 in b)",
    "insert into a default values returning x in b",
    "create table a as values (1 in b)",
    "select (1; drop table b) from a",
    "create index i a (x)",
    "rename table a b",
    "select * from",
    "select * from a)",
    "select * from[a-b]",
    "truncate [a;\ndrop table b;\nc]",
    "select * from a use index for order by (i), b",
    "select 1 /*! from a */",
    "rollback",
  )
  expect read(statement) == "unrecognized"
}

test "a statement that follows a missing semicolon isn't passed over" {
  expect read("insert into a values (1)\ngrant select on b to reports") == "unrecognized"
  expect read("insert into a values (1)\nrevoke select on a from reports") == "unrecognized"
}

// These are in the dialects that test/uses_against_sqlite.py can't ask about.
const statement_forms: List<Text> = [
  "select NUMBER from TABLES",
  "select * from TABLES where x = NUMBER for update of u, v",
  "select * from TABLES for share of u, v",
  "select * from TABLES for key share of u, v",
  "select * from TABLES for no key update of u, v",
  "select (select x from TABLES for xml path(''), type)",
  "select * from TABLES for json path, root('r')",
  "select * from rows from (f(), g()), TABLES",
  "update u set x = NUMBER from TABLES",
  "update [V] set x = 1 from TABLES",
  "update top (NUMBER) a set x = 1 from TABLES",
  "update a set x = 1 output inserted.x, deleted.x from TABLES",
  "update TABLES set x = 1, y = 2",
  "delete from u using TABLES",
  "delete from u, v using TABLES",
  "delete from v from TABLES",
  "delete from a output deleted.x, deleted.y from TABLES",
]

// Each of these needs a and b, and calls them u and v.
const table_lists: List<Text> = [
  "a u, b v",
  "a as u join b as v on u.x = v.x",
  "(a u cross join b \"v\")",
  "(select * from a) u, (select * from b) as v",
  "a u with (nolock), b v cross apply f(u.x, v.x)",
  "a (updlock, rowlock) u, b (tablockx) v",
  "a for system_time from x to y u, b v",
]

test "a statement is listed, or else uses just the tables that it was built from" {
  var rehearsed = 0
  for form in statement_forms {
    for tables in table_lists {
      for number in ["1", "2.", "{"9".repeat(40)}."] {
        found = read(form.replace("TABLES", tables).replace("NUMBER", number))
        if found == "unrecognized" { continue }
        expect Set.of(found.words().list()) == Set.of(["use(a)", "use(b)"])
        rehearsed += 1
      }
    }
  }

  expect rehearsed >= 150
}

const understood: List<Text> = [
  "create table a (x int)",
  "create index i on a (x)",
  "alter table a add x int",
  "alter table a drop column x",
  "insert into a values (1)",
  "insert into a select * from b",
  "update a set x = 'y'",
  "delete from a",
  "select * from a where x = 1",
  "drop table a",
  "commit",
]

const not_understood: List<Text> = [
  "grant select on c to r",
  "revoke select on c from r",
  "deny select on c to r",
  "use shop",
  "print 'done'",
  "declare @n int",
  "set @n = 1",
  "set nocount on",
  "set identity_insert c off",
  "raiserror ('no', 16, 1)",
  "throw 50000, 'no', 1",
  "dbcc checkident (c)",
  "waitfor delay '0:1'",
  "backup log shop to disk = 'f'",
  "exec p",
  "rollback",
  "vacuum c",
  "analyze c",
  "reindex c",
  "pragma foreign_keys = 0",
  "comment on column c.x is 'y'",
  "copy c from 'f'",
  "lock tables c write",
  "drop view v",
  "drop procedure p",
  "drop trigger t",
  "drop index i on c",
  "alter view v as select 1",
  "create view v as select 1",
  "disable trigger t on c",
]

test "two statements with no semicolon between them are never taken for one that's understood" {
  first = understood[each(0..understood.size)]
  second = not_understood[each(0..not_understood.size)]
  expect read(first) != "unrecognized" and read(second) == "unrecognized"
  expect read("{first}\n{second}") == "unrecognized"
}

// None of these has room for a SELECT at its end.
const more_understood: List<Text> = [
  "create table a as select * from b",
  "create table a (x int) select * from b",
  "create table a (x int) as values (1)",
  "create table a (select * from b)",
  "alter table a add x int, y int",
  "alter table a nocheck constraint all",
  "insert into a (x) value (1)",
  "insert into a default values",
  "insert into a set x = 1",
  "insert into a (select * from b)",
  "update a set x = $\{x}",
  "update a set x = @to",
  "delete from a output deleted.*",
  "select 1 union select 2",
]

const queries: List<Text> = [
  "select 'done'",
  "select * from a",
  "select * from b",
  "select x, y from b join public.A on x",
  "select (select x from b)",
  "select * from b union select * from a",
  "if @x = 1 select * from b",
  "begin transaction select * from b",
  "commit select * from b",
]

test "two understood statements are never taken for one, except as a CREATE TABLE … SELECT" {
  firsts = understood + more_understood
  first = firsts[each(0..firsts.size)]
  expect read(first) != "unrecognized"
  for second in understood.filter(it => it != "commit") + queries {
    is_one =
      first == "create table a (x int)" and second is "select * from b" | "select (select x from b)"
    expect read("{first}\n{second}") == if is_one { "use(b) create(a)" } else { "unrecognized" }
  }
}

test "a foreign key isn't a table that a CREATE TABLE's SELECT reads" {
  expect read("create table a (x int references b) {each("select 1", "(select 1)")}")
    == "unrecognized"
  expect read("create table a (x int references a) select * from b") == "use(b) create(a)"
}

test "a SELECT is part of any statement that has room for it" {
  opening = each(
    "insert into a",
    "replace into a (value, set, values)",
    "insert into a (x) overriding system value",
    "insert into a with (tablock) (x) output inserted.value",
    "insert into s.value (x)",
    "insert into a values (1) union all",
    "create table if not exists a (x int) engine = innodb character set utf8 ignore",
    "create unlogged table a (x) as",
    "create table a as select 1 except",
    "select 1 union distinct",
    "select 1 intersect all",
    "select x from a minus",
    "select @select, a.select, 1 as select union",
  )
  expect read("{opening}\nselect * from b").contains("use(b)")
}

test "a column may have the name of such a statement" {
  name = each("print", "backup", "comment", "copy", "lock", "view")
  statement = each(
    "update a set {name} = {name} + 1, x = 2 where {name} > 0",
    "select {name}, a.{name}, x as {name} from a order by {name}",
    "alter table a add {name} int, drop column {name}, rename column {name} to {name}",
    "alter table a add x int references a on delete set null on update set default",
    "select * from a use index ({name})",
    "select case when x then {name}.x else {name} end from a join a as {name} on {name}.x = 1",
    "alter table a modify {name} int after {name}, add column if not exists {name} int",
    "alter table a drop {name}",
  )
  expect read(statement).replace("use(a) ", "") == "use(a)"
}

table Piece  | text: Str {
  create     | "create table"
  alter      | "alter table"
  rename     | "rename to"
  select     | "select"
  from       | "from"
  join       | "join"
  references | "references"
  name       | "a"
  dot        | "."
  comma      | ","
  open       | "("
  close      | ")"
}

test "any jumble of SQL can be read" (pieces: List<Piece>) {
  _ = read(pieces.map(piece => piece.text).join(" "))
}

test "a table in dbo or main is the one with no schema" {
  expect read(
    "CREATE TABLE dbo.Users (id int); INSERT INTO Users VALUES (1); DELETE FROM main.users"
  ) == "create(users) use(users) use(users)"
}

test "wherever a name may stand, dbo and main are read just as public is" {
  statement = each(
    "create table SCHEMA.a (x int references a, y int references SCHEMA.b)",
    "alter table SCHEMA.a rename to b",
    "alter table s.a rename to SCHEMA.b",
    "alter table SCHEMA.a owner to app",
    "rename table SCHEMA.a to SCHEMA.b",
    "drop table SCHEMA.a, b",
    "create index i on SCHEMA.a (x)",
    "select * from SCHEMA.a join SCHEMA.pg_roles, SCHEMA.sqlite_master, SCHEMA.sys.objects",
    "select * from shop.SCHEMA.a, SCHEMA",
  )
  (open, close) = each(("", ""), ("[", "]"), ("`", "`"), ("\"", "\""))
  schema = each("dbo", "main")
  expected = read(statement.replace("SCHEMA", "public"))
  expect expected != "unrecognized"
  expect read(statement.replace("SCHEMA", open + schema + close))
    == expected.replace("public", schema)
}
