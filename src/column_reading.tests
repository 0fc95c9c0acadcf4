// What the SQL reader finds out about columns.
import random
import ./rehearsal { Action }
import ./sql
import ./statements

// Describes what a statement does to columns, as in "add(t.a) use(t.b)".
fn read(statement: Str, checks_foreign_keys: Bool = true) -> Text {
  var words = List<Text>()
  for found in statements.of(statement) {
    meaning = sql.meaning_of(found, checks_foreign_keys, reads_columns: true)
    :operations(operations) = meaning else continue
    for operation in operations {
      if operation is :certain(action) and describe(action) is some(word) { words.push(word) }
    }
  }

  words.join(" ").replace("\"", "")
}

fn describe(action: Action) -> Text? {
  match action {
    :create(_, some(names)) | :create_if_missing(_, some(names)) => "({names.join(", ")})"
    :create(_, none) | :create_if_missing(_, none) => "unknown"
    :column(column, :rename_to(to)) => "rename_to_{to}({column.table_name}.{column.name})"
    :column(column, what) => "{what.name}({column.table_name}.{column.name})"
    else => none
  }
}

const constraints: List<Text> = [
  "primary key (a)",
  "constraint k unique (a)",
  "constraint primary key (a)",
  "unique key k (a)",
  "foreign key k (a) references u",
  "key (a)",
  "key k (a(10))",
  "key date (a desc)",
  "key geometry (a)",
  "index `k` using btree (a)",
  "index using hash (a)",
  "index k nonclustered (a)",
  "index k ((lower(a)))",
  "fulltext key k (a)",
  "fulltext (a)",
  "spatial index (a)",
]

const other_items: List<Text> = [
  "check (a in (1, 2))",
  "constraint k check (a > 0)",
  "exclude using gist (a with (x))",
  "period for system_time (a, b)",
]

const definitions: List<Text> = [
  "",
  "text",
  "text primary key",
  "text unique",
  "varchar(20) not null",
  "nvarchar(max)",
  "numeric(10, 2) check (x in (y, z))",
  "enum('a', 'b')",
  "int[] default array[1, x]",
  "check (x > 0)",
]

test "a CREATE TABLE gives the columns that it defines, and no constraint is one" {
  item = (constraints + other_items)[each(0..constraints.size + other_items.size)]
  expect read("create table t (A int, {item}, \"B\" int, [C d], `E`) with (f = 1, g = 2)")
    == "(a, B, c d, e)"
  expect not read("alter table t add {item}").contains("add(")
}

test "a column may have a name that begins an index elsewhere" {
  name = each("key", "index", "fulltext", "spatial", "exclude", "period", "system", "vector")
  definition = definitions[each(0..definitions.size)]
  expect read("create table t ({name} {definition}, b int)") == "({name}, b)"
  expect read("alter table t add {name} {definition}, drop {name}, alter {name} set not null")
    == "add(t.{name}) drop(t.{name}) use(t.{name})"
}

test "a table that's made from a query has unknown columns" {
  expect read(
    "create table t {each("as select a", "as (select a)", "(select a)", "as values (1)")}"
  ) == "unknown"
  expect read("create table t (a int) {each("as select b", "select b from u", "as values (1)")}")
    == "unknown declare(t.a)"
  expect read("create table t (a int as (1), b integer primary key autoincrement)")
    == "(a, b) unknown"
}

test "each change to a column is read with or without the word COLUMN" {
  (alteration, expected) = each(
    ("add COLUMN a int first", "add(t.a)"),
    ("add COLUMN if not exists a int", "add_if_missing(t.a)"),
    ("drop COLUMN a cascade", "drop(t.a)"),
    ("drop COLUMN if exists a", "drop_if_present(t.a)"),
    ("rename COLUMN a to b", "rename_to_b(t.a) add(t.b)"),
    ("rename COLUMN a to A", "use(t.a) add(t.a)"),
    ("change COLUMN a \"A\" int", "rename_to_A(t.a) add(t.A)"),
    ("change COLUMN a `A` int", "use(t.a)"),
    ("alter COLUMN a type date using b", "use(t.a)"),
    ("modify COLUMN a decimal(10, 2)", "use(t.a)"),
  )
  written = alteration.replace("COLUMN", each("", "column"))
  expect read("alter table only public.t {written}") == expected
  expect read("alter table t drop x, {written}, add y int") == "drop(t.x) {expected} add(t.y)"
}

test "other alterations touch no column" {
  alteration = each(
    "drop primary key",
    "drop foreign key k",
    "drop constraint if exists k cascade",
    "drop index k",
    "drop key k",
    "drop check k",
    "rename index k to l",
    "rename constraint k to l",
    "alter index k invisible",
    "alter constraint k deferrable",
    "add default 0 for a",
    "add system versioning",
    "engine = innodb, algorithm = inplace",
    "owner to app",
    "rename to u",
  )
  expect read("alter table t {alteration}") == ""
}

// Each adds FIRST and then SECOND.
const added_lists: List<Text> = [
  "add (FIRST, SECOND)",
  "add column (FIRST, SECOND)",
  "add FIRST, SECOND",
  "add column FIRST, SECOND",
]

fn adding(first: Str, second: Str) -> Text {
  list = added_lists[each(0..added_lists.size)].replace("FIRST", first).replace("SECOND", second)
  "alter table t {list}"
}

test "an ADD's list adds each of its columns, from left to right" {
  definition = definitions[each(0..definitions.size)]
  expect read(adding("b {definition}", "A {definition}, [c d] int") + ", drop b, add e int")
    == "add(t.b) add(t.a) add(t.c d) drop(t.b) add(t.e)"
}

test "an IF NOT EXISTS excuses all of its list, and no other" {
  list = each("if not exists (a int, b int)", "column if not exists a int, b int")
  expect read("alter table t add {list}, add c int, d int")
    == "add_if_missing(t.a) add_if_missing(t.b) add(t.c) add(t.d)"
}

test "a key in an ADD's list is no column, and uses its own once they're added" {
  key = constraints[each(0..constraints.size)]
  expect read(adding("b int", "{key}, a int")) == "add(t.b) add(t.a) use(t.a)"
  expect read("alter table t add {each("{key}, a int", "({key}, a int)")}") == "add(t.a) use(t.a)"
}

test "no other constraint in an ADD's list is a column" {
  item = (other_items + ["default 0 for a"])[each(0..=other_items.size)]
  expect read(adding("a int", "{item}, b int")) == "add(t.a) add(t.b)"
}

test "a REFERENCES in an ADD's list is one use" {
  expect read(adding("a int references u (x)", "b int references u (y)"))
    == "add(t.a) add(t.b) use(u.x) use(u.y)"
}

// These may follow an ADD or a DROP, and touch no column.
const table_options: List<Text> = [
  "algorithm = inplace, lock = none",
  "algorithm instant",
  "lock none",
  "engine InnoDB",
  "auto_increment 5",
  "autoextend_size 4M",
  "comment 'text'",
  "comment \"note\"",
  "default charset = utf8",
  "character set utf8",
  "charset binary",
  "collate utf8_bin",
  "convert to character set utf8",
  "row_format dynamic",
  "pack_keys default",
  "index directory = '/x'",
  "disable keys",
  "order by x, y",
  "partition by hash (x)",
  "remove partitioning",
  "without validation",
  "rename index k to l",
  "owner to app",
  "set tablespace s",
  "reset (fillfactor)",
  "enable trigger x",
  "validate constraint k",
  "replica identity full",
  "cluster on k",
  "force row level security",
  "no force row level security",
  "drop constraint k",
]

test "a table's option ends an ADD's list" {
  option = (table_options + ["force"])[each(0..=table_options.size)]
  expect read("alter table t add {each("a int", "column a int", "(a int)")}, {option}")
    == "add(t.a)"
}

test "a table's option ends a DROP's list" {
  option = table_options[each(0..table_options.size)]
  expect read("alter table t drop column a, {option}") == "drop(t.a)"
}

test "a DROP's list drops each name after COLUMN, from left to right, and none after CONSTRAINT" {
  (list, expected) = each(
    ("column b, A, [c d], key", "drop(t.b) drop(t.a) drop(t.c d) drop(t.key)"),
    ("column a, b cascade, add a int, b int", "drop(t.a) drop(t.b) add(t.a) add(t.b)"),
    (
      "column if exists a, b, column c, d",
      "drop_if_present(t.a) drop_if_present(t.b) drop(t.c) drop(t.d)",
    ),
    ("column a, constraint k, l, column b, c", "drop(t.a) drop(t.b) drop(t.c)"),
    ("constraint k, l, column if exists a", "drop_if_present(t.a)"),
    ("column a, primary key, index i", "drop(t.a)"),
    ("column a, drop constraint k, l", "drop(t.a)"),
    ("column a, add cascade int", "drop(t.a) add(t.cascade)"),
    ("a, b", "drop(t.a)"),
  )
  expect read("alter table t drop {list}") == expected
}

test "a column in a list may have a name that begins an option or a change" {
  name = each("comment", "engine", "lock", "force", "owner", "key", "change", "modify")
  definition =
    each("text", "longtext", "[nvarchar](max)", "decimal(5, 2)", "integer not null", "as 1 + 2")
  expect read(adding("a int", "{name} {definition}, b int")) == "add(t.a) add(t.{name}) add(t.b)"
}

test "a change after an ADD is no column, even if its column has a type's name" {
  (alteration, expected) = each(
    ("modify date datetime not null", "use(t.date)"),
    ("change date day date", "rename_to_day(t.date) add(t.day)"),
    ("rename text to body", "rename_to_body(t.text) add(t.body)"),
    ("alter date set not null", "use(t.date)"),
    ("drop date", "drop(t.date)"),
    ("add date", "add(t.date)"),
  )
  expect read("alter table t add a int, {alteration}") == "add(t.a) {expected}"
}

test "a list of columns that runs into a SELECT, with no semicolon, is listed as unrecognized" {
  expect read("alter table t add a int, b int select x, y, z from t") fails _
  expect read("alter table t drop column a select x, y, z from t") fails _
}

fn uses(names: Str) -> Text { names.words().map(name => "use(t.{name})").join(" ") }

// Each mentions X and then Y, and no other column.
const expressions: List<Text> = [
  "X + Y",
  "-X * (t.Y)",
  "lower(X) || 'date' || public.date(public.t.Y)",
  "X is not null and not Y is unknown",
  "X is distinct from Y",
  "X not between 1.5 and Y",
  "X not like Y escape '!'",
  "X similar to Y",
  "X not in (true, Y, null, current_date)",
  "case X when 1 then Y else default end",
  "case when X then 1 else Y end",
  "cast(X as date) + cast(Y as varchar(max))",
  "X::date + Y::public.geometry(point, 4326)",
  "X::timestamp with time zone at time zone Y",
  "date '2020-01-01' + X + timestamp with time zone '2020' + Y",
  "interval '1' day to second + X + interval Y day + interval -1 month",
  "extract(year from X) + dateadd(day, 1, Y)",
  "datediff(day, X, Y)",
  "datediff(X, Y)",
  "convert(date, X, 120) + convert(decimal(9, 2), Y)",
  "convert(1 + X, date) + convert(1 + Y using utf8)",
  "trim(leading 'a' from X) || position('a' in Y)",
  "substring(X from 1 for Y)",
  "X collate nocase = binary Y",
  "@date + X + :value + @@session.date + ? + Y + nextval('s') + next value for s",
  "make_interval(days => X) + (Y).city",
  "array[X, Y]",
  "match (X, Y) against ('a' in boolean mode)",
  "X @@ Y",
]

test "a column in an expression is found, even if a keyword, a function or a type has its name" {
  expression = expressions[each(0..expressions.size)]
  (x, y) = each(("a", "b"), ("date", "year"), ("first", "last"), ("zone", "end"), ("day", "value"))
  (opening, closing, others) = each(
    ("update t set c = ", ", d = 1", "c X Y d"),
    ("delete from t where ", " returning c as d", "X Y c"),
    ("create index date on t using btree ((", ") desc nulls last, c)", "X Y c"),
    ("create unique index on t (c) where ", "", "c X Y"),
  )
  expect read(opening + expression.replace("X", x).replace("Y", y) + closing)
    == uses(others.replace("X", x).replace("Y", y))
}

test "an UPDATE, a DELETE or an index uses each column that it mentions, and nothing else" {
  (statement, names) = each(
    ("update only public.t as u set a = u.b where t.c order by d desc limit 1", "a b c d"),
    ("update t date set (a, \"B\") = (1, date.[C]) returning *, d e, date.*", "a B c d"),
    ("update t with (rowlock) set a = 1 output deleted.b where c option (maxdop 1)", "a b c"),
    (
      "update t set interval = interval - 1, binary = 2 where interval is null",
      "interval interval binary interval",
    ),
    ("update t set a = case when b then interval end", "a b interval"),
    ("update t set a = u.b from t u where u.c", "a b c"),
    ("update t join t u on u.a = t.b set c = 1", "a b c"),
    ("update t set a = g.value + n from f(1) as g (n) where b", "a b"),
    ("delete from t indexed by i where current of c", ""),
    ("delete from t", ""),
    ("create index i on t (a(10) asc, b text_pattern_ops, c collate \"C\")", "a b c"),
    ("create index i on t (a) include (b) with (fillfactor = 70) tablespace s where c", "a b c"),
    ("create index i on t (a) using btree algorithm = inplace", "a"),
    ("create index i on t (a) comment 'x' lock = shared", "a"),
    ("create index i on t (a) on [primary]", "a"),
  )
  expect read(statement) == uses(names)
}

test "columns in other queries aren't checked" {
  statement = each(
    "select a from t",
    "update t set a = (select 1)",
    "update t set a = b from u",
    "update t, u set a = 1",
    "update t set a = b from (values (1)) v (b)",
    "delete from t where a in (select a from t)",
    "delete from t using u where a",
  )
  expect read(statement) == ""
}

test "an INSERT uses the columns in its list" {
  (rest, names) = each(
    ("(a, \"B\", [date]) values (x, y, z)", "a B date"),
    ("as u (a) values (1) on conflict (b) do update set c = 1 returning d", "a"),
    ("with (tablock) (a) select b from u", "a"),
    ("(t.a, b.city, c[1]) values (1, 2, 3)", "a b c"),
    ("values (a)", ""),
    ("() values ()", ""),
    ("(select a, b from u)", ""),
    ("((select a from u) union (select b from u))", ""),
    ("set a = 1, t.b = c, \"D\" := f(e, g = 1), s.t.h = default", "a b D h"),
    ("set a = (select 1 from u join v on b), c = 2 on duplicate key update d = 1, e = 2", "a c"),
    ("set a = 1 returning b, c = 2", "a"),
    ("set $\{a} = 1, b = 2", "b"),
  )
  expect read("{each("insert", "insert or ignore", "replace")} into t {rest}") == uses(names)
}

test "a key that's added uses its columns, after the statement's own changes" {
  key = constraints[each(0..constraints.size)]
  expect read("alter table t add {key}, add a int", each(true, false)) == "add(t.a) use(t.a)"
}

test "AFTER uses its column, after the statement's own changes, whatever the columns are called" {
  (a, b) = each(("a", "b"), ("after", "date"), ("date", "after"))
  (alteration, changes) = each(
    ("add {a}", "add(t.{a})"),
    ("add column if not exists {a}", "add_if_missing(t.{a})"),
    ("add x int, {a}", "add(t.x) add(t.{a})"),
    ("modify {a}", "use(t.{a})"),
    ("change column x {a}", "rename_to_{a}(t.x) add(t.{a})"),
  )
  definition = each("date", "int default 'after x' check (after in (1, 2))", "int as (after * 2)")
  quote = each("", "`", "'")
  start = "alter table t {alteration} {definition}"
  expect read("{start}, add {b} int") == "{changes} add(t.{b})"
  expect read("{start} after {quote}{b}{quote}, add {b} int") == "{changes} add(t.{b}) use(t.{b})"
}

test "no other constraint uses a column" {
  expect read("alter table t add {other_items[each(0..other_items.size)]}") == ""
  expect read("alter table t add constraint k primary key using index i") == ""
}

test "the list after REFERENCES is a use while checks are on" {
  (statement, changes, referenced) = each(
    ("create table t (a int references t (b), b int)", "(a, b)", "use(t.b)"),
    ("create table t (foreign key (a, b) references s.u (c, d))", "()", "use(s.u.c) use(s.u.d)"),
    ("alter table t add a int references t (b), add b int", "add(t.a) add(t.b)", "use(t.b)"),
    ("alter table t add foreign key (a) references u (b)", "use(t.a)", "use(u.b)"),
  )
  expect read(statement) == "{changes} {referenced}"
  expect read(statement, checks_foreign_keys: false) == changes
}

const openings: List<Text> = [
  "create table t (", "alter table t", "create index on t", "insert into t", "update t",
  "delete from t",
]

const pieces = """
  ( ( ) ) , , . : @ = - ' ' t a 1 add drop alter change rename to column if not exists constraint
  key unique references as with set where from join on is interval end convert datediff values
  select
  """

fn without_columns(meaning: sql.Meaning) -> sql.Meaning {
  :operations(operations) = meaning else return meaning
  :operations(operations.filter_map(operation => match operation {
    :certain(:column(_, _)) => none
    :certain(:create(name, _)) => sql.Operation.certain(:create(name, none))
    :certain(:create_if_missing(name, _)) => sql.Operation.certain(:create_if_missing(name, none))
    else => some(operation)
  }))
}

test "whatever a statement is, reading its columns changes nothing else about it" (seed: u32) {
  var rng = random.new(seed)
  words = pieces.words().list()
  for _ in 0..200 {
    jumble = List.filled_by(rng.below(10), _ => words[rng.below(words.size)]).join(" ")
    text = "{openings[rng.below(openings.size)]} {jumble}"
    for found in statements.of(text + ")".repeat(max(text.count("(") - text.count(")"), 0))) {
      plain = sql.meaning_of(found, true, reads_columns: false) catch _ {
        expect sql.meaning_of(found, true, reads_columns: true) fails _
        continue
      }

      full = sql.meaning_of(found, true, reads_columns: true)
      expect without_columns(full) == plain
    }
  }
}
