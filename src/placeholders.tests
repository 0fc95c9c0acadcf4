// Tools such as Flyway fill in each ${…} before a script runs, so a name that has one isn't known.
import server/scenarios
import ./helpers { expect_report, read_script }

test "a statement is listed if a placeholder is in a name, but not if it's in a value"
    with scenarios {
  files = [
    (
      "db/1.sql",
      """
        CREATE TABLE users (id int, name text);
        INSERT INTO users (name) VALUES ('$\{admin}');
        """,
    ),
    ("db/2.sql", "INSERT INTO $\{schema}.users VALUES (1, 'a');\nDELETE FROM users_$\{env};"),
    ("db/3.sql", "ALTER TABLE users ADD $\{a} int;\nALTER TABLE users ADD $\{b} int;"),
  ]
  expect_report(files, """
    By plain numbers: 1.sql, 2.sql, 3.sql
      works

    By strverscmp: 1.sql, 2.sql, 3.sql
      works

    By bytes: 1.sql, 2.sql, 3.sql
      works

    4 unrecognized statements, which no rehearsal includes:
      2.sql:1: INSERT INTO $\{schema}.users VALUES (1, 'a');
      2.sql:2: DELETE FROM users_$\{env};
      3.sql:1: ALTER TABLE users ADD $\{a} int;
      3.sql:2: ALTER TABLE users ADD $\{b} int;

    Proposed names, for the order by plain numbers:
      1.sql  ->  001.sql
      2.sql  ->  002.sql
      3.sql  ->  003.sql
    Careful: check the unrecognized statements by hand, since they may need another order.

    """)
}

const setup = "create table t (id, email, a, `$`, `email$`); create table u (id);"

// Gives the steps of the statement, and how many are listed.
fn describe(statement: Str, reads_columns: Bool = true) -> (List<Text>, Int) {
  script = read_script("{setup}\n{statement}", reads_columns)
  (script.steps.filter(it => it.line == 2).map(it => "{it.action}"), script.unrecognized.size)
}

fn unknown_name() -> Str {
  each(`${email}`, `email${n}`, `${p}email`, `x_${a}_${flyway:b}_y`)
}

const table_places: List<Text> = [
  "create table NAME (id int)",
  "create table t (id int references NAME (id))",
  "create temporary table NAME (id int)",
  "create view NAME as select 1",
  "create index i on NAME (id)",
  "alter table NAME add x int",
  "alter table NAME rename to v",
  "alter table t rename to NAME",
  "alter table NAME owner to app",
  "rename table t to NAME",
  "drop table if exists t, NAME",
  "drop view NAME",
  "truncate NAME",
  "insert into NAME values (1)",
  "insert into t select * from u join NAME on 1",
  "update NAME set id = 1",
  "delete from t using NAME",
  "select (select 1 from u, NAME) from t",
]

test "a table with a placeholder in its name is never created, dropped or used" {
  name = each("NAME", "NAME.t", "public.NAME", "\"s\".NAME.t").replace("NAME", unknown_name())
  reads_columns = each(true, false)
  for place in table_places {
    expect describe(place.replace("NAME", name), reads_columns) == ([], 1)
  }
}

const column_places: List<Text> = [
  "create table t (NAME int)",
  "create table if not exists t (id int, primary key (id), NAME)",
  "create table t (NAME int) as select 1",
  "alter table t add NAME int",
  "alter table t add column if not exists NAME int",
  "alter table t add x int, NAME int",
  "alter table t add (x int, NAME int)",
  "alter table t drop NAME",
  "alter table t drop column if exists id, NAME cascade",
  "alter table t drop (id, NAME)",
  "alter table t rename column NAME to x",
  "alter table t rename id to NAME",
  "alter table t change NAME x int",
  "alter table t add x int, change date NAME date",
  "alter table t modify NAME int",
  "alter table t alter column NAME set not null",
]

test "a statement that defines or changes such a column is listed, even for tables only" {
  (name, reads_columns) = (unknown_name(), each(true, false))
  for place in column_places {
    expect describe(place.replace("NAME", name), reads_columns) == ([], 1)
  }
}

test "any other use of such a column is passed over" {
  statement = each(
    "insert into t (NAME) values (1)",
    "create index i on t (NAME)",
    "alter table t add unique (NAME desc)",
    "update t set NAME = 1",
  )
  expect describe(statement.replace("NAME", unknown_name())) == ([`use("t")`], 0)
}

test "a placeholder in quotes, or in place of anything else, doesn't get a statement listed" {
  statement = each(
    `create table "${t}" ([${a}] int, '${b}' int)`,
    `create table v (id ${type} default ${x}, constraint pk_${n} primary key (id)) ${options}`,
    `alter table t add x ${type}, y ${type}, change a b ${type}, alter id set default ${x}`,
    `alter table t drop constraint k, ${l}, drop index ${i}, rename index i to ${j}`,
    `alter table t owner to ${role}`,
    `insert into t (id) values (${x}, '${y}')`,
    `update t set id = ${x} where id > ${y}`,
    `select ${x} from t ${hint}`,
    `create table v (select id, ${x} from t)`,
  )
  (steps, listed) = describe(statement)
  expect listed == 0 and not steps.is_empty()
}
