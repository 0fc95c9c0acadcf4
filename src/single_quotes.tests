// SQLite takes a string for a name, where only a name can come.
import server/scenarios
import ./helpers { expect_report, read_script }

test "a column may be added under a name in single quotes" with scenarios {
  files = [
    (
      "db/1.sql",
      """
        CREATE TABLE users ('id' int, role text DEFAULT 'email');
        INSERT INTO users (id) VALUES (1);
        """,
    ),
    ("db/2.sql", "CREATE INDEX i ON users (email);"),
    ("db/3.sql", "ALTER TABLE users ADD COLUMN 'Email' text;"),
  ]
  expect_report(files, """
    By plain numbers: 1.sql, 2.sql, 3.sql
      fails at 2.sql:1: column users.email doesn't exist until 3.sql:1

    By strverscmp: 1.sql, 2.sql, 3.sql
      fails at 2.sql:1: column users.email doesn't exist until 3.sql:1

    By bytes: 1.sql, 2.sql, 3.sql
      fails at 2.sql:1: column users.email doesn't exist until 3.sql:1

    Every statement was recognized.

    None of the three works. Proposed names, for an order that a search found:
      1.sql  ->  001.sql
      3.sql  ->  002.sql
      2.sql  ->  003.sql
    Careful: this order suits the tables, but may not be the one that was intended.

    """)
}

test "SQLite's dump of a full-text table works" with scenarios {
  files = [
    (
      "db/1.sql",
      """
        PRAGMA foreign_keys=OFF;
        BEGIN TRANSACTION;
        PRAGMA writable_schema=ON;
        INSERT INTO sqlite_schema(type,name,tbl_name,rootpage,sql)VALUES('table','f','f',0,'CREATE VIRTUAL TABLE f USING fts5(a)');
        CREATE TABLE IF NOT EXISTS 'f_data'(id INTEGER PRIMARY KEY, block BLOB);
        INSERT INTO f_data VALUES(1,X'0101');
        INSERT INTO f_data VALUES(10,X'000000000101010001010101');
        INSERT INTO f_data VALUES(137438953473,X'0000000a02307801020204');
        CREATE TABLE IF NOT EXISTS 'f_idx'(segid, term, pgno, PRIMARY KEY(segid, term)) WITHOUT ROWID;
        INSERT INTO f_idx VALUES(1,X'',2);
        CREATE TABLE IF NOT EXISTS 'f_content'(id INTEGER PRIMARY KEY, c0);
        INSERT INTO f_content VALUES(1,'x');
        CREATE TABLE IF NOT EXISTS 'f_docsize'(id INTEGER PRIMARY KEY, sz BLOB);
        INSERT INTO f_docsize VALUES(1,X'01');
        CREATE TABLE IF NOT EXISTS 'f_config'(k PRIMARY KEY, v) WITHOUT ROWID;
        INSERT INTO f_config VALUES('version',4);
        PRAGMA writable_schema=OFF;
        COMMIT;
        """,
    ),
  ]
  expect_report(files, """
    By plain numbers: 1.sql
      works

    By strverscmp: 1.sql
      works

    By bytes: 1.sql
      works

    3 unrecognized statements, which no rehearsal includes:
      1.sql:1: PRAGMA foreign_keys=OFF;
      1.sql:3: PRAGMA writable_schema=ON;
      1.sql:17: PRAGMA writable_schema=OFF;

    Proposed names, for the order by plain numbers:
      1.sql  ->  001.sql
    Careful: check the unrecognized statements by hand, since they may need another order.

    """)
}

// Each name that may be in single quotes is between < and >.
const with_names: List<Text> = [
  "create table <T> (<X> text default 'y', key enum('x', 'y'), <Y>, check (x in ('y')))",
  "create table if not exists <main>.<T> (<X> references <u> (<x>), primary key (<X>))",
  "create table <T> (<X> int) as select 'y' from <u> join <v> on x = 'u', <w>",
  "create temp table <T> (x int)",
  "alter table <u> rename to <T>",
  "alter table <main>.<u> owner to app",
  "alter table <u> add <X> text default 'y', add column if not exists <Y> int comment 'x'",
  "alter table <u> add <X> int, <Y> int, comment 'x', add (<z> int, <x> int)",
  "alter table <u> add z int, change date <Y> int",
  "alter table <u> drop <X>, drop column <Y>, <x>",
  "alter table <u> rename <x> to <X>, rename column <y> to <Y>",
  "alter table <u> change <x> <X> int, modify <y> text, alter column <y> set default 'x'",
  "alter table <u> add foreign key (<x>, <y>) references <v> (<x>), add index i (<y> desc)",
  "drop table <u>, <T>",
  "drop table if exists <main>.<u>",
  "drop temporary table <T>",
  "insert into <u> (<x>, <u>.<y>) values ('y', 'x'); insert into <u> (<y>, <u>.<x>) values (1, 2)",
  "replace into <u> (<x>) values (1); replace into <v> (<x>) values (1)",
]

const setup = "create table u (x, y, date); create table v (x); create table w (x);"

fn describe(statement: Str, reads_columns: Bool = true) -> Text {
  script = read_script("{setup}\n{statement}", reads_columns)
  "{script.unrecognized.size} listed: {script.steps.filter(it => it.line == 2).map(it => it.action)}"
}

test "a name in single quotes is read just as it is in backticks" {
  statement = with_names[each(0..with_names.size)]
  name = each("a", "Two Words", "a.b", "it's", "select", "key", "12", "$\{a}")
  reads_columns = each(true, false)
  spellings = ["'", "`"].map(quote => {
    escaped = name.replace(quote, quote.repeat(2))
    statement
      .replace("T>", "{escaped}>")
      .replace("X>", "{escaped}>")
      .replace("<", quote)
      .replace(">", quote)
  })

  expect describe(spellings[0], reads_columns) == describe(spellings[1], reads_columns)
  expect not describe(spellings[0], reads_columns).ends_with("[]")
}

test "anywhere else, a string is no name" {
  (statement, expected) = each(
    ("insert into u values ('x'); insert into u (select 'x')", `0 listed: [use("u"), use("u")]`),
    ("alter table u add check ('x' > 'y'), add unique (('x'))", `0 listed: [use("u")]`),
    ("create index i on u ('x') where 'y'", `0 listed: [use("u")]`),
    ("delete from u where 'x'", `0 listed: [use("u")]`),
    ("insert into u select * from 'v'", "1 listed: []"),
    ("select * from 'u'; update 'u' set x = 1; create index i on 'u' (x)", "3 listed: []"),
    ("create view 'a' as select 1; drop table e'u'; drop table $$u$$", "3 listed: []"),
  )
  expect describe(statement) == expected
}

test "an INSERT's table may be in single quotes, but not one that it reads" with scenarios {
  files = [
    (
      "db/1.sql",
      """
        INSERT INTO 'users' ('email') VALUES ('id');
        INSERT INTO users SELECT * FROM 'old';
        """,
    ),
    ("db/2.sql", "CREATE TABLE 'Users' (id int);"),
    ("db/3.sql", "ALTER TABLE 'users' ADD 'email' text;"),
  ]
  expect_report(files, """
    By plain numbers: 1.sql, 2.sql, 3.sql
      fails at 1.sql:1: table users doesn't exist until 2.sql:1

    By strverscmp: 1.sql, 2.sql, 3.sql
      fails at 1.sql:1: table users doesn't exist until 2.sql:1

    By bytes: 1.sql, 2.sql, 3.sql
      fails at 1.sql:1: table users doesn't exist until 2.sql:1

    1 unrecognized statement, which no rehearsal includes:
      1.sql:2: INSERT INTO users SELECT * FROM 'old';

    None of the three works. Proposed names, for an order that a search found:
      2.sql  ->  001.sql
      3.sql  ->  002.sql
      1.sql  ->  003.sql
    Careful: this order suits the tables, but may not be the one that was intended.
    Careful: check the unrecognized statements by hand, since they may need another order.

    """)
}
