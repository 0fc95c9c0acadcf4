// Runs the real main on projects whose order depends on their columns.
import server/scenarios
import ./main
import ./whole_reports { expect_report }

test "an IF excuses a change, and a table that is there keeps its columns" with scenarios {
  files = [
    (
      "db/1_base.sql",
      """
        CREATE TABLE IF NOT EXISTS users (id int);
        ALTER TABLE users ADD COLUMN IF NOT EXISTS id int, DROP COLUMN IF EXISTS fax;
        """,
    ),
    ("db/2_again.sql", "CREATE TABLE IF NOT EXISTS users (id int, email text, fax text);"),
    ("db/10_email.sql", "ALTER TABLE users ALTER COLUMN email SET NOT NULL;"),
    ("applied.txt", "1_base.sql"),
  ]
  expect_report(
    files,
    """
      Already applied, and so first in every order: 1_base.sql

      By plain numbers: 2_again.sql, 10_email.sql
        fails at 10_email.sql:1: column users.email is missing

      By strverscmp: 2_again.sql, 10_email.sql
        fails at 10_email.sql:1: column users.email is missing

      By bytes: 10_email.sql, 2_again.sql
        fails at 10_email.sql:1: column users.email doesn't exist until 2_again.sql:1
        on a new database, this method wouldn't begin with the applied scripts in their order

      Every statement was recognized.

      No order that begins with the applied scripts works, so no names are proposed.

      """,
    exit_code: 1,
    options: "--applied applied.txt",
  )
}

test "nothing fails over unknown columns, keywords or columns that no statement gives"
    with scenarios {
  files = [
    (
      "db/1_base.sql",
      """
        CREATE TABLE users (id int, name text);
        ALTER TABLE IF EXISTS users ADD COLUMN vip int;
        CREATE TABLE saved AS SELECT * FROM users;
        ALTER TABLE saved RENAME TO archive;
        """,
    ),
    (
      "db/2_fill.sql",
      """
        -- +goose Up
        UPDATE users SET vip = 1 WHERE rowid = 1 AND name < date('now') AND name <> 'date';
        UPDATE users SET name = CAST(name AS date);
        ALTER TABLE archive DROP COLUMN name;
        -- +goose Down
        ALTER TABLE users ADD COLUMN vip int;
        """,
    ),
    (
      "db/3_date.sql",
      """
        ALTER TABLE users ADD COLUMN date text;
        ALTER TABLE archive ADD COLUMN name text;
        """,
    ),
  ]
  expect_report(files, """
    Down sections left out: 2_fill.sql:5

    By plain numbers: 1_base.sql, 2_fill.sql, 3_date.sql
      works

    By strverscmp: 1_base.sql, 2_fill.sql, 3_date.sql
      works

    By bytes: 1_base.sql, 2_fill.sql, 3_date.sql
      works

    1 unrecognized statement, which no rehearsal includes:
      1_base.sql:2: ALTER TABLE IF EXISTS users ADD COLUMN vip int;

    Proposed names, for the order by plain numbers:
      1_base.sql  ->  001_base.sql
      2_fill.sql  ->  002_fill.sql
      3_date.sql  ->  003_date.sql
    Careful: check the unrecognized statements by hand, since they may need another order.

    """)
}

// What the report says of the order by plain numbers, if there's one script with these statements.
fn verdict_on(statements: [Str], options: Str = "") -> Text {
  var verdict = ""
  script = statements.join(";\n")
  scenarios.run(main.main, autostart: false, files: [("db/1", script.bytes)], () => {
    verdict = scenarios.run_command("db {options}".trim()).stdout.lines()[1].trim()
  })

  verdict
}

test "a column is checked if it's given to the name, or to one that's renamed to it"
    with scenarios {
  (elsewhere, is_own) = each(
    ("alter table t add x int", true),
    ("alter table t rename rowid to x", true),
    ("create table if not exists t (x int) as select 1", true),
    ("rename table b to t; rename table a to b; create table a (x int)", true),
    ("create table a like t; alter table a add x int; rename table a to t", true),
    ("rename table t to a; alter table a add x int", false),
    ("alter table t add \"X\" int", false),
    ("alter table t change x x int", false),
    ("alter table if exists t add x int", false),
    ("-- +goose Down\nalter table t add x int", false),
  )
  statements = ["create table t (id int)", "alter table t modify X int", elsewhere]
  expect verdict_on(statements).starts_with("fails at 1:2: column t.x ") == is_own
}

test "with --tables-only, no column fails" with scenarios {
  statements = ["create table t (x int)", "alter table t add x int"]
  expect verdict_on(statements) == "fails at 1:2: column t.x already exists, from 1:1"
  expect verdict_on(statements, "--tables-only") == "works"
}

test "a failure says when its column was dropped or renamed" with scenarios {
  files = [
    ("db/01.sql", "CREATE TABLE users (id int, first text, last text, nick text);"),
    ("db/2.sql", "ALTER TABLE users ADD full_name text;"),
    ("db/3.sql", "ALTER TABLE users DROP COLUMN last;"),
    (
      "db/4.sql",
      """
        UPDATE users SET full_name = first || ' ' || last;
        DELETE FROM users WHERE users.nick IS NULL;
        """,
    ),
    ("db/05.sql", "ALTER TABLE users RENAME COLUMN nick TO handle;"),
    ("db/10.sql", "UPDATE users SET nick = 'none' WHERE id = 1;"),
  ]
  expect_report(files, """
    By plain numbers: 01.sql, 2.sql, 3.sql, 4.sql, 05.sql, 10.sql
      fails at 4.sql:1: column users.last was dropped at 3.sql:1

    By strverscmp: 01.sql, 05.sql, 2.sql, 3.sql, 4.sql, 10.sql
      fails at 4.sql:1: column users.last was dropped at 3.sql:1

    By bytes: 01.sql, 05.sql, 10.sql, 2.sql, 3.sql, 4.sql
      fails at 10.sql:1: column users.nick was renamed to handle at 05.sql:1

    Every statement was recognized.

    None of the three works. Proposed names, for an order that a search found:
      01.sql  ->  001.sql
      2.sql   ->  002.sql
      4.sql   ->  003.sql
      3.sql   ->  004.sql
      10.sql  ->  005.sql
      05.sql  ->  006.sql
    Careful: this order suits the tables, but may not be the one that was intended.

    """)
}
