// Runs the real main on projects whose order depends on their columns.
import server/scenarios
import ./helpers { expect_report, with_files }

test "an IF excuses a change, and a table that is there keeps its columns" with scenarios {
  files = [
    (
      "db/1_base.sql",
      """
        CREATE TABLE IF NOT EXISTS users (id int);
        ALTER TABLE users ADD COLUMN IF NOT EXISTS id int, DROP COLUMN IF EXISTS fax;
        """,
    ),
    ("db/2_again.sql", "CREATE TABLE IF NOT EXISTS users (id int, email text, fax text);"),
    ("db/10_email.sql", "ALTER TABLE users ALTER COLUMN email SET NOT NULL;"),
    ("applied.txt", "1_base.sql"),
  ]
  expect_report(
    files,
    """
      Already applied, and so first in every order: 1_base.sql

      By plain numbers: 2_again.sql, 10_email.sql
        fails at 10_email.sql:1: column users.email is missing

      By strverscmp: 2_again.sql, 10_email.sql
        fails at 10_email.sql:1: column users.email is missing

      By bytes: 10_email.sql, 2_again.sql
        fails at 10_email.sql:1: column users.email doesn't exist until 2_again.sql:1
        on a new database, this method wouldn't begin with the applied scripts in their order

      Every statement was recognized.

      No order that begins with the applied scripts works, so no names are proposed.

      """,
    exit_code: 1,
    options: "--applied applied.txt",
  )
}

test "nothing fails over unknown columns, keywords or columns that no statement gives"
    with scenarios {
  files = [
    (
      "db/1_base.sql",
      """
        CREATE TABLE users (id int, name text);
        ALTER TABLE IF EXISTS users ADD COLUMN vip int;
        CREATE TABLE saved AS SELECT * FROM users;
        ALTER TABLE saved RENAME TO archive;
        """,
    ),
    (
      "db/2_fill.sql",
      """
        -- +goose Up
        UPDATE users SET vip = 1 WHERE rowid = 1 AND name < date('now') AND name <> 'date';
        UPDATE users SET name = CAST(name AS date);
        ALTER TABLE archive DROP COLUMN name;
        -- +goose Down
        ALTER TABLE users ADD COLUMN vip int;
        """,
    ),
    (
      "db/3_date.sql",
      """
        ALTER TABLE users ADD COLUMN date text;
        ALTER TABLE archive ADD COLUMN name text;
        """,
    ),
  ]
  expect_report(files, """
    Down sections left out: 2_fill.sql:5

    By plain numbers: 1_base.sql, 2_fill.sql, 3_date.sql
      works

    By strverscmp: 1_base.sql, 2_fill.sql, 3_date.sql
      works

    By bytes: 1_base.sql, 2_fill.sql, 3_date.sql
      works

    1 unrecognized statement, which no rehearsal includes:
      1_base.sql:2: ALTER TABLE IF EXISTS users ADD COLUMN vip int;

    Proposed names, for the order by plain numbers:
      1_base.sql  ->  001_base.sql
      2_fill.sql  ->  002_fill.sql
      3_date.sql  ->  003_date.sql
    Careful: check the unrecognized statements by hand, since they may need another order.

    """)
}

// What the report says of the order by plain numbers, if there's one script with these statements.
fn verdict_on(statements: [Str], options: Str = "") -> Text {
  var verdict = ""
  script = statements.join(";\n")
  with_files([("db/1", script)], () => {
    verdict = scenarios.run_command("db {options}".trim()).stdout.lines()[1].trim()
  })

  verdict
}

test "a column is checked if it's given to the name, or to one that's renamed to it"
    with scenarios {
  (elsewhere, is_own) = each(
    ("alter table t add x int", true),
    ("alter table t rename rowid to x", true),
    ("create table if not exists t (x int) as select 1", true),
    ("rename table b to t; rename table a to b; create table a (x int)", true),
    ("create table a like t; alter table a add x int; rename table a to t", true),
    ("rename table t to a; alter table a add x int", false),
    ("alter table t add \"X\" int", false),
    ("alter table t change x x int", false),
    ("alter table if exists t add x int", false),
    ("-- +goose Down\nalter table t add x int", false),
  )
  statements = ["create table t (id int)", "alter table t modify X int", elsewhere]
  expect verdict_on(statements).starts_with("fails at 1:2: column t.x ") == is_own
}

test "with --tables-only, no column fails" with scenarios {
  statements = ["create table t (x int)", "alter table t add x int"]
  expect verdict_on(statements) == "fails at 1:2: column t.x already exists, from 1:1"
  expect verdict_on(statements, "--tables-only") == "works"
}

test "a failure says when its column was dropped or renamed" with scenarios {
  files = [
    ("db/01.sql", "CREATE TABLE users (id int, first text, last text, nick text);"),
    ("db/2.sql", "ALTER TABLE users ADD full_name text;"),
    ("db/3.sql", "ALTER TABLE users DROP COLUMN last;"),
    (
      "db/4.sql",
      """
        UPDATE users SET full_name = first || ' ' || last;
        DELETE FROM users WHERE users.nick IS NULL;
        """,
    ),
    ("db/05.sql", "ALTER TABLE users RENAME COLUMN nick TO handle;"),
    ("db/10.sql", "UPDATE users SET nick = 'none' WHERE id = 1;"),
  ]
  expect_report(files, """
    By plain numbers: 01.sql, 2.sql, 3.sql, 4.sql, 05.sql, 10.sql
      fails at 4.sql:1: column users.last was dropped at 3.sql:1

    By strverscmp: 01.sql, 05.sql, 2.sql, 3.sql, 4.sql, 10.sql
      fails at 4.sql:1: column users.last was dropped at 3.sql:1

    By bytes: 01.sql, 05.sql, 10.sql, 2.sql, 3.sql, 4.sql
      fails at 10.sql:1: column users.nick was renamed to handle at 05.sql:1

    Every statement was recognized.

    None of the three works. Proposed names, for an order that a search found:
      01.sql  ->  001.sql
      2.sql   ->  002.sql
      4.sql   ->  003.sql
      3.sql   ->  004.sql
      10.sql  ->  005.sql
      05.sql  ->  006.sql
    Careful: this order suits the tables, but may not be the one that was intended.

    """)
}

test "an index has to wait for its column" with scenarios {
  files = [
    ("db/1_users.sql", "CREATE TABLE users (id int, name text);"),
    ("db/02_index.sql", "CREATE INDEX users_email ON users (lower(email));"),
    ("db/2b_email.sql", "ALTER TABLE users ADD COLUMN email text;"),
    ("db/10_seed.sql", "INSERT INTO users (id, EMAIL) VALUES (1, 'a@b');"),
  ]
  expect_report(files, """
    By plain numbers: 1_users.sql, 02_index.sql, 2b_email.sql, 10_seed.sql
      fails at 02_index.sql:1: column users.email doesn't exist until 2b_email.sql:1

    By strverscmp: 02_index.sql, 1_users.sql, 2b_email.sql, 10_seed.sql
      fails at 02_index.sql:1: table users doesn't exist until 1_users.sql:1

    By bytes: 02_index.sql, 10_seed.sql, 1_users.sql, 2b_email.sql
      fails at 02_index.sql:1: table users doesn't exist until 1_users.sql:1

    Every statement was recognized.

    None of the three works. Proposed names, for an order that a search found:
      1_users.sql   ->  001_users.sql
      2b_email.sql  ->  002_email.sql
      02_index.sql  ->  003_index.sql
      10_seed.sql   ->  004_seed.sql
    Careful: this order suits the tables, but may not be the one that was intended.

    """)
}

test "with --tables-only, the index need not wait" with scenarios {
  files = [
    ("db/1_users.sql", "CREATE TABLE users (id int, name text);"),
    ("db/02_index.sql", "CREATE INDEX users_email ON users (lower(email));"),
    ("db/2b_email.sql", "ALTER TABLE users ADD COLUMN email text;"),
    ("db/10_seed.sql", "INSERT INTO users (id, EMAIL) VALUES (1, 'a@b');"),
  ]
  expect_report(
    files,
    """
      By plain numbers: 1_users.sql, 02_index.sql, 2b_email.sql, 10_seed.sql
        works

      By strverscmp: 02_index.sql, 1_users.sql, 2b_email.sql, 10_seed.sql
        fails at 02_index.sql:1: table users doesn't exist until 1_users.sql:1

      By bytes: 02_index.sql, 10_seed.sql, 1_users.sql, 2b_email.sql
        fails at 02_index.sql:1: table users doesn't exist until 1_users.sql:1

      Every statement was recognized.

      Proposed names, for the order by plain numbers:
        1_users.sql   ->  001_users.sql
        02_index.sql  ->  002_index.sql
        2b_email.sql  ->  003_email.sql
        10_seed.sql   ->  004_seed.sql

      """,
    options: "--tables-only",
  )
}

test "a table that is rebuilt has the columns of the one that took its name" with scenarios {
  files = [
    ("db/01_base.sql", "CREATE TABLE users (id int, fax text);"),
    ("db/2_index.sql", "CREATE INDEX users_email ON users (email);"),
    (
      "db/10_rebuild.sql",
      """
        CREATE TABLE fresh (id int, email text);
        INSERT INTO fresh (id) SELECT id FROM users;
        DROP TABLE users;
        ALTER TABLE fresh RENAME TO users;
        """,
    ),
    ("db/11_email.sql", "ALTER TABLE users ADD COLUMN email text;"),
    ("db/12_fax.sql", "ALTER TABLE users ADD COLUMN fax text;"),
  ]
  expect_report(files, """
    By plain numbers: 01_base.sql, 2_index.sql, 10_rebuild.sql, 11_email.sql, 12_fax.sql
      fails at 2_index.sql:1: column users.email doesn't exist until 11_email.sql:1

    By strverscmp: 01_base.sql, 2_index.sql, 10_rebuild.sql, 11_email.sql, 12_fax.sql
      fails at 2_index.sql:1: column users.email doesn't exist until 11_email.sql:1

    By bytes: 01_base.sql, 10_rebuild.sql, 11_email.sql, 12_fax.sql, 2_index.sql
      fails at 11_email.sql:1: column users.email already exists, from 10_rebuild.sql:1

    Every statement was recognized.

    None of the three works. Proposed names, for an order that a search found:
      01_base.sql     ->  001_base.sql
      11_email.sql    ->  002_email.sql
      2_index.sql     ->  003_index.sql
      10_rebuild.sql  ->  004_rebuild.sql
      12_fax.sql      ->  005_fax.sql
    Careful: this order suits the tables, but may not be the one that was intended.

    """)
}

test "keys are checked after the changes in their statement" with scenarios {
  files = [
    (
      "db/1_base.sql",
      """
        CREATE TABLE `users` (`id` int, PRIMARY KEY (`id`));
        CREATE TABLE orders (id int, KEY by_id (id));
        """,
    ),
    (
      "db/2_keys.sql",
      """
        ALTER TABLE orders ADD KEY by_buyer (buyer), ADD buyer int;
        ALTER TABLE orders ADD CONSTRAINT fk FOREIGN KEY (buyer) REFERENCES users (uid);
        """,
    ),
    (
      "db/3_uid.sql",
      """
        ALTER TABLE users CHANGE id id int NOT NULL, ADD COLUMN code int;
        ALTER TABLE users CHANGE COLUMN code uid int;
        ALTER TABLE users ADD UNIQUE (uid);
        """,
    ),
    ("db/10_buyer.sql", "ALTER TABLE orders MODIFY buyer int NOT NULL;"),
    ("applied.txt", "1_base.sql"),
  ]
  expect_report(
    files,
    """
      Already applied, and so first in every order: 1_base.sql

      By plain numbers: 2_keys.sql, 3_uid.sql, 10_buyer.sql
        fails at 2_keys.sql:2: column users.uid doesn't exist until 3_uid.sql:2

      By strverscmp: 2_keys.sql, 3_uid.sql, 10_buyer.sql
        fails at 2_keys.sql:2: column users.uid doesn't exist until 3_uid.sql:2

      By bytes: 10_buyer.sql, 2_keys.sql, 3_uid.sql
        fails at 10_buyer.sql:1: column orders.buyer doesn't exist until 2_keys.sql:1
        on a new database, this method wouldn't begin with the applied scripts in their order

      Every statement was recognized.

      None of the three works. Proposed names, for an order that a search found:
        1_base.sql    ->  001_base.sql
        3_uid.sql     ->  002_uid.sql
        2_keys.sql    ->  003_keys.sql
        10_buyer.sql  ->  004_buyer.sql
      Careful: this order suits the tables, but may not be the one that was intended.
      Careful: update the database's record of applied scripts, or it may run them again.

      """,
    options: "--applied applied.txt",
  )
}

test "the columns after REFERENCES are only used while checks are on" with scenarios {
  files = [
    ("db/1_base.sql", "CREATE TABLE users (id int PRIMARY KEY);"),
    (
      "db/2_notes.sql",
      """
        PRAGMA foreign_keys=OFF;
        CREATE TABLE notes (author text REFERENCES users (code));
        """,
    ),
    (
      "db/3_code.sql",
      """
        ALTER TABLE users ADD COLUMN code text;
        CREATE UNIQUE INDEX users_code ON users (code);
        """,
    ),
    (
      "db/10_tags.sql",
      "CREATE TABLE tags (id int PRIMARY KEY, parent int REFERENCES tags (id), owner text REFERENCES users (code));",
    ),
    ("applied.txt", "1_base.sql"),
  ]
  expect_report(
    files,
    """
      Already applied, and so first in every order: 1_base.sql

      By plain numbers: 2_notes.sql, 3_code.sql, 10_tags.sql
        works

      By strverscmp: 2_notes.sql, 3_code.sql, 10_tags.sql
        works

      By bytes: 10_tags.sql, 2_notes.sql, 3_code.sql
        fails at 10_tags.sql:1: column users.code doesn't exist until 3_code.sql:1
        on a new database, this method wouldn't begin with the applied scripts in their order

      1 unrecognized statement, which no rehearsal includes:
        2_notes.sql:1: PRAGMA foreign_keys=OFF;

      Proposed names, for the order by plain numbers:
        1_base.sql   ->  001_base.sql
        2_notes.sql  ->  002_notes.sql
        3_code.sql   ->  003_code.sql
        10_tags.sql  ->  004_tags.sql
      Careful: check the unrecognized statements by hand, since they may need another order.
      Careful: update the database's record of applied scripts, or it may run them again.

      """,
    options: "--applied applied.txt",
  )
}

test "an INSERT is checked again unless the statement before it used the same columns"
    with scenarios {
  insert = "insert into t (x) values (1)"
  before = each(
    "{insert}; {insert}; alter table t drop x",
    "alter table t drop x; insert into t (id) values (1)",
    "alter table t drop x; insert into t (x) values (1 /*! */)",
    "alter table t drop x;\n{insert}",
  )
  expect verdict_on(["create table t (id int, x int)", before, insert])
    == "fails at 1:3: column t.x was dropped at 1:2"
}

test "each column in an ADD's or a DROP's list counts towards the order" with scenarios {
  files = [
    ("db/1_users.sql", "CREATE TABLE users (id int);"),
    ("db/02_index.sql", "CREATE INDEX users_b ON users (b);"),
    ("db/2b_add.sql", "ALTER TABLE users ADD (a decimal(5, 2), b int);"),
    ("db/3_drop.sql", "ALTER TABLE users DROP COLUMN a, b;"),
    (
      "db/4_again.sql",
      """
        ALTER TABLE users ADD c int, b text, CONSTRAINT positive CHECK (id > 0);
        INSERT INTO users (b) VALUES (1);
        """,
    ),
  ]
  expect_report(files, """
    By plain numbers: 1_users.sql, 02_index.sql, 2b_add.sql, 3_drop.sql, 4_again.sql
      fails at 02_index.sql:1: column users.b doesn't exist until 2b_add.sql:1

    By strverscmp: 02_index.sql, 1_users.sql, 2b_add.sql, 3_drop.sql, 4_again.sql
      fails at 02_index.sql:1: table users doesn't exist until 1_users.sql:1

    By bytes: 02_index.sql, 1_users.sql, 2b_add.sql, 3_drop.sql, 4_again.sql
      fails at 02_index.sql:1: table users doesn't exist until 1_users.sql:1

    Every statement was recognized.

    None of the three works. Proposed names, for an order that a search found:
      1_users.sql   ->  001_users.sql
      2b_add.sql    ->  002_add.sql
      02_index.sql  ->  003_index.sql
      3_drop.sql    ->  004_drop.sql
      4_again.sql   ->  005_again.sql
    Careful: this order suits the tables, but may not be the one that was intended.

    """)
}

test "MySQL's AFTER and INSERT … SET use their columns" with scenarios {
  files = [
    ("db/1.sql", "CREATE TABLE users (id int);"),
    ("db/2.sql", "ALTER TABLE users ADD nick text AFTER email, ADD bio text AFTER nick;"),
    ("db/3.sql", "INSERT INTO users SET id = 1, email = 'a';"),
    ("db/4.sql", "ALTER TABLE users ADD email text;"),
  ]
  expect_report(files, """
    By plain numbers: 1.sql, 2.sql, 3.sql, 4.sql
      fails at 2.sql:1: column users.email doesn't exist until 4.sql:1

    By strverscmp: 1.sql, 2.sql, 3.sql, 4.sql
      fails at 2.sql:1: column users.email doesn't exist until 4.sql:1

    By bytes: 1.sql, 2.sql, 3.sql, 4.sql
      fails at 2.sql:1: column users.email doesn't exist until 4.sql:1

    Every statement was recognized.

    None of the three works. Proposed names, for an order that a search found:
      1.sql  ->  001.sql
      4.sql  ->  002.sql
      2.sql  ->  003.sql
      3.sql  ->  004.sql
    Careful: this order suits the tables, but may not be the one that was intended.

    """)
}

test "an INSERT that repeats an earlier one is checked again after a rename" with scenarios {
  files = [
    (
      "db/1.sql",
      """
        CREATE TABLE t (id int, x int);
        INSERT INTO t SET id = 1, x = 1;
        INSERT INTO t SET id = 2, x = 2;
        ALTER TABLE t RENAME x TO y;
        INSERT INTO t SET id = 3, x = 3;
        """,
    ),
  ]
  expect_report(
    files,
    """
      By plain numbers: 1.sql
        fails at 1.sql:5: column t.x was renamed to y at 1.sql:4

      By strverscmp: 1.sql
        fails at 1.sql:5: column t.x was renamed to y at 1.sql:4

      By bytes: 1.sql
        fails at 1.sql:5: column t.x was renamed to y at 1.sql:4

      Every statement was recognized.

      No order works, so no names are proposed.

      """,
    exit_code: 1,
  )
}
