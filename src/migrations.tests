// Runs the real main on migrations as people write them, with more in them than plain tables.
import server/scenarios
import ./helpers { expect_report }

test "a Down section is left out, and is named" with scenarios {
  files = [
    (
      "db/2_users.sql",
      """
        -- +goose Up
        CREATE TABLE users (id int);
        -- +goose Down
        DROP TABLE users;
        VACUUM;
        """,
    ),
    (
      "db/10_seed.sql",
      """
        -- +goose Up
        INSERT INTO users VALUES (1);
        -- +goose Down
        DELETE FROM users;
        """,
    ),
  ]
  expect_report(files, """
    Down sections left out: 2_users.sql:3, 10_seed.sql:3

    By plain numbers: 2_users.sql, 10_seed.sql
      works

    By strverscmp: 2_users.sql, 10_seed.sql
      works

    By bytes: 10_seed.sql, 2_users.sql
      fails at 10_seed.sql:2: table users doesn't exist until 2_users.sql:2

    Every statement was recognized.

    Proposed names, for the order by plain numbers:
      2_users.sql  ->  001_users.sql
      10_seed.sql  ->  002_seed.sql

    """)
}

test "a Down section ends any statement, and runs to the next Up" with scenarios {
  files = [
    (
      "db/2_users.sql",
      """
        -- +migrate DOWN
        DROP TABLE users; -- it's gone
        -- +migrate Up notransaction
        -- +migrate Downstream jobs read this table
        CREATE TABLE users (id int);
        """,
    ),
    (
      "db/10_seed.sql",
      """
        -- migrate:up
        INSERT INTO users VALUES (1)
        -- migrate:down transaction:false
        DELETE FROM nowhere WHERE note = 'open
        -- migrate:up
        VACUUM;
        -- migrate:down
        """,
    ),
  ]
  expect_report(files, """
    Down sections left out: 2_users.sql:1, 10_seed.sql:3, 10_seed.sql:7

    By plain numbers: 2_users.sql, 10_seed.sql
      works

    By strverscmp: 2_users.sql, 10_seed.sql
      works

    By bytes: 10_seed.sql, 2_users.sql
      fails at 10_seed.sql:2: table users doesn't exist until 2_users.sql:5

    1 unrecognized statement, which no rehearsal includes:
      10_seed.sql:6: VACUUM;

    Proposed names, for the order by plain numbers:
      2_users.sql  ->  001_users.sql
      10_seed.sql  ->  002_seed.sql
    Careful: check the unrecognized statements by hand, since they may need another order.

    """)
}

test "a view can be used once it's created, and isn't one of the project's tables" with scenarios {
  files = [
    (
      "db/2_base.sql",
      """
        CREATE TABLE users (id int);
        CREATE MATERIALIZED VIEW public.totals AS SELECT count(*) n FROM users;
        ALTER TABLE public.totals OWNER TO app;
        """,
    ),
    ("db/10_index.sql", "CREATE INDEX totals_n ON totals (n);"),
  ]
  expect_report(files, """
    By plain numbers: 2_base.sql, 10_index.sql
      works

    By strverscmp: 2_base.sql, 10_index.sql
      works

    By bytes: 10_index.sql, 2_base.sql
      fails at 10_index.sql:1: table totals doesn't exist until 2_base.sql:2

    2 unrecognized statements, which no rehearsal includes:
      2_base.sql:2: CREATE MATERIALIZED VIEW public.totals AS SELECT count(*) n FROM users;
      2_base.sql:3: ALTER TABLE public.totals OWNER TO app;

    Proposed names, for the order by plain numbers:
      2_base.sql    ->  001_base.sql
      10_index.sql  ->  002_index.sql
    Careful: check the unrecognized statements by hand, since they may need another order.

    """)
}

test "a temporary table, or one made by LIKE, can be used, dropped and renamed" with scenarios {
  files = [
    ("db/2_users.sql", "CREATE TABLE users (id int);"),
    (
      "db/10_swap.sql",
      """
        CREATE TEMPORARY TABLE saved AS SELECT * FROM users;
        CREATE TABLE fresh LIKE users;
        INSERT INTO fresh SELECT * FROM saved;
        DROP TABLE saved, users;
        RENAME TABLE fresh TO users;
        """,
    ),
  ]
  expect_report(files, """
    By plain numbers: 2_users.sql, 10_swap.sql
      works

    By strverscmp: 2_users.sql, 10_swap.sql
      works

    By bytes: 10_swap.sql, 2_users.sql
      fails at 10_swap.sql:4: table users doesn't exist until 10_swap.sql:5

    2 unrecognized statements, which no rehearsal includes:
      10_swap.sql:1: CREATE TEMPORARY TABLE saved AS SELECT * FROM users;
      10_swap.sql:2: CREATE TABLE fresh LIKE users;

    Proposed names, for the order by plain numbers:
      2_users.sql  ->  001_users.sql
      10_swap.sql  ->  002_swap.sql
    Careful: check the unrecognized statements by hand, since they may need another order.

    """)
}

test "a view can be dropped, and a listed statement doesn't create an own table" with scenarios {
  files = [
    (
      "db/1_view.sql",
      """
        CREATE OR REPLACE VIEW totals AS SELECT 1;
        CREATE TEMP TABLE users (id int);
        """,
    ),
    ("db/2_drop.sql", "DROP VIEW IF EXISTS sums, totals;"),
    (
      "db/3_read.sql",
      """
        SELECT * FROM totals;
        SELECT * FROM users;
        """,
    ),
    ("db/4_users.sql", "CREATE TABLE users (id int);"),
  ]
  expect_report(files, """
    By plain numbers: 1_view.sql, 2_drop.sql, 3_read.sql, 4_users.sql
      fails at 3_read.sql:1: table totals was dropped at 2_drop.sql:1

    By strverscmp: 1_view.sql, 2_drop.sql, 3_read.sql, 4_users.sql
      fails at 3_read.sql:1: table totals was dropped at 2_drop.sql:1

    By bytes: 1_view.sql, 2_drop.sql, 3_read.sql, 4_users.sql
      fails at 3_read.sql:1: table totals was dropped at 2_drop.sql:1

    3 unrecognized statements, which no rehearsal includes:
      1_view.sql:1: CREATE OR REPLACE VIEW totals AS SELECT 1;
      1_view.sql:2: CREATE TEMP TABLE users (id int);
      2_drop.sql:1: DROP VIEW IF EXISTS sums, totals;

    None of the three works. Proposed names, for an order that a search found:
      1_view.sql   ->  001_view.sql
      4_users.sql  ->  002_users.sql
      3_read.sql   ->  003_read.sql
      2_drop.sql   ->  004_drop.sql
    Careful: this order suits the tables, but may not be the one that was intended.
    Careful: check the unrecognized statements by hand, since they may need another order.

    """)
}

test "the rename of a serial column's sequence is listed" with scenarios {
  files = [
    ("db/2_users.sql", "CREATE TABLE users (id serial);"),
    (
      "db/10_people.sql",
      """
        ALTER TABLE users_id_seq RENAME TO people_id_seq;
        ALTER TABLE users RENAME TO people;
        ALTER TABLE people_id_seq OWNER TO app;
        """,
    ),
  ]
  expect_report(files, """
    By plain numbers: 2_users.sql, 10_people.sql
      works

    By strverscmp: 2_users.sql, 10_people.sql
      works

    By bytes: 10_people.sql, 2_users.sql
      fails at 10_people.sql:2: table users doesn't exist until 2_users.sql:1

    2 unrecognized statements, which no rehearsal includes:
      10_people.sql:1: ALTER TABLE users_id_seq RENAME TO people_id_seq;
      10_people.sql:3: ALTER TABLE people_id_seq OWNER TO app;

    Proposed names, for the order by plain numbers:
      2_users.sql    ->  001_users.sql
      10_people.sql  ->  002_people.sql
    Careful: check the unrecognized statements by hand, since they may need another order.

    """)
}

test "dbo is the default schema, and names that differ only in case get a warning" with scenarios {
  files = [
    (
      "db/1_base.sql",
      """
        CREATE TABLE [dbo].[Users] (id int);
        CREATE TABLE "Orders" (id int);
        """,
    ),
    (
      "db/2_seed.sql",
      """
        INSERT INTO Users VALUES (1);
        INSERT INTO Orders VALUES (1);
        """,
    ),
  ]
  expect_report(
    files,
    """
      By plain numbers: 1_base.sql, 2_seed.sql
        fails at 2_seed.sql:2: table orders isn't created by any recognized statement

      By strverscmp: 1_base.sql, 2_seed.sql
        fails at 2_seed.sql:2: table orders isn't created by any recognized statement

      By bytes: 1_base.sql, 2_seed.sql
        fails at 2_seed.sql:2: table orders isn't created by any recognized statement

      Every statement was recognized.

      No order works, so no names are proposed.

      Careful: some databases take these for one table: Orders, orders

      """,
    exit_code: 1,
  )
}

test "rows, a trigger's body and GO are listed, and what's around them is rehearsed"
    with scenarios {
  files = [
    (
      "db/1.sql",
      """
        CREATE TABLE notes (id int, body text);
        COPY notes (id, body) FROM stdin;
        1\tx; DROP TABLE notes;
        \\.
        """,
    ),
    ("db/2.sql", "CREATE TRIGGER t AFTER INSERT ON notes BEGIN\n  DELETE FROM gone;\nEND;"),
    ("db/3.sql", "CREATE TABLE tags (id int)\nGO\nSELECT * FROM notes, tags"),
  ]
  expect_report(files, """
    By plain numbers: 1.sql, 2.sql, 3.sql
      works

    By strverscmp: 1.sql, 2.sql, 3.sql
      works

    By bytes: 1.sql, 2.sql, 3.sql
      works

    3 unrecognized statements, which no rehearsal includes:
      1.sql:2-4: COPY notes (id, body) FROM stdin; 1 x; DROP TABLE notes; \\.
      2.sql:1-3: CREATE TRIGGER t AFTER INSERT ON notes BEGIN DELETE FROM gone; END;
      3.sql:2: GO

    Proposed names, for the order by plain numbers:
      1.sql  ->  001.sql
      2.sql  ->  002.sql
      3.sql  ->  003.sql
    Careful: check the unrecognized statements by hand, since they may need another order.

    """)
}

test "a column is followed through renames that look like a sequence's" with scenarios {
  files = [
    ("db/1.sql", "CREATE TABLE counters (n int);\nALTER TABLE counters RENAME TO a_id_seq;"),
    (
      "db/2.sql",
      """
        ALTER TABLE a_id_seq RENAME TO b_id_seq;
        ALTER TABLE users_id_seq RENAME TO people_id_seq;
        """,
    ),
    ("db/3.sql", "ALTER TABLE b_id_seq ADD n int;"),
  ]
  expect_report(
    files,
    """
      By plain numbers: 1.sql, 2.sql, 3.sql
        fails at 3.sql:1: column b_id_seq.n already exists, from 1.sql:1

      By strverscmp: 1.sql, 2.sql, 3.sql
        fails at 3.sql:1: column b_id_seq.n already exists, from 1.sql:1

      By bytes: 1.sql, 2.sql, 3.sql
        fails at 3.sql:1: column b_id_seq.n already exists, from 1.sql:1

      1 unrecognized statement, which no rehearsal includes:
        2.sql:2: ALTER TABLE users_id_seq RENAME TO people_id_seq;

      No order works, so no names are proposed.

      Careful: an unrecognized statement may create a table that seems to be missing.

      """,
    exit_code: 1,
  )
}
