// Runs the real main on migrations as people write them, with more in them than plain tables.
import server/scenarios
import ./whole_reports { expect_report }

test "a Down section is left out, and is named" with scenarios {
  files = [
    (
      "db/2_users.sql",
      """
        -- +goose Up
        CREATE TABLE users (id int);
        -- +goose Down
        DROP TABLE users;
        VACUUM;
        """,
    ),
    (
      "db/10_seed.sql",
      """
        -- +goose Up
        INSERT INTO users VALUES (1);
        -- +goose Down
        DELETE FROM users;
        """,
    ),
  ]
  expect_report(files, """
    Down sections left out: 2_users.sql:3, 10_seed.sql:3

    By plain numbers: 2_users.sql, 10_seed.sql
      works

    By strverscmp: 2_users.sql, 10_seed.sql
      works

    By bytes: 10_seed.sql, 2_users.sql
      fails at 10_seed.sql:2: table users doesn't exist until 2_users.sql:2

    Every statement was recognized.

    Proposed names, for the order by plain numbers:
      2_users.sql  ->  001_users.sql
      10_seed.sql  ->  002_seed.sql

    """)
}

test "a Down section ends any statement, and runs to the next Up" with scenarios {
  files = [
    (
      "db/2_users.sql",
      """
        -- +migrate DOWN
        DROP TABLE users; -- it's gone
        -- +migrate Up notransaction
        -- +migrate Downstream jobs read this table
        CREATE TABLE users (id int);
        """,
    ),
    (
      "db/10_seed.sql",
      """
        -- migrate:up
        INSERT INTO users VALUES (1)
        -- migrate:down transaction:false
        DELETE FROM nowhere WHERE note = 'open
        -- migrate:up
        VACUUM;
        -- migrate:down
        """,
    ),
  ]
  expect_report(files, """
    Down sections left out: 2_users.sql:1, 10_seed.sql:3, 10_seed.sql:7

    By plain numbers: 2_users.sql, 10_seed.sql
      works

    By strverscmp: 2_users.sql, 10_seed.sql
      works

    By bytes: 10_seed.sql, 2_users.sql
      fails at 10_seed.sql:2: table users doesn't exist until 2_users.sql:5

    1 unrecognized statement, which no rehearsal includes:
      10_seed.sql:6: VACUUM;

    Proposed names, for the order by plain numbers:
      2_users.sql  ->  001_users.sql
      10_seed.sql  ->  002_seed.sql
    Careful: check the unrecognized statements by hand, since they may need another order.

    """)
}
