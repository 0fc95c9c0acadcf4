// Tools such as Flyway fill in each ${…} before a script runs, so a name that has one isn't known.
import server/scenarios
import ./whole_reports { expect_report }

test "a statement is listed if a placeholder is in a name, but not if it's in a value"
    with scenarios {
  files = [
    (
      "db/1.sql",
      """
        CREATE TABLE users (id int, name text);
        INSERT INTO users (name) VALUES ('$\{admin}');
        """,
    ),
    ("db/2.sql", "INSERT INTO $\{schema}.users VALUES (1, 'a');\nDELETE FROM users_$\{env};"),
    ("db/3.sql", "ALTER TABLE users ADD $\{a} int;\nALTER TABLE users ADD $\{b} int;"),
  ]
  expect_report(files, """
    By plain numbers: 1.sql, 2.sql, 3.sql
      works

    By strverscmp: 1.sql, 2.sql, 3.sql
      works

    By bytes: 1.sql, 2.sql, 3.sql
      works

    4 unrecognized statements, which no rehearsal includes:
      2.sql:1: INSERT INTO $\{schema}.users VALUES (1, 'a');
      2.sql:2: DELETE FROM users_$\{env};
      3.sql:1: ALTER TABLE users ADD $\{a} int;
      3.sql:2: ALTER TABLE users ADD $\{b} int;

    Proposed names, for the order by plain numbers:
      1.sql  ->  001.sql
      2.sql  ->  002.sql
      3.sql  ->  003.sql
    Careful: check the unrecognized statements by hand, since they may need another order.

    """)
}
