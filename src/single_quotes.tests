// SQLite takes a string for a name, where only a name can come.
import server/scenarios
import ./whole_reports { expect_report }

test "a column may be added under a name in single quotes" with scenarios {
  files = [
    (
      "db/1.sql",
      """
        CREATE TABLE users ('id' int, role text DEFAULT 'email');
        INSERT INTO users (id) VALUES (1);
        """,
    ),
    ("db/2.sql", "CREATE INDEX i ON users (email);"),
    ("db/3.sql", "ALTER TABLE users ADD COLUMN 'Email' text;"),
  ]
  expect_report(files, """
    By plain numbers: 1.sql, 2.sql, 3.sql
      fails at 2.sql:1: column users.email doesn't exist until 3.sql:1

    By strverscmp: 1.sql, 2.sql, 3.sql
      fails at 2.sql:1: column users.email doesn't exist until 3.sql:1

    By bytes: 1.sql, 2.sql, 3.sql
      fails at 2.sql:1: column users.email doesn't exist until 3.sql:1

    Every statement was recognized.

    None of the three works. Proposed names, for an order that a search found:
      1.sql  ->  001.sql
      3.sql  ->  002.sql
      2.sql  ->  003.sql
    Careful: this order suits the tables, but may not be the one that was intended.

    """)
}

test "SQLite's dump of a full-text table works" with scenarios {
  files = [
    (
      "db/1.sql",
      """
        PRAGMA foreign_keys=OFF;
        BEGIN TRANSACTION;
        PRAGMA writable_schema=ON;
        INSERT INTO sqlite_schema(type,name,tbl_name,rootpage,sql)VALUES('table','f','f',0,'CREATE VIRTUAL TABLE f USING fts5(a)');
        CREATE TABLE IF NOT EXISTS 'f_data'(id INTEGER PRIMARY KEY, block BLOB);
        INSERT INTO f_data VALUES(1,X'0101');
        INSERT INTO f_data VALUES(10,X'000000000101010001010101');
        INSERT INTO f_data VALUES(137438953473,X'0000000a02307801020204');
        CREATE TABLE IF NOT EXISTS 'f_idx'(segid, term, pgno, PRIMARY KEY(segid, term)) WITHOUT ROWID;
        INSERT INTO f_idx VALUES(1,X'',2);
        CREATE TABLE IF NOT EXISTS 'f_content'(id INTEGER PRIMARY KEY, c0);
        INSERT INTO f_content VALUES(1,'x');
        CREATE TABLE IF NOT EXISTS 'f_docsize'(id INTEGER PRIMARY KEY, sz BLOB);
        INSERT INTO f_docsize VALUES(1,X'01');
        CREATE TABLE IF NOT EXISTS 'f_config'(k PRIMARY KEY, v) WITHOUT ROWID;
        INSERT INTO f_config VALUES('version',4);
        PRAGMA writable_schema=OFF;
        COMMIT;
        """,
    ),
  ]
  expect_report(files, """
    By plain numbers: 1.sql
      works

    By strverscmp: 1.sql
      works

    By bytes: 1.sql
      works

    3 unrecognized statements, which no rehearsal includes:
      1.sql:1: PRAGMA foreign_keys=OFF;
      1.sql:3: PRAGMA writable_schema=ON;
      1.sql:17: PRAGMA writable_schema=OFF;

    Proposed names, for the order by plain numbers:
      1.sql  ->  001.sql
    Careful: check the unrecognized statements by hand, since they may need another order.

    """)
}
