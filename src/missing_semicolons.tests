// SQL Server needs no semicolon between statements.
import server/scenarios
import ./whole_reports { expect_report }

test "a block is listed with the statement above it" with scenarios {
  files = [
    (
      "db/1.sql",
      """
        USE shop
        IF @reset = 1
        BEGIN
          PRINT 'x';
          DROP TABLE old;
        END
        """,
    ),
    ("db/2.sql", "CREATE TABLE old (id int);"),
  ]
  expect_report(files, """
    By plain numbers: 1.sql, 2.sql
      works

    By strverscmp: 1.sql, 2.sql
      works

    By bytes: 1.sql, 2.sql
      works

    1 unrecognized statement, which no rehearsal includes:
      1.sql:1-6: USE shop IF @reset = 1 BEGIN PRINT 'x'; DROP TABLE old; END

    Proposed names, for the order by plain numbers:
      1.sql  ->  001.sql
      2.sql  ->  002.sql
    Careful: check the unrecognized statements by hand, since they may need another order.

    """)
}
