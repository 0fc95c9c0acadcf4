// Which files are left out because they undo a script.
import server/scenarios
import ./main
import ./whole_reports { expect_report }

test "an undo script is named and left out, but only beside the script that it undoes"
    with scenarios {
  files = [
    ("db/1_users_up.sql", "CREATE TABLE users (id int);"),
    ("db/2.do.tags.sql", "CREATE TABLE tags (id int);"),
    ("db/3_scale_down.sql", "DELETE FROM tags;"),
    ("db/V4__posts.sql", "CREATE TABLE posts (id int);"),
    ("db/1_users_down.sql", "DROP TABLE users;"),
    ("db/2.undo.tags.sql", "DROP TABLE tags;"),
    ("db/U4__posts.sql", "DROP TABLE posts;"),
  ]
  expect_report(files, """
    Not read as scripts: 1_users_down.sql, 2.undo.tags.sql, U4__posts.sql

    By plain numbers: 1_users_up.sql, 2.do.tags.sql, 3_scale_down.sql, V4__posts.sql
      works

    By strverscmp: 1_users_up.sql, 2.do.tags.sql, 3_scale_down.sql, V4__posts.sql
      works

    By bytes: 1_users_up.sql, 2.do.tags.sql, 3_scale_down.sql, V4__posts.sql
      works

    Every statement was recognized.

    Proposed names, for the order by plain numbers:
      1_users_up.sql    ->  001_users_up.sql
      2.do.tags.sql     ->  002.do.tags.sql
      3_scale_down.sql  ->  003_scale_down.sql
      V4__posts.sql     ->  004_V4__posts.sql

    """)
}
