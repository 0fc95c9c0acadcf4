// Runs the real main on projects that begin with a dump of a database, or look in its catalog.
import server/scenarios
import ./helpers { expect_report }

test "a Postgres dump may change the owner of a sequence" with scenarios {
  files = [
    (
      "db/1_base.sql",
      """
        CREATE TABLE public.users (id integer);
        ALTER TABLE public.users OWNER TO app;
        CREATE SEQUENCE public.users_id_seq;
        ALTER TABLE public.users_id_seq OWNER TO app;
        """,
    ),
    ("db/2_seed.sql", "INSERT INTO users VALUES (2);"),
  ]
  expect_report(files, """
    By plain numbers: 1_base.sql, 2_seed.sql
      works

    By strverscmp: 1_base.sql, 2_seed.sql
      works

    By bytes: 1_base.sql, 2_seed.sql
      works

    2 unrecognized statements, which no rehearsal includes:
      1_base.sql:3: CREATE SEQUENCE public.users_id_seq;
      1_base.sql:4: ALTER TABLE public.users_id_seq OWNER TO app;

    Proposed names, for the order by plain numbers:
      1_base.sql  ->  001_base.sql
      2_seed.sql  ->  002_seed.sql
    Careful: check the unrecognized statements by hand, since they may need another order.

    """)
}

test "changing the owner of one of the project's tables uses it" with scenarios {
  files = [
    (
      "db/2_users.sql",
      """
        CREATE TABLE people (id integer);
        ALTER TABLE people RENAME TO users;
        """,
    ),
    ("db/10_owner.sql", "ALTER TABLE public.users OWNER TO app;"),
  ]
  expect_report(files, """
    By plain numbers: 2_users.sql, 10_owner.sql
      works

    By strverscmp: 2_users.sql, 10_owner.sql
      works

    By bytes: 10_owner.sql, 2_users.sql
      fails at 10_owner.sql:1: table users doesn't exist until 2_users.sql:2

    Every statement was recognized.

    Proposed names, for the order by plain numbers:
      2_users.sql   ->  001_users.sql
      10_owner.sql  ->  002_owner.sql

    """)
}

test "sqlite_sequence exists from the first AUTOINCREMENT" with scenarios {
  files = [
    (
      "db/2_users.sql",
      """
        CREATE TABLE users (id integer PRIMARY KEY AUTOINCREMENT);
        CREATE TABLE tags (id integer PRIMARY KEY AUTOINCREMENT);
        """,
    ),
    ("db/10_reset.sql", "DELETE FROM sqlite_sequence;"),
  ]
  expect_report(files, """
    By plain numbers: 2_users.sql, 10_reset.sql
      works

    By strverscmp: 2_users.sql, 10_reset.sql
      works

    By bytes: 10_reset.sql, 2_users.sql
      fails at 10_reset.sql:1: table sqlite_sequence doesn't exist until 2_users.sql:1

    Every statement was recognized.

    Proposed names, for the order by plain numbers:
      2_users.sql   ->  001_users.sql
      10_reset.sql  ->  002_reset.sql

    """)
}

test "a SQLite dump creates its tables without regard to foreign keys" with scenarios {
  files = [
    (
      "db/1_base.sql",
      """
        PRAGMA foreign_keys=OFF;
        BEGIN TRANSACTION;
        CREATE TABLE orders(user_id integer REFERENCES users(id));
        CREATE TABLE users(id integer primary key autoincrement);
        INSERT INTO users VALUES(1);
        DELETE FROM sqlite_sequence;
        INSERT INTO sqlite_sequence VALUES('users',1);
        COMMIT;
        """,
    ),
    ("db/2_seed.sql", "INSERT INTO users VALUES (2);"),
  ]
  expect_report(files, """
    By plain numbers: 1_base.sql, 2_seed.sql
      works

    By strverscmp: 1_base.sql, 2_seed.sql
      works

    By bytes: 1_base.sql, 2_seed.sql
      works

    1 unrecognized statement, which no rehearsal includes:
      1_base.sql:1: PRAGMA foreign_keys=OFF;

    Proposed names, for the order by plain numbers:
      1_base.sql  ->  001_base.sql
      2_seed.sql  ->  002_seed.sql
    Careful: check the unrecognized statements by hand, since they may need another order.

    """)
}

test "a MySQL dump turns foreign key checks off inside a comment" with scenarios {
  files = [
    (
      "db/1_base.sql",
      """
        /*!40014 SET @OLD_FOREIGN_KEY_CHECKS=@@FOREIGN_KEY_CHECKS, FOREIGN_KEY_CHECKS=0 */;
        CREATE TABLE `orders` (`user_id` int, FOREIGN KEY (`user_id`) REFERENCES `users` (`id`));
        CREATE TABLE `users` (`id` int PRIMARY KEY);
        /*!40014 SET FOREIGN_KEY_CHECKS=@OLD_FOREIGN_KEY_CHECKS */;
        """,
    ),
    ("db/2_seed.sql", "INSERT INTO users VALUES (2);"),
  ]
  expect_report(files, """
    By plain numbers: 1_base.sql, 2_seed.sql
      works

    By strverscmp: 1_base.sql, 2_seed.sql
      works

    By bytes: 1_base.sql, 2_seed.sql
      works

    2 unrecognized statements, which no rehearsal includes:
      1_base.sql:1: /*!40014 SET @OLD_FOREIGN_KEY_CHECKS=@@FOREIGN_KEY_CHECKS, FOREIGN_KEY_C...
      1_base.sql:4: /*!40014 SET FOREIGN_KEY_CHECKS=@OLD_FOREIGN_KEY_CHECKS */;

    Proposed names, for the order by plain numbers:
      1_base.sql  ->  001_base.sql
      2_seed.sql  ->  002_seed.sql
    Careful: check the unrecognized statements by hand, since they may need another order.

    """)
}

test "checks come back on at another value, and at the end of the script" with scenarios {
  files = [
    (
      "db/1_base.sql",
      """
        SET FOREIGN_KEY_CHECKS = 0;
        CREATE TABLE orders (user_id int, FOREIGN KEY (user_id) REFERENCES users (id));
        """,
    ),
    (
      "db/2_notes.sql",
      "CREATE TABLE notes (user_id int, FOREIGN KEY (user_id) REFERENCES users (id));",
    ),
    (
      "db/10_tags.sql",
      """
        set foreign_key_checks=off;
        set foreign_key_checks=1;
        CREATE TABLE tags (user_id int, FOREIGN KEY (user_id) REFERENCES users (id));
        """,
    ),
    ("db/11_users.sql", "CREATE TABLE users (id int PRIMARY KEY);"),
  ]
  expect_report(files, """
    By plain numbers: 1_base.sql, 2_notes.sql, 10_tags.sql, 11_users.sql
      fails at 2_notes.sql:1: table users doesn't exist until 11_users.sql:1

    By strverscmp: 1_base.sql, 2_notes.sql, 10_tags.sql, 11_users.sql
      fails at 2_notes.sql:1: table users doesn't exist until 11_users.sql:1

    By bytes: 10_tags.sql, 11_users.sql, 1_base.sql, 2_notes.sql
      fails at 10_tags.sql:3: table users doesn't exist until 11_users.sql:1

    3 unrecognized statements, which no rehearsal includes:
      1_base.sql:1: SET FOREIGN_KEY_CHECKS = 0;
      10_tags.sql:1: set foreign_key_checks=off;
      10_tags.sql:2: set foreign_key_checks=1;

    None of the three works. Proposed names, for an order that a search found:
      1_base.sql    ->  001_base.sql
      11_users.sql  ->  002_users.sql
      2_notes.sql   ->  003_notes.sql
      10_tags.sql   ->  004_tags.sql
    Careful: this order suits the tables, but may not be the one that was intended.
    Careful: check the unrecognized statements by hand, since they may need another order.

    """)
}

test "a script may look in the catalog" with scenarios {
  files = [
    ("db/2_users.sql", "CREATE TABLE users (name text);"),
    (
      "db/10_audit.sql",
      """
        SELECT count(*) FROM INFORMATION_SCHEMA.COLUMNS;
        SELECT 1 FROM dual;
        SELECT name FROM sqlite_master;
        SELECT 1 FROM pg_roles r JOIN users u ON u.name = r.rolname;
        """,
    ),
  ]
  expect_report(files, """
    By plain numbers: 2_users.sql, 10_audit.sql
      works

    By strverscmp: 2_users.sql, 10_audit.sql
      works

    By bytes: 10_audit.sql, 2_users.sql
      fails at 10_audit.sql:4: table users doesn't exist until 2_users.sql:1

    Every statement was recognized.

    Proposed names, for the order by plain numbers:
      2_users.sql   ->  001_users.sql
      10_audit.sql  ->  002_audit.sql

    """)
}

test "the project's own table is ordinary, even with a built-in name" with scenarios {
  files = [
    ("db/2_jobs.sql", "CREATE TABLE pg_jobs (id int);"),
    ("db/10_seed.sql", "INSERT INTO pg_jobs VALUES (1);"),
  ]
  expect_report(files, """
    By plain numbers: 2_jobs.sql, 10_seed.sql
      works

    By strverscmp: 2_jobs.sql, 10_seed.sql
      works

    By bytes: 10_seed.sql, 2_jobs.sql
      fails at 10_seed.sql:1: table pg_jobs doesn't exist until 2_jobs.sql:1

    Every statement was recognized.

    Proposed names, for the order by plain numbers:
      2_jobs.sql   ->  001_jobs.sql
      10_seed.sql  ->  002_seed.sql

    """)
}

test "a SQLite dump may have been taken after ANALYZE" with scenarios {
  files = [
    (
      "db/2_base.sql",
      """
        PRAGMA foreign_keys=false;
        CREATE TABLE orders (user_id int REFERENCES users (id));
        CREATE TABLE users (id int PRIMARY KEY);
        ANALYZE sqlite_schema;
        INSERT INTO sqlite_stat1 VALUES ('users', NULL, '1');
        """,
    ),
    ("db/10_seed.sql", "INSERT INTO main.users VALUES (1);"),
  ]
  expect_report(files, """
    By plain numbers: 2_base.sql, 10_seed.sql
      works

    By strverscmp: 2_base.sql, 10_seed.sql
      works

    By bytes: 10_seed.sql, 2_base.sql
      fails at 10_seed.sql:1: table users doesn't exist until 2_base.sql:3

    2 unrecognized statements, which no rehearsal includes:
      2_base.sql:1: PRAGMA foreign_keys=false;
      2_base.sql:4: ANALYZE sqlite_schema;

    Proposed names, for the order by plain numbers:
      2_base.sql   ->  001_base.sql
      10_seed.sql  ->  002_seed.sql
    Careful: check the unrecognized statements by hand, since they may need another order.

    """)
}

test "a setting inside a function's arguments leaves foreign key checks as they were"
    with scenarios {
  files = [
    (
      "db/1.sql",
      """
        SET @a = f(1, 2), FOREIGN_KEY_CHECKS = 0;
        CREATE TABLE a (x int REFERENCES c (id));
        SET @b = f(1, FOREIGN_KEY_CHECKS = 1, 2);
        CREATE TABLE b (x int REFERENCES c (id));
        """,
    ),
    ("db/2.sql", "CREATE TABLE c (id int);"),
  ]
  expect_report(files, """
    By plain numbers: 1.sql, 2.sql
      works

    By strverscmp: 1.sql, 2.sql
      works

    By bytes: 1.sql, 2.sql
      works

    2 unrecognized statements, which no rehearsal includes:
      1.sql:1: SET @a = f(1, 2), FOREIGN_KEY_CHECKS = 0;
      1.sql:3: SET @b = f(1, FOREIGN_KEY_CHECKS = 1, 2);

    Proposed names, for the order by plain numbers:
      1.sql  ->  001.sql
      2.sql  ->  002.sql
    Careful: check the unrecognized statements by hand, since they may need another order.

    """)
}
