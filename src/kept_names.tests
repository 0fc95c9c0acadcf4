// Runs the real main with --keep-applied.
import server/scenarios { read_file, run_command }
import ./helpers { expect_report, with_files }

const keeping = "--applied applied.txt --keep-applied"

test "the applied scripts keep their names, and the others are numbered on" with scenarios {
  files = [
    ("db/0001_users.sql", "CREATE TABLE users (id int);"),
    ("db/0002_orders.sql", "CREATE TABLE orders (id int);"),
    ("db/3_email.sql", "ALTER TABLE users ADD COLUMN email text;"),
    ("db/10_index.sql", "CREATE INDEX users_email ON users (email);"),
    ("applied.txt", "0001_users.sql\n0002_orders.sql\n"),
  ]
  expect_report(
    files,
    """
      Already applied, and so first in every order: 0001_users.sql, 0002_orders.sql

      By plain numbers: 3_email.sql, 10_index.sql
        works

      By strverscmp: 3_email.sql, 10_index.sql
        works

      By bytes: 10_index.sql, 3_email.sql
        fails at 10_index.sql:1: column users.email doesn't exist until 3_email.sql:1

      Every statement was recognized.

      Proposed names, for the order by plain numbers:
        0001_users.sql   ->  0001_users.sql
        0002_orders.sql  ->  0002_orders.sql
        3_email.sql      ->  0003_email.sql
        10_index.sql     ->  0004_index.sql

      """,
    options: keeping,
  )
}

test "an order from the search is numbered on from the last applied script" with scenarios {
  files = [
    ("db/0003_users.sql", "CREATE TABLE users (id int);"),
    ("db/0007_tags.sql", "CREATE TABLE tags (id int);"),
    ("db/2_index.sql", "CREATE INDEX users_email ON users (email);"),
    ("db/02b_seed.sql", "INSERT INTO tags (id) VALUES (1);"),
    ("db/email.sql", "ALTER TABLE users ADD COLUMN email text;"),
    ("applied.txt", "0003_users.sql\n0007_tags.sql\n"),
  ]
  expect_report(
    files,
    """
      Already applied, and so first in every order: 0003_users.sql, 0007_tags.sql

      By plain numbers: 02b_seed.sql, 2_index.sql, email.sql
        fails at 2_index.sql:1: column users.email doesn't exist until email.sql:1
        on a new database, this method wouldn't begin with the applied scripts in their order

      By strverscmp: 02b_seed.sql, 2_index.sql, email.sql
        fails at 2_index.sql:1: column users.email doesn't exist until email.sql:1

      By bytes: 02b_seed.sql, 2_index.sql, email.sql
        fails at 2_index.sql:1: column users.email doesn't exist until email.sql:1

      Every statement was recognized.

      None of the three works. Proposed names, for an order that a search found:
        0003_users.sql  ->  0003_users.sql
        0007_tags.sql   ->  0007_tags.sql
        02b_seed.sql    ->  0008_seed.sql
        email.sql       ->  0009_email.sql
        2_index.sql     ->  0010_index.sql
      Careful: this order suits the tables, but may not be the one that was intended.

      """,
    options: keeping,
  )
}

test "only the digits of 2b count, and they set the width" with scenarios {
  files = [
    ("db/1_users.sql", "CREATE TABLE users (id int);"),
    ("db/2b_seed.sql", "INSERT INTO users (id) VALUES (1);"),
    (
      "db/10_orders.sql",
      """
        CREATE TABLE orders (id int);
        GRANT SELECT ON orders TO reports;
        """,
    ),
    ("applied.txt", "1_users.sql\n2b_seed.sql\n"),
  ]
  expect_report(
    files,
    """
      Already applied, and so first in every order: 1_users.sql, 2b_seed.sql

      By plain numbers: 10_orders.sql
        works

      By strverscmp: 10_orders.sql
        works

      By bytes: 10_orders.sql
        works
        on a new database, this method wouldn't begin with the applied scripts in their order

      1 unrecognized statement, which no rehearsal includes:
        10_orders.sql:2: GRANT SELECT ON orders TO reports;

      Proposed names, for the order by plain numbers:
        1_users.sql    ->  1_users.sql
        2b_seed.sql    ->  2b_seed.sql
        10_orders.sql  ->  3_orders.sql
      Careful: check the unrecognized statements by hand, since they may need another order.

      """,
    options: keeping,
  )
}

test "a number may be a timestamp" with scenarios {
  files = [
    ("db/20190301120000_users.sql", "CREATE TABLE users (id int);"),
    ("db/1_orders.sql", "CREATE TABLE orders (id int);"),
    ("applied.txt", "20190301120000_users.sql\n"),
  ]
  expect_report(
    files,
    """
      Already applied, and so first in every order: 20190301120000_users.sql

      By plain numbers: 1_orders.sql
        works
        on a new database, this method wouldn't begin with the applied scripts in their order

      By strverscmp: 1_orders.sql
        works
        on a new database, this method wouldn't begin with the applied scripts in their order

      By bytes: 1_orders.sql
        works
        on a new database, this method wouldn't begin with the applied scripts in their order

      Every statement was recognized.

      Proposed names, for the order by plain numbers:
        20190301120000_users.sql  ->  20190301120000_users.sql
        1_orders.sql              ->  20190301120001_orders.sql

      """,
    options: keeping,
  )
}

test "names can't be kept if the last applied one has no number in front" with scenarios {
  files = [
    ("db/schema.sql", "CREATE TABLE users (id int);"),
    ("db/1_seed.sql", "INSERT INTO users (id) VALUES (1);"),
    ("applied.txt", "schema.sql\n"),
  ]
  expect_report(
    files,
    """
      Already applied, and so first in every order: schema.sql

      By plain numbers: 1_seed.sql
        works
        on a new database, this method wouldn't begin with the applied scripts in their order

      By strverscmp: 1_seed.sql
        works
        on a new database, this method wouldn't begin with the applied scripts in their order

      By bytes: 1_seed.sql
        works
        on a new database, this method wouldn't begin with the applied scripts in their order

      Every statement was recognized.

      Proposed names, for the order by plain numbers:
        schema.sql  ->  001_schema.sql
        1_seed.sql  ->  002_seed.sql
      Careful: update the database's record of applied scripts, or it may run them again.
      Careful: the applied scripts couldn't keep their names.

      """,
    options: keeping,
  )
}

test "with an empty record, the names are the usual ones" with scenarios {
  files = [
    ("db/1_users.sql", "CREATE TABLE users (id int);"),
    ("db/2_seed.sql", "INSERT INTO users (id) VALUES (1);"),
    ("applied.txt", ""),
  ]
  expect_report(
    files,
    """
      By plain numbers: 1_users.sql, 2_seed.sql
        works

      By strverscmp: 1_users.sql, 2_seed.sql
        works

      By bytes: 1_users.sql, 2_seed.sql
        works

      Every statement was recognized.

      Proposed names, for the order by plain numbers:
        1_users.sql  ->  001_users.sql
        2_seed.sql   ->  002_seed.sql

      """,
    options: keeping,
  )
}

test "names can't be kept without a record" with scenarios {
  with_files([("db/1_users.sql", "CREATE TABLE users (id int);")], () => {
    run = run_command("db --keep-applied")
    expect run.exit_code == 2 and run.stdout == "" and run.stderr.contains("needs --applied")
  })
}

test "the copies have the kept names and the new ones, and applied.txt lists the kept ones"
    with scenarios {
  files = [("db/07_a.sql", "-- a"), ("db/1_b.sql", "-- b"), ("applied.txt", "07_a.sql")]
  with_files(files, () => {
    expect run_command("db {keeping} --out new").exit_code == 0
    expect read_file("new/07_a.sql") == "-- a" and read_file("new/08_b.sql") == "-- b"
    expect read_file("new/applied.txt") == "07_a.sql\n"

    again = run_command("new --applied new/applied.txt --keep-applied").stdout
    expect again.ends_with("  07_a.sql  ->  07_a.sql\n  08_b.sql  ->  08_b.sql\n")
    expect not again.contains("wouldn't begin with")
  })
}

test "names that a method would sort into another order aren't kept, and the report says so"
    with scenarios {
  record = each("9_c.sql", "2_b.sql\n1_a.sql", "2_b.sql\n10_d.sql")
  files = [
    ("db/1_a.sql", "CREATE TABLE Users (id int);"),
    ("db/2_b.sql", "CREATE TABLE \"Users\" (id int);"),
    ("db/9_c.sql", "VACUUM;"),
    ("db/10_d.sql", ""),
    ("applied.txt", record),
  ]
  with_files(files, () => {
    usual = run_command("db --applied applied.txt --out usual")
    run = run_command("db {keeping} --out new")
    warning = "Careful: the applied scripts couldn't keep their names.\n"
    expect run.exit_code == 0 and run.stdout.contains("again.\n{warning}\nCareful: some databases")
    expect run.stdout.replace(warning, "") == usual.stdout
    expect read_file("new/applied.txt") is some(text) and read_file("usual/applied.txt") == text
  })
}

test "if no order is proposed, the option changes nothing" with scenarios {
  files = [("db/a.sql", ""), ("db/1.sql", "DROP TABLE t;"), ("applied.txt", each("a.sql", "1.sql"))]
  with_files(files, () => {
    run = run_command("db {keeping}")
    expect run.exit_code == 1 and run == run_command("db --applied applied.txt")
  })
}

test "names aren't kept if 10 would follow 9" with scenarios {
  files = [
    ("db/9_users.sql", "CREATE TABLE users (id int);"),
    ("db/seed.sql", "INSERT INTO users (id) VALUES (1);"),
    ("applied.txt", "9_users.sql"),
  ]
  expect_report(
    files,
    """
      Already applied, and so first in every order: 9_users.sql

      By plain numbers: seed.sql
        works

      By strverscmp: seed.sql
        works

      By bytes: seed.sql
        works

      Every statement was recognized.

      Proposed names, for the order by plain numbers:
        9_users.sql  ->  001_users.sql
        seed.sql     ->  002_seed.sql
      Careful: update the database's record of applied scripts, or it may run them again.
      Careful: the applied scripts couldn't keep their names.

      """,
    options: keeping,
  )
}
