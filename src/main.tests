// These tests run the real main on a simulated machine.
import server/scenarios { CommandResult, check_all_or_nothing, read_file, run_command, write_file }
import ./helpers { with_files }

// Runs a test's commands on a machine where each method sorts the scripts in db/ differently, and
// only plain numbers work.
fn with_shop(scene: fn()) {
  files = [
    ("db/1.sql", "CREATE TABLE users (id int);"),
    ("db/02.sql", "CREATE TABLE orders (buyer int REFERENCES users);"),
    ("db/2b.sql", "INSERT INTO users VALUES (1);"),
    ("db/10.sql", "ALTER TABLE users RENAME TO customers;"),
  ]
  with_files(files, scene)
}

test "each order is shown with its first failure, and the one that works gets new names"
    with scenarios {
  with_shop(() => {
    expect run_command("db") == CommandResult {
      stdout: """
        By plain numbers: 1.sql, 02.sql, 2b.sql, 10.sql
          works

        By strverscmp: 02.sql, 1.sql, 2b.sql, 10.sql
          fails at 02.sql:1: table users doesn't exist until 1.sql:1

        By bytes: 02.sql, 1.sql, 10.sql, 2b.sql
          fails at 02.sql:1: table users doesn't exist until 1.sql:1

        Every statement was recognized.

        Proposed names, for the order by plain numbers:
          1.sql   ->  001.sql
          02.sql  ->  002.sql
          2b.sql  ->  003.sql
          10.sql  ->  004.sql

        """,
    }
  })
}

test "a failure says what became of the table" with scenarios {
  (statements, failure) = each(
    ("SELECT * FROM users", "11.sql:1: table users was renamed to customers at 10.sql:1"),
    ("DROP TABLE orders;\nDROP TABLE orders", "11.sql:2: table orders was dropped at 11.sql:1"),
    ("CREATE TABLE orders (x int)", "11.sql:1: table orders already exists, from 02.sql:1"),
    ("DROP TABLE IF EXISTS x; TRUNCATE x", "table x isn't created by any recognized statement"),
  )
  with_shop(() => {
    write_file("db/11.sql", statements)
    run = run_command("db")
    expect run.stdout.lines()[1].ends_with(failure)
  })
}

test "unrecognized statements are listed whether or not an order works" with scenarios {
  (table_name, exit_code) = each(("orders", u8(0)), ("nowhere", u8(1)))
  with_shop(() => {
    write_file("db/11.sql", "TRUNCATE {table_name};\nGRANT ALL\n  ON x TO y;\nVACUUM \u{1b}[2J;")
    run = run_command("db")
    expect run.exit_code == exit_code
    expect run.stdout.contains("may create a table that seems to be missing") == (exit_code == 1)
    expect run.stdout.contains("""
      2 unrecognized statements, which no rehearsal includes:
        11.sql:2-3: GRANT ALL ON x TO y;
        11.sql:4: VACUUM \u{fffd}[2J;

      """)
  })
}

test "what isn't a script is named" with scenarios {
  with_shop(() => {
    for name in ["README", "1.down.sql", "old.sql/3.sql"] {
      write_file("db/{name}", "DROP TABLE x")
    }

    run = run_command("db")
    expect run.exit_code == 0
    expect run.stdout.starts_with("Not read as scripts: 1.down.sql, README, old.sql\n")
  })
}

test "the proposed names line up, and no character is left out of one" with scenarios {
  with_shop(() => {
    write_file("db/11_한.sql", "")
    write_file("db/12_a\u{200e}b.sql", "")
    expect run_command("db").stdout.contains("""
      10.sql      ->  004.sql
        11_한.sql   ->  005_한.sql
        12_a\u{fffd}b.sql  ->  006_a\u{fffd}b.sql

      """)
  })
}

test "every script may have been applied already" with scenarios {
  with_shop(() => {
    write_file("done", "1.sql\n2b.sql\n02.sql\n10.sql\n")
    run = run_command("db --applied done")
    expect run.exit_code == 0 and run.stdout.count(": (nothing left to run)\n  works\n") == 3
    expect run.stdout.contains("  2b.sql  ->  002.sql\n  02.sql  ->  003.sql\n")
  })
}

fn refused(message: Str) -> CommandResult {
  CommandResult { exit_code: 2, stderr: "migration-detective: {message}\n" }
}

test "a folder that's missing, or has no scripts, is refused" with scenarios {
  with_shop(() => {
    expect run_command("x") == refused("\"x\": no such file or folder")
    write_file("docs/README", "")
    expect run_command("docs") == refused("there are no scripts in docs")
  })
}

test "applied scripts come first in every order, as they were recorded" with scenarios {
  with_shop(() => {
    write_file("done", "1.sql\n")
    expect run_command("db --applied done").stdout.starts_with("""
      Already applied, and so first in every order: 1.sql

      By plain numbers: 02.sql, 2b.sql, 10.sql
        works

      By strverscmp: 02.sql, 2b.sql, 10.sql
        works
        on a new database, this method wouldn't begin with the applied scripts in their order

      By bytes: 02.sql, 10.sql, 2b.sql
        fails at 2b.sql:1: table users was renamed to customers at 10.sql:1
      """)
  })
}

test "a recorded order that can't work isn't rearranged" with scenarios {
  with_shop(() => {
    write_file("done", "02.sql\n1.sql\n")
    run = run_command("db --applied done")
    expect run.exit_code == 1 and run.stdout.count("fails at 02.sql:1") == 3
  })
}

test "a record that names an unknown script is refused" with scenarios {
  with_shop(() => {
    write_file("done", "3.sql\n")
    expect run_command("db --applied done")
      == refused("\"3.sql\" is recorded as applied, but there's no such script")
  })
}

test "a later method's order is proposed if plain numbers fail" with scenarios {
  with_shop(() => {
    write_file("db/1.sql", "SELECT * FROM users")
    write_file("db/02.sql", "CREATE TABLE users (id int)")
    expect run_command("db").stdout.contains("order by strverscmp:\n  02.sql  ->  001.sql\n")
  })
}

test "a proposal comes with what could make it wrong" with scenarios {
  with_shop(() => {
    write_file("done", "1.sql\n")
    write_file("db/10.sql", "VACUUM")
    expect run_command("db --applied done").stdout.ends_with("""
      Careful: the order by bytes is different, and works too.
      Careful: check the unrecognized statements by hand, since they may need another order.
      Careful: update the database's record of applied scripts, or it may run them again.

      """)
  })
}

test "if no method works, another order is found" with scenarios {
  with_shop(() => {
    write_file("db/0.sql", "INSERT INTO orders VALUES (1)")
    run = run_command("db")
    expect run.exit_code == 0 and run.stdout.count("fails at 0.sql:1") == 2
    expect run.stdout.contains(
      "By strverscmp: 02.sql, 0.sql, 1.sql, 2b.sql, 10.sql\n  fails at 02.sql:1"
    )
    expect run.stdout.ends_with("""
      None of the three works. Proposed names, for an order that a search found:
        1.sql   ->  001.sql
        02.sql  ->  002.sql
        0.sql   ->  003.sql
        2b.sql  ->  004.sql
        10.sql  ->  005.sql
      Careful: this order suits the tables, but may not be the one that was intended.

      """)
  })
}

test "the search doesn't move an applied script, and says when it gives up" with scenarios {
  with_shop(() => {
    write_file("db/11.sql", "SELECT * FROM users")
    expect run_command("db").exit_code == 0

    write_file("done", "1.sql\n02.sql\n2b.sql\n10.sql\n")
    pinned = run_command("db --applied done")
    expect pinned.exit_code == 1 and pinned.stdout.ends_with("so no names are proposed.\n")

    limited = run_command("db --search-limit 0")
    expect limited.exit_code == 1 and limited.stdout.ends_with("Raise --search-limit.\n")
  })
}

test "the renumbered copies work under every method, and need no more renaming" with scenarios {
  with_shop(() => {
    write_file("done", "1.sql\n2b.sql\n")
    expect run_command("db --applied done --out new").exit_code == 0
    for (before, after) in [("1", "001"), ("2b", "002"), ("02", "003"), ("10", "004")] {
      expect read_file("db/{before}.sql") is some(text) and read_file("new/{after}.sql") == text
    }

    expect read_file("new/applied.txt") == "001.sql\n002.sql\n"

    again = run_command("new --applied new/applied.txt").stdout
    expect again.count(": 003.sql, 004.sql\n  works\n\n") == 3 and not again.contains("Careful")
  })
}

test "copies replace nothing, and need a working order" with scenarios {
  with_shop(() => {
    expect run_command("db --out db").exit_code == 2
    expect read_file("db/1.sql") is not none and read_file("db/001.sql") is none

    write_file("db/11.sql", "DROP TABLE nowhere")
    expect run_command("db --out new").exit_code == 1
    expect run_command("new") == refused("\"new\": no such file or folder")
  })
}

test "whatever fails, there are all the copies or none" with scenarios {
  with_shop(() => check_all_or_nothing("db --out new", reads: ["db", "new"]))
}

test "Down sections are named just before the orders, applied or not, and copied whole"
    with scenarios {
  with_shop(() => {
    whole = "SELECT 1;\n-- +goose Down\nDROP TABLE nowhere;\n"
    for name in ["3.sql", "11.sql", "README"] { write_file("db/{name}", whole) }
    write_file("done", "11.sql\n")
    expect run_command("db --applied done --out new").stdout.starts_with("""
      Not read as scripts: README

      Already applied, and so first in every order: 11.sql

      Down sections left out: 3.sql:2, 11.sql:2

      By plain numbers: 1.sql, 02.sql, 2b.sql, 3.sql, 10.sql
        works
      """)
    expect read_file("new/001.sql") == whole and read_file("new/005.sql") == whole
  })
}
