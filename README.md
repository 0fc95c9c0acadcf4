# Migration Order Detective

You've inherited database scripts numbered 1, 02, 2b and 10, and nobody knows their order. This
command sorts them by plain numbers, with glibc's `strverscmp` and by bytes, rehearses each order
without a database, and proposes names that all three methods sort alike. If none of the three
works, it searches for an order that does.

Build it on Linux, with glibc and a C compiler, and keep out/migration-detective.foreign beside it:

    stet release -o out/migration-detective

Then try the example:

    $ out/migration-detective example
    By plain numbers: 1_users.sql, 02_orders.sql, 2b_seed.sql, 10_customers.sql
      works

    By strverscmp: 02_orders.sql, 1_users.sql, 2b_seed.sql, 10_customers.sql
      fails at 02_orders.sql:1: table users doesn't exist until 1_users.sql:1

    By bytes: 02_orders.sql, 10_customers.sql, 1_users.sql, 2b_seed.sql
      fails at 02_orders.sql:1: table users doesn't exist until 1_users.sql:1

    1 unrecognized statement, which no rehearsal includes:
      02_orders.sql:2: GRANT SELECT ON orders TO reports;

    Proposed names, for the order by plain numbers:
      1_users.sql       ->  001_users.sql
      02_orders.sql     ->  002_orders.sql
      2b_seed.sql       ->  003_seed.sql
      10_customers.sql  ->  004_customers.sql
    Careful: check the unrecognized statements by hand, since they may need another order.

| Option | What it does |
|-|-|
| `--applied FILE` | FILE names the scripts that have already run, one on each line, in order. They come first in every order. |
| `--out NEW_FOLDER` | Creates the folder, with a copy of each script under its new name. If any were applied, its applied.txt lists their new names. |
| `--search-limit N` | Gives up the search after N dead ends (100,000 by default). |

It exits with 0 if it proposes names, with 1 if it found no working order, and with 2 for a wrong
option or a file that it can't read or write.

## The statements that it reads
| | |
|-|-|
| Create | `CREATE TABLE [IF NOT EXISTS]`, with columns or `AS SELECT` |
| Rename | `ALTER TABLE … RENAME TO`, `RENAME TABLE` |
| Use | `SELECT`, `INSERT`, `UPDATE`, `DELETE`, `TRUNCATE`, `CREATE INDEX`, other `ALTER TABLE`s, and their joins, subqueries and `REFERENCES` |
| Drop | `DROP TABLE [IF EXISTS]` |
| No effect | `BEGIN`, `START TRANSACTION`, `COMMIT` |

The rest, including views, temporary tables, triggers and `WITH`, is listed as unrecognized. Only the
existence of tables is rehearsed: not columns, rows, or what a called function does.

## Dumps and built-in tables
Your *own tables* are those that a recognized statement, in any script, applied or not, creates or
renames a table to.

- `ALTER TABLE name OWNER TO role`, with no other change in it, uses the table only if it's one of your
  own. Otherwise it's listed as unrecognized, since a Postgres dump says it of sequences and views too.
- A `CREATE TABLE` with the keyword `AUTOINCREMENT` also creates `sqlite_sequence`, if that's missing.
  MySQL's `AUTO_INCREMENT` doesn't.
- While foreign key checks are off, `REFERENCES` isn't a use. They go off at a `PRAGMA` that sets
  `foreign_keys`, or a `SET` that sets `FOREIGN_KEY_CHECKS`, to 0 or `OFF`, even inside `/*!40014 … */`.
  They come back on at any other value, and at the end of that script. These statements are still
  listed as unrecognized.
- A use of a built-in table never fails, though dropping or renaming one does. These are `dual`,
  `sqlite_master`, `sqlite_schema`, any name with no schema that begins with `pg_`, and any table in the
  schemas `information_schema`, `pg_catalog` and `sys`, in any case of letters. If one of your own tables
  has such a name, it's an ordinary table in every script.

A name alone can't settle whether a table is built in, so that list is the limit. Any other table that
your database supplies, such as `mysql.user` or `sqlite_stat1`, is taken to be missing, and a misspelled
`pg_` name is taken to be there.

## What's proved, and what isn't
**Proved,** about the creates, renames, uses and drops that were read from the scripts. Those leave
out uses of built-in tables, unchecked foreign keys and unrecognized statements:
- In a proposed order, every table that's used was made earlier, and hasn't been dropped or renamed
  since. For an order from the search, that's because it's rehearsed on every run.
- A rehearsal fails exactly when some step can't run, and finds the first such step. If one of the
  three orders works, names are proposed.
- Every order has each script once, and begins with the applied ones in their recorded order.
- No file is written without `--out`.

**Checked on every run:** each proposed name sorts before the next under all three methods, using the
real `strverscmp`. The runtime allows no writing outside the `--out` folder.

**Only tested:** reading the folder, the record and the SQL, and so finding every use and every
unrecognized statement (random projects are compared with SQLite); which tables are your own or built
in, what `OWNER TO` uses, and when foreign key checks are off (compared with a model of a database); the
three sorts; that the search finds an order if there is one (compared with trying them all); the
report's text; and that the copies are exact, and appear all together or not at all.
