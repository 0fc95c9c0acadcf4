# Migration Order Detective

You've inherited database scripts numbered 1, 02, 2b and 10, and nobody knows their order. Each tool sorts
such names in its own way. This command finds an order that can work, and proposes new names that sort into
that order by plain numbers, with glibc's `strverscmp` and by bytes. It needs no database, and it never
changes your files.

This page says [how to run it](#running-it), [what's proved](#whats-proved-and-what-isnt) and what its
[limits](#limits) are. Then it gives [the rules in detail](#the-rules-in-detail), and a
[guide to the code](#working-on-the-code).

## Running it
You need Linux with glibc, a C compiler and Stet. Build the command from the top of this project. If you
move it afterward, keep out/migration-detective.foreign beside it.

    stet release -o out/migration-detective

Then give it a folder of scripts, such as the example that comes with it:

    $ out/migration-detective example
    By plain numbers: 1_users.sql, 02_orders.sql, 2b_seed.sql, 10_customers.sql
      works

    By strverscmp: 02_orders.sql, 1_users.sql, 2b_seed.sql, 10_customers.sql
      fails at 02_orders.sql:1: table users doesn't exist until 1_users.sql:1

    By bytes: 02_orders.sql, 10_customers.sql, 1_users.sql, 2b_seed.sql
      fails at 02_orders.sql:1: table users doesn't exist until 1_users.sql:1

    1 unrecognized statement, which no rehearsal includes:
      02_orders.sql:2: GRANT SELECT ON orders TO reports;

    Proposed names, for the order by plain numbers:
      1_users.sql       ->  001_users.sql
      02_orders.sql     ->  002_orders.sql
      2b_seed.sql       ->  003_seed.sql
      10_customers.sql  ->  004_customers.sql
    Careful: check the unrecognized statements by hand, since they may need another order.

The command sorts the names in three ways, and *rehearses* each order. That means that it starts from an
empty database, follows which tables and columns exist, and stops at the first statement that couldn't
run. It proposes names for the first of the three that works, in the order shown. If none does, it searches
for another.

It understands a small set of statements. Any other, like the `GRANT` above, is *listed* as unrecognized
and isn't rehearsed. An order can be accepted in spite of those, so check them by hand.

To get copies of the scripts under their new names, name a new folder. One that exists is refused.

    $ out/migration-detective example --out out/renumbered > /dev/null
    $ ls out/renumbered
    001_users.sql  002_orders.sql  003_seed.sql  004_customers.sql

These are all its options:

| Option | What it does |
|-|-|
| `--applied FILE` | FILE names the scripts that have already run, one on each line, in order. They come first in every order. |
| `--keep-applied` | Gives new names only to the scripts that haven't run. It needs `--applied`. |
| `--out NEW_FOLDER` | Creates the folder, with a copy of each script under its proposed name. If any were applied, its applied.txt lists their proposed names. |
| `--search-limit N` | Gives up the search after N dead ends (100,000 by default). |
| `--tables-only` | Rehearses only whether tables exist, and not their columns. |

It exits with 0 if it proposes names, with 1 if it found no working order, and with 2 for a wrong
option or a file that it can't read or write.

## What's proved, and what isn't
In short, it's proved that each order's rehearsal is right, that "No order works" is said only if none does,
that applied scripts keep their order, and that the new names sort alike by plain numbers and by bytes. How
`strverscmp` sorts those names is checked on every run, as is any order that the search finds. Reading the
SQL is only tested.

So the proofs are about the rehearsal, and not about your database. Each statement is first read into
*steps*, such as "create table users" or "use column users.email", and the proofs would hold even if that
reading missed a step, made one up, or listed a whole script as one statement. A database may still stop at
a proposed order, or run one that's refused, even when the report says that every statement was recognized.
The [limits](#limits) have examples. The proofs also don't rule out a crash, or a run that's too slow or
runs out of memory.

These words are used below:
- An order *works* if all its steps can run.
- Your *own tables* are those that a recognized statement, in any script, applied or not, creates or
  renames a table to.
- A table's *own columns* are those that a recognized statement, in any script, gives to that table name,
  or to a name that's renamed to it, directly or through others.
- A *Down section* is the part of a script that a migration tool runs only to undo it.

### Proved
- *Orders.* Every order has each script once, and begins with the applied ones in their recorded order.
  By plain numbers and by bytes, the scripts after those are in that method's order.
- *Failures.* An order is shown as failing exactly when some step can't run. The script and line shown
  are those of the first such step. When a table already exists, the step that's found for it is the one
  since which it has been there. That the report then names that step is only tested.
- *The proposal.* A proposed order works. Each table or view that a step uses was made earlier, and hasn't
  been dropped or renamed since. Each own column that a step uses is there too, unless its table's columns
  are unknown. If any of the three orders works, the first of those is proposed, under its method's name.
- *"No order works"* is only said if every order that begins with the applied scripts has a step that can't
  run, however many scripts there are. The search may give up instead, and then it says so.
- *New names.* Unless the applied scripts keep theirs, the names begin with rising numbers, all of one
  width, and every method puts each name before all the later ones. For `strverscmp`, that assumes one fact
  about glibc: of two names that begin with numbers of one width, the lower comes first.
- *Kept names.* With `--keep-applied`, every applied script keeps its name, or else the proposal ends by
  saying that they couldn't. Keeping the names changes neither the verdict nor the proposed order. The
  numbers after a kept name go on by ones, with at least as many digits. That every script which hasn't
  run is given such a number is only tested.
- *Output.* Each file in the folder is read as a script, or else the report names it. The report has each
  order, a line for each unrecognized statement, and each script's old and new name in the proposed order.
  `--out` is given each script's bytes under that same new name, and the applied scripts' new names. No
  file is written without `--out`.
- *Down sections.* Each one runs from a Down line to the next Up line, or to the script's end. None of
  it is read as SQL, and all the rest of the script is. The report has an entry for each.
- *Statements.* Only whitespace, comments and stray semicolons are skipped between statements. Each
  statement is listed as unrecognized, or else every step that was read from it is rehearsed, in order.
  Two kinds of step are left out: a use of a built-in name that isn't one of your own tables, and a step
  for any column but an own column of one of your own tables.
- *Owners and sequences.* `OWNER TO` is a use if the table is your own, and is listed if not. A rename
  between `_id_seq` names is listed just when the rule for
  [sequences](#views-temporary-tables-and-sequences) says, and never for your own table.
- *Listed statements.* In a rehearsal, none creates or drops one of your own tables, or makes a name your
  own. Any other create or drop that was read from one is rehearsed, and can't fail.

### Checked on every run
An order from the search is rehearsed before it's proposed, which is why the rule about proposals holds for
it. The real `strverscmp` is asked about each new name and the next, and each of its answers is checked
against the fact about glibc. Names are kept only if all three methods put each proposed name before the
next. For plain numbers and bytes, it's proved that each is then before all the later ones, and for
`strverscmp` that's only tested. The runtime allows no writing outside the `--out` folder.

### Only tested
These jobs have tests, but no proof:
- Reading the SQL: a script's encoding, where a statement ends, its lines and its excerpt, whether it's
  understood, and which tables it names. Random projects, and statements built from a grammar, are
  compared with a real SQLite. Nothing is compared with a real Postgres, MySQL or SQL Server. Their
  statements, bodies and dumps are built from pieces whose meaning is known. So are missing semicolons,
  names in single quotes and placeholders, and so it's only tested that no block's body is rehearsed.
- Which columns a statement defines, changes and uses, and whether a table's are unknown. An `INSERT` with
  the same table and columns as the statement before it isn't checked for columns again, and that this
  changes no answer is only tested too. Projects are compared with a model of the rules, and with a real
  SQLite.
- That `--tables-only` leaves out the columns and nothing else. It's only proved that the SQL reader is
  told not to read them.
- Which lines are Down and Up lines, and the line number that the report gives for a section.
- Which names are built in or end in `_id_seq`, which statements only change an owner, what a listed
  `CREATE` or `DROP` names, and when foreign key checks are off, so that `REFERENCES` is left out. These
  are compared with a model of a database.
- Which files count as scripts and which undo one, and reading the names in the record.
- The order by `strverscmp`, which is compared with Python's sort by the same function, and the part of
  a new name that follows its number.
- That the applied scripts' names are kept whenever they can be, which is compared with Python's sorts,
  and that the report is otherwise the usual one.
- That the search finds an order before it gives up, and finds the one closest to plain numbers. It's
  compared with trying every order of up to six scripts. Within the usual limit, it has to solve shuffled
  histories of up to 130 that never reuse a table's name, and of 100 that add, use, rename and drop
  columns and rename tables, and reuse no name.
- The rest of the report, such as the reason for a failure and the warnings, and the exit codes.
- That the copies reach the disk as they were given, appear all together or not at all, and are as
  private as the scripts.

## Limits
Only the existence of tables and columns is rehearsed, and not types, rows, or what a called function does.
There's no option to name your database, so where databases disagree, the command has to guess.

### Limits on files and their names
- Dates and dotted versions aren't understood. By plain numbers, 1.10 comes before 1.2.
- An [undo script](#undo-scripts) is guessed from the names alone, and case has to match. So these are still
  numbered in: an undo script with no partner, 1_Down.sql beside 1_Up.sql, 1_rollback.sql, and one that
  differs in two places, as U1__drop_users.sql does from V1__add_users.sql. And 3_scale_down.sql is left out
  if there's a 3_scale_up.sql, even if it undoes nothing. Rename one of them to have both read.
- The `--out` folder has no undo scripts.
- MyBatis's `-- //@UNDO` section isn't known as a Down section, so it's rehearsed.
- A script in UTF-16 is only listed.

### Limits on tables
- `ALTER TABLE IF EXISTS` and `ALTER TABLE u RENAME v` are only listed.
- A listed `ROLLBACK`, or a listed rest of a script, gives only the usual warning and exit code, even if it
  undoes or drops a table that's used later.
- What a listed `CREATE` or `DROP` does is a guess from its first words. What it reads isn't checked, so a
  view may come before its tables. Its names last from script to script, even a temporary table's, and a
  temporary table that has the name of one of your own is passed over.
- That a name which ends in `_id_seq` is a sequence's is a guess too. A listed rename moves nothing, so
  a rehearsed use of the new name fails.
- The schemas `public`, `dbo` and `main` are all taken for the default one, whatever your database is.
- `"Users"` and `Users` are two tables, since databases disagree. If rehearsed names differ only in ASCII
  case, the report ends with a line for each such group, whatever the verdict:

      Careful: some databases take these for one table: Users, users

- For that reason, SQLite's dump of a table called `"User"` is refused, since it inserts into `User`.
- A name alone can't settle whether a table is built in, so only [a fixed list](#dumps-and-built-in-tables)
  is known. Any other table that your database supplies, such as `mysql.user`, is taken to be missing. A
  misspelled `pg_` name is taken to be there, and so is a view with a built-in name, even before it's created.
- A forward `REFERENCES` needs foreign key checks to be off, even for SQLite.
- `CREATE TABLE IF NOT EXISTS … AUTOINCREMENT` always creates `sqlite_sequence`, though SQLite skips it
  all if the table is there.

### Limits on columns
- Columns aren't checked in a `SELECT`, in an `UPDATE` or a `DELETE` with another table or a subquery, or in
  the rest of an `INSERT` after its list. Nor are they in a `CHECK` or a `DEFAULT`.
- The `c` of `tags <@ c`, `tags[c]` or `SET c.field` is missed. `ON CONFLICT (c)`, `USING c` and a generated
  column aren't uses either.
- Only a table's own columns are checked. So `rowid` passes, as does a misspelled column, or one that only a
  listed statement adds.
- A table that's made from a `SELECT`, or by a listed statement, has unknown columns, even after a rename.
  Nothing fails over them.
- A listed statement changes no columns. Nor do forms of `ALTER TABLE` that aren't in
  [the rules](#columns), such as `DROP (a, b)`, or the `b` of `DROP a, b`.
- After the first column of `ADD a int, …`, one whose name could begin a table option, such as `comment`,
  `engine` or `password`, is read only if its name is quoted or its type is a common one. The `FORCE` of
  MySQL's `DROP COLUMN a, FORCE` is taken for a column, which matters only if the table has one so named.
- `ADD INDEX i (max)` adds a column called `index`.
- `RENAME COLUMN name TO Name` fails.
- A string in double quotes is taken for a column.
- A placeholder that isn't in a table's or a column's name is read as SQL. So `UPDATE t SET a = ${email}`
  uses a column `email`, a column just after it may go unchecked, and a `GO` just after it ends nothing.
  `ADD INDEX i_${env} (a)` adds a column called `index`.

### Limits on missing semicolons
Where a second statement begins, with [no semicolon](#missing-semicolons) before it, is a guess by its first
words.
- Unless an `IF` or a `WHILE` comes before it, `BEGIN;` starts no block, and nor does a `BEGIN (` with no
  semicolon above it. What follows those is rehearsed.
- A column or an alias that's called `begin` is told by the words around it. In an unusual place, as in
  `SELECT a * begin total`, it's taken for a block, and the listing goes on to the next `GO` or the
  script's end.
- A separate `SELECT * FROM other` after a `CREATE TABLE`'s column list is taken for part of it, and leaves
  the new table's columns unknown. MySQL's `CREATE TABLE t (a int) SELECT 1` is only listed.
- After any other statement, a separate `SELECT` that's in parentheses is taken for a subquery.

### Limits on time and memory
- The search may give up, and says so. It often does for 60 or more scripts that are wholly shuffled, and
  that drop and create the same names again.
- The search follows each column under every name that renames link its table to. One table that's
  renamed 1,000 times, with a new column each time, takes 2 s and 700 MB.
- Rebuilding many tables through one scratch name can make the search slow and large. `--tables-only`
  answers at once there.
- A script with `GO` after each of 100,000 wide `INSERT`s takes 1.2 GB.

## The rules in detail
NOTES.md has the smaller rules that aren't given here.

### Keeping the applied scripts' names
With `--keep-applied`, each applied script keeps its name, so the database's record needs no change. The
others are numbered on, by ones, from the digits that begin the last applied name, and zeros pad each
number to that many digits:

      0003_users.sql  ->  0003_users.sql
      0007_tags.sql   ->  0007_tags.sql
      02b_seed.sql    ->  0008_seed.sql
      email.sql       ->  0009_email.sql

The names can't be kept if the last applied one doesn't begin with a digit, or if any of the three
methods wouldn't sort the result into the proposed order. That happens when 2_a.sql and 10_b.sql have been
applied, or when 10 would follow 9. You then get the usual proposal, and its last line is:

    Careful: the applied scripts couldn't keep their names.

With an empty record, the names are the usual ones. The option never changes which order is proposed.

### The statements that it reads
| | |
|-|-|
| Create | `CREATE TABLE [IF NOT EXISTS]`, with columns or `AS SELECT` |
| Rename | `ALTER TABLE … RENAME TO`, `RENAME TABLE` |
| Use | `SELECT`, `INSERT`, `UPDATE`, `DELETE`, `TRUNCATE`, `CREATE INDEX`, other `ALTER TABLE`s, and their joins, subqueries and `REFERENCES` |
| Drop | `DROP TABLE [IF EXISTS]` |
| No effect | `BEGIN`, `START TRANSACTION`, `COMMIT` |

As in SQLite, a table's or a column's name may be in single quotes, and is then read as if it were in
backticks. That holds where only a name can come in a `CREATE TABLE`, an `ALTER TABLE` or a `DROP TABLE`,
even a temporary table's, and for an `INSERT`'s table and column list. Anywhere else it's a string.

A statement is listed if an unquoted placeholder, as in `${schema}.users`, is in a table's name, or in that
of a column that a `CREATE TABLE` defines or an `ALTER TABLE` changes. Such a name is never created, dropped
or used. A placeholder in quotes is part of an ordinary name or string.

The rest, including views, temporary tables, triggers and `WITH`, is listed as unrecognized.

### Columns
These change a table's columns:
- `CREATE TABLE` gives those that it defines. With `IF NOT EXISTS`, a table that's there keeps its own.
- `ALTER TABLE` has `ADD [COLUMN] [IF NOT EXISTS] c`, `DROP [COLUMN] [IF EXISTS] c`,
  `RENAME [COLUMN] c TO d` and `CHANGE [COLUMN] c d`, which go from left to right. Adding or renaming onto
  a column that's there fails, as does dropping or renaming a missing one, unless the `IF` excuses it.
- `ADD [COLUMN] (a int, b int)` and `ADD a int, b int` add each column in the list, and `DROP COLUMN a, b`
  drops each, also from left to right. Keys and constraints in a list aren't columns.
- A renamed table keeps its columns, and a dropped one loses them.

These use a column:
- An `INSERT`'s column list, or the columns that MySQL's `INSERT … SET` sets.
- A mention in a `CREATE INDEX`, or in an `UPDATE` or a `DELETE` that names one table and has no subquery.
  Keywords, functions, types and aliases aren't columns, and [some mentions are missed](#limits-on-columns).
- `ALTER [COLUMN] c`, `MODIFY [COLUMN] c` and `CHANGE [COLUMN] c c` in an `ALTER TABLE`.
- The list of a key, `UNIQUE` or index that `ALTER TABLE` adds, the `AFTER c` of an `ADD`, a `MODIFY` or
  a `CHANGE`, and, while foreign key checks are on, the list after `REFERENCES`. These are checked after the
  statement's own changes.

Within a statement, a table's failure comes first, and then the first column's:

    fails at 02_index.sql:1: column users.email doesn't exist until 2b_email.sql:1

The table has its name of that moment. The reason is the first that fits of `already exists, from …`,
`was dropped at …` or `was renamed to d at …`, `doesn't exist until …` and `is missing`.

### Views, temporary tables and sequences
A name that isn't one of your own tables can come from a statement that's listed as unrecognized:

- One creates its name, if that's missing, when it begins with `CREATE`; any of `OR REPLACE`, `TEMP`,
  `TEMPORARY`, `UNLOGGED`, `MATERIALIZED` and `VIRTUAL`; `TABLE`, `VIEW` or `SEQUENCE`; perhaps
  `IF NOT EXISTS`; and a name.
- A `DROP` of those same kinds, with or without `IF EXISTS`, drops each of its names that's there.

Neither ever fails, does anything to one of your own tables, or makes a name your own. A failure over
such a name is worded as for a table.

A serial column's sequence has no `CREATE`. So `ALTER TABLE users_id_seq RENAME TO people_id_seq` is only
listed, as is any such rename whose names both end in `_id_seq`. It's rehearsed after all if a recognized
`CREATE TABLE` in the project makes any name that ends so, or if the old name is one of your own tables.

### Missing semicolons
SQL Server needs no semicolon between statements. If one is missing, the statements on both sides are
listed as one.

- A `BEGIN … END` block is listed with its body, and with the statement above it. `BEGIN TRANSACTION` and
  the like start no block.
- A `SELECT` is listed with the statement above it, unless it follows `AS`, `UNION` or the like, or gives
  an `INSERT` its rows. After a `CREATE TABLE`'s column list, it's taken for MySQL's
  `CREATE TABLE … SELECT` only if it reads some table, and not the new one.

### Undo scripts
A file that undoes a script isn't rehearsed, numbered or copied, and the report names it after
`Not read as scripts:`. That's any file that ends in .down.sql, and any whose name differs from a script's
in just one of these ways. Words are parted by `.`, `_` and `-`.

| The undo script has | The script has | As in |
|-|-|-|
| the word `down` | `up` | 1_users_down.sql and 1_users_up.sql |
| the word `undo` | `do` | 001.undo.sql and 001.do.sql |
| a first `U`, before a digit | `V` | U1__users.sql and V1__users.sql |

### Down sections
A line that begins with `-- +goose Down`, `-- +migrate Down` or `-- migrate:down`, in any case of letters,
followed by a blank or the line's end, starts a Down section, and ends any unfinished statement. The
section runs to the next such line with Up in place of Down, or to the script's end. It's neither
rehearsed nor listed, but it's still in the copy, and the report gives its first line:

    Down sections left out: 2_users.sql:3, 10_seed.sql:3

### Dumps and built-in tables
- `ALTER TABLE name OWNER TO role`, with no other change in it, uses the table only if it's one of your
  own. Otherwise it's listed as unrecognized, since a Postgres dump says it of sequences and views too.
- A `CREATE TABLE` with the keyword `AUTOINCREMENT` also creates `sqlite_sequence`, if that's missing.
  MySQL's `AUTO_INCREMENT` doesn't.
- While foreign key checks are off, `REFERENCES` isn't a use. They go off at a `PRAGMA` that sets
  `foreign_keys`, or a `SET` that sets `FOREIGN_KEY_CHECKS`, to 0 or `OFF`, even inside `/*!40014 … */`.
  A `PRAGMA` may also say `false` or `no`. They come back on at any other value, and at the end of that
  script. These statements are still listed as unrecognized.
- A use of a built-in table never fails, though dropping or renaming one does. These are `dual`,
  `sqlite_master`, `sqlite_schema`, `sqlite_stat1`, `sqlite_stat4`, any name with no schema that begins
  with `pg_`, and any table in the schemas `information_schema`, `pg_catalog` and `sys`, in any case of
  letters. If one of your own tables has such a name, it's an ordinary table in every script.

## Working on the code
`stet test` runs the tests in a few seconds. A change has to pass `stet prove --thorough`, and then
`stet test --thorough --scripts`, whose scripts in test/ need Python 3. NOTES.md begins with the rules that
must always hold.

A run starts in src/main.stet, and goes through these modules in src/:

| Job | Modules |
|-|-|
| Choose the files, and read each into a draft | folder, reading, down_sections, key_checks |
| Split a script into statements | tokens, statements, nesting, missing_semicolons |
| Work out what a statement does | sql and the parts that it names, definitions, token_lists |
| Turn all the drafts into scripts, with their steps | resolution, own_columns, scripts |
| Sort and rehearse the orders | inquiry, history, sorting, glibc, rehearsal |
| Search for another order | search, puzzle, effects, bits |
| Propose names, report, and write the copies | naming, causes, report, copies |

The longer proofs are in src/proofs/, and the helpers that tests share are in src/helpers.tests.
