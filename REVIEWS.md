# Reviews
Bugs 2, 3 and 8 are still open. The rest are mended, as are undo scripts, `AFTER` and `INSERT … SET`.

## 2027-01-07, of 79a4fd6
Three bugs were seen in the built program. Below, `1:` is the text of 1.sql, and no option is given
unless it's shown. "SQLite" is a real SQLite 3.40. No Postgres, MySQL or SQL Server was run.

**Tried, with nothing else found:**
- 8,000 projects of mangled statements. None panicked or hung.
- 3,000 small projects against SQLite. Each that was refused failed there in every order, and no
  proposed order failed there over a table.
- 2,000 records with `--keep-applied`, against the three sorts and the ticket's numbering.
- About 100 ways to write a column's use or change.
- Histories of 30 to 400 scripts, with some moved or doubled, or all shuffled.
- Scripts of up to 88 MB, in 18 shapes. The slowest took 2.5 s.
- Links, pipes, odd names, a record from a pipe, `--out` inside the folder, and a run on its own copies.

### Bugs
**1. A column in single quotes is passed over, and its statement isn't listed.** SQLite takes such a
name, and so the verdict can be wrong either way, beside "Every statement was recognized."

    1: CREATE TABLE users (id int);
    2: CREATE INDEX i ON users (email);
    3: ALTER TABLE users ADD COLUMN 'email' text;

SQLite stops at 2.sql with "no such column: email". The right answer is 1, 3, 2, or at least a listing of
3.sql (rules 5 and 11 in NOTES.md). The program says that 1, 2, 3 works, and proposes it with no warning.

    1: CREATE TABLE users ('id' int); INSERT INTO users (id) VALUES (1);
    2: CREATE TABLE n (id int NOT NULL); DROP TABLE users; ALTER TABLE n RENAME TO users;

SQLite runs 1, 2, so that order should be accepted (rules 2 and 12). The program says "column users.id is
missing" and "No order works", and exits with 1. `DROP COLUMN 'name'` and `INSERT INTO u ('email')` are
passed over too.

**2. Some mentions of a column in a Postgres `UPDATE` aren't checked.**

    1: CREATE TABLE u (id int, tags int[]);
    2: UPDATE u SET id = 1 WHERE tags <@ allowed;
    3: ALTER TABLE u ADD allowed int[];

README.md counts any mention in such an `UPDATE` as a use, so 1, 2, 3 should fail at 2.sql (rule 11). It
does if the condition is written `allowed @> tags`. The program says that it works and that every statement
was recognized, and proposes it with no warning. The same happens when 3.sql adds the `pos` of
`SET id = tags[pos]`, or the `home` of `SET home.city = 'x'`. With `tags[pos+1]`, the order fails as it should.

**3. The search takes a minute and gigabytes when tables are rebuilt through one scratch name.** This is
SQLite's usual way to change a table. Here one script is also there twice:

    mkdir db; for i in $(seq $N); do c="id$(printf ",t${i}_%s" 0 1 2 3 4 5 6 7 8 9)"
      echo "CREATE TABLE t$i ($c);" > db/${i}a.sql
      echo "CREATE TABLE tmp ($c); INSERT INTO tmp ($c) SELECT * FROM t$i;
        DROP TABLE t$i; ALTER TABLE tmp RENAME TO t$i;" > db/${i}b.sql
    done; cp db/1a.sql db/copy.sql

| N | Scripts | Time (one run) | Memory |
|-|-|-|-|
| 20 | 41 | 8 s | 136 MB |
| 50 | 101 | 20 s | 710 MB |
| 100 | 201 | 42 s | 2.8 GB |
| 150 | 301 | 68 s | 5.6 GB |

The right answer is "No order works", which `--tables-only` gives for each of these in under 0.1 s. So does
a run with columns at N = 100, if each table has a scratch name of its own. The program prints nothing for
that long, and then gives up and says to raise `--search-limit`. It's allowed to give up, but the cost that
README.md warns of is 2 s and 700 MB, for 1,000 renames.

### For the owner to decide
Each of these was seen. Most follow from a limit that README.md or NOTES.md gives, but could hurt a user.

**A failing order is proposed, with no warning:**
- Only some uses of a column are checked. A column that's added later passes in `INSERT … SELECT email`,
  `ON CONFLICT (email)`, `INSERT … SET email = 1`, `ADD b int AFTER email`, `ALTER id TYPE int USING email`,
  a generated column, `MODIFY (email int)` and `DROP (email)`.
- An index on `userId` may come before `ADD "userId" int`. SQLite stops there.
- An index on `comment` may come before `ADD a int, comment tinytext`, since that type isn't a common one.
  `password bytea` is missed in the same way.

**A working order is refused, though every statement was recognized:**
- MySQL and SQLite may take double quotes for a string. `UPDATE users SET role = "admin"` gets "No order
  works" after a column `admin` is dropped. If one is added later, the scripts are reordered. SQLite runs
  both as they are, and README.md doesn't give this limit.
- `RENAME COLUMN name TO Name` always fails. SQLite runs it.
- `CREATE TABLE IF NOT EXISTS b AS SELECT * FROM u` needs `u` even when `b` is there, and a `REFERENCES` in
  such a statement does too. SQLite skips the statement.
- `sqlite_temp_master`, `pragma_table_list` and `dbstat` aren't built in.
- Other tools' undo sections, such as MyBatis's `-- //@UNDO`, are rehearsed as if they ran.

**A wrong verdict, with only the usual warning about unrecognized statements:**
- After `ALTER TABLE u RENAME TO a; CREATE VIEW u AS …`, a use of `u` fails. So does a use of `a` after
  `ALTER TABLE IF EXISTS u RENAME TO a`, and a drop of an own column that a `DO` block added.
- A temporary table can't be used as `temp.x`, or before an own table of its name is created.
- Nothing in a UTF-16 script is understood, nor anything after `'C:\'`. A view may come before its table.
  In each case a failing order is proposed, and the exit code is 0.

**Other:**
- The search gave up on 2 of 100 working histories of 150 scripts, in which only three had been moved. They
  rebuild some tables, each through a scratch name of its own.
- `--out` copies 1_u.up.sql as 001_u.up.sql, and leaves out 1_u.down.sql. The report names that file, but
  doesn't say that the new folder has no way to roll back.
- By plain numbers, 1.10_c.sql comes before 1.2_b.sql, and that order is preferred to strverscmp's. The report
  does warn that they differ. 3d_model.sql becomes 007_model.sql.

## 2027-01-07, second review, of bffcaa0
This looked where the review above didn't, and saw six more bugs in the built program. The notation is the
same. Again SQLite 3.40 was the only real database, so what's said of the others goes by their known syntax.

**Tried, with nothing else found:**
- 1,500 shuffled histories of 7 to 11 scripts, some with a record, against a full search on SQLite. Each
  verdict agreed, and each proposal was the working order closest to plain numbers.
- 3,000 small projects against older builds. `--tables-only` answered as abad6d4 did (rule 13), and a plain
  run as 89de56a did, at several search limits. Most of these had no working order.
- 13 dumps by the `sqlite3` command, the 158 scripts that come with Postgres 15, and about 100 cases by hand.
- 60,000 scripts (3 s), a record of 20,000, a script of 1.1 GB (7 s), and searches over 4,000 scripts.
- Eight runs at once with one `--out`, a copy that can't be written in full, a full standard output, and
  odd paths and option values. No half-made folder was left.

### Bugs
**4. A `SELECT` with no semicolon before it is taken for part of the statement above.** SQL Server needs no
semicolons. The verdict can be wrong either way, beside "Every statement was recognized."

    1: CREATE TABLE u (id int)
       SELECT 'done'
    2: CREATE INDEX i ON u (email)
    3: ALTER TABLE u ADD email int

The right answer is 1, 3, 2 (rule 11), or at least a listing of 1.sql, which NOTES.md promises for two
statements with no semicolon between them. The program says that 1, 2, 3 works, and proposes it with no
warning. It does the same for an early `UPDATE u SET email = 1` that's followed by `SELECT * FROM v`.

    1: CREATE TABLE u (id int)
       SELECT * FROM u

This works, and should be accepted (rule 2). The program says "fails at 1.sql:1: table u doesn't exist until
1.sql:1" and "No order works". MySQL has a `CREATE TABLE … SELECT`, but that can't read its own table.

**5. The inside of a `BEGIN … END` block is rehearsed, if the statement before it has no semicolon.**

    1: SET NOCOUNT ON
       IF OBJECT_ID('old') IS NOT NULL
       BEGIN
         PRINT 'dropping';
         DROP TABLE old;
       END
    2: CREATE TABLE old (id int);

NOTES.md says that a block is listed with its body, so 1, 2 should be accepted (rule 2). It is, if the first
line ends in a semicolon. The program lists only lines 1-4 and 6, says that 1, 2 fails at 1.sql:5, and
proposes 2, 1 with the usual warnings. That order drops the table that 2.sql has just made. `USE shop` as
the first line does the same. With both scripts in one file, and `GO` between, it says "No order works".

**6. SQLite's own dump of a database with a full-text table is refused.**

    mkdir db
    sqlite3 :memory: "CREATE VIRTUAL TABLE f USING fts5(a); INSERT INTO f VALUES ('x');" .dump > db/1.sql

`sqlite3 -bail` loads this, so it should be accepted (rule 2). Line 5 is `CREATE TABLE IF NOT EXISTS
'f_data'(…)`, and README.md says that such a statement creates its name even when it's only listed. The
program lists it, says "fails at 1.sql:6: table f_data isn't created by any recognized statement" and "No
order works", and exits with 1. Bug 1 is about columns in single quotes, and this is about tables.

**7. A name with a placeholder, as Flyway has, is cut short, and its statement isn't listed.**

    1: CREATE TABLE users (id int);
    2: INSERT INTO ${schema}.users VALUES (1);

2.sql isn't understood, so it should be listed (rule 5), as `CREATE TABLE ${schema}.users` is. The program
says "table $ isn't created by any recognized statement", "Every statement was recognized" and "No order
works". `users_${env}` is read as `users_$`. All names that begin with `${` are taken for one table, so after
`CREATE TABLE ${s}.a`, an insert into `${s}.b` passes, unlisted, before that table is created.

**8. An index whose first column is called `max` is taken for a column called `index`.**

    1: CREATE TABLE u (min int, max int);
    2: ALTER TABLE u ADD INDEX i (max);
    3: ALTER TABLE u ADD INDEX j (max, min);

By NOTES.md, `index` begins an index if a list of names follows, so this should be accepted. The program
says "column u.index already exists, from 2.sql:1" and "No order works". One such index also passes before
`max` is added, with no warning.

**9. "Already exists" blames a statement that created nothing.**

    1: CREATE TABLE a (id int);
    2: CREATE TABLE IF NOT EXISTS a (id int);
    3: CREATE TABLE a (id int);

The table comes from 1.sql, and the failure stays if 2.sql is removed. The program says "table a already
exists, from 2.sql:1". The verdict is right.

### For the owner to decide
Each of these was seen.

**Could lose data or a whole run:**
- Only .down.sql files are known to undo a script. 1_users_down.sql, Flyway's U1__users.sql and
  001.undo.sql are numbered in as ordinary scripts, so the proposed order ends by dropping the table. For
  001.do.sql and 001.undo.sql there's no warning at all.
- A script with `GO` after each `INSERT INTO a (30 columns) VALUES (…)` needs about 57 times its size in
  memory. 300,000 rows (66 MB) took 3.8 GB, and a million (220 MB) took 12.6 GB and 49 s. With semicolons
  in place of `GO`, the million took 0.6 GB and 25 s. Rows that alternate between two tables cost as much as
  those with `GO`. Single runs. README.md doesn't give this cost.

**A working order is refused:**
- SQLite's dump writes `CREATE TABLE IF NOT EXISTS "User"` and then `INSERT INTO User`. So it's refused,
  with the warning about case, if such a table has a row. So is one with `[Order]` or `[Order Details]`.
- `ALTER TABLE u_pkey RENAME TO p_pkey`, which renames an index in Postgres, fails over a missing table.
- `SET FOREIGN_KEY_CHECKS=FALSE` leaves the checks on, and `--migrate:down`, with no space, starts no section.
- MySQL's swap `CHANGE a b int, CHANGE b a int` fails. MariaDB's `CHANGE COLUMN IF EXISTS a b int` is neither
  rehearsed nor listed, so a later `ADD a` fails.
- The `value` of `UPDATE u SET a = value FROM json_each(…)`, and the `days` of `make_interval(days := 3)`,
  are taken for the table's columns, if it has one so named at another time.

**A failing order is proposed:**
- A view can still be used after `DROP TABLE … CASCADE` has taken it away.
- `DROP CONSTRAINT c` may come before `ADD CONSTRAINT c`, and `UPDATE u SET array = 1` before `ADD array int`.
  A script that's cut short after `ALTER TABLE u ADD` works. None of these is listed.
