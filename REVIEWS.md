# Reviews

## 2027-01-07, of 79a4fd6
Three bugs were seen in the built program. Below, `1:` is the text of 1.sql, and no option is given
unless it's shown. "SQLite" is a real SQLite 3.40. No Postgres, MySQL or SQL Server was run.

**Tried, with nothing else found:**
- 8,000 projects of mangled statements. None panicked or hung.
- 3,000 small projects against SQLite. Each that was refused failed there in every order, and no
  proposed order failed there over a table.
- 2,000 records with `--keep-applied`, against the three sorts and the ticket's numbering.
- About 100 ways to write a column's use or change.
- Histories of 30 to 400 scripts, with some moved or doubled, or all shuffled.
- Scripts of up to 88 MB, in 18 shapes. The slowest took 2.5 s.
- Links, pipes, odd names, a record from a pipe, `--out` inside the folder, and a run on its own copies.

### Bugs
**1. A column in single quotes is passed over, and its statement isn't listed.** SQLite takes such a
name, and so the verdict can be wrong either way, beside "Every statement was recognized."

    1: CREATE TABLE users (id int);
    2: CREATE INDEX i ON users (email);
    3: ALTER TABLE users ADD COLUMN 'email' text;

SQLite stops at 2.sql with "no such column: email". The right answer is 1, 3, 2, or at least a listing of
3.sql (rules 5 and 11 in NOTES.md). The program says that 1, 2, 3 works, and proposes it with no warning.

    1: CREATE TABLE users ('id' int); INSERT INTO users (id) VALUES (1);
    2: CREATE TABLE n (id int NOT NULL); DROP TABLE users; ALTER TABLE n RENAME TO users;

SQLite runs 1, 2, so that order should be accepted (rules 2 and 12). The program says "column users.id is
missing" and "No order works", and exits with 1. `DROP COLUMN 'name'` and `INSERT INTO u ('email')` are
passed over too.

**2. Some mentions of a column in a Postgres `UPDATE` aren't checked.**

    1: CREATE TABLE u (id int, tags int[]);
    2: UPDATE u SET id = 1 WHERE tags <@ allowed;
    3: ALTER TABLE u ADD allowed int[];

README.md counts any mention in such an `UPDATE` as a use, so 1, 2, 3 should fail at 2.sql (rule 11). It
does if the condition is written `allowed @> tags`. The program says that it works and that every statement
was recognized, and proposes it with no warning. The same happens when 3.sql adds the `pos` of
`SET id = tags[pos]`, or the `home` of `SET home.city = 'x'`. With `tags[pos+1]`, the order fails as it should.

**3. The search takes a minute and gigabytes when tables are rebuilt through one scratch name.** This is
SQLite's usual way to change a table. Here one script is also there twice:

    mkdir db; for i in $(seq $N); do c="id$(printf ",t${i}_%s" 0 1 2 3 4 5 6 7 8 9)"
      echo "CREATE TABLE t$i ($c);" > db/${i}a.sql
      echo "CREATE TABLE tmp ($c); INSERT INTO tmp ($c) SELECT * FROM t$i;
        DROP TABLE t$i; ALTER TABLE tmp RENAME TO t$i;" > db/${i}b.sql
    done; cp db/1a.sql db/copy.sql

| N | Scripts | Time (one run) | Memory |
|-|-|-|-|
| 20 | 41 | 8 s | 136 MB |
| 50 | 101 | 20 s | 710 MB |
| 100 | 201 | 42 s | 2.8 GB |
| 150 | 301 | 68 s | 5.6 GB |

The right answer is "No order works", which `--tables-only` gives for each of these in under 0.1 s. So does
a run with columns at N = 100, if each table has a scratch name of its own. The program prints nothing for
that long, and then gives up and says to raise `--search-limit`. It's allowed to give up, but the cost that
README.md warns of is 2 s and 700 MB, for 1,000 renames.

### For the owner to decide
Each of these was seen. Most follow from a limit that README.md or NOTES.md gives, but could hurt a user.

**A failing order is proposed, with no warning:**
- Only some uses of a column are checked. A column that's added later passes in `INSERT … SELECT email`,
  `ON CONFLICT (email)`, `INSERT … SET email = 1`, `ADD b int AFTER email`, `ALTER id TYPE int USING email`,
  a generated column, `MODIFY (email int)` and `DROP (email)`.
- An index on `userId` may come before `ADD "userId" int`. SQLite stops there.
- An index on `comment` may come before `ADD a int, comment tinytext`, since that type isn't a common one.
  `password bytea` is missed in the same way.

**A working order is refused, though every statement was recognized:**
- MySQL and SQLite may take double quotes for a string. `UPDATE users SET role = "admin"` gets "No order
  works" after a column `admin` is dropped. If one is added later, the scripts are reordered. SQLite runs
  both as they are, and README.md doesn't give this limit.
- `RENAME COLUMN name TO Name` always fails. SQLite runs it.
- `CREATE TABLE IF NOT EXISTS b AS SELECT * FROM u` needs `u` even when `b` is there, and a `REFERENCES` in
  such a statement does too. SQLite skips the statement.
- `sqlite_temp_master`, `pragma_table_list` and `dbstat` aren't built in.
- Other tools' undo sections, such as MyBatis's `-- //@UNDO`, are rehearsed as if they ran.

**A wrong verdict, with only the usual warning about unrecognized statements:**
- After `ALTER TABLE u RENAME TO a; CREATE VIEW u AS …`, a use of `u` fails. So does a use of `a` after
  `ALTER TABLE IF EXISTS u RENAME TO a`, and a drop of an own column that a `DO` block added.
- A temporary table can't be used as `temp.x`, or before an own table of its name is created.
- Nothing in a UTF-16 script is understood, nor anything after `'C:\'`. A view may come before its table.
  In each case a failing order is proposed, and the exit code is 0.

**Other:**
- The search gave up on 2 of 100 working histories of 150 scripts, in which only three had been moved. They
  rebuild some tables, each through a scratch name of its own.
- `--out` copies 1_u.up.sql as 001_u.up.sql, and leaves out 1_u.down.sql. The report names that file, but
  doesn't say that the new folder has no way to roll back.
- By plain numbers, 1.10_c.sql comes before 1.2_b.sql, and that order is preferred to strverscmp's. The report
  does warn that they differ. 3d_model.sql becomes 007_model.sql.
