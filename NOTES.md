# Notes

## Open questions about the spec
There are none.

## Rules that must always hold
1. An order is accepted only if each of my own tables exists whenever it's used. So does each own column at
   each use that README.md lists, unless its table's columns are unknown or I asked for tables only. A view
   or a temporary table can't be used before anything creates it, unless its name is a built-in one.
2. An order that works is never refused, even over a built-in table or a foreign key that the database
   wouldn't check. "No order works" is said only if none does, with columns counted. The failure that I'm
   shown for an order is its first.
3. The proposed names sort identically by bytes, by plain numbers and with strverscmp. That outranks
   keeping the applied scripts' names.
4. Scripts recorded as already applied keep their order, ahead of all the others.
5. Every statement that isn't understood is listed. A listed statement never creates or drops one of my own
   tables, and changes no columns.
6. A block's body is never rehearsed, whether or not a semicolon ends the statement above it. A transaction
   isn't a block.
7. No script is lost or doubled, and my original files are never changed or renamed.
8. No proposal has an undo script that README.md's rules know, and nothing in a Down section changes
   whether an order works. The report names every file and every section that's left out.
9. With `--tables-only`, the same files are read and the same statements listed, and no column has any
   other part in the answer, even where the search gives up.
10. `--keep-applied` changes only the proposed names, with or without `--tables-only`. It changes no
    rehearsal, nor which order is proposed, nor whether one is. No applied script then gets a new name,
    unless the report says that they couldn't be kept.

## Other rules that a user would notice
### Files
- Scripts are the files directly in the folder that end in .sql, or begin with a digit and have no dot.
  Hidden files aren't scripts. What isn't a script isn't copied.
- A script that's a link to somewhere outside the folder can't be read, and stops the run.
- An undo script's partner may itself undo a third file, but can't be a folder or end in .down.sql.
- A record of applied scripts is refused if it names an unknown script or an undo script, names one twice,
  or isn't UTF-8. Blanks around a name in it are ignored.
- A script that isn't UTF-8 is read as Latin-1. If it has Down sections, that's settled for each part
  between them. CR ends a line in a script that has no LF.
- A Down line counts even inside a string, a comment or a COPY's rows, but not if it's indented. Any tool's
  Up line ends the section, and another Down line before that starts no new one. Foreign key checks stay as
  they were across it.

### Orders and new names
- A plain number is the first run of digits in a name. Bytes settle a tie, as between 02 and 2b, and names
  with no number come last. A name that isn't UTF-8 sorts by its bytes on the disk.
- If several methods work, the report warns if their orders differ.
- The search stays as close to plain numbers as it can, from the front.
- A new name is a number, and then the old name without its leading number, such as 02 or 2b. The number
  has at least three digits, unless it goes on from a kept name's, which may have any length.
- If an applied script gets a new name, the report warns that the database's own record has to be updated.
- If the last applied name doesn't begin with a digit, the names aren't kept even when nothing is left to
  run. If no order is proposed, the report says nothing about keeping names.
- In the report, a control character, a direction mark or a byte that isn't UTF-8 is shown as U+FFFD. A
  copy's name keeps the real one.
- `--out` refuses a name with a control character. A copy is closed to the group or to others if its script
  or the scripts' folder is. It belongs to the user's own group.

### Where a statement ends, and when it's listed
- Where dialects disagree on where a string or a comment ends, as with 'C:\' or nested comments, the rest of
  that script is listed as one unrecognized statement. So is a whole DELIMITER block.
- A trigger or a procedure is listed with its body, as a block is, and COPY … FROM stdin with its rows. If a
  body's end is in doubt, the listing goes on to the next GO, or to the end of the script. A BEGIN TRAN puts
  the end of a trigger or a procedure in doubt, but not that of an IF or a block.
- A line that says GO ends a statement, and is listed.
- Inside a statement, a # and a space hide the rest of the line, even where Postgres means an operator, and
  the statement is listed.
- A column or an alias that's named like a statement's first word, such as GRANT, can be taken for a missing
  semicolon.
- These make a statement unrecognized: SQLite's `x IN orders`, a MySQL index hint with FOR ORDER BY,
  FOR GROUP BY or FOR JOIN, an UPDATE or a DELETE of an alias, UPDATE TOP, ROWS FROM and SYSTEM_TIME FROM.
- `MODIFY ${c}` and `ALTER COLUMN ${c}` change a column, so they're listed. In an INSERT's or an index's
  list, or as what an UPDATE sets, such a column is only passed over.
- A listed CREATE or DROP may have words such as TEMP and OR REPLACE in any order. A DROP's names are read up
  to the first thing that isn't one. Nothing inside a body or a /*! … */ comment counts.

### Tables
- Creating a table that exists, or renaming onto one, fails.
- Names of tables and columns ignore ASCII case unless they're in double quotes. Any schema but a default
  one, or a database's name in front, makes a different table.
- The warning about case is only for tables. It goes by whole names, with their schemas, in any script,
  applied or not. A name that a listed statement creates or drops counts. A use of a built-in table doesn't.
- Brackets quote a name. After ARRAY, or touching a name or a value, they're an array's, unless they hold
  only plain words. A name in brackets that spans lines makes its statement unrecognized.
- public.pg_roles and main.sqlite_master aren't built in, since they have a schema. shop.sys.objects is.
- A column or a table that's called autoincrement doesn't create sqlite_sequence.
- The value that turns foreign key checks off may be in quotes. FOREIGN_KEY_CHECKS may be marked SESSION,
  LOCAL or @@. Marked GLOBAL, it changes nothing, since that's only for later connections.

### Columns
- Renaming a column that isn't an own one still gives the new name. `RENAME c TO c` always fails.
- A column that got its name from a rename "already exists, from" that rename. A statement that an IF excused
  neither made a table or a column nor dropped it.
- `CREATE TABLE t (a int) AS SELECT …` makes `a` an own column, though that table's columns are unknown. So
  are those of the `sqlite_sequence` that AUTOINCREMENT creates.
- `key`, `index` and the like begin an index if a list of names follows, as in `KEY k (a)`. Otherwise they're
  columns, as in `key varchar(9)`.
- An `ADD`'s list may begin with `COLUMN`, a key or a constraint. It ends at another change or a table option,
  such as `OWNER TO x` or `ENGINE InnoDB`. A word that begins one of those is a column if a common type
  follows, as in `engine text` or `change money`, unless it reads as a whole `CHANGE` or `MODIFY`.
- In a `DROP`'s list, a bare name is a column after `COLUMN`, and a constraint after `CONSTRAINT`, as in
  SQL Server.
- An `IF EXISTS` or an `IF NOT EXISTS` covers its whole list, so `DROP COLUMN IF EXISTS a, b` excuses `b`.
- In an expression, a word is a column only where a value has to come. So `date` is one in `date > x`, but not
  in `date(x)`, `x::date` or `DATE '2020-01-01'`. A bare `user` is a column.
- An UPDATE or a DELETE that joins a table only to itself, or to a function, names one table.
