# Notes

## Open questions about the spec
- **Should `PRAGMA foreign_keys=false`, or `=no`, turn the checks off?** SQLite takes both as off. Here
  only 0 and OFF do, and any other value turns them on, so such a script can be refused.
- **Does `CREATE TABLE IF NOT EXISTS … AUTOINCREMENT` create sqlite_sequence when its table is already
  there?** SQLite skips the whole statement. Here it's always created, so a later use is accepted even
  if the earlier table had no AUTOINCREMENT.

## Rules that must always hold
1. An order is accepted only if each of my own tables exists whenever it's used.
2. The failure that I'm shown for an order is its first, and an order that works is never refused.
3. The proposed names sort identically by bytes, by plain numbers and with strverscmp.
4. Scripts recorded as already applied keep their order, ahead of all the others.
5. Every statement that isn't understood is listed.
6. No script is lost or doubled, and my original files are never changed.
7. An order isn't refused over a built-in table, or over a foreign key that the database wouldn't check.

## Other rules that a user would notice
- Scripts are the files directly in the folder that end in .sql, or begin with a digit and have no
  dot. Hidden files, .down.sql files and all else are named in the report, and aren't copied.
- A plain number is the first run of digits in a name. Bytes settle a tie, as between 02 and 2b, and
  names with no number come last.
- If several methods work, plain numbers are preferred, then strverscmp, and the report warns if
  their orders differ. The search stays as close to plain numbers as it can, from the front.
- An order can be accepted when some statements aren't recognized. The report says that those weren't
  rehearsed.
- A rehearsal starts from an empty database. Creating a table that exists, or renaming onto one, fails.
- Table names ignore ASCII case unless they're in double quotes. public.users is users, but any other
  schema makes a different table.
- public.pg_roles and public.dual aren't built in, since they have a schema. shop.sys.objects is.
- A column or a table that's called autoincrement doesn't create sqlite_sequence.
- The 0 or OFF that turns foreign key checks off may be in quotes. FOREIGN_KEY_CHECKS may be marked
  SESSION, LOCAL or @@. Marked GLOBAL, it changes nothing, since that's only for later connections.
- Where dialects disagree on where a string or a comment ends, as with 'C:\' or nested comments, the
  rest of that script is listed as one unrecognized statement. So is a whole DELIMITER block.
- SQLite's `x IN orders`, and a MySQL index hint with FOR ORDER BY, FOR GROUP BY or FOR JOIN, make a
  statement unrecognized.
- A script that isn't UTF-8 is read as Latin-1. A name that isn't UTF-8 sorts by its bytes on the disk.
- In the report, a control character, a direction mark or a byte that isn't UTF-8 is shown as U+FFFD.
  A copy's name keeps the real one.
- A new name is a number of at least three digits, and then the old name without its leading number,
  such as 02 or 2b.
- Renumbering never renames a file in place. The names are printed, and `--out` writes copies.
- An applied script may get a new name, and the report then warns that the database's own record has
  to be updated.
- A record of applied scripts that names an unknown script, or one twice, is refused.
- `--out` refuses a folder that exists, and a name with a control character. A private script's copy
  is private too.
