# Notes

## Open questions about the spec
- **Does "renumbers them" mean renaming the files in place?** The spec also says "proposes". The
  originals are never touched: the command prints the names, and can write renumbered copies.
- **Can an order be accepted when some statements aren't recognized?** Here it can, and the report
  says that those statements weren't rehearsed.
- **May an applied script get a new name?** The spec keeps their order, not their names, and old
  names such as 1, 02 and 10 can't sort alike. So it may, and the report warns that the database's
  own record has to be updated.

## Rules that must always hold
1. An order is accepted only if every table exists whenever it's used.
2. The failure that I'm shown for an order is its first, and an order that works is never refused.
3. The proposed names sort identically by bytes, by plain numbers and with strverscmp.
4. Scripts recorded as already applied keep their order, ahead of all the others.
5. Unrecognized statements are always listed.
6. No script is lost or doubled, and my original files are never changed.

## Other rules that a user would notice
- Scripts are the files directly in the folder that end in .sql, or begin with a digit and have no
  dot. Hidden files, .down.sql files and all else are named in the report, and aren't copied.
- A plain number is the first run of digits in a name. Bytes settle a tie, as between 02 and 2b, and
  names with no number come last.
- If several methods work, plain numbers are preferred, then strverscmp, and the report warns if
  their orders differ. The search stays as close to plain numbers as it can, from the front.
- A rehearsal starts from an empty database. Creating a table that exists, or renaming onto one, fails.
- Table names ignore ASCII case unless they're in double quotes. public.users is users, but any other
  schema makes a different table.
- Where dialects disagree on where a string or a comment ends, as with 'C:\' or nested comments, the
  rest of that script is listed as one unrecognized statement. So is a whole DELIMITER block.
- A script that isn't UTF-8 is read as Latin-1.
- A new name is a number of at least three digits, and then the old name without its leading number,
  such as 02 or 2b.
- A record of applied scripts that names an unknown script, or one twice, is refused.
- `--out` refuses a folder that exists, and a name with a control character. A private script's copy
  is private too.
