# Notes

## Open questions about the spec
- **Does "renumbers them" mean renaming the files in place?** The spec also says "proposes". The
  originals are never touched: the command prints the names, and can write renumbered copies.
- **Can an order be accepted when some statements aren't recognized?** Here it can, and the report
  says that those statements weren't rehearsed.
- **May an applied script get a new name?** The spec keeps their order, not their names, and old
  names such as 1, 02 and 10 can't sort alike. So it may, and the report warns that the database's
  own record has to be updated.

## Rules that must always hold
1. An order is accepted only if every table exists whenever it's used.
2. The failure that I'm shown for an order is its first, and an order that works is never refused.
3. The proposed names sort identically by bytes, by plain numbers and with strverscmp.
4. Scripts recorded as already applied keep their order, ahead of all the others.
5. Unrecognized statements are always listed.
6. No script is lost or doubled, and my original files are never changed.
