#!/bin/sh
# 5,000 scripts that only work from back to front, and one with 100,000 statements.
set -eu

mkdir db
awk 'BEGIN {
  for (n = 1; n < 5000; n++) {
    file = "db/" n ".sql"
    print "CREATE TABLE t" n " (id int REFERENCES t" n + 1 ");" > file
    close(file)
  }
  print "CREATE TABLE t5000 (id int);" > "db/5000.sql"
  for (n = 0; n < 100000; n++) print "INSERT INTO t5000 VALUES (" n ");" > "db/5000.sql"
}'
"$PROGRAM" db > out
grep -E '^  5000.sql +->  0001.sql$' out
grep -E '^  1.sql +->  5000.sql$' out

# One script with 50,000 views, each of which is dropped in a Down section.
mkdir views
awk 'BEGIN {
  for (n = 0; n < 50000; n++) {
    print "-- +goose Up\nCREATE VIEW v" n " AS SELECT 1;\n-- +goose Down\nDROP VIEW v" n ";"
  }
  print "-- +goose Up\nSELECT * FROM v0, v49999;"
}' > views/1.sql
"$PROGRAM" views > out
grep -q '^Down sections left out: 1.sql:3, .*, 1.sql:199999$' out

# 3,000 scripts that each need the column of the next, and a dump that lists its columns in each row.
mkdir columns
awk 'BEGIN {
  for (n = 1; n < 3000; n++) {
    file = "columns/" n ".sql"
    print "ALTER TABLE t ADD c" n " int; UPDATE t SET c" n " = c" n + 1 ";" > file
    close(file)
  }
  print "CREATE TABLE t (id int, c3000 int);" > "columns/3000.sql"
  for (n = 0; n < 100000; n++) print "INSERT INTO t (id, c3000) VALUES (" n ", 1);" > "columns/3000.sql"
}'
"$PROGRAM" columns > out
grep -F "fails at 1.sql:1: table t doesn't exist until 3000.sql:1" out
grep -E '^  2999.sql +->  0002.sql$' out
grep -E '^  1.sql +->  3000.sql$' out

# 2,500 applied scripts keep their names, and one statement adds 20,000 columns that another drops.
mkdir kept
awk 'BEGIN {
  for (n = 1; n <= 2500; n++) {
    printf "%05d_old.sql\n", n > "record"
    file = sprintf("kept/%05d_old.sql", n)
    print "CREATE TABLE t" n " (id int);" > file
    close(file)
    file = "kept/" n ".sql"
    print "SELECT * FROM t" n ";" > file
    close(file)
  }
  file = "kept/lists.sql"
  printf "ALTER TABLE t1 ADD c0 int" > file
  for (n = 1; n < 20000; n++) printf ", c%d int", n > file
  printf ";\nALTER TABLE t1 DROP COLUMN c0" > file
  for (n = 1; n < 20000; n++) printf ", c%d", n > file
  print ";\nALTER TABLE t1 ADD (c19999 int);" > file
}'
"$PROGRAM" kept --applied record --keep-applied > out
grep -E '^  02500_old.sql +->  02500_old.sql$' out
grep -E '^  lists.sql +->  05001_lists.sql$' out

# 2,500 scripts that each have an undo script, and a dump that sets its columns in each row.
mkdir undone
awk 'BEGIN {
  for (n = 1; n <= 2500; n++) {
    file = "undone/" n ".do.sql"
    print "CREATE TABLE t" n " (id int);" > file
    close(file)
    file = "undone/" n ".undo.sql"
    print "DROP TABLE t" n ";" > file
    close(file)
  }
  for (n = 0; n < 100000; n++) print "INSERT INTO t1 SET id = " n ", late = 1;" > "undone/2501.sql"
  print "ALTER TABLE t1 ADD late int AFTER id;" > "undone/2502.sql"
}'
"$PROGRAM" undone --out copies > out
grep -q '^Not read as scripts: 1.undo.sql, .*, 999.undo.sql$' out
grep -F "fails at 2501.sql:1: column t1.late doesn't exist until 2502.sql:1" out
[ "$(ls copies | wc -l)" = 2502 ]
[ -z "$(cat copies/* | grep DROP)" ]
