#!/bin/sh
# 5,000 scripts that only work from back to front, and one with 100,000 statements.
set -eu

mkdir db
awk 'BEGIN {
  for (n = 1; n < 5000; n++) {
    file = "db/" n ".sql"
    print "CREATE TABLE t" n " (id int REFERENCES t" n + 1 ");" > file
    close(file)
  }
  print "CREATE TABLE t5000 (id int);" > "db/5000.sql"
  for (n = 0; n < 100000; n++) print "INSERT INTO t5000 VALUES (" n ");" > "db/5000.sql"
}'
"$PROGRAM" db > out
grep -E '^  5000.sql +->  0001.sql$' out
grep -E '^  1.sql +->  5000.sql$' out
