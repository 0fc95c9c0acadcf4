#!/bin/sh
# Runs the built program, $PROGRAM, with its C library, in an empty folder.
set -eu

mkdir db
touch db/1 db/02 db/2b db/10
"$PROGRAM" db > out
grep -F 'strverscmp: 02, 1, 2b, 10' out
