#!/bin/sh
# Runs the built program, $PROGRAM, with its C library, in an empty folder.
set -eu
export LC_ALL=C

mkdir db
touch db/1 db/02 db/2b db/10
"$PROGRAM" db > out
grep -F 'strverscmp: 02, 1, 2b, 10' out

# Other tools agree about the new names, and the copies have the same bytes.
printf 'CREATE TABLE caf\351 (x int);\r\n' > db/1
chmod 600 db/1
"$PROGRAM" db --out new > out
printf '001\n002\n003\n004\n' > expected
for flag in -s -n -V; do ls -r new | sort "$flag" | diff expected -; done
cmp db/1 new/001
[ "$(stat -c %a new/001)" = 600 ]

# A script is private too if its folder is.
umask 022
chmod 700 db
"$PROGRAM" db --out private > out
[ "$(stat -c %a private)" = 700 ]

# A script that can't be read stops the run, since leaving it out could change the verdict.
ln -s nowhere db/3
code=0
"$PROGRAM" db > out 2> err || code=$?
[ "$code" = 2 ]
[ ! -s out ]
grep -F 'db/3' err
