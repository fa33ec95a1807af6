#!/bin/sh
# Gives the built program, $PROGRAM, paths through links. Only it is held to package.stet's limits.
set -eu

mkdir -p home/card disk
cd home
ln -s ../disk backup
printf 'P5 4 2 255\nABCDEFGH' > ../a.pgm
cp ../a.pgm card
"$PROGRAM" pack card --to backup > /dev/null

# The backups are missing, and there's nothing more to say.
code=0
"$PROGRAM" verify card --in no/such/disk > ../out 2>&1 || code=$?
test "$code" -eq 1
test "$(cat ../out)" = "card/a.pgm: missing
0 of 1 files are backed up: do not erase"

# A card is restored to a home folder that has a link to the backup disk.
rm -r card
"$PROGRAM" unpack backup/card --to .
cmp ../a.pgm card/a.pgm
