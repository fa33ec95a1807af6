#!/bin/sh
# Gives the built program, $PROGRAM, paths through links. Only it is held to package.stet's limits.
set -eu
. "$(dirname "$0")/helpers.sh"

mkdir -p home/card disk
cd home
ln -s ../disk backup
printf 'P5 4 2 255\nABCDEFGH' > ../a.pgm
cp ../a.pgm card
"$PROGRAM" pack card --to backup > /dev/null

# The backups are missing, and there's nothing more to say.
exits_with 1 "$PROGRAM" verify card --in no/such/disk > ../out 2>&1
test "$(cat ../out)" = "card/a.pgm: missing
0 of 1 files are backed up: do not erase"

# A card is restored to a home folder that has a link to the backup disk.
rm -r card
"$PROGRAM" unpack backup/card --to .
cmp ../a.pgm card/a.pgm

# However a given path leads to its files, each command does just what it does by the plain path.
# They're run in home, which is the folder that's saved in.
cd ..
mkdir -p else/card/sub
cp a.pgm else/card
echo note > else/card/sub/b
"$PROGRAM" pack else/card --to else/packed > /dev/null
outside() { find disk else -printf '%p %s %T@\n' | sort; }
outside > before

# Takes the way from home to else, and prints what's said and saved.
try_by() (
  rm -rf home
  mkdir -p home/in
  cd home
  ln -s ../else link
  ln -s link chain
  ln -s "$PWD/../else" absolute
  ln -s ../../else/card ../../else/packed in
  for command in "pack $1/card --to ." "pack $1/card/a.pgm --to ." "verify $1/card --in ." \
    "check $1/packed" "unpack $1/packed/card --to ." "unpack $1/packed/card/sub/b.rpk --to ."; do
    "$PROGRAM" $command > ../out 2>&1
    sed "s|^$1/||" ../out
  done
  find . -type f -exec cksum {} + | sort
)

try_by ../else > plain
for way in link chain absolute in link/../else ../home/link; do
  try_by "$way" > linked
  cmp plain linked
done

# Nothing is written through a link that leaves the folder.
cd home
rm -r card
ln -s ../disk card
for command in "pack link/card" "unpack link/packed/card"; do
  exits_with 1 "$PROGRAM" $command --to . > /dev/null 2>&1
done
cd ..
outside | cmp - before
