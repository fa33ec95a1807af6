#!/bin/sh
# Repairs a card's backups with the built program, $PROGRAM, on a real disk.
set -eu
. "$(dirname "$0")/helpers.sh"
export LC_ALL=C STET_MEMORY=256M

# The video is larger than the memory, and two names leave no room for an ending.
mkdir card
"$PROGRAM" sample --to card --width 3000 --height 2000
dd of=card/video bs=1000000 seek=300 count=0 2> /dev/null
for n in $(seq 1 40); do echo "$n" > "card/$n.xmp"; done
for name in link pipe "$(printf '\377')" "$(printf '%0251d' 1)" "$(printf '%0251d' 2)"; do
  echo "$name" > "card/$name"
done
find card -printf '%p %s %T@ %C@\n' | sort > before
"$PROGRAM" pack card --to fresh > packed

cp -R fresh backup
for backup in backup/card/*; do
  printf '!' | dd of="$backup" bs=1 seek=$(($(wc -c < "$backup") - 5)) conv=notrunc 2> /dev/null
done
ln -sf ../../card/link backup/card/link.rpk
rm backup/card/pipe.rpk
mkfifo backup/card/pipe.rpk
remains=$(ls -i backup/card | awk '{ print $1 }' | sort)

exits_with 1 "$PROGRAM" pack card --to backup > out 2> errors
test "$(grep -c 'damaged.*--repair' errors)" -eq 47

# Of three runs at once, just one repairs each file.
runs=
for n in 1 2 3; do
  "$PROGRAM" pack card --to backup --repair > "out-$n" &
  runs="$runs $!"
done
for run in $runs; do wait "$run"; done
for n in 1 2 3; do sed 's/, repaired$//' "out-$n" | cmp - packed; done
test "$(cat out-* | sed -n 's/, repaired$//p' | sort)" = "$(sort packed)"

diff -r -x '*.damaged' fresh backup
test "$(ls -di backup/card/*.damaged | awk '{ print $1 }' | sort)" = "$remains"
"$PROGRAM" check backup > /dev/null
test "$("$PROGRAM" verify card --in backup)" = "47 of 47 files are backed up: safe to erase"
find card -printf '%p %s %T@ %C@\n' | sort | cmp - before

# Many small files give runs many chances to meet between a repair's two renames.
mkdir sidecars
for n in $(seq 1 200); do echo "$n" > "sidecars/$n.xmp"; done
for count in 2 2 3 8; do
  rm -rf many out-*
  mkdir -p many/sidecars
  for n in $(seq 1 200); do echo x > "many/sidecars/$n.xmp.rpk"; done
  runs=
  for n in $(seq 1 "$count"); do
    "$PROGRAM" pack sidecars --to many --repair > "out-$n" &
    runs="$runs $!"
  done
  for run in $runs; do wait "$run"; done
  test "$(cat out-* | grep -c ', repaired$')" -eq 200
  test "$(ls -A many/sidecars | wc -l)" -eq 400
  "$PROGRAM" verify sidecars --in many > /dev/null
done

# A failed command's empty output never becomes a backup.
echo x > backup/stdin.rpk
false | exits_with 1 "$PROGRAM" pack /dev/stdin --to backup --repair 2> errors
test "$(cat errors)" = "rawpack: /dev/stdin: it isn't a binary PGM (P5) file"
test "$(cat backup/stdin.rpk*)" = x
