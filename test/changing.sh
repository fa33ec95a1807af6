#!/bin/sh
# Changes a frame on a real disk while the built program, $PROGRAM, is frozen in its backup.
set -eu
. "$(dirname "$0")/helpers.sh"

"$PROGRAM" sample --to . --seed 1
"$PROGRAM" sample --to . --seed 2 --width 3000 --height 2000

start_packing() {
  rm -rf card backup
  mkdir card
  cp sample-1.pgm card/a.pgm
  STET_CORES=1 "$PROGRAM" pack card --to backup > /dev/null 2> errors &
}

# A backup has over 19 MB, so one that has less isn't ready.
is_unfinished() {
  sleep 0.1 && is_writing backup/card && test "$(cat backup/card/.*saving~ | wc -c)" -lt 19000000
}

for change in cp mv; do
  freeze_while_writing backup/card start_packing is_unfinished
  cp sample-2.pgm new
  "$change" new card/a.pgm
  kill -CONT "$run"
  wait "$run"
  test ! -s errors
  test "$(ls -A backup/card)" = a.pgm.rpk
  "$PROGRAM" verify card --in backup
done
