#!/bin/sh
# Changes a frame on a real disk while the built program, $PROGRAM, is frozen in its backup.
set -eu

"$PROGRAM" sample --to . --seed 1
"$PROGRAM" sample --to . --seed 2 --width 3000 --height 2000

is_writing() { ls -A backup/card 2> /dev/null | grep -q 'saving~'; }

for change in cp mv; do
  # If the run gets too far before it's frozen, it's tried again.
  for attempt in $(seq 1 20); do
    rm -rf card backup
    mkdir card
    cp sample-1.pgm card/a.pgm
    STET_CORES=1 "$PROGRAM" pack card --to backup > /dev/null 2> errors &
    run=$!
    while kill -0 "$run" 2> /dev/null && ! is_writing; do :; done

    # A backup has over 19 MB, so one that has less isn't ready.
    kill -STOP "$run" 2> /dev/null && sleep 0.1 && is_writing \
      && test "$(cat backup/card/.*saving~ | wc -c)" -lt 19000000 && break
    kill -CONT "$run" 2> /dev/null || true
    wait "$run"
  done
  is_writing
  cp sample-2.pgm new
  "$change" new card/a.pgm
  kill -CONT "$run"
  wait "$run"
  test ! -s errors
  test "$(ls -A backup/card)" = a.pgm.rpk
  "$PROGRAM" verify card --in backup
done
