#!/bin/sh
# Stops the built program, $PROGRAM, while it writes, and looks at what it leaves in the folder.
set -eu
. "$(dirname "$0")/helpers.sh"

"$PROGRAM" sample --to . --width 3000 --height 1400
"$PROGRAM" pack sample-1.pgm --to . > /dev/null
mkdir card backups
for n in $(seq 1 16); do
  ln sample-1.pgm "card/$n"
  ln sample-1.pgm.rpk "backups/$n.rpk"
done

# Takes a command and its folder.
start() {
  rm -rf out
  STET_CORES=$cores "$PROGRAM" "$1" "$2"/* --to out > /dev/null 2> errors &
}

# Takes a signal, the exit code that it should give, a command, its folder, and the one to expect.
stop() {
  freeze_while_writing out "start $3 $4"
  kill "-$1" "$run"
  kill -CONT "$run" 2> /dev/null || true
  exits_with "$2" wait "$run"
  test ! -s errors

  # Whatever has its name is whole. Only a kill may leave anything else, and that's hidden.
  for name in $(ls out); do cmp "out/$name" "$5/$name"; done
  test "$1" = KILL || test "$(ls -A out)" = "$(ls out)"

  # Running it again finishes the work, and leaves nothing hidden.
  STET_CORES=$cores "$PROGRAM" "$3" "$4"/* --to out > /dev/null
  diff -r out "$5"
}

# On 4 cores each takes its own files, and on 16 they share the strips of one.
for cores in 1 4 16; do
  stop TERM 143 pack card backups
  stop HUP 129 unpack backups card
  stop KILL 137 pack card backups
done
