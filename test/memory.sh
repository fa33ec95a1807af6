#!/bin/sh
# Gives the built program, $PROGRAM, files that would take more memory than it has.
set -eu
. "$(dirname "$0")/helpers.sh"
export STET_MEMORY=256M STET_CORES=2

"$PROGRAM" sample --to . --width 3000 --height 2000
"$PROGRAM" pack sample-1.pgm --to . > /dev/null

# Takes a command, a file that it has to refuse, and one that it still has to save.
refuses() {
  rm -rf out
  exits_with 1 "$PROGRAM" "$1" "$2" "$3" --to out > /dev/null 2> errors
  grep -q "^rawpack: $2: it would take too much memory" errors
  test "$(ls -A out | wc -l)" -eq 1
}

# This says that it has one row of 2^36 pixels, in 2^25 bytes. gzip finds its checksum.
{
  printf 'RPK\001\027P5 68719476736 1 65535\n\000\001\001\020\000\000\000\000\200\200\200\020'
  head -c 33554432 /dev/zero
} > unsealed
{ cat unsealed; gzip -1 < unsealed | tail -c 8 | head -c 4; } > forged.rpk
refuses unpack forged.rpk sample-1.pgm.rpk

# A pipe is held whole, and so is a header whose end can't be found.
head -c 200000000 /dev/zero | refuses pack /dev/stdin sample-1.pgm
printf 'P5 #' > endless
dd of=endless bs=1000000 seek=200 count=0 2> /dev/null
refuses pack endless sample-1.pgm

# A frame of the usual shape is never held whole, so it can be larger than the memory.
printf 'P5 15000 10000 65535\n' > large
dd of=large bs=1 seek=300000021 count=0 2> /dev/null
"$PROGRAM" pack large --to out
"$PROGRAM" check out/large.rpk
