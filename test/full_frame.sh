#!/bin/sh
# Tests the built program, $PROGRAM, on a frame of 24 megapixels. It runs in an empty folder.
set -eu

"$PROGRAM" sample --to card
test "$(wc -c < card/sample-1.pgm)" -eq 48000019

# The packed file is the same for any number of threads, and any number can unpack it.
for threads in 1 2 3 8; do
  STET_CORES=$threads "$PROGRAM" pack card/sample-1.pgm --to "packed-$threads"
  cmp packed-1/sample-1.pgm.rpk "packed-$threads/sample-1.pgm.rpk"
  STET_CORES=$threads "$PROGRAM" unpack packed-1/sample-1.pgm.rpk --to restored
  cmp card/sample-1.pgm restored/sample-1.pgm
  rm -r restored
done

# It packs to 40.5%. Without either predictor, or with the gaps left open, it's well above this.
test "$(wc -c < packed-1/sample-1.pgm.rpk)" -lt 19500000

# The built program's vector code reads and writes the same bytes as the backups in src/golden.
for name in version-1 version-2; do
  cp "$(dirname "$0")/../src/golden/$name.rpk" .
  "$PROGRAM" unpack "$name.rpk" --to old
  "$PROGRAM" pack "old/$name" --to old
  cmp "$name.rpk" "old/$name.rpk"
done
