#!/bin/sh
# Runs large frames of awkward shapes and contents through the built program, $PROGRAM.
set -eu

# Takes a name, a header, and the most bytes that the result may have. The pixels are on stdin.
round_trip() {
  { printf '%s\n' "$2"; cat; } > "$1"
  "$PROGRAM" pack "$1" --to packed
  "$PROGRAM" unpack "packed/$1.rpk" --to restored
  cmp "$1" "restored/$1"
  test "$(wc -c < "packed/$1.rpk")" -le "$3"
  rm -r "$1" packed restored
}

"$PROGRAM" sample --to . --width 3000 --height 2000
photo() { tail -c 12000000 sample-1.pgm; }

photo | round_trip column 'P5 1 6000000 16383' 8000000
photo | round_trip row 'P5 6000000 1 16383' 7000000
photo | round_trip odd 'P5 2999 1999 16383' 9000000
photo | round_trip bytes 'P5 6000 2000 255' 12020000
head -c 48000000 /dev/zero | tr '\0' '\377' | round_trip blown 'P5 6000 4000 65535' 150000

# Compressed bytes look like noise, which mustn't grow by much.
photo | gzip -1 | head -c 6000000 | round_trip noise 'P5 2000 1500 65535' 6030000
