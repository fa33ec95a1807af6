#!/bin/sh
# Tests the built program, $PROGRAM, on a frame of 24 megapixels. It runs in an empty folder.
set -eu

"$PROGRAM" sample --to card
test "$(wc -c < card/sample-1.pgm)" -eq 48000019
