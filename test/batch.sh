#!/bin/sh
# Runs enough files through the built program, $PROGRAM, for each core to take its own.
set -eu
. "$(dirname "$0")/helpers.sh"

# The first frame is the slowest, and the second card has a quick one of the same name.
"$PROGRAM" sample --to card --width 3000 --height 2000 --seed 10
for seed in $(seq 11 29); do
  "$PROGRAM" sample --to card --width $((1000 + 3 * seed)) --height 100 --seed "$seed"
done
"$PROGRAM" sample --to other --width 8 --height 8 --seed 10

# One core takes the files in turn, and on 16 the strips of each are spread over all of them.
for threads in 1 3 16; do
  exits_with 1 env STET_CORES=$threads "$PROGRAM" pack card/* other/* --to "packed-$threads" \
    > "out-$threads" 2> "errors-$threads"
  test "$(cut -d: -f1 "out-$threads")" = "$(ls card/*)"
  grep -q '^rawpack: other/sample-10.pgm: the folder already has a different' "errors-$threads"
  diff -r packed-1 "packed-$threads"

  STET_CORES=$threads "$PROGRAM" check packed-1/* > /dev/null
  STET_CORES=$threads "$PROGRAM" unpack packed-1/* --to "restored-$threads" > /dev/null
  diff -r card "restored-$threads"
done

# Two runs at once both succeed, and leave just the backups.
STET_CORES=2 "$PROGRAM" pack card/* --to shared > first &
first=$!
STET_CORES=2 "$PROGRAM" pack $(ls -r card/*) --to shared > second
wait "$first"
diff -r packed-1 shared

# A pipe can only be read once.
mkfifo sample-10.pgm
cat card/sample-10.pgm > sample-10.pgm &
"$PROGRAM" pack sample-10.pgm --to piped
cmp packed-1/sample-10.pgm.rpk piped/sample-10.pgm.rpk

# A frame can come from standard input, which the simulated machine has no path for.
printf 'P5 4 2 255\nABCDEFGH' \
  | exits_with 1 "$PROGRAM" pack gone.pgm /dev/stdin --to piped > out 2> errors
test "$(cat out)" = "/dev/stdin: 19 bytes raw, 73 packed (384.2%)"
grep -q 'no such file' errors
mkdir taken
printf 'P5 4 2 255\nABCDEFGX' > taken/stdin
exits_with 1 "$PROGRAM" unpack piped/stdin.rpk --to taken > out 2> errors
test ! -s out
grep -q different errors
