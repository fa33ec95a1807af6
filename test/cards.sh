#!/bin/sh
# Backs up a card with the built program, $PROGRAM, for what a simulated disk can't show.
set -eu
. "$(dirname "$0")/helpers.sh"
export LC_ALL=C STET_MEMORY=256M

# The videos are larger than the memory, and two of them begin like frames.
mkdir -p card/DCIM/100 card/DCIM/101 card/empty
"$PROGRAM" sample --to card/DCIM/100 --width 3000 --height 2000
video() { printf "$2" > "card/$1"; dd of="card/$1" bs=1000000 seek=300 count=0 2> /dev/null; }
video a.mov 'moov'
video b.mov 'P5 is not a header'
video c.mov 'P5 #'
for n in $(seq 1 300); do echo "$n" > "card/DCIM/101/$n.xmp"; done
echo odd > "card/$(printf '\377 isn\047t UTF-8')"
echo odd > "card/$(printf '\364\217\277\277 sorts before that')"
echo long > "card/$(printf '%0251d' 0)"
find card -printf '%p %s %T@ %C@\n' | sort > before

"$PROGRAM" pack card --to backup > packed
test "$(wc -l < packed)" -eq 307
tail -n 2 packed | head -n 1 | grep -q 'sorts before that: 4 bytes stored$'
test "$(wc -c < backup/card/a.mov.rpk)" -le 300000100
test "$("$PROGRAM" verify card --in backup)" = "307 of 307 files are backed up: safe to erase"
find card -printf '%p %s %T@ %C@\n' | sort | cmp - before

"$PROGRAM" unpack backup/card --to restored > /dev/null
rmdir card/empty
diff -r card restored/card
rm -r restored

# A frame packs to the same bytes as when it's named.
"$PROGRAM" pack card/DCIM/100/sample-1.pgm --to named > /dev/null
cmp named/sample-1.pgm.rpk backup/card/DCIM/100/sample-1.pgm.rpk

# A signal stops a video part way, and leaves nothing of it.
mkdir endless
dd of=endless/video bs=1000000 seek=4000 count=0 2> /dev/null
"$PROGRAM" pack endless --to stopped > out 2>&1 &
run=$!
until is_writing stopped/endless; do kill -0 "$run"; done
kill -TERM "$run"
exits_with 143 wait "$run"
test ! -s out
test -z "$(ls -A stopped/endless)"

# The last byte of a video counts, and a pipe is never opened.
printf x | dd of=card/a.mov bs=1 seek=299999999 conv=notrunc 2> /dev/null
mkfifo card/pipe
exits_with 1 "$PROGRAM" verify card --in backup > out 2> errors
test "$(cat out)" = "card/a.mov: differs
306 of 307 files are backed up: do not erase"
test "$(cat errors)" = "rawpack: card/pipe: it's a pipe, not a plain file"
