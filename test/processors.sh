#!/bin/sh
# Compares the code for each kind of processor: a development build, which has no vector code of its
# own, one without AVX-512, and the usual one. They have to write the same bytes, and read them.
set -eu
export LC_ALL=C

main="$(dirname "$0")/../src/main.stet"
stet build "$main" --dev -o scalar
stet build "$main" --no-avx512 -o narrow
stet build "$main" -o usual
grep -q avx512 /proc/cpuinfo 2> /dev/null || echo "This processor doesn't run the code for AVX-512."

# These are in version 2, apart from the first two. Most have several strips, of several blocks.
for size in 1023x1100 3001x15 1024x1100 1025x16 4097x300 6000x400 32767x33 65535x35; do
  ./usual sample --to card --width "${size%x*}" --height "${size#*x}" --seed "${size%x*}"
done

# Takes a name and a header. The pixels are on stdin.
frame() { { printf '%s\n' "$2"; cat; } > "card/$1"; }
photo() { tail -c 4800000 card/sample-6000.pgm; }

photo | frame widest 'P5 65536 36 16383'
photo | frame too-wide 'P5 65537 36 16383'
photo | frame bytes 'P5 4000 1200 255'
photo | dd conv=swab 2> /dev/null | frame swapped 'P5 6000 400 65535'
head -c 4800000 /dev/zero | tr '\0' '\377' | frame blown 'P5 6000 400 65535'

for build in scalar narrow usual; do
  "./$build" pack card/* --to "packed-$build" > /dev/null
  diff -r packed-scalar "packed-$build"
  "./$build" unpack packed-scalar/* --to "restored-$build" > /dev/null
  diff -r card "restored-$build"
done

# These bytes are part of the format. If they change, old backups may no longer unpack.
test "$(cat card/* | cksum)" = "2207814281 42634735"
test "$(cat packed-usual/* | cksum)" = "1180963207 22246703"
