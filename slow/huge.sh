#!/bin/sh
set -eu
# Runs an image of over 4 GiB, and the slowest locating, through an optimized $PROGRAM. Start it in
# an empty folder.

poke() { printf %s "$3" | dd of="$1" bs=1 seek=$(($2)) conv=notrunc 2> /dev/null; }

expect_differs() {
  code=0
  "$PROGRAM" check "$@" > out || code=$?
  [ "$code" = 1 ]
}

# The image is sparse, so it takes no room.
dd if=/dev/null of=image bs=1 seek=$((0x100001000)) 2> /dev/null
poke image 0x7fffff0 code
"$PROGRAM" sign image -o image.sig --block-size 128M --sums 8
poke image 0xfffffffe SERIAL
"$PROGRAM" check image image.sig --ignore 0xfffffffe+6 > out
grep -qxF 'block 32 (0x100000000-0x100000fff): agrees, 4 of 8 sums left' out
poke image 0xf8000000 patch!
expect_differs image image.sig --ignore 0xfffffffe+6
grep -qxF 'block 31 (0xf8000000-0xffffffff): differs, 6 of 8 sums left' out
expect_differs image image.sig --ignore 0xf8000000+4 --locate
grep -qxF 'changed 0x100000000-0x100000003 (4 bytes in block 32): was 00 00 00 00, now 52 49 41 4c' out
grep -qxF 'not located in block 31: at least 3 bytes changed' out
rm image

# The most sums there can be locate the most bytes.
head -c 131072 /dev/zero > image
"$PROGRAM" sign image -o image.sig --block-size 128K --sums 65535
yes | head -c 32767 | dd of=image bs=1 seek=98305 conv=notrunc 2> /dev/null
expect_differs image image.sig --locate
grep -qxF 'to ignore the located bytes, add: --ignore 0x18001-0x1ffff' out

"$(dirname "$0")/../test/locate.py" --slow
"$(dirname "$0")/../test/other_size.py" --slow
