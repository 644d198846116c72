#!/bin/sh
set -eu
# Runs the largest block and the most sums through the built program.

poke() { printf %s "$3" | dd of="$1" bs=1 seek=$(($2)) conv=notrunc 2> /dev/null; }

expect_differs() {
  code=0
  "$PROGRAM" check "$@" > out || code=$?
  [ "$code" = 1 ]
}

# The image is sparse, so it takes no room.
dd if=/dev/null of=image bs=1 seek=$((0x10001000)) 2> /dev/null
poke image 0x7fffff0 code
"$PROGRAM" sign image -o image.sig --block-size 128M --sums 8
poke image 0xffffffe SERIAL
"$PROGRAM" check image image.sig --ignore 0xffffffe+6 > out
grep -qxF 'block 2 (0x10000000-0x10000fff): agrees, 4 of 8 sums left' out
poke image 0x8000000 patch!
expect_differs image image.sig --ignore 0xffffffe+6
grep -qxF 'block 1 (0x8000000-0xfffffff): differs, 6 of 8 sums left' out
rm image

# All the sums but one are spent, and that one still catches a change.
seq 20000 > image
"$PROGRAM" sign image -o image.sig --block-size 128K --sums 65535
dd if=/dev/zero of=image bs=65534 count=1 conv=notrunc 2> /dev/null
"$PROGRAM" check image image.sig --ignore 0+65534 > out
grep -qF 'agrees, 1 of 65535 sums left' out
poke image 100000 x
expect_differs image image.sig --ignore 0+65534
