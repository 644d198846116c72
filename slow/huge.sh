#!/bin/sh
set -eu
# Runs an image of over 4 GiB, and the slowest locating, through an optimized $PROGRAM. Start it in
# an empty folder.
tests="$(dirname "$0")/../test"
. "$tests/helpers.sh"

try_largest_blocks 32
expect_exit 1 "$PROGRAM" check image image.sig --ignore 0xf8000000+4 --locate
expect_line out 'changed 0x100000000-0x100000003 (4 bytes in block 32): was 00 00 00 00, now 52 49 41 4c'
expect_line out 'not located in block 31: at least 3 bytes changed'
rm image

# The most sums there can be locate the most bytes.
head -c 131072 /dev/zero > image
expect_exit 0 "$PROGRAM" sign image -o image.sig --block-size 128K --sums 65535
yes | head -c 32767 | dd of=image bs=1 seek=98305 conv=notrunc 2> /dev/null
expect_exit 1 "$PROGRAM" check image image.sig --locate
expect_line out 'to ignore the located bytes, add: --ignore 0x18001-0x1ffff'

"$tests/locate.py" --slow
"$tests/other_size.py" --slow
