#!/bin/sh
set -eu
# Runs the largest block and the most sums through the built program.
. "$(dirname "$0")/helpers.sh"

try_largest_blocks 2
rm image

# All the sums but one are spent, and that one still catches a change.
seq 20000 > image
expect_exit 0 "$PROGRAM" sign image -o image.sig --block-size 128K --sums 65535
dd if=/dev/zero of=image bs=65534 count=1 conv=notrunc 2> /dev/null
expect_exit 0 "$PROGRAM" check image image.sig --ignore 0+65534
expect_text out 'agrees, 1 of 65535 sums left'
poke image 100000 x
expect_exit 1 "$PROGRAM" check image image.sig --ignore 0+65534
