#!/bin/sh
set -eu
# Signs and checks an image, and gets each exit code that the commands give.
. "$(dirname "$0")/helpers.sh"

seq 100000 > image
expect_exit 0 "$PROGRAM" sign image -o image.sig

# A pipe delivers the same bytes in other pieces.
dd if=image bs=999 2> /dev/null | "$PROGRAM" sign - -o piped.sig
cmp image.sig piped.sig

cp image unit
poke unit 65532 SN-12345
expect_exit 0 "$PROGRAM" check image image.sig
expect_exit 1 "$PROGRAM" check unit image.sig
expect_exit 1 "$PROGRAM" check unit image.sig --ignore 0xfffc+7
expect_exit 3 "$PROGRAM" check unit image.sig --ignore 0xfffc+68
expect_exit 0 "$PROGRAM" check unit image.sig --ignore 0xfffc+8
expect_text out 'ignored 0xfffc-0x10003 (8 bytes in blocks 0-1): used 8 sums'

# Endless input ends the check, and a report that's lost isn't a success.
expect_exit 1 "$PROGRAM" check - image.sig < /dev/zero
expect_exit 1 "$PROGRAM" check - image.sig --locate < /dev/zero
expect_exit 2 sh -c '"$PROGRAM" check image image.sig > /dev/full'

expect_exit 2 "$PROGRAM" sign missing -o missing.sig
expect_text err 'no such file or folder'

expect_exit 0 "$PROGRAM" --help
expect_text out usage
