#!/bin/sh
set -eu
# Tests the output and exit codes of the built program.
. "$(dirname "$0")/helpers.sh"

seq 100000 > image
expect_exit 0 "$PROGRAM" sign image -o image.sig

# A pipe delivers the same bytes in other pieces.
dd if=image bs=999 2> /dev/null | "$PROGRAM" sign - -o piped.sig
cmp image.sig piped.sig

cp image unit
poke unit 65532 SN-12345
expect_exit 0 "$PROGRAM" check image image.sig
expect_exit 1 "$PROGRAM" check unit image.sig
expect_exit 1 "$PROGRAM" check unit image.sig --ignore 0xfffc+7
expect_exit 3 "$PROGRAM" check unit image.sig --ignore 0xfffc+68
expect_exit 0 "$PROGRAM" check unit image.sig --ignore 0xfffc+8
expect_text out 'ignored 0xfffc-0x10003 (8 bytes in blocks 0-1): used 8 sums'

# Endless input ends the check, and a report that's lost isn't a success.
expect_exit 1 "$PROGRAM" check - image.sig < /dev/zero
expect_exit 1 "$PROGRAM" check - image.sig --locate < /dev/zero
expect_exit 2 sh -c '"$PROGRAM" check image image.sig > /dev/full'

ln -s image link
expect_exit 2 "$PROGRAM" sign image -o link
expect_exit 2 "$PROGRAM" sign - -o image < link
seq 100000 | cmp - image
expect_exit 2 "$PROGRAM" sign image -o /dev/null
expect_text err 'is a device'
"$PROGRAM" sign image -o /dev/stdout | cmp - image.sig

# A signature isn't printed onto an older one.
echo short > short
for target in '/dev/stdout >>' '/dev/fd/1 >>' '/dev/stderr 2>>' '/dev/stdout 1<>'; do
  cp image.sig old.sig
  expect_exit 2 sh -c "\"\$PROGRAM\" sign short -o $target old.sig"
  cmp image.sig old.sig
done
expect_text err 'would print onto an older signature'

# An image on standard input is kept even if it's a file that --out may otherwise replace.
: > empty
for original in empty image.sig; do
  cp "$original" own
  ln -f own hard
  ln -sf own soft
  for name in own hard soft; do
    expect_exit 2 "$PROGRAM" sign - -o "$name" < own
    expect_text err 'is the image itself'
    expect_exit 2 "$PROGRAM" sign - -o "$name" <> own
    expect_text err 'is the image itself'
    { dd bs=1 count=1 > /dev/null 2>&1; expect_exit 2 "$PROGRAM" sign - -o "$name"; } < own
    expect_text err 'is the image itself'
    cmp "$original" "$name"
  done

  expect_exit 2 sh -c 'cat own | "$PROGRAM" sign - -o own'
  cmp "$original" own

  # A copy is another file.
  expect_exit 0 "$PROGRAM" sign - -o own < "$original"
  expect_exit 0 "$PROGRAM" check "$original" own
done

# No kind of stream is signed if it gives no bytes, but each can be checked.
"$PROGRAM" sign empty -o empty.sig
mkfifo fifo
for stream in \
  'cat missing 2> /dev/null | RUN -' ': | RUN /dev/stdin' \
  ': > fifo & RUN fifo' ': > fifo & RUN - < fifo' \
  'RUN /dev/null' 'RUN - < /dev/null' \
  'RUN - <> empty' 'exec < short; cat > /dev/null; RUN -'
do
  cp image.sig old.sig
  for name in old.sig new.sig /dev/stdout; do
    expect_exit 2 sh -c "RUN() { \"\$PROGRAM\" sign \$1 -o $name; }; $stream"
    expect_text err empty
    cmp image.sig old.sig
    test ! -e new.sig
    test ! -s out
  done

  expect_exit 0 sh -c "RUN() { \"\$PROGRAM\" check \$1 empty.sig; }; $stream"
done

# An empty file is signed however it's given, and so is a stream of one byte.
for name in empty - /dev/stdin; do
  "$PROGRAM" sign "$name" -o /dev/stdout < empty | cmp - empty.sig
done
echo | "$PROGRAM" sign - -o old.sig

expect_exit 2 "$PROGRAM" sign missing -o missing.sig
expect_text err 'no such file or folder'

expect_exit 0 "$PROGRAM" --help
expect_text out usage
