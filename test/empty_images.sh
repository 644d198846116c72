#!/bin/sh
set -eu
# Gives both commands an image with no bytes, as a file and as each kind of stream.
. "$(dirname "$0")/helpers.sh"

: > empty
echo short > short
expect_exit 0 "$PROGRAM" sign empty -o empty.sig
expect_exit 0 "$PROGRAM" sign short -o short.sig

# No kind of stream is signed if it gives no bytes, but each can be checked.
mkfifo fifo
for stream in \
  'cat missing 2> /dev/null | RUN -' ': | RUN /dev/stdin' \
  ': > fifo & RUN fifo' ': > fifo & RUN - < fifo' \
  'RUN /dev/null' 'RUN - < /dev/null' \
  'RUN - <> empty' 'exec < short; cat > /dev/null; RUN -'
do
  cp short.sig old.sig
  for name in old.sig new.sig /dev/stdout; do
    expect_exit 2 sh -c "RUN() { \"\$PROGRAM\" sign \$1 -o $name; }; $stream"
    expect_text err empty
    cmp short.sig old.sig
    test ! -e new.sig
    test ! -s out
  done

  expect_exit 0 sh -c "RUN() { \"\$PROGRAM\" check \$1 empty.sig; }; $stream"
done

# An empty file is signed however it's given, and so is a stream of one byte.
for name in empty - /dev/stdin; do
  "$PROGRAM" sign "$name" -o /dev/stdout < empty | cmp - empty.sig
done
echo | "$PROGRAM" sign - -o old.sig
