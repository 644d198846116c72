#!/bin/sh
set -eu
# Makes --out lead to the image itself, by links and redirections, and checks that it's kept.
. "$(dirname "$0")/helpers.sh"

seq 100000 > image
expect_exit 0 "$PROGRAM" sign image -o image.sig

ln -s image link
expect_exit 2 "$PROGRAM" sign image -o link
expect_exit 2 "$PROGRAM" sign - -o image < link
seq 100000 | cmp - image

# An image on standard input is kept even if it's a file that --out may otherwise replace.
: > empty
for original in empty image.sig; do
  cp "$original" own
  ln -f own hard
  ln -sf own soft
  for name in own hard soft; do
    expect_exit 2 "$PROGRAM" sign - -o "$name" < own
    expect_text err 'is the image itself'
    expect_exit 2 "$PROGRAM" sign - -o "$name" <> own
    expect_text err 'is the image itself'
    { dd bs=1 count=1 > /dev/null 2>&1; expect_exit 2 "$PROGRAM" sign - -o "$name"; } < own
    expect_text err 'is the image itself'
    cmp "$original" "$name"
  done

  expect_exit 2 sh -c 'cat own | "$PROGRAM" sign - -o own'
  cmp "$original" own

  # A copy is another file.
  expect_exit 0 "$PROGRAM" sign - -o own < "$original"
  expect_exit 0 "$PROGRAM" check "$original" own
done
