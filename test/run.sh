#!/bin/sh
set -eu
# Tests the output and exit codes of the built program, $PROGRAM. It runs in an empty folder.

# Runs a command, saves what it prints in the files out and err, and checks its exit code.
expect_exit() {
  expected_code=$1
  shift
  code=0
  "$@" > out 2> err || code=$?
  if [ "$code" != "$expected_code" ]; then
    echo "$*: expected exit code $expected_code, but got $code: $(cat out err)"
    exit 1
  fi
}

expect_text() {
  grep -qF -- "$2" "$1" || { echo "expected '$2' in $1, but got: $(cat "$1")"; exit 1; }
}

seq 100000 > image
expect_exit 0 "$PROGRAM" sign image -o image.sig

# A pipe delivers the same bytes in other pieces.
dd if=image bs=999 2> /dev/null | "$PROGRAM" sign - -o piped.sig
cmp image.sig piped.sig

ln -s image link
expect_exit 2 "$PROGRAM" sign image -o link
expect_exit 2 "$PROGRAM" sign - -o image < link
seq 100000 | cmp - image

expect_exit 2 "$PROGRAM" sign missing -o missing.sig
expect_text err 'no such file or folder'

expect_exit 0 "$PROGRAM" --help
expect_text out usage
