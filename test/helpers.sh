# What the shell scripts share. Each starts in an empty folder, with the built program in $PROGRAM.

# Runs a command, saves what it prints in the files out and err, and checks its exit code.
expect_exit() {
  expected_code=$1
  shift
  code=0
  "$@" > out 2> err || code=$?
  if [ "$code" != "$expected_code" ]; then
    echo "$*: expected exit code $expected_code, but got $code: $(cat out err)"
    exit 1
  fi
}

expect_text() {
  grep -qF -- "$2" "$1" || { echo "expected '$2' in $1, but got: $(cat "$1")"; exit 1; }
}

expect_line() {
  grep -qxF -- "$2" "$1" || { echo "expected the line '$2' in $1, but got: $(cat "$1")"; exit 1; }
}

# poke FILE OFFSET TEXT overwrites some of a file's bytes. The offset may be an expression.
poke() { printf %s "$3" | dd of="$1" bs=1 seek=$(($2)) conv=notrunc 2> /dev/null; }

hex() { printf 0x%x $(($1)); }

# Signs an image that has $1 blocks of the largest size and a short one. Then it writes "SERIAL"
# across the last edge, and "patch!" at the start of the block before. It leaves image and image.sig
# behind.
try_largest_blocks() {
  edge=$(($1 << 27))
  before=$((($1 - 1) << 27))

  # The image is sparse, so it takes no room.
  dd if=/dev/null of=image bs=1 seek=$((edge + 0x1000)) 2> /dev/null
  poke image 0x7fffff0 code
  expect_exit 0 "$PROGRAM" sign image -o image.sig --block-size 128M --sums 8
  poke image edge-2 SERIAL
  expect_exit 0 "$PROGRAM" check image image.sig --ignore "$(hex edge-2)+6"
  expect_line out "block $1 ($(hex edge)-$(hex edge+0xfff)): agrees, 4 of 8 sums left"
  poke image before patch!
  expect_exit 1 "$PROGRAM" check image image.sig --ignore "$(hex edge-2)+6"
  expect_line out "block $(($1 - 1)) ($(hex before)-$(hex edge-1)): differs, 6 of 8 sums left"
}
