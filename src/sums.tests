// The expected numbers were worked out in Python, from the formula.
test "known sums" {
  expect plain_sums("", 0, 2) == [0, 0]
  expect plain_sums("A", 0, 2) == [65, 65]
  expect plain_sums("firmware", 0, 3) == [616113626, 1596878670, 86647386]
  expect plain_sums("end", max_block_size - 3, 2) == [49267423, 1679725313]
}

test "a block's sums are those of its parts, added up" (front: List<u8>, back: List<u8>) {
  whole = plain_sums(front + back, 0, 3)
  front_sums = plain_sums(front, 0, 3)
  back_sums = plain_sums(back, front.size, 3)
  for j in 0..3 { expect whole[j] == field.add(front_sums[j], back_sums[j]) }
}
