import sim

fn expect_plain_answer(bytes: [u8], start: Size, count: Count) {
  expect Weights(count).sums(bytes, start) == sums.plain_sums(bytes, start, count)
}

test "matches the plain sums at the edges of tiles, stripes and groups" {
  size = each(0, 1, 255, 256, 257, 1023, 1024, 1025, 2048, 3333)
  bytes = List.filled_by(size, i => u8.wrap(i * i / 7 + 1))
  expect_plain_answer(bytes, each(0, max_block_size - size), each(1, 16, 17))
}

test "matches the plain sums on any bytes" (bytes: List<u8>) {
  padded = List.filled(Sim.below(2 * stripe_size), u8(sim.one_of([0, 255]))) + bytes
  expect_plain_answer(padded, Sim.below(max_block_size - padded.size + 1), 1 + Sim.below(20))
}

test "the bytes that make a dot product largest, or smallest, don't overflow it" {
  group = Group(1)
  lane = each(0, 7, 15)
  sign = each(-1, 0, 1)
  bytes = List.filled_by(3 * stripe_size, i => {
    at = i % tile_size
    if Int(group.low[at / 2][2 * lane + at % 2]) * sign >= 0 { u8(255) } else { 0 }
  })

  expect_plain_answer(bytes, 0, lanes)
}
