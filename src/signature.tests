type Small = Int where 1 <= it <= 12

test "each block is summed by itself, and the last may be short" {
  signature = Signature.of(Layout { block_size: 3, sums_per_block: 2 }, "abcabcA")
  expect signature.image_size == 7 and signature.sums.size == 6
  expect signature.block_sums(each(0, 1)) == sums.plain_sums("abc", 0, 2)
  expect signature.block_sums(2) == [65, 65]
}

test "an empty image has no blocks" {
  expect Signature.of(Layout { block_size: 3, sums_per_block: 2 }, "").sums == []
}

test "it doesn't matter where the image is cut" (
  pieces: List<List<u8>>,
  size: Small,
  count: Small,
) {
  layout = Layout { block_size: size, sums_per_block: min(count, size) }
  summer = Summer(layout)
  var builder = Builder(layout), image = List<u8>()
  for bytes in pieces {
    builder.add(summer.piece(image.size, bytes))
    image.extend(bytes)
  }

  var expected = List<Element>()
  for block in image.chunks(size) { expected.append(sums.plain_sums(block, 0, min(count, size))) }
  expect builder.finish() == Signature { layout, image_size: image.size, sums: expected }
}
