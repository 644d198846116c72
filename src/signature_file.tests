import codec

fn sample() -> List<u8> {
  encode(Signature.of(Layout { block_size: 4, sums_per_block: 2 }, "firmware!"))
}

// Overwrites some of the sample, and then mends its checksum.
fn forged(at: Size, bytes: [u8]) -> List<u8> {
  var file = sample()
  file[at..at + bytes.size].copy_from(bytes)
  file.store_le32(file.size - 4, crc.crc32(0, file[..file.size - 4]))
  file
}

test "the format, worked by hand" {
  file = encode(Signature.of(Layout { block_size: 4, sums_per_block: 2 }, "A"))
  expect file[..8] == "BLINDSUM".bytes
  expect codec.hex(file[8..header_size]) == "0100" + "0200" + "04000000" + "0100000000000000"
  expect codec.hex(file[header_size..]) == "41000000" + "41000000" + "e4755c85"
}

test "decoding undoes encoding" (image: List<u8>, count: u8, spare: u8) {
  sums_per_block = 1 + count % 8
  signed = Signature.of(Layout { block_size: Int(spare) + sums_per_block, sums_per_block }, image)
  expect decode(encode(signed)) == signed
}

test "the largest settings fit" {
  signed = Signature.of(Layout { block_size: 1 << 27, sums_per_block: 65_535 }, "")
  expect decode(encode(signed)) == signed
}

test "a signature with any bit flipped is refused" {
  intact = sample()
  for bit in 0..8 * intact.size {
    var file = copy intact
    file[bit / 8] ^= u8(1) << (bit % 8)
    expect decode(file) fails _
  }
}

test "a signature that's cut short or extended is refused" {
  file = sample()
  for size in 0..8 { expect decode(file[..size]) fails :not_a_signature }
  for size in 8..file.size { expect decode(file[..size]) fails :wrong_size }
  expect decode(file + [0]) fails :wrong_size
}

test "impossible numbers are refused, even with the right checksum" {
  expect decode(forged(8, [2, 0])) fails :unknown_version
  expect decode(forged(10, u16(each(0, 5)).le_bytes())) fails :out_of_range
  expect decode(forged(12, u32(each(0, 1, (1 << 27) + 1)).le_bytes())) fails :out_of_range
  expect decode(forged(16, u64.max_value().le_bytes())) fails :out_of_range
  expect decode(forged(16, u64(1 << 40).le_bytes())) fails :wrong_size
  expect decode(forged(header_size, u32(field.prime).le_bytes())) fails :out_of_range
}

// The proof stops at one byte.
test "a signature with four neighboring bytes overwritten is refused" (damage: u32, place: u8) {
  var file = sample()
  at = place % (file.size - 3)
  file.store_le32(at, file.load_le32(at) ^ max(damage, 1))
  expect decode(file) fails _
}
