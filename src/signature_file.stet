// A signature as it's published. Numbers are little-endian.
//
//   8 bytes   "BLINDSUM"
//   2 bytes   the format's version, which is 1
//   2 bytes   the number of sums for each block
//   4 bytes   the size of a block
//   8 bytes   the size of the image
//   4 bytes   for each sum of each block, in order
//   4 bytes   the CRC-32 of all the above, so that damage here isn't blamed on the image
import crc
import ./field { Element }
import ./signature { BlockSize, Layout, Signature }

const magic = "BLINDSUM"
const version = 1
pub const header_size = 24

pub table Invalid | message: Str {
  not_a_signature | "it isn't a signature"
  unknown_version | "the signature is of an unknown version"
  wrong_size      | "the signature is damaged: it's too short or too long"
  wrong_checksum  | "the signature is damaged: its own checksum is wrong"
  out_of_range    | "the signature is damaged: it has an impossible number"
}

pub data Header { layout: Layout, image_size: Size, file_size: Size }

// Whether a file has this signature, in the format above.
pub spec fn spells(file: [u8], signed: Signature) -> Bool {
  file.size == header_size + 4 * signed.sums.size + 4
    and has_header(file, signed.layout, signed.image_size)
    and (every i, sum in signed.sums { file.le32(header_size + 4 * i) == sum })
    and file.le32(file.size - 4) == crc.crc32_of(0, file[..file.size - 4])
}

pub spec fn has_header(file: [u8], layout: Layout, image_size: Int) -> Bool {
  file.starts_with(magic)
    and file.le16(8) == version
    and (file.le16(10) is some(count) and count == layout.sums_per_block)
    and (file.le32(12) is some(block_size) and block_size == layout.block_size)
    and (file.le64(16) is some(size) and size == image_size)
}

// Whether a file has a header, and just the room for its sums and checksum, which may be damaged.
pub spec fn has_shape(file: [u8]) -> Bool {
  any header: Header {
    has_header(file, header.layout, header.image_size)
      and file.size
        == header_size
          + 4 * header.layout.block_count(header.image_size) * header.layout.sums_per_block
          + 4
  }
}

pub fn encode(signed: Signature) -> List<u8> {
  claim spells(result, signed)

  var file = copy magic.bytes
  file.put_le16(version)
  file.put_le16(u16(signed.layout.sums_per_block))
  file.put_le32(u32(signed.layout.block_size))
  file.put_le64(u64(signed.image_size))
  for done, sum in signed.sums {
    invariant file.size == header_size + 4 * done
      and has_header(file, signed.layout, signed.image_size)
    invariant every i in 0..done { file.le32(header_size + 4 * i) == signed.sums[i] }

    file.put_le32(sum)
  }

  file.put_le32(crc.crc32(0, file))
  file
}

// Reads the start of a file, which says how much more there is to read.
pub fn decode_header(file: [u8]) -> Header fails Invalid {
  claim never panics

  if not file.starts_with(magic) { fail :not_a_signature }
  if file.size < header_size { fail :wrong_size }
  if file.load_le16(8) != version { fail :unknown_version }

  sums_per_block = Int(file.load_le16(10))
  block_size = BlockSize.of(file.load_le32(12)) else fail :out_of_range
  if not (1 <= sums_per_block <= block_size) { fail :out_of_range }

  layout = Layout { block_size, sums_per_block }
  image_size = Size.of(file.load_le64(16)) else fail :out_of_range
  sum_count = i128(layout.block_count(image_size)) * sums_per_block
  file_size = Size.of(header_size + 4 * sum_count + 4) else fail :out_of_range
  Header { layout, image_size, file_size }
}

// The size of a signature that begins with these bytes, if one can.
pub fn declared_size(start: [u8]) -> Size? {
  claim every file: List<u8> {
    if file.starts_with(start) and result == file.size { has_shape(file) }
  }

  header = decode_header(start) catch _ { return none }
  header.file_size
}

pub fn decode(file: [u8]) -> Signature fails Invalid {
  claim never panics
  claim if succeeds { spells(file, result) }
  claim every signed: Signature {
    if spells(file, signed) { succeeds and result == signed }
  }

  header = decode_header(file)
  if file.size != header.file_size { fail :wrong_size }

  end = file.size - 4
  if file.load_le32(end) != crc.crc32(0, file[..end]) { fail :wrong_checksum }

  var sums = List<Element>()
  for i in 0..(end - header_size) / 4 {
    invariant sums.size == i and every k, sum in sums { file.le32(header_size + 4 * k) == sum }

    sums.push(Element.of(file.load_le32(header_size + 4 * i)) else fail :out_of_range)
  }

  Signature { layout: header.layout, image_size: header.image_size, sums }
}

pub proof fn decoding_undoes_encoding(signed: Signature) { claim decode(encode(signed)) == signed }

pub proof fn a_changed_byte_is_refused(file: [u8], signed: Signature, damaged: [u8], at: Size) {
  require spells(file, signed), damaged.size == file.size, at < file.size, damaged[at] != file[at]
  require every i in 0..file.size { i == at or damaged[i] == file[i] }

  claim decode(damaged) fails _

  end = file.size - 4
  if at < end { crc.crc32_shows_change(0, file[..end], at, damaged[at]) }
}

pub proof fn a_cut_or_extended_file_is_refused(file: [u8], signed: Signature, damaged: [u8]) {
  require spells(file, signed), damaged.size != file.size
  require damaged.is_prefix_of(file) or file.is_prefix_of(damaged)

  claim decode(damaged) fails _
}
