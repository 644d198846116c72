// The weighted sums of a block. The byte at position i has the point generator^i, and its weight in
// sum number j is that point to the power j. Sums are numbered from 1.
import ./field { Element, exact_point, prime }

// Up to this size, every byte is proved to have a point of its own.
pub const max_block_size = 1 << 27

// The count has two bytes in a signature file.
pub const max_count = 65_535

pub type Count = Int where 1 <= it <= max_count

// What some bytes add to one of a block's sums, if they begin at `start` in that block.
pub spec fn exact_sum(bytes: [u8], start: Int, number: Int) -> Int {
  claim result >= 0

  last = bytes.last() else return 0
  at = bytes.size - 1
  exact_sum(bytes[..at], start, number) + last * exact_point((start + at) * number)
}

pub spec fn are_sums_of(sums: [Element], bytes: [u8], start: Int) -> Bool {
  every j, sum in sums { sum == exact_sum(bytes, start, j + 1) % prime }
}

pub spec fn sums_of(block: [u8], count: Int) -> [Element] {
  require count >= 0

  claim result.size == count and are_sums_of(result, block, 0)
  decreases count

  if count == 0 { return [] }
  sums_of(block, count - 1) + [Element(exact_sum(block, 0, count) % prime)]
}

pub proof fn changing_a_byte(bytes: [u8], at: Int, value: u8, number: Int) {
  require 0 <= at < bytes.size

  claim exact_sum(bytes.with_item_at(at, value), 0, number)
    == exact_sum(bytes, 0, number) + (value - bytes[at]) * exact_point(at * number)
  decreases bytes.size

  last = bytes.size - 1
  if at < last { changing_a_byte(bytes[..last], at, value, number) }
}

// Returns what some bytes add to each of a block's sums, if they begin at `start` in that block.
pub fn plain_sums(bytes: [u8], start: Size, count: Count) -> List<Element> {
  require start + bytes.size <= max_block_size

  claim result.size == count and are_sums_of(result, bytes, start)

  var sums = List<Element>()
  for j in 0..count { sums.push(plain_sum(bytes, start, j + 1)) }

  sums
}

fn plain_sum(bytes: [u8], start: Size, number: Count) -> Element {
  require start + bytes.size <= max_block_size

  claim result == exact_sum(bytes, start, number) % prime

  step = field.point(number)
  var sum: Element = 0, weight = field.point(start * number)
  for at, byte in bytes {
    invariant weight == exact_point((start + at) * number) % prime

    spec exponent = (start + at) * number
    proof power_of_sum(field.generator, exponent, number)
    sum = field.add(sum, field.multiply(byte, weight))
    weight = field.multiply(weight, step)
  }

  sum
}
