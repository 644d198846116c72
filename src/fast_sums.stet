// The same sums as `sums.plain_sums`, in vector code.
//
// Moving some bytes along by n positions multiplies their sum j by point(n * j). So one small table
// has the weights for any tile of 256 bytes, and Horner's rule joins the tiles, from the last to
// the first. Each weight is split into two 16-bit halves, which makes a tile's sums plain dot
// products, and there's only one reduction for each tile.
import ./field { Element, prime }
import ./sums { Count, max_block_size }

// This is the most for which a dot product fits in an i32: 256 * 255 * 2^15 < 2^31.
const tile_size = 256

// A group of sums is worked out together, one in each lane.
const lanes = 16

// The tiles of a stripe are worked on together, so that each weight is loaded once for all of them.
const stripe_tiles = 4
const stripe_size = stripe_tiles * tile_size

// Montgomery's reduction divides by 2^32, so every constant here has been multiplied by that.
const radix: Element = u32((1 << 32) % prime)

// This times the prime is -1, modulo 2^32.
const negative_inverse: u32 = prime - 2

// For each pair of bytes in a tile, a row has the two weights' halves side by side in each lane.
type Row = [i16; 2 * lanes]

// The rows are in Lists because arrays were copied to the stack for each call.
type Group { low: List<Row>, high: List<Row>, tile_step: [u32; lanes] }
  where low.size == tile_size / 2 and high.size == tile_size / 2

pub type Weights { count: Count, groups: List<Group> }

pub fn Weights.new(count: Count) -> Weights {
  Weights { count, groups: List.filled_by(count.ceil_div(lanes), i => Group(1 + i * lanes)) }
}

fn Group.new(first_number: Size) -> Group {
  zeros = List.filled(tile_size / 2, [i16(0); 2 * lanes])
  var group = Group { low: zeros, high: zeros, tile_step: [0; lanes] }
  for lane in 0..lanes {
    step = field.point(first_number + lane)
    var weight = radix
    for at in 0..tile_size {
      low = i16.wrap(weight)
      group.low[at / 2][2 * lane + at % 2] = low
      group.high[at / 2][2 * lane + at % 2] = i16((Int(weight) - low) >> 16)
      weight = field.multiply(weight, step)
    }

    group.tile_step[lane] = weight
  }

  group
}

// Returns what some bytes add to each of a block's sums, if they begin at `start` in that block.
pub fn Weights.sums(self, bytes: [u8], start: Size) -> List<Element> {
  require start + bytes.size <= max_block_size

  var result = List<Element>()
  for group in @groups {
    result.extend(group.sums(bytes).map(sum => Element(sum % prime)))
  }

  result.truncate(@count)

  if start > 0 {
    step = field.point(start)
    var factor = step
    for edit sum in result {
      sum = field.multiply(sum, factor)
      factor = field.multiply(factor, step)
    }
  }

  result
}

// The results aren't fully reduced.
simd fn Group.sums(self, bytes: [u8]) -> [u32; lanes] {
  var totals = [u32(0); lanes], stripe = [i16(0); stripe_size]

  // The last stripe is padded with zeros, which add nothing.
  whole = bytes.size / stripe_size
  if whole * stripe_size < bytes.size {
    for i, byte in bytes[whole * stripe_size..] { stripe[i] = byte }
    @prepend(stripe, edit totals)
  }

  for index in reverse 0..whole {
    source = bytes[index * stripe_size..(index + 1) * stripe_size]
    for i in 0..stripe_size { stripe[i] = source[i] }
    @prepend(stripe, edit totals)
  }

  totals
}

// Turns the sums of some bytes into those of the stripe followed by those bytes. The operators that
// wrap only keep guards out of the loop, and nothing overflows.
inline fn Group.prepend(self, stripe: [i16; stripe_size], edit totals: [u32; lanes]) {
  var low = [[i32(0); lanes]; stripe_tiles], high = [[i32(0); lanes]; stripe_tiles]
  for pair in 0..tile_size / 2 {
    for tile in 0..stripe_tiles {
      a = i32(stripe[tile * tile_size + 2 * pair])
      b = i32(stripe[tile * tile_size + 2 * pair + 1])
      for k in 0..lanes {
        low[tile][k] =
          low[tile][k] +% (i32(@low[pair][2 * k]) *% a +% i32(@low[pair][2 * k + 1]) *% b)
      }

      for k in 0..lanes {
        high[tile][k] =
          high[tile][k] +% (i32(@high[pair][2 * k]) *% a +% i32(@high[pair][2 * k + 1]) *% b)
      }
    }
  }

  for tile in reverse 0..stripe_tiles {
    for k in 0..lanes {
      dot = u64.wrap((Int(high[tile][k]) << 16) + low[tile][k])
      totals[k] = reduce(u64(totals[k]) * u64(@tile_step[k]) +% dot)
    }
  }
}

// Divides by 2^32 in the field. Here n is below 2^32 * prime + 2^47, so the result is below
// 2 * prime + 2^15, which fits.
inline fn reduce(n: u64) -> u32 {
  multiple = u32.wrap(n) *% negative_inverse
  u32.wrap((n +% u64(multiple) * prime) >> 32)
}
