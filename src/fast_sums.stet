// The same sums as `sums.plain_sums`, in vector code.
//
// Moving some bytes along by n positions multiplies their sum j by point(n * j). So one small table
// has the weights for any tile of 256 bytes, and Horner's rule joins the tiles, from the last to
// the first. Each weight is split into two 16-bit halves, which makes a tile's sums plain dot
// products, and there's only one reduction for each tile.
part proofs/fast_sums

import ./field { Element, congruent_products, exact_point, prime }
import ./sums { Count, are_sums_of, exact_sum, max_block_size }

// This is the most for which a dot product fits in an i32: 256 * 255 * 2^15 < 2^31.
const tile_size = 256

// A group of sums is worked out together, one in each lane.
const lanes = 16

// The tiles of a stripe are worked on together, so that each weight is loaded once for all of them.
const stripe_tiles = 4
const stripe_size = stripe_tiles * tile_size

// A stripe's bytes, widened for the dot products.
type Stripe = [i16; stripe_size]

// For each pair of bytes in a tile, a row has the two weights' halves side by side in each lane.
type Row = [i16; 2 * lanes]

// The rows are in Lists because arrays were copied to the stack for each call.
type Rows = List<Row> where it.size == tile_size / 2

// The weights for the sums from `first_number` on.
type Group { first_number: Size, low: Rows, high: Rows, tile_step: [u32; lanes] }
  claim every lane in 0..lanes {
    has_weights(@low, @high, lane, @first_number + lane, tile_size)
      and @tile_step[lane] == weight(tile_size, @first_number + lane)
  }

pub type Weights { pub readonly count: Count, groups: List<Group> }
  claim @groups.size == @count.ceil_div(lanes)
  claim every i, group in @groups { group.first_number == 1 + i * lanes }

pub fn Weights.new(count: Count) -> Weights {
  claim result.count == count

  Weights { count, groups: List.filled_by(count.ceil_div(lanes), i => Group(1 + i * lanes)) }
}

fn Group.new(first_number: Count) -> Group {
  claim result.first_number == first_number

  zeros = List.filled(tile_size / 2, [i16(0); 2 * lanes])
  var low = copy zeros, high = copy zeros, tile_step = [u32(0); lanes]
  for lane in 0..lanes {
    tile_step[lane] = fill_lane(edit low, edit high, lane, first_number + lane)
  }

  Group { first_number, low, high, tile_step }
}

// Writes a tile's weights for one sum, and returns the weight that would come next.
fn fill_lane(edit low: List<Row>, edit high: List<Row>, lane: Size, number: Size) -> Element {
  require low.size == tile_size / 2, high.size == tile_size / 2, lane < lanes

  claim low.size == tile_size / 2 and high.size == tile_size / 2
  claim has_weights(low, high, lane, number, tile_size) and result == weight(tile_size, number)
  claim has_same_lanes(low, old low, lane) and has_same_lanes(high, old high, lane)

  step = field.point(number)
  var next = field.radix
  for at in 0..tile_size {
    invariant has_weights(low, high, lane, number, at) and next == weight(at, number)

    low_half = i16.wrap(next)
    low[at / 2][2 * lane + at % 2] = low_half
    high[at / 2][2 * lane + at % 2] = i16((Int(next) - low_half) >> 16)
    proof next_weight(at, number)
    next = field.multiply(next, step)
  }

  next
}

// Returns what some bytes add to each of a block's sums, if they begin at `start` in that block.
pub fn Weights.sums(self, bytes: [u8], start: Size) -> List<Element> {
  require start + bytes.size <= max_block_size

  claim result.size == @count and are_sums_of(result, bytes, start)
  claim never panics except ["deep recursion"]  // `field.point` goes under 30 levels deep.

  var sums = List<Element>()
  for i, group in @groups {
    invariant sums.size == i * lanes and are_sums_of(sums, bytes, 0)

    sums.extend(group.sums(bytes).map(sum => Element(sum % prime)))
  }

  sums.truncate(@count)

  if start > 0 {
    step = field.point(start)
    var factor = step
    for j in 0..sums.size {
      invariant sums.size == @count and factor == exact_point(start * (j + 1)) % prime

      proof moving_scales_a_sum(bytes, start, j + 1)
      proof power_of_sum(field.generator, start * (j + 1), start)
      sums[j] = field.multiply(sums[j], factor)
      factor = field.multiply(factor, step)
    }
  }

  sums
}

// The results aren't fully reduced.
simd fn Group.sums(self, bytes: [u8]) -> [u32; lanes] {
  require bytes.size <= max_block_size

  claim every k in 0..lanes {
    result[k] % prime == exact_sum(bytes, 0, @first_number + k) % prime
  }

  claim never panics

  var totals = [u32(0); lanes], stripe = [i16(0); stripe_size]

  // The last stripe is padded with zeros, which add nothing.
  whole = bytes.size / stripe_size
  if whole * stripe_size < bytes.size {
    for i, byte in bytes[whole * stripe_size..] { stripe[i] = byte }

    @prepend(stripe, edit totals, proof_only(bytes), proof_only(whole * stripe_size))
  }

  for index in reverse 0..whole {
    // The totals are the sums of the stripes that are done, as if those began a block.
    invariant are_totals(totals, @first_number, bytes, index * stripe_size)

    source = bytes[index * stripe_size..(index + 1) * stripe_size]
    for i in 0..stripe_size { stripe[i] = source[i] }

    @prepend(stripe, edit totals, proof_only(bytes), proof_only(index * stripe_size))
  }

  prove every k in 0..lanes {
    tail_sum(bytes, 0, @first_number + k) == exact_sum(bytes, 0, @first_number + k)
  }

  totals
}

// Turns the sums of the bytes after a stripe into those of the stripe followed by those bytes. The
// stripe is a copy of `bytes` from `offset` on.
inline fn Group.prepend(
  self,
  stripe: Stripe,
  edit totals: [u32; lanes],
  bytes: ProofOnly<List<u8>>,
  offset: ProofOnly<Size>,
) {
  proved require is_stripe_of(stripe, bytes, offset)
  proved require are_totals(totals, @first_number, bytes, offset + stripe_size)

  claim are_totals(totals, @first_number, bytes, offset)

  var low = [[i32(0); lanes]; stripe_tiles], high = [[i32(0); lanes]; stripe_tiles]
  for pair in 0..tile_size / 2 {
    invariant every t in 0..stripe_tiles {
      are_dots(low[t], @low, bytes, offset + t * tile_size, pair)
    }

    invariant every t in 0..stripe_tiles {
      are_dots(high[t], @high, bytes, offset + t * tile_size, pair)
    }

    for tile in 0..stripe_tiles {
      invariant every t in 0..stripe_tiles {
        are_dots(
          low[t],
          @low,
          bytes,
          offset + t * tile_size,
          if t < tile { pair + 1 } else { pair },
        )
      }

      invariant every t in 0..stripe_tiles {
        are_dots(
          high[t],
          @high,
          bytes,
          offset + t * tile_size,
          if t < tile { pair + 1 } else { pair },
        )
      }

      a = i32(stripe[tile * tile_size + 2 * pair])
      b = i32(stripe[tile * tile_size + 2 * pair + 1])
      add_products(edit low[tile], @low[pair], a, b)
      add_products(edit high[tile], @high[pair], a, b)
    }
  }

  for tile in reverse 0..stripe_tiles {
    @prepend_tile(low[tile], high[tile], edit totals, bytes, proof_only(offset + tile * tile_size))
  }
}

// One step of Horner's rule, given the dot products of the tile that begins at `from`.
inline fn Group.prepend_tile(
  self,
  low: [i32; lanes],
  high: [i32; lanes],
  edit totals: [u32; lanes],
  bytes: ProofOnly<List<u8>>,
  from: ProofOnly<Int>,
) {
  proved require from >= 0 and are_totals(totals, @first_number, bytes, from + tile_size)
  proved require are_dots(low, @low, bytes, from, tile_size / 2)
  proved require are_dots(high, @high, bytes, from, tile_size / 2)

  claim are_totals(totals, @first_number, bytes, from)

  for k in 0..lanes {
    invariant every lane in 0..lanes {
      is_total(
        totals[lane],
        bytes,
        if lane < k { from } else { from + tile_size },
        @first_number + lane,
      )
    }

    spec number = @first_number + k
    spec before = totals[k]
    proof halves_add_up(@low, @high, k, number, bytes, from, tile_size / 2)
    totals[k] = horner_step(totals[k], @tile_step[k], low[k], high[k])
    proof horner(before, high[k] * 65_536 + low[k], totals[k], bytes, from, number)
  }
}

inline fn horner_step(total: u32, step: u32, low: i32, high: i32) -> u32 {
  proved require step < prime and 0 <= high * 65_536 + low < 1 << 47

  claim (result * (1 << 32) - (total * step + high * 65_536 + low)) % prime == 0

  dot = u64.wrap((Int(high) << 16) + low)
  field.reduce(u64(total) * u64(step) +% dot)
}

// Here and below, the operators that wrap only keep guards out of the loop. A claim's arithmetic is
// exact, so each claim shows that nothing overflows.
inline fn add_products(edit dots: [i32; lanes], row: Row, a: i32, b: i32) {
  proved require 0 <= a <= 255 and 0 <= b <= 255
  proved require every k in 0..lanes {
    -(tile_size - 2) * max_product <= dots[k] <= (tile_size - 2) * max_product
  }

  claim every k in 0..lanes {
    dots[k] == (old dots)[k] + row[2 * k] * a + row[2 * k + 1] * b
  }

  for k in 0..lanes {
    dots[k] = dots[k] +% (i32(row[2 * k]) *% a +% i32(row[2 * k + 1]) *% b)
  }
}
