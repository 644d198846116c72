// The terms and lemmas in the proof that the vector code follows the formula.
part of fast_sums

// The most that one byte can add to a dot product, or take from it.
const max_product = 255 << 15

// The radix times this is 1, in the field.
const inverse_radix = 943_718_400

// ## The table

spec fn weight(at: Int, number: Int) -> Int {
  claim 0 <= result < prime

  field.radix * exact_point(at * number) % prime
}

// Whether a lane has the two halves of the weights for a tile's first `count` bytes.
spec fn has_weights(low: [Row], high: [Row], lane: Int, number: Int, count: Int) -> Bool {
  low.size == tile_size / 2
    and high.size == tile_size / 2
    and 0 <= lane < lanes
    and every pair in 0..tile_size / 2 {
      every i in 0..2 {
        if 2 * pair + i < count {
          high[pair][2 * lane + i] * 65_536 + low[pair][2 * lane + i]
            == weight(2 * pair + i, number)
        }
      }
    }
}

spec fn has_same_lanes(rows: [Row], others: [Row], end_lane: Int) -> Bool {
  rows.size == others.size and every pair in 0..rows.size {
    every i in 0..2 * lanes {
      if i < 2 * end_lane { rows[pair][i] == others[pair][i] }
    }
  }
}

proof fn next_weight(at: Int, number: Int) {
  require at >= 0, number >= 0

  claim weight(at + 1, number) == weight(at, number) * (exact_point(number) % prime) % prime

  power_of_sum(field.generator, at * number, number)
}

// ## Sums of a part of the bytes

// The bytes are followed by zeros.
spec fn byte_at(bytes: [u8], at: Int) -> Int {
  claim 0 <= result <= 255

  bytes.get(at) else 0
}

// The sum of `count` bytes from `from` on, as if they began a block.
spec fn window(bytes: [u8], from: Int, count: Int, number: Int) -> Int {
  decreases count

  if count <= 0 { return 0 }
  at = count - 1
  window(bytes, from, at, number) + byte_at(bytes, from + at) * exact_point(at * number)
}

spec fn tail_sum(bytes: [u8], from: Int, number: Int) -> Int {
  window(bytes, from, bytes.size - from, number)
}

proof fn window_splits(bytes: [u8], from: Int, front: Int, back: Int, number: Int) {
  require front >= 0, back >= 0, number >= 0

  claim window(bytes, from, front + back, number)
    == window(bytes, from, front, number)
      + window(bytes, from + front, back, number) * exact_point(front * number)
  decreases back

  if back > 0 {
    window_splits(bytes, from, front, back - 1, number)
    power_of_sum(field.generator, front * number, (back - 1) * number)
  }
}

proof fn moving_scales_a_sum(bytes: [u8], start: Int, number: Int) {
  require start >= 0, number >= 0

  claim exact_sum(bytes, start, number) == exact_sum(bytes, 0, number) * exact_point(start * number)
  decreases bytes.size

  if bytes.size > 0 {
    at = bytes.size - 1
    moving_scales_a_sum(bytes[..at], start, number)
    power_of_sum(field.generator, start * number, at * number)
  }
}

// ## Dot products

spec fn is_stripe_of(stripe: Stripe, bytes: [u8], offset: Int) -> Bool {
  every at in 0..stripe_size { stripe[at] == byte_at(bytes, offset + at) }
}

// The dot product of one lane of the rows with some pairs of bytes, from `from` on.
spec fn dot(rows: [Row], lane: Int, bytes: [u8], from: Int, pairs: Int) -> Int {
  require 0 <= lane < lanes, 0 <= pairs <= rows.size

  claim -2 * pairs * max_product <= result <= 2 * pairs * max_product
  decreases pairs

  if pairs == 0 { return 0 }
  pair = pairs - 1
  dot(rows, lane, bytes, from, pair)
    + rows[pair][2 * lane] * byte_at(bytes, from + 2 * pair)
    + rows[pair][2 * lane + 1] * byte_at(bytes, from + 2 * pair + 1)
}

spec fn are_dots(dots: [i32; lanes], rows: [Row], bytes: [u8], from: Int, pairs: Int) -> Bool {
  0 <= pairs <= rows.size and every k in 0..lanes { dots[k] == dot(rows, k, bytes, from, pairs) }
}

// The dot products with the two halves make up the bytes' sum, times the radix.
proof fn halves_add_up(
  low: [Row],
  high: [Row],
  lane: Int,
  number: Int,
  bytes: [u8],
  from: Int,
  pairs: Int,
) {
  require has_weights(low, high, lane, number, tile_size), 0 <= pairs <= tile_size / 2

  spec whole = dot(high, lane, bytes, from, pairs) * 65_536 + dot(low, lane, bytes, from, pairs)
  claim 0 <= whole <= 2 * pairs * 255 * prime
  claim (whole - field.radix * window(bytes, from, 2 * pairs, number)) % prime == 0

  decreases pairs

  if pairs > 0 {
    pair = pairs - 1
    halves_add_up(low, high, lane, number, bytes, from, pair)
    prove high[pair][2 * lane] * 65_536 + low[pair][2 * lane] == weight(2 * pair, number)
  }
}

// ## Horner's rule

spec fn is_total(total: Int, bytes: [u8], from: Int, number: Int) -> Bool {
  (total - tail_sum(bytes, from, number)) % prime == 0
}

spec fn are_totals(totals: [u32; lanes], first_number: Int, bytes: [u8], from: Int) -> Bool {
  every k in 0..lanes { is_total(totals[k], bytes, from, first_number + k) }
}

proof fn horner(before: Int, tile: Int, after: Int, bytes: [u8], from: Int, number: Int) {
  require number >= 0, is_total(before, bytes, from + tile_size, number)
  require (tile - field.radix * window(bytes, from, tile_size, number)) % prime == 0
  require (after * (1 << 32) - (before * weight(tile_size, number) + tile)) % prime == 0

  claim is_total(after, bytes, from, number)

  rest = tail_sum(bytes, from + tile_size, number)
  back = max(bytes.size - from - tile_size, 0)
  window_splits(bytes, from, tile_size, back, number)
  prove tail_sum(bytes, from, number)
    == window(bytes, from, tile_size, number) + rest * exact_point(tile_size * number)
  congruent_products(
    (after - tail_sum(bytes, from, number)) * field.radix,
    0,
    inverse_radix,
    inverse_radix,
  )
}
