// Why scaling a change by a point, or by the difference of two points, can't make it vanish.
import ../field { congruent_products, exact_point, generator, prime }

const inverse_generator = 623_293_706

// The generator to this power is -1.
const half_turn = 15 << 26

pub proof fn point_is_no_zero_divisor(a: Int, n: Int) {
  require n >= 0, a * exact_point(n) % prime == 0

  claim a % prime == 0
  decreases n

  if n > 0 {
    congruent_products(a * exact_point(n), 0, inverse_generator, inverse_generator)
    point_is_no_zero_divisor(a, n - 1)
  }
}

pub proof fn difference_is_no_zero_divisor(a: Int, i: Int, k: Int) {
  require 0 <= i < 1 << 27, 0 <= k < 1 << 27, i != k
  require a * (exact_point(i) - exact_point(k)) % prime == 0

  claim a % prime == 0

  low = min(i, k)
  distance = max(i, k) - low
  power_of_sum(generator, low, distance)
  only_zero_is_fixed(a * exact_point(low), distance, 1, 26)
  point_is_no_zero_divisor(a, low)
}

// Whether multiplying by the generator n times brings `a` back to itself.
spec fn is_fixed(a: Int, n: Int) -> Bool { (a * exact_point(n) - a) % prime == 0 }

// Some multiple of the exponent is an odd number of half turns, so a is -a. To find that multiple,
// this moves the factors of 2 from `m` to `unit`.
proof fn only_zero_is_fixed(a: Int, m: Int, unit: Int, k: Int) {
  require k >= 0, unit >= 1, unit * (1 << k) == 1 << 26, 0 < m < 2 * (1 << k), is_fixed(a, m * unit)

  claim a % prime == 0
  decreases k

  if m % 2 == 0 {
    only_zero_is_fixed(a, m / 2, 2 * unit, k - 1)
  } else {
    multiples_are_fixed(a, m * unit, 15 * (1 << k))
    half_turns(half_turn, m)

    // Since a is -a, twice a is 0, and the prime is odd.
    prove 2 * a % prime == 0
  }
}

proof fn multiples_are_fixed(a: Int, n: Int, times: Int) {
  require n >= 0, times >= 0, is_fixed(a, n)

  claim is_fixed(a, n * times)
  decreases times

  if times > 0 {
    multiples_are_fixed(a, n, times - 1)
    power_of_sum(generator, n * (times - 1), n)
  }
}

proof fn half_turns(n: Int, times: Int) {
  require n == half_turn, times >= 0

  claim (exact_point(n * times) - if times % 2 == 0 { 1 } else { -1 }) % prime == 0
  decreases times

  if times > 0 {
    half_turns(n, times - 1)
    half_turn_is_minus_one()
    power_of_sum(generator, n * (times - 1), n)
  }
}

const half_turn_point = field.point(half_turn)

proof fn half_turn_is_minus_one() {
  claim exact_point(half_turn) % prime == prime - 1

  prove field.point(half_turn) == half_turn_point
}
