// Why the modulus is a prime, so that a product is 0 only if a factor is.
part of field

// Modulo a small divisor, some two of the first few points would be the same. Their difference
// would then be a zero divisor.
proof fn nothing_divides_the_prime(divisor: Int) {
  require 1 < divisor < prime

  claim prime % divisor != 0

  if prime % divisor == 0 {
    small = min(divisor, prime / divisor)
    large = max(divisor, prime / divisor)
    prove every k in 0..=small {
      every i in 0..k { exact_point(i) % small != exact_point(k) % small }
    } by {
      points_differ_modulo(small, large, i, k)
    }

    pigeonhole_in_range(range_list(0, small + 1), n => exact_point(n) % max(small, 1), 0, small)
  }
}

proof fn points_differ_modulo(small: Int, large: Int, i: Int, k: Int) {
  require small * large == prime, small > 0, 0 < large < prime, 0 <= i < k < 1 << 27

  claim exact_point(i) % small != exact_point(k) % small

  if exact_point(i) % small == exact_point(k) % small {
    points.difference_is_no_zero_divisor(large, i, k)
  }
}

pub proof fn no_zero_divisors(a: Int, b: Int) {
  claim (a * b % prime == 0) == (a % prime == 0 or b % prime == 0)

  if a % prime == 0 {
    congruent_products(a, 0, b, b)
  } else if b % prime == 0 {
    congruent_products(a, a, b, 0)
  } else if a * b % prime == 0 {
    factor = Element(b.floor_mod(prime))
    inverse = divide(1, factor)
    congruent_products(inverse, inverse, b, factor)
    congruent_products(a, a, inverse * b, 1)
    congruent_products(a * b, 0, inverse, inverse)
  }
}
