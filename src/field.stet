// Arithmetic in the finite field of the integers modulo a prime.
part proofs/field

import ./proofs/points

// The prime is 15 * 2^27 + 1. A product of two elements fits in an Int.
pub const prime = 2_013_265_921

// The powers of this number run through every element but 0. It's a large one, since with a small
// one, such as 31, small changes to two neighboring bytes could cancel in a single sum.
pub const generator = 1_234_567_895

pub type Element = u32 where it < prime

pub fn add(a: Element, b: Element) -> Element {
  claim result == (a + b) % prime

  u32((Int(a) + b) % prime)
}

pub fn subtract(a: Element, b: Element) -> Element {
  claim result == (a + prime - b) % prime

  u32((Int(a) + prime - b) % prime)
}

pub fn multiply(a: Element, b: Element) -> Element {
  claim result == a * b % prime

  u32(Int(a) * b % prime)
}

// Since b * (prime / b) is -(prime % b), it's enough to divide by that smaller number.
pub fn divide(a: Element, b: Element) -> Element {
  require b != 0

  claim (result * b - a) % prime == 0
  decreases b

  if b == 1 { return a }
  proof nothing_divides_the_prime(b)
  smaller = divide(a, prime % b)
  quotient = multiply(smaller, prime - prime / b)
  quotient
}

// Returns the generator to the power `n`.
pub fn point(n: Size) -> Element {
  claim result == exact_point(n) % prime
  decreases n

  if n == 0 { return 1 }
  root = point(n / 2)
  square = multiply(root, root)
  proof power_of_sum(generator, n / 2, n / 2)
  if n % 2 == 0 { return square }

  multiply(square, generator)
}

// Proofs work with whole numbers of any size, and take the remainder last.
pub spec fn exact_point(n: Int) -> Int {
  claim result >= 1

  Int(generator).power(n)
}

pub proof fn congruent_products(a: Int, same_as_a: Int, b: Int, same_as_b: Int) {
  require (a - same_as_a) % prime == 0, (b - same_as_b) % prime == 0

  claim (a * b - same_as_a * same_as_b) % prime == 0
}

// Vector code multiplies its constants by 2^32, since Montgomery's reduction divides by that.
pub const radix: Element = u32((1 << 32) % prime)

// This times the prime is -1, modulo 2^32.
const negative_inverse: u32 = prime - 2

// Divides by 2^32 in the field.
pub inline fn reduce(n: u64) -> u32 {
  proved require n < (prime << 32) + (1 << 47)

  claim (result * (1 << 32) - n) % prime == 0

  multiple = u32.wrap(n) *% negative_inverse
  u32.wrap((n +% u64(multiple) * prime) >> 32)
}
