test "arithmetic wraps at the prime" {
  expect add(prime - 1, 2) == 1
  expect subtract(1, 2) == prime - 1
  expect multiply(prime - 1, prime - 1) == 1
}

test "division undoes multiplication" (a: Element, b: Element) {
  if b != 0 { expect divide(multiply(a, b), b) == a }
}

test "the modulus is prime" {
  for divisor in 2..=Int(prime).isqrt() { expect prime % divisor != 0 }
}

test "the generator's powers don't repeat before they've been through the whole field" {
  expect point(prime - 1) == 1
  for factor in [2, 3, 5] { expect point((prime - 1) / factor) != 1 }
}

test "reduce divides by the radix, up to the largest number that it's given" (n: u64) {
  limit = (u64(prime) << 32) + (1 << 47)
  input = each(n % limit, limit - 1 - n % 1000)
  expect multiply(reduce(input) % prime, radix) == input % prime
}
