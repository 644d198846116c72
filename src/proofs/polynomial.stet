// The terms and lemmas in the proofs about roots.
part of polynomial

// Whether these are all the roots before `end`, in order.
spec fn are_roots(found: [Position], coefficients: [Element], end: Int) -> Bool {
  are_rising(found, end) and every at in 0..end { found.has(at) == is_root(coefficients, at) }
}

spec fn is_point(scaled: Int, at: Int) -> Bool { (scaled - radix * exact_point(at)) % prime == 0 }

spec fn are_points(lane_points: [Element; lanes], start: Int) -> Bool {
  every k in 0..lanes { is_point(lane_points[k], start + k) }
}

spec fn is_scaled_value(scaled: Int, coefficients: [Element], at: Int) -> Bool {
  opaque

  (scaled * radix - value(coefficients, at)) % prime == 0
}

proof fn one_more_coefficient(
  scaled: Int,
  point: Int,
  next: Int,
  coefficients: [Element],
  done: Int,
  at: Int,
) {
  require 0 <= done < coefficients.size, is_scaled_value(scaled, coefficients[..done], at)
  require is_point(point, at),
    (next * (1 << 32) - (scaled * point + coefficients[done])) % prime == 0

  claim is_scaled_value(next, coefficients[..done + 1], at)
}

proof fn moving_a_point(point: Int, moved: Int, at: Int) {
  require at >= 0, is_point(point, at), (moved * (1 << 32) - point * lanes_step) % prime == 0

  claim is_point(moved, at + lanes)

  prove field.point(lanes) == lanes_point

  power_of_sum(field.generator, at, lanes)
  field.no_zero_divisors(moved - point * lanes_point, radix)
  congruent_products(point, radix * exact_point(at), lanes_point, exact_point(lanes))
}

spec fn first_steps(coefficients: [Element], at: Int, count: Int) -> [Element] {
  require 0 <= count <= coefficients.size

  claim result.size == count and are_steps(result, coefficients, at)
  decreases count

  if count == 0 { return [] }
  first_steps(coefficients, at, count - 1) + [Element(value(coefficients[..count], at) % prime)]
}

proof fn dividing(coefficients: [Element], quotient: [Element], root: Int, at: Int) {
  require quotient.size == coefficients.size - 1, are_steps(quotient, coefficients, root)

  spec factor = exact_point(at) - exact_point(root)
  claim (value(coefficients, at) - value(quotient, at) * factor - value(coefficients, root)) % prime
    == 0

  decreases quotient.size

  if quotient.last() is some(last) {
    front = coefficients[..quotient.size]
    shorter = quotient[..quotient.size - 1]
    dividing(front, shorter, root, at)
    congruent_products(last, value(front, root), factor, factor)
  }
}
