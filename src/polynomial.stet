// Polynomials over the field, whose coefficients begin with that of the highest power. They're only
// ever worked out at the point of a position.
part proofs/polynomial

import ./blind { Position, are_rising }
import ./field { Element, congruent_products, exact_point, prime, radix, reduce }
import ./proofs/points
import ./sums { max_block_size }

const lanes = 64
const lanes_point = field.point(lanes)
const lanes_step: Element = u32(Int(radix) * lanes_point % prime)

pub spec fn value(coefficients: [Element], at: Int) -> Int {
  claim result >= 0

  last = coefficients.last() else return 0
  value(coefficients[..coefficients.size - 1], at) * exact_point(at) + last
}

pub spec fn is_root(coefficients: [Element], at: Int) -> Bool {
  value(coefficients, at) % prime == 0
}

// Whether these are the values on the way, in Horner's rule. All but the last are the coefficients
// of the polynomial divided by x less the point.
pub spec fn are_steps(steps: [Element], coefficients: [Element], at: Int) -> Bool {
  steps.size <= coefficients.size
    and every k, step in steps { step == value(coefficients[..k + 1], at) % prime }
}

pub fn horner_steps(coefficients: [Element], at: Position) -> List<Element> {
  claim result.size == coefficients.size and are_steps(result, coefficients, at)

  point = field.point(at)
  var steps = List<Element>(), step: Element = 0
  for coefficient in coefficients {
    step = field.add(field.multiply(step, point), coefficient)
    steps.push(step)
  }

  steps
}

// Tries each position before `end`, until it has as many roots as the polynomial's degree. This is
// most of the work of locating, so it tries one position in each lane.
pub simd fn roots(coefficients: [Element], end: Size) -> List<Position> {
  require end <= max_block_size

  claim are_rising(result, end) and every at in result { is_root(coefficients, at) }
  claim result.size == coefficients.size - 1 or are_roots(result, coefficients, end)

  var found = List<Position>(), lane_points = first_points(), start: Size = 0
  while start < end and found.size != coefficients.size - 1 {
    invariant are_roots(found, coefficients, min(start, end)) and are_points(lane_points, start)
    decreases end - start

    values = values_at(coefficients, lane_points, proof_only(start))
    if values.has(0) {
      for k in 0..min(lanes, end - start) {
        invariant are_roots(found, coefficients, start + k)

        if values[k] == 0 { found.push(start + k) }
      }
    }

    lane_points = next_points(lane_points, proof_only(start))
    start += lanes
  }

  found
}

// Montgomery's reduction divides by the radix. The points have been multiplied by that, and the
// coefficients haven't, which scales each value, but leaves it 0 at just the roots.
inline fn values_at(
  coefficients: [Element],
  lane_points: [Element; lanes],
  start: ProofOnly<Size>,
) -> [u32; lanes] {
  proved require are_points(lane_points, start)

  claim every k in 0..lanes { (result[k] == 0) == is_root(coefficients, start + k) }

  var values = [u32(0); lanes]
  for done, coefficient in coefficients {
    invariant every k in 0..lanes { is_scaled_value(values[k], coefficients[..done], start + k) }

    for k in 0..lanes {
      next = reduce(u64(values[k]) * u64(lane_points[k]) + coefficient)
      proof one_more_coefficient(values[k], lane_points[k], next, coefficients, done, start + k)
      values[k] = next
    }
  }

  var reduced = values
  for k in 0..lanes { reduced[k] = remainder(values[k]) }

  reduced
}

fn first_points() -> [Element; lanes] {
  claim are_points(result, 0)

  var lane_points = [radix; lanes]
  for k in 1..lanes {
    lane_points[k] = field.multiply(lane_points[k - 1], field.generator)
  }

  lane_points
}

inline fn next_points(
  take lane_points: [Element; lanes],
  start: ProofOnly<Size>,
) -> [Element; lanes] {
  proved require are_points(lane_points, start)

  claim are_points(result, start + lanes)

  var moved = lane_points
  for k in 0..lanes {
    moved[k] = remainder(reduce(u64(lane_points[k]) * u64(lanes_step)))
    proof moving_a_point(lane_points[k], moved[k], start + k)
  }

  moved
}

// Vectors can't divide, and a u32 is less than three times the prime.
inline fn remainder(n: u32) -> Element {
  claim result == n % prime

  less = if n >= prime { n - prime } else { n }
  if less >= prime { less - prime } else { less }
}

pub spec fn are_distinct(positions: [Position]) -> Bool {
  every k, position in positions {
    every i in 0..k { positions[i] != position }
  }
}

// A polynomial that begins with 1 has no more roots than its degree.
pub proof fn roots_are_few(coefficients: [Element], positions: [Position]) {
  require coefficients.first() == 1, are_distinct(positions)
  require every at in positions { is_root(coefficients, at) }

  claim positions.size < coefficients.size
  decreases positions.size

  if positions.last() is some(last) {
    others = positions[..positions.size - 1]
    quotient = first_steps(coefficients, last, coefficients.size - 1)
    prove every at in others { is_root(quotient, at) } by {
      other_roots_stay(coefficients, quotient, last, at)
    }

    roots_are_few(quotient, others)
  }
}

// Dividing by x less one root's point leaves the other roots.
pub proof fn other_roots_stay(
  coefficients: [Element],
  quotient: [Element],
  root: Position,
  at: Position,
) {
  require quotient.size == coefficients.size - 1, are_steps(quotient, coefficients, root)
  require is_root(coefficients, root), is_root(coefficients, at), at != root

  claim is_root(quotient, at)

  dividing(coefficients, quotient, root, at)
  points.difference_is_no_zero_divisor(value(quotient, at), at, root)
}
