// Takes some sums apart into the few terms that they're made of, as a Reed-Solomon decoder does.
//
// A term has a point x and an amount a, and adds a * x^j to the sum at index j. Sums of n terms
// follow a recurrence of length n, whose polynomial has the terms' points as its roots. It takes 2n
// sums to determine that recurrence.
import arrays
import ./blind { Position, are_rising }
import ./field { Element, prime, radix, reduce }
import ./sums { max_block_size }

pub data Term { position: Position, amount: Element }

// The coefficients begin with that of the highest power.
type Polynomial = List<Element> where it.size > 0

const lanes = 64
const first_points: [Element; lanes] = arrays.filled_by(k => field.multiply(radix, field.point(k)))
const lanes_step: Element = field.multiply(radix, field.point(lanes))

// Returns the terms in order, if there are no more of them than half the sums, and their positions
// are all before `end`. There's at most one such answer.
pub fn decode(sums: [Element], end: Size) -> List<Term>? {
  require end <= max_block_size

  claim if result is some(terms) {
    terms.size <= sums.size / 2 and are_rising(terms.map(term => term.position), end)
  }

  recurrence = shortest_recurrence(sums)
  count = recurrence.size - 1
  if count > sums.size / 2 { return none }

  positions = root_positions(recurrence, end)
  if positions.size != count { return none }

  positions.map(position => Term {
    position,
    amount: amount_at(field.point(position), recurrence, sums),
  })
}

// The Berlekamp-Massey algorithm. The result c begins with 1, and c[0] * sums[j] + c[1] *
// sums[j - 1] + ... is 0 for each j that has enough sums before it.
fn shortest_recurrence(sums: [Element]) -> Polynomial {
  var current: List<Element> = [1]

  // This is the recurrence from before it last grew, with the index and the size of its miss.
  var shorter: List<Element> = [1], shorter_index = -1, shorter_miss: Element = 1
  for j in 0..sums.size {
    var miss: Element = 0
    for k, coefficient in current {
      miss = field.add(miss, field.multiply(coefficient, sums[j - k]))
    }

    if miss == 0 { continue }

    // A multiple of the shorter one, moved along to miss at this sum, cancels the miss.
    shift = j - shorter_index
    factor = field.divide(miss, shorter_miss)
    var mended = copy current
    mended.grow_to(max(current.size, shift + shorter.size), 0)
    for k, coefficient in shorter {
      mended[shift + k] = field.subtract(mended[shift + k], field.multiply(factor, coefficient))
    }

    if mended.size > current.size {
      shorter = current
      shorter_index = j
      shorter_miss = miss
    }

    current = mended
  }

  current
}

// Tries the point of each position before `end`, until it has as many roots as there can be. This
// is most of the work, so it tries one position in each lane.
//
// Montgomery's reduction divides by the radix. The points have been multiplied by that, and the
// coefficients haven't, which only scales each value.
simd fn root_positions(polynomial: Polynomial, end: Size) -> List<Position> {
  require end <= max_block_size

  claim are_rising(result, end)

  var positions = List<Position>(), points = first_points
  for start in 0..end by lanes {
    invariant are_rising(positions, min(start, end))

    if positions.size == polynomial.size - 1 { break }

    var values = [u32(0); lanes]
    for coefficient in polynomial {
      for k in 0..lanes {
        values[k] = reduce(u64(values[k]) * u64(points[k]) + coefficient)
      }
    }

    for k in 0..lanes { values[k] = remainder(values[k]) }
    for k in 0..lanes {
      points[k] = remainder(reduce(u64(points[k]) * u64(lanes_step)))
    }

    if not values.has(0) { continue }

    for k in 0..min(lanes, end - start) {
      invariant are_rising(positions, start + k)

      if values[k] == 0 { positions.push(start + k) }
    }
  }

  positions
}

// Vectors can't divide, and a u32 is less than three times the prime.
inline fn remainder(n: u32) -> Element {
  claim result == n % prime

  less = if n >= prime { n - prime } else { n }
  if less >= prime { less - prime } else { less }
}

// Dividing the polynomial by x - root leaves one that's 0 at every other term's point. So weighing
// the sums by its coefficients leaves just this term's amount, times its value at this root.
fn amount_at(root: Element, polynomial: Polynomial, sums: [Element]) -> Element {
  degree = polynomial.size - 1
  var coefficient: Element = 0, total: Element = 0, value: Element = 0
  for k in 0..degree {
    coefficient = field.add(field.multiply(coefficient, root), polynomial[k])
    total = field.add(total, field.multiply(coefficient, sums[degree - 1 - k]))
    value = field.add(field.multiply(value, root), coefficient)
  }

  field.divide(total, value)
}
