// Takes some sums apart into the few terms that they're made of, as a Reed-Solomon decoder does.
//
// A term has a point x and an amount a, and adds a * x^j to the sum at index j. Sums of n terms
// follow a recurrence of length n, whose polynomial has the terms' points as its roots. It takes 2n
// sums to determine that recurrence.
import ./blind { Position, are_rising }
import ./field { Element, prime }
import ./polynomial
import ./sums { max_block_size }

pub data Term { position: Position, amount: Element }

// The coefficients begin with that of the highest power.
type Polynomial = List<Element> where it.size > 0

// Returns the terms in order, if there are no more of them than half the sums, and their positions
// are all before `end`. There's at most one such answer.
pub fn decode(sums: [Element], end: Size) -> List<Term>? {
  require end <= max_block_size

  claim if result is some(terms) {
    terms.size <= sums.size / 2 and are_rising(terms.map(term => term.position), end)
  }

  recurrence = shortest_recurrence(sums)
  count = recurrence.size - 1
  if count > sums.size / 2 { return none }

  positions = polynomial.roots(recurrence, end)
  if positions.size != count { return none }

  positions.map(position => Term { position, amount: amount_at(position, recurrence, sums) })
}

// The Berlekamp-Massey algorithm. The result c begins with 1, and c[0] * sums[j] + c[1] *
// sums[j - 1] + ... is 0 for each j that has enough sums before it.
fn shortest_recurrence(sums: [Element]) -> Polynomial {
  var current: List<Element> = [1]

  // This is the recurrence from before it last grew, with the index and the size of its miss.
  var shorter: List<Element> = [1], shorter_index = -1, shorter_miss: Element = 1
  for j in 0..sums.size {
    miss = weigh(current, sums, j)
    if miss == 0 { continue }

    // A multiple of the shorter one, moved along to miss at this sum, cancels the miss.
    shift = j - shorter_index
    factor = field.divide(miss, shorter_miss)
    var mended = copy current
    mended.grow_to(max(current.size, shift + shorter.size), 0)
    for k, coefficient in shorter {
      mended[shift + k] = field.subtract(mended[shift + k], field.multiply(factor, coefficient))
    }

    if mended.size > current.size {
      shorter = current
      shorter_index = j
      shorter_miss = miss
    }

    current = mended
  }

  current
}

// Dividing the polynomial by x less one root's point leaves one that's 0 at every other term's. So
// weighing the sums by that leaves just this term's amount, times the quotient's value at its
// point.
fn amount_at(position: Position, recurrence: Polynomial, sums: [Element]) -> Element {
  degree = recurrence.size - 1
  quotient = polynomial.horner_steps(recurrence[..degree], position)
  field.divide(
    weigh(quotient, sums, degree - 1),
    polynomial.horner_steps(quotient, position)[degree - 1],
  )
}

// Returns weights[0] * sums[j] + weights[1] * sums[j - 1] + ...
fn weigh(weights: [Element], sums: [Element], j: Size) -> Element {
  var total: Element = 0
  for k, weight in weights {
    total = field.add(total, field.multiply(weight, sums[j - k]))
  }

  total
}
