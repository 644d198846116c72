// Takes some sums apart into the few terms that they're made of, as a Reed-Solomon decoder does.
//
// A term has a point x and an amount a, and adds a * x^j to the sum at index j. Sums of n terms
// follow a recurrence of length n, whose polynomial has the terms' points as its roots. It takes 2n
// sums to determine that recurrence.
part proofs/decoder

import ./blind { Position, are_rising }
import ./field { Element, congruent_products, exact_point, prime }
import ./polynomial { are_steps, is_root, value }
import ./proofs/points
import ./sums { max_block_size }

pub data Term { position: Position, amount: Element }

pub spec fn positions_of(terms: [Term]) -> [Position] { terms.map(term => term.position) }

pub spec fn term_sum(terms: [Term], j: Int) -> Int {
  last = terms.last() else return 0
  term_sum(terms[..terms.size - 1], j) + last.amount * exact_point(last.position * j)
}

// Whether these terms make up the sums, and there are no more of them than half the sums. They're
// in order, and all before `end`.
pub spec fn is_decoding(terms: [Term], sums: [Element], end: Int) -> Bool {
  2 * terms.size <= sums.size
    and are_rising(positions_of(terms), min(end, max_block_size))
    and (every term in terms { term.amount != 0 })
    and every j, sum in sums { (sum - term_sum(terms, j)) % prime == 0 }
}

// Returns the sums' decoding, if they have one.
pub fn decode(sums: [Element], end: Size) -> List<Term>? {
  require end <= max_block_size

  claim if result is some(terms) {
    2 * terms.size <= sums.size and are_rising(positions_of(terms), end)
  }

  claim every terms: List<Term> {
    if is_decoding(terms, sums, end) { result == terms }
  }

  recurrence = shortest_recurrence(sums)
  prove every terms: List<Term> {
    if is_decoding(terms, sums, end) { has_just_the_roots(recurrence, terms) }
  } by {
    the_points_are_the_roots(recurrence, terms, sums, end)
  }

  count = recurrence.size - 1
  if count > sums.size / 2 { return none }

  positions = polynomial.roots(recurrence, end)
  prove every terms: List<Term> {
    if is_decoding(terms, sums, end) { positions == positions_of(terms) }
  } by {
    the_same_positions(positions, positions_of(terms), end)
  }

  if positions.size != count { return none }

  var found = List<Term>()
  for i, position in positions {
    invariant positions_of(found) == positions[..i]
    invariant every terms: List<Term> {
      if is_decoding(terms, sums, end) { found == terms[..i] }
    }

    found.push(Term { position, amount: amount_at(position, recurrence, sums) })
  }

  found
}

// The Berlekamp-Massey algorithm. Weighing any neighboring sums by the result gives 0.
fn shortest_recurrence(sums: [Element]) -> List<Element> {
  claim result.first() == 1 and follows(sums, result, sums.size)
  claim every terms: List<Term> {
    if is_decoding(terms, sums, max_block_size) { result.size - 1 <= terms.size }
  }

  var current: List<Element> = [1]

  // This is the recurrence from before it last grew, with the index and the size of its miss.
  var shorter: List<Element> = [1], shorter_index = -1, shorter_miss: Element = 1
  for j in 0..sums.size {
    // The current recurrence holds so far, and the shorter one held until its miss.
    invariant current.first() == 1
      and follows(sums, current, j)
      and first_misses(sums, shorter, shorter_index, shorter_miss)

    // Its length is the least that the shorter one's miss allows.
    invariant shorter_index < j and current.size + shorter.size == shorter_index + 3

    miss = weigh(current, sums, j)
    if miss == 0 { continue }

    // A multiple of the shorter one, moved along to miss at this sum, cancels the miss.
    shift = j - shorter_index
    factor = field.divide(miss, shorter_miss)
    mended = minus_multiple(current, shorter, shift, factor)
    proof mending(sums, current, shorter, mended, shorter_index, shorter_miss, j, factor)
    if mended.size > current.size {
      shorter = current
      shorter_index = j
      shorter_miss = miss
    }

    current = mended
  }

  prove every terms: List<Term> {
    if is_decoding(terms, sums, max_block_size) { current.size - 1 <= terms.size }
  } by {
    a_miss_comes_early(sums, shorter, shorter_index, shorter_miss, terms)
  }

  current
}

// Returns weights[0] * sums[j] + weights[1] * sums[j - 1] + ...
fn weigh(weights: [Element], sums: [Element], j: Size) -> Element {
  require weights.size - 1 <= j < sums.size

  claim result == weighed(weights, sums, j) % prime

  var total: Element = 0
  for k, weight in weights {
    total = field.add(total, field.multiply(weight, sums[j - k]))
  }

  total
}

// Subtracts `factor` times the other list, which begins at the index `shift`.
fn minus_multiple(
  weights: [Element],
  other: [Element],
  shift: Size,
  factor: Element,
) -> List<Element> {
  claim is_difference(result, weights, other, shift, factor)

  List.filled_by(max(weights.size, shift + other.size), k => {
    field.subtract(weights.get(k) else 0, field.multiply(factor, other.get(k - shift) else 0))
  })
}

// Dividing the polynomial by x less one root's point leaves one that's 0 at every other term's. So
// weighing the sums by that leaves just this term's amount, times the quotient's value at its
// point.
fn amount_at(position: Position, recurrence: [Element], sums: [Element]) -> Element {
  require recurrence.size >= 2

  claim every terms: List<Term> {
    if is_decoding(terms, sums, max_block_size) and has_just_the_roots(recurrence, terms) {
      every term in terms {
        if term.position == position { result == term.amount }
      }
    }
  }

  degree = recurrence.size - 1
  quotient = polynomial.horner_steps(recurrence[..degree], position)
  scale = polynomial.horner_steps(quotient, position)[degree - 1]
  amount = field.divide(weigh(quotient, sums, degree - 1), scale)
  prove every terms: List<Term> {
    if is_decoding(terms, sums, max_block_size) and has_just_the_roots(recurrence, terms) {
      every term in terms {
        if term.position == position { amount == term.amount }
      }
    }
  } by {
    if positions_of(terms).find(position) is some(index) {
      one_term_is_left(recurrence, quotient, terms, sums, index, scale, amount)
    }
  }

  amount
}
