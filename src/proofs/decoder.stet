// The proof that a decoding is always found. Weighing the sums by a polynomial scales each term by
// the polynomial's value at its point. If n terms, scaled in any way, give n sums that are all 0,
// each was scaled by 0. So a recurrence that holds for n sums has all the points as roots, and
// holds for good.
part of decoder

// ## Recurrences

spec fn weighed(weights: [Element], sums: [Element], j: Int) -> Int {
  claim result >= 0

  last = weights.last() else return 0
  k = weights.size - 1
  weighed(weights[..k], sums, j) + last * (sums.get(j - k) else 0)
}

// Whether the sums before `end` follow the recurrence.
spec fn follows(sums: [Element], recurrence: [Element], end: Int) -> Bool {
  every j in recurrence.size - 1..end { weighed(recurrence, sums, j) % prime == 0 }
}

// Whether the recurrence holds up to this index, where it misses by this much. The algorithm begins
// with a miss that's before the first sum.
spec fn first_misses(sums: [Element], recurrence: [Element], index: Int, miss: Element) -> Bool {
  miss != 0
    and 1 <= recurrence.size
    and if index == -1 {
      recurrence.size == 1
    } else {
      recurrence.size - 1 <= index < sums.size
        and follows(sums, recurrence, index)
        and miss == weighed(recurrence, sums, index) % prime
    }
}

spec fn is_difference(
  mended: [Element],
  weights: [Element],
  other: [Element],
  shift: Int,
  factor: Int,
) -> Bool {
  mended.size == max(weights.size, shift + other.size) and every k, weight in mended {
    (weight - (weights.get(k) else 0) + factor * (other.get(k - shift) else 0)) % prime == 0
  }
}

proof fn weighing_is_linear(
  sums: [Element],
  mended: [Element],
  weights: [Element],
  other: [Element],
  shift: Int,
  factor: Int,
  j: Int,
  count: Int,
) {
  require shift >= 0,
    0 <= count <= mended.size,
    is_difference(mended, weights, other, shift, factor)

  claim (
    weighed(mended[..count], sums, j) - weighed(weights[..min(count, weights.size)], sums, j)
      + factor * weighed(other[..(count - shift).clamp(0, other.size)], sums, j - shift)
  ) % prime == 0
  decreases count

  if count > 0 {
    k = count - 1
    sum = sums.get(j - k) else 0
    weighing_is_linear(sums, mended, weights, other, shift, factor, j, k)
    congruent_products(
      mended[k],
      (weights.get(k) else 0) - factor * (other.get(k - shift) else 0),
      sum,
      sum,
    )
  }
}

proof fn mending(
  sums: [Element],
  current: [Element],
  shorter: [Element],
  mended: [Element],
  index: Int,
  miss: Element,
  j: Int,
  factor: Int,
) {
  require index < j, follows(sums, current, j), first_misses(sums, shorter, index, miss)
  require is_difference(mended, current, shorter, j - index, factor)
  require (factor * miss - weighed(current, sums, j)) % prime == 0

  claim follows(sums, mended, j + 1)

  shift = j - index
  prove every i in mended.size - 1..j + 1 { weighed(mended, sums, i) % prime == 0 } by {
    weighing_is_linear(sums, mended, current, shorter, shift, factor, i, mended.size)
  }
}

// ## Scaled terms

spec fn scaled_sum(terms: [Term], scales: [Int], j: Int) -> Int {
  last = terms.last() else return 0
  i = terms.size - 1
  scaled_sum(terms[..i], scales, j)
    + last.amount * (scales.get(i) else 0) * exact_point(last.position * j)
}

spec fn values(coefficients: [Element], terms: [Term]) -> [Int] {
  terms.map(term => value(coefficients, term.position))
}

proof fn scaling_by_one(terms: [Term], ones: [Int], j: Int) {
  require every i in 0..terms.size { ones.get(i) == 1 }

  claim scaled_sum(terms, ones, j) == term_sum(terms, j)
  decreases terms.size

  if terms.size > 0 { scaling_by_one(terms[..terms.size - 1], ones, j) }
}

// The next sum has each term scaled by its point once more.
proof fn scaling_is_linear(
  terms: [Term],
  scales: [Int],
  first: [Int],
  second: [Int],
  factor: Int,
  j: Int,
) {
  require j >= 0, terms.size <= scales.size, terms.size <= first.size, terms.size <= second.size
  require every i, term in terms {
    scales[i] == first[i] * exact_point(term.position) + factor * second[i]
  }

  claim scaled_sum(terms, scales, j)
    == scaled_sum(terms, first, j + 1) + factor * scaled_sum(terms, second, j)
  decreases terms.size

  if terms.last() is some(last) {
    scaling_is_linear(terms[..terms.size - 1], scales, first, second, factor, j)
    power_of_sum(field.generator, last.position * j, last.position)
  }
}

// Every term is scaled by 0, but for any that's at `index`.
proof fn scaling_by_zero(terms: [Term], scales: [Int], index: Int, j: Int) {
  require terms.size <= scales.size,
    every i in 0..terms.size { i == index or scales[i] % prime == 0 }

  spec left = if terms.get(index) is some(term) {
    term.amount * scales[index] * exact_point(term.position * j)
  } else {
    0
  }

  claim (scaled_sum(terms, scales, j) - left) % prime == 0

  decreases terms.size

  if terms.last() is some(last) {
    i = terms.size - 1
    scaling_by_zero(terms[..i], scales, index, j)
  }
}

proof fn weighing_scales_the_terms(weights: [Element], terms: [Term], sums: [Element], j: Int) {
  require 0 <= j, j + weights.size <= sums.size, is_decoding(terms, sums, max_block_size)

  claim (
    weighed(weights, sums, j + weights.size - 1) - scaled_sum(terms, values(weights, terms), j)
  ) % prime == 0
  decreases weights.size

  if weights.last() is some(last) {
    front = weights[..weights.size - 1]
    ones = terms.map(_ => 1)
    weighing_scales_the_terms(front, terms, sums, j + 1)
    scaling_is_linear(terms, values(weights, terms), values(front, terms), ones, last, j)
    scaling_by_one(terms, ones, j)
  } else {
    scaling_by_zero(terms, values(weights, terms), -1, j)
  }
}

// Cancel the last term, as if it were an ignored byte, and the others are left in one sum fewer.
proof fn terms_cannot_hide(terms: [Term], scales: [Int]) {
  require terms.size <= scales.size, are_rising(positions_of(terms), max_block_size)
  require every term in terms { term.amount != 0 }
  require every j in 0..terms.size { scaled_sum(terms, scales, j) % prime == 0 }

  claim every i in 0..terms.size { scales[i] % prime == 0 }
  decreases terms.size

  if terms.last() is some(last) {
    count = terms.size - 1
    point = exact_point(last.position)
    canceled = range_list(0, terms.size)
      .map(i => (scales.get(i) else 0) * (exact_point(terms.get(i)?.position else 0) - point))
    prove every j in 0..count { scaled_sum(terms[..count], canceled, j) % prime == 0 } by {
      scaling_is_linear(terms, canceled, scales, scales, -point, j)
    }

    terms_cannot_hide(terms[..count], canceled)
    prove every i in 0..count { scales[i] % prime == 0 } by {
      points.difference_is_no_zero_divisor(scales[i], terms[i].position, last.position)
    }

    scaling_by_zero(terms, scales, count, 0)
    field.no_zero_divisors(last.amount, scales[count])
  }
}

// ## The roots

proof fn the_points_are_roots(recurrence: [Element], terms: [Term], sums: [Element], end: Int) {
  require is_decoding(terms, sums, max_block_size), follows(sums, recurrence, end)
  require recurrence.size >= 1, recurrence.size - 1 + terms.size <= end <= sums.size

  claim every term in terms { is_root(recurrence, term.position) }

  prove every j in 0..terms.size {
    scaled_sum(terms, values(recurrence, terms), j) % prime == 0
  } by {
    weighing_scales_the_terms(recurrence, terms, sums, j)
  }

  terms_cannot_hide(terms, values(recurrence, terms))
}

proof fn a_miss_comes_early(
  sums: [Element],
  recurrence: [Element],
  index: Int,
  miss: Element,
  terms: [Term],
) {
  require is_decoding(terms, sums, max_block_size), first_misses(sums, recurrence, index, miss)

  claim index < recurrence.size - 1 + terms.size

  j = index - (recurrence.size - 1)
  if j >= terms.size {
    the_points_are_roots(recurrence, terms, sums, index)
    weighing_scales_the_terms(recurrence, terms, sums, j)
    scaling_by_zero(terms, values(recurrence, terms), -1, j)
  }
}

spec fn has_just_the_roots(recurrence: [Element], terms: [Term]) -> Bool {
  recurrence.size == terms.size + 1
    and every at in 0..max_block_size { is_root(recurrence, at) == positions_of(terms).has(at) }
}

proof fn the_points_are_the_roots(recurrence: [Element], terms: [Term], sums: [Element], end: Int) {
  require is_decoding(terms, sums, end), follows(sums, recurrence, sums.size)
  require recurrence.first() == 1, recurrence.size - 1 <= terms.size

  claim has_just_the_roots(recurrence, terms)

  positions = positions_of(terms)
  the_points_are_roots(recurrence, terms, sums, sums.size)
  polynomial.roots_are_few(recurrence, positions)
  prove every at in 0..max_block_size {
    if is_root(recurrence, at) { positions.has(at) }
  } by {
    if not positions.has(at) {
      polynomial.roots_are_few(recurrence, positions + [Position(at)])
    }
  }
}

proof fn a_part_is_no_longer(part: [Position], whole: [Position], end: Int) {
  require are_rising(part, end), are_rising(whole, end), every at in part { whole.has(at) }

  claim part.size < whole.size or part == whole
  decreases whole.size

  if whole.last() is some(last) {
    rest = if part.last() == last { part[..part.size - 1] } else { part }
    a_part_is_no_longer(rest, whole[..whole.size - 1], end)
  }
}

proof fn the_same_positions(found: [Position], all: [Position], end: Int) {
  require are_rising(found, end), are_rising(all, end), every at in found { all.has(at) }
  require found.size == all.size or every at in all { found.has(at) }

  claim found == all

  a_part_is_no_longer(found, all, end)
  if found.size != all.size { a_part_is_no_longer(all, found, end) }
}

proof fn one_term_is_left(
  recurrence: [Element],
  quotient: [Element],
  terms: [Term],
  sums: [Element],
  index: Int,
  scale: Element,
  amount: Element,
) {
  require is_decoding(terms, sums, max_block_size), has_just_the_roots(recurrence, terms)
  require 0 <= index < terms.size, quotient.size == terms.size

  spec term = terms[index]

  require are_steps(quotient, recurrence, term.position)
  require scale != 0, scale == value(quotient, term.position) % prime
  require (amount * scale - weighed(quotient, sums, terms.size - 1)) % prime == 0

  claim amount == term.amount

  prove every i, other in terms {
    if i != index { is_root(quotient, other.position) }
  } by {
    polynomial.other_roots_stay(recurrence, quotient, term.position, other.position)
  }

  weighing_scales_the_terms(quotient, terms, sums, 0)
  scaling_by_zero(terms, values(quotient, terms), index, 0)
  congruent_products(term.amount, term.amount, scale, value(quotient, term.position))
  field.no_zero_divisors(amount - term.amount, scale)
}
