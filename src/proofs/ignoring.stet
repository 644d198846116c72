// How what's left of the sums depends on the list of ignored positions.
part of blind

proof fn canceling_later_is_the_same(
  signed: [Element],
  seen: [Element],
  ignored: [Position],
  index: Int,
  j: Int,
) {
  require 0 <= index < ignored.size

  spec others = ignored.without(index)
  claim leftover(signed, seen, ignored, j)
    == leftover(signed, seen, others, j + 1)
      - exact_point(ignored[index]) * leftover(signed, seen, others, j)

  decreases ignored.size

  earlier = ignored[..ignored.size - 1]
  if index < earlier.size {
    canceling_later_is_the_same(signed, seen, earlier, index, j)
    canceling_later_is_the_same(signed, seen, earlier, index, j + 1)
  }
}

// Whether `given` has each of the positions once, and nothing else.
pub spec fn is_reordering(given: [Position], positions: [Position]) -> Bool {
  given.size == positions.size and every k, position in positions {
    given.has(position) and every i in 0..k { positions[i] != position }
  }
}

proof fn leftover_ignores_order(
  signed: [Element],
  seen: [Element],
  given: [Position],
  positions: [Position],
  j: Int,
) {
  require is_reordering(given, positions)

  claim leftover(signed, seen, given, j) == leftover(signed, seen, positions, j)
  decreases positions.size

  if positions.last() is some(last) and given.find(last) is some(index) {
    earlier = positions[..positions.size - 1]
    canceling_later_is_the_same(signed, seen, given, index, j)
    leftover_ignores_order(signed, seen, given.without(index), earlier, j)
    leftover_ignores_order(signed, seen, given.without(index), earlier, j + 1)
  }
}

pub proof fn agreement_ignores_order(
  signed: [Element],
  seen: [Element],
  given: [Position],
  positions: [Position],
) {
  require is_reordering(given, positions)

  claim sums_agree(signed, seen, given) == sums_agree(signed, seen, positions)

  prove every j in 0..signed.size {
    leftover(signed, seen, given, j) == leftover(signed, seen, positions, j)
  } by {
    leftover_ignores_order(signed, seen, given, positions, j)
  }
}

// The two lists of sums differ by one byte's change, and so does what's left of them.
pub proof fn what_is_left_of_a_change(
  signed: [Element],
  seen: [Element],
  other: [Element],
  ignored: [Position],
  at: Position,
  amount: Int,
  j: Int,
) {
  require other.size == seen.size, 0 <= j < seen.size - ignored.size
  require every i, sum in seen {
    (sum - other[i] - amount * exact_point(at * (i + 1))) % prime == 0
  }

  claim (
    leftover(signed, seen, ignored, j) - leftover(signed, other, ignored, j)
      - amount * scale(ignored, at) * exact_point(at * (j + 1))
  ) % prime == 0
  decreases ignored.size

  if ignored.last() is some(last) {
    earlier = ignored[..ignored.size - 1]
    what_is_left_of_a_change(signed, seen, other, earlier, at, amount, j)
    what_is_left_of_a_change(signed, seen, other, earlier, at, amount, j + 1)
    power_of_sum(field.generator, at * (j + 1), at)
  }
}

pub proof fn ignoring_more_keeps_agreement(
  signed: [Element],
  seen: [Element],
  ignored: [Position],
  more: [Position],
) {
  require sums_agree(signed, seen, ignored)

  claim sums_agree(signed, seen, ignored + more)
  decreases more.size

  if more.last() is some(last) {
    ignoring_more_keeps_agreement(signed, seen, ignored, more[..more.size - 1])
  }
}
