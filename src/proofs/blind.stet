// The proof of `verdicts_are_right`. What's left of each sum is a weighted sum of the changes, in
// which just the ignored bytes have a weight of 0. To see that a few other changes can't all hide,
// cancel all of them but one. That one then stands alone in a sum, which can't be 0.
part of blind

// What the cancellations have multiplied the weights of the byte at `at` by.
pub spec fn scale(ignored: [Int], at: Int) -> Int {
  claim if ignored.has(at) { result == 0 }
  decreases ignored.size

  last = ignored.last() else return 1
  scale(ignored[..ignored.size - 1], at) * (exact_point(at) - exact_point(last))
}

spec fn change(original: [u8], image: [u8], at: Int) -> Int {
  (image.get(at) else 0) - (original.get(at) else 0)
}

// What the changes before `end` add to the remaining sum at index j.
spec fn influence(original: [u8], image: [u8], ignored: [Position], j: Int, end: Int) -> Int {
  decreases end

  if end <= 0 { return 0 }
  at = end - 1
  influence(original, image, ignored, j, at)
    + change(original, image, at) * scale(ignored, at) * exact_point(at * (j + 1))
}

proof fn influence_starts_as_difference(original: [u8], image: [u8], j: Int, end: Int) {
  require 0 <= end <= image.size, image.size == original.size

  claim influence(original, image, [], j, end)
    == exact_sum(image[..end], 0, j + 1) - exact_sum(original[..end], 0, j + 1)
  decreases end

  if end > 0 { influence_starts_as_difference(original, image, j, end - 1) }
}

proof fn canceling_one_more(
  original: [u8],
  image: [u8],
  ignored: [Position],
  next: Position,
  j: Int,
  end: Int,
) {
  require j >= 0

  claim influence(original, image, ignored + [next], j, end)
    == influence(original, image, ignored, j + 1, end)
      - exact_point(next) * influence(original, image, ignored, j, end)
  decreases end

  if end > 0 {
    at = end - 1
    canceling_one_more(original, image, ignored, next, j, at)
    power_of_sum(field.generator, at * (j + 1), at)
  }
}

proof fn leftover_is_influence(
  original: [u8],
  image: [u8],
  signed: [Element],
  seen: [Element],
  ignored: [Position],
  j: Int,
) {
  require image.size == original.size, seen.size == signed.size, 0 <= j < signed.size - ignored.size
  require are_sums_of(signed, original, 0), are_sums_of(seen, image, 0)

  claim (leftover(signed, seen, ignored, j) - influence(original, image, ignored, j, image.size))
      % prime
    == 0
  decreases ignored.size

  if ignored.last() is some(last) {
    earlier = ignored[..ignored.size - 1]
    leftover_is_influence(original, image, signed, seen, earlier, j)
    leftover_is_influence(original, image, signed, seen, earlier, j + 1)
    canceling_one_more(original, image, earlier, last, j, image.size)
    congruent_products(
      exact_point(last),
      exact_point(last),
      leftover(signed, seen, earlier, j),
      influence(original, image, earlier, j, image.size),
    )
  } else {
    influence_starts_as_difference(original, image, j, image.size)
  }
}

proof fn ignored_changes_have_no_influence(
  original: [u8],
  image: [u8],
  ignored: [Position],
  j: Int,
  end: Int,
) {
  require other_changes(original, image, ignored, end) == 0

  claim influence(original, image, ignored, j, end) == 0
  decreases end

  if end > 0 {
    ignored_changes_have_no_influence(original, image, ignored, j, end - 1)
  }
}

pub proof fn scale_is_no_zero_divisor(a: Int, ignored: [Position], at: Position) {
  require not ignored.has(at), a * scale(ignored, at) % prime == 0

  claim a % prime == 0
  decreases ignored.size

  if ignored.last() is some(last) {
    earlier = ignored[..ignored.size - 1]
    points.difference_is_no_zero_divisor(a * scale(earlier, at), at, last)
    scale_is_no_zero_divisor(a, earlier, at)
  }
}

proof fn few_changes_show(
  original: [u8],
  image: [u8],
  ignored: [Position],
  sums_left: Int,
  end: Int,
) {
  require end <= image.size, image.size == original.size, image.size <= max_block_size
  require 1 <= other_changes(original, image, ignored, end) <= sums_left

  claim not every j in 0..sums_left { influence(original, image, ignored, j, end) % prime == 0 }
  decreases end

  if every j in 0..sums_left { influence(original, image, ignored, j, end) % prime == 0 } {
    at = end - 1
    if image[at] == original[at] or ignored.has(at) {
      few_changes_show(original, image, ignored, sums_left, at)
    } else if other_changes(original, image, ignored, at) == 0 {
      ignored_changes_have_no_influence(original, image, ignored, 0, at)
      prove influence(original, image, ignored, 0, end) % prime == 0
      points.point_is_no_zero_divisor(change(original, image, at) * scale(ignored, at), at)
      scale_is_no_zero_divisor(change(original, image, at), ignored, at)
    } else {
      more = ignored + [at]
      prove every j in 0..sums_left - 1 {
        influence(original, image, more, j, at) % prime == 0
      } by {
        canceling_one_more(original, image, ignored, at, j, end)
      }

      few_changes_show(original, image, more, sums_left - 1, at)
    }
  }
}
