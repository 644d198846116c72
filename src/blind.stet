// Compares a block's sums with the signed ones, while staying blind to some of its bytes.
//
// Subtracting the signed sums leaves the weighted sums of the changes alone. If a byte has the
// point x, then its change c adds c * x^j to sum j. So in sum[j + 1] - x * sum[j] that change is
// gone, whatever it was, and a change at any other point y is just scaled by y - x, which isn't 0.
// The result is a list of weighted sums again, with one sum fewer.
part proofs/blind, proofs/ignoring

import ./field { Element, congruent_products, exact_point, prime }
import ./proofs/points
import ./sums { are_sums_of, exact_sum, max_block_size }

// Where a byte is, counted from the start of its block.
pub type Position = Int where 0 <= it < max_block_size

// Whether these are in order, with no repeats, and all before `end`.
pub spec fn are_rising(positions: [Position], end: Int) -> Bool {
  every k, position in positions {
    position < end and every i in 0..k { positions[i] < position }
  }
}

pub type Verdict = agrees | differs | unchecked

// What's left of the difference between two lists of sums, once the ignored bytes are canceled.
pub spec fn leftover(signed: [Element], seen: [Element], ignored: [Position], j: Int) -> Int {
  decreases ignored.size

  last = ignored.last() else return (seen.get(j) else 0) - (signed.get(j) else 0)
  earlier = ignored[..ignored.size - 1]
  leftover(signed, seen, earlier, j + 1) - exact_point(last) * leftover(signed, seen, earlier, j)
}

// Whether nothing is left of the difference, in the sums that remain.
pub spec fn sums_agree(signed: [Element], seen: [Element], ignored: [Position]) -> Bool {
  every j in 0..signed.size - ignored.size { leftover(signed, seen, ignored, j) % prime == 0 }
}

pub fn judge(signed: [Element], seen: [Element], ignored: [Position]) -> Verdict {
  require seen.size == signed.size

  claim (result == :unchecked) == (ignored.size >= signed.size)
  claim if ignored.size < signed.size { (result == :agrees) == sums_agree(signed, seen, ignored) }

  if ignored.size >= signed.size { return :unchecked }
  if remaining_sums(signed, seen, ignored).all(sum => sum == 0) { :agrees } else { :differs }
}

// The weighted sums of the changes to the bytes that aren't ignored.
pub fn remaining_sums(signed: [Element], seen: [Element], ignored: [Position]) -> List<Element> {
  require seen.size == signed.size, ignored.size <= signed.size

  claim result.size == signed.size - ignored.size
  claim every j, sum in result { (sum - leftover(signed, seen, ignored, j)) % prime == 0 }

  var left = List.filled_by(signed.size, j => field.subtract(seen[j], signed[j]))
  for done, position in ignored {
    invariant left.size == signed.size - done
    invariant every j, sum in left {
      (sum - leftover(signed, seen, ignored[..done], j)) % prime == 0
    }

    left = cancel(left, field.point(position))
  }

  left
}

// Spends one sum to remove the influence of the byte that has this point.
fn cancel(sums: [Element], point: Element) -> List<Element> {
  require sums.size > 0

  claim result.size == sums.size - 1
  claim every j, sum in result { (sum - (sums[j + 1] - point * sums[j])) % prime == 0 }

  List.filled_by(sums.size - 1, j => field.subtract(sums[j + 1], field.multiply(point, sums[j])))
}

// The number of bytes before `end` that changed, and aren't ignored.
pub spec fn other_changes(original: [u8], image: [u8], ignored: [Int], end: Int) -> Int {
  claim result >= 0

  if end <= 0 { return 0 }
  at = end - 1
  is_other_change = image.get(at) != original.get(at) and not ignored.has(at)
  other_changes(original, image, ignored, at) + if is_other_change { 1 } else { 0 }
}

// The program's two promises, for any block, any number of sums and any ignored positions.
pub proof fn verdicts_are_right(
  original: [u8],
  image: [u8],
  signed: [Element],
  seen: [Element],
  ignored: [Position],
) {
  require image.size == original.size, image.size <= max_block_size, seen.size == signed.size
  require are_sums_of(signed, original, 0), are_sums_of(seen, image, 0)

  spec changes = other_changes(original, image, ignored, image.size)
  spec sums_left = signed.size - ignored.size

  // Changes that are confined to ignored bytes never cause a failure.
  claim if changes == 0 { judge(signed, seen, ignored) != :differs }

  // Other changes are caught whenever they number no more than the sums that are left.
  claim if 1 <= changes <= sums_left { judge(signed, seen, ignored) == :differs }

  prove every j in 0..sums_left {
    (leftover(signed, seen, ignored, j) - influence(original, image, ignored, j, image.size))
        % prime
      == 0
  } by {
    leftover_is_influence(original, image, signed, seen, ignored, j)
  }

  if changes == 0 {
    prove every j in 0..sums_left { influence(original, image, ignored, j, image.size) == 0 } by {
      ignored_changes_have_no_influence(original, image, ignored, j, image.size)
    }
  } else if changes <= sums_left {
    few_changes_show(original, image, ignored, sums_left, image.size)
  }
}
