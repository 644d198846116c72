// Works out which of a block's bytes changed, and what they were. The decoder proposes an answer,
// which is accepted only if undoing it makes the block agree.
part proofs/repair

import ./blind { Position, are_rising, leftover, other_changes, scale, sums_agree }
import ./decoder { Term }
import ./field { Element, congruent_products, exact_point, prime }
import ./proofs/points
import ./sums { are_sums_of, exact_sum, max_block_size, sums_of }

pub data Change { position: Position, was: u8, now: u8 }

pub spec fn positions_of(changes: [Change]) -> [Position] { changes.map(change => change.position) }

// The bytes, with their old values put back.
pub spec fn restored(bytes: [u8], changes: [Change]) -> [u8] {
  claim result.size == bytes.size

  last = changes.last() else return bytes
  earlier = restored(bytes, changes[..changes.size - 1])
  if last.position < bytes.size { earlier.with_item_at(last.position, last.was) } else { earlier }
}

// Whether giving other values to these bytes makes a block agree, where none of them is ignored,
// and there are no more of them than half its sums left.
pub spec fn is_repair(
  changes: [Change],
  signed: [Element],
  ignored: [Position],
  bytes: [u8],
) -> Bool {
  2 * changes.size <= signed.size - ignored.size
    and are_possible(changes, ignored, bytes)
    and sums_agree(signed, sums_of(restored(bytes, changes), signed.size), ignored)
}

// Whether it gives another value to a byte that isn't ignored.
pub spec fn is_possible(change: Change, ignored: [Position], bytes: [u8]) -> Bool {
  bytes.get(change.position) == change.now
    and change.was != change.now
    and not ignored.has(change.position)
}

pub spec fn are_possible(changes: [Change], ignored: [Position], bytes: [u8]) -> Bool {
  are_rising(positions_of(changes), bytes.size)
    and every change in changes { is_possible(change, ignored, bytes) }
}

// Returns the block's repair, if it has one.
pub fn find(signed: [Element], seen: [Element], ignored: [Position], bytes: [u8]) -> List<Change>? {
  require seen.size == signed.size, ignored.size < signed.size, bytes.size <= max_block_size

  spec has_its_sums = are_sums_of(seen, bytes, 0)
  claim if has_its_sums and result is some(changes) { is_repair(changes, signed, ignored, bytes) }
  claim every wanted: List<Change> {
    if has_its_sums and is_repair(wanted, signed, ignored, bytes) { result == wanted }
  }

  remaining = blind.remaining_sums(signed, seen, ignored)
  prove every wanted: List<Change> {
    if has_its_sums and is_repair(wanted, signed, ignored, bytes) {
      explains(wanted, remaining, ignored, bytes)
    }
  } by {
    a_repair_explains_the_sums(wanted, signed, seen, ignored, bytes, remaining)
  }

  changes = try propose(remaining, ignored, bytes)
  restored_sums = undone(seen, changes, proof_only(bytes))

  if blind.judge(signed, restored_sums, ignored) == :agrees { changes } else { none }
}

fn propose(remaining: [Element], ignored: [Position], bytes: [u8]) -> List<Change>? {
  require bytes.size <= max_block_size

  claim if result is some(changes) {
    2 * changes.size <= remaining.size and are_possible(changes, ignored, bytes)
  }

  claim every wanted: List<Change> {
    if explains(wanted, remaining, ignored, bytes) { result == wanted }
  }

  terms = try decoder.decode(remaining, bytes.size)
  ignored_points = ignored.map(position => field.point(position))
  var changes = List<Change>()
  for done, term in terms {
    invariant positions_of(changes) == decoder.positions_of(terms)[..done]
    invariant every wanted: List<Change> {
      if explains(wanted, remaining, ignored, bytes) { changes == wanted[..done] }
    }

    changes.push(try change_for(term, ignored, ignored_points, bytes))
  }

  changes
}

// Returns none unless a change to a byte that isn't ignored could have left this term.
fn change_for(term: Term, ignored: [Position], ignored_points: [Element], bytes: [u8]) -> Change? {
  proved require ignored_points.size == ignored.size
  proved require every i, other in ignored_points { other == exact_point(ignored[i]) % prime }

  claim if result is some(change) {
    change.position == term.position and is_possible(change, ignored, bytes)
  }

  claim every wanted: Change {
    if is_possible(wanted, ignored, bytes) and term == term_of(wanted, ignored) { result == wanted }
  }

  position = term.position
  if ignored.has(position) { return none }

  // The first sum weighs a byte by its point, and canceling an ignored byte scales that by the
  // difference of their two points.
  point = field.point(position)
  var weight = point
  for done, other in ignored_points {
    invariant (weight - exact_weight(ignored[..done], position)) % prime == 0

    factor = field.subtract(point, other)
    proof congruent_products(
      weight,
      exact_weight(ignored[..done], position),
      factor,
      exact_point(position) - exact_point(ignored[done]),
    )
    weight = field.multiply(weight, factor)
  }

  difference = field.divide(term.amount, weight)
  prove every wanted: Change {
    if term == term_of(wanted, ignored) { (wanted.now - wanted.was - difference) % prime == 0 }
  } by {
    dividing_by_the_weight(wanted, ignored, weight, difference)
  }

  now = bytes[position]
  was = try u8.of(field.subtract(now, difference))
  if was == now { none } else { Change { position, was, now } }
}

// The sums that a block would have with its old values.
fn undone(seen: [Element], changes: [Change], bytes: ProofOnly<List<u8>>) -> List<Element> {
  proved require are_possible(changes, [], bytes)

  claim result.size == seen.size
  claim if are_sums_of(seen, bytes, 0) { are_sums_of(result, restored(bytes, changes), 0) }

  var block_sums = copy seen
  for done, change in changes {
    // The sums stay those of the bytes as they've been restored so far.
    invariant if are_sums_of(seen, bytes, 0) {
      are_sums_of(block_sums, restored(bytes, changes[..done]), 0)
    }

    proof others_are_kept(bytes, changes[..done], change.position)
    undo(edit block_sums, change, proof_only(restored(bytes, changes[..done])))
  }

  block_sums
}

// Turns a block's sums into those that it would have with one byte's old value.
fn undo(edit block_sums: List<Element>, change: Change, bytes: ProofOnly<List<u8>>) {
  proved require bytes.get(change.position) == change.now

  claim block_sums.size == (old block_sums).size
  claim if are_sums_of(old block_sums, bytes, 0) {
    are_sums_of(block_sums, bytes.with_item_at(change.position, change.was), 0)
  }

  point = field.point(change.position)
  var amount = field.subtract(change.was, change.now)
  for j in 0..block_sums.size {
    invariant if are_sums_of(old block_sums, bytes, 0) {
      are_sums_of(block_sums[..j], bytes.with_item_at(change.position, change.was), 0)
    }

    proof next_amount(amount, point, change.was - change.now, change.position, j)
    proof sums.changing_a_byte(bytes, change.position, change.was, j + 1)
    amount = field.multiply(amount, point)
    block_sums[j] = field.add(block_sums[j], amount)
  }
}

// A block in which few enough bytes changed has a repair.
pub proof fn few_changes_have_a_repair(
  signed: [Element],
  ignored: [Position],
  original: [u8],
  image: [u8],
) {
  require image.size == original.size, image.size <= max_block_size, signed.size <= sums.max_count
  require are_sums_of(signed, original, 0), ignored.size < signed.size
  require 2 * other_changes(original, image, ignored, image.size) <= signed.size - ignored.size

  claim any changes: List<Change> { is_repair(changes, signed, ignored, image) }

  changes = true_changes(original, image, ignored, image.size)
  mended = restored(image, changes)
  true_changes_restore_the_original(original, image, ignored, image.size)
  same_bytes_are_no_changes(original, mended, ignored, image.size)
  blind.verdicts_are_right(original, mended, signed, sums_of(mended, signed.size), ignored)
}

// If few enough bytes changed, a repair has exactly those, with their true old values.
pub proof fn a_repair_is_true(
  changes: [Change],
  signed: [Element],
  ignored: [Position],
  original: [u8],
  image: [u8],
) {
  require image.size == original.size, image.size <= max_block_size, signed.size <= sums.max_count
  require are_sums_of(signed, original, 0), is_repair(changes, signed, ignored, image)
  require ignored.size < signed.size
  require 2 * other_changes(original, image, ignored, image.size) <= signed.size - ignored.size

  claim every change in changes { original.get(change.position) == change.was }
  claim every at in 0..image.size {
    positions_of(changes).has(at) == (image[at] != original[at] and not ignored.has(at))
  }

  // The restored block is too close to the original to agree with it unless they're the same.
  mended = restored(image, changes)
  restoring_adds_few_changes(original, image, ignored, changes)
  blind.verdicts_are_right(original, mended, signed, sums_of(mended, signed.size), ignored)
  prove other_changes(original, mended, ignored, image.size) == 0  // It does agree.
  no_other_changes(original, mended, ignored, image.size)
  old_values_are_restored(image, changes)
  prove every at in 0..image.size { positions_of(changes).has(at) or mended[at] == image[at] } by {
    others_are_kept(image, changes, at)
  }
}

// Ignoring a repair's bytes is as good as undoing it, whatever the block and its signed sums.
pub proof fn ignoring_a_repair_agrees(
  changes: [Change],
  signed: [Element],
  ignored: [Position],
  bytes: [u8],
) {
  require is_repair(changes, signed, ignored, bytes)

  spec wider = ignored + positions_of(changes)
  claim sums_agree(signed, sums_of(bytes, signed.size), wider)

  blind.ignoring_more_keeps_agreement(
    signed,
    sums_of(restored(bytes, changes), signed.size),
    ignored,
    positions_of(changes),
  )
  prove every j in 0..signed.size - wider.size {
    leftover(signed, sums_of(bytes, signed.size), wider, j) % prime == 0
  } by {
    restoring_takes_the_terms_away(changes, signed, wider, bytes, j)
    ignored_changes_leave_no_terms(changes, wider, j)
  }
}
