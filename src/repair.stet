// Works out which of a block's bytes changed, and what they were. The decoder proposes an answer,
// which is accepted only if undoing it makes the block agree.
part proofs/repair

import ./blind { Position, are_rising, other_changes, sums_agree }
import ./decoder { Term }
import ./field { Element, congruent_products, exact_point, prime }
import ./sums { are_sums_of, exact_sum, max_block_size, sums_of }

pub data Change { position: Position, was: u8, now: u8 }

pub spec fn positions_of(changes: [Change]) -> [Position] { changes.map(change => change.position) }

// The bytes, with their old values put back.
pub spec fn restored(bytes: [u8], changes: [Change]) -> [u8] {
  claim result.size == bytes.size

  last = changes.last() else return bytes
  earlier = restored(bytes, changes[..changes.size - 1])
  if last.position < bytes.size { earlier.with_item_at(last.position, last.was) } else { earlier }
}

// Whether giving other values to these bytes makes a block agree, where none of them is ignored,
// and there are no more of them than half its sums left.
pub spec fn is_repair(
  changes: [Change],
  signed: [Element],
  ignored: [Position],
  bytes: [u8],
) -> Bool {
  2 * changes.size <= signed.size - ignored.size
    and are_rising(positions_of(changes), bytes.size)
    and (every change in changes {
      bytes.get(change.position) == change.now
        and change.was != change.now
        and not ignored.has(change.position)
    })
    and sums_agree(signed, sums_of(restored(bytes, changes), signed.size), ignored)
}

// Returns the block's repair, if it has one. `seen` has the sums of `bytes`.
pub fn find(signed: [Element], seen: [Element], ignored: [Position], bytes: [u8]) -> List<Change>? {
  require seen.size == signed.size, ignored.size < signed.size, bytes.size <= max_block_size

  claim if are_sums_of(seen, bytes, 0) and result is some(changes) {
    is_repair(changes, signed, ignored, bytes)
  }

  terms = try decoder.decode(blind.remaining_sums(signed, seen, ignored), bytes.size)
  ignored_points = ignored.map(position => field.point(position))
  var changes = List<Change>(), restored_sums = copy seen
  for done, term in terms {
    invariant changes.size == done and restored_sums.size == seen.size
    invariant every i, change in changes {
      change.position == terms[i].position
        and bytes.get(change.position) == change.now
        and change.was != change.now
        and not ignored.has(change.position)
    }

    invariant if are_sums_of(seen, bytes, 0) {
      are_sums_of(restored_sums, restored(bytes, changes), 0)
    }

    if ignored.has(term.position) { return none }

    now = bytes[term.position]
    was = try u8.of(field.subtract(now, difference(term, ignored_points)))
    if was == now { return none }

    change = Change { position: term.position, was, now }
    proof others_are_kept(bytes, changes, change.position)
    undo(edit restored_sums, change, proof_only(restored(bytes, changes)))
    changes.push(change)
  }

  prove if are_sums_of(seen, bytes, 0) {
    restored_sums == sums_of(restored(bytes, changes), signed.size)
  }

  if blind.judge(signed, restored_sums, ignored) == :agrees { changes } else { none }
}

// What was added to a byte. The first sum weighs that by the byte's point, and canceling an ignored
// byte has scaled it by the difference of their two points.
fn difference(term: Term, ignored_points: [Element]) -> Element {
  point = field.point(term.position)
  var weight = point
  for other in ignored_points {
    weight = field.multiply(weight, field.subtract(point, other))
  }

  field.divide(term.amount, weight)
}

// Turns a block's sums into those that it would have with one byte's old value.
fn undo(edit block_sums: List<Element>, change: Change, bytes: ProofOnly<List<u8>>) {
  proved require bytes.get(change.position) == change.now

  claim block_sums.size == (old block_sums).size
  claim if are_sums_of(old block_sums, bytes, 0) {
    are_sums_of(block_sums, bytes.with_item_at(change.position, change.was), 0)
  }

  point = field.point(change.position)
  var amount = field.subtract(change.was, change.now)
  for j in 0..block_sums.size {
    invariant block_sums.size == (old block_sums).size
    invariant (amount - (change.was - change.now) * exact_point(change.position * j)) % prime == 0
    invariant every i in j..block_sums.size { block_sums[i] == (old block_sums)[i] }
    invariant if are_sums_of(old block_sums, bytes, 0) {
      are_sums_of(block_sums[..j], bytes.with_item_at(change.position, change.was), 0)
    }

    proof next_amount(amount, point, change.was - change.now, change.position, j)
    proof sums.changing_a_byte(bytes, change.position, change.was, j + 1)
    amount = field.multiply(amount, point)
    block_sums[j] = field.add(block_sums[j], amount)
  }
}

// If few enough bytes changed, a repair has exactly those, with their true old values.
pub proof fn a_repair_is_true(
  changes: [Change],
  signed: [Element],
  ignored: [Position],
  original: [u8],
  image: [u8],
) {
  require image.size == original.size, image.size <= max_block_size, signed.size <= sums.max_count
  require are_sums_of(signed, original, 0), is_repair(changes, signed, ignored, image)
  require ignored.size < signed.size
  require 2 * other_changes(original, image, ignored, image.size) <= signed.size - ignored.size

  claim every change in changes { original.get(change.position) == change.was }
  claim every at in 0..image.size {
    positions_of(changes).has(at) == (image[at] != original[at] and not ignored.has(at))
  }

  // The restored block is too close to the original to agree with it unless they're the same.
  mended = restored(image, changes)
  restoring_adds_few_changes(original, image, ignored, changes)
  blind.verdicts_are_right(original, mended, signed, sums_of(mended, signed.size), ignored)
  prove other_changes(original, mended, ignored, image.size) == 0
  no_other_changes(original, mended, ignored, image.size)
  old_values_are_restored(image, changes)
  prove every at in 0..image.size { positions_of(changes).has(at) or mended[at] == image[at] } by {
    others_are_kept(image, changes, at)
  }
}
