// The lemmas about putting a block's old values back.
part of repair

proof fn others_are_kept(bytes: [u8], changes: [Change], at: Int) {
  claim if every change in changes { change.position != at } {
    restored(bytes, changes).get(at) == bytes.get(at)
  }

  decreases changes.size

  if changes.size > 0 { others_are_kept(bytes, changes[..changes.size - 1], at) }
}

proof fn old_values_are_restored(bytes: [u8], changes: [Change]) {
  require are_rising(positions_of(changes), bytes.size)

  claim every change in changes { restored(bytes, changes).get(change.position) == change.was }
  decreases changes.size

  if changes.size > 0 { old_values_are_restored(bytes, changes[..changes.size - 1]) }
}

proof fn next_amount(amount: Int, point: Int, difference: Int, position: Int, j: Int) {
  require position >= 0, j >= 0, point == exact_point(position) % prime
  require (amount - difference * exact_point(position * j)) % prime == 0

  claim (amount * point - difference * exact_point(position * (j + 1))) % prime == 0

  power_of_sum(field.generator, position * j, position)
  congruent_products(amount, difference * exact_point(position * j), point, exact_point(position))
}

proof fn one_byte_adds_one_change(
  original: [u8],
  image: [u8],
  ignored: [Position],
  at: Int,
  value: u8,
  end: Int,
) {
  require 0 <= at < image.size

  claim other_changes(original, image.with_item_at(at, value), ignored, end)
    <= other_changes(original, image, ignored, end) + if at < end { 1 } else { 0 }
  decreases end

  if end > 0 {
    one_byte_adds_one_change(original, image, ignored, at, value, end - 1)
  }
}

proof fn restoring_adds_few_changes(
  original: [u8],
  image: [u8],
  ignored: [Position],
  changes: [Change],
) {
  claim other_changes(original, restored(image, changes), ignored, image.size)
    <= other_changes(original, image, ignored, image.size) + changes.size
  decreases changes.size

  if changes.last() is some(last) {
    earlier = changes[..changes.size - 1]
    restoring_adds_few_changes(original, image, ignored, earlier)
    if last.position < image.size {
      before = restored(image, earlier)
      one_byte_adds_one_change(original, before, ignored, last.position, last.was, image.size)
    }
  }
}

proof fn no_other_changes(original: [u8], image: [u8], ignored: [Position], end: Int) {
  require other_changes(original, image, ignored, end) == 0

  claim every at in 0..end { image.get(at) == original.get(at) or ignored.has(at) }
  decreases end

  if end > 0 { no_other_changes(original, image, ignored, end - 1) }
}
