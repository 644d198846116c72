// The lemmas about putting a block's old values back.
part of repair

proof fn others_are_kept(bytes: [u8], changes: [Change], at: Int) {
  claim if every change in changes { change.position != at } {
    restored(bytes, changes).get(at) == bytes.get(at)
  }

  decreases changes.size

  if changes.size > 0 { others_are_kept(bytes, changes[..changes.size - 1], at) }
}

proof fn old_values_are_restored(bytes: [u8], changes: [Change]) {
  require are_rising(positions_of(changes), bytes.size)

  claim every change in changes { restored(bytes, changes).get(change.position) == change.was }
  decreases changes.size

  if changes.size > 0 { old_values_are_restored(bytes, changes[..changes.size - 1]) }
}

proof fn next_amount(amount: Int, point: Int, difference: Int, position: Int, j: Int) {
  require position >= 0, j >= 0, point == exact_point(position) % prime
  require (amount - difference * exact_point(position * j)) % prime == 0

  claim (amount * point - difference * exact_point(position * (j + 1))) % prime == 0

  power_of_sum(field.generator, position * j, position)
}

proof fn one_byte_adds_one_change(
  original: [u8],
  image: [u8],
  ignored: [Position],
  at: Int,
  value: u8,
  end: Int,
) {
  require 0 <= at < image.size

  claim other_changes(original, image.with_item_at(at, value), ignored, end)
    <= other_changes(original, image, ignored, end) + if at < end { 1 } else { 0 }
  decreases end

  if end > 0 {
    one_byte_adds_one_change(original, image, ignored, at, value, end - 1)
  }
}

proof fn restoring_adds_few_changes(
  original: [u8],
  image: [u8],
  ignored: [Position],
  changes: [Change],
) {
  claim other_changes(original, restored(image, changes), ignored, image.size)
    <= other_changes(original, image, ignored, image.size) + changes.size
  decreases changes.size

  if changes.last() is some(last) {
    earlier = changes[..changes.size - 1]
    restoring_adds_few_changes(original, image, ignored, earlier)
    if last.position < image.size {
      before = restored(image, earlier)
      one_byte_adds_one_change(original, before, ignored, last.position, last.was, image.size)
    }
  }
}

proof fn no_other_changes(original: [u8], image: [u8], ignored: [Position], end: Int) {
  require other_changes(original, image, ignored, end) == 0

  claim every at in 0..end { image.get(at) == original.get(at) or ignored.has(at) }
  decreases end

  if end > 0 { no_other_changes(original, image, ignored, end - 1) }
}

proof fn same_bytes_are_no_changes(original: [u8], image: [u8], ignored: [Position], end: Int) {
  require every at in 0..end { image.get(at) == original.get(at) or ignored.has(at) }

  claim other_changes(original, image, ignored, end) == 0
  decreases end

  if end > 0 { same_bytes_are_no_changes(original, image, ignored, end - 1) }
}

spec fn true_changes(original: [u8], image: [u8], ignored: [Position], end: Int) -> [Change] {
  require 0 <= end <= image.size, image.size == original.size, image.size <= max_block_size

  claim result.size == other_changes(original, image, ignored, end)
  claim are_rising(positions_of(result), end) and are_possible(result, ignored, image)
  decreases end

  if end == 0 { return [] }
  at = end - 1
  earlier = true_changes(original, image, ignored, at)
  if image[at] == original[at] or ignored.has(at) { return earlier }
  earlier + [Change { position: at, was: original[at], now: image[at] }]
}

proof fn true_changes_restore_the_original(
  original: [u8],
  image: [u8],
  ignored: [Position],
  end: Int,
) {
  require 0 <= end <= image.size, image.size == original.size, image.size <= max_block_size

  spec mended = restored(image, true_changes(original, image, ignored, end))
  claim every at in 0..image.size {
    mended[at] == if at < end and not ignored.has(at) { original[at] } else { image[at] }
  }

  decreases end

  if end > 0 {
    true_changes_restore_the_original(original, image, ignored, end - 1)
  }
}

// ## Changes as terms of the sums that remain

spec fn exact_weight(ignored: [Position], at: Int) -> Int { scale(ignored, at) * exact_point(at) }

spec fn term_of(change: Change, ignored: [Position]) -> Term {
  amount = (change.now - change.was) * exact_weight(ignored, change.position)
  Term { position: change.position, amount: Element(amount.floor_mod(prime)) }
}

spec fn terms_of(changes: [Change], ignored: [Position]) -> [Term] {
  changes.map(change => term_of(change, ignored))
}

spec fn explains(
  changes: [Change],
  remaining: [Element],
  ignored: [Position],
  bytes: [u8],
) -> Bool {
  are_possible(changes, ignored, bytes)
    and decoder.is_decoding(terms_of(changes, ignored), remaining, bytes.size)
}

proof fn restoring_takes_the_terms_away(
  changes: [Change],
  signed: [Element],
  ignored: [Position],
  bytes: [u8],
  j: Int,
) {
  require are_possible(changes, [], bytes), 0 <= j < signed.size - ignored.size

  claim (
    leftover(signed, sums_of(bytes, signed.size), ignored, j)
      - leftover(signed, sums_of(restored(bytes, changes), signed.size), ignored, j)
      - decoder.term_sum(terms_of(changes, ignored), j)
  ) % prime == 0
  decreases changes.size

  if changes.last() is some(last) {
    earlier = changes[..changes.size - 1]
    at = last.position
    amount = last.now - last.was
    before = sums_of(restored(bytes, earlier), signed.size)
    after = sums_of(restored(bytes, changes), signed.size)
    restoring_takes_the_terms_away(earlier, signed, ignored, bytes, j)
    others_are_kept(bytes, earlier, at)
    prove every i, sum in before {
      (sum - after[i] - amount * exact_point(at * (i + 1))) % prime == 0
    } by {
      sums.changing_a_byte(restored(bytes, earlier), at, last.was, i + 1)
    }

    blind.what_is_left_of_a_change(signed, before, after, ignored, at, amount, j)
    power_of_sum(field.generator, at * j, at)
    congruent_products(
      term_of(last, ignored).amount,
      amount * exact_weight(ignored, at),
      exact_point(at * j),
      exact_point(at * j),
    )
    prove terms_of(changes, ignored)[..earlier.size] == terms_of(earlier, ignored)
  }
}

proof fn a_change_has_an_amount(change: Change, ignored: [Position]) {
  require change.was != change.now, not ignored.has(change.position)

  claim term_of(change, ignored).amount != 0

  if term_of(change, ignored).amount == 0 {
    points.point_is_no_zero_divisor(
      (change.now - change.was) * scale(ignored, change.position),
      change.position,
    )
    blind.scale_is_no_zero_divisor(change.now - change.was, ignored, change.position)
  }
}

proof fn a_repair_explains_the_sums(
  changes: [Change],
  signed: [Element],
  seen: [Element],
  ignored: [Position],
  bytes: [u8],
  remaining: [Element],
) {
  require seen.size == signed.size,
    are_sums_of(seen, bytes, 0),
    is_repair(changes, signed, ignored, bytes)
  require remaining.size == signed.size - ignored.size
  require every j, sum in remaining { (sum - leftover(signed, seen, ignored, j)) % prime == 0 }

  claim explains(changes, remaining, ignored, bytes)

  prove seen == sums_of(bytes, signed.size)
  prove every change in changes { term_of(change, ignored).amount != 0 } by {
    a_change_has_an_amount(change, ignored)
  }

  prove every j, sum in remaining {
    (sum - decoder.term_sum(terms_of(changes, ignored), j)) % prime == 0
  } by {
    restoring_takes_the_terms_away(changes, signed, ignored, bytes, j)
  }
}

proof fn dividing_by_the_weight(
  change: Change,
  ignored: [Position],
  weight: Element,
  difference: Int,
) {
  require weight != 0, (weight - exact_weight(ignored, change.position)) % prime == 0
  require (difference * weight - term_of(change, ignored).amount) % prime == 0

  spec amount = change.now - change.was
  claim (amount - difference) % prime == 0

  field.no_zero_divisors(amount - difference, weight)
}

proof fn ignored_changes_leave_no_terms(changes: [Change], ignored: [Position], j: Int) {
  require every change in changes { ignored.has(change.position) }

  claim decoder.term_sum(terms_of(changes, ignored), j) == 0
  decreases changes.size

  if changes.size > 0 {
    earlier = changes[..changes.size - 1]
    ignored_changes_leave_no_terms(earlier, ignored, j)
  }
}
