// The lemmas about what happens to a block's result when more of its bytes are named.
part of suggestion

// Where the bytes are that `more` names and `fewer` doesn't, among `count` that begin at `start`.
spec fn added_positions(fewer: [Range], more: [Range], start: Int, count: Int) -> [Position] {
  require 0 <= count <= sums.max_block_size

  claim blind.are_rising(result, count)
  claim every at in 0..count {
    result.has(at) == (is_named(more, start + at) and not is_named(fewer, start + at))
  }

  claim if every at in 0..count {
    not is_named(fewer, start + at) or is_named(more, start + at)
  } {
    ledger.named_bytes(more, start, start + count)
      == ledger.named_bytes(fewer, start, start + count) + result.size
  }

  decreases count

  if count == 0 { return [] }
  earlier = added_positions(fewer, more, start, count - 1)
  at = start + count - 1
  if is_named(more, at) and not is_named(fewer, at) {
    earlier + [Position(count - 1)]
  } else {
    earlier
  }
}

proof fn naming_more(
  signed: Signature,
  seen: [Element],
  fewer: [Range],
  more: [Range],
  block: Size,
) {
  spec layout = signed.layout
  spec start = block * layout.block_size

  require block < layout.block_count(signed.image_size)
  require every at in 0..layout.block_size {
    if is_named(fewer, start + at) { is_named(more, start + at) }
  }

  spec had = sums_left(fewer, layout, block)
  spec left = sums_left(more, layout, block)
  spec verdict = verdict_on(signed, seen, fewer, block)
  claim left <= had
  claim if left == had or (left > 0 and verdict == :agrees) {
    verdict_on(signed, seen, more, block) == verdict
  }

  named = ledger.named_positions(fewer, start, layout.block_size)
  all_named = ledger.named_positions(more, start, layout.block_size)
  added = added_positions(fewer, more, start, layout.block_size)
  blind.agreement_ignores_order(signed.block_sums(block), seen, named + added, all_named)
  if verdict == :agrees {
    blind.ignoring_more_keeps_agreement(signed.block_sums(block), seen, named, added)
  }

  prove if added.is_empty() { named + added == named }
}

proof fn joining_names_both(first: [Range], second: [Range]) {
  claim every at: Int {
    is_named(first + second, at) == (is_named(first, at) or is_named(second, at))
  }
}
