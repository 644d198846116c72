// The lemmas in the proof that following the suggestion works.
part of suggestion

// ## Ignoring just the located bytes

proof fn changes_are_inside_their_block(
  finding: Finding,
  signed: Signature,
  ignored: [Range],
  image: [u8],
  at: Int,
) {
  spec layout = signed.layout
  spec block = finding.blocks().first

  require finding.fits(signed, ignored, block, layout.block_of(image, block))

  claim if locates(finding, layout, at) { at / layout.block_size == block and at < image.size }
}

proof fn located_bytes_are_inside(
  findings: [Finding],
  signed: Signature,
  ignored: [Range],
  image: [u8],
) {
  require image.size == signed.image_size
  require are_findings_of(findings, signed, ignored, image, signed.layout.block_count(image.size))

  claim every at: Size {
    every finding in findings {
      if locates(finding, signed.layout, at) { at < image.size }
    }
  } by {
    changes_are_inside_their_block(finding, signed, ignored, image, at)
  }
}

// `changes` is those of the block, or empty if it isn't located.
proof fn only_its_own_bytes_are_located(
  findings: [Finding],
  signed: Signature,
  ignored: [Range],
  image: [u8],
  located: [Range],
  block: Size,
  changes: [Change],
) {
  spec layout = signed.layout
  spec start = block * layout.block_size

  require image.size == signed.image_size, are_located(located, findings, layout)
  require are_findings_of(findings, signed, ignored, image, layout.block_count(image.size))
  require if is_located(findings, block) {
    any finding in findings {
      finding is :located(number, own) and number == block and own == changes
    }
  } else {
    changes.is_empty()
  }

  claim every at in 0..layout.block_size {
    is_named(located, start + at) == repair.positions_of(changes).has(at)
  }

  prove every at in 0..layout.block_size {
    every finding in findings {
      locates(finding, layout, start + at)
        == (finding is :located(number, _)
          and number == block
          and repair.positions_of(changes).has(at))
    }
  } by {
    changes_are_inside_their_block(finding, signed, ignored, image, start + at)
  }
}

proof fn the_same_positions_are_named(ignored: [Range], wider: [Range], start: Int, count: Int) {
  require 0 <= count <= sums.max_block_size
  require every at in 0..count { is_named(wider, start + at) == is_named(ignored, start + at) }

  claim named_positions(wider, start, count) == named_positions(ignored, start, count)
  decreases count

  if count > 0 {
    the_same_positions_are_named(ignored, wider, start, count - 1)
  }
}

proof fn counting_the_named_bytes(
  ignored: [Range],
  wider: [Range],
  added: [Position],
  start: Int,
  count: Int,
) {
  require 0 <= count <= sums.max_block_size, blind.are_rising(added, count)
  require every at in added { not is_named(ignored, start + at) }
  require every at in 0..count {
    is_named(wider, start + at) == (is_named(ignored, start + at) or added.has(at))
  }

  claim ledger.named_bytes(wider, start, start + count)
    == ledger.named_bytes(ignored, start, start + count) + added.size
  decreases count

  if count > 0 {
    earlier = if added.last() is some(last) and last == count - 1 {
      added[..added.size - 1]
    } else {
      added
    }

    counting_the_named_bytes(ignored, wider, earlier, start, count - 1)
  }
}

proof fn a_located_block_agrees(
  finding: Finding,
  changes: [Change],
  signed: Signature,
  ignored: [Range],
  wider: [Range],
  block: Size,
  bytes: [u8],
) {
  spec layout = signed.layout
  spec start = block * layout.block_size
  spec added = repair.positions_of(changes)

  require block < layout.block_count(signed.image_size), bytes.size <= layout.block_size
  require finding is :located(_, own) and own == changes
  require finding.fits(signed, ignored, block, bytes), differs(signed, ignored, block, bytes)
  require every at in 0..layout.block_size {
    is_named(wider, start + at) == (is_named(ignored, start + at) or added.has(at))
  }

  claim verdict_on(signed, sums_of(bytes, layout.sums_per_block), wider, block) == :agrees

  signed_sums = signed.block_sums(block)
  named = named_positions(ignored, start, layout.block_size)
  all_named = named_positions(wider, start, layout.block_size)
  prove repair.is_repair(changes, signed_sums, named, bytes) and named.size < layout.sums_per_block
  prove every at in added { not named.has(at) }
  repair.ignoring_a_repair_agrees(changes, signed_sums, named, bytes)
  counting_the_named_bytes(ignored, wider, added, start, layout.block_size)
  blind.agreement_ignores_order(
    signed_sums,
    sums_of(bytes, layout.sums_per_block),
    named + added,
    all_named,
  )
}

// Ignoring just the located bytes makes a located block agree, and leaves any other as it was.
proof fn ignoring_the_located_bytes_works(
  findings: [Finding],
  signed: Signature,
  seen: Signature,
  image: [u8],
  ignored: [Range],
  located: [Range],
  block: Size,
) {
  spec layout = signed.layout

  require seen.layout == layout,
    seen.is_of(image),
    image.size == signed.image_size,
    block < layout.block_count(image.size)
  require are_findings_of(findings, signed, ignored, image, layout.block_count(image.size))
  require are_located(located, findings, layout)

  spec wider = ignored + located
  spec verdict = verdict_on(signed, seen.block_sums(block), wider, block)
  claim if is_located(findings, block) {
    verdict == :agrees
  } else {
    verdict == verdict_on(signed, seen.block_sums(block), ignored, block)
      and sums_left(wider, layout, block) == sums_left(ignored, layout, block)
  }

  start = block * layout.block_size
  bytes = layout.block_of(image, block)
  prove seen.block_sums(block) == sums_of(bytes, layout.sums_per_block)

  if findings.find_where(finding => finding is :located(number, _) and number == block)
      is some(index) {
    if findings[index] is :located(_, changes) {
      only_its_own_bytes_are_located(findings, signed, ignored, image, located, block, changes)
      a_located_block_agrees(findings[index], changes, signed, ignored, wider, block, bytes)
    }
  } else {
    only_its_own_bytes_are_located(findings, signed, ignored, image, located, block, [])
    the_same_positions_are_named(ignored, wider, start, layout.block_size)
  }
}

// ## Ignoring more bytes of a block

// Where the bytes are that `more` names and `fewer` doesn't, among `count` that begin at `start`.
spec fn added_positions(fewer: [Range], more: [Range], start: Int, count: Int) -> [Position] {
  require 0 <= count <= sums.max_block_size

  claim blind.are_rising(result, count)
  claim every at in 0..count {
    result.has(at) == (is_named(more, start + at) and not is_named(fewer, start + at))
  }

  claim if every at in 0..count {
    not is_named(fewer, start + at) or is_named(more, start + at)
  } {
    ledger.named_bytes(more, start, start + count)
      == ledger.named_bytes(fewer, start, start + count) + result.size
  }

  decreases count

  if count == 0 { return [] }
  earlier = added_positions(fewer, more, start, count - 1)
  at = start + count - 1
  if is_named(more, at) and not is_named(fewer, at) {
    earlier + [Position(count - 1)]
  } else {
    earlier
  }
}

proof fn naming_more(
  signed: Signature,
  seen: [Element],
  fewer: [Range],
  more: [Range],
  block: Size,
) {
  spec layout = signed.layout
  spec start = block * layout.block_size

  require block < layout.block_count(signed.image_size)
  require every at in 0..layout.block_size {
    if is_named(fewer, start + at) { is_named(more, start + at) }
  }

  spec had = sums_left(fewer, layout, block)
  spec left = sums_left(more, layout, block)
  spec verdict = verdict_on(signed, seen, fewer, block)
  claim left <= had
  claim if left == had or (left > 0 and verdict == :agrees) {
    verdict_on(signed, seen, more, block) == verdict
  }

  named = ledger.named_positions(fewer, start, layout.block_size)
  all_named = ledger.named_positions(more, start, layout.block_size)
  added = added_positions(fewer, more, start, layout.block_size)
  blind.agreement_ignores_order(signed.block_sums(block), seen, named + added, all_named)
  if verdict == :agrees {
    blind.ignoring_more_keeps_agreement(signed.block_sums(block), seen, named, added)
  }

  prove if added.is_empty() { named + added == named }
}

proof fn joining_names_both(first: [Range], second: [Range]) {
  claim every at: Int {
    is_named(first + second, at) == (is_named(first, at) or is_named(second, at))
  }
}
