// The terms and lemmas in the proof that each block that differs gets a finding that fits it.
part of locator

// Whether these are the positions that a check of this block ignores.
spec fn are_named(positions: [Position], ignored: [Range], layout: Layout, block: Int) -> Bool {
  start = block * layout.block_size
  layout.sums_per_block - positions.size == ledger.sums_left(ignored, layout, block)
    and if positions.size < layout.sums_per_block {
      every at in 0..layout.block_size { positions.has(at) == is_named(ignored, start + at) }
    }
}

proof fn positions_are_named(
  positions: [Position],
  sorted: [Range],
  ignored: [Range],
  layout: Layout,
  block: Int,
) {
  require is_permutation(sorted, ignored), are_named(positions, sorted, layout, block)

  claim are_named(positions, ignored, layout, block)
}

// Whether the finding was added to the list, or joined to its last one.
spec fn is_recorded(earlier: [Finding], finding: Finding, findings: [Finding]) -> Bool {
  findings == earlier + [finding]
    or (finding is :unlocated(next)
      and earlier.last() is some(:unlocated(run))
      and findings.last() is some(:unlocated(joined))
      and findings == earlier.with_item_at(earlier.size - 1, :unlocated(joined))
      and (joined.first_block, joined.at_least) == (run.first_block, run.at_least)
      and (next.first_block, next.at_least) == (run.first_block + run.block_count, run.at_least)
      and joined.block_count == run.block_count + next.block_count)
}

proof fn later_bytes_change_nothing(
  findings: [Finding],
  signed: Signature,
  ignored: [Range],
  finished: [u8],
  bytes: [u8],
  count: Int,
) {
  require finished.size == count * signed.layout.block_size
  require are_findings_of(findings, signed, ignored, finished, count)

  claim are_findings_of(findings, signed, ignored, finished + bytes, count)

  prove every block in 0..count {
    signed.layout.block_of(finished + bytes, block) == signed.layout.block_of(finished, block)
  }
}

proof fn one_more_block(
  earlier: [Finding],
  finding: Finding?,
  findings: [Finding],
  signed: Signature,
  ignored: [Range],
  finished: [u8],
  bytes: [u8],
  block: Int,
) {
  require finished.size == block * signed.layout.block_size, bytes.size <= signed.layout.block_size
  require are_findings_of(earlier, signed, ignored, finished, block)
  require (finding is not none) == differs(signed, ignored, block, bytes)
  require if finding is some(found) {
    found.first_block() == block
      and found.end() == block + 1
      and found.fits(signed, ignored, block, bytes)
      and is_recorded(earlier, found, findings)
  } else {
    findings == earlier
  }

  claim are_findings_of(findings, signed, ignored, finished + bytes, block + 1)

  image = finished + bytes
  later_bytes_change_nothing(earlier, signed, ignored, finished, bytes, block)
  if finding is some(:unlocated(next))
      and findings.size == earlier.size
      and earlier.last() is some(:unlocated(run))
      and findings.last() is some(:unlocated(joined)) {
    prove every other in run.first_block..=block {
      Finding.unlocated(joined).fits(signed, ignored, other, signed.layout.block_of(image, other))
    }
  }
}

// ## From a block's bytes to the image's

proof fn a_fitting_finding_is_true(
  finding: Finding,
  signed: Signature,
  ignored: [Range],
  original: [u8],
  image: [u8],
  block: Size,
) {
  spec layout = signed.layout
  spec left = ledger.sums_left(ignored, layout, block)

  require signed.is_of(original),
    image.size == original.size,
    block < layout.block_count(image.size)
  require finding.fits(signed, ignored, block, layout.block_of(image, block)), left > 0

  claim if 2 * changes_in_block(original, image, ignored, layout, block) <= left {
    finding is :located(_, changes)
      and are_true_changes(changes, original, image, ignored, layout, block)
  }

  claim if finding is :unlocated(run) { run.at_least == left / 2 + 1 }

  start = block * layout.block_size
  end = min(start + layout.block_size, image.size)
  named = named_positions(ignored, start, layout.block_size)
  signed_sums = signed.block_sums(block)
  comparison.changes_are_the_same(original, image, ignored, named, start, end, end - start)
  if 2 * changes_in_block(original, image, ignored, layout, block) <= left {
    repair.few_changes_have_a_repair(signed_sums, named, original[start..end], image[start..end])
    if finding is :located(_, changes) {
      repair.a_repair_is_true(changes, signed_sums, named, original[start..end], image[start..end])
    }
  }
}

proof fn a_few_changes_differ(
  signed: Signature,
  ignored: [Range],
  original: [u8],
  image: [u8],
  block: Size,
) {
  spec layout = signed.layout
  spec left = ledger.sums_left(ignored, layout, block)
  spec is_told = differs(signed, ignored, block, layout.block_of(image, block))

  require signed.is_of(original),
    image.size == original.size,
    block < layout.block_count(image.size)

  claim if 1 <= changes_in_block(original, image, ignored, layout, block) <= left { is_told }
  claim if is_told { left > 0 }

  start = block * layout.block_size
  end = min(start + layout.block_size, image.size)
  named = named_positions(ignored, start, layout.block_size)
  if left > 0 {
    comparison.changes_are_the_same(original, image, ignored, named, start, end, end - start)
    seen_sums = sums_of(image[start..end], layout.sums_per_block)
    blind.verdicts_are_right(
      original[start..end],
      image[start..end],
      signed.block_sums(block),
      seen_sums,
      named,
    )
  }
}

// ## The suggestion

proof fn changes_are_inside_their_block(
  finding: Finding,
  signed: Signature,
  ignored: [Range],
  image: [u8],
  at: Int,
) {
  spec layout = signed.layout
  spec block = finding.first_block()

  require finding.fits(signed, ignored, block, layout.block_of(image, block))

  claim if finding.locates(layout, at) { at / layout.block_size == block and at < image.size }
}

pub proof fn located_bytes_are_inside(
  findings: [Finding],
  signed: Signature,
  ignored: [Range],
  image: [u8],
) {
  require image.size == signed.image_size
  require are_findings_of(findings, signed, ignored, image, signed.layout.block_count(image.size))

  claim every at: Size {
    every finding in findings {
      if finding.locates(signed.layout, at) { at < image.size }
    }
  } by {
    changes_are_inside_their_block(finding, signed, ignored, image, at)
  }
}

// `changes` is those of the block, or empty if it isn't located.
proof fn only_its_own_bytes_are_suggested(
  findings: [Finding],
  signed: Signature,
  ignored: [Range],
  image: [u8],
  suggested: [Range],
  block: Size,
  changes: [Change],
) {
  spec layout = signed.layout
  spec start = block * layout.block_size

  require image.size == signed.image_size, are_located(suggested, findings, layout)
  require are_findings_of(findings, signed, ignored, image, layout.block_count(image.size))
  require if any finding in findings { finding is :located(located, _) and located == block } {
    any finding in findings {
      finding is :located(located, own) and located == block and own == changes
    }
  } else {
    changes.is_empty()
  }

  claim every at in 0..layout.block_size {
    is_named(suggested, start + at) == repair.positions_of(changes).has(at)
  }

  prove every finding in findings {
    if finding is :located(located, own) and located == block { own == changes }
  }

  prove every at in 0..layout.block_size {
    every finding in findings {
      finding.locates(layout, start + at)
        == (finding is :located(located, _)
          and located == block
          and repair.positions_of(changes).has(at))
    }
  } by {
    changes_are_inside_their_block(finding, signed, ignored, image, start + at)
  }
}

proof fn the_same_positions_are_named(ignored: [Range], wider: [Range], start: Int, count: Int) {
  require 0 <= count <= sums.max_block_size
  require every at in 0..count { is_named(wider, start + at) == is_named(ignored, start + at) }

  claim named_positions(wider, start, count) == named_positions(ignored, start, count)
  decreases count

  if count > 0 {
    the_same_positions_are_named(ignored, wider, start, count - 1)
  }
}

proof fn counting_the_named_bytes(
  ignored: [Range],
  wider: [Range],
  added: [Position],
  start: Int,
  count: Int,
) {
  require 0 <= count <= sums.max_block_size, blind.are_rising(added, count)
  require every at in added { not is_named(ignored, start + at) }
  require every at in 0..count {
    is_named(wider, start + at) == (is_named(ignored, start + at) or added.has(at))
  }

  claim ledger.named_bytes(wider, start, start + count)
    == ledger.named_bytes(ignored, start, start + count) + added.size
  decreases count

  if count > 0 {
    earlier = if added.last() is some(last) and last == count - 1 {
      added[..added.size - 1]
    } else {
      added
    }

    counting_the_named_bytes(ignored, wider, earlier, start, count - 1)
  }
}

proof fn a_located_block_agrees(
  finding: Finding,
  changes: [Change],
  signed: Signature,
  ignored: [Range],
  wider: [Range],
  block: Size,
  bytes: [u8],
) {
  spec layout = signed.layout
  spec start = block * layout.block_size
  spec added = repair.positions_of(changes)

  require block < layout.block_count(signed.image_size), bytes.size <= layout.block_size
  require finding is :located(_, own) and own == changes
  require finding.fits(signed, ignored, block, bytes), differs(signed, ignored, block, bytes)
  require every at in 0..layout.block_size {
    is_named(wider, start + at) == (is_named(ignored, start + at) or added.has(at))
  }

  claim verdict_on(signed, sums_of(bytes, layout.sums_per_block), wider, block) == :agrees

  signed_sums = signed.block_sums(block)
  named = named_positions(ignored, start, layout.block_size)
  all_named = named_positions(wider, start, layout.block_size)
  prove repair.is_repair(changes, signed_sums, named, bytes) and named.size < layout.sums_per_block
  prove every at in added { not named.has(at) }
  repair.ignoring_a_repair_agrees(changes, signed_sums, named, bytes)
  counting_the_named_bytes(ignored, wider, added, start, layout.block_size)
  blind.agreement_ignores_order(
    signed_sums,
    sums_of(bytes, layout.sums_per_block),
    named + added,
    all_named,
  )
}
