// The terms and lemmas in the proof that each block that differs gets a finding that fits it.
part of locator

// Whether these are the positions that a check of this block ignores.
spec fn are_named(positions: [Position], ignored: [Range], layout: Layout, block: Int) -> Bool {
  start = block * layout.block_size
  layout.sums_per_block - positions.size == ledger.sums_left(ignored, layout, block)
    and if positions.size < layout.sums_per_block {
      every at in 0..layout.block_size { positions.has(at) == is_named(ignored, start + at) }
    }
}

proof fn positions_are_named(
  positions: [Position],
  sorted: [Range],
  ignored: [Range],
  layout: Layout,
  block: Int,
) {
  require is_permutation(sorted, ignored), are_named(positions, sorted, layout, block)

  claim are_named(positions, ignored, layout, block)
}

// Whether the finding was added to the list, or joined to its last one.
spec fn is_recorded(earlier: [Finding], finding: Finding, findings: [Finding]) -> Bool {
  findings == earlier + [finding]
    or (finding is :unlocated(next, at_least)
      and earlier.last() is some(:unlocated(blocks, number))
      and findings.last() is some(:unlocated(joined, _))
      and findings == earlier.with_item_at(earlier.size - 1, :unlocated(joined, at_least))
      and (next.first, at_least) == (blocks.end(), number)
      and (joined.first, joined.last) == (blocks.first, next.last))
}

proof fn later_bytes_change_nothing(
  findings: [Finding],
  signed: Signature,
  ignored: [Range],
  finished: [u8],
  bytes: [u8],
  count: Int,
) {
  require finished.size == count * signed.layout.block_size
  require are_findings_of(findings, signed, ignored, finished, count)

  claim are_findings_of(findings, signed, ignored, finished + bytes, count)
}

proof fn one_more_block(
  earlier: [Finding],
  finding: Finding?,
  findings: [Finding],
  signed: Signature,
  ignored: [Range],
  finished: [u8],
  bytes: [u8],
  block: Int,
) {
  require finished.size == block * signed.layout.block_size, bytes.size <= signed.layout.block_size
  require are_findings_of(earlier, signed, ignored, finished, block)
  require (finding is not none) == differs(signed, ignored, block, bytes)
  require if finding is some(found) {
    found.blocks().first == block
      and found.blocks().last == block
      and found.fits(signed, ignored, block, bytes)
      and is_recorded(earlier, found, findings)
  } else {
    findings == earlier
  }

  claim are_findings_of(findings, signed, ignored, finished + bytes, block + 1)

  image = finished + bytes
  later_bytes_change_nothing(earlier, signed, ignored, finished, bytes, block)
  if finding is some(:unlocated(_, _))
      and findings.size == earlier.size
      and findings.last() is some(joined) {
    prove every other in joined.blocks().first..=block {
      joined.fits(signed, ignored, other, signed.layout.block_of(image, other))
    }
  }
}

// ## From a block's bytes to the image's

proof fn a_fitting_finding_is_true(
  finding: Finding,
  signed: Signature,
  ignored: [Range],
  original: [u8],
  image: [u8],
  block: Size,
) {
  spec layout = signed.layout
  spec left = ledger.sums_left(ignored, layout, block)

  require signed.is_of(original),
    image.size == original.size,
    block < layout.block_count(image.size)
  require finding.fits(signed, ignored, block, layout.block_of(image, block)), left > 0

  claim if 2 * changes_in_block(original, image, ignored, layout, block) <= left {
    finding is :located(_, changes)
      and are_true_changes(changes, original, image, ignored, layout, block)
  }

  claim if finding is :unlocated(_, at_least) { at_least == left / 2 + 1 }

  start = block * layout.block_size
  end = min(start + layout.block_size, image.size)
  named = named_positions(ignored, start, layout.block_size)
  signed_sums = signed.block_sums(block)
  comparison.changes_are_the_same(original, image, ignored, named, start, end, end - start)
  if 2 * changes_in_block(original, image, ignored, layout, block) <= left {
    repair.few_changes_have_a_repair(signed_sums, named, original[start..end], image[start..end])
    if finding is :located(_, changes) {
      repair.a_repair_is_true(changes, signed_sums, named, original[start..end], image[start..end])
    }
  }
}

proof fn a_few_changes_differ(
  signed: Signature,
  ignored: [Range],
  original: [u8],
  image: [u8],
  block: Size,
) {
  spec layout = signed.layout
  spec left = ledger.sums_left(ignored, layout, block)
  spec is_told = differs(signed, ignored, block, layout.block_of(image, block))

  require signed.is_of(original),
    image.size == original.size,
    block < layout.block_count(image.size)

  claim if 1 <= changes_in_block(original, image, ignored, layout, block) <= left { is_told }
  claim if is_told { left > 0 }

  start = block * layout.block_size
  end = min(start + layout.block_size, image.size)
  named = named_positions(ignored, start, layout.block_size)
  if left > 0 {
    comparison.changes_are_the_same(original, image, ignored, named, start, end, end - start)
    seen_sums = sums_of(image[start..end], layout.sums_per_block)
    blind.verdicts_are_right(
      original[start..end],
      image[start..end],
      signed.block_sums(block),
      seen_sums,
      named,
    )
  }
}
