// The lemmas that take the proof about one block's sums to the image's bytes and the user's ranges.
part of comparison

pub proof fn order_is_ignored(sorted: [Range], given: [Range], from: Int, end: Int) {
  require is_permutation(sorted, given)

  claim every at in from..end { is_named(sorted, at) == is_named(given, at) }
  claim named_bytes(sorted, from, end) == named_bytes(given, from, end)
  decreases end - from

  if end > from { order_is_ignored(sorted, given, from, end - 1) }
}

pub proof fn changes_are_the_same(
  original: [u8],
  image: [u8],
  ignored: [Range],
  positions: [Position],
  start: Int,
  end: Int,
  count: Int,
) {
  require image.size == original.size, 0 <= start <= end <= image.size, 0 <= count <= end - start
  require end - start <= sums.max_block_size
  require every at in 0..end - start { positions.has(at) == is_named(ignored, start + at) }

  claim blind.other_changes(original[start..end], image[start..end], positions, count)
    == unnamed_changes(original, image, ignored, start, start + count)
  decreases count

  if count > 0 {
    changes_are_the_same(original, image, ignored, positions, start, end, count - 1)
  }
}

proof fn block_keeps_promises(
  signed: Signature,
  seen: Signature,
  ignored: [Range],
  block: Size,
  positions: [Position],
  verdict: Verdict,
) {
  spec layout = signed.layout
  spec start = block * layout.block_size
  spec left = layout.sums_per_block - positions.size

  require seen.layout == layout,
    seen.image_size == signed.image_size,
    block < layout.block_count(signed.image_size)
  require left == ledger.sums_left(ignored, layout, block)
  require if left > 0 {
    every at in 0..layout.block_size { positions.has(at) == is_named(ignored, start + at) }
  }

  require blind.judge(signed.block_sums(block), seen.block_sums(block), positions) == verdict

  claim keeps_promises(signed, seen, ignored, block, verdict, left)

  if left > 0 {
    named = ledger.named_positions(ignored, start, layout.block_size)
    blind.agreement_ignores_order(
      signed.block_sums(block),
      seen.block_sums(block),
      positions,
      named,
    )
  }

  prove every original: List<u8> {
    every image: List<u8> {
      if left > 0 and signed.is_of(original) and seen.is_of(image) {
        changes = changes_in_block(original, image, ignored, layout, block)
        (if changes == 0 { verdict != :differs })
          and (if 1 <= changes <= left { verdict == :differs })
      }
    }
  } by {
    end = min(start + layout.block_size, image.size)
    changes_are_the_same(original, image, ignored, positions, start, end, end - start)
    blind.verdicts_are_right(
      original[start..end],
      image[start..end],
      signed.block_sums(block),
      seen.block_sums(block),
      positions,
    )
  }
}

proof fn runs_cover_the_blocks(runs: [Run], count: Int) {
  require are_runs_of(runs, count)

  claim every run in runs { run.blocks.end() <= count }
  claim every block in 0..count {
    any run in runs { run.blocks.has(block) }
  }

  decreases runs.size

  if runs.last() is some(last) {
    runs_cover_the_blocks(runs[..runs.size - 1], last.blocks.first)
  }
}
