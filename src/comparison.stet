// Compares an image's signature with the published one, block by block.
part proofs/comparison

import ./blind { Position, Verdict }
import ./blocks { Blocks }
import ./field { Element }
import ./ledger { Exclusion, Ledger, are_accounts_of, named_bytes }
import ./ranges { Range, is_named }
import ./signature { Layout, Signature }
import ./sums

// Neighboring blocks that have the same result.
pub data Run { blocks: Blocks, verdict: Verdict, sums_left: Size }

// Both lists are in the order of the image.
pub data Comparison {
  layout: Layout,
  image_size: Size,
  exclusions: List<Exclusion>,
  runs: List<Run>,
}

// Whether each of the first `count` blocks is in exactly one run.
pub spec fn are_runs_of(runs: [Run], count: Int) -> Bool {
  (if runs.last() is some(last) { last.blocks.end() } else { 0 }) == count
    and every i, run in runs {
      run.blocks.first == if i == 0 { 0 } else { runs[i - 1].blocks.end() }
    }
}

// How many of the bytes from `from` up to `end` changed, and aren't ignored.
pub spec fn unnamed_changes(
  original: [u8],
  image: [u8],
  ignored: [Range],
  from: Int,
  end: Int,
) -> Int {
  claim result >= 0
  decreases end - from

  if end <= from { return 0 }
  at = end - 1
  counts = image.get(at) != original.get(at) and not is_named(ignored, at)
  unnamed_changes(original, image, ignored, from, at) + if counts { 1 } else { 0 }
}

pub spec fn changes_in_block(
  original: [u8],
  image: [u8],
  ignored: [Range],
  layout: Layout,
  block: Int,
) -> Int {
  start = block * layout.block_size
  unnamed_changes(original, image, ignored, start, min(start + layout.block_size, image.size))
}

// The spec's promises about a block that has some changes outside its ignored bytes.
pub spec fn is_right(verdict: Verdict, changes: Int, left: Int) -> Bool {
  (verdict == :unchecked) == (left == 0)
    and (if changes == 0 { verdict != :differs })
    and (if 1 <= changes <= left { verdict == :differs })
}

// A block's verdict, which depends only on its sums, and on which of its bytes are named.
pub spec fn verdict_on(
  signed: Signature,
  seen: [Element],
  ignored: [Range],
  block: Int,
) -> Verdict {
  require 0 <= block < signed.layout.block_count(signed.image_size)

  layout = signed.layout
  named = ledger.named_positions(ignored, block * layout.block_size, layout.block_size)
  if named.size >= layout.sums_per_block { return :unchecked }
  if blind.sums_agree(signed.block_sums(block), seen, named) { :agrees } else { :differs }
}

// Whether a block's result is right, whichever two images have these signatures.
pub spec fn keeps_promises(
  signed: Signature,
  seen: Signature,
  ignored: [Range],
  block: Int,
  verdict: Verdict,
  left: Int,
) -> Bool {
  opaque

  0 <= block < signed.layout.block_count(signed.image_size)
    and block < seen.layout.block_count(seen.image_size)
    and verdict == verdict_on(signed, seen.block_sums(block), ignored, block)
    and left == ledger.sums_left(ignored, signed.layout, block)
    and every original: List<u8> {
      every image: List<u8> {
        if signed.is_of(original) and seen.is_of(image) {
          is_right(verdict, changes_in_block(original, image, ignored, signed.layout, block), left)
        }
      }
    }
}

// Whether each block is in one run, which has the right result for it.
pub spec fn are_results_of(
  runs: [Run],
  signed: Signature,
  seen: Signature,
  ignored: [Range],
) -> Bool {
  are_runs_of(runs, signed.layout.block_count(signed.image_size)) and every run in runs {
    every block in run.blocks.first..run.blocks.end() {
      keeps_promises(signed, seen, ignored, block, run.verdict, run.sums_left)
    }
  }
}

pub fn compare(signed: Signature, seen: Signature, ignored: [Range]) -> Comparison {
  require seen.layout == signed.layout, seen.image_size == signed.image_size
  require ignored.all(range => range.end <= signed.image_size)

  claim result.layout == signed.layout and result.image_size == signed.image_size
  claim are_results_of(result.runs, signed, seen, ignored)
  claim are_accounts_of(
    result.exclusions,
    ignored.sorted_by(range => range.start),
    signed.layout,
    signed.layout.block_count(signed.image_size) * signed.layout.block_size,
  )

  // The books balance: the exclusions are charged just the sums that the blocks have lost.
  claim ledger.total_cost(result.exclusions) == sums_lost(result.runs, signed.layout)

  layout = signed.layout
  var accounts = Ledger(layout, ignored), runs = List<Run>()
  for block in 0..layout.block_count(signed.image_size) {
    invariant are_runs_of(runs, block)
    invariant ledger.total_cost(accounts.exclusions) == sums_lost(runs, layout)

    // A block only joins a run that has its result, so each run is right about all of its blocks.
    invariant every run in runs {
      every earlier in run.blocks.first..run.blocks.end() {
        keeps_promises(signed, seen, ignored, earlier, run.verdict, run.sums_left)
      }
    }

    positions = accounts.spend_sums()
    verdict = blind.judge(signed.block_sums(block), seen.block_sums(block), positions)
    proof order_is_ignored(
      accounts.ranges,
      ignored,
      block * layout.block_size,
      block * layout.block_size + layout.block_size,
    )
    proof block_keeps_promises(signed, seen, ignored, block, positions, verdict)
    record(edit runs, block, verdict, layout.sums_per_block - positions.size)
  }

  Comparison { layout, image_size: signed.image_size, exclusions: accounts.exclusions, runs }
}

pub spec fn sums_lost(runs: [Run], layout: Layout) -> Int {
  runs.sum(run => run.blocks.count() * (layout.sums_per_block - run.sums_left))
}

fn record(edit runs: List<Run>, block: Size, verdict: Verdict, sums_left: Size) {
  if runs.last() is some(last) and last.verdict == verdict and last.sums_left == sums_left {
    runs[runs.size - 1].blocks = Blocks { first: last.blocks.first, last: block }
  } else {
    runs.push(Run { blocks: Blocks.one(block), verdict, sums_left })
  }
}

pub fn Comparison.blocks_that(self, verdict: Verdict) -> Int {
  @runs.sum(run => if run.verdict == verdict { run.blocks.count() } else { 0 })
}

// The verdict on the whole image.
pub fn Comparison.verdict(self) -> Verdict {
  claim (result == :agrees) == every run in @runs { run.verdict == :agrees }
  claim (result == :differs) == any run in @runs { run.verdict == :differs }

  if @runs.any(run => run.verdict == :differs) { return :differs }
  if @runs.any(run => run.verdict == :unchecked) { :unchecked } else { :agrees }
}

// The sums left in the weakest block, which is what can be promised for the whole image.
pub fn Comparison.fewest_sums_left(self) -> Size? {
  claim (result is none) == @runs.is_empty()
  claim if result is some(fewest) {
    (every run in @runs { fewest <= run.sums_left })
      and any run in @runs { run.sums_left == fewest }
  }

  @runs.min_by(run => run.sums_left)?.sums_left
}

// The spec's promises about the verdict on a whole image. `compare` claims what this needs of
// `found`.
pub proof fn image_verdict_is_right(
  original: List<u8>,
  image: List<u8>,
  signed: Signature,
  seen: Signature,
  ignored: [Range],
  found: Comparison,
) {
  require signed.is_of(original), seen.is_of(image), image.size == original.size
  require are_results_of(found.runs, signed, seen, ignored)

  spec layout = signed.layout
  spec count = layout.block_count(image.size)

  // An image that changed only in ignored bytes is never said to differ.
  claim if every at in 0..image.size { image[at] == original[at] or is_named(ignored, at) } {
    found.verdict() != :differs
  }

  // It differs if any block has other changes, and no more of them than it has sums left.
  claim every block in 0..count {
    if 1
        <= changes_in_block(original, image, ignored, layout, block)
        <= ledger.sums_left(ignored, layout, block) {
      found.verdict() == :differs
    }
  }

  // Unless it differs, it agrees exactly when every block has a sum left.
  claim if found.verdict() != :differs {
    (found.verdict() == :agrees)
      == every block in 0..count { ledger.sums_left(ignored, layout, block) > 0 }
  }

  // If it agrees, it promises no more than was checked.
  claim if found.verdict() == :agrees and found.fewest_sums_left() is some(promised) {
    every block in 0..count {
      not (1 <= changes_in_block(original, image, ignored, layout, block) <= promised)
    }
  }

  runs_cover_the_blocks(found.runs, count)
  prove every run in found.runs {
    every block in run.blocks.first..run.blocks.end() {
      run.sums_left == ledger.sums_left(ignored, layout, block)
        and is_right(
          run.verdict,
          changes_in_block(original, image, ignored, layout, block),
          run.sums_left,
        )
    }
  }

  if every at in 0..image.size { image[at] == original[at] or is_named(ignored, at) } {
    prove every block in 0..count {
      changes_in_block(original, image, ignored, layout, block) == 0
    }
  }
}
