// Compares an image's signature with the published one, block by block.
import ./blind { Verdict }
import ./ledger { Exclusion, Ledger }
import ./ranges { Range }
import ./signature { Layout, Signature }

// Neighboring blocks that have the same result.
pub data Run { first_block: Size, block_count: Size, verdict: Verdict, sums_left: Size }

// Both lists are in the order of the image.
pub data Comparison {
  layout: Layout,
  image_size: Size,
  exclusions: List<Exclusion>,
  runs: List<Run>,
}

pub fn compare(signed: Signature, seen: Signature, ignored: [Range]) -> Comparison {
  require seen.layout == signed.layout, seen.image_size == signed.image_size
  require ignored.all(range => range.end <= signed.image_size)

  layout = signed.layout
  var accounts = Ledger(layout, ignored), runs = List<Run>()
  for block in 0..layout.block_count(signed.image_size) {
    positions = accounts.spend_sums()
    verdict = blind.judge(signed.block_sums(block), seen.block_sums(block), positions)
    record(edit runs, block, verdict, layout.sums_per_block - positions.size)
  }

  Comparison { layout, image_size: signed.image_size, exclusions: accounts.exclusions, runs }
}

fn record(edit runs: List<Run>, block: Size, verdict: Verdict, sums_left: Size) {
  if runs.last() is some(last) and last.verdict == verdict and last.sums_left == sums_left {
    runs[runs.size - 1].block_count += 1
  } else {
    runs.push(Run { first_block: block, block_count: 1, verdict, sums_left })
  }
}

pub fn Comparison.blocks_that(self, verdict: Verdict) -> Int {
  @runs.sum(run => if run.verdict == verdict { run.block_count } else { 0 })
}

// The verdict on the whole image.
pub fn Comparison.verdict(self) -> Verdict {
  claim (result == :agrees) == every run in @runs { run.verdict == :agrees }
  claim (result == :differs) == any run in @runs { run.verdict == :differs }

  if @runs.any(run => run.verdict == :differs) { return :differs }
  if @runs.any(run => run.verdict == :unchecked) { :unchecked } else { :agrees }
}
