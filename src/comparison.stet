// Compares an image's signature with the published one, and accounts for the sums that the
// exclusions use up.
import ./blind { Position, Verdict }
import ./ranges { Range }
import ./signature { Layout, Signature }

pub data Exclusion {
  range: Range,
  repeated_bytes: Size,  // how many at its start an earlier exclusion has too
  sums_used: Size = 0,
}

// Neighboring blocks that have the same result.
pub data Run { first_block: Size, block_count: Size, verdict: Verdict, sums_left: Size }

// Both lists are in the order of the image.
pub data Comparison {
  layout: Layout,
  image_size: Size,
  exclusions: List<Exclusion>,
  runs: List<Run>,
}

pub fn compare(signed: Signature, seen: Signature, ignored: [Range]) -> Comparison {
  require seen.layout == signed.layout, seen.image_size == signed.image_size
  require ignored.all(range => range.end <= signed.image_size)

  layout = signed.layout
  var ledger = Ledger { exclusions: without_overlaps(ignored) }, runs = List<Run>()
  for block in 0..layout.block_count(signed.image_size) {
    positions = ledger.spend_sums(layout, block)
    verdict = blind.judge(signed.block_sums(block), seen.block_sums(block), positions)
    record(edit runs, block, verdict, layout.sums_per_block - positions.size)
  }

  Comparison { layout, image_size: signed.image_size, exclusions: take ledger.exclusions, runs }
}

// Gives each byte to the first range that has it, in the order of their starts.
fn without_overlaps(ignored: [Range]) -> List<Exclusion> {
  var exclusions = List<Exclusion>(), covered_to: Size = 0
  for range in ignored.sorted_by(range => range.start) {
    repeated_bytes = (covered_to - range.start).clamp(0, range.size())
    exclusions.push(Exclusion { range, repeated_bytes })
    covered_to = max(covered_to, range.end)
  }

  exclusions
}

// The exclusions before `next` have been paid for in full.
type Ledger { exclusions: List<Exclusion>, next: Size = 0 }

// Charges a sum for each of a block's ignored bytes, until they run out, and returns those bytes'
// positions. The blocks have to come in order.
fn Ledger.spend_sums(edit self, layout: Layout, block: Size) -> List<Position> {
  block_start = block * layout.block_size
  block_end = block_start + layout.block_size
  var positions = List<Position>()
  while @next < @exclusions.size {
    edit exclusion = @exclusions[@next]
    start = max(exclusion.range.start + exclusion.repeated_bytes, block_start)
    end = min(exclusion.range.end, block_end)
    sums_left = layout.sums_per_block - positions.size
    for offset in start..min(end, start + sums_left) {
      positions.push(offset - block_start)
      exclusion.sums_used += 1
    }

    if exclusion.range.end > block_end { break }
    @next += 1
  }

  positions
}

fn record(edit runs: List<Run>, block: Size, verdict: Verdict, sums_left: Size) {
  if runs.last() is some(last) and last.verdict == verdict and last.sums_left == sums_left {
    runs[runs.size - 1].block_count += 1
  } else {
    runs.push(Run { first_block: block, block_count: 1, verdict, sums_left })
  }
}

pub fn Comparison.blocks_that(self, verdict: Verdict) -> Int {
  @runs.sum(run => if run.verdict == verdict { run.block_count } else { 0 })
}

// The verdict on the whole image.
pub fn Comparison.verdict(self) -> Verdict {
  claim (result == :agrees) == every run in @runs { run.verdict == :agrees }
  claim (result == :differs) == any run in @runs { run.verdict == :differs }

  if @runs.any(run => run.verdict == :differs) { return :differs }
  if @runs.any(run => run.verdict == :unchecked) { :unchecked } else { :agrees }
}
