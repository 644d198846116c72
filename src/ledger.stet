// Turns the user's ranges into each block's positions, and accounts for the sums that they use up.
part proofs/ledger

import ./blind { Position, are_rising }
import ./ranges { Range, is_named }
import ./signature { Layout }
import ./sums { max_block_size }

pub data Exclusion {
  range: Range,
  repeated_bytes: Size,  // how many at its start an earlier exclusion has too
  sums_used: Size = 0,
}

// ## The rules, a byte at a time

// How many of the bytes from `from` up to `end` are named, however often.
pub spec fn named_bytes(ranges: [Range], from: Int, end: Int) -> Int {
  claim result >= 0
  decreases end - from

  if end <= from { return 0 }
  named_bytes(ranges, from, end - 1) + if is_named(ranges, end - 1) { 1 } else { 0 }
}

// Where the named bytes are, among `count` bytes that begin at `start`.
pub spec fn named_positions(ranges: [Range], start: Int, count: Int) -> [Position] {
  require 0 <= count <= max_block_size

  claim result.size == named_bytes(ranges, start, start + count) and are_rising(result, count)
  claim every at in 0..count { result.has(at) == is_named(ranges, start + at) }
  decreases count

  if count == 0 { return [] }
  earlier = named_positions(ranges, start, count - 1)
  if is_named(ranges, start + count - 1) { earlier + [Position(count - 1)] } else { earlier }
}

// Each named byte costs a sum in its own block, until they run out.
pub spec fn sums_left(ranges: [Range], layout: Layout, block: Int) -> Int {
  start = block * layout.block_size
  max(layout.sums_per_block - named_bytes(ranges, start, start + layout.block_size), 0)
}

// What the range at `index` pays for the bytes before `end`. It pays a sum for each byte that it's
// the first to name, unless the bytes before that one have used up the block's sums.
pub spec fn cost(ranges: [Range], layout: Layout, index: Int, end: Int) -> Int {
  require 0 <= index < ranges.size

  decreases end

  if end <= 0 { return 0 }
  at = end - 1
  is_first = ranges[index].start <= at < ranges[index].end and not is_named(ranges[..index], at)
  has_sums = named_bytes(ranges, at - at % layout.block_size, at) < layout.sums_per_block
  cost(ranges, layout, index, at) + if is_first and has_sums { 1 } else { 0 }
}

// Whether there's an exclusion for each range, with its repeats and its cost up to `end`.
pub spec fn are_accounts_of(
  exclusions: [Exclusion],
  ranges: [Range],
  layout: Layout,
  end: Int,
) -> Bool {
  exclusions.size == ranges.size and every i, exclusion in exclusions {
    exclusion.range == ranges[i]
      and exclusion.repeated_bytes == named_bytes(ranges[..i], ranges[i].start, ranges[i].end)
      and exclusion.sums_used == cost(ranges, layout, i, end)
  }
}

pub spec fn total_cost(exclusions: [Exclusion]) -> Int {
  exclusions.sum(exclusion => exclusion.sums_used)
}

// ## The code

// The blocks before `block`, and the exclusions before `next`, have been paid for in full.
pub type Ledger {
  pub readonly layout: Layout,
  pub readonly ranges: ProofOnly<List<Range>>,
  pub readonly exclusions: List<Exclusion>,
  pub readonly block: Size = 0,
  next: Size = 0,
}
  claim is_in_order(@ranges)
  claim are_accounts_of(@exclusions, @ranges, @layout, @block * @layout.block_size)
  claim @next <= @ranges.size and covered(@ranges, @next) <= @block * @layout.block_size

// Gives each byte to the first range that has it, in the order of their starts.
pub fn Ledger.new(layout: Layout, ignored: [Range]) -> Ledger {
  claim result.layout == layout and result.block == 0 and total_cost(result.exclusions) == 0
  claim result.ranges == ignored.sorted_by(range => range.start)

  ranges = ignored.sorted_by(range => range.start)
  var exclusions = List<Exclusion>(), covered_to: Size = 0
  for i, range in ranges {
    invariant covered_to == covered(ranges, i) and exclusions.size == i

    proof repeats_come_first(ranges, i, range.end)
    repeated_bytes = (covered_to - range.start).clamp(0, range.size())
    exclusions.push(Exclusion { range, repeated_bytes })
    covered_to = max(covered_to, range.end)
  }

  Ledger { layout, ranges: proof_only(ranges), exclusions }
}

// Charges a sum for each of the next block's ignored bytes, until they run out, and returns those
// bytes' positions.
pub fn Ledger.spend_sums(edit self) -> List<Position> {
  claim @layout == old @layout and @ranges == old @ranges and @block == old @block + 1
  claim @layout.sums_per_block - result.size == sums_left(@ranges, @layout, old @block)
  claim total_cost(@exclusions) == total_cost(old @exclusions) + result.size

  // If the block can be checked at all, just the bytes that were named are ignored.
  claim if result.size < @layout.sums_per_block {
    every at in 0..@layout.block_size {
      result.has(at) == is_named(@ranges, old @block * @layout.block_size + at)
    }
  }

  block_start = @block * @layout.block_size
  block_end = block_start + @layout.block_size
  var positions = List<Position>()
  spec var charged = @next
  while @next < @exclusions.size {
    invariant are_positions(positions, @ranges, @layout, block_start, covered(@ranges, @next))
    invariant are_charged(@exclusions, @ranges, @layout, @block, @next)

    spec earlier = positions
    edit exclusion = @exclusions[@next]
    proof repeats_come_first(@ranges, @next, exclusion.range.end)
    start = max(exclusion.range.start + exclusion.repeated_bytes, block_start)
    end = min(exclusion.range.end, block_end)
    paid = (end - start).clamp(0, @layout.sums_per_block - positions.size)
    for offset in start..start + paid {
      invariant positions.size == earlier.size + offset - start

      positions.push(offset - block_start)
    }

    exclusion.sums_used += paid
    proof one_more_range(earlier, positions, @ranges, @layout, @block, @next, start, paid)
    spec charged += 1

    if exclusion.range.end > block_end { break }
    @next += 1
  }

  proof block_is_done(@exclusions, positions, @ranges, @layout, @block, charged)
  @block += 1
  positions
}
