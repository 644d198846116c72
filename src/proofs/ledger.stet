// The terms and lemmas in the proof of the ledger. Since the ranges are in order, the bytes that
// each is the first to name are one run, which comes after those of the earlier ranges.
part of ledger

spec fn is_in_order(ranges: [Range]) -> Bool {
  every k in 0..ranges.size {
    every i in 0..k { ranges[i].start <= ranges[k].start }
  }
}

// Where the furthest of the first `count` ranges ends.
spec fn covered(ranges: [Range], count: Int) -> Int {
  require 0 <= count <= ranges.size

  claim result >= 0 and every i in 0..count { ranges[i].end <= result }
  claim result == 0 or any i in 0..count { ranges[i].end == result }
  decreases count

  if count == 0 { 0 } else { max(covered(ranges, count - 1), ranges[count - 1].end) }
}

// Where a range's own bytes begin, not counting those before `from`.
spec fn own_start(ranges: [Range], index: Int, from: Int) -> Int {
  require 0 <= index < ranges.size

  max(covered(ranges, index).clamp(ranges[index].start, ranges[index].end), from)
}

// Whether these are the positions for a block, as far as `end` in the image.
spec fn are_positions(
  positions: [Position],
  ranges: [Range],
  layout: Layout,
  start: Int,
  end: Int,
) -> Bool {
  upto = end.clamp(start, start + layout.block_size)
  positions.size == min(named_bytes(ranges, start, upto), layout.sums_per_block)
    and if positions.size < layout.sums_per_block {
      every at in 0..layout.block_size {
        positions.has(at) == (start + at < upto and is_named(ranges, start + at))
      }
    }
}

// Whether just the first `count` exclusions have paid for this block.
spec fn are_charged(
  exclusions: [Exclusion],
  ranges: [Range],
  layout: Layout,
  block: Int,
  count: Int,
) -> Bool {
  start = block * layout.block_size
  exclusions.size == ranges.size and every i, exclusion in exclusions {
    exclusion.range == ranges[i]
      and exclusion.repeated_bytes == named_bytes(ranges[..i], ranges[i].start, ranges[i].end)
      and exclusion.sums_used
        == cost(ranges, layout, i, if i < count { start + layout.block_size } else { start })
  }
}

proof fn repeats_come_first(ranges: [Range], index: Int, end: Int) {
  require is_in_order(ranges), 0 <= index < ranges.size, end >= ranges[index].start

  spec start = ranges[index].start
  claim named_bytes(ranges[..index], start, end)
    == (covered(ranges, index) - start).clamp(0, end - start)

  decreases end

  if end > start { repeats_come_first(ranges, index, end - 1) }
}

// Between `low` and `high`, just the bytes from `first` on are named.
proof fn counting_a_run(ranges: [Range], from: Int, low: Int, first: Int, high: Int) {
  require from <= low <= high, every at in low..high { is_named(ranges, at) == (at >= first) }

  claim named_bytes(ranges, from, high)
    == named_bytes(ranges, from, low) + max(high - max(first, low), 0)
  decreases high - low

  if high > low { counting_a_run(ranges, from, low, first, high - 1) }
}

proof fn cost_in_block(ranges: [Range], layout: Layout, index: Int, block: Int, end: Int) {
  spec from = block * layout.block_size

  require is_in_order(ranges),
    0 <= index < ranges.size,
    block >= 0,
    from <= end <= from + layout.block_size

  spec start = own_start(ranges, index, from)
  spec left = max(layout.sums_per_block - named_bytes(ranges, from, start), 0)
  claim cost(ranges, layout, index, end)
    == cost(ranges, layout, index, from) + (min(end, ranges[index].end) - start).clamp(0, left)

  decreases end - from

  if end > from {
    at = end - 1
    cost_in_block(ranges, layout, index, block, at)
    if start <= at < ranges[index].end { counting_a_run(ranges, from, start, start, at) }
  }
}

proof fn one_more_range(
  earlier: [Position],
  positions: [Position],
  ranges: [Range],
  layout: Layout,
  block: Int,
  index: Int,
  start: Int,
  paid: Int,
) {
  spec from = block * layout.block_size
  spec to = from + layout.block_size

  require is_in_order(ranges), 0 <= index < ranges.size, block >= 0
  require are_positions(earlier, ranges, layout, from, covered(ranges, index))
  require start == own_start(ranges, index, from)
  require paid
    == (min(ranges[index].end, to) - start).clamp(0, layout.sums_per_block - earlier.size)
  require positions.size == earlier.size + paid
  require every at in 0..layout.block_size {
    positions.has(at) == (earlier.has(at) or start <= from + at < start + paid)
  }

  claim are_positions(positions, ranges, layout, from, covered(ranges, index + 1))
  claim cost(ranges, layout, index, to) == cost(ranges, layout, index, from) + paid

  low = covered(ranges, index).clamp(from, to)
  high = covered(ranges, index + 1).clamp(from, to)
  counting_a_run(ranges, from, low, start, high)
  if start < min(ranges[index].end, to) { counting_a_run(ranges, from, low, start, start) }
  cost_in_block(ranges, layout, index, block, to)
}

// The ranges that haven't been reached have no bytes of their own in the block.
proof fn block_is_done(
  exclusions: [Exclusion],
  positions: [Position],
  ranges: [Range],
  layout: Layout,
  block: Int,
  count: Int,
) {
  spec from = block * layout.block_size
  spec to = from + layout.block_size

  require is_in_order(ranges), 0 <= count <= ranges.size, block >= 0
  require count == ranges.size or covered(ranges, count) > to
  require are_positions(positions, ranges, layout, from, covered(ranges, count))
  require are_charged(exclusions, ranges, layout, block, count)

  claim are_positions(positions, ranges, layout, from, to)
  claim are_accounts_of(exclusions, ranges, layout, to)

  prove every i in count..ranges.size {
    cost(ranges, layout, i, to) == cost(ranges, layout, i, from)
  } by {
    cost_in_block(ranges, layout, i, block, to)
  }
}
