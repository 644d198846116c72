// Returns each block's positions, and each exclusion's start, repeated bytes and cost.
fn spent(text: Str, blocks: Size) -> (List<List<Position>>, List<(Size, Size, Size)>) {
  layout = Layout { block_size: 8, sums_per_block: 4 }
  var accounts = Ledger(layout, text.words().map(word => ranges.parse(word)))
  positions = List.filled_by(blocks, _ => accounts.spend_sums())
  (positions, accounts.exclusions.map(e => (e.range.start, e.repeated_bytes, e.sums_used)))
}

test "a range that ends at a block's edge costs the next block nothing" {
  expect spent("6-7 16", 3) == ([[6, 7], [], [0]], [(6, 0, 2), (16, 0, 1)])
}

test "ranges inside a long one are free, and the one after it is still charged" {
  expect spent("18 9 3-4 2-17", 3)
    == ([[2, 3, 4, 5], [0, 1, 2, 3], [0, 1, 2]], [(2, 0, 10), (3, 2, 0), (9, 1, 0), (18, 0, 1)])
}

test "a block that has run out of sums doesn't borrow the next one's" {
  expect spent("0-3 5 7-8", 2) == ([[0, 1, 2, 3], [0]], [(0, 0, 4), (5, 0, 0), (7, 0, 1)])
}
