// The terms and lemmas in the proof that pieces join into the image's signature.
part of signature

spec fn blocks_touched(layout: Layout, offset: Int, size: Int) -> Int {
  if size <= 0 {
    0
  } else {
    (offset + size - 1) / layout.block_size - offset / layout.block_size + 1
  }
}

// What some bytes that begin at `offset` in the image add to a sum of the block from `start` to
// `end`.
spec fn share(bytes: [u8], offset: Int, start: Int, end: Int, number: Int) -> Int {
  claim result >= 0

  low = (start - offset).clamp(0, bytes.size)
  high = (end - offset).clamp(low, bytes.size)
  exact_sum(bytes[low..high], max(offset - start, 0), number)
}

// The same, for the sum that's at `index` in the whole signature.
spec fn share_at(layout: Layout, bytes: [u8], offset: Int, index: Int) -> Int {
  claim result >= 0

  start = index / layout.sums_per_block * layout.block_size
  share(bytes, offset, start, start + layout.block_size, index % layout.sums_per_block + 1)
}

// The sums begin with those of the block that `offset` is in.
spec fn are_shares(sums: [Element], layout: Layout, bytes: [u8], offset: Int) -> Bool {
  first = offset / layout.block_size * layout.sums_per_block
  every i, sum in sums { sum == share_at(layout, bytes, offset, first + i) % prime }
}

proof fn sums_add_up(front: [u8], back: [u8], start: Int, number: Int) {
  claim exact_sum(front + back, start, number)
    == exact_sum(front, start, number) + exact_sum(back, start + front.size, number)
  decreases back.size

  if back.size > 0 { sums_add_up(front, back[..back.size - 1], start, number) }
}

proof fn shares_add_up(front: [u8], back: [u8], start: Int, end: Int, number: Int) {
  require 0 <= start <= end

  claim share(front + back, 0, start, end, number)
    == share(front, 0, start, end, number) + share(back, front.size, start, end, number)

  if start < front.size < end {
    sums_add_up(front[start..], back[..min(end - front.size, back.size)], 0, number)
  }
}

proof fn one_more_block(
  sums: [Element],
  more: [Element],
  layout: Layout,
  bytes: [u8],
  offset: Int,
  blocks: Int,
  done: Int,
  end: Int,
) {
  require offset >= 0, 0 <= done < end <= bytes.size, blocks >= 0
  require (offset + done) / layout.block_size == offset / layout.block_size + blocks
  require done == 0 or (offset + done) % layout.block_size == 0
  require end == min(done + layout.block_size - (offset + done) % layout.block_size, bytes.size)
  require sums.size == blocks * layout.sums_per_block, are_shares(sums, layout, bytes, offset)
  require more.size == layout.sums_per_block
  require are_sums_of(more, bytes[done..end], (offset + done) % layout.block_size)

  claim are_shares(sums + more, layout, bytes, offset)
}

// `first` is where the piece's sums begin in the whole signature.
proof fn pieces_join(sums: [Element], image: [u8], piece: Piece, joined: [Element], first: Int) {
  spec layout = piece.layout

  require piece.offset == image.size, are_shares(sums, layout, image, 0)
  require sums.size == image.size.ceil_div(layout.block_size) * layout.sums_per_block
  require first
    == if piece.size == 0 {
      sums.size
    } else {
      image.size / layout.block_size * layout.sums_per_block
    }

  require joined.size == first + piece.sums.size
  require every i, sum in joined {
    sum == ((sums.get(i) else 0) + (piece.sums.get(i - first) else 0)) % prime
  }

  claim are_shares(joined, layout, image + piece.bytes, 0)

  prove every i, sum in joined { sum == share_at(layout, image + piece.bytes, 0, i) % prime } by {
    block = i / layout.sums_per_block
    start = block * layout.block_size
    shares_add_up(
      image,
      piece.bytes,
      start,
      start + layout.block_size,
      i % layout.sums_per_block + 1,
    )
    if i >= sums.size {
      prove block >= image.size.ceil_div(layout.block_size)
      prove start >= image.size
    }

    if i < first and piece.size > 0 {
      prove block < image.size / layout.block_size
      prove start + layout.block_size <= image.size
    }

    prove (sums.get(i) else 0) == share_at(layout, image, 0, i) % prime
    prove (piece.sums.get(i - first) else 0) == share_at(layout, piece.bytes, image.size, i) % prime
  }
}
