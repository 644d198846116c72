// The sums of a whole image, block by block. They're built from pieces that can be cut anywhere, so
// neither the image nor a block has to be in memory at once.
part proofs/signature

import ./fast_sums { Weights }
import ./field { Element, prime }
import ./sums { Count, are_sums_of, exact_sum, max_block_size }

pub type BlockSize = Int where 1 <= it <= max_block_size

// As many sums as bytes already determine a block, so more would add nothing.
pub data Layout { block_size: BlockSize, sums_per_block: Count } where sums_per_block <= block_size

// The last block may be short.
pub fn Layout.block_count(self, image_size: Size) -> Size {
  claim (result - 1) * @block_size < image_size <= result * @block_size

  image_size.ceil_div(@block_size)
}

pub data Signature { layout: Layout, image_size: Size, sums: List<Element> }
  where sums.size == layout.block_count(image_size) * layout.sums_per_block

// A block's bytes.
pub spec fn Layout.block_of(self, image: [u8], block: Int) -> [u8] {
  start = (block * @block_size).clamp(0, image.size)
  image[start..min(start + @block_size, image.size)]
}

// Whether this has the image's size, and for each block the sums that the formula gives.
pub spec fn Signature.is_of(self, image: [u8]) -> Bool {
  @image_size == image.size and every block in 0..@layout.block_count(@image_size) {
    are_sums_of(@block_sums(block), @layout.block_of(image, block), 0)
  }
}

// What a run of the image's bytes adds to the sums of each block that it touches.
pub type Piece {
  pub readonly layout: Layout,
  pub readonly offset: Size,
  pub readonly bytes: ProofOnly<List<u8>>,
  size: Size,
  sums: List<Element>,
}
  claim @size == @bytes.size and are_shares(@sums, @layout, @bytes, @offset)
  claim @sums.size == blocks_touched(@layout, @offset, @size) * @layout.sums_per_block

// Works out pieces. It's made once for an image, since its table takes a while to fill.
pub type Summer { pub readonly layout: Layout, weights: Weights }
  claim @weights.count == @layout.sums_per_block

pub fn Summer.new(layout: Layout) -> Summer {
  claim result.layout == layout

  Summer { layout, weights: Weights(layout.sums_per_block) }
}

pub fn Summer.piece(self, offset: Size, bytes: [u8]) -> Piece {
  claim result.layout == @layout and result.offset == offset and result.bytes == bytes

  block_size = @layout.block_size
  var sums = List<Element>(), done: Size = 0
  spec var blocks = 0
  while done < bytes.size {
    invariant done <= bytes.size and blocks == blocks_touched(@layout, offset, done)

    // Each pass adds the sums for one whole block's share of the bytes.
    invariant sums.size == blocks * @layout.sums_per_block
      and are_shares(sums, @layout, bytes, offset)

    start = (offset + done) % block_size
    end = min(done + block_size - start, bytes.size)
    more = @weights.sums(bytes[done..end], start)
    proof one_more_block(sums, more, @layout, bytes, offset, blocks, done, end)
    sums.append(more)
    done = end
    spec blocks += 1
  }

  Piece { layout: @layout, offset, bytes: proof_only(bytes), size: bytes.size, sums }
}

// A signature that's still being made. `image` is all the pieces' bytes so far.
pub type Builder {
  pub readonly layout: Layout,
  pub readonly image: ProofOnly<List<u8>> = proof_only([]),
  pub readonly size: Size = 0,
  sums: List<Element> = [],
}
  claim @size == @image.size and are_shares(@sums, @layout, @image, 0)
  claim @sums.size == @layout.block_count(@size) * @layout.sums_per_block

pub fn Builder.new(layout: Layout) -> Builder {
  claim result.layout == layout and result.image == []

  Builder { layout }
}

pub fn Builder.add(edit self, piece: Piece) {
  require piece.layout == @layout, piece.offset == @size

  claim @layout == old @layout and @image == old @image + piece.bytes

  // If the piece begins inside a block, that block already has sums to add to.
  is_inside_block = piece.size > 0 and @size % @layout.block_size != 0
  shared = if is_inside_block { @layout.sums_per_block } else { 0 }
  first = @sums.size - shared
  for j in 0..shared {
    invariant every i, sum in @sums {
      sum
        == if first <= i < first + j {
          ((old @sums)[i] + piece.sums[i - first]) % prime
        } else {
          (old @sums)[i]
        }
    }

    @sums[first + j] = field.add(@sums[first + j], piece.sums[j])
  }

  @sums.extend(piece.sums[shared..])
  proof pieces_join(old @sums, @image, piece, @sums, first)
  @size += piece.size
  @image = proof_only(@image + piece.bytes)
}

// The sums of as much of a block as has been added.
pub fn Builder.block_sums(self, block: Size) -> [Element] {
  require block < @layout.block_count(@size)

  claim result.size == @layout.sums_per_block
  claim are_sums_of(result, @layout.block_of(@image, block), 0)

  count = @layout.sums_per_block
  @sums[block * count..(block + 1) * count]
}

pub fn Builder.finish(take self) -> Signature {
  claim result.layout == old @layout and result.is_of(old @image)

  signature = Signature { layout: @layout, image_size: @size, sums: take @sums }
  signature
}

// Signs an image that's in memory.
pub fn Signature.of(layout: Layout, image: [u8]) -> Signature {
  claim result.layout == layout and result.is_of(image)

  var builder = Builder(layout)
  builder.add(Summer(layout).piece(0, image))
  builder.finish()
}

pub fn Signature.block_sums(self, block: Size) -> [Element] {
  require block < @layout.block_count(@image_size)

  claim result.size == @layout.sums_per_block

  count = @layout.sums_per_block
  @sums[block * count..(block + 1) * count]
}

// An image has only one signature for each layout, however its bytes arrived.
pub proof fn signature_is_unique(a: Signature, b: Signature, image: [u8]) {
  require a.layout == b.layout, a.is_of(image), b.is_of(image)

  claim a == b

  count = a.layout.sums_per_block
  prove every i in 0..a.sums.size { a.sums[i] == b.sums[i] } by {
    prove a.block_sums(i / count)[i % count] == a.sums[i]
  }
}
