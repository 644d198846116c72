// The sums of a whole image, block by block. They're built from pieces that can be cut anywhere, so
// neither the image nor a block has to be in memory at once.
import ./fast_sums { Weights }
import ./field { Element }
import ./sums { Count, max_block_size }

pub type BlockSize = Int where 1 <= it <= max_block_size

// As many sums as bytes already determine a block, so more would add nothing.
pub data Layout { block_size: BlockSize, sums_per_block: Count } where sums_per_block <= block_size

// The last block may be short.
pub fn Layout.block_count(self, image_size: Size) -> Size { image_size.ceil_div(@block_size) }

pub data Signature { layout: Layout, image_size: Size, sums: List<Element> }
  where sums.size == layout.block_count(image_size) * layout.sums_per_block

// What a run of the image's bytes adds to the sums of each block that it touches.
pub type Piece { offset: Size, size: Size, sums: List<Element> }

// Works out pieces. It's made once for an image, since its table takes a while to fill.
pub type Summer { block_size: BlockSize, weights: Weights }

pub fn Summer.new(layout: Layout) -> Summer {
  Summer { block_size: layout.block_size, weights: Weights(layout.sums_per_block) }
}

pub fn Summer.piece(self, offset: Size, bytes: [u8]) -> Piece {
  var piece = Piece { offset, size: bytes.size, sums: [] }, done: Size = 0
  while done < bytes.size {
    start = (offset + done) % @block_size
    end = min(done + @block_size - start, bytes.size)
    piece.sums.append(@weights.sums(bytes[done..end], start))
    done = end
  }

  piece
}

// A signature that's still being made.
pub type Builder { layout: Layout, size: Size = 0, sums: List<Element> = [] }

pub fn Builder.new(layout: Layout) -> Builder { Builder { layout } }

pub fn Builder.add(edit self, piece: Piece) {
  require piece.offset == @size

  // If the piece begins inside a block, that block already has sums to add to.
  is_inside_block = piece.size > 0 and @size % @layout.block_size != 0
  shared = if is_inside_block { @layout.sums_per_block } else { 0 }
  first = @sums.size - shared
  for j in 0..shared {
    @sums[first + j] = field.add(@sums[first + j], piece.sums[j])
  }

  @sums.extend(piece.sums[shared..])
  @size += piece.size
}

pub fn Builder.finish(take self) -> Signature {
  Signature { layout: @layout, image_size: @size, sums: take @sums }
}

// Signs an image that's in memory.
pub fn Signature.of(layout: Layout, image: [u8]) -> Signature {
  var builder = Builder(layout)
  builder.add(Summer(layout).piece(0, image))
  builder.finish()
}

pub fn Signature.block_sums(self, block: Size) -> [Element] {
  count = @layout.sums_per_block
  @sums[block * count..(block + 1) * count]
}
