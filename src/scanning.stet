// Makes one pass over an image's bytes, for its signature and any findings about its changes:
// 1. A ChunkReader hands out the image, a Chunk at a time.
// 2. Any core turns a Chunk into a SummedChunk.
// 3. A PartialScan takes those in the image's order, for its Builder and its Locator.
// 4. At the end, that becomes the Scan.
import cores
import io
import system
import ./locator { Finding, Locator, are_findings_of }
import ./signature { Builder, Layout, Piece, Signature, Summer }

// There are no findings unless there was a locator.
pub data Scan { signature: Signature, findings: List<Finding> }

// Whether the locator, if there is one, is for this layout and hasn't been given any bytes.
pub spec fn is_fresh(locator: Locator?, layout: Layout) -> Bool {
  if locator is some(given) { given.signed.layout == layout and given.has_seen([]) } else { true }
}

// It stops early once it has read more than `stop_after` bytes, since a device may never end.
pub fn scan_image(
  take image: io.Reader,
  layout: Layout,
  stop_after: Size = system.no_limit,
  take locator: Locator? = none,
) -> Scan {
  proved require is_fresh(locator, layout)

  claim if succeeds { result.signature.layout == layout }
  claim if succeeds and old locator is none { result.findings.is_empty() }

  summer = Summer(layout)
  keeps_bytes = locator is not none
  start = PartialScan { builder: Builder(layout), fresh_locator: proof_only(locator), locator }
  (scanned, chunks) = cores.fold_stream(
    ChunkReader { reader: image, stop_after },
    ChunkReader.next,
    :in_order,
    start,
    (take chunk) => SummedChunk {
      piece: summer.piece(chunk.offset, chunk.bytes),
      bytes: if keeps_bytes { take chunk.bytes } else { none },
    },
    (edit so_far, take next) => so_far.add(next),
  )

  PartialScan { builder, locator: finished, .. } = take scanned

  // The builder has had each chunk once, and in order.
  prove builder.image == chunks.bytes
  signature = builder.finish()

  // It's the signature of all the chunks, and only an image that's too long is left unfinished.
  claim_here(proof_only(signature.is_of(chunks.bytes)))
  claim_here(proof_only(chunks.has_ended or signature.image_size > stop_after))

  // The findings are for those same bytes.
  findings = if take finished is some(done) { done.finish() } else { [] }
  claim_here(
    proof_only(
      if old locator is some(given) and signature.image_size == given.signed.image_size {
        blocks = layout.block_count(signature.image_size)
        are_findings_of(findings, given.signed, given.ignored, chunks.bytes, blocks)
      } else {
        true
      }
    )
  )
  Scan { signature, findings }
}

// Makes a claim about a function's local values, which a `claim` at its top can't name. A `prove`
// won't do, since it's only a step toward other claims, and `stet prove --prune` can delete one
// that they don't need.
fn claim_here(fact: ProofOnly<Bool>) {
  proved require fact
}

type Chunk { offset: Size, bytes: List<u8> }

// `bytes` is all that it has read.
type ChunkReader {
  reader: io.Reader,
  stop_after: Size,
  offset: Size = 0,
  bytes: ProofOnly<List<u8>> = proof_only([]),
  has_ended: ProofOnly<Bool> = proof_only(false),
}
  claim @offset == @bytes.size

fn ChunkReader.next(edit self) -> Chunk? {
  // No chunk is dropped or changed.
  claim io.Reader.next.calls.size <= 1
  claim every io.Reader.next(_) returned chunk {
    @has_ended == (chunk is none)
      and if chunk is some(bytes) { @bytes == old @bytes + bytes } else { @bytes == old @bytes }
  }

  // Only the reader can say that the image has ended, and a failed read doesn't.
  claim if succeeds and not io.Reader.next returned _ { @has_ended == old @has_ended }

  if @offset > @stop_after { return none }
  chunk = @reader.next()
  @has_ended = proof_only(chunk is none)
  bytes = try chunk
  offset = @offset
  @offset += bytes.size
  @bytes = proof_only(@bytes + bytes)
  Chunk { offset, bytes }
}

// A chunk's sums, and its bytes too if a locator needs them.
type SummedChunk { piece: Piece, bytes: List<u8>? }
  claim if @bytes is some(bytes) { bytes == @piece.bytes }

// What has been made of the chunks so far. `fresh_locator` is the locator as it began.
type PartialScan { builder: Builder, locator: Locator?, fresh_locator: ProofOnly<Locator?> }
  claim is_in_step(@locator, @fresh_locator, @builder)

// Whether the locator is the one that the scan began with, and has had just the builder's bytes.
spec fn is_in_step(locator: Locator?, fresh_locator: Locator?, builder: Builder) -> Bool {
  opaque

  first = fresh_locator else return locator is none
  locator is some(latest)
    and latest.signed == first.signed
    and latest.ignored == first.ignored
    and latest.signed.layout == builder.layout
    and latest.has_seen(builder.image)
}

fn PartialScan.add(edit self, next: SummedChunk) {
  claim identical(@fresh_locator, old @fresh_locator)
  claim @builder.layout == old @builder.layout
    and @builder.image == old @builder.image + next.piece.bytes

  @builder.add(next.piece)
  if edit @locator is some(locator) {
    locator.add(@builder, next.bytes else panic("a locator's bytes are always kept"))
  }
}
