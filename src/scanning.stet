// Makes one pass over an image's bytes, and sums its chunks on all cores.
import cores
import io
import system
import ./locator { Finding, Locator }
import ./signature { Builder, Layout, Piece, Signature, Summer }

// An image's sums, and what a locator found in it, if there was one.
pub data Scan { summed: Signature, findings: List<Finding> }

// It stops early once it has read more than `stop_after` bytes, since a device may never end.
// `bytes` is all that it has read.
type Chunks {
  reader: io.Reader,
  stop_after: Size,
  offset: Size = 0,
  bytes: ProofOnly<List<u8>> = proof_only([]),
  has_ended: ProofOnly<Bool> = proof_only(false),
}
  claim @offset == @bytes.size

fn Chunks.next(edit self) -> (Size, List<u8>)? {
  // No chunk is dropped or changed.
  claim io.Reader.next.calls.size <= 1
  claim every io.Reader.next(_) returned chunk {
    @has_ended == (chunk is none)
      and if chunk is some(bytes) { @bytes == old @bytes + bytes } else { @bytes == old @bytes }
  }

  // Only the reader can say that the image has ended, and a failed read doesn't.
  claim if succeeds and not io.Reader.next returned _ { @has_ended == old @has_ended }

  if @offset > @stop_after { return none }
  chunk = @reader.next()
  @has_ended = proof_only(chunk is none)
  bytes = try chunk
  start = @offset
  @offset += bytes.size
  @bytes = proof_only(@bytes + bytes)
  (start, bytes)
}

// What has been made of an image's bytes so far. `given` is the locator as it began.
type Progress { builder: Builder, finder: Locator?, given: ProofOnly<Locator?> }
  claim is_following(@finder, @given, @builder)

spec fn is_following(finder: Locator?, given: Locator?, builder: Builder) -> Bool {
  opaque

  first = given else return finder is none
  finder is some(latest)
    and latest.signed == first.signed
    and latest.ignored == first.ignored
    and latest.signed.layout == builder.layout
    and latest.has_seen(builder.image)
}

// A chunk's sums, and its bytes too if a locator needs them.
type Summed { piece: Piece, bytes: List<u8>? }
  claim if @bytes is some(bytes) { bytes == @piece.bytes }

fn Progress.add(edit self, next: Summed) {
  claim identical(@given, old @given)
  claim @builder.layout == old @builder.layout
    and @builder.image == old @builder.image + next.piece.bytes

  @builder.add(next.piece)
  if edit @finder is some(finder) {
    finder.add(@builder, next.bytes else panic("a locator's bytes are always kept"))
  }
}

pub fn sum_image(
  take image: io.Reader,
  layout: Layout,
  stop_after: Size = system.no_limit,
  take finder: Locator? = none,
) -> Scan {
  proved require if finder is some(fresh) { fresh.signed.layout == layout and fresh.has_seen([]) }

  claim if succeeds { result.summed.layout == layout }
  claim if succeeds and old finder is none { result.findings.is_empty() }

  summer = Summer(layout)
  keeps_bytes = finder is not none
  start = Progress { builder: Builder(layout), given: proof_only(finder), finder }
  (progress, chunks) = cores.fold_stream(
    Chunks { reader: image, stop_after },
    Chunks.next,
    :in_order,
    start,
    (take chunk) => Summed {
      piece: summer.piece(chunk.0, chunk.1),
      bytes: if keeps_bytes { take chunk.1 } else { none },
    },
    (edit so_far, take next) => so_far.add(next),
  )

  Progress { builder, finder: finished, .. } = take progress

  // The builder has had each chunk once, and in order.
  prove builder.image == chunks.bytes
  summed = builder.finish()

  // It's the signature of all the chunks, and only an image that's too long is left unfinished.
  holds(proof_only(summed.is_of(chunks.bytes)))
  holds(proof_only(chunks.has_ended or summed.image_size > stop_after))

  // The findings are for those same bytes.
  findings = if take finished is some(done) { done.finish() } else { [] }
  holds(
    proof_only(
      if old finder is some(given) and summed.image_size == given.signed.image_size {
        locator.are_findings_of(
          findings,
          given.signed,
          given.ignored,
          chunks.bytes,
          layout.block_count(summed.image_size),
        )
      } else {
        true
      }
    )
  )
  Scan { summed, findings }
}

// States a claim partway through a function.
fn holds(fact: ProofOnly<Bool>) {
  proved require fact
}
