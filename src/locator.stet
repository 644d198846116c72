// Locates the changed bytes of each block that differs, as an image streams past. That needs the
// block's bytes as well as its sums, so it holds on to one block at a time.
part proofs/locator

import ./blind { Position }
import ./blocks { Blocks }
import ./comparison { changes_in_block, verdict_on }
import ./field { Element }
import ./ledger { Ledger, named_positions }
import ./ranges { Range, is_named }
import ./repair { Change }
import ./signature { Builder, Layout, Signature }
import ./sums { sums_of }

// Either a block's changes, or blocks that differ and in each of which at least so many bytes
// changed.
pub type Finding =
  | located(block: Size, changes: List<Change>)
  | unlocated(blocks: Blocks, at_least: Size)

// ## The rules

pub spec fn Finding.blocks(self) -> Blocks {
  match self {
    :located(block, _) => Blocks.one(block)
    :unlocated(blocks, _) => blocks
  }
}

// Whether a check says that a block with these bytes differs.
pub spec fn differs(signed: Signature, ignored: [Range], block: Int, bytes: [u8]) -> Bool {
  opaque

  0 <= block < signed.layout.block_count(signed.image_size)
    and verdict_on(signed, sums_of(bytes, signed.layout.sums_per_block), ignored, block) == :differs
}

// Whether a finding is right about one of its blocks, which has these bytes.
pub spec fn Finding.fits(
  self,
  signed: Signature,
  ignored: [Range],
  block: Int,
  bytes: [u8],
) -> Bool {
  opaque

  layout = signed.layout
  named = named_positions(ignored, block * layout.block_size, layout.block_size)
  0 <= block < layout.block_count(signed.image_size) and match self {
    :located(_, changes) => repair.is_repair(changes, signed.block_sums(block), named, bytes)
    :unlocated(_, at_least) => at_least == ledger.sums_left(ignored, layout, block) / 2 + 1
      and every changes: List<Change> {
        not repair.is_repair(changes, signed.block_sums(block), named, bytes)
      }
  }
}

// Whether the findings are in order, and are those of just the first `count` blocks that differ.
pub spec fn are_findings_of(
  findings: [Finding],
  signed: Signature,
  ignored: [Range],
  image: [u8],
  count: Int,
) -> Bool {
  opaque

  (every k, finding in findings {
    finding.blocks().last < count
      and every i in 0..k { findings[i].blocks().last < finding.blocks().first }
  })
    and (every finding in findings {
      every block in finding.blocks().first..finding.blocks().end() {
        finding.fits(signed, ignored, block, signed.layout.block_of(image, block))
      }
    })
    and every block in 0..count {
      differs(signed, ignored, block, signed.layout.block_of(image, block))
        == any finding in findings { finding.blocks().has(block) }
    }
}

// ## The code

// `finished` is the blocks before the ledger's next one, and `held` is the start of that.
pub type Locator {
  pub readonly signed: Frozen<Signature>,
  pub readonly ignored: ProofOnly<List<Range>>,
  findings: List<Finding> = [],
  accounts: Ledger,
  finished: ProofOnly<List<u8>> = proof_only([]),
  held: List<u8> = [],
}
  claim @accounts.layout == @signed.layout and is_permutation(@accounts.ranges, @ignored)
  claim @accounts.block <= @signed.layout.block_count(@signed.image_size)
  claim @finished.size == min(@accounts.block * @signed.layout.block_size, @signed.image_size)
  claim are_findings_of(@findings, @signed, @ignored, @finished, @accounts.block)

// Whether it has been given these bytes. It gives up on an image that's too long.
pub spec fn Locator.has_seen(self, image: [u8]) -> Bool {
  image.size > @signed.image_size
    or (@finished + @held == image and (@held.is_empty() or @held.size < @next_block_size()))
}

spec fn Locator.next_block_size(self) -> Int {
  min(@signed.layout.block_size, @signed.image_size - @finished.size)
}

pub fn Locator.new(signed: Frozen<Signature>, ignored: [Range]) -> Locator {
  claim result.signed == signed and result.ignored == ignored and result.has_seen([])

  Locator { signed, ignored: proof_only(ignored), accounts: Ledger(signed.layout, ignored) }
}

// Takes the image's next bytes, which `seen` has just been given too.
pub fn Locator.add(edit self, seen: Builder, bytes: [u8]) {
  spec start = seen.image.size - bytes.size

  proved require seen.layout == @signed.layout
  proved require start >= 0 and seen.image[start..] == bytes and @has_seen(seen.image[..start])

  claim @signed == old @signed and @ignored == old @ignored and @has_seen(seen.image)

  if seen.size > @signed.image_size { return }

  block_size = @signed.layout.block_size
  var done: Size = 0
  while done < bytes.size {
    invariant done <= bytes.size and @has_seen(seen.image[..start + done])
    decreases bytes.size - done

    missing = min(block_size, @signed.image_size - @accounts.block * block_size) - @held.size
    taken = min(missing, bytes.size - done)
    @held.extend(bytes[done..done + taken])
    done += taken
    if taken == missing { @finish_block(seen) }
  }
}

pub fn Locator.finish(take self) -> List<Finding> {
  claim every image: List<u8> {
    if (old self).has_seen(image) and image.size == (old @signed).image_size {
      are_findings_of(
        result,
        old @signed,
        old @ignored,
        image,
        (old @signed).layout.block_count(image.size),
      )
    }
  }

  take @findings
}

fn Locator.finish_block(edit self, seen: Builder) {
  proved require seen.layout == @signed.layout
  proved require @held.size == @next_block_size() > 0
  proved require @held == @signed.layout.block_of(seen.image, @accounts.block)

  claim @signed == old @signed and @ignored == old @ignored
  claim @finished == old @finished + old @held and @held.is_empty()

  block = @accounts.block
  positions = @accounts.spend_sums()
  proof positions_are_named(positions, @accounts.ranges, @ignored, @signed.layout, block)
  finding = examine(@signed, @ignored, block, positions, seen.block_sums(block), @held)
  spec earlier = @findings
  if finding is some(found) { record(edit @findings, found) }
  proof one_more_block(earlier, finding, @findings, @signed, @ignored, @finished, @held, block)
  @finished = proof_only(@finished + @held)
  @held.clear()
}

// Returns a finding for one block, if it differs.
fn examine(
  signed: Signature,
  ignored: ProofOnly<List<Range>>,
  block: Size,
  positions: [Position],
  seen_sums: [Element],
  bytes: [u8],
) -> Finding? {
  proved require block < signed.layout.block_count(signed.image_size)
  proved require are_named(positions, ignored, signed.layout, block)
  proved require bytes.size <= signed.layout.block_size
  proved require seen_sums == sums_of(bytes, signed.layout.sums_per_block)

  claim (result is not none) == differs(signed, ignored, block, bytes)
  claim if result is some(finding) {
    finding.blocks() == Blocks.one(block) and finding.fits(signed, ignored, block, bytes)
  }

  signed_sums = signed.block_sums(block)
  spec named = named_positions(ignored, block * signed.layout.block_size, signed.layout.block_size)
  prove if positions.size < signed_sums.size {
    blind.sums_agree(signed_sums, seen_sums, positions)
      == blind.sums_agree(signed_sums, seen_sums, named)
  } by {
    blind.agreement_ignores_order(signed_sums, seen_sums, positions, named)
  }

  if blind.judge(signed_sums, seen_sums, positions) != :differs { return none }

  prove every changes: List<Change> {
    repair.is_repair(changes, signed_sums, positions, bytes)
      == repair.is_repair(changes, signed_sums, named, bytes)
  }

  if repair.find(signed_sums, seen_sums, positions, bytes) is some(changes) {
    return :located(block, changes)
  }

  at_least = (signed_sums.size - positions.size) / 2 + 1
  :unlocated(Blocks.one(block), at_least)
}

// Neighboring blocks that aren't located share a finding, if they have the same number.
fn record(edit findings: List<Finding>, take finding: Finding) {
  claim is_recorded(old findings, finding, findings)

  if finding is :unlocated(next, at_least)
      and findings.last() is some(:unlocated(earlier, number))
      and earlier.last + 1 == next.first
      and number == at_least {
    findings[findings.size - 1] =
      :unlocated(Blocks { first: earlier.first, last: next.last }, at_least)
  } else {
    findings.push(finding)
  }
}

// ## The promises

// Whether these are just the changed bytes of a block that aren't ignored, with their true values.
pub spec fn are_true_changes(
  changes: [Change],
  original: [u8],
  image: [u8],
  ignored: [Range],
  layout: Layout,
  block: Int,
) -> Bool {
  start = block * layout.block_size
  (every at in 0..layout.block_size {
    repair.positions_of(changes).has(at)
      == (image.get(start + at) != original.get(start + at) and not is_named(ignored, start + at))
  })
    and every change in changes {
      change.position < layout.block_size
        and original.get(start + change.position) == change.was
        and image.get(start + change.position) == change.now
    }
}

// The promises about what's shown for a block, whatever happened to its ignored bytes.
pub proof fn findings_are_true(
  findings: [Finding],
  signed: Signature,
  ignored: [Range],
  original: [u8],
  image: [u8],
  block: Size,
) {
  spec layout = signed.layout

  require signed.is_of(original),
    image.size == original.size,
    block < layout.block_count(image.size)
  require are_findings_of(findings, signed, ignored, image, layout.block_count(image.size))

  spec changed = changes_in_block(original, image, ignored, layout, block)
  spec most = ledger.sums_left(ignored, layout, block) / 2

  // If from 1 to t bytes changed, just those are shown.
  claim if 1 <= changed <= most {
    any finding in findings {
      finding is :located(located, changes)
        and located == block
        and are_true_changes(changes, original, image, ignored, layout, block)
    }
  }

  // "At least" is never too high.
  claim every finding in findings {
    if finding is :unlocated(_, at_least) and finding.blocks().has(block) {
      at_least == most + 1 and changed >= at_least
    }
  }

  a_few_changes_differ(signed, ignored, original, image, block)
  prove every finding in findings {
    if finding.blocks().has(block) {
      match finding {
        :located(_, changes) =>
          changed > most or are_true_changes(changes, original, image, ignored, layout, block)
        :unlocated(_, at_least) => at_least == most + 1 and changed > most
      }
    }
  } by {
    a_fitting_finding_is_true(finding, signed, ignored, original, image, block)
  }
}
