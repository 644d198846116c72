// Locates the changed bytes of each block that differs, as an image streams past. That needs the
// block's bytes as well as its sums, so it holds on to one block at a time.
import ./ledger { Ledger }
import ./ranges { Range }
import ./repair { Change }
import ./signature { Builder, Layout, Signature }

// Neighboring blocks that differ, and in each of which at least so many bytes changed.
pub data Unlocated { first_block: Size, block_count: Size, at_least: Size }

pub type Finding = located(block: Size, changes: List<Change>) | unlocated(Unlocated)

// `held` is the start of the ledger's next block. The findings are in the order of the image.
pub type Locator {
  pub readonly findings: List<Finding> = [],
  accounts: Ledger,
  held: List<u8> = [],
}

pub fn Locator.new(signed: Signature, ignored: [Range]) -> Locator {
  Locator { accounts: Ledger(signed.layout, ignored) }
}

// Takes the image's next bytes, which `seen` has just been given too.
pub fn Locator.add(edit self, signed: Signature, seen: Builder, bytes: [u8]) {
  block_size = signed.layout.block_size
  var rest = bytes
  while not rest.is_empty() {
    start = @accounts.block * block_size
    if start >= signed.image_size { return }  // An image that's too long gets no findings.

    missing = min(block_size, signed.image_size - start) - @held.size
    taken = min(missing, rest.size)
    @held.extend(rest[..taken])
    rest = rest[taken..]
    if taken == missing { @finish_block(signed, seen) }
  }
}

fn Locator.finish_block(edit self, signed: Signature, seen: Builder) {
  block = @accounts.block
  ignored = @accounts.spend_sums()
  signed_sums = signed.block_sums(block)
  seen_sums = seen.block_sums(block)
  sums_left = signed_sums.size - ignored.size
  if sums_left > 0 and seen_sums != signed_sums {
    match take repair.find(signed_sums, seen_sums, ignored, @held) {
      some(changes) => if not changes.is_empty() { @findings.push(:located(block, changes)) }
      none => record_unlocated(edit @findings, block, sums_left / 2 + 1)
    }
  }

  @held.clear()
}

fn record_unlocated(edit findings: List<Finding>, block: Size, at_least: Size) {
  if findings.last() is some(:unlocated(run))
      and run.first_block + run.block_count == block
      and run.at_least == at_least {
    findings[findings.size - 1] = :unlocated(Unlocated { ..run, block_count: run.block_count + 1 })
  } else {
    findings.push(:unlocated(Unlocated { first_block: block, block_count: 1, at_least }))
  }
}

// The ranges that name just the located bytes.
pub fn located_ranges(findings: [Finding], layout: Layout) -> List<Range> {
  var located = List<Range>()
  for finding in findings {
    :located(block, changes) = finding else continue
    for change in changes {
      ranges.add_byte(edit located, block * layout.block_size + change.position)
    }
  }

  located
}
