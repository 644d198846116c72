import sim
import ./helpers { any_range }
import ./signature { Summer }

// Passes the image on in pieces of random sizes.
fn findings_of(signed: Signature, image: [u8], ignored: [Range]) -> List<Finding> {
  summer = Summer(signed.layout)
  var seen = Builder(signed.layout), locator = Locator(Frozen.of(signed), ignored), done: Size = 0
  while done < image.size {
    bytes = image[done..min(done + Sim.below(sim.one_of([3, 20, 100])), image.size)]
    seen.add(summer.piece(done, bytes))
    locator.add(seen, bytes)
    done += bytes.size
  }

  locator.finish()
}

test "blocks that aren't located are joined only if they're neighbors with the same number" {
  signed = Signature.of(Layout { block_size: 4, sums_per_block: 3 }, "....".repeat(7))
  ignored = [Range { start: 7, end: 8 }, Range { start: 10, end: 12 }]
  expect findings_of(signed, "XX..XX..X.......XX..X...XX..", ignored) == [
    :unlocated(Blocks { first: 0, last: 1 }, 2),
    :unlocated(Blocks.one(2), 1),
    :unlocated(Blocks.one(4), 2),
    :located(5, [Change { position: 0, was: '.', now: 'X' }]),
    :unlocated(Blocks.one(6), 2),
  ]
}

test "bytes past the signed size aren't held" {
  signed = Signature.of(Layout { block_size: 4, sums_per_block: 2 }, each("", "1234", "123456"))
  image = "123456789".repeat(9)
  var seen = Builder(signed.layout), locator = Locator(Frozen.of(signed), [])
  seen.add(Summer(signed.layout).piece(0, image))
  locator.add(seen, image)
  expect locator.held.is_empty()
}

// The model compares the bytes themselves. A block gets no more changes than its sums left less
// the most that can be located, since more than that could pass for a few others.
test "a block is located just when its changes are at most half its sums left" (seed: u8) {
  block_size = 1 + seed % 16
  count = 1 + Sim.below(block_size)
  original = List.filled_by(1 + Sim.below(60), _ => u8(Sim.below(256)))
  ignored = List.filled_by(Sim.below(6), _ => any_range(original.size))

  var image = copy original, expected = List<Finding>()
  for start in 0..original.size by block_size {
    end = min(start + block_size, original.size)
    var others = List<Int>()
    for at in start..end {
      if ignored.any(range => range.start <= at < range.end) {
        image[at] = u8(Sim.below(256))
      } else {
        others.push(at)
      }
    }

    sums_left = max(count - (end - start - others.size), 0)
    most = sums_left / 2
    wanted = if sums_left == 0 { 1 } else { sim.one_of([0, 1, most, sums_left - most]) }
    var changes = List<Change>()
    for _ in 0..min(wanted, others.size) {
      at = others.swap_remove(Sim.below(others.size))
      image[at] ^= u8(1 + Sim.below(255))
      changes.push(Change { position: at - start, was: original[at], now: image[at] })
    }

    if sums_left == 0 or changes.is_empty() { continue }
    expected.push(
      if changes.size <= most {
        :located(start / block_size, changes.sorted_by(change => change.position))
      } else {
        :unlocated(Blocks.one(start / block_size), most + 1)
      }
    )
  }

  signed = Signature.of(Layout { block_size, sums_per_block: count }, original)
  var by_block = List<Finding>()
  for finding in findings_of(signed, image, ignored) {
    match finding {
      :located(_, _) => by_block.push(finding)
      :unlocated(blocks, at_least) => for block in blocks.first..=blocks.last {
        by_block.push(:unlocated(Blocks.one(block), at_least))
      }
    }
  }

  expect by_block == expected
}
