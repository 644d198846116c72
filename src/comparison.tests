import sim
import ./helpers { any_range }

fn compared(original: [u8], image: [u8], layout: Layout, ignored: [Range]) -> Comparison {
  compare(Signature.of(layout, original), Signature.of(layout, image), ignored)
}

fn ranges_of(text: Str) -> List<Range> { text.words().map(word => ranges.parse(word)) }

const eight_by_four = Layout { block_size: 8, sums_per_block: 4 }

test "a byte that's named twice costs one sum" {
  image = "0123456789abcdef"
  result = compared(image, image, eight_by_four, ranges_of("7-9 6-8 7 6-8 9"))
  expect result.exclusions.map(each => (each.range.start, each.repeated_bytes, each.sums_used))
    == [(6, 0, 3), (6, 3, 0), (7, 2, 1), (7, 1, 0), (9, 1, 0)]
  expect result.runs
    == [Run { blocks: Blocks { first: 0, last: 1 }, verdict: :agrees, sums_left: 2 }]
}

test "a block that's unchecked doesn't hide one that differs" {
  original = "0123456789abcdef"
  expect compared(original, "????456789abcdef", eight_by_four, ranges_of("0+4")).verdict()
    == :unchecked
  expect compared(original, "????456789abcde?", eight_by_four, ranges_of("0+4")).verdict()
    == :differs
}

test "an empty image agrees" {
  expect compared("", "", eight_by_four, []).verdict() == :agrees
}

// The model compares the bytes themselves, and knows nothing of the algebra.
test "matches the spec's words" (seed: u8) {
  block_size = 1 + seed % 16
  count = 1 + Sim.below(block_size)
  original = List.filled_by(1 + Sim.below(60), _ => u8(Sim.below(256)))
  ignored =
    List.filled_by(Sim.below(6), _ => any_range(original.size)).sorted_by(range => range.start)

  var image = copy original, costs = List.filled(ignored.size, 0)
  var expected = List<(Verdict, Int)>()
  for start in 0..original.size by block_size {
    end = min(start + block_size, original.size)
    var sums_left = count, others = List<Int>()
    for at in start..end {
      if ignored.find_where(range => range.start <= at < range.end) is some(owner) {
        image[at] = u8(Sim.below(256))
        if sums_left > 0 {
          costs[owner] += 1
          sums_left -= 1
        }
      } else {
        others.push(at)
      }
    }

    changes = min(sim.one_of([0, 1, sums_left]), others.size)
    for _ in 0..changes {
      image[others.swap_remove(Sim.below(others.size))] ^= u8(1 + Sim.below(255))
    }

    verdict: Verdict = if sums_left == 0 {
      :unchecked
    } else if changes > 0 {
      :differs
    } else {
      :agrees
    }

    expected.push((verdict, sums_left))
  }

  layout = Layout { block_size, sums_per_block: count }
  result = compared(original, image, layout, ignored)
  var blocks = List<(Verdict, Int)>()
  for run in result.runs {
    expect run.blocks.first == blocks.size
    blocks.grow_by(run.blocks.count(), (run.verdict, run.sums_left))
  }

  expect blocks == expected
  expect result.exclusions.map(exclusion => Int(exclusion.sums_used)) == costs
  expect compared(original, image, layout, ignored.reversed()).runs == result.runs
}
