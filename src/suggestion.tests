import sim
import ./helpers { any_range, runs_of }

// `places` is the located bytes, in order.
fn findings_at(places: [Int], layout: Layout) -> List<Finding> {
  var findings = List<Finding>()
  for own in places.chunks_by(at => at / layout.block_size) {
    changes = own.map(at => Change { position: at % layout.block_size, was: 0, now: 1 })
    findings.push(:located(own[0] / layout.block_size, changes))
  }

  findings
}

// The image has 38 bytes, in blocks of 10 with 6 sums each.
fn suggested_for(places: [Int], word_size: WordSize, ignored: Str = "") -> Text {
  layout = Layout { block_size: 10, sums_per_block: 6 }
  named = ignored.words().map(text => ranges.parse(text))
  suggest(findings_at(places, layout), layout, 38, named, word_size).ranges
    .map(range => "{range.start}-{range.end - 1}")
    .join(" ")
}

test "words count from the image's start, and the last may be short" {
  expect suggested_for([], 4) == ""
  expect suggested_for([1, 13], 1) == "1-1 13-13"
  expect suggested_for([1, 2, 13, 36], 4) == "0-3 12-15 36-37"
  expect suggested_for([9, 10], 4) == "8-11"
}

test "ignored bytes are left out, and only cost once" {
  expect suggested_for([0], 4, "2 1-2 7") == "0-0 3-3"
}

test "words never take a located block's last sum" {
  expect suggested_for([1], 4, "9") == "0-3"
  expect suggested_for([1], 4, "8-9") == "1-1"
  expect suggested_for([1, 5, 13], 4) == "1-1 5-5 12-15"

  // Block 1 has room for its own word, but not for the end of block 0's as well.
  expect suggested_for([9, 13], 4) == "8-9 13-13"
}

test "a word stops short of a block that isn't located, unless that has no sums to lose" {
  expect suggested_for([9], 4) == "8-9"
  expect suggested_for([10], 4) == "10-11"
  expect suggested_for([9], 4, "11 15-19") == "8-10"
}

// The model goes a byte at a time. Words clash with a located block if they'd take all of its sums,
// and with any other if they'd take one. Small blocks make a word cross several of them.
test "a block gets its share of the words if it has room, or else just its located bytes" (
  seed: u8,
) {
  block_size = 2 + seed % 40
  layout = Layout { block_size, sums_per_block: block_size - Sim.below(block_size - 1) }
  word_size: WordSize = each(1, 2, 4, 8, 16)
  size = 1 + Sim.below(100)
  ignored = List.filled_by(Sim.below(5), _ => any_range(size))

  bytes = List.filled_by(size, at => at)
  blocks = bytes.chunks(block_size).map(block => {
    others = block.filter(at => not ignored.any(range => range.start <= at < range.end))
    sums_left = max(layout.sums_per_block - (block.size - others.size), 0)
    (others, sums_left)
  })

  var located = List<Int>()
  for (others, sums_left) in blocks {
    located.extend(others.filter(_ => Sim.below(10) == 0).first_items(sums_left / 2))
  }

  var named = List<Int>(), no_room = List<Int>()
  for block, (others, sums_left) in blocks {
    own = others.filter(at => located.has(at))
    share = others.filter(at => located.any(other => other / word_size == at / word_size))
    clashes = if own.is_empty() { sums_left > 0 } else { share.size >= sums_left }
    named.extend(if clashes { own } else { share })
    if share.any(at => not named.has(at)) { no_room.push(block) }
  }

  expect suggest(findings_at(located, layout), layout, size, ignored, word_size) == Suggestion {
    ranges: runs_of(named).map(((first, last)) => Range { start: first, end: last + 1 }),
    no_room: runs_of(no_room).map(((first, last)) => Blocks { first, last }),
  }
}
