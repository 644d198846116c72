// Chooses the `--ignore` to suggest, which is the words that hold a located byte. Following it has
// to make each located block agree and leave the others as they were, so in a block that has no
// room for the words, it names just the located bytes.
import ./ledger { Ledger }
import ./locator { Finding }
import ./ranges { Cursor, Range }
import ./signature { Layout }

pub type WordSize = Int where it is 1 | 2 | 4 | 8 | 16, "must be 1, 2, 4, 8 or 16"

pub fn suggest(
  findings: [Finding],
  layout: Layout,
  image_size: Size,
  ignored: [Range],
  word_size: WordSize,
) -> List<Range> {
  located = locator.located_ranges(findings, layout)
  if word_size == 1 or located.is_empty() { return located }

  words = located.map(range => rounded_out(range, word_size, image_size))
  room = room_by_block(findings, layout, image_size, ignored, words)
  var in_words = Cursor(words), in_located = Cursor(located), in_ignored = Cursor(ignored)
  var suggested = List<Range>(), done: Size = 0
  while in_words.first_from(done) is some(at) {
    if in_located.has(at) or (room[at / layout.block_size] and not in_ignored.has(at)) {
      ranges.add_byte(edit suggested, at)
    }

    done = at + 1
  }

  suggested
}

// The image's last word may be short.
fn rounded_out(range: Range, word_size: WordSize, image_size: Size) -> Range {
  Range {
    start: range.start - range.start % word_size,
    end: min(range.end.round_up(word_size), image_size),
  }
}

// Says for each block whether it has room for the words, by charging for them as a check would.
fn room_by_block(
  findings: [Finding],
  layout: Layout,
  image_size: Size,
  ignored: [Range],
  words: [Range],
) -> List<Bool> {
  var located = Set<Size>()
  for finding in findings {
    if finding is :located(block, _) { located.add(block) }
  }

  var without = Ledger(layout, ignored), with_words = Ledger(layout, ignored + words)
  var room = List<Bool>()
  for block in 0..layout.block_count(image_size) {
    had = layout.sums_per_block - without.spend_sums().size
    left = layout.sums_per_block - with_words.spend_sums().size
    room.push(if located.has(block) { left > 0 } else { left == had })
  }

  room
}
