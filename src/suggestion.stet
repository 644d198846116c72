// Chooses the `--ignore` to suggest, which is the words that hold a located byte. Following it has
// to make each located block agree and leave the others as they were, so in a block that has no
// room for the words, it names just the located bytes, and lists the block.
part proofs/suggestion

import ./blind { Position }
import ./blocks { Blocks, is_listed }
import ./comparison { order_is_ignored, verdict_on }
import ./field { Element }
import ./ledger { Ledger, named_positions, sums_left }
import ./locator { Finding, are_findings_of, differs }
import ./ranges { Cursor, Range, is_named }
import ./repair { Change }
import ./signature { Layout, Signature }
import ./sums { sums_of }

pub type WordSize = Int where it is 1 | 2 | 4 | 8 | 16, "must be 1, 2, 4, 8 or 16"

pub data Suggestion {
  ranges: List<Range> = [],
  no_room: List<Blocks> = [],  // the blocks in which the ranges leave out part of a word, in order
}

// ## The rules

spec fn is_located(findings: [Finding], block: Int) -> Bool {
  any finding in findings { finding is :located(number, _) and number == block }
}

spec fn locates(finding: Finding, layout: Layout, at: Int) -> Bool {
  finding is :located(block, changes)
    and any change in changes { block * layout.block_size + change.position == at }
}

// Whether the ranges name just the located bytes.
spec fn are_located(located: [Range], findings: [Finding], layout: Layout) -> Bool {
  every at: Size {
    is_named(located, at) == any finding in findings { locates(finding, layout, at) }
  }
}

// Whether `words` names just those of the image's bytes that share a word with a located one.
spec fn are_words_of(
  words: [Range],
  located: [Range],
  word_size: WordSize,
  image_size: Size,
) -> Bool {
  every at: Size {
    is_named(words, at)
      == (at < image_size and any range in located { shares_a_word(range, at, word_size) })
  }
}

spec fn shares_a_word(range: Range, at: Int, word_size: WordSize) -> Bool {
  any other in range.start..range.end { other / word_size == at / word_size }
}

// Whether ignoring the words too would leave a located block a sum, or cost any other block none.
spec fn can_pay_for_words(
  findings: [Finding],
  layout: Layout,
  ignored: [Range],
  words: [Range],
  block: Int,
) -> Bool {
  opaque

  left = sums_left(ignored + words, layout, block)
  if is_located(findings, block) { left > 0 } else { left == sums_left(ignored, layout, block) }
}

// Whether it names the located bytes, and in each block that can pay for the words, the rest of
// them that isn't ignored already.
spec fn is_suggestion(
  suggested: [Range],
  findings: [Finding],
  layout: Layout,
  ignored: [Range],
  located: [Range],
  words: [Range],
) -> Bool {
  every at: Size {
    is_named(suggested, at)
      == (is_named(located, at)
        or (is_named(words, at)
          and not is_named(ignored, at)
          and can_pay_for_words(findings, layout, ignored, words, at / layout.block_size)))
  }
}

// Whether it's a byte of the words that would still count, once the suggestion had been followed.
spec fn is_left_out(suggested: [Range], ignored: [Range], words: [Range], at: Int) -> Bool {
  is_named(words, at) and not is_named(ignored, at) and not is_named(suggested, at)
}

// Whether the suggestion leaves out such a byte in this block. A block that can't pay for the words
// still has room, if all of their bytes in it are located or ignored.
spec fn has_no_room(
  suggested: [Range],
  layout: Layout,
  ignored: [Range],
  words: [Range],
  block: Int,
) -> Bool {
  opaque

  any at: Size {
    at / layout.block_size == block and is_left_out(suggested, ignored, words, at)
  }
}

spec fn are_inside(located: [Range], image_size: Size) -> Bool {
  every at: Size {
    if is_named(located, at) { at < image_size }
  }
}

// ## The code

pub fn suggest(
  findings: [Finding],
  layout: Layout,
  image_size: Size,
  ignored: [Range],
  word_size: WordSize,
) -> Suggestion {
  spec bytes = located_ranges(findings, layout)
  claim if are_inside(bytes, image_size) {
    is_suggestion(
      result.ranges,
      findings,
      layout,
      ignored,
      bytes,
      whole_words(bytes, word_size, image_size),
    )
  }

  // A block is listed as having no room exactly when a byte of the words is left out in it.
  claim every at: Size {
    if is_left_out(result.ranges, ignored, whole_words(bytes, word_size, image_size), at) {
      is_listed(result.no_room, at / layout.block_size)
    }
  }

  claim every block: Size {
    if is_listed(result.no_room, block) {
      has_no_room(result.ranges, layout, ignored, whole_words(bytes, word_size, image_size), block)
    }
  }

  located = located_ranges(findings, layout)
  if word_size == 1 or located.is_empty() { return Suggestion { ranges: located } }

  words = whole_words(located, word_size, image_size)
  can_pay = can_pay_by_block(findings, layout, image_size, ignored, words)
  var in_words = Cursor(words), in_located = Cursor(located), in_ignored = Cursor(ignored)
  var suggested = List<Range>(), no_room = List<Blocks>(), done: Size = 0
  while in_words.first_from(done) is some(at) {
    invariant in_words.asked <= done and in_located.asked <= done and in_ignored.asked <= done
    invariant every earlier: Size {
      is_named(suggested, earlier)
        == (earlier < done
          and is_named(words, earlier)
          and (is_named(located, earlier)
            or (can_pay_for_words(findings, layout, ignored, words, earlier / layout.block_size)
              and not is_named(ignored, earlier))))
    }

    invariant every earlier in 0..done {
      if is_left_out(located, ignored, words, earlier)
          and not can_pay_for_words(findings, layout, ignored, words, earlier / layout.block_size) {
        is_listed(no_room, earlier / layout.block_size)
      }
    }

    invariant every block: Size {
      if is_listed(no_room, block) {
        not can_pay_for_words(findings, layout, ignored, words, block)
          and has_no_room(located, layout, ignored, words, block)
      }
    }

    block = at / layout.block_size
    prove can_pay[block] == can_pay_for_words(findings, layout, ignored, words, block)
    is_ignored = in_ignored.has(at)
    if in_located.has(at) or (can_pay[block] and not is_ignored) {
      ranges.add_byte(edit suggested, at)
    } else if not is_ignored {
      blocks.add(edit no_room, block)
    }

    done = at + 1
  }

  Suggestion { ranges: suggested, no_room }
}

fn located_ranges(findings: [Finding], layout: Layout) -> List<Range> {
  claim are_located(result, findings, layout)

  var located = List<Range>()
  for finding in findings {
    :located(block, changes) = finding else continue
    spec earlier = located
    for i, change in changes {
      invariant every at: Size {
        is_named(located, at)
          == (is_named(earlier, at)
            or any added in changes[..i] { block * layout.block_size + added.position == at })
      }

      ranges.add_byte(edit located, block * layout.block_size + change.position)
    }
  }

  located
}

// The ranges may overlap, and the image's last word may be short.
fn whole_words(located: [Range], word_size: WordSize, image_size: Size) -> List<Range> {
  claim are_words_of(result, located, word_size, image_size)

  located.map(range => rounded_out(range, word_size, image_size))
}

fn rounded_out(range: Range, word_size: WordSize, image_size: Size) -> Range {
  claim every at: Size {
    (result.start <= at < result.end) == (at < image_size and shares_a_word(range, at, word_size))
  }

  Range {
    start: range.start - range.start % word_size,
    end: min(range.end.round_up(word_size), image_size),
  }
}

// Says for each block whether it can pay for the words, by charging for them as a check would.
fn can_pay_by_block(
  findings: [Finding],
  layout: Layout,
  image_size: Size,
  ignored: [Range],
  words: [Range],
) -> List<Bool> {
  claim result.size == layout.block_count(image_size)
  claim every block, answer in result {
    answer == can_pay_for_words(findings, layout, ignored, words, block)
  }

  var located = Set<Size>()
  for i, finding in findings {
    invariant every block: Size { located.has(block) == is_located(findings[..i], block) }

    if finding is :located(block, _) { located.add(block) }
  }

  var without = Ledger(layout, ignored), with_words = Ledger(layout, ignored + words)
  var can_pay = List<Bool>()
  for block in 0..layout.block_count(image_size) {
    invariant can_pay.size == block and without.block == block and with_words.block == block

    spec start = block * layout.block_size
    proof order_is_ignored(without.ranges, ignored, start, start + layout.block_size)
    proof order_is_ignored(with_words.ranges, ignored + words, start, start + layout.block_size)
    had = layout.sums_per_block - without.spend_sums().size
    left = layout.sums_per_block - with_words.spend_sums().size
    can_pay.push(if located.has(block) { left > 0 } else { left == had })
  }

  can_pay
}

// ## The promises

// The promises about the suggested `--ignore`, for any image, signature and word size. `suggest`,
// `whole_words` and `located_ranges` claim what this needs of the three lists of ranges, and
// `compare` claims that a block's result is its `verdict_on` and its `sums_left`.
pub proof fn the_suggestion_works(
  findings: [Finding],
  signed: Signature,
  seen: Signature,
  image: [u8],
  ignored: [Range],
  word_size: WordSize,
  located: [Range],
  words: [Range],
  suggested: [Range],
  block: Size,
) {
  spec layout = signed.layout

  require seen.layout == layout,
    seen.is_of(image),
    image.size == signed.image_size,
    block < layout.block_count(image.size)
  require are_findings_of(findings, signed, ignored, image, layout.block_count(image.size))
  require are_located(located, findings, layout)
  require are_words_of(words, located, word_size, image.size)
  require if are_inside(located, image.size) {
    is_suggestion(suggested, findings, layout, ignored, located, words)
  }

  // It names every located byte, and nothing that a check would refuse as past the image's end.
  claim every at: Size {
    if is_named(located, at) { is_named(suggested, at) }
  }

  claim are_inside(suggested, image.size)

  // Following it makes a located block agree, and leaves any other as it was.
  spec wider = ignored + suggested
  spec verdict = verdict_on(signed, seen.block_sums(block), wider, block)
  claim if is_located(findings, block) {
    verdict == :agrees
  } else {
    verdict == verdict_on(signed, seen.block_sums(block), ignored, block)
      and sums_left(wider, layout, block) == sums_left(ignored, layout, block)
  }

  located_bytes_are_inside(findings, signed, ignored, image)
  prove are_inside(located, image.size)
  prove every at: Size {
    if is_named(located, at) { is_named(words, at) }
  }

  joining_names_both(ignored, suggested)
  joining_names_both(ignored, located)
  ignoring_the_located_bytes_works(findings, signed, seen, image, ignored, located, block)
  naming_more(signed, seen.block_sums(block), ignored + located, wider, block)
  if can_pay_for_words(findings, layout, ignored, words, block) {
    // The suggestion costs the block no more than the words would.
    naming_more(signed, seen.block_sums(block), wider, ignored + words, block)
  } else {
    // It costs no more than the located bytes do.
    naming_more(signed, seen.block_sums(block), wider, ignored + located, block)
  }
}
