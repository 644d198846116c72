import ./signature { Signature }

fn described(original: Str, image: Str, ignored: Str) -> List<Text> {
  layout = Layout { block_size: 4, sums_per_block: 3 }
  result = comparison.compare(
    Signature.of(layout, original),
    Signature.of(layout, image),
    ignored.words().map(word => ranges.parse(word)),
  )

  describe(result, [], Suggestion {}).lines().map(line => "{line}")
}

test "an image that agrees" {
  expect described("0123456789", "0123456789", "") == [
    "blocks 0-2 (0x0-0x9): agree, 3 of 3 sums left in each",
    "AGREES: any change to up to 3 bytes of a block would have been caught",
  ]

  expect described("0123456789", "012???6789", "3-4 4-5") == [
    "ignored 0x3-0x4 (2 bytes in blocks 0-1): used 2 sums",
    "ignored 0x4-0x5 (2 bytes in block 1): used 1 sum, 1 byte already ignored",
    "block 0 (0x0-0x3): agrees, 2 of 3 sums left",
    "block 1 (0x4-0x7): agrees, 1 of 3 sums left",
    "block 2 (0x8-0x9): agrees, 3 of 3 sums left",
    "AGREES: any change to up to 1 byte of a block would have been caught, apart from ignored ones",
  ]

  expect described("", "", "") == ["AGREES: the image is empty"]
}

test "an image that's partly unchecked" {
  expect described("01234", "????4", "0+4") == [
    "ignored 0x0-0x3 (4 bytes in block 0): used 3 sums, none left for 1 byte",
    "block 0 (0x0-0x3): unchecked, 0 of 3 sums left",
    "block 1 (0x4): agrees, 3 of 3 sums left",
    "UNCHECKED: no sums left in 1 of 2 blocks, and no changes found elsewhere",
  ]
}

test "an image that differs" {
  expect described("0123456789", "0123?567?9", "0+3") == [
    "ignored 0x0-0x2 (3 bytes in block 0): used 3 sums",
    "block 0 (0x0-0x3): unchecked, 0 of 3 sums left",
    "blocks 1-2 (0x4-0x9): differ, 3 of 3 sums left in each",
    "DIFFERS: changes found in 2 of 3 blocks, and no sums left in 1",
  ]
}

fn located(block: Size, positions: [Int]) -> Finding {
  :located(block, positions.map(position => Change { position, was: u8(position), now: 0xfe }))
}

// The image has 7 blocks.
fn added_lines(layout: Layout, findings: [Finding]) -> Text {
  suggested = suggestion.suggest(findings, layout, 7 * layout.block_size, [], 1)
  location_lines(layout, findings) + suggestion_line(suggested.ranges)
}

test "a run of changes ends with its block, but the suggested range goes on" {
  findings = [
    located(0, [0, 2, 3]),
    located(1, [0]),
    :unlocated(Blocks { first: 2, last: 3 }, 3),
    :unlocated(Blocks.one(4), 1),
    located(6, [2]),
  ]

  expect added_lines(Layout { block_size: 4, sums_per_block: 4 }, findings) == """
    changed 0x0 (1 byte in block 0): was 00, now fe
    changed 0x2-0x3 (2 bytes in block 0): was 02 03, now fe fe
    changed 0x4 (1 byte in block 1): was 00, now fe
    not located in blocks 2-3: at least 3 bytes changed in each
    not located in block 4: at least 1 byte changed
    changed 0x1a (1 byte in block 6): was 02, now fe
    to ignore the located bytes, add: --ignore 0x0,0x2-0x4,0x1a

    """
}

test "nothing is suggested if no byte was located" {
  findings: List<Finding> = [:unlocated(Blocks.one(0), 2)]
  expect added_lines(Layout { block_size: 4, sums_per_block: 3 }, findings)
    == "not located in block 0: at least 2 bytes changed\n"
}
