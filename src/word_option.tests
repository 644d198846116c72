// `check --locate --word` as a user runs it.
import server/scenarios { CommandResult, run_command, write_file }
import ./helpers { inside, inside_or_just_past, runs_of }
import ./main { changed_firmware, check_ignoring, encoded, firmware, trouble, with_tool }
import ./report_lines { lines_of, located_bytes, suggested_bytes, without }
import ./signature { BlockSize }

const program = "code:0123456789abcdefghijklmnopqrstuvwxyz-ABCDEFGHIJKLMNend000"

fn with_signed_fields(scene: fn()) {
  with_tool(() => {
    write_file("fw", "FW10000000000000000000000000000000000000{program}")
    write_file("unit", "FW10070004000000000200000000000000000000{program}")
    expect run_command("sign fw -o fw.sig -b 32 -s 24") == CommandResult {}
    scene()
  })
}

// ## The suggestion names whole words

test "--word suggests whole words, which fit the next unit too" with scenarios {
  with_signed_fields(() => {
    expect run_command("check unit fw.sig --locate --word 4") == CommandResult {
      exit_code: 1,
      stdout: """
        block 0 (0x0-0x1f): differs, 24 of 24 sums left
        blocks 1-3 (0x20-0x65): agree, 24 of 24 sums left in each
        changed 0x5 (1 byte in block 0): was 30, now 37
        changed 0x9 (1 byte in block 0): was 30, now 34
        changed 0x13 (1 byte in block 0): was 30, now 32
        to ignore the located bytes, add: --ignore 0x4-0xb,0x10-0x13
        DIFFERS: changes found in 1 of 4 blocks

        """,
    }

    write_file("next", "FW10813500660000999000000000000000000000{program}")
    expect run_command("check next fw.sig -l -w 4 --ignore 0x4-0xb,0x10-0x13") == CommandResult {
      stdout: """
        ignored 0x4-0xb (8 bytes in block 0): used 8 sums
        ignored 0x10-0x13 (4 bytes in block 0): used 4 sums
        block 0 (0x0-0x1f): agrees, 12 of 24 sums left
        blocks 1-3 (0x20-0x65): agree, 24 of 24 sums left in each
        AGREES: any change to up to 12 bytes of a block would have been caught, apart from ignored ones

        """,
    }
  })
}

test "--word joins words across blocks, and stops at the image's end" with scenarios {
  with_signed_fields(() => {
    edge = "FW10000000000000000000000000005006000000{program.replace("end000", "end010")}"
    expect run_command("check - fw.sig -l -w 16", input: edge) == CommandResult {
      exit_code: 1,
      stdout: """
        blocks 0-1 (0x0-0x3f): differ, 24 of 24 sums left in each
        block 2 (0x40-0x5f): agrees, 24 of 24 sums left
        block 3 (0x60-0x65): differs, 24 of 24 sums left
        changed 0x1e (1 byte in block 0): was 30, now 35
        changed 0x21 (1 byte in block 1): was 30, now 36
        changed 0x64 (1 byte in block 3): was 30, now 31
        to ignore the located bytes, add: --ignore 0x10-0x2f,0x60-0x65
        DIFFERS: changes found in 3 of 4 blocks

        """,
    }
  })
}

test "--word leaves out ignored bytes, and blocks that aren't located" with scenarios {
  with_signed_fields(() => {
    patched = program.replace("jklmnopqrstuv", "#############")
    write_file("mixed", "FW10070004000000000000000000000000000000{patched}")
    expect run_command("check mixed fw.sig -l -w 8 -i 2+2,0xf") == CommandResult {
      exit_code: 1,
      stdout: """
        ignored 0x2-0x3 (2 bytes in block 0): used 2 sums
        ignored 0xf (1 byte in block 0): used 1 sum
        block 0 (0x0-0x1f): differs, 21 of 24 sums left
        block 1 (0x20-0x3f): agrees, 24 of 24 sums left
        block 2 (0x40-0x5f): differs, 24 of 24 sums left
        block 3 (0x60-0x65): agrees, 24 of 24 sums left
        changed 0x5 (1 byte in block 0): was 30, now 37
        changed 0x9 (1 byte in block 0): was 30, now 34
        not located in block 2: at least 13 bytes changed
        to ignore the located bytes, add: --ignore 0x0-0x1,0x4-0xe
        DIFFERS: changes found in 2 of 4 blocks

        """,
    }
  })
}

// ## Where it doesn't, the report says that there's no room

test "--word suggests just the bytes in a block that its words would leave unchecked"
    with scenarios {
  with_signed_fields(() => {
    report = run_command("check unit fw.sig -l -w 16").stdout
    expect report.contains("add: --ignore 0x5,0x9,0x13\n")
    expect run_command("check unit fw.sig -i 0x5,0x9,0x13").exit_code == 0
    expect run_command("check unit fw.sig -i 0x0-0x1f").exit_code == 3
  })
}

// Returns 80 "0"s, with a "7" at each of the places.
fn zeros_with(places: [Int]) -> List<u8> {
  List.filled_by(80, at => if places.has(at) { u8('7') } else { u8('0') })
}

test "--word says which blocks have no room for whole words" with scenarios {
  with_tool(() => {
    write_file("fw", zeros_with([]))
    expect run_command("sign fw -o fw.sig -b 16 -s 8") == CommandResult {}

    write_file("unit", zeros_with([0x1, 0x9, 0x15]))
    expect run_command("check unit fw.sig --locate --word 4") == CommandResult {
      exit_code: 1,
      stdout: """
        blocks 0-1 (0x0-0x1f): differ, 8 of 8 sums left in each
        blocks 2-4 (0x20-0x4f): agree, 8 of 8 sums left in each
        changed 0x1 (1 byte in block 0): was 30, now 37
        changed 0x9 (1 byte in block 0): was 30, now 37
        changed 0x15 (1 byte in block 1): was 30, now 37
        no room for whole words in block 0
        to ignore the located bytes, add: --ignore 0x1,0x9,0x14-0x17
        DIFFERS: changes found in 2 of 5 blocks

        """,
    }

    write_file("many", zeros_with([0x2, 0x4, 0x11, 0x21, 0x26, 0x33, 0x38, 64, 66, 68, 70, 72]))
    expect run_command("check many fw.sig -l -w 4 -i 0x12") == CommandResult {
      exit_code: 1,
      stdout: """
        ignored 0x12 (1 byte in block 1): used 1 sum
        block 0 (0x0-0xf): differs, 8 of 8 sums left
        block 1 (0x10-0x1f): differs, 7 of 8 sums left
        blocks 2-4 (0x20-0x4f): differ, 8 of 8 sums left in each
        changed 0x2 (1 byte in block 0): was 30, now 37
        changed 0x4 (1 byte in block 0): was 30, now 37
        changed 0x11 (1 byte in block 1): was 30, now 37
        changed 0x21 (1 byte in block 2): was 30, now 37
        changed 0x26 (1 byte in block 2): was 30, now 37
        changed 0x33 (1 byte in block 3): was 30, now 37
        changed 0x38 (1 byte in block 3): was 30, now 37
        not located in block 4: at least 5 bytes changed
        no room for whole words in block 0
        no room for whole words in blocks 2-3
        to ignore the located bytes, add: --ignore 0x2,0x4,0x10-0x11,0x13,0x21,0x26,0x33,0x38
        DIFFERS: changes found in 5 of 5 blocks

        """,
    }

    write_file("longer", concat(["X", zeros_with([1])]))
    expect run_command("check longer fw.sig -l -w 4") == CommandResult {
      exit_code: 1,
      stdout: "DIFFERS: the image is longer than the signed one, which had 80 bytes\n",
    }
  })
}

test "--word says so of a block that agrees too, if a word reaches into it" with scenarios {
  with_tool(() => {
    write_file("fw", zeros_with([]))
    expect run_command("sign fw -o ten.sig -b 10 -s 6") == CommandResult {}
    write_file("edge", zeros_with([0x9, 0x1c]))
    expect run_command("check edge ten.sig -l -w 4") == CommandResult {
      exit_code: 1,
      stdout: """
        block 0 (0x0-0x9): differs, 6 of 6 sums left
        block 1 (0xa-0x13): agrees, 6 of 6 sums left
        block 2 (0x14-0x1d): differs, 6 of 6 sums left
        blocks 3-7 (0x1e-0x4f): agree, 6 of 6 sums left in each
        changed 0x9 (1 byte in block 0): was 30, now 37
        changed 0x1c (1 byte in block 2): was 30, now 37
        no room for whole words in block 1
        no room for whole words in block 3
        to ignore the located bytes, add: --ignore 0x8-0x9,0x1c-0x1d
        DIFFERS: changes found in 2 of 8 blocks

        """,
    }
  })
}

test "the suggestion names whole words, except in just the blocks that are said to have no room" (
  places: List<u8>,
  drawn: List<u8>,
) with scenarios {
  with_tool(() => {
    block_size: BlockSize = each(3, 10, 16)
    word_size = each(2, 4, 16)
    original = zeros_with([])
    image = zeros_with(inside(places, original.size))
    ignored = inside(drawn.first_items(8), image.size)
    write_file("sig", encoded(original, block_size, min(block_size, 8)))

    printed = check_ignoring(image, ignored, "-l -w {word_size}")
    located = located_bytes(printed)
    suggested = suggested_bytes(printed)
    var no_room = List
      .filled_by(image.size, at => at)
      .filter(at => located.any(other => other / word_size == at / word_size))
      .filter(at => not ignored.has(at) and not suggested.has(at))
      .map(at => at / block_size)
    no_room.dedup()
    expect lines_of(printed, :no_room) == runs_of(no_room).map(((first, last)) => {
      if first == last { "block {first}" } else { "blocks {first}-{last}" }
    })
  })
}

// ## The rest of the answer stays the same

test "--word 1 is the same as no --word" with scenarios {
  with_signed_fields(() => {
    expect run_command("check unit fw.sig {each("--word 1", "")} --locate") == CommandResult {
      exit_code: 1,
      stdout: """
        block 0 (0x0-0x1f): differs, 24 of 24 sums left
        blocks 1-3 (0x20-0x65): agree, 24 of 24 sums left in each
        changed 0x5 (1 byte in block 0): was 30, now 37
        changed 0x9 (1 byte in block 0): was 30, now 34
        changed 0x13 (1 byte in block 0): was 30, now 32
        to ignore the located bytes, add: --ignore 0x5,0x9,0x13
        DIFFERS: changes found in 1 of 4 blocks

        """,
    }
  })
}

test "--word changes only the suggestion and the lines about room, whatever the image" (
  places: List<u8>,
  drawn: List<u8>,
) with scenarios {
  with_tool(() => {
    image = changed_firmware(places)
    ignored = inside_or_just_past(drawn.first_items(8), image.size)
    write_file("sig", encoded(firmware, 11, 6))

    by_byte = check_ignoring(image, ignored, "-l")
    by_word = check_ignoring(image, ignored, "-l -w {each(2, 4, 8, 16)}")
    expect without(by_word, [:no_room, :suggestion]) == without(by_byte, [:no_room, :suggestion])
  })
}

// ## A wrong --word is refused

test "--word is refused for any other size, and without --locate" with scenarios {
  with_signed_fields(() => {
    expect run_command("check unit fw.sig --locate --word {each(3, 0, -4, 12, 32)}")
      == trouble("--word: must be 1, 2, 4, 8 or 16 (see --help)")
    expect run_command("check unit fw.sig -l -w four")
      == trouble("--word has to be an integer (see --help)")
    expect run_command("check unit fw.sig --word {each(4, 1)}")
      == trouble("--word needs --locate (see --help)")
  })
}
