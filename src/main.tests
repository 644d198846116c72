// These tests run the real main on a simulated machine.
import server/scenarios { CommandResult, read_file, run_command, write_file }
import ./helpers { runs_of }
import ./report_lines {
  is_located, lines_of, located_bytes, result_of, suggested_bytes, suggested_option, without,
}
import ./signature { Signature }
import ./signature_file

pub const firmware = "boot....sn=0000;code....cal=00;.end"

pub fn with_tool(scene: fn()) {
  scenarios.run(main, autostart: false, files: [("fw", firmware)], scene)
}

pub fn trouble(message: Str) -> CommandResult {
  CommandResult { exit_code: 2, stderr: "blindsum: {message}\n" }
}

pub fn encoded(image: [u8], block_size: BlockSize, sums_per_block: sums.Count) -> List<u8> {
  signature_file.encode(Signature.of(Layout { block_size, sums_per_block }, image))
}

test "sign refuses impossible settings and a missing image" with scenarios {
  with_tool(() => {
    expect run_command("sign fw -o a -b {each("0", "129M", "big")}")
      == trouble("--block-size must be from 1 to 128M, such as 4096 or 64K")
    expect run_command("sign fw -o a -b 16")
      == trouble("--sums (64) can't be more than --block-size (16)")
    expect run_command("sign fw -o a -s 0").exit_code == 2
    expect run_command("sign fw -o a -s 65536 -b 1M").exit_code == 2
    expect run_command("sign x -o a") == trouble("\"x\": no such file or folder")
    expect read_file("a") is none
  })
}

// Signs the firmware in blocks of 16 bytes with 6 sums each, and checks another image against that.
fn check_image(image: Str, options: Str) -> CommandResult {
  expect run_command("sign fw -o sig -b 16 -s 6") == CommandResult {}
  run_command("check - sig {options}", input: image)
}

const personalized = "boot....sn=4711;code....cal=93;.end"

test "check passes an image once its serial number and calibration are ignored" with scenarios {
  with_tool(() => {
    expect check_image(personalized, each("-i 28-29 --ignore 0xb+4", "-i '0xb+4, 28-29'"))
      == CommandResult {
        stdout: """
          ignored 0xb-0xe (4 bytes in block 0): used 4 sums
          ignored 0x1c-0x1d (2 bytes in block 1): used 2 sums
          block 0 (0x0-0xf): agrees, 2 of 6 sums left
          block 1 (0x10-0x1f): agrees, 4 of 6 sums left
          block 2 (0x20-0x22): agrees, 6 of 6 sums left
          AGREES: any change to up to 2 bytes of a block would have been caught, apart from ignored ones

          """,
      }
  })
}

test "check exits with 1 if the image differs, and with 3 if a block is unchecked" with scenarios {
  with_tool(() => {
    differs = check_image(personalized, "-i 11+4,28")
    expect differs.exit_code == 1
    expect differs.stdout.contains("block 1 (0x10-0x1f): differs, 5 of 6 sums left\n")
    expect differs.stdout.ends_with("DIFFERS: changes found in 1 of 3 blocks\n")

    unchecked = check_image(personalized, "-i 9+6,28+2")
    expect unchecked.exit_code == 3
    expect unchecked.stdout.contains("block 0 (0x0-0xf): unchecked, 0 of 6 sums left\n")
  })
}

test "a release is signed, checked and signed again, by name and through a pipe" with scenarios {
  with_tool(() => {
    write_file("fw", "0123456789abcdefghijklmnopqrstuv")
    write_file("unit", "SERIAL-NUMBER-42ghijklmnopqrstuv")
    write_file("longer", "0123456789abcdefghijklmnopqrstuvx\n")
    write_file("empty.sig", "")

    expect run_command("sign fw -o fw.sig -b 16 -s 4") == CommandResult {}
    expect run_command("check fw fw.sig") == CommandResult {
      stdout: """
        blocks 0-1 (0x0-0x1f): agree, 4 of 4 sums left in each
        AGREES: any change to up to 4 bytes of a block would have been caught

        """,
    }

    expect run_command("check longer fw.sig") == CommandResult {
      exit_code: 1,
      stdout: "DIFFERS: the image is longer than the signed one, which had 32 bytes\n",
    }

    // A block is unchecked even if all of it is ignored.
    expect run_command("check unit fw.sig -i 0+16") == CommandResult {
      exit_code: 3,
      stdout: """
        ignored 0x0-0xf (16 bytes in block 0): used 4 sums, none left for 12 bytes
        block 0 (0x0-0xf): unchecked, 0 of 4 sums left
        block 1 (0x10-0x1f): agrees, 4 of 4 sums left
        UNCHECKED: no sums left in 1 of 2 blocks, and no changes found elsewhere

        """,
    }

    second = "second release, 25 bytes\n"
    expect run_command("sign - -o fw.sig -b 16 -s 4", input: second) == CommandResult {}
    expect run_command("check - fw.sig", input: second) == CommandResult {
      stdout: """
        blocks 0-1 (0x0-0x18): agree, 4 of 4 sums left in each
        AGREES: any change to up to 4 bytes of a block would have been caught

        """,
    }

    expect run_command("sign fw -o empty.sig -b 16 -s 4") == CommandResult {}
    expect run_command("check fw empty.sig -i 15-16") == CommandResult {
      stdout: """
        ignored 0xf-0x10 (2 bytes in blocks 0-1): used 2 sums
        blocks 0-1 (0x0-0x1f): agree, 3 of 4 sums left in each
        AGREES: any change to up to 3 bytes of a block would have been caught, apart from ignored ones

        """,
    }
  })
}

// Zeros add nothing to a sum, so only the size gives them away.
test "an image of another size differs, whatever is ignored" with scenarios {
  with_tool(() => {
    expect check_image("{firmware}{Char(u8(0))}", each("", "-i 0-34")) == CommandResult {
      exit_code: 1,
      stdout: "DIFFERS: the image is longer than the signed one, which had 35 bytes\n",
    }

    expect check_image(firmware[..34], "-i 34") == CommandResult {
      exit_code: 1,
      stdout: "DIFFERS: the image has 34 bytes, and the signed one had 35\n",
    }
  })
}

// A reader's chunks grow from 4K to 64K, so one of them ends just where the signed image did.
test "an extra byte is noticed at the edge of a chunk" with scenarios {
  with_tool(() => {
    size = each(0, 4096, 12_288, 65_536)
    write_file("sig", encoded(List.filled(size, u8(0)), 65_536, 1))
    longer = List.filled(size + 1, u8(0))
    write_file("longer", longer)
    expect run_command(each("check longer sig", "check - sig", "check - sig -l"), input: longer)
      == CommandResult {
        exit_code: 1,
        stdout: "DIFFERS: the image is longer than the signed one, which had {size} bytes\n",
      }
  })
}

test "check refuses bad ranges, and anything but an intact signature" with scenarios {
  with_tool(() => {
    expect check_image(firmware, "-i 34-35")
      == trouble("--ignore 0x22-0x23: the signed image's size is only 35")
    expect check_image(firmware, "-i 1,5-4") == trouble("--ignore \"5-4\": the range has no bytes")
    expect run_command("check sig fw") == trouble("\"fw\": it isn't a signature")
    expect run_command(each("check fw x", "check x sig"))
      == trouble("\"x\": no such file or folder")

    intact = encoded(firmware, 16, 6)
    write_file("sig", each(intact + [0], copy intact[..intact.size - 1]))
    expect run_command("check fw sig")
      == trouble("\"sig\": the signature is damaged: it's too short or too long")
  })
}

test "a header that promises a huge signature isn't believed" with scenarios {
  with_tool(() => {
    var file = encoded(firmware, 16, 6)
    file.store_le64(16, 1 << 50)
    write_file("sig", file)
    expect run_command("check fw sig")
      == trouble("\"sig\": the signature is damaged: it's too short or too long")
  })
}

fn with_signed_release(scene: fn()) {
  with_tool(() => {
    write_file("fw", "boot v2.1 sn=_____ gain=100 crc.0123456789abcdefghijklmnopqrstuvtail")
    expect run_command("sign fw -o fw.sig -b 16 -s 6") == CommandResult {}
    scene()
  })
}

test "--locate shows the changes, and the --ignore that makes the image agree" with scenarios {
  with_signed_release(() => {
    write_file("unit", "boot v2.1 sn=A7Q42 gain=107 crc.0123456789abcdefghijklmnopqrstuvtaiL")
    expect run_command("check unit fw.sig --locate") == CommandResult {
      exit_code: 1,
      stdout: """
        blocks 0-1 (0x0-0x1f): differ, 6 of 6 sums left in each
        blocks 2-3 (0x20-0x3f): agree, 6 of 6 sums left in each
        block 4 (0x40-0x43): differs, 6 of 6 sums left
        changed 0xd-0xf (3 bytes in block 0): was 5f 5f 5f, now 41 37 51
        changed 0x10-0x11 (2 bytes in block 1): was 5f 5f, now 34 32
        changed 0x1a (1 byte in block 1): was 30, now 37
        changed 0x43 (1 byte in block 4): was 6c, now 4c
        to ignore the located bytes, add: --ignore 0xd-0x11,0x1a,0x43
        DIFFERS: changes found in 3 of 5 blocks

        """,
    }

    expect run_command("check unit fw.sig --locate --ignore 0xd-0x11,0x1a,0x43") == CommandResult {
      stdout: """
        ignored 0xd-0x11 (5 bytes in blocks 0-1): used 5 sums
        ignored 0x1a (1 byte in block 1): used 1 sum
        ignored 0x43 (1 byte in block 4): used 1 sum
        blocks 0-1 (0x0-0x1f): agree, 3 of 6 sums left in each
        blocks 2-3 (0x20-0x3f): agree, 6 of 6 sums left in each
        block 4 (0x40-0x43): agrees, 5 of 6 sums left
        AGREES: any change to up to 3 bytes of a block would have been caught, apart from ignored ones

        """,
    }
  })
}

test "--locate has only the sums that --ignore leaves" with scenarios {
  with_signed_release(() => {
    write_file("mixed", "bOOT v2.1 sn=___XXXXXXXXXXXXXXXXABCD456789abcdefGHIjklmnopqrstuvTAIL")
    expect run_command("check mixed fw.sig -l -i 2,16+16,40,63") == CommandResult {
      exit_code: 1,
      stdout: """
        ignored 0x2 (1 byte in block 0): used 1 sum
        ignored 0x10-0x1f (16 bytes in block 1): used 6 sums, none left for 10 bytes
        ignored 0x28 (1 byte in block 2): used 1 sum
        ignored 0x3f (1 byte in block 3): used 1 sum
        block 0 (0x0-0xf): differs, 5 of 6 sums left
        block 1 (0x10-0x1f): unchecked, 0 of 6 sums left
        blocks 2-3 (0x20-0x3f): differ, 5 of 6 sums left in each
        block 4 (0x40-0x43): differs, 6 of 6 sums left
        changed 0x1 (1 byte in block 0): was 6f, now 4f
        changed 0x3 (1 byte in block 0): was 74, now 54
        not located in blocks 2-3: at least 3 bytes changed in each
        not located in block 4: at least 4 bytes changed
        to ignore the located bytes, add: --ignore 0x1,0x3
        DIFFERS: changes found in 4 of 5 blocks, and no sums left in 1

        """,
    }

    piped = "BOOT v2.1 sn=_____ gXXXXXXXXcrc.0123456789abcdefghWXYZmnopqrstuvtail"
    expect run_command("check - fw.sig --locate -i 59+5", input: piped) == CommandResult {
      exit_code: 1,
      stdout: """
        ignored 0x3b-0x3f (5 bytes in block 3): used 5 sums
        blocks 0-1 (0x0-0x1f): differ, 6 of 6 sums left in each
        block 2 (0x20-0x2f): agrees, 6 of 6 sums left
        block 3 (0x30-0x3f): differs, 1 of 6 sums left
        block 4 (0x40-0x43): agrees, 6 of 6 sums left
        not located in blocks 0-1: at least 4 bytes changed in each
        not located in block 3: at least 1 byte changed
        DIFFERS: changes found in 3 of 5 blocks

        """,
    }
  })
}

test "--locate adds nothing for an image of another size" with scenarios {
  with_signed_release(() => {
    write_file("short", "boot v2.1 sn=A7Q42 gain=107 crc.0123456789abcdefghijklmnopqrstuvtai")
    expect run_command("check short fw.sig --locate") == CommandResult {
      exit_code: 1,
      stdout: "DIFFERS: the image has 67 bytes, and the signed one had 68\n",
    }

    expect run_command("check - fw.sig --locate", input: "?".repeat(69)) == CommandResult {
      exit_code: 1,
      stdout: "DIFFERS: the image is longer than the signed one, which had 68 bytes\n",
    }
  })
}

test "--locate isn't taken in by changes that look like one that's impossible" with scenarios {
  with_tool(() => {
    write_file("two", "boot\tloader v2.1 ok calibration:5555")
    write_file("odd", "bpls=nh[^`\{&w111 ok ^clja\{`skno78364")
    expect run_command("sign two -o two.sig -b 20 -s 2") == CommandResult {}
    expect run_command("check odd two.sig --locate") == CommandResult {
      exit_code: 1,
      stdout: """
        blocks 0-1 (0x0-0x23): differ, 2 of 2 sums left in each
        not located in blocks 0-1: at least 2 bytes changed in each
        DIFFERS: changes found in 2 of 2 blocks

        """,
    }
  })
}

const program = "code:0123456789abcdefghijklmnopqrstuvwxyz-ABCDEFGHIJKLMNend000"

fn with_signed_fields(scene: fn()) {
  with_tool(() => {
    write_file("fw", "FW10000000000000000000000000000000000000{program}")
    write_file("unit", "FW10070004000000000200000000000000000000{program}")
    expect run_command("sign fw -o fw.sig -b 32 -s 24") == CommandResult {}
    scene()
  })
}

test "--word suggests whole words, which fit the next unit too" with scenarios {
  with_signed_fields(() => {
    expect run_command("check unit fw.sig --locate --word 4") == CommandResult {
      exit_code: 1,
      stdout: """
        block 0 (0x0-0x1f): differs, 24 of 24 sums left
        blocks 1-3 (0x20-0x65): agree, 24 of 24 sums left in each
        changed 0x5 (1 byte in block 0): was 30, now 37
        changed 0x9 (1 byte in block 0): was 30, now 34
        changed 0x13 (1 byte in block 0): was 30, now 32
        to ignore the located bytes, add: --ignore 0x4-0xb,0x10-0x13
        DIFFERS: changes found in 1 of 4 blocks

        """,
    }

    write_file("next", "FW10813500660000999000000000000000000000{program}")
    expect run_command("check next fw.sig -l -w 4 --ignore 0x4-0xb,0x10-0x13") == CommandResult {
      stdout: """
        ignored 0x4-0xb (8 bytes in block 0): used 8 sums
        ignored 0x10-0x13 (4 bytes in block 0): used 4 sums
        block 0 (0x0-0x1f): agrees, 12 of 24 sums left
        blocks 1-3 (0x20-0x65): agree, 24 of 24 sums left in each
        AGREES: any change to up to 12 bytes of a block would have been caught, apart from ignored ones

        """,
    }
  })
}

test "--word joins words across blocks, and stops at the image's end" with scenarios {
  with_signed_fields(() => {
    edge = "FW10000000000000000000000000005006000000{program.replace("end000", "end010")}"
    expect run_command("check - fw.sig -l -w 16", input: edge) == CommandResult {
      exit_code: 1,
      stdout: """
        blocks 0-1 (0x0-0x3f): differ, 24 of 24 sums left in each
        block 2 (0x40-0x5f): agrees, 24 of 24 sums left
        block 3 (0x60-0x65): differs, 24 of 24 sums left
        changed 0x1e (1 byte in block 0): was 30, now 35
        changed 0x21 (1 byte in block 1): was 30, now 36
        changed 0x64 (1 byte in block 3): was 30, now 31
        to ignore the located bytes, add: --ignore 0x10-0x2f,0x60-0x65
        DIFFERS: changes found in 3 of 4 blocks

        """,
    }
  })
}

test "--word leaves out ignored bytes, and blocks that aren't located" with scenarios {
  with_signed_fields(() => {
    patched = program.replace("jklmnopqrstuv", "#############")
    write_file("mixed", "FW10070004000000000000000000000000000000{patched}")
    expect run_command("check mixed fw.sig -l -w 8 -i 2+2,0xf") == CommandResult {
      exit_code: 1,
      stdout: """
        ignored 0x2-0x3 (2 bytes in block 0): used 2 sums
        ignored 0xf (1 byte in block 0): used 1 sum
        block 0 (0x0-0x1f): differs, 21 of 24 sums left
        block 1 (0x20-0x3f): agrees, 24 of 24 sums left
        block 2 (0x40-0x5f): differs, 24 of 24 sums left
        block 3 (0x60-0x65): agrees, 24 of 24 sums left
        changed 0x5 (1 byte in block 0): was 30, now 37
        changed 0x9 (1 byte in block 0): was 30, now 34
        not located in block 2: at least 13 bytes changed
        to ignore the located bytes, add: --ignore 0x0-0x1,0x4-0xe
        DIFFERS: changes found in 2 of 4 blocks

        """,
    }
  })
}

test "--word suggests just the bytes in a block that its words would leave unchecked"
    with scenarios {
  with_signed_fields(() => {
    report = run_command("check unit fw.sig -l -w 16").stdout
    expect report.contains("add: --ignore 0x5,0x9,0x13\n")
    expect run_command("check unit fw.sig -i 0x5,0x9,0x13").exit_code == 0
    expect run_command("check unit fw.sig -i 0x0-0x1f").exit_code == 3
  })
}

// Returns 80 "0"s, with a "7" at each of the places.
fn zeros_with(places: [Int]) -> List<u8> {
  List.filled_by(80, at => if places.has(at) { u8('7') } else { u8('0') })
}

test "--word says which blocks have no room for whole words" with scenarios {
  with_tool(() => {
    write_file("fw", zeros_with([]))
    expect run_command("sign fw -o fw.sig -b 16 -s 8") == CommandResult {}

    write_file("unit", zeros_with([0x1, 0x9, 0x15]))
    expect run_command("check unit fw.sig --locate --word 4") == CommandResult {
      exit_code: 1,
      stdout: """
        blocks 0-1 (0x0-0x1f): differ, 8 of 8 sums left in each
        blocks 2-4 (0x20-0x4f): agree, 8 of 8 sums left in each
        changed 0x1 (1 byte in block 0): was 30, now 37
        changed 0x9 (1 byte in block 0): was 30, now 37
        changed 0x15 (1 byte in block 1): was 30, now 37
        no room for whole words in block 0
        to ignore the located bytes, add: --ignore 0x1,0x9,0x14-0x17
        DIFFERS: changes found in 2 of 5 blocks

        """,
    }

    write_file("many", zeros_with([0x2, 0x4, 0x11, 0x21, 0x26, 0x33, 0x38, 64, 66, 68, 70, 72]))
    expect run_command("check many fw.sig -l -w 4 -i 0x12") == CommandResult {
      exit_code: 1,
      stdout: """
        ignored 0x12 (1 byte in block 1): used 1 sum
        block 0 (0x0-0xf): differs, 8 of 8 sums left
        block 1 (0x10-0x1f): differs, 7 of 8 sums left
        blocks 2-4 (0x20-0x4f): differ, 8 of 8 sums left in each
        changed 0x2 (1 byte in block 0): was 30, now 37
        changed 0x4 (1 byte in block 0): was 30, now 37
        changed 0x11 (1 byte in block 1): was 30, now 37
        changed 0x21 (1 byte in block 2): was 30, now 37
        changed 0x26 (1 byte in block 2): was 30, now 37
        changed 0x33 (1 byte in block 3): was 30, now 37
        changed 0x38 (1 byte in block 3): was 30, now 37
        not located in block 4: at least 5 bytes changed
        no room for whole words in block 0
        no room for whole words in blocks 2-3
        to ignore the located bytes, add: --ignore 0x2,0x4,0x10-0x11,0x13,0x21,0x26,0x33,0x38
        DIFFERS: changes found in 5 of 5 blocks

        """,
    }

    write_file("longer", concat(["X", zeros_with([1])]))
    expect run_command("check longer fw.sig -l -w 4") == CommandResult {
      exit_code: 1,
      stdout: "DIFFERS: the image is longer than the signed one, which had 80 bytes\n",
    }
  })
}

test "--word says so of a block that agrees too, if a word reaches into it" with scenarios {
  with_tool(() => {
    write_file("fw", zeros_with([]))
    expect run_command("sign fw -o ten.sig -b 10 -s 6") == CommandResult {}
    write_file("edge", zeros_with([0x9, 0x1c]))
    expect run_command("check edge ten.sig -l -w 4") == CommandResult {
      exit_code: 1,
      stdout: """
        block 0 (0x0-0x9): differs, 6 of 6 sums left
        block 1 (0xa-0x13): agrees, 6 of 6 sums left
        block 2 (0x14-0x1d): differs, 6 of 6 sums left
        blocks 3-7 (0x1e-0x4f): agree, 6 of 6 sums left in each
        changed 0x9 (1 byte in block 0): was 30, now 37
        changed 0x1c (1 byte in block 2): was 30, now 37
        no room for whole words in block 1
        no room for whole words in block 3
        to ignore the located bytes, add: --ignore 0x8-0x9,0x1c-0x1d
        DIFFERS: changes found in 2 of 8 blocks

        """,
    }
  })
}

test "--word 1 is the same as no --word" with scenarios {
  with_signed_fields(() => {
    expect run_command("check unit fw.sig {each("--word 1", "")} --locate") == CommandResult {
      exit_code: 1,
      stdout: """
        block 0 (0x0-0x1f): differs, 24 of 24 sums left
        blocks 1-3 (0x20-0x65): agree, 24 of 24 sums left in each
        changed 0x5 (1 byte in block 0): was 30, now 37
        changed 0x9 (1 byte in block 0): was 30, now 34
        changed 0x13 (1 byte in block 0): was 30, now 32
        to ignore the located bytes, add: --ignore 0x5,0x9,0x13
        DIFFERS: changes found in 1 of 4 blocks

        """,
    }
  })
}

test "--word is refused for any other size, and without --locate" with scenarios {
  with_signed_fields(() => {
    expect run_command("check unit fw.sig --locate --word {each(3, 0, -4, 12, 32)}")
      == trouble("--word: must be 1, 2, 4, 8 or 16 (see --help)")
    expect run_command("check unit fw.sig -l -w four")
      == trouble("--word has to be an integer (see --help)")
    expect run_command("check unit fw.sig --word {each(4, 1)}")
      == trouble("--word needs --locate (see --help)")
  })
}

// The firmware, with a byte overwritten for each drawn number.
fn changed_firmware(places: [u8]) -> List<u8> {
  var image = copy firmware.bytes
  for place in places { image[place % image.size] = place }
  image
}

// Turns drawn numbers into positions in an image of this size.
fn inside(drawn: [u8], size: Size) -> List<Int> { drawn.map(n => Int(n) % size) }

// The same, but a position may also be just past the end, which `check` refuses.
fn inside_or_just_past(drawn: [u8], size: Size) -> List<Int> { inside(drawn, size + 1) }

// Checks an image against "sig", and ignores each of the positions.
fn check_ignoring(image: [u8], positions: [Int], options: Str) -> CommandResult {
  run_command("check - sig {positions.map(at => "-i {at} ").join("")}{options}", input: image)
}

test "--locate only adds lines, whatever the image" (places: List<u8>, drawn: List<u8>)
    with scenarios {
  with_tool(() => {
    image = changed_firmware(places)
    ignored = inside_or_just_past(drawn, image.size)
    write_file("sig", encoded(firmware, 16, 6))

    expect without(check_ignoring(image, ignored, "-l"), [:changed, :unlocated, :suggestion])
      == check_ignoring(image, ignored, "")
  })
}

test "--word changes only the suggestion and the lines about room, whatever the image" (
  places: List<u8>,
  drawn: List<u8>,
) with scenarios {
  with_tool(() => {
    image = changed_firmware(places)
    ignored = inside_or_just_past(drawn.first_items(8), image.size)
    write_file("sig", encoded(firmware, 11, 6))

    by_byte = check_ignoring(image, ignored, "-l")
    by_word = check_ignoring(image, ignored, "-l -w {each(2, 4, 8, 16)}")
    expect without(by_word, [:no_room, :suggestion]) == without(by_byte, [:no_room, :suggestion])
  })
}

test "the suggested --ignore makes the located blocks agree, and changes no other" (
  places: List<u8>,
  drawn: List<u8>,
) with scenarios {
  with_tool(() => {
    image = changed_firmware(places)
    ignored = inside(drawn.first_items(8), image.size)
    write_file("sig", encoded(firmware, each(16, 13), 6))  // Words can cross blocks of 13.

    before = check_ignoring(image, ignored, each("-l", "-l -w 2", "-l -w 4", "-l -w 16"))
    after = check_ignoring(image, ignored, suggested_option(before))
    for block in 0..3 {
      if is_located(before, block) {
        expect result_of(after, block).0 == "agree"
      } else {
        expect result_of(after, block) == result_of(before, block)
      }
    }
  })
}

test "the suggestion names whole words, except in just the blocks that are said to have no room" (
  places: List<u8>,
  drawn: List<u8>,
) with scenarios {
  with_tool(() => {
    block_size: BlockSize = each(3, 10, 16)
    word_size = each(2, 4, 16)
    original = zeros_with([])
    image = zeros_with(inside(places, original.size))
    ignored = inside(drawn.first_items(8), image.size)
    write_file("sig", encoded(original, block_size, min(block_size, 8)))

    printed = check_ignoring(image, ignored, "-l -w {word_size}")
    located = located_bytes(printed)
    suggested = suggested_bytes(printed)
    var no_room = List
      .filled_by(image.size, at => at)
      .filter(at => located.any(other => other / word_size == at / word_size))
      .filter(at => not ignored.has(at) and not suggested.has(at))
      .map(at => at / block_size)
    no_room.dedup()
    expect lines_of(printed, :no_room) == runs_of(no_room).map(((first, last)) => {
      if first == last { "block {first}" } else { "blocks {first}-{last}" }
    })
  })
}
