// Runs the real main on a simulated machine. The tests of each rule are in the test file for its
// module or option, and those that run a command use the helpers here.
import server/scenarios { CommandResult, read_file, run_command, write_file }
import ./signature { Signature }
import ./signature_file

pub const firmware = "boot....sn=0000;code....cal=00;.end"

pub fn with_tool(scene: fn()) {
  scenarios.run(main, autostart: false, files: [("fw", firmware)], scene)
}

pub fn trouble(message: Str) -> CommandResult {
  CommandResult { exit_code: 2, stderr: "blindsum: {message}\n" }
}

pub fn encoded(image: [u8], block_size: BlockSize, sums_per_block: sums.Count) -> List<u8> {
  signature_file.encode(Signature.of(Layout { block_size, sums_per_block }, image))
}

// The firmware, with a byte overwritten for each drawn number.
pub fn changed_firmware(places: [u8]) -> List<u8> {
  var image = copy firmware.bytes
  for place in places { image[place % image.size] = place }
  image
}

// Checks an image against "sig", and ignores each of the positions.
pub fn check_ignoring(image: [u8], positions: [Int], options: Str) -> CommandResult {
  run_command("check - sig {positions.map(at => "-i {at} ").join("")}{options}", input: image)
}

test "sign refuses impossible settings and a missing image" with scenarios {
  with_tool(() => {
    expect run_command("sign fw -o a -b {each("0", "129M", "big")}")
      == trouble("--block-size must be from 1 to 128M, such as 4096 or 64K")
    expect run_command("sign fw -o a -b 16")
      == trouble("--sums (64) can't be more than --block-size (16)")
    expect run_command("sign fw -o a -s 0").exit_code == 2
    expect run_command("sign fw -o a -s 65536 -b 1M").exit_code == 2
    expect run_command("sign x -o a") == trouble("\"x\": no such file or folder")
    expect read_file("a") is none
  })
}

test "a release is signed, checked and signed again, by name and through a pipe" with scenarios {
  with_tool(() => {
    write_file("fw", "0123456789abcdefghijklmnopqrstuv")
    write_file("unit", "SERIAL-NUMBER-42ghijklmnopqrstuv")
    write_file("longer", "0123456789abcdefghijklmnopqrstuvx\n")
    write_file("empty.sig", "")

    expect run_command("sign fw -o fw.sig -b 16 -s 4") == CommandResult {}
    expect run_command("check fw fw.sig") == CommandResult {
      stdout: """
        blocks 0-1 (0x0-0x1f): agree, 4 of 4 sums left in each
        AGREES: any change to up to 4 bytes of a block would have been caught

        """,
    }

    expect run_command("check longer fw.sig") == CommandResult {
      exit_code: 1,
      stdout: "DIFFERS: the image is longer than the signed one, which had 32 bytes\n",
    }

    // A block is unchecked even if all of it is ignored.
    expect run_command("check unit fw.sig -i 0+16") == CommandResult {
      exit_code: 3,
      stdout: """
        ignored 0x0-0xf (16 bytes in block 0): used 4 sums, none left for 12 bytes
        block 0 (0x0-0xf): unchecked, 0 of 4 sums left
        block 1 (0x10-0x1f): agrees, 4 of 4 sums left
        UNCHECKED: no sums left in 1 of 2 blocks, and no changes found elsewhere

        """,
    }

    second = "second release, 25 bytes\n"
    expect run_command("sign - -o fw.sig -b 16 -s 4", input: second) == CommandResult {}
    expect run_command("check - fw.sig", input: second) == CommandResult {
      stdout: """
        blocks 0-1 (0x0-0x18): agree, 4 of 4 sums left in each
        AGREES: any change to up to 4 bytes of a block would have been caught

        """,
    }

    expect run_command("sign fw -o empty.sig -b 16 -s 4") == CommandResult {}
    expect run_command("check fw empty.sig -i 15-16") == CommandResult {
      stdout: """
        ignored 0xf-0x10 (2 bytes in blocks 0-1): used 2 sums
        blocks 0-1 (0x0-0x1f): agree, 3 of 4 sums left in each
        AGREES: any change to up to 3 bytes of a block would have been caught, apart from ignored ones

        """,
    }
  })
}

test "one signature serves for an image that agrees, one that differs, and mistakes"
    with scenarios {
  with_tool(() => {
    original = "0123456789abcdefghijklmnopqrstuvwxyzAB"
    write_file("fw", original)
    write_file("unit", "012345678XabcdefghijklmnopqrstuvwxyzAB")

    expect run_command("sign fw -o fw.sig -b 10 -s 6") == CommandResult {}
    expect run_command("sign unit -o fw")
      == trouble("--out names a file that isn't a signature, so it won't be replaced")
    expect read_file("fw") == original

    expect run_command("check fw fw.sig -i '12+2, 0x8-0xC' -i 9") == CommandResult {
      stdout: """
        ignored 0x8-0xc (5 bytes in blocks 0-1): used 5 sums
        ignored 0x9 (1 byte in block 0): used 0 sums, 1 byte already ignored
        ignored 0xc-0xd (2 bytes in block 1): used 1 sum, 1 byte already ignored
        block 0 (0x0-0x9): agrees, 4 of 6 sums left
        block 1 (0xa-0x13): agrees, 2 of 6 sums left
        blocks 2-3 (0x14-0x25): agree, 6 of 6 sums left in each
        AGREES: any change to up to 2 bytes of a block would have been caught, apart from ignored ones

        """,
    }

    expect run_command("check unit fw.sig -l -w 4 -i 11,15-19") == CommandResult {
      exit_code: 1,
      stdout: """
        ignored 0xb (1 byte in block 1): used 1 sum
        ignored 0xf-0x13 (5 bytes in block 1): used 5 sums
        block 0 (0x0-0x9): differs, 6 of 6 sums left
        block 1 (0xa-0x13): unchecked, 0 of 6 sums left
        blocks 2-3 (0x14-0x25): agree, 6 of 6 sums left in each
        changed 0x9 (1 byte in block 0): was 39, now 58
        to ignore the located bytes, add: --ignore 0x8-0xa
        DIFFERS: changes found in 1 of 4 blocks, and no sums left in 1

        """,
    }

    expect run_command("check - fw.sig -i 37", input: original[..37]) == CommandResult {
      exit_code: 1,
      stdout: "DIFFERS: the image has 37 bytes, and the signed one had 38\n",
    }

    expect run_command("check fw fw.sig -i 37+2")
      == trouble("--ignore 0x25-0x26: the signed image's size is only 38")
    expect run_command("check fw fw.sig -i 010")
      == trouble("--ignore \"010\": write 0x before a hex number, and no 0 before a decimal one")
    expect run_command("check fw.sig fw") == trouble("\"fw\": it isn't a signature")
  })
}
