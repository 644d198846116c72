// `check` as a user runs it. Its options --locate and --word have test files of their own.
import server/scenarios { CommandResult, run_command, write_file }
import ./main { encoded, firmware, trouble, with_tool }

// Signs the firmware in blocks of 16 bytes with 6 sums each, and checks another image against that.
fn check_image(image: Str, options: Str) -> CommandResult {
  expect run_command("sign fw -o sig -b 16 -s 6") == CommandResult {}
  run_command("check - sig {options}", input: image)
}

// ## Verdicts and exit codes

const personalized = "boot....sn=4711;code....cal=93;.end"

test "check passes an image once its serial number and calibration are ignored" with scenarios {
  with_tool(() => {
    expect check_image(personalized, each("-i 28-29 --ignore 0xb+4", "-i '0xb+4, 28-29'"))
      == CommandResult {
        stdout: """
          ignored 0xb-0xe (4 bytes in block 0): used 4 sums
          ignored 0x1c-0x1d (2 bytes in block 1): used 2 sums
          block 0 (0x0-0xf): agrees, 2 of 6 sums left
          block 1 (0x10-0x1f): agrees, 4 of 6 sums left
          block 2 (0x20-0x22): agrees, 6 of 6 sums left
          AGREES: any change to up to 2 bytes of a block would have been caught, apart from ignored ones

          """,
      }
  })
}

test "check exits with 1 if the image differs, and with 3 if a block is unchecked" with scenarios {
  with_tool(() => {
    differs = check_image(personalized, "-i 11+4,28")
    expect differs.exit_code == 1
    expect differs.stdout.contains("block 1 (0x10-0x1f): differs, 5 of 6 sums left\n")
    expect differs.stdout.ends_with("DIFFERS: changes found in 1 of 3 blocks\n")

    unchecked = check_image(personalized, "-i 9+6,28+2")
    expect unchecked.exit_code == 3
    expect unchecked.stdout.contains("block 0 (0x0-0xf): unchecked, 0 of 6 sums left\n")
  })
}

// ## An image of another size never passes

// Zeros add nothing to a sum, so only the size gives them away.
test "an image of another size differs, whatever is ignored" with scenarios {
  with_tool(() => {
    expect check_image("{firmware}{Char(u8(0))}", each("", "-i 0-34")) == CommandResult {
      exit_code: 1,
      stdout: "DIFFERS: the image is longer than the signed one, which had 35 bytes\n",
    }

    expect check_image(firmware[..34], "-i 34") == CommandResult {
      exit_code: 1,
      stdout: "DIFFERS: the image has 34 bytes, and the signed one had 35\n",
    }
  })
}

// A reader's chunks grow from 4K to 64K, so one of them ends just where the signed image did.
test "an extra byte is noticed at the edge of a chunk" with scenarios {
  with_tool(() => {
    size = each(0, 4096, 12_288, 65_536)
    write_file("sig", encoded(List.filled(size, u8(0)), 65_536, 1))
    longer = List.filled(size + 1, u8(0))
    write_file("longer", longer)
    expect run_command(each("check longer sig", "check - sig", "check - sig -l"), input: longer)
      == CommandResult {
        exit_code: 1,
        stdout: "DIFFERS: the image is longer than the signed one, which had {size} bytes\n",
      }
  })
}

// ## Bad ranges and damaged signatures are refused

test "check refuses bad ranges, and anything but an intact signature" with scenarios {
  with_tool(() => {
    expect check_image(firmware, "-i 34-35")
      == trouble("--ignore 0x22-0x23: the signed image's size is only 35")
    expect check_image(firmware, "-i 1,5-4") == trouble("--ignore \"5-4\": the range has no bytes")
    expect run_command("check sig fw") == trouble("\"fw\": it isn't a signature")
    expect run_command(each("check fw x", "check x sig"))
      == trouble("\"x\": no such file or folder")

    intact = encoded(firmware, 16, 6)
    write_file("sig", each(intact + [0], copy intact[..intact.size - 1]))
    expect run_command("check fw sig")
      == trouble("\"sig\": the signature is damaged: it's too short or too long")
  })
}

test "a header that promises a huge signature isn't believed" with scenarios {
  with_tool(() => {
    var file = encoded(firmware, 16, 6)
    file.store_le64(16, 1 << 50)
    write_file("sig", file)
    expect run_command("check fw sig")
      == trouble("\"sig\": the signature is damaged: it's too short or too long")
  })
}
