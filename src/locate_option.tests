// `check --locate` as a user runs it.
import server/scenarios { CommandResult, run_command, write_file }
import ./helpers { inside, inside_or_just_past }
import ./main { changed_firmware, check_ignoring, encoded, firmware, with_tool }
import ./report_lines { is_located, result_of, suggested_option, without }

fn with_signed_release(scene: fn()) {
  with_tool(() => {
    write_file("fw", "boot v2.1 sn=_____ gain=100 crc.0123456789abcdefghijklmnopqrstuvtail")
    expect run_command("sign fw -o fw.sig -b 16 -s 6") == CommandResult {}
    scene()
  })
}

// ## Just the changed bytes are shown, if there are few enough

test "--locate shows the changes, and the --ignore that makes the image agree" with scenarios {
  with_signed_release(() => {
    write_file("unit", "boot v2.1 sn=A7Q42 gain=107 crc.0123456789abcdefghijklmnopqrstuvtaiL")
    expect run_command("check unit fw.sig --locate") == CommandResult {
      exit_code: 1,
      stdout: """
        blocks 0-1 (0x0-0x1f): differ, 6 of 6 sums left in each
        blocks 2-3 (0x20-0x3f): agree, 6 of 6 sums left in each
        block 4 (0x40-0x43): differs, 6 of 6 sums left
        changed 0xd-0xf (3 bytes in block 0): was 5f 5f 5f, now 41 37 51
        changed 0x10-0x11 (2 bytes in block 1): was 5f 5f, now 34 32
        changed 0x1a (1 byte in block 1): was 30, now 37
        changed 0x43 (1 byte in block 4): was 6c, now 4c
        to ignore the located bytes, add: --ignore 0xd-0x11,0x1a,0x43
        DIFFERS: changes found in 3 of 5 blocks

        """,
    }

    expect run_command("check unit fw.sig --locate --ignore 0xd-0x11,0x1a,0x43") == CommandResult {
      stdout: """
        ignored 0xd-0x11 (5 bytes in blocks 0-1): used 5 sums
        ignored 0x1a (1 byte in block 1): used 1 sum
        ignored 0x43 (1 byte in block 4): used 1 sum
        blocks 0-1 (0x0-0x1f): agree, 3 of 6 sums left in each
        blocks 2-3 (0x20-0x3f): agree, 6 of 6 sums left in each
        block 4 (0x40-0x43): agrees, 5 of 6 sums left
        AGREES: any change to up to 3 bytes of a block would have been caught, apart from ignored ones

        """,
    }
  })
}

test "--locate has only the sums that --ignore leaves" with scenarios {
  with_signed_release(() => {
    write_file("mixed", "bOOT v2.1 sn=___XXXXXXXXXXXXXXXXABCD456789abcdefGHIjklmnopqrstuvTAIL")
    expect run_command("check mixed fw.sig -l -i 2,16+16,40,63") == CommandResult {
      exit_code: 1,
      stdout: """
        ignored 0x2 (1 byte in block 0): used 1 sum
        ignored 0x10-0x1f (16 bytes in block 1): used 6 sums, none left for 10 bytes
        ignored 0x28 (1 byte in block 2): used 1 sum
        ignored 0x3f (1 byte in block 3): used 1 sum
        block 0 (0x0-0xf): differs, 5 of 6 sums left
        block 1 (0x10-0x1f): unchecked, 0 of 6 sums left
        blocks 2-3 (0x20-0x3f): differ, 5 of 6 sums left in each
        block 4 (0x40-0x43): differs, 6 of 6 sums left
        changed 0x1 (1 byte in block 0): was 6f, now 4f
        changed 0x3 (1 byte in block 0): was 74, now 54
        not located in blocks 2-3: at least 3 bytes changed in each
        not located in block 4: at least 4 bytes changed
        to ignore the located bytes, add: --ignore 0x1,0x3
        DIFFERS: changes found in 4 of 5 blocks, and no sums left in 1

        """,
    }

    piped = "BOOT v2.1 sn=_____ gXXXXXXXXcrc.0123456789abcdefghWXYZmnopqrstuvtail"
    expect run_command("check - fw.sig --locate -i 59+5", input: piped) == CommandResult {
      exit_code: 1,
      stdout: """
        ignored 0x3b-0x3f (5 bytes in block 3): used 5 sums
        blocks 0-1 (0x0-0x1f): differ, 6 of 6 sums left in each
        block 2 (0x20-0x2f): agrees, 6 of 6 sums left
        block 3 (0x30-0x3f): differs, 1 of 6 sums left
        block 4 (0x40-0x43): agrees, 6 of 6 sums left
        not located in blocks 0-1: at least 4 bytes changed in each
        not located in block 3: at least 1 byte changed
        DIFFERS: changes found in 3 of 5 blocks

        """,
    }
  })
}

test "--locate isn't taken in by changes that look like one that's impossible" with scenarios {
  with_tool(() => {
    write_file("two", "boot\tloader v2.1 ok calibration:5555")
    write_file("odd", "bpls=nh[^`\{&w111 ok ^clja\{`skno78364")
    expect run_command("sign two -o two.sig -b 20 -s 2") == CommandResult {}
    expect run_command("check odd two.sig --locate") == CommandResult {
      exit_code: 1,
      stdout: """
        blocks 0-1 (0x0-0x23): differ, 2 of 2 sums left in each
        not located in blocks 0-1: at least 2 bytes changed in each
        DIFFERS: changes found in 2 of 2 blocks

        """,
    }
  })
}

// ## The rest of the answer stays the same

test "--locate adds nothing for an image of another size" with scenarios {
  with_signed_release(() => {
    write_file("short", "boot v2.1 sn=A7Q42 gain=107 crc.0123456789abcdefghijklmnopqrstuvtai")
    expect run_command("check short fw.sig --locate") == CommandResult {
      exit_code: 1,
      stdout: "DIFFERS: the image has 67 bytes, and the signed one had 68\n",
    }

    expect run_command("check - fw.sig --locate", input: "?".repeat(69)) == CommandResult {
      exit_code: 1,
      stdout: "DIFFERS: the image is longer than the signed one, which had 68 bytes\n",
    }
  })
}

test "--locate only adds lines, whatever the image" (places: List<u8>, drawn: List<u8>)
    with scenarios {
  with_tool(() => {
    image = changed_firmware(places)
    ignored = inside_or_just_past(drawn, image.size)
    write_file("sig", encoded(firmware, 16, 6))

    expect without(check_ignoring(image, ignored, "-l"), [:changed, :unlocated, :suggestion])
      == check_ignoring(image, ignored, "")
  })
}

// ## Following the suggestion works, with or without --word

test "the suggested --ignore makes the located blocks agree, and changes no other" (
  places: List<u8>,
  drawn: List<u8>,
) with scenarios {
  with_tool(() => {
    image = changed_firmware(places)
    ignored = inside(drawn.first_items(8), image.size)
    write_file("sig", encoded(firmware, each(16, 13), 6))  // Words can cross blocks of 13.

    before = check_ignoring(image, ignored, each("-l", "-l -w 2", "-l -w 4", "-l -w 16"))
    after = check_ignoring(image, ignored, suggested_option(before))
    for block in 0..3 {
      if is_located(before, block) {
        expect result_of(after, block).0 == "agree"
      } else {
        expect result_of(after, block) == result_of(before, block)
      }
    }
  })
}
