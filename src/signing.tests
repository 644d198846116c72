import server/scenarios {
  CommandResult, check_all_or_nothing, check_concurrent, read_file_bytes, run_command, write_file,
}
import ./main { encoded, firmware, trouble, with_tool }

// ## What gets signed

test "sign saves the signature of a file, or of standard input" with scenarios {
  with_tool(() => {
    expect run_command("sign fw -o a") == CommandResult {}
    expect read_file_bytes("a") == encoded(firmware, 65_536, 64)
    expect run_command("sign - -o a --sums 3 --block-size 1K", input: "piped") == CommandResult {}
    expect read_file_bytes("a") == encoded("piped", 1024, 3)
  })
}

test "sign refuses an empty pipe, but not an empty file" with scenarios {
  with_tool(() => {
    before = each<List<u8>?>(encoded(firmware, 16, 8), [], none)
    if before is some(bytes) { write_file("sig", bytes) }
    expect run_command("sign - -o sig", input: "")
      == trouble("the image is an empty stream, so it won't be signed")
    expect read_file_bytes("sig") == before

    write_file("nothing", "")
    expect run_command("sign nothing -o sig") == CommandResult {}
    expect run_command("check - sig", input: "")
      == CommandResult { stdout: "AGREES: the image is empty\n" }
  })
}

// ## There's never half a signature

test "whatever fails, the signature is the old one or the new one" with scenarios {
  with_tool(() => {
    write_file("sig", encoded("older", 8, 2))
    check_all_or_nothing("sign fw -o sig -b 16 -s 4")
  })
}

test "two commands at once act as if one ran after the other" with scenarios {
  with_tool(() => {
    write_file("sig", encoded("older", 8, 2))
    check_concurrent("sign fw -o sig -b 16 -s 4", each("sign fw -o sig -b 8 -s 1", "check fw sig"))
  })
}
