// These tests run the real main on a simulated machine.
import server/scenarios {
  CommandResult, check_all_or_nothing, check_concurrent, read_file, read_file_bytes, run_command,
  write_file,
}

const firmware = "boot....sn=0000;code....cal=00;.end"

fn with_tool(scene: fn()) {
  scenarios.run(main, autostart: false, files: [("fw", firmware)], scene)
}

fn trouble(message: Str) -> CommandResult {
  CommandResult { exit_code: 2, stderr: "blindsum: {message}\n" }
}

fn encoded(image: [u8], block_size: BlockSize, sums_per_block: sums.Count) -> List<u8> {
  signature_file.encode(Signature.of(Layout { block_size, sums_per_block }, image))
}

test "sign saves the signature of a file, or of standard input" with scenarios {
  with_tool(() => {
    expect run_command("sign fw -o a") == CommandResult {}
    expect read_file_bytes("a") == encoded(firmware, 65_536, 64)
    expect run_command("sign - -o a --sums 3 --block-size 1K", input: "piped") == CommandResult {}
    expect read_file_bytes("a") == encoded("piped", 1024, 3)
  })
}

test "sign refuses impossible settings and a missing image" with scenarios {
  with_tool(() => {
    expect run_command("sign fw -o a -b {each("0", "129M", "big")}")
      == trouble("--block-size must be from 1 to 128M, such as 4096 or 64K")
    expect run_command("sign fw -o a -b 16")
      == trouble("--sums (64) can't be more than --block-size (16)")
    expect run_command("sign fw -o a -s 0").exit_code == 2
    expect run_command("sign fw -o a -s 65536 -b 1M").exit_code == 2
    expect run_command("sign x -o a") == trouble("\"x\": no such file or folder")
    expect read_file("a") is none
  })
}

test "sign never saves over an image" with scenarios {
  with_tool(() => {
    refusal = trouble("--out names a file that isn't a signature, so it won't be replaced")
    write_file("empty", "")
    expect run_command("sign fw -o empty") == CommandResult {}
    expect run_command("sign empty -o fw") == refusal
    expect run_command("sign - -o fw", input: firmware) == refusal
    expect run_command("sign fw -o ./fw") == trouble("--out is the image itself")
    expect read_file("fw") == firmware
  })
}

test "whatever fails, the signature is the old one or the new one" with scenarios {
  with_tool(() => {
    write_file("sig", encoded("older", 8, 2))
    check_all_or_nothing("sign fw -o sig -b 16 -s 4")
  })
}

test "two commands at once act as if one ran after the other" with scenarios {
  with_tool(() => {
    write_file("sig", encoded("older", 8, 2))
    check_concurrent("sign fw -o sig -b 16 -s 4", "sign fw -o sig -b 8 -s 1")
  })
}
