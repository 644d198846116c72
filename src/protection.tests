// The files that `sign` won't write over. What it does with standard error needs real files, so
// that's in test/messages.py.
import tasks
import server/scenarios {
  CommandResult, read_file, read_file_bytes, run_command, start_command, write_file,
}
import ./main { encoded, firmware, trouble, with_tool }

// ## Signing never harms the image

test "sign never saves over an image" with scenarios {
  with_tool(() => {
    refusal = trouble("--out names a file that isn't a signature, so it won't be replaced")
    write_file("empty", "")
    expect run_command("sign empty -o empty") == trouble("--out is the image itself")
    expect run_command("sign fw -o empty") == CommandResult {}
    expect run_command("sign empty -o fw") == refusal
    expect run_command("sign - -o fw", input: firmware) == refusal
    expect run_command("sign fw -o ./fw") == trouble("--out is the image itself")
    expect read_file("fw") == firmware
  })
}

test "no image is replaced, whatever it has and however it's read" (bytes: List<u8>)
    with scenarios {
  with_tool(() => {
    image = if each(false, true) { encoded(bytes, 8, 2) } else { copy bytes }
    write_file("image", image)
    expect run_command("sign {each("image", "-")} -o image", input: image).exit_code == 2
    expect read_file_bytes("image") == image
  })
}

test "sign keeps a signature that's piped in as the image, and no other" with scenarios {
  with_tool(() => {
    older = encoded("older", 8, 2)
    write_file("sig", older)
    expect run_command("sign - -o sig", input: older)
      == trouble("--out has the same bytes as the image, so it won't be replaced")
    expect read_file_bytes("sig") == older

    other = encoded("other", 8, 2)
    expect run_command("sign - -o sig", input: other) == CommandResult {}
    expect read_file_bytes("sig") == encoded(other, 65_536, 64)
  })
}

// ## Only an empty file or an older signature is replaced

test "sign keeps a file that only begins like a signature" with scenarios {
  with_tool(() => {
    contents = each(concat([encoded(firmware, 16, 6), firmware]), concat(["BLINDSUMS to publish"]))
    write_file("kept", contents)
    expect run_command("sign fw -o kept")
      == trouble("--out names a file that isn't a signature, so it won't be replaced")
    expect read_file_bytes("kept") == contents
  })
}

test "sign replaces a signature whose sums are damaged, but not one that's cut" with scenarios {
  with_tool(() => {
    var older = encoded("older", 8, 2)
    write_file("sig", older[..each(8, 24, older.size - 1)])
    expect run_command("sign fw -o sig")
      == trouble("--out names a file that isn't a signature, so it won't be replaced")

    older[signature_file.header_size] ^= 1
    write_file("sig", older)
    expect run_command("sign fw -o sig") == CommandResult {}
    expect read_file_bytes("sig") == encoded(firmware, 65_536, 64)
  })
}

test "sign keeps a file that arrives at --out while the image is read" with scenarios {
  with_tool(() => {
    if each(false, true) { write_file("out", encoded("older", 8, 2)) }
    signing = start_command("sign - -o out")
    signing.type_text("a slow download")
    _ = tasks.sleep(1s)
    write_file("out", firmware)
    signing.close_input()

    expect signing.wait_for_exit(1m) == 2
    expect signing.stderr()
      == trouble("--out names a file that isn't a signature, so it won't be replaced").stderr
    expect read_file("out") == firmware
  })
}

test "only a path under /dev or /sys is printed to" {
  expect is_printed_to(
    each("/dev/stdout", "/dev/fd/3", "//dev/./stderr", "/dev/shmem", "/sys/eeprom")
  )
  expect not is_printed_to(
    each("", "dev/stdout", "./dev/a", "/device/a", "/home/dev/a", "/dev/../a")
  )
  expect not is_printed_to(each("/dev/shm/a", "/dev//./shm/a"))
}
