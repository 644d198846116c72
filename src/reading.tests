// There's no signature or verdict for an image that changes while it's read. test/changing.py tries
// the same on real files.
import file_details
import sim
import server/scenarios { CommandResult, main_host, read_file_bytes, run_command, write_file }
import ./main { encoded, trouble, with_tool }

// What a user has after a command: what it printed, and the file "sig".
data Outcome { result: CommandResult, saved: List<u8>? }

// Runs a command once for each of its file operations, and calls `change` just before that one.
// Each run begins with the image in "fw", and its signature in "sig".
fn outcomes_with_change(command: Str, image: [u8], change: concurrent fn()) -> List<Outcome> {
  var outcomes = List<Outcome>()
  loop {
    main_host().edit_disk(disk => { disk.files["fw"] = copy image })
    write_file("sig", encoded(image, 4096, 1))
    (result, change_was_made) =
      sim.pause_at_file_operation(outcomes.size + 1, 1m, () => run_command(command), _ => change())

    if change_was_made is none { return outcomes }
    outcomes.push(Outcome { result, saved: read_file_bytes("sig") })
  }
}

fn refused_as_changed() -> CommandResult { trouble("\"fw\": the image changed while it was read") }

// ## Its bytes change

type ImageSize = Int where 0 <= it <= 20_000

// Every byte changes, so an answer for either version shows that none of the other was read.
test "whenever an image is rewritten, the answer is for one whole version, or there's none" (
  other_size: ImageSize,
) with scenarios {
  set_time_limit(120s)
  with_tool(() => {
    command = each("sign fw -o sig -b 4K -s 2", "check fw sig", "check fw sig -l")
    first = List.filled(13_000, u8(1))
    second = List.filled(each(first.size, other_size), u8(2))
    keeps_time = second.size != first.size and each(false, true)
    older = encoded(first, 4096, 1)

    answers = [copy first, copy second].map(image => {
      write_file("fw", image)
      write_file("sig", older)
      Outcome { result: run_command(command), saved: read_file_bytes("sig") }
    })

    outcomes = outcomes_with_change(command, first, () => {
      main_host().edit_disk(disk => {
        if keeps_time { disk.files["fw"] = copy second } else { disk.write_file("fw", second) }
      })
    })

    refusal = Outcome { result: refused_as_changed(), saved: older }
    for outcome in outcomes { expect answers.has(outcome) or outcome == refusal }
    expect outcomes.has(refusal)
  })
}

// ## Another file takes its name

test "an image is refused if another file takes its name, but not if it's only moved"
    with scenarios {
  with_tool(() => {
    is_replaced = each(false, true)
    outcomes = outcomes_with_change("check fw sig", List.filled(13_000, u8(1)), () => {
      main_host().run_function(() => io.rename("fw", "moved") catch e { panic("{e}") })
      if is_replaced { write_file("fw", "the next release") }
    })

    expect outcomes.any(outcome => outcome.result == refused_as_changed()) == is_replaced
  })
}

test "an image is refused if a file of the same size and time takes its name" with scenarios {
  with_tool(() => {
    image = List.filled(13_000, u8(1))
    outcomes = outcomes_with_change(
      each("sign fw -o sig -b 4K -s 2", "check fw sig"),
      image,
      () => {
        main_host().edit_disk(disk => { disk.files["twin"] = List.filled(image.size, u8(2)) })
        main_host().run_function(() => replace_with_twin() catch e { panic("{e}") })
      },
    )

    expect outcomes.any(outcome => outcome.result == refused_as_changed())
  })
}

fn replace_with_twin() {
  time = (io.stat("fw") else panic("there's no image")).modified
  file_details.set_times("twin", time, time)
  io.rename("twin", "fw")
}
