// The command line: turns the arguments into a command, and its outcome into an exit code.
import cli
import io
import settings
import system
import ./blind { Verdict }
import ./checking { check }
import ./protection
import ./ranges { Range }
import ./signature { BlockSize, Layout }
import ./signing { sign }
import ./suggestion { WordSize }
import ./sums
import ./trouble { Trouble }

// Makes checksums that still work when you later name bytes to ignore.
type Command =
  | sign(image: cli.FileOrDash, SignOptions)                         // record an image's sums
  | check(image: cli.FileOrDash, signature: cli.File, CheckOptions)  // compare an image with them

data SignOptions {
  out: cli.File,             // where to save the signature
  sums: sums.Count = 64,     // sums for each block; each ignored byte will cost one
  block_size: Text = "64K",  // bytes in each block, up to 128M
}

data CheckOptions {
  ignore: List<Text>,  // bytes to disregard, as in 0x1f0,0x100-0x10f,256+16
  locate: Bool,        // show which bytes changed, and what they were
  word: WordSize?,     // with --locate, suggest whole words of 1, 2, 4, 8 or 16 bytes
} where locate or word is none, "--word needs --locate"

Command is cli.Cli

CheckOptions is cli.Cli {
  ignore as "-i --ignore RANGES", locate as "-l --locate", word as "-w --word N"
}

SignOptions is cli.Cli {
  out as "-o --out SIGNATURE", sums as "-s --sums N", block_size as "-b --block-size SIZE"
}

const trouble_code: u8 = 2

table exit_code(verdict: Verdict) -> u8 {
  :agrees    => 0
  :differs   => 1
  :unchecked => 3
}

fn chosen_layout(options: SignOptions) -> Layout {
  size = settings.SizeBase.binary.parse_size(options.block_size)
  block_size = (if size is some(n) { BlockSize.of(n) } else { none })
    else fail Trouble { message: "--block-size must be from 1 to 128M, such as 4096 or 64K" }
  if options.sums > block_size {
    fail Trouble {
      message: "--sums ({options.sums}) can't be more than --block-size ({block_size})",
    }
  }

  Layout { block_size, sums_per_block: options.sums }
}

spec fn items_of(lists: [Text]) -> List<List<u8>> { lists.flat_map(list => list.parts(',')) }

// Whether there's one range for each item, which is the one that it names.
spec fn are_ranges_of(items: [List<u8>], ignored: [Range]) -> Bool {
  ignored.size == items.size and every i, range in ignored { ranges.spells(items[i].trim(), range) }
}

fn chosen_ranges(options: CheckOptions) -> List<Range> {
  claim if succeeds { are_ranges_of(items_of(options.ignore), result) }

  var ignored = List<Range>()
  for i, list in options.ignore {
    spec var done = items_of(options.ignore[..i])
    for text in list.split(',') {
      invariant are_ranges_of(done, ignored)
        and done + _rest.remaining() == items_of(options.ignore[..i + 1])

      spec done += [text.bytes]
      ignored.push(ranges.parse(text.trim()) catch e {
        fail Trouble { message: "--ignore \"{text}\": {e.message}" }
      })
    }
  }

  ignored
}

fn run(command: Command) -> u8 {
  // A check exits with 0 only if the image agrees, and with 1 only if it differs.
  claim if succeeds and command is :check(image, signature, options) {
    any check(checked, against, ignored, locates, word_size) returned verdict {
      checked == image.path()
        and locates == options.locate
        and word_size == (options.word else 1)
        and against == signature.path()
        and are_ranges_of(items_of(options.ignore), ignored)
        and (result == 0) == (verdict == :agrees)
        and (result == 1) == (verdict == :differs)
    }
  }

  // A sign that succeeds has signed the named image, with the chosen settings.
  claim if succeeds and command is :sign(image, options) {
    result == 0 and any chosen_layout(_) returned layout {
      sign(image.path(), options.out.path(), layout) returned _
    }
  }

  match command {
    :sign(image, options) => {
      sign(image.path(), options.out.path(), chosen_layout(options))
      0
    }
    :check(image, signature, options) => {
      ignored = chosen_ranges(options)
      exit_code(check(image.path(), signature.path(), ignored, options.locate, options.word else 1))
    }
  }
}

fn must_be_silent(command: Command) -> Bool {
  :sign(image, options) = command else return false
  protection.message_would_spoil(image.path(), options.out.path())
}

fn main() -> u8 {
  // The exit code is the command's own, and trouble never looks like a verdict.
  claim every run(_) returned code { result == code }
  claim if run failed _ { result == 2 }

  // A command's only message comes after it has failed, and only if no look found that unsafe.
  claim never uses Log except [cli.report, io.report]
  claim before cli.report(_) { run never called }
  claim before run(given) { must_be_silent(given) returned _ }
  claim before io.report(_, _) {
    run failed _
      and (after run(given) failed _ { must_be_silent(given) returned _ })
      and every must_be_silent(_) returned must { not must }
  }

  command = cli.read<Command>("blindsum") catch e { return cli.report(e) }

  // A file may lose its name, or gain one, while the command runs, so this is asked twice.
  began_silent = must_be_silent(command)
  if began_silent { protection.close_stderr() }
  run(command) catch e {
    if began_silent or must_be_silent(command) { return trouble_code }

    message = match e {
      Trouble(trouble) => trouble.message
      io.Error(error) => "{error}"
    }

    io.report(trouble_code, "blindsum: {system.unquoted_line(message)}")
  }
}
