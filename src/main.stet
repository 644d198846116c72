// The command line, and all of the program's input and output.
import cli
import io
import settings
import system
import ./blind { Verdict }
import ./comparison
import ./locator { Locator }
import ./protection { is_printed_to, refuse_to_destroy, refuse_to_destroy_source }
import ./ranges { Range }
import ./reading { read_image }
import ./report
import ./scanning { sum_image }
import ./signature { BlockSize, Layout, Signature }
import ./signature_file
import ./suggestion { WordSize, suggest }
import ./sums
import ./trouble { Trouble }

// Makes checksums that still work when you later name bytes to ignore.
type Command =
  | sign(image: cli.FileOrDash, SignOptions)                         // record an image's sums
  | check(image: cli.FileOrDash, signature: cli.File, CheckOptions)  // compare an image with them

data SignOptions {
  out: cli.File,             // where to save the signature
  sums: sums.Count = 64,     // sums for each block; each ignored byte will cost one
  block_size: Text = "64K",  // bytes in each block, up to 128M
}

data CheckOptions {
  ignore: List<Text>,  // bytes to disregard, as in 0x1f0,0x100-0x10f,256+16
  locate: Bool,        // show which bytes changed, and what they were
  word: WordSize?,     // with --locate, suggest whole words of 1, 2, 4, 8 or 16 bytes
} where locate or word is none, "--word needs --locate"

Command is cli.Cli

CheckOptions is cli.Cli {
  ignore as "-i --ignore RANGES", locate as "-l --locate", word as "-w --word N"
}

SignOptions is cli.Cli {
  out as "-o --out SIGNATURE", sums as "-s --sums N", block_size as "-b --block-size SIZE"
}

const trouble_code: u8 = 2

table exit_code(verdict: Verdict) -> u8 {
  :agrees    => 0
  :differs   => 1
  :unchecked => 3
}

fn sign(image: Path?, out: Path, layout: Layout) {
  // Nothing is saved until the whole image has been read, and what's at --out by then has passed.
  claim before io.save(path, _) {
    sum_image returned _
      and after sum_image returned _ { refuse_to_destroy(image, path) returned _ }
  }

  claim before io.save(path, _) {
    io.stat(path) returned none or protection.is_the_image(image, path, _) returned false
  }

  // The only file that's written is --out, which gets a whole signature in one save.
  claim never uses files except [files.read, io.save]
  claim before io.save(path, file, durable) {
    path == out and durable and any sum_image(_, _, stop_after, _) returned scan {
      stop_after == system.no_limit
        and scan.summed.layout == layout
        and signature_file.spells(file, scan.summed)
    }
  }

  claim if succeeds { io.save returned _ }

  // If the signature was printed to a file, that file then had just its size.
  claim if succeeds and is_printed_to(out.display()) {
    after io.save(_, file, _) returned _ {
      any io.stat(path) returned found {
        path == out and if found is some(there) and there.kind == :file { there.size == file.size }
      }
    }
  }

  // The signature is that of the named image, which was read without being seen to change.
  claim before reading.open_image(opened) { opened == image }
  claim before io.save(_, file) {
    any read_image(_, _, _, _) returned reading { signature_file.spells(file, reading.scan.summed) }
  }

  // Only a regular file is ever signed as empty.
  claim before io.save(_, _) {
    every read_image(_, _, _, _) returned reading {
      reading.scan.summed.image_size > 0 or reading.is_regular_file
    }
  }

  refuse_to_destroy(image, out)  // This spares the user a long wait for a refusal.
  reading = read_image(image, layout)
  if not reading.is_regular_file {
    // A pipe whose writer failed at once looks just like an empty image.
    if reading.scan.summed.image_size == 0 {
      fail Trouble { message: "the image is an empty stream, so it won't be signed" }
    }

    refuse_to_destroy_source(reading.scan.summed, out)
  }

  encoded = signature_file.encode(reading.scan.summed)

  // Reading can take minutes, and another file may have been put there since.
  refuse_to_destroy(image, out)
  io.save(out, encoded)

  // Even in an empty file, printing may begin past the start, or beside another writer.
  if is_printed_to(out.display()) and io.stat(out) is some(stat) {
    if stat.kind == :file and stat.size != encoded.size {
      fail Trouble { message: "--out leads to a file that doesn't hold just the signature" }
    }
  }
}

fn chosen_layout(options: SignOptions) -> Layout {
  size = settings.SizeBase.binary.parse_size(options.block_size)
  block_size = (if size is some(n) { BlockSize.of(n) } else { none })
    else fail Trouble { message: "--block-size must be from 1 to 128M, such as 4096 or 64K" }
  if options.sums > block_size {
    fail Trouble {
      message: "--sums ({options.sums}) can't be more than --block-size ({block_size})",
    }
  }

  Layout { block_size, sums_per_block: options.sums }
}

fn check(
  image: Path?,
  signature_path: Path,
  ignored: [Range],
  locates: Bool,
  word_size: WordSize,
) -> Verdict {
  claim never uses files except [files.read]
  claim before reading.open_image(opened) { opened == image }

  // There's no report and no verdict unless the image was read without being seen to change.
  claim before io.write_stdout(_) { read_image returned _ }
  claim if succeeds { read_image returned _ }

  // What's compared is the named signature and the whole image, with the ranges that were given.
  // An image that's compared has had its changes located, if that was asked for.
  claim before comparison.compare(signed, seen, named) {
    named == ignored
      and load_signature(signature_path) returned signed
      and seen.image_size == signed.image_size
      and any sum_image(_, _, stop_after, finder) returned scan {
        scan.summed == seen and stop_after >= seen.image_size and (finder is not none) == locates
      }
  }

  // Changes are located against that signature too, and with those ranges.
  claim before sum_image(_, _, _, finder) {
    if finder is some(given) {
      locates
        and given.ignored == ignored
        and any load_signature(_) returned signed { given.signed == signed }
    }
  }

  // Only a comparison can pass an image, and it's the one that's printed.
  claim if succeeds and not comparison.compare called { result == :differs }
  claim if succeeds {
    every comparison.compare(_, _, _) returned found { result == found.verdict() }
  }

  claim if succeeds {
    any read_image(_, _, _, finder) returned reading {
      (finder is not none) == locates and every comparison.compare(_, _, _) returned found {
        findings = reading.scan.findings
        suggested = suggest(findings, found.layout, found.image_size, ignored, word_size)
        io.printed() == report.describe(found, findings, suggested).bytes
      }
    }
  }

  // Only an image of another size goes without a comparison.
  claim if succeeds and not comparison.compare returned _ {
    any load_signature(path) returned signed {
      path == signature_path and any sum_image(_, _, stop_after, _) returned scan {
        stop_after >= signed.image_size and scan.summed.image_size != signed.image_size
      }
    }
  }

  signed = Frozen.of(load_signature(signature_path))
  if ignored.first_where(range => range.end > signed.image_size) is some(range) {
    fail Trouble {
      message: "--ignore {range}: the signed image's size is only {signed.image_size}",
    }
  }

  finder = if locates { Locator(signed, ignored) } else { none }
  scan = read_image(image, signed.layout, signed.image_size, finder).scan
  seen = scan.summed
  if seen.image_size != signed.image_size {
    io.write_stdout(report.describe_wrong_size(signed.image_size, seen.image_size))
    return :differs
  }

  found = comparison.compare(signed, seen, ignored)
  suggested = suggest(scan.findings, found.layout, found.image_size, ignored, word_size)
  io.write_stdout(report.describe(found, scan.findings, suggested))
  found.verdict()
}

spec fn items_of(lists: [Text]) -> List<List<u8>> { lists.flat_map(list => list.parts(',')) }

// Whether there's one range for each item, which is the one that it names.
spec fn are_ranges_of(items: [List<u8>], ignored: [Range]) -> Bool {
  ignored.size == items.size and every i, range in ignored { ranges.spells(items[i].trim(), range) }
}

fn chosen_ranges(options: CheckOptions) -> List<Range> {
  claim if succeeds { are_ranges_of(items_of(options.ignore), result) }

  var ignored = List<Range>()
  for i, list in options.ignore {
    spec var done = items_of(options.ignore[..i])
    for text in list.split(',') {
      invariant are_ranges_of(done, ignored)
        and done + _rest.remaining() == items_of(options.ignore[..i + 1])

      spec done += [text.bytes]
      ignored.push(ranges.parse(text.trim()) catch e {
        fail Trouble { message: "--ignore \"{text}\": {e.message}" }
      })
    }
  }

  ignored
}

// The header comes first, so that an image that's named here by mistake isn't read into memory.
fn load_signature(path: Path) -> Signature {
  claim never uses files except [files.read]
  claim every contents: List<u8> {
    if succeeds and io.holds(path.display(), contents) { signature_file.spells(contents, result) }
  }

  var reader = io.reader(path)
  {
    _ = reader.fill(signature_file.header_size)
    header = signature_file.decode_header(reader.buffered())
    _ = reader.fill(header.file_size + 1)
    signature_file.decode(reader.buffered())
  } catch signature_file.Invalid(problem) {
    fail Trouble { message: "\"{reader.name}\": {problem.message}" }
  }
}

fn run(command: Command) -> u8 {
  // A check exits with 0 only if the image agrees, and with 1 only if it differs.
  claim if succeeds and command is :check(image, signature, options) {
    any check(checked, against, ignored, locates, word_size) returned verdict {
      checked == image.path()
        and locates == options.locate
        and word_size == (options.word else 1)
        and against == signature.path()
        and are_ranges_of(items_of(options.ignore), ignored)
        and (result == 0) == (verdict == :agrees)
        and (result == 1) == (verdict == :differs)
    }
  }

  // A sign that succeeds has signed the named image, with the chosen settings.
  claim if succeeds and command is :sign(image, options) {
    result == 0 and any chosen_layout(_) returned layout {
      sign(image.path(), options.out.path(), layout) returned _
    }
  }

  match command {
    :sign(image, options) => {
      sign(image.path(), options.out.path(), chosen_layout(options))
      0
    }
    :check(image, signature, options) => {
      ignored = chosen_ranges(options)
      exit_code(check(image.path(), signature.path(), ignored, options.locate, options.word else 1))
    }
  }
}

fn must_be_silent(command: Command) -> Bool {
  :sign(image, options) = command else return false
  protection.message_would_spoil(image.path(), options.out.path())
}

fn main() -> u8 {
  // The exit code is the command's own, and trouble never looks like a verdict.
  claim every run(_) returned code { result == code }
  claim if run failed _ { result == 2 }

  // A command's only message comes after it has failed, and only if no look found that unsafe.
  claim never uses Log except [cli.report, io.report]
  claim before cli.report(_) { run never called }
  claim before run(given) { must_be_silent(given) returned _ }
  claim before io.report(_, _) {
    run failed _
      and (after run(given) failed _ { must_be_silent(given) returned _ })
      and every must_be_silent(_) returned must { not must }
  }

  command = cli.read<Command>("blindsum") catch e { return cli.report(e) }

  // A file may lose its name, or gain one, while the command runs, so this is asked twice.
  began_silent = must_be_silent(command)
  if began_silent { protection.close_stderr() }
  run(command) catch e {
    if began_silent or must_be_silent(command) { return trouble_code }

    message = match e {
      Trouble(trouble) => trouble.message
      io.Error(error) => "{error}"
    }

    io.report(trouble_code, "blindsum: {system.unquoted_line(message)}")
  }
}
