// The `check` command: compares an image with a signature, and prints the report.
import io
import ./blind { Verdict }
import ./comparison
import ./locator { Locator }
import ./ranges { Range }
import ./reading { read_image }
import ./report
import ./scanning { scan_image }
import ./signature { Signature }
import ./signature_file
import ./suggestion { WordSize, suggest }
import ./trouble { Trouble }

pub fn check(
  image: Path?,
  signature_path: Path,
  ignored: [Range],
  locates: Bool,
  word_size: WordSize,
) -> Verdict {
  claim never uses files except [files.read]
  claim before reading.open_image(opened) { opened == image }

  // There's no report and no verdict unless the image was read without being seen to change.
  claim before io.write_stdout(_) { read_image returned _ }
  claim if succeeds { read_image returned _ }

  // What's compared is the named signature and the whole image, with the ranges that were given.
  // An image that's compared has had its changes located, if that was asked for.
  claim before comparison.compare(signed, seen, named) {
    named == ignored
      and load_signature(signature_path) returned signed
      and seen.image_size == signed.image_size
      and any scan_image(_, _, stop_after, locator) returned scan {
        scan.signature == seen
          and stop_after >= seen.image_size
          and (locator is not none) == locates
      }
  }

  // Changes are located against that signature too, and with those ranges.
  claim before scan_image(_, _, _, locator) {
    if locator is some(given) {
      locates
        and given.ignored == ignored
        and any load_signature(_) returned signed { given.signed == signed }
    }
  }

  // Only a comparison can pass an image, and it's the one that's printed.
  claim if succeeds and not comparison.compare called { result == :differs }
  claim if succeeds {
    every comparison.compare(_, _, _) returned found { result == found.verdict() }
  }

  claim if succeeds {
    any read_image(_, _, _, locator) returned reading {
      (locator is not none) == locates and every comparison.compare(_, _, _) returned found {
        findings = reading.scan.findings
        suggested = suggest(findings, found.layout, found.image_size, ignored, word_size)
        io.printed() == report.describe(found, findings, suggested).bytes
      }
    }
  }

  // Only an image of another size goes without a comparison.
  claim if succeeds and not comparison.compare returned _ {
    any load_signature(path) returned signed {
      path == signature_path and any scan_image(_, _, stop_after, _) returned scan {
        stop_after >= signed.image_size and scan.signature.image_size != signed.image_size
      }
    }
  }

  signed = Frozen.of(load_signature(signature_path))
  if ignored.first_where(range => range.end > signed.image_size) is some(range) {
    fail Trouble {
      message: "--ignore {range}: the signed image's size is only {signed.image_size}",
    }
  }

  locator = if locates { Locator(signed, ignored) } else { none }
  scan = read_image(image, signed.layout, signed.image_size, locator).scan
  seen = scan.signature
  if seen.image_size != signed.image_size {
    io.write_stdout(report.describe_wrong_size(signed.image_size, seen.image_size))
    return :differs
  }

  found = comparison.compare(signed, seen, ignored)
  suggested = suggest(scan.findings, found.layout, found.image_size, ignored, word_size)
  io.write_stdout(report.describe(found, scan.findings, suggested))
  found.verdict()
}

// The header comes first, so that an image that's named here by mistake isn't read into memory.
fn load_signature(path: Path) -> Signature {
  claim never uses files except [files.read]
  claim every contents: List<u8> {
    if succeeds and io.holds(path.display(), contents) { signature_file.spells(contents, result) }
  }

  var reader = io.reader(path)
  {
    _ = reader.fill(signature_file.header_size)
    header = signature_file.decode_header(reader.buffered())
    _ = reader.fill(header.file_size + 1)
    signature_file.decode(reader.buffered())
  } catch signature_file.Invalid(problem) {
    fail Trouble { message: "\"{reader.name}\": {problem.message}" }
  }
}
