// The files that `sign` protects from a slip in its arguments or redirections.
//
// Its signature is never written over:
// - the image, a device, or a file that's neither empty nor a signature (`refuse_to_destroy`)
// - an older signature that it would be printed onto, and wouldn't replace (the same)
// - a file that the image may have been piped from (`refuse_to_destroy_source`)
//
// Its messages are never written into the image, or into what --out holds (`message_would_spoil`).
import exec { Exec }
import io
import net { Net }
import unix { Terminal }
import ./scanning { scan_image }
import ./signature { Signature }
import ./signature_file
import ./trouble { Trouble }

// ## From the signature

// Whether saving there would lose nothing but an older signature, and leave none of that behind.
spec fn is_expendable(path: Path, stat: io.Stat, contents: [u8]) -> Bool {
  match stat.kind {
    :file =>
      stat.size == 0 or (signature_file.has_shape(contents) and not is_printed_to(path.display()))
    :block_device | :char_device => false
    else => true
  }
}

// A slip in the arguments mustn't cost an image, so only a signature or an empty file is replaced.
pub fn refuse_to_destroy(image: Path?, out: Path) {
  claim never uses files except [files.read]
  claim every contents: List<u8> {
    if succeeds and io.holds(out.display(), contents) {
      any io.stat(path) returned found {
        path == out and if found is some(there) { is_expendable(out, there, contents) }
      }
    }
  }

  stat = io.stat(out) else return
  if is_the_image(image, out, stat) { fail Trouble { message: "--out is the image itself" } }

  // A device would be written in place, and it may be a flash chip or a card.
  if stat.kind is :block_device | :char_device { fail Trouble { message: "--out is a device" } }
  if stat.kind != :file or stat.size == 0 { return }

  file = io.open(out)
  start = file.read_exact(0, signature_file.header_size) else []
  if signature_file.declared_size(start) != file.size() {
    fail Trouble { message: "--out names a file that isn't a signature, so it won't be replaced" }
  }

  if is_printed_to(out.display()) {
    fail Trouble {
      message: "--out would print onto an older signature; name that file to replace it",
    }
  }
}

// A pipe doesn't say which file it's fed from, so a file that has the image's bytes is kept.
pub fn refuse_to_destroy_source(signed: Signature, out: Path) {
  stat = io.stat(out) else return
  if stat.kind != :file or stat.size != signed.image_size { return }

  if scan_image(io.reader(out), signed.layout).signature == signed {
    fail Trouble { message: "--out has the same bytes as the image, so it won't be replaced" }
  }
}

// Whether `io.save` writes straight into the file at this path, and doesn't replace it. It goes by
// the path's spelling, and refuses any other link to a standard stream, so none is followed here.
pub fn is_printed_to(path: Str) -> Bool {
  names = path.split('/').filter(name => name is not "" | ".")
  if not path.starts_with("/") or names.has("..") { return false }

  match names {
    ["dev", "shm", ..] => false
    ["dev" | "sys", ..] => true
    else => false
  }
}

// ## From messages

// Whether standard error leads to the image, or to what --out holds. A path that can't be looked up
// leads to no file, and the message may be about just that.
pub fn message_would_spoil(image: Path?, out: Path) -> Bool {
  stderr: Path = "/dev/stderr"
  stat = (io.stat(stderr) catch _ { none }) else return false

  // What's written to these isn't what's read from them.
  if stat.kind == :socket or Terminal.is_terminal(:error) { return false }
  if (is_the_image(image, stderr, stat) catch _ { false }) { return true }

  // A device gives its size as 0, whatever it holds.
  holds_bytes = stat.kind is :block_device | :char_device or (stat.kind == :file and stat.size > 0)
  holds_bytes and (io.is_same_file(out, stderr) catch _ { false })
}

// This stops the runtime's own messages, as when it runs out of memory. /dev/null takes its place.
pub fn close_stderr() {
  if Exec.standard_stream(:error) is :ok(stream) { Net.close(stream.into_owner()) }
}

// ## Recognizing the image

fn is_the_image(image: Path?, other: Path, stat: io.Stat) -> Bool {
  if image is some(path) { return io.is_same_file(path, other) }

  match Stdin.stat_file() {
    :ok(input) => input.is_same_file(stat)
    // Standard input may still be a file, if it's open for writing or some of it has been read.
    :stream => io.is_same_file("/dev/stdin", other)
  }
}
