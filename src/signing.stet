// The `sign` command: reads an image, and saves its signature.
import io
import system
import ./protection { is_printed_to, refuse_to_destroy, refuse_to_destroy_source }
import ./reading { read_image }
import ./scanning { scan_image }
import ./signature { Layout }
import ./signature_file
import ./trouble { Trouble }

pub fn sign(image: Path?, out: Path, layout: Layout) {
  // Nothing is saved until the whole image has been read, and what's at --out by then has passed.
  claim before io.save(path, _) {
    scan_image returned _
      and after scan_image returned _ { refuse_to_destroy(image, path) returned _ }
  }

  claim before io.save(path, _) {
    io.stat(path) returned none or protection.is_the_image(image, path, _) returned false
  }

  // The only file that's written is --out, which gets a whole signature in one save.
  claim never uses files except [files.read, io.save]
  claim before io.save(path, file, durable) {
    path == out and durable and any scan_image(_, _, stop_after, _) returned scan {
      stop_after == system.no_limit
        and scan.signature.layout == layout
        and signature_file.spells(file, scan.signature)
    }
  }

  claim if succeeds { io.save returned _ }

  // If the signature was printed to a file, that file then had just its size.
  claim if succeeds and is_printed_to(out.display()) {
    after io.save(_, file, _) returned _ {
      any io.stat(path) returned found {
        path == out and if found is some(there) and there.kind == :file { there.size == file.size }
      }
    }
  }

  // The signature is that of the named image, which was read without being seen to change.
  claim before reading.open_image(opened) { opened == image }
  claim before io.save(_, file) {
    any read_image(_, _, _, _) returned reading {
      signature_file.spells(file, reading.scan.signature)
    }
  }

  // Only a regular file is ever signed as empty.
  claim before io.save(_, _) {
    every read_image(_, _, _, _) returned reading {
      reading.scan.signature.image_size > 0 or reading.is_regular_file
    }
  }

  refuse_to_destroy(image, out)  // This spares the user a long wait for a refusal.
  reading = read_image(image, layout)
  if not reading.is_regular_file {
    // A pipe whose writer failed at once looks just like an empty image.
    if reading.scan.signature.image_size == 0 {
      fail Trouble { message: "the image is an empty stream, so it won't be signed" }
    }

    refuse_to_destroy_source(reading.scan.signature, out)
  }

  encoded = signature_file.encode(reading.scan.signature)

  // Reading can take minutes, and another file may have been put there since.
  refuse_to_destroy(image, out)
  io.save(out, encoded)

  // Even in an empty file, printing may begin past the start, or beside another writer.
  if is_printed_to(out.display()) and io.stat(out) is some(stat) {
    if stat.kind == :file and stat.size != encoded.size {
      fail Trouble { message: "--out leads to a file that doesn't hold just the signature" }
    }
  }
}
