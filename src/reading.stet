// Opens the image and has it scanned, and makes sure that the scan is of one version of it.
import io
import system
import ./locator { Locator }
import ./scanning { Scan, is_fresh, scan_image }
import ./signature { Layout }
import ./trouble { Trouble }

// A scan, and whether the image was opened as a regular file, unlike a pipe or a device.
pub data Reading { scan: Scan, is_regular_file: Bool }

spec fn is_unchanged(start: io.Stat, now: io.Stat) -> Bool {
  (start.size, start.modified) == (now.size, now.modified)
}

// Whether a file's size is the 0 that /proc gives, or a trial read failed or ended somewhere else.
spec fn is_in_doubt(size: Int) -> Bool {
  size <= 0
    or io.File.read_at failed _
    or any io.File.read_at(_, at, _) returned count { at + count != size }
}

// Scans an image, and fails if it's a regular file that changes or is replaced meanwhile. A locator
// gets the same bytes, so the image is only read once.
pub fn read_image(
  image: Path?,
  layout: Layout,
  stop_after: Size = system.no_limit,
  take locator: Locator? = none,
) -> Reading {
  proved require is_fresh(locator, layout)

  claim if succeeds {
    any scan_image(_, _, _, _) returned scan { result.scan == scan }
  }

  claim if succeeds {
    result.is_regular_file == any io.File.stat(_) returned start { start.kind == :file }
  }

  // A file is looked at before it's read. A regular one is looked at afterward too, as is its name.
  claim before io.stdin() { open_image returned none }
  claim before io.File.reader(_) { io.File.stat returned _ }
  claim if succeeds {
    every io.File.stat(_) returned start {
      start.kind != :file or after scan_image returned _ {
        io.File.stat returned _ and if image is some(path) { io.stat(path) returned _ }
      }
    }
  }

  // Every look found the same size and time.
  claim if succeeds {
    every io.File.stat(_) returned start {
      start.kind != :file
        or ((every io.File.stat(_) returned now { is_unchanged(start, now) })
          and every io.stat(_) returned named {
            if named is some(now) { is_unchanged(start, now) }
          })
    }
  }

  // The name led to no file but the one that was read.
  claim if succeeds {
    every io.File.stat(_) returned opened {
      opened.kind != :file or every io.stat(_) returned named {
        if named is some(now) { (now.device, now.inode) == (opened.device, opened.inode) }
      }
    }
  }

  // No time goes into locating in a regular file of another size, unless that size is in doubt.
  claim before scan_image(_, _, _, used) {
    if used is some(given) {
      every io.File.stat(_) returned start {
        start.kind != :file or start.size == given.signed.image_size or is_in_doubt(start.size)
      }
    }
  }

  file = open_image(image) else {
    scan = scan_image(io.stdin(), layout, stop_after, locator)
    return Reading { scan, is_regular_file: false }
  }

  // This comes first, because a reader stops at the size that the file had when it was made.
  opened = OpenImage { path: image, start: file.stat(), file }
  scan = if locator?.signed.image_size is some(size) and opened.has_other_size(size) {
    opened.scan_without_locating(layout, stop_after, size)
  } else {
    opened.scan(layout, stop_after, locator)
  }

  Reading { scan, is_regular_file: opened.start.kind == :file }
}

// Returns none if it's standard input, and that can only be read as a stream.
fn open_image(image: Path?) -> io.File? {
  claim if succeeds and image is some(path) { result is some(file) and file.name == path.display() }
  claim if succeeds and image is none { io.open_stdin returned _ and io.open never called }

  if image is some(path) { io.open(path) } else { io.open_stdin() }
}

// `path` is none for standard input, and `start` is how the file looked before it was read.
type OpenImage { path: Path?, file: io.File, start: io.Stat }

// ## An image that changes

fn OpenImage.scan(self, layout: Layout, stop_after: Size, take locator: Locator?) -> Scan {
  proved require is_fresh(locator, layout)

  scan = scan_image(@file.reader(), layout, stop_after, locator) catch e {
    @refuse_if_changed()  // A read fails if the file has shrunk.
    fail e
  }

  @refuse_if_changed()
  scan
}

fn OpenImage.refuse_if_changed(self) {
  if @start.kind != :file { return }

  // The name may lead to another file by now, which is the one that the user would go on to use.
  named = if @path is some(path) { io.stat(path) } else { none }
  if has_changed(@start, @file.stat()) or (named is some(now) and has_changed(@start, now)) {
    fail @changed()
  }
}

fn has_changed(start: io.Stat, now: io.Stat) -> Bool {
  not now.is_same_file(start) or now.size != start.size or now.modified != start.modified
}

fn OpenImage.changed(self) -> Trouble {
  Trouble { message: "\"{@file.name}\": the image changed while it was read" }
}

// ## The shortcut for a file of another size

// Whether it's a regular file that's seen to end somewhere else than at the signed size. Its stated
// size isn't enough, since a file in /proc says 0, and one in /sys says 4096, whatever it has. If
// the trial read fails, the reading proper may still work.
fn OpenImage.has_other_size(self, signed_size: Size) -> Bool {
  if @start.kind != :file or @start.size == signed_size or @start.size <= 0 { return false }

  var ending: [u8; 2] = [0; 2]
  (@file.read_at(@start.size - 1, edit ending) catch _ { return false }) == 1
}

// An image of another size gets no report on its blocks, so there's nothing to locate in it.
fn OpenImage.scan_without_locating(
  self,
  layout: Layout,
  stop_after: Size,
  signed_size: Size,
) -> Scan {
  scan = @scan(layout, stop_after, none)

  // It was seen to end somewhere else, so it has changed since, even if its stated size and time
  // don't show that. Otherwise it would go on to be compared, with none of its changes located.
  if scan.signature.image_size == signed_size { fail @changed() }
  scan
}
