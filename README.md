# blindsum

Makes a compact signature of a file, such as a firmware image, that can still verify it after you
name bytes to ignore. You needn't know those bytes when you sign, or have the original when you check.
If only a few bytes changed, it can also show you which, and what they were.

Build it with `stet release -o out/blindsum`, and put out/ on your PATH.

```console
$ seq 50000 > firmware.bin
$ blindsum sign firmware.bin -o firmware.sig
$ printf SN-12345 | dd of=firmware.bin bs=1 seek=256 conv=notrunc status=none
$ blindsum check firmware.bin firmware.sig
block 0 (0x0-0xffff): differs, 64 of 64 sums left
blocks 1-4 (0x10000-0x4687d): agree, 64 of 64 sums left in each
DIFFERS: changes found in 1 of 5 blocks
$ blindsum check firmware.bin firmware.sig --locate
block 0 (0x0-0xffff): differs, 64 of 64 sums left
blocks 1-4 (0x10000-0x4687d): agree, 64 of 64 sums left in each
changed 0x100-0x107 (8 bytes in block 0): was 39 0a 39 30 0a 39 31 0a, now 53 4e 2d 31 32 33 34 35
to ignore the located bytes, add: --ignore 0x100-0x107
DIFFERS: changes found in 1 of 5 blocks
$ blindsum check firmware.bin firmware.sig --ignore 0x100-0x107
ignored 0x100-0x107 (8 bytes in block 0): used 8 sums
block 0 (0x0-0xffff): agrees, 56 of 64 sums left
blocks 1-4 (0x10000-0x4687d): agree, 64 of 64 sums left in each
AGREES: any change to up to 56 bytes of a block would have been caught, apart from ignored ones
```

Each block of the image gets a number of sums, and each ignored byte uses up one of its block's. If
a block has r sums left, a change to r or fewer of its other bytes is always caught. A larger
accidental change is very likely to be. A block with no sums left is reported as unchecked.

It detects accidents, and not attacks: someone who can change more than r bytes can make the sums
come out right. Nor does it hide anything, since the ignored bytes' old values can be worked out
from the signature.

## Commands
The image can be `-`, for standard input.

`blindsum sign IMAGE -o SIGNATURE` saves a signature. It replaces an older signature or an empty
file, but no other file, no device, and not the image itself, even if that comes on standard input.
With `-o /dev/stdout` it prints the signature, to a pipe or an empty file, and a failed write can
then leave part of one. It refuses to print to a file that isn't empty, as by `>> old.sig`.
It signs an empty regular file, named or by `<`, but refuses a pipe, a device or another stream that
gives no bytes, since its writer may have failed. `check` takes either.
With the defaults, a signature is 0.4% of the image's size.
- `-s`, `--sums N`: the sums for each block, from 1 to 65535, and no more than the block's size. The
  default is 64. Choose more than the number of bytes that anyone will ignore in one block. To
  locate changes, sign with twice as many sums as the bytes to be found in a block, on top of one
  for each that's ignored.
- `-b`, `--block-size SIZE`: up to 128M. The default is 64K, which is 65,536 bytes.

If standard error leads to the image's file, or to a file that isn't empty and that `--out` leads
to, a `sign` that fails exits with 2 and no message, which would spoil that file. That has limits:
- Arguments that can't be read, such as an unknown option or `--sums 0`, name no files, so their
  message is always written.
- A pipe doesn't name its source, so `cat fw | blindsum sign - -o sig 2>> fw` can spoil fw.
- It has to be able to look up /dev/stderr, which takes /proc and a few free descriptors.

`blindsum check IMAGE SIGNATURE` compares an image with a signature.
- `-i`, `--ignore RANGES`: a position (`0x1f0`), the first and last (`0x100-0x10f`), or the first
  and a length (`256+16`). Positions count from 0. Use commas, or repeat the option, for several.
- `-l`, `--locate`: also show which bytes changed, and what they were. See below.
- `-w`, `--word N`: with `--locate`, suggest ignoring whole words of N bytes. N is 1, 2, 4, 8 or 16.

If the image is a regular file, named or on standard input, and its size or modification time
changes while it's read, both commands say so and exit with 2. They do the same if its name leads to
any other file after the reading, even through a link, but not if it was only moved or removed.
There's then no report, and `--out` is left as it was. These go unnoticed:
- A change in place that keeps the size and the time, and a writer that pauses for the whole
  reading.
- A pipe's writer that dies after some bytes.
- A change to a device, or to standard input that can only be read as a stream. That includes a file
  that's open for writing too (`<> fw`), or that has been partly read already.
- Another file that takes the name of a device or a named pipe.

| Exit code | Meaning |
|-|-|
| 0 | The image was signed, or every block agrees. |
| 1 | A block differs, or the image's size does. |
| 2 | The arguments are wrong, a file can't be read or written, the image changed while it was read, the stream to sign is empty, or the signature is damaged. |
| 3 | No block differs, but some are unchecked. |

Both commands stream the image, and keep about twice the signature's size in memory, and 1 KB for
each of `--sums`. With the defaults, a cached 1 GiB image takes 0.3 s on four cores with AVX-512, or
0.6 s with AVX2. More sums take proportionally longer, and blocks under 1K are slower too. Each
ignored byte takes a pass over its block's sums, which comes to 3.5 s for a block at the limit.

## Locating changes
If a block that differs has r sums left, `--locate` can find up to t = r/2 changed bytes in it,
rounded down, apart from ignored ones. That's 32 with the defaults. The block is located if other
values for t or fewer of those bytes would make it agree. Otherwise none of its bytes is listed:

    not located in block 2: at least 33 bytes changed

Locating uses up no sums, and only adds lines before the verdict. A located block still differs,
until you add the suggested `--ignore` to any that you already gave. Linux refuses an argument of
over 128K, so cut a suggestion of more than some 10,000 ranges into several `--ignore` options.

It has two limits:
- More than t changes can be made to look like fewer, though that's very unlikely by accident.
- A field's bytes that happen to equal the original's aren't listed, so the next unit may need a
  wider range. `--word` suggests one.

With `--word N`, the suggestion names each word of N bytes that holds a located byte, apart from
bytes that you already ignore. Words count from the image's first byte, and the last may be short.
The rest of the report stays the same, apart from any lines about blocks that have no room.

```console
$ blindsum check firmware.bin firmware.sig --locate --word 16
block 0 (0x0-0xffff): differs, 64 of 64 sums left
blocks 1-4 (0x10000-0x4687d): agree, 64 of 64 sums left in each
changed 0x100-0x107 (8 bytes in block 0): was 39 0a 39 30 0a 39 31 0a, now 53 4e 2d 31 32 33 34 35
to ignore the located bytes, add: --ignore 0x100-0x10f
DIFFERS: changes found in 1 of 5 blocks
```

Each byte of a word costs a sum to ignore, and a block may have no room for that. The suggestion
then names just the located bytes in that block, if there are any. That happens in two cases:
- The block is located, and the words would use up all of its sums, which would leave it unchecked.
  Choose a smaller N, or sign with more sums.
- The block isn't located, and a neighbor's word would reach into it and cost it sums. That can't
  happen if the block size is a multiple of N.

Just before the suggestion, the report names each block in which that leaves out a byte of a word:

    no room for whole words in block 0
    no room for whole words in blocks 2-3

The image is still read once, as a stream. Locating holds one block in memory, a few MB of what's
being read, and about 150 bytes for each byte that it locates, until the report is printed.

With the defaults, it takes up to 0.6 ms for each block that differs, on one core with AVX-512, or
0.8 ms with AVX2. So 1 GiB with a few changed blocks takes about as long as a plain check, and
64 MiB in which every block differs takes under a second. A block's time grows with its size times
the bytes that changed, up to t. A block of 128M with 64 sums takes up to 1.2 s, and finding 32,767
bytes in one of 128K takes about 30 s.

A regular file of another size, named or by `<`, has nothing to locate, and takes no longer than a
plain check. But a stream's size is only known at its end, so `--locate` can be slow to say that it
differs. The same goes for a file that misstates its size, as those in /proc do.

## How it works
The field is the integers modulo the prime p = 2013265921. The byte b[i] at position i of a block
has the point x[i] = 1234567895^i, and the block's sums, for j from 1 to N, are

    S[j] = (b[0] * x[0]^j + b[1] * x[1]^j + ...) mod p

Subtracting the signed sums from an image's leaves D[j], the sums of the changes alone. To ignore
position i, replace each D[j] with D[j+1] - x[i] * D[j]. That cancels whatever happened there, and
leaves one sum fewer. The block agrees if all that remain are 0. The file's format is at the top of
src/signature_file.stet.

The sums that remain are the syndromes of a Reed-Solomon code. To locate changes, the
Berlekamp-Massey algorithm finds the shortest recurrence that they follow. Its polynomial's roots
are the changed bytes' points, and the sums then give each change's size.

## What's proved, and what's tested
The proofs are about the code that the commands run, for any image, settings and ranges. They cover
runs that finish. Only the code that works out sums in vectors, reads a range or decodes a signature
is also proved not to crash.

**Verdicts** (`compare` and `image_verdict_is_right`, in src/comparison.stet), for an image of the
signed size:
- If only bytes in your ranges changed, neither a block nor the image is said to differ.
- If other bytes of a block changed, and no more of them than it has sums left, both the block and
  the image are said to differ.
- A block is unchecked exactly when it has no sums left, and then the image doesn't agree.
- The number in "any change to up to N bytes" is the fewest sums that any block has left.

**Locating** (`findings_are_true` in src/locator.stet, and `suggest` and `the_suggestion_works` in
src/suggestion.stet), for an image of the signed size. Here t is half of a block's sums left,
rounded down. The proofs cover what's found and suggested. The lines that print it are only tested.
- If from 1 to t of a block's bytes changed, apart from ignored ones, just those are found, with
  their true old and new values. If a block differs and isn't located, more than t changed.
- Each block that differs is either located or said not to be, once and in order. No other block is.
- A block that differs is located exactly when other values for t or fewer of its bytes, none of
  them ignored, would make it agree. That the values which are found do so is checked on every call.
- The suggested ranges name every located byte. With `--word`, they also name the rest of those
  bytes' words, apart from ignored bytes, in each block that has room for them (see "Locating
  changes"). They name nothing else, and nothing past the image's end.
- A block is found to have no room exactly when the suggested ranges leave out one of its bytes
  that's in a located byte's word and isn't ignored.
- Whatever the image and `--word`, ignoring those ranges too makes each located block agree, and
  leaves every other block's verdict and sums left as they were.

**Ranges and costs** (src/ranges.stet and src/ledger.stet):
- Each range that you type is read as just the bytes that it names, and none is dropped.
- Each byte that you name costs its block one sum, however often you name it, until the block has
  none left. While it has any left, just those bytes are ignored.
- If ranges overlap, the one that starts earliest in the image pays for the bytes that they share.
  The ranges' costs add up to the sums that the blocks lost.

**Sums** (src/fast_sums.stet and src/signature.stet):
- The vector code follows the formula above, and nothing in it overflows.
- An image gets the same signature, with the formula's sums, however it's cut into pieces as it's
  read.

**Signature files** (src/signature_file.stet):
- A signature reads back as it was written. A file is accepted only if it's exactly in the format.
- A signature is refused if any one byte of it has changed, or if it's cut short or extended.
- Other damage is left to the file's CRC-32, which misses about one random change in four billion.
  That it catches damage to four neighboring bytes is only tested.

**Both commands** (src/main.stet):
- They sum every byte of their pass over the image, once and in order. Only `check` stops before the
  end, and only if the image is too long. A failed read is never taken for the end.
- If the image was opened as a regular file, there's no signature or verdict unless it had the same
  size and time before and after the reading, and its name then led to no other file.
- If a command starts and then fails, as when a file can't be read, the exit code is 2.

**`check`** (src/main.stet and src/report.stet):
- It writes no file.
- For an image of the signed size, the exit code is 0 exactly when it agrees, and 1 exactly when it
  differs. The report prints the verdicts, costs, sums left and "up to N bytes" that are proved
  above.
- An image of another size differs, with exit code 1. The line that says so is only tested.
- `--locate` works on the same bytes, signature and ranges as the check. It changes no verdict or
  cost, and only adds text before the verdict's line.
- With `--locate`, it locates in every image that it compares. It doesn't in a regular file of
  another size, unless that size is 0, or a trial read at the file's end fails or contradicts it.
- `--word` changes only the suggestion's line and the "no room" lines, and so no verdict, cost or
  exit code, nor which bytes are shown as changed.

**`sign`** (src/main.stet):
- It changes files only by saving a whole signature at `--out`, and succeeds only if it has.
- It signs an empty image only if that was opened as a regular file.
- It looks at `--out` between the reading and the save. It doesn't save if it finds a device, or a
  file that's neither empty nor has a signature's header and size. A file that arrives after that
  look isn't covered.
- Nor does it save if it takes `--out` for the image itself. That it always recognizes the image is
  only tested.
- It doesn't print a signature to a file that isn't empty, and succeeds only if that file then has
  just the signature's size. Which paths are printed to, such as /dev/stdout, is only tested.
- Once its arguments are read, it writes a message only if it has failed, and its looks at standard
  error, before and after, both found that safe. That a look always recognizes the image and `--out`
  is only tested, and so is silencing the runtime's own messages.

The proofs take these on trust:
- Stet's reader delivers a file's bytes.
- Nobody changes a signature while it's read, or an image in one of the ways that go unnoticed (see
  "Commands").
- Stet's way of sharing work among cores gives the same result as a plain loop. That the image's
  pieces come back in order is also checked on every run.

Only tested:
- Reading the command line, other than the ranges' text. That includes signing with the `--sums` and
  `--block-size` that you gave, and refusing wrong arguments with exit code 2.
- That the bytes that are summed come from the image that you named, and that the step which reads
  it hands back the sums and findings that it made.
- The rest of the report: its offsets in hex, the blocks that it lists for a range, its notes on
  bytes that were already ignored or had no sums left, and its counts of blocks.
- The lines that `--locate` adds: their words and numbers, which bytes or blocks share one, that the
  blocks with no room are in order, and that the suggested ranges are in order and joined.
- Error messages, exit code 3, and that good input isn't refused with exit code 2.
- How long `--locate` takes on a file of another size.
- That `sign` doesn't replace a file that's piped in as the image.
- That `sign` saves all of a signature or none of it, even if the power fails, unless it's printing.
- That the built program's signatures match those of a separate version in Python.
