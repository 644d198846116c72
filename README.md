# blindsum

Firmware images pick up serial numbers and calibration values after their checksums are published,
and an ordinary checksum then fails. blindsum makes a small signature of a file that can still
verify it after you name the bytes to ignore. You needn't know those bytes when you sign, or have
the original when you check. If only a few bytes changed, it can also show you which, and what they
were.

It detects accidents, and not attacks, since someone who can change enough bytes can make the check
pass. Nor does it hide anything: the ignored bytes' old values can be worked out from the signature.

## Signing and checking
Build it with `stet release -o out/blindsum`, and put out/ on your PATH. Then sign an image, and
check it against its signature:

```console
$ seq 50000 > firmware.bin
$ blindsum sign firmware.bin -o firmware.sig
$ blindsum check firmware.bin firmware.sig
blocks 0-4 (0x0-0x4687d): agree, 64 of 64 sums left in each
AGREES: any change to up to 64 bytes of a block would have been caught
```

Once a serial number is written into the image, it differs, until you ignore those bytes:

```console
$ printf SN-12345 | dd of=firmware.bin bs=1 seek=256 conv=notrunc status=none
$ blindsum check firmware.bin firmware.sig
block 0 (0x0-0xffff): differs, 64 of 64 sums left
blocks 1-4 (0x10000-0x4687d): agree, 64 of 64 sums left in each
DIFFERS: changes found in 1 of 5 blocks
$ blindsum check firmware.bin firmware.sig --ignore 0x100-0x107
ignored 0x100-0x107 (8 bytes in block 0): used 8 sums
block 0 (0x0-0xffff): agrees, 56 of 64 sums left
blocks 1-4 (0x10000-0x4687d): agree, 64 of 64 sums left in each
AGREES: any change to up to 56 bytes of a block would have been caught, apart from ignored ones
```

The image is cut into blocks, which count from 0, and the signature has a number of sums for each.
Each ignored byte uses up one of its block's sums. A change to the block's other bytes is always
caught if it touches no more of them than there are sums left, and a larger accidental change is
very likely to be. A block with no sums left is reported as unchecked.

### Options
In both commands, the image can be `-`, for standard input.

`blindsum sign IMAGE -o SIGNATURE` saves a signature, which by default is 0.4% of the image's size.
It replaces an older signature or an empty file, but no other file.
- `-s`, `--sums N` sets the sums for each block, from 1 to 65535, and no more than the block's size.
  The default is 64. Choose more than the number of bytes that anyone will ignore in one block. To
  locate changes, add two sums for each byte to be found in a block.
- `-b`, `--block-size SIZE` sets the size of a block, up to 128M. The default is 64K, which is
  65,536 bytes.

`blindsum check IMAGE SIGNATURE` compares an image with a signature.
- `-i`, `--ignore RANGES` names the bytes to ignore. A range is a position (`0x1f0`), the first and
  last (`0x100-0x10f`), or the first and a length (`256+16`). Positions count from 0. For several,
  use commas or repeat the option.
- `-l`, `--locate` also shows which bytes changed, and what they were.
- `-w`, `--word N` makes `--locate` suggest ignoring whole words of N bytes. N is 1, 2, 4, 8 or 16.

| Exit code | Meaning |
|-|-|
| 0 | The image was signed, or every block agrees. |
| 1 | A block differs, or the image's size does. |
| 2 | The arguments are wrong, a file can't be read or written, the image changed while it was read, the stream to sign is empty, or the signature is damaged. |
| 3 | No block differs, but some are unchecked. |
| 101 or 102 | The program couldn't go on, as when it ran out of memory or file descriptors. This says nothing about the image. |

## Finding what changed
With `--locate`, the report shows the changed bytes, and suggests an `--ignore` for them:

```console
$ blindsum check firmware.bin firmware.sig --locate
block 0 (0x0-0xffff): differs, 64 of 64 sums left
blocks 1-4 (0x10000-0x4687d): agree, 64 of 64 sums left in each
changed 0x100-0x107 (8 bytes in block 0): was 39 0a 39 30 0a 39 31 0a, now 53 4e 2d 31 32 33 34 35
to ignore the located bytes, add: --ignore 0x100-0x107
DIFFERS: changes found in 1 of 5 blocks
```

Locating uses up no sums. The block still differs until you add the suggested `--ignore` to any that
you already gave.

A block's *limit* is half of its sums left, rounded down, which is 32 with the defaults. A block
that differs is located if other values for that many of its bytes or fewer, apart from ignored
ones, would make it agree. Otherwise none of its bytes is listed:

    not located in block 2: at least 33 bytes changed

A field's bytes that happen to equal the original's aren't listed, so the next unit may need a wider
range. With `--word N`, the suggestion names each word of N bytes that holds a located byte, apart
from bytes that you already ignore. Words count from the image's first byte, and the last may be
short. So above, `--word 16` would suggest `--ignore 0x100-0x10f`.

## What's proved, and what's tested
The proofs are about the code that the commands run, for any image, settings and ranges. They cover
runs that finish. Only the code that works out sums in vectors, reads a range or decodes a signature
is also proved not to crash.

### Proved
**Verdicts**, for an image of the signed size:
- If only ignored bytes changed, neither a block nor the image is said to differ.
- If other bytes of a block changed, and no more of them than it has sums left, both are.
- A block is unchecked exactly when it has no sums left, and then the image doesn't agree.
- The report prints those verdicts, the sums left and each range's cost. Its "up to N bytes" is the
  fewest sums that any block has left.
- The exit code is 0 exactly when the image agrees, and 1 exactly when it differs.

An image of another size gives exit code 1, and a command that starts and then fails gives 2.

**Ignoring bytes:**
- Each range that you type is read as just the bytes that it names, and none is dropped.
- Each of those bytes costs its block one sum, however often you name it, until none is left. While
  any is left, just those bytes are ignored.
- If ranges overlap, the one that starts first pays. The costs add up to the sums that were lost.

**Locating**, for an image of the signed size:
- Just the blocks that differ are located or said not to be, once and in order, by the rule above.
  That the old values would make a block agree is checked on every call.
- If a block's changes outside ignored bytes are within its limit, just those are found, with their
  true old and new values. If it differs and isn't located, more than that changed.
- The suggestion names just the located bytes, or their words as described here. It leaves out part
  of a word in exactly the blocks that are found to have no room.
- Following it makes each located block agree, and leaves every other block's result as it was.
- `--locate` only adds text before the verdict, and `--word` changes only the suggestion and the
  "no room" lines. Neither changes the exit code.

**Signatures:**
- An image gets the sums that "How it works" gives, however its bytes arrive.
- A signature reads back as it was written. One that's cut short or extended, has one changed byte
  or isn't exactly in the format is refused.

**Reading the image:**
- Each byte is summed once and in order, and a failed read is never taken for the end. Only `check`
  stops early, and only if the image is too long.
- An image that's opened as a regular file gets no signature or verdict unless it had the same size
  and time before and after the reading, and its name then led to no other file. Nothing else is
  ever signed as empty.
- `--locate` doesn't search a regular file that's confirmed to have another size.

**Your files:**
- `check` writes no file. `sign` only saves a whole signature at `--out`, and succeeds only if it
  has.
- It doesn't save if, after the reading, it recognizes the image at `--out`, or finds a device, or a
  file that's neither empty nor has a signature's header and size.
- It prints to a file only if that's empty, and succeeds only if it then has the signature's size.
- Once its arguments are read, it gives a message only if it has failed, and judged that safe both
  before and after.

The proofs assume that Stet delivers a file's bytes and shares work among cores correctly, though
the pieces' order is also checked on every run. They assume too that nobody changes a signature
while it's read, or an image in a way that goes unnoticed (see "An image that changes").

### Only tested
- The arguments other than ranges are read correctly, so `sign` uses your `--sums` and
  `--block-size`. Wrong arguments give exit code 2, and good input doesn't.
- The bytes come from the image that you named, and the reading hands back the sums and findings
  that it made.
- The rest of the report is right, including its offsets, block lists, counts and notes, the line
  for another size, and the wording and order of what `--locate` adds. So are the error messages
  and exit code 3.
- `--locate` is quick on a file of another size.
- A signature's own CRC-32 catches damage to four neighboring bytes. It should miss only about one
  other random change in four billion.
- `sign` recognizes the image at `--out`, even if it's piped in, and knows which paths are printed
  to. It judges rightly when a message, even the runtime's, would spoil a file.
- `sign` saves all of a signature or none of it, even if the power fails, unless it's printing.
- The signatures match those of a separate version in Python.

## Rare cases and limits

### Where a signature can go
`sign` never writes to a device, or over the image itself, even if that comes on standard input. But
a file that another program puts at `--out` during the save is replaced.

With `-o /dev/stdout`, it prints the signature to a pipe or an empty file, and a failed write can
then leave part of one. It refuses to print to a file that isn't empty, as by `>> old.sig`.

`--out` can't be a named pipe or `>(command)`. Both are refused with exit code 2, so write
`-o /dev/stdout | command`.

### An empty image
`sign` takes an empty regular file, named or by `<`. It refuses a pipe, a device or another stream
that gives no bytes, since its writer may have failed. `check` takes either.

Standard input counts as a stream even if it's a file, when that's open for writing too (`<> fw`) or
has been partly read already.

### An image that changes
If the image is a regular file, named or on standard input, and its size or modification time
changes while it's read, both commands say so and exit with 2. They do the same if its name leads to
any other file after the reading, even through a link, but not if it was only moved or removed.
There's then no report, and `--out` is left as it was.

They don't notice if:
- a change in place keeps the size and the time, or a writer pauses for the whole reading
- a pipe's writer dies after some bytes
- a device changes, or standard input that counts as a stream does
- another file takes the name of a device or a named pipe
- standard input is a SOCK_SEQPACKET socket, whose large packets are cut short. No shell sets that
  up.

### Messages that would spoil a file
If standard error leads to the image's file, or to a file that isn't empty and that `--out` leads
to, a `sign` that fails exits with 2 and no message, which would spoil that file. That has limits:
- Arguments that can't be read, such as an unknown option or `--sums 0`, name no files, so their
  message is always written.
- A pipe doesn't name its source, so `cat fw | blindsum sign - -o sig 2>> fw` can spoil fw.
- It has to be able to look up /dev/stderr, which takes /proc and a few free descriptors.

### Limits on locating
More changes than a block's limit can be made to look like fewer, though that's very unlikely by
accident.

Linux refuses an argument of over 128K, so cut a suggestion of more than some 10,000 ranges into
several `--ignore` options.

### No room for whole words
Each byte of a word costs a sum to ignore, and a block may have no room for that. The suggestion
then names just the located bytes in that block, if there are any. That happens in two cases:
- The block is located, and the words would use up all of its sums, which would leave it unchecked.
  Choose a smaller N, or sign with more sums.
- The block isn't located, and a neighbor's word would reach into it and cost it sums. That can't
  happen if the block size is a multiple of N.

Just before the suggestion, the report names each block in which that leaves out a byte of a word:

    no room for whole words in block 0
    no room for whole words in blocks 2-3

### Time and memory
Both commands read the image once, and keep about twice the signature's size in memory, and 1 KB for
each of `--sums`. With the defaults, a cached 1 GiB image takes 0.3 s on four cores with AVX-512, or
0.6 s with AVX2. More sums take proportionally longer, and blocks under 1K are slower too. Each
ignored byte takes a pass over its block's sums, which comes to 3.5 s for a block with the most sums
and nearly all of them used.

Locating also holds one block, a few MB of what's being read, and about 150 bytes for each byte that
it locates, until the report is printed at the end. With the defaults, it takes up to 0.6 ms for
each block that differs, on one core with AVX-512, or 0.8 ms with AVX2. So 1 GiB with a few changed
blocks takes about as long as a plain check, and 64 MiB in which every block differs takes under a
second. A block's time grows with its size times the bytes that changed, up to its limit. A block of
128M with 64 sums takes up to 1.2 s, and finding 32,767 bytes in one of 128K takes about 30 s. With
`--sums 4096`, it takes about a minute to find that nothing can be located in an unrelated 64 MiB.

A regular file of another size, named or by `<`, has nothing to locate, and takes no longer than a
plain check. But a stream's size is only known at its end, so `--locate` can be slow to say that it
differs. The same goes for a file that misstates its size, as those in /proc do, or whose size
can't be confirmed by a read at its end.

## How it works
The field is the integers modulo the prime p = 2013265921. The byte b[i] at position i of a block
has the point x[i] = 1234567895^i, and the block's sums, for j from 1 to N, are

    S[j] = (b[0] * x[0]^j + b[1] * x[1]^j + ...) mod p

Subtracting the signed sums from an image's leaves D[j], the sums of the changes alone. To ignore
position i, replace each D[j] with D[j+1] - x[i] * D[j]. That cancels whatever happened there, and
leaves one sum fewer. The block agrees if all that remain are 0. The file's format is at the top of
src/signature_file.stet.

The sums that remain are the syndromes of a Reed-Solomon code. To locate changes, the
Berlekamp-Massey algorithm finds the shortest recurrence that they follow. Its polynomial's roots
are the changed bytes' points, and the sums then give each change's size.

To read the code, start at src/main.stet, and go on to signing.stet and checking.stet. The main
promises are `image_verdict_is_right` in comparison.stet, `findings_are_true` in locator.stet and
`the_suggestion_works` in suggestion.stet, and `stet prove --list-claims` lists every claim.
