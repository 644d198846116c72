# blindsum

Makes a compact signature of a file, such as a firmware image, that can still verify it after you
name bytes to ignore. You needn't know those bytes when you sign, or have the original when you check.

Build it with `stet release -o out/blindsum`, and put out/ on your PATH.

```console
$ seq 50000 > firmware.bin
$ blindsum sign firmware.bin -o firmware.sig
$ printf SN-12345 | dd of=firmware.bin bs=1 seek=256 conv=notrunc status=none
$ blindsum check firmware.bin firmware.sig
block 0 (0x0-0xffff): differs, 64 of 64 sums left
blocks 1-4 (0x10000-0x4687d): agree, 64 of 64 sums left in each
DIFFERS: changes found in 1 of 5 blocks
$ blindsum check firmware.bin firmware.sig --ignore 0x100+8
ignored 0x100-0x107 (8 bytes in block 0): used 8 sums
block 0 (0x0-0xffff): agrees, 56 of 64 sums left
blocks 1-4 (0x10000-0x4687d): agree, 64 of 64 sums left in each
AGREES: any change to up to 56 bytes of a block would have been caught, apart from ignored ones
```

Each block of the image gets a number of sums, and each ignored byte uses up one of its block's. If
a block has r sums left, a change to r or fewer of its other bytes is always caught. A larger
accidental change is very likely to be. A block with no sums left is reported as unchecked.

It detects accidents, and not attacks: someone who can change more than r bytes can make the sums
come out right. Nor does it hide anything, since the ignored bytes' old values can be worked out
from the signature.

## Commands
The image can be `-`, for standard input.

`blindsum sign IMAGE -o SIGNATURE` saves a signature. It replaces an older signature or an empty
file, but no other file, and no device. With the defaults, a signature is 0.4% of the image's size.
- `-s`, `--sums N`: the sums for each block, from 1 to 65535, and no more than the block's size. The
  default is 64. Choose more than the number of bytes that anyone will ignore in one block.
- `-b`, `--block-size SIZE`: up to 128M. The default is 64K, which is 65,536 bytes.

`blindsum check IMAGE SIGNATURE` compares an image with a signature.
- `-i`, `--ignore RANGES`: a position (`0x1f0`), the first and last (`0x100-0x10f`), or the first
  and a length (`256+16`). Positions count from 0. Use commas, or repeat the option, for several.

| Exit code | Meaning |
|-|-|
| 0 | The image was signed, or every block agrees. |
| 1 | A block differs, or the image's size does. |
| 2 | The arguments are wrong, a file can't be read or written, or the signature is damaged. |
| 3 | No block differs, but some are unchecked. |

Both commands stream the image, and keep about twice the signature's size in memory. With the
defaults, a cached 1 GiB image takes 0.3 s on four cores with AVX-512, or 0.6 s with AVX2. More sums
take proportionally longer.

## How it works
The field is the integers modulo the prime p = 2013265921. The byte b[i] at position i of a block
has the point x[i] = 1234567895^i, and the block's sums, for j from 1 to N, are

    S[j] = (b[0] * x[0]^j + b[1] * x[1]^j + ...) mod p

Subtracting the signed sums from an image's leaves D[j], the sums of the changes alone. To ignore
position i, replace each D[j] with D[j+1] - x[i] * D[j]. That cancels whatever happened there, and
leaves one sum fewer. The block agrees if all that remain are 0. The file's format is at the top of
src/signature_file.stet.

## What's proved, and what's tested
Proved, for any block, given its two lists of sums as the formula defines them and the positions to
ignore in it (`judge` and `verdicts_are_right`, in src/blind.stet):
- If only ignored bytes changed, the block is never said to differ.
- If other bytes changed, and no more of them than there are sums left, it's said to differ.
- It's unchecked exactly when it has no sums left.

Also proved:
- A plain version of the sums follows the formula.
- Given the blocks' verdicts, the image agrees only if every block does, and differs if any does.
- No bytes can crash the decoder of signatures, and no text the parser of ranges.

Only tested:
- The vector code that works out the sums, and the joining of pieces into blocks. They're compared
  with the plain version, and with a separate one in Python.
- Turning ranges into each block's positions and costs, and gathering the blocks' verdicts, against
  a model that compares the bytes themselves.
- The report, the exit codes, and refusing a damaged signature or an image of another size.
- That signing leaves an image alone, and saves all of a signature or none of it, even if the
  power fails.
