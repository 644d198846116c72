# Reviews

## 2027-01-09, at 51cd785
**No bug found.**

### What I tried
All of it was on the built program.
- 28,000 drawn images, against a separate model in Python that works from the bytes and not from
  sums. All 157,000 reports and exit codes matched, 45,000 of them after following the suggestion.
  They had blocks of 1 byte to 1M, short last blocks and words, changes and ranges on blocks' edges,
  overlapping ranges, blocks at and just past t, every `--word`, and both files and pipes.
- Odd values for `--word`, `--ignore` and `--block-size`, odd file names, and swapped operands.
- Links, folders, named pipes, sockets, files in /proc and /sys, closed, slow and non-blocking
  streams, a signature as the image, and `sign` piped into `check`.
- A signature cut short at each byte, and with each byte changed. All were refused.
- An image that's grown, shrunk or replaced during a check, or whose link is pointed elsewhere.
- Signals during the reading, a failed save, and three signers at once, one of them often killed.
  `--out` always held one whole signature.
- A word across the 4 GiB mark, 65,535 sums, one-byte blocks, and 840,000 ranges. Time and memory
  were in line with README.md.

### For the owner to decide
README.md or NOTES.md names each of these gaps, so I don't count them as bugs. The worst is first.
1. **`--word` can fall back to single bytes, and doesn't say so.** Sign 64K of zeros with the
   defaults, and set the 32-bit fields at 0x0, 0x100, ... 0xf00 to 100. `check -l -w 4` suggests
   `0x0,0x100,...`, just as it would without `--word`, and a unit with -100 in those fields then
   differs. With 15 fields in place of 16, it suggests words, and that unit agrees. With `-w 16`,
   four fields are enough. The ticket promises words with no exception, but here they would leave
   the block unchecked. Should the report say that it fell back? This is NOTES.md's open question.
2. **A failed pipe replaces a good signature.** `cat missing | blindsum sign - -o fw.sig` exits with
   0, prints nothing itself, and leaves an empty image's signature in place of the older one. A
   cut-off `zcat` does the same with part of an image. You've accepted that a writer's early death
   goes unnoticed. Should an empty pipe, at least, be refused?
3. **Another file can take the image's name during a check, and pass.** I renamed a wholly different
   file, of the same size and time, over the image while it was read, and got AGREES (exit code 0).
   Reproducible builds often give every image the same size and time. You've accepted this for a
   change to the file. Should another file at its name be refused anyway? An image that's given as
   `- <> fw` also gets AGREES if it's overwritten meanwhile, even though its time changes.
4. **With many sums, `--locate` on the wrong image is slow, and prints nothing until it ends.** For
   64 MiB signed with `--sums 4096`, a plain check of an unrelated image takes 1.4 s. With
   `--locate` it takes 54 s to say that no block was located. Is that acceptable?

### Harmless refusals
Both give exit code 2, and lose nothing.
- `sign fw -o >(gzip > sig.gz)` is refused, as is `-o /dev/fd/3` if that's a pipe of its own.
  README.md offers only `/dev/stdout`, but NOTES.md says that a path under /dev is a stream.
- `sign - -o /dev/stdout` says "--out is the image itself" if both streams are the same socket.

### What's called proved
In a scratch copy, I made four slips, and the claims of the commands were all still proved:
- The line for an image that's too short begins with AGREES. README.md called that line proved, but
  only its exit code is.
- `sign` uses one sum, whatever `--sums` says.
- Arguments that can't be read give exit code 1.
- The last line of `sum_image` drops the findings that it has just proved right.

None of these slips is in the program. The next commit lists all four as only tested.
