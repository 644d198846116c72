# Reviews

## 2027-01-09, at 51cd785
**No bug found.**

### What I tried
All of it was on the built program.
- 28,000 drawn images, against a separate model in Python that works from the bytes and not from
  sums. All 157,000 reports and exit codes matched, 45,000 of them after following the suggestion.
  They had blocks of 1 byte to 1M, short last blocks and words, changes and ranges on blocks' edges,
  overlapping ranges, blocks at and just past t, every `--word`, and both files and pipes.
- Odd values for `--word`, `--ignore` and `--block-size`, odd file names, and swapped operands.
- Links, folders, named pipes, sockets, files in /proc and /sys, closed, slow and non-blocking
  streams, a signature as the image, and `sign` piped into `check`.
- A signature cut short at each byte, and with each byte changed. All were refused.
- An image that's grown, shrunk or replaced during a check, or whose link is pointed elsewhere.
- Signals during the reading, a failed save, and three signers at once, one of them often killed.
  `--out` always held one whole signature.
- A word across the 4 GiB mark, 65,535 sums, one-byte blocks, and 840,000 ranges. Time and memory
  were in line with README.md.

### For the owner to decide
README.md or NOTES.md names each of these gaps, so I don't count them as bugs. The worst is first.
1. **`--word` can fall back to single bytes, and doesn't say so.** Sign 64K of zeros with the
   defaults, and set the 32-bit fields at 0x0, 0x100, ... 0xf00 to 100. `check -l -w 4` suggests
   `0x0,0x100,...`, just as it would without `--word`, and a unit with -100 in those fields then
   differs. With 15 fields in place of 16, it suggests words, and that unit agrees. With `-w 16`,
   four fields are enough. The ticket promises words with no exception, but here they would leave
   the block unchecked. Should the report say that it fell back? This is NOTES.md's open question.
2. **A failed pipe replaces a good signature.** `cat missing | blindsum sign - -o fw.sig` exits with
   0, prints nothing itself, and leaves an empty image's signature in place of the older one. A
   cut-off `zcat` does the same with part of an image. You've accepted that a writer's early death
   goes unnoticed. Should an empty pipe, at least, be refused?
3. **Another file can take the image's name during a check, and pass.** I renamed a wholly different
   file, of the same size and time, over the image while it was read, and got AGREES (exit code 0).
   Reproducible builds often give every image the same size and time. You've accepted this for a
   change to the file. Should another file at its name be refused anyway? An image that's given as
   `- <> fw` also gets AGREES if it's overwritten meanwhile, even though its time changes.
4. **With many sums, `--locate` on the wrong image is slow, and prints nothing until it ends.** For
   64 MiB signed with `--sums 4096`, a plain check of an unrelated image takes 1.4 s. With
   `--locate` it takes 54 s to say that no block was located. Is that acceptable?

### Harmless refusals
Both give exit code 2, and lose nothing.
- `sign fw -o >(gzip > sig.gz)` is refused, as is `-o /dev/fd/3` if that's a pipe of its own.
  README.md offers only `/dev/stdout`, but NOTES.md says that a path under /dev is a stream.
- `sign - -o /dev/stdout` says "--out is the image itself" if both streams are the same socket.

### What's called proved
In a scratch copy, I made four slips, and the claims of the commands were all still proved:
- The line for an image that's too short begins with AGREES. README.md called that line proved, but
  only its exit code is.
- `sign` uses one sum, whatever `--sums` says.
- Arguments that can't be read give exit code 1.
- The last line of `sum_image` drops the findings that it has just proved right.

None of these slips is in the program. The next commit lists all four as only tested.

## 2027-01-09, second review, at 21aaec8
**Two bugs, and neither gives a wrong verdict.** I saw each in both `stet build`'s program and
`stet release`'s.

### Bugs
1. **`sign` damages the image if standard error leads to it too.** It takes an unusual command, such
   as trying to append a signature to its own image with all output redirected.
   - Input: `seq 50000 > fw; blindsum sign fw -o /dev/stdout >> fw 2>&1`. `-o /dev/stderr 2>> fw`
     does the same.
   - Right answer: exit code 2, with fw as it was. NOTES.md's rule 7 says that signing never harms
     the image, and an older signature is kept safe from this very redirection.
   - What it did: it exited with 2, and appended the 36 bytes of "blindsum: --out is the image
     itself" to fw, which then differs from its signature. With `1<> fw 2>&1`, the message overwrote
     fw's first 36 bytes, so those were lost.
   - Messages spoil other files that it refuses to print onto, too: `>> other.bin 2>&1`, and
     `>> old.sig 2>&1` if old.sig is also the image, or if the settings are wrong (`-b 32`).
2. **`--locate` takes minutes to say only that a file has another size.** An inserted byte, or the
   next release checked against the last one's signature, is enough.
   - Input:

         head -c 256M /dev/urandom > fw
         { printf X; cat fw; } > unit
         blindsum sign fw -o fw.sig --sums 4096
         blindsum check unit fw.sig --locate

   - Right answer: "DIFFERS: the image is longer than the signed one, …", in no more than the 5 s
     that it takes without `--locate`. NOTES.md says that an image of another size gets no report on
     its blocks, so there's nothing to locate, and a regular file's size is known from the start.
   - What it did: it printed that same one line after 198 s. With the defaults, an unrelated 4 GiB
     image that's 512 bytes short took 30 s, against 1.5 s. This isn't item 4 above, where the size
     is right and the time goes into lines of the report.

### What I tried
I left the drawn images to the first review, and used the release that README.md says to build.
- 75 ways to name or redirect the files, in both builds, comparing every file before and after:
  `..` behind a linked or missing folder, dangling and looping links, trailing slashes, /dev/fd and
  /proc/self, names of 255 bytes or that aren't UTF-8, and closed streams. That found bug 1.
- 4,858 runs with a failed system call, injected by strace, in both commands. None gave a wrong
  signature or verdict, or harmed a file.
- One, three and four cores, and valgrind's processor, which lacks AVX-512. The signatures matched.
- A signature of 4.6 GB, saved, printed, checked and used to locate. Memory was twice its size.
- Headers that promise images of up to 2^64 - 1 bytes, from files and pipes. All were refused.
- Sockets and packet pipes, a connection that's reset, a file made to look like a block device, file
  times from 1901 to 2440, stopping and continuing, `nohup`, and joined or repeated options.
- Changes built to cancel. With one sum, four distances in a 64K block let two changed bytes pass,
  as when bytes 0 and 22,437 go from 187 and 0 to 0 and 203. The report promises only one byte
  there, and a second sum catches it.

### Smaller things, which I don't count as bugs
- If the folder's sync fails after the save, `sign` exits with 2, though the whole new signature has
  replaced the older one.
- With too little memory or too few descriptors (`ulimit -n 12`), the exit code can be 101 or 102,
  which README.md's table doesn't have.
- If standard input is a SOCK_SEQPACKET socket, large packets are cut short without warning, and
  `sign` exits with 0. No shell sets that up, and pipes and stream sockets are read whole.
