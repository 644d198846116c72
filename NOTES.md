# Notes

## Rules that must always hold
1. An image that changed only in the bytes that I ignore is never said to differ.
2. If no more of a block's other bytes changed than it has sums left, I'm told that it differs.
3. A block with no sums left is reported as unchecked, and never as agreeing.
4. An ignored byte costs one sum, in its own block only, however often I name it, and the report
   says what each exclusion cost.
5. A signature with one changed byte, or that's cut short or extended, is always refused, and one
   with other damage very likely is. An image of another size never passes.
6. A signature depends only on the image and my two settings, and not on the machine or on how the
   bytes arrived.
7. Signing never harms the image. No message from `sign` spoils it, or what `--out` already holds,
   unless the arguments can't be read or the file is only the source of a pipe.
8. When `sign` exits with 0 and `--out` leads to a file, that file holds one whole signature and
   nothing else. `sign` never leaves half a signature, except that a printed one may be left partial
   when the write fails, with exit code 2.
9. I get neither a signature nor a verdict for a regular file whose size or time changed while it
   was read, or whose name leads to another file after the reading. Standard input that can only be
   read as a stream doesn't count as a file.
10. With `--locate`, if from 1 to half as many of a block's bytes changed as it has sums left, apart
    from ignored ones, I'm shown exactly those, with their true old and new values, whatever
    happened to the ignored ones.
11. Neither `--locate` nor a valid `--word` ever changes a verdict, a cost or the exit code, and
    `--word` never changes which bytes are shown as changed.
12. The suggested `--ignore` names every located byte. With `--word`, it names their whole words,
    apart from ignored bytes, except in just the blocks that the report says have no room.
13. Whatever the image, adding the suggested `--ignore` makes every located block agree, and leaves
    each other block's result as it was.

## Other rules

### Checking
- A block with no sums left is unchecked even if all of its bytes are ignored.
- Exclusions are charged and listed in the order of their first bytes, whatever order they were
  given in.
- A range that reaches past the signed image's end is refused, and so is a decimal number with a
  leading 0, which may be a hex offset that lacks its 0x.
- An image of another size gets no report on its blocks, and differs even if the missing bytes are
  ignored.
- A short last block has as many sums as any other. An empty image has no blocks, and agrees.

### Locating
- The other values that make a block located have to be from 0 to 255, and for bytes that are inside
  the image.
- A run of changed bytes ends at a block's end, but the suggested `--ignore` joins neighbors across
  it.
- Neighboring blocks that aren't located share a line if their "at least" is the same, even if their
  sums left aren't.
- With `--word`, each block gets either all of its share of the words or just its located bytes,
  whatever its neighbors get. Its share includes any part of a word whose located byte is in another
  block. A block that's already unchecked has nothing to lose, so it gets its share.
- `--word 1` without `--locate` is refused, like any other `--word`.

### Signing
- A file at `--out` counts as an older signature if it has a valid header and just the size that the
  header gives, even if its sums are damaged. One that's cut short or extended has to be removed by
  hand.
- `--out` is judged before the image is read, and again just before the save.
- A pipe doesn't say which file its bytes come from. So if the image is piped in, `--out` is refused
  when it has the same bytes as the image.
- A socket that's both standard input and `--out` is refused as the image itself.
- A file that's spelled as a path under /dev or /sys, other than /dev/shm, is printed to, and not
  replaced. So `-o /dev/fd/3` can't replace an older signature, any more than `-o /dev/stdout` can.
- If a file has more than the signature after it's printed there, as when another program writes to
  it too, the exit code is 2, and what was printed stays.
- If the folder can't be synced after the save, the exit code is 2, though the whole new signature
  has replaced the older one.

### Messages from `sign`
- `sign` looks at where standard error leads both as it starts and after it has failed, and gives no
  message if either look finds the image or what `--out` holds. A device at `--out` never counts as
  empty. A terminal or a socket always gets the message, even if the image comes from it.
- If the first of those looks finds either, `sign` closes standard error, so even running out of
  memory gives no message, and an image that's named as /dev/stderr is refused.
