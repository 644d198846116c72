#!/usr/bin/env python3
"""Locates changes in large images, and compares the report with one made from the bytes themselves.

With --slow, 64 MiB has to be located in under 10 seconds.
"""
import random

from helpers import IS_SLOW, run, sign

BLOCK = 65536
BLOCK_COUNT, TIME_LIMIT = (1024, 10) if IS_SLOW else (64, None)
rng = random.Random(1)


def check(image, *options):
    """Pipes the image in, and returns the exit code and the report's lines."""
    code, report, _ = run("check", "-", "sig", *options, input=image, timeout=TIME_LIMIT)
    return code, report.decode().splitlines()


def new_lines(image, *options):
    """Returns what --locate and its options add before the verdict, having checked the rest."""
    code, plain = check(image)
    located_code, lines = check(image, "--locate", *options)
    assert (located_code, lines[: len(plain) - 1], lines[-1]) == (code, plain[:-1], plain[-1])
    return lines[len(plain) - 1 : -1]


def changed(original, places):
    image = bytearray(original)
    for at in places:
        image[at] ^= rng.randrange(1, 256)
    return image


def runs(places, block_size):
    found = []
    for at in sorted(places):
        if found and found[-1][1] == at and at % block_size != 0:
            found[-1][1] += 1
        else:
            found.append([at, at + 1])
    return found


def spelled(start, end):
    return hex(start) if end == start + 1 else f"{hex(start)}-{hex(end - 1)}"


def expect_located(original, places, block_size, *options, suggested=None, no_room=()):
    image = changed(original, places)
    expected = []
    for start, end in runs(places, block_size):
        size = "1 byte" if end == start + 1 else f"{end - start} bytes"
        expected.append(
            f"changed {spelled(start, end)} ({size} in block {start // block_size}): "
            f"was {original[start:end].hex(' ')}, now {image[start:end].hex(' ')}"
        )
    for start, end in runs(no_room, len(image)):
        blocks = f"block {start}" if end == start + 1 else f"blocks {start}-{end - 1}"
        expected.append(f"no room for whole words in {blocks}")
    ranges = [spelled(start, end) for start, end in runs(suggested or places, len(image))]
    expected.append("to ignore the located bytes, add: --ignore " + ",".join(ranges))
    assert new_lines(image, *options) == expected

    # Linux limits one argument to 128K.
    ignores = ["--ignore=" + ",".join(ranges[i : i + 1000]) for i in range(0, len(ranges), 1000)]
    assert check(image, *ignores)[0] == 0


def words(places, word_size, image_size):
    starts = {at - at % word_size for at in places}
    return [at for start in starts for at in range(start, min(start + word_size, image_size))]


def in_every_block(size, count):
    """Chooses each block's first and last bytes, and others to make up the count."""
    return [
        start + at
        for start in range(0, size, BLOCK)
        for at in [0, BLOCK - 1, *rng.sample(range(1, BLOCK - 1), count - 2)]
    ]


# Every block differs, by as many bytes as can be located, by one more, and by nearly all.
original = rng.randbytes(BLOCK_COUNT * BLOCK)
sign("-", "-o", "sig", input=original)
expect_located(original, in_every_block(len(original), 32), BLOCK)
for image in [changed(original, in_every_block(len(original), 33)), bytes(len(original))]:
    assert new_lines(image) == [f"not located in blocks 0-{BLOCK_COUNT - 1}: at least 33 bytes changed in each"]

# Every block has room for 15 words of 4 bytes, and none for 15 words of 16.
places = in_every_block(len(original), 15)
expect_located(original, places, BLOCK, "--word", "4", suggested=words(places, 4, len(original)))
expect_located(original, places, BLOCK, "--word", "16", no_room=range(BLOCK_COUNT))

# The largest block, and a short one after it.
original = bytes((128 << 20) + 100)
sign("-", "-o", "sig", "--block-size", "128M", "--sums", "8", input=original)
expect_located(original, [0, 1 << 26, (128 << 20) - 2, (128 << 20) - 1, 128 << 20], 128 << 20)

# Many sums, and small blocks that don't line up with the pieces that are read.
original = rng.randbytes(300_000)
sign("-", "-o", "sig", "--block-size", "512K", "--sums", "4001", input=original)
expect_located(original, rng.sample(range(len(original)), 2000), 512 << 10)
sign("-", "-o", "sig", "--block-size", "7", "--sums", "2", input=original)
expect_located(original, range(6, len(original), 8), 7)

# Words that cross such blocks' ends.
sign("-", "-o", "sig", "--block-size", "7", "--sums", "7", input=original)
places = range(1, len(original), 8)
located_blocks = {at // 7 for at in places}
suggested = [at for at in words(places, 4, len(original)) if at // 7 in located_blocks]
no_room = {at // 7 for at in words(places, 4, len(original))} - located_blocks
expect_located(original, places, 7, "--word", "4", suggested=suggested, no_room=no_room)
