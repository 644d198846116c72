#!/usr/bin/env python3
"""Checks files that don't have the signed size, which --locate mustn't make slower.

With --slow, the files have some 16 MiB.
"""
import os
import random
import resource

from helpers import IS_SLOW, read, shell, sign, write

SIZE, BLOCK = (16 << 20, "64K") if IS_SLOW else (140_000, "4K")
rng = random.Random(1)


def timed_check(arguments):
    """Returns the exit code and output, and the processor time, which other work hardly affects."""
    start = resource.getrusage(resource.RUSAGE_CHILDREN).ru_utime
    result = shell(f'"$PROGRAM" check {arguments}')
    return result, resource.getrusage(resource.RUSAGE_CHILDREN).ru_utime - start


def expect_only_size(image, operand):
    write("unit", image)
    plain, plain_seconds = timed_check(f"{operand} sig")
    located, seconds = timed_check(f"{operand} sig --locate")
    assert plain[0] == 1 and located == plain, (len(image), operand, located, plain)

    # In an optimized build, locating in every block takes over ten times as long as the check.
    assert seconds < 1.5 * plain_seconds + 0.1, (len(image), operand, seconds, plain_seconds)


original = rng.randbytes(SIZE)
write("fw", original)
assert sign("fw", "-o", "sig", "--sums", "4096", "-b", BLOCK) == b""
expect_only_size(b"X" + original, "unit")
expect_only_size(original[1:], "unit")
for size in [0, 1, SIZE - 1, SIZE + 1, rng.randrange(SIZE), SIZE + rng.randrange(1, SIZE)]:
    for operand in ["unit", "- < unit", "/dev/stdin < unit"]:
        expect_only_size(rng.randbytes(size), operand)

# These give their sizes as 0 and 4096. Whatever was signed, they get the same answers as their bytes.
for path in filter(os.path.exists, ["/proc/version", "/sys/devices/system/cpu/online"]):
    image = read(path)
    write("unit", image)
    for signed in [image, b"?" + image[1:], image[1:], image + b"?", b"", bytes(4096)]:
        write("fw", signed)
        assert sign("fw", "-o", "sig") == b""
        expected, _ = timed_check("unit sig --locate")
        assert (b"changed 0x0 " in expected[1]) == signed.startswith(b"?")
        for operand in [path, f"- < {path}"]:
            assert timed_check(f"{operand} sig --locate")[0] == expected, (operand, signed)
