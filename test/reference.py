#!/usr/bin/env python3
"""Compares the built program's signatures with ones made from README.md's description."""
import random
import struct
import zlib

from helpers import read, sign, write

PRIME, GENERATOR = 2013265921, 1234567895


def weighted_sum(block, number):
    step, total = pow(GENERATOR, number, PRIME), 0
    for byte in reversed(block):
        total = (total * step + byte) % PRIME
    return total


def signature(image, block_size, count):
    out = bytearray(b"BLINDSUM" + struct.pack("<HHIQ", 1, count, block_size, len(image)))
    for start in range(0, len(image), block_size):
        block = image[start : start + block_size]
        for number in range(1, count + 1):
            out += struct.pack("<I", weighted_sum(block, number))
    return out + struct.pack("<I", zlib.crc32(out))


write("empty", b"")
rng = random.Random(1)
for image, block_size, count in [
    (b"", 65536, 64),
    (rng.randbytes(150_001), 65536, 64),
    (b"\xff" * 70_000, 65536, 64),
    (rng.randbytes(5000), 1, 1),
    (rng.randbytes(300_000), 1001, 17),
    (rng.randbytes(3_000_000), 1 << 27, 2),
    (rng.randbytes(50), 65535, 65535),
]:
    source = "-" if image else "empty"  # An empty pipe would be refused.
    sign(source, "-o", "sig", "-b", str(block_size), "-s", str(count), input=image)
    assert read("sig") == signature(image, block_size, count), (len(image), block_size, count)
