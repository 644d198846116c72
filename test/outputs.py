#!/usr/bin/env python3
"""Signs into a real file by each kind of name and redirection, and looks at what it then holds."""
import itertools
import os
import subprocess


def signature(image):
    with open("source", "wb") as file:
        file.write(image)
    return subprocess.check_output([os.environ["PROGRAM"], "sign", "source", "-o", "/dev/stdout"])


def sign(script, before):
    """Puts bytes in the file "sig", runs a script, and returns its exit code and the file."""
    with open("sig", "wb") as file:
        file.write(before)
    code = subprocess.run(["sh", "-c", script], capture_output=True).returncode
    with open("sig", "rb") as file:
        return code, file.read()


SIGN = '"$PROGRAM" sign image -o'
IMAGE = b"firmware"
with open("image", "wb") as file:
    file.write(IMAGE)

new = signature(IMAGE)
olders = [signature(b""), signature(b"older"), signature(bytes(100_000))]

streams = [
    (1, "/dev/stdout"),
    (1, "/dev/fd/1"),
    (1, "//dev/./stdout"),
    (1, "/./dev//fd/1"),
    (2, "/dev/stderr"),
    (2, "/dev/fd/2"),
    (0, "/dev/stdin"),
    (3, "/dev/fd/3"),
]
for (number, out), redirection in itertools.product(streams, [">>", "<>"]):
    for shared in ["", f"2>&{number}", f"1>&{number}"]:
        script = f"{SIGN} {out} {number}{redirection} sig {shared}"
        assert sign(script, b"") == (0, new), script
        for older in olders:
            assert sign(script, older) == (2, older), script

# These replace the file, wherever the output goes.
os.symlink("sig", "link")
for out in ["sig", "link", '"$PWD/sig"', '"/dev/..$PWD/sig"', "sig >> sig", "/dev/stdout > sig"]:
    for before in [b"", *olders]:
        assert sign(f"{SIGN} {out}", before) == (0, new), out

# These lead to standard output too, but can't be saved to.
os.symlink("/dev/stdout", "printer")
for out in ["printer", "/proc/self/fd/1", "/dev/../dev/stdout"]:
    for before in [b"", *olders]:
        assert sign(f"{SIGN} {out} >> sig", before) == (2, before), out

# The file is empty, but the next write to it begins where the last one ended.
code, _ = sign(f"{{ echo text; : > sig; {SIGN} /dev/stdout; }} > sig", b"")
assert code == 2
