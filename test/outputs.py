#!/usr/bin/env python3
"""Signs into a real file by each kind of name and redirection, and looks at what it then holds."""
import itertools
import os

from helpers import SIGN, read, shell, signature_of, write


def outcome(script, before):
    """Puts bytes in the file "sig", runs a script, and returns its exit code and the file."""
    write("sig", before)
    code, _, _ = shell(script)
    return code, read("sig")


def expect_refusal(out, reason):
    code, _, message = shell(f"{SIGN_TO} {out}")
    assert code == 2 and reason in message, (out, code, message)


SIGN_TO = f"{SIGN} image -o"
IMAGE = b"firmware"
write("image", IMAGE)

new = signature_of(IMAGE)
olders = [signature_of(b""), signature_of(b"older"), signature_of(bytes(100_000))]

streams = [
    (1, "/dev/stdout"),
    (1, "/dev/fd/1"),
    (1, "//dev/./stdout"),
    (1, "/./dev//fd/1"),
    (2, "/dev/stderr"),
    (2, "/dev/fd/2"),
    (0, "/dev/stdin"),
    (3, "/dev/fd/3"),
]
for (number, out), redirection in itertools.product(streams, [">>", "<>"]):
    for shared in ["", f"2>&{number}", f"1>&{number}"]:
        script = f"{SIGN_TO} {out} {number}{redirection} sig {shared}"
        assert outcome(script, b"") == (0, new), script
        for older in olders:
            assert outcome(script, older) == (2, older), script

# A signature is printed to a pipe, but not onto an older one, and never goes to a device.
assert shell(f"{SIGN_TO} /dev/stdout | cat") == (0, new, b"")
write("sig", olders[1])
expect_refusal("/dev/stdout 1<> sig", b"would print onto an older signature")
expect_refusal("/dev/null", b"is a device")

# No pipe is written to unless it's a standard stream. The second is what >(command) gives.
os.mkfifo("fifo")
for out in ["fifo", "/dev/fd/3 3>&1 > /dev/null"]:
    expect_refusal(out, b"it's a pipe")

# These replace the file, wherever the output goes.
os.symlink("sig", "link")
for out in ["sig", "link", '"$PWD/sig"', '"/dev/..$PWD/sig"', "sig >> sig", "/dev/stdout > sig"]:
    for before in [b"", *olders]:
        assert outcome(f"{SIGN_TO} {out}", before) == (0, new), out

# These lead to standard output too, but can't be saved to.
os.symlink("/dev/stdout", "printer")
for out in ["printer", "/proc/self/fd/1", "/dev/../dev/stdout"]:
    for before in [b"", *olders]:
        assert outcome(f"{SIGN_TO} {out} >> sig", before) == (2, before), out

# The file is empty, but the next write to it begins where the last one ended.
code, _ = outcome(f"{{ echo text; : > sig; {SIGN_TO} /dev/stdout; }} > sig", b"")
assert code == 2
