#!/usr/bin/env python3
"""Makes `sign` fail while its standard error leads to a real file, and looks at the files."""
import os
import subprocess

SIGN = '"$PROGRAM" sign'
FILES = {
    "fw": b"".join(b"%d\n" % n for n in range(1, 50_001)),
    "other.bin": b"another image",
    "old.sig": subprocess.check_output(f"echo older | {SIGN} - -o /dev/stdout", shell=True),
    "build.log": b"building\n",
}


def contents(name):
    with open(name, "rb") as file:
        return file.read()


def run(script):
    """Runs a script on fresh files. Returns its exit code, its output and the files that changed."""
    for name, before in FILES.items():
        with open(name, "wb") as file:
            file.write(before)
    done = subprocess.run(script, shell=True, stdin=subprocess.DEVNULL, capture_output=True)
    changed = {name: contents(name) for name in FILES if contents(name) != FILES[name]}
    return done.returncode, done.stdout + done.stderr, changed


for arguments in [
    "fw -o /dev/stdout >> fw 2>&1",
    "fw -o /dev/stdout 1<> fw 2>&1",
    "fw -o /dev/stderr 2>> fw",
    "fw -o /dev/stdout >> other.bin 2>&1",
    "fw -b 32 -o /dev/stdout >> old.sig 2>&1",
]:
    assert run(f"{SIGN} {arguments}") == (2, b"", {}), arguments

logged = {"build.log": b"building\nblindsum: --out is the image itself\n"}
assert run(f"{SIGN} fw -o fw 2>> build.log") == (2, b"", logged)
