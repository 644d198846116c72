#!/usr/bin/env python3
"""Changes a real image while the built program is partway through reading it."""
import os
import shutil
import signal
import subprocess
import time

from helpers import PROGRAM, read, sign, signature_of, write

SIZE = 32 << 20
OLDER = signature_of(b"older")


def make_files():
    """Makes the image, a twin that has its size and time, and two links that lead to the image."""
    for folder in ["a", "b"]:
        shutil.rmtree(folder, ignore_errors=True)
        os.mkdir(folder)
        # It's sparse, so it takes no room. Its time is long past, so any write gives it another.
        with open(f"{folder}/image", "wb") as file:
            file.write(folder.encode())
            file.truncate(SIZE)
        os.utime(f"{folder}/image", (0, 0))
    link("a/image", "link")
    link("a", "current")


def link(target, name):
    os.symlink(target, "new-link")
    os.rename("new-link", name)


def append():
    with open("a/image", "ab") as file:
        file.write(b"xy")


def overwrite():
    with open("a/image", "r+b") as file:
        file.write(b"x")


def shrink():
    os.truncate("a/image", 100)


def move_and_append():
    append()
    os.rename("a/image", "b/moved")


def bytes_read(process):
    with open(f"/proc/{process.pid}/io") as file:
        return int(file.readline().removeprefix("rchar:"))


def try_with_change(arguments, change, log):
    """Returns the exit code and output, or None if the program was too quick to be caught."""
    make_files()
    write("older.sig", OLDER)
    stderr = open(log, "ab") if log else subprocess.PIPE
    with open("a/image", "rb") as image, subprocess.Popen(
        [PROGRAM, *arguments], stdin=image, stdout=subprocess.PIPE, stderr=stderr
    ) as process:
        # Neither wait reaps the process, so its count can be read even if it has ended.
        has_ended = os.WEXITED | os.WNOWAIT
        while bytes_read(process) < SIZE // 32:
            if os.waitid(os.P_PID, process.pid, has_ended | os.WNOHANG):
                break
            time.sleep(0.001)
        os.kill(process.pid, signal.SIGSTOP)
        os.waitid(os.P_PID, process.pid, has_ended | os.WSTOPPED)
        is_too_late = bytes_read(process) >= SIZE
        change()
        os.kill(process.pid, signal.SIGCONT)
        out, err = process.communicate()
    return None if is_too_late else (process.returncode, out, err)


def run_with_change(arguments, change, log=None):
    for _ in range(10):
        if result := try_with_change(arguments, change, log):
            return result
    raise AssertionError(f"it was never caught reading: {arguments}")


def commands(operand):
    check = ["check", operand, "image.sig"]
    return [["sign", operand, "-o", "older.sig"], check, [*check, "--locate"]]


def expect_refused(operand, change):
    name = "standard input" if operand == "-" else operand
    message = f'blindsum: "{name}": the image changed while it was read\n'
    for arguments in commands(operand):
        result = run_with_change(arguments, change)
        assert result == (2, b"", message.encode()), (change.__name__, arguments, result)
        assert read("older.sig") == OLDER


def expect_accepted(operand, change):
    for arguments in commands(operand):
        code, _, err = run_with_change(arguments, change)
        assert (code, err) == (0, b""), (change.__name__, arguments, code, err)
        assert read("older.sig") == (read("image.sig") if "sign" in arguments else OLDER)


make_files()
sign("a/image", "-o", "image.sig")

for change in [append, overwrite, shrink]:
    for operand in ["a/image", "-"]:
        expect_refused(operand, change)

# However the name comes to lead to the twin, the image is refused. Standard input has no name.
for operand in ["a/image", "link", "current/image"]:
    expect_refused(operand, lambda: os.rename("b/image", "a/image"))
expect_refused("a/image", lambda: link("../b/image", "a/image"))
expect_refused("a/image", lambda: (shutil.rmtree("a"), os.rename("b", "a")))
expect_refused("link", lambda: link("b/image", "link"))
expect_refused("current/image", lambda: link("b", "current"))
expect_accepted("-", lambda: os.rename("b/image", "a/image"))

# The name leads to no file, or to the same one in another way.
expect_accepted("a/image", lambda: os.remove("a/image"))
expect_accepted("link", lambda: os.rename("a/image", "b/moved"))
expect_accepted("a/image", lambda: (os.rename("a/image", "b/moved"), link("../b/moved", "a/image")))

# The image's file gets no message, even if it has lost its name by then.
for operand in ["a/image", "-"]:
    result = run_with_change(["sign", operand, "-o", "older.sig"], move_and_append, log="a/image")
    assert result == (2, b"", None), (operand, result)
    assert read("b/moved") == b"a".ljust(SIZE, b"\0") + b"xy", operand
