#!/usr/bin/env python3
"""Changes a real image while the built program is partway through reading it."""
import os
import signal
import subprocess
import time

PROGRAM = os.environ["PROGRAM"]
SIZE = 32 << 20


def make_image():
    # It's sparse, so it takes no room. Its time is long past, so any write gives it another.
    with open("image", "wb") as file:
        file.truncate(SIZE)
    os.utime("image", (0, 0))


def append():
    with open("image", "ab") as file:
        file.write(b"xy")


def overwrite():
    with open("image", "r+b") as file:
        file.write(b"x")


def shrink():
    os.truncate("image", 100)


def move_and_append():
    append()
    os.rename("image", "moved")


def contents(name):
    with open(name, "rb") as file:
        return file.read()


def bytes_read(process):
    with open(f"/proc/{process.pid}/io") as file:
        return int(file.readline().removeprefix("rchar:"))


def run_with_change(arguments, change, stderr=subprocess.PIPE):
    """Returns the exit code and output, or None if the program was too quick to be caught."""
    make_image()
    with open("image", "rb") as image, subprocess.Popen(
        [PROGRAM, *arguments], stdin=image, stdout=subprocess.PIPE, stderr=stderr
    ) as process:
        # Neither wait reaps the process, so its count can be read even if it has ended.
        has_ended = os.WEXITED | os.WNOWAIT
        while bytes_read(process) < SIZE // 32:
            if os.waitid(os.P_PID, process.pid, has_ended | os.WNOHANG):
                break
            time.sleep(0.001)
        os.kill(process.pid, signal.SIGSTOP)
        os.waitid(os.P_PID, process.pid, has_ended | os.WSTOPPED)
        is_too_late = bytes_read(process) >= SIZE
        change()
        os.kill(process.pid, signal.SIGCONT)
        out, err = process.communicate()
    return None if is_too_late else (process.returncode, out, err)


make_image()
subprocess.run([PROGRAM, "sign", "image", "-o", "image.sig"], check=True)
older = subprocess.check_output([PROGRAM, "sign", "-", "-o", "/dev/stdout"], input=b"older")

for change in [append, overwrite, shrink]:
    for operand, name in [("image", "image"), ("-", "standard input")]:
        check = ["check", operand, "image.sig"]
        for arguments in [["sign", operand, "-o", "older.sig"], check, [*check, "--locate"]]:
            for _ in range(10):
                with open("older.sig", "wb") as file:
                    file.write(older)
                if result := run_with_change(arguments, change):
                    break

            message = f'blindsum: "{name}": the image changed while it was read\n'
            assert result == (2, b"", message.encode()), (change.__name__, arguments, result)
            assert contents("older.sig") == older

# The image's file gets no message, even if it has lost its name by then.
for operand in ["image", "-"]:
    for _ in range(10):
        with open("image", "ab") as log:
            result = run_with_change(["sign", operand, "-o", "new.sig"], move_and_append, log)
        if result:
            break

    assert result == (2, b"", None), (operand, result)
    assert contents("moved") == bytes(SIZE) + b"xy", operand
