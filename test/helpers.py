"""What the Python scripts share. Each starts in an empty folder, with the program in $PROGRAM."""
import os
import subprocess
import sys

PROGRAM = os.environ["PROGRAM"]
SIGN = '"$PROGRAM" sign'

# slow/huge.sh passes this, with an optimized build, for larger images than the gate has time for.
IS_SLOW = sys.argv[1:] == ["--slow"]


def read(name):
    with open(name, "rb") as file:
        return file.read()


def write(name, contents):
    with open(name, "wb") as file:
        file.write(contents)


def run(*arguments, input=b"", timeout=None):
    """Runs the program, and returns its exit code, standard output and standard error."""
    done = subprocess.run([PROGRAM, *arguments], input=input, capture_output=True, timeout=timeout)
    return done.returncode, done.stdout, done.stderr


def shell(script):
    """The same for a shell script, which can redirect the program's streams."""
    done = subprocess.run(script, shell=True, stdin=subprocess.DEVNULL, capture_output=True)
    return done.returncode, done.stdout, done.stderr


def sign(*arguments, input=b""):
    """Runs a `sign` that has to succeed with no message, and returns what it printed."""
    code, printed, message = run("sign", *arguments, input=input)
    assert (code, message) == (0, b""), (arguments, code, message)
    return printed


def signature_of(image):
    write("source", image)
    return sign("source", "-o", "/dev/stdout")
