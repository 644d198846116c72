#!/usr/bin/env python3
"""Makes `sign` fail while its standard error leads to a real file, and looks at the files."""
import itertools
import os
import pty
import socket
import subprocess
import tempfile

from helpers import SIGN, read, shell, signature_of, write

TOP = os.getcwd()
FILES = {
    "fw": b"firmware " * 10,
    "other.bin": b"another image",
    "old.sig": signature_of(b"older"),
    "build.log": b"building\n",
    "empty": b"",
}


def outcome(script, files=FILES):
    """Runs a script on fresh files. Returns its exit code, its output and the files that changed."""
    os.chdir(tempfile.mkdtemp(dir=TOP))
    for name, before in files.items():
        write(name, before)
        os.link(name, f"hard-{name}")
        os.symlink(name, f"soft-{name}")
    os.symlink("loop", "loop")

    code, printed, message = shell(script)
    return code, printed + message, {name: read(name) for name in files if read(name) != files[name]}


for arguments in [
    "fw -o /dev/stdout >> fw 2>&1",
    "fw -o /dev/stdout 1<> fw 2>&1",
    "fw -o /dev/stderr 2>> fw",
    "fw -o /dev/stdout >> other.bin 2>&1",
    "fw -b 32 -o /dev/stdout >> old.sig 2>&1",
]:
    assert outcome(f"{SIGN} {arguments}") == (2, b"", {}), arguments

logged = {"build.log": b"building\nblindsum: --out is the image itself\n"}
assert outcome(f"{SIGN} fw -o fw 2>> build.log") == (2, b"", logged)

# Each way to give an image or an --out, as its argument, its redirection and the file that it means.
# Some mean no file, and can't even be looked up.
nowhere = [(path, "", None) for path in ["missing/x", "loop"]]
images = nowhere + [
    (argument.format(name), redirection.format(name), name)
    for name in ["fw", "old.sig", "empty"]
    for argument, redirection in [
        ("{}", ""),
        ("hard-{}", ""),
        ("soft-{}", ""),
        ("-", "< {}"),
        ("-", "<> {}"),
        ("/dev/stdin", "< {}"),
        ("/dev/fd/4", "4< {}"),
    ]
]
outs = nowhere + [
    (argument.format(name), redirection.format(name), name)
    for name in ["fw", "other.bin", "old.sig", "empty"]
    for argument, redirection in [("soft-{}", ""), ("/dev/stdout", ">> {}"), ("/dev/fd/3", "3<> {}")]
]

# Whatever goes wrong, the message is left out if it would spoil a file, and is given otherwise.
for (image, source, image_file), (out, target, out_file), settings in itertools.product(
    images, outs, ["", "-b 32"]
):
    script = f"{SIGN} {image} -o {out} {settings} {source} {target}"
    code, message, changed = outcome(script)
    if code == 0:
        continue
    assert (code, message[:10], changed) == (2, b"blindsum: ", {}), script

    for log in {image_file, out_file, "build.log"} - {None}:
        is_kept = log == image_file or (log == out_file and FILES[log] != b"")
        changed = {} if is_kept else {log: FILES[log] + message}
        assert outcome(f"{script} 2>> {log}") == (2, b"", changed), (script, log)

# The file only gets to --out during the reading, since the pipe can't hold all that's written first.
late = "{ head -c 2M /dev/zero; ln other.bin late; }"
assert outcome(f"{late} | {SIGN} - -o late 2>> other.bin") == (2, b"", {})

# The runtime has a message of its own if it runs out of descriptors as it puts more cores to work.
# That takes a larger image, and the count varies by machine.
with_larger_image = {**FILES, "fw": bytes(300_000)}
for count in range(8, 24):
    for arguments in ["fw -o new.sig 2>> fw", "fw -o hard-old.sig 2>> old.sig"]:
        script = f"""sh -c 'ulimit -n {count}; exec {SIGN} "$@"' - {arguments}"""
        _, printed, changed = outcome(script, with_larger_image)
        assert (printed, changed) == (b"", {}), (count, arguments)

# A message spoils nothing in a pipe at --out, or in a terminal or a socket that the image comes from.
refusal = b"blindsum: --sums (64) can't be more than --block-size (32)"
assert outcome(f"{SIGN} fw -o /dev/stderr -b 32") == (2, refusal + b"\n", {})
for ours, theirs in [pty.openpty(), [end.detach() for end in socket.socketpair()]]:
    command = f"{SIGN} - -o /dev/stdout -b 32"
    done = subprocess.run(command, shell=True, stdin=theirs, stdout=theirs, stderr=theirs)
    os.close(theirs)
    assert (done.returncode, os.read(ours, 1000).rstrip()) == (2, refusal)
