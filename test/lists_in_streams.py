#!/usr/bin/env python3
# Sends the list of gaps to standard output or error, by each name and each kind of redirection.
# What's there afterward has to be just what `cat` would have left, among the shell's own writes.
import itertools
import os
import pathlib
import resource
import socket
import subprocess
import sys
import tempfile

sys.dont_write_bytecode = True
from wavs import wav

HEADING, ROW = b"first,last,reason\n", b"1,1,the worker skipped the chunk\n"
MESSAGE = b"overlap-add: gap in samples 1 to 1: the worker skipped the chunk\n"
COMMAND = '"$PROGRAM" --length 1 --hop 1 --window 1 --in rec --out out --gaps {} grep -v "^@1 "'

# Each has the stream's names, how to send it to the file, and whether the messages go there too.
STDOUT, STDERR = ["/dev/stdout", "/dev/fd/1"], ["/dev/stderr", "/dev/fd/2"]
STREAMS = [(STDOUT, "1{} all", False), (STDERR, "2{} all", True), (STDOUT + STDERR, "1{} all 2>&1", True)]


def enter_new_folder():
    os.chdir(tempfile.mkdtemp(dir=top))
    pathlib.Path("rec").write_bytes(wav(1, 16, [1, 2, 3]))
    pathlib.Path("all").write_bytes(b"an earlier list\n" * 20)
    os.symlink("all", "link")
    os.link("all", "hard")


def left_by(command, descriptor, redirection):
    enter_new_folder()
    steps = [f"echo before >&{descriptor}", command, f"echo between >&{descriptor}", command, f"echo after >&{descriptor}"]
    subprocess.run(["bash", "-c", f"{{ {'; '.join(steps)}; }} {redirection}"], capture_output=True, timeout=60)
    return pathlib.Path("all").read_bytes()


top = os.getcwd()
for (names, form, has_messages), operator in itertools.product(STREAMS, [">", ">>", "<>"]):
    descriptor, redirection = form[0], form.format(operator)
    pathlib.Path(top, "list").write_bytes(HEADING + MESSAGE * has_messages + ROW)
    expected = left_by(f"cat ../list >&{descriptor}", descriptor, redirection)
    for name in names + ["all", "link", "hard"]:
        found = left_by(COMMAND.format(name), descriptor, redirection)
        assert found == expected, (name, redirection, found)

# Standard output may also be a pipe or a socket.
enter_new_folder()
command = ["bash", "-c", COMMAND.format("/dev/stdout")]
result = subprocess.run(command, capture_output=True, timeout=60)
assert (result.returncode, result.stdout, result.stderr) == (1, HEADING + ROW, MESSAGE), result

ours, theirs = socket.socketpair()
assert subprocess.run(command, stdout=theirs, stderr=subprocess.DEVNULL, timeout=60).returncode == 1
theirs.close()
assert ours.makefile("rb").read() == HEADING + ROW

# Wherever it fills up, the earlier lists stay, and the run says that its own is incomplete.
for room in [0, 5, len(HEADING), len(HEADING) + 5]:
    enter_new_folder()
    earlier = pathlib.Path("all").read_bytes()
    limit = len(earlier) + room
    with open("all", "ab") as file:
        result = subprocess.run(
            command,
            stdout=file,
            stderr=subprocess.PIPE,
            preexec_fn=lambda: resource.setrlimit(resource.RLIMIT_FSIZE, (limit, limit)),
            timeout=60,
        )

    assert result.returncode == 3 and b"incomplete" in result.stderr, result
    assert pathlib.Path("all").read_bytes() == (earlier + HEADING + ROW)[:limit]
