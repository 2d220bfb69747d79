#!/usr/bin/env python3
# Points --gaps at each standard stream, whatever that's connected to and by each of its names.
# The recording and the output may never get a row, and the list may never lose one.
import itertools
import os
import subprocess
import sys
import tempfile

RECORDING = b"1\n2\n3\n4\n"
OUTPUT = b"1\nnan\n3\n4\n"
MESSAGES_AND_LIST = (
    b"first,last,reason\n"
    b"overlap-add: gap in samples 1 to 1: the worker skipped the chunk\n"
    b"1,1,the worker skipped the chunk\n"
)
STREAMS = ["stdin", "stdout", "stderr"]

# The exit code, and what each stream holds afterward.
EXPECTED = {
    "stdin": (2, RECORDING, b"", b"overlap-add: --gaps is one of the inputs\n"),
    "stdout": (2, RECORDING, b"", b"overlap-add: --gaps is the file that the samples go to\n"),
    "stderr": (1, b"", OUTPUT, MESSAGES_AND_LIST),
}


def command(gaps):
    options = ["--length", "1", "--hop", "1", "--window", "1", "--gaps", gaps]
    return [os.environ["PROGRAM"], *options, "grep", "-v", "^@1 "]


# Returns the ends to read and to write.
def connect(kind, name):
    if kind == "pipe":
        return os.pipe()
    if kind == "named pipe":
        os.mkfifo(name)
    reader = os.open(name, os.O_RDONLY | os.O_CREAT | os.O_NONBLOCK)
    os.set_blocking(reader, True)
    return reader, os.open(name, os.O_WRONLY)


def names_of(stream, kind):
    os.symlink(f"/dev/{stream}", "link to device")
    names = [f"/dev/{stream}", f"/dev/fd/{STREAMS.index(stream)}", "link to device"]
    if kind == "pipe":
        return names
    os.symlink(stream, "link")
    os.link(stream, "hard link")
    return names + [stream, "link", "hard link"]


def check(stream, kind, pick):
    os.chdir(tempfile.mkdtemp(dir=top))
    readers, writers = zip(*(connect(kind, name) for name in STREAMS))
    gaps = names_of(stream, kind)[pick]
    os.write(writers[0], RECORDING)
    os.close(writers[0])

    ends = {"stdin": readers[0], "stdout": writers[1], "stderr": writers[2]}
    code = subprocess.run(command(gaps), timeout=60, **ends).returncode
    for writer in writers[1:]:
        os.close(writer)

    found = (code, *(open(reader, "rb").read() for reader in readers))
    if found != EXPECTED[stream]:
        print(f"--gaps {gaps}, with {stream} a {kind}: {found}")
    return found == EXPECTED[stream]


top = os.getcwd()
name_counts = {"file": 6, "named pipe": 6, "pipe": 3}
results = [
    check(stream, kind, pick)
    for stream, kind in itertools.product(STREAMS, name_counts)
    for pick in range(name_counts[kind])
]

# A terminal only shows what it's given, so it can be shared.
_screen, terminal = os.openpty()
shown = subprocess.run(command("/dev/stdout"), input=RECORDING, stdout=terminal, stderr=terminal)
assert shown.returncode == 1, shown

sys.exit(0 if all(results) else f"{results.count(False)} of {len(results)} cases failed")
