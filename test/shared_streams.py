#!/usr/bin/env python3
# Points --gaps at each standard stream, whatever that's connected to and by each of its names.
# The recording and the output may never get a row, and the list may never lose one.
import itertools
import os
import sys

sys.dont_write_bytecode = True
from harness import enter_new_folder, make_links, names_of, shell

RECORDING = b"1\n2\n3\n4\n"
OUTPUT = b"1\nnan\n3\n4\n"
MESSAGES_AND_LIST = (
    b"first,last,reason\n"
    b"overlap-add: gap in samples 1 to 1: the worker skipped the chunk\n"
    b"1,1,the worker skipped the chunk\n"
)
COMMAND = 'exec "$PROGRAM" --length 1 --hop 1 --window 1 --gaps {} grep -v "^@1 "'
STREAMS = ["stdin", "stdout", "stderr"]

# The exit code, and what each stream holds afterward.
EXPECTED = {
    "stdin": (2, RECORDING, b"", b"overlap-add: --gaps is one of the inputs\n"),
    "stdout": (2, RECORDING, b"", b"overlap-add: --gaps is the file that the samples go to\n"),
    "stderr": (1, b"", OUTPUT, MESSAGES_AND_LIST),
}


# Returns the ends to read and to write.
def connect(kind, name):
    if kind == "pipe":
        return os.pipe()
    if kind == "named pipe":
        os.mkfifo(name)
    reader = os.open(name, os.O_RDONLY | os.O_CREAT | os.O_NONBLOCK)
    os.set_blocking(reader, True)
    return reader, os.open(name, os.O_WRONLY)


def names_of_stream(stream, kind):
    names = [f"/dev/{stream}", f"/dev/fd/{STREAMS.index(stream)}", "device.link"]
    return names if kind == "pipe" else names + names_of(stream)


for stream, kind in itertools.product(STREAMS, ["file", "named pipe", "pipe"]):
    for gaps in names_of_stream(stream, kind):
        enter_new_folder({})
        readers, writers = zip(*(connect(kind, name) for name in STREAMS))
        make_links(stream)
        os.symlink(f"/dev/{stream}", "device.link")
        os.write(writers[0], RECORDING)
        os.close(writers[0])

        result = shell(COMMAND.format(gaps), stdin=readers[0], stdout=writers[1], stderr=writers[2])
        for writer in writers[1:]:
            os.close(writer)

        found = (result.code, *(open(reader, "rb").read() for reader in readers))
        assert found == EXPECTED[stream], (gaps, stream, kind, found)

# A terminal only shows what it's given, so it can be shared.
enter_new_folder({"rec": RECORDING})
_screen, terminal = os.openpty()
shown = shell(f"cat rec | {COMMAND.format('/dev/stdout')}", stdout=terminal, stderr=terminal)
assert shown.code == 1, shown
