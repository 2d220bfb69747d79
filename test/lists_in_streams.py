#!/usr/bin/env python3
# Sends the list of gaps to standard output or error, by each name and each kind of redirection.
# What's there afterward has to be just what `cat` would have left, among the shell's own writes.
import itertools
import resource
import socket
import sys

sys.dont_write_bytecode = True
from harness import enter_new_folder, names_of, read, shell
from wavs import wav

FILES = {"rec": wav(1, 16, [1, 2, 3]), "all": b"an earlier list\n" * 20}
HEADING, ROW = b"first,last,reason\n", b"1,1,the worker skipped the chunk\n"
MESSAGE = b"overlap-add: gap in samples 1 to 1: the worker skipped the chunk\n"
COMMAND = '"$PROGRAM" --length 1 --hop 1 --window 1 --in rec --out out --gaps {} grep -v "^@1 "'

# Each has the stream's names, how to send it to the file, and whether the messages go there too.
STDOUT, STDERR = ["/dev/stdout", "/dev/fd/1"], ["/dev/stderr", "/dev/fd/2"]
STREAMS = [(STDOUT, "1{} all", False), (STDERR, "2{} all", True), (STDOUT + STDERR, "1{} all 2>&1", True)]


def left_by(command, descriptor, redirection, files):
    enter_new_folder(files)
    steps = [f"echo before >&{descriptor}", command, f"echo between >&{descriptor}", command, f"echo after >&{descriptor}"]
    shell(f"{{ {'; '.join(steps)}; }} {redirection}")
    return read("all")


for (names, form, has_messages), operator in itertools.product(STREAMS, [">", ">>", "<>"]):
    descriptor, redirection = form[0], form.format(operator)
    with_list = {**FILES, "list": HEADING + MESSAGE * has_messages + ROW}
    expected = left_by(f"cat list >&{descriptor}", descriptor, redirection, with_list)
    for name in names + names_of("all"):
        found = left_by(COMMAND.format(name), descriptor, redirection, FILES)
        assert found == expected, (name, redirection, found)

# Standard output may also be a pipe or a socket.
enter_new_folder(FILES)
command = COMMAND.format("/dev/stdout")
result = shell(command)
assert result == (1, HEADING + ROW, MESSAGE), result

ours, theirs = socket.socketpair()
assert shell(command, stdout=theirs).code == 1
theirs.close()
assert ours.makefile("rb").read() == HEADING + ROW

# Wherever it fills up, the earlier lists stay, and the run says that its own is incomplete.
for room in [0, 5, len(HEADING), len(HEADING) + 5]:
    enter_new_folder(FILES)
    limit = len(FILES["all"]) + room
    result = shell(f"{command} >> all", preexec_fn=lambda: resource.setrlimit(resource.RLIMIT_FSIZE, (limit, limit)))
    assert result.code == 3 and b"incomplete" in result.messages, result
    assert read("all") == (FILES["all"] + HEADING + ROW)[:limit]
