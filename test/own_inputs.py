#!/usr/bin/env python3
# Sends the output or the messages to each input, by each of its names and each way that a shell can.
# The command may then change nothing, and says why if it can. Any other place for them is fine.
import itertools
import os
import socket
import sys

sys.dont_write_bytecode = True
from harness import enter_new_folder, names_of, read_files, shell

FILES = {"rec": b"1\n2\n3\n4\n5\n", "win": b"0,1,2,1\n", "gaps": b"an earlier list\n", "other": b""}
COMMAND = '"$PROGRAM" --length 4 --hop 2 --gaps gaps {} sh -c "touch started; exec cat"'
ROLES = {"rec": "the recording", "win": "the window"}

# The ways to give each input, where {} is one of its names.
WAYS = {
    "rec": [
        "--window-file win --in {}",
        "--window 0,1,2,1 < {}",
        "--window-file win --in /dev/stdin < {}",
        "--window-file win --in /dev/fd/3 3< {}",
    ],
    "win": ["--in rec --window-file {}", "--window-file {} < rec", "--in rec --window-file /dev/stdin < {}"],
}
REDIRECTIONS = [">>", ">", "1<>"]


def leaves(line, code, messages, files, **streams):
    enter_new_folder(FILES)
    result = shell(line, **streams)
    assert (result.code, result.messages, read_files()) == (code, messages, files), (line, result, read_files())


for file, role in ROLES.items():
    message = f"overlap-add: standard output is the same file as {role}\n".encode()
    for way, name, redirection in itertools.product(WAYS[file], names_of(file), REDIRECTIONS):
        command = COMMAND.format(way.format(name))
        files = {**FILES, file: b""} if redirection == ">" else FILES
        leaves(f"{command} {redirection} {file}", 2, message, files)

        # If the messages go there, the exit code has to do.
        leaves(f"{command} {redirection} {file}.link 2>&1", 2, b"", files)
        leaves(f"{command} 2{redirection.lstrip('1')} {file} > other", 2, b"", files)

# Each way works with the output in another file. So does one that's only on an unused input.
STARTED = {**FILES, "started": b"", "gaps": b"first,last,reason\n"}
FILTERED = {**STARTED, "other": FILES["rec"]}
allowed = [way.format(file) for file in WAYS for way in WAYS[file]]
allowed += ["--window-file <(cat win) --in <(cat rec)", "--window-file win < <(cat rec)"]
allowed += ["--window-file win --in rec < other", "--window-file win --in rec <&-"]
for options, redirection in itertools.product(allowed, REDIRECTIONS):
    leaves(f"{COMMAND.format(options)} {redirection} other", 0, b"", FILTERED)

leaves(f"{COMMAND.format('--window-file win --in rec')} < other 2>> other > /dev/null", 0, b"", STARTED)

# Input and output may share what isn't an ordinary file.
from_stdin = COMMAND.format("--window-file win")
leaves(f"{from_stdin} < /dev/null > /dev/null", 0, b"", STARTED)
leaves(f"{COMMAND.format('--window-file win --in /dev/null')} > /dev/null", 0, b"", STARTED)

ours, theirs = socket.socketpair()
ours.sendall(FILES["rec"])
ours.shutdown(socket.SHUT_WR)
leaves(from_stdin, 0, b"", STARTED, stdin=theirs, stdout=theirs)
theirs.close()
assert ours.makefile("rb").read() == FILES["rec"]

keyboard, terminal = os.openpty()
os.write(keyboard, FILES["rec"] + b"\x04")
leaves(from_stdin, 0, b"", STARTED, stdin=terminal, stdout=terminal)
