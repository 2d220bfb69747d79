#!/usr/bin/env python3
# Stops the built program in the middle of a write, and compares its output with its last gap.
import array
import fcntl
import os
import re
import resource
import signal
import subprocess
import termios
import time

command = [os.environ["PROGRAM"], "--length", "4", "--hop", "2", "--window", "0,1,2,1"]
command += ["--in", "in", "cat"]
lines = [f"{100000 + i}\n".encode() for i in range(200000)]
with open("in", "wb") as file:
    file.writelines(lines)


def before_last_gap(errors):
    [first] = re.findall(rb"gap in samples (\d+) to \d+: the run stopped early", errors)
    return b"".join(lines[: int(first)])


def wait_until_full(pipe):
    unread, before = array.array("i", [0]), 0
    while unread[0] == 0 or unread[0] != before:
        before = unread[0]
        time.sleep(0.3)
        fcntl.ioctl(pipe, termios.FIONREAD, unread)


# A signal arrives while a write waits for a reader that has stalled. No part of a sample may leave.
for read_size in [0, 10000, 70000]:
    process = subprocess.Popen(command, stdout=subprocess.PIPE, stderr=subprocess.PIPE, bufsize=0)
    output = b""
    while len(output) < read_size:
        output += process.stdout.read(read_size - len(output))

    wait_until_full(process.stdout)
    process.terminate()
    assert process.wait(30) == -signal.SIGTERM, process.returncode
    output += process.stdout.read()
    assert output == before_last_gap(process.stderr.read()), output[-20:]


# The disk fills up. It doesn't say how much of that write it kept, so the gap covers all of it.
def limit_file_size():
    signal.signal(signal.SIGXFSZ, signal.SIG_IGN)
    resource.setrlimit(resource.RLIMIT_FSIZE, (100000, 100000))


with open("out", "wb") as file:
    result = subprocess.run(command, stdout=file, stderr=subprocess.PIPE, preexec_fn=limit_file_size)

with open("out", "rb") as file:
    output = file.read()

assert result.returncode == 3, result
assert output == b"".join(lines)[:100000]
assert 0 <= len(output) - len(before_last_gap(result.stderr)) < 4096
