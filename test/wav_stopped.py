#!/usr/bin/env python3
# Stops the built program while it writes a long WAV, and compares the file with its last gaps.
import os
import pathlib
import re
import resource
import signal
import subprocess
import sys
import time

sys.dont_write_bytecode = True
from wavs import floats, header, layout, wav

# The recording repeats these frames.
SAMPLES = [i * 1_000_003 - 2**31 for i in range(3 * 1001)]
SOUND = wav(3, 32, SAMPLES)[44:]
command = [os.environ["PROGRAM"], "--length", "512", "--hop", "512", "--window", ",".join(["3"] * 512)]
command += ["--out", "out.wav", "cat"]
out = pathlib.Path("out.wav")


# Returns how many frames the WAV has.
def check_sound(contents):
    found = floats(contents)
    repeats = len(found) // len(SAMPLES) + 1
    assert found == ([sample / 2**31 for sample in SAMPLES] * repeats)[: len(found)]
    return len(found) // 3


def check_stopped(errors):
    frame_count = check_sound(out.read_bytes())
    gaps = re.findall(r"gap in channel (\d), samples (\d+) to \d+: the run stopped early", errors.decode())
    assert gaps == [(channel, str(frame_count)) for channel in "123"], (errors, frame_count)
    assert frame_count > 0


# A signal arrives when some frames have been counted by the header, and more are in the file.
for number in [signal.SIGINT, signal.SIGTERM, signal.SIGKILL]:
    out.write_bytes(b"")
    process = subprocess.Popen(
        command,
        stdin=subprocess.PIPE,
        stderr=subprocess.PIPE,
        preexec_fn=lambda: signal.signal(signal.SIGINT, signal.SIG_DFL),
    )
    process.stdin.write(header(3, 32, 2**32 - 1))
    deadline = time.monotonic() + 120
    while out.stat().st_size < 18 << 20:
        assert time.monotonic() < deadline
        process.stdin.write(SOUND)

    process.send_signal(number)
    assert process.wait(30) == -number, process.returncode
    if number == signal.SIGKILL:
        contents = out.read_bytes()
        _, _, offset, size = layout(contents)
        assert check_sound(contents[: offset + size]) > 0
    else:
        check_stopped(process.stderr.read())

# The disk fills up within a frame.
result = subprocess.run(
    command,
    input=header(3, 32, 2**32 - 1) + SOUND * 100,
    stderr=subprocess.PIPE,
    preexec_fn=lambda: resource.setrlimit(resource.RLIMIT_FSIZE, (300_001, 300_001)),
)
assert result.returncode == 3, result
check_stopped(result.stderr)
