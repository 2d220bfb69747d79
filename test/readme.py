#!/usr/bin/env python3
# Runs the examples in README.md as they're shown, and checks that the WAV has lost just its whistle.
import math
import os
import pathlib
import re
import subprocess
import sys

sys.dont_write_bytecode = True
from harness import read, shell
from wavs import floats

project = pathlib.Path(__file__).resolve().parent.parent
os.symlink(project / "examples", "examples")
os.mkdir("out")
os.symlink(os.environ["PROGRAM"], "out/overlap-add")

# A command follows `$`, and may go on after a backslash. The indented lines below are what it prints.
examples = re.findall(r"^    \$ ((?:.*\\\n)*.*)\n((?:    [^$\n].*\n)*)", (project / "README.md").read_text(), re.M)
for command, shown in examples:
    printed = shell(command, stderr=subprocess.STDOUT).output.decode()
    assert printed == re.sub(r"^    ", "", shown, flags=re.M), (command, printed)

found = floats(read("tmp/filtered.wav"), rate=48000)
low = [0.25 * math.sin(2 * math.pi * tone * frame / 48000) for frame in range(96000) for tone in [440, 660]]
assert len(found) == len(low), len(found)

# The tones start and stop abruptly, so the filter rings for a chunk at each end.
error = max(abs(a - b) for a, b in list(zip(found, low))[2048:-2048])
assert error < 0.0025, f"a sample is off by {error}, which is over 1% of the tone"
