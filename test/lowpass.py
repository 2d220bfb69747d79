#!/usr/bin/env python3
# Runs two tones through the sample filter, and checks that just the low one is left.
import math
import os
import subprocess
import sys

worker = os.path.join(os.path.dirname(os.path.abspath(__file__)), "..", "examples", "lowpass.py")
low = [10000 * math.sin(2 * math.pi * 0.013 * i) for i in range(20000)]
high = [10000 * math.sin(2 * math.pi * 0.31 * i) for i in range(20000)]
triangle = ",".join(str(min(i, 256 - i)) for i in range(256))

for window in [triangle, "hann"]:
    options = ["--length", "256", "--hop", "128", "--window", window, "--workers", "3", "--round"]

    output = subprocess.run(
        [os.environ["PROGRAM"], *options, sys.executable, worker, "0.1"],
        input="".join(f"{round(a + b)}\n" for a, b in zip(low, high)),
        stdout=subprocess.PIPE,
        text=True,
        check=True,
    ).stdout.split()

    assert len(output) == len(low), len(output)

    # The tones start and stop abruptly, so the filter rings for a chunk at each end.
    error = max(abs(int(found) - wanted) for found, wanted in list(zip(output, low))[256:-256])
    assert error < 100, f"a sample is off by {error}, which is over 1% of the tone"
