#!/usr/bin/env python3
"""Measures peak memory, by hand: slow/memory.py PROGRAM

A recording that's three times as long mustn't take more, whatever the workers and the reader do.
"""
import os
import subprocess
import sys
import tempfile

WINDOW = ",".join(str(min(i, 64 - i)) for i in range(64))
# The allocator keeps some freed pages, so even the short run has to be long enough to level off.
SHORT, LONG = 20_000_000, 60_000_000
NOISE_KB = 2048  # A leak of 2 bytes for each chunk would be more than this.

# Each has a filter, what reads the output, and the exit code.
CASES = {
    "a fast worker": ("cat", "cat", 0),
    "a worker that's slow to start": ("sh -c 'sleep 5; exec cat'", "cat", 0),
    "a reader that's slow to start": ("cat", "{ sleep 5; cat; }", 0),
    "a worker that declines every chunk": ("stdbuf -oL cut -d ' ' -f 1", "cat", 1),
    "a worker that keeps exiting": ("head -n 200", "cat", 0),
    "a worker that keeps failing": ("sh -c 'head -n 200; exit 3'", "cat", 0),
    "a worker that says everything twice": ("sed p", "cat", 0),
}


def peak_kb(count, worker, reader, expected_code):
    with tempfile.TemporaryDirectory() as folder:
        report = os.path.join(folder, "report")
        lines = subprocess.check_output(
            f"seq 100000000 {100000000 + count - 1}"
            f" | env time -q -f '%x %M' -o {report} {sys.argv[1]} --length 64 --hop 32"
            f" --window {WINDOW} --workers 2 --gaps {folder}/gaps.csv {worker} 2> /dev/null"
            f" | {reader} | wc -l",
            shell=True,
        )
        with open(report) as file:
            code, peak = map(int, file.read().split())

    assert (code, int(lines)) == (expected_code, count), (code, lines)
    return peak


has_grown = False
for name, case in CASES.items():
    short, long = peak_kb(SHORT, *case), peak_kb(LONG, *case)
    print(f"{name}: {short} KB, and then {long} KB", flush=True)
    has_grown |= long > short + NOISE_KB

sys.exit("memory grew with the recording" if has_grown else 0)
