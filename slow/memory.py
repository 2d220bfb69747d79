#!/usr/bin/env python3
"""Measures memory, by hand: slow/memory.py PROGRAM

A run mustn't take more at its end than a third of the way through, whatever the workers and the reader do.
"""
import subprocess
import sys
import tempfile

sys.dont_write_bytecode = True
from measuring import is_level, measure

WINDOW = ",".join(str(min(i, 64 - i)) for i in range(64))

SAMPLE_COUNT = 60_000_000

# These are 40 million samples apart, so a leak of 2 bytes for each chunk is well over the limit.
EARLY = range(15_000_000, 20_000_000, 1_000_000)
LATE = range(55_000_000, 60_000_000, 1_000_000)
MAX_PEAK_KB = 14 << 10  # It's usually 7 to 10 MB.

# Each has a filter, what reads the output, and the exit code.
CASES = {
    "a fast worker": ("cat", "cat", 0),
    "a worker that's slow to start": ("sh -c 'sleep 5; exec cat'", "cat", 0),
    "a reader that's slow to start": ("cat", "{ sleep 5; cat; }", 0),
    "a worker that declines every chunk": ("stdbuf -oL cut -d ' ' -f 1", "cat", 1),
    "a worker that keeps exiting": ("head -n 200", "cat", 0),
    "a worker that keeps failing": ("sh -c 'head -n 200; exit 3'", "cat", 0),
    "a worker that says everything twice": ("sed p", "cat", 0),
}


def feed(pipe, start, end):
    subprocess.run(["seq", str(100_000_000 + start), str(100_000_000 + end - 1)], stdout=pipe, check=True)


def run_case(worker, reader, expected_code):
    with tempfile.TemporaryDirectory() as folder:
        options = f"--length 64 --hop 32 --window {WINDOW} --workers 2 --gaps {folder}/gaps.csv"
        line = f"{sys.argv[1]} {options} {worker} 2> /dev/null | {reader} | wc -l"
        run = measure(line, feed, SAMPLE_COUNT, EARLY, LATE)

    assert (run.code, int(run.printed)) == (expected_code, SAMPLE_COUNT), run
    return run


results = [is_level(name, run_case(*case), MAX_PEAK_KB) for name, case in CASES.items()]
sys.exit(0 if all(results) else "memory grew with the recording")
