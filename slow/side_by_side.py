#!/usr/bin/env python3
"""Times releases side by side, by hand: slow/side_by_side.py SECONDS ROUNDS OLD NEW...

Each filters that many seconds of sound in every job, and has to give the old one's bytes. The times
are only printed, since they depend on the machine. To see how much of a difference is noise, name
the old release twice.
"""
import hashlib
import math
import os
import pathlib
import random
import statistics
import subprocess
import sys
import tempfile
import time

sys.dont_write_bytecode = True
sys.path.insert(0, os.path.join(os.path.dirname(os.path.abspath(__file__)), "..", "test"))
from wavs import header

OPTIONS = "--length 1024 --hop 512 --window hann --workers 4"
JOBS = {
    "WAV to WAV": "--in rec.wav --out out cat",
    "WAV to text": "--in rec.wav cat > out",
    "text to text": "--in rec.txt cat > out",
}


def write_recordings(folder, seconds):
    """They repeat a second of a tone with noise, in 16-bit stereo at 48 kHz."""
    rng = random.Random(1)
    samples = [round(12000 * math.sin(i // 2 * math.tau / 100)) + rng.randint(-2000, 2000) for i in range(96000)]
    sound = b"".join(sample.to_bytes(2, "little", signed=True) for sample in samples) * seconds
    (folder / "rec.wav").write_bytes(header(2, 16, len(sound)) + sound)
    (folder / "rec.txt").write_text("".join(f"{sample}\n" for sample in samples) * seconds)


def time_rounds(programs, job, rounds, folder):
    """Returns each program's times. They run in a new order in each round."""
    times, digests = [[] for _ in programs], set()
    for _ in range(rounds):
        for index in random.sample(range(len(programs)), len(programs)):
            line = ["sh", "-c", f'exec "$0" {OPTIONS} {job}', os.path.abspath(programs[index])]
            start = time.perf_counter()
            subprocess.run(line, cwd=folder, check=True)
            times[index].append(time.perf_counter() - start)
            digests.add(hashlib.sha256((folder / "out").read_bytes()).digest())
            (folder / "out").unlink()

    assert len(digests) == 1, f"the outputs differ with {job}"
    return times


seconds, rounds, programs = int(sys.argv[1]), int(sys.argv[2]), sys.argv[3:]
with tempfile.TemporaryDirectory() as temporary:
    folder = pathlib.Path(temporary)
    write_recordings(folder, seconds)
    for name, job in JOBS.items():
        times = time_rounds(programs, job, rounds, folder)
        print(f"{name}: {programs[0]} {statistics.median(times[0]):.3f} s", flush=True)
        for program, own in zip(programs[1:], times[1:]):
            changes = [new / old - 1 for new, old in zip(own, times[0])]
            print(
                f"  {program} {statistics.median(own):.3f} s, {statistics.median(changes):+.1%} within a round,",
                f"and slower in {sum(change > 0 for change in changes)} of {rounds}",
                flush=True,
            )
