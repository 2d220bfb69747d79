#!/usr/bin/env python3
"""Filters long WAVs, by hand: slow/long_wav.py PROGRAM

The longest is an RF64 of over 4 GiB, whose output needs 9 GB in the temporary folder. Every sample
has to come back, and the longer recordings mustn't take more memory.
"""
import os
import random
import struct
import subprocess
import sys
import tempfile

sys.dont_write_bytecode = True
sys.path.insert(0, os.path.join(os.path.dirname(os.path.abspath(__file__)), "..", "test"))
from wavs import header, layout, section

CHANNELS = 64
NOISE_KB = 2048

# A recording repeats this block, which isn't a whole number of chunks.
SAMPLES = random.Random(1).choices(range(-(2**31), 2**31), k=CHANNELS * 4099)
SOUND = struct.pack(f"<{len(SAMPLES)}i", *SAMPLES)
FLOATS = struct.pack(f"<{len(SAMPLES)}d", *(sample / 2**31 for sample in SAMPLES))


def rf64_header(size):
    sizes = section(b"ds64", struct.pack("<QQQI", 72 + size, size, size // (4 * CHANNELS), 0))
    return b"RF64\xff\xff\xff\xffWAVE" + sizes + header(CHANNELS, 32, 2**32 - 1)[12:]


def peak_kb(blocks, length, folder):
    out, report, window = (os.path.join(folder, name) for name in ["out.wav", "report", "window"])
    with open(window, "w") as file:
        file.write("3\n" * length)

    options = f"--length {length} --hop {length} --window-file {window} --workers 2 --out {out}"
    command = ["time", "-f", "%M", "-o", report, sys.argv[1], *options.split(), "cat"]
    with subprocess.Popen(command, stdin=subprocess.PIPE) as process:
        process.stdin.write(rf64_header(blocks * len(SOUND)))
        for _ in range(blocks):
            process.stdin.write(SOUND)

    assert process.returncode == 0
    with open(out, "rb") as file:
        channels, width, offset, size = layout(file.read(200))
        assert (channels, width, size) == (CHANNELS, 8, blocks * len(FLOATS))
        file.seek(offset)
        assert all(file.read(len(FLOATS)) == FLOATS for _ in range(blocks)) and not file.read()

    with open(report) as file:
        peak = int(file.read())

    print(f"{blocks * len(SAMPLES):,} samples in chunks of {length}: {peak} KB", flush=True)
    return peak


with tempfile.TemporaryDirectory() as folder:
    peak_kb(200, 262144, folder)
    short, long = peak_kb(200, 1024, folder), peak_kb(4100, 1024, folder)

sys.exit("memory grew with the recording" if long > short + NOISE_KB else 0)
