#!/usr/bin/env python3
"""Filters long WAVs, by hand: slow/long_wav.py PROGRAM

The longest is an RF64 of over 4 GiB, whose output needs 9 GB in the temporary folder. Every sample
has to come back, and memory mustn't grow during that run.
"""
import os
import random
import struct
import sys
import tempfile

sys.dont_write_bytecode = True
sys.path.insert(0, os.path.join(os.path.dirname(os.path.abspath(__file__)), "..", "test"))
from measuring import is_level, measure
from wavs import header, layout, section

CHANNELS = 64

BLOCK_COUNT = 4100

# These blocks are a million chunks apart, so a leak of 2 bytes for each chunk is over the limit.
EARLY = range(100, 200, 20)
LATE = range(4000, 4100, 20)
MAX_PEAK_KB = 26 << 10  # It's usually 14 to 18 MB.

# A recording repeats this block, which isn't a whole number of chunks.
SAMPLES = random.Random(1).choices(range(-(2**31), 2**31), k=CHANNELS * 4099)
SOUND = struct.pack(f"<{len(SAMPLES)}i", *SAMPLES)
FLOATS = struct.pack(f"<{len(SAMPLES)}d", *(sample / 2**31 for sample in SAMPLES))


def rf64_header(size):
    sizes = section(b"ds64", struct.pack("<QQQI", 72 + size, size, size // (4 * CHANNELS), 0))
    return b"RF64\xff\xff\xff\xffWAVE" + sizes + header(CHANNELS, 32, 2**32 - 1)[12:]


def filter_blocks(blocks, length, folder, early=(), late=()):
    out, window = os.path.join(folder, "out.wav"), os.path.join(folder, "window")
    with open(window, "w") as file:
        file.write("3\n" * length)

    def feed(pipe, start, end):
        if start == 0:
            pipe.write(rf64_header(blocks * len(SOUND)))
        for _ in range(start, end):
            pipe.write(SOUND)

    options = f"--length {length} --hop {length} --window-file {window} --workers 2 --out {out}"
    run = measure(f"{sys.argv[1]} {options} cat", feed, blocks, early, late)
    assert run.code == 0, run
    with open(out, "rb") as file:
        channels, width, offset, size = layout(file.read(200))
        assert (channels, width, size) == (CHANNELS, 8, blocks * len(FLOATS))
        file.seek(offset)
        assert all(file.read(len(FLOATS)) == FLOATS for _ in range(blocks)) and not file.read()

    return run


with tempfile.TemporaryDirectory() as folder:
    print(f"chunks of 262144: at most {filter_blocks(200, 262144, folder).peak_kb} KB", flush=True)
    longest = filter_blocks(BLOCK_COUNT, 1024, folder, EARLY, LATE)

name = f"{BLOCK_COUNT * len(SAMPLES):,} samples in chunks of 1024"
sys.exit(0 if is_level(name, longest, MAX_PEAK_KB) else "memory grew with the recording")
