#!/usr/bin/env python3
"""A sample worker: lowpass.py CUTOFF

Removes what's above CUTOFF, a fraction of the sample rate. The chunk length has to be a power of 2.
"""
import cmath
import sys


def fft(values):
    size = len(values)
    if size == 1:
        return values
    even = fft(values[0::2])
    odd = [cmath.exp(-2j * cmath.pi * k / size) * x for k, x in enumerate(fft(values[1::2]))]
    return [a + b for a, b in zip(even, odd)] + [a - b for a, b in zip(even, odd)]


cutoff = float(sys.argv[1])
for line in sys.stdin:
    label, *words = line.split()
    size = len(words)
    if size & (size - 1):
        sys.exit("lowpass.py: the chunk length has to be a power of 2")
    spectrum = fft([int(word) for word in words])
    kept = [x if min(k, size - k) <= cutoff * size else 0 for k, x in enumerate(spectrum)]
    filtered = fft([x.conjugate() for x in kept])
    print(label, *(round(x.real / size) for x in filtered), flush=True)
