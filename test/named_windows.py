#!/usr/bin/env python3
# Runs named windows with real workers, and compares their weights with formulas that use no floats.
import sys

sys.dont_write_bytecode = True
from harness import check, read, run
from wavs import floats, wav


def window(name, length, hop):
    return ["--length", str(length), "--hop", str(hop), "--window", name]


def lines(words):
    return "".join(f"{word}\n" for word in words.split())


def keep_only(label):
    return ["awk", f'$1 != "{label}" {{ for (i = 2; i <= NF; i++) $i = 0 }} {{ print }}']


extremes = lines("5 -7 2147483647 -2147483648 0")
check(run([*window("hann", 1024, 512), "--workers", "2", "cat"], extremes.encode()), 0, extremes)

output = "0 250000/1000000 750000/1000000 1 750000/1000000 250000/1000000"
check(run(window("hann", 6, 3) + keep_only("@3"), b"1\n1\n1\n1\n1\n1\n"), 0, lines(output))

output = "80000/1620000 310000/1620000 770000/1620000 -1000000/1620000 1540000/1620000 310000/1620000"
check(run(window("hamming", 6, 2) + keep_only("@4"), b"1\n1\n1\n-1\n2\n1\n"), 0, lines(output))

output = "0 130000/1260000 1 1000000/1260000 630000/1260000 -130000/1260000"
check(run(window("blackman", 6, 2) + keep_only("@4"), b"1\n1\n2\n1\n1\n-1\n"), 0, lines(output))

stereo = wav(2, 16, [sample for i in range(1, 7) for sample in (i, 10 * i)])
result = run([*window("hann", 4, 2), "--in", "rec", "grep", "-v", "^@4:2 "], stereo)
check(result, 1, "1 10\n2 20\n3 nan\n4 nan\n5 nan\n6 nan\n", "channel 2, samples 2 to 5")

check(run([*window("hanning", 4, 2), "cat"], b"1\n2\n"), 2, "", "blackman")
check(run([*window("hann", 2097152, 1048576), "cat"], b"1\n2\n"), 2, "", "1048576")

# So many windows overlap here that a loud sample's sum doesn't fit in 64 bits.
loud = [2**31 - 1, -(2**31), 1]
check(run([*window("hamming", 8192, 1), "--out", "out.wav", "cat"], wav(1, 32, loud), timeout=120), 0, "")
assert [value * 2**31 for value in floats(read("out.wav"))] == loud

# The numbers below are in units of 1 / ONE.
ONE = 10**50
PI = 314159265358979323846264338327950288419716939937511
HUNDREDTHS = {"hann": (50, 50, 0), "hamming": (54, 46, 0), "blackman": (42, 50, 8)}


def cosines(length):
    """Returns cos(2π × i / length) for each i."""
    angle, term, first = 2 * PI // length, ONE, 0
    for power in range(2, 200, 2):
        first += term
        term = -term * angle**2 // (ONE**2 * power * (power - 1))

    found = [ONE, first]
    while len(found) < length:
        found.append(2 * first * found[-1] // ONE - found[-2])
    return found


def weights_sent(name, length, hop, options):
    """Returns the chunk that a worker is sent when all of its samples are 1."""
    ones = "1\n" * length
    check(run([*window(name, length, hop), *options, "tee", "sent"], ones.encode(), timeout=120), 0, ones)
    [line] = [line for line in read("sent").decode().splitlines() if line.startswith(f"@{length - hop} ")]
    return list(map(int, line.split()[1:]))


for name, length, hop in [
    *((name, length, hop) for name in HUNDREDTHS for length, hop in [(3, 1), (360, 2), (4410, 63), (48000, 9600)]),
    ("hann", 1048576, 524288),
    ("hamming", 1048575, 349525),
    ("blackman", 1048576, 262144),
]:
    weights, cos = weights_sent(name, length, hop, []), cosines(length)
    constant, first, second = HUNDREDTHS[name]
    assert len(weights) == length
    for i, weight in enumerate(weights):
        exact = 10_000 * (constant * ONE - first * cos[i] + second * cos[2 * i % length])
        assert abs(weight * ONE - exact) < ONE - ONE // 10**20, (name, length, hop, i, weight)

    assert weights_sent(name, length, hop, ["--queue", "1", "--round"]) == weights
