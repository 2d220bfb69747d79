#!/usr/bin/env python3
# Filters small WAV recordings with real workers.
import fractions
import math
import random
import sys

sys.dont_write_bytecode = True
from harness import check, enter_new_folder, read, run, shell
from wavs import floats, layout, section, wav

TRIANGLE = ["--length", "4", "--hop", "2", "--window", "0,1,2,1"]
FROM_FILE = [*TRIANGLE, "--in", "rec"]


def written():
    return floats(read("out.wav"))


def written_as(channels, bits):
    assert layout(read("out.wav"))[:2] == (channels, bits // 8)
    return written()


mono = wav(1, 16, [1, 300, -32574, 32639, 0, 7], before=section(b"note", b"abc"), after=section(b"LIST", b"INFO"))
check(run([*TRIANGLE, "cat"], mono), 0, "1\n300\n-32574\n32639\n0\n7\n")

nudging = '$1 == "@2:2" { $2 = $2 + 1; $5 = $5 + 4 } { print }'
deep = wav(2, 24, [1, 65536, 2, -8338944, 3, 8355711, 4, 40, 5, 50])
output = "1 131073/2\n2 -8338944\n3 8355711\n4 42\n5 50\n"
check(run([*FROM_FILE, "--workers", "3", "awk", nudging], deep), 0, output)

stereo = wav(2, 16, [sample for i in range(1, 9) for sample in (i, 100 + i)])
crashing = 'while read -r l; do case $l in "@4:2 "*) exit 3;; esac; echo "$l"; done'
output = "1 101\n2 102\n3 nan\n4 nan\n5 nan\n6 nan\n7 107\n8 108\n"
check(run([*FROM_FILE, "--queue", "1", "sh", "-c", crashing], stereo), 1, output, "gap in channel 2, samples 2 to 5: ")
check(run([*FROM_FILE, "--give-up", "5", "false"], stereo), 2, "nan nan\nnan nan\n", "--give-up")

listing = run([*FROM_FILE, "--out", "out.wav", "--gaps", "/dev/stdout", "grep", "-v", "^@4:2 "], stereo)
check(listing, 1, "first,last,reason,channel\n2,5,the worker skipped the chunk,2\n", "channel 2")

cut = wav(3, 32, [1, 2, 2139062143, 4, -2134769664, 6, 7, 8, 0, 0, 0, 0])[:-19]
check(run([*FROM_FILE, "cat"], cut), 0, "1 2 2139062143\n4 -2134769664 6\n", "short")
check(run([*FROM_FILE, "cat"], wav(1, 32, [0x3F000000, 0], code=3)), 2, "", "float")

steps = wav(2, 16, [8192, 4096, 16384, 4096] * 3)
check(run([*FROM_FILE, "--out", "./rec", "cat"], steps), 2, "", "--out")
check(run([*FROM_FILE, "--out", "out.wav", "grep", "-v", "^@4:2 "], steps), 1, "", "channel 2, samples 2 to 5")
assert written()[0::2] == [0.25, 0.5] * 3
assert written()[1:4:2] == [0.125, 0.125] and all(map(math.isnan, written()[5::2]))

# Each float is its value over the recording's full scale, and only a 32-bit recording gets 64-bit floats.
TO_FILE = [*FROM_FILE, "--out", "out.wav"]
ramps = [1, 100, 2, 90, 3, 80, 4, 70, 5, 60, 6, 50]
check(run([*TO_FILE, "cat"], wav(2, 16, ramps)), 0, "")
assert written_as(2, 32) == [sample / 32768 for sample in ramps]

listing = run([*TO_FILE, "--gaps", "/dev/stdout", "grep", "-v", "^@2:1 "], wav(2, 16, ramps))
check(listing, 1, "first,last,reason,channel\n0,3,the worker skipped the chunk,1\n", "channel 1")
kept = [None if math.isnan(value) else value * 32768 for value in written_as(2, 32)]
assert kept == [None, 100, None, 90, None, 80, None, 70, 5, 60, 6, 50]

adding_one = ["awk", "{ for (i = 2; i <= NF; i++) $i = $i + 1 } { print }"]
window = ["--length", "4", "--hop", "2", "--window", "1,3,3,1"]
check(run([*window, "--in", "rec", "--out", "out.wav", *adding_one], wav(1, 24, [1, 65536, 3, 4])), 0, "")
assert written_as(1, 32) == [value / 8388608 for value in [1.5, 65536.5, 3.5, 4.5]]

check(run([*TO_FILE, "cat"], wav(1, 32, [1, 16777217, 7])), 0, "")
assert written_as(1, 64) == [sample / 2147483648 for sample in [1, 16777217, 7]]

# Only whole sections may follow the stated sound.
check(run([*FROM_FILE, "cat"], wav(1, 16, range(1, 5)) + wav(1, 16, range(5, 13))[44:]), 2, "1\n2\n3\n4\n", "past")
check(run([*TRIANGLE, "cat"], wav(1, 16, [1, 2, 3]) + wav(1, 16, [4, 5])), 2, "1\n2\n3\n", "past")
check(run([*TRIANGLE, "cat"], wav(1, 24, [1, 2, 3]) + b"\0" + section(b"LIST", b"abc") + section(b"id3 ", b"hello")[:-1]), 0, "1\n2\n3\n")

silence_follows = wav(2, 16, [sample for i in range(1, 7) for sample in (i, 10 * i)]) + bytes(16)
check(run([*FROM_FILE, "grep", "-v", "^@4:2 "], silence_follows), 2, "1 10\n2 20\n3 nan\n4 nan\n5 nan\n6 nan\n", "past")

# What follows the sound in a pipe is read, so the program that writes it doesn't fail.
enter_new_folder({"rec": wav(1, 16, [5], after=section(b"LIST", bytes(1 << 20)))})
check(shell(f'set -o pipefail; cat rec | "$PROGRAM" {" ".join(TRIANGLE)} cat'), 0, "5\n")


def nearest_float(value, precision):
    scale = fractions.Fraction(2) ** (precision + 100)
    while abs(value) * scale >= 2**precision:
        scale /= 2
    return round(value * scale) / scale


# Each float is the nearest to the exact value in the text. This filter's answers have any size, and
# half of them fall on a tie or just beside one.
WILD = """
import random, sys
weight, precision = map(int, sys.argv[1:])
for line in sys.stdin:
    label, *words = line.split()
    rng = random.Random(label)
    def answer():
        tie = (rng.getrandbits(precision - 1) * 2 + 1 + 2**precision) * weight + rng.randint(-1, 1)
        value = tie if rng.getrandbits(1) and abs(tie) < 2**63 else rng.getrandbits(rng.randint(1, 63))
        return rng.choice([1, -1]) * value
    print(label, *(answer() for _ in words), flush=True)
"""
for bits, precision in [(16, 24), (24, 24), (32, 53)]:
    for weight, rounding in [(1, []), (-7, []), (6, ["--round"]), (2**31 - 1, [])]:
        window = ["--length", "8", "--hop", "8", "--window=" + ",".join([str(weight)] * 8), *rounding]
        recording = wav(3, bits, [0] * 600)
        worker = [sys.executable, "-c", WILD, str(weight), str(precision)]
        exact = [fractions.Fraction(word) for word in run(window + worker, recording).output.decode().split()]
        assert len(exact) == 600 and run([*window, "--out", "out.wav", *worker], recording).code == 0
        assert written() == [nearest_float(value / 2 ** (bits - 1), precision) for value in exact]

    # A filter that changes nothing gives back every sample, in the most channels that there can be.
    full = 2 ** (bits - 1)
    samples = [-full, full - 1] + random.Random(bits).choices(range(-full, full), k=64 * 51 - 2)
    window = ["--length", "3", "--hop", "1", "--window", "2147483647,-5,11", "--workers", "3"]
    assert list(map(int, run([*window, "cat"], wav(64, bits, samples)).output.split())) == samples
    assert run([*window, "--out", "out.wav", "cat"], wav(64, bits, samples)).code == 0
    assert [value * full for value in written()] == samples
