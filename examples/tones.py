#!/usr/bin/env python3
"""Writes a sample recording: tones.py FILE

It's two seconds of 16-bit stereo at 48 kHz. Each channel has a low tone, under a whistle at 12 kHz.
"""
import math
import struct
import sys
import wave

RATE = 48000
LOW_TONES, WHISTLE = [440, 660], 12000


def tone(frequency, frame):
    return 8192 * math.sin(2 * math.pi * frequency * frame / RATE)


with wave.open(sys.argv[1], "wb") as file:
    file.setnchannels(2)
    file.setsampwidth(2)
    file.setframerate(RATE)
    samples = [round(tone(low, frame) + tone(WHISTLE, frame)) for frame in range(2 * RATE) for low in LOW_TONES]
    file.writeframes(struct.pack(f"={len(samples)}h", *samples))
