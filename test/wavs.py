"""Builds and reads WAV files for the scripts, with none of the program's code."""
import struct


def section(name, body):
    return name + struct.pack("<I", len(body)) + body + b"\0" * (len(body) % 2)


def header(channels, bits, sound_size, code=1, before=b"", after_size=0):
    frame = channels * bits // 8
    fields = struct.pack("<HHIIHH", code, channels, 1024, 1024 * frame, frame, bits)
    start = b"WAVE" + section(b"fmt ", fields) + before + b"data" + struct.pack("<I", sound_size)
    return b"RIFF" + struct.pack("<I", min(len(start) + sound_size + after_size, 2**32 - 1)) + start


def wav(channels, bits, samples, code=1, before=b"", after=b""):
    sound = b"".join(sample.to_bytes(bits // 8, "little", signed=True) for sample in samples)
    return header(channels, bits, len(sound), code, before, len(after)) + sound + after


def layout(start, rate=1024):
    """Returns the channels, bytes in a sample, offset and size of the sound in a WAV of floats."""
    at, sections = 12, {}
    while b"data" not in sections:
        name, size = struct.unpack_from("<4sI", start, at)
        sections[name] = at + 8
        at += 8 + size

    code, channels, found_rate, byte_rate, frame, bits = struct.unpack_from("<HHIIHH", start, sections[b"fmt "])
    if code == 0xFFFE:
        [code] = struct.unpack_from("<H", start, sections[b"fmt "] + 24)
    assert (code, found_rate, byte_rate, frame) == (3, rate, rate * frame, channels * bits // 8)

    [riff_size] = struct.unpack_from("<I", start, 4)
    [frame_count] = struct.unpack_from("<I", start, sections[b"fact"])
    if start[:4] == b"RF64":
        assert riff_size == size == frame_count == 2**32 - 1 and sections[b"ds64"] == 20
        riff_size, size, frame_count = struct.unpack_from("<QQQ", start, 20)

    assert start[:4] == (b"RF64" if riff_size + 8 > 2**32 else b"RIFF") and start[8:12] == b"WAVE"
    assert riff_size + 8 == sections[b"data"] + size and size == frame_count * frame
    return channels, bits // 8, sections[b"data"], size


def floats(contents, rate=1024):
    """Returns the samples of a WAV of floats, which has to end with its last frame."""
    _, width, offset, size = layout(contents, rate)
    assert len(contents) == offset + size, (len(contents), offset, size)
    return list(struct.unpack_from(f"<{size // width}{'f' if width == 4 else 'd'}", contents, offset))
