// Builds WAV files for tests. It uses none of the program's code.

// The low bytes of a number, lowest first.
pub fn le(number: Int, size: Int) -> List<u8> {
  List.filled_by(size, i => u8.wrap(number >> (8 * i)))
}

pub fn section(name: Str, body: [u8]) -> List<u8> {
  concat([name, le(body.size, 4), body, le(0, body.size % 2)])
}

pub fn riff(sections: [u8]) -> List<u8> {
  concat(["RIFF", le(4 + sections.size, 4), "WAVE", sections])
}

pub fn plain_fields(channels: Int, bits: Int, code: Int = 1) -> List<u8> {
  frame_bytes = channels * bits / 8
  concat([
    le(code, 2),
    le(channels, 2),
    le(48000, 4),
    le(48000 * frame_bytes, 4),
    le(frame_bytes, 2),
    le(bits, 2),
  ])
}

pub fn extensible_fields(channels: Int, bits: Int, code: Int = 1, speakers: Int = 0) -> List<u8> {
  guid = concat([le(code, 4), le(0, 2), le(0x10, 2), le(0xaa00_0080, 4), le(0x719b_3800, 4)])
  concat([plain_fields(channels, bits, 0xfffe), le(22, 2), le(bits, 2), le(speakers, 4), guid])
}

// A plain WAV of these frames' samples, one frame after another.
pub fn wav(channels: Int, bits: Int, samples: [Int]) -> List<u8> {
  sound = samples.flat_map(sample => le(sample, bits / 8))
  riff(section("fmt ", plain_fields(channels, bits)) + section("data", sound))
}
