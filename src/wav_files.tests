// Builds WAV files for tests. It uses none of the program's code.

// The low bytes of a number, lowest first.
pub fn le(number: Int, size: Int) -> List<u8> {
  List.filled_by(size, i => u8.wrap(number >> (8 * i)))
}

pub fn section(name: Str, body: [u8]) -> List<u8> {
  concat([name, le(body.size, 4), body, le(0, body.size % 2)])
}

pub fn riff(sections: [u8]) -> List<u8> {
  concat(["RIFF", le(4 + sections.size, 4), "WAVE", sections])
}

pub fn plain_fields(channels: Int, bits: Int, code: Int = 1) -> List<u8> {
  frame_bytes = channels * bits / 8
  concat([
    le(code, 2),
    le(channels, 2),
    le(48000, 4),
    le(48000 * frame_bytes, 4),
    le(frame_bytes, 2),
    le(bits, 2),
  ])
}

pub fn extensible_fields(channels: Int, bits: Int, code: Int = 1, speakers: Int = 0) -> List<u8> {
  guid = concat([le(code, 4), le(0, 2), le(0x10, 2), le(0xaa00_0080, 4), le(0x719b_3800, 4)])
  concat([plain_fields(channels, bits, 0xfffe), le(22, 2), le(bits, 2), le(speakers, 4), guid])
}

// A plain WAV of these frames' samples, one frame after another.
pub fn wav(channels: Int, bits: Int, samples: [Int]) -> List<u8> {
  sound = samples.flat_map(sample => le(sample, bits / 8))
  riff(section("fmt ", plain_fields(channels, bits)) + section("data", sound))
}

// What a WAV of floats holds. `spare_bytes` is how many follow the frames that its header counts,
// and is negative if some of those are missing.
pub data FloatWav { channels: Int, rate: Int, bits: Int, samples: List<Text>, spare_bytes: Int = 0 }

fn number_at(bytes: [u8], at: Int) -> Int? { Int(try bytes.le32(at)) }

// Returns none unless the bytes begin with a whole RIFF header whose fields agree. Each sample is
// given as text, times `scale`.
pub fn read_floats(bytes: [u8], scale: F64) -> FloatWav? {
  if not bytes.starts_with("RIFF") or bytes.slice(8, 12) != "WAVE".bytes { return none }
  var at = 12, starts = Map<Text, Int>()
  while not starts.has("data") {
    size = try number_at(bytes, at + 4)
    starts[bytes[at..at + 4].utf8_lossy()] = at + 8
    at += 8 + size
  }

  fields = bytes[try starts.get("fmt ")..]
  (channels, bits) = (Int(try fields.le16(2)), Int(try fields.le16(14)))
  code = try fields.le16(if fields.le16(0) == 0xfffe { 24 } else { 0 })
  sound_at = try starts.get("data")
  frame_count = try number_at(bytes, try starts.get("fact"))
  if code != 3 or number_at(bytes, 4) != at - 8 { return none }
  if at - sound_at != frame_count * channels * bits / 8 { return none }

  samples = bytes[sound_at..min(at, bytes.size)].chunks(bits / 8).map(float => {
    value = if float.size == 8 {
      F64.from_bits(float.load_le64(0))
    } else {
      F64(F32.from_bits(float.le32(0) else 0))
    }

    if value.is_nan() { "nan" } else { "{value * scale}" }
  })

  FloatWav { channels, rate: try number_at(fields, 4), bits, samples, spare_bytes: bytes.size - at }
}
