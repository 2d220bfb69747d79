// Reads the sections around a WAV's sound, and refuses a sound that isn't made of integers.
import io
import ./frames { ChannelCount }

pub type SampleBytes = Int where 2 <= it <= 4

pub data Format {
  channel_count: ChannelCount,
  rate: u32,
  sample_bytes: SampleBytes,
  speakers: u32 = 0,  // a bit for each position that has a channel, or 0 if they aren't given
}

pub data Header {
  format: Format,
  sound_bytes: u64?,               // none for up to the end of the input
  long_sizes: Map<List<u8>, u64>,  // an RF64's, by the sections' names
}

pub type BadWav { pub message: Text }

// In a 32-bit size, this means that the real one is elsewhere, or isn't known.
pub const no_size: u32 = 0xffff_ffff

const integer_code = 1
pub const extensible_code: u16 = 0xfffe

// An extensible header names its format by a GUID, which is a 16-bit code and then this.
pub const guid_tail: [u8; 14] = [0, 0, 0, 0, 0x10, 0, 0x80, 0, 0, 0xaa, 0, 0x38, 0x9b, 0x71]

// It waits for no more bytes than it takes to tell, and leaves them unread.
pub fn is_next(edit input: io.Reader) -> Bool {
  for size in 1..=4 {
    if input.fill(size) < size { return false }
    seen = input.buffered()[..size]
    if not ("RIFF".bytes.starts_with(seen) or "RF64".bytes.starts_with(seen)) { return false }
  }

  true
}

// Reads up to the first byte of the sound.
pub fn parse(edit input: io.Reader) -> Header {
  top = next_bytes(edit input, 12)
  if top[8..] != "WAVE".bytes { fail unsupported("the RIFF type '{top[8..].utf8_lossy()}'") }

  is_rf64 = top.starts_with("RF64")
  long_sizes = if is_rf64 { read_long_sizes(edit input) } else { Map<List<u8>, u64>() }

  var found: Format? = none
  loop {
    section = next_bytes(edit input, 8)
    size = size_of(section, long_sizes)
    if section.starts_with("data") {
      format = found else fail broken("there's no fmt section before the sound")
      if size == 0 { fail BadWav { message: "the WAV has a data size of 0" } }
      return Header {
        format,
        sound_bytes: if size == no_size and not is_rf64 { none } else { size },
        long_sizes,
      }
    }

    section_end = padded_end(input, size)
    if section.starts_with("fmt ") {
      if found is not none { fail broken("it has two fmt sections") }
      found = parse_format(next_bytes(edit input, Int(min(size, 40))))
    }

    skip_to(edit input, section_end)
  }
}

// Reads on from the end of the stated sound, for as long as there are whole sections. Returns
// whether they reach the end of the input.
pub fn Header.skip_last_sections(self, edit input: io.Reader) -> Bool {
  var size = @sound_bytes else return true
  loop {
    // The input may end with or without a last byte of padding.
    padding = Int(size % 2)
    if input.fill(padding + 1) <= padding { return true }
    input.skip(padding)

    if input.fill(8) < 8 or not is_section_name(input.buffered()[..4]) { return false }
    size = size_of(input.buffered(), @long_sizes)
    end = Size.of(i128(input.position()) + 8 + size) else return false
    if not input.seek(end) { return false }
  }
}

// RIFF and RF64 begin another WAV.
fn is_section_name(name: [u8]) -> Bool {
  name.all(byte => byte is ' '..='~') and name != "RIFF".bytes and name != "RF64".bytes
}

// Reads an RF64's first section, which has the sizes that may not fit in 32 bits, by their names.
fn read_long_sizes(edit input: io.Reader) -> Map<List<u8>, u64> {
  section = next_bytes(edit input, 8)
  if not section.starts_with("ds64") { fail broken("an RF64 has to begin with a ds64 section") }
  size = section.load_le32(4)
  section_end = padded_end(input, size)

  fields = next_bytes(edit input, 28)
  entry_count = Int(fields.load_le32(24))
  if size < 28 + 12 * entry_count { fail broken("its ds64 section is too small") }

  var sizes = Map<List<u8>, u64>()
  for _ in 0..entry_count {
    entry = next_bytes(edit input, 12)
    sizes[copy entry[..4]] = entry.load_le64(4)
  }

  sizes[copy "data".bytes] = fields.load_le64(8)
  skip_to(edit input, section_end)
  sizes
}

// The size of the section that begins with these bytes.
fn size_of(section: [u8], long_sizes: Map<List<u8>, u64>) -> u64 {
  size = section.load_le32(4)
  if size == no_size and long_sizes.get(section[..4]) is some(long) { long } else { size }
}

fn parse_format(fields: [u8]) -> Format {
  if fields.size < 16 { fail broken("its fmt section is too small") }
  var code = fields.load_le16(0), speakers: u32 = 0
  channels = Int(fields.load_le16(2))
  rate = fields.load_le32(4)
  frame_bytes = Int(fields.load_le16(12))
  bits = Int(fields.load_le16(14))

  is_extensible = code == extensible_code
  if is_extensible {
    if fields.size < 40 or fields.load_le16(16) < 22 { fail broken("its fmt section is too small") }
    if fields[26..40] != guid_tail { fail unsupported("samples in a format with an unknown GUID") }
    speakers = fields.load_le32(20)
    code = fields.load_le16(24)
  }

  if code != integer_code { fail unsupported("{format_name(code)} samples") }
  if bits is not 16 | 24 | 32 { fail unsupported("{bits}-bit samples") }
  channel_count = ChannelCount.of(channels) else fail unsupported("{channels} channels")

  sample_bytes = bits / 8
  if rate == 0 { fail broken("its rate is 0") }
  if frame_bytes != channels * sample_bytes {
    fail broken("a frame has {frame_bytes} bytes, where its samples take {channels * sample_bytes}")
  }

  if is_extensible and fields.load_le16(18) > bits {
    fail broken("a {bits}-bit sample has {fields.load_le16(18)} valid bits")
  }

  Format { channel_count, rate, sample_bytes, speakers }
}

fn format_name(code: u16) -> Text {
  match code {
    2 | 0x11 => "ADPCM"
    3 => "float"
    6 => "A-law"
    7 => "mu-law"
    0x55 => "MP3"
    else => "format 0x{code.hex(4)}"
  }
}

fn unsupported(found: Str) -> BadWav {
  BadWav {
    message: "the recording has {found}, but a WAV needs 1 to 64 channels of 16, 24 or 32-bit integers",
  }
}

fn broken(why: Str) -> BadWav { BadWav { message: "the WAV header is broken: {why}" } }

fn ended() -> BadWav { broken("it ends before the sound") }

fn next_bytes(edit input: io.Reader, count: Size) -> List<u8> {
  if input.fill(count) < count { fail ended() }
  bytes = copy input.buffered()[..count]
  input.skip(count)
  bytes
}

// Where a section of this size ends, if it begins here. One of odd size has a byte of padding.
fn padded_end(input: io.Reader, size: u64) -> i128 { i128(input.position()) + size + size % 2 }

fn skip_to(edit input: io.Reader, position: i128) {
  if not input.seek(Size.of(position) else fail ended()) { fail ended() }
}
