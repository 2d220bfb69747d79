// Reads the frames that follow a WAV's header.
import io
import ./cutter { Sample }
import ./messages { say }
import ./wav_header { BadWav, Format, Header, SampleBytes }

pub type Sound {
  pub readonly header: Header,
  unread_bytes: u64?,  // of its stated size, or none if it goes up to the end of the input
}

pub fn Sound.new(take header: Header) -> Sound {
  Sound { unread_bytes: header.sound_bytes, header }
}

// Puts the next `count` frames in the channels' empty lists. If there are fewer, the sound has
// ended.
pub fn Sound.read(edit self, edit input: io.Reader, edit columns: [List<Sample>], count: Size) {
  require columns.size == @header.format.channel_count
  proved require every column in columns { column.is_empty() }
  claim if succeeds {
    every column in columns { column.size == columns[0].size }
  }

  frame_bytes = @header.format.channel_count * @header.format.sample_bytes
  var wanted = count * frame_bytes
  if @unread_bytes is some(unread) { wanted = Int(min(u64(wanted), unread)) }

  size = min(input.fill(wanted), wanted)
  for channel, edit column in columns {
    decode(edit column, input.buffered(), size / frame_bytes, channel, @header.format)
  }

  input.skip(size)
  if edit @unread_bytes is some(unread) { unread -= u64(size) }
  if size == count * frame_bytes { return }

  if @unread_bytes is some(missing) and missing > 0 {
    say("the WAV is short: its sound ends {missing} bytes before its stated size")
  } else if size % frame_bytes != 0 {
    say("the WAV is short: its sound ends within a frame")
  }
}

// Once the sound has been read, fails if anything but whole sections follows its stated size.
pub fn Sound.finish(self, edit input: io.Reader) {
  if @unread_bytes == 0 and not @header.skip_last_sections(edit input) {
    fail BadWav { message: "the WAV has more past its sound's stated size, and that's left out" }
  }
}

// The two's complement number in these bytes, which have the lowest first.
spec fn signed(bytes: [u8]) -> Int {
  size = bytes.size
  if size > 0 and bytes[size - 1] >= 128 {
    little_endian(bytes) - (1 << (8 * size))
  } else {
    little_endian(bytes)
  }
}

// Adds one channel's samples from the first `count` frames of `sound`.
fn decode(edit column: List<Sample>, sound: [u8], count: Size, channel: Int, format: Format) {
  require 0 <= channel < format.channel_count
  require count * format.channel_count * format.sample_bytes <= sound.size
  claim column.size == old column.size + count and (old column).is_prefix_of(column)
  claim every frame in 0..count {
    at = (frame * format.channel_count + channel) * format.sample_bytes
    column[old column.size + frame] == signed(sound[at..at + format.sample_bytes])
  }

  for frame in 0..count {
    at = (frame * format.channel_count + channel) * format.sample_bytes
    column.push(sample_at(sound, at, format.sample_bytes))
  }
}

inline fn sample_at(sound: [u8], at: Int, size: SampleBytes) -> Sample {
  require 0 <= at <= sound.size - size
  claim result == signed(sound[at..at + size])

  match size {
    2 => Sample(i16.wrap(sound.load_le16(at)))
    3 => Sample(i8.wrap(sound[at + 2])) * 65536 + sound.load_le16(at)
    else => i32.wrap(sound.load_le32(at))
  }
}
