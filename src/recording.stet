// Reads the recording a hop at a time, as a list of samples for each channel.
import io
import ./cutter { Sample }
import ./frames { ChannelCount }
import ./samples
import ./wav_header
import ./wav_sound { Sound }

// Far more than a sample needs, so that a binary file is refused before it fills the memory.
const max_line_bytes = 4096

pub type BadLine { pub message: Text }

pub type Recording {
  pub readonly channel_count: ChannelCount,
  pub readonly sound: Sound?,  // none for text
  input: io.Reader,
  frame_count: Size = 0,
  has_ended: Bool = false,
  pub readonly bad_line: BadLine? = none,  // the one that ended a text recording
  pub readonly fresh: List<List<Sample>>,  // each channel's samples from the latest `read`
}
  claim @fresh.size == @channel_count
    and @channel_count == (@sound?.header.format.channel_count else 1)

// Waits for enough of the input to tell what it is, and for the header if it's a WAV.
pub fn Recording.open(take input: io.Reader) -> Recording {
  sound = if wav_header.is_next(edit input) {
    some(Sound(wav_header.parse(edit input)))
  } else {
    none
  }

  channel_count = sound?.header.format.channel_count else 1
  Recording { channel_count, sound, input, fresh: List.filled(channel_count, List<Sample>()) }
}

// Puts the next `count` frames in `fresh`, or as many as are left. A bad line ends the recording,
// and is left for `finish` to report.
pub fn Recording.read(edit self, count: Size) {
  claim @channel_count == old @channel_count
  claim if succeeds {
    every column in @fresh { column.size == @fresh[0].size }
  }

  for edit column in @fresh { column.clear() }
  if @has_ended { return }

  if edit @sound is some(sound) {
    sound.read(edit @input, edit @fresh, count)
  } else {
    read_lines(edit @input, edit @fresh[0], count, @frame_count) catch BadLine(bad) {
      @bad_line = bad
    }
  }

  @frame_count += @fresh[0].size
  @has_ended = @fresh[0].size < count
}

// Call this once every frame has been read and written. It fails if the input has more than those.
pub fn Recording.finish(edit self) {
  claim if old @bad_line is not none { fails }

  if @bad_line is some(bad) { fail bad }
  if @sound is some(sound) { sound.finish(edit @input) }
}

fn read_lines(edit input: io.Reader, edit fresh: List<Sample>, count: Size, lines_before: Size) {
  while fresh.size < count and next_line(edit input) is some(line) {
    line_number = lines_before + fresh.size + 1
    sample = samples.parse(line)
      else fail BadLine { message: "line {line_number} isn't a 32-bit integer" }
    fresh.push(sample)
  }
}

fn next_line(edit input: io.Reader) -> List<u8>? {
  input.read_line(max_line_bytes) catch failure {
    if failure.reason is :too_large { fail BadLine { message: "{failure}" } }
    fail failure
  }
}
