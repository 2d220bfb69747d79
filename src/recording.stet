// Reads the recording a hop at a time, as a list of samples for each channel.
import io
import ./cutter { Sample }
import ./frames { ChannelCount }
import ./samples

// Far more than a sample needs, so that a binary file is refused before it fills the memory.
const max_line_bytes = 4096

pub type NotASample { pub line_number: Int }

pub type Recording {
  pub readonly channel_count: ChannelCount,
  input: io.Reader,
  frame_count: Size = 0,
  has_ended: Bool = false,
  pub readonly fresh: List<List<Sample>>,  // each channel's samples from the latest `read`
}
  claim @fresh.size == @channel_count

pub fn Recording.open(take input: io.Reader) -> Recording {
  Recording { channel_count: 1, input, fresh: [[]] }
}

// Puts the next `count` frames in `fresh`, or as many as are left.
pub fn Recording.read(edit self, count: Size) {
  claim @channel_count == old @channel_count
  claim if succeeds {
    every column in @fresh { column.size == @fresh[0].size }
  }

  for edit column in @fresh { column.clear() }
  if @has_ended { return }

  read_lines(edit @input, edit @fresh[0], count, @frame_count)
  @frame_count += @fresh[0].size
  @has_ended = @fresh[0].size < count
}

fn read_lines(edit input: io.Reader, edit fresh: List<Sample>, count: Size, lines_before: Size) {
  while fresh.size < count and input.read_line(max_line_bytes) is some(line) {
    line_number = lines_before + fresh.size + 1
    fresh.push(samples.parse(line) else fail NotASample { line_number })
  }
}
