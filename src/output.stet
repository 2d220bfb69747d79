// Where the results go: the samples to standard output or a WAV, and the gaps to standard error and
// to a list of their own, if there is one.
import io
import system
import ./backlog { Loss }
import ./frames { ChannelCount, are_columns, frames_of }
import ./gap_list { GapList }
import ./mixer { Gap }
import ./samples { lines, splits_between_frames }
import ./wav_header { Format }
import ./wav_writer { Writer }

const flush_bytes = 64 << 10

// A pipe takes this much whole or not at all. A signal could tear a longer write, and leave part of
// a number that looks like a sample. A flush makes such writes in a burst, since spacing them out
// wakes the reader for each one, which is far slower.
const max_write_bytes = 4096

pub type OutputLost { pub cause: io.Error }

pub type Output {
  pub readonly channel_count: ChannelCount,
  pub readonly normalizer: Int,
  pub readonly rounds: Bool,
  pub readonly wav: Writer? = none,  // takes the frames in place of `text`
  gap_list: GapList? = none,
  text: Text = "",
  written_bytes: Size = 0,               // how much of `text` has left
  pub readonly written_count: Size = 0,  // the frames that have left in full
  pub readonly has_gaps: Bool = false,
  pub readonly added: ProofOnly<List<List<i128?>>> = proof_only([]),  // every frame so far
  pub readonly gaps: ProofOnly<List<List<Gap>>>,  // each channel's reported gaps
} where normalizer != 0
  claim @written_count <= @added.size and @written_bytes <= @text.size
  claim @wav is not none
    or @text.bytes[@written_bytes..] == lines(@added[@written_count..], @normalizer, @rounds)
  claim if @wav is some(wav) {
    @text.is_empty()
      and wav.format.channel_count == @channel_count
      and wav.added_count == @added.size
      and wav.counted == @written_count
  }
  claim every frame in @added { frame.size == @channel_count }
  claim @added.size > 0 or @text.is_empty()
  claim @gaps.size == @channel_count and @has_gaps == any gaps in @gaps { gaps.size > 0 }

pub spec fn Output.prints_gaps(self) -> Bool { @gap_list is some(list) and list.is_printed() }

// The lines of the frames that have left, unless they went to a WAV.
pub spec fn Output.written(self) -> [u8] {
  if @wav is none { lines(@added[..@written_count], @normalizer, @rounds) } else { [] }
}

// Whether what's been printed is just what has to be added to `before` to make `after`.
pub spec fn has_printed(before: [u8], after: [u8]) -> Bool {
  io.printed() is some(printed) and before + printed == after
}

pub fn Output.new(channel_count: ChannelCount, normalizer: Int, rounds: Bool) -> Output {
  require normalizer != 0
  claim result.normalizer == normalizer and result.rounds == rounds
  claim result.channel_count == channel_count and result.added.size == 0 and not result.has_gaps

  Output {
    channel_count,
    normalizer,
    rounds,
    gaps: proof_only(range_list(0, channel_count).map(_ => [])),
  }
}

// Starts a list of gaps, as CSV. It replaces what a file holds, and is added to a stream.
pub fn Output.list_gaps_in(edit self, take list: GapList) {
  list.empty()
  list.add_heading(@channel_count) catch cause { fail OutputLost { cause } }
  @gap_list = list
}

// Sends the frames to this file, as a WAV for a recording in this format.
pub fn Output.write_wav_to(edit self, take file: io.File, format: Format) {
  proved require @added.size == 0
  require format.channel_count == @channel_count

  var wav = Writer(file, format)
  wav.start() catch cause {
    warn_of_bad_wav(cause)
    fail OutputLost { cause }
  }

  @wav = wav
}

fn warn_of_bad_wav(cause: io.Error) {
  Log.line("overlap-add: --out couldn't be left as a valid WAV: {cause}")
}

pub fn Output.add(edit self, columns: [List<i128?>]) {
  proved require columns.size == @channel_count and are_columns(columns)
  claim @added == old @added + frames_of(columns)
  claim has_printed(old @written(), @written()) or (fails and io.write_stdout failed _)

  // However long the recording is, less than 64 KB of output is held back.
  claim if succeeds { @text.size < 65536 }

  if edit @wav is some(wav) {
    @added = proof_only(@added + frames_of(columns))
    wav.add(columns, @normalizer, @rounds) catch cause { fail OutputLost { cause } }
    @written_count = wav.counted
    return
  }

  spec unwritten = @added[@written_count..]
  samples.write(edit @text, columns, @normalizer, @rounds)
  @added = proof_only(@added + frames_of(columns))
  prove @added[@written_count..] == unwritten + frames_of(columns)
  if @text.size >= flush_bytes { @flush() }
}

pub fn Output.flush(edit self) {
  claim if succeeds { @written_count == @added.size and @text.is_empty() }
  claim has_printed(old @written(), @written()) or (fails and io.write_stdout failed _)

  if edit @wav is some(wav) {
    wav.flush() catch cause { fail OutputLost { cause } }
    @written_count = wav.counted
  }

  while @written_bytes < @text.size {
    invariant has_printed(old @written(), @written())

    @write_some_lines()
  }

  @text.clear()
  @written_bytes = 0
}

// After an early stop, makes a WAV end with the frames that count as written, or says that it
// can't.
pub fn Output.salvage(edit self) {
  claim @written_count >= old @written_count and @written() == old @written()

  edit wav = @wav else return
  wav.salvage() catch cause { warn_of_bad_wav(cause) }
  @written_count = wav.counted
}

fn Output.write_some_lines(edit self) {
  require @written_bytes < @text.size
  claim before io.write_stdout(data) { data.size <= 4096 }
  claim has_printed(old @written(), @written()) or (fails and io.write_stdout failed _)
  claim if succeeds {
    @written_count > old @written_count
  } else {
    @written_count == old @written_count
  }

  most = @text.bytes[@written_bytes..].first_items(max_write_bytes)
  last = most.find_last('\n') else panic("even a line of 64 channels is shorter than a write")
  piece = most[..last + 1]
  proof splits_between_frames(@added[@written_count..], @normalizer, @rounds, piece.size)
  io.write_stdout(piece) catch cause { fail OutputLost { cause } }
  @written_count += piece.count(byte => byte == '\n')
  @written_bytes += piece.size
  prove @added[..@written_count]
    == @added[..old @written_count]
      + @added[old @written_count..][..@written_count - old @written_count]
}

pub fn Output.report(edit self, channel: Int, gap: Gap, loss: Loss) {
  require 0 <= channel < @channel_count
  claim @gaps == (old @gaps).with_item_at(channel, (old @gaps)[channel] + [gap])
  claim @prints_gaps() or io.printed() == []

  @has_gaps = true
  @gaps = proof_only(@gaps.with_item_at(channel, @gaps[channel] + [gap]))
  reason = system.unquoted_line(loss.reason())
  number = frames.number_of(channel, @channel_count)
  if number is some(shown) {
    Log.line("overlap-add: gap in channel {shown}, samples {gap.first} to {gap.last}: {reason}")
  } else {
    Log.line("overlap-add: gap in samples {gap.first} to {gap.last}: {reason}")
  }

  if edit @gap_list is some(list) {
    list.add(gap, loss, number) catch cause { fail OutputLost { cause } }
  }
}
