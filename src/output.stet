// Where the results go: the samples to standard output or a WAV, and the gaps to standard error and
// to a list of their own, if there is one.
import io
import system
import ./backlog { Loss }
import ./frames { ChannelCount, are_columns, frames_of }
import ./gap_list { GapList, is_printed }
import ./messages { say }
import ./mixer { Gap }
import ./printer { Printer, has_printed }
import ./samples { lines }
import ./wav_writer { Writer }

pub type OutputLost { pub cause: io.Error }

// What takes the frames.
pub type Sink = text(Printer) | wav(Writer)

pub type Output {
  pub readonly channel_count: ChannelCount,
  pub readonly normalizer: Int,
  pub readonly rounds: Bool,
  sink: Sink,
  gap_list: GapList?,
  pub readonly has_gaps: Bool = false,
  pub readonly added: ProofOnly<List<List<i128?>>> = proof_only([]),  // every frame so far
  pub readonly gaps: ProofOnly<List<List<Gap>>>,  // each channel's reported gaps
} where normalizer != 0
  claim match @sink {
    :text(text) =>
      text.added == @added and text.normalizer == @normalizer and text.rounds == @rounds
    :wav(wav) => wav.format.channel_count == @channel_count and wav.added_count == @added.size
  }
  // Standard output never has both the samples and the list.
  claim @sink is :wav(_) or not is_printed(@gap_list)
  claim every frame in @added { frame.size == @channel_count }
  claim @gaps.size == @channel_count and @has_gaps == any gaps in @gaps { gaps.size > 0 }

// How many frames have left in full.
pub fn Output.written_count(self) -> Size {
  claim result <= @added.size

  match @sink {
    :text(text) => text.written_count
    :wav(wav) => wav.counted
  }
}

// The lines of the frames that have left, unless they went to a WAV.
pub spec fn Output.written(self) -> [u8] {
  if @sink is :text(_) { lines(@added[..@written_count()], @normalizer, @rounds) } else { [] }
}

// Whether just the lines that have left since it was `earlier` have been printed. The one exception
// is a run whose list of gaps goes to standard output, which has no lines.
pub spec fn Output.has_printed_since(self, earlier: Output) -> Bool {
  is_printed(@gap_list) == is_printed(earlier.gap_list)
    and (is_printed(@gap_list) or has_printed(earlier.written(), @written()))
}

// Replaces what the list and the WAV hold with their headings. With no `wav`, frames are printed.
pub fn Output.start(
  channel_count: ChannelCount,
  normalizer: Int,
  rounds: Bool,
  take wav: Writer?,
  take gap_list: GapList?,
) -> Output {
  require normalizer != 0
  proved require if wav is some(writer) {
    writer.format.channel_count == channel_count and writer.added_count == 0
  } else {
    not is_printed(gap_list)
  }

  claim if succeeds { result.normalizer == normalizer and result.rounds == rounds }
  claim if succeeds {
    result.channel_count == channel_count and result.added.size == 0 and not result.has_gaps
  }

  if edit gap_list is some(list) {
    list.empty()
    list.add_heading(channel_count) catch cause { fail OutputLost { cause } }
  }

  if edit wav is some(writer) {
    writer.start() catch cause {
      warn_of_bad_wav(cause)
      fail OutputLost { cause }
    }
  }

  Output {
    channel_count,
    normalizer,
    rounds,
    sink: if take wav is some(writer) { :wav(writer) } else { :text(Printer(normalizer, rounds)) },
    gap_list,
    gaps: proof_only(range_list(0, channel_count).map(_ => [])),
  }
}

fn warn_of_bad_wav(cause: io.Error) { say("--out couldn't be left as a valid WAV: {cause}") }

pub fn Output.add(edit self, columns: [List<i128?>]) {
  proved require columns.size == @channel_count and are_columns(columns)
  claim @added == old @added + frames_of(columns)
  claim has_printed(old @written(), @written()) or (fails and io.write_stdout failed _)

  @added = proof_only(@added + frames_of(columns))
  match edit @sink {
    :text(text) => text.add(columns) catch cause { fail OutputLost { cause } }
    :wav(wav) => wav.add(columns, @normalizer, @rounds) catch cause { fail OutputLost { cause } }
  }
}

pub fn Output.flush(edit self) {
  claim if succeeds { @written_count() == @added.size }
  claim has_printed(old @written(), @written()) or (fails and io.write_stdout failed _)

  match edit @sink {
    :text(text) => text.flush() catch cause { fail OutputLost { cause } }
    :wav(wav) => wav.flush() catch cause { fail OutputLost { cause } }
  }
}

// After an early stop, makes a WAV end with the frames that count as written, or says that it
// can't.
pub fn Output.salvage(edit self) {
  claim @written_count() >= old @written_count() and @written() == old @written()

  if edit @sink is :wav(wav) {
    wav.salvage() catch cause { warn_of_bad_wav(cause) }
  }
}

pub fn Output.report(edit self, channel: Int, gap: Gap, loss: Loss) {
  require 0 <= channel < @channel_count
  claim @gaps == (old @gaps).with_item_at(channel, (old @gaps)[channel] + [gap])
  claim @written_count() == old @written_count() and @written() == old @written()
  claim @has_printed_since(old self)

  @has_gaps = true
  @gaps = proof_only(@gaps.with_item_at(channel, @gaps[channel] + [gap]))
  reason = loss.reason()
  worded = system.unquoted_line(reason)
  number = frames.number_of(channel, @channel_count)
  if number is some(shown) {
    say("gap in channel {shown}, samples {gap.first} to {gap.last}: {worded}")
  } else {
    say("gap in samples {gap.first} to {gap.last}: {worded}")
  }

  if edit @gap_list is some(list) {
    list.add(gap, reason, number) catch cause { fail OutputLost { cause } }
  }
}
