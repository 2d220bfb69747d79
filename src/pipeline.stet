// Moves each channel of a recording through its cutter, the workers and its mixer, to the output.
part pipeline_proofs

import io
import ./backlog { Queued }
import ./channel { Channel, reading_keeps_account }
import ./cutter { Chunk, Sample }
import ./frames {
  ChannelCount, are_columns, column, columns_come_back, frames_of, in_channel, number_of, one_more,
  place_of,
}
import ./launcher { CannotStart }
import ./messages { say }
import ./mixer { Gap, are_totals }
import ./output { Output, OutputLost }
import ./plan { Plan }
import ./pool { Pool }
import ./protocol { Label }
import ./recording { Recording }
import ./rules { answers_of, are_in_order, first_in, is_complete, is_cut_short, never_worked }

pub type NeverWorked {}

type Pipeline {
  plan: Plan,
  give_up: Int,
  channel_count: ChannelCount,
  channels: List<Channel>,
  // each channel's latest, which wait until the last channel has its own
  totals: List<List<i128?>>,
}
  claim @channels.size == @channel_count and @totals.size == @channel_count
  // The channels are cut in step.
  claim every channel in @channels {
    channel.cutter.plan == @plan
      and channel.cutter.chunk_count == @channels[0].cutter.chunk_count
      and channel.cutter.sample_count == @channels[0].cutter.sample_count
  }

// How many frames have been put in chunks.
fn Pipeline.frame_count(self) -> Size { @channels[0].cutter.sample_count }

// How many chunks each channel has cut.
spec fn Pipeline.round_count(self) -> Int { @channels[0].cutter.chunk_count }

spec fn Pipeline.has_just_cut(self, chunks: [Chunk]) -> Bool {
  chunks.size == @channel_count
    and every index, chunk in chunks { @channels[index].has_just_cut(chunk) }
}

// Whether the pool and the output have been given only what the channels have made. This holds
// wherever the run stops.
spec fn Pipeline.is_sound(self, pool: Pool, output: Output) -> Bool {
  pool.length == @plan.length()
    and output.channel_count == @channel_count
    and are_in_order(pool.sent, @plan, @channel_count)
    and every index, channel in @channels {
      channel.accounts_for(
        in_channel(pool.sent, @channel_count, index),
        in_channel(pool.received, @channel_count, index),
        column(output.added, index),
        output.gaps[index],
      )
    }
}

// Whether the output has all of the mixers' totals, but for the first `count` channels' latest.
spec fn Pipeline.is_holding(self, count: Int, output: Output) -> Bool {
  every index, channel in @channels {
    added = column(output.added, index)
    channel.mixer.given == if index < count { added + @totals[index] } else { added }
  }
}

// Whether all of that holds, and there's no cause to give up.
spec fn Pipeline.is_in_step(self, pool: Pool, output: Output) -> Bool {
  @is_sound(pool, output)
    and @is_holding(pool.received.size % @channel_count, output)
    and not never_worked(pool.received, @give_up)
}

// Whether every frame has been written that no chunk without an outcome overlaps.
spec fn Pipeline.has_written_all(self, pool: Pool, output: Output) -> Bool {
  output.written_count()
    == min(first_in(@plan, pool.received.size / @channel_count), @frame_count())
}

spec fn Pipeline.is_done(self, pool: Pool, output: Output) -> Bool {
  output.channel_count == @channel_count and every index, channel in @channels {
    is_complete(
      @plan,
      channel.cutter.recording,
      in_channel(pool.sent, @channel_count, index),
      in_channel(pool.received, @channel_count, index),
      column(output.added, index),
      output.gaps[index],
    )
  }
}

// Filters the whole recording, with at most `max_in_flight` chunks on their way at a time. It
// stops if the workers break down on each of the first `give_up` chunks, unless that's 0.
pub fn run(
  plan: Plan,
  edit input: Recording,
  edit pool: Pool,
  edit output: Output,
  max_in_flight: Int,
  give_up: Int,
) {
  require max_in_flight >= 1
  proved require pool.length == plan.length() and pool.sent.size == 0
  proved require output.normalizer == plan.normalizer
    and output.channel_count == input.channel_count
  proved require output.added.size == 0 and not output.has_gaps
  spec count = old input.channel_count

  // Chunks go in order of start and then channel, and have the labels that say so.
  claim are_in_order(pool.sent, plan, count)

  // The output is the lines of the frames that have left. Each total is its own sample's, and comes
  // from its own channel's answers alone.
  claim output.has_printed_since(old output) or (fails and io.write_stdout failed _)
  claim every index in 0..count {
    are_totals(
      plan,
      answers_of(in_channel(pool.received, count, index)),
      column(output.added, index),
    )
  }

  // None is a partial sum: they all come before the first chunk that has no outcome yet.
  claim output.added.size <= first_in(plan, pool.received.size / count)

  // In each channel they cover the whole recording, or else one last gap covers the rest of what
  // was cut.
  claim if succeeds {
    any Pipeline.stream(streamed, _, _, _, _) returned _ {
      streamed.channels.size == count and every index, channel in streamed.channels {
        output.written_count() == channel.cutter.recording.size
          and is_complete(
            plan,
            channel.cutter.recording,
            in_channel(pool.sent, count, index),
            in_channel(pool.received, count, index),
            column(output.added, index),
            output.gaps[index],
          )
      }
    }
  }

  claim every Pipeline.stream(streamed, _, _, _, _) failed _ {
    streamed.channels.size == count and every index, channel in streamed.channels {
      channel.cutter.recording.size == streamed.frame_count()
        and is_cut_short(
          plan,
          channel.cutter.recording,
          in_channel(pool.sent, count, index),
          in_channel(pool.received, count, index),
          output.written_count(),
          output.gaps[index],
        )
    }
  }

  // It gives up only on a filter that never worked, and never goes on to another outcome from one.
  claim if fails NeverWorked(_) { never_worked(pool.received, give_up) }
  claim if never_worked(pool.received, give_up) { fails and pool.received.size == give_up }

  // If it gives up, or the filter can't be started again, the output has every frame that no later
  // chunk overlaps, in any channel.
  claim every Pipeline.stream(streamed, _, _, _, _) failed _ {
    if fails NeverWorked(_) | CannotStart(_) {
      output.written_count()
        == min(first_in(plan, pool.received.size / count), streamed.frame_count())
    }
  }

  var pipeline = Pipeline(plan, input.channel_count, give_up)
  pipeline.stream(edit input, edit pool, edit output, max_in_flight) catch failure {
    proof frames_so_far(pipeline, pool, output)
    output.salvage()
    proof last_gaps_cut_it_short(pipeline, pool, output)

    // The first failure sets the exit code, and the last gaps get logged either way.
    pipeline.finish(edit output) catch lost { say("the list of gaps is incomplete: {lost.cause}") }

    fail failure
  }

  proof frames_so_far(pipeline, pool, output)
  pipeline.finish(edit output)
  pool.finish()
}

fn Pipeline.new(plan: Plan, channel_count: ChannelCount, give_up: Int) -> Pipeline {
  claim result.plan == plan and result.channel_count == channel_count and result.give_up == give_up
  claim result.round_count() == 0

  var channels = List<Channel>()
  for _ in 0..channel_count { channels.push(Channel(plan)) }
  Pipeline {
    plan,
    give_up,
    channel_count,
    channels,
    totals: List.filled(channel_count, List<i128?>()),
  }
}

fn Pipeline.stream(
  edit self,
  edit input: Recording,
  edit pool: Pool,
  edit output: Output,
  max_in_flight: Int,
) {
  proved require max_in_flight >= 1 and input.channel_count == @channel_count
  proved require @round_count() == 0 and pool.sent.size == 0 and @is_in_step(pool, output)
  claim if succeeds {
    @is_done(pool, output) and output.written_count() == output.added.size
  }

  claim output.has_printed_since(old output) or (fails and io.write_stdout failed _)
  claim @is_sound(pool, output)
  claim if fails NeverWorked(_) | CannotStart(_) { @has_written_all(pool, output) }
  claim if fails NeverWorked(_) { never_worked(pool.received, @give_up) }
  claim if never_worked(pool.received, @give_up) { fails and pool.received.size == @give_up }

  // The stream is held back while the queues are full.
  claim before Pool.send(to, _, _) { to.sent.size - to.received.size < max_in_flight }

  var chunks = List<Chunk>()
  loop {
    // Between chunks, the parts agree on what's been done, and it's what has been printed.
    invariant @is_in_step(pool, output) and output.has_printed_since(old output)

    // Every chunk that has been cut has been sent.
    invariant pool.sent.size == @round_count() * @channel_count

    // The queues are within their limit.
    invariant pool.sent.size - pool.received.size <= max_in_flight

    input.read(@plan.hop)
    spec earlier = self
    @cut(input, edit chunks)
    proof cutting_keeps_step(earlier, self, input.fresh, pool, output)
    if chunks.is_empty() { break }

    for index, chunk in chunks {
      invariant @is_in_step(pool, output) and output.has_printed_since(old output)
      invariant pool.sent.size == (@round_count() - 1) * @channel_count + index
      invariant pool.sent.size - pool.received.size <= max_in_flight
      invariant @has_just_cut(chunks)

      // Workers take turns, so the oldest chunk is in the very queue that this one has to join.
      if pool.sent_count - pool.received_count == max_in_flight {
        @settle_oldest(edit pool, edit output)
      }

      spec before = pool
      pool.send(@label(chunk.span.start, index), chunk.values)
      proof sending_keeps_step(self, before, pool, output, index, chunk)
    }
  }

  pool.close()
  while pool.received_count < pool.sent_count {
    // The same goes on while the queues drain.
    invariant @is_in_step(pool, output) and output.has_printed_since(old output)
    invariant pool.sent.size == @round_count() * @channel_count

    // Every planned chunk has been cut.
    invariant @round_count() == @plan.chunk_count(@frame_count())

    @settle_oldest(edit pool, edit output)
  }

  proof drained_run_is_complete(self, pool, output)
  output.flush()
}

fn Pipeline.label(self, start: Size, channel: Int) -> Label {
  Label { start, channel: number_of(channel, @channel_count) }
}

// Puts each channel's next chunk in `chunks`, or nothing after the last. They're all cut before any
// is sent, so wherever the run stops, the channels have got equally far.
fn Pipeline.cut(edit self, input: Recording, edit chunks: List<Chunk>) {
  proved require input.channel_count == @channel_count
  proved require every fresh in input.fresh { fresh.size == input.fresh[0].size }
  claim every index, channel in @channels {
    channel.has_read((old @channels)[index], input.fresh[index])
  }

  claim if chunks.size == 0 {
    @round_count() == old @round_count() and @round_count() == @plan.chunk_count(@frame_count())
  } else {
    @round_count() == old @round_count() + 1 and @has_just_cut(chunks)
  }

  spec has_more = @round_count() < @plan.chunk_count(@frame_count() + input.fresh[0].size)
  chunks.clear()
  for index, fresh in input.fresh {
    invariant @channels.size == @channel_count and chunks.size == if has_more { index } else { 0 }

    invariant every done in 0..index {
      @channels[done].has_read((old @channels)[done], input.fresh[done])
    }

    invariant every done, chunk in chunks { @channels[done].has_just_cut(chunk) }

    if @channels[index].cut(fresh) is some(chunk) { chunks.push(chunk) }
  }
}

fn Pipeline.settle_oldest(edit self, edit pool: Pool, edit output: Output) {
  proved require @is_in_step(pool, output) and pool.received.size < pool.sent.size
  claim if succeeds {
    @is_in_step(pool, output) and pool.received.size == old pool.received.size + 1
  }

  claim every index, channel in @channels {
    identical(channel.cutter, (old @channels)[index].cutter)
  }

  claim output.has_printed_since(old output) or (fails and io.write_stdout failed _)
  claim @is_sound(pool, output)
  claim if fails NeverWorked(_) | CannotStart(_) { @has_written_all(pool, output) }
  claim if fails NeverWorked(_) { never_worked(pool.received, @give_up) }
  claim if never_worked(pool.received, @give_up) { fails and pool.received.size == @give_up }

  index = pool.received_count % @channel_count
  @receive(index, edit pool, edit output) catch CannotStart(cause) {
    proof frames_so_far(self, pool, output)
    output.flush()
    fail cause
  }

  if index == @channel_count - 1 {
    proof totals_line_up(self, pool, output)
    output.add(@totals)
  }

  prove @is_sound(pool, output) and @is_holding(pool.received.size % @channel_count, output)
  if @give_up > 0 and pool.breakdown_count == @give_up {
    proof frames_so_far(self, pool, output)
    output.flush()
    fail NeverWorked {}
  }
}

// Waits for the oldest chunk, which is in this channel, and mixes it or reports its gap.
fn Pipeline.receive(edit self, index: Int, edit pool: Pool, edit output: Output) {
  proved require @is_sound(pool, output) and pool.received.size < pool.sent.size
  proved require index == pool.received.size % @channel_count and @is_holding(index, output)
  claim @is_sound(pool, output)
  claim if succeeds {
    @is_holding(index + 1, output) and pool.received.size == old pool.received.size + 1
  }

  claim if fails CannotStart(_) {
    @is_holding(index, output) and pool.received == old pool.received
  }

  claim (old pool.received).is_prefix_of(pool.received)
    and pool.received.size <= old pool.received.size + 1
  claim every other, channel in @channels {
    identical(channel.cutter, (old @channels)[other].cutter)
  }

  proof oldest_is_next(self, pool, output, index)
  outcome = pool.receive(@label(@channels[index].mixer.next_start, index))
  proof one_more(old pool.received, outcome, @channel_count)
  match take outcome {
    :answered(values) => @totals[index] = @channels[index].settle(values).totals
    :lost(loss) => {
      settled = @channels[index].settle(none)
      output.report(index, settled.gap else panic("a lost chunk has a gap"), loss)
      @totals[index] = settled.totals
    }
  }
}

spec fn with_last_gap(gaps: [Gap], written_count: Size, sample_count: Size) -> [Gap] {
  if written_count >= sample_count { return gaps }
  gaps + [Gap { first: written_count, last: sample_count - 1 }]
}

// If the run stopped early, all that was cut and didn't reach the output is one last gap in each
// channel. They're all reported, even if the list can't take one.
fn Pipeline.finish(take self, edit output: Output) {
  proved require output.channel_count == @channel_count
  spec sample_count = old @frame_count()
  claim output.written_count() == old output.written_count()
  claim every index, gaps in old output.gaps {
    output.gaps[index] == with_last_gap(gaps, output.written_count(), sample_count)
  }

  frame_count = @frame_count()
  for channel in take @channels { channel.abandon() }
  if output.written_count() >= frame_count { return }

  rest = Gap { first: output.written_count(), last: frame_count - 1 }
  var failure: OutputLost? = none
  for index in 0..output.channel_count {
    output.report(index, rest, :run_stopped) catch lost { failure = lost }
  }

  if failure is some(lost) { fail lost }
}
