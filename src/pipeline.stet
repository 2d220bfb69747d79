// Moves each channel of a recording through its cutter, the workers and its mixer, to the output.
import io
import ./channel { Channel }
import ./cutter { Chunk }
import ./frames { ChannelCount, column, in_channel, number_of }
import ./mixer { Gap, are_totals }
import ./output { Output, OutputLost, has_printed }
import ./plan { Plan }
import ./pool { Pool }
import ./protocol { Label }
import ./recording { Recording }
import ./rules { answers_of, are_in_order, first_in, is_complete, is_cut_short, never_worked }

pub type NeverWorked {}

type Pipeline {
  plan: Plan,
  give_up: Int,
  channel_count: ChannelCount,
  channels: List<Channel>,
  // each channel's latest, which wait until the last channel has its own
  totals: List<List<i128?>>,
}
  claim @channels.size == @channel_count and @totals.size == @channel_count
  // The channels are cut in step.
  claim every channel in @channels {
    channel.cutter.plan == @plan
      and channel.cutter.chunk_count == @channels[0].cutter.chunk_count
      and channel.cutter.sample_count == @channels[0].cutter.sample_count
  }

// How many frames have been put in chunks.
fn Pipeline.frame_count(self) -> Size { @channels[0].cutter.sample_count }

// Whether the pool and the output have been given only what the channels have made. This holds
// wherever the run stops.
spec fn Pipeline.is_sound(self, pool: Pool, output: Output) -> Bool {
  pool.length == @plan.length()
    and output.channel_count == @channel_count
    and are_in_order(pool.sent, @plan, @channel_count)
    and every index, channel in @channels {
      channel.accounts_for(
        in_channel(pool.sent, @channel_count, index),
        in_channel(pool.received, @channel_count, index),
        column(output.added, index),
        output.gaps[index],
      )
    }
}

// Whether the output has all of the mixers' totals, but for those that wait for a later channel's.
spec fn Pipeline.has_passed_on(self, pool: Pool, output: Output) -> Bool {
  every index, channel in @channels {
    added = column(output.added, index)
    is_ahead = index < pool.received.size % @channel_count
    channel.mixer.given == if is_ahead { added + @totals[index] } else { added }
  }
}

// Whether all of that holds, and there's no cause to give up.
spec fn Pipeline.is_in_step(self, pool: Pool, output: Output) -> Bool {
  @is_sound(pool, output)
    and @has_passed_on(pool, output)
    and not never_worked(pool.received, @give_up)
}

// Whether there's cause to give up, and every frame that no later chunk overlaps has been written.
spec fn Pipeline.has_given_up(self, pool: Pool, output: Output) -> Bool {
  never_worked(pool.received, @give_up)
    and output.written_count == min(first_in(@plan, @give_up / @channel_count), @frame_count())
}

// Filters the whole recording, with at most `max_in_flight` chunks on their way at a time. It
// stops if the workers break down on each of the first `give_up` chunks, unless that's 0.
pub fn run(
  plan: Plan,
  edit input: Recording,
  edit pool: Pool,
  edit output: Output,
  max_in_flight: Int,
  give_up: Int,
) {
  require max_in_flight >= 1
  proved require pool.length == plan.length() and pool.sent.size == 0
  proved require output.normalizer == plan.normalizer
    and output.channel_count == input.channel_count
  proved require output.added.size == 0 and not output.has_gaps
  spec count = old input.channel_count

  // Chunks go in order of start and then channel, and have the labels that say so.
  claim are_in_order(pool.sent, plan, count)

  // The output is the lines of the frames that have left. Each total is its own sample's, and comes
  // from its own channel's answers alone.
  claim io.printed() == output.written() or (fails and io.write_stdout failed _)
  claim every index in 0..count {
    are_totals(
      plan,
      answers_of(in_channel(pool.received, count, index)),
      column(output.added, index),
    )
  }

  // None is a partial sum: they all come before the first chunk that has no outcome yet.
  claim output.added.size <= first_in(plan, pool.received.size / count)

  // In each channel they cover the whole recording, or else one last gap covers the rest of what
  // was cut.
  claim if succeeds {
    any Pipeline.stream(streamed, _, _, _, _) returned _ {
      streamed.channels.size == count and every index, channel in streamed.channels {
        output.written_count == channel.cutter.recording.size
          and is_complete(
            plan,
            channel.cutter.recording,
            in_channel(pool.sent, count, index),
            in_channel(pool.received, count, index),
            column(output.added, index),
            output.gaps[index],
          )
      }
    }
  }

  claim every Pipeline.stream(streamed, _, _, _, _) failed _ {
    streamed.channels.size == count and every index, channel in streamed.channels {
      channel.cutter.recording.size == streamed.frame_count()
        and is_cut_short(
          plan,
          channel.cutter.recording,
          in_channel(pool.sent, count, index),
          in_channel(pool.received, count, index),
          output.written_count,
          output.gaps[index],
        )
    }
  }

  // It gives up only on a filter that never worked, and never goes on to another outcome from one.
  claim if fails NeverWorked(_) { never_worked(pool.received, give_up) }
  claim if never_worked(pool.received, give_up) { fails and pool.received.size == give_up }

  // The output then has every frame that no later chunk overlaps, in any channel.
  claim every Pipeline.stream(streamed, _, _, _, _) failed _ {
    if fails NeverWorked(_) {
      output.written_count == min(first_in(plan, give_up / count), streamed.frame_count())
    }
  }

  var pipeline = Pipeline(plan, input.channel_count, give_up)
  pipeline.stream(edit input, edit pool, edit output, max_in_flight) catch failure {
    output.salvage()

    // The first failure sets the exit code, and the last gaps get logged either way.
    pipeline.finish(edit output) catch lost {
      Log.line("overlap-add: the list of gaps is incomplete: {lost.cause}")
    }

    fail failure
  }

  pipeline.finish(edit output)
  pool.finish()
}

fn Pipeline.new(plan: Plan, channel_count: ChannelCount, give_up: Int) -> Pipeline {
  var channels = List<Channel>()
  for _ in 0..channel_count { channels.push(Channel(plan)) }
  Pipeline {
    plan,
    give_up,
    channel_count,
    channels,
    totals: List.filled(channel_count, List<i128?>()),
  }
}

fn Pipeline.stream(
  edit self,
  edit input: Recording,
  edit pool: Pool,
  edit output: Output,
  max_in_flight: Int,
) {
  proved require max_in_flight >= 1 and input.channel_count == @channel_count
  proved require @channels[0].cutter.chunk_count == 0 and @is_in_step(pool, output)
  claim if succeeds {
    every index, channel in @channels {
      is_complete(
        @plan,
        channel.cutter.recording,
        in_channel(pool.sent, @channel_count, index),
        in_channel(pool.received, @channel_count, index),
        column(output.added, index),
        output.gaps[index],
      )
    }
  }

  claim if succeeds { output.written_count == output.added.size }
  claim io.printed() == output.written() or (fails and io.write_stdout failed _)
  claim @is_sound(pool, output)
  claim if fails NeverWorked(_) { @has_given_up(pool, output) }
  claim if never_worked(pool.received, @give_up) { fails and pool.received.size == @give_up }

  // The stream is held back while the queues are full.
  claim before Pool.send(to, _, _) { to.sent.size - to.received.size < max_in_flight }

  var chunks = List<Chunk>()
  loop {
    // Between chunks, the parts agree on what's been done, and it's what has been printed.
    invariant @is_in_step(pool, output) and io.printed() == output.written()

    input.read(@plan.hop)
    @cut(input, edit chunks)
    if chunks.is_empty() { break }

    for index, chunk in chunks {
      // Workers take turns, so the oldest chunk is in the very queue that this one has to join.
      if pool.sent_count - pool.received_count == max_in_flight {
        @settle_oldest(edit pool, edit output)
      }

      pool.send(@label(chunk.span.start, index), chunk.values)
    }
  }

  pool.close()
  while pool.received_count < pool.sent_count {
    // The same goes on while the queues drain.
    invariant @is_in_step(pool, output) and io.printed() == output.written()

    @settle_oldest(edit pool, edit output)
  }

  output.flush()
}

fn Pipeline.label(self, start: Size, channel: Int) -> Label {
  Label { start, channel: number_of(channel, @channel_count) }
}

// Puts each channel's next chunk in `chunks`, or nothing after the last. They're all cut before any
// is sent, so wherever the run stops, the channels have got equally far.
fn Pipeline.cut(edit self, input: Recording, edit chunks: List<Chunk>) {
  chunks.clear()
  for index, fresh in input.fresh {
    if @channels[index].cut(fresh) is some(chunk) { chunks.push(chunk) }
  }
}

fn Pipeline.settle_oldest(edit self, edit pool: Pool, edit output: Output) {
  proved require @is_in_step(pool, output) and pool.received.size < pool.sent.size
  claim if succeeds {
    @is_in_step(pool, output) and pool.received.size == old pool.received.size + 1
  }

  claim has_printed(old output.written(), output.written()) or (fails and io.write_stdout failed _)
  claim @is_sound(pool, output)
  claim if fails NeverWorked(_) { @has_given_up(pool, output) }
  claim if never_worked(pool.received, @give_up) { fails and pool.received.size == @give_up }

  index = pool.received_count % @channel_count
  outcome = pool.receive(@label(@channels[index].mixer.next_start, index))
  match take outcome {
    :answered(values) => @totals[index] = @channels[index].settle(values).totals
    :lost(loss) => {
      settled = @channels[index].settle(none)
      output.report(index, settled.gap else panic("a lost chunk has a gap"), loss)
      @totals[index] = settled.totals
    }
  }

  if index == @channel_count - 1 { output.add(@totals) }
  if @give_up > 0 and pool.breakdown_count == @give_up {
    output.flush()
    fail NeverWorked {}
  }
}

// If the run stopped early, all that was cut and didn't reach the output is one last gap in each
// channel. They're all reported, even if the list can't take one.
fn Pipeline.finish(take self, edit output: Output) {
  proved require output.channel_count == @channel_count
  spec sample_count = old @frame_count()
  claim every index, gaps in old output.gaps {
    output.gaps[index]
      == if output.written_count < sample_count {
        gaps + [Gap { first: output.written_count, last: sample_count - 1 }]
      } else {
        gaps
      }
  }

  frame_count = @frame_count()
  for channel in take @channels { channel.abandon() }
  if output.written_count >= frame_count { return }

  rest = Gap { first: output.written_count, last: frame_count - 1 }
  var failure: OutputLost? = none
  for index in 0..output.channel_count {
    output.report(index, rest, :run_stopped) catch lost { failure = lost }
  }

  if failure is some(lost) { fail lost }
}
