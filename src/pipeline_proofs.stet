// Why each step of a run keeps the pipeline, the pool and the output in step.
part of pipeline

proof fn cutting_keeps_step(
  earlier: Pipeline,
  later: Pipeline,
  fresh: [List<Sample>],
  pool: Pool,
  output: Output,
) {
  spec count = later.channel_count

  require earlier.is_in_step(pool, output), earlier.channel_count == count, fresh.size == count
  require later.plan == earlier.plan,
    later.give_up == earlier.give_up,
    later.totals == earlier.totals
  require every index, channel in later.channels {
    channel.has_read(earlier.channels[index], fresh[index])
  }

  claim later.is_in_step(pool, output)

  prove every index in 0..count {
    later.channels[index].accounts_for(
      in_channel(pool.sent, count, index),
      in_channel(pool.received, count, index),
      column(output.added, index),
      output.gaps[index],
    )
  } by {
    reading_keeps_account(
      earlier.channels[index],
      later.channels[index],
      fresh[index],
      in_channel(pool.sent, count, index),
      in_channel(pool.received, count, index),
      column(output.added, index),
      output.gaps[index],
    )
  }
}

proof fn sending_keeps_step(
  pipeline: Pipeline,
  before: Pool,
  after: Pool,
  output: Output,
  index: Size,
  chunk: Chunk,
) {
  spec count = pipeline.channel_count

  require index < count,
    pipeline.is_in_step(before, output),
    pipeline.channels[index].has_just_cut(chunk)
  require before.sent.size == (pipeline.round_count() - 1) * count + index

  spec queued = Queued { label: pipeline.label(chunk.span.start, index), values: chunk.values }

  require after.sent == before.sent + [queued],
    after.received == before.received,
    after.length == before.length

  claim pipeline.is_in_step(after, output)

  place_of(before.sent.size, count, pipeline.round_count() - 1, index)
  one_more(before.sent, queued, count)
  prove in_channel(before.sent, count, index).size == pipeline.round_count() - 1
  prove pipeline.channels[index].accounts_for(
    in_channel(before.sent, count, index) + [queued],
    in_channel(before.received, count, index),
    column(output.added, index),
    output.gaps[index],
  )
}

// The oldest chunk that's on its way is the one that its channel's mixer waits for.
proof fn oldest_is_next(pipeline: Pipeline, pool: Pool, output: Output, index: Int) {
  spec count = pipeline.channel_count

  require pipeline.is_sound(pool, output),
    pool.received.size < pool.sent.size,
    index == pool.received.size % count

  spec channel = pipeline.channels[index]
  claim in_channel(pool.received, count, index).size < in_channel(pool.sent, count, index).size
  claim channel.mixer.answers.size < channel.cutter.chunk_count
  claim pool.sent[pool.received.size].label == pipeline.label(channel.mixer.next_start, index)

  prove channel.mixer.answers.size == pool.received.size / count
}

// Once the last channel has its totals, they make whole frames.
proof fn totals_line_up(pipeline: Pipeline, pool: Pool, output: Output) {
  spec count = pipeline.channel_count

  require pool.received.size > 0, (pool.received.size - 1) % count == count - 1
  require pipeline.is_sound(pool, output), pipeline.is_holding(count, output)

  claim are_columns(pipeline.totals)
  claim every index in 0..count {
    column(output.added + frames_of(pipeline.totals), index) == pipeline.channels[index].mixer.given
  }

  round = (pool.received.size - 1) / count + 1
  prove every channel in pipeline.channels { channel.mixer.answers.size == round }
  prove every index in 0..count {
    column(output.added + frames_of(pipeline.totals), index) == pipeline.channels[index].mixer.given
  } by {
    columns_come_back(output.added, pipeline.totals, index)
  }
}

// The output is held up by the channel that's furthest behind, which has the oldest chunk.
proof fn frames_so_far(pipeline: Pipeline, pool: Pool, output: Output) {
  spec count = pipeline.channel_count
  spec finished = min(first_in(pipeline.plan, pool.received.size / count), pipeline.frame_count())

  require pipeline.is_sound(pool, output)

  claim output.added.size <= finished
  claim if pipeline.is_holding(pool.received.size % count, output) { output.added.size == finished }

  channel = pipeline.channels[pool.received.size % count]
  prove channel.mixer.answers.size == pool.received.size / count
}

proof fn drained_run_is_complete(pipeline: Pipeline, pool: Pool, output: Output) {
  spec count = pipeline.channel_count

  require pipeline.is_in_step(pool, output), pool.received.size == pool.sent.size
  require pool.sent.size == pipeline.round_count() * count
  require pipeline.round_count() == pipeline.plan.chunk_count(pipeline.frame_count())

  claim pipeline.is_done(pool, output)
}

// Wherever a run stops, the last gaps account for all that was cut and not written.
proof fn last_gaps_cut_it_short(pipeline: Pipeline, pool: Pool, output: Output) {
  spec count = pipeline.channel_count

  require pipeline.is_sound(pool, output), output.written_count() <= pipeline.frame_count()

  claim every index, channel in pipeline.channels {
    is_cut_short(
      pipeline.plan,
      channel.cutter.recording,
      in_channel(pool.sent, count, index),
      in_channel(pool.received, count, index),
      output.written_count(),
      with_last_gap(output.gaps[index], output.written_count(), pipeline.frame_count()),
    )
  }
}
