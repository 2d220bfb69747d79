// Moves a recording through the cutter, the workers and the mixer, to the output.
import io
import ./cutter { Cutter, Sample }
import ./frames { column }
import ./mixer { Gap, Mixer, Ticket, are_totals }
import ./output { Output, has_printed }
import ./plan { Plan }
import ./pool { Pool }
import ./protocol { Label }
import ./rules {
  answers_of, are_cut_from, are_gaps_of, first_in, gaps_stay, is_complete, is_cut_short, is_span_of,
  never_worked,
}
import ./samples

// Far more than a sample needs, so that a binary file is refused before it fills the memory.
const max_line_bytes = 4096

pub type NotASample { pub line_number: Int }
pub type NeverWorked {}

type Pipeline {
  cutter: Cutter,
  mixer: Mixer,
  give_up: Int,
  tickets: Deque<Ticket>,  // for the chunks that are on their way, oldest first
}
  claim @cutter.plan == @mixer.plan
  claim @mixer.answers.size + @tickets.size <= @cutter.chunk_count
  claim @cutter.chunk_count <= @cutter.plan.chunk_count(@cutter.sample_count)
  claim every i, ticket in @tickets {
    is_span_of(ticket.span, @cutter.plan, @mixer.answers.size + i, @cutter.sample_count)
  }
  // The mixer has given out one total for each recorded sample that no later chunk overlaps.
  claim @mixer.given.size
    == min(max(@mixer.next_start - @cutter.plan.lead_in(), 0), @cutter.sample_count)

// Whether the pool and the output have been given only what the cutter and the mixer have made.
// This holds wherever the run stops.
spec fn Pipeline.is_sound(self, pool: Pool, output: Output) -> Bool {
  pool.length == @cutter.plan.length()
    and pool.sent.size == pool.received.size + @tickets.size
    and are_cut_from(pool.sent, @cutter.plan, @cutter.recording)
    and @mixer.answers == answers_of(pool.received)
    and column(output.added, 0).is_prefix_of(@mixer.given)
    and are_gaps_of(output.gaps[0], @cutter.plan, @mixer.answers, @cutter.sample_count)
}

// Whether the output also has all of the mixer's totals, and there's no cause to give up.
spec fn Pipeline.is_in_step(self, pool: Pool, output: Output) -> Bool {
  @is_sound(pool, output)
    and column(output.added, 0) == @mixer.given
    and not never_worked(pool.received, @give_up)
}

// Whether there's cause to give up, and all of the mixer's totals have been written.
spec fn Pipeline.has_given_up(self, pool: Pool, output: Output) -> Bool {
  never_worked(pool.received, @give_up) and output.written_count == @mixer.given.size
}

// Filters the whole recording, with at most `max_in_flight` chunks on their way at a time. It
// stops if the workers break down on each of the first `give_up` chunks, unless that's 0.
pub fn run(
  plan: Plan,
  edit input: io.Reader,
  edit pool: Pool,
  edit output: Output,
  max_in_flight: Int,
  give_up: Int,
) {
  require max_in_flight >= 1
  proved require pool.length == plan.length() and pool.sent.size == 0
  proved require output.normalizer == plan.normalizer
  proved require output.added.size == 0 and output.gaps[0].size == 0

  // The output is the lines of the totals that have left, and each is its own sample's.
  claim io.printed() == output.written() or (fails and io.write_stdout failed _)
  claim are_totals(plan, answers_of(pool.received), column(output.added, 0))

  // None is a partial sum: they all come before the first chunk that has no outcome yet.
  claim output.added.size <= first_in(plan, pool.received.size)

  // They cover the whole recording, or else one last gap covers the rest of what was cut.
  claim if succeeds {
    any Pipeline.stream(streamed, _, _, _, _) returned _ {
      recording = streamed.cutter.recording
      output.written_count == recording.size
        and is_complete(
          plan,
          recording,
          pool.sent,
          pool.received,
          column(output.added, 0),
          output.gaps[0],
        )
    }
  }

  claim every Pipeline.stream(streamed, _, _, _, _) failed _ {
    recording = streamed.cutter.recording
    is_cut_short(plan, recording, pool.sent, pool.received, output.written_count, output.gaps[0])
  }

  // It gives up only on a filter that never worked, and never goes on to another outcome from one.
  claim if fails NeverWorked(_) { never_worked(pool.received, give_up) }
  claim if never_worked(pool.received, give_up) { fails and pool.received.size == give_up }

  // The output then has every sample that no later chunk overlaps.
  claim every Pipeline.stream(streamed, _, _, _, _) failed _ {
    if fails NeverWorked(_) {
      output.written_count == min(first_in(plan, give_up), streamed.cutter.recording.size)
    }
  }

  var pipeline = Pipeline { cutter: Cutter(plan), mixer: Mixer(plan), give_up, tickets: Deque() }
  pipeline.stream(edit input, edit pool, edit output, max_in_flight) catch failure {
    // The first failure sets the exit code, and the last gap gets logged either way.
    pipeline.finish(edit output) catch lost {
      Log.line("overlap-add: the list of gaps is incomplete: {lost.cause}")
    }

    fail failure
  }

  pipeline.finish(edit output)
  pool.finish()
}

fn Pipeline.stream(
  edit self,
  edit input: io.Reader,
  edit pool: Pool,
  edit output: Output,
  max_in_flight: Int,
) {
  proved require max_in_flight >= 1
  proved require @cutter.chunk_count == 0 and @is_in_step(pool, output)
  claim if succeeds {
    is_complete(
      @cutter.plan,
      @cutter.recording,
      pool.sent,
      pool.received,
      column(output.added, 0),
      output.gaps[0],
    )
  }

  claim if succeeds { output.written_count == output.added.size }
  claim io.printed() == output.written() or (fails and io.write_stdout failed _)
  claim @is_sound(pool, output) and @cutter.plan == old @cutter.plan
  claim if fails NeverWorked(_) { @has_given_up(pool, output) }
  claim if never_worked(pool.received, @give_up) { fails and pool.received.size == @give_up }

  // The stream is held back while the queues are full.
  claim before Pool.send(to, _, _) { to.sent.size - to.received.size < max_in_flight }

  loop {
    // Between chunks, the parts agree on what's been done, and it's what has been printed.
    invariant @is_in_step(pool, output) and io.printed() == output.written()
    invariant pool.sent.size == @cutter.chunk_count and @tickets.size <= max_in_flight

    spec count_before = @cutter.sample_count
    chunk = @cutter.cut(@read_hop(edit input)) else break
    proof gaps_stay(
      output.gaps[0],
      @cutter.plan,
      @mixer.answers,
      count_before,
      @cutter.sample_count,
    )

    // Workers take turns, so the oldest chunk is in the very queue that this one has to join.
    if @tickets.size == max_in_flight { @settle_oldest(edit pool, edit output) }
    @tickets.push_back(Ticket(chunk.span))
    pool.send(Label { start: chunk.span.start }, chunk.values)
  }

  pool.close()
  while not @tickets.is_empty() {
    // The same goes on while the queues drain.
    invariant @is_in_step(pool, output) and io.printed() == output.written()

    @settle_oldest(edit pool, edit output)
  }

  output.flush()
}

fn Pipeline.read_hop(self, edit input: io.Reader) -> List<Sample> {
  var fresh = List<Sample>()
  if @cutter.has_seen_end() { return fresh }
  while fresh.size < @cutter.plan.hop and input.read_line(max_line_bytes) is some(line) {
    line_number = @cutter.sample_count + fresh.size + 1
    fresh.push(samples.parse(line) else fail NotASample { line_number })
  }

  fresh
}

fn Pipeline.settle_oldest(edit self, edit pool: Pool, edit output: Output) {
  proved require @is_in_step(pool, output) and @tickets.size > 0
  claim if succeeds {
    @is_in_step(pool, output) and @tickets.size == old @tickets.size - 1
  }

  claim has_printed(old output.written(), output.written()) or (fails and io.write_stdout failed _)
  claim @is_sound(pool, output)
  claim if fails NeverWorked(_) { @has_given_up(pool, output) }
  claim if never_worked(pool.received, @give_up) { fails and pool.received.size == @give_up }

  outcome = pool.receive(Label { start: @mixer.next_start })
  ticket = @tickets.pop_front() else panic("a chunk is on its way")
  match take outcome {
    :answered(values) => output.add([@mixer.settle(take ticket, values).totals])
    :lost(loss) => {
      settled = @mixer.settle(take ticket, none)
      output.report(0, settled.gap else panic("a lost chunk has a gap"), loss)
      output.add([settled.totals])
      if @give_up > 0 and pool.breakdown_count == @give_up {
        output.flush()
        fail NeverWorked {}
      }
    }
  }
}

// If the run stopped early, all that was sent and didn't reach the output is one last gap.
fn Pipeline.finish(take self, edit output: Output) {
  spec sample_count = old @cutter.sample_count
  claim output.gaps[0]
    == if output.written_count < sample_count {
      old output.gaps[0] + [Gap { first: output.written_count, last: sample_count - 1 }]
    } else {
      old output.gaps[0]
    }

  var mixer = take @mixer
  for ticket in take @tickets.into_list() { _ = mixer.settle(take ticket, none) }
  if output.written_count < @cutter.sample_count {
    output.report(
      0,
      Gap { first: output.written_count, last: @cutter.sample_count - 1 },
      :run_stopped,
    )
  }
}
