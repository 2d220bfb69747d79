// Moves a recording through the cutter, the workers and the mixer, to the output.
import io
import ./cutter { Cutter, Sample }
import ./mixer { Gap, Mixer, Ticket }
import ./output { Output }
import ./plan { Plan }
import ./pool { Pool }
import ./samples

// Far more than a sample needs, so that a binary file is refused before it fills the memory.
const max_line_bytes = 4096

pub type NotASample { pub line_number: Int }

type Pipeline {
  cutter: Cutter,
  mixer: Mixer,
  tickets: Deque<Ticket>,  // for the chunks that are on their way, oldest first
}

// Filters the whole recording, with at most `max_in_flight` chunks on their way at a time.
pub fn run(
  plan: Plan,
  edit input: io.Reader,
  edit pool: Pool,
  edit output: Output,
  max_in_flight: Int,
) {
  require max_in_flight >= 1

  var pipeline = Pipeline { cutter: Cutter(plan), mixer: Mixer(plan), tickets: Deque() }
  pipeline.stream(edit input, edit pool, edit output, max_in_flight) catch failure {
    // The first failure sets the exit code, and the last gap gets logged either way.
    pipeline.finish(edit output) catch lost {
      Log.line("overlap-add: the list of gaps is incomplete: {lost.cause}")
    }

    fail failure
  }

  pipeline.finish(edit output)
  pool.finish()
}

fn Pipeline.stream(
  edit self,
  edit input: io.Reader,
  edit pool: Pool,
  edit output: Output,
  max_in_flight: Int,
) {
  while @cutter.cut(@read_hop(edit input)) is some(chunk) {
    // Workers take turns, so the oldest chunk is in the very queue that this one has to join.
    if @tickets.size == max_in_flight { @settle_oldest(edit pool, edit output) }
    @tickets.push_back(Ticket(chunk.span))
    pool.send(chunk.span.start, chunk.values)
  }

  pool.close()
  while not @tickets.is_empty() { @settle_oldest(edit pool, edit output) }
  output.flush()
}

fn Pipeline.read_hop(self, edit input: io.Reader) -> List<Sample> {
  var fresh = List<Sample>()
  if @cutter.has_seen_end() { return fresh }
  while fresh.size < @cutter.plan.hop and input.read_line(max_line_bytes) is some(line) {
    line_number = @cutter.sample_count + fresh.size + 1
    fresh.push(samples.parse(line) else fail NotASample { line_number })
  }

  fresh
}

fn Pipeline.settle_oldest(edit self, edit pool: Pool, edit output: Output) {
  outcome = pool.receive(@mixer.next_start)
  ticket = @tickets.pop_front() else panic("a chunk is on its way")
  match take outcome {
    :answered(values) => output.add(@mixer.settle(take ticket, values).totals)
    :lost(loss) => {
      settled = @mixer.settle(take ticket, none)
      output.report(settled.gap else panic("a lost chunk has a gap"), loss)
      output.add(settled.totals)
    }
  }
}

// If the run stopped early, all that was sent and didn't reach the output is one last gap.
fn Pipeline.finish(take self, edit output: Output) {
  var mixer = take @mixer
  for ticket in take @tickets.into_list() { _ = mixer.settle(take ticket, none) }
  if output.written_count < @cutter.sample_count {
    output.report(Gap { first: output.written_count, last: @cutter.sample_count - 1 }, :run_stopped)
  }
}
