// One channel's way through a run. It's cut and mixed by itself, and sees nothing of the others.
import ./backlog { Outcome, Queued }
import ./cutter { Chunk, Cutter, Sample }
import ./mixer { Gap, Mixer, Settled, Ticket }
import ./plan { Plan }
import ./rules { answers_of, are_cut_from, are_gaps_of, is_span_of }

pub type Channel {
  pub readonly cutter: Cutter,
  pub readonly mixer: Mixer,
  tickets: Deque<Ticket>,  // for the chunks that have been cut and not settled, oldest first
}
  claim @cutter.plan == @mixer.plan
  claim @mixer.answers.size + @tickets.size == @cutter.chunk_count
  claim @cutter.chunk_count <= @cutter.plan.chunk_count(@cutter.sample_count)
  claim every i, ticket in @tickets {
    is_span_of(ticket.span, @cutter.plan, @mixer.answers.size + i, @cutter.sample_count)
  }
  // The mixer has given out one total for each recorded sample that no later chunk overlaps.
  claim @mixer.given.size
    == min(max(@mixer.next_start - @cutter.plan.lead_in(), 0), @cutter.sample_count)

// Whether the channel's share of the pool and the output is only what it has made.
pub spec fn Channel.accounts_for(
  self,
  sent: [Queued],
  received: [Outcome],
  added: [i128?],
  gaps: [Gap],
) -> Bool {
  received.size <= sent.size <= @cutter.chunk_count
    and are_cut_from(sent, @cutter.plan, @cutter.recording)
    and @mixer.answers == answers_of(received)
    and added.is_prefix_of(@mixer.given)
    and are_gaps_of(gaps, @cutter.plan, @mixer.answers, @cutter.sample_count)
}

pub fn Channel.new(plan: Plan) -> Channel {
  claim result.cutter.plan == plan and result.cutter.chunk_count == 0

  Channel { cutter: Cutter(plan), mixer: Mixer(plan), tickets: Deque() }
}

// Cuts the next chunk, as `Cutter.cut` does. That chunk then has to be settled or abandoned.
pub fn Channel.cut(edit self, fresh: [Sample]) -> Chunk? {
  chunk = try @cutter.cut(fresh)
  @tickets.push_back(Ticket(chunk.span))
  chunk
}

// Settles the oldest chunk, as `Mixer.settle` does.
pub fn Channel.settle(edit self, answer: List<Int>?) -> Settled {
  @mixer.settle(@tickets.pop_front() else panic("a chunk is on its way"), answer)
}

// The caller reports the chunks that are still on their way, as part of the last gap.
pub fn Channel.abandon(take self) {
  var mixer = take @mixer
  for ticket in take @tickets.into_list() { _ = mixer.settle(take ticket, none) }
}
