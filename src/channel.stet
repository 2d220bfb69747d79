// One channel's way through a run. It's cut and mixed by itself, and sees nothing of the others.
import ./backlog { Outcome, Queued }
import ./cutter { Chunk, Cutter, Sample, padded }
import ./mixer { Gap, Mixer, Settled, Ticket }
import ./plan { Plan }
import ./rules { answers_of, are_cut_from, are_gaps_of, end_of, first_in, gaps_stay, is_span_of }

pub type Channel {
  pub readonly cutter: Cutter,
  pub readonly mixer: Mixer,
  tickets: Deque<Ticket>,  // for the chunks that have been cut and not settled, oldest first
}
  claim @cutter.plan == @mixer.plan
  claim @mixer.answers.size + @tickets.size == @cutter.chunk_count
  claim @cutter.chunk_count <= @cutter.plan.chunk_count(@cutter.sample_count)
  claim every i, ticket in @tickets {
    is_span_of(ticket.span, @cutter.plan, @mixer.answers.size + i, @cutter.sample_count)
  }
  // The mixer has given out one total for each recorded sample that no later chunk overlaps.
  claim @mixer.given.size
    == min(max(@mixer.next_start - @cutter.plan.lead_in(), 0), @cutter.sample_count)

// Whether the channel's share of the pool and the output is only what it has made.
pub spec fn Channel.accounts_for(
  self,
  sent: [Queued],
  received: [Outcome],
  added: [i128?],
  gaps: [Gap],
) -> Bool {
  received.size <= sent.size <= @cutter.chunk_count
    and are_cut_from(sent, @cutter.plan, @cutter.recording)
    and @mixer.answers == answers_of(received)
    and added.is_prefix_of(@mixer.given)
    and are_gaps_of(gaps, @cutter.plan, @mixer.answers, @cutter.sample_count)
}

// Whether this is the channel `earlier`, after it was given these samples to cut.
pub spec fn Channel.has_read(self, earlier: Channel, fresh: [Sample]) -> Bool {
  (before, after) = (earlier.cutter, @cutter)
  has_chunk = before.chunk_count < before.plan.chunk_count(after.sample_count)
  identical(@mixer, earlier.mixer)
    and after.recording == before.recording + fresh
    and after.chunk_count == before.chunk_count + (if has_chunk { 1 } else { 0 })
    and (fresh.size == 0 or before.sample_count == before.chunk_count * before.plan.hop)
}

pub spec fn Channel.has_just_cut(self, chunk: Chunk) -> Bool {
  plan = @cutter.plan
  chunk.span.start == (@cutter.chunk_count - 1) * plan.hop
    and chunk.values.size == plan.length()
    and every i, value in chunk.values {
      value == plan.weights[i] * padded(plan, @cutter.recording, chunk.span.start + i)
    }
}

pub proof fn reading_keeps_account(
  earlier: Channel,
  later: Channel,
  fresh: [Sample],
  sent: [Queued],
  received: [Outcome],
  added: [i128?],
  gaps: [Gap],
) {
  require later.has_read(earlier, fresh), earlier.accounts_for(sent, received, added, gaps)
  claim later.accounts_for(sent, received, added, gaps)

  (before, after) = (earlier.cutter, later.cutter)
  gaps_stay(gaps, before.plan, earlier.mixer.answers, before.sample_count, after.sample_count)
}

pub fn Channel.new(plan: Plan) -> Channel {
  claim result.cutter.plan == plan and result.cutter.chunk_count == 0

  Channel { cutter: Cutter(plan), mixer: Mixer(plan), tickets: Deque() }
}

// Cuts the next chunk, as `Cutter.cut` does. That chunk then has to be settled or abandoned.
pub fn Channel.cut(edit self, fresh: [Sample]) -> Chunk? {
  claim @has_read(old self, fresh)
  claim if result is some(chunk) {
    @cutter.chunk_count == old @cutter.chunk_count + 1 and @has_just_cut(chunk)
  } else {
    @cutter.chunk_count == old @cutter.chunk_count
  }

  chunk = try @cutter.cut(fresh)
  @tickets.push_back(Ticket(chunk.span))
  chunk
}

// Settles the oldest chunk, as `Mixer.settle` does.
pub fn Channel.settle(edit self, answer: List<Int>?) -> Settled {
  proved require @mixer.answers.size < @cutter.chunk_count
  spec index = old @mixer.answers.size
  claim identical(@cutter, old @cutter) and @mixer.answers == old @mixer.answers + [answer]
  claim @mixer.given == old @mixer.given + result.totals
  claim (result.gap is none) == (answer is not none)
  claim if result.gap is some(gap) {
    gap.first == first_in(@cutter.plan, index)
      and gap.last == end_of(@cutter.plan, index, @cutter.sample_count) - 1
  }

  @mixer.settle(@tickets.pop_front() else panic("a chunk is on its way"), answer)
}

// The caller reports the chunks that are still on their way, as part of the last gap.
pub fn Channel.abandon(take self) {
  var mixer = take @mixer
  for ticket in take @tickets.into_list() { _ = mixer.settle(take ticket, none) }
}
