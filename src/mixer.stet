// Adds the workers' answers back together, in the order in which their chunks were cut.
import ./cutter { Sample, Span, padded }
import ./plan { Plan, window_sum_is_complete }

// Stands for a chunk that has been sent. Only `Mixer.settle` can finish one, so no path through the
// program can forget a chunk.
pub unique type Ticket { pub readonly span: Span } must finish

pub fn Ticket.new(span: Span) -> Ticket {
  claim result.span == span

  Ticket { span }
}

// The samples from `first` to `last`, including both.
pub data Gap { first: Size, last: Size }

// What comes of a chunk: the samples that no later chunk overlaps, from the first of its span on,
// and its gap if it was lost. A total isn't normalized yet, and is none for a sample in any gap.
pub data Settled { totals: List<i128?>, gap: Gap? }

pub type Mixer {
  pub readonly plan: Plan,
  pub readonly answers: ProofOnly<List<List<Int>?>> = proof_only([]),  // none for a lost chunk
  pub readonly given: ProofOnly<List<i128?>> = proof_only([]),         // the totals so far, joined
  pub readonly next_start: Size = 0,
  sums: List<i128>,      // so far, for each position of the next chunk
  lost_until: Size = 0,  // where the latest lost chunk ends
}
  claim @next_start == @answers.size * @plan.hop
  claim @sums.size == @plan.length()
  claim every i, sum in @sums { sum == total(@plan, @answers, @next_start + i) }
  claim @lost_until == end_of_losses(@plan, @answers)
  // Each total that's been given out is in its own sample's place, and no later chunk changes it.
  claim @given.size <= max(@next_start - @plan.lead_in(), 0)
  claim are_totals(@plan, @answers, @given)

// Whether these are the totals of the recording's first samples, in order.
pub spec fn are_totals(plan: Plan, answers: [List<Int>?], totals: [i128?]) -> Bool {
  every sample, finished in totals {
    position = plan.lead_in() + sample
    match finished {
      some(sum) => not is_lost(plan, answers, position) and sum == total(plan, answers, position)
      none => is_lost(plan, answers, position)
    }
  }
}

// The sum of all that the answers have at a position.
pub spec fn total(plan: Plan, answers: [List<Int>?], position: Int) -> Int {
  if answers.size == 0 { return 0 }
  index = answers.size - 1
  offset = position - index * plan.hop
  before = total(plan, answers[..index], position)
  if answers[index] is some(values) and 0 <= offset < min(values.size, plan.length()) {
    before + values[offset]
  } else {
    before
  }
}

// Whether a position is inside a chunk that was lost.
pub spec fn is_lost(plan: Plan, answers: [List<Int>?], position: Int) -> Bool {
  if answers.size == 0 { return false }
  index = answers.size - 1
  (answers[index] is none and 0 <= position - index * plan.hop < plan.length())
    or is_lost(plan, answers[..index], position)
}

spec fn end_of_losses(plan: Plan, answers: [List<Int>?]) -> Int {
  if answers.size == 0 { return 0 }
  index = answers.size - 1
  if answers[index] is none {
    index * plan.hop + plan.length()
  } else {
    end_of_losses(plan, answers[..index])
  }
}

pub fn Mixer.new(plan: Plan) -> Mixer {
  claim result.plan == plan and result.answers.size == 0

  Mixer { plan, sums: List.filled(plan.length(), i128(0)) }
}

// Adds the next chunk's answer into the output, or makes the chunk a gap if it has none.
pub fn Mixer.settle(edit self, take ticket: Ticket, answer: List<Int>?) -> Settled {
  require ticket.span.start == @next_start
  require ticket.span.first == max(@next_start - @plan.lead_in(), 0)
  require if answer is some(values) { values.size == @plan.length() }
  proved require ticket.span.first == @given.size  // No sample is skipped, or given out twice.
  spec span = old ticket.span
  claim @plan == old @plan and @answers == old @answers + [answer]
  claim @given == old @given + result.totals
  claim (result.gap is none) == (answer is not none)
  claim if result.gap is some(gap) { gap.first == span.first and gap.last == span.end - 1 }
  claim result.totals.size == max(min(span.end, @next_start - @plan.lead_in()) - span.first, 0)
  claim every i, finished in result.totals {
    position = @plan.lead_in() + span.first + i
    match finished {
      some(sum) =>
        not is_lost(@plan, @answers, position) and sum == total(@plan, @answers, position)
      none => is_lost(@plan, @answers, position)
    }
  }

  Ticket { span: chunk } = take ticket
  @answers = proof_only(@answers + [answer])

  var gap: Gap? = none
  if answer is some(values) {
    for i, value in values { @sums[i] += value }
  } else {
    @lost_until = chunk.start + @plan.length()
    gap = Gap { first: chunk.first, last: chunk.end - 1 }
  }

  prove every i in 0..@plan.length() {
    is_lost(@plan, @answers, chunk.start + i) == (chunk.start + i < @lost_until)
  } by {
    losses_are_contiguous(@plan, @answers, chunk.start + i)
  }

  @next_start += @plan.hop
  from = @plan.lead_in() + chunk.first
  to = min(@plan.lead_in() + chunk.end, @next_start)
  totals: List<i128?> = List.filled_by(max(to - from, 0), i => {
    if from + i < @lost_until { none } else { some(@sums[from + i - chunk.start]) }
  })

  @given = proof_only(@given + totals)
  @sums.remove_range(0, @plan.hop)
  @sums.grow_by(@plan.hop, 0)

  Settled { totals, gap }
}

proof fn losses_are_contiguous(plan: Plan, answers: [List<Int>?], position: Int) {
  require position >= 0, position >= (answers.size - 1) * plan.hop
  claim is_lost(plan, answers, position) == (position < end_of_losses(plan, answers))
  claim end_of_losses(plan, answers) <= answers.size * plan.hop + plan.lead_in()

  if answers.size > 0 {
    losses_are_contiguous(plan, answers[..answers.size - 1], position)
  }
}

// Whether each chunk came back as it was cut, if it came back at all.
pub spec fn are_unchanged(plan: Plan, recording: [Sample], answers: [List<Int>?]) -> Bool {
  every index, answer in answers {
    if answer is some(values) {
      values.size == plan.length() and every i, value in values {
        value == plan.weights[i] * padded(plan, recording, index * plan.hop + i)
      }
    }
  }
}

// If the filter changes nothing, each finished sample outside the gaps is exactly the recorded one
// times the normalizer. So a lost chunk never leaves a partial sum behind.
pub proof fn unfiltered_recording_comes_back(
  plan: Plan,
  recording: [Sample],
  answers: [List<Int>?],
  sample: Size,
) {
  spec position = plan.lead_in() + sample

  require are_unchanged(plan, recording, answers)
  require sample < recording.size, position < answers.size * plan.hop

  claim is_lost(plan, answers, position)
    or total(plan, answers, position) == recording[sample] * plan.normalizer

  total_is_weighted(plan, recording, answers, position)
  window_sum_is_complete(plan, answers.size, position)
}

proof fn total_is_weighted(plan: Plan, recording: [Sample], answers: [List<Int>?], position: Int) {
  require are_unchanged(plan, recording, answers)
  claim is_lost(plan, answers, position)
    or total(plan, answers, position)
      == padded(plan, recording, position) * plan.window_sum(answers.size, position)

  if answers.size > 0 {
    total_is_weighted(plan, recording, answers[..answers.size - 1], position)
  }
}
