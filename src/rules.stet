// What a whole run has to do with each channel, in terms for claims. None of this is built.
import ./backlog { Outcome, Queued }
import ./cutter { Sample, Span, padded }
import ./frames { ChannelCount }
import ./mixer { Gap, are_totals, is_lost, unfiltered_recording_comes_back }
import ./plan { Plan }
import ./samples { lines, row, shown }

// Whether every planned chunk was sent and got an outcome, the output has one total for each
// recorded sample, and the gaps are those of the lost chunks.
pub spec fn is_complete(
  plan: Plan,
  recording: [Sample],
  sent: [Queued],
  outcomes: [Outcome],
  totals: [i128?],
  gaps: [Gap],
) -> Bool {
  sent.size == plan.chunk_count(recording.size)
    and are_cut_from(sent, plan, recording)
    and outcomes.size == sent.size
    and totals.size == recording.size
    and are_totals(plan, answers_of(outcomes), totals)
    and are_gaps_of(gaps, plan, answers_of(outcomes), recording.size)
}

// Whether a run that stopped early has the gaps of its lost chunks, and then one for exactly the
// samples that it had cut and not written, if there are any.
pub spec fn is_cut_short(
  plan: Plan,
  recording: [Sample],
  sent: [Queued],
  outcomes: [Outcome],
  written_count: Int,
  gaps: [Gap],
) -> Bool {
  if sent.size > plan.chunk_count(recording.size) { return false }
  if not are_cut_from(sent, plan, recording) { return false }
  if written_count == recording.size {
    return are_gaps_of(gaps, plan, answers_of(outcomes), recording.size)
  }

  rest = gaps.last() else return false
  rest.first == written_count
    and rest.first <= rest.last
    and rest.last == recording.size - 1
    and are_gaps_of(gaps[..gaps.size - 1], plan, answers_of(outcomes), recording.size)
}

// Whether a chunk was answered, declined, skipped or answered badly, or no worker is to blame.
pub spec fn shows_life(outcome: Outcome) -> Bool {
  outcome is :answered(_) | :lost(:bad_answer | :skipped | :run_stopped)
}

// Whether the first `give_up` chunks have outcomes, and none of them shows a working filter.
pub spec fn never_worked(outcomes: [Outcome], give_up: Int) -> Bool {
  0 < give_up <= outcomes.size and every i in 0..give_up { not shows_life(outcomes[i]) }
}

// Whether a run's chunks go in order of start and then channel, which a label has if there are
// several.
pub spec fn are_in_order(chunks: [Queued], plan: Plan, channel_count: ChannelCount) -> Bool {
  every index, chunk in chunks {
    chunk.label.start == index / channel_count * plan.hop and match chunk.label.channel {
      some(number) => channel_count > 1 and number == index % channel_count + 1
      none => channel_count == 1
    }
  }
}

// Whether these are the recording's first chunks, each multiplied by the window.
pub spec fn are_cut_from(chunks: [Queued], plan: Plan, recording: [Sample]) -> Bool {
  every index, chunk in chunks {
    chunk.label.start == index * plan.hop
      and chunk.values.size == plan.length()
      and every i, value in chunk.values {
        value == plan.weights[i] * padded(plan, recording, chunk.label.start + i)
      }
  }
}

pub spec fn answers_of(outcomes: [Outcome]) -> [List<Int>?] {
  outcomes.map(outcome => if outcome is :answered(values) { some(values) } else { none })
}

// The first sample that the chunk with this index holds, and the one after its last.
pub spec fn first_in(plan: Plan, index: Int) -> Int { max(index * plan.hop - plan.lead_in(), 0) }

pub spec fn end_of(plan: Plan, index: Int, sample_count: Int) -> Int {
  min(index * plan.hop - plan.lead_in() + plan.length(), sample_count)
}

pub spec fn is_span_of(span: Span, plan: Plan, index: Int, sample_count: Int) -> Bool {
  span.start == index * plan.hop
    and span.first == first_in(plan, index)
    and span.end == end_of(plan, index, sample_count)
}

// Whether there's one gap for each lost chunk, in order, with exactly the samples that it held.
pub spec fn are_gaps_of(gaps: [Gap], plan: Plan, answers: [List<Int>?], sample_count: Int) -> Bool {
  if answers.size == 0 { return gaps.size == 0 }
  index = answers.size - 1
  if answers[index] is not none {
    return are_gaps_of(gaps, plan, answers[..index], sample_count)
  }

  gap = gaps.last() else return false
  gap.first == first_in(plan, index)
    and gap.last == end_of(plan, index, sample_count) - 1
    and are_gaps_of(gaps[..gaps.size - 1], plan, answers[..index], sample_count)
}

// Reading more of the recording doesn't change the gaps of the chunks that were already full.
pub proof fn gaps_stay(
  gaps: [Gap],
  plan: Plan,
  answers: [List<Int>?],
  count: Int,
  later_count: Int,
) {
  require are_gaps_of(gaps, plan, answers, count)
  require count == later_count or answers.size * plan.hop <= count <= later_count
  claim are_gaps_of(gaps, plan, answers, later_count)
  decreases answers.size

  if answers.size > 0 {
    index = answers.size - 1
    earlier = if answers[index] is none { gaps[..gaps.size - 1] } else { gaps }
    gaps_stay(earlier, plan, answers[..index], count, later_count)
  }
}

// In a complete run, a sample is missing from the output just when a reported gap has it.
pub proof fn gaps_are_what_is_missing(
  plan: Plan,
  recording: [Sample],
  sent: [Queued],
  outcomes: [Outcome],
  totals: [i128?],
  gaps: [Gap],
  sample: Size,
) {
  require is_complete(plan, recording, sent, outcomes, totals, gaps), sample < recording.size
  claim (totals[sample] is none) == any gap in gaps { gap.first <= sample <= gap.last }

  gaps_have_lost_samples(gaps, plan, answers_of(outcomes), recording.size, sample)
}

proof fn gaps_have_lost_samples(
  gaps: [Gap],
  plan: Plan,
  answers: [List<Int>?],
  sample_count: Int,
  sample: Int,
) {
  require are_gaps_of(gaps, plan, answers, sample_count), 0 <= sample < sample_count
  claim is_lost(plan, answers, plan.lead_in() + sample)
    == any gap in gaps { gap.first <= sample <= gap.last }
  decreases answers.size

  if answers.size > 0 {
    index = answers.size - 1
    earlier = if answers[index] is none { gaps[..gaps.size - 1] } else { gaps }
    gaps_have_lost_samples(earlier, plan, answers[..index], sample_count, sample)
  }
}

// If every chunk comes back as it was sent, a complete channel has no gaps, and prints as it was
// recorded.
pub proof fn unfiltered_run_prints_the_recording(
  plan: Plan,
  recording: [Sample],
  sent: [Queued],
  outcomes: [Outcome],
  totals: [i128?],
  gaps: [Gap],
  rounds: Bool,
) {
  require is_complete(plan, recording, sent, outcomes, totals, gaps)
  require every i, outcome in outcomes { outcome is :answered(values) and values == sent[i].values }
  claim gaps.size == 0
  claim every sample in 0..recording.size {
    totals[sample] is some(sum) and sum == recording[sample] * plan.normalizer
  }

  claim every sample in 0..recording.size {
    shown(totals[sample], plan.normalizer, rounds) == signed_decimal(recording[sample])
  }

  // If it's the only channel, that's the whole output.
  claim lines(totals.map(total => [total]), plan.normalizer, rounds)
    == recording.flat_map(sample => signed_decimal(sample) + ['\n'])

  answers = answers_of(outcomes)
  answered_chunks_have_no_gaps(gaps, plan, answers, recording.size)
  prove every sample in 0..recording.size {
    totals[sample] is some(sum) and sum == recording[sample] * plan.normalizer
  } by {
    unfiltered_recording_comes_back(plan, recording, answers, sample)
  }

  flat_map_same(
    totals.map(total => [total]),
    frame => row(frame, plan.normalizer, rounds) + ['\n'],
    recording,
    sample => signed_decimal(sample) + ['\n'],
  )
}

proof fn answered_chunks_have_no_gaps(gaps: [Gap], plan: Plan, answers: [List<Int>?], count: Int) {
  require are_gaps_of(gaps, plan, answers, count), every answer in answers { answer is not none }
  claim gaps.size == 0

  if answers.size > 0 {
    answered_chunks_have_no_gaps(gaps, plan, answers[..answers.size - 1], count)
  }
}
