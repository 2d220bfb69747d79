// The chunk planner: which windows and hops are allowed, and where the chunks start.
//
// A *sample* number counts from the beginning of the recording. A *position* counts from the
// beginning of the silent lead-in before it, which lets the first samples be overlapped by as many
// windows as all the others.

pub type Weight = i32
pub type Hop = Size where it >= 1

pub type Refusal = hop_too_long | uneven(offset: Int, sum: Int, first_sum: Int) | zero_sum

pub type Plan {
  pub readonly weights: List<Weight>,
  pub readonly hop: Hop,
  pub readonly normalizer: Int,
} where hop <= weights.size, normalizer != 0
  claim every offset in 0..@hop { strided_sum(@weights, @hop, offset) == @normalizer }

// The sum of the weights at `offset`, `offset + hop` and so on, to the end of the window.
pub spec fn strided_sum(weights: [Weight], hop: Int, offset: Int) -> Int {
  decreases weights.size - offset

  if hop < 1 or offset < 0 or offset >= weights.size { return 0 }
  weights[offset] + strided_sum(weights, hop, offset + hop)
}

pub fn overlap_sum(weights: [Weight], hop: Hop, offset: Size) -> Int {
  claim result == strided_sum(weights, hop, offset)

  var sum = 0, at: Int = offset
  while at < weights.size {
    // What's been added and what's left make up the whole sum.
    invariant at >= 0 and sum + strided_sum(weights, hop, at) == strided_sum(weights, hop, offset)

    sum += weights[at]
    at += hop
  }

  sum
}

pub fn Plan.new(take weights: List<Weight>, hop: Hop) -> Plan {
  // It refuses just the windows that have no constant to divide by.
  claim succeeds
    == (strided_sum(old weights, hop, 0) != 0 and every offset in 0..hop {
      strided_sum(old weights, hop, offset) == strided_sum(old weights, hop, 0)
    })

  claim if succeeds { result.weights == old weights and result.hop == hop }

  if hop > weights.size { fail Refusal.hop_too_long }

  first_sum = overlap_sum(weights, hop, 0)
  for offset in 1..hop {
    sum = overlap_sum(weights, hop, offset)
    if sum != first_sum { fail Refusal.uneven(offset, sum, first_sum) }
  }

  if first_sum == 0 { fail Refusal.zero_sum }
  Plan { weights, hop, normalizer: first_sum }
}

pub fn Plan.length(self) -> Size { @weights.size }

// The position of the recording's first sample.
pub fn Plan.lead_in(self) -> Size { @weights.size - @hop }

// Returns the position at which the chunk with this index starts, or none if it would hold nothing
// of a recording that has `sample_count` samples.
pub fn Plan.start(self, index: Size, sample_count: Size) -> Size? {
  claim if result is some(start) { start == index * @hop }
  claim (result is not none) == (index < @chunk_count(sample_count))

  start = index * @hop
  if sample_count > 0 and start < @lead_in() + sample_count { start } else { none }
}

pub spec fn Plan.chunk_count(self, sample_count: Int) -> Int {
  if sample_count <= 0 { 0 } else { (@lead_in() + sample_count + @hop - 1) / @hop }
}

// The weight that a chunk gives to what is `offset` after its start, which is 0 outside the chunk.
pub spec fn Plan.weight_at(self, offset: Int) -> Int {
  if 0 <= offset < @weights.size { @weights[offset] } else { 0 }
}

// The sum of the weights that the first `chunks` chunks give to a position.
pub spec fn Plan.window_sum(self, chunks: Int, position: Int) -> Int {
  if chunks <= 0 { return 0 }
  @window_sum(chunks - 1, position) + @weight_at(position - (chunks - 1) * @hop)
}

// Every sample is inside one of the planned chunks, namely the last that starts at or before it.
pub proof fn chunks_cover_every_sample(plan: Plan, sample_count: Size, sample: Size) {
  require sample < sample_count

  spec position = plan.lead_in() + sample
  spec index = position / plan.hop
  claim 0 <= index < plan.chunk_count(sample_count)
  claim index * plan.hop <= position < index * plan.hop + plan.length()
}

// The planned windows add up to the normalizer at every sample, including those at the two ends.
pub proof fn windows_sum_to_normalizer(plan: Plan, sample_count: Size, sample: Size) {
  require sample < sample_count
  claim plan.window_sum(plan.chunk_count(sample_count), plan.lead_in() + sample) == plan.normalizer

  window_sum_is_complete(plan, plan.chunk_count(sample_count), plan.lead_in() + sample)
}

// Once the chunks have passed a position, it has all of its weight.
pub proof fn window_sum_is_complete(plan: Plan, chunks: Int, position: Int) {
  require plan.lead_in() <= position < chunks * plan.hop
  claim plan.window_sum(chunks, position) == plan.normalizer
  decreases chunks

  if position < (chunks - 1) * plan.hop {
    window_sum_is_complete(plan, chunks - 1, position)
  } else {
    window_sum_is_strided(plan, chunks, position)
  }
}

proof fn window_sum_is_strided(plan: Plan, chunks: Int, position: Int) {
  require chunks >= 0, position >= plan.lead_in(), position >= (chunks - 1) * plan.hop
  claim plan.window_sum(chunks, position)
    == strided_sum(plan.weights, plan.hop, position - (chunks - 1) * plan.hop)
  decreases chunks

  if chunks > 0 { window_sum_is_strided(plan, chunks - 1, position) }
}
