// Cuts a recording into windowed chunks as it streams by, keeping only the overlap.
import ./plan { Plan }

pub type Sample = i32

// Where a chunk lies: its position, and the samples `first..end` of the recording that it holds.
pub data Span { start: Size, first: Size, end: Size } where first < end

pub data Chunk { span: Span, values: List<Int> }

pub type Cutter {
  pub readonly plan: Plan,
  pub readonly chunk_count: Size = 0,
  pub readonly sample_count: Size = 0,
  pub readonly recording: ProofOnly<List<Sample>> = proof_only([]),  // all the samples so far
  overlap: List<Sample>,  // what the next chunk shares with the last one
}
  claim @sample_count == @recording.size <= @chunk_count * @plan.hop
  claim @overlap.size == @plan.lead_in()
  claim every i, sample in @overlap {
    sample == padded(@plan, @recording, @chunk_count * @plan.hop + i)
  }

// What's at a position, which is silence before and after the recording.
pub spec fn padded(plan: Plan, recording: [Sample], position: Int) -> Int {
  sample = position - plan.lead_in()
  if 0 <= sample < recording.size { recording[sample] } else { 0 }
}

pub fn Cutter.new(plan: Plan) -> Cutter {
  claim result.plan == plan and result.chunk_count == 0 and result.sample_count == 0

  Cutter { plan, overlap: List.filled(plan.lead_in(), Sample(0)) }
}

// Whether a call of `cut` was given less than a hop, which marks the end of the recording.
pub fn Cutter.has_seen_end(self) -> Bool { @sample_count < @chunk_count * @plan.hop }

// Takes the next hop of samples, and returns the next chunk. At the end of the recording, pass the
// samples that are left, and then no samples until it returns none.
pub fn Cutter.cut(edit self, fresh: [Sample]) -> Chunk? {
  require fresh.size <= @plan.hop, fresh.is_empty() or not @has_seen_end()
  claim @plan == old @plan and @recording == old @recording + fresh
  claim (result is not none) == (old @chunk_count < @plan.chunk_count(@sample_count))
  claim if result is some(chunk) {
    @chunk_count == old @chunk_count + 1
      and chunk.span.start == old @chunk_count * @plan.hop
      and chunk.span.first == max(chunk.span.start - @plan.lead_in(), 0)
      and chunk.span.end == min(chunk.span.start - @plan.lead_in() + @plan.length(), @sample_count)
  }

  claim if result is some(chunk) {
    chunk.values.size == @plan.length() and every i, value in chunk.values {
      value == @plan.weights[i] * padded(@plan, @recording, chunk.span.start + i)
    }
  }

  sample_count = @sample_count + fresh.size
  start = try @plan.start(@chunk_count, sample_count)

  // The overlap grows into the whole chunk, and is then cut back to the next overlap.
  @overlap.extend(fresh)
  @overlap.grow_to(@plan.length(), 0)
  values = List.filled_by(@overlap.size, i => Int(@plan.weights[i]) * @overlap[i])
  @overlap.remove_range(0, @plan.hop)

  @chunk_count += 1
  @sample_count = sample_count
  @recording = proof_only(@recording + fresh)

  span = Span { start, first: max(start - @plan.lead_in(), 0), end: sample_count }
  Chunk { span, values }
}
