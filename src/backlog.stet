// One worker's queue of chunks, and the rules for what becomes of each. It outlives the worker's
// process, so a crash loses at most the chunk that was being worked on.
import ./protocol { Answer, Label, request_line }

// Why a chunk never made it into the output.
pub type Loss =
  | skipped
  | bad_answer
  | endless_line
  | timed_out
  | exited(code: Int)
  | killed(signal: Int)
  | out_of_reach
  | needs_terminal
  | run_stopped

pub fn Loss.reason(self) -> Text {
  match self {
    :skipped => "the worker skipped the chunk"
    :bad_answer => "the worker's answer isn't a whole chunk of integers"
    :endless_line => "the worker wrote a line that is too long"
    :timed_out => "the worker didn't answer in time"
    :exited(code) => "the worker exited with code {code}"
    :killed(signal) => "the worker was killed by signal {signal}"
    :out_of_reach => "the connection to the worker failed"
    :needs_terminal => "the worker tried to use the terminal"
    :run_stopped => "the run stopped early"
  }
}

// Whether a process ended, timed out or had to be replaced. One that skips a chunk or answers it
// badly is still working.
pub table is_breakdown(loss: Loss) -> Bool {
  :exited(_) or :killed(_) or :out_of_reach      => true
  :timed_out or :endless_line or :needs_terminal => true
  :skipped or :bad_answer or :run_stopped        => false
}

pub type Outcome = answered(List<Int>) | lost(Loss)

// What became of the chunks that a process owed when it was abandoned.
pub type Debt = nothing_owed | sent_again | excused | oldest_lost

type Request { label: Label, line: Text }

// A chunk as it was given to a worker's queue.
pub data Queued { label: Label, values: List<Int> }

// Each chunk that's pushed gets one outcome, and they come out in the same order.
pub type Backlog {
  pub readonly pushed: ProofOnly<List<Queued>> = proof_only([]),    // every chunk so far
  pub readonly decided: ProofOnly<List<Outcome>> = proof_only([]),  // the oldest ones' outcomes
  pub readonly accepted: ProofOnly<List<Answer>> = proof_only([]),  // every answer that was owed
  outcomes: Deque<(Label, Outcome)> = Deque(),
  unanswered: Deque<Request> = Deque(),
  pub readonly sent_count: Size = 0,  // how many of `unanswered` the current process has been given
  pub readonly has_answered: Bool = false,  // whether it has answered any chunk, even badly
  pub readonly resend_count: Size = 0,  // how many processes were abandoned owing chunks
  has_excused: Bool = false,  // whether a process has been excused since the last outcome
}
  // A chunk is in just one place: popped, waiting to be popped, or unanswered.
  claim @outcomes.size <= @decided.size and @decided.size + @unanswered.size == @pushed.size
  claim @sent_count <= @unanswered.size
  claim every i, request in @unanswered {
    chunk = @pushed[@decided.size + i]
    request.label == chunk.label and request.line == request_line(chunk.label, chunk.values)
  }
  // The unanswered chunks are in the order of their labels, for a binary search.
  claim every later in @decided.size..@pushed.size {
    every earlier in @decided.size..later { @pushed[earlier].label.is_before(@pushed[later].label) }
  }
  claim every i, entry in @outcomes {
    index = @decided.size - @outcomes.size + i
    entry.0 == @pushed[index].label and entry.1 == @decided[index]
  }
  // No chunk is sent again forever. Each outcome allows for that twice: once for the process that
  // answered or lost it, and once for a process that's excused.
  claim @resend_count + (if @has_answered { 1 } else { 0 })
    <= 2 * @decided.size + if @has_excused { 1 } else { 0 }
  // No chunk gets another's answer.
  claim every i, outcome in @decided { is_own(outcome, @pushed[i].label, @accepted) }

// Whether an outcome is a loss, or else one of these answers that has the chunk's own label.
pub spec fn is_own(outcome: Outcome, label: Label, answers: [Answer]) -> Bool {
  match outcome {
    :answered(values) => any answer in answers { answer.label == label and answer.values == values }
    :lost(_) => true
  }
}

pub spec fn Backlog.popped_count(self) -> Int { @decided.size - @outcomes.size }

pub fn Backlog.new() -> Backlog {
  claim result.pushed.size == 0 and result.accepted.size == 0 and not result.has_answered

  Backlog {}
}

pub fn Backlog.push(edit self, label: Label, values: [Int]) {
  require @unanswered.is_empty() or @unanswered[@unanswered.size - 1].label.is_before(label)
  claim @pushed == old @pushed + [Queued { label, values }]
  claim @decided == old @decided and @popped_count() == old @popped_count()

  @unanswered.push_back(Request { label, line: protocol.request(label, values) })
  @pushed = proof_only(@pushed + [Queued { label, values }])
}

pub fn Backlog.has_unsent(self) -> Bool { @sent_count < @unanswered.size }

// Offers each unsent line to `send`, until it returns false.
pub fn Backlog.send_each(edit self, send: fn(Str) -> Bool) {
  while @has_unsent() and send(@unanswered[@sent_count].line) { @sent_count += 1 }
}

// Returns false, and changes nothing, if the process doesn't owe this answer. A worker answers in
// order, so the chunks before this one were skipped.
pub fn Backlog.accept(edit self, take answer: Answer) -> Bool {
  spec oldest = old @decided.size
  claim result == any i in oldest..oldest + old @sent_count { @pushed[i].label == old answer.label }
  claim if result { @has_answered } else { self == old self }
  claim @pushed == old @pushed and @popped_count() == old @popped_count()
  claim if result {
    last = @decided.size - 1
    @accepted == old @accepted + [old answer]
      and @decided.size + @sent_count == oldest + old @sent_count
      and last >= oldest
      and @decided[..oldest] == old @decided
      and @pushed[last].label == old answer.label
      and @decided[last] == outcome_of(old answer)
      and every i in oldest..last {
        @pushed[i].label != old answer.label and @decided[i] == :lost(:skipped)
      }
  }

  // Nearly every answer is to the oldest chunk, which needs no search.
  is_oldest = @sent_count > 0 and @unanswered[0].label == answer.label
  skipped = if is_oldest {
    0
  } else {
    @sent_count.partition_point(i => @unanswered[i].label.is_before(answer.label))
  }

  if skipped == @sent_count or @unanswered[skipped].label != answer.label { return false }

  @accepted = proof_only(@accepted + [answer])
  @sent_count -= skipped + 1
  for _ in 0..skipped { @decide_oldest(:lost(:skipped)) }
  @decide_oldest(
    if take answer.values is some(values) { :answered(values) } else { :lost(:bad_answer) }
  )
  @has_answered = true
  true
}

spec fn outcome_of(answer: Answer) -> Outcome {
  if answer.values is some(values) { :answered(values) } else { :lost(:bad_answer) }
}

// Whether the process is about to lose a chunk that no other process has been excused from.
pub fn Backlog.can_excuse(self) -> Bool {
  @sent_count > 0 and not @has_answered and not @has_excused
}

// Leaves what the process owes to be sent again. If it hadn't answered any chunk, or had to be
// stopped, its oldest is lost, since that may be what broke it. So a run always moves on. A process
// whose filter never began can be excused from that, but only once for each chunk.
pub fn Backlog.abandon_process(edit self, loss: Loss, is_excused: Bool = false) -> Debt {
  require not is_excused or @can_excuse()

  // A process can only lose a chunk that it was given, and not by ending once it has answered one.
  claim (result is :nothing_owed) == (old @sent_count == 0)
  claim (result is :sent_again)
    == (old @sent_count > 0 and old @has_answered and loss is :exited(_) | :killed(_))
  claim (result is :excused) == is_excused
  claim @decided
    == if result is :oldest_lost { old @decided + [Outcome.lost(loss)] } else { old @decided }
  claim @resend_count == old @resend_count + if result is :nothing_owed { 0 } else { 1 }
  claim @sent_count == 0 and @pushed == old @pushed and @popped_count() == old @popped_count()

  // The next process gets no credit for this one's answers, and no second excuse.
  claim not @has_answered
  claim if is_excused { @has_excused }

  had_answered = replace(edit @has_answered, false)
  if replace(edit @sent_count, 0) == 0 { return :nothing_owed }

  debt: Debt = if is_excused {
    @has_excused = true
    :excused
  } else if had_answered and loss is :exited(_) | :killed(_) {
    :sent_again
  } else {
    @decide_oldest(:lost(loss))
    :oldest_lost
  }

  @resend_count += 1
  debt
}

fn Backlog.decide_oldest(edit self, take outcome: Outcome) {
  proved require @sent_count < @unanswered.size
  proved require is_own(outcome, @pushed[@decided.size].label, @accepted)
  claim @decided == old @decided + [old outcome] and @popped_count() == old @popped_count()

  @decided = proof_only(@decided + [outcome])
  request = @unanswered.pop_front() else panic("a chunk is unanswered")
  @outcomes.push_back((request.label, outcome))
  @has_excused = false
}

pub fn Backlog.has_outcome(self) -> Bool { not @outcomes.is_empty() }

// Removes the oldest chunk, if its outcome is known, and returns its label and that outcome.
pub fn Backlog.pop(edit self) -> (Label, Outcome)? {
  spec oldest = old @popped_count()
  claim (result is not none) == (oldest < @decided.size)
  claim if result is some(entry) {
    entry.0 == @pushed[oldest].label and entry.1 == @decided[oldest]
  }

  claim @popped_count() == if result is none { oldest } else { oldest + 1 }
  claim @pushed == old @pushed and @decided == old @decided

  @outcomes.pop_front()
}
