// One worker's queue of chunks, and the rules for what becomes of each. It outlives the worker's
// process, so a crash loses only the chunk that was being worked on.
import ./protocol { Answer }

// Why a chunk never made it into the output.
pub type Loss =
  | skipped
  | bad_answer
  | endless_line
  | timed_out
  | exited(code: Int)
  | killed(signal: Int)
  | not_started
  | needs_terminal
  | run_stopped

pub fn Loss.reason(self) -> Text {
  match self {
    :skipped => "the worker skipped the chunk"
    :bad_answer => "the worker's answer isn't a whole chunk of integers"
    :endless_line => "the worker wrote a line that is too long"
    :timed_out => "the worker didn't answer in time"
    :exited(code) => "the worker exited with code {code}"
    :killed(signal) => "the worker was killed by signal {signal}"
    :not_started => "the worker couldn't be restarted"
    :needs_terminal => "the worker tried to use the terminal"
    :run_stopped => "the run stopped early"
  }
}

pub type Outcome = answered(List<Int>) | lost(Loss)

type Request { start: Size, line: Text }

// Each chunk that's pushed gets one outcome, and they come out in the same order.
pub type Backlog {
  outcomes: Deque<(Size, Outcome)> = Deque(),
  unanswered: Deque<Request> = Deque(),
  sent_count: Size = 0,  // how many of `unanswered` the current process has been given
}

pub fn Backlog.new() -> Backlog { Backlog {} }

pub fn Backlog.push(edit self, start: Size, values: [Int]) {
  @unanswered.push_back(Request { start, line: protocol.request(start, values) })
}

pub fn Backlog.has_unsent(self) -> Bool { @sent_count < @unanswered.size }

// Offers each unsent line to `send`, until it returns false.
pub fn Backlog.send_each(edit self, send: fn(Str) -> Bool) {
  while @has_unsent() and send(@unanswered[@sent_count].line) { @sent_count += 1 }
}

// Returns false, and changes nothing, if the process doesn't owe this answer. A worker answers in
// order, so the chunks before this one were skipped.
pub fn Backlog.accept(edit self, take answer: Answer) -> Bool {
  var skipped = 0
  while skipped < @sent_count and @unanswered[skipped].start != answer.start { skipped += 1 }
  if skipped == @sent_count { return false }

  for _ in 0..skipped { @decide_oldest(:lost(:skipped)) }
  @decide_oldest(
    if take answer.values is some(values) { :answered(values) } else { :lost(:bad_answer) }
  )
  @sent_count -= skipped + 1
  true
}

// Gives up on the process. Its oldest chunk is lost, since that may be what broke it, and so a run
// always moves on. The rest are to be sent again. Returns false if it owed nothing.
pub fn Backlog.abandon_process(edit self, loss: Loss) -> Bool {
  @sent_count = 0
  if @unanswered.is_empty() { return false }
  @decide_oldest(:lost(loss))
  true
}

fn Backlog.decide_oldest(edit self, take outcome: Outcome) {
  request = @unanswered.pop_front() else panic("a chunk is unanswered")
  @outcomes.push_back((request.start, outcome))
}

pub fn Backlog.has_outcome(self) -> Bool { not @outcomes.is_empty() }

// Removes the oldest chunk, if its outcome is known, and returns its start and that outcome.
pub fn Backlog.pop(edit self) -> (Size, Outcome)? { @outcomes.pop_front() }
