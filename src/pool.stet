// The worker processes. They take the chunks in turn, and one that ends is replaced.
import children { Children }
import exec { Exec }
import streams { LineReader }
import system
import tasks
import ./backlog { Backlog, Loss, Outcome, Queued, is_breakdown, is_own }
import ./launcher { Launcher, may_have_lacked_script }
import ./messages { say }
import ./protocol { Label }
import ./rules { shows_life }

// Keeps a worker's pipe topped up. The lines beyond this wait in its backlog.
const max_queued_bytes = 256 << 10

pub type Interrupted {}

// A process that's `stopping` is being replaced, so nothing more that it says or does counts.
type Process = running | stopping | gone

// What a worker's oldest chunk is waiting for. It's a new wait each time that the chunk is resent.
type Wait = for_start | for_answer(resend_count: Size) | over

type Worker {
  backlog: Backlog = Backlog(),
  process: Process = :running,
  lines: LineReader,
  has_strayed: Bool = false,
}

pub type Pool {
  launcher: Launcher,
  pub readonly length: Size,
  timeout: Duration,
  children: Children<Int>,
  workers: List<Worker>,
  pub readonly is_closed: Bool = false,
  pub readonly sent_count: Size = 0,
  pub readonly received_count: Size = 0,
  // How many chunks were lost to breakdowns before any had another outcome.
  pub readonly breakdown_count: Size = 0,
  pub readonly sent: ProofOnly<List<Queued>> = proof_only([]),       // every chunk so far
  pub readonly received: ProofOnly<List<Outcome>> = proof_only([]),  // the oldest ones' outcomes
}
  claim @workers.size >= 1
  claim @received.size == @received_count <= @sent_count == @sent.size
  claim @breakdown_count <= @received.size
  claim every i in 0..@breakdown_count { not shows_life(@received[i]) }
  claim @breakdown_count == @received.size or shows_life(@received[@breakdown_count])
  // The backlogs hold the chunks that were sent, dealt out in turn, and no others.
  claim every slot, worker in @workers {
    worker.backlog.pushed.size == turns(@sent_count, slot, @workers.size)
      and worker.backlog.popped_count() == turns(@received_count, slot, @workers.size)
  }
  claim every i, chunk in @sent {
    @workers[i % @workers.size].backlog.pushed[i / @workers.size] == chunk
  }
  claim every worker in @workers {
    every answer in worker.backlog.accepted {
      if answer.values is some(values) { values.size == @length }
    }
  }

// How many of the first `count` chunks go to the worker in this slot.
spec fn turns(count: Int, slot: Int, worker_count: Int) -> Int {
  if worker_count < 1 { return 0 }
  count / worker_count + if slot < count % worker_count { 1 } else { 0 }
}

fn line_reader(length: Size) -> LineReader {
  LineReader.new_fail_fast(protocol.max_answer_bytes(length))
}

// A wait never counts for more than this, so Ctrl-Z uses up little of the timeout.
fn longest_wait(timeout: Duration) -> Duration { min(max(timeout / 10, 1ms), 1s) }

// `length` is that of a chunk, and `timeout` is how long to wait for one answer, or for a
// filter that can't be started again.
pub fn Pool.start(command: Command, worker_count: Size, length: Size, timeout: Duration) -> Pool {
  require worker_count >= 1
  claim if succeeds {
    result.length == length and result.sent.size == 0 and not result.is_closed
  }

  launcher = Launcher(command, pause: min(longest_wait(timeout), 100ms))
  var processes = Children<Int>.new(max_queued_bytes)
  for slot in 0..worker_count { launcher.start(edit processes, slot) }

  workers = List.filled_by(worker_count, _ => Worker { lines: line_reader(length) })
  Pool { launcher, length, timeout, children: processes, workers }
}

// Queues a chunk for the worker whose turn it is. It never waits, so it's the caller that limits
// the queues, by calling `receive`.
pub fn Pool.send(edit self, label: Label, values: [Int]) {
  require not @is_closed
  claim @sent == old @sent + [Queued { label, values }]

  slot = @sent_count % @workers.size
  @sent_count += 1
  @sent = proof_only(@sent + [Queued { label, values }])
  @workers[slot].backlog.push(label, values)
}

// Ends each worker's input after its last chunk, which makes one that buffers its answers flush.
pub fn Pool.close(edit self) { @is_closed = true }

// Waits for the outcome of the oldest chunk, which has to have this label. All the workers are
// served meanwhile. It fails if the chunk's worker can't be started for the whole timeout.
pub fn Pool.receive(edit self, label: Label) -> Outcome {
  require @received_count < @sent_count
  proved require @received.size < @sent.size and @sent[@received.size].label == label
  spec oldest = old @received.size
  claim @received == if succeeds { old @received + [result] } else { old @received }

  // It's what was decided for that very chunk, by the worker whose turn it was.
  claim if succeeds {
    backlog = @workers[oldest % @workers.size].backlog
    backlog.pushed[oldest / @workers.size] == @sent[oldest]
      and backlog.decided[oldest / @workers.size] == result
      and is_own(result, label, backlog.accepted)
  }

  claim if succeeds and result is :answered(values) { values.size == @length }

  slot = @received_count % @workers.size
  @wait_for_outcome(slot)
  (found, outcome) = @workers[slot].backlog.pop() else panic("the chunk has an outcome")
  if found != label { panic("outcomes come in the order of their chunks") }
  if @breakdown_count == @received_count and outcome is :lost(loss) and is_breakdown(loss) {
    @breakdown_count += 1
  }

  @received_count += 1
  @received = proof_only(@received + [outcome])
  outcome
}

// Each new wait gets the whole timeout. So a chunk that's sent again does, however long it took to
// start a process for it.
fn Pool.wait_for_outcome(edit self, slot: Int) {
  loop {
    wait = @current_wait(slot)
    if wait is :over { return }
    is_in_time = @serve_until(pool => pool.current_wait(slot) != wait)
    if is_in_time { continue }

    if wait is :for_start and @launcher.failure() is some(cause) { fail cause }
    @stop_process(slot, :timed_out)
  }
}

fn Pool.current_wait(self, slot: Int) -> Wait {
  worker = @workers[slot]
  if worker.backlog.has_outcome() { return :over }
  if worker.process is :gone and @launcher.failure() is not none { return :for_start }
  :for_answer(worker.backlog.resend_count)
}

// Gives the workers time to exit once they've answered everything.
pub fn Pool.finish(edit self) {
  require @is_closed, @received_count == @sent_count

  if not @serve_until(pool => pool.children.is_empty()) {
    say("stopping the workers that didn't exit at the end of their input")
    @children.stop_all()
  }
}

// Returns false if the timeout ran out first. Only time that's spent here counts, so a slow reader
// of our output can't cause a gap.
fn Pool.serve_until(edit self, is_done: fn(Pool) -> Bool) -> Bool {
  var left = @timeout
  while not is_done(self) {
    if left <= 0s { return false }

    // Only a wait writes to the workers. If they were fed sooner, one could die in between, and
    // lose a chunk that it had never seen.
    for slot in 0..@workers.size { @feed(slot) }

    began = Clock.monotonic()
    limit = if @launcher.failure() is none { longest_wait(@timeout) } else { @launcher.pause }
    tasks.limit_waits(min(left, limit), () => @children.wait())
    while not tasks.is_canceled() and @children.next() is some(event) { @handle(event) }
    if tasks.is_canceled() { fail Interrupted {} }
    left -= min(Clock.monotonic() - began, limit)
  }

  true
}

fn Pool.handle(edit self, take event: children.Event<Int>) {
  match take event {
    :output(slot, bytes) => @read_answers(slot, bytes)
    :error(_, _) => panic("a worker's errors aren't piped")
    :writable(_) => {}  // It's fed before the next wait.
    :exited(slot, result) => @note_exit(slot, result.status)
  }
}

// Gives a worker as much of its backlog as it has room for, in a new process if it needs one.
fn Pool.feed(edit self, slot: Int) {
  if @workers[slot].backlog.has_unsent() {
    match @workers[slot].process {
      :running => if has_ended(@children, slot) { return }  // The next wait reports that.
      :stopping => return
      :gone => if not @restart(slot) { return }
    }

    // A process that takes no input owes the chunk all the same, or it could be replaced forever.
    @workers[slot].backlog.send_each(line => @children.send(slot, line) is not :full)
  }

  if @is_closed and @workers[slot].process is :running and not @workers[slot].backlog.has_unsent() {
    @children.close(slot)
  }
}

// Returns false if the worker has to stay without a process for now. It then owes no chunk.
fn Pool.restart(edit self, slot: Int) -> Bool {
  if not @launcher.restart(edit @children, slot) { return false }
  @workers[slot].process = :running
  @workers[slot].lines = line_reader(@length)
  true
}

fn has_ended(processes: Children<Int>, slot: Int) -> Bool {
  Exec.has_ended(processes.child(slot) else return true)
}

// A last line with no ending is never read, since its last number may have been cut short.
fn Pool.read_answers(edit self, slot: Int, take bytes: List<u8>) {
  edit worker = @workers[slot]
  if worker.process is not :running { return }

  var unread = bytes
  loop {
    has_line = worker.lines.next_from_buffer(edit unread, false) catch _ { break }
    if not has_line { return }
    if protocol.parse_answer(worker.lines.line(), @length) is some(answer)
        and worker.backlog.accept(answer) {
      continue
    }

    if not replace(edit worker.has_strayed, true) {
      say("worker {slot + 1}: ignoring lines that answer no waiting chunk")
    }
  }

  @stop_process(slot, :endless_line)
}

// Stops a process that has broken down. The worker gets a new one once it has ended.
fn Pool.stop_process(edit self, slot: Int, loss: Loss) {
  edit worker = @workers[slot]
  if worker.process is not :running { return }
  worker.process = :stopping
  @children.stop(slot)
  @settle_debt(slot, loss, is_excused: false)
}

fn Pool.note_exit(edit self, slot: Int, status: exec.ExitStatus) {
  if replace(edit @workers[slot].process, :gone) is not :running { return }

  // Only another start tells a script that has gone missing from one that crashed.
  var is_excused = false
  if may_have_lacked_script(status) and @workers[slot].backlog.can_excuse() {
    has_restarted = @restart(slot)
    is_excused = not has_restarted
  }

  @settle_debt(slot, loss_for(status), is_excused)
}

fn loss_for(status: exec.ExitStatus) -> Loss {
  match status {
    :exited(code) => :exited(code)
    :killed(signal) => :killed(signal)
    :failed(_) => :out_of_reach
    :not_runnable => panic("only a process that has started is added")
    :needs_terminal => :needs_terminal
    :timed_out | :too_large | :canceled => panic("only a worker that's stopping is cut short")
  }
}

// Decides what becomes of the chunks that a process owed, and warns of an ending that lost none.
fn Pool.settle_debt(edit self, slot: Int, loss: Loss, is_excused: Bool) {
  debt = @workers[slot].backlog.abandon_process(loss, is_excused)
  if loss is :exited(0) { return }

  reason = system.unquoted_line(loss.reason())
  match debt {
    :nothing_owed => say("{reason}, but no chunk was lost")
    :sent_again => say("{reason}, so its chunks are sent again")
    :excused => {}      // A filter that can't be started is waited for in silence.
    :oldest_lost => {}  // Its gap gives the reason.
  }
}
