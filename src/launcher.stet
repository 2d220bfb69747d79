// Starts the filter's processes, and spaces out the tries while it can't be started.
import children { Children }
import exec

// The exit codes of an interpreter whose script goes missing just after it has started.
const cannot_open_script = 2  // from Python, and from some shells
const cannot_run_script = 126
const cannot_find_script = 127

pub type CannotStart { pub reason: Text }

// The command is the same for every worker, so none is started again until `retry_at`.
type FailedStart { cause: CannotStart, retry_at: MonotonicTime }

pub type Launcher {
  command: Command,
  pub readonly pause: Duration,       // how long to leave between tries
  failed_start: FailedStart? = none,  // the latest restart, if it failed
}

pub fn Launcher.new(take command: Command, pause: Duration) -> Launcher {
  Launcher { command, pause }
}

pub fn Launcher.start(self, edit processes: Children<Int>, slot: Int) {
  // As a tree, a worker that's a script leaves nothing running when it's stopped.
  options = exec.Start { input: :pipe, output: :pipe, error: :inherit, group: :tree(0s) }
  started = exec.start(@command, options)
  match started {
    :started(_) => _ = processes.add(slot, started)
    :not_runnable => fail CannotStart { reason: "it isn't a program" }
    :failed(cause) => fail CannotStart { reason: "{cause}" }
  }
}

// Returns false if the start fails, or it's too soon after one that did.
pub fn Launcher.restart(edit self, edit processes: Children<Int>, slot: Int) -> Bool {
  if @failed_start is some(failed) and Clock.monotonic() < failed.retry_at { return false }

  @start(edit processes, slot) catch cause {
    @failed_start = FailedStart { cause, retry_at: Clock.monotonic() + @pause }
    return false
  }

  @failed_start = none
  true
}

// Why the latest restart failed, if it did.
pub fn Launcher.failure(self) -> CannotStart? { @failed_start?.cause }

pub fn may_have_lacked_script(status: exec.ExitStatus) -> Bool {
  status is :exited(code) and [cannot_open_script, cannot_run_script, cannot_find_script].has(code)
}
