import exec { FakeExec, FakeStreams, Script, ScriptStep, Scripts }
import sim
import system { FakeLog }
import ./launcher { CannotStart }

with Exec, Scripts = FakeExec.new(), Net = FakeStreams.new()

// Sets what the next process to start does.
fn next_worker(take steps: List<ScriptStep>, code: Int = 0) {
  Exec.register_once("filter", Script { steps, code })
}

// Sends `count` chunks of two samples, and returns what became of them.
fn outcomes(worker_count: Size, count: Size) -> List<Outcome> {
  var pool = Pool.start(exec.any_program("filter"), worker_count, length: 2, timeout: 1m)
  for start in 0..count { pool.send(Label { start }, [1, 2]) }
  pool.close()
  var found = List<Outcome>()
  for start in 0..count { found.push(pool.receive(Label { start })) }
  pool.finish()
  found
}

test "workers take turns and work at once, and their answers come back in order" {
  next_worker([:read_to_end, :sleep(30s), :stdout("@0 0 0\n@2 2"), :sleep(1s), :stdout(" 2\n")])
  next_worker([:read_to_end, :sleep(20s), :stdout("@1 1 1\n")])
  began = Clock.monotonic()
  expect outcomes(2, 3) == [:answered([0, 0]), :answered([1, 1]), :answered([2, 2])]
  expect Clock.monotonic() - began < 32s
  expect Exec.stdin_of(0) == "@0 1 2\n@2 1 2\n"
  expect Exec.stdin_of(1) == "@1 1 2\n"
}

test "a worker that dies in the middle of its first answer loses that chunk, and is replaced" {
  next_worker([:read_to_end, :stdout("hello\n@7 0 0\n@0 10 1")], code: 3)
  next_worker([:read_to_end, :stdout("@1 1 1\n")])
  expect outcomes(1, 2) == [:lost(:exited(3)), :answered([1, 1])]
  expect Exec.stdin_of(1) == "@1 1 2\n"
}

test "a worker that dies in a later answer loses nothing, with a warning unless it exits with 0"
    with Log = FakeLog.new() {
  next_worker([:read_to_end, :stdout("@0 0 0\n@1 10 1")], code: 3)
  next_worker([:read_to_end, :stdout("@1 1 1\n")])
  next_worker([:read_to_end, :stdout("@2 2 2\n")])
  expect outcomes(1, 3) == [:answered([0, 0]), :answered([1, 1]), :answered([2, 2])]
  expect Exec.stdin_of(1) == "@1 1 2\n@2 1 2\n"
  expect Exec.stdin_of(2) == "@2 1 2\n"
  expect Log.lines == ["overlap-add: the worker exited with code 3, so its chunks are sent again"]
}

test "a chunk that's sent again gets the whole timeout, and no more" {
  (delay, outcome) = each((59s, Outcome.answered([1, 1])), (62s, Outcome.lost(:timed_out)))
  next_worker([:read_to_end, :stdout("@0 0 0\n"), :sleep(50s)], code: 3)
  next_worker([:read_to_end, :sleep(delay), :stdout("@1 1 1\n")])
  expect outcomes(1, 2) == [:answered([0, 0]), outcome]
}

test "a worker that hangs is replaced, however much else it prints" {
  next_worker([:read_to_end, :sleep(40s), :stdout("busy\n"), :sleep(40s), :stdout("@0 0 0\n")])
  next_worker([:read_to_end, :stdout("@1 1 1\n")])
  expect outcomes(1, 2) == [:lost(:timed_out), :answered([1, 1])]
}

test "each answer gets the whole timeout" {
  next_worker([:read_to_end, :sleep(50s), :stdout("@0 0 0\n"), :sleep(50s), :stdout("@1 1 1\n")])
  expect outcomes(1, 2) == [:answered([0, 0]), :answered([1, 1])]
}

test "a worker that never ends its line is replaced" {
  next_worker([:read_to_end, :stdout("@0" + " 1".repeat(1000)), :sleep(1h)])
  next_worker([:read_to_end, :stdout("@1 1 1\n")])
  expect outcomes(1, 2) == [:lost(:endless_line), :answered([1, 1])]
}

test "no chunk is lost because a worker can't be restarted for a while" {
  next_worker([:read_to_end], code: 1)
  for _ in 0..3 { Exec.register_once("filter", Script { runnable: false }) }
  next_worker([:read_to_end, :stdout("@1 1 1\n@2 2 2\n")])
  expect outcomes(1, 3) == [:lost(:exited(1)), :answered([1, 1]), :answered([2, 2])]
}

test "no chunk is lost if a script goes missing just as its interpreter starts" {
  (code, is_missing) = (each(0, 1, 2, 3, 126, 127), each(true, false))
  next_worker([:read_to_end, :stdout("@0 0 0\n")])
  next_worker([:sleep(1s)], code)
  if is_missing { Exec.register_once("filter", Script { runnable: false }) }
  next_worker([:read_to_end, :stdout("@1 1 1\n")])

  is_spared = is_missing and code is 2 | 126 | 127
  expect outcomes(1, 2)
    == [:answered([0, 0]), if is_spared { :answered([1, 1]) } else { :lost(:exited(code)) }]
}

test "a missing script spares each chunk only once, so none is sent again forever" {
  for _ in 0..4 {
    next_worker([:sleep(1s)], code: 127)
    Exec.register_once("filter", Script { runnable: false })
  }

  next_worker([:read_to_end, :stdout("@2 2 2\n")])
  expect outcomes(1, 3) == [:lost(:exited(127)), :lost(:exited(127)), :answered([2, 2])]
}

test "a process that took long to start still gets the whole timeout, and little more" {
  (delay, outcome) = each((59s, Outcome.answered([1, 1])), (62s, Outcome.lost(:timed_out)))
  next_worker([:read_to_end, :stdout("@0 0 0\n")])
  for _ in 0..590 { Exec.register_once("filter", Script { runnable: false }) }
  next_worker([:read_to_end, :sleep(delay), :stdout("@1 1 1\n")])
  expect outcomes(1, 2) == [:answered([0, 0]), outcome]
}

test "however many workers need a missing filter, it's tried with pauses, and only for the timeout" {
  sim.set_max_delay(0ms)  // Only the pauses count toward the timeout, and not the tries.
  worker_count = each(1, 20)
  for start in 0..worker_count { next_worker([:read_to_end, :stdout("@{start} 0 0\n")]) }
  Exec.register("filter", Script { runnable: false })
  began = Clock.monotonic()
  expect outcomes(worker_count, 2 * worker_count) fails CannotStart { .. }
  expect 60s <= Clock.monotonic() - began < 61s
  expect 500 <= Exec.calls.size - worker_count <= 602
}

test "endings count as breakdowns, for as long as nothing else has come back" {
  next_worker([:read_to_end], code: 1)
  Exec.register_once("filter", Script { runnable: false })
  next_worker([:read_to_end], code: 1)
  next_worker([:read_to_end, :stdout("@2\n")])
  next_worker([:read_to_end], code: 1)
  var pool = Pool.start(exec.any_program("filter"), 1, length: 2, timeout: 1m)
  for start in 0..4 { pool.send(Label { start }, [1, 2]) }
  pool.close()
  for start, count in [1, 2, 2, 2] {
    expect pool.receive(Label { start }) is :lost(_) and pool.breakdown_count == count
  }
}

test "a worker that never exits doesn't hold up the end" {
  next_worker([:read_to_end, :stdout("@0 0 0\n"), :sleep(100h)])
  began = Clock.monotonic()
  expect outcomes(1, 1) == [:answered([0, 0])]
  expect Clock.monotonic() - began < 2m
}

test "a program that can't start is refused" {
  Exec.register("filter", Script { runnable: false })
  expect outcomes(1, 1) fails CannotStart { .. }
}

test "chunks that don't fit in a worker's pipe wait for room, and each is sent once" {
  set_time_limit(120s)
  next_worker([:sleep(30s), :read_to_end, :stdout("@5\n")])
  values = List.filled(4000, Int.min_value())
  var pool = Pool.start(exec.any_program("filter"), 1, values.size, timeout: 1m)
  var requests = ""
  for start in 0..6 {
    pool.send(Label { start }, values)
    requests.add(protocol.request(Label { start }, values))
  }

  pool.close()
  pool.feed(0)
  expect pool.workers[0].backlog.has_unsent()
  expect pool.receive(Label { start: 0 }) == :lost(:skipped)
  expect Exec.stdin_of(0) == requests
}

test "stray lines and a failure after the last answer cost nothing, with a warning each"
    with Log = FakeLog.new() {
  next_worker([:read_to_end, :stdout("hello\n@0 0 0\n@0 9 9\n@7 9 9\n@1 1 1\n")], code: 4)
  expect outcomes(1, 2) == [:answered([0, 0]), :answered([1, 1])]
  expect Log.lines == [
    "overlap-add: worker 1: ignoring lines that answer no waiting chunk",
    "overlap-add: the worker exited with code 4, but no chunk was lost",
  ]
}
