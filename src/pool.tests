import exec { FakeExec, FakeStreams, Script, ScriptStep, Scripts }

with Exec, Scripts = FakeExec.new(), Net = FakeStreams.new()

// Sets what the next process to start does.
fn next_worker(take steps: List<ScriptStep>, code: Int = 0) {
  Exec.register_once("filter", Script { steps, code })
}

// Sends `count` chunks of two samples, and returns what became of them.
fn outcomes(worker_count: Size, count: Size) -> List<Outcome> {
  var pool = Pool.start(exec.any_program("filter"), worker_count, length: 2, timeout: 1m)
  for start in 0..count { pool.send(start, [1, 2]) }
  pool.close()
  var found = List<Outcome>()
  for start in 0..count { found.push(pool.receive(start)) }
  pool.finish()
  found
}

test "workers take turns and work at once, and their answers come back in order" {
  next_worker([:read_to_end, :sleep(30s), :stdout("@0 0 0\n@2 2"), :sleep(1s), :stdout(" 2\n")])
  next_worker([:read_to_end, :sleep(20s), :stdout("@1 1 1\n")])
  began = Clock.monotonic()
  expect outcomes(2, 3) == [:answered([0, 0]), :answered([1, 1]), :answered([2, 2])]
  expect Clock.monotonic() - began < 32s
  expect Exec.stdin_of(0) == "@0 1 2\n@2 1 2\n"
  expect Exec.stdin_of(1) == "@1 1 2\n"
}

test "a worker that dies in the middle of a line loses that chunk, and is replaced" {
  next_worker([:read_to_end, :stdout("@0 0 0\n@1 10 1")], code: 3)
  next_worker([:read_to_end, :stdout("@2 2 2\n")])
  expect outcomes(1, 3) == [:answered([0, 0]), :lost(:exited(3)), :answered([2, 2])]
  expect Exec.stdin_of(1) == "@2 1 2\n"
}

test "a worker that hangs is replaced, however much else it prints" {
  next_worker([:read_to_end, :sleep(40s), :stdout("busy\n"), :sleep(40s), :stdout("@0 0 0\n")])
  next_worker([:read_to_end, :stdout("@1 1 1\n")])
  expect outcomes(1, 2) == [:lost(:timed_out), :answered([1, 1])]
}

test "each answer gets the whole timeout" {
  next_worker([:read_to_end, :sleep(50s), :stdout("@0 0 0\n"), :sleep(50s), :stdout("@1 1 1\n")])
  expect outcomes(1, 2) == [:answered([0, 0]), :answered([1, 1])]
}

test "a worker that never ends its line is replaced" {
  next_worker([:read_to_end, :stdout("@0" + " 1".repeat(1000)), :sleep(1h)])
  next_worker([:read_to_end, :stdout("@1 1 1\n")])
  expect outcomes(1, 2) == [:lost(:endless_line), :answered([1, 1])]
}

test "chunks are lost one by one while a worker can't be restarted" {
  next_worker([:read_to_end], code: 1)
  Exec.register("filter", Script { runnable: false })
  expect outcomes(1, 3) == [:lost(:exited(1)), :lost(:not_started), :lost(:not_started)]
}

test "a worker that never exits doesn't hold up the end" {
  next_worker([:read_to_end, :stdout("@0 0 0\n"), :sleep(100h)])
  began = Clock.monotonic()
  expect outcomes(1, 1) == [:answered([0, 0])]
  expect Clock.monotonic() - began < 2m
}

test "a program that can't start is refused" {
  Exec.register("filter", Script { runnable: false })
  expect outcomes(1, 1) fails CannotStart { .. }
}
