fn at(start: Int) -> Label { Label { start } }

fn backlog_of(starts: [Size]) -> Backlog {
  var backlog = Backlog()
  for start in starts { backlog.push(at(start), [1]) }
  backlog
}

// Sends as many lines as there's room for, and returns them.
fn Backlog.send_up_to(edit self, room: Int) -> List<Text> {
  var lines = List<Text>()
  @send_each(line => {
    if lines.size == room { return false }
    lines.push(line)
    true
  })

  lines
}

test "an answer to a later chunk shows that the earlier ones were skipped" {
  var backlog = backlog_of([0, 2, 4])
  expect backlog.send_up_to(3) == ["@0 1\n", "@2 1\n", "@4 1\n"]
  expect backlog.accept(Answer { label: at(2), values: [7] })
  expect backlog.pop() == (at(0), :lost(:skipped))
  expect backlog.pop() == (at(2), :answered([7]))
  expect backlog.pop() is none
}

test "an answer counts only once, and only for a chunk that was sent" {
  var backlog = backlog_of([0, 2])
  expect backlog.send_up_to(1) == ["@0 1\n"]
  expect not backlog.accept(Answer { label: at(2), values: [7] })
  expect backlog.accept(Answer { label: at(0), values: none })
  expect not backlog.accept(Answer { label: at(0), values: [7] })
  expect backlog.pop() == (at(0), :lost(:bad_answer))
  expect backlog.pop() is none
}

test "chunks with the same start are told apart by their channels" {
  labels = [
    Label { start: 0, channel: 2 },
    Label { start: 0, channel: 10 },
    Label { start: 2, channel: 1 },
  ]
  var backlog = Backlog()
  for label in labels { backlog.push(label, [1]) }
  expect backlog.send_up_to(3) == ["@0:2 1\n", "@0:10 1\n", "@2:1 1\n"]
  for stray in [at(0), Label { start: 0, channel: 1 }, Label { start: 2, channel: 2 }] {
    expect not backlog.accept(Answer { label: stray, values: [7] })
  }

  expect backlog.accept(Answer { label: labels[1], values: [7] })
  expect backlog.pop() == (labels[0], :lost(:skipped))
  expect backlog.pop() == (labels[1], :answered([7]))
  expect backlog.pop() is none
}

test "a crash before any answer loses the oldest chunk, and the others are sent again" {
  var backlog = backlog_of([0, 2, 4])
  expect backlog.send_up_to(2).size == 2
  expect backlog.abandon_process(:exited(3)) == :oldest_lost
  expect backlog.pop() == (at(0), :lost(:exited(3)))
  expect backlog.send_up_to(9) == ["@2 1\n", "@4 1\n"]
}

test "after any answer, an ending loses nothing, but the next process has to answer too" {
  ending = each(Loss.exited(0), :exited(3), :killed(9))
  answer = each(Answer { label: at(0), values: [7] }, Answer { label: at(0), values: none })
  var backlog = backlog_of([0, 2, 4])
  expect backlog.send_up_to(3).size == 3 and backlog.accept(answer)
  expect backlog.pop() is some((label, _)) and label == at(0)

  expect backlog.abandon_process(ending) == :sent_again
  expect backlog.send_up_to(9) == ["@2 1\n", "@4 1\n"]
  expect backlog.pop() is none

  expect not backlog.accept(answer)
  expect backlog.abandon_process(ending) == :oldest_lost
  expect backlog.pop() == (at(2), :lost(ending))
}

test "a process that's excused loses nothing, but each chunk allows for only one excuse" {
  var backlog = backlog_of([0, 2])
  for start in [0, 2] {
    expect not backlog.can_excuse()
    owed = backlog.send_up_to(9)
    expect backlog.can_excuse()
    expect backlog.abandon_process(:exited(127), is_excused: true) == :excused
    expect backlog.pop() is none and backlog.send_up_to(9) == owed

    expect not backlog.can_excuse()
    expect backlog.abandon_process(:exited(127)) == :oldest_lost
    expect backlog.pop() == (at(start), :lost(:exited(127)))
  }
}

test "a process that has to be stopped loses its oldest chunk, whatever it has answered" {
  loss = each(Loss.timed_out, :endless_line, :needs_terminal)
  var backlog = backlog_of([0, 2])
  expect backlog.send_up_to(2).size == 2 and backlog.accept(Answer { label: at(0), values: [7] })
  expect backlog.abandon_process(loss) == :oldest_lost
  expect backlog.pop() == (at(0), :answered([7]))
  expect backlog.pop() == (at(2), :lost(loss))
}

// Comparing each label with each chunk would take far longer than a test may.
test "a stray label costs little, wherever it falls and however long the queue is" {
  count = 500_000
  shift = each(0, 2 * count, 4 * count)  // before the chunks, between them or after them
  var backlog = backlog_of(List.filled_by(count, i => 2 * (count + i)))
  backlog.send_each(_ => true)
  for i in 0..count {
    expect not backlog.accept(Answer { label: at(shift + 2 * i + 1), values: none })
  }
}

type Step = push | send(u8) | answer(u8) | crash

test "whatever a worker does, each chunk gets one outcome, in order, and never another's answer" (
  steps: List<Step>,
) {
  var backlog = Backlog(), pushed = 0
  for step in steps {
    match step {
      :push => {
        backlog.push(at(pushed), [1])
        pushed += 1
      }
      :send(room) => _ = backlog.send_up_to(room % 4)
      :answer(pick) => {
        start = Int(pick) % (pushed + 1)
        _ = backlog.accept(Answer { label: at(start), values: [start] })
      }
      :crash => _ = backlog.abandon_process(:killed(9))
    }
  }

  loop {
    _ = backlog.send_up_to(1)
    if backlog.abandon_process(:timed_out) is :nothing_owed { break }
  }

  for expected in 0..pushed {
    (label, outcome) = backlog.pop() else panic("a chunk has no outcome")
    expect label == at(expected)
    if outcome is :answered(values) { expect values == [expected] }
  }

  expect backlog.pop() is none
}
