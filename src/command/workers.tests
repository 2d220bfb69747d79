// Runs whose workers are slow, fail or end, and how they hold the stream back.
import tasks
import server/scenarios { CommandResult, run_command, start_command, write_file }
import ../fake_filters { moody_acts }
import ../main { with_tool }
import ../model
import ./helpers {
  Few, Samples, flat_window, lines_of, long_recording, triangle, window_options, without_reasons,
}

type Shape = List<i8> where it.size <= 5

// The input stalls for a minute before some of these samples.
type Trickle = List<(Bool, i32)> where it.size <= 24

// Any shape has even overlaps once it's been spread over a hop.
fn even_window(shape: [i8], hop: Int) -> List<Int> {
  var weights = List.filled(shape.size + hop, 0)
  first = if shape.sum(part => Int(part)) == -1 { 2 } else { 1 }  // The sum can't be 0.
  for at, part in [first] + shape.map(part => Int(part)) {
    for offset in 0..hop { weights[at + offset] += part }
  }

  weights
}

test "with any window, pool and failures, the result is the model's" (
  shape: Shape,
  hop: Few,
  workers: Few,
  queue: Few,
  drawn: Samples,
) with scenarios {
  set_time_limit(120s)
  recording = drawn.map(sample => Int(sample))
  weights = even_window(shape, hop)

  with_tool(() => {
    options = "{window_options(weights, hop)} --workers {workers} --queue {queue}"
    found = run_command("{options} moody", lines_of(recording))
    expect without_reasons(found)
      == model.expected(recording, weights, hop, start => moody_acts.has(start))
  })
}

test "with any pool, workers that keep ending after they've answered cost nothing" (
  workers: Few,
  queue: Few,
  drawn: Samples,
) with scenarios {
  set_time_limit(120s)
  recording = drawn.map(sample => Int(sample))
  with_tool(() => {
    options = "{triangle} --workers {workers} --queue {queue}"
    expect run_command("{options} once", lines_of(recording))
      == CommandResult { stdout: lines_of(recording) }
    expect without_reasons(run_command("{options} frail", lines_of(recording)))
      == model.expected(recording, [0, 1, 2, 1], 2, _ => false)
  })
}

test "a worker that doesn't read holds back the stream" with scenarios {
  with_tool(() => {
    process = start_command("--length 1 --hop 1 --window 1 --workers 2 --queue 3 stuck")
    process.type_text("1\n".repeat(20))

    // The last gap shows how much was read: six chunks in the queues, one that has timed out and
    // one that waits for room.
    _ = tasks.sleep(100s)
    process.signal(:term)
    expect process.wait_for_exit(1s) == 143
    expect process.stderr() == """
      overlap-add: gap in samples 0 to 0: the worker didn't answer in time
      overlap-add: gap in samples 0 to 7: the run stopped early
      overlap-add: interrupted

      """
  })
}

test "by default, a worker holds back the stream once its queue has 32768 samples' worth"
    with scenarios {
  with_tool(() => {
    write_file("in", "1\n".repeat(40_000))
    process = start_command("{flat_window(1024, 1024)} --in in stuck")
    _ = tasks.sleep(5s)
    process.signal(:term)
    expect process.wait_for_exit(1s) == 143

    // The last gap shows how much was read: 32 chunks in the queue, and one that waits for room.
    expect process.stderr().starts_with("overlap-add: gap in samples 0 to 33791: the run stopped")
  })
}

test "a worker that dies before it's given a chunk costs none" with scenarios {
  with_tool(() => {
    process = start_command("{triangle} impatient")
    _ = tasks.sleep(1m)
    process.type_text("5\n-7\n9\n")
    process.close_input()
    exit_code = process.wait_for_exit(1m)
    expect process.stderr() == "overlap-add: the worker exited with code 1, but no chunk was lost\n"
    expect process.stdout() == "5\n-7\n9\n" and exit_code == 0
  })
}

test "wherever the input stalls, workers that die meanwhile cost nothing" (
  trickle: Trickle,
  workers: Few,
  queue: Few,
) with scenarios {
  set_time_limit(120s)
  with_tool(() => {
    process = start_command("{triangle} --workers {workers} --queue {queue} impatient")
    for (stalls, sample) in trickle {
      if stalls { _ = tasks.sleep(1m) }
      process.type_text("{sample}\n")
    }

    process.close_input()
    exit_code = process.wait_for_exit(1m)
    expect process.stderr().lines().all(line => line.ends_with(", but no chunk was lost"))
    expect process.stdout() == lines_of(trickle.map(step => Int(step.1))) and exit_code == 0
  })
}

test "time spent suspended, as by Ctrl-Z, doesn't make a worker late" with scenarios {
  set_time_limit(120s)
  timeout = each(500ms, 1s, 2s, 1m)
  running_time = each(20ms, 80ms)
  suspensions = each(1, 3)

  // A chunk is larger than a pipe, so a worker can't finish one while the command is suspended.
  recording = lines_of(long_recording())
  with_tool(() => {
    write_file("in", recording)
    process = start_command("{flat_window(8000, 8000)} --timeout {timeout} --in in steady")
    for _ in 0..suspensions {
      _ = tasks.sleep(running_time)
      process.signal(:stop)
      _ = tasks.sleep(2m)
      process.signal(:cont)
    }

    exit_code = process.wait_for_exit(1m)
    expect process.stderr() == "" and exit_code == 0
    expect process.stdout() == recording
  })
}

test "whatever fails, each sample is right or in a reported gap" with scenarios {
  set_time_limit(120s)
  recording = List.filled_by(9, i => i * i - 20)
  with_tool(() => {
    found =
      simulate(() => run_command("{triangle} --workers 2 --queue 2 smear", lines_of(recording)))
    expected = model.expected(recording, [0, 1, 2, 1], 2, start => {
      found.stderr.contains("gap in samples {max(start - 2, 0)} to {min(start + 1, 8)}:")
    })

    // The simulation also fails the command's own streams and its first starts, or kills it.
    match found.exit_code {
      137 | 143 => expect expected.stdout.starts_with(found.stdout)
      3 => {
        expect expected.stdout.starts_with(found.stdout)
        expect found.stderr.contains("gap in samples 0 to 8: the run stopped early\n")
        expect found.stderr.contains("the output is incomplete")
      }
      2 => {
        expect found.stdout == ""
        expect found.stderr.contains("can't start smear")
          or found.stderr.contains("standard input")
          or found.stderr.starts_with("overlap-add: \"/dev/stdout\": ")  // It may be the recording.
          or found.stderr.starts_with("overlap-add: \"/dev/stderr\": ")  // So may this.
      }
      else => expect without_reasons(found) == expected
    }
  })
}
