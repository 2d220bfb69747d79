// Runs whose filter can't be started again, for a while or for good.
import exec
import tasks
import server/scenarios { run_command, start_command, write_file }
import ../fake_filters { acting }
import ../main { with_tool }
import ../wav_files { wav }
import ./helpers {
  Acts, Few, SampleCount, Stop, interleaved, is_warning, lines_of, triangle, unlike_channels,
}

type Seconds = Int where 0 <= it <= 3

table Outage | length: Duration {
  moment     | 1ms
  second     | 1s
  longest    | 9s
}

// Each has how long the filter is there, and how long it's then missing.
type Outages = List<(Seconds, Outage)> where it.size <= 3

// How many times the workers are all replaced before the filter goes.
type RoundCount = Int where 0 <= it <= 3

test "whenever the filter can't be started, for less than the timeout, the result is the same" (
  outages: Outages,
  acts: Acts,
  sample_count: SampleCount,
  workers: Few,
  queue: Few,
) with scenarios {
  set_time_limit(120s)
  recording = lines_of(List.filled_by(sample_count, i => i * i - 20))
  filter = each("slow-once", acting(acts, 1))
  with_tool(() => {
    command = "{triangle} --workers {workers} --queue {queue} --timeout 10s --give-up 3 {filter}"
    expected = run_command(command, recording)

    process = start_command(command)
    process.type_text(recording)
    process.close_input()
    for (seconds, outage) in outages {
      _ = tasks.sleep(300ms + 1s * seconds)
      Exec.only_scripts = true
      _ = tasks.sleep(outage.length)
      Exec.only_scripts = false
    }

    expect process.wait_for_exit(1h) == expected.exit_code
    expect process.stdout() == expected.stdout
    expect process.stderr().lines().filter(line => not is_warning(line))
      == expected.stderr.lines().filter(line => not is_warning(line))
  })
}

test "whenever the filter goes for good, the run writes the frames that it has finished, and stops" (
  rounds: RoundCount,
  channel_count: Few,
  workers: Few,
  queue: Few,
) with scenarios {
  set_time_limit(120s)
  recording = wav(channel_count, 16, interleaved(unlike_channels(channel_count, 40)))
  with_tool(() => {
    whole = run_command("{triangle} same", recording).stdout.lines().map(line => "{line}\n")
    started_before = Exec.calls.size

    write_file("in", recording)
    process = start_command(
      "{triangle} --workers {workers} --queue {queue} --timeout 10s --in in slow-once"
    )
    _ = tasks.sleep(1s + 2s * rounds)
    Exec.only_scripts = true
    answered = Exec.calls.size - started_before
    expect process.wait_for_exit(10s) is none
    expect process.wait_for_exit(3s) == 2

    // Each process answered one chunk, and the first chunk finishes no frame.
    written = 2 * max(answered / channel_count - 1, 0)
    expect process.stdout() == whole[..written].join("")

    messages = process.stderr().lines().map(line => "{line}")
    expect messages.size == channel_count + 1
    expect messages[..channel_count].all(
      line => line.contains(" samples {written} to ") and line.ends_with("stopped early")
    )
    expect messages[channel_count] == "overlap-add: can't start slow-once: no such file or folder"
  })
}

test "a signal or a failed write ends a run as usual while it waits for a missing filter"
    with scenarios {
  stop = each(Stop.all)
  with_tool(() => {
    write_file("in", "1\n2\n3\n")
    process = start_command("--length 1 --hop 1 --window 1 --in in slow-once")
    _ = tasks.sleep(1s)
    Exec.only_scripts = true
    _ = tasks.sleep(5s)

    match stop {
      :signal => process.signal(:term)
      :closed_output => process.close_output()
    }

    expect if stop is :signal {
      process.wait_for_exit(1s) == 143
    } else {
      process.wait_for_exit(1m) == 3
    }

    expect process.stderr()
      .starts_with("overlap-add: gap in samples 0 to 2: the run stopped early\n")
  })
}
