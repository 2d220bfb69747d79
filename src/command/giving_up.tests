// When a run gives up on its filter, with one channel or several.
import server/scenarios { CommandResult, read_file, run_command, start_command }
import ../fake_filters { Act, acting }
import ../main { with_tool }
import ../model
import ../wav_files { wav }
import ./helpers {
  Acts, Few, GiveUpCount, SampleCount, interleaved, lines_of, never_worked, triangle,
  unlike_channels, without_reasons,
}

type Several = Int where 2 <= it <= 3

// Checks a run of `triangle` and `acting(acts, …)` against the model, whether or not it gives up.
fn expect_acted_out(
  found: CommandResult,
  channels: [List<Int>],
  acts: [Act],
  give_up: Int,
  queued: Int,
) {
  is_broken = 0 < give_up <= acts.size and acts[..give_up].all(act => act.breaks_down)
  if is_broken
      and model.given_up(channels.size, channels[0].size, 4, 2, give_up, queued) is some(expected) {
    gaps = found.stderr.strip_suffix(never_worked(give_up)) else panic("it didn't give up")
    expect without_reasons(CommandResult { ..found, stderr: gaps }) == expected
  } else {
    expect without_reasons(found)
      == model.expected_channels(channels, [0, 1, 2, 1], 2, (start, channel) => {
        acts.get(start / 2 * channels.size + channel) is some(act) and act is not :answers
      })
  }
}

test "a run gives up on a filter that never works, and the rest is one last gap" with scenarios {
  with_tool(() => {
    process = start_command("{triangle} --give-up 3 --workers 2 --gaps gaps.csv stuck")
    process.type_text("1\n".repeat(40))
    process.close_input()
    expect process.wait_for_exit(181s) == 2
    expect process.stdout() == "nan\n".repeat(4)
    expect process.stderr().ends_with(never_worked(3))
    expect read_file("gaps.csv") == """
      first,last,reason
      0,1,the worker didn't answer in time
      0,3,the worker didn't answer in time
      2,5,the worker didn't answer in time
      4,39,the run stopped early

      """
  })
}

test "if the output can't be written on giving up, the last gap covers it" with scenarios {
  with_tool(() => {
    process = start_command("{triangle} --give-up 2 --in in stuck")
    process.close_output()
    expect process.wait_for_exit(1h) == 3
    expect process.stderr().contains("gap in samples 0 to 2: the run stopped early\n")
  })
}

test "a skipped chunk shows that the filter works" with scenarios {
  with_tool(() => {
    found = run_command("{triangle} --give-up 1 acts-saxx", "0\n".repeat(10))
    expect without_reasons(found)
      == model.expected(List.filled(10, 0), [0, 1, 2, 1], 2, start => start is 0 | 4 | 6)
  })
}

test "a run gives up just when the workers break down on all of its first chunks" (
  acts: Acts,
  give_up: GiveUpCount,
  sample_count: SampleCount,
  workers: Few,
  queue: Few,
) with scenarios {
  set_time_limit(120s)
  recording = List.filled_by(sample_count, i => i * i - 20)
  with_tool(() => {
    options = "{triangle} --workers {workers} --queue {queue} --give-up {give_up}"
    found = run_command("{options} {acting(acts, 1)}", lines_of(recording))
    expect_acted_out(found, [recording], acts, give_up, workers * queue)
  })
}

test "each channel is filtered by itself, and chunks count in order of start and channel" (
  acts: Acts,
  channel_count: Several,
  give_up: GiveUpCount,
  sample_count: SampleCount,
  workers: Few,
  queue: Few,
) with scenarios {
  set_time_limit(120s)
  channels = unlike_channels(channel_count, sample_count + 1)
  with_tool(() => {
    options = "{triangle} --workers {workers} --queue {queue} --give-up {give_up}"
    found = run_command(
      "{options} {acting(acts, channel_count)}",
      wav(channel_count, 24, interleaved(channels)),
    )

    expect_acted_out(found, channels, acts, give_up, workers * queue)
  })
}
