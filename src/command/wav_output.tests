// The WAV that --out writes, and what's left of it when a run is refused or stopped.
import exec
import tasks
import server/scenarios {
  CommandResult, main_host, read_file, read_file_bytes, run_command, start_command, write_file,
}
import ../main { with_tool }
import ../wav_files { wav }
import ./helpers { flat_window, long_stereo, out_file, refusal, stereo_floats, triangle }

// Checks that `out` has the stereo recording's frames up to both channels' last gap, and no more.
fn expect_cut_short(recording: [Int], stderr: Str) {
  found = out_file() else panic("it isn't a WAV")
  written = found.samples.size / 2
  expect found == stereo_floats(recording[..2 * written].map(sample => "{sample}"))
  for channel in [1, 2] {
    expect stderr.lines().any(line => {
      line.contains("gap in channel {channel}, samples {written} to ")
        and line.ends_with("stopped early")
    })
  }
}

test "--out replaces its file with a WAV, in place of standard output" with scenarios {
  with_tool(() => {
    write_file("out", "x".repeat(1000))
    write_file("in", wav(2, 16, [5, 0, -7, 0, 9, 0]))
    expect run_command("{triangle} --in in --out out smear") == CommandResult {}
    expect out_file() == stereo_floats(["1", "1", "29", "2", "-9.5", "1"])

    expect run_command("{triangle} --in in --out out --round acts-_aad").exit_code == 1
    expect out_file() == stereo_floats(["1", "1", "29", "2", "-10", "nan"])

    expect run_command("{triangle} --in in --out out --give-up 5 acts-xxx_xxx").exit_code == 2
    expect out_file() == stereo_floats(List.filled(4, "nan"))
  })
}

test "a run that's refused leaves --out alone" with scenarios {
  exists = each(true, false)
  (arguments, cause) = each(
    ("--in text same", "--out needs a WAV recording"),
    ("--in broken same", "header is broken"),
    ("--in missing same", "no such file"),
    ("--in in --gaps ./out same", "--out is the same file as --gaps"),
    ("--in in --gaps missing/gaps.csv same", "no such file"),
    ("--in in missing", "can't start"),
  )

  with_tool(() => {
    if exists { write_file("out", "earlier") }
    write_file("in", wav(1, 16, [1]))
    write_file("text", "1\n")
    write_file("broken", "RIFF")
    Exec.only_scripts = cause == "can't start"
    found = run_command("{triangle} --out out {arguments}")
    expect found.exit_code == 2 and found.stderr.contains(cause)
    expect read_file("out") == if exists { some("earlier") } else { none }
  })
}

test "--out is refused if it turns out to be the new list of gaps" with scenarios {
  with_tool(() => {
    main_host().edit_disk(disk => disk.ignores_case = true)
    expect run_command("{triangle} --out OUT --gaps out same", wav(1, 16, [1]))
      == refusal("--out is the same file as --gaps")
  })
}

test "a run that's interrupted before the recording's header says that it left --out alone"
    with scenarios {
  with_tool(() => {
    write_file("out", "earlier")
    process = start_command("{triangle} --out out same")
    _ = tasks.sleep(5s)
    process.signal(:int)
    expect process.wait_for_exit(1s) == 130 and process.stderr().contains("--out is as it was")
    expect read_file("out") == "earlier"
  })
}

test "a run that's interrupted while it starts its workers says that it left --out alone"
    with scenarios {
  faults = "random_fault(step, 1), random_fault(step, 5), random_fault(step, 7), "
    + "order(3285973824), dice(553058)"
  with_tool(() => {
    write_file("in", wav(2, 16, List.filled_by(12, i => i * i - 20)))
    found = simulate(replay: faults, () => run_command("{triangle} --in in --out out same"))
    expect found.exit_code == 143 and found.stderr.contains("--out is as it was")
    expect read_file_bytes("out") is none
  })
}

test "after a signal, --out is a WAV of the frames before the last gap" with scenarios {
  set_time_limit(120s)
  (delay, has_frames) = each((1s, false), (3s, true))
  with_tool(() => {
    write_file("in", wav(2, 16, long_stereo()))
    process = start_command("{flat_window(1000, 1000)} --in in --out out steady")
    _ = tasks.sleep(delay)
    process.signal(:int)
    expect process.wait_for_exit(1s) == 130
    expect_cut_short(long_stereo(), process.stderr())
    expect (out_file()?.samples.size != 0) == has_frames
  })
}

test "on a full disk, --out is a WAV of the frames before the last gap, or a message says not"
    with scenarios {
  set_time_limit(120s)
  room = each(0, 93, 94, 95, 72_093, 72_094, 100_001, 160_093)
  with_tool(() => {
    write_file("in", wav(2, 16, long_stereo()))
    main_host().edit_disk(disk => disk.free_bytes = room)
    found = run_command("{flat_window(1000, 1000)} --in in --out out same")
    expect found.exit_code == 3 and found.stderr.contains("the output is incomplete")
    expect found.stderr.contains("couldn't be left as a valid WAV") == (room < 94)
    if room >= 94 { expect_cut_short(long_stereo(), found.stderr) }
  })
}

test "whatever fails, the header of --out counts only frames that are in the file" with scenarios {
  set_time_limit(120s)
  recording = List.filled_by(12, i => i * i - 20)
  with_tool(() => {
    write_file("in", wav(2, 16, recording))
    found = simulate(() => run_command("{triangle} --in in --out out same"))

    // A signal can come before the command has begun to listen for it, or touched anything.
    if found == (CommandResult { exit_code: 143 }) and read_file_bytes("out") is none { return }

    is_killed = found.exit_code == 137
    file = out_file() else {
      expect is_killed or found.exit_code == 2 or found.stderr.contains("--out")
      return
    }

    expect file.spare_bytes >= 0
    for i, sample in file.samples {
      expect sample == "{recording[i]}" or (sample == "nan" and found.exit_code != 0)
    }

    if is_killed or found.stderr.contains("couldn't be left as a valid WAV") { return }
    expect file.spare_bytes == 0
    written = file.samples.size / 2
    if found.exit_code is 0 | 1 { expect written == 6 }
    for line in found.stderr.lines().filter(line => line.ends_with("the run stopped early")) {
      expect line.contains(", samples {written} to ")
    }
  })
}
