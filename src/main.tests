// Runs the real main, and its workers, on a simulated machine. The basic cases are here, and
// command/ has a file for each other subject.
import exec
import tasks
import server/scenarios {
  CommandResult, check_concurrent, main_host, read_file, read_file_bytes, run_command,
  start_command, write_file,
}
import ./fake_filters { acting, run_filter }
import ./model
import ./wav_files { le, plain_fields, riff, section, wav }
import ./command/helpers {
  Acts, Few, SampleCount, flat_window, interleaved, lines_of, long_stereo, out_file, refusal,
  stereo_floats, triangle, unlike_channels,
}

pub fn with_tool(scene: fn()) {
  scenarios.run(
    main,
    autostart: false,
    files: [("in", "5\n-7\n9\n")],
    other_programs: run_filter,
    scene,
  )
}

test "a filter that changes nothing gives the recording back" with scenarios {
  with_tool(() => {
    expect run_command("{triangle} --in in same") == CommandResult { stdout: "5\n-7\n9\n" }
    expect run_command("{triangle} --workers 3 same", " 1\r\n2")
      == CommandResult { stdout: "1\n2\n" }
    expect run_command("{triangle} same", "") == CommandResult {}
  })
}

test "a sample that isn't whole is a fraction, unless it's to be rounded" with scenarios {
  with_tool(() => {
    expect run_command("{triangle} --in in smear") == CommandResult { stdout: "1\n29\n-19/2\n" }
    expect run_command("{triangle} --in in --round smear")
      == CommandResult { stdout: "1\n29\n-10\n" }
  })
}

test "a lost chunk is reported with its range, and its samples are nan" with scenarios {
  with_tool(() => {
    expect run_command("--length 2 --hop 2 --window 1,1 moody", "1\n2\n3\n4\n5\n6\n7\n")
      == CommandResult {
        exit_code: 1,
        stdout: "6\n4\n12\n10\nnan\nnan\n0\n",
        stderr: "overlap-add: gap in samples 4 to 5: the worker skipped the chunk\n",
      }
  })
}

test "a bad option, a missing file and a missing program are each refused" with scenarios {
  with_tool(() => {
    for option in [
      "--hop 0", "--workers 0", "--queue 0", "--timeout 0s", "--give-up=-1", "--give-up 1.5",
    ] {
      expect run_command("{triangle} {option} same").exit_code == 2
    }

    expect run_command("{triangle} --in x same") == refusal("\"x\": no such file or folder")
    Exec.only_scripts = true
    expect run_command("{triangle} same") == refusal("can't start same: no such file or folder")
  })
}

test "a WAV's samples come back exactly, with a line for each frame" with scenarios {
  bits = each(16, 24, 32)
  most = (1 << (bits - 1)) - 1
  samples = [most, -most - 1, -1, 0, 258, -259]
  with_tool(() => {
    expect run_command("{triangle} same", wav(1, bits, samples))
      == CommandResult { stdout: lines_of(samples) }

    write_file("in", wav(2, bits, samples))
    expect run_command("{triangle} --workers 3 --in in same")
      == CommandResult { stdout: "{most} {-most - 1}\n-1 0\n258 -259\n" }
  })
}

test "a WAV that ends early is its whole frames, with a warning" with scenarios {
  stated = each(16, 14, 0xffff_ffff)
  size = each(0..=18)
  sound = List.filled_by(9, i => i).flat_map(sample => le(sample, 2))[..size]
  with_tool(() => {
    header = riff(concat([section("fmt ", plain_fields(2, 16)), "data", le(stated, 4)]))
    found = run_command("{triangle} same", header + sound)
    frames = List.filled_by(min(size, stated) / 4, i => "{2 * i} {2 * i + 1}\n")
    expect found.exit_code == if size > stated { 2 } else { 0 }
    expect found.stdout == frames.join("")

    is_short = (size < stated and stated != 0xffff_ffff) or min(size, stated) % 4 != 0
    warnings = found.stderr.strip_suffix(if size > stated { more_past } else { "" })
      else panic("it didn't say that there's more")
    expect warnings.lines().map(line => line.contains("short"))
      == if is_short { [true] } else { [] }
  })
}

const more_past =
  "overlap-add: the WAV has more past its sound's stated size, and that's left out\n"

test "a WAV that goes on past its stated size is filtered that far, and the run says so"
    with scenarios {
  rest = each([4, 5, 6, 7, 8, 9].flat_map(sample => le(sample, 2)), le(0, 8), wav(1, 16, [4, 5]))
  with_tool(() => {
    expect run_command("{triangle} same", wav(1, 16, [1, 2, 3]) + rest)
      == CommandResult { exit_code: 2, stdout: "1\n2\n3\n", stderr: more_past }
  })
}

test "the sound is written without waiting to see what follows it" with scenarios {
  with_tool(() => {
    process = start_command("{triangle} same")
    process.type_bytes(wav(1, 16, [1, 2, 3]))
    expect process.wait_for_exit(1h) is none and process.stdout() == "1\n2\n3\n"
    process.type_text("x")
    process.close_input()
    expect process.wait_for_exit(1s) == 2 and process.stderr() == more_past
  })
}

test "a failed write still exits with 3 if there's more past the sound" with scenarios {
  with_tool(() => {
    write_file("in", wav(1, 16, [1, 2, 3]) + le(0, 8))
    process = start_command("{triangle} --in in same")
    process.close_output()
    expect process.wait_for_exit(1m) == 3
  })
}

test "--out replaces its file with a WAV, in place of standard output" with scenarios {
  with_tool(() => {
    write_file("out", "x".repeat(1000))
    write_file("in", wav(2, 16, [5, 0, -7, 0, 9, 0]))
    expect run_command("{triangle} --in in --out out smear") == CommandResult {}
    expect out_file() == stereo_floats(["1", "1", "29", "2", "-9.5", "1"])

    expect run_command("{triangle} --in in --out out --round acts-_aad").exit_code == 1
    expect out_file() == stereo_floats(["1", "1", "29", "2", "-10", "nan"])

    expect run_command("{triangle} --in in --out out --give-up 5 acts-xxx_xxx").exit_code == 2
    expect out_file() == stereo_floats(List.filled(4, "nan"))
  })
}

test "a run that's refused leaves --out alone" with scenarios {
  exists = each(true, false)
  (arguments, cause) = each(
    ("--in text same", "--out needs a WAV recording"),
    ("--in broken same", "header is broken"),
    ("--in missing same", "no such file"),
    ("--in in --gaps ./out same", "--out is the same file as --gaps"),
    ("--in in --gaps missing/gaps.csv same", "no such file"),
    ("--in in missing", "can't start"),
  )

  with_tool(() => {
    if exists { write_file("out", "earlier") }
    write_file("in", wav(1, 16, [1]))
    write_file("text", "1\n")
    write_file("broken", "RIFF")
    Exec.only_scripts = cause == "can't start"
    found = run_command("{triangle} --out out {arguments}")
    expect found.exit_code == 2 and found.stderr.contains(cause)
    expect read_file("out") == if exists { some("earlier") } else { none }
  })
}

test "--out is refused if it turns out to be the new list of gaps" with scenarios {
  with_tool(() => {
    main_host().edit_disk(disk => disk.ignores_case = true)
    expect run_command("{triangle} --out OUT --gaps out same", wav(1, 16, [1]))
      == refusal("--out is the same file as --gaps")
  })
}

test "a run that's interrupted before the recording's header says that it left --out alone"
    with scenarios {
  with_tool(() => {
    write_file("out", "earlier")
    process = start_command("{triangle} --out out same")
    _ = tasks.sleep(5s)
    process.signal(:int)
    expect process.wait_for_exit(1s) == 130 and process.stderr().contains("--out is as it was")
    expect read_file("out") == "earlier"
  })
}

test "a run that's interrupted while it starts its workers says that it left --out alone"
    with scenarios {
  faults = "random_fault(step, 1), random_fault(step, 5), random_fault(step, 7), "
    + "order(3285973824), dice(553058)"
  with_tool(() => {
    write_file("in", wav(2, 16, List.filled_by(12, i => i * i - 20)))
    found = simulate(replay: faults, () => run_command("{triangle} --in in --out out same"))
    expect found.exit_code == 143 and found.stderr.contains("--out is as it was")
    expect read_file_bytes("out") is none
  })
}

// Checks that `out` has the stereo recording's frames up to both channels' last gap, and no more.
fn expect_cut_short(recording: [Int], stderr: Str) {
  found = out_file() else panic("it isn't a WAV")
  written = found.samples.size / 2
  expect found == stereo_floats(recording[..2 * written].map(sample => "{sample}"))
  for channel in [1, 2] {
    expect stderr.lines().any(line => {
      line.contains("gap in channel {channel}, samples {written} to ")
        and line.ends_with("stopped early")
    })
  }
}

test "after a signal, --out is a WAV of the frames before the last gap" with scenarios {
  set_time_limit(120s)
  (delay, has_frames) = each((1s, false), (3s, true))
  with_tool(() => {
    write_file("in", wav(2, 16, long_stereo()))
    process = start_command("{flat_window(1000, 1000)} --in in --out out steady")
    _ = tasks.sleep(delay)
    process.signal(:int)
    expect process.wait_for_exit(1s) == 130
    expect_cut_short(long_stereo(), process.stderr())
    expect (out_file()?.samples.size != 0) == has_frames
  })
}

test "on a full disk, --out is a WAV of the frames before the last gap, or a message says not"
    with scenarios {
  set_time_limit(120s)
  room = each(0, 93, 94, 95, 72_093, 72_094, 100_001, 160_093)
  with_tool(() => {
    write_file("in", wav(2, 16, long_stereo()))
    main_host().edit_disk(disk => disk.free_bytes = room)
    found = run_command("{flat_window(1000, 1000)} --in in --out out same")
    expect found.exit_code == 3 and found.stderr.contains("the output is incomplete")
    expect found.stderr.contains("couldn't be left as a valid WAV") == (room < 94)
    if room >= 94 { expect_cut_short(long_stereo(), found.stderr) }
  })
}

test "whatever fails, the header of --out counts only frames that are in the file" with scenarios {
  set_time_limit(120s)
  recording = List.filled_by(12, i => i * i - 20)
  with_tool(() => {
    write_file("in", wav(2, 16, recording))
    found = simulate(() => run_command("{triangle} --in in --out out same"))

    // A signal can come before the command has begun to listen for it, or touched anything.
    if found == (CommandResult { exit_code: 143 }) and read_file_bytes("out") is none { return }

    is_killed = found.exit_code == 137
    file = out_file() else {
      expect is_killed or found.exit_code == 2 or found.stderr.contains("--out")
      return
    }

    expect file.spare_bytes >= 0
    for i, sample in file.samples {
      expect sample == "{recording[i]}" or (sample == "nan" and found.exit_code != 0)
    }

    if is_killed or found.stderr.contains("couldn't be left as a valid WAV") { return }
    expect file.spare_bytes == 0
    written = file.samples.size / 2
    if found.exit_code is 0 | 1 { expect written == 6 }
    for line in found.stderr.lines().filter(line => line.ends_with("the run stopped early")) {
      expect line.contains(", samples {written} to ")
    }
  })
}

table SectionName | text: Str {
  list            | "LIST"
  edges           | " ~ ~"
  sound           | "data"
  nearly_riff     | "RIFX"
  riff            | "RIFF"
  rf64            | "RF64"
  too_low         | "abc\u{1f}"
  too_high        | "\u{7f}abc"
  not_ascii       | "aéb"
  silence         | "\0\0\0\0"
}

type SectionSize = Int where 0 <= it <= 3
type Sections = List<(SectionName, SectionSize)> where it.size <= 3
type CutBytes = Int where 0 <= it <= 14  // how many are missing from the end
type RiffSize = before_sound | after_sound | whole | unknown

test "however a WAV ends, its stated sound comes out as it would alone, and no more goes unnoticed" (
  sections: Sections,
  has_padding: Bool,
  cut: CutBytes,
  riff_size: RiffSize,
  channel_count: Few,
  sample_count: SampleCount,
  acts: Acts,
  writes_wav: Bool,
) with scenarios {
  set_time_limit(120s)
  alone = wav(channel_count, 24, interleaved(unlike_channels(channel_count, sample_count + 1)))
  sound_size = 3 * channel_count * (sample_count + 1)
  uncut = le(0, if has_padding { sound_size % 2 } else { 0 })
    + sections.flat_map(((name, size)) => section(name.text, le(-1, size)))
  ending = uncut[..max(uncut.size - cut, 0)]

  stated = match riff_size {
    :before_sound => 36
    :after_sound => 36 + sound_size
    :whole => 36 + sound_size + ending.size
    :unknown => 0xffff_ffff
  }

  with_tool(() => {
    options = "{triangle} --give-up 0 --gaps gaps.csv {if writes_wav { "--out out" } else { "" }}"
    command = "{options} {acting(acts, channel_count)}"
    var expected = run_command(command, alone)
    files = (read_file("gaps.csv"), read_file_bytes("out"))
    if not model.is_clean_ending(ending, sound_size) {
      expected.exit_code = 2
      expected.stderr += more_past
    }

    recording = concat(["RIFF", le(stated, 4), alone[8..44 + sound_size], ending])
    expect run_command(command, recording) == expected
    expect (read_file("gaps.csv"), read_file_bytes("out")) == files
  })
}

test "a second run with the same files is refused, and the first one's result is whole"
    with scenarios {
  set_time_limit(120s)
  with_tool(() => {
    write_file("in", wav(2, 16, long_stereo()))
    command = "{flat_window(1000, 1000)} --in in --out out --gaps gaps.csv steady"
    first = start_command(command)
    _ = tasks.sleep(3s)

    second = start_command(command)
    if second.wait_for_exit(200ms) is none { second.signal(:int) }
    expect first.wait_for_exit(1m) == 0
    expect out_file() == stereo_floats(long_stereo().map(sample => "{sample}"))
    expect second.exit_code() == 2 and second.stderr().contains("in use")
  })
}

test "wherever a second run cuts in, it's as if the two took turns" with scenarios {
  set_time_limit(120s)
  exists = each(true, false)
  files = each("--out a --gaps b", "--out b --gaps a", "--out a --gaps c", "--out c --gaps b")
  with_tool(() => {
    write_file("one", wav(1, 16, [1, 2, 3]))
    write_file("other", wav(2, 16, [4, 5]))
    for name in ["a", "b", "c"] {
      if exists { write_file(name, "earlier") }
    }

    check_concurrent(
      "{triangle} --in one --out a --gaps b acts-ad",
      "{triangle} --in other {files} acts-d",
      busy: ["in use"],
    )
  })
}

test "a run that waits for its recording has its files already, unless they're yet to be made"
    with scenarios {
  exists = each(true, false)
  with_tool(() => {
    write_file("in", wav(2, 16, [1, 2]))
    write_file("gaps.csv", "earlier")
    if exists { write_file("out", "earlier") }
    waiting = start_command("{triangle} --out out --gaps gaps.csv same")
    _ = tasks.sleep(1s)
    other = start_command("{triangle} --in in --out out slow-once")
    _ = tasks.sleep(1s)
    waiting.type_bytes(wav(2, 16, [3, 4]))
    waiting.close_input()

    (first, second) = if exists { (waiting, other) } else { (other, waiting) }
    expect first.wait_for_exit(1m) == 0 and second.wait_for_exit(1m) == 2
    expect second.stderr() == "overlap-add: --out is in use by another run\n"
    expect out_file() == stereo_floats(if exists { ["3", "4"] } else { ["1", "2"] })
    expect read_file("gaps.csv") == if exists { "first,last,reason,channel\n" } else { "earlier" }
  })
}
