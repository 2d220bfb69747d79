// Runs the real main, and its workers, on a simulated machine. The basic cases are here, and
// command/ has a file for each other subject.
import exec
import tasks
import unix
import server/scenarios {
  CommandResult, check_concurrent, main_host, read_file, read_file_bytes, run_command,
  start_command, write_file,
}
import ./fake_filters { acting, run_filter }
import ./model
import ./wav_files { le, plain_fields, riff, section, wav }
import ./command/helpers {
  Acts, Few, GiveUpCount, SampleCount, Samples, Stop, flat_window, interleaved, is_warning,
  lines_of, listing_gaps, long_recording, long_stereo, never_worked, out_file, refusal,
  stereo_floats, triangle, unlike_channels,
}

pub fn with_tool(scene: fn()) {
  scenarios.run(
    main,
    autostart: false,
    files: [("in", "5\n-7\n9\n")],
    other_programs: run_filter,
    scene,
  )
}

test "a filter that changes nothing gives the recording back" with scenarios {
  with_tool(() => {
    expect run_command("{triangle} --in in same") == CommandResult { stdout: "5\n-7\n9\n" }
    expect run_command("{triangle} --workers 3 same", " 1\r\n2")
      == CommandResult { stdout: "1\n2\n" }
    expect run_command("{triangle} same", "") == CommandResult {}
  })
}

test "a sample that isn't whole is a fraction, unless it's to be rounded" with scenarios {
  with_tool(() => {
    expect run_command("{triangle} --in in smear") == CommandResult { stdout: "1\n29\n-19/2\n" }
    expect run_command("{triangle} --in in --round smear")
      == CommandResult { stdout: "1\n29\n-10\n" }
  })
}

test "a lost chunk is reported with its range, and its samples are nan" with scenarios {
  with_tool(() => {
    expect run_command("--length 2 --hop 2 --window 1,1 moody", "1\n2\n3\n4\n5\n6\n7\n")
      == CommandResult {
        exit_code: 1,
        stdout: "6\n4\n12\n10\nnan\nnan\n0\n",
        stderr: "overlap-add: gap in samples 4 to 5: the worker skipped the chunk\n",
      }
  })
}

test "--gaps lists this run's gaps, and never replaces the recording" with scenarios {
  with_tool(() => {
    command = "--length 1 --hop 1 --window 1 --gaps gaps.csv moody"
    expect run_command(command, "1\n".repeat(12)).exit_code == 1
    expect read_file("gaps.csv") == """
      first,last,reason
      4,4,the worker skipped the chunk
      10,10,the worker's answer isn't a whole chunk of integers

      """

    expect run_command(command, "1\n").exit_code == 0
    expect read_file("gaps.csv") == "first,last,reason\n"

    expect run_command("{triangle} --in in --gaps ./in same")
      == refusal("--gaps is one of the inputs")
    expect read_file("in") == "5\n-7\n9\n"
  })
}

test "a bad option, a missing file and a missing program are each refused" with scenarios {
  with_tool(() => {
    for option in [
      "--hop 0", "--workers 0", "--queue 0", "--timeout 0s", "--give-up=-1", "--give-up 1.5",
    ] {
      expect run_command("{triangle} {option} same").exit_code == 2
    }

    expect run_command("{triangle} --in x same") == refusal("\"x\": no such file or folder")
    Exec.only_scripts = true
    expect run_command("{triangle} same") == refusal("can't start same: no such file or folder")
  })
}

test "a bad line ends the recording, and the lines before it are written" with scenarios {
  with_tool(() => {
    expect run_command("{triangle} same", "1\n2\n3\n4\n\n6\n")
      == CommandResult { ..refusal("line 5 isn't a 32-bit integer"), stdout: "1\n2\n3\n4\n" }
  })
}

test "a bad line is still named if the output fails, and the exit code is 3" with scenarios {
  with_tool(() => {
    write_file("in", "1\n2\nx\n")
    process = start_command("{triangle} --in in same")
    process.close_output()
    expect process.wait_for_exit(1m) == 3
    expect process.stderr().contains("gap in samples 0 to 1: the run stopped early\n")
    expect process.stderr().contains("line 3 isn't a 32-bit integer")
  })
}

test "a line that's too long for a sample is refused without waiting for its end" with scenarios {
  with_tool(() => {
    expect run_command("{triangle} same", "{"7".pad_start(4095)}\n")
      == CommandResult { stdout: "7\n" }

    process = start_command("{triangle} same")
    process.type_text(" ".repeat(4097))
    expect process.wait_for_exit(1m) == 2
    expect process.stderr().contains("standard input")
  })
}

test "samples that can't be written become a gap" with scenarios {
  with_tool(() => {
    process = start_command("{triangle} --in in same")
    process.close_output()
    expect process.wait_for_exit(1m) == 3
    expect process.stderr()
      .starts_with("overlap-add: gap in samples 0 to 2: the run stopped early\n")
  })
}

test "the chunks that are on their way when a signal arrives become a gap" with scenarios {
  waits_for_input = each(true, false)
  (signal, exit_code) = each((unix.SignalKind.term, 143), (:int, 130), (:hup, 129))
  with_tool(() => {
    process = start_command("{triangle} --gaps gaps.csv stuck")
    process.type_text("1\n2\n3\n4\n")
    if not waits_for_input { process.close_input() }
    _ = tasks.sleep(5s)
    process.signal(signal)
    expect process.wait_for_exit(1s) == exit_code
    expect process.stderr()
      == "overlap-add: gap in samples 0 to 3: the run stopped early\noverlap-add: interrupted\n"
    expect read_file("gaps.csv") == "first,last,reason\n0,3,the run stopped early\n"
  })
}

test "if some output has been written, the last gap begins just where it ends" with scenarios {
  stop = each(Stop.all)
  recording = long_recording()
  with_tool(() => {
    process = start_command("{flat_window(200, 100)} --workers 2 --queue 2 --gaps gaps.csv same")
    process.type_text(lines_of(recording))
    _ = tasks.sleep(5s)

    match stop {
      :signal => process.signal(:term)
      :closed_output => {
        process.close_output()
        process.close_input()
      }
    }

    expect process.wait_for_exit(1m) == match stop {
      :signal => 143
      :closed_output => 3
    }

    written = process.stdout().count("\n")
    expect 0 < written < recording.size
    expect process.stdout() == lines_of(recording[..written])
    expect process.stderr().lines().filter(line => line.contains("gap in"))
      == ["overlap-add: gap in samples {written} to 7999: the run stopped early"]
    expect read_file("gaps.csv") == "first,last,reason\n{written},7999,the run stopped early\n"
  })
}

// The list that --gaps should hold, which has the gaps that were reported on standard error.
fn list_of_gaps(stderr: Str) -> Text {
  var list = "first,last,reason\n"
  for line in stderr.lines() {
    gap = line.strip_prefix("overlap-add: gap in samples ") else continue
    (range, some(reason)) = gap.cut_text(": ") else panic("a gap has a reason")
    list.add("{range.replace(" to ", ",")},{reason}\n")
  }

  list
}

test "wherever the disk fills up, the list has whole rows, and the run says if it lacks any"
    with scenarios {
  set_time_limit(120s)
  room = each(0..=136)
  (last_line, is_stopped, exit_code) = each(("", false, 1), ("x\n", false, 2), ("", true, 143))
  with_tool(() => {
    main_host().edit_disk(disk => disk.free_bytes = room)
    process = start_command(listing_gaps)
    process.type_text("1\n".repeat(15) + last_line)
    if not is_stopped { process.close_input() }
    if process.wait_for_exit(5s) is none { process.signal(:term) }

    // The header and the two lost chunks' rows take 109 bytes.
    expect process.wait_for_exit(1s) == if room < 109 { 3 } else { exit_code }
    list = read_file("gaps.csv") else ""
    reported = list_of_gaps(process.stderr())

    expect list.is_empty() or list.ends_with("\n")
    expect list.lines().all(row => reported.lines().has(row))
    expect process.stderr().contains("is incomplete: \"gaps.csv\"") == (list != reported)
  })
}

test "whatever the disk does, the list has each gap, or else the run says so" with scenarios {
  set_time_limit(120s)
  with_tool(() => {
    write_file("in", "1\n".repeat(12))
    found = simulate(only: [:error], () => run_command("--in in {listing_gaps}"))
    list = read_file("gaps.csv") else ""
    reported = list_of_gaps(found.stderr)

    // If the disk won't even take back part of a row, that part has to be the end of the list.
    rows = list.split('\n').list()
    expect rows[..rows.size - 1].all(row => reported.lines().has(row))
    expect reported.lines().any(row => row.starts_with(rows[rows.size - 1]))

    match found.exit_code {
      1 => {
        expect list == reported
        expect found.stdout.lines()
          == List.filled_by(12, i => if list.contains("\n{i},{i},") { "nan" } else { "3" })
      }
      2 | 3 => {
        // The faults reach the workers' writes too, so the first ten chunks can all be lost.
        gave_up = found.stderr.ends_with(never_worked(10))
        expect found.stdout == "nan\n".repeat(if gave_up { 10 } else { 0 }) or found.exit_code == 3
        never_began = list == "" and not found.stderr.contains("gap in")
        expect list == reported or never_began or found.stderr.contains("incomplete: \"gaps.csv\"")
      }
      else => panic("the run ended with {found.exit_code}")
    }
  })
}

test "a WAV's samples come back exactly, with a line for each frame" with scenarios {
  bits = each(16, 24, 32)
  most = (1 << (bits - 1)) - 1
  samples = [most, -most - 1, -1, 0, 258, -259]
  with_tool(() => {
    expect run_command("{triangle} same", wav(1, bits, samples))
      == CommandResult { stdout: lines_of(samples) }

    write_file("in", wav(2, bits, samples))
    expect run_command("{triangle} --workers 3 --in in same")
      == CommandResult { stdout: "{most} {-most - 1}\n-1 0\n258 -259\n" }
  })
}

test "a WAV that ends early is its whole frames, with a warning" with scenarios {
  stated = each(16, 14, 0xffff_ffff)
  size = each(0..=18)
  sound = List.filled_by(9, i => i).flat_map(sample => le(sample, 2))[..size]
  with_tool(() => {
    header = riff(concat([section("fmt ", plain_fields(2, 16)), "data", le(stated, 4)]))
    found = run_command("{triangle} same", header + sound)
    frames = List.filled_by(min(size, stated) / 4, i => "{2 * i} {2 * i + 1}\n")
    expect found.exit_code == if size > stated { 2 } else { 0 }
    expect found.stdout == frames.join("")

    is_short = (size < stated and stated != 0xffff_ffff) or min(size, stated) % 4 != 0
    warnings = found.stderr.strip_suffix(if size > stated { more_past } else { "" })
      else panic("it didn't say that there's more")
    expect warnings.lines().map(line => line.contains("short"))
      == if is_short { [true] } else { [] }
  })
}

const more_past =
  "overlap-add: the WAV has more past its sound's stated size, and that's left out\n"

test "a WAV that goes on past its stated size is filtered that far, and the run says so"
    with scenarios {
  rest = each([4, 5, 6, 7, 8, 9].flat_map(sample => le(sample, 2)), le(0, 8), wav(1, 16, [4, 5]))
  with_tool(() => {
    expect run_command("{triangle} same", wav(1, 16, [1, 2, 3]) + rest)
      == CommandResult { exit_code: 2, stdout: "1\n2\n3\n", stderr: more_past }
  })
}

test "the sound is written without waiting to see what follows it" with scenarios {
  with_tool(() => {
    process = start_command("{triangle} same")
    process.type_bytes(wav(1, 16, [1, 2, 3]))
    expect process.wait_for_exit(1h) is none and process.stdout() == "1\n2\n3\n"
    process.type_text("x")
    process.close_input()
    expect process.wait_for_exit(1s) == 2 and process.stderr() == more_past
  })
}

test "a failed write still exits with 3 if there's more past the sound" with scenarios {
  with_tool(() => {
    write_file("in", wav(1, 16, [1, 2, 3]) + le(0, 8))
    process = start_command("{triangle} --in in same")
    process.close_output()
    expect process.wait_for_exit(1m) == 3
  })
}

test "a WAV that's refused leaves the list of gaps alone" with scenarios {
  with_tool(() => {
    write_file("gaps.csv", "earlier")
    floats = riff(section("fmt ", plain_fields(1, 32, code: 3)) + section("data", le(0, 4)))
    expect run_command("{triangle} --gaps gaps.csv same", floats) == refusal(
      "the recording has float samples, but a WAV needs 1 to 64 channels of 16, 24 or 32-bit integers"
    )
    expect read_file("gaps.csv") == "earlier"
  })
}

test "a WAV with one channel has its gaps as text does" with scenarios {
  recording = List.filled_by(12, i => i * i)
  with_tool(() => {
    from_text = run_command(listing_gaps, lines_of(recording))
    list = read_file("gaps.csv")
    expect run_command(listing_gaps, wav(1, 16, recording)) == from_text
    expect from_text.exit_code == 1 and read_file("gaps.csv") == list
  })
}

test "a signal gives every channel a last gap, wherever it comes among their chunks"
    with scenarios {
  queue = each(1..=4)
  with_tool(() => {
    write_file("in", wav(3, 16, List.filled(60, 1)))
    process = start_command("{triangle} --queue {queue} --in in --gaps gaps.csv stuck")
    _ = tasks.sleep(5s)
    process.signal(:int)
    expect process.wait_for_exit(1s) == 130 and process.stdout() == ""

    rows = [1, 2, 3].map(
      channel => "0,{if queue < 3 { 1 } else { 3 }},the run stopped early,{channel}\n"
    )
    expect read_file("gaps.csv") == "first,last,reason,channel\n{rows.join("")}"
  })
}

test "--out replaces its file with a WAV, in place of standard output" with scenarios {
  with_tool(() => {
    write_file("out", "x".repeat(1000))
    write_file("in", wav(2, 16, [5, 0, -7, 0, 9, 0]))
    expect run_command("{triangle} --in in --out out smear") == CommandResult {}
    expect out_file() == stereo_floats(["1", "1", "29", "2", "-9.5", "1"])

    expect run_command("{triangle} --in in --out out --round acts-_aad").exit_code == 1
    expect out_file() == stereo_floats(["1", "1", "29", "2", "-10", "nan"])

    expect run_command("{triangle} --in in --out out --give-up 5 acts-xxx_xxx").exit_code == 2
    expect out_file() == stereo_floats(List.filled(4, "nan"))
  })
}

test "a run that's refused leaves --out alone" with scenarios {
  exists = each(true, false)
  (arguments, cause) = each(
    ("--in text same", "--out needs a WAV recording"),
    ("--in broken same", "header is broken"),
    ("--in missing same", "no such file"),
    ("--in in --gaps ./out same", "--out is the same file as --gaps"),
    ("--in in --gaps missing/gaps.csv same", "no such file"),
    ("--in in missing", "can't start"),
  )

  with_tool(() => {
    if exists { write_file("out", "earlier") }
    write_file("in", wav(1, 16, [1]))
    write_file("text", "1\n")
    write_file("broken", "RIFF")
    Exec.only_scripts = cause == "can't start"
    found = run_command("{triangle} --out out {arguments}")
    expect found.exit_code == 2 and found.stderr.contains(cause)
    expect read_file("out") == if exists { some("earlier") } else { none }
  })
}

test "--out is refused if it turns out to be the new list of gaps" with scenarios {
  with_tool(() => {
    main_host().edit_disk(disk => disk.ignores_case = true)
    expect run_command("{triangle} --out OUT --gaps out same", wav(1, 16, [1]))
      == refusal("--out is the same file as --gaps")
  })
}

test "a run that's interrupted before the recording's header says that it left --out alone"
    with scenarios {
  with_tool(() => {
    write_file("out", "earlier")
    process = start_command("{triangle} --out out same")
    _ = tasks.sleep(5s)
    process.signal(:int)
    expect process.wait_for_exit(1s) == 130 and process.stderr().contains("--out is as it was")
    expect read_file("out") == "earlier"
  })
}

test "a run that's interrupted while it starts its workers says that it left --out alone"
    with scenarios {
  faults = "random_fault(step, 1), random_fault(step, 5), random_fault(step, 7), "
    + "order(3285973824), dice(553058)"
  with_tool(() => {
    write_file("in", wav(2, 16, List.filled_by(12, i => i * i - 20)))
    found = simulate(replay: faults, () => run_command("{triangle} --in in --out out same"))
    expect found.exit_code == 143 and found.stderr.contains("--out is as it was")
    expect read_file_bytes("out") is none
  })
}

// Checks that `out` has the stereo recording's frames up to both channels' last gap, and no more.
fn expect_cut_short(recording: [Int], stderr: Str) {
  found = out_file() else panic("it isn't a WAV")
  written = found.samples.size / 2
  expect found == stereo_floats(recording[..2 * written].map(sample => "{sample}"))
  for channel in [1, 2] {
    expect stderr.lines().any(line => {
      line.contains("gap in channel {channel}, samples {written} to ")
        and line.ends_with("stopped early")
    })
  }
}

test "after a signal, --out is a WAV of the frames before the last gap" with scenarios {
  set_time_limit(120s)
  (delay, has_frames) = each((1s, false), (3s, true))
  with_tool(() => {
    write_file("in", wav(2, 16, long_stereo()))
    process = start_command("{flat_window(1000, 1000)} --in in --out out steady")
    _ = tasks.sleep(delay)
    process.signal(:int)
    expect process.wait_for_exit(1s) == 130
    expect_cut_short(long_stereo(), process.stderr())
    expect (out_file()?.samples.size != 0) == has_frames
  })
}

test "on a full disk, --out is a WAV of the frames before the last gap, or a message says not"
    with scenarios {
  set_time_limit(120s)
  room = each(0, 93, 94, 95, 72_093, 72_094, 100_001, 160_093)
  with_tool(() => {
    write_file("in", wav(2, 16, long_stereo()))
    main_host().edit_disk(disk => disk.free_bytes = room)
    found = run_command("{flat_window(1000, 1000)} --in in --out out same")
    expect found.exit_code == 3 and found.stderr.contains("the output is incomplete")
    expect found.stderr.contains("couldn't be left as a valid WAV") == (room < 94)
    if room >= 94 { expect_cut_short(long_stereo(), found.stderr) }
  })
}

test "whatever fails, the header of --out counts only frames that are in the file" with scenarios {
  set_time_limit(120s)
  recording = List.filled_by(12, i => i * i - 20)
  with_tool(() => {
    write_file("in", wav(2, 16, recording))
    found = simulate(() => run_command("{triangle} --in in --out out same"))

    // A signal can come before the command has begun to listen for it, or touched anything.
    if found == (CommandResult { exit_code: 143 }) and read_file_bytes("out") is none { return }

    is_killed = found.exit_code == 137
    file = out_file() else {
      expect is_killed or found.exit_code == 2 or found.stderr.contains("--out")
      return
    }

    expect file.spare_bytes >= 0
    for i, sample in file.samples {
      expect sample == "{recording[i]}" or (sample == "nan" and found.exit_code != 0)
    }

    if is_killed or found.stderr.contains("couldn't be left as a valid WAV") { return }
    expect file.spare_bytes == 0
    written = file.samples.size / 2
    if found.exit_code is 0 | 1 { expect written == 6 }
    for line in found.stderr.lines().filter(line => line.ends_with("the run stopped early")) {
      expect line.contains(", samples {written} to ")
    }
  })
}

table SectionName | text: Str {
  list            | "LIST"
  edges           | " ~ ~"
  sound           | "data"
  nearly_riff     | "RIFX"
  riff            | "RIFF"
  rf64            | "RF64"
  too_low         | "abc\u{1f}"
  too_high        | "\u{7f}abc"
  not_ascii       | "aéb"
  silence         | "\0\0\0\0"
}

type SectionSize = Int where 0 <= it <= 3
type Sections = List<(SectionName, SectionSize)> where it.size <= 3
type CutBytes = Int where 0 <= it <= 14  // how many are missing from the end
type RiffSize = before_sound | after_sound | whole | unknown

test "however a WAV ends, its stated sound comes out as it would alone, and no more goes unnoticed" (
  sections: Sections,
  has_padding: Bool,
  cut: CutBytes,
  riff_size: RiffSize,
  channel_count: Few,
  sample_count: SampleCount,
  acts: Acts,
  writes_wav: Bool,
) with scenarios {
  set_time_limit(120s)
  alone = wav(channel_count, 24, interleaved(unlike_channels(channel_count, sample_count + 1)))
  sound_size = 3 * channel_count * (sample_count + 1)
  uncut = le(0, if has_padding { sound_size % 2 } else { 0 })
    + sections.flat_map(((name, size)) => section(name.text, le(-1, size)))
  ending = uncut[..max(uncut.size - cut, 0)]

  stated = match riff_size {
    :before_sound => 36
    :after_sound => 36 + sound_size
    :whole => 36 + sound_size + ending.size
    :unknown => 0xffff_ffff
  }

  with_tool(() => {
    options = "{triangle} --give-up 0 --gaps gaps.csv {if writes_wav { "--out out" } else { "" }}"
    command = "{options} {acting(acts, channel_count)}"
    var expected = run_command(command, alone)
    files = (read_file("gaps.csv"), read_file_bytes("out"))
    if not model.is_clean_ending(ending, sound_size) {
      expected.exit_code = 2
      expected.stderr += more_past
    }

    recording = concat(["RIFF", le(stated, 4), alone[8..44 + sound_size], ending])
    expect run_command(command, recording) == expected
    expect (read_file("gaps.csv"), read_file_bytes("out")) == files
  })
}

type Flaw = word | blank | fraction | too_great | not_utf8 | overlong

fn Flaw.bytes(self) -> List<u8> {
  match self {
    :word => copy "x".bytes
    :blank => []
    :fraction => copy "1.5".bytes
    :too_great => copy "2147483648".bytes
    :not_utf8 => [0xff]
    :overlong => "7".pad_start(4096).into_bytes()
  }
}

test "wherever a bad line comes, the lines before it come out as they would alone" (
  drawn: Samples,
  bad_line: Flaw,
  is_last: Bool,
  acts: Acts,
  give_up: GiveUpCount,
  workers: Few,
  queue: Few,
) with scenarios {
  set_time_limit(120s)
  alone = lines_of(drawn.map(sample => Int(sample)))
  with_tool(() => {
    options = "{triangle} --workers {workers} --queue {queue} --give-up {give_up} --gaps gaps.csv"
    command = "{options} {acting(acts, 1)}"
    expected = run_command(command, alone)
    list = read_file("gaps.csv")

    found =
      run_command(command, concat([alone, bad_line.bytes(), if is_last { "\n" } else { "\n8\n" }]))
    expect found.exit_code == 2 and found.stdout == expected.stdout
    expect read_file("gaps.csv") == list

    // Only a run that gives up may not get as far as the line.
    mention = "line {drawn.size + 1} "
    expect found.stderr.contains(mention) or expected.stderr.ends_with(never_worked(give_up))
    expect found.stderr.lines().filter(line => not line.contains(mention) and not is_warning(line))
      == expected.stderr.lines().filter(line => not is_warning(line))
  })
}

test "a second run with the same files is refused, and the first one's result is whole"
    with scenarios {
  set_time_limit(120s)
  with_tool(() => {
    write_file("in", wav(2, 16, long_stereo()))
    command = "{flat_window(1000, 1000)} --in in --out out --gaps gaps.csv steady"
    first = start_command(command)
    _ = tasks.sleep(3s)

    second = start_command(command)
    if second.wait_for_exit(200ms) is none { second.signal(:int) }
    expect first.wait_for_exit(1m) == 0
    expect out_file() == stereo_floats(long_stereo().map(sample => "{sample}"))
    expect second.exit_code() == 2 and second.stderr().contains("in use")
  })
}

test "wherever a second run cuts in, it's as if the two took turns" with scenarios {
  set_time_limit(120s)
  exists = each(true, false)
  files = each("--out a --gaps b", "--out b --gaps a", "--out a --gaps c", "--out c --gaps b")
  with_tool(() => {
    write_file("one", wav(1, 16, [1, 2, 3]))
    write_file("other", wav(2, 16, [4, 5]))
    for name in ["a", "b", "c"] {
      if exists { write_file(name, "earlier") }
    }

    check_concurrent(
      "{triangle} --in one --out a --gaps b acts-ad",
      "{triangle} --in other {files} acts-d",
      busy: ["in use"],
    )
  })
}

test "a run that waits for its recording has its files already, unless they're yet to be made"
    with scenarios {
  exists = each(true, false)
  with_tool(() => {
    write_file("in", wav(2, 16, [1, 2]))
    write_file("gaps.csv", "earlier")
    if exists { write_file("out", "earlier") }
    waiting = start_command("{triangle} --out out --gaps gaps.csv same")
    _ = tasks.sleep(1s)
    other = start_command("{triangle} --in in --out out slow-once")
    _ = tasks.sleep(1s)
    waiting.type_bytes(wav(2, 16, [3, 4]))
    waiting.close_input()

    (first, second) = if exists { (waiting, other) } else { (other, waiting) }
    expect first.wait_for_exit(1m) == 0 and second.wait_for_exit(1m) == 2
    expect second.stderr() == "overlap-add: --out is in use by another run\n"
    expect out_file() == stereo_floats(if exists { ["3", "4"] } else { ["1", "2"] })
    expect read_file("gaps.csv") == if exists { "first,last,reason,channel\n" } else { "earlier" }
  })
}
