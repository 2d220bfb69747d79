// The list that --gaps writes.
import server/scenarios { main_host, read_file, run_command, start_command, write_file }
import ../main { with_tool }
import ../wav_files { le, plain_fields, riff, section, wav }
import ./helpers { lines_of, listing_gaps, never_worked, refusal, triangle }

// The list that --gaps should hold, which has the gaps that were reported on standard error.
fn list_of_gaps(stderr: Str) -> Text {
  var list = "first,last,reason\n"
  for line in stderr.lines() {
    gap = line.strip_prefix("overlap-add: gap in samples ") else continue
    (range, some(reason)) = gap.cut_text(": ") else panic("a gap has a reason")
    list.add("{range.replace(" to ", ",")},{reason}\n")
  }

  list
}

test "--gaps lists this run's gaps, and never replaces the recording" with scenarios {
  with_tool(() => {
    command = "--length 1 --hop 1 --window 1 --gaps gaps.csv moody"
    expect run_command(command, "1\n".repeat(12)).exit_code == 1
    expect read_file("gaps.csv") == """
      first,last,reason
      4,4,the worker skipped the chunk
      10,10,the worker's answer isn't a whole chunk of integers

      """

    expect run_command(command, "1\n").exit_code == 0
    expect read_file("gaps.csv") == "first,last,reason\n"

    expect run_command("{triangle} --in in --gaps ./in same")
      == refusal("--gaps is one of the inputs")
    expect read_file("in") == "5\n-7\n9\n"
  })
}

test "wherever the disk fills up, the list has whole rows, and the run says if it lacks any"
    with scenarios {
  set_time_limit(120s)
  room = each(0..=136)
  (last_line, is_stopped, exit_code) = each(("", false, 1), ("x\n", false, 2), ("", true, 143))
  with_tool(() => {
    main_host().edit_disk(disk => disk.free_bytes = room)
    process = start_command(listing_gaps)
    process.type_text("1\n".repeat(15) + last_line)
    if not is_stopped { process.close_input() }
    if process.wait_for_exit(5s) is none { process.signal(:term) }

    // The header and the two lost chunks' rows take 109 bytes.
    expect process.wait_for_exit(1s) == if room < 109 { 3 } else { exit_code }
    list = read_file("gaps.csv") else ""
    reported = list_of_gaps(process.stderr())

    expect list.is_empty() or list.ends_with("\n")
    expect list.lines().all(row => reported.lines().has(row))
    expect process.stderr().contains("is incomplete: \"gaps.csv\"") == (list != reported)
  })
}

test "whatever the disk does, the list has each gap, or else the run says so" with scenarios {
  set_time_limit(120s)
  with_tool(() => {
    write_file("in", "1\n".repeat(12))
    found = simulate(only: [:error], () => run_command("--in in {listing_gaps}"))
    list = read_file("gaps.csv") else ""
    reported = list_of_gaps(found.stderr)

    // If the disk won't even take back part of a row, that part has to be the end of the list.
    rows = list.split('\n').list()
    expect rows[..rows.size - 1].all(row => reported.lines().has(row))
    expect reported.lines().any(row => row.starts_with(rows[rows.size - 1]))

    match found.exit_code {
      1 => {
        expect list == reported
        expect found.stdout.lines()
          == List.filled_by(12, i => if list.contains("\n{i},{i},") { "nan" } else { "3" })
      }
      2 | 3 => {
        // The faults reach the workers' writes too, so the first ten chunks can all be lost.
        gave_up = found.stderr.ends_with(never_worked(10))
        expect found.stdout == "nan\n".repeat(if gave_up { 10 } else { 0 }) or found.exit_code == 3
        never_began = list == "" and not found.stderr.contains("gap in")
        expect list == reported or never_began or found.stderr.contains("incomplete: \"gaps.csv\"")
      }
      else => panic("the run ended with {found.exit_code}")
    }
  })
}

test "a WAV that's refused leaves the list of gaps alone" with scenarios {
  with_tool(() => {
    write_file("gaps.csv", "earlier")
    floats = riff(section("fmt ", plain_fields(1, 32, code: 3)) + section("data", le(0, 4)))
    expect run_command("{triangle} --gaps gaps.csv same", floats) == refusal(
      "the recording has float samples, but a WAV needs 1 to 64 channels of 16, 24 or 32-bit integers"
    )
    expect read_file("gaps.csv") == "earlier"
  })
}

test "a WAV with one channel has its gaps as text does" with scenarios {
  recording = List.filled_by(12, i => i * i)
  with_tool(() => {
    from_text = run_command(listing_gaps, lines_of(recording))
    list = read_file("gaps.csv")
    expect run_command(listing_gaps, wav(1, 16, recording)) == from_text
    expect from_text.exit_code == 1 and read_file("gaps.csv") == list
  })
}
