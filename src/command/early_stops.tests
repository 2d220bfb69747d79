// The last gap of a run that a signal or a failed write stops.
import tasks
import unix
import server/scenarios { read_file, start_command, write_file }
import ../main { with_tool }
import ../wav_files { wav }
import ./helpers { Stop, flat_window, lines_of, long_recording, triangle }

test "samples that can't be written become a gap" with scenarios {
  with_tool(() => {
    process = start_command("{triangle} --in in same")
    process.close_output()
    expect process.wait_for_exit(1m) == 3
    expect process.stderr()
      .starts_with("overlap-add: gap in samples 0 to 2: the run stopped early\n")
  })
}

test "the chunks that are on their way when a signal arrives become a gap" with scenarios {
  waits_for_input = each(true, false)
  (signal, exit_code) = each((unix.SignalKind.term, 143), (:int, 130), (:hup, 129))
  with_tool(() => {
    process = start_command("{triangle} --gaps gaps.csv stuck")
    process.type_text("1\n2\n3\n4\n")
    if not waits_for_input { process.close_input() }
    _ = tasks.sleep(5s)
    process.signal(signal)
    expect process.wait_for_exit(1s) == exit_code
    expect process.stderr()
      == "overlap-add: gap in samples 0 to 3: the run stopped early\noverlap-add: interrupted\n"
    expect read_file("gaps.csv") == "first,last,reason\n0,3,the run stopped early\n"
  })
}

test "if some output has been written, the last gap begins just where it ends" with scenarios {
  stop = each(Stop.all)
  recording = long_recording()
  with_tool(() => {
    process = start_command("{flat_window(200, 100)} --workers 2 --queue 2 --gaps gaps.csv same")
    process.type_text(lines_of(recording))
    _ = tasks.sleep(5s)

    match stop {
      :signal => process.signal(:term)
      :closed_output => {
        process.close_output()
        process.close_input()
      }
    }

    expect process.wait_for_exit(1m) == match stop {
      :signal => 143
      :closed_output => 3
    }

    written = process.stdout().count("\n")
    expect 0 < written < recording.size
    expect process.stdout() == lines_of(recording[..written])
    expect process.stderr().lines().filter(line => line.contains("gap in"))
      == ["overlap-add: gap in samples {written} to 7999: the run stopped early"]
    expect read_file("gaps.csv") == "first,last,reason\n{written},7999,the run stopped early\n"
  })
}

test "a signal gives every channel a last gap, wherever it comes among their chunks"
    with scenarios {
  queue = each(1..=4)
  with_tool(() => {
    write_file("in", wav(3, 16, List.filled(60, 1)))
    process = start_command("{triangle} --queue {queue} --in in --gaps gaps.csv stuck")
    _ = tasks.sleep(5s)
    process.signal(:int)
    expect process.wait_for_exit(1s) == 130 and process.stdout() == ""

    rows = [1, 2, 3].map(
      channel => "0,{if queue < 3 { 1 } else { 3 }},the run stopped early,{channel}\n"
    )
    expect read_file("gaps.csv") == "first,last,reason,channel\n{rows.join("")}"
  })
}
