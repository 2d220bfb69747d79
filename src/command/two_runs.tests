// Two runs that want the same files.
import tasks
import server/scenarios { check_concurrent, read_file, start_command, write_file }
import ../main { with_tool }
import ../wav_files { wav }
import ./helpers { flat_window, long_stereo, out_file, stereo_floats, triangle }

test "a second run with the same files is refused, and the first one's result is whole"
    with scenarios {
  set_time_limit(120s)
  with_tool(() => {
    write_file("in", wav(2, 16, long_stereo()))
    command = "{flat_window(1000, 1000)} --in in --out out --gaps gaps.csv steady"
    first = start_command(command)
    _ = tasks.sleep(3s)

    second = start_command(command)
    if second.wait_for_exit(200ms) is none { second.signal(:int) }
    expect first.wait_for_exit(1m) == 0
    expect out_file() == stereo_floats(long_stereo().map(sample => "{sample}"))
    expect second.exit_code() == 2 and second.stderr().contains("in use")
  })
}

test "wherever a second run cuts in, it's as if the two took turns" with scenarios {
  set_time_limit(120s)
  exists = each(true, false)
  files = each("--out a --gaps b", "--out b --gaps a", "--out a --gaps c", "--out c --gaps b")
  with_tool(() => {
    write_file("one", wav(1, 16, [1, 2, 3]))
    write_file("other", wav(2, 16, [4, 5]))
    for name in ["a", "b", "c"] {
      if exists { write_file(name, "earlier") }
    }

    check_concurrent(
      "{triangle} --in one --out a --gaps b acts-ad",
      "{triangle} --in other {files} acts-d",
      busy: ["in use"],
    )
  })
}

test "a run that waits for its recording has its files already, unless they're yet to be made"
    with scenarios {
  exists = each(true, false)
  with_tool(() => {
    write_file("in", wav(2, 16, [1, 2]))
    write_file("gaps.csv", "earlier")
    if exists { write_file("out", "earlier") }
    waiting = start_command("{triangle} --out out --gaps gaps.csv same")
    _ = tasks.sleep(1s)
    other = start_command("{triangle} --in in --out out slow-once")
    _ = tasks.sleep(1s)
    waiting.type_bytes(wav(2, 16, [3, 4]))
    waiting.close_input()

    (first, second) = if exists { (waiting, other) } else { (other, waiting) }
    expect first.wait_for_exit(1m) == 0 and second.wait_for_exit(1m) == 2
    expect second.stderr() == "overlap-add: --out is in use by another run\n"
    expect out_file() == stereo_floats(if exists { ["3", "4"] } else { ["1", "2"] })
    expect read_file("gaps.csv") == if exists { "first,last,reason,channel\n" } else { "earlier" }
  })
}
