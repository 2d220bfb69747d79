// Text recordings that a bad line ends.
import server/scenarios { CommandResult, read_file, run_command, start_command, write_file }
import ../fake_filters { acting }
import ../main { with_tool }
import ./helpers {
  Acts, Few, GiveUpCount, Samples, is_warning, lines_of, never_worked, refusal, triangle,
}

type Flaw = word | blank | fraction | too_great | not_utf8 | overlong

fn Flaw.bytes(self) -> List<u8> {
  match self {
    :word => copy "x".bytes
    :blank => []
    :fraction => copy "1.5".bytes
    :too_great => copy "2147483648".bytes
    :not_utf8 => [0xff]
    :overlong => "7".pad_start(4096).into_bytes()
  }
}

test "a bad line ends the recording, and the lines before it are written" with scenarios {
  with_tool(() => {
    expect run_command("{triangle} same", "1\n2\n3\n4\n\n6\n")
      == CommandResult { ..refusal("line 5 isn't a 32-bit integer"), stdout: "1\n2\n3\n4\n" }
  })
}

test "a bad line is still named if the output fails, and the exit code is 3" with scenarios {
  with_tool(() => {
    write_file("in", "1\n2\nx\n")
    process = start_command("{triangle} --in in same")
    process.close_output()
    expect process.wait_for_exit(1m) == 3
    expect process.stderr().contains("gap in samples 0 to 1: the run stopped early\n")
    expect process.stderr().contains("line 3 isn't a 32-bit integer")
  })
}

test "a line that's too long for a sample is refused without waiting for its end" with scenarios {
  with_tool(() => {
    expect run_command("{triangle} same", "{"7".pad_start(4095)}\n")
      == CommandResult { stdout: "7\n" }

    process = start_command("{triangle} same")
    process.type_text(" ".repeat(4097))
    expect process.wait_for_exit(1m) == 2
    expect process.stderr().contains("standard input")
  })
}

test "wherever a bad line comes, the lines before it come out as they would alone" (
  drawn: Samples,
  bad_line: Flaw,
  is_last: Bool,
  acts: Acts,
  give_up: GiveUpCount,
  workers: Few,
  queue: Few,
) with scenarios {
  set_time_limit(120s)
  alone = lines_of(drawn.map(sample => Int(sample)))
  with_tool(() => {
    options = "{triangle} --workers {workers} --queue {queue} --give-up {give_up} --gaps gaps.csv"
    command = "{options} {acting(acts, 1)}"
    expected = run_command(command, alone)
    list = read_file("gaps.csv")

    found =
      run_command(command, concat([alone, bad_line.bytes(), if is_last { "\n" } else { "\n8\n" }]))
    expect found.exit_code == 2 and found.stdout == expected.stdout
    expect read_file("gaps.csv") == list

    // Only a run that gives up may not get as far as the line.
    mention = "line {drawn.size + 1} "
    expect found.stderr.contains(mention) or expected.stderr.ends_with(never_worked(give_up))
    expect found.stderr.lines().filter(line => not line.contains(mention) and not is_warning(line))
      == expected.stderr.lines().filter(line => not is_warning(line))
  })
}
