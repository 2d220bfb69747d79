// These tests run the real main, and its workers, on a simulated machine.
import exec
import server/scenarios { CommandResult, run_command, start_command }
import ./fake_filters { run_filter }

const triangle = "--length 4 --hop 2 --window 0,1,2,1"

fn with_tool(scene: fn()) {
  scenarios.run(
    main,
    autostart: false,
    files: [("in", "5\n-7\n9\n")],
    other_programs: run_filter,
    scene,
  )
}

fn refusal(message: Str) -> CommandResult {
  CommandResult { exit_code: 2, stderr: "overlap-add: {message}\n" }
}

test "a filter that changes nothing gives the recording back" with scenarios {
  with_tool(() => {
    expect run_command("{triangle} --in in same") == CommandResult { stdout: "5\n-7\n9\n" }
    expect run_command("{triangle} --workers 3 same", " 1\r\n2")
      == CommandResult { stdout: "1\n2\n" }
    expect run_command("{triangle} same", "") == CommandResult {}
  })
}

test "a sample that isn't whole is a fraction, unless it's to be rounded" with scenarios {
  with_tool(() => {
    expect run_command("{triangle} --in in smear") == CommandResult { stdout: "1\n29\n-19/2\n" }
    expect run_command("{triangle} --in in --round smear")
      == CommandResult { stdout: "1\n29\n-10\n" }
  })
}

test "a lost chunk is reported with its range, and its samples are nan" with scenarios {
  with_tool(() => {
    expect run_command("--length 2 --hop 2 --window 1,1 moody", "1\n2\n3\n4\n5\n6\n7\n")
      == CommandResult {
        exit_code: 1,
        stdout: "6\n4\n12\n10\nnan\nnan\n0\n",
        stderr: "overlap-add: gap in samples 4 to 5: the worker skipped the chunk\n",
      }
  })
}

test "a bad window is refused" with scenarios {
  with_tool(() => {
    expect run_command("--length 4 --hop 2 --window 1,2,3,1 same") == refusal(
      "at this hop the windows don't add up to a constant: they make 4 at offset 0, and 3 at offset 1"
    )
    expect run_command("--length 2 --hop 3 --window 1,1 same")
      == refusal("--hop is above --length, so some samples would be in no chunk")
    expect run_command("--length 2 --hop 1 --window 1,-1 same")
      == refusal("the windows add up to 0, which can't be divided by")
    expect run_command("--length 3 --hop 1 --window 1,1 same")
      == refusal("--length is 3, but the window has 2 weights")
    expect run_command("--length 2 --hop 1 --window 1,0.5 same")
      == refusal("weight 2 isn't a 32-bit integer")
  })
}

test "so are a bad option, a missing file and a missing program" with scenarios {
  with_tool(() => {
    for option in ["--hop 0", "--workers 0", "--queue 0", "--timeout 0s"] {
      expect run_command("{triangle} {option} same").exit_code == 2
    }

    expect run_command("{triangle} --in x same") == refusal("\"x\": no such file or folder")
    Exec.only_scripts = true
    expect run_command("{triangle} same") == refusal("can't start same: no such file or folder")
  })
}

test "a bad sample stops the run, and the chunks on their way become a gap" with scenarios {
  with_tool(() => {
    expect run_command("{triangle} same", "1\n2\n3\n4\n\n6\n") == CommandResult {
      exit_code: 2,
      stderr: "overlap-add: gap in samples 0 to 3: the run stopped early\n"
        + "overlap-add: line 5 isn't a 32-bit integer\n",
    }
  })
}

test "samples that can't be written become a gap" with scenarios {
  with_tool(() => {
    process = start_command("{triangle} --in in same")
    process.close_output()
    expect process.wait_for_exit(1m) == 3
    expect process.stderr()
      .starts_with("overlap-add: gap in samples 0 to 2: the run stopped early\n")
  })
}
