// Runs the real main, and its workers, on a simulated machine. The basic cases are here, and
// command/ has a file for each other subject.
import exec
import server/scenarios { CommandResult, run_command }
import ./fake_filters { run_filter }
import ./command/helpers { refusal, triangle }

pub fn with_tool(scene: fn()) {
  scenarios.run(
    main,
    autostart: false,
    files: [("in", "5\n-7\n9\n")],
    other_programs: run_filter,
    scene,
  )
}

test "a filter that changes nothing gives the recording back" with scenarios {
  with_tool(() => {
    expect run_command("{triangle} --in in same") == CommandResult { stdout: "5\n-7\n9\n" }
    expect run_command("{triangle} --workers 3 same", " 1\r\n2")
      == CommandResult { stdout: "1\n2\n" }
    expect run_command("{triangle} same", "") == CommandResult {}
  })
}

test "a sample that isn't whole is a fraction, unless it's to be rounded" with scenarios {
  with_tool(() => {
    expect run_command("{triangle} --in in smear") == CommandResult { stdout: "1\n29\n-19/2\n" }
    expect run_command("{triangle} --in in --round smear")
      == CommandResult { stdout: "1\n29\n-10\n" }
  })
}

test "a lost chunk is reported with its range, and its samples are nan" with scenarios {
  with_tool(() => {
    expect run_command("--length 2 --hop 2 --window 1,1 moody", "1\n2\n3\n4\n5\n6\n7\n")
      == CommandResult {
        exit_code: 1,
        stdout: "6\n4\n12\n10\nnan\nnan\n0\n",
        stderr: "overlap-add: gap in samples 4 to 5: the worker skipped the chunk\n",
      }
  })
}

test "a bad option, a missing file and a missing program are each refused" with scenarios {
  with_tool(() => {
    for option in [
      "--hop 0", "--workers 0", "--queue 0", "--timeout 0s", "--give-up=-1", "--give-up 1.5",
    ] {
      expect run_command("{triangle} {option} same").exit_code == 2
    }

    expect run_command("{triangle} --in x same") == refusal("\"x\": no such file or folder")
    Exec.only_scripts = true
    expect run_command("{triangle} same") == refusal("can't start same: no such file or folder")
  })
}
