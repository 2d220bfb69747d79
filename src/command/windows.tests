// Giving the window, and what's refused.
import server/scenarios { CommandResult, run_command, write_file }
import ../main { with_tool }
import ../wav_files { wav }
import ./helpers { lines_of, refusal }

test "the window can come from a file" with scenarios {
  with_tool(() => {
    write_file("weights", "0, 1\r\n2 1\n")
    options = "--length 4 --hop 2 --in in --window-file weights"
    expect run_command("{options} smear") == CommandResult { stdout: "1\n29\n-19/2\n" }
    expect run_command("{options} --gaps weights same") == refusal("--gaps is one of the inputs")
    for wrong in ["{options} --window 0,1,2,1 same", "--length 4 --hop 2 same"] {
      result = run_command(wrong)
      expect result.exit_code == 2 and result.stderr.contains("either --window or --window-file")
    }
  })
}

test "the window can be named, but not in a file" with scenarios {
  with_tool(() => {
    expect run_command("--length 4 --hop 2 --window hann --in in smear")
      == run_command("--length 4 --hop 2 --window 0,500000,1000000,500000 --in in smear")
    expect run_command("--help").stdout.contains("hann, hamming, blackman")

    write_file("weights", "hann\n")
    expect run_command("--length 4 --hop 2 --window-file weights same", "1\n2\n")
      == refusal("weight 1 isn't a 32-bit integer")
  })
}

test "a named window gives the recording back, though its nearest weights are uneven"
    with scenarios {
  window =
    each("hann --length 15 --hop 5", "hamming --length 9 --hop 3", "blackman --length 64 --hop 8")
  recording = [5, -7, 2147483647, -2147483648, 0]
  with_tool(() => {
    input = each(lines_of(recording).into_bytes(), wav(1, 32, recording))
    expect run_command("--window {window} --workers 2 same", input)
      == CommandResult { stdout: lines_of(recording) }
  })
}

test "at a hop that doesn't have to work, a name acts as its weights do" with scenarios {
  (options, name, weights, exit_code) = each(
    ("--length 4 --hop 2", "blackman", "0,340000,1000000,340000", 2),
    ("--length 4 --hop 3", "hann", "0,500000,1000000,500000", 2),
    ("--length 2 --hop 2", "hamming", "80000,1000000", 2),
    ("--length 2 --hop 3", "hann", "0,1000000", 2),
    ("--length 1 --hop 1", "hann", "0", 2),
    ("--length 1 --hop 1", "hamming", "80000", 0),
    ("--length 2 --hop 1", "blackman", "0,1000000", 0),
    ("--length 5 --hop 2", "hann", "0,345492,904508,904508,345492", 0),
  )

  with_tool(() => {
    found = run_command("{options} --window {name} --in in smear")
    expect found.exit_code == exit_code
    expect found == run_command("{options} --window {weights} --in in smear")
  })
}

test "a bad window is refused" with scenarios {
  with_tool(() => {
    expect run_command("--length 4 --hop 2 --window 1,2,3,1 same") == refusal(
      "at this hop the windows don't add up to a constant: they make 4 at offset 0, and 3 at offset 1"
    )
    expect run_command("--length 2 --hop 3 --window 1,1 same")
      == refusal("--hop is above --length, so some samples would be in no chunk")
    expect run_command("--length 2 --hop 1 --window 1,-1 same")
      == refusal("the windows add up to 0, which can't be divided by")
    expect run_command("--length 3 --hop 1 --window 1,1 same")
      == refusal("--length is 3, but the window has 2 weights")
    expect run_command("--length 2 --hop 1 --window 1,0.5 same")
      == refusal("weight 2 isn't a 32-bit integer")
  })
}

test "a window's name is refused unless it's one of the three" with scenarios {
  name = each("hanning", "Hann", "HAMMING", "han", "hann,", "x,1,2,1", "ханн")
  with_tool(() => {
    expect run_command("--length 4 --hop 2 --window {name} same", "1\n2\n")
      == refusal("--window has to be hann, hamming, blackman or a list of weights")
  })
}

test "a named window is refused at too great a length, though weights have no such limit"
    with scenarios {
  length = each(1_048_577, 2_097_152, 1 << 31)
  with_tool(() => {
    expect run_command("--length {length} --hop 1048576 --window hann same", "1\n2\n")
      == refusal("--length can't be above 1048576 for a named window")
    expect run_command("--length {length} --hop 1 --window 1 same")
      == refusal("--length is {length}, but the window has 1 weight")
  })
}
