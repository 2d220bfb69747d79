// Reading a WAV, and what may follow its sound.
import server/scenarios {
  CommandResult, read_file, read_file_bytes, run_command, start_command, write_file,
}
import ../fake_filters { acting }
import ../main { with_tool }
import ../model
import ../wav_files { le, plain_fields, riff, section, wav }
import ./helpers { Acts, Few, SampleCount, interleaved, lines_of, triangle, unlike_channels }

const more_past =
  "overlap-add: the WAV has more past its sound's stated size, and that's left out\n"

table SectionName | text: Str {
  list            | "LIST"
  edges           | " ~ ~"
  sound           | "data"
  nearly_riff     | "RIFX"
  riff            | "RIFF"
  rf64            | "RF64"
  too_low         | "abc\u{1f}"
  too_high        | "\u{7f}abc"
  not_ascii       | "aéb"
  silence         | "\0\0\0\0"
}

type SectionSize = Int where 0 <= it <= 3
type Sections = List<(SectionName, SectionSize)> where it.size <= 3
type CutBytes = Int where 0 <= it <= 14  // how many are missing from the end
type RiffSize = before_sound | after_sound | whole | unknown

test "a WAV's samples come back exactly, with a line for each frame" with scenarios {
  bits = each(16, 24, 32)
  most = (1 << (bits - 1)) - 1
  samples = [most, -most - 1, -1, 0, 258, -259]
  with_tool(() => {
    expect run_command("{triangle} same", wav(1, bits, samples))
      == CommandResult { stdout: lines_of(samples) }

    write_file("in", wav(2, bits, samples))
    expect run_command("{triangle} --workers 3 --in in same")
      == CommandResult { stdout: "{most} {-most - 1}\n-1 0\n258 -259\n" }
  })
}

test "a WAV that ends early is its whole frames, with a warning" with scenarios {
  stated = each(16, 14, 0xffff_ffff)
  size = each(0..=18)
  sound = List.filled_by(9, i => i).flat_map(sample => le(sample, 2))[..size]
  with_tool(() => {
    header = riff(concat([section("fmt ", plain_fields(2, 16)), "data", le(stated, 4)]))
    found = run_command("{triangle} same", header + sound)
    frames = List.filled_by(min(size, stated) / 4, i => "{2 * i} {2 * i + 1}\n")
    expect found.exit_code == if size > stated { 2 } else { 0 }
    expect found.stdout == frames.join("")

    is_short = (size < stated and stated != 0xffff_ffff) or min(size, stated) % 4 != 0
    warnings = found.stderr.strip_suffix(if size > stated { more_past } else { "" })
      else panic("it didn't say that there's more")
    expect warnings.lines().map(line => line.contains("short"))
      == if is_short { [true] } else { [] }
  })
}

test "a WAV that goes on past its stated size is filtered that far, and the run says so"
    with scenarios {
  rest = each([4, 5, 6, 7, 8, 9].flat_map(sample => le(sample, 2)), le(0, 8), wav(1, 16, [4, 5]))
  with_tool(() => {
    expect run_command("{triangle} same", wav(1, 16, [1, 2, 3]) + rest)
      == CommandResult { exit_code: 2, stdout: "1\n2\n3\n", stderr: more_past }
  })
}

test "the sound is written without waiting to see what follows it" with scenarios {
  with_tool(() => {
    process = start_command("{triangle} same")
    process.type_bytes(wav(1, 16, [1, 2, 3]))
    expect process.wait_for_exit(1h) is none and process.stdout() == "1\n2\n3\n"
    process.type_text("x")
    process.close_input()
    expect process.wait_for_exit(1s) == 2 and process.stderr() == more_past
  })
}

test "a failed write still exits with 3 if there's more past the sound" with scenarios {
  with_tool(() => {
    write_file("in", wav(1, 16, [1, 2, 3]) + le(0, 8))
    process = start_command("{triangle} --in in same")
    process.close_output()
    expect process.wait_for_exit(1m) == 3
  })
}

test "however a WAV ends, its stated sound comes out as it would alone, and no more goes unnoticed" (
  sections: Sections,
  has_padding: Bool,
  cut: CutBytes,
  riff_size: RiffSize,
  channel_count: Few,
  sample_count: SampleCount,
  acts: Acts,
  writes_wav: Bool,
) with scenarios {
  set_time_limit(120s)
  alone = wav(channel_count, 24, interleaved(unlike_channels(channel_count, sample_count + 1)))
  sound_size = 3 * channel_count * (sample_count + 1)
  uncut = le(0, if has_padding { sound_size % 2 } else { 0 })
    + sections.flat_map(((name, size)) => section(name.text, le(-1, size)))
  ending = uncut[..max(uncut.size - cut, 0)]

  stated = match riff_size {
    :before_sound => 36
    :after_sound => 36 + sound_size
    :whole => 36 + sound_size + ending.size
    :unknown => 0xffff_ffff
  }

  with_tool(() => {
    options = "{triangle} --give-up 0 --gaps gaps.csv {if writes_wav { "--out out" } else { "" }}"
    command = "{options} {acting(acts, channel_count)}"
    var expected = run_command(command, alone)
    files = (read_file("gaps.csv"), read_file_bytes("out"))
    if not model.is_clean_ending(ending, sound_size) {
      expected.exit_code = 2
      expected.stderr += more_past
    }

    recording = concat(["RIFF", le(stated, 4), alone[8..44 + sound_size], ending])
    expect run_command(command, recording) == expected
    expect (read_file("gaps.csv"), read_file_bytes("out")) == files
  })
}
