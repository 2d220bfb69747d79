// What the tests of the whole command share.
import server/scenarios { CommandResult, read_file_bytes }
import ../fake_filters { Act }
import ../wav_files { FloatWav, read_floats }

pub const triangle = "--length 4 --hop 2 --window 0,1,2,1"
pub const listing_gaps = "--length 1 --hop 1 --window 1 --queue 2 --gaps gaps.csv moody"

pub fn window_options(weights: [Int], hop: Int) -> Text {
  "--length {weights.size} --hop {hop} --window={weights.map(weight => "{weight}").join(",")}"
}

pub fn flat_window(length: Int, hop: Int) -> Text { window_options(List.filled(length, 1), hop) }

pub fn lines_of(recording: [Int]) -> Text { recording.map(sample => "{sample}\n").join("") }

// Its output is too long to be held back, so some of it is written before the recording ends.
pub fn long_recording() -> List<Int> { List.filled_by(8000, i => 1_000_000_000 + i) }

// It's too long to be held back, so some of it is stored before it ends.
pub fn long_stereo() -> List<Int> { List.filled_by(40_000, i => i - 20_000) }

pub fn unlike_channels(channel_count: Int, sample_count: Int) -> List<List<Int>> {
  List.filled_by(
    channel_count,
    channel => List.filled_by(sample_count, i => i * i - 20 + 1000 * channel),
  )
}

pub fn interleaved(channels: [List<Int>]) -> List<Int> {
  List.filled_by(
    channels[0].size * channels.size,
    i => channels[i % channels.size][i / channels.size],
  )
}

pub fn refusal(message: Str) -> CommandResult {
  CommandResult { exit_code: 2, stderr: "overlap-add: {message}\n" }
}

pub fn never_worked(give_up: Int) -> Text {
  "overlap-add: the filter never worked, so the run stopped (--give-up {give_up})\n"
}

pub fn is_warning(line: Str) -> Bool {
  line.ends_with(", but no chunk was lost") or line.ends_with(", so its chunks are sent again")
}

// A gap's reason depends on timing: a skip may only show when the worker times out or exits. So
// does what a worker owed when it died. The pool's own tests cover the reasons and the warnings.
pub fn without_reasons(result: CommandResult) -> CommandResult {
  gaps = result.stderr.lines().filter(line => not is_warning(line))
  CommandResult { ..result, stderr: gaps.map(line => "{line.cut_last(':').0}\n").join("") }
}

// The file `out`, with its samples at the scale of a 16-bit recording.
pub fn out_file() -> FloatWav? { read_floats(try read_file_bytes("out"), 32768.0) }

pub fn stereo_floats(take samples: List<Text>) -> FloatWav {
  FloatWav { channels: 2, rate: 48000, bits: 32, samples }
}

pub type Stop = signal | closed_output
pub type Few = Int where 1 <= it <= 4
pub type GiveUpCount = Int where 0 <= it <= 3
pub type SampleCount = Int where 0 <= it <= 14
pub type Samples = List<i32> where it.size <= 40

// Skips are left out, since one that no answer follows only shows as a timeout or an exit.
pub type PlainAct = Act where it is not :skips

pub type Acts = List<PlainAct> where it.size <= 8
