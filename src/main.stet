// overlap-add --length N --hop N --window WINDOW [OPTIONS] PROGRAM [ARGUMENTS...]
import cli
import exec
import io
import sockets
import system
import tasks
import ./destinations { Files, InUse, Refusal }
import ./launcher { CannotStart }
import ./messages { say }
import ./output { Output, OutputLost }
import ./pipeline { NeverWorked }
import ./plan { Weight }
import ./pool { Interrupted, Pool }
import ./recording { BadLine, Recording }
import ./wav_header { BadWav }
import ./window { BadWindow }

type Count = Int where 1 <= it <= 1 << 31, "has to be from 1 to 2147483648"
type GiveUp = Int where it >= 0, "has to be 0 or more"
type Timeout = Duration where it > 0s, "has to be above 0s"

// Runs a long recording through a filter that only handles short windows.
data Options {
  length: Count,           // samples in a chunk
  hop: Count,              // samples from the start of one chunk to the next
  window: Text?,           // hann, hamming, blackman, or integer weights such as 0,1,2,1
  window_file: cli.File?,  // or a file of weights, between commas, spaces or line breaks
  workers: Count = 1,      // how many copies of PROGRAM to run
  queue: Count?,           // chunks in a worker's queue (default: 32768 samples' worth, at least 4)
  timeout: Timeout = 60s,  // how long to wait for a worker's next answer
  give_up: GiveUp = 10,    // stop if a worker ends or hangs on all of the first N chunks (0: never)
  round: Bool,             // write the nearest integer in place of an exact fraction
  input: cli.File?,        // a WAV, or text with an integer on each line (default: standard input)
  out: cli.File?,          // write a WAV of floats here, in place of text on standard output
  gaps: cli.File?,         // where to list the gaps, as CSV
  program: cli.Setting,    // the filter, which answers each line "@START A B ..." with one like it
  arguments: cli.Rest,
} where (window is none) != (window_file is none), "give either --window or --window-file"

Options is cli.Cli {
  window as "--window WINDOW", input as "--in FILE", program as "PROGRAM", arguments as "ARGUMENTS"
}

table Ending | code: u8 {
  complete   | 0
  has_gaps   | 1
  refused    | 2
  cut_short  | 3
}

// The default is more text than a worker's own buffers are likely to hold. With less, one that
// doesn't flush its answers would wait for input while we wait for it.
fn default_queue(length: Count) -> Count {
  // It's what --help says, and not a chunk more, since the queues are most of the memory.
  claim result >= 4 and result * length >= 32768
  claim result == 4 or (result - 1) * length < 32768

  max(32768.ceil_div(length), 4)
}

fn Options.files(self) -> Files {
  Files {
    recording: @input?.path(),
    window: @window_file?.path(),
    out: @out?.path(),
    gaps: @gaps?.path(),
  }
}

fn read_window(options: Options) -> List<Weight> {
  if options.window_file is some(file) { return window.parse_weights(io.read_text(file.path())) }
  typed = options.window else panic("there's a window or a file of one")
  window.weights_for(typed, options.length, options.hop)
}

// The steps go from what's harmless to what can't be undone, so that a run that's refused has done
// as little as it can.
fn run(options: Options, edit has_begun_wav: Bool) -> Ending {
  // No run exits with 0 or 1 until it has found that the input has nothing more.
  claim if succeeds { Recording.finish returned _ }

  // 1. Look at the options, and change nothing.
  files = options.files()
  checked = files.check()
  plan = window.plan_for(read_window(options), options.length, options.hop)
  reader = io.reader_or_stdin(files.recording)

  // 2. Keep other runs out of this one's files, and only then start the filter.
  locked = checked.lock()
  command = exec.any_program(options.program.setting(), options.arguments.texts())
  var pool = Pool.start(command, options.workers, plan.length(), options.timeout)

  // 3. Read the recording's header, which may mean waiting for a pipe.
  var input = Recording.open(reader)

  // 4. Create the files that are missing. Neither is emptied until this run has them both.
  opened = locked.open(input.sound?.header.format)
  has_begun_wav = opened.wav is not none
  var output = Output.start(
    input.channel_count,
    plan.normalizer,
    options.round,
    take opened.wav,
    take opened.gaps,
  )

  // 5. Filter the recording, and see what follows it.
  max_in_flight = options.workers * (options.queue else default_queue(options.length))
  {
    pipeline.run(plan, edit input, edit pool, edit output, max_in_flight, options.give_up)
    input.finish()
  } catch failure {
    // A bad line is named whether it's the failure, or the run stopped early after reaching it.
    if input.bad_line is some(bad) { say(system.unquoted_line(bad.message)) }
    fail failure
  }

  if output.has_gaps { :has_gaps } else { :complete }
}

fn complain(ending: Ending, message: Str) -> Ending {
  say(system.unquoted_line(message))
  ending
}

fn run_and_report(options: Options) -> Ending {
  // If another run is replacing this file, even a message would spoil it.
  _stderr_lock = destinations.share("/dev/stderr", "standard error") catch _ { return :refused }

  var has_begun_wav = false
  run(options, edit has_begun_wav) catch failure {
    // After a signal, any failure but a refusal may only be its effect.
    if tasks.is_canceled() and failure is not Refusal(_) {
      if options.out is not none and not has_begun_wav {
        say("no WAV was begun, so --out is as it was")
      }

      return complain(:cut_short, "interrupted")
    }

    match failure {
      Refusal(e) => if e.message is some(message) { complain(:refused, message) } else { :refused }
      BadWindow(e) => complain(:refused, e.message)
      BadLine(_) => :refused  // `run` has named it.
      BadWav(e) => complain(:refused, e.message)
      CannotStart(e) => complain(:refused, "can't start {options.program.text()}: {e.reason}")
      InUse(e) => complain(:refused, "{e.name} is in use by another run")
      NeverWorked(_) => complain(
        :refused,
        "the filter never worked, so the run stopped (--give-up {options.give_up})",
      )
      io.Error(e) => complain(:refused, "{e}")
      OutputLost(e) => complain(:cut_short, "the output is incomplete: {e.cause}")
      Interrupted(_) => complain(:cut_short, "interrupted")
    }
  }
}

fn main() -> u8 {
  options = cli.read<Options>("overlap-add") catch e { return cli.report(e) }

  // A signal only cancels the run, so that the chunks on their way are still reported.
  (ending, received) = sockets.until_signal([:int, :term, :hup], 5s, () => run_and_report(options))
  if received is some(signal) { Signals.exit_with_signal(signal) }
  ending.code
}
