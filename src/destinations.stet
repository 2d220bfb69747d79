// The files that a run writes. They're kept apart from its inputs, from each other and from another
// run's. A run that replaces a file has it alone, and runs that only add to one, through a standard
// stream, may share it.
//
// They go from `Files` to `Checked`, `Locked` and `Opened`, and none of those steps empties a file.
import file_changes
import file_details
import io
import system { Disk }
import ./gap_list { GapList, is_printed }
import ./wav_header { Format }
import ./wav_writer { Writer }

// The lock is on one byte, past the end of any file, and so is apart from what `flock` takes. A job
// that wraps the command in that mustn't find its own log in use.
const lock_offset = 1 << 61

pub type InUse { pub name: Text }

// It has no message if writing one would spoil a file.
pub type Refusal { pub message: Text? }

// The files that the options name. Without a `recording`, that's standard input.
pub data Files { recording: Path?, window: Path?, out: Path?, gaps: Path? }

// No file is put to two uses.
pub type Checked { files: Files }

// No other run can have the files that are already there.
pub type Locked { files: Files, gaps: GapList?, out: Reserved?, stdout_lock: io.File? }
  claim (@out is none) == (@files.out is none)
  claim @out is not none or not is_printed(@gaps)

// This run has all of its files. Standard output stays locked until this is dropped.
pub type Opened { pub gaps: GapList?, pub wav: Writer?, stdout_lock: io.File? }

// Refuses a run that would write to one of its inputs, or write two things to one file.
pub fn Files.check(take self) -> Checked {
  // This comes first, since the other refusals write to standard error.
  if @would_messages_spoil_a_file() { fail Refusal { message: none } }

  if @input_at("/dev/stdout") is some(input) {
    fail Refusal { message: "standard output is the same file as {input}" }
  }

  if @is_list_an_input() { fail Refusal { message: "--gaps is one of the inputs" } }
  if @out is some(out) {
    @check_out(out)
  } else if is_same_file(@gaps, "/dev/stdout", :all_but_devices) {
    fail Refusal { message: "--gaps is the file that the samples go to" }
  }

  Checked { files: self }
}

pub fn Checked.lock(take self) -> Locked {
  has_wav = @files.out is not none
  gaps = @files.gaps.map(path => GapList.reserve(path, is_stdout_free: has_wav))
  out = @files.out.map(path => Reserved(path, "--out"))
  uses_stdout = not has_wav or is_printed(gaps)
  stdout_lock = if uses_stdout { share("/dev/stdout", "standard output") } else { none }
  Locked { files: @files, gaps, out, stdout_lock }
}

// Creates and locks the files that are missing. `format` is the recording's, unless that's text.
// --out comes last, so that any other refusal leaves it alone.
pub fn Locked.open(take self, format: Format?) -> Opened {
  claim if succeeds {
    if result.wav is some(wav) {
      wav.format == format and wav.added_count == 0
    } else {
      not is_printed(result.gaps)
    }
  }

  if @out is not none and format is none {
    fail Refusal { message: "--out needs a WAV recording, and this one is text" }
  }

  if edit @gaps is some(list) { list.open() }

  var wav: Writer? = none
  if edit @out is some(out) and format is some(recorded) {
    // On a disk that ignores case, two new names only show as one file once it exists.
    @files.check_out(out.path)

    // A signal here mustn't leave a new file with no header.
    file = as_cleanup(() => out.open()) catch io.Error(cause) {
      fail Refusal { message: "can't create --out: {cause}" }
    }

    wav = Writer(file, recorded)
  }

  Opened { gaps: take @gaps, wav, stdout_lock: take @stdout_lock }
}

fn Files.check_out(self, out: Path) {
  if io.stat(out) is some(stat) and stat.kind is not :file {
    fail Refusal { message: "--out isn't an ordinary file" }
  }

  if @input_at(out) is some(input) {
    fail Refusal { message: "--out is the same file as {input}" }
  }

  if is_same_file(out, "/dev/stderr", :ordinary) {
    fail Refusal { message: "--out is the same file as standard error" }
  }

  if is_same_file(out, @gaps, :all_and_unmade) {
    fail Refusal { message: "--out is the same file as --gaps" }
  }
}

// Says which of the inputs this file is, or this stream has been redirected to.
fn Files.input_at(self, written: Path) -> Text? {
  if is_same_file(written, @recording else "/dev/stdin", :ordinary) { return "the recording" }
  if is_same_file(written, @window, :ordinary) { "the window" } else { none }
}

fn Files.is_list_an_input(self) -> Bool {
  is_same_file(@gaps, @recording, :all)
    or (@recording is none and is_same_file(@gaps, "/dev/stdin", :all_but_devices))
    or is_same_file(@gaps, @window, :all)
}

// Whether standard error is an input, or an --out that has something to lose.
fn Files.would_messages_spoil_a_file(self) -> Bool {
  if @input_at("/dev/stderr") is not none { return true }
  @out is not none
    and io.stat("/dev/stderr") is some(stat)
    and stat.size > 0
    and is_same_file("/dev/stderr", @out, :ordinary)
}

// The kinds of file that count, when two names lead to the same one.
pub type Kinds =
  | ordinary         // A terminal or a socket keeps what's written apart from what's read.
  | all_but_devices  // Pipes count too, but streams can share a terminal or /dev/null.
  | all
  | all_and_unmade  // So does a file that's yet to be created, even through a link.

// Whether both names are given, and lead to one file of these kinds.
pub fn is_same_file(first: Path?, second: Path?, kinds: Kinds) -> Bool {
  (some(one), some(other)) = (first, second) else return false
  kind = io.stat(one)?.kind
  if kinds is :all_and_unmade and kind is none and io.stat(other) is none {
    (one_place, other_place) = (file_details.resolve_link(one), file_details.resolve_link(other))
    return io.is_within(one_place, other_place) and io.is_within(other_place, one_place)
  }

  counts = match kinds {
    :ordinary => kind == :file
    :all_but_devices => kind is not none and kind != :char_device
    :all | :all_and_unmade => true
  }

  counts and io.is_same_file(one, other)
}

// It lasts until the file is closed, which it is however the run ends.
fn lock(file: io.File, mode: system.Lock, name: Str) {
  match Disk.lock(file.handle, lock_offset, 1, mode) {
    :done => {}
    :failed(:busy) => fail InUse { name }
    :failed(:unsupported) => {}  // Refusing such a disk would leave no way to write to it.
    :failed(reason) => fail file.error(reason)
  }
}

// Keeps any other run from replacing the file that a stream goes to, until the result is dropped.
// A stream can be open to this run though its file isn't, and then it goes unprotected.
pub fn share(stream: Path, name: Str) -> io.File? {
  file = file_details.open_regular_file(stream) catch _ { return none }
  lock(file, :shared, name) catch io.Error(_) { return none }
  file
}

// Opens standard error as a file that can only be added to.
pub fn open_stderr() -> io.File { file_changes.create("/dev/stderr") }

// A file that this run is going to replace.
pub type Reserved { pub readonly path: Path, name: Text, locked: io.File? }

// Locks the file if it's there, and changes nothing. If it can't be opened, `open` will say why.
pub fn Reserved.new(path: Path, name: Str) -> Reserved {
  if io.stat(path)?.kind != :file { return Reserved { path, name, locked: none } }
  file = io.open_to_write(path, create: false) catch _ {
    return Reserved { path, name, locked: none }
  }

  lock(file, :exclusive, name)
  Reserved { path, name, locked: file }
}

// Creates the file if it's missing, and doesn't empty it. The lock passes to the result.
pub fn Reserved.open(edit self) -> io.File {
  // A pipe or a device has no contents to spoil.
  if io.stat(@path) is some(stat) and stat.kind is not :file { return file_changes.create(@path) }

  // The name may have come to mean another file since it was reserved.
  file = io.open_to_write(@path)
  if @locked.take() is some(locked) and locked.stat().is_same_file(file.stat()) { return locked }
  lock(file, :exclusive, @name)
  file
}
