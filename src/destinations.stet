// Opens the files that a run writes, and keeps runs out of each other's. A run that replaces a file
// has it alone, and runs that only add to one, through a standard stream, may share it.
import file_changes
import file_details
import io
import system { Disk }

// The lock is on one byte, past the end of any file, and so is apart from what `flock` takes. A job
// that wraps the command in that mustn't find its own log in use.
const lock_offset = 1 << 61

pub type InUse { pub name: Text }

// It lasts until the file is closed, which it is however the run ends.
fn lock(file: io.File, mode: system.Lock, name: Str) {
  match Disk.lock(file.handle, lock_offset, 1, mode) {
    :done => {}
    :failed(:busy) => fail InUse { name }
    :failed(:unsupported) => {}  // Refusing such a disk would leave no way to write to it.
    :failed(reason) => fail file.error(reason)
  }
}

// Keeps any other run from replacing the file that a stream goes to, until the result is dropped.
// A stream can be open to this run though its file isn't, and then it goes unprotected.
pub fn share(stream: Path, name: Str) -> io.File? {
  file = file_details.open_regular_file(stream) catch _ { return none }
  lock(file, :shared, name) catch io.Error(_) { return none }
  file
}

// Opens standard error as a file that can only be added to.
pub fn open_stderr() -> io.File { file_changes.create("/dev/stderr") }

// A file that this run is going to replace.
pub type Reserved { pub readonly path: Path, name: Text, locked: io.File? }

// Locks the file if it's there, and changes nothing. If it can't be opened, `open` will say why.
pub fn Reserved.new(path: Path, name: Str) -> Reserved {
  if io.stat(path)?.kind != :file { return Reserved { path, name, locked: none } }
  file = io.open_to_write(path, create: false) catch _ {
    return Reserved { path, name, locked: none }
  }

  lock(file, :exclusive, name)
  Reserved { path, name, locked: file }
}

// Creates the file if it's missing, and doesn't empty it. The lock passes to the result.
pub fn Reserved.open(edit self) -> io.File {
  // A pipe or a device has no contents to spoil.
  if io.stat(@path) is some(stat) and stat.kind is not :file { return file_changes.create(@path) }

  // The name may have come to mean another file since it was reserved.
  file = io.open_to_write(@path)
  if @locked.take() is some(locked) and locked.stat().is_same_file(file.stat()) { return locked }
  lock(file, :exclusive, @name)
  file
}
