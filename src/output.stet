// Where the results go: the samples to standard output, and the gaps to standard error and to a
// file of their own, if there is one.
import file_changes
import io
import system
import ./backlog { Loss }
import ./mixer { Gap }
import ./samples

const flush_bytes = 64 << 10

// A pipe takes this much whole or not at all. A signal could tear a longer write, and leave part of
// a number that looks like a sample. A flush makes such writes in a burst, since spacing them out
// wakes the reader for each one, which is far slower.
const max_write_bytes = 4096

pub type OutputLost { pub cause: io.Error }

pub type Output {
  normalizer: Int,
  rounds: Bool,
  gap_file: io.File? = none,
  text: Text = "",
  written_bytes: Size = 0,               // how much of `text` has left
  pub readonly written_count: Size = 0,  // the samples that have left in full
  pub readonly has_gaps: Bool = false,
} where normalizer != 0

pub fn Output.new(normalizer: Int, rounds: Bool) -> Output {
  require normalizer != 0

  Output { normalizer, rounds }
}

// Starts a new list of gaps in this file, as CSV.
pub fn Output.list_gaps_in(edit self, path: Path) {
  @gap_file = file_changes.create(path)
  add_row(edit @gap_file, "first,last,reason\n")
}

pub fn Output.add(edit self, totals: [i128?]) {
  samples.write(edit @text, totals, @normalizer, @rounds)
  if @text.size >= flush_bytes { @flush() }
}

pub fn Output.flush(edit self) {
  while @written_bytes < @text.size { @write_some_lines() }
  @text.clear()
  @written_bytes = 0
}

fn Output.write_some_lines(edit self) {
  most = @text.bytes[@written_bytes..].first_items(max_write_bytes)
  last = most.find_last('\n') else panic("a line is far shorter than a write")
  piece = most[..last + 1]
  io.write_stdout(piece) catch cause { fail OutputLost { cause } }
  @written_count += piece.count(byte => byte == '\n')
  @written_bytes += piece.size
}

pub fn Output.report(edit self, gap: Gap, loss: Loss) {
  @has_gaps = true
  reason = system.unquoted_line(loss.reason())
  Log.line("overlap-add: gap in samples {gap.first} to {gap.last}: {reason}")
  as_cleanup(() => add_row(edit @gap_file, "{gap.first},{gap.last},{loss.reason()}\n"))
}

// A write that fails may leave part of the row, which would run into the next and name the wrong
// samples. So that part is cut off, and if it can't be, the list ends there.
fn add_row(edit list: io.File?, row: Str) {
  file = list.take() else return
  size = file.size() catch cause { fail OutputLost { cause } }
  file.write_at(size, row) catch cause {
    file.resize(size) catch _ { fail OutputLost { cause } }
    list = file
    fail OutputLost { cause }
  }

  list = file
}
