// Where the results go: the samples to standard output, and the gaps to standard error.
import io
import system
import ./backlog { Loss }
import ./mixer { Gap }
import ./samples

const flush_bytes = 64 << 10

pub type OutputLost { pub cause: io.Error }

pub type Output {
  normalizer: Int,
  rounds: Bool,
  text: Text = "",
  added_count: Size = 0,
  pub readonly written_count: Size = 0,  // the samples that have left in full
  pub readonly has_gaps: Bool = false,
} where normalizer != 0

pub fn Output.new(normalizer: Int, rounds: Bool) -> Output {
  require normalizer != 0

  Output { normalizer, rounds }
}

pub fn Output.add(edit self, totals: [i128?]) {
  samples.write(edit @text, totals, @normalizer, @rounds)
  @added_count += totals.size
  if @text.size >= flush_bytes { @flush() }
}

pub fn Output.flush(edit self) {
  io.write_stdout(@text) catch cause { fail OutputLost { cause } }
  @text.clear()
  @written_count = @added_count
}

pub fn Output.report(edit self, gap: Gap, loss: Loss) {
  @has_gaps = true
  reason = system.unquoted_line(loss.reason())
  Log.line("overlap-add: gap in samples {gap.first} to {gap.last}: {reason}")
}
