// Prints the frames to standard output, a line for each, and knows how many have left in full.
import io
import ./frames { are_columns, frames_of }
import ./samples { lines, splits_between_frames }

const flush_bytes = 64 << 10

// A pipe takes this much whole or not at all. A signal could tear a longer write, and leave part of
// a number that looks like a sample. A flush makes such writes in a burst, since spacing them out
// wakes the reader for each one, which is far slower.
const max_write_bytes = 4096

pub type Printer {
  pub readonly normalizer: Int,
  pub readonly rounds: Bool,
  text: Text = "",
  written_bytes: Size = 0,  // how much of `text` has left
  pub readonly written_count: Size = 0,  // the frames that have left in full
  pub readonly added: ProofOnly<List<List<i128?>>> = proof_only([]),  // every frame so far
} where normalizer != 0
  claim @written_count <= @added.size and @written_bytes <= @text.size
  claim @text.bytes[@written_bytes..] == lines(@added[@written_count..], @normalizer, @rounds)

// The lines of the frames that have left.
pub spec fn Printer.written(self) -> [u8] { lines(@added[..@written_count], @normalizer, @rounds) }

// Whether what's been printed is just what has to be added to `before` to make `after`.
pub spec fn has_printed(before: [u8], after: [u8]) -> Bool {
  io.printed() is some(printed) and before + printed == after
}

pub fn Printer.new(normalizer: Int, rounds: Bool) -> Printer {
  require normalizer != 0
  claim result.normalizer == normalizer and result.rounds == rounds and result.added.size == 0

  Printer { normalizer, rounds }
}

pub fn Printer.add(edit self, columns: [List<i128?>]) {
  proved require are_columns(columns)
  claim @added == old @added + frames_of(columns)
  claim has_printed(old @written(), @written()) or (fails and io.write_stdout failed _)

  // However long the recording is, less than 64 KB of output is held back.
  claim if succeeds { @text.size < 65536 }

  spec unwritten = @added[@written_count..]
  samples.write(edit @text, columns, @normalizer, @rounds)
  @added = proof_only(@added + frames_of(columns))
  prove @added[@written_count..] == unwritten + frames_of(columns)
  if @text.size >= flush_bytes { @flush() }
}

pub fn Printer.flush(edit self) {
  claim if succeeds { @written_count == @added.size and @text.is_empty() }
  claim has_printed(old @written(), @written()) or (fails and io.write_stdout failed _)

  while @written_bytes < @text.size {
    invariant has_printed(old @written(), @written())

    @write_some_lines()
  }

  @text.clear()
  @written_bytes = 0
}

fn Printer.write_some_lines(edit self) {
  require @written_bytes < @text.size
  claim before io.write_stdout(data) { data.size <= 4096 }
  claim has_printed(old @written(), @written()) or (fails and io.write_stdout failed _)
  claim if succeeds {
    @written_count > old @written_count
  } else {
    @written_count == old @written_count
  }

  most = @text.bytes[@written_bytes..].first_items(max_write_bytes)
  last = most.find_last('\n') else panic("even a line of 64 channels is shorter than a write")
  piece = most[..last + 1]
  proof splits_between_frames(@added[@written_count..], @normalizer, @rounds, piece.size)
  io.write_stdout(piece)
  @written_count += piece.count(byte => byte == '\n')
  @written_bytes += piece.size
  prove @added[..@written_count]
    == @added[..old @written_count]
      + @added[old @written_count..][..@written_count - old @written_count]
}
