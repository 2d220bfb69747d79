// The lines that pass to and from a worker. Both are a label and then one integer for each of the
// chunk's samples, as in `@512 0 -31 88 12`.
//
// The label is the chunk's start. Without it, a skipped chunk would put every later answer in the
// wrong place. It isn't a plain number, so a worker that filters it by mistake can't turn it into
// another chunk's.

// `values` is none if the rest of the line isn't a whole chunk.
pub data Answer { start: Int, values: List<Int>? }

pub fn request(start: Size, values: [Int]) -> Text {
  var line = "@{start}"
  for value in values {
    line.push(' ')
    line.add_int(value)
  }

  line.push('\n')
  line
}

// Returns none for a line that has no label.
pub fn parse_answer(line: [u8], length: Size) -> Answer? {
  claim if result is some(answer) and answer.values is some(values) { values.size == length }

  var words = line.words()
  label = try words.next()
  start = try (try label.strip_prefix("@")).to_int()

  var values = List<Int>()
  values.reserve(length)
  for word in copy words {
    values.push(word.to_int() else return Answer { start, values: none })
  }

  Answer { start, values: if values.size == length { values } else { none } }
}

// Three times what the longest numbers need, so it only stops a worker that never ends its line.
pub fn max_answer_bytes(length: Size) -> Size { 1024 + 64 * length }
