// The lines that pass to and from a worker. Both are a label and then one integer for each of the
// chunk's samples, as in `@512 0 -31 88 12`.
//
// The label is the chunk's start. Without it, a skipped chunk would put every later answer in the
// wrong place. It isn't a plain number, so a worker that filters it by mistake can't turn it into
// another chunk's.

// `values` is none if the rest of the line isn't a whole chunk.
pub data Answer { start: Int, values: List<Int>? }

pub spec fn request_line(start: Int, values: [Int]) -> [u8] {
  ['@'] + signed_decimal(start) + values.flat_map(value => [' '] + signed_decimal(value)) + ['\n']
}

pub fn request(start: Size, values: [Int]) -> Text {
  claim result == request_line(start, values)

  var line = "@{start}"
  for value in values {
    line.push(' ')
    line.add_int(value)
  }

  line.push('\n')
  line
}

// Returns none for a line that has no label.
pub fn parse_answer(line: [u8], length: Size) -> Answer? {
  spec all = line.word_list()
  claim if result is some(answer) {
    all.size > 0 and all[0].starts_with("@") and parsed_int(all[0][1..]) == answer.start
  }

  claim if result is some(answer) and answer.values is some(values) {
    values.size == length
      and all.size == length + 1
      and every i, value in values { parsed_int(all[i + 1]) == value }
  }

  // A good answer is never turned down.
  claim if all.size == length + 1
      and all[0].starts_with("@")
      and all[0][1..].to_int() is not none
      and (every word in all[1..] { word.to_int() is not none }) {
    result is some(answer) and answer.values is not none
  }

  var words = line.words()
  label = try words.next()
  start = try (try label.strip_prefix("@")).to_int()

  var values = List<Int>()
  values.reserve(length)
  for word in copy words {
    // There's a value for each word so far. Saying so saves the prover a long search.
    invariant values.size < all.size and _rest.remaining() == all[values.size + 1..]
    invariant every i, value in values { parsed_int(all[i + 1]) == value }

    values.push(word.to_int() else return Answer { start, values: none })
  }

  Answer { start, values: if values.size == length { values } else { none } }
}

// Three times what the longest numbers need, so it only stops a worker that never ends its line.
pub fn max_answer_bytes(length: Size) -> Size { 1024 + 64 * length }
