// The lines that pass to and from a worker. Both are a label and then one integer for each of the
// chunk's samples, as in `@512 0 -31 88 12`.
//
// The label is the chunk's start, and its channel if there are several, as in `@512:2`. Without it,
// a skipped chunk would put every later answer in the wrong place. It isn't a plain number, so a
// worker that filters it by mistake can't turn it into another chunk's.
import ./frames { ChannelNumber }

pub data Label { start: Int, channel: ChannelNumber? = none }

// Chunks go in order of start, and then of channel.
pub fn Label.is_before(self, other: Label) -> Bool {
  @start < other.start or (@start == other.start and (@channel else 0) < (other.channel else 0))
}

// `values` is none if the rest of the line isn't a whole chunk.
pub data Answer { label: Label, values: List<Int>? }

pub spec fn label_text(label: Label) -> [u8] {
  start = ['@'] + signed_decimal(label.start)
  if label.channel is some(channel) { start + [':'] + signed_decimal(channel) } else { start }
}

pub spec fn request_line(label: Label, values: [Int]) -> [u8] {
  label_text(label) + values.flat_map(value => [' '] + signed_decimal(value)) + ['\n']
}

pub fn request(label: Label, values: [Int]) -> Text {
  claim result == request_line(label, values)

  var line = "@{label.start}"
  if label.channel is some(channel) {
    line.push(':')
    line.add_int(channel)
  }

  for value in values {
    line.push(' ')
    line.add_int(value)
  }

  line.push('\n')
  line
}

// Whether a word is this label, however its numbers are spelled.
spec fn spells(word: [u8], label: Label) -> Bool {
  if not word.starts_with("@") { return false }
  (start, after_colon) = word[1..].cut(':')
  parsed_int(start) == label.start and match label.channel {
    some(channel) => after_colon is some(digits) and parsed_int(digits) == channel
    none => after_colon is none
  }
}

fn parse_label(word: [u8]) -> Label? {
  claim if result is some(label) { spells(word, label) }
  claim every label: Label {
    if spells(word, label) { result == label }
  }

  (digits, after_colon) = (try word.strip_prefix("@")).cut(':')
  start = try digits.to_int()
  channel = after_colon else return Label { start }
  Label { start, channel: try ChannelNumber.of(try channel.to_int()) }
}

// Returns none for a line that has no label.
pub fn parse_answer(line: [u8], length: Size) -> Answer? {
  spec all = line.word_list()
  claim if result is some(answer) { all.size > 0 and spells(all[0], answer.label) }

  claim if result is some(answer) and answer.values is some(values) {
    values.size == length
      and all.size == length + 1
      and every i, value in values { parsed_int(all[i + 1]) == value }
  }

  // A good answer is never turned down.
  claim if all.size == length + 1
      and (any label: Label { spells(all[0], label) })
      and (every word in all[1..] { word.to_int() is not none }) {
    result is some(answer) and answer.values is not none
  }

  var words = line.words()
  label = try parse_label(try words.next())

  var values = List<Int>()
  values.reserve(length)
  for word in copy words {
    // There's a value for each word so far. Saying so saves the prover a long search.
    invariant values.size < all.size and _rest.remaining() == all[values.size + 1..]
    invariant every i, value in values { parsed_int(all[i + 1]) == value }

    values.push(word.to_int() else return Answer { label, values: none })
  }

  Answer { label, values: if values.size == length { values } else { none } }
}

// Three times what the longest numbers need, so it only stops a worker that never ends its line.
pub fn max_answer_bytes(length: Size) -> Size { 1024 + 64 * length }
