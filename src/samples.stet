// Samples as lines of text: reading the recording's, and normalizing and writing the output's.
import ./cutter { Sample }
import ./frames { are_columns, frame_at, frames_of }

pub fn parse(line: [u8]) -> Sample? {
  spec number = parsed_int(line.trim())
  claim (result is not none) == (number is some(n) and -(1 << 31) <= n < 1 << 31)
  claim if result is some(sample) { number is some(n) and sample == n }

  Sample.of(try line.trim().to_int())
}

// A normalized sample, with nothing rounded away.
type Normalized = whole(i128) | fraction(numerator: i128, denominator: i128)

fn normalize(total: i128, normalizer: Int) -> Normalized {
  require normalizer != 0
  claim match result {
    :whole(value) => value * normalizer == total
    :fraction(numerator, denominator) =>
      denominator > 0 and numerator * normalizer == total * denominator and total % normalizer != 0
  }

  quotient = total / normalizer
  if quotient * normalizer == total {
    :whole(quotient)
  } else if normalizer > 0 {
    :fraction(total, normalizer)
  } else {
    :fraction(-total, -i128(normalizer))
  }
}

// The integer that's nearest to a fraction. Ties go to the even neighbor, so that rounding adds no
// bias to the signal.
pub spec fn nearest(numerator: Int, denominator: Int) -> Int {
  claim if denominator > 0 {
    twice_error = 2 * (result * denominator - numerator)
    -denominator < twice_error < denominator
      or (twice_error == denominator or twice_error == -denominator) and result % 2 == 0
  }

  if denominator <= 0 { return 0 }
  below = numerator.floor_div(denominator)
  twice_excess = 2 * (numerator - below * denominator)
  is_below = twice_excess < denominator or (twice_excess == denominator and below % 2 == 0)
  if is_below { below } else { below + 1 }
}

pub fn round(numerator: i128, denominator: i128) -> i128 {
  require denominator > 0
  claim result == nearest(numerator, denominator)

  numerator.div_round(denominator, :half_even) else panic("a denominator is positive")
}

// What the output says for one sample.
pub spec fn shown(total: i128?, normalizer: Int, rounds: Bool) -> [u8] {
  // A gap never looks like a measurement, nor a measurement like a gap.
  claim (result == "nan".bytes) == (total is none)
  claim not result.has('\n')

  sum = total else return "nan".bytes
  numerator = if normalizer < 0 { -sum } else { sum }
  denominator = max(normalizer.abs(), 1)
  if numerator % denominator == 0 {
    signed_decimal(numerator / denominator)
  } else if rounds {
    signed_decimal(nearest(numerator, denominator))
  } else {
    signed_decimal(numerator) + ['/'] + signed_decimal(denominator)
  }
}

// What the output says for a frame, with one space between its values.
pub spec fn row(frame: [i128?], normalizer: Int, rounds: Bool) -> [u8] {
  claim not result.has('\n')

  if frame.size == 0 { return [] }
  last = shown(frame[frame.size - 1], normalizer, rounds)
  if frame.size == 1 {
    last
  } else {
    row(frame[..frame.size - 1], normalizer, rounds) + [' '] + last
  }
}

// What the output says for these frames, with a line for each.
pub spec fn lines(frames: [List<i128?>], normalizer: Int, rounds: Bool) -> [u8] {
  frames.flat_map(frame => row(frame, normalizer, rounds) + ['\n'])
}

// Adds a line for each frame, with its totals divided by the normalizer. One in a gap becomes
// `nan`, which numeric tools read as missing. If `rounds` is true, a fraction becomes the nearest
// integer.
//
// It's `simd` so that it isn't inlined into the pipeline, where it makes a run about 1% slower.
pub simd fn write(edit out: Text, columns: [List<i128?>], normalizer: Int, rounds: Bool) {
  require normalizer != 0
  proved require are_columns(columns)
  claim out == old out + lines(frames_of(columns), normalizer, rounds)

  for index in 0..columns[0].size { write_line(edit out, columns, index, normalizer, rounds) }
}

inline fn write_line(
  edit out: Text,
  columns: [List<i128?>],
  index: Int,
  normalizer: Int,
  rounds: Bool,
) {
  require normalizer != 0
  proved require are_columns(columns) and 0 <= index < columns[0].size
  claim out == old out + row(frame_at(columns, index), normalizer, rounds) + ['\n']

  for channel, totals in columns {
    if channel > 0 { out.push(' ') }
    write_value(edit out, totals[index], normalizer, rounds)
  }

  out.push('\n')
}

fn write_value(edit out: Text, total: i128?, normalizer: Int, rounds: Bool) {
  require normalizer != 0
  claim out == old out + shown(total, normalizer, rounds)

  match total.map(sum => normalize(sum, normalizer)) {
    none => out.add("nan")
    some(:whole(value)) => out.add("{value}")
    some(:fraction(numerator, denominator)) if rounds => out.add("{round(numerator, denominator)}")
    some(:fraction(numerator, denominator)) => out.add("{numerator}/{denominator}")
  }
}

// Lines that are cut after a line ending are cut between two frames, and the endings say which.
pub proof fn splits_between_frames(frames: [List<i128?>], normalizer: Int, rounds: Bool, at: Int) {
  spec text = lines(frames, normalizer, rounds)

  require 0 < at <= text.size and text[at - 1] == '\n'

  spec count = text[..at].count(byte => byte == '\n')
  claim 0 < count <= frames.size
  claim text[..at] == lines(frames[..count], normalizer, rounds)
  claim text[at..] == lines(frames[count..], normalizer, rounds)

  decreases frames.size

  first = row(frames[0], normalizer, rounds) + ['\n']
  rest = lines(frames[1..], normalizer, rounds)
  prove text == first + rest
  prove first.count(byte => byte == '\n') == 1
  prove text[..at] == first + rest[..at - first.size]
  if at > first.size {
    splits_between_frames(frames[1..], normalizer, rounds, at - first.size)
  }
}
