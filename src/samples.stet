// Samples as lines of text: reading the recording's, and normalizing and writing the output's.
import ./cutter { Sample }

pub fn parse(line: [u8]) -> Sample? {
  spec number = parsed_int(line.trim())
  claim (result is not none) == (number is some(n) and -(1 << 31) <= n < 1 << 31)
  claim if result is some(sample) { number is some(n) and sample == n }

  Sample.of(try line.trim().to_int())
}

// A normalized sample, with nothing rounded away.
type Normalized = whole(i128) | fraction(numerator: i128, denominator: i128)

fn normalize(total: i128, normalizer: Int) -> Normalized {
  require normalizer != 0
  claim match result {
    :whole(value) => value * normalizer == total
    :fraction(numerator, denominator) =>
      denominator > 0 and numerator * normalizer == total * denominator and total % normalizer != 0
  }

  quotient = total / normalizer
  if quotient * normalizer == total {
    :whole(quotient)
  } else if normalizer > 0 {
    :fraction(total, normalizer)
  } else {
    :fraction(-total, -i128(normalizer))
  }
}

// The integer that's nearest to a fraction. Ties go to the even neighbor, so that rounding adds no
// bias to the signal.
pub spec fn nearest(numerator: Int, denominator: Int) -> Int {
  claim if denominator > 0 {
    twice_error = 2 * (result * denominator - numerator)
    -denominator < twice_error < denominator
      or (twice_error == denominator or twice_error == -denominator) and result % 2 == 0
  }

  if denominator <= 0 { return 0 }
  below = numerator.floor_div(denominator)
  twice_excess = 2 * (numerator - below * denominator)
  is_below = twice_excess < denominator or (twice_excess == denominator and below % 2 == 0)
  if is_below { below } else { below + 1 }
}

fn round(numerator: i128, denominator: i128) -> i128 {
  require denominator > 0
  claim result == nearest(numerator, denominator)

  numerator.div_round(denominator, :half_even) else panic("a denominator is positive")
}

// What the output says for one sample.
pub spec fn shown(total: i128?, normalizer: Int, rounds: Bool) -> [u8] {
  // A gap never looks like a measurement, nor a measurement like a gap.
  claim (result == "nan".bytes) == (total is none)
  claim not result.has('\n')

  sum = total else return "nan".bytes
  numerator = if normalizer < 0 { -sum } else { sum }
  denominator = max(normalizer.abs(), 1)
  if numerator % denominator == 0 {
    signed_decimal(numerator / denominator)
  } else if rounds {
    signed_decimal(nearest(numerator, denominator))
  } else {
    signed_decimal(numerator) + ['/'] + signed_decimal(denominator)
  }
}

// What the output says for these samples, with a line for each.
pub spec fn lines(totals: [i128?], normalizer: Int, rounds: Bool) -> [u8] {
  totals.flat_map(total => shown(total, normalizer, rounds) + ['\n'])
}

// Adds a line for each total, divided by the normalizer. One in a gap becomes `nan`, which numeric
// tools read as missing. If `rounds` is true, a fraction becomes the nearest integer.
pub fn write(edit out: Text, totals: [i128?], normalizer: Int, rounds: Bool) {
  require normalizer != 0
  claim out == old out + lines(totals, normalizer, rounds)

  for total in totals { write_line(edit out, total, normalizer, rounds) }
}

fn write_line(edit out: Text, total: i128?, normalizer: Int, rounds: Bool) {
  require normalizer != 0
  claim out == old out + shown(total, normalizer, rounds) + ['\n']

  match total.map(sum => normalize(sum, normalizer)) {
    none => out.add("nan\n")
    some(:whole(value)) => out.add("{value}\n")
    some(:fraction(numerator, denominator)) if rounds =>
      out.add("{round(numerator, denominator)}\n")
    some(:fraction(numerator, denominator)) => out.add("{numerator}/{denominator}\n")
  }
}

// Lines that are cut after a line ending are cut between two samples, and the endings say which.
pub proof fn splits_between_samples(totals: [i128?], normalizer: Int, rounds: Bool, at: Int) {
  spec text = lines(totals, normalizer, rounds)

  require 0 < at <= text.size and text[at - 1] == '\n'

  spec count = text[..at].count(byte => byte == '\n')
  claim 0 < count <= totals.size
  claim text[..at] == lines(totals[..count], normalizer, rounds)
  claim text[at..] == lines(totals[count..], normalizer, rounds)

  decreases totals.size

  first = shown(totals[0], normalizer, rounds) + ['\n']
  rest = lines(totals[1..], normalizer, rounds)
  prove text == first + rest
  prove first.count(byte => byte == '\n') == 1
  prove text[..at] == first + rest[..at - first.size]
  if at > first.size {
    splits_between_samples(totals[1..], normalizer, rounds, at - first.size)
  }
}
