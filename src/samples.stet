// Samples as lines of text: reading the recording's, and normalizing and writing the output's.
import ./cutter { Sample }

pub fn parse(line: [u8]) -> Sample? { Sample.of(try line.trim().to_int()) }

// A normalized sample, with nothing rounded away.
type Normalized = whole(i128) | fraction(numerator: i128, denominator: i128)

fn normalize(total: i128, normalizer: Int) -> Normalized {
  require normalizer != 0
  claim match result {
    :whole(value) => value * normalizer == total
    :fraction(numerator, denominator) =>
      denominator > 0 and numerator * normalizer == total * denominator and total % normalizer != 0
  }

  quotient = total / normalizer
  if quotient * normalizer == total {
    :whole(quotient)
  } else if normalizer > 0 {
    :fraction(total, normalizer)
  } else {
    :fraction(-total, -i128(normalizer))
  }
}

// Adds a line for each total, divided by the normalizer. One in a gap becomes `nan`, which numeric
// tools read as missing. If `rounds` is true, a fraction becomes the nearest integer.
pub fn write(edit out: Text, totals: [i128?], normalizer: Int, rounds: Bool) {
  require normalizer != 0

  for total in totals {
    match total.map(sum => normalize(sum, normalizer)) {
      none => out.add("nan\n")
      some(:whole(value)) => out.add("{value}\n")
      some(:fraction(numerator, denominator)) if rounds => {
        // Ties go to the even neighbor, so that rounding adds no bias to the signal.
        nearest =
          numerator.div_round(denominator, :half_even) else panic("a denominator is positive")
        out.add("{nearest}\n")
      }
      some(:fraction(numerator, denominator)) => out.add("{numerator}/{denominator}\n")
    }
  }
}
