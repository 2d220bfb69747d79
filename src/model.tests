// What the command should print, worked out slowly on the whole recording. It uses none of the
// program's code.
import server/scenarios { CommandResult }
import ./fake_filters { smear }

// The starts of the chunks that hold a sample.
fn starts(sample_count: Int, length: Int, hop: Int) -> List<Int> {
  var found = List<Int>()
  for start in 0..sample_count + length by hop {
    first = start - (length - hop)
    if max(first, 0) < min(first + length, sample_count) { found.push(start) }
  }

  found
}

// `is_lost` picks the lost chunks by their starts, and the others go through `smear`. The gaps are
// printed without their reasons.
pub fn expected(
  recording: [Int],
  weights: [Int],
  hop: Int,
  is_lost: fn(Int) -> Bool,
) -> CommandResult {
  var sums = List.filled(recording.size, 0), window_sums = List.filled(recording.size, 0)
  var missing = Set<Int>(), result = CommandResult {}
  for start in starts(recording.size, weights.size, hop) {
    first = start - (weights.size - hop)
    answer =
      smear(List.filled_by(weights.size, i => weights[i] * (recording.get(first + i) else 0)))
    held = List.filled_by(weights.size, i => first + i).filter(at => 0 <= at < recording.size)
    for sample in held {
      sums[sample] += answer[sample - first]
      window_sums[sample] += weights[sample - first]
    }

    if is_lost(start) {
      missing.extend(held)
      result.exit_code = 1
      result.stderr += "overlap-add: gap in samples {held[0]} to {held[held.size - 1]}\n"
    }
  }

  for sample, sum in sums {
    divisor = window_sums[sample]
    result.stdout += if missing.has(sample) {
      "nan\n"
    } else if sum % divisor == 0 {
      "{sum / divisor}\n"
    } else {
      "{sum * divisor.sign()}/{divisor.abs()}\n"
    }
  }

  result
}

// What's printed on giving up after `count` chunks, and the gaps of those chunks. It's none if the
// recording has fewer.
pub fn given_up(sample_count: Int, length: Int, hop: Int, count: Int) -> CommandResult? {
  all = starts(sample_count, length, hop)
  if all.size < count { return none }

  var result = CommandResult { exit_code: 2 }
  for start in all[..count] {
    first = start - (length - hop)
    last = min(first + length, sample_count) - 1
    result.stderr += "overlap-add: gap in samples {max(first, 0)} to {last}\n"
  }

  for sample in 0..sample_count {
    if all[count..].all(start => sample < start - (length - hop)) { result.stdout += "nan\n" }
  }

  result
}
