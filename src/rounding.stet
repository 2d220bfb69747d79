// Rounds numbers to whole ones, so that they keep their total.

// The numbers are given in billionths.
pub const billion = 1_000_000_000

// A number that's nearer than this to a whole one is only ever rounded to that. It may really be
// that whole number, with a float's error, and then the next would be a full 1 away.
pub const margin = 100

// Whether they're less than 1 apart, with room to spare for a float's error.
pub spec fn is_close(whole: Int, billionths: Int) -> Bool {
  (whole * 1_000_000_000 - billionths).abs() <= 999_999_900
}

pub fn nearest(billionths: Int) -> Int { (billionths + billion / 2).floor_div(billion) }

// Rounds each number to the nearest, except for the fewest that have to go the other way to make
// `total`. Those nearest to a half go first, and the earliest of any that tie.
pub fn round_to_total(numbers: [Int], total: Int) -> List<Int> {
  claim result.size == numbers.size and every i, whole in result { is_close(whole, numbers[i]) }

  // There are always enough that can move, if the numbers add up to within a quarter of the total.
  claim if numbers.size <= 1 << 20 and (numbers.sum() - total * billion).abs() <= billion / 4 {
    result.sum() == total
  }

  var rounded = numbers.map(number => nearest(number))
  var missing = total - rounded.sum()
  step = missing.sign()

  var order = List.filled_by(numbers.size, index => index)
  order.sort_by_int(index => step * (rounded[index] * billion - numbers[index]))
  for at, index in order {
    invariant rounded.size == numbers.size and missing == total - rounded.sum()
    invariant step * missing >= 0 and (step != 0 or missing == 0)
    invariant every i, whole in rounded {
      is_close(whole, numbers[i]) and step * (numbers[i] - whole * billion) <= billion / 2
    }

    invariant every i in order[..at] { step * (numbers[i] - rounded[i] * billion) < margin }

    if missing == 0 { break }
    if step * (numbers[index] - rounded[index] * billion) < margin { continue }
    rounded[index] += step
    missing -= step
  }

  prove if missing != 0 {
    step * (numbers.sum() - rounded.sum() * billion) <= numbers.size * margin
  } by {
    errors_add_up(numbers, rounded, step)
  }

  rounded
}

proof fn errors_add_up(numbers: [Int], rounded: [Int], step: Int) {
  require rounded.size == numbers.size, -1 <= step <= 1
  require every i, whole in rounded { step * (numbers[i] - whole * billion) < margin }
  claim step * (numbers.sum() - rounded.sum() * billion) <= numbers.size * margin

  if numbers.size > 0 { errors_add_up(numbers[1..], rounded[1..], step) }
}
