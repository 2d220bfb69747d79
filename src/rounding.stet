// Rounds numbers to whole ones, so that they keep their total.

// The numbers are given in billionths.
pub const billion = 1_000_000_000

// A number that's nearer than this to a whole one is only ever rounded to that. It may really be
// that whole number, with a float's error, and then the next would be a full 1 away.
pub const margin = 100

pub fn nearest(billionths: Int) -> Int { (billionths + billion / 2).floor_div(billion) }

// Rounds each number to the nearest, except for the fewest that have to go the other way to make
// `total`. Those nearest to a half go first, and the earliest of any that tie.
pub fn round_to_total(numbers: [Int], total: Int) -> List<Int> {
  var rounded = numbers.map(number => nearest(number))
  var missing = total - rounded.sum()
  step = missing.sign()

  var order = List.filled_by(numbers.size, index => index)
  order.sort_by_int(index => step * (rounded[index] * billion - numbers[index]))
  for index in order {
    if missing == 0 { break }
    if step * (numbers[index] - rounded[index] * billion) < margin { continue }
    rounded[index] += step
    missing -= step
  }

  rounded
}
