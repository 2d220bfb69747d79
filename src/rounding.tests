fn tenths(numbers: [Int]) -> List<Int> { numbers.map(number => number * billion / 10) }

test "numbers go to the nearest if that makes the total" {
  expect round_to_total(tenths([14, 26, 30]), 7) == [1, 3, 3]
  expect round_to_total([], 0) == []
}

test "otherwise those nearest to a half go the other way, and the earliest of a tie" {
  expect round_to_total(tenths([13, 24, 33]), 7) == [1, 3, 3]
  expect round_to_total(tenths([17, 26, 37]), 8) == [2, 2, 4]
  expect round_to_total(tenths([4, 4, 4, 4, 4]), 2) == [1, 1, 0, 0, 0]
  expect round_to_total(tenths([6, 6, 6, 6, 6]), 3) == [0, 0, 1, 1, 1]
}

test "a number that's whole but for a float's error never moves, even to make the total" {
  expect round_to_total([5 * billion + 1, 5 * billion - 1], each(9, 10, 11)) == [5, 5]
}
