fn starts(plan: Plan, sample_count: Size) -> List<Int> {
  var found = List<Int>()
  while plan.start(found.size, sample_count) is some(start) { found.push(start) }
  found
}

test "a window whose overlaps are even has that sum as its normalizer" {
  expect Plan([0, 1, 2, 1], 2).normalizer == 2
  expect Plan([0, 1, 2, 1], 1).normalizer == 4
  expect Plan([7], 1).normalizer == 7
  expect Plan([1, 2, 1], 2).normalizer == 2  // The hop needn't divide the length.
  expect Plan([-1, 4, 4, -1], 2).normalizer == 3
  expect Plan([2147483647, 2147483647], 1).normalizer == 4294967294
}

test "other windows are refused" {
  expect Plan([1, 2, 3, 1], 2) fails :uneven(1, 3, 4)
  expect Plan([1, 1, 1], 2) fails :uneven(1, 1, 2)
  expect Plan([1, 1], 3) fails :hop_too_long
  expect Plan([], 1) fails :hop_too_long
  expect Plan([1, -1], 1) fails :zero_sum
}

test "chunks start at zero, and go on while they hold a sample" {
  expect starts(Plan([0, 1, 2, 1], 2), 0) == []
  expect starts(Plan([0, 1, 2, 1], 2), 1) == [0, 2]
  expect starts(Plan([0, 1, 2, 1], 2), 4) == [0, 2, 4]
  expect starts(Plan([0, 1, 2, 1], 2), 5) == [0, 2, 4, 6]
  expect starts(Plan([1, 1, 1], 3), 6) == [0, 3]
}
