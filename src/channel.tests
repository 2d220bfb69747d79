test "chunks are settled in the order in which they were cut" {
  var channel = Channel(Plan([1, 1], 1))
  expect channel.cut([5])?.values == [0, 5]
  expect channel.cut([7])?.values == [5, 7]
  expect channel.cut([9])?.values == [7, 9]
  expect channel.settle([0, 5]) == Settled { totals: [], gap: none }
  expect channel.settle(none) == Settled { totals: [none], gap: Gap { first: 0, last: 1 } }
  channel.abandon()
}
