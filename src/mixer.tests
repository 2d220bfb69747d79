fn ticket(start: Size, first: Size, end: Size) -> Ticket { Ticket(Span { start, first, end }) }

fn added(take totals: List<i128?>) -> Settled { Settled { totals, gap: none } }

test "answers are added where they overlap, and the padding is dropped" {
  var mixer = Mixer(Plan([1, 2, 2, 1], 2))
  expect mixer.settle(ticket(0, 0, 2), [9, 9, 1, 2]) == added([])
  expect mixer.settle(ticket(2, 0, 3), [10, 20, 30, 9]) == added([11, 22])
  expect mixer.settle(ticket(4, 2, 3), [300, 9, 9, 9]) == added([330])
}

test "a lost chunk is a gap, in which no sample has a total" {
  var mixer = Mixer(Plan([1, 2, 1], 2))
  expect mixer.settle(ticket(0, 0, 2), [1, 1, 1]) == added([1])
  expect mixer.settle(ticket(2, 1, 4), none)
    == Settled { totals: [none, none], gap: Gap { first: 1, last: 3 } }
  expect mixer.settle(ticket(4, 3, 5), [5, 6, 7]) == added([none, 6])
}

test "a total may be larger than any one answer can be" {
  var mixer = Mixer(Plan([1, 1], 1))
  most = Int.max_value()
  expect mixer.settle(ticket(0, 0, 1), [0, most]) == added([])
  expect mixer.settle(ticket(1, 0, 1), [most, 0]) == added([i128(most) * 2])
}
