fn chunk(start: Size, first: Size, end: Size, take values: List<Int>) -> Chunk {
  Chunk { span: Span { start, first, end }, values }
}

test "chunks overlap, with silence before and after the recording" {
  var cutter = Cutter(Plan([1, 2, 2, 1], 2))
  expect cutter.cut([10, 20]) == chunk(0, 0, 2, [0, 0, 20, 20])
  expect cutter.cut([30, 40]) == chunk(2, 0, 4, [10, 40, 60, 40])
  expect cutter.cut([50]) == chunk(4, 2, 5, [30, 80, 100, 0])
  expect cutter.cut([]) == chunk(6, 4, 5, [50, 0, 0, 0])
  expect cutter.cut([]) is none
}

test "an empty recording has no chunks" {
  var cutter = Cutter(Plan([1, 1], 1))
  expect cutter.cut([]) is none
}

test "the largest weight and sample don't overflow" {
  var cutter = Cutter(Plan([-2147483648], 1))
  expect cutter.cut([-2147483648]) == chunk(0, 0, 1, [1 << 62])
}
