expect request(512, [0, -31, 88]) == "@512 0 -31 88\n"

expect parse_answer(" @4\t1  -2 \r", 2) == Answer { start: 4, values: [1, -2] }
expect parse_answer("4 1 2", 2) is none
expect parse_answer("@ 1 2", 2) is none
expect parse_answer("", 2) is none

test "an answer that isn't a whole chunk of integers has no values" {
  line = each("@4", "@4 1", "@4 1 2 3", "@4 1 2.0", "@4 1 nan", "@4 1 9223372036854775808")
  expect parse_answer(line, 2) == Answer { start: 4, values: none }
}

test "a request that's sent back is its own answer" (start: Size, values: List<Int>) {
  line = request(start, values)
  expect line.size <= max_answer_bytes(values.size)
  expect parse_answer(line, values.size) == Answer { start, values }
}
