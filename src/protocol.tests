expect request(Label { start: 512 }, [0, -31, 88]) == "@512 0 -31 88\n"
expect request(Label { start: 512, channel: 2 }, [0, -31]) == "@512:2 0 -31\n"

expect parse_answer(" @4\t1  -2 \r", 2) == Answer { label: Label { start: 4 }, values: [1, -2] }
expect parse_answer("4 1 2", 2) is none
expect parse_answer("@ 1 2", 2) is none
expect parse_answer("", 2) is none
expect parse_answer("@4:64 1", 1) == Answer { label: Label { start: 4, channel: 64 }, values: [1] }

test "what follows a label's colon has to be a channel" {
  expect parse_answer("{each("@4:", "@:1", "@4:0", "@4:65", "@4:-1", "@4:1:1")} 1", 1) is none
}

test "an answer that isn't a whole chunk of integers has no values" {
  line = each("@4", "@4 1", "@4 1 2 3", "@4 1 2.0", "@4 1 nan", "@4 1 9223372036854775808")
  expect parse_answer(line, 2) == Answer { label: Label { start: 4 }, values: none }
}

test "a request that's sent back is its own answer" (label: Label, values: List<Int>) {
  line = request(label, values)
  expect line.size <= max_answer_bytes(values.size)
  expect parse_answer(line, values.size) == Answer { label, values }
}
