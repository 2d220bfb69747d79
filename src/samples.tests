expect parse("-12") == -12
expect parse("   7\r") == 7
expect parse("2147483647") == 2147483647
expect parse("2147483648") is none
expect parse("1.5") is none
expect parse("1 2") is none
expect parse("") is none

fn written(totals: [i128?], normalizer: Int, rounds: Bool = false) -> Text {
  var out = ""
  write(edit out, [copy totals], normalizer, rounds)
  out
}

expect written([8, -8, 0, none, 6, -1], 4) == "2\n-2\n0\nnan\n6/4\n-1/4\n"
expect written([8, 6, -1], -4) == "-2\n-6/4\n1/4\n"
expect written([1, 2, 3, 6, -2, -6, -7, none], 4, rounds: true) == "0\n0\n1\n2\n0\n-2\n-2\nnan\n"
expect written([1, 2, 3, 6, -2, -6, -7], -4, rounds: true) == "0\n0\n-1\n-2\n0\n2\n2\n"
expect written([i128(Int.max_value()) * 4], 2) == "18446744073709551614\n"

test "a frame is one line, with a space between its channels" {
  var out = ""
  write(edit out, [[4, none], [none, 6], [-8, 0]], 4, false)
  expect out == "1 nan -2\nnan 6/4 0\n"
}

test "the longest line fits in one write to a pipe" {
  var out = ""
  write(edit out, List.filled(64, [some(-i128.max_value())]), Int.max_value(), false)
  expect out.size <= 4096
}
