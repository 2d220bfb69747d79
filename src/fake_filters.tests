// Filters that run as workers on the simulated machine, and a way to run the command with them.
import io
import tasks

// What `moody` does with a chunk depends on its start.
pub const skips_at = 4
pub const garbles_at = 10
pub const crashes_at = 16
pub const hangs_at = 22

// A filter that depends on the whole chunk, and whose sums are seldom whole once normalized.
pub fn smear(values: [Int]) -> List<Int> {
  List.filled_by(values.size, i => values[values.size - 1 - i] * 3 + i)
}

fn answer(start: Int, values: [Int]) {
  io.write_stdout("@{start} {values.map(value => "{value}").join(" ")}\n")
}

// Runs the filter with this name:
// - `same` changes nothing, and `smear` applies that function.
// - `moody` is like `smear`, but fails in a different way at each of the starts above.
// - `stuck` never reads its input.
// - `steady` changes nothing, and takes 100 ms over each chunk.
// - `once` changes nothing, and exits with 0 after one chunk.
// - `frail` is like `smear`, but exits with 3 on its third chunk.
// - `acts-` and some letters is like `smear`, but does what the letters say with the first chunks,
//   at a hop of 2: `a` answers, `d` declines, `g` garbles, `s` skips, `x` exits, `h` hangs and `l`
//   never ends its line.
// - `impatient` changes nothing, and exits with 1 once it has had no input for 10 s.
pub fn run_filter(name: Str) -> u8 {
  if name == "stuck" { _ = tasks.sleep(forever) }
  serve(name) catch _ { 1 }
}

fn serve(name: Str) -> u8 {
  var input = io.stdin(), count = 0
  patience = if name == "impatient" { 10s } else { forever }
  while tasks.limit_waits(patience, () => input.read_line()) is some(line) {
    numbers = line[1..].words().map(word => word.to_int() else panic("a request has integers"))
    start = numbers[0]
    values = numbers[1..]

    // Workers then finish out of order.
    _ = tasks.sleep(Duration.from_ms(start * 7 % 5))

    if name == "moody" {
      if start == skips_at { continue }
      if start == crashes_at { return 3 }
      if start == hangs_at { _ = tasks.sleep(forever) }
      if start == garbles_at {
        answer(start, values[1..])
        continue
      }
    }

    match name.strip_prefix("acts-")?.get(start / 2) else 'a' {
      'd' => {
        answer(start, [])
        continue
      }
      'g' => {
        answer(start, values[1..])
        continue
      }
      's' => continue
      'x' => return 3
      'h' => _ = tasks.sleep(forever)
      'l' => loop { io.write_stdout(" ".repeat(1000)) }
      else => {}
    }

    count += 1
    if name == "frail" and count == 3 { return 3 }
    if name == "steady" { _ = tasks.sleep(100ms) }
    if name is "same" | "steady" | "impatient" | "once" {
      answer(start, values)
    } else {
      answer(start, smear(values))
    }

    if name == "once" { break }
  }

  0
}
