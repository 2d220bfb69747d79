// Filters that run as workers on the simulated machine, and a way to run the command with them.
import io
import tasks

// What `moody` does with a chunk depends on its start.
pub const skips_at = 4
pub const garbles_at = 10
pub const crashes_at = 16
pub const hangs_at = 22

// A filter that depends on the whole chunk, and whose sums are seldom whole once normalized.
pub fn smear(values: [Int]) -> List<Int> {
  List.filled_by(values.size, i => values[values.size - 1 - i] * 3 + i)
}

fn answer(label: [u8], values: [Int]) {
  io.write_stdout("{label.utf8_lossy()} {values.map(value => "{value}").join(" ")}\n")
}

// Runs the filter with this name:
// - `same` changes nothing, and `smear` applies that function.
// - `moody` is like `smear`, but fails in a different way at each of the starts above.
// - `stuck` never reads its input.
// - `steady` changes nothing, and takes 100 ms over each chunk.
// - `once` changes nothing, and exits with 0 after one chunk. `slow-once` takes 2 s over it.
// - `frail` is like `smear`, but exits with 3 on its third chunk.
// - `acts-` and some letters is like `smear`, but does what the letters say with the first chunks,
//   at a hop of 2: `a` answers, `d` declines, `g` garbles, `s` skips, `x` exits, `h` hangs and `l`
//   never ends its line. Each channel has its own letters, with `_` between them.
// - `impatient` changes nothing, and exits with 1 once it has had no input for 10 s.
pub fn run_filter(name: Str) -> u8 {
  if name == "stuck" { _ = tasks.sleep(forever) }
  serve(name) catch _ { 1 }
}

fn integer(word: [u8]) -> Int { word.to_int() else panic("a request has integers") }

fn serve(name: Str) -> u8 {
  var input = io.stdin(), count = 0
  patience = if name == "impatient" { 10s } else { forever }
  while tasks.limit_waits(patience, () => input.read_line()) is some(line) {
    (label, some(rest)) = line.cut(' ') else panic("a request has a label")
    (start_digits, channel_digits) = label[1..].cut(':')
    start = integer(start_digits)
    channel = if channel_digits is some(digits) { integer(digits) } else { 1 }
    values = rest.words().map(word => integer(word))

    // Workers then finish out of order.
    _ = tasks.sleep(Duration.from_ms(start * 7 % 5))

    if name == "moody" {
      if start == skips_at { continue }
      if start == crashes_at { return 3 }
      if start == hangs_at { _ = tasks.sleep(forever) }
      if start == garbles_at {
        answer(label, values[1..])
        continue
      }
    }

    match name.strip_prefix("acts-")?.split('_').get(channel - 1)?.get(start / 2) else 'a' {
      'd' => {
        answer(label, [])
        continue
      }
      'g' => {
        answer(label, values[1..])
        continue
      }
      's' => continue
      'x' => return 3
      'h' => _ = tasks.sleep(forever)
      'l' => loop { io.write_stdout(" ".repeat(1000)) }
      else => {}
    }

    count += 1
    if name == "frail" and count == 3 { return 3 }
    if name == "steady" { _ = tasks.sleep(100ms) }
    if name == "slow-once" { _ = tasks.sleep(2s) }
    if name is "same" | "steady" | "impatient" | "once" | "slow-once" {
      answer(label, values)
    } else {
      answer(label, smear(values))
    }

    if name is "once" | "slow-once" { break }
  }

  0
}
