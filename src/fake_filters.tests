// Filters that run as workers on the simulated machine.
import io
import tasks

// What a filter does with one chunk.
pub table Act | letter: Char | breaks_down: Bool {
  answers     | 'a'          | false
  declines    | 'd'          | false
  garbles     | 'g'          | false
  skips       | 's'          | false
  exits       | 'x'          | true
  hangs       | 'h'          | true
  runs_on     | 'l'          | true  // It never ends its line.
}

// What `moody` does with the chunks that have these starts, at any hop.
pub const moody_acts: Map<Int, Act> =
  Map.of_pairs([(4, Act.skips), (10, :garbles), (16, :exits), (22, :hangs)])

data Filter {
  smears: Bool = false,              // whether it applies `smear`, or else changes nothing
  acts: List<Map<Int, Act>> = [],    // each channel's, by start; it answers any other chunk
  reads: Bool = true,                // if not, it hangs at once
  delay: Duration? = none,           // how long it takes over each answer
  patience: Duration = forever,      // it exits with 1 if it has no input for this long
  exits_after_answer: Bool = false,  // with 0
  crashes_on: Int? = none,           // it exits with 3 on this chunk of its own, counting from 1
}

fn filter_named(name: Str) -> Filter {
  match name {
    "same" => Filter {}
    "stuck" => Filter { reads: false }
    "steady" => Filter { delay: 100ms }
    "impatient" => Filter { patience: 10s }
    "once" => Filter { exits_after_answer: true }
    "slow-once" => Filter { exits_after_answer: true, delay: 2s }
    "smear" => Filter { smears: true }
    "frail" => Filter { smears: true, crashes_on: 3 }
    "moody" => Filter { smears: true, acts: [moody_acts] }
    else => Filter { smears: true, acts: parse_acts(name.trim_prefix("acts-")) }
  }
}

// A name such as `acts-ad_x` has a letter for each of the first chunks, at a hop of 2. Each channel
// has its own, with `_` between them.
fn parse_acts(letters: Str) -> List<Map<Int, Act>> {
  letters.split('_').map(channel => {
    var acts = Map<Int, Act>()
    for index, letter in channel.char_list() {
      if Act.all.first_where(act => act.letter == letter) is some(act) { acts[2 * index] = act }
    }

    acts
  })
}

// The name of a filter that does this with the first chunks, in order of start and then channel.
pub fn acting(acts: [Act], channel_count: Int) -> Text {
  var letters: List<Text> = List.filled(channel_count, "")
  for index, act in acts { letters[index % channel_count].push_char(act.letter) }
  "acts-{letters.join("_")}"
}

// A filter that depends on the whole chunk, and whose sums are seldom whole once normalized.
pub fn smear(values: [Int]) -> List<Int> {
  List.filled_by(values.size, i => values[values.size - 1 - i] * 3 + i)
}

pub fn run_filter(name: Str) -> u8 {
  filter_named(name).serve() catch _ { 1 }
}

fn integer(word: [u8]) -> Int { word.to_int() else panic("a request has integers") }

fn answer(label: [u8], values: [Int]) {
  io.write_stdout("{label.utf8_lossy()} {values.map(value => "{value}").join(" ")}\n")
}

fn Filter.serve(self) -> u8 {
  if not @reads { _ = tasks.sleep(forever) }

  var input = io.stdin(), count = 0
  while tasks.limit_waits(@patience, () => input.read_line()) is some(line) {
    (label, some(rest)) = line.cut(' ') else panic("a request has a label")
    (start_digits, channel_digits) = label[1..].cut(':')
    start = integer(start_digits)
    channel = if channel_digits is some(digits) { integer(digits) } else { 1 }
    values = rest.words().map(word => integer(word))

    // Workers then finish out of order.
    _ = tasks.sleep(Duration.from_ms(start * 7 % 5))

    count += 1
    if count == @crashes_on { return 3 }
    if @delay is some(delay) { _ = tasks.sleep(delay) }
    match @acts.get(channel - 1)?.get(start) else :answers {
      :answers => answer(label, if @smears { smear(values) } else { values })
      :declines => answer(label, [])
      :garbles => answer(label, values[1..])
      :skips => {}
      :exits => return 3
      :hangs => _ = tasks.sleep(forever)
      :runs_on => loop { io.write_stdout(" ".repeat(1000)) }
    }

    if @exits_after_answer { break }
  }

  0
}
