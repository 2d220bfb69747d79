// What the command should print, worked out slowly on the whole recording. It uses none of the
// program's code.
import server/scenarios { CommandResult }
import ./fake_filters { smear }

// The starts of the chunks that hold a sample.
fn starts(sample_count: Int, length: Int, hop: Int) -> List<Int> {
  var found = List<Int>()
  for start in 0..sample_count + length by hop {
    first = start - (length - hop)
    if max(first, 0) < min(first + length, sample_count) { found.push(start) }
  }

  found
}

// `is_lost` picks the lost chunks by their starts, and the others go through `smear`. The gaps are
// printed without their reasons.
pub fn expected(
  recording: [Int],
  weights: [Int],
  hop: Int,
  is_lost: fn(Int) -> Bool,
) -> CommandResult {
  var sums = List.filled(recording.size, 0), window_sums = List.filled(recording.size, 0)
  var missing = Set<Int>(), result = CommandResult {}
  for start in starts(recording.size, weights.size, hop) {
    first = start - (weights.size - hop)
    answer =
      smear(List.filled_by(weights.size, i => weights[i] * (recording.get(first + i) else 0)))
    held = List.filled_by(weights.size, i => first + i).filter(at => 0 <= at < recording.size)
    for sample in held {
      sums[sample] += answer[sample - first]
      window_sums[sample] += weights[sample - first]
    }

    if is_lost(start) {
      missing.extend(held)
      result.exit_code = 1
      result.stderr += "overlap-add: gap in samples {held[0]} to {held[held.size - 1]}\n"
    }
  }

  for sample, sum in sums {
    divisor = window_sums[sample]
    result.stdout += if missing.has(sample) {
      "nan\n"
    } else if sum % divisor == 0 {
      "{sum / divisor}\n"
    } else {
      "{sum * divisor.sign()}/{divisor.abs()}\n"
    }
  }

  result
}

// A gap in one of the channels, which count from 0 here. It's only named if there are several.
fn gap(channel: Int, channel_count: Int, first: Int, last: Int) -> Text {
  place = if channel_count > 1 { "channel {channel + 1}, " } else { "" }
  "overlap-add: gap in {place}samples {first} to {last}\n"
}

// The first and last samples that a chunk holds.
fn held_by(start: Int, sample_count: Int, length: Int, hop: Int) -> (Int, Int) {
  first = start - (length - hop)
  (max(first, 0), min(first + length, sample_count) - 1)
}

// Like `expected`, for several channels. Each is filtered as if it were the whole recording, and
// `is_lost` takes a start and a channel.
pub fn expected_channels(
  channels: [List<Int>],
  weights: [Int],
  hop: Int,
  is_lost: fn(Int, Int) -> Bool,
) -> CommandResult {
  sample_count = channels[0].size
  alone = List.filled_by(channels.size, channel => {
    expected(channels[channel], weights, hop, start => is_lost(start, channel)).stdout
  })

  var result = CommandResult {}
  for frame in 0..sample_count {
    result.stdout += "{alone.map(text => "{text.lines()[frame]}").join(" ")}\n"
  }

  for start in starts(sample_count, weights.size, hop) {
    for channel in 0..channels.size {
      if not is_lost(start, channel) { continue }
      result.exit_code = 1
      (first, last) = held_by(start, sample_count, weights.size, hop)
      result.stderr += gap(channel, channels.size, first, last)
    }
  }

  result
}

// What's printed on giving up after `count` chunks, with room for `queued` in the queues, and all
// of the gaps. It's none if the recording has fewer chunks.
pub fn given_up(
  channel_count: Int,
  sample_count: Int,
  length: Int,
  hop: Int,
  count: Int,
  queued: Int,
) -> CommandResult? {
  all = starts(sample_count, length, hop)
    .flat_map(start => { List.filled_by(channel_count, channel => (start, channel)) })

  if all.size < count { return none }
  var result = CommandResult { exit_code: 2 }
  for (start, channel) in all[..count] {
    (first, last) = held_by(start, sample_count, length, hop)
    result.stderr += gap(channel, channel_count, first, last)
  }

  var written = 0
  for frame in 0..sample_count {
    if all[count..].all(chunk => frame < chunk.0 - (length - hop)) {
      result.stdout += "nan{" nan".repeat(channel_count - 1)}\n"
      written += 1
    }
  }

  // The last gaps reach the end of the chunk that waits for room in the queues.
  (waiting, _) = all[min(count + queued, all.size) - 1]
  (_, last_sent) = held_by(waiting, sample_count, length, hop)
  if written <= last_sent {
    for channel in 0..channel_count {
      result.stderr += gap(channel, channel_count, written, last_sent)
    }
  }

  result
}

// Whether these bytes may end a WAV, if they follow a section of this size.
pub fn is_clean_ending(bytes: [u8], size_before: Int) -> Bool {
  rest = bytes[min(size_before % 2, bytes.size)..]
  if rest.is_empty() { return true }

  size = Int(rest.le32(4) else return false)
  name = rest[..4]
  name.all(byte => 32 <= byte <= 126)
    and name != "RIFF".bytes
    and name != "RF64".bytes
    and 8 + size <= rest.size
    and is_clean_ending(rest[8 + size..], size)
}
