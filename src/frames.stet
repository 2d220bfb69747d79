// A *frame* is one sample of each channel. The code passes frames around as *columns*, with a list
// of samples for each channel, and the claims speak of the frames themselves.
//
// A channel is known by its index, from 0, except where a user sees it.

pub type ChannelCount = Int where 1 <= it <= 64
pub type ChannelNumber = Int where 1 <= it <= 64

// What labels and gaps call a channel. They don't name the only one.
pub fn number_of(channel: Int, channel_count: ChannelCount) -> ChannelNumber? {
  require 0 <= channel < channel_count
  claim if channel_count == 1 { result is none } else { result == channel + 1 }

  if channel_count == 1 { none } else { channel + 1 }
}

pub spec fn are_columns(columns: [List<i128?>]) -> Bool {
  columns.size > 0 and every totals in columns { totals.size == columns[0].size }
}

pub spec fn frame_at(columns: [List<i128?>], index: Int) -> [i128?] {
  columns.map(totals => totals.get(index) else none)
}

pub spec fn frames_of(columns: [List<i128?>]) -> [List<i128?>] {
  range_list(0, columns.first()?.size else 0).map(index => frame_at(columns, index))
}

// One channel's totals.
pub spec fn column(frames: [List<i128?>], channel: Int) -> [i128?] {
  frames.map(frame => frame.get(channel) else none)
}

pub proof fn columns_come_back(frames: [List<i128?>], columns: [List<i128?>], channel: Int) {
  require are_columns(columns), 0 <= channel < columns.size
  claim column(frames + frames_of(columns), channel) == column(frames, channel) + columns[channel]
}

// One channel's share of a run's chunks, or of their outcomes, which go to the channels in turn.
pub spec fn in_channel<T: Exact>(items: [T], channel_count: ChannelCount, channel: Int) -> [T] {
  claim if 0 <= channel < channel_count {
    result.size
      == items.size / channel_count + if channel < items.size % channel_count { 1 } else { 0 }
  }

  if items.size == 0 { return [] }
  last = items.size - 1
  earlier = in_channel(items[..last], channel_count, channel)
  if last % channel_count == channel { earlier + [items[last]] } else { earlier }
}

pub proof fn one_more<T: Exact>(items: [T], item: T, channel_count: ChannelCount) {
  claim every channel in 0..channel_count {
    earlier = in_channel(items, channel_count, channel)
    in_channel(items + [item], channel_count, channel)
      == if items.size % channel_count == channel { earlier + [item] } else { earlier }
  }
}

pub proof fn place_of(count: Int, channel_count: ChannelCount, round: Int, channel: Int) {
  require round >= 0, 0 <= channel < channel_count, count == round * channel_count + channel
  claim count / channel_count == round and count % channel_count == channel
}
