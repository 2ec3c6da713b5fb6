// A delay for each channel of a range.
import ./fiber { Picoseconds }
import ./network { ChannelRange }

pub data Delays { channels: ChannelRange, figures: List<Picoseconds> }
  where figures.size == channels.count

pub fn Delays.on(self, channel: Int) -> Picoseconds {
  proved require @channels.has(channel)

  @figures[channel - @channels.first]
}

// Returns the delays on some of the channels, from the lowest of those.
pub fn Delays.across(self, some_channels: ChannelRange) -> [Picoseconds] {
  proved require @channels.includes(some_channels)

  claim result.size == some_channels.count
  claim every at, delay in result { delay == @on(some_channels.first + at) }

  start = some_channels.first - @channels.first
  @figures[start..start + some_channels.count]
}
