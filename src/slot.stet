// A lightpath's slot is the part of the grid that it takes, centered on its channel.
import ./network { Channel, ChannelCount, ChannelRange, Spacing, Width }

// The size of a slot, in spacings. The greatest width takes 1,000 of the smallest spacing.
pub type Slot = Int where 1 <= it <= 1000

// Whether the slot is inside a grid that ends half a spacing past its first and last channels.
// Both sides of each comparison are doubled, to keep them whole.
pub spec fn is_inside(channel: Int, slot: Int, channels: Int) -> Bool {
  2 * channel - slot >= -1 and 2 * channel + slot <= 2 * (channels - 1) + 1
}

// Whether slots on these two channels have any spectrum in common. Slots that only touch don't.
pub spec fn meet(channel: Int, slot: Int, other_channel: Int, other_slot: Int) -> Bool {
  2 * (channel - other_channel).abs() < slot + other_slot
}

// One division of exact numbers rounds just as reading the spacing did. So 99.9 in three parts
// equals 33.3, though the float 99.9 is more than three times the float 33.3.
fn is_enough(slot: Slot, width: Width, spacing_ghz: Spacing) -> Bool {
  F64(width.units) / F64(1000 * slot) <= spacing_ghz
}

// Returns the width in spacings, rounded up, or one spacing if there's no width.
pub fn of(width_ghz: Width?, spacing_ghz: Spacing) -> Slot {
  // The signal fits, and one spacing fewer would have none to spare, give or take 1 Hz.
  claim if width_ghz is some(width) {
    signal_ghz = F64(width.units) / 1000.0
    F64(result) * spacing_ghz >= signal_ghz - 1e-9
      and F64(result - 1) * spacing_ghz <= signal_ghz + 1e-9
  } else {
    result == 1
  }

  width = width_ghz else return 1
  var slot: Slot = 1
  while not is_enough(slot, width, spacing_ghz) { slot += 1 }
  slot
}

// Returns how many channels the slot reaches into, on each side of its own.
pub fn margin(slot: Slot) -> Size {
  claim every channel: Size, channels: Size {
    is_inside(channel, slot, channels) == (result <= channel < channels - result)
  }

  slot / 2
}

// Returns the channels where the slot is inside a grid of this many, unless there are none.
pub fn channels_inside(slot: Slot, channels: ChannelCount) -> ChannelRange? {
  claim every channel: Size {
    is_inside(channel, slot, channels) == (result is some(inside) and inside.has(channel))
  }

  claim if result is some(inside) { inside.count > 0 }

  count = channels - 2 * margin(slot)
  if count <= 0 { return none }
  ChannelRange { first: margin(slot), count }
}

// Returns the channels of a grid of this many whose own spacing the slot covers any part of. A
// reserved slot may stick out of the grid.
pub fn channels_covered(center: Channel, slot: Slot, channels: ChannelCount) -> ChannelRange {
  proved require center < channels

  claim every channel: Channel {
    result.has(channel) == (channel < channels and meet(center, slot, channel, 1))
  }

  first = max(center - margin(slot), 0)
  end = min(center + margin(slot) + 1, channels)
  ChannelRange { first, count: end - first }
}
