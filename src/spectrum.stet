// Which parts of the grid are taken on each arc.
import ./network { ArcId, Channel, ChannelCount }
import ./slot { Slot, is_inside, meet }

pub type Spectrum {
  pub readonly arc_count: Size,
  pub readonly channels: ChannelCount,

  // By arc, and then by half of a spacing, since a slot of an even size ends at a channel's center.
  is_taken: List<List<Bool>>,
}
  claim @is_taken.size == @arc_count and every halves in @is_taken { halves.size == 2 * @channels }

// The first half of a spacing that the slot covers. It covers two for each of its spacings.
fn first_half(channel: Channel, slot: Slot) -> Int { 2 * channel + 1 - slot }

// Whether the slot is inside the grid, and none of it is taken on this arc.
pub spec fn Spectrum.has_room(self, arc: ArcId, channel: Channel, slot: Slot) -> Bool {
  first = first_half(channel, slot)
  arc < @arc_count
    and is_inside(channel, slot, @channels)
    and every half in first..first + 2 * slot { not @is_taken[arc][half] }
}

pub fn Spectrum.new(arc_count: Size, channels: ChannelCount) -> Spectrum {
  claim result.arc_count == arc_count and result.channels == channels
  claim every arc: ArcId, channel: Channel, slot: Slot {
    result.has_room(arc, channel, slot) == (arc < arc_count and is_inside(channel, slot, channels))
  }

  is_taken = List.filled(arc_count, List.filled(2 * channels, false))
  Spectrum { arc_count, channels, is_taken }
}

pub fn Spectrum.is_free(self, arc: ArcId, channel: Channel, slot: Slot) -> Bool {
  proved require arc < @arc_count and is_inside(channel, slot, @channels)

  claim result == @has_room(arc, channel, slot)

  first = first_half(channel, slot)
  not @is_taken[arc][first..first + 2 * slot].has(true)
}

// Takes as much of the slot as is inside the grid.
pub fn Spectrum.occupy(edit self, on: ArcId, chosen: Channel, size: Slot) {
  proved require on < @arc_count

  claim @arc_count == old @arc_count and @channels == old @channels

  // It takes away the room for just the slots that would overlap this one.
  claim every arc: ArcId, channel: Channel, slot: Slot {
    @has_room(arc, channel, slot)
      == ((old self).has_room(arc, channel, slot)
        and not (arc == on and meet(chosen, size, channel, slot)))
  }

  first = max(first_half(chosen, size), 0)
  end = min(first_half(chosen, size) + 2 * size, 2 * @channels)
  for next in first..end {
    invariant every arc in 0..@arc_count, half in 0..2 * @channels {
      @is_taken[arc][half] == ((old @is_taken)[arc][half] or (arc == on and first <= half < next))
    }

    @is_taken[on][next] = true
  }

  // Two slots that overlap both cover the later of their first halves.
  prove every channel: Channel, slot: Slot {
    if is_inside(channel, slot, @channels) and meet(chosen, size, channel, slot) {
      @is_taken[on][max(first, first_half(channel, slot))] and not @has_room(on, channel, slot)
    }
  }
}
