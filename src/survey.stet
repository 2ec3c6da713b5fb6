// What each arc does to the light, worked out once and shared by the routes that cross it.
import ./fiber { Picoseconds, Stretch }
import ./network { ArcId, ChannelRange, Network, Offset }

// The arcs and channels that have been asked for so far, at one offset from those channels.
//
// A *run* is one arc on a range of channels. `starts` says where each run begins in the two lists,
// which have an item for each of its channels.
pub type Survey {
  pub readonly offset: Offset,
  pub readonly stretches: List<Stretch>,
  pub readonly delays: List<Picoseconds>,  // of the arc alone
  starts: Map<(ArcId, ChannelRange), Size>,
}
  claim @delays.size == @stretches.size

pub fn Survey.new(offset: Offset) -> Survey {
  claim result.offset == offset and every network: Network { result.describes(network) }

  Survey { offset, stretches: [], delays: [], starts: Map() }
}

// Whether the lists have the arc on these channels, from `start` on.
pub spec fn Survey.has_run(
  self,
  network: Network,
  start: Int,
  arc: ArcId,
  channels: ChannelRange,
) -> Bool {
  arc < network.arcs.size
    and channels.end() <= network.grid.channels
    and 0 <= start <= @stretches.size - channels.count
    and every at in 0..channels.count {
      path = network.arcs[arc].path()
      frequency = network.grid.frequency_thz(channels.first + at, @offset)
      identical(@stretches[start + at], Stretch(path, frequency))
        and fiber.delay(path, frequency) returns _
        and @delays[start + at] == fiber.delay(path, frequency)
    }
}

// Whether each arc of the route has such a run, from its own start.
pub spec fn Survey.has_route(
  self,
  network: Network,
  starts: [Size],
  route: [ArcId],
  channels: ChannelRange,
) -> Bool {
  starts.size == route.size
    and every hop, arc in route { @has_run(network, starts[hop], arc, channels) }
}

// Whether all that's in the survey is true of the network.
pub spec fn Survey.describes(self, network: Network) -> Bool {
  every arc: ArcId, channels: ChannelRange {
    if @starts.get((arc, channels)) is some(start) { @has_run(network, start, arc, channels) }
  }
}

// Whether the arc has been worked out on these channels, or on the whole grid.
pub spec fn Survey.knows(self, network: Network, arc: ArcId, channels: ChannelRange) -> Bool {
  @starts.has((arc, channels)) or @starts.has((arc, network.grid.all_channels()))
}

// Returns where the arc's run on these channels begins, and works it out if it isn't there yet.
pub fn Survey.start_of(edit self, network: Network, arc: ArcId, channels: ChannelRange) -> Size {
  proved require arc < network.arcs.size and channels.end() <= network.grid.channels
  proved require @describes(network)

  claim @offset == old @offset and @describes(network)
  claim @has_run(network, result, arc, channels)

  // What was there stays where it was.
  claim every start: Size, other: ArcId, range: ChannelRange {
    if (old self).has_run(network, start, other, range) { @has_run(network, start, other, range) }
  }

  // An arc's spans are gone through once, however many requests cross it.
  claim if (old self).knows(network, arc, channels) { fiber.Span.rotation never called }
  claim @knows(network, arc, channels) and every key: (ArcId, ChannelRange) {
    if (old @starts).has(key) { @starts.has(key) }
  }

  if @starts.get((arc, channels)) is some(start) { return start }

  // A run on the whole grid has every other run of its arc inside it.
  if @starts.get((arc, network.grid.all_channels())) is some(start) {
    return start + channels.first
  }

  start = @stretches.size
  path = network.arcs[arc].path()
  for done in 0..channels.count {
    invariant @stretches.size == start + done and @delays.size == start + done

    invariant every at in 0..done {
      frequency = network.grid.frequency_thz(channels.first + at, @offset)
      identical(@stretches[start + at], Stretch(path, frequency))
        and fiber.delay(path, frequency) returns _
        and @delays[start + at] == fiber.delay(path, frequency)
    }

    stretch = Stretch(path, network.grid.frequency_thz(channels.first + done, @offset))
    @delays.push(fiber.joined_delay([stretch]))
    @stretches.push(stretch)
  }

  @starts[(arc, channels)] = start
  start
}

// Returns where the run of each arc of the route begins.
pub fn Survey.starts_along(
  edit self,
  network: Network,
  route: [ArcId],
  channels: ChannelRange,
) -> List<Size> {
  proved require every arc in route { arc < network.arcs.size }
  proved require channels.end() <= network.grid.channels and @describes(network)

  claim @offset == old @offset and @describes(network)
  claim @has_route(network, result, route, channels)

  var starts = List<Size>()
  for arc in route { starts.push(@start_of(network, arc, channels)) }

  starts
}
