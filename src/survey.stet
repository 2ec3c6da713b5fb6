// What each arc does to the light, worked out once and shared by the routes that cross it.
import ./fiber { Picoseconds, Stretch }
import ./network { ArcId, Channel, Network, Offset, Reach, Request }

// Whether `delays` has the arc's own figure at this offset from each channel.
spec fn measures_arc(delays: [Picoseconds], network: Network, arc: Int, offset: Offset) -> Bool {
  require 0 <= arc < network.arcs.size

  delays.size == network.grid.channels and every channel, delay in delays {
    frequency = network.grid.frequency_thz(channel, offset)
    fiber.delay(network.arcs[arc].path(), frequency) returns _
      and delay == fiber.delay(network.arcs[arc].path(), frequency)
  }
}

// Whether `arc_delays` has each arc's own figure at each channel's center.
pub spec fn measures_arcs(arc_delays: [List<Picoseconds>], network: Network) -> Bool {
  arc_delays.size == network.arcs.size
    and every arc, delays in arc_delays { measures_arc(delays, network, arc, 0) }
}

// Whether `stretches` has what the arc does to the light at this offset from each channel.
spec fn composes_arc(stretches: [Stretch], network: Network, arc: Int, offset: Offset) -> Bool {
  require 0 <= arc < network.arcs.size

  stretches.size == network.grid.channels and every channel, stretch in stretches {
    frequency = network.grid.frequency_thz(channel, offset)
    identical(stretch, Stretch(network.arcs[arc].path(), frequency))
  }
}

// What arcs do to the light at one offset from single channels.
type LitStretches = Map<(ArcId, Channel), Stretch>

spec fn composes_lit(stretches: LitStretches, network: Network, offset: Offset) -> Bool {
  every arc: ArcId, channel: Channel {
    if stretches.get((arc, channel)) is some(stretch) {
      frequency = network.grid.frequency_thz(channel, offset)
      arc < network.arcs.size and identical(stretch, Stretch(network.arcs[arc].path(), frequency))
    }
  }
}

// What's worked out once for each arc at one offset, and shared by the routes that cross it. Both
// lists are by arc, and then by channel. An arc that wasn't wanted whole has no channels in them,
// and has just those that are lit on it in `lit_stretches`.
pub data Survey {
  offset: Offset,
  stretches: List<List<Stretch>>,
  arc_delays: List<List<Picoseconds>>,
  lit_stretches: LitStretches,
}

pub spec fn Survey.describes(self, network: Network, arc: Int) -> Bool {
  @stretches.size == network.arcs.size
    and @arc_delays.size == network.arcs.size
    and 0 <= arc < network.arcs.size
    and composes_arc(@stretches[arc], network, arc, @offset)
    and measures_arc(@arc_delays[arc], network, arc, @offset)
}

// Whether the survey has all that's needed to measure the request.
pub spec fn Survey.serves(self, network: Network, request: Request) -> Bool {
  composes_lit(@lit_stretches, network, @offset) and every arc in request.route {
    @describes(network, arc) or (request.channel is some(own) and @lit_stretches.has((arc, own)))
  }
}

fn Survey.new(
  network: Network,
  offset: Offset,
  is_wanted: [Bool],
  take lit_stretches: LitStretches,
) -> Survey {
  require is_wanted.size == network.arcs.size

  claim result.offset == offset and result.arc_delays.size == network.arcs.size
  claim identical(result.lit_stretches, lit_stretches)
  claim every arc in 0..network.arcs.size {
    if is_wanted[arc] { result.describes(network, arc) }
  }

  stretches = List.filled_by(network.arcs.size, arc => {
    if is_wanted[arc] { network.arcs[arc].stretches(network.grid, offset) } else { List<Stretch>() }
  })

  arc_delays = stretches.map(row => row.map(stretch => fiber.joined_delay([stretch])))
  Survey { offset, stretches, arc_delays, lit_stretches }
}

pub fn Survey.of_centers(network: Network) -> Survey {
  claim result.offset == 0 and measures_arcs(result.arc_delays, network)
  claim every request in network.requests { result.serves(network, request) }

  Survey(network, 0, List.filled(network.arcs.size, true), LitStretches())
}

// Returns, for each arc, whether a request that isn't lit crosses it and reaches this far.
fn arcs_reached(network: Network, requests: [Request], distance: Reach) -> List<Bool> {
  proved require every request in requests { network.can_hold(request) }

  claim result.size == network.arcs.size
  claim every request in requests {
    if request.channel is none and request.reach_ghz() >= distance {
      every arc in request.route { result[arc] }
    }
  }

  var is_reached = List.filled(network.arcs.size, false)
  for request in requests {
    if request.channel is not none or request.reach_ghz() < distance { continue }
    for arc in request.route { is_reached[arc] = true }
  }

  is_reached
}

// Surveys just the arcs and channels that are needed by the requests that reach this offset.
pub fn Survey.of_offset(network: Network, requests: [Request], offset: Offset) -> Survey {
  proved require every request in requests { network.can_hold(request) }

  claim result.offset == offset
  claim every request in requests {
    if request.reach_ghz() >= offset.abs() { result.serves(network, request) }
  }

  is_whole = arcs_reached(network, requests, offset.abs())
  var lit_stretches = LitStretches()
  for done, request in requests {
    invariant composes_lit(lit_stretches, network, offset)
    invariant every earlier in requests[..done] {
      if earlier.channel is some(channel) and earlier.reach_ghz() >= offset.abs() {
        every arc in earlier.route { is_whole[arc] or lit_stretches.has((arc, channel)) }
      }
    }

    own = request.channel else continue
    if request.reach_ghz() < offset.abs() { continue }

    frequency = network.grid.frequency_thz(own, offset)
    spec before = lit_stretches
    for hops, arc in request.route {
      invariant composes_lit(lit_stretches, network, offset)
      invariant every key: (ArcId, Channel) {
        if before.has(key) { lit_stretches.has(key) }
      }

      invariant every crossed in request.route[..hops] {
        is_whole[crossed] or lit_stretches.has((crossed, own))
      }

      if is_whole[arc] or lit_stretches.has((arc, own)) { continue }
      lit_stretches[(arc, own)] = Stretch(network.arcs[arc].path(), frequency)
    }
  }

  Survey(network, offset, is_whole, lit_stretches)
}
