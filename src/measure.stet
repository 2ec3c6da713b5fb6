// The figures that a route's budget is held against.
import ./fiber { Picoseconds, Stretch }
import ./network { ArcId, Channel, Network }

// The route's arcs in order, each as light of this channel meets its spans.
spec fn stretches_along(network: Network, route: [ArcId], channel: Channel) -> [Stretch] {
  require route.all(arc => arc < network.arcs.size)

  route.map(arc => Stretch(network.arcs[arc].path(), network.grid.frequency_thz(channel)))
}

// Whether the delay on this channel is within the budget, from end to end and on each arc alone.
pub spec fn fits(network: Network, route: [ArcId], channel: Channel, budget: Picoseconds) -> Bool {
  frequency = network.grid.frequency_thz(channel)
  fiber.joined_delay(stretches_along(network, route, channel)) <= budget
    and every arc in route { fiber.delay(network.arcs[arc].path(), frequency) <= budget }
}

// Whether the calls that `fits` makes all return. A proof knows nothing about one that doesn't.
spec fn is_computed(network: Network, route: [ArcId], channel: Channel) -> Bool {
  frequency = network.grid.frequency_thz(channel)
  route.all(arc => arc < network.arcs.size)
    and fiber.joined_delay(stretches_along(network, route, channel)) returns _
    and every arc in route { fiber.delay(network.arcs[arc].path(), frequency) returns _ }
}

// Whether `delays` has, for each channel, the smallest budget that the route fits.
pub spec fn measures(delays: [Picoseconds], network: Network, route: [ArcId]) -> Bool {
  delays.size == network.grid.channels and every channel in 0..delays.size, budget: Picoseconds {
    is_computed(network, route, channel)
      and (delays[channel] <= budget) == fits(network, route, channel, budget)
  }
}

// Whether `arc_delays` has each arc's own figure on each channel.
pub spec fn measures_arcs(arc_delays: [List<Picoseconds>], network: Network) -> Bool {
  arc_delays.size == network.arcs.size and every arc, delays in arc_delays {
    delays.size == network.grid.channels and every channel, delay in delays {
      frequency = network.grid.frequency_thz(channel)
      fiber.delay(network.arcs[arc].path(), frequency) returns _
        and delay == fiber.delay(network.arcs[arc].path(), frequency)
    }
  }
}

// Whether `stretches` has what each arc does to the light of each channel.
spec fn composes_arcs(stretches: [List<Stretch>], network: Network) -> Bool {
  stretches.size == network.arcs.size and every arc, row in stretches {
    row.size == network.grid.channels and every channel, stretch in row {
      identical(stretch, Stretch(network.arcs[arc].path(), network.grid.frequency_thz(channel)))
    }
  }
}

// What's worked out once for each arc, and shared by the routes that cross it. Both lists are by
// arc, and then by channel.
pub data Survey { stretches: List<List<Stretch>>, arc_delays: List<List<Picoseconds>> }

pub spec fn Survey.describes(self, network: Network) -> Bool {
  composes_arcs(@stretches, network) and measures_arcs(@arc_delays, network)
}

pub fn Survey.new(network: Network) -> Survey {
  claim result.describes(network)

  stretches = network.arcs.map(arc => arc.stretches(network.grid))
  arc_delays = stretches.map(row => row.map(stretch => fiber.joined_delay([stretch])))
  Survey { stretches, arc_delays }
}

// Returns the delay that's held against a budget, for each channel. One arc can cancel another's
// delay, but a plan doesn't rely on that: the figure is never below any one arc's.
pub fn route_delays(network: Network, survey: Survey, route: [ArcId]) -> List<Picoseconds> {
  require route.all(arc => arc < network.arcs.size)
  proved require survey.describes(network)

  claim measures(result, network, route)

  // This runs for every request, so its cost mustn't grow with the number of spans in an arc.
  claim fiber.Span.rotation never called

  arc_delays = survey.arc_delays
  if route is [only] { return arc_delays[only] }

  var worst = List.filled_by(network.grid.channels, channel => {
    fiber.joined_delay(route.map(arc => survey.stretches[arc][channel]))
  })

  for done, arc in route {
    invariant worst.size == network.grid.channels
    invariant every channel in 0..worst.size, budget: Picoseconds {
      end_to_end = fiber.joined_delay(stretches_along(network, route, channel))
      (worst[channel] <= budget)
        == (end_to_end <= budget
          and every at in 0..done { arc_delays[route[at]][channel] <= budget })
    }

    worst = List.filled_by(worst.size, channel => max(worst[channel], arc_delays[arc][channel]))
  }

  worst
}

// A route that's travelled the other way has the same figure on every channel.
pub proof fn way_back_has_the_same_figures(
  network: Network,
  there: [ArcId],
  back: [ArcId],
  there_delays: [Picoseconds],
  back_delays: [Picoseconds],
) {
  require network.retraces(there, back)
  require measures(there_delays, network, there), measures(back_delays, network, back)

  claim there_delays == back_delays

  prove every channel, delay in there_delays { delay == back_delays[channel] } by {
    way_back_fits_too(network, there, back, channel, delay)
    way_back_fits_too(network, there, back, channel, back_delays[channel])
  }
}

proof fn way_back_fits_too(
  network: Network,
  there: [ArcId],
  back: [ArcId],
  channel: Channel,
  budget: Picoseconds,
) {
  require network.retraces(there, back), channel < network.grid.channels
  require is_computed(network, there, channel), is_computed(network, back, channel)

  claim fits(network, there, channel, budget) == fits(network, back, channel, budget)

  frequency = network.grid.frequency_thz(channel)
  prove every hop, arc in there {
    identical(network.arcs[back[back.size - 1 - hop]].path(), network.arcs[arc].path().reversed())
  }

  fiber.joined_delay_is_the_same_from_either_end(
    stretches_along(network, there, channel),
    stretches_along(network, back, channel),
  )
  prove every hop, arc in there {
    fiber.delay(network.arcs[arc].path(), frequency)
      == fiber.delay(network.arcs[back[back.size - 1 - hop]].path(), frequency)
  } by {
    // Each arc's own figure is unchanged for the same reason as the whole route's.
    fiber.delay_is_the_same_from_either_end(network.arcs[arc].path(), frequency)
  }
}
