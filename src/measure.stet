// The figures that a route's budget is held against.
import ./fiber { Picoseconds }
import ./network { ArcId, Channel, Network, way_back_meets_the_spans_in_reverse }

// Whether the delay on this channel is within the budget, from end to end and on each arc alone.
pub spec fn fits(network: Network, route: [ArcId], channel: Channel, budget: Picoseconds) -> Bool {
  frequency = network.grid.frequency_thz(channel)
  fiber.delay(network.path(route), frequency) <= budget
    and every arc in route { fiber.delay(network.arcs[arc].path(), frequency) <= budget }
}

// Whether the calls that `fits` makes all return. A proof knows nothing about one that doesn't.
spec fn is_computed(network: Network, route: [ArcId], channel: Channel) -> Bool {
  frequency = network.grid.frequency_thz(channel)
  network.path(route) returns _
    and fiber.delay(network.path(route), frequency) returns _
    and every arc in route { fiber.delay(network.arcs[arc].path(), frequency) returns _ }
}

// Whether `delays` has, for each channel, the smallest budget that the route fits.
pub spec fn measures(delays: [Picoseconds], network: Network, route: [ArcId]) -> Bool {
  delays.size == network.grid.channels and every channel in 0..delays.size, budget: Picoseconds {
    is_computed(network, route, channel)
      and (delays[channel] <= budget) == fits(network, route, channel, budget)
  }
}

// Whether `arc_delays` has each arc's own figure on each channel.
pub spec fn measures_arcs(arc_delays: [List<Picoseconds>], network: Network) -> Bool {
  arc_delays.size == network.arcs.size and every arc, delays in arc_delays {
    delays.size == network.grid.channels and every channel, delay in delays {
      frequency = network.grid.frequency_thz(channel)
      fiber.delay(network.arcs[arc].path(), frequency) returns _
        and delay == fiber.delay(network.arcs[arc].path(), frequency)
    }
  }
}

// Returns the delay that's held against a budget, for each channel. One arc can cancel another's
// delay, but a plan doesn't rely on that: the figure is never below any one arc's.
pub fn route_delays(
  network: Network,
  arc_delays: [List<Picoseconds>],
  route: [ArcId],
) -> List<Picoseconds> {
  require route.all(arc => arc < network.arcs.size)
  proved require measures_arcs(arc_delays, network)

  claim measures(result, network, route)

  // This runs for every request, so its cost mustn't grow with the number of spans in an arc.
  claim fiber.Span.rotation never called

  path = network.path(route)
  if route is [only] { return arc_delays[only] }

  var worst = network.grid.delays(path)
  for done, arc in route {
    invariant worst.size == network.grid.channels
    invariant every channel in 0..worst.size, budget: Picoseconds {
      end_to_end = fiber.delay(path, network.grid.frequency_thz(channel))
      (worst[channel] <= budget)
        == (end_to_end <= budget
          and every at in 0..done { arc_delays[route[at]][channel] <= budget })
    }

    worst = List.filled_by(worst.size, channel => max(worst[channel], arc_delays[arc][channel]))
  }

  worst
}

// A route that's travelled the other way has the same figure on every channel.
pub proof fn way_back_has_the_same_figures(
  network: Network,
  there: [ArcId],
  back: [ArcId],
  there_delays: [Picoseconds],
  back_delays: [Picoseconds],
) {
  require network.retraces(there, back)
  require measures(there_delays, network, there), measures(back_delays, network, back)

  claim there_delays == back_delays

  prove every channel, delay in there_delays { delay == back_delays[channel] } by {
    way_back_fits_too(network, there, back, channel, delay)
    way_back_fits_too(network, there, back, channel, back_delays[channel])
  }
}

proof fn way_back_fits_too(
  network: Network,
  there: [ArcId],
  back: [ArcId],
  channel: Channel,
  budget: Picoseconds,
) {
  require network.retraces(there, back), channel < network.grid.channels
  require is_computed(network, there, channel), is_computed(network, back, channel)

  claim fits(network, there, channel, budget) == fits(network, back, channel, budget)

  frequency = network.grid.frequency_thz(channel)
  way_back_meets_the_spans_in_reverse(network, there, back)
  fiber.delay_is_the_same_from_either_end(network.path(there), frequency)
  prove every hop, arc in there {
    fiber.delay(network.arcs[arc].path(), frequency)
      == fiber.delay(network.arcs[back[back.size - 1 - hop]].path(), frequency)
  } by {
    prove identical(
      network.arcs[back[back.size - 1 - hop]].path(),
      network.arcs[arc].path().reversed(),
    )

    // Each arc's own figure is unchanged for the same reason as the whole route's.
    fiber.delay_is_the_same_from_either_end(network.arcs[arc].path(), frequency)
  }
}
