// The figures that a request's budget is held against.
import ./fiber { Picoseconds, Stretch }
import ./network { ArcId, Channel, Network, Offset, Reach, Request }

// The route's arcs in order, each as light of this frequency meets its spans.
spec fn stretches_along(network: Network, route: [ArcId], frequency: F64) -> [Stretch] {
  require route.all(arc => arc < network.arcs.size)

  claim result.size == route.size

  route.map(arc => Stretch(network.arcs[arc].path(), frequency))
}

// Whether the delay at this frequency is within the budget, from end to end and on each arc alone.
spec fn fits_at(network: Network, route: [ArcId], frequency: F64, budget: Picoseconds) -> Bool {
  opaque
  fiber.joined_delay(stretches_along(network, route, frequency)) <= budget
    and every arc in route { fiber.delay(network.arcs[arc].path(), frequency) <= budget }
}

// Whether that's so at the channel's center, and at every whole GHz within reach on both sides.
pub spec fn fits(
  network: Network,
  route: [ArcId],
  channel: Channel,
  reach: Reach,
  budget: Picoseconds,
) -> Bool {
  every offset in -reach..=reach {
    fits_at(network, route, network.grid.frequency_thz(channel, offset), budget)
  }
}

// Whether the calls that `fits_at` makes all return. A proof knows nothing about one that doesn't.
spec fn is_computed(network: Network, route: [ArcId], frequency: F64) -> Bool {
  opaque
  route.all(arc => arc < network.arcs.size)
    and fiber.joined_delay(stretches_along(network, route, frequency)) returns _
    and every arc in route { fiber.delay(network.arcs[arc].path(), frequency) returns _ }
}

// Whether `delays` has, for each channel, the smallest budget that the route fits at this offset.
spec fn measures_at(
  delays: [Picoseconds],
  network: Network,
  route: [ArcId],
  offset: Offset,
) -> Bool {
  delays.size == network.grid.channels and every channel in 0..delays.size, budget: Picoseconds {
    frequency = network.grid.frequency_thz(channel, offset)
    is_computed(network, route, frequency)
      and (delays[channel] <= budget) == fits_at(network, route, frequency, budget)
  }
}

// Whether `delays` has, for each channel, the smallest budget that the route fits across the reach.
pub spec fn measures(
  delays: [Picoseconds],
  network: Network,
  route: [ArcId],
  reach: Reach,
) -> Bool {
  opaque
  delays.size == network.grid.channels
    and (every channel in 0..delays.size, offset in -reach..=reach {
      is_computed(network, route, network.grid.frequency_thz(channel, offset))
    })
    and every channel in 0..delays.size, budget: Picoseconds {
      (delays[channel] <= budget) == fits(network, route, channel, reach, budget)
    }
}

// Whether `delays` has the arc's own figure at this offset from each channel.
spec fn measures_arc(delays: [Picoseconds], network: Network, arc: Int, offset: Offset) -> Bool {
  require 0 <= arc < network.arcs.size

  delays.size == network.grid.channels and every channel, delay in delays {
    frequency = network.grid.frequency_thz(channel, offset)
    fiber.delay(network.arcs[arc].path(), frequency) returns _
      and delay == fiber.delay(network.arcs[arc].path(), frequency)
  }
}

// Whether `arc_delays` has each arc's own figure at each channel's center.
pub spec fn measures_arcs(arc_delays: [List<Picoseconds>], network: Network) -> Bool {
  arc_delays.size == network.arcs.size
    and every arc, delays in arc_delays { measures_arc(delays, network, arc, 0) }
}

// Whether `stretches` has what the arc does to the light at this offset from each channel.
spec fn composes_arc(stretches: [Stretch], network: Network, arc: Int, offset: Offset) -> Bool {
  require 0 <= arc < network.arcs.size

  stretches.size == network.grid.channels and every channel, stretch in stretches {
    frequency = network.grid.frequency_thz(channel, offset)
    identical(stretch, Stretch(network.arcs[arc].path(), frequency))
  }
}

// What's worked out once for each arc at one offset, and shared by the routes that cross it. Both
// lists are by arc, and then by channel. An arc that wasn't wanted has no channels.
pub data Survey {
  offset: Offset,
  stretches: List<List<Stretch>>,
  arc_delays: List<List<Picoseconds>>,
}

pub spec fn Survey.describes(self, network: Network, arc: Int) -> Bool {
  @stretches.size == network.arcs.size
    and @arc_delays.size == network.arcs.size
    and 0 <= arc < network.arcs.size
    and composes_arc(@stretches[arc], network, arc, @offset)
    and measures_arc(@arc_delays[arc], network, arc, @offset)
}

fn Survey.new(network: Network, offset: Offset, is_wanted: [Bool]) -> Survey {
  require is_wanted.size == network.arcs.size

  claim result.offset == offset and result.arc_delays.size == network.arcs.size
  claim every arc in 0..network.arcs.size {
    if is_wanted[arc] { result.describes(network, arc) }
  }

  stretches = List.filled_by(network.arcs.size, arc => {
    if is_wanted[arc] { network.arcs[arc].stretches(network.grid, offset) } else { List<Stretch>() }
  })

  arc_delays = stretches.map(row => row.map(stretch => fiber.joined_delay([stretch])))
  Survey { offset, stretches, arc_delays }
}

pub fn Survey.of_centers(network: Network) -> Survey {
  claim result.offset == 0 and measures_arcs(result.arc_delays, network)
  claim every arc in 0..network.arcs.size { result.describes(network, arc) }

  Survey(network, 0, List.filled(network.arcs.size, true))
}

// Returns the route's delay at the survey's offset from each channel. One arc can cancel another's
// delay, but a plan doesn't rely on that: the figure is never below any one arc's.
fn route_delays(network: Network, survey: Survey, route: [ArcId]) -> List<Picoseconds> {
  proved require route.all(arc => arc < network.arcs.size)
  proved require every arc in route { survey.describes(network, arc) }

  claim measures_at(result, network, route, survey.offset)

  // This runs for every request, so its cost mustn't grow with the number of spans in an arc.
  claim fiber.Span.rotation never called

  arc_delays = survey.arc_delays
  if route is [only] { return arc_delays[only] }

  var worst = List.filled_by(network.grid.channels, channel => {
    fiber.joined_delay(route.map(arc => survey.stretches[arc][channel]))
  })

  for done, arc in route {
    invariant worst.size == network.grid.channels
    invariant every channel in 0..worst.size, budget: Picoseconds {
      frequency = network.grid.frequency_thz(channel, survey.offset)
      end_to_end = fiber.joined_delay(stretches_along(network, route, frequency))
      (worst[channel] <= budget)
        == (end_to_end <= budget
          and every at in 0..done { arc_delays[route[at]][channel] <= budget })
    }

    worst = List.filled_by(worst.size, channel => max(worst[channel], arc_delays[arc][channel]))
  }

  worst
}

fn center_delays(network: Network, centers: Survey, route: [ArcId]) -> List<Picoseconds> {
  proved require centers.offset == 0 and every arc in route { centers.describes(network, arc) }

  claim measures(result, network, route, 0)

  route_delays(network, centers, route)
}

// Returns the route's figures for a reach of 1 GHz more than `inner` has them for.
fn widen(
  network: Network,
  route: [ArcId],
  inner: [Picoseconds],
  below: Survey,
  above: Survey,
) -> List<Picoseconds> {
  proved require above.offset >= 1 and below.offset == -above.offset
  proved require every arc in route {
    below.describes(network, arc) and above.describes(network, arc)
  }

  proved require measures(inner, network, route, above.offset - 1)

  claim measures(result, network, route, above.offset)

  lower = route_delays(network, below, route)
  upper = route_delays(network, above, route)
  List.filled_by(inner.size, channel => max(inner[channel], max(lower[channel], upper[channel])))
}

// Returns, for each arc, whether a request that crosses it reaches this far.
fn arcs_reached(network: Network, requests: [Request], distance: Reach) -> List<Bool> {
  proved require every request in requests {
    every arc in request.route { arc < network.arcs.size }
  }

  claim result.size == network.arcs.size
  claim every request in requests {
    if request.reach_ghz() >= distance {
      every arc in request.route { result[arc] }
    }
  }

  var is_reached = List.filled(network.arcs.size, false)
  for request in requests {
    if request.reach_ghz() < distance { continue }
    for arc in request.route { is_reached[arc] = true }
  }

  is_reached
}

// Returns the delay that's held against each request's budget, by request and then by channel.
//
// It moves out from the centers 1 GHz at a time, so that a width doesn't multiply the memory that
// the surveys take. A wide request costs nothing on the arcs that it doesn't cross.
pub fn request_delays(
  network: Network,
  centers: Survey,
  requests: [Request],
) -> List<List<Picoseconds>> {
  proved require centers.offset == 0
  proved require every request in requests {
    every arc in request.route { centers.describes(network, arc) }
  }

  claim result.size == requests.size
  claim every at, request in requests {
    measures(result[at], network, request.route, request.reach_ghz())
  }

  var delays = List<List<Picoseconds>>()
  for done, request in requests {
    invariant delays.size == done
    invariant every at in 0..done { measures(delays[at], network, requests[at].route, 0) }

    delays.push(center_delays(network, centers, request.route))
  }

  farthest = requests.map(request => request.reach_ghz()).max() else return delays
  for covered in 0..farthest {
    invariant delays.size == requests.size
    invariant every at, request in requests {
      measures(delays[at], network, request.route, min(request.reach_ghz(), covered))
    }

    distance = covered + 1
    is_reached = arcs_reached(network, requests, distance)
    below = Survey(network, -distance, is_reached)
    above = Survey(network, distance, is_reached)
    for at, request in requests {
      invariant delays.size == requests.size
      invariant every other, one in requests {
        reach = min(one.reach_ghz(), if other < at { distance } else { covered })
        measures(delays[other], network, one.route, reach)
      }

      if request.reach_ghz() < distance { continue }
      delays[at] = widen(network, request.route, delays[at], below, above)
    }
  }

  delays
}

pub proof fn a_figure_within_budget_fits(
  delays: [Picoseconds],
  network: Network,
  route: [ArcId],
  reach: Reach,
  budget: Picoseconds,
) {
  require measures(delays, network, route, reach)

  claim delays.size == network.grid.channels
  claim every channel, delay in delays {
    if delay <= budget { fits(network, route, channel, reach, budget) }
  }
}

// A route that's travelled the other way has the same figure on every channel, at any width.
pub proof fn way_back_has_the_same_figures(
  network: Network,
  there: [ArcId],
  back: [ArcId],
  reach: Reach,
  there_delays: [Picoseconds],
  back_delays: [Picoseconds],
) {
  require network.retraces(there, back)
  require measures(there_delays, network, there, reach), measures(back_delays, network, back, reach)

  claim there_delays == back_delays

  prove every channel, delay in there_delays { delay == back_delays[channel] } by {
    prove every offset in -reach..=reach, budget: Picoseconds {
      frequency = network.grid.frequency_thz(channel, offset)
      fits_at(network, there, frequency, budget) == fits_at(network, back, frequency, budget)
    } by {
      way_back_fits_too(network, there, back, network.grid.frequency_thz(channel, offset), budget)
    }

    prove fits(network, there, channel, reach, delay)
    prove fits(network, back, channel, reach, back_delays[channel])
  }
}

proof fn way_back_fits_too(
  network: Network,
  there: [ArcId],
  back: [ArcId],
  frequency: F64,
  budget: Picoseconds,
) {
  require network.retraces(there, back)
  require is_computed(network, there, frequency), is_computed(network, back, frequency)

  claim fits_at(network, there, frequency, budget) == fits_at(network, back, frequency, budget)

  prove every hop, arc in there {
    identical(network.arcs[back[back.size - 1 - hop]].path(), network.arcs[arc].path().reversed())
  }

  fiber.joined_delay_is_the_same_from_either_end(
    stretches_along(network, there, frequency),
    stretches_along(network, back, frequency),
  )
  prove every hop, arc in there {
    fiber.delay(network.arcs[arc].path(), frequency)
      == fiber.delay(network.arcs[back[back.size - 1 - hop]].path(), frequency)
  } by {
    // Each arc's own figure is unchanged for the same reason as the whole route's.
    fiber.delay_is_the_same_from_either_end(network.arcs[arc].path(), frequency)
  }
}

// A route's figures don't depend on the network's requests.
pub proof fn same_fiber_has_the_same_figures(
  a: Network,
  b: Network,
  route: [ArcId],
  reach: Reach,
  a_delays: [Picoseconds],
  b_delays: [Picoseconds],
) {
  require identical(a.grid, b.grid), identical(a.arcs, b.arcs)
  require measures(a_delays, a, route, reach), measures(b_delays, b, route, reach)

  claim a_delays == b_delays

  prove every channel, delay in a_delays { delay == b_delays[channel] } by {
    prove every offset in -reach..=reach, budget: Picoseconds {
      frequency = a.grid.frequency_thz(channel, offset)
      fits_at(a, route, frequency, budget) == fits_at(b, route, frequency, budget)
    }

    prove fits(a, route, channel, reach, delay)
    prove fits(b, route, channel, reach, b_delays[channel])
  }
}
