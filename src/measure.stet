// The figures that a request's budget is held against.
import ./fiber { Picoseconds, Stretch }
import ./network { ArcId, Channel, Network, Offset, Reach, Request }

// The route's arcs in order, each as light of this frequency meets its spans.
spec fn stretches_along(network: Network, route: [ArcId], frequency: F64) -> [Stretch] {
  require route.all(arc => arc < network.arcs.size)

  claim result.size == route.size

  route.map(arc => Stretch(network.arcs[arc].path(), frequency))
}

// Whether the delay at this frequency is within the budget, from end to end and on each arc alone.
spec fn fits_at(network: Network, route: [ArcId], frequency: F64, budget: Picoseconds) -> Bool {
  opaque
  fiber.joined_delay(stretches_along(network, route, frequency)) <= budget
    and every arc in route { fiber.delay(network.arcs[arc].path(), frequency) <= budget }
}

// Whether that's so at the channel's center, and at every whole GHz within reach on both sides.
pub spec fn fits(
  network: Network,
  route: [ArcId],
  channel: Channel,
  reach: Reach,
  budget: Picoseconds,
) -> Bool {
  every offset in -reach..=reach {
    fits_at(network, route, network.grid.frequency_thz(channel, offset), budget)
  }
}

// Whether the calls that `fits_at` makes all return. A proof knows nothing about one that doesn't.
spec fn is_computed(network: Network, route: [ArcId], frequency: F64) -> Bool {
  opaque
  route.all(arc => arc < network.arcs.size)
    and fiber.joined_delay(stretches_along(network, route, frequency)) returns _
    and every arc in route { fiber.delay(network.arcs[arc].path(), frequency) returns _ }
}

// Whether the delay is the smallest budget that the route fits at this frequency.
spec fn is_figure_at(delay: Picoseconds, network: Network, route: [ArcId], frequency: F64) -> Bool {
  is_computed(network, route, frequency) and every budget: Picoseconds {
    (delay <= budget) == fits_at(network, route, frequency, budget)
  }
}

// Whether the delay is the smallest budget that the route fits on this channel, across the reach.
pub spec fn is_figure(
  delay: Picoseconds,
  network: Network,
  route: [ArcId],
  channel: Channel,
  reach: Reach,
) -> Bool {
  opaque
  (every offset in -reach..=reach {
    is_computed(network, route, network.grid.frequency_thz(channel, offset))
  })
    and every budget: Picoseconds {
      (delay <= budget) == fits(network, route, channel, reach, budget)
    }
}

// Whether `delays` has the request's figure at this offset from the channel that it's lit on, or
// else from each channel.
spec fn measures_at(
  delays: [Picoseconds],
  network: Network,
  request: Request,
  offset: Offset,
) -> Bool {
  delays.size == (if request.channel is none { network.grid.channels } else { 1 })
    and every at, delay in delays {
      frequency = network.grid.frequency_thz(request.channel else at, offset)
      is_figure_at(delay, network, request.route, frequency)
    }
}

// Whether `delays` has the request's figure across the reach, on those same channels.
pub spec fn measures(
  delays: [Picoseconds],
  network: Network,
  request: Request,
  reach: Reach,
) -> Bool {
  delays.size == (if request.channel is none { network.grid.channels } else { 1 })
    and every at, delay in delays {
      is_figure(delay, network, request.route, request.channel else at, reach)
    }
}

// Whether `delays` has the arc's own figure at this offset from each channel.
spec fn measures_arc(delays: [Picoseconds], network: Network, arc: Int, offset: Offset) -> Bool {
  require 0 <= arc < network.arcs.size

  delays.size == network.grid.channels and every channel, delay in delays {
    frequency = network.grid.frequency_thz(channel, offset)
    fiber.delay(network.arcs[arc].path(), frequency) returns _
      and delay == fiber.delay(network.arcs[arc].path(), frequency)
  }
}

// Whether `arc_delays` has each arc's own figure at each channel's center.
pub spec fn measures_arcs(arc_delays: [List<Picoseconds>], network: Network) -> Bool {
  arc_delays.size == network.arcs.size
    and every arc, delays in arc_delays { measures_arc(delays, network, arc, 0) }
}

// Whether `stretches` has what the arc does to the light at this offset from each channel.
spec fn composes_arc(stretches: [Stretch], network: Network, arc: Int, offset: Offset) -> Bool {
  require 0 <= arc < network.arcs.size

  stretches.size == network.grid.channels and every channel, stretch in stretches {
    frequency = network.grid.frequency_thz(channel, offset)
    identical(stretch, Stretch(network.arcs[arc].path(), frequency))
  }
}

// What arcs do to the light at one offset from single channels.
type LitStretches = Map<(ArcId, Channel), Stretch>

spec fn composes_lit(stretches: LitStretches, network: Network, offset: Offset) -> Bool {
  every arc: ArcId, channel: Channel {
    if stretches.get((arc, channel)) is some(stretch) {
      frequency = network.grid.frequency_thz(channel, offset)
      arc < network.arcs.size and identical(stretch, Stretch(network.arcs[arc].path(), frequency))
    }
  }
}

// What's worked out once for each arc at one offset, and shared by the routes that cross it. Both
// lists are by arc, and then by channel. An arc that wasn't wanted whole has no channels in them,
// and has just those that are lit on it in `lit_stretches`.
pub data Survey {
  offset: Offset,
  stretches: List<List<Stretch>>,
  arc_delays: List<List<Picoseconds>>,
  lit_stretches: LitStretches,
}

pub spec fn Survey.describes(self, network: Network, arc: Int) -> Bool {
  @stretches.size == network.arcs.size
    and @arc_delays.size == network.arcs.size
    and 0 <= arc < network.arcs.size
    and composes_arc(@stretches[arc], network, arc, @offset)
    and measures_arc(@arc_delays[arc], network, arc, @offset)
}

// Whether the survey has all that's needed to measure the request.
pub spec fn Survey.serves(self, network: Network, request: Request) -> Bool {
  composes_lit(@lit_stretches, network, @offset) and every arc in request.route {
    @describes(network, arc) or (request.channel is some(own) and @lit_stretches.has((arc, own)))
  }
}

fn Survey.new(
  network: Network,
  offset: Offset,
  is_wanted: [Bool],
  take lit_stretches: LitStretches,
) -> Survey {
  require is_wanted.size == network.arcs.size

  claim result.offset == offset and result.arc_delays.size == network.arcs.size
  claim identical(result.lit_stretches, lit_stretches)
  claim every arc in 0..network.arcs.size {
    if is_wanted[arc] { result.describes(network, arc) }
  }

  stretches = List.filled_by(network.arcs.size, arc => {
    if is_wanted[arc] { network.arcs[arc].stretches(network.grid, offset) } else { List<Stretch>() }
  })

  arc_delays = stretches.map(row => row.map(stretch => fiber.joined_delay([stretch])))
  Survey { offset, stretches, arc_delays, lit_stretches }
}

pub fn Survey.of_centers(network: Network) -> Survey {
  claim result.offset == 0 and measures_arcs(result.arc_delays, network)
  claim every request in network.requests { result.serves(network, request) }

  Survey(network, 0, List.filled(network.arcs.size, true), LitStretches())
}

// Returns, for each arc, whether a request that isn't lit crosses it and reaches this far.
fn arcs_reached(network: Network, requests: [Request], distance: Reach) -> List<Bool> {
  proved require every request in requests { network.can_hold(request) }

  claim result.size == network.arcs.size
  claim every request in requests {
    if request.channel is none and request.reach_ghz() >= distance {
      every arc in request.route { result[arc] }
    }
  }

  var is_reached = List.filled(network.arcs.size, false)
  for request in requests {
    if request.channel is not none or request.reach_ghz() < distance { continue }
    for arc in request.route { is_reached[arc] = true }
  }

  is_reached
}

// Surveys just the arcs and channels that are needed by the requests that reach this offset.
fn Survey.of_offset(network: Network, requests: [Request], offset: Offset) -> Survey {
  proved require every request in requests { network.can_hold(request) }

  claim result.offset == offset
  claim every request in requests {
    if request.reach_ghz() >= offset.abs() { result.serves(network, request) }
  }

  is_whole = arcs_reached(network, requests, offset.abs())
  var lit_stretches = LitStretches()
  for done, request in requests {
    invariant composes_lit(lit_stretches, network, offset)
    invariant every earlier in requests[..done] {
      if earlier.channel is some(channel) and earlier.reach_ghz() >= offset.abs() {
        every arc in earlier.route { is_whole[arc] or lit_stretches.has((arc, channel)) }
      }
    }

    own = request.channel else continue
    if request.reach_ghz() < offset.abs() { continue }

    frequency = network.grid.frequency_thz(own, offset)
    spec before = lit_stretches
    for hops, arc in request.route {
      invariant composes_lit(lit_stretches, network, offset)
      invariant every key: (ArcId, Channel) {
        if before.has(key) { lit_stretches.has(key) }
      }

      invariant every crossed in request.route[..hops] {
        is_whole[crossed] or lit_stretches.has((crossed, own))
      }

      if is_whole[arc] or lit_stretches.has((arc, own)) { continue }
      lit_stretches[(arc, own)] = Stretch(network.arcs[arc].path(), frequency)
    }
  }

  Survey(network, offset, is_whole, lit_stretches)
}

// Returns the route's delay at the survey's offset from each channel. One arc can cancel another's
// delay, but a plan doesn't rely on that: the figure is never below any one arc's.
fn route_delays(network: Network, survey: Survey, route: [ArcId]) -> List<Picoseconds> {
  proved require route.all(arc => arc < network.arcs.size)
  proved require every arc in route { survey.describes(network, arc) }

  claim result.size == network.grid.channels and every channel, delay in result {
    is_figure_at(delay, network, route, network.grid.frequency_thz(channel, survey.offset))
  }

  // This runs for every request, so its cost mustn't grow with the number of spans in an arc.
  claim fiber.Span.rotation never called

  arc_delays = survey.arc_delays
  if route is [only] { return arc_delays[only] }

  var worst = List.filled_by(network.grid.channels, channel => {
    fiber.joined_delay(route.map(arc => survey.stretches[arc][channel]))
  })

  for done, arc in route {
    invariant worst.size == network.grid.channels
    invariant every channel in 0..worst.size, budget: Picoseconds {
      frequency = network.grid.frequency_thz(channel, survey.offset)
      end_to_end = fiber.joined_delay(stretches_along(network, route, frequency))
      (worst[channel] <= budget)
        == (end_to_end <= budget
          and every at in 0..done { arc_delays[route[at]][channel] <= budget })
    }

    worst = List.filled_by(worst.size, channel => max(worst[channel], arc_delays[arc][channel]))
  }

  worst
}

// Returns what `route_delays` would for one channel alone.
fn lit_delay(network: Network, survey: Survey, request: Request, own: Channel) -> Picoseconds {
  proved require request.channel == own
  proved require network.can_hold(request) and survey.serves(network, request)

  claim is_figure_at(result, network, request.route, network.grid.frequency_thz(own, survey.offset))
  claim fiber.Span.rotation never called

  stretches = request.route.map(arc => {
    survey.lit_stretches.get((arc, own)) else survey.stretches[arc][own]
  })

  spec frequency = network.grid.frequency_thz(own, survey.offset)
  prove identical(stretches, stretches_along(network, request.route, frequency))

  end_to_end = fiber.joined_delay(stretches)
  var worst = end_to_end
  for done, stretch in stretches {
    invariant every hop in 0..done {
      fiber.delay(network.arcs[request.route[hop]].path(), frequency) returns _
    }

    invariant every budget: Picoseconds {
      (worst <= budget)
        == (end_to_end <= budget and every hop in 0..done {
          fiber.delay(network.arcs[request.route[hop]].path(), frequency) <= budget
        })
    }

    worst = max(worst, fiber.joined_delay([stretch]))
  }

  worst
}

fn delays_at(network: Network, survey: Survey, request: Request) -> List<Picoseconds> {
  proved require network.can_hold(request) and survey.serves(network, request)

  claim measures_at(result, network, request, survey.offset)

  own = request.channel else return route_delays(network, survey, request.route)
  [lit_delay(network, survey, request, own)]
}

fn center_delays(network: Network, centers: Survey, request: Request) -> List<Picoseconds> {
  proved require centers.offset == 0
  proved require network.can_hold(request) and centers.serves(network, request)

  claim measures(result, network, request, 0)

  delays_at(network, centers, request)
}

// Returns the request's figures for a reach of 1 GHz more than `inner` has them for.
fn widen(
  network: Network,
  request: Request,
  inner: [Picoseconds],
  below: Survey,
  above: Survey,
) -> List<Picoseconds> {
  proved require above.offset >= 1 and below.offset == -above.offset
  proved require network.can_hold(request)
  proved require below.serves(network, request) and above.serves(network, request)
  proved require measures(inner, network, request, above.offset - 1)

  claim measures(result, network, request, above.offset)

  lower = delays_at(network, below, request)
  upper = delays_at(network, above, request)
  List.filled_by(inner.size, at => max(inner[at], max(lower[at], upper[at])))
}

// Returns the delay that's held against each request's budget, by request and then by channel. A
// lit request has just one, since no other channel is considered for it.
//
// It moves out from the centers 1 GHz at a time, so that a width doesn't multiply the memory that
// the surveys take. A wide request costs nothing on the arcs that it doesn't cross.
pub fn request_delays(
  network: Network,
  centers: Survey,
  requests: [Request],
) -> List<List<Picoseconds>> {
  proved require centers.offset == 0
  proved require every request in requests {
    network.can_hold(request) and centers.serves(network, request)
  }

  claim result.size == requests.size
  claim every at, request in requests {
    measures(result[at], network, request, request.reach_ghz())
  }

  var delays = List<List<Picoseconds>>()
  for done, request in requests {
    invariant every at in 0..done { measures(delays[at], network, requests[at], 0) }

    delays.push(center_delays(network, centers, request))
  }

  farthest = requests.map(request => request.reach_ghz()).max() else return delays
  for covered in 0..farthest {
    // Each request is measured as far as has been covered, unless its own reach is less.
    invariant delays.size == requests.size and every at, request in requests {
      measures(delays[at], network, request, min(request.reach_ghz(), covered))
    }

    distance = covered + 1
    below = Survey.of_offset(network, requests, -distance)
    above = Survey.of_offset(network, requests, distance)
    for at, request in requests {
      invariant every other, one in requests {
        reach = min(one.reach_ghz(), if other < at { distance } else { covered })
        measures(delays[other], network, one, reach)
      }

      if request.reach_ghz() < distance { continue }
      delays[at] = widen(network, request, delays[at], below, above)
    }
  }

  delays
}

pub proof fn a_figure_within_budget_fits(
  delay: Picoseconds,
  network: Network,
  route: [ArcId],
  channel: Channel,
  reach: Reach,
  budget: Picoseconds,
) {
  require is_figure(delay, network, route, channel, reach), delay <= budget

  claim fits(network, route, channel, reach, budget)
}

// A route that's travelled the other way has the same figure on any channel, at any width.
pub proof fn way_back_has_the_same_figures(
  network: Network,
  there: [ArcId],
  back: [ArcId],
  channel: Channel,
  reach: Reach,
  there_delay: Picoseconds,
  back_delay: Picoseconds,
) {
  require network.retraces(there, back)
  require is_figure(there_delay, network, there, channel, reach)
  require is_figure(back_delay, network, back, channel, reach)

  claim there_delay == back_delay

  prove every offset in -reach..=reach, budget: Picoseconds {
    frequency = network.grid.frequency_thz(channel, offset)
    fits_at(network, there, frequency, budget) == fits_at(network, back, frequency, budget)
  } by {
    way_back_fits_too(network, there, back, network.grid.frequency_thz(channel, offset), budget)
  }
}

proof fn way_back_fits_too(
  network: Network,
  there: [ArcId],
  back: [ArcId],
  frequency: F64,
  budget: Picoseconds,
) {
  require network.retraces(there, back)
  require is_computed(network, there, frequency), is_computed(network, back, frequency)

  claim fits_at(network, there, frequency, budget) == fits_at(network, back, frequency, budget)

  prove every hop, arc in there {
    identical(network.arcs[back[back.size - 1 - hop]].path(), network.arcs[arc].path().reversed())
  }

  fiber.joined_delay_is_the_same_from_either_end(
    stretches_along(network, there, frequency),
    stretches_along(network, back, frequency),
  )
  prove every hop, arc in there {
    fiber.delay(network.arcs[arc].path(), frequency)
      == fiber.delay(network.arcs[back[back.size - 1 - hop]].path(), frequency)
  } by {
    // Each arc's own figure is unchanged for the same reason as the whole route's.
    fiber.delay_is_the_same_from_either_end(network.arcs[arc].path(), frequency)
  }
}

// A route's figures don't depend on the network's requests.
pub proof fn same_fiber_has_the_same_figures(
  a: Network,
  b: Network,
  route: [ArcId],
  channel: Channel,
  reach: Reach,
  a_delay: Picoseconds,
  b_delay: Picoseconds,
) {
  require identical(a.grid, b.grid), identical(a.arcs, b.arcs)
  require is_figure(a_delay, a, route, channel, reach), is_figure(b_delay, b, route, channel, reach)

  claim a_delay == b_delay

  // The same budgets fit in both networks.
  prove every offset in -reach..=reach, budget: Picoseconds {
    frequency = a.grid.frequency_thz(channel, offset)
    fits_at(a, route, frequency, budget) == fits_at(b, route, frequency, budget)
  }

  // So each figure is a budget that the other is within.
  prove fits(a, route, channel, reach, a_delay) and fits(b, route, channel, reach, b_delay)
}
