// Works out the figures that a request's budget is held against.
import ./delays { Delays }
import ./fiber { Picoseconds }
import ./figure { is_figure, is_figure_at, stretches_along }
import ./network { ArcId, Channel, Network, Offset, Reach, Request }
import ./survey { Survey }

// Whether `delays` has the request's figure at this offset from each channel that it may use.
spec fn measures_at(delays: Delays, network: Network, request: Request, offset: Offset) -> Bool {
  delays.channels == request.allowed_channels(network.grid.channels)
    and every channel in delays.channels.first..delays.channels.end() {
      frequency = network.grid.frequency_thz(channel, offset)
      is_figure_at(delays.on(channel), network, request.route, frequency)
    }
}

// Whether `delays` has the request's figure across the reach, on those same channels.
pub spec fn measures(delays: Delays, network: Network, request: Request, reach: Reach) -> Bool {
  delays.channels == request.allowed_channels(network.grid.channels)
    and every channel in delays.channels.first..delays.channels.end() {
      is_figure(delays.on(channel), network, request.route, channel, reach)
    }
}

// Returns the route's delay at the survey's offset from each channel. One arc can cancel another's
// delay, but a plan doesn't rely on that: the figure is never below any one arc's.
fn route_delays(network: Network, survey: Survey, route: [ArcId]) -> List<Picoseconds> {
  proved require route.all(arc => arc < network.arcs.size)
  proved require every arc in route { survey.describes(network, arc) }

  claim result.size == network.grid.channels and every channel, delay in result {
    is_figure_at(delay, network, route, network.grid.frequency_thz(channel, survey.offset))
  }

  // This runs for every request, so its cost mustn't grow with the number of spans in an arc.
  claim fiber.Span.rotation never called

  arc_delays = survey.arc_delays
  if route is [only] { return arc_delays[only] }

  var worst = List.filled_by(network.grid.channels, channel => {
    fiber.joined_delay(route.map(arc => survey.stretches[arc][channel]))
  })

  for done, arc in route {
    invariant worst.size == network.grid.channels
    invariant every channel in 0..worst.size, budget: Picoseconds {
      frequency = network.grid.frequency_thz(channel, survey.offset)
      end_to_end = fiber.joined_delay(stretches_along(network, route, frequency))
      (worst[channel] <= budget)
        == (end_to_end <= budget
          and every at in 0..done { arc_delays[route[at]][channel] <= budget })
    }

    worst = List.filled_by(worst.size, channel => max(worst[channel], arc_delays[arc][channel]))
  }

  worst
}

// Returns what `route_delays` would for one channel alone.
fn lit_delay(network: Network, survey: Survey, request: Request, own: Channel) -> Picoseconds {
  proved require request.channel == own
  proved require network.can_hold(request) and survey.serves(network, request)

  claim is_figure_at(result, network, request.route, network.grid.frequency_thz(own, survey.offset))
  claim fiber.Span.rotation never called

  stretches = request.route.map(arc => {
    survey.lit_stretches.get((arc, own)) else survey.stretches[arc][own]
  })

  spec frequency = network.grid.frequency_thz(own, survey.offset)
  prove identical(stretches, stretches_along(network, request.route, frequency))

  end_to_end = fiber.joined_delay(stretches)
  var worst = end_to_end
  for done, stretch in stretches {
    invariant every hop in 0..done {
      fiber.delay(network.arcs[request.route[hop]].path(), frequency) returns _
    }

    invariant every budget: Picoseconds {
      (worst <= budget)
        == (end_to_end <= budget and every hop in 0..done {
          fiber.delay(network.arcs[request.route[hop]].path(), frequency) <= budget
        })
    }

    worst = max(worst, fiber.joined_delay([stretch]))
  }

  worst
}

fn delays_at(network: Network, survey: Survey, request: Request) -> Delays {
  proved require network.can_hold(request) and survey.serves(network, request)

  claim measures_at(result, network, request, survey.offset)

  figures: List<Picoseconds> = match request.channel {
    some(own) => [lit_delay(network, survey, request, own)]
    none => route_delays(network, survey, request.route)
  }

  Delays { channels: request.allowed_channels(network.grid.channels), figures }
}

fn center_delays(network: Network, centers: Survey, request: Request) -> Delays {
  proved require centers.offset == 0
  proved require network.can_hold(request) and centers.serves(network, request)

  claim measures(result, network, request, 0)

  delays_at(network, centers, request)
}

// Returns the request's figures for a reach of 1 GHz more than `inner` has them for.
fn widen(
  network: Network,
  request: Request,
  inner: Delays,
  below: Survey,
  above: Survey,
) -> Delays {
  proved require above.offset >= 1 and below.offset == -above.offset
  proved require network.can_hold(request)
  proved require below.serves(network, request) and above.serves(network, request)
  proved require measures(inner, network, request, above.offset - 1)

  claim measures(result, network, request, above.offset)

  lower = delays_at(network, below, request).figures
  upper = delays_at(network, above, request).figures
  figures = List.filled_by(lower.size, at => max(inner.figures[at], max(lower[at], upper[at])))
  Delays { channels: inner.channels, figures }
}

// Returns the delay that's held against each request's budget, on each channel that it may use.
//
// It moves out from the centers 1 GHz at a time, so that a width doesn't multiply the memory that
// the surveys take. A wide request costs nothing on the arcs that it doesn't cross.
pub fn request_delays(network: Network, centers: Survey, requests: [Request]) -> List<Delays> {
  proved require centers.offset == 0
  proved require every request in requests {
    network.can_hold(request) and centers.serves(network, request)
  }

  claim result.size == requests.size
  claim every at, request in requests {
    measures(result[at], network, request, request.reach_ghz())
  }

  var delays = List<Delays>()
  for done, request in requests {
    invariant every at in 0..done { measures(delays[at], network, requests[at], 0) }

    delays.push(center_delays(network, centers, request))
  }

  farthest = requests.map(request => request.reach_ghz()).max() else return delays
  for covered in 0..farthest {
    // Each request is measured as far as has been covered, unless its own reach is less.
    invariant delays.size == requests.size and every at, request in requests {
      measures(delays[at], network, request, min(request.reach_ghz(), covered))
    }

    distance = covered + 1
    below = Survey.of_offset(network, requests, -distance)
    above = Survey.of_offset(network, requests, distance)
    for at, request in requests {
      invariant every other, one in requests {
        reach = min(one.reach_ghz(), if other < at { distance } else { covered })
        measures(delays[other], network, one, reach)
      }

      if request.reach_ghz() < distance { continue }
      delays[at] = widen(network, request, delays[at], below, above)
    }
  }

  delays
}
