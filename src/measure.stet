// Works out the figures that a request's budget is held against.
import ./delays { Delays }
import ./fiber { Picoseconds }
import ./figure { is_figure, is_figure_at, stretches_along }
import ./network { ArcId, ChannelRange, Network, Offset, Reach, Request }
import ./survey { Survey }

// Whether `delays` has the request's figure at this offset from each channel that it may use.
spec fn measures_at(delays: Delays, network: Network, request: Request, offset: Offset) -> Bool {
  delays.channels == request.allowed_channels(network.grid.channels)
    and every channel in delays.channels.first..delays.channels.end() {
      frequency = network.grid.frequency_thz(channel, offset)
      is_figure_at(delays.on(channel), network, request.route, frequency)
    }
}

// Whether `delays` has the request's figure across the reach, on those same channels.
pub spec fn measures(delays: Delays, network: Network, request: Request, reach: Reach) -> Bool {
  delays.channels == request.allowed_channels(network.grid.channels)
    and every channel in delays.channels.first..delays.channels.end() {
      is_figure(delays.on(channel), network, request.route, channel, reach)
    }
}

// Whether `delays` has the arc's own figure at each channel's center.
spec fn measures_arc(delays: [Picoseconds], network: Network, arc: Int) -> Bool {
  require 0 <= arc < network.arcs.size

  delays.size == network.grid.channels and every channel, delay in delays {
    frequency = network.grid.frequency_thz(channel)
    fiber.delay(network.arcs[arc].path(), frequency) returns _
      and delay == fiber.delay(network.arcs[arc].path(), frequency)
  }
}

// Whether `arc_delays` has that for each arc.
pub spec fn measures_arcs(arc_delays: [List<Picoseconds>], network: Network) -> Bool {
  arc_delays.size == network.arcs.size
    and every arc, delays in arc_delays { measures_arc(delays, network, arc) }
}

// Returns the route's delay at the survey's offset from each of the channels. One arc can cancel
// another's delay, but a plan doesn't rely on that: the figure is never below any one arc's.
fn route_delays(
  survey: Survey,
  starts: [Size],
  channels: ChannelRange,
  network: ProofOnly<Network>,
  route: ProofOnly<List<ArcId>>,
) -> List<Picoseconds> {
  proved require channels.end() <= network.grid.channels
  proved require survey.has_route(network, starts, route, channels)

  claim result.size == channels.count and every at, delay in result {
    frequency = network.grid.frequency_thz(channels.first + at, survey.offset)
    is_figure_at(delay, network, route, frequency)
  }

  // This runs for every request, so its cost mustn't grow with the number of spans in an arc.
  claim fiber.Span.rotation never called

  List.filled_by(channels.count, at => {
    stretches = starts.map(start => survey.stretches[start + at])
    spec frequency = network.grid.frequency_thz(channels.first + at, survey.offset)
    prove identical(stretches, stretches_along(network, route, frequency))

    end_to_end = fiber.joined_delay(stretches)
    var worst = end_to_end
    for done, start in starts {
      invariant every budget: Picoseconds {
        (worst <= budget)
          == (end_to_end <= budget
            and every hop in 0..done { survey.delays[starts[hop] + at] <= budget })
      }

      worst = max(worst, survey.delays[start + at])
    }

    prove is_figure_at(worst, network, route, frequency)
    worst
  })
}

// Returns the request's delay at the survey's offset from each channel that it may use.
fn delays_at(network: Network, edit survey: Survey, request: Request) -> Delays {
  proved require network.can_hold(request) and survey.describes(network)

  claim survey.offset == old survey.offset and survey.describes(network)
  claim measures_at(result, network, request, survey.offset)

  channels = request.allowed_channels(network.grid.channels)
  if request.route is [only] {
    // The survey already has a lone arc's figures.
    start = survey.start_of(network, only, channels)
    return Delays { channels, figures: survey.delays[start..start + channels.count] }
  }

  starts = survey.starts_along(network, request.route, channels)
  figures = route_delays(survey, starts, channels, proof_only(network), proof_only(request.route))
  Delays { channels, figures }
}

// Extends the request's figures to the surveys' offsets, from a reach of 1 GHz less.
fn widen(
  network: Network,
  request: Request,
  edit delays: Delays,
  edit below: Survey,
  edit above: Survey,
) {
  proved require above.offset >= 1 and below.offset == -above.offset
  proved require network.can_hold(request) and below.describes(network) and above.describes(network)
  proved require measures(delays, network, request, above.offset - 1)

  claim below.offset == old below.offset and below.describes(network)
  claim above.offset == old above.offset and above.describes(network)
  claim measures(delays, network, request, above.offset)

  lower = delays_at(network, edit below, request).figures
  upper = delays_at(network, edit above, request).figures
  for at, edit worst in delays.figures { worst = max(worst, max(lower[at], upper[at])) }
}

pub data Measurements {
  arcs: List<List<Picoseconds>>,  // each arc's own delay at each channel's center
  requests: List<Delays>,         // the delays that are held against each request's budget
}

// Measures the requests as if none had a width.
fn at_centers(network: Network, requests: [Request]) -> Measurements {
  proved require every request in requests { network.can_hold(request) }

  claim measures_arcs(result.arcs, network)
  claim result.requests.size == requests.size
    and every at, request in requests { measures(result.requests[at], network, request, 0) }

  var survey = Survey(0), arcs = List<List<Picoseconds>>(), delays = List<Delays>()
  for arc in 0..network.arcs.size {
    invariant arcs.size == arc and every done in 0..arc { measures_arc(arcs[done], network, done) }

    start = survey.start_of(network, arc, network.grid.all_channels())
    arcs.push(survey.delays[start..start + network.grid.channels])
  }

  for done, request in requests {
    invariant delays.size == done
      and every at in 0..done { measures(delays[at], network, requests[at], 0) }

    delays.push(delays_at(network, edit survey, request))
  }

  Measurements { arcs, requests: delays }
}

// Returns the requests' positions, with the lit ones last. Measured in that order, a lit request
// can use the run on the whole grid that another has needed.
fn lit_last(requests: [Request]) -> List<Size> {
  claim every at: Size { result.has(at) == (at < requests.size) }
  claim every later in 0..result.size, earlier in 0..later { result[earlier] != result[later] }

  positions = List.filled_by(requests.size, at => Size(at))
  positions.filter(at => requests[at].channel is none)
    + positions.filter(at => requests[at].channel is not none)
}

// Measures the network's arcs, and the requests across their widths.
//
// It moves out from the centers 1 GHz at a time, so that a width doesn't multiply the memory that
// the surveys take. A wide request costs nothing on the arcs that it doesn't cross.
pub fn all(network: Network, requests: [Request]) -> Measurements {
  proved require every request in requests { network.can_hold(request) }

  claim measures_arcs(result.arcs, network)
  claim result.requests.size == requests.size
  claim every at, request in requests {
    measures(result.requests[at], network, request, request.reach_ghz())
  }

  centers = at_centers(network, requests)
  var delays = take centers.requests

  order = lit_last(requests)
  farthest = requests.map(request => request.reach_ghz()).max() else 0
  for covered in 0..farthest {
    // Each request is measured as far as has been covered, unless its own reach is less.
    invariant delays.size == requests.size and every at, request in requests {
      measures(delays[at], network, request, min(request.reach_ghz(), covered))
    }

    distance = covered + 1
    var below = Survey(-distance), above = Survey(distance)
    for done, at in order {
      invariant below.offset == -distance and below.describes(network)
      invariant above.offset == distance and above.describes(network)
      invariant delays.size == requests.size and every other, one in requests {
        reach = min(one.reach_ghz(), if order[..done].has(other) { distance } else { covered })
        measures(delays[other], network, one, reach)
      }

      if requests[at].reach_ghz() < distance { continue }
      widen(network, requests[at], edit delays[at], edit below, edit above)
    }
  }

  Measurements { arcs: centers.arcs, requests: delays }
}
