// Plans a whole network: finds each request's delays, and assigns the highest rates first.
import ./assign { Decision, Demand }
import ./fiber { Picoseconds }
import ./network { ArcId, Channel, Network, way_back_meets_the_spans_in_reverse }

// Whether the delay on this channel is within the budget, from end to end and on each arc alone.
spec fn fits(network: Network, route: [ArcId], channel: Channel, budget: Picoseconds) -> Bool {
  frequency = network.grid.frequency_thz(channel)
  fiber.delay(network.path(route), frequency) <= budget
    and every arc in route { fiber.delay(network.arcs[arc].path(), frequency) <= budget }
}

// Whether the calls that `fits` makes all return. A proof knows nothing about one that doesn't.
spec fn is_computed(network: Network, route: [ArcId], channel: Channel) -> Bool {
  frequency = network.grid.frequency_thz(channel)
  network.path(route) returns _
    and fiber.delay(network.path(route), frequency) returns _
    and every arc in route { fiber.delay(network.arcs[arc].path(), frequency) returns _ }
}

// Whether `delays` has, for each channel, the smallest budget that the route fits.
spec fn measures(delays: [Picoseconds], network: Network, route: [ArcId]) -> Bool {
  delays.size == network.grid.channels and every channel in 0..delays.size, budget: Picoseconds {
    is_computed(network, route, channel)
      and (delays[channel] <= budget) == fits(network, route, channel, budget)
  }
}

// Whether `arc_delays` has each arc's own figure on each channel.
spec fn measures_arcs(arc_delays: [List<Picoseconds>], network: Network) -> Bool {
  arc_delays.size == network.arcs.size and every arc, delays in arc_delays {
    delays.size == network.grid.channels and every channel, delay in delays {
      frequency = network.grid.frequency_thz(channel)
      fiber.delay(network.arcs[arc].path(), frequency) returns _
        and delay == fiber.delay(network.arcs[arc].path(), frequency)
    }
  }
}

// Returns the delay that's held against a budget, for each channel. One arc can cancel another's
// delay, but a plan doesn't rely on that: the figure is never below any one arc's.
fn route_delays(
  network: Network,
  arc_delays: [List<Picoseconds>],
  route: [ArcId],
) -> List<Picoseconds> {
  proved require measures_arcs(arc_delays, network)

  claim measures(result, network, route)

  path = network.path(route)
  if route is [only] { return arc_delays[only] }

  var worst = network.grid.delays(path)
  for done, arc in route {
    invariant worst.size == network.grid.channels
    invariant every channel in 0..worst.size, budget: Picoseconds {
      end_to_end = fiber.delay(path, network.grid.frequency_thz(channel))
      (worst[channel] <= budget)
        == (end_to_end <= budget
          and every at in 0..done { arc_delays[route[at]][channel] <= budget })
    }

    worst = List.filled_by(worst.size, channel => max(worst[channel], arc_delays[arc][channel]))
  }

  worst
}

// Whether no unplaced request could be placed even if every lower rate gave up its channel.
spec fn never_loses_to_a_lower_rate(decisions: [Decision]) -> Bool {
  every loser in decisions {
    request = loser.demand.request
    every channel, delay in loser.demand.delays {
      if loser.outcome is not :placed(_) and delay <= request.budget_ps {
        any arc in request.route {
          any winner in decisions {
            assign.holds(winner, arc, channel)
              and winner.demand.request.rate_gbps >= request.rate_gbps
          }
        }
      }
    }
  }
}

// Only this module can make a Plan, so whatever is given one can rely on the claims below.
pub type Plan {
  pub readonly network: Network,
  pub readonly arc_delays: List<List<Picoseconds>>,  // by arc, and then by channel
  pub readonly decisions: List<Decision>,            // from the highest rate to the lowest
}
  claim measures_arcs(@arc_delays, @network)

  // Every request has exactly one outcome.
  claim is_permutation(@decisions.map(decision => decision.demand.request), @network.requests)

  // A lightpath is on a channel of the grid, and within its budget.
  claim every decision in @decisions {
    request = decision.demand.request
    if decision.outcome is :placed(channel) {
      channel < @network.grid.channels and fits(@network, request.route, channel, request.budget_ps)
    }
  }

  claim assign.has_no_clash(@decisions)

  // A request is only turned away for the reason that's given.
  claim every decision in @decisions {
    measures(decision.demand.delays, @network, decision.demand.request.route)
      and assign.respects_budget(decision.demand, decision.outcome)
  }

  claim assign.wastes_no_channel(@decisions)
  claim assign.saves_clean_channels(@decisions)

  // Higher rates are decided first, and equal rates in the order that they're listed.
  claim every later in 0..@decisions.size, earlier in 0..later {
    @decisions[earlier].demand.request.rate_gbps >= @decisions[later].demand.request.rate_gbps
  }

  claim keeps_ties(
    @decisions.map(decision => decision.demand.request),
    @network.requests,
    (a, b) => a.rate_gbps > b.rate_gbps,
  )

  claim never_loses_to_a_lower_rate(@decisions)

pub fn make(take network: Network) -> Plan {
  claim identical(result.network, network)

  arc_delays = network.arcs.map(arc => arc.delays(network.grid))
  by_rate = network.requests.sorted_by(request => -request.rate_gbps)
  var demands = List<Demand>()
  for done, request in by_rate {
    invariant demands.map(demand => demand.request) == by_rate[..done]

    demands.push(Demand { request, delays: route_delays(network, arc_delays, request.route) })
  }

  decisions = assign.in_order(demands)

  // Without this step, the claim about budgets takes a long search.
  prove every decision in decisions {
    measures(decision.demand.delays, network, decision.demand.request.route)
  }

  Plan { network, arc_delays, decisions }
}

// A route that's travelled the other way has the same figure on every channel.
pub proof fn way_back_has_the_same_figures(network: Network, there: Demand, back: Demand) {
  require network.retraces(there.request.route, back.request.route)
  require measures(there.delays, network, there.request.route)
  require measures(back.delays, network, back.request.route)

  claim there.delays == back.delays

  prove every channel in 0..there.delays.size { there.delays[channel] == back.delays[channel] } by {
    way_back_fits_too(
      network,
      there.request.route,
      back.request.route,
      channel,
      there.delays[channel],
    )
    way_back_fits_too(
      network,
      there.request.route,
      back.request.route,
      channel,
      back.delays[channel],
    )
  }
}

proof fn way_back_fits_too(
  network: Network,
  there: [ArcId],
  back: [ArcId],
  channel: Channel,
  budget: Picoseconds,
) {
  require network.retraces(there, back), channel < network.grid.channels
  require is_computed(network, there, channel), is_computed(network, back, channel)

  claim fits(network, there, channel, budget) == fits(network, back, channel, budget)

  frequency = network.grid.frequency_thz(channel)
  way_back_meets_the_spans_in_reverse(network, there, back)
  fiber.delay_is_the_same_from_either_end(network.path(there), frequency)
  prove every hop, arc in there {
    fiber.delay(network.arcs[arc].path(), frequency)
      == fiber.delay(network.arcs[back[back.size - 1 - hop]].path(), frequency)
  } by {
    prove identical(
      network.arcs[back[back.size - 1 - hop]].path(),
      network.arcs[arc].path().reversed(),
    )
    fiber.delay_is_the_same_from_either_end(network.arcs[arc].path(), frequency)
  }

  prove every hop, arc in back {
    fiber.delay(network.arcs[arc].path(), frequency)
      == fiber.delay(network.arcs[there[back.size - 1 - hop]].path(), frequency)
  }
}
