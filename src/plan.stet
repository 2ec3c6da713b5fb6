// Plans a whole network: finds each request's delays, and assigns the highest rates first.
import ./assign { Decision, Demand }
import ./fiber { Picoseconds }
import ./network { ArcId, Channel, Network }

// Whether the delay on this channel is within the budget, from end to end and on each arc alone.
spec fn fits(network: Network, route: [ArcId], channel: Channel, budget: Picoseconds) -> Bool {
  frequency = network.grid.frequency_thz(channel)
  fiber.delay(network.path(route), frequency) <= budget
    and every arc in route { fiber.delay(network.arcs[arc].path(), frequency) <= budget }
}

// Returns the delay that's held against a budget, for each channel. One arc can cancel another's
// delay, but a plan doesn't rely on that: the figure is never below any one arc's.
fn route_delays(network: Network, route: [ArcId]) -> List<Picoseconds> {
  claim result.size == network.grid.channels
  claim every channel in 0..result.size, budget: Picoseconds {
    (result[channel] <= budget) == fits(network, route, channel, budget)
  }

  var worst = network.grid.delays(network.path(route))
  for done, arc in route {
    invariant worst.size == network.grid.channels
    invariant every channel in 0..worst.size, budget: Picoseconds {
      frequency = network.grid.frequency_thz(channel)
      (worst[channel] <= budget)
        == (fiber.delay(network.path(route), frequency) <= budget and every at in 0..done {
          fiber.delay(network.arcs[route[at]].path(), frequency) <= budget
        })
    }

    delays = network.arcs[arc].delays(network.grid)
    worst = List.filled_by(worst.size, channel => max(worst[channel], delays[channel]))
  }

  worst
}

// Returns a decision for each request, from the highest rate to the lowest.
pub fn make(network: Network) -> List<Decision> {
  // Every request has exactly one outcome.
  claim is_permutation(result.map(decision => decision.demand.request), network.requests)

  // A lightpath is on a channel of the grid, and within its budget.
  claim every decision in result {
    request = decision.demand.request
    if decision.outcome is :placed(channel) {
      channel < network.grid.channels and fits(network, request.route, channel, request.budget_ps)
    }
  }

  claim assign.has_no_clash(result)

  // A request is only turned away for the reason that's given.
  claim every decision in result {
    decision.demand.delays == route_delays(network, decision.demand.request.route)
      and assign.respects_budget(decision.demand, decision.outcome)
  }

  claim assign.wastes_no_channel(result)

  by_rate = network.requests.sorted_by(request => -request.rate_gbps)
  assign.in_order(by_rate.map(request => Demand {
    request,
    delays: route_delays(network, request.route),
  }))
}
