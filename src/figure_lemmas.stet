// What follows from the definition of a figure.
part of figure

pub proof fn a_figure_within_budget_fits(
  delay: Picoseconds,
  network: Network,
  route: [ArcId],
  channel: Channel,
  reach: Reach,
  budget: Picoseconds,
) {
  require is_figure(delay, network, route, channel, reach), delay <= budget

  claim fits(network, route, channel, reach, budget)
}

// A route that's travelled the other way has the same figure on any channel, at any width.
pub proof fn way_back_has_the_same_figures(
  network: Network,
  there: [ArcId],
  back: [ArcId],
  channel: Channel,
  reach: Reach,
  there_delay: Picoseconds,
  back_delay: Picoseconds,
) {
  require network.retraces(there, back)
  require is_figure(there_delay, network, there, channel, reach)
  require is_figure(back_delay, network, back, channel, reach)

  claim there_delay == back_delay

  prove every offset in -reach..=reach, budget: Picoseconds {
    frequency = network.grid.frequency_thz(channel, offset)
    fits_at(network, there, frequency, budget) == fits_at(network, back, frequency, budget)
  } by {
    way_back_fits_too(network, there, back, network.grid.frequency_thz(channel, offset), budget)
  }
}

proof fn way_back_fits_too(
  network: Network,
  there: [ArcId],
  back: [ArcId],
  frequency: F64,
  budget: Picoseconds,
) {
  require network.retraces(there, back)
  require is_computed(network, there, frequency), is_computed(network, back, frequency)

  claim fits_at(network, there, frequency, budget) == fits_at(network, back, frequency, budget)

  prove every hop, arc in there {
    identical(network.arcs[back[back.size - 1 - hop]].path(), network.arcs[arc].path().reversed())
  }

  fiber.joined_delay_is_the_same_from_either_end(
    stretches_along(network, there, frequency),
    stretches_along(network, back, frequency),
  )
  prove every hop, arc in there {
    fiber.delay(network.arcs[arc].path(), frequency)
      == fiber.delay(network.arcs[back[back.size - 1 - hop]].path(), frequency)
  } by {
    // Each arc's own figure is unchanged for the same reason as the whole route's.
    fiber.delay_is_the_same_from_either_end(network.arcs[arc].path(), frequency)
  }
}

// A route's figures don't depend on the network's requests.
pub proof fn same_fiber_has_the_same_figures(
  a: Network,
  b: Network,
  route: [ArcId],
  channel: Channel,
  reach: Reach,
  a_delay: Picoseconds,
  b_delay: Picoseconds,
) {
  require identical(a.grid, b.grid), identical(a.arcs, b.arcs)
  require is_figure(a_delay, a, route, channel, reach), is_figure(b_delay, b, route, channel, reach)

  claim a_delay == b_delay

  // The same budgets fit in both networks.
  prove every offset in -reach..=reach, budget: Picoseconds {
    frequency = a.grid.frequency_thz(channel, offset)
    fits_at(a, route, frequency, budget) == fits_at(b, route, frequency, budget)
  }

  // So each figure is a budget that the other is within.
  prove fits(a, route, channel, reach, a_delay) and fits(b, route, channel, reach, b_delay)
}
