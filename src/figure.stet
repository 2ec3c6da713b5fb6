// What a route's figure is: the smallest budget that it fits. Only claims use these definitions.
// measure.stet has the code that works figures out.
part figure_lemmas

import ./fiber { Picoseconds, Stretch }
import ./network { ArcId, Channel, Network, Reach }

// The route's arcs in order, each as light of this frequency meets its spans.
pub spec fn stretches_along(network: Network, route: [ArcId], frequency: F64) -> [Stretch] {
  require route.all(arc => arc < network.arcs.size)

  claim result.size == route.size

  route.map(arc => Stretch(network.arcs[arc].path(), frequency))
}

// Whether the delay at this frequency is within the budget, from end to end and on each arc alone.
spec fn fits_at(network: Network, route: [ArcId], frequency: F64, budget: Picoseconds) -> Bool {
  opaque
  fiber.joined_delay(stretches_along(network, route, frequency)) <= budget
    and every arc in route { fiber.delay(network.arcs[arc].path(), frequency) <= budget }
}

// Whether that's so at the channel's center, and at every whole GHz within reach on both sides.
pub spec fn fits(
  network: Network,
  route: [ArcId],
  channel: Channel,
  reach: Reach,
  budget: Picoseconds,
) -> Bool {
  every offset in -reach..=reach {
    fits_at(network, route, network.grid.frequency_thz(channel, offset), budget)
  }
}

// Whether the calls that `fits_at` makes all return. A proof knows nothing about one that doesn't.
spec fn is_computed(network: Network, route: [ArcId], frequency: F64) -> Bool {
  opaque
  route.all(arc => arc < network.arcs.size)
    and fiber.joined_delay(stretches_along(network, route, frequency)) returns _
    and every arc in route { fiber.delay(network.arcs[arc].path(), frequency) returns _ }
}

// Whether the delay is the smallest budget that the route fits at this frequency.
pub spec fn is_figure_at(
  delay: Picoseconds,
  network: Network,
  route: [ArcId],
  frequency: F64,
) -> Bool {
  is_computed(network, route, frequency) and every budget: Picoseconds {
    (delay <= budget) == fits_at(network, route, frequency, budget)
  }
}

// Whether the delay is the smallest budget that the route fits on this channel, across the reach.
pub spec fn is_figure(
  delay: Picoseconds,
  network: Network,
  route: [ArcId],
  channel: Channel,
  reach: Reach,
) -> Bool {
  opaque
  (every offset in -reach..=reach {
    is_computed(network, route, network.grid.frequency_thz(channel, offset))
  })
    and every budget: Picoseconds {
      (delay <= budget) == fits(network, route, channel, reach, budget)
    }
}
