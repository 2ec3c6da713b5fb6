// Plans a whole network: finds each request's delays, and assigns channels in order of priority.
import ./assign { Decision, Demand }
import ./fiber { Picoseconds }
import ./measure { Survey, fits, measures, measures_arcs, request_delays }
import ./network { Arc, ArcId, Direction, Network, Request }
import ./overlap { Overlaps }
import ./slot

// Whether light on the route goes through the span in this direction.
spec fn passes(arcs: [Arc], route: [ArcId], span: Str, direction: Direction) -> Bool {
  any arc in route {
    arc < arcs.size and arcs[arc].direction == direction and arcs[arc].span_names.has(span)
  }
}

// Whether no two lightpaths' slots overlap in the same span in the same direction.
spec fn has_no_collision(arcs: [Arc], decisions: [Decision]) -> Bool {
  every later in 0..decisions.size, earlier in 0..later {
    if decisions[later].outcome is :placed(channel)
        and decisions[earlier].outcome is :placed(other)
        and slot.meet(
          other,
          decisions[earlier].demand.slot,
          channel,
          decisions[later].demand.slot,
        ) {
      every span: Text, direction: Direction {
        not (passes(arcs, decisions[earlier].demand.request.route, span, direction)
          and passes(arcs, decisions[later].demand.request.route, span, direction))
      }
    }
  }
}

proof fn no_clash_is_no_collision(arcs: [Arc], decisions: [Decision]) {
  require assign.has_no_clash(arcs, decisions)

  claim has_no_collision(arcs, decisions)

  prove every a: ArcId, b: ArcId, span: Text {
    if a != b
        and a < arcs.size
        and b < arcs.size
        and arcs[a].direction == arcs[b].direction
        and arcs[a].span_names.has(span)
        and arcs[b].span_names.has(span) {
      overlap.are_overlapping(arcs, a, b)
    }
  } by {
    prove overlap.passes(arcs, a, (span, arcs[a].direction))
      and overlap.passes(arcs, b, (span, arcs[a].direction))
  }
}

// Whether `a` has priority over `b`: a lit request over one that isn't, and otherwise a higher
// rate.
spec fn outranks(a: Request, b: Request) -> Bool {
  if (a.channel is none) == (b.channel is none) {
    a.rate_gbps > b.rate_gbps
  } else {
    b.channel is none
  }
}

// Whether no unplaced request could be placed even if all that it outranks gave up their channels.
spec fn never_loses_to_a_lower_rank(arcs: [Arc], decisions: [Decision]) -> Bool {
  every loser in decisions {
    request = loser.demand.request
    every channel in 0..loser.demand.delays.size {
      if loser.outcome is not :placed(_) and assign.is_within_budget(loser.demand, channel) {
        any arc in request.route {
          any winner in decisions {
            assign.takes(arcs, winner, arc, channel, loser.demand.slot)
              and not outranks(request, winner.demand.request)
          }
        }
      }
    }
  }
}

// Only this module can make a Plan, so whatever is given one can rely on the claims below.
pub type Plan {
  pub readonly network: Network,
  pub readonly overlaps: Overlaps,
  pub readonly arc_delays: List<List<Picoseconds>>,  // by arc, and then by channel
  pub readonly decisions: List<Decision>,            // in order of priority
}
  claim identical(@overlaps.arcs, @network.arcs)
  claim measures_arcs(@arc_delays, @network)

  // Every request has exactly one outcome.
  claim is_permutation(@decisions.map(decision => decision.demand.request), @network.requests)

  // A lightpath is on a channel of the grid, and within its budget across its width.
  claim every decision in @decisions {
    request = decision.demand.request
    if decision.outcome is :placed(channel) {
      channel < @network.grid.channels
        and fits(@network, request.route, channel, request.reach_ghz(), request.budget_ps)
    }
  }

  // Each slot is the size that its width calls for, and none sticks out of the grid.
  claim every decision in @decisions {
    demand = decision.demand
    demand.slot == slot.of(demand.request.width_ghz, @network.grid.spacing_ghz)
      and if decision.outcome is :placed(channel) {
        slot.is_inside(channel, demand.slot, @network.grid.channels)
      }
  }

  claim assign.has_no_clash(@network.arcs, @decisions)
  claim has_no_collision(@network.arcs, @decisions)

  // A request is only turned away for the reason that's given.
  claim every decision in @decisions {
    request = decision.demand.request
    measures(decision.demand.delays, @network, request.route, request.reach_ghz())
      and assign.respects_budget(decision.demand, decision.outcome)
  }

  claim assign.wastes_no_channel(@network.arcs, @decisions)
  claim assign.saves_clean_channels(@network.arcs, @decisions)
  claim assign.reports_taken_channels(@network.arcs, @decisions)

  // A lit request is never moved.
  claim every decision in @decisions {
    if decision.demand.request.channel is some(own) and decision.outcome is :placed(channel) {
      channel == own
    }
  }

  // Lit requests are decided first. In each group, so are higher rates, and equal rates go as
  // listed.
  claim every later in 0..@decisions.size, earlier in 0..later {
    not outranks(@decisions[later].demand.request, @decisions[earlier].demand.request)
  }

  claim keeps_ties(
    @decisions.map(decision => decision.demand.request),
    @network.requests,
    (a, b) => outranks(a, b),
  )

  claim never_loses_to_a_lower_rank(@network.arcs, @decisions)

pub fn make(take network: Network) -> Plan {
  claim identical(result.network, network)

  centers = Survey.of_centers(network)
  ranked = network.requests.sorted_by(request => (not request.is_lit(), -request.rate_gbps))
  delays = request_delays(network, centers, ranked)
  var demands = List<Demand>()
  for done, request in ranked {
    invariant demands.map(demand => demand.request) == ranked[..done]
    invariant every demand in demands {
      measures(demand.delays, network, demand.request.route, demand.request.reach_ghz())
    }

    spacings = slot.of(request.width_ghz, network.grid.spacing_ghz)
    demands.push(Demand { request, slot: spacings, delays: delays[done] })
  }

  overlaps = Overlaps(network.arcs)
  decisions = assign.in_order(demands, overlaps, network.grid.channels)

  // Without this step, the claim about budgets takes a long search.
  prove every decision in decisions {
    request = decision.demand.request
    measures(decision.demand.delays, network, request.route, request.reach_ghz())
  }

  prove every decision in decisions {
    request = decision.demand.request
    if decision.outcome is :placed(channel) {
      channel < network.grid.channels
        and fits(network, request.route, channel, request.reach_ghz(), request.budget_ps)
    }
  } by {
    demand = decision.demand
    measure.a_figure_within_budget_fits(
      demand.delays,
      network,
      demand.request.route,
      demand.request.reach_ghz(),
      demand.request.budget_ps,
    )
  }

  proof no_clash_is_no_collision(network.arcs, decisions)
  Plan { network, overlaps, arc_delays: centers.arc_delays, decisions }
}
