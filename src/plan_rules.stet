// The terms of Plan's claims, in the order of the rules in NOTES.md. The terms that are about one
// decision after another are in assign.stet.
part of plan

// Whether each lightpath is on a channel of the grid, and within its budget across its width.
spec fn keeps_within_budgets(network: Network, decisions: [Decision]) -> Bool {
  every decision in decisions {
    request = decision.demand.request
    if decision.outcome is :placed(channel) {
      channel < network.grid.channels
        and fits(network, request.route, channel, request.reach_ghz(), request.budget_ps)
    }
  }
}

// Whether each slot is the size that its width calls for.
spec fn sizes_slots_by_width(grid: Grid, decisions: [Decision]) -> Bool {
  every decision in decisions {
    decision.demand.slot == slot.of(decision.demand.request.width_ghz, grid.spacing_ghz)
  }
}

// Whether light on the route goes through the span in this direction.
spec fn route_passes(arcs: [Arc], route: [ArcId], span: Str, direction: Direction) -> Bool {
  any arc in route {
    arc < arcs.size and arcs[arc].direction == direction and arcs[arc].span_names.has(span)
  }
}

// Whether no two lightpaths' slots overlap in the same span in the same direction. Unlike the
// claims of assign.stet, this goes by the spans' names, and not by which arcs are said to overlap.
spec fn keeps_lightpaths_apart_in_spans(arcs: [Arc], decisions: [Decision]) -> Bool {
  every later in 0..decisions.size, earlier in 0..later {
    if decisions[later].outcome is :placed(channel)
        and decisions[earlier].outcome is :placed(other)
        and slot.meet(
          other,
          decisions[earlier].demand.slot,
          channel,
          decisions[later].demand.slot,
        ) {
      every span: Text, direction: Direction {
        not (route_passes(arcs, decisions[earlier].demand.request.route, span, direction)
          and route_passes(arcs, decisions[later].demand.request.route, span, direction))
      }
    }
  }
}

spec fn places_slots_inside_the_grid(grid: Grid, decisions: [Decision]) -> Bool {
  every decision in decisions {
    if decision.outcome is :placed(channel) {
      slot.is_inside(channel, decision.demand.slot, grid.channels)
    }
  }
}

// Whether a request is only turned away for the reason that's given.
spec fn gives_true_reasons(decisions: [Decision]) -> Bool {
  every decision in decisions { assign.respects_budget(decision.demand, decision.outcome) }
}

// Whether `a` has priority over `b`: a lit request over one that isn't, or else a higher rate.
spec fn outranks(a: Request, b: Request) -> Bool {
  if (a.channel is none) == (b.channel is none) {
    a.rate_gbps > b.rate_gbps
  } else {
    b.channel is none
  }
}

// Whether no unplaced request could be placed even if all that it outranks gave up their channels.
spec fn never_loses_to_a_lower_rank(arcs: [Arc], decisions: [Decision]) -> Bool {
  every loser in decisions {
    request = loser.demand.request
    every channel in 0..loser.demand.channels {
      if loser.outcome is not :placed(_) and assign.is_within_budget(loser.demand, channel) {
        any arc in request.route {
          any winner in decisions {
            assign.keeps_out(arcs, winner, arc, channel, loser.demand)
              and not outranks(request, winner.demand.request)
          }
        }
      }
    }
  }
}

spec fn never_moves_a_lit_request(decisions: [Decision]) -> Bool {
  every decision in decisions {
    if decision.demand.request.channel is some(own) and decision.outcome is :placed(channel) {
      channel == own
    }
  }
}

// Whether new traffic stays out of each lit request's slot, in the same span in the same direction.
// It doesn't matter what became of the lit one, since its light may be there all the same.
spec fn spares_lit_slots(arcs: [Arc], decisions: [Decision]) -> Bool {
  every lit in decisions, new in decisions {
    if lit.demand.request.channel is some(own)
        and new.demand.request.channel is none
        and new.outcome is :placed(channel)
        and slot.meet(own, lit.demand.slot, channel, new.demand.slot) {
      every span: Text, direction: Direction {
        not (route_passes(arcs, lit.demand.request.route, span, direction)
          and route_passes(arcs, new.demand.request.route, span, direction))
      }
    }
  }
}

// Whether the demand has the network's grid, and its request's figures on that.
spec fn is_demand_on(network: Network, demand: Demand) -> Bool {
  demand.channels == network.grid.channels
    and measures(demand.delays, network, demand.request, demand.request.reach_ghz())
}

// Whether the delay that's looked up for a channel is that channel's.
spec fn looks_up_true_figures(network: Network, decisions: [Decision]) -> Bool {
  every decision in decisions, channel: Channel {
    demand = decision.demand
    if assign.is_allowed(demand, channel) {
      reach = demand.request.reach_ghz()
      is_figure(demand.delays.on(channel), network, demand.request.route, channel, reach)
    }
  }
}

// Whether lit requests are decided first, and higher rates first in each group.
spec fn decides_by_rank(decisions: [Decision]) -> Bool {
  every later in 0..decisions.size, earlier in 0..later {
    not outranks(decisions[later].demand.request, decisions[earlier].demand.request)
  }
}

spec fn lit_among(requests: [Request]) -> [Request] {
  requests.filter(one => one.channel is not none)
}

// Whether `ranked` has the lit requests and then the others, and equal rates in each as listed.
spec fn keeps_listed_order(ranked: [Request], listed: [Request]) -> Bool {
  lit = lit_among(listed)
  others = listed.filter(one => one.channel is none)
  lit.size <= ranked.size
    and keeps_ties(ranked[..lit.size], lit, (a, b) => a.rate_gbps > b.rate_gbps)
    and keeps_ties(ranked[lit.size..], others, (a, b) => a.rate_gbps > b.rate_gbps)
}
