// Plans a whole network: finds each request's delays, and assigns channels in order of priority.
import ./assign { Decision, Demand }
import ./fiber { Picoseconds }
import ./figure { fits, is_figure }
import ./measure { Measurements, measures, measures_arcs }
import ./network { Arc, ArcId, Channel, Direction, Network, Request }
import ./overlap { Overlaps }
import ./slot

// Whether light on the route goes through the span in this direction.
spec fn route_passes(arcs: [Arc], route: [ArcId], span: Str, direction: Direction) -> Bool {
  any arc in route {
    arc < arcs.size and arcs[arc].direction == direction and arcs[arc].span_names.has(span)
  }
}

// Whether no two lightpaths' slots overlap in the same span in the same direction. Unlike the
// claims of assign.stet, this goes by the spans' names, and not by which arcs are said to overlap.
spec fn keeps_lightpaths_apart_in_spans(arcs: [Arc], decisions: [Decision]) -> Bool {
  every later in 0..decisions.size, earlier in 0..later {
    if decisions[later].outcome is :placed(channel)
        and decisions[earlier].outcome is :placed(other)
        and slot.meet(
          other,
          decisions[earlier].demand.slot,
          channel,
          decisions[later].demand.slot,
        ) {
      every span: Text, direction: Direction {
        not (route_passes(arcs, decisions[earlier].demand.request.route, span, direction)
          and route_passes(arcs, decisions[later].demand.request.route, span, direction))
      }
    }
  }
}

// Whether new traffic stays out of each lit request's slot, in the same span in the same direction.
// It doesn't matter what became of the lit one, since its light may be there all the same.
spec fn spares_lit_slots(arcs: [Arc], decisions: [Decision]) -> Bool {
  every lit in decisions, new in decisions {
    if lit.demand.request.channel is some(own)
        and new.demand.request.channel is none
        and new.outcome is :placed(channel)
        and slot.meet(own, lit.demand.slot, channel, new.demand.slot) {
      every span: Text, direction: Direction {
        not (route_passes(arcs, lit.demand.request.route, span, direction)
          and route_passes(arcs, new.demand.request.route, span, direction))
      }
    }
  }
}

proof fn no_clash_is_no_collision(arcs: [Arc], decisions: [Decision]) {
  require assign.places_only_on_free_channels(arcs, decisions)
  require every decision in decisions { assign.respects_budget(decision.demand, decision.outcome) }
  require every later in 0..decisions.size, earlier in 0..later {
    not outranks(decisions[later].demand.request, decisions[earlier].demand.request)
  }

  claim keeps_lightpaths_apart_in_spans(arcs, decisions)
  claim spares_lit_slots(arcs, decisions)

  prove every a: ArcId, b: ArcId, span: Text {
    if a != b
        and a < arcs.size
        and b < arcs.size
        and arcs[a].direction == arcs[b].direction
        and arcs[a].span_names.has(span)
        and arcs[b].span_names.has(span) {
      overlap.are_overlapping(arcs, a, b)
    }
  } by {
    prove overlap.arc_passes(arcs, a, (span, arcs[a].direction))
      and overlap.arc_passes(arcs, b, (span, arcs[a].direction))
  }
}

// Whether `a` has priority over `b`: a lit request over one that isn't, or else a higher rate.
spec fn outranks(a: Request, b: Request) -> Bool {
  if (a.channel is none) == (b.channel is none) {
    a.rate_gbps > b.rate_gbps
  } else {
    b.channel is none
  }
}

// Whether no unplaced request could be placed even if all that it outranks gave up their channels.
spec fn never_loses_to_a_lower_rank(arcs: [Arc], decisions: [Decision]) -> Bool {
  every loser in decisions {
    request = loser.demand.request
    every channel in 0..loser.demand.channels {
      if loser.outcome is not :placed(_) and assign.is_within_budget(loser.demand, channel) {
        any arc in request.route {
          any winner in decisions {
            assign.keeps_out(arcs, winner, arc, channel, loser.demand)
              and not outranks(request, winner.demand.request)
          }
        }
      }
    }
  }
}

spec fn lit_among(requests: [Request]) -> [Request] {
  requests.filter(one => one.channel is not none)
}

// Whether `ranked` has the lit requests and then the others, and equal rates in each as listed.
spec fn keeps_listed_order(ranked: [Request], listed: [Request]) -> Bool {
  lit = lit_among(listed)
  others = listed.filter(one => one.channel is none)
  lit.size <= ranked.size
    and keeps_ties(ranked[..lit.size], lit, (a, b) => a.rate_gbps > b.rate_gbps)
    and keeps_ties(ranked[lit.size..], others, (a, b) => a.rate_gbps > b.rate_gbps)
}

// Whether the demand has the network's grid, and its request's figures on that.
spec fn is_demand_on(network: Network, demand: Demand) -> Bool {
  demand.channels == network.grid.channels
    and measures(demand.delays, network, demand.request, demand.request.reach_ghz())
}

// Only this module can make a Plan, so whatever is given one can rely on the claims below.
pub type Plan {
  pub readonly network: Network,
  pub readonly overlaps: Overlaps,
  pub readonly arc_delays: List<List<Picoseconds>>,  // by arc, and then by channel
  pub readonly decisions: List<Decision>,            // in order of priority
}
  claim identical(@overlaps.arcs, @network.arcs)
  claim measures_arcs(@arc_delays, @network)

  // Every request has exactly one outcome.
  claim is_permutation(@decisions.map(decision => decision.demand.request), @network.requests)

  // A lightpath is on a channel of the grid, and within its budget across its width.
  claim every decision in @decisions {
    request = decision.demand.request
    if decision.outcome is :placed(channel) {
      channel < @network.grid.channels
        and fits(@network, request.route, channel, request.reach_ghz(), request.budget_ps)
    }
  }

  // Each slot is the size that its width calls for, and no placed one sticks out of the grid.
  claim every decision in @decisions {
    demand = decision.demand
    demand.slot == slot.of(demand.request.width_ghz, @network.grid.spacing_ghz)
      and if decision.outcome is :placed(channel) {
        slot.is_inside(channel, demand.slot, @network.grid.channels)
      }
  }

  claim assign.places_only_on_free_channels(@network.arcs, @decisions)
  claim keeps_lightpaths_apart_in_spans(@network.arcs, @decisions)
  claim spares_lit_slots(@network.arcs, @decisions)

  // A request is only turned away for the reason that's given.
  claim every decision in @decisions {
    is_demand_on(@network, decision.demand)
      and assign.respects_budget(decision.demand, decision.outcome)
  }

  // The delay that's looked up for a channel is that channel's.
  claim every decision in @decisions, channel: Channel {
    demand = decision.demand
    if assign.is_allowed(demand, channel) {
      reach = demand.request.reach_ghz()
      is_figure(demand.delays.on(channel), @network, demand.request.route, channel, reach)
    }
  }

  claim assign.wastes_no_channel(@network.arcs, @decisions)
  claim assign.saves_clean_channels(@network.arcs, @decisions)
  claim assign.reports_taken_channels(@network.arcs, @decisions)

  // A lit request is never moved.
  claim every decision in @decisions {
    if decision.demand.request.channel is some(own) and decision.outcome is :placed(channel) {
      channel == own
    }
  }

  // Lit requests are decided first. In each group, higher rates go first, and ties as listed.
  claim every later in 0..@decisions.size, earlier in 0..later {
    not outranks(@decisions[later].demand.request, @decisions[earlier].demand.request)
  }

  claim keeps_listed_order(@decisions.map(decision => decision.demand.request), @network.requests)

  claim never_loses_to_a_lower_rank(@network.arcs, @decisions)

fn by_priority(requests: [Request]) -> List<Request> {
  claim is_permutation(result, requests)
  claim every later in 0..result.size, earlier in 0..later {
    not outranks(result[later], result[earlier])
  }

  claim keeps_listed_order(result, requests)

  lit = requests.filter(one => one.channel is not none).sorted_by(one => -one.rate_gbps)
  others = requests.filter(one => one.channel is none).sorted_by(one => -one.rate_gbps)
  proof permutation_partition(requests, one => one.channel is not none, one => one.channel is none)
  lit + others
}

pub fn make(take network: Network) -> Plan {
  claim identical(result.network, network)

  ranked = by_priority(network.requests)
  Measurements { arcs: arc_delays, requests: delays } = measure.all(network, ranked)
  var demands = List<Demand>()
  for done, measured in take delays {
    invariant demands.map(demand => demand.request) == ranked[..done]
    invariant every demand in demands { is_demand_on(network, demand) }

    request = ranked[done]
    spacings = slot.of(request.width_ghz, network.grid.spacing_ghz)
    demands.push(Demand {
      request,
      slot: spacings,
      channels: network.grid.channels,
      delays: measured,
    })
  }

  overlaps = Overlaps(network.arcs)
  decisions = assign.in_order(demands, overlaps, network.grid.channels)

  // Without this step, the claim about budgets takes a long search.
  prove every decision in decisions { is_demand_on(network, decision.demand) }

  prove every decision in decisions {
    request = decision.demand.request
    if decision.outcome is :placed(channel) {
      channel < network.grid.channels
        and fits(network, request.route, channel, request.reach_ghz(), request.budget_ps)
    }
  } by {
    demand = decision.demand
    if decision.outcome is :placed(channel) {
      figure.a_figure_within_budget_fits(
        demand.delays.on(channel),
        network,
        demand.request.route,
        channel,
        demand.request.reach_ghz(),
        demand.request.budget_ps,
      )
    }
  }

  prove decisions.map(decision => decision.demand.request) == ranked
  proof no_clash_is_no_collision(network.arcs, decisions)
  Plan { network, overlaps, arc_delays, decisions }
}

// A lit request's outcome follows from the decisions before it.
proof fn lit_decisions_agree(a: Plan, b: Plan, count: Int) {
  require identical(a.network.grid, b.network.grid), identical(a.network.arcs, b.network.arcs)
  require 0 <= count <= a.decisions.size, count <= b.decisions.size
  require every at in 0..count {
    request = a.decisions[at].demand.request
    request.channel is not none and request == b.decisions[at].demand.request
  }

  claim every at in 0..count { a.decisions[at] == b.decisions[at] }

  if count > 0 {
    lit_decisions_agree(a, b, count - 1)
    ours = a.decisions[count - 1].demand
    theirs = b.decisions[count - 1].demand
    own = ours.request.channel else return
    figure.same_fiber_has_the_same_figures(
      a.network,
      b.network,
      ours.request.route,
      own,
      ours.request.reach_ghz(),
      ours.delays.on(own),
      theirs.delays.on(own),
    )
    prove ours == theirs
    prove a.decisions[count - 1].outcome == b.decisions[count - 1].outcome
  }
}

// On the same fiber, the same lit requests are decided alike, whatever others are listed with them.
pub proof fn only_lit_requests_affect_a_lit_one(a: Plan, b: Plan) {
  require identical(a.network.grid, b.network.grid), identical(a.network.arcs, b.network.arcs)
  require identical(lit_among(a.network.requests), lit_among(b.network.requests))

  claim every decision in a.decisions {
    if decision.demand.request.channel is not none { b.decisions.has(decision) }
  }

  lit = lit_among(a.network.requests)
  ours = a.decisions.map(decision => decision.demand.request)
  theirs = b.decisions.map(decision => decision.demand.request)
  prove every at, request in ours { (request.channel is not none) == (at < lit.size) }
  prove every at, request in theirs { (request.channel is not none) == (at < lit.size) }
  stable_sorts_agree(ours[..lit.size], theirs[..lit.size], lit, (x, y) => x.rate_gbps > y.rate_gbps)
  lit_decisions_agree(a, b, lit.size)
}
