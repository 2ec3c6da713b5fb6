// Plans a whole network: finds each request's delays, and assigns channels in order of priority.
part plan_rules, plan_lemmas

import ./assign { Decision, Demand }
import ./fiber { Picoseconds }
import ./figure { fits, is_figure }
import ./measure { Measurements, measures, measures_arcs }
import ./network { Arc, ArcId, Channel, Direction, Grid, Network, Request }
import ./overlap { Overlaps }
import ./slot

// Only this module can make a Plan, so whatever is given one can rely on the claims below. They're
// listed under the rules of NOTES.md. Rule 7 is proved in network.stet and figure_lemmas.stet, rule
// 8 in cells.stet and reading.stet, and rule 9 and the end of rule 2 in input.stet.
pub type Plan {
  pub readonly network: Network,
  pub readonly overlaps: Overlaps,
  pub readonly arc_delays: List<List<Picoseconds>>,  // by arc, and then by channel
  pub readonly decisions: List<Decision>,            // in order of priority
}
  // Its parts are all about the same network.
  claim identical(@overlaps.arcs, @network.arcs)
  claim every decision in @decisions { @network.can_hold(decision.demand.request) }

  // Rule 1, budget.
  claim keeps_within_budgets(@network, @decisions)

  // Rule 2, no sharing.
  claim sizes_slots_by_width(@network.grid, @decisions)
  claim assign.places_only_on_free_channels(@network.arcs, @decisions)
  claim keeps_lightpaths_apart_in_spans(@network.arcs, @decisions)

  // Rule 3, one outcome.
  claim is_permutation(@decisions.map(decision => decision.demand.request), @network.requests)
  claim places_slots_inside_the_grid(@network.grid, @decisions)

  // Rule 4, fair refusal.
  claim gives_true_reasons(@decisions)
  claim assign.wastes_no_channel(@network.arcs, @decisions)
  claim assign.reports_taken_channels(@network.arcs, @decisions)
  claim never_loses_to_a_lower_rank(@network.arcs, @decisions)

  // Rule 5, lit requests. The lemma `only_lit_requests_affect_a_lit_one` has the rest.
  claim never_moves_a_lit_request(@decisions)
  claim spares_lit_slots(@network.arcs, @decisions)

  // Rule 6, true figures. Each is the one that fiber.stet computes, and its tests cover the rest.
  claim measures_arcs(@arc_delays, @network)
  claim every decision in @decisions { is_demand_on(@network, decision.demand) }
  claim looks_up_true_figures(@network, @decisions)

  // The order of the decisions and the choice of a channel, as README.md gives them.
  claim decides_by_rank(@decisions)
  claim keeps_listed_order(@decisions.map(decision => decision.demand.request), @network.requests)
  claim assign.saves_clean_channels(@network.arcs, @decisions)

fn by_priority(requests: [Request]) -> List<Request> {
  claim is_permutation(result, requests)
  claim every later in 0..result.size, earlier in 0..later {
    not outranks(result[later], result[earlier])
  }

  claim keeps_listed_order(result, requests)

  lit = requests.filter(one => one.channel is not none).sorted_by(one => -one.rate_gbps)
  others = requests.filter(one => one.channel is none).sorted_by(one => -one.rate_gbps)
  proof permutation_partition(requests, one => one.channel is not none, one => one.channel is none)
  lit + others
}

pub fn make(take network: Network) -> Plan {
  claim identical(result.network, network)

  ranked = by_priority(network.requests)
  Measurements { arcs: arc_delays, requests: delays } = measure.all(network, ranked)
  var demands = List<Demand>()
  for done, measured in take delays {
    invariant demands.map(demand => demand.request) == ranked[..done]

    request = ranked[done]
    spacings = slot.of(request.width_ghz, network.grid.spacing_ghz)
    demands.push(Demand {
      request,
      slot: spacings,
      channels: network.grid.channels,
      delays: measured,
    })
  }

  overlaps = Overlaps(network.arcs)
  decisions = assign.in_order(demands, overlaps, network.grid.channels)

  // Without this step, the claim about budgets takes a long search.
  prove every decision in decisions { is_demand_on(network, decision.demand) }

  // A lightpath's figure is within its budget, and is the least budget that its route fits.
  prove every decision in decisions {
    request = decision.demand.request
    if decision.outcome is :placed(channel) {
      channel < network.grid.channels
        and fits(network, request.route, channel, request.reach_ghz(), request.budget_ps)
    }
  } by {
    demand = decision.demand
    if decision.outcome is :placed(channel) {
      figure.a_figure_within_budget_fits(
        demand.delays.on(channel),
        network,
        demand.request.route,
        channel,
        demand.request.reach_ghz(),
        demand.request.budget_ps,
      )
    }
  }

  prove decisions.map(decision => decision.demand.request) == ranked
  proof free_channels_keep_lightpaths_apart(network.arcs, decisions)
  proof deciding_lit_requests_first_spares_their_slots(network.arcs, decisions)
  Plan { network, overlaps, arc_delays, decisions }
}
