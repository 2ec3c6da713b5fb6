// What follows from the way that requests are decided.
part of plan

proof fn a_shared_span_is_an_overlap(arcs: [Arc]) {
  claim every a: ArcId, b: ArcId, span: Text {
    if a != b
        and a < arcs.size
        and b < arcs.size
        and arcs[a].direction == arcs[b].direction
        and arcs[a].span_names.has(span)
        and arcs[b].span_names.has(span) {
      overlap.are_overlapping(arcs, a, b)
    }
  } by {
    prove overlap.arc_passes(arcs, a, (span, arcs[a].direction))
      and overlap.arc_passes(arcs, b, (span, arcs[a].direction))
  }
}

proof fn free_channels_keep_lightpaths_apart(arcs: [Arc], decisions: [Decision]) {
  require assign.places_only_on_free_channels(arcs, decisions)

  claim keeps_lightpaths_apart_in_spans(arcs, decisions)

  a_shared_span_is_an_overlap(arcs)
}

proof fn deciding_lit_requests_first_spares_their_slots(arcs: [Arc], decisions: [Decision]) {
  require assign.places_only_on_free_channels(arcs, decisions)
  require gives_true_reasons(decisions), decides_by_rank(decisions)

  claim spares_lit_slots(arcs, decisions)

  a_shared_span_is_an_overlap(arcs)
}

// A lit request's outcome follows from the decisions before it.
proof fn lit_decisions_agree(a: Plan, b: Plan, count: Int) {
  require identical(a.network.grid, b.network.grid), identical(a.network.arcs, b.network.arcs)
  require 0 <= count <= a.decisions.size, count <= b.decisions.size
  require every at in 0..count {
    request = a.decisions[at].demand.request
    request.channel is not none and request == b.decisions[at].demand.request
  }

  claim every at in 0..count { a.decisions[at] == b.decisions[at] }

  if count > 0 {
    lit_decisions_agree(a, b, count - 1)
    ours = a.decisions[count - 1].demand
    theirs = b.decisions[count - 1].demand
    own = ours.request.channel else return
    figure.same_fiber_has_the_same_figures(
      a.network,
      b.network,
      ours.request.route,
      own,
      ours.request.reach_ghz(),
      ours.delays.on(own),
      theirs.delays.on(own),
    )
    prove ours == theirs
    prove a.decisions[count - 1].outcome == b.decisions[count - 1].outcome
  }
}

// On the same fiber, the same lit requests are decided alike, whatever others are listed with them.
pub proof fn only_lit_requests_affect_a_lit_one(a: Plan, b: Plan) {
  require identical(a.network.grid, b.network.grid), identical(a.network.arcs, b.network.arcs)
  require identical(lit_among(a.network.requests), lit_among(b.network.requests))

  claim every decision in a.decisions {
    if decision.demand.request.channel is not none { b.decisions.has(decision) }
  }

  lit = lit_among(a.network.requests)
  ours = a.decisions.map(decision => decision.demand.request)
  theirs = b.decisions.map(decision => decision.demand.request)
  prove every at, request in ours { (request.channel is not none) == (at < lit.size) }
  prove every at, request in theirs { (request.channel is not none) == (at < lit.size) }
  stable_sorts_agree(ours[..lit.size], theirs[..lit.size], lit, (x, y) => x.rate_gbps > y.rate_gbps)
  lit_decisions_agree(a, b, lit.size)
}
