// Gives channels to requests, one request at a time.
import ./delays { Delays }
import ./network { Arc, ArcId, Channel, ChannelCount, Request }
import ./overlap { Overlaps, affects }
import ./slot { Slot, channels_inside, is_inside, margin, meet }
import ./spectrum { Spectrum }

// A request, the sizes of its slot and of the grid, and the delay that it would have on each
// channel that it may be placed on.
pub data Demand { request: Request, slot: Slot, channels: ChannelCount, delays: Delays }
  where delays.channels == request.allowed_channels(channels)

// Whether the channel is in the grid, and the request isn't lit on another.
pub spec fn is_allowed(demand: Demand, channel: Int) -> Bool {
  0 <= channel < demand.channels
    and if demand.request.channel is some(own) { channel == own } else { true }
}

// For a lit request, these are about its own channel alone. If that's taken, the request is crowded
// out even when it's also over budget there.
pub type Outcome =
  | placed(Channel)
  | too_wide     // The slot would stick out of the grid on every channel.
  | over_budget  // No channel where it wouldn't is within the budget.
  | crowded_out  // Some are, but earlier requests have taken each of them on part of the route.

pub data Decision { demand: Demand, outcome: Outcome }

// An unplaced lit request reserves its slot, since its light may be there all the same.
pub fn Decision.is_reserved(self) -> Bool {
  @outcome is not :placed(_) and @demand.request.channel is not none
}

// Returns the channel that the request's slot is placed or reserved on.
pub fn Decision.slot_channel(self) -> Channel? {
  // The claims on taken channels rest on this.
  claim if @outcome is :placed(channel) { result == channel }
  claim if @outcome is not :placed(_) { result == @demand.request.channel }

  if @outcome is :placed(channel) { channel } else { @demand.request.channel }
}

// The next three each say how a decision bears on one channel of one arc. `is_placed_on` is about
// its lightpath alone. `slot_meets` is about all of its slot, on overlapping arcs too, and even if
// that's only reserved. `keeps_out` is whether that slot counts against a given demand.

// Whether the decision puts a lightpath on this channel of this arc.
pub spec fn is_placed_on(decision: Decision, arc: ArcId, channel: Int) -> Bool {
  decision.outcome is :placed(own) and own == channel and decision.demand.request.route.has(arc)
}

// Whether the decision's slot, placed or reserved, overlaps one of this size on this arc.
pub spec fn slot_meets(
  arcs: [Arc],
  decision: Decision,
  arc: ArcId,
  channel: Int,
  slot: Int,
) -> Bool {
  decision.slot_channel() is some(own)
    and meet(own, decision.demand.slot, channel, slot)
    and affects(arcs, decision.demand.request.route, arc)
}

// Whether the decision leaves this channel of this arc no longer free for the demand. A reservation
// doesn't count against a lit request.
pub spec fn keeps_out(
  arcs: [Arc],
  decision: Decision,
  arc: ArcId,
  channel: Int,
  demand: Demand,
) -> Bool {
  slot_meets(arcs, decision, arc, channel, demand.slot)
    and (decision.outcome is :placed(_) or demand.request.channel is none)
}

// Whether the demand's slot is inside the grid on this channel, and it isn't lit on another.
pub spec fn is_considered(demand: Demand, channel: Int) -> Bool {
  is_allowed(demand, channel) and is_inside(channel, demand.slot, demand.channels)
}

pub spec fn is_within_budget(demand: Demand, channel: Int) -> Bool {
  is_considered(demand, channel) and demand.delays.on(channel) <= demand.request.budget_ps
}

// Whether the outcome is true to the demand's slot, delays and budget.
pub spec fn respects_budget(demand: Demand, outcome: Outcome) -> Bool {
  match outcome {
    :placed(channel) => is_within_budget(demand, channel)
    :too_wide => every channel in 0..demand.channels { not is_considered(demand, channel) }
    :over_budget => (any channel in 0..demand.channels { is_considered(demand, channel) })
      and every channel in 0..demand.channels { not is_within_budget(demand, channel) }
    :crowded_out => if demand.request.channel is some(own) {
      is_considered(demand, own)
    } else {
      any channel in 0..demand.channels { is_within_budget(demand, channel) }
    }
  }
}

// Whether an earlier decision keeps the demand at this position off the channel, somewhere on its
// route.
spec fn is_taken_earlier(arcs: [Arc], decisions: [Decision], at: Int, channel: Int) -> Bool {
  require 0 <= at < decisions.size

  demand = decisions[at].demand
  any arc in demand.request.route {
    any earlier in 0..at { keeps_out(arcs, decisions[earlier], arc, channel, demand) }
  }
}

// Whether each lightpath's channel was still free on the arcs of its route when it was placed.
pub spec fn places_only_on_free_channels(arcs: [Arc], decisions: [Decision]) -> Bool {
  every at, decision in decisions {
    if decision.outcome is :placed(channel) { not is_taken_earlier(arcs, decisions, at, channel) }
  }
}

// Whether, for each request that's crowded out, every channel within its budget really is taken.
pub spec fn wastes_no_channel(arcs: [Arc], decisions: [Decision]) -> Bool {
  every at, decision in decisions {
    if decision.outcome is :crowded_out {
      every channel in 0..decision.demand.channels {
        if is_within_budget(decision.demand, channel) {
          is_taken_earlier(arcs, decisions, at, channel)
        }
      }
    }
  }
}

// Whether a lit request whose slot is inside the grid is crowded out just when that slot is taken.
pub spec fn reports_taken_channels(arcs: [Arc], decisions: [Decision]) -> Bool {
  every at, decision in decisions {
    if decision.demand.request.channel is some(own) and is_considered(decision.demand, own) {
      (decision.outcome is :crowded_out) == is_taken_earlier(arcs, decisions, at, own)
    }
  }
}

// Whether `chosen` has more delay than `other`, or else the same delay and no higher a number.
spec fn prefers(demand: Demand, chosen: Int, other: Int) -> Bool {
  require is_allowed(demand, chosen), is_allowed(demand, other)

  demand.delays.on(chosen) > demand.delays.on(other)
    or (demand.delays.on(chosen) == demand.delays.on(other) and chosen <= other)
}

// Whether each lightpath only passed over a preferred channel within its budget because that one
// was taken.
pub spec fn saves_clean_channels(arcs: [Arc], decisions: [Decision]) -> Bool {
  every at, decision in decisions {
    if decision.outcome is :placed(chosen) {
      is_allowed(decision.demand, chosen) and every channel in 0..decision.demand.channels {
        if is_within_budget(decision.demand, channel)
            and not prefers(decision.demand, chosen, channel) {
          is_taken_earlier(arcs, decisions, at, channel)
        }
      }
    }
  }
}

// Whether each arc of the route has room for the demand's slot on this channel.
spec fn has_room_along(demand: Demand, spectrum: Spectrum, channel: Channel) -> Bool {
  every arc in demand.request.route { spectrum.has_room(arc, channel, demand.slot) }
}

fn is_free_along(demand: Demand, spectrum: Spectrum, channel: Channel) -> Bool {
  proved require is_inside(channel, demand.slot, spectrum.channels)
  proved require every arc in demand.request.route { arc < spectrum.arc_count }

  demand.request.route.all(arc => spectrum.is_free(arc, channel, demand.slot))
}

// Places a lit request on its own channel, or gives the first reason against that.
fn keep_channel(demand: Demand, own: Channel, spectrum: Spectrum) -> Outcome {
  proved require demand.request.channel == own and demand.channels == spectrum.channels
  proved require every arc in demand.request.route { arc < spectrum.arc_count }

  claim respects_budget(demand, result)
  claim if result is :placed(channel) { channel == own and has_room_along(demand, spectrum, own) }
  claim if is_considered(demand, own) {
    (result is :crowded_out) == not has_room_along(demand, spectrum, own)
  }

  if own < margin(demand.slot) or own >= demand.channels - margin(demand.slot) { return :too_wide }
  if not is_free_along(demand, spectrum, own) { return :crowded_out }
  if demand.delays.on(own) > demand.request.budget_ps { return :over_budget }
  :placed(own)
}

// Picks the free channel with the most delay that the budget allows, which saves the cleaner
// channels for tighter budgets. The lowest channel wins a tie.
fn choose_channel(demand: Demand, spectrum: Spectrum) -> Outcome {
  proved require demand.request.channel is none and demand.channels == spectrum.channels
  proved require every arc in demand.request.route { arc < spectrum.arc_count }

  claim respects_budget(demand, result)
  claim if result is :placed(channel) { has_room_along(demand, spectrum, channel) }
  claim if result is :crowded_out {
    every channel in 0..demand.channels {
      if is_within_budget(demand, channel) { not has_room_along(demand, spectrum, channel) }
    }
  }

  claim if result is :placed(chosen) {
    is_allowed(demand, chosen) and every channel in 0..demand.channels {
      if is_within_budget(demand, channel) and not prefers(demand, chosen, channel) {
        not has_room_along(demand, spectrum, channel)
      }
    }
  }

  inside = channels_inside(demand.slot, demand.channels) else return :too_wide
  prove is_considered(demand, inside.first)
  var outcome = Outcome.over_budget
  for channel in inside.first..inside.end() {
    invariant if outcome is :placed(best) { best < channel and is_within_budget(demand, best) }
    invariant outcome is not :too_wide
    invariant (outcome is :over_budget)
      == every tried in inside.first..channel { not is_within_budget(demand, tried) }
    invariant every tried in inside.first..channel {
      if is_within_budget(demand, tried) and has_room_along(demand, spectrum, tried) {
        outcome is :placed(best) and prefers(demand, best, tried)
      }
    }

    delay = demand.delays.on(channel)
    if delay > demand.request.budget_ps { continue }
    if outcome is :placed(best) and demand.delays.on(best) >= delay { continue }

    if is_free_along(demand, spectrum, channel) {
      outcome = :placed(channel)
    } else if outcome is :over_budget {
      outcome = :crowded_out
    }
  }

  outcome
}

fn occupy_each_arc(edit spectrum: Spectrum, arcs: [ArcId], chosen: Channel, size: Slot) {
  proved require every arc in arcs { arc < spectrum.arc_count }

  claim spectrum.arc_count == old spectrum.arc_count and spectrum.channels == old spectrum.channels
  claim every arc: ArcId, channel: Channel, slot: Slot {
    spectrum.has_room(arc, channel, slot)
      == ((old spectrum).has_room(arc, channel, slot)
        and not (arcs.has(arc) and meet(chosen, size, channel, slot)))
  }

  for arc in arcs { spectrum.occupy(arc, chosen, size) }
}

// Decides the demands in order, so the earlier ones have priority.
pub fn in_order(demands: [Demand], overlaps: Overlaps, channels: ChannelCount) -> List<Decision> {
  proved require every demand in demands {
    demand.channels == channels and every arc in demand.request.route { arc < overlaps.arcs.size }
  }

  claim result.size == demands.size
  claim every at, decision in result { decision.demand == demands[at] }
  claim every decision in result { respects_budget(decision.demand, decision.outcome) }
  claim places_only_on_free_channels(overlaps.arcs, result)
  claim wastes_no_channel(overlaps.arcs, result)
  claim saves_clean_channels(overlaps.arcs, result)
  claim reports_taken_channels(overlaps.arcs, result)

  // A lit request only has to keep clear of the placed slots, and any other of the reserved too.
  var placed = Spectrum(overlaps.arc_count(), channels)
  var placed_or_reserved = Spectrum(overlaps.arc_count(), channels)
  var decisions = List<Decision>()
  for demand in demands {
    invariant placed.arc_count == overlaps.arcs.size and placed.channels == channels

    invariant every arc: ArcId, channel: Channel, slot: Slot {
      placed.has_room(arc, channel, slot)
        == (arc < overlaps.arcs.size
          and is_inside(channel, slot, channels)
          and every at in 0..decisions.size {
            not (decisions[at].outcome is :placed(_)
              and slot_meets(overlaps.arcs, decisions[at], arc, channel, slot))
          })
    }

    invariant every arc: ArcId, channel: Channel, slot: Slot {
      placed_or_reserved.has_room(arc, channel, slot)
        == (arc < overlaps.arcs.size
          and is_inside(channel, slot, channels)
          and every at in 0..decisions.size {
            not slot_meets(overlaps.arcs, decisions[at], arc, channel, slot)
          })
    }

    outcome = match demand.request.channel {
      some(own) => keep_channel(demand, own, placed)
      none => choose_channel(demand, placed_or_reserved)
    }

    decision = Decision { demand, outcome }
    if decision.slot_channel() is some(channel) {
      affected = overlaps.affected_by(demand.request.route)
      occupy_each_arc(edit placed_or_reserved, affected, channel, demand.slot)
      if outcome is :placed(_) { occupy_each_arc(edit placed, affected, channel, demand.slot) }
    }

    // Without this step, the invariant on `placed` takes a long search.
    prove every arc: ArcId, channel: Channel, slot: Slot {
      if placed.has_room(arc, channel, slot) and outcome is :placed(_) {
        not slot_meets(overlaps.arcs, decision, arc, channel, slot)
      }
    }

    decisions.push(decision)
  }

  decisions
}
