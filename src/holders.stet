// Who is named beside each channel in the arcs' tables.
import ./assign { Decision, Demand, is_placed_on, slot_meets }
import ./network { Arc, ArcId, Channel, Network, Request }
import ./plan { Plan }
import ./slot { channels_covered, meet }

pub type Holder =
  | lightpath(Text)  // The request that's placed on this channel of this arc.
  | blocker(Text)    // Failing that, the first whose slot leaves the channel no longer free.

// A channel that's free has no entry.
pub type Holders = Map<(ArcId, Channel), Holder>

// Whether the name is that of the first request whose placed or reserved slot covers any part of
// the channel's spacing, on this arc or an overlapping one.
pub spec fn is_first_blocker(
  name: Str,
  arcs: [Arc],
  decisions: [Decision],
  arc: ArcId,
  channel: Int,
) -> Bool {
  any at, decision in decisions {
    name == decision.demand.request.name
      and slot_meets(arcs, decision, arc, channel, 1)
      and every earlier in 0..at { not slot_meets(arcs, decisions[earlier], arc, channel, 1) }
  }
}

// Whether the decisions give this channel of this arc this holder.
spec fn is_holder(
  holder: Holder?,
  arcs: [Arc],
  decisions: [Decision],
  arc: ArcId,
  channel: Channel,
) -> Bool {
  match holder {
    some(:lightpath(name)) => (any decision in decisions { is_placed_on(decision, arc, channel) })
      and every decision in decisions {
        if is_placed_on(decision, arc, channel) { name == decision.demand.request.name }
      }
    some(:blocker(name)) => is_first_blocker(name, arcs, decisions, arc, channel)
      and every decision in decisions { not is_placed_on(decision, arc, channel) }
    none => every decision in decisions { not slot_meets(arcs, decision, arc, channel, 1) }
  }
}

pub spec fn has_holders(held: Holders, network: Network, decisions: [Decision]) -> Bool {
  every arc: ArcId, channel: Channel {
    if channel < network.grid.channels {
      is_holder(held.get((arc, channel)), network.arcs, decisions, arc, channel)
    }
  }
}

pub fn of(plan: Plan) -> Holders {
  claim has_holders(result, plan.network, plan.decisions)

  var held = Holders()
  for done, decision in plan.decisions {
    invariant has_holders(held, plan.network, plan.decisions[..done])

    center = decision.slot_channel() else continue
    request = decision.demand.request
    add_blocker(edit held, plan.overlaps.affected_by(request.route), decision.demand, center)
    if decision.outcome is :placed(_) { add_lightpath(edit held, request, center) }
  }

  held
}

// Whether `after` has the blocker where it's due and `before` had no holder, and is otherwise
// alike.
spec fn adds_blocker(before: Holder?, after: Holder?, name: Str, is_due: Bool) -> Bool {
  if is_due and before is none {
    after is some(:blocker(blocker)) and blocker == name
  } else {
    after == before
  }
}

// Names the request on each channel of these arcs that its slot covers, unless that has a holder.
fn add_blocker(edit held: Holders, arcs: [ArcId], demand: Demand, center: Channel) {
  proved require center < demand.channels

  claim every arc: ArcId, channel: Channel {
    is_due = arcs.has(arc) and channel < demand.channels and meet(center, demand.slot, channel, 1)
    adds_blocker(
      (old held).get((arc, channel)),
      held.get((arc, channel)),
      demand.request.name,
      is_due,
    )
  }

  name = demand.request.name
  covered = channels_covered(center, demand.slot, demand.channels)
  for done, blocked in arcs {
    for next in covered.first..covered.end() {
      invariant every arc: ArcId, channel: Channel {
        is_due =
          (arcs[..done].has(arc) or (arc == blocked and channel < next)) and covered.has(channel)
        adds_blocker((old held).get((arc, channel)), held.get((arc, channel)), name, is_due)
      }

      if not held.has((blocked, next)) { held[(blocked, next)] = :blocker(name) }
    }
  }
}

// Names a lightpath on its own channel along its route, in place of any blocker.
fn add_lightpath(edit held: Holders, request: Request, own: Channel) {
  claim every arc: ArcId, channel: Channel {
    if channel == own and request.route.has(arc) {
      held.get((arc, channel)) is some(:lightpath(name)) and name == request.name
    } else {
      held.get((arc, channel)) == (old held).get((arc, channel))
    }
  }

  for arc in request.route { held[(arc, own)] = :lightpath(request.name) }
}
