// What each cell of the report says.
part reading

import ./assign { Decision, Demand, Outcome, holds, is_measured, takes }
import ./fiber { Picoseconds }
import ./network { Arc, ArcId, Channel, Request }
import ./plan { Plan }
import ./slot { Slot, channels_inside, is_inside, margin, meet }

// The speed of light, in nanometers per picosecond. Divided by THz, it gives a wavelength in nm.
const speed_of_light = 299_792.458

pub type Row = List<Text>

// People count channels from 1.
fn channel_number(channel: Channel) -> Text { "{channel + 1}" }

// The name of the lightpath on each channel of each arc that has one.
type Occupants = Map<(ArcId, Channel), Text>

// Whether `names` has every lightpath on each arc of its route, and nothing else.
spec fn has_lightpaths(names: Occupants, decisions: [Decision]) -> Bool {
  (every decision in decisions {
    if decision.outcome is :placed(channel) {
      every arc in decision.demand.request.route {
        names.get((arc, channel)) == decision.demand.request.name
      }
    }
  })
    and every arc: ArcId, channel: Channel {
      if names.has((arc, channel)) {
        any decision in decisions { holds(decision, arc, channel) }
      }
    }
}

fn occupants(plan: Plan) -> Occupants {
  claim has_lightpaths(result, plan.decisions)

  decisions = plan.decisions
  var names = Occupants()
  for done, decision in decisions {
    invariant has_lightpaths(names, decisions[..done])

    :placed(channel) = decision.outcome else continue
    occupy(edit names, decision.demand.request, channel)
  }

  names
}

fn occupy(edit names: Occupants, request: Request, chosen: Channel) {
  claim every arc: ArcId, channel: Channel {
    if channel == chosen and request.route.has(arc) {
      names.get((arc, channel)) == request.name
    } else {
      names.get((arc, channel)) == (old names).get((arc, channel))
    }
  }

  for arc in request.route { names[(arc, chosen)] = request.name }
}

// For each channel of each arc, the first request whose placed or reserved slot covers any part of
// its spacing, there or on an overlapping arc.
type Blockers = Map<(ArcId, Channel), Text>

spec fn is_first_blocker(
  name: Str,
  arcs: [Arc],
  decisions: [Decision],
  arc: ArcId,
  channel: Int,
) -> Bool {
  any at, decision in decisions {
    name == decision.demand.request.name
      and takes(arcs, decision, arc, channel, 1)
      and every earlier in 0..at { not takes(arcs, decisions[earlier], arc, channel, 1) }
  }
}

spec fn has_blockers(names: Blockers, arcs: [Arc], decisions: [Decision]) -> Bool {
  every arc: ArcId, channel: Channel {
    if names.get((arc, channel)) is some(name) {
      is_first_blocker(name, arcs, decisions, arc, channel)
    } else {
      every decision in decisions { not takes(arcs, decision, arc, channel, 1) }
    }
  }
}

fn blockers(plan: Plan) -> Blockers {
  claim has_blockers(result, plan.network.arcs, plan.decisions)

  var names = Blockers()
  for done, decision in plan.decisions {
    invariant has_blockers(names, plan.network.arcs, plan.decisions[..done])

    channel = decision.slot_channel() else continue
    request = decision.demand.request
    var arcs = plan.overlaps.along(request.route)
    arcs.extend(request.route)
    block_slot(edit names, arcs, channel, decision.demand.slot, request.name)
  }

  names
}

fn block_slot(edit names: Blockers, arcs: Set<ArcId>, chosen: Channel, slot: Slot, name: Str) {
  proved require chosen < 10_000

  claim every arc: ArcId, channel: Channel {
    if meet(chosen, slot, channel, 1) and arcs.has(arc) and not (old names).has((arc, channel)) {
      names.get((arc, channel)) == name
    } else {
      names.get((arc, channel)) == (old names).get((arc, channel))
    }
  }

  first = max(chosen - margin(slot), 0)  // A reserved slot may stick out of the grid.
  for covered in first..chosen + margin(slot) + 1 {
    invariant every arc: ArcId, channel: Channel {
      if first <= channel < covered and arcs.has(arc) and not (old names).has((arc, channel)) {
        names.get((arc, channel)) == name
      } else {
        names.get((arc, channel)) == (old names).get((arc, channel))
      }
    }

    block(edit names, arcs, covered, name)
  }
}

fn block(edit names: Blockers, arcs: Set<ArcId>, chosen: Channel, name: Str) {
  claim every arc: ArcId, channel: Channel {
    if channel == chosen and arcs.has(arc) and not (old names).has((arc, channel)) {
      names.get((arc, channel)) == name
    } else {
      names.get((arc, channel)) == (old names).get((arc, channel))
    }
  }

  for blocked in arcs {
    invariant every arc: ArcId, channel: Channel {
      is_done = channel == chosen and arcs.has(arc) and not _rest.has(arc)
      if is_done and not (old names).has((arc, channel)) {
        names.get((arc, channel)) == name
      } else {
        names.get((arc, channel)) == (old names).get((arc, channel))
      }
    }

    if not names.has((blocked, chosen)) { names[(blocked, chosen)] = name }
  }
}

// Whether the row has the channel's number, its frequency and the arc's delay on it, and then the
// name of the lightpath that's there, or else an empty cell and the first one that blocks it. So it
// has no name just when the channel is free for a slot of one spacing.
spec fn shows_channel(row: Row, plan: Plan, arc: Int, channel: Int) -> Bool {
  require 0 <= arc < plan.network.arcs.size, 0 <= channel < plan.network.grid.channels

  frequency = plan.network.grid.frequency_thz(channel)
  arcs = plan.network.arcs
  row.size >= 4
    and row[0] == signed_decimal(channel + 1)
    and row[1] == frequency.to_fixed(5)
    and row[3] == fiber.delay(plan.network.arcs[arc].path(), frequency).text()
    and (row.size == 4)
      == (every decision in plan.decisions { not takes(arcs, decision, arc, channel, 1) })
    and (row.size == 4
      or (any decision in plan.decisions { holds(decision, arc, channel) })
      or (row.size == 6
        and row[4] == ""
        and is_first_blocker(row[5], arcs, plan.decisions, arc, channel)))
    and every decision in plan.decisions {
      if holds(decision, arc, channel) { row.size == 5 and row[4] == decision.demand.request.name }
    }
}

fn channel_row(
  plan: Plan,
  names: Occupants,
  blocked_by: Blockers,
  arc: ArcId,
  channel: Channel,
) -> Row {
  require arc < plan.network.arcs.size, channel < plan.network.grid.channels
  proved require has_lightpaths(names, plan.decisions)
  proved require has_blockers(blocked_by, plan.network.arcs, plan.decisions)

  claim shows_channel(result, plan, arc, channel)

  frequency = plan.network.grid.frequency_thz(channel)
  wavelength = speed_of_light / frequency
  var row: Row = [
    channel_number(channel),
    frequency.to_fixed(5),
    wavelength.to_fixed(2),
    plan.arc_delays[arc][channel].text(),
  ]
  if names.get((arc, channel)) is some(name) {
    row.push(name)
  } else if blocked_by.get((arc, channel)) is some(name) {
    row += ["", name]
  }

  row
}

// Whether there's a table for each arc, with a row for each channel.
spec fn shows_arcs(tables: [List<Row>], plan: Plan) -> Bool {
  tables.size == plan.network.arcs.size and every arc, rows in tables {
    rows.size == plan.network.grid.channels
      and every channel, row in rows { shows_channel(row, plan, arc, channel) }
  }
}

fn arc_rows(plan: Plan) -> List<List<Row>> {
  claim shows_arcs(result, plan)

  names = occupants(plan)
  blocked_by = blockers(plan)
  List.filled_by(plan.network.arcs.size, arc => {
    List.filled_by(plan.network.grid.channels, channel => {
      channel_row(plan, names, blocked_by, arc, channel)
    })
  })
}

// Whether `best` is the lowest of the channels that have the least delay.
spec fn is_cleanest(delays: [Picoseconds], best: Int) -> Bool {
  0 <= best < delays.size and every channel, delay in delays {
    if channel < best { delay > delays[best] } else { delay >= delays[best] }
  }
}

spec fn is_lit_reason(cell: Str, decision: Decision, own: Channel) -> Bool {
  number = signed_decimal(own + 1)
  demand = decision.demand
  if not is_inside(own, demand.slot, demand.channels) {
    cell == "too wide for channel " + number
  } else if decision.outcome is :crowded_out {
    cell == "channel " + number + " is taken"
  } else {
    demand.request.channel == own
      and demand.delays.on(own) > demand.request.budget_ps
      and cell == "over budget on channel " + number + " at " + demand.delays.on(own).text() + " ps"
  }
}

spec fn is_reason(cell: Str, decision: Decision) -> Bool {
  if decision.demand.request.channel is some(own) { return is_lit_reason(cell, decision, own) }

  demand = decision.demand
  inside = channels_inside(demand.slot, demand.channels) else return cell == "too wide for the grid"
  delays = demand.delays.across(inside)
  usable = delays.count(delay => delay <= demand.request.budget_ps)
  if usable == 0 {
    any best in 0..delays.size {
      is_cleanest(delays, best)
        and cell
          == "over budget on every channel; the best is channel "
            + signed_decimal(inside.first + best + 1)
            + " at "
            + delays[best].text()
            + " ps"
    }
  } else if usable == 1 {
    cell == "the only channel within budget is taken"
  } else {
    cell == "all " + signed_decimal(usable) + " channels within budget are taken"
  }
}

// Whether the row has the request's name, its rate, its width if the table has widths, and its
// budget. Then come its channel and its delay there, or else the reason that it has none.
spec fn shows_request(row: Row, decision: Decision, has_widths: Bool) -> Bool {
  request = decision.demand.request
  budget_at = if has_widths { 3 } else { 2 }
  row.size >= budget_at + 2
    and row[0] == request.name
    and row[1] == rate_text(request)
    and (not has_widths or row[2] == width_text(request))
    and row[budget_at] == request.budget_ps.text()
    and if decision.outcome is :placed(channel) {
      row.size == budget_at + 3
        and row[budget_at + 1] == signed_decimal(channel + 1)
        and is_measured(decision.demand, channel)
        and row[budget_at + 2] == decision.demand.delays.on(channel).text()
    } else {
      row.size == budget_at + 2 and is_reason(row[budget_at + 1], decision)
    }
}

fn rate_text(request: Request) -> Text { request.rate_gbps.text().without_trailing_zeros() }

fn width_text(request: Request) -> Text {
  width = request.width_ghz else return "-"
  width.text().without_trailing_zeros()
}

// Says why a request that isn't lit is unplaced.
fn reason(demand: Demand, outcome: Outcome) -> Text {
  proved require demand.request.channel is none

  inside = channels_inside(demand.slot, demand.channels) else return "too wide for the grid"
  delays = demand.delays.across(inside)
  if outcome is :over_budget {
    best = delays.find_min_by(delay => delay) else panic("a channel was considered")
    return "over budget on every channel; the best is channel {channel_number(inside.first + best)}"
      + " at {delays[best].text()} ps"
  }

  usable = delays.count(delay => delay <= demand.request.budget_ps)
  if usable == 1 {
    "the only channel within budget is taken"
  } else {
    "all {usable} channels within budget are taken"
  }
}

fn request_row(decision: Decision, has_widths: Bool) -> Row {
  proved require assign.respects_budget(decision.demand, decision.outcome)

  claim shows_request(result, decision, has_widths)

  demand = decision.demand
  request = demand.request
  var start: Row = [request.name, rate_text(request)]
  if has_widths { start.push(width_text(request)) }
  start.push(request.budget_ps.text())
  match (decision.outcome, request.channel) {
    (:placed(channel), _) => start + [channel_number(channel), demand.delays.on(channel).text()]
    (outcome, none) => start + [reason(demand, outcome)]
    (:too_wide, some(own)) => start + ["too wide for channel {channel_number(own)}"]
    (:over_budget, some(own)) =>
      start + ["over budget on channel {channel_number(own)} at {demand.delays.on(own).text()} ps"]
    (:crowded_out, some(own)) => start + ["channel {channel_number(own)} is taken"]
  }
}

// Whether there's one row for each decision, in order.
spec fn shows_requests(rows: [Row], decisions: [Decision], has_widths: Bool) -> Bool {
  rows.size == decisions.size
    and every at, row in rows { shows_request(row, decisions[at], has_widths) }
}

// The rows of the report's tables, without their column titles.
pub data Cells { arcs: List<List<Row>>, placed: List<Row>, unplaced: List<Row> }

pub fn of(plan: Plan) -> Cells {
  claim shows_arcs(result.arcs, plan)
  claim shows_requests(
    result.placed,
    plan.decisions.filter(one => one.outcome is :placed(_)),
    plan.network.has_widths(),
  )
  claim shows_requests(
    result.unplaced,
    plan.decisions.filter(one => one.outcome is not :placed(_)),
    plan.network.has_widths(),
  )

  has_widths = plan.network.has_widths()
  var placed = List<Row>(), unplaced = List<Row>()
  for done, decision in plan.decisions {
    invariant shows_requests(
      placed,
      plan.decisions[..done].filter(one => one.outcome is :placed(_)),
      has_widths,
    )
    invariant shows_requests(
      unplaced,
      plan.decisions[..done].filter(one => one.outcome is not :placed(_)),
      has_widths,
    )

    row = request_row(decision, has_widths)
    if decision.outcome is :placed(_) { placed.push(row) } else { unplaced.push(row) }
  }

  Cells { arcs: arc_rows(plan), placed, unplaced }
}
