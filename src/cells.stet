// What each cell of the report says.
part columns, reading

import ./assign { Decision, Demand, Outcome, is_placed_on, is_allowed, slot_meets }
import ./fiber { Picoseconds }
import ./holders { Holders, has_holders, is_first_blocker }
import ./network { ArcId, Channel, Request }
import ./plan { Plan }
import ./slot { channels_inside, is_inside, margin }

// The speed of light, in nanometers per picosecond. Divided by THz, it gives a wavelength in nm.
const speed_of_light = 299_792.458

pub type Row = List<Text>

// People count channels from 1.
fn channel_number(channel: Channel) -> Text { "{channel + 1}" }

// Whether the row has the channel's number, its frequency and the arc's delay on it, and then the
// name of the lightpath that's there, or else an empty cell and the first one that blocks it. So it
// has no name just when the channel is free for a slot of one spacing.
spec fn shows_channel(row: Row, plan: Plan, arc: Int, channel: Int) -> Bool {
  require 0 <= arc < plan.network.arcs.size, 0 <= channel < plan.network.grid.channels

  frequency = plan.network.grid.frequency_thz(channel)
  arcs = plan.network.arcs
  row.size > delay_column
    and row[number_column] == signed_decimal(channel + 1)
    and row[frequency_column] == frequency.to_fixed(5)
    and row[delay_column] == fiber.delay(arcs[arc].path(), frequency).text()
    and is_free_row(row)
      == (every decision in plan.decisions { not slot_meets(arcs, decision, arc, channel, 1) })
    and (is_free_row(row)
      or (any decision in plan.decisions { is_placed_on(decision, arc, channel) })
      or (is_blocked_row(row)
        and row[lightpath_column] == ""
        and is_first_blocker(row[blocked_by_column], arcs, plan.decisions, arc, channel)))
    and every decision in plan.decisions {
      if is_placed_on(decision, arc, channel) {
        is_lightpath_row(row) and row[lightpath_column] == decision.demand.request.name
      }
    }
}

fn channel_row(plan: Plan, held: Holders, arc: ArcId, channel: Channel) -> Row {
  require arc < plan.network.arcs.size, channel < plan.network.grid.channels
  proved require has_holders(held, plan.network, plan.decisions)

  claim shows_channel(result, plan, arc, channel)

  frequency = plan.network.grid.frequency_thz(channel)
  wavelength = speed_of_light / frequency
  var row: Row = [
    channel_number(channel),
    frequency.to_fixed(5),
    wavelength.to_fixed(2),
    plan.arc_delays[arc][channel].text(),
  ]
  match held.get((arc, channel)) {
    some(:lightpath(name)) => row.push(name)
    some(:blocker(name)) => row += ["", name]
    none => {}
  }

  row
}

// Whether there's a table for each arc, with a row for each channel.
spec fn shows_arcs(tables: [List<Row>], plan: Plan) -> Bool {
  tables.size == plan.network.arcs.size and every arc, rows in tables {
    rows.size == plan.network.grid.channels
      and every channel, row in rows { shows_channel(row, plan, arc, channel) }
  }
}

fn arc_rows(plan: Plan) -> List<List<Row>> {
  claim shows_arcs(result, plan)

  held = holders.of(plan)
  List.filled_by(plan.network.arcs.size, arc => {
    List.filled_by(plan.network.grid.channels, channel => channel_row(plan, held, arc, channel))
  })
}

// Whether `best` is the lowest of the channels that have the least delay.
spec fn is_cleanest(delays: [Picoseconds], best: Int) -> Bool {
  0 <= best < delays.size and every channel, delay in delays {
    if channel < best { delay > delays[best] } else { delay >= delays[best] }
  }
}

spec fn is_lit_reason(cell: Str, decision: Decision, own: Channel) -> Bool {
  number = signed_decimal(own + 1)
  demand = decision.demand
  if not is_inside(own, demand.slot, demand.channels) {
    cell == "too wide for channel " + number
  } else if decision.outcome is :crowded_out {
    cell == "channel " + number + " is taken"
  } else {
    demand.request.channel == own
      and demand.delays.on(own) > demand.request.budget_ps
      and cell == "over budget on channel " + number + " at " + demand.delays.on(own).text() + " ps"
  }
}

spec fn is_reason(cell: Str, decision: Decision) -> Bool {
  if decision.demand.request.channel is some(own) { return is_lit_reason(cell, decision, own) }

  demand = decision.demand
  first = margin(demand.slot)
  end = demand.channels - first
  if end <= first { return cell == "too wide for the grid" }

  delays = range_list(first, end).map(channel => demand.delays.on(channel))
  usable = delays.count(delay => delay <= demand.request.budget_ps)
  if usable == 0 {
    any best in 0..delays.size {
      is_cleanest(delays, best)
        and cell
          == "over budget on every channel; the best is channel "
            + signed_decimal(first + best + 1)
            + " at "
            + delays[best].text()
            + " ps"
    }
  } else if usable == 1 {
    cell == "the only channel within budget is taken"
  } else {
    cell == "all " + signed_decimal(usable) + " channels within budget are taken"
  }
}

// Whether the row has the request's name, its rate, its width if the table has widths, and its
// budget. Then come its channel and its delay there, or else the reason that it has none.
spec fn shows_request(row: Row, decision: Decision, has_widths: Bool) -> Bool {
  request = decision.demand.request
  budget_at = if has_widths { 3 } else { 2 }
  row.size >= budget_at + 2
    and row[request_column] == request.name
    and row[1] == rate_text(request)
    and (not has_widths or row[2] == width_text(request))
    and row[budget_at] == request.budget_ps.text()
    and if decision.outcome is :placed(channel) {
      row.size == budget_at + 3
        and row[budget_at + 1] == signed_decimal(channel + 1)
        and is_allowed(decision.demand, channel)
        and row[budget_at + 2] == decision.demand.delays.on(channel).text()
    } else {
      row.size == budget_at + 2 and is_reason(row[budget_at + 1], decision)
    }
}

fn rate_text(request: Request) -> Text { request.rate_gbps.text().without_trailing_zeros() }

fn width_text(request: Request) -> Text {
  width = request.width_ghz else return "-"
  width.text().without_trailing_zeros()
}

// Says why a request that isn't lit is unplaced.
fn reason(demand: Demand, outcome: Outcome) -> Text {
  proved require demand.request.channel is none

  inside = channels_inside(demand.slot, demand.channels) else return "too wide for the grid"
  delays = demand.delays.across(inside)
  if outcome is :over_budget {
    best = delays.find_min_by(delay => delay) else panic("a channel was considered")
    return "over budget on every channel; the best is channel {channel_number(inside.first + best)}"
      + " at {delays[best].text()} ps"
  }

  usable = delays.count(delay => delay <= demand.request.budget_ps)
  if usable == 1 {
    "the only channel within budget is taken"
  } else {
    "all {usable} channels within budget are taken"
  }
}

fn request_row(decision: Decision, has_widths: Bool) -> Row {
  proved require assign.respects_budget(decision.demand, decision.outcome)

  claim shows_request(result, decision, has_widths)

  demand = decision.demand
  request = demand.request
  var start: Row = [request.name, rate_text(request)]
  if has_widths { start.push(width_text(request)) }
  start.push(request.budget_ps.text())
  match (decision.outcome, request.channel) {
    (:placed(channel), _) => start + [channel_number(channel), demand.delays.on(channel).text()]
    (outcome, none) => start + [reason(demand, outcome)]
    (:too_wide, some(own)) => start + ["too wide for channel {channel_number(own)}"]
    (:over_budget, some(own)) =>
      start + ["over budget on channel {channel_number(own)} at {demand.delays.on(own).text()} ps"]
    (:crowded_out, some(own)) => start + ["channel {channel_number(own)} is taken"]
  }
}

// Whether there's one row for each decision, in order.
spec fn shows_requests(rows: [Row], decisions: [Decision], has_widths: Bool) -> Bool {
  rows.size == decisions.size
    and every at, row in rows { shows_request(row, decisions[at], has_widths) }
}

// The rows of the report's tables, without their column titles.
pub data Cells { arcs: List<List<Row>>, placed: List<Row>, unplaced: List<Row> }

pub fn of(plan: Plan) -> Cells {
  claim shows_arcs(result.arcs, plan)
  claim shows_requests(
    result.placed,
    plan.decisions.filter(one => one.outcome is :placed(_)),
    plan.network.has_widths(),
  )
  claim shows_requests(
    result.unplaced,
    plan.decisions.filter(one => one.outcome is not :placed(_)),
    plan.network.has_widths(),
  )

  has_widths = plan.network.has_widths()
  var placed = List<Row>(), unplaced = List<Row>()
  for done, decision in plan.decisions {
    invariant shows_requests(
      placed,
      plan.decisions[..done].filter(one => one.outcome is :placed(_)),
      has_widths,
    )
    invariant shows_requests(
      unplaced,
      plan.decisions[..done].filter(one => one.outcome is not :placed(_)),
      has_widths,
    )

    row = request_row(decision, has_widths)
    if decision.outcome is :placed(_) { placed.push(row) } else { unplaced.push(row) }
  }

  Cells { arcs: arc_rows(plan), placed, unplaced }
}
