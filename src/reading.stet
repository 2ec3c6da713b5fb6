// The rules as a planner would check them, with only the network and the report's cells in hand.
part of cells

// Whether the cell reads as a delay that's within the budget.
spec fn reads_within(cell: Str, budget: Picoseconds) -> Bool {
  Picoseconds.read(cell) is some(delay) and delay <= budget
}

// Whether each arc of the route names this request on the channel, at a delay within its budget. A
// row has room for one name, so no other lightpath can be there.
spec fn names_on_route(report: Cells, request: Request, channel: Int) -> Bool {
  every arc in request.route {
    report.arcs.get(arc) is some(rows)
      and rows.get(channel) is some(row)
      and is_lightpath_row(row)
      and row[lightpath_column] == request.name
      and reads_within(row[delay_column], request.budget_ps)
  }
}

// Whether this row of the Placed table is the request's, and the arcs' tables bear it out.
spec fn places(report: Cells, row: Row, request: Request, channel: Int) -> Bool {
  is_placed_row(row)
    and row[request_column] == request.name
    and placed_channel_cell(row) == signed_decimal(channel + 1)
    and reads_within(placed_delay_cell(row), request.budget_ps)
    and names_on_route(report, request, channel)
}

pub proof fn a_placed_request_is_within_budget_and_alone(plan: Plan) {
  claim every row in of(plan).placed {
    any request in plan.network.requests {
      any channel in 0..plan.network.grid.channels { places(of(plan), row, request, channel) }
    }
  }

  report = of(plan)
  placed = plan.decisions.filter(one => one.outcome is :placed(_))

  // An arc's table has the delay at the center, which is one of the frequencies that were checked.
  prove every decision in plan.decisions {
    request = decision.demand.request
    if decision.outcome is :placed(channel) {
      every arc in request.route {
        frequency = plan.network.grid.frequency_thz(channel)
        fiber.delay(plan.network.arcs[arc].path(), frequency) <= request.budget_ps
      }
    }
  }

  prove every decision in plan.decisions {
    if decision.outcome is :placed(channel) {
      names_on_route(report, decision.demand.request, channel)
    }
  } by {
    // Without this step, it takes a long search.
    prove if decision.outcome is :placed(channel) {
      every arc in decision.demand.request.route {
        is_placed_on(decision, arc, channel)
          and arc < plan.network.arcs.size
          and channel < plan.network.grid.channels
          and shows_channel(report.arcs[arc][channel], plan, arc, channel)
      }
    }
  }

  prove every at, row in report.placed {
    any request in plan.network.requests {
      any channel in 0..plan.network.grid.channels { places(report, row, request, channel) }
    }
  } by {
    decision = placed[at]
    prove any request in plan.network.requests { identical(request, decision.demand.request) }
  }
}

// Whether this row of the Placed table is for the name at the end of an arc's row, and has the same
// channel. Only a name under "blocked by", in a network with widths, may be on another.
spec fn accounts_for(placed: Row, row: Row, has_widths: Bool) -> Bool {
  has_holder(row)
    and is_placed_row(placed)
    and placed[request_column] == holder_cell(row)
    and (placed_channel_cell(placed) == row[number_column] or (is_blocked_row(row) and has_widths))
}

// Whether the name is under "blocked by" in an arc's row, and is a lit request's that's unplaced.
// Only in a network with widths may that be lit on another channel.
spec fn is_reserved_by(decision: Decision, row: Row, has_widths: Bool) -> Bool {
  is_blocked_row(row)
    and row[blocked_by_column] == decision.demand.request.name
    and decision.outcome is not :placed(_)
    and decision.demand.request.channel is some(own)
    and (row[number_column] == signed_decimal(own + 1) or has_widths)
}

// Whether the name at the end of this channel's row is the decision's, and belongs there.
spec fn is_named_in(decision: Decision, row: Row, channel: Int, has_widths: Bool) -> Bool {
  has_holder(row)
    and decision.slot_channel() is some(own)
    and (decision.outcome is :placed(_) or is_blocked_row(row))
    and holder_cell(row) == decision.demand.request.name
    and row[number_column] == signed_decimal(channel + 1)
    and (own == channel or (is_blocked_row(row) and has_widths))
}

pub proof fn only_a_placed_or_lit_request_has_a_channel(plan: Plan) {
  claim every rows in of(plan).arcs {
    every row in rows {
      if has_holder(row) {
        (any placed in of(plan).placed { accounts_for(placed, row, plan.network.has_widths()) })
          or any lit in plan.decisions { is_reserved_by(lit, row, plan.network.has_widths()) }
      }
    }
  }

  report = of(plan)
  has_widths = plan.network.has_widths()
  prove every decision in plan.decisions { has_widths or decision.demand.slot == 1 }
  prove every decision in plan.decisions {
    if decision.outcome is :placed(channel) {
      any placed in report.placed {
        is_placed_row(placed)
          and placed[request_column] == decision.demand.request.name
          and placed_channel_cell(placed) == signed_decimal(channel + 1)
      }
    }
  }

  prove every arc, rows in report.arcs {
    every channel, row in rows {
      if has_holder(row) {
        any decision in plan.decisions { is_named_in(decision, row, channel, has_widths) }
      }
    }
  } by {
    prove shows_channel(row, plan, arc, channel)
    prove any decision in plan.decisions {
      holder_cell(row) == decision.demand.request.name
        and if is_blocked_row(row) {
          slot_meets(plan.network.arcs, decision, arc, channel, 1)
        } else {
          is_placed_on(decision, arc, channel)
        }
    }
  }
}

spec fn names_in(rows: [Row]) -> [Text] { rows.map(row => row.get(request_column) else "") }

pub proof fn each_request_is_listed_once(plan: Plan) {
  claim is_permutation(
    names_in(of(plan).placed) + names_in(of(plan).unplaced),
    plan.network.requests.map(request => request.name),
  )

  placed = plan.decisions.filter(one => one.outcome is :placed(_))
  unplaced = plan.decisions.filter(one => one.outcome is not :placed(_))
  requests = plan.decisions.map(one => one.demand.request)
  prove identical(names_in(of(plan).placed), placed.map(one => one.demand.request.name))
  prove identical(names_in(of(plan).unplaced), unplaced.map(one => one.demand.request.name))
  permutation_partition(
    plan.decisions,
    one => one.outcome is :placed(_),
    one => one.outcome is not :placed(_),
  )
  permutation_map(requests, plan.network.requests, request => request.name)
  prove identical(
    requests.map(request => request.name),
    plan.decisions.map(one => one.demand.request.name),
  )
}
