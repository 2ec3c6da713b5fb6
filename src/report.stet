// Lays out a plan as text.
import unicode
import ./assign { Decision, Demand }
import ./network { ArcId, Channel }
import ./plan { Plan }

// The speed of light, in nanometers per picosecond. Divided by THz, it gives a wavelength in nm.
const speed_of_light = 299_792.458

type Row = List<Text>

// People count channels from 1.
fn channel_number(channel: Channel) -> Text { "{channel + 1}" }

// Returns the name of the lightpath on each channel of each arc that has one.
fn occupants(decisions: [Decision]) -> Map<(ArcId, Channel), Text> {
  var names = Map<(ArcId, Channel), Text>()
  for decision in decisions {
    :placed(channel) = decision.outcome else continue
    request = decision.demand.request
    for arc in request.route { names[(arc, channel)] = request.name }
  }

  names
}

fn arc_table(plan: Plan, id: ArcId, names: Map<(ArcId, Channel), Text>) -> Text {
  arc = plan.network.arcs[id]
  var rows: List<Row> = [["channel", "THz", "nm", "DGD ps", "lightpath"]]
  for channel, delay in plan.arc_delays[id] {
    frequency = plan.network.grid.frequency_thz(channel)
    wavelength = speed_of_light / frequency
    var row: Row = [
      channel_number(channel),
      frequency.to_fixed(5),
      wavelength.to_fixed(2),
      delay.text(),
    ]
    if names.get((id, channel)) is some(name) { row.push(name) }
    rows.push(row)
  }

  heading = "Arc {arc.name} ({arc.spans.size.with_noun("span", "spans")}, {arc.direction.name})"
  "{heading}\n{unicode.format_table(rows, [:right, :right, :right, :right])}"
}

fn over_budget_reason(demand: Demand) -> Text {
  best = demand.delays.find_min_by(delay => delay) else panic("a grid has a channel")
  "over budget on every channel; the best is channel {channel_number(best)}"
    + " at {demand.delays[best]} ps"
}

fn crowded_out_reason(demand: Demand) -> Text {
  usable = demand.delays.count(delay => delay <= demand.request.budget_ps)
  if usable == 1 {
    "the only channel within budget is taken"
  } else {
    "all {usable} channels within budget are taken"
  }
}

// `last` aligns the columns that follow the name, the rate and the budget.
fn request_table(title: Str, total: Int, header: Row, rows: [Row], last: unicode.Align) -> Text {
  heading = "{title}: {rows.size} of {total}\n"
  if rows.is_empty() { return heading }
  heading + unicode.format_table([header] + rows, [:left, :right, :right, last, last])
}

fn request_tables(decisions: [Decision]) -> List<Text> {
  var placed = List<Row>(), unplaced = List<Row>()
  for decision in decisions {
    demand = decision.demand
    request = demand.request
    rate = request.rate_gbps.text().without_trailing_zeros()
    start: Row = [request.name, rate, request.budget_ps.text()]
    match decision.outcome {
      :placed(channel) =>
        placed.push(start + [channel_number(channel), demand.delays[channel].text()])
      :over_budget => unplaced.push(start + [over_budget_reason(demand)])
      :crowded_out => unplaced.push(start + [crowded_out_reason(demand)])
    }
  }

  header: Row = ["request", "Gb/s", "budget ps"]
  [
    request_table("Placed", decisions.size, header + ["channel", "DGD ps"], placed, :right),
    request_table("Unplaced", decisions.size, header + ["reason"], unplaced, :left),
  ]
}

pub fn text(plan: Plan) -> Text {
  names = occupants(plan.decisions)
  arc_tables = List.filled_by(plan.network.arcs.size, id => arc_table(plan, id, names))
  (arc_tables + request_tables(plan.decisions)).join("\n")
}
