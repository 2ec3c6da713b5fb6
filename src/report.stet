// Lays out a plan as text.
import unicode
import ./cells { Row }
import ./network { Arc }
import ./plan { Plan }

fn arc_table(arc: Arc, rows: [Row], can_be_blocked: Bool) -> Text {
  heading = "Arc {arc.name} ({arc.spans.size.with_noun("span", "spans")}, {arc.direction.name})"
  var header: Row = ["channel", "THz", "nm", "DGD ps", "lightpath"]
  if can_be_blocked { header.push("blocked by") }
  "{heading}\n{unicode.format_table([header] + rows, [:right, :right, :right, :right])}"
}

// The name is aligned left, and the numbers after it right. `last` aligns the last column.
fn request_table(title: Str, total: Int, header: Row, rows: [Row], last: unicode.Align) -> Text {
  heading = "{title}: {rows.size} of {total}\n"
  if rows.is_empty() { return heading }
  alignments: List<unicode.Align> = List.filled_by(header.size, column => {
    if column == 0 { :left } else if column == header.size - 1 { last } else { :right }
  })

  heading + unicode.format_table([header] + rows, alignments)
}

pub fn text(plan: Plan) -> Text {
  rows = cells.of(plan)
  arcs = plan.network.arcs
  all_can_be_blocked = plan.decisions.any(one => one.demand.slot > 1 or one.is_reserved())
  arc_tables = List.filled_by(arcs.size, arc => {
    arc_table(arcs[arc], rows.arcs[arc], all_can_be_blocked or plan.overlaps.involve(arc))
  })

  total = plan.network.requests.size
  var header: Row = ["request", "Gb/s"]
  if plan.network.has_widths() { header.push("width GHz") }
  header.push("budget ps")
  placed = request_table("Placed", total, header + ["channel", "DGD ps"], rows.placed, :right)
  unplaced = request_table("Unplaced", total, header + ["reason"], rows.unplaced, :left)
  (arc_tables + [placed, unplaced]).join("\n")
}
