import tasks
import ./assign { Outcome }
import ./helpers { DrawnSpan, lone_arc, spans_of }
import ./network { Arc, ArcId, Budget, Channel, Direction, Gigahertz, Grid, Rate, Request, Width }

fn arc(spans: [(F64, F64)], direction: Direction = :forward) -> Arc {
  lone_arc("a", spans_of(spans), direction)
}

// Gives each arc a fiber to itself.
fn apart(arcs: [Arc]) -> List<Arc> {
  List.filled_by(arcs.size, at => lone_arc("a{at}", arcs[at].spans, arcs[at].direction))
}

fn request(name: Str, route: [ArcId], rate_gbps: Rate, budget_ps: Budget) -> Request {
  Request { name, route, rate_gbps, budget_ps }
}

// Spans of 3 ps at 0°, 2.5 ps at 45° and 3 ps at 0° have 6.5 ps on this grid's first channel, and
// 2.5 ps on its second.
const two_channels = Grid { first_thz: 194.0, spacing_ghz: 200.0, channels: 2 }

fn outcomes(arcs: [Arc], requests: [Request]) -> List<(Text, Outcome)> {
  make(Network { grid: two_channels, arcs: apart(arcs), requests }).decisions
    .map(decision => (decision.demand.request.name, decision.outcome))
}

test "the highest rate goes first, and equal rates go in the order listed" {
  requests = [request("slow", [0], 10, 9), request("b", [0], 400, 9), request("a", [0], 400, 9)]
  expect outcomes([arc([(1.0, 0.0)])], requests)
    == [("b", :placed(0)), ("a", :placed(1)), ("slow", :crowded_out)]
}

test "a low rate can't take the only channel that a higher rate can use" {
  arcs = [arc([(3.0, 0.0), (2.5, 45.0), (3.0, 0.0)])]
  expect outcomes(arcs, [request("low", [0], 399.999, 3), request("high", [0], 400, 3)])
    == [("high", :placed(1)), ("low", :crowded_out)]
}

test "lit requests go first, by rate and then as listed, and keep their channels" {
  requests = [
    request("new", [0], 800, 9),
    Request { ..request("slow", [0], 10, 9), channel: 0 },
    Request { ..request("b", [0], 100, 9), channel: 1 },
    Request { ..request("a", [0], 100, 9), channel: 1 },
  ]
  expect outcomes([arc([(1.0, 0.0)])], requests)
    == [("b", :placed(1)), ("a", :crowded_out), ("slow", :placed(0)), ("new", :crowded_out)]
}

test "a route is refused if its arcs pass alone but not together" {
  arcs = [arc([(3.0, 0.0)]), arc([(3.0, 0.0)])]
  expect outcomes(arcs, [request("r", [0, 1], 100, 5.999)]) == [("r", :over_budget)]
  expect outcomes(arcs, [request("r", [0, 1], 100, 6)]) == [("r", :placed(0))]
}

test "a route is refused if its arcs pass together but not alone" {
  arcs = [arc([(2.0, 0.0)]), arc([(3.0, 90.0)])]
  expect outcomes(arcs, [request("r", [0, 1], 100, 2.999)]) == [("r", :over_budget)]
  expect outcomes(arcs, [request("r", [0, 1], 100, 3)]) == [("r", :placed(0))]
}

test "an arc's direction decides which of its ends meets the next arc" {
  spans = [(3.0, 0.0), (2.5, 45.0)]
  tight = request("r", [0, 1], 100, 4)
  expect outcomes([arc(spans, :forward), arc([(3.0, 0.0)])], [tight]) == [("r", :placed(1))]
  expect outcomes([arc(spans, :backward), arc([(3.0, 0.0)])], [tight]) == [("r", :over_budget)]
}

test "a network may have no requests" { expect outcomes([], []).is_empty() }

// An arc of a route, and how its opposite is written on the way back.
data DrawnHop { spans: List<DrawnSpan>, direction: Direction, is_relisted_for_way_back: Bool }

fn DrawnHop.there(self) -> Arc { lone_arc("a", @spans.map(one => one.span()), @direction) }

fn DrawnHop.back(self) -> Arc {
  there = @there()
  if @is_relisted_for_way_back { return Arc { ..there, spans: there.spans.reversed() } }
  Arc { ..there, direction: if @direction is :forward { :backward } else { :forward } }
}

test "a route has the same figures and outcome when the whole of it is travelled back" (
  drawn: List<DrawnHop>,
  budget: Budget,
) {
  hops = drawn.size
  arcs = apart(drawn.map(one => one.there()) + drawn.reversed().map(one => one.back()))
  requests: List<Request> = [
    request("there", List.filled_by(hops, hop => hop), 100, budget),
    request("back", List.filled_by(hops, hop => hops + hop), 100, budget),
  ]
  grid = Grid { first_thz: 191.37, spacing_ghz: 37.5, channels: 3 }
  decisions = make(Network { grid, arcs, requests }).decisions
  expect decisions[0].demand.delays == decisions[1].demand.delays
  expect decisions[0].outcome == decisions[1].outcome
}

const many_channels = 400

type ManyChannel = Int where 0 <= it < many_channels
type Hops = Int where 1 <= it <= 3

// A budget of nothing leaves it unplaced, and so may its channel. Its width is 200 to 455 GHz.
data DrawnLit { hops: Hops, channel: ManyChannel, extra_ghz: u8, has_budget: Bool }

fn DrawnLit.request(self) -> Request {
  Request {
    ..request("lit", List.filled_by(@hops, hop => hop), 100, if @has_budget { 9 } else { 0 }),
    width_ghz: Width(Gigahertz.units(1000 * (200 + Int(@extra_ghz)))),
    channel: Channel(@channel),
  }
}

test "a lit request's width costs nothing on other channels, whatever becomes of it" (
  lit: [DrawnLit; 3],
  new_hops: Hops?,
) {
  var requests = lit.map(one => one.request())
  if new_hops is some(hops) {
    requests.push(Request {
      ..request("new", List.filled_by(hops, hop => hop), 400, 9),
      width_ghz: 2,
    })
  }

  grid = Grid { first_thz: 190.0, spacing_ghz: 6.25, channels: many_channels }
  arcs = apart(List.filled(3, arc([(1.0, 0.0), (1.0, 45.0)])))

  // A test counts steps for this, so it's the same on any machine. It's a few times what the tables
  // and the lit channels take.
  _ = tasks.isolated(limits: tasks.Limits { cpu: :total(100ms) }, () => {
    _ = make(Network { grid, arcs, requests })
  })
}
