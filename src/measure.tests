import ./fiber { Stretch }
import ./helpers { DrawnArcId, DrawnSpan, lone_arc, spans_of }
import ./network { Arc, Channel, Gigahertz, Grid, Width }

test "light on a route meets its arcs in the route's order, and each in its own direction" {
  [a, b, c, d] =
    spans_of([(1.1, 0.0), (2.3, 20.0), (3.7, 35.0), (4.3, 10.0)]) else panic("there are four")
  arcs: List<Arc> = [lone_arc("ab", [a, b], :forward), lone_arc("dc", [c, d], :backward)]
  grid = Grid { first_thz: 194.0, spacing_ghz: 200.0, channels: 1 }
  requests: List<Request> = [request([0, 1], none), request([1, 0], none)]
  expect figures(Network { grid, arcs, requests })
    == [[fiber.delay([a, b, d, c], 194.0)], [fiber.delay([d, c, a, b], 194.0)]]

  // The figures tell the orders apart.
  orders = [[a, b, d, c], [d, c, a, b], [a, b, c, d], [b, a, d, c]]
  expect Set.of(orders.map(spans => fiber.delay(spans, 194.0))).size == 4
}

fn request(route: [ArcId], width_ghz: Width?) -> Request {
  Request { name: "r", route, rate_gbps: 100, budget_ps: 1, width_ghz }
}

fn figures(network: Network) -> List<List<Picoseconds>> {
  all(network, network.requests).requests.map(one => one.figures)
}

test "a width is checked out to its half, rounded up" {
  widths: List<Width?> = [none, 0.001, 2, 2.001, 75, 76, 1000]
  expect widths.map(width => request([0], width).reach_ghz()) == [0, 1, 1, 2, 38, 38, 500]
}

test "a peak counts if it's within reach of the center, on either side" {
  // The delay peaks at 6.5 ps at 194 THz, which is 38 GHz from each channel.
  spans = spans_of([(3.0, 0.0), (2.5, 45.0), (3.0, 0.0)])
  grid = Grid { first_thz: 193.962, spacing_ghz: 76.0, channels: 2 }
  requests: List<Request> = [request([0], 70), request([0], 75), request([0], 200)]
  found = figures(Network { grid, arcs: [lone_arc("a", spans, :forward)], requests })
  expect found[0] == [6.499, 6.499] and found[1] == [6.5, 6.5] and found[2] == [6.5, 6.5]
}

type DrawnChannel = Int where 0 <= it <= 1
type DrawnWidth = Int where 1 <= it <= 12

// Goes through every span again for each frequency, and shares nothing between requests.
fn model_figure(network: Network, signal: Request, center_ghz: Int) -> Picoseconds {
  half = F64((signal.width_ghz else 0).units) / 2000.0
  var worst: Picoseconds = 0
  for offset in -10..=10 {
    if F64(offset.abs()) > half.ceil() { continue }
    frequency = 193.0 + F64(center_ghz + offset) / 1000.0
    paths = signal.route.map(arc => network.arcs[arc].path())
    worst = max(worst, fiber.joined_delay(paths.map(path => Stretch(path, frequency))))
    for path in paths { worst = max(worst, fiber.delay(path, frequency)) }
  }

  worst
}

test "each figure is the largest across the request's own width, whatever the others' are" (
  drawn_arcs: [[DrawnSpan; 3]; 3],
  drawn_requests: [(DrawnArcId, DrawnArcId, DrawnWidth?, DrawnChannel?); 4],
) {
  arcs = List.filled_by(3, at => {
    spans = drawn_arcs[at].map(one => one.span())
    lone_arc("a{at}", spans, if at == 1 { :backward } else { :forward })
  })

  requests = drawn_requests.map(((first, last, steps, lit)) => {
    var route: List<ArcId> = [first]
    route.push_unique(last)
    width_ghz = steps.map(count => Width(Gigahertz.units(750 * count)))
    Request { ..request(route, width_ghz), channel: lit.map(own => Channel(own)) }
  })

  grid = Grid { first_thz: 193.0, spacing_ghz: 7.0, channels: 2 }
  network = Network { grid, arcs, requests }
  expect figures(network) == requests.map(signal => {
    centers: List<Int> = if signal.channel is some(own) { [7 * own] } else { [0, 7] }
    centers.map(center => model_figure(network, signal, center))
  })
}
