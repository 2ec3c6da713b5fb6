import ./fiber { Span }
import ./helpers { lone_arc }
import ./network { Arc, Grid }

test "light on a route meets its arcs in the route's order, and each in its own direction" {
  [a, b, c, d] = [(1.1, 0.0), (2.3, 20.0), (3.7, 35.0), (4.3, 10.0)].map(
    ((strength_ps, axis_degrees)) => Span { strength_ps, axis_degrees }
  ) else panic("there are four")
  arcs: List<Arc> = [lone_arc("ab", [a, b], :forward), lone_arc("dc", [c, d], :backward)]
  grid = Grid { first_thz: 194.0, spacing_ghz: 200.0, channels: 1 }
  network = Network { grid, arcs, requests: [] }
  expect route_delays(network, Survey(network), [0, 1]) == [fiber.delay([a, b, d, c], 194.0)]
  expect route_delays(network, Survey(network), [1, 0]) == [fiber.delay([d, c, a, b], 194.0)]

  // The figures tell the orders apart.
  orders = [[a, b, d, c], [d, c, a, b], [a, b, c, d], [b, a, d, c]]
  expect Set.of(orders.map(spans => fiber.delay(spans, 194.0))).size == 4
}
