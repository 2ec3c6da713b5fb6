import ./helpers { lone_arc }

// The outer spans add up at 194 THz, and cancel at 194.2 THz.
fn three_spans() -> List<Span> {
  [
    Span { strength_ps: 3.0, axis_degrees: 0.0 },
    Span { strength_ps: 2.5, axis_degrees: 45.0 },
    Span { strength_ps: 3.0, axis_degrees: 0.0 },
  ]
}

fn Arc.delays(self, grid: Grid) -> List<Picoseconds> {
  List.filled_by(grid.channels, channel => fiber.delay(@path(), grid.frequency_thz(channel)))
}

test "an arc has a delay for each channel, in either direction" {
  arc = lone_arc("a", three_spans(), each(Direction.all))
  grid = Grid { first_thz: 194.0, spacing_ghz: 200.0, channels: 3 }
  expect arc.delays(grid).map(delay => delay.text()) == ["6.500", "2.500", "6.500"]
}

test "light on a backward arc meets the last span first" {
  spans = copy three_spans()[..2]
  expect lone_arc("a", spans, :forward).path() == spans
  expect lone_arc("a", spans, :backward).path() == [spans[1], spans[0]]
}

test "reversing an arc leaves its figures alone, for any spans and frequencies" (
  spans: List<Span>,
  first_thz: Terahertz,
  spacing_ghz: Spacing,
) {
  // Four channels, or as many of them as are within the limit.
  channels =
    1 + [1, 2, 3].count(channel => channel_thz(first_thz, spacing_ghz, channel, 0) <= highest_thz)
  grid = Grid { first_thz, spacing_ghz, channels }
  forward = lone_arc("a", spans, :forward)
  expect Arc { ..forward, direction: :backward }.delays(grid) == forward.delays(grid)
}

test "channels count up from the first, to the end of the widest grid" {
  dense = Grid { first_thz: 191.25, spacing_ghz: 12.5, channels: 400 }
  expect dense.frequency_thz(0) == 191.25 and dense.frequency_thz(380) == 196.0
  widest = Grid { first_thz: 100.0, spacing_ghz: 100_000.0, channels: 10 }
  expect widest.frequency_thz(9) == 1000.0
  longest = Grid { first_thz: 375.0625, spacing_ghz: 62.5, channels: 10_000 }
  expect longest.frequency_thz(9999) == 1000.0
}

test "the limit on a grid is the last frequency that prints as 1000.00000" {
  expect highest_thz.to_fixed(5) == "1000.00000"
  expect highest_thz.nextafter(2000.0).to_fixed(5) == "1000.00001"
}
