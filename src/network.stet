// The network that the planner describes, and the delay along its arcs.
import ./fiber { Picoseconds, Span }

// These ranges cover every band and every standard grid, with room to spare.
pub type Terahertz = F64 where 100.0 <= it <= 1000.0, "must be 100 to 1000"
pub type Spacing = F64 where 1.0 <= it <= 100_000.0, "must be 1 to 100000"
pub type ChannelCount = Int where 1 <= it <= 10_000

pub type Gigabits = Decimal(3)
pub type Rate = Gigabits where it > 0
pub type Budget = Picoseconds where it >= 0

// A position in the grid. It counts from 0 here, and from 1 in the report.
pub type Channel = Size

// A position in the network's list of arcs.
pub type ArcId = Size

pub data Grid { first_thz: Terahertz, spacing_ghz: Spacing, channels: ChannelCount }

pub type Direction = forward | backward

// `spans` is in the order that the planner listed them, whatever the direction.
pub data Arc { name: Text, spans: List<Span>, direction: Direction }

pub data Request { name: Text, route: List<ArcId>, rate_gbps: Rate, budget_ps: Budget }

pub data Network { grid: Grid, arcs: List<Arc>, requests: List<Request> }
  where requests.all(request => request.route.all(arc => arc < arcs.size))

pub fn Grid.frequency_thz(self, channel: Channel) -> F64 {
  @first_thz + F64(channel) * @spacing_ghz / 1000.0
}

// Returns the delay of light that passes through the spans in order, for each channel.
pub fn Grid.delays(self, spans: [Span]) -> List<Picoseconds> {
  claim result.size == @channels
  claim every channel, delay in result { delay == fiber.delay(spans, @frequency_thz(channel)) }

  List.filled_by(@channels, channel => fiber.delay(spans, @frequency_thz(channel)))
}

// Returns the arc's spans in the order that the light meets them.
pub fn Arc.path(self) -> List<Span> {
  match @direction {
    :forward => @spans
    :backward => @spans.reversed()
  }
}

pub fn Arc.delays(self, grid: Grid) -> List<Picoseconds> { grid.delays(@path()) }

// Returns the spans of a whole route in the order that the light meets them.
pub fn Network.path(self, route: [ArcId]) -> List<Span> { route.flat_map(arc => @arcs[arc].path()) }

pub proof fn direction_never_changes_a_delay(a: Arc, b: Arc, grid: Grid) {
  require identical(a.spans, b.spans) or identical(a.spans, b.spans.reversed())

  claim if a.delays(grid) returns first {
    if b.delays(grid) returns second { first == second }
  }
}
