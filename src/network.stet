// The network that the planner describes, and the delay along its arcs.
import ./fiber { Picoseconds, Span }

// These ranges cover every band and every standard grid, with room to spare.
pub type Terahertz = F64 where 100.0 <= it <= 1000.0, "must be 100 to 1000"
pub type Spacing = F64 where 1.0 <= it <= 100_000.0, "must be 1 to 100000"
pub type ChannelCount = Int where 1 <= it <= 10_000

pub type Gigabits = Decimal(3)
pub type Rate = Gigabits where it > 0
pub type Budget = Picoseconds where it >= 0

// A position in the grid. It counts from 0 here, and from 1 in the report.
pub type Channel = Size

// A position in the network's list of arcs.
pub type ArcId = Size

pub data Grid { first_thz: Terahertz, spacing_ghz: Spacing, channels: ChannelCount }

pub type Direction = forward | backward

// `spans` is in the order that the planner listed them, whatever the direction.
pub data Arc { name: Text, spans: List<Span>, direction: Direction }

pub data Request { name: Text, route: List<ArcId>, rate_gbps: Rate, budget_ps: Budget }

pub data Network { grid: Grid, arcs: List<Arc>, requests: List<Request> }
  where requests.all(request => request.route.all(arc => arc < arcs.size))

pub fn Grid.frequency_thz(self, channel: Channel) -> F64 {
  // The first channel is where the planner put it, and each is one spacing above the last.
  claim if channel == 0 { result == @first_thz }
  claim if channel < @channels {
    gigahertz_above_first = (result - @first_thz) * 1000.0
    (gigahertz_above_first - F64(channel) * @spacing_ghz).abs() <= 1e-5
  }

  @first_thz + F64(channel) * @spacing_ghz / 1000.0
}

// Returns the delay of light that passes through the spans in order, for each channel.
pub fn Grid.delays(self, spans: [Span]) -> List<Picoseconds> {
  claim result.size == @channels
  claim every channel, delay in result { delay == fiber.delay(spans, @frequency_thz(channel)) }
  claim every channel in 0..@channels { fiber.delay(spans, @frequency_thz(channel)) returns _ }

  List.filled_by(@channels, channel => fiber.delay(spans, @frequency_thz(channel)))
}

// The span that light meets after it has passed `step` others of this arc.
spec fn Arc.span_at(self, step: Int) -> Span {
  require 0 <= step < @spans.size

  @spans[if @direction is :forward { step } else { @spans.size - 1 - step }]
}

// Returns the arc's spans in the order that the light meets them.
pub fn Arc.path(self) -> List<Span> {
  claim result.size == @spans.size
  claim every step, span in result { identical(span, @span_at(step)) }

  match @direction {
    :forward => @spans
    :backward => @spans.reversed()
  }
}

pub fn Arc.delays(self, grid: Grid) -> List<Picoseconds> { grid.delays(@path()) }

// Returns the spans of a whole route in the order that the light meets them.
pub fn Network.path(self, route: [ArcId]) -> List<Span> {
  require route.all(arc => arc < @arcs.size)

  // Each arc's spans come straight after those of the arcs before it, and there are no others.
  claim result.size == @span_count(route)
  claim every hop, arc in route {
    every step in 0..@arcs[arc].spans.size {
      identical(result[@span_count(route[..hop]) + step], @arcs[arc].span_at(step))
    }
  }

  claim identical(result, @joined_paths(route))

  route.flat_map(arc => @arcs[arc].path())
}

spec fn Network.span_count(self, route: [ArcId]) -> Int {
  route.sum(arc => if arc < @arcs.size { @arcs[arc].spans.size } else { 0 })
}

pub proof fn direction_never_changes_a_delay(a: Arc, b: Arc, grid: Grid) {
  require identical(a.spans, b.spans) or identical(a.spans, b.spans.reversed())

  claim if a.delays(grid) returns first {
    if b.delays(grid) returns second { first == second }
  }
}

// Whether the arcs are the same fiber, travelled opposite ways.
spec fn are_opposite(a: Arc, b: Arc) -> Bool {
  identical(b.spans, if a.direction == b.direction { a.spans.reversed() } else { a.spans })
}

// Whether `back` has the opposite of each arc of `there`, from the last to the first.
pub spec fn Network.retraces(self, there: [ArcId], back: [ArcId]) -> Bool {
  back.size == there.size and every hop, arc in there {
    opposite = back[back.size - 1 - hop]
    arc < @arcs.size and opposite < @arcs.size and are_opposite(@arcs[arc], @arcs[opposite])
  }
}

pub proof fn way_back_meets_the_spans_in_reverse(network: Network, there: [ArcId], back: [ArcId]) {
  require network.retraces(there, back)

  claim if network.path(there) returns out {
    if network.path(back) returns home { identical(home, out.reversed()) }
  }

  joined_paths_reverse(network, there, back)
}

// `Network.path` with no limit on its length, for the induction below.
spec fn Network.joined_paths(self, route: [ArcId]) -> [Span] {
  route.flat_map(arc => @spans_of(arc))
}

spec fn Network.spans_of(self, id: ArcId) -> [Span] {
  arc = @arcs.get(id) else return []
  if arc.direction is :forward { arc.spans } else { arc.spans.reversed() }
}

proof fn joined_paths_reverse(network: Network, there: [ArcId], back: [ArcId]) {
  require network.retraces(there, back)

  claim identical(network.joined_paths(back), network.joined_paths(there).reversed())

  // The last arc of the way there is the first of the way back.
  if there.is_empty() { return }
  last = there.size - 1
  joined_paths_reverse(network, there[..last], back[1..])
  turn = network.spans_of(there[last])
  prove identical(network.joined_paths(there), network.joined_paths(there[..last]) + turn)

  // So the way back is that arc reversed, and then the way back along the others.
  prove identical(network.joined_paths(back), turn.reversed() + network.joined_paths(back[1..]))
}
