// The network that the planner describes, and the delay along its arcs.
import ./fiber { Picoseconds, Span }

// These ranges cover every band and every standard grid, with room to spare.
pub type Terahertz = F64 where 100.0 <= it <= 1000.0, "must be 100 to 1000"
pub type Spacing = F64 where 1.0 <= it <= 100_000.0, "must be 1 to 100000"
pub type ChannelCount = Int where 1 <= it <= 10_000

pub type Gigabits = Decimal(3)
pub type Rate = Gigabits where it > 0
pub type Budget = Picoseconds where it >= 0

pub type Gigahertz = Decimal(3)
pub type Width = Gigahertz where 0 < it <= 1000, "must be above 0 and at most 1000"

// A position in the grid. It counts from 0 here, and from 1 in the report.
pub type Channel = Size

// Channels that are next to each other.
pub data ChannelRange { first: Channel, count: Size }

// Returns the position just past the last channel.
pub fn ChannelRange.end(self) -> Int { @first + @count }

pub spec fn ChannelRange.has(self, channel: Int) -> Bool { @first <= channel < @first + @count }

pub spec fn ChannelRange.includes(self, other: ChannelRange) -> Bool {
  @first <= other.first and other.first + other.count <= @first + @count
}

// A distance from a channel's center, in whole GHz. It goes as far as half of the greatest width.
pub type Offset = Int where -500 <= it <= 500
pub type Reach = Int where 0 <= it <= 500

// A position in the network's list of arcs.
pub type ArcId = Size

// The highest frequency that prints as 1000.00000. Floating-point error in a delay grows with the
// frequency, and far above this it can put a lightpath over its budget.
const highest_thz = 1000.000_005

pub data Grid { first_thz: Terahertz, spacing_ghz: Spacing, channels: ChannelCount }
  where channel_thz(first_thz, spacing_ghz, channels - 1, 0) <= highest_thz,
    "its last channel must be at most 1000 THz"

pub fn Grid.all_channels(self) -> ChannelRange { ChannelRange { first: 0, count: @channels } }

pub type Direction = forward | backward

// `spans` is in the order that the planner listed them, whatever the direction. Two spans can have
// the same strength and axis, so only `span_names` says which fiber each one is.
pub data Arc { name: Text, spans: List<Span>, span_names: List<Text>, direction: Direction }
  where span_names.size == spans.size

pub data Request {
  name: Text,
  route: List<ArcId>,
  rate_gbps: Rate,
  budget_ps: Budget,
  width_ghz: Width? = none,
  channel: Channel? = none,  // where it's already lit
}

// Returns the channels that the request may be placed on, in a grid of this many.
pub fn Request.allowed_channels(self, channels: ChannelCount) -> ChannelRange {
  // A lit request has just its own.
  claim every channel: Channel {
    result.has(channel) == if @channel is some(own) { channel == own } else { channel < channels }
  }

  own = @channel else return ChannelRange { first: 0, count: channels }
  ChannelRange { first: own, count: 1 }
}

// Returns how far the request's delay is checked on each side of a channel's center.
pub fn Request.reach_ghz(self) -> Reach {
  // It's half the width, rounded up.
  claim if @width_ghz is some(width) {
    2000 * (result - 1) < width.units <= 2000 * result
  } else {
    result == 0
  }

  width = @width_ghz else return 0
  width.units.ceil_div(2000)
}

pub data Network { grid: Grid, arcs: List<Arc>, requests: List<Request> }
  where requests.all(request => request.route.all(arc => arc < arcs.size)),
    requests.all(request => request.channel is not some(channel) or channel < grid.channels)

// Whether the network has the request's arcs, and the channel that it's lit on.
pub spec fn Network.can_hold(self, request: Request) -> Bool {
  request.route.all(arc => arc < @arcs.size)
    and (request.channel is not some(channel) or channel < @grid.channels)
}

pub fn Network.has_widths(self) -> Bool {
  claim result == any request in @requests { request.width_ghz is not none }

  @requests.any(request => request.width_ghz is not none)
}

// The offset is added in GHz, where it's usually exact, so it makes the result no less accurate.
fn channel_thz(
  first_thz: Terahertz,
  spacing_ghz: Spacing,
  channel: Channel,
  offset: Offset,
) -> F64 {
  first_thz + (F64(channel) * spacing_ghz + F64(offset)) / 1000.0
}

pub fn Grid.frequency_thz(self, channel: Channel, offset: Offset = 0) -> F64 {
  // The first channel is where the planner put it, and each is one spacing above the last.
  claim if channel == 0 and offset == 0 { result == @first_thz }
  claim if channel < @channels {
    gigahertz_above_first = (result - @first_thz) * 1000.0
    (gigahertz_above_first - (F64(channel) * @spacing_ghz + F64(offset))).abs() <= 1e-5
  }

  // No channel is past the limit.
  claim if channel < @channels and offset == 0 { result < 1000.00001 }

  channel_thz(@first_thz, @spacing_ghz, channel, offset)
}

// The span that light meets after it has passed `step` others of this arc.
spec fn Arc.span_at(self, step: Int) -> Span {
  require 0 <= step < @spans.size

  @spans[if @direction is :forward { step } else { @spans.size - 1 - step }]
}

// Returns the arc's spans in the order that the light meets them.
pub fn Arc.path(self) -> List<Span> {
  claim result.size == @spans.size
  claim every step, span in result { identical(span, @span_at(step)) }

  match @direction {
    :forward => @spans
    :backward => @spans.reversed()
  }
}

pub proof fn direction_never_changes_a_delay(a: Arc, b: Arc, frequency_thz: F64) {
  require identical(a.spans, b.spans) or identical(a.spans, b.spans.reversed())

  claim if fiber.delay(a.path(), frequency_thz) returns first {
    if fiber.delay(b.path(), frequency_thz) returns second { first == second }
  }

  fiber.delay_is_the_same_from_either_end(a.path(), frequency_thz)
}

// Whether the arcs are the same fiber, travelled opposite ways.
spec fn are_opposite(a: Arc, b: Arc) -> Bool {
  identical(b.spans, if a.direction == b.direction { a.spans.reversed() } else { a.spans })
}

// Whether `back` has the opposite of each arc of `there`, from the last to the first.
pub spec fn Network.retraces(self, there: [ArcId], back: [ArcId]) -> Bool {
  back.size == there.size and every hop, arc in there {
    opposite = back[back.size - 1 - hop]
    arc < @arcs.size and opposite < @arcs.size and are_opposite(@arcs[arc], @arcs[opposite])
  }
}
