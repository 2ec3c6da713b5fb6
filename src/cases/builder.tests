// Describes a network for a test of the whole command. These types allow what the command refuses.
import json { Json, RawJson }
import ../network { Gigabits }

pub data Grid { first_thz: F64 = 193.1, spacing_ghz: F64 = 100.0, channels: Int }
pub data Span { name: Text, strength_ps: F64, axis_degrees: Int }
pub data Arc { name: Text, spans: List<Text>, direction: Text }

// A test can write the last two in any way, by `spelled`.
pub data Signal {
  name: Text,
  route: List<Text>,
  rate_gbps: Gigabits,
  budget_ps: F64,
  width_ghz: RawJson?,
  channel: RawJson?,
}

pub data Input { grid: Grid, spans: List<Span>, arcs: List<Arc>, requests: List<Signal>? }

pub Input is Json

// `spans` has their names, with spaces between them.
pub fn arc(name: Str, spans: Str, direction: Str = "forward") -> Arc {
  Arc { name, spans: spans.words().map(span => "{span}"), direction }
}

// Returns a request. `route` has the names of its arcs, with spaces between them.
pub fn signal(
  name: Str,
  route: Str,
  rate_gbps: Gigabits,
  budget_ps: F64,
  width_ghz: F64? = none,
  channel: Int? = none,
) -> Signal {
  Signal {
    name,
    route: route.words().map(hop => "{hop}"),
    rate_gbps,
    budget_ps,
    width_ghz: width_ghz.map(width => json.encode_raw(width)),
    channel: channel.map(number => json.encode_raw(number)),
  }
}

pub fn spelled(value: Str) -> RawJson { RawJson.read_json(value) else panic("{value} isn't JSON") }

// The spans and arcs of examples/metro.json, and an arc that overlaps `east`.
pub const metro_spans: List<Span> = [
  Span { name: "dock", strength_ps: 1.82, axis_degrees: 0 },
  Span { name: "river", strength_ps: 2.37, axis_degrees: 40 },
  Span { name: "mill", strength_ps: 1.54, axis_degrees: 105 },
  Span { name: "hill", strength_ps: 0.91, axis_degrees: 20 },
]

pub const east = arc("east", "dock river mill")
pub const west = arc("west", "dock river mill", "backward")
pub const spur = arc("spur", "hill")
pub const local = arc("local", "dock")

// Returns a network on those spans.
pub fn metro(channels: Int, arcs: [Arc], requests: [Signal], spacing_ghz: F64 = 100.0) -> Input {
  Input { grid: Grid { spacing_ghz, channels }, spans: metro_spans, arcs, requests: copy requests }
}

// Returns a network whose one arc, `spur`, has spans of these strengths and axes.
pub fn one_arc(grid: Grid, spans: [(F64, Int)], request: Signal) -> Input {
  named = List.filled_by(spans.size, at => {
    Span { name: "s{at}", strength_ps: spans[at].0, axis_degrees: spans[at].1 }
  })

  only = Arc { ..spur, spans: named.map(span => span.name) }
  Input { grid, spans: named, arcs: [only], requests: [request] }
}
