// Reads a network from JSON, and replaces the names that link its parts with what they name.
import json { Json }
import ./fiber { Axis, Span, Strength }
import ./index { Index, look_distinct }
import ./invalid { Invalid }
import ./naming { Name }
import ./network {
  Arc, Budget, Channel, ChannelCount, Direction, Grid, Network, Rate, Request, Width,
}
import ./overlap { Lane, Overlaps, passes_twice }
import ./repeats { has_no_repeat }
import ./span_order { agree_on_order, refuse_opposite_orders }

type Names = List<Name> where not it.is_empty(), "can't be empty"

// Unlike an Int, this can be read from 2.0, which is how some tools write a column that has gaps.
type WholeNumber = Decimal(0)

data SpanEntry { name: Name, strength_ps: Strength, axis_degrees: Axis }
data ArcEntry { name: Name, spans: Names, direction: Direction }

data RequestEntry {
  name: Name,
  route: Names,
  rate_gbps: Rate,
  budget_ps: Budget,
  width_ghz: Width?,
  channel: WholeNumber?,
}

data Document {
  grid: Grid,
  spans: List<SpanEntry>,
  arcs: List<ArcEntry>,
  requests: List<RequestEntry> = [],
}

Document is Json

fn SpanEntry.span(self) -> Span {
  Span { strength_ps: @strength_ps, axis_degrees: @axis_degrees }
}

// Whether the arc has the entry's name and direction, and the spans that it names, in that order.
spec fn is_arc_of(arc: Arc, entry: ArcEntry, spans: [SpanEntry]) -> Bool {
  arc.name == entry.name
    and arc.direction == entry.direction
    and arc.span_names == entry.spans
    and arc.spans.size == entry.spans.size
    and every at, span in arc.spans {
      any named in spans {
        named.name == entry.spans[at]
          and identical(span.strength_ps, named.strength_ps)
          and identical(span.axis_degrees, named.axis_degrees)
      }
    }
}

// Whether the request has the entry's name and numbers, and the arcs that it names, in order.
spec fn is_request_of(request: Request, entry: RequestEntry, arcs: [ArcEntry]) -> Bool {
  request.name == entry.name
    and request.rate_gbps == entry.rate_gbps
    and request.budget_ps == entry.budget_ps
    and request.width_ghz == entry.width_ghz
    and if entry.channel is some(number) {
      request.channel is some(channel) and channel + 1 == number.units
    } else {
      request.channel is none
    }
    and request.route.size == entry.route.size
    and every hop, arc in request.route { arc < arcs.size and arcs[arc].name == entry.route[hop] }
}

// Returns the channel that the request is lit on, if it gives one. People count channels from 1.
fn RequestEntry.lit_channel(self, channels: ChannelCount) -> Channel? {
  claim fails == (@channel is some(number) and not (1 <= number.units <= channels))

  number = (try @channel).units
  if not (1 <= number <= channels) {
    fail Invalid {
      message: "request \"{@name}\" gives \"channel\" {number}, which must be 1 to {channels}",
    }
  }

  number - 1
}

spec fn passes_no_lane_twice(arcs: [Arc], requests: [Request]) -> Bool {
  every request in requests {
    every lane: Lane { not passes_twice(arcs, request.route, lane) }
  }
}

fn refuse_self_collisions(arcs: [Arc], requests: [Request]) {
  proved require every request in requests {
    has_no_repeat(request.route) and every arc in request.route { arc < arcs.size }
  }

  claim succeeds == passes_no_lane_twice(arcs, requests)

  overlaps = Overlaps(arcs)
  for request in requests {
    (span, _) = overlaps.repeated_lane(request.route) else continue
    fail Invalid {
      message: "request \"{request.name}\" would pass span \"{span}\" twice in the same direction",
    }
  }
}

fn resolve(document: Document) -> Network {
  // A name stands for just one thing.
  claim if succeeds {
    has_no_repeat(document.spans.map(span => span.name))
      and has_no_repeat(document.arcs.map(arc => arc.name))
      and has_no_repeat(document.requests.map(request => request.name))
  }

  // Nor can a reader of the report mix two of them up.
  claim if succeeds {
    look_distinct(document.spans.map(span => span.name))
      and look_distinct(document.arcs.map(arc => arc.name))
      and look_distinct(document.requests.map(request => request.name))
  }

  // The network is the one that the document describes.
  claim if succeeds { identical(result.grid, document.grid) }
  claim if succeeds {
    result.arcs.size == document.arcs.size
      and every at, arc in result.arcs { is_arc_of(arc, document.arcs[at], document.spans) }
  }

  claim if succeeds {
    result.requests.size == document.requests.size and every at, request in result.requests {
      is_request_of(request, document.requests[at], document.arcs)
    }
  }

  // One path can't pass for two, however its spans are listed.
  claim if succeeds {
    agree_on_order(result.arcs) and span_order.follows_the_light(result.arcs)
  }

  // No lightpath can collide with itself.
  claim if succeeds { passes_no_lane_twice(result.arcs, result.requests) }

  span_index = Index("span", document.spans.map(span => span.name))
  arc_index = Index("arc", document.arcs.map(arc => arc.name))

  // Nothing refers to a request, but the report has to tell them apart.
  _ = Index("request", document.requests.map(request => request.name))

  arcs = document.arcs.map(arc => {
    positions = span_index.find_all(arc.spans, "arc \"{arc.name}\"")
    spans = positions.map(position => document.spans[position].span())
    Arc { name: arc.name, spans, span_names: arc.spans.map(name => name), direction: arc.direction }
  })

  refuse_opposite_orders(arcs)
  proof span_order.one_order_follows_the_light(arcs)

  requests = document.requests.map(request => Request {
    name: request.name,
    route: arc_index.find_all(request.route, "request \"{request.name}\""),
    rate_gbps: request.rate_gbps,
    budget_ps: request.budget_ps,
    width_ghz: request.width_ghz,
    channel: request.lit_channel(document.grid.channels),
  })

  refuse_self_collisions(arcs, requests)
  Network { grid: document.grid, arcs, requests }
}

pub fn read(source: [u8]) -> Network {
  document = json.decode_strict<Document>(source) catch e { fail Invalid { message: "{e}" } }
  resolve(document)
}
