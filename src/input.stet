// Reads a network from JSON, and replaces the names that link its parts with what they name.
import json { Json }
import unicode
import ./fiber { Axis, Span, Strength }
import ./invalid { Invalid }
import ./network {
  Arc, Budget, Channel, ChannelCount, Direction, Grid, Network, Rate, Request, Width,
}
import ./overlap { Lane, Overlaps, has_no_repeat, passes_twice }
import ./span_order { agree_on_order, refuse_opposite_orders }

type Name = Text where is_name(it), "must be printable text with no space at either end"
type Names = List<Name> where not it.is_empty(), "can't be empty"

// Unlike an Int, this can be read from 2.0, which is how some tools write a column that has gaps.
type WholeNumber = Decimal(0)

data SpanEntry { name: Name, strength_ps: Strength, axis_degrees: Axis }
data ArcEntry { name: Name, spans: Names, direction: Direction }

data RequestEntry {
  name: Name,
  route: Names,
  rate_gbps: Rate,
  budget_ps: Budget,
  width_ghz: Width?,
  channel: WholeNumber?,
}

data Document {
  grid: Grid,
  spans: List<SpanEntry>,
  arcs: List<ArcEntry>,
  requests: List<RequestEntry> = [],
}

Document is Json

fn is_name(text: Str) -> Bool {
  unicode.trim(text) == text
    and appearance(text).char_list().any(char => is_visible(char))
    and not text.char_list().any(char => char.is_unsafe_to_print())
}

fn is_visible(char: Char) -> Bool {
  unicode.is_printable(char) and unicode.char_width(char) > 0 and not is_drawn_blank(char)
}

// Unicode counts the empty braille cell, the null notehead and two Egyptian blanks as visible.
fn is_drawn_blank(char: Char) -> Bool {
  char.is_space() or char is '\u{2800}' | '\u{1d159}' | '\u{13441}' | '\u{13442}'
}

// Returns the name as a reader sees it: with nothing that's invisible, one kind of space, and one
// way to write each accented letter.
fn appearance(name: Str) -> Text {
  var seen = ""
  for char in name.chars {
    if unicode.is_default_ignorable(char) or unicode.category(char) is :format { continue }
    seen.push_char(if is_drawn_blank(char) { ' ' } else { char })
  }

  unicode.nfc(seen.trim())
}

// The position of each name in the document's list of one kind of thing.
type Index { kind: Text, positions: Map<Text, Size> }

spec fn are_distinct(names: [Name]) -> Bool {
  every later in 0..names.size, earlier in 0..later { names[earlier] != names[later] }
}

spec fn look_distinct(names: [Name]) -> Bool {
  every later in 0..names.size, earlier in 0..later {
    appearance(names[earlier]) != appearance(names[later])
  }
}

fn refuse_look_alikes(kind: Str, names: [Name]) {
  claim succeeds == look_distinct(names)

  var positions = Map<Text, Size>()
  for position, name in names {
    invariant every seen, at in positions { at < position and appearance(names[at]) == seen }
    invariant every at in 0..position { positions.get(appearance(names[at])) == at }

    look = appearance(name)
    if positions.get(look) is some(first) {
      pair = "{kind}s[{first}] and {kind}s[{position}]"
      fail Invalid { message: "the names of {pair} both look like \"{look}\"" }
    }

    positions[look] = position
  }
}

fn Index.new(kind: Str, names: [Name]) -> Index {
  claim succeeds == (are_distinct(names) and look_distinct(names))
  claim if succeeds {
    every name, position in result.positions { position < names.size and names[position] == name }
  }

  var positions = Map<Text, Size>()
  for position, name in names {
    invariant every seen, at in positions { at < position and names[at] == seen }

    if positions.has(name) { fail Invalid { message: "two {kind}s are named \"{name}\"" } }
    positions[name] = position
  }

  refuse_look_alikes(kind, names)
  Index { kind, positions }
}

// Looks up the names that `owner` lists. A repeat is refused, because light that passed through
// the same fiber twice would collide with itself.
fn Index.find_all(self, names: [Name], owner: Str) -> List<Size> {
  claim if succeeds {
    result.size == names.size and every at, name in names { @positions.get(name) == result[at] }
  }

  claim if succeeds { has_no_repeat(result) }

  var found = Set<Size>()
  for name in names {
    position = @positions.get(name)
      else fail Invalid { message: "{owner} lists the unknown {@kind} \"{name}\"" }
    if found.has(position) {
      fail Invalid { message: "{owner} lists {@kind} \"{name}\" twice" }
    }

    found.add(position)
  }

  found.keys()
}

fn SpanEntry.span(self) -> Span {
  Span { strength_ps: @strength_ps, axis_degrees: @axis_degrees }
}

// Whether the arc has the entry's name and direction, and the spans that it names, in that order.
spec fn is_arc_of(arc: Arc, entry: ArcEntry, spans: [SpanEntry]) -> Bool {
  arc.name == entry.name
    and arc.direction == entry.direction
    and arc.span_names == entry.spans
    and arc.spans.size == entry.spans.size
    and every at, span in arc.spans {
      any named in spans {
        named.name == entry.spans[at]
          and identical(span.strength_ps, named.strength_ps)
          and identical(span.axis_degrees, named.axis_degrees)
      }
    }
}

// Whether the request has the entry's name and numbers, and the arcs that it names, in order.
spec fn is_request_of(request: Request, entry: RequestEntry, arcs: [ArcEntry]) -> Bool {
  request.name == entry.name
    and request.rate_gbps == entry.rate_gbps
    and request.budget_ps == entry.budget_ps
    and request.width_ghz == entry.width_ghz
    and if entry.channel is some(number) {
      request.channel is some(channel) and channel + 1 == number.units
    } else {
      request.channel is none
    }
    and request.route.size == entry.route.size
    and every hop, arc in request.route { arc < arcs.size and arcs[arc].name == entry.route[hop] }
}

// Returns the channel that the request is lit on, if it gives one. People count channels from 1.
fn RequestEntry.lit_channel(self, channels: ChannelCount) -> Channel? {
  claim fails == (@channel is some(number) and not (1 <= number.units <= channels))

  number = (try @channel).units
  if not (1 <= number <= channels) {
    fail Invalid {
      message: "request \"{@name}\" gives \"channel\" {number}, which must be 1 to {channels}",
    }
  }

  number - 1
}

spec fn passes_no_lane_twice(arcs: [Arc], requests: [Request]) -> Bool {
  every request in requests {
    every lane: Lane { not passes_twice(arcs, request.route, lane) }
  }
}

fn refuse_self_collisions(arcs: [Arc], requests: [Request]) {
  proved require every request in requests {
    has_no_repeat(request.route) and every arc in request.route { arc < arcs.size }
  }

  claim succeeds == passes_no_lane_twice(arcs, requests)

  overlaps = Overlaps(arcs)
  for request in requests {
    (span, _) = overlaps.repeated_lane(request.route) else continue
    fail Invalid {
      message: "request \"{request.name}\" would pass span \"{span}\" twice in the same direction",
    }
  }
}

fn resolve(document: Document) -> Network {
  // A name stands for just one thing.
  claim if succeeds {
    are_distinct(document.spans.map(span => span.name))
      and are_distinct(document.arcs.map(arc => arc.name))
      and are_distinct(document.requests.map(request => request.name))
  }

  // Nor can a reader of the report mix two of them up.
  claim if succeeds {
    look_distinct(document.spans.map(span => span.name))
      and look_distinct(document.arcs.map(arc => arc.name))
      and look_distinct(document.requests.map(request => request.name))
  }

  // The network is the one that the document describes.
  claim if succeeds { identical(result.grid, document.grid) }
  claim if succeeds {
    result.arcs.size == document.arcs.size
      and every at, arc in result.arcs { is_arc_of(arc, document.arcs[at], document.spans) }
  }

  claim if succeeds {
    result.requests.size == document.requests.size and every at, request in result.requests {
      is_request_of(request, document.requests[at], document.arcs)
    }
  }

  // One path can't pass for two, however its spans are listed.
  claim if succeeds {
    agree_on_order(result.arcs) and span_order.follows_the_light(result.arcs)
  }

  // No lightpath can collide with itself.
  claim if succeeds { passes_no_lane_twice(result.arcs, result.requests) }

  span_index = Index("span", document.spans.map(span => span.name))
  arc_index = Index("arc", document.arcs.map(arc => arc.name))

  // Nothing refers to a request, but the report has to tell them apart.
  _ = Index("request", document.requests.map(request => request.name))

  arcs = document.arcs.map(arc => {
    positions = span_index.find_all(arc.spans, "arc \"{arc.name}\"")
    spans = positions.map(position => document.spans[position].span())
    Arc { name: arc.name, spans, span_names: arc.spans.map(name => name), direction: arc.direction }
  })

  refuse_opposite_orders(arcs)
  proof span_order.one_order_follows_the_light(arcs)

  requests = document.requests.map(request => Request {
    name: request.name,
    route: arc_index.find_all(request.route, "request \"{request.name}\""),
    rate_gbps: request.rate_gbps,
    budget_ps: request.budget_ps,
    width_ghz: request.width_ghz,
    channel: request.lit_channel(document.grid.channels),
  })

  refuse_self_collisions(arcs, requests)
  Network { grid: document.grid, arcs, requests }
}

pub fn read(source: [u8]) -> Network {
  document = json.decode_strict<Document>(source) catch e { fail Invalid { message: "{e}" } }
  resolve(document)
}
