// These tests read the printed report back, and hold it to the rules as a planner would.
import ./fiber { Picoseconds, Span }
import ./helpers { DrawnArcId }
import ./model { lightpath_on, model_plan, overlap, reason_among, slot_mhz, spacing_mhz }
import ./network { ArcId, Channel, Direction, Gigahertz, Grid, Network, Request, Width }

// Few values, so that requests often compete, and delays often tie with budgets.
type Level = Int where 0 <= it <= 7
type Channels = Int where 1 <= it <= 4

// A common span is the same fiber as the other arcs' common spans at that place in their lists.
data LevelSpan { strength: Level, axis: Level, is_common: Bool }

data DrawnRequest { first: DrawnArcId, more: List<DrawnArcId>, rate: Level, budget: Level }

fn LevelSpan.span(self) -> Span {
  Span { strength_ps: 0.37 * F64(@strength), axis_degrees: 22.5 * F64(@axis) }
}

fn DrawnRequest.request(self, name: Str) -> Request {
  var route: List<ArcId> = [@first]
  for arc in @more { route.push_unique(arc) }
  Request { name, route, rate_gbps: rate_of(@rate), budget_ps: Picoseconds.units(740 * @budget) }
}

fn rate_of(level: Level) -> network.Rate { network.Gigabits.units(100_000 * (level + 1)) }

type DrawnArcs = [([LevelSpan; 3], Direction); 3]

fn network_of(arcs: DrawnArcs, requests: [DrawnRequest], channels: Channels) -> Network {
  Network {
    grid: Grid { first_thz: 193.0, spacing_ghz: 125.0, channels },
    arcs: List.filled_by(arcs.size, at => {
      (spans, direction) = arcs[at]
      Arc {
        name: "a{at}",
        spans: List.filled_by(
          3,
          place => arcs[if spans[place].is_common { 0 } else { at }].0[place].span(),
        ),
        span_names: List.filled_by(3, place => if spans[place].is_common {
          "s{place}"
        } else {
          "s{place}.{at}"
        }),
        direction,
      }
    }),
    requests: List.filled_by(requests.size, at => requests[at].request("r{at}")),
  }
}

type WideChannels = Int where 1 <= it <= 9

// Each request comes with the level of its width, if it has one.
type WideRequests = [(DrawnRequest, Level?); 6]

fn wide_network(arcs: DrawnArcs, requests: WideRequests, channels: WideChannels) -> Network {
  narrow = network_of(arcs, requests.map(one => one.0), 1)
  Network {
    grid: Grid { first_thz: 193.0, spacing_ghz: F64(spacing_mhz) / 1000.0, channels },
    arcs: narrow.arcs,
    requests: List.filled_by(requests.size, at => Request {
      ..narrow.requests[at],
      width_ghz: requests[at].1.map(level => Width(Gigahertz.units(1000 * (level + 1)))),
    }),
  }
}

// The channel that each request is lit on, if it is. It wraps around a smaller grid.
type DrawnChannels = [WideChannels?; 6]

fn light(drawn: Network, channels: DrawnChannels) -> Network {
  requests = List.filled_by(drawn.requests.size, at => Request {
    ..drawn.requests[at],
    channel: channels[at].map(number => Channel(number % drawn.grid.channels)),
  })

  Network { ..drawn, requests }
}

// A table as it's printed.
data Table {
  lines: List<Text>,      // all of it, with one space between words
  rows: List<Row>,        // the words of each row, without any under "blocked by"
  blockers: List<Text>?,  // what each row has under "blocked by", if there's such a column
}

data Printed { arcs: List<Table>, placed: Table, unplaced: Table }

fn squeezed_lines(report: Str) -> List<Text> {
  report.lines().map(line => line.words().list().join(" "))
}

// Reads a heading, and then any column titles and rows.
fn Table.read(section: Str) -> Table {
  lines = section.lines()
  body = lines[min(2, lines.size)..]
  blocked_by = (lines.get(1) else "").find_bytes("blocked by")
  Table {
    lines: squeezed_lines(section),
    rows: body.map(
      line => line.first_bytes(blocked_by else line.size).words().map(word => "{word}")
    ),
    blockers: blocked_by.map(column => body.map(line => "{line[min(column, line.size)..]}")),
  }
}

// Plans the network, and reads its report back.
fn printed(drawn: Network) -> Printed {
  tables = text(plan.make(drawn)).split_text("\n\n").map(section => Table.read(section))
  count = drawn.arcs.size
  expect tables.size == count + 2
  Printed { arcs: tables[..count], placed: tables[count], unplaced: tables[count + 1] }
}

// Returns the channel that a number in the report stands for.
fn channel_of(number: Str) -> Channel {
  (number.to_int() else panic("{number} isn't a channel")) - 1
}

fn figure(cell: Str) -> Picoseconds { Picoseconds.read(cell) else panic("{cell} isn't a delay") }

// Returns the delay that counts for a route: its arcs' printed figures, or its own if that's more.
fn route_figure(
  drawn: Network,
  tables: [List<Row>],
  route: [ArcId],
  channel: Channel,
) -> Picoseconds {
  var spans = List<Span>(), worst: Picoseconds = 0
  for id in route {
    arc = drawn.arcs[id]
    spans += if arc.direction is :backward { arc.spans.reversed() } else { arc.spans }
    worst = max(worst, figure(tables[id][channel][3]))
  }

  max(worst, fiber.delay(spans, 193.0 + 0.125 * F64(channel)))
}

// The proofs stop at the cells, so this covers the rest of the way to the text.
test "every cell is printed, in its place and under its own heading" (
  arcs: DrawnArcs,
  requests: List<DrawnRequest>,
  channels: Channels,
) {
  drawn = network_of(arcs, requests, channels)
  made = plan.make(drawn)
  rows = cells.of(made)
  var expected = List<Text>()
  for at, (_, direction) in arcs {
    last = if drawn.arcs.any(other => overlap(drawn.arcs[at], other)) { " blocked by" } else { "" }
    expected += ["Arc a{at} (3 spans, {direction.name})", "channel THz nm DGD ps lightpath{last}"]
    expected += rows.arcs[at].map(row => row.filter(cell => cell != "").join(" ")) + [""]
  }

  expected.push("Placed: {rows.placed.size} of {requests.size}")
  if not rows.placed.is_empty() { expected.push("request Gb/s budget ps channel DGD ps") }
  expected += rows.placed.map(row => row.join(" ")) + [""]

  expected.push("Unplaced: {rows.unplaced.size} of {requests.size}")
  if not rows.unplaced.is_empty() { expected.push("request Gb/s budget ps reason") }
  expected += rows.unplaced.map(row => row.join(" "))

  expect squeezed_lines(text(made)) == expected
}

test "the printed report keeps every rule" (
  arcs: DrawnArcs,
  requests: List<DrawnRequest>,
  channels: Channels,
) {
  drawn = network_of(arcs, requests, channels)
  report = printed(drawn)
  tables = report.arcs.map(one => one.rows)
  placed = report.placed.rows
  unplaced = report.unplaced.rows
  expect tables.all(rows => rows.size == channels)
  expect placed.size + unplaced.size == requests.size

  for request in drawn.requests {
    figures = List.filled_by(channels, at => route_figure(drawn, tables, request.route, at))
    appearances = tables.sum(rows => rows.count(row => row.get(4) == request.name))
    if placed.first_where(row => row[0] == request.name) is some(row) {
      channel = channel_of(row[3])
      expect figure(row[4]) == figures[channel] and figures[channel] <= request.budget_ps

      // A cell has room for one name, so this also shows that no channel is shared.
      expect request.route.all(arc => tables[arc][channel].get(4) == request.name)
      expect appearances == request.route.size
      continue
    }

    row = unplaced.first_where(other => other[0] == request.name) else panic("a request is missing")
    expect appearances == 0
    reason = reason_among(List.filled_by(channels, channel => channel), figures, request.budget_ps)
    expect row[3..].join(" ") == reason.words()

    rivals = drawn.requests.filter(rival => rival.rate_gbps >= request.rate_gbps)
    for channel, delay in figures {
      if delay > request.budget_ps { continue }
      expect request.route.any(arc => rivals.any(rival => {
        tables[arc][channel].get(4) == rival.name
          or (report.arcs[arc].blockers is some(names) and names[channel] == rival.name)
      }))
    }
  }
}

test "no two lightpaths meet in a span, and a table names the first that blocks a channel" (
  arcs: DrawnArcs,
  requests: List<DrawnRequest>,
  channels: Channels,
) {
  drawn = network_of(arcs, requests, channels)
  report = printed(drawn)
  tables = report.arcs.map(one => one.rows)
  placed_in_order = report.placed.rows.map(row => row[0])
  for at, arc in drawn.arcs {
    overlapping = [0, 1, 2].filter(other => overlap(arc, drawn.arcs[other]))
    expected: List<Text> = List.filled_by(channels, channel => {
      rivals = overlapping.filter_map(other => tables[other][channel].get(4))
      if tables[at][channel].get(4) is some(own) {
        expect rivals.all(rival => rival == own)
        return ""
      }

      placed_in_order.first_where(name => rivals.has(name)) else ""
    })

    expect report.arcs[at].blockers == if overlapping.is_empty() { none } else { expected }
  }
}

fn expect_models_report(drawn: Network) {
  channels = drawn.grid.channels
  expected = model_plan(drawn)
  report = printed(drawn)
  expect report.placed.lines + [""] + report.unplaced.lines == expected.request_lines()

  for at, arc in drawn.arcs {
    rows = report.arcs[at].rows
    blocked_by: List<Text> = List.filled_by(channels, channel => {
      here =
        expected.placed.first_where(one => one.channel == channel and one.request.route.has(at))
      expect rows[channel].get(4) == here?.request.name
      if here is not none { return "" }

      low_mhz = channel * spacing_mhz - spacing_mhz / 2
      first = expected.placed_or_reserved.first_where(
        one => one.covers(drawn.arcs, at, low_mhz, low_mhz + spacing_mhz)
      )
      first?.request.name else ""
    })

    has_column = drawn.arcs.any(other => overlap(arc, other))
      or drawn.requests.any(request => slot_mhz(request) > spacing_mhz)
      or expected.placed_or_reserved.size > expected.placed.size
    expect report.arcs[at].blockers == if has_column { blocked_by } else { none }
  }
}

test "with widths, the report is a plain model's" (
  arcs: DrawnArcs,
  requests: WideRequests,
  channels: WideChannels,
) {
  expect_models_report(wide_network(arcs, requests, channels))
}

test "with lit requests, the report is a plain model's" (
  arcs: DrawnArcs,
  requests: WideRequests,
  channels: WideChannels,
  lit: DrawnChannels,
) {
  expect_models_report(light(wide_network(arcs, requests, channels), lit))
}

test "lit requests fare the same without the others" (
  arcs: DrawnArcs,
  requests: WideRequests,
  channels: WideChannels,
  lit: DrawnChannels,
) {
  drawn = light(wide_network(arcs, requests, channels), lit)
  alone = Network { ..drawn, requests: drawn.requests.filter(one => one.channel is not none) }
  expect plan.make(drawn).decisions[..alone.requests.size] == plan.make(alone).decisions
}

// Returns the name and the channel in each row under Placed.
fn printed_channels(drawn: Network) -> Map<Text, Channel> {
  Map.of(printed(drawn).placed.rows, row => (row[0], channel_of(row[row.size - 2])))
}

test "new traffic is never printed in a lit request's slot, whatever became of that one" (
  arcs: DrawnArcs,
  requests: WideRequests,
  channels: WideChannels,
  lit: DrawnChannels,
) {
  drawn = light(wide_network(arcs, requests, channels), lit)
  live = drawn.requests.filter_map(one => one.channel.map(own => lightpath_on(one, own)))
  placed = printed_channels(drawn)
  for request in drawn.requests.filter(one => one.channel is none) {
    channel = placed.get(request.name) else continue
    new = lightpath_on(request, channel)
    for arc in request.route {
      expect not live.any(one => one.covers(drawn.arcs, arc, new.low_mhz, new.high_mhz))
    }
  }
}

test "copying each channel under Placed into its request keeps the plan, whatever is added" (
  arcs: DrawnArcs,
  requests: WideRequests,
  channels: WideChannels,
  lit: DrawnChannels,
  added: [DrawnRequest; 2],
) {
  drawn = light(wide_network(arcs, requests, channels), lit)
  before = printed_channels(drawn)
  kept = drawn.requests.map(request => {
    channel = before.get(request.name) else return request
    Request { ..request, channel }
  })

  expect printed_channels(Network { ..drawn, requests: kept }) == before

  newcomers = List.filled_by(added.size, at => added[at].request("new{at}"))
  after = printed_channels(Network { ..drawn, requests: newcomers + kept })
  expect before.all((name, channel) => after.get(name) == channel)
}
