import ./fiber { Picoseconds }
import ./helpers { arc_over }
import ./network { ChannelRange }

fn demand(route: [ArcId], budget_ps: u8, delays: [u8], slot: Slot = 1) -> Demand {
  request = Request { name: "r", route, rate_gbps: 100, budget_ps: whole(budget_ps) }
  channels = ChannelRange { first: 0, count: delays.size }
  figures = delays.map(delay => whole(delay))
  Demand { request, slot, channels: delays.size, delays: Delays { channels, figures } }
}

fn whole(picoseconds: u8) -> Picoseconds { Picoseconds.units(1000 * Int(picoseconds)) }

// Arcs 0 and 1 are apart, and arc 2 overlaps them both.
fn outcomes(demands: [Demand]) -> List<Outcome> {
  overlaps = Overlaps([arc_over(["a"]), arc_over(["b"]), arc_over(["a", "b"])])
  channels = demands.first()?.channels else 1
  in_order(demands, overlaps, channels).map(decision => decision.outcome)
}

test "a delay may equal the budget, but not exceed it" {
  expect outcomes([demand([0], 5, [6, 5])]) == [:placed(1)]
  expect outcomes([demand([0], 4, [6, 5])]) == [:over_budget]
}

test "a loose budget leaves the clean channel for a tight one" {
  expect outcomes([demand([0], 9, [1, 7]), demand([0], 2, [1, 7])]) == [:placed(1), :placed(0)]
}

test "equal channels fill from the lowest, until none is left" {
  same = demand([0], 5, [3, 9, 3])
  expect outcomes([same, same, same]) == [:placed(0), :placed(2), :crowded_out]
}

test "a channel is reused on other arcs, and a route needs it on all of its own" {
  expect outcomes([demand([0], 5, [3]), demand([1], 5, [3])]) == [:placed(0), :placed(0)]
  expect outcomes([demand([0], 5, [3, 9]), demand([1], 5, [9, 3]), demand([0, 1], 5, [3, 3])])
    == [:placed(0), :placed(1), :crowded_out]
}

test "a channel that's held on an overlapping arc is taken" {
  expect outcomes([demand([2], 5, [3]), demand([each(0, 1)], 5, [3])]) == [:placed(0), :crowded_out]
  expect outcomes([demand([1], 5, [3, 2]), demand([2], 5, [3, 2])]) == [:placed(0), :placed(1)]
}

test "two arcs that only overlap a third can use the same channel" {
  expect outcomes([demand([0], 5, [3]), demand([2], 5, [3]), demand([1], 5, [3])])
    == [:placed(0), :crowded_out, :placed(0)]
}

test "an unplaced request that isn't lit holds nothing" {
  expect outcomes([demand([0], 5, [3]), demand([1, 0], 5, [3]), demand([1], 5, [3])])
    == [:placed(0), :crowded_out, :placed(0)]
}

test "a slot may reach the grid's end, but not stick out" {
  expect outcomes([demand([0], 9, [5, 1, 5], each(2, 3))]) == [:placed(1)]
  expect outcomes([demand([0], 9, [5, 1, 5], 4)]) == [:too_wide]
  expect outcomes([demand([0], 9, [5, 5], 2)]) == [:too_wide]
}

test "a channel where the slot would stick out doesn't count as within budget" {
  expect outcomes([demand([0], 4, [1, 5, 1], 2)]) == [:over_budget]
}

test "a slot takes its neighbors' channels, on its own arc and on those that overlap it" {
  delays: List<u8> = [1, 1, 1, 1, 1]
  arc = each(0, 2)
  expect outcomes([demand([0], 5, delays, 2), demand([arc], 5, delays)]) == [:placed(1), :placed(3)]
  expect outcomes([demand([0], 5, delays), demand([arc], 5, delays, 2)]) == [:placed(0), :placed(2)]
  expect outcomes([demand([0], 5, delays, 2), demand([1], 5, delays)]) == [:placed(1), :placed(0)]
}

fn Demand.lit_on(self, channel: Channel) -> Demand {
  channels = ChannelRange { first: channel, count: 1 }
  delays = Delays { channels, figures: [@delays.on(channel)] }
  Demand { ..self, request: Request { ..@request, channel }, delays }
}

test "a lit request gets its own channel, though it would have chosen another" {
  channel = each(0..3)
  expect outcomes([demand([0], 5, [1, 5, 3]).lit_on(channel)]) == [:placed(channel)]
}

test "a lit request isn't moved to a free channel when its own can't be used" {
  expect outcomes([demand([0], 5, [1, 6, 1]).lit_on(1)]) == [:over_budget]
  expect outcomes([demand([0], 5, [1, 1, 1], 2).lit_on(each(0, 2))]) == [:too_wide]
  expect outcomes([demand([0], 5, [1, 1]).lit_on(1), demand([each(0, 2)], 5, [1, 1]).lit_on(1)])
    == [:placed(1), :crowded_out]
}

test "a lit request is too wide before it's crowded out, and crowded out before it's over budget" {
  holder = demand([0], 5, [3, 3, 3], 3).lit_on(1)
  expect outcomes([holder, demand([0], 1, [3, 3, 3], 2).lit_on(0)]) == [:placed(1), :too_wide]
  expect outcomes([holder, demand([0], 1, [3, 3, 3]).lit_on(0)]) == [:placed(1), :crowded_out]
}

test "an unplaced lit request keeps its channel from new traffic, but not from another that's lit" {
  live = demand([0], 2, [3]).lit_on(0)
  expect outcomes([live, demand([each(0, 2)], 3, [3])]) == [:over_budget, :crowded_out]
  expect outcomes([live, demand([0], 3, [3]).lit_on(0)]) == [:over_budget, :placed(0)]
}

// Few values, so that delays and budgets often tie.
type Small = u8 where it <= 5

// Tries every way to give each budget a channel of its own.
fn can_all_fit(budgets: [u8], delays: [u8]) -> Bool {
  budget = budgets.first() else return true
  for channel, delay in delays {
    if delay <= budget and can_all_fit(budgets[1..], delays[..channel] + delays[channel + 1..]) {
      return true
    }
  }

  false
}

test "on one arc, a request is placed if any rearrangement of the earlier ones has room" (
  budgets: List<Small>,
  delays: [Small; 5],
) {
  var placed = List<u8>()
  for at, outcome in outcomes(budgets.map(budget => demand([0], budget, delays))) {
    expect (outcome is :placed(_)) == can_all_fit(placed + [budgets[at]], delays)
    if outcome is :placed(_) { placed.push(budgets[at]) }
  }
}
