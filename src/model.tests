// A plain model of how requests are decided and listed, for report.tests to compare with. It works
// in whole MHz above the first channel, and knows nothing of halves of spacings or of margins.
import ./fiber { Picoseconds }
import ./measure
import ./network { Arc, ArcId, Network, Request }

pub const spacing_mhz = 2000

pub fn overlap(a: Arc, b: Arc) -> Bool {
  a.name != b.name
    and a.direction == b.direction
    and a.span_names.any(span => b.span_names.has(span))
}

pub data Lightpath { request: Request, channel: Int, low_mhz: Int, high_mhz: Int }

pub fn slot_mhz(request: Request) -> Int { (request.width_ghz?.units else 1).round_up(spacing_mhz) }

pub fn lightpath_on(request: Request, channel: Int) -> Lightpath {
  center = channel * spacing_mhz
  half = slot_mhz(request) / 2
  Lightpath { request, channel, low_mhz: center - half, high_mhz: center + half }
}

pub fn Lightpath.covers(self, arcs: [Arc], arc: ArcId, low_mhz: Int, high_mhz: Int) -> Bool {
  @low_mhz < high_mhz
    and low_mhz < @high_mhz
    and @request.route.any(own => own == arc or overlap(arcs[own], arcs[arc]))
}

// The first three are for a lit request.
pub type Reason =
  | too_wide_for(channel: Int)
  | taken(channel: Int)
  | over_budget_on(channel: Int, delay: Picoseconds)
  | too_wide_for_grid
  | all_taken(count: Int)
  | over_budget_everywhere(best: Int, delay: Picoseconds)

pub type Verdict = placed(channel: Int, delay: Picoseconds) | unplaced(Reason)

pub data ModelPlan {
  verdicts: List<(Request, Verdict)> = [],  // in the order that they're decided
  placed: List<Lightpath> = [],
  placed_or_reserved: List<Lightpath> = [],
}

// The tests of `measure` cover these figures. They're for every channel, even if the request is
// lit.
fn figures_of(drawn: Network, request: Request) -> List<Picoseconds> {
  measure.all(drawn, [Request { ..request, channel: none }]).requests[0].figures
}

// Says why a request that isn't lit is unplaced, given the channels where its slot is in the grid.
pub fn reason_among(channels: [Int], figures: [Picoseconds], budget: Picoseconds) -> Reason {
  best =
    channels.min_by(channel => (figures[channel].units, channel)) else return :too_wide_for_grid
  count = channels.count(channel => figures[channel] <= budget)
  if count > 0 { :all_taken(count) } else { :over_budget_everywhere(best, figures[best]) }
}

// Decides a request that has to keep clear of these rivals.
fn verdict_on(drawn: Network, request: Request, rivals: [Lightpath]) -> Verdict {
  figures = figures_of(drawn, request)
  top_mhz = drawn.grid.channels * spacing_mhz - spacing_mhz / 2
  inside = List
    .filled_by(drawn.grid.channels, channel => lightpath_on(request, channel))
    .filter(one => one.low_mhz >= -spacing_mhz / 2 and one.high_mhz <= top_mhz)
    .filter(one => request.channel is none or request.channel == one.channel)
  free = inside.filter(one => request.route.all(arc => {
    not rivals.any(other => other.covers(drawn.arcs, arc, one.low_mhz, one.high_mhz))
  }))

  usable = free.filter(one => figures[one.channel] <= request.budget_ps)
  if usable.min_by(one => (-figures[one.channel].units, one.channel)) is some(chosen) {
    return :placed(chosen.channel, figures[chosen.channel])
  }

  own = request.channel
    else return :unplaced(reason_among(inside.map(one => one.channel), figures, request.budget_ps))
  if inside.is_empty() { return :unplaced(:too_wide_for(own)) }
  if free.is_empty() { return :unplaced(:taken(own)) }
  :unplaced(:over_budget_on(own, figures[own]))
}

pub fn model_plan(drawn: Network) -> ModelPlan {
  var made = ModelPlan {}
  by_rate = drawn.requests.sorted_by(one => -one.rate_gbps)
  for request in by_rate.filter(one => one.channel is not none)
      + by_rate.filter(one => one.channel is none) {
    rivals = if request.channel is none { made.placed_or_reserved } else { made.placed }
    verdict = verdict_on(drawn, request, rivals)
    if verdict is :placed(channel, _) {
      made.placed.push(lightpath_on(request, channel))
      made.placed_or_reserved.push(lightpath_on(request, channel))
    } else if request.channel is some(own) {
      made.placed_or_reserved.push(lightpath_on(request, own))
    }

    made.verdicts.push((request, verdict))
  }

  made
}

pub fn Reason.words(self) -> Text {
  match self {
    :too_wide_for(channel) => "too wide for channel {channel + 1}"
    :taken(channel) => "channel {channel + 1} is taken"
    :over_budget_on(channel, delay) => "over budget on channel {channel + 1} at {delay.text()} ps"
    :too_wide_for_grid => "too wide for the grid"
    :all_taken(1) => "the only channel within budget is taken"
    :all_taken(count) => "all {count} channels within budget are taken"
    :over_budget_everywhere(best, delay) =>
      "over budget on every channel; the best is channel {best + 1} at {delay.text()} ps"
  }
}

// Returns the lines of the report's last two tables, with one space between words.
pub fn ModelPlan.request_lines(self) -> List<Text> {
  has_widths = @verdicts.any(((request, _)) => request.width_ghz is not none)
  var placed = List<Text>(), unplaced = List<Text>()
  for (request, verdict) in @verdicts {
    width = request.width_ghz.map(given => " {F64(given.units) / 1000.0}") else " -"
    start = "{request.name} {request.rate_gbps.units / 1000}{if has_widths { width } else { "" }}"
      + " {request.budget_ps.text()}"
    match verdict {
      :placed(channel, delay) => placed.push("{start} {channel + 1} {delay.text()}")
      :unplaced(reason) => unplaced.push("{start} {reason.words()}")
    }
  }

  titles = if has_widths { "request Gb/s width GHz budget ps" } else { "request Gb/s budget ps" }
  var lines: List<Text> = ["Placed: {placed.size} of {@verdicts.size}"]
  if not placed.is_empty() { lines += ["{titles} channel DGD ps"] + placed }
  lines += ["", "Unplaced: {unplaced.size} of {@verdicts.size}"]
  if not unplaced.is_empty() { lines += ["{titles} reason"] + unplaced }
  lines
}
