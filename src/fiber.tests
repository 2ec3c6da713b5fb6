import random
import ./helpers { DrawnSpan }
import ./input
import ./network { ChannelCount, Grid }

fn span(strength_ps: Strength, axis_degrees: Axis) -> Span { Span { strength_ps, axis_degrees } }

test "one span's delay is its strength, at any frequency and axis" {
  frequency = each(186.0, 193.1, 1000.0)
  axis = each(0.0, 17.0, 45.0, -360.0)
  expect delay([span(2.5, axis)], frequency) == 2.5
  expect delay([span(1000.0, axis)], frequency) == 1000
  expect delay([span(0.0, axis)], frequency) == 0
}

test "two spans add when aligned, cancel when crossed, and add in squares at 45 degrees" {
  frequency = each(186.0, 193.1, 196.15)
  expect delay([span(3.0, 10.0), span(4.0, 10.0)], frequency) == 7
  expect delay([span(3.0, 10.0), span(4.0, 100.0)], frequency) == 1
  expect delay([span(3.0, 10.0), span(3.0, 100.0)], frequency) == 0
  expect delay([span(3.0, 10.0), span(4.0, 55.0)], frequency) == 5
}

test "with three spans, the delay depends on the frequency" {
  // The middle span makes whole turns at 194 THz, so the outer two add up: 6² + 2.5² = 6.5².
  // It makes half a turn more at 194.2 THz, so they cancel.
  spans = [span(3.0, 0.0), span(2.5, 45.0), span(3.0, 0.0)]
  expect delay(spans, 194.0) == 6.5
  expect delay(spans, 194.2) == 2.5
}

test "a figure is rounded up" {
  expect delay([span(1.0000001, 0.0)], 193.1) == 1.001
  expect delay([span(0.9999999, 0.0)], 193.1) == 1
}

test round_up {
  0.0             => 0
  1e-10           => 0
  2e-9            => 0.001
  2.1             => 2.1
  2.1000000005    => 2.1
  2.100000002     => 2.101
  1000.0000000009 => 1000
  1000.0000000011 => 1000.001
  100000.00000009 => 100_000
  100000.00000011 => 100_000.001
  2000000000.0005 => 2_000_000_000
  1e12            => 1_000_000_000_000
}

test "a delay that's a whole number of steps stays as it is" (femtoseconds: u32) {
  expect round_up(F64(femtoseconds) / 1000.0).units == femtoseconds
}

// The textbook concatenation rule, with no quaternions and no derivatives: each span turns the
// dispersion vector so far about its own axis (by Rodrigues' formula), and then adds its own.
// `turns` gives the number of turns that the span at each position makes.
fn concatenate(spans: [Span], turns: fn(Int) -> F64) -> F64 {
  var total = vec3(0.0, 0.0, 0.0)
  for at, next in spans {
    longitude = next.axis_degrees * tau / 180.0
    axis = vec3(longitude.cos(), longitude.sin(), 0.0)
    angle = tau * turns(at)
    along = axis * axis.dot(total)
    turned = along + (total - along) * angle.cos() + axis.cross(total) * angle.sin()
    total = turned + axis * next.strength_ps
  }

  total.length()
}

fn model_delay(spans: [Span], frequency_thz: F64) -> F64 {
  concatenate(spans, at => frequency_thz * spans[at].strength_ps)
}

fn unrounded(spans: [Span], frequency_thz: F64) -> F64 {
  one_way_delay([compose(spans, frequency_thz)])
}

test "the delay from each end matches the concatenation rule" (
  drawn: List<DrawnSpan>,
  gigahertz: u16,
) {
  spans = drawn.map(one => one.span())
  frequency = 170.0 + F64(gigahertz) / 1000.0
  expected = model_delay(spans, frequency)
  expect (unrounded(spans, frequency) - expected).abs() < 1e-6
  expect (unrounded(spans.reversed(), frequency) - expected).abs() < 1e-6

  excess = F64(delay(spans, frequency).units) / 1000.0 - expected
  expect -1e-6 < excess < 0.001 + 1e-6
}

test "stretches that are joined have the delay of all their spans in a row" (
  drawn: List<List<DrawnSpan>>,
  gigahertz: u16,
) {
  chains = drawn.map(chain => chain.map(one => one.span()))
  frequency = 170.0 + F64(gigahertz) / 1000.0
  expected = model_delay(chains.flat_map(chain => chain), frequency)
  stretches = chains.map(chain => Stretch(chain, frequency))
  expect (onward_delay(stretches) - expected).abs() < 1e-6
  expect (back_delay(stretches) - expected).abs() < 1e-6

  excess = F64(joined_delay(stretches).units) / 1000.0 - expected
  expect -1e-6 < excess < 0.001 + 1e-6
}

// A grid stops at 1000 THz. Going far past that checks how the error grows.
const highest_gigahertz = 1_000_900_000

type Gigahertz = Int where 100_000 <= it <= highest_gigahertz

// Returns the delay of a random chain of spans, from each end, less the concatenation rule's. The
// rule gets its phases from whole numbers here, so it stays accurate at any frequency.
fn errors(
  edit rng: random.Rng,
  count: Size,
  strongest_fs: Int,
  gigahertz: Gigahertz,
  frequency: F64,  // the same in THz, as the program has it
) -> (List<Span>, List<F64>) {
  femtoseconds = List.filled_by(count, _ => rng.below(strongest_fs + 1))
  spans = femtoseconds.map(fs => span(F64(fs) / 1000.0, F64(rng.below(72_001) - 36_000) / 100.0))
  expected = concatenate(spans, at => F64(femtoseconds[at] * gigahertz % 1_000_000) / 1e6)
  found = [unrounded(spans, frequency), unrounded(spans.reversed(), frequency)]
  (spans, found.map(one => one - expected))
}

// A float holds a phase to a few parts in 1e16, and an error in the phases can swing the spans'
// whole strength through that angle.
fn float_error(spans: [Span], frequency_thz: F64) -> F64 {
  var total_ps = 0.0
  for one in spans { total_ps += one.strength_ps }
  1e-9 + total_ps * (tau * frequency_thz * total_ps) * 2.0 * F64.epsilon()
}

test "the concatenation rule holds at every strength, and far past the highest frequency" {
  strongest_fs = each(1, 1000, 30_000, 1_000_000)
  top = each(100_001, 250_000, 1_000_000, 30_000_000, highest_gigahertz)
  var rng = random.new(1)
  for count in 1..=12 {
    for gigahertz in [100_000 + rng.below(top - 100_000), top] {
      (spans, found) = errors(edit rng, count, strongest_fs, gigahertz, F64(gigahertz) / 1000.0)
      expect found.all(error => error.abs() <= float_error(spans, F64(gigahertz) / 1000.0))
    }
  }
}

test "up to 1000 THz, even hundreds of the strongest spans are right to a tenth of a step" {
  var rng = random.new(2)
  for gigahertz in [100_000, 193_100, 654_321, 1_000_000] {
    (_, found) = errors(edit rng, each(3, 30, 300), 1_000_000, gigahertz, F64(gigahertz) / 1000.0)
    expect found.all(error => error.abs() < 0.0001)
  }
}

type FirstGigahertz = Int where 100_000 <= it <= 1_000_000
type SpacingGigahertz = Int where 1 <= it <= 100_000

// Returns the grid as it's read, after cutting its channels back until it's accepted.
fn accepted_grid(first: FirstGigahertz, spacing: SpacingGigahertz, most: ChannelCount) -> Grid {
  var channels: Int = most
  while channels > 0 {
    fields = "\"first_thz\": {F64(first) / 1000.0}, \"spacing_ghz\": {spacing}"
    source = "\{\"grid\": \{{fields}, \"channels\": {channels}}, \"spans\": [], \"arcs\": []}"
    return input.read(source).grid catch _ {
      channels = channels * 9 / 10
      continue
    }
  }

  panic("a grid of one channel is accepted")
}

test "to the end of any grid that's accepted, the strongest spans are right to a tenth of a step" (
  first: FirstGigahertz,
  spacing: SpacingGigahertz,
  channels: ChannelCount,
  seed: u32,
) {
  grid = accepted_grid(first, spacing, channels)
  last = grid.channels - 1
  var rng = random.new(seed)
  (_, found) = errors(edit rng, 100, 1_000_000, first + last * spacing, grid.frequency_thz(last))
  expect found.all(error => error.abs() < 0.0001)

  // The widest signal is checked 500 GHz past its center.
  edge = first + last * spacing + 500
  (_, at_edge) = errors(edit rng, 100, 1_000_000, edge, grid.frequency_thz(last, 500))
  expect at_edge.all(error => error.abs() < 0.0001)
}

test "the figure matches the concatenation rule for spans with any digits" (
  spans: List<Span>,
  gigahertz: Gigahertz,
) {
  frequency = F64(gigahertz) / 1000.0
  excess = F64(delay(spans, frequency).units) / 1000.0 - model_delay(spans, frequency)

  // The model's phases are floats too, so either side may be off.
  allowed = 2.0 * float_error(spans, frequency)
  expect -allowed <= excess <= 0.001 + allowed
}

test "the strongest spans add and cancel exactly, at both ends of the range" {
  frequency = each(100.0, 1000.0, 1_000_900.0)
  expect delay(List.filled(10, span(1000.0, 33.0)), frequency) == 10_000
  expect delay([span(1000.0, 10.0), span(1000.0, 100.0)], frequency) == 0
  expect delay([span(600.0, -360.0), span(800.0, 315.0)], frequency) == 1000
}

type StrengthFs = Int where 0 <= it <= 1_000_000
type SpanCount = Int where 1 <= it <= 100

test "aligned spans have their exact sum, on one arc or along a route" (
  runs: [(StrengthFs, SpanCount); 3],
  degrees: u8,
  gigahertz: FirstGigahertz,
) {
  chains = runs.map(((fs, count)) => List.filled(count, span(F64(fs) / 1000.0, F64(degrees))))
  frequency = F64(gigahertz) / 1000.0
  sum = runs.sum(((fs, count)) => fs * count)
  expect delay(chains.flat_map(chain => chain), frequency).units == sum
  expect joined_delay(chains.map(chain => Stretch(chain, frequency))).units == sum
}

test "a span that's too weak to square adds nothing" {
  weak = span(each(5e-324, 1e-300, 1e-165, 1e-160, 1e-20), 10.0)
  expect delay([weak], 193.1) == 0
  expect delay([weak, span(1.0, 55.0), weak], 193.1) == 1
}
