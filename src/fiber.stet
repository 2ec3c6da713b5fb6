// The differential group delay (DGD) of a chain of birefringent spans.
//
// Frequencies are in THz and delays in ps, so their product is a number of cycles.
import math { tau }
import vectors { vec3 }
import extra/dual { Dual }
import extra/space { Quat }

pub type Picoseconds = Decimal(3)

// Real spans are far below this limit. Up to 1000 THz, it keeps an optical phase accurate to about
// 1e-9 radians.
pub type Strength = F64 where 0.0 <= it <= 1000.0, "must be 0 to 1000"
pub type Axis = F64 where -360.0 <= it <= 360.0, "must be -360 to 360"

// Light that's polarized along the slow axis arrives `strength_ps` later than light across it.
pub data Span { strength_ps: Strength, axis_degrees: Axis }

// A number, together with its derivative by angular frequency.
type Varying = Dual<F64, 1>

// A delay before it's rounded. It would take a billion of the strongest spans to reach the limit.
type Unrounded = F64 where 0.0 <= it <= 1e12

// Anything this small is floating-point error, and mustn't round a figure up by a whole step.
const noise_ps = 1e-9

// Returns the span's rotation of the Poincaré sphere. On the sphere, linear polarizations lie on
// the equator, at twice their angle in the fiber.
fn Span.rotation(self, angular_frequency: Varying) -> Quat<Varying> {
  longitude = (2.0 * @axis_degrees).to_radians()
  angle = angular_frequency * @strength_ps
  Quat.from_rotation_vector(vec3(angle * longitude.cos(), angle * longitude.sin(), angle * 0.0))
}

// Returns the delay, unrounded, of light that passes through the spans in order.
fn one_way_delay(spans: [Span], frequency_thz: F64) -> Unrounded {
  [angular_frequency] = Dual.variables([tau * frequency_thz])
  var composed = Quat<Varying>.identity()
  for span in spans { composed = span.rotation(angular_frequency).times(composed) }

  // A rotation turns twice as fast as its unit quaternion moves.
  var speed_squared = 0.0
  for part in composed.parts { speed_squared += part.d[0] * part.d[0] }
  Unrounded.of(2.0 * speed_squared.sqrt()) else impossible_delay()
}

// The prover can't follow sines and cosines, so it can't show that this is never called.
fn impossible_delay() -> never { panic("a delay is at most the sum of its spans' strengths") }

// Whether the figure is no less than the delay, apart from noise.
spec fn covers(figure: Picoseconds, delay_ps: F64) -> Bool {
  F64(figure.units) >= (delay_ps - 1e-9) * 1000.0
}

// Whether the figure is at most 0.001 ps above the delay, give or take a part in 1e12.
spec fn is_close(figure: Picoseconds, delay_ps: F64) -> Bool {
  F64(figure.units) <= (delay_ps + 0.001) * 1000.000_000_001
}

// Rounding up means that a delay just over a budget never appears to be within it.
fn round_up(delay_ps: Unrounded) -> Picoseconds {
  claim never panics
  claim result >= 0 and covers(result, delay_ps) and is_close(result, delay_ps)

  femtoseconds = ((delay_ps - noise_ps) * 1000.0).ceil()
  Picoseconds.units(femtoseconds.to_int() else panic("an Unrounded is small enough"))
}

// Returns the delay figure of a chain of spans, which is the same from either end.
pub fn delay(spans: [Span], frequency_thz: F64) -> Picoseconds {
  claim never panics except [impossible_delay]

  // It's the larger of the delays from the two ends, rounded up.
  claim result == max(
    round_up(one_way_delay(spans, frequency_thz)),
    round_up(one_way_delay(spans.reversed(), frequency_thz)),
  )

  claim covers(result, one_way_delay(spans, frequency_thz))
    and covers(result, one_way_delay(spans.reversed(), frequency_thz))
  claim is_close(result, one_way_delay(spans, frequency_thz))
    or is_close(result, one_way_delay(spans.reversed(), frequency_thz))

  // Fiber is reciprocal, so these two differ only by floating-point error. But that's enough to
  // round them differently now and then, so one of them alone wouldn't do.
  reversed = spans.reversed()
  paths: [[Span]; 2] = [spans, reversed]

  // With a call for each end, the large loop over spans is inlined twice, and runs 15% slower.
  figures = paths.map(path => round_up(one_way_delay(path, frequency_thz)))
  max(figures[0], figures[1])
}

pub proof fn delay_is_the_same_from_either_end(spans: [Span], frequency_thz: F64) {
  claim if delay(spans, frequency_thz) returns there {
    if delay(spans.reversed(), frequency_thz) returns back { there == back }
  }
}
