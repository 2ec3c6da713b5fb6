// The differential group delay (DGD) of a chain of birefringent spans.
//
// Frequencies are in THz and delays in ps, so their product is a number of cycles.
import math { tau }
import vectors { vec3 }
import extra/dual { Dual }
import extra/space { Quat }

pub type Picoseconds = Decimal(3)

// Real spans are far below this limit. Up to 1000 THz, it keeps an optical phase accurate to about
// 1e-9 radians.
pub type Strength = F64 where 0.0 <= it <= 1000.0, "must be 0 to 1000"
pub type Axis = F64 where -360.0 <= it <= 360.0, "must be -360 to 360"

// Light that's polarized along the slow axis arrives `strength_ps` later than light across it.
pub data Span { strength_ps: Strength, axis_degrees: Axis }

// A number, together with its derivative by angular frequency.
type Varying = Dual<F64, 1>

type Rotation = Quat<Varying>

// What a chain of spans does to light of one frequency that enters at its first span, and at its
// last. It can be joined to others without going through its spans again.
pub type Stretch { onward: Rotation, back: Rotation }

// A delay before it's rounded. It would take a billion of the strongest spans to reach the limit.
type Unrounded = F64 where 0.0 <= it <= 1e12

// An excess under this is floating-point error, and mustn't round a figure up by a whole step.
fn noise_ps(delay_ps: Unrounded) -> F64 { max(1e-9, 1e-12 * delay_ps) }

// Returns the span's rotation of the Poincaré sphere. On the sphere, linear polarizations lie on
// the equator, at twice their angle in the fiber.
fn Span.rotation(self, angular_frequency: Varying) -> Rotation {
  longitude = (2.0 * @axis_degrees).to_radians()
  angle = angular_frequency * @strength_ps
  Quat.from_rotation_vector(vec3(angle * longitude.cos(), angle * longitude.sin(), angle * 0.0))
}

// Returns the rotation of light that passes through the spans in order.
fn compose(spans: [Span], frequency_thz: F64) -> Rotation {
  [angular_frequency] = Dual.variables([tau * frequency_thz])
  var composed = Rotation.identity()
  for span in spans { composed = span.rotation(angular_frequency).times(composed) }
  composed
}

pub fn Stretch.new(spans: [Span], frequency_thz: F64) -> Stretch {
  claim never panics
  claim identical(result.onward, compose(spans, frequency_thz))
  claim identical(result.back, compose(spans.reversed(), frequency_thz))

  Stretch { onward: compose(spans, frequency_thz), back: compose(spans.reversed(), frequency_thz) }
}

// Returns the delay, unrounded, of light that undergoes the rotations in order.
fn one_way_delay(rotations: [Rotation]) -> Unrounded {
  var composed = Rotation.identity()
  for rotation in rotations { composed = rotation.times(composed) }

  // A rotation turns twice as fast as its unit quaternion moves.
  var speed_squared = 0.0
  for part in composed.parts { speed_squared += part.d[0] * part.d[0] }
  Unrounded.of(2.0 * speed_squared.sqrt()) else impossible_delay()
}

// The prover can't follow sines and cosines, so it can't show that this is never called.
fn impossible_delay() -> never { panic("a delay is at most the sum of its spans' strengths") }

// Whether the figure is no less than the delay, apart from noise.
spec fn covers(figure: Picoseconds, delay_ps: F64) -> Bool {
  F64(figure.units) >= (delay_ps - max(1e-9, 1e-12 * delay_ps)) * 1000.0
}

// Whether the figure is at most 0.001 ps above the delay, give or take a part in 1e12.
spec fn is_close(figure: Picoseconds, delay_ps: F64) -> Bool {
  F64(figure.units) <= (delay_ps + 0.001) * 1000.000_000_001
}

// Whether the delay is past the step below the figure by more than noise, so that the figure really
// is needed. The limits are 1% short, since this sum is in floats too.
spec fn is_needed(figure: Picoseconds, delay_ps: F64) -> Bool {
  F64(figure.units - 1) <= (delay_ps - 0.99e-9) * 1000.0
    and F64(figure.units - 1) <= (delay_ps - 0.99e-12 * delay_ps) * 1000.0
}

// Rounding up means that a delay just over a budget never appears to be within it.
fn round_up(delay_ps: Unrounded) -> Picoseconds {
  claim never panics
  claim 0 <= result <= 2_000_000_000_000  // So a float holds its steps exactly.
  claim covers(result, delay_ps) and is_close(result, delay_ps)

  // Noise never adds a step.
  claim F64(result.units) <= delay_ps * 1000.0 or is_needed(result, delay_ps)

  // Past 1e9 ps the noise is more than a step, but ignoring it mustn't take whole steps off.
  femtoseconds = max(((delay_ps - noise_ps(delay_ps)) * 1000.0).ceil(), (delay_ps * 1000.0).floor())
  figure = Picoseconds.units(femtoseconds.to_int() else panic("an Unrounded is small enough"))

  // The prover needs to be led from the float to the figure.
  prove noise_ps(delay_ps) == max(1e-9, 1e-12 * delay_ps)
  prove femtoseconds >= (delay_ps - noise_ps(delay_ps)) * 1000.0
  prove femtoseconds == femtoseconds.floor()
  prove F64(figure.units) == femtoseconds
  figure
}

fn onward_delay(stretches: [Stretch]) -> Unrounded {
  one_way_delay(stretches.map(stretch => stretch.onward))
}

fn back_delay(stretches: [Stretch]) -> Unrounded {
  one_way_delay(List.filled_by(stretches.size, at => stretches[stretches.size - 1 - at].back))
}

// Returns the delay figure of stretches that are joined end to end.
pub fn joined_delay(stretches: [Stretch]) -> Picoseconds {
  claim never panics except [impossible_delay]

  // It's the larger of the delays from the two ends, rounded up.
  claim covers(result, onward_delay(stretches)) and covers(result, back_delay(stretches))
  claim is_close(result, onward_delay(stretches)) or is_close(result, back_delay(stretches))

  // Fiber is reciprocal, so these two differ only by floating-point error. But that's enough to
  // round them differently now and then, so one of them alone wouldn't do.
  onward = round_up(onward_delay(stretches))
  back = round_up(back_delay(stretches))
  prove if onward <= back {
    F64(onward.units) <= F64(back.units)
  } else {
    F64(back.units) <= F64(onward.units)
  }

  max(onward, back)
}

// Returns the delay figure of one chain of spans. The claims about an arc's figures refer to this.
pub fn delay(spans: [Span], frequency_thz: F64) -> Picoseconds {
  joined_delay([Stretch(spans, frequency_thz)])
}

// Whether they're the same fiber, entered at opposite ends.
pub spec fn mirrors(a: Stretch, b: Stretch) -> Bool {
  identical(a.onward, b.back) and identical(a.back, b.onward)
}

pub proof fn joined_delay_is_the_same_from_either_end(out: [Stretch], home: [Stretch]) {
  require home.size == out.size
  require every at, stretch in out { mirrors(stretch, home[home.size - 1 - at]) }

  claim if joined_delay(out) returns there {
    if joined_delay(home) returns back { there == back }
  }

  prove identical(out.map(one => one.onward), home.reversed().map(one => one.back))
  prove identical(home.map(one => one.onward), out.reversed().map(one => one.back))
}

pub proof fn delay_is_the_same_from_either_end(spans: [Span], frequency_thz: F64) {
  claim if delay(spans, frequency_thz) returns there {
    if delay(spans.reversed(), frequency_thz) returns back { there == back }
  }

  joined_delay_is_the_same_from_either_end(
    [Stretch(spans, frequency_thz)],
    [Stretch(spans.reversed(), frequency_thz)],
  )
}
