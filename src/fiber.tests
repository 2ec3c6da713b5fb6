fn span(strength_ps: Strength, axis_degrees: Axis) -> Span { Span { strength_ps, axis_degrees } }

test "one span's delay is its strength, at any frequency and axis" {
  frequency = each(186.0, 193.1, 1000.0)
  axis = each(0.0, 17.0, 45.0, -360.0)
  expect delay([span(2.5, axis)], frequency) == 2.5
  expect delay([span(1000.0, axis)], frequency) == 1000
  expect delay([span(0.0, axis)], frequency) == 0
}

test "two spans add when aligned, cancel when crossed, and add in squares at 45 degrees" {
  frequency = each(186.0, 193.1, 196.15)
  expect delay([span(3.0, 10.0), span(4.0, 10.0)], frequency) == 7
  expect delay([span(3.0, 10.0), span(4.0, 100.0)], frequency) == 1
  expect delay([span(3.0, 10.0), span(3.0, 100.0)], frequency) == 0
  expect delay([span(3.0, 10.0), span(4.0, 55.0)], frequency) == 5
}

test "with three spans, the delay depends on the frequency" {
  // The middle span makes whole turns at 194 THz, so the outer two add up: 6² + 2.5² = 6.5².
  // It makes half a turn more at 194.2 THz, so they cancel.
  spans = [span(3.0, 0.0), span(2.5, 45.0), span(3.0, 0.0)]
  expect delay(spans, 194.0) == 6.5
  expect delay(spans, 194.2) == 2.5
}

test "a figure is rounded up" {
  expect delay([span(1.0000001, 0.0)], 193.1) == 1.001
  expect delay([span(0.9999999, 0.0)], 193.1) == 1
}

// Whole numbers make for evenly spread spans, where generated floats favor the extremes.
data DrawnSpan { femtoseconds: u16, degrees: u8 }

fn DrawnSpan.span(self) -> Span { span(F64(@femtoseconds) / 1000.0, F64(@degrees)) }

// The textbook concatenation rule, with no quaternions and no derivatives: each span turns the
// dispersion vector so far about its own axis (by Rodrigues' formula), and then adds its own.
fn model_delay(spans: [Span], frequency_thz: F64) -> F64 {
  var total = vec3(0.0, 0.0, 0.0)
  for next in spans {
    longitude = next.axis_degrees * tau / 180.0
    axis = vec3(longitude.cos(), longitude.sin(), 0.0)
    angle = tau * frequency_thz * next.strength_ps
    along = axis * axis.dot(total)
    turned = along + (total - along) * angle.cos() + axis.cross(total) * angle.sin()
    total = turned + axis * next.strength_ps
  }

  total.length()
}

test "the delay from each end matches the concatenation rule" (
  drawn: List<DrawnSpan>,
  gigahertz: u16,
) {
  spans = drawn.map(one => one.span())
  frequency = 170.0 + F64(gigahertz) / 1000.0
  expected = model_delay(spans, frequency)
  expect (one_way_delay(spans, frequency) - expected).abs() < 1e-6
  expect (one_way_delay(spans.reversed(), frequency) - expected).abs() < 1e-6

  excess = F64(delay(spans, frequency).units) / 1000.0 - expected
  expect -1e-6 < excess < 0.001 + 1e-6
}
