import ./network { Gigahertz }

test of {
  none, 50.0           => 1
  0.001, 100_000.0     => 1
  50, 50.0             => 1
  50.001, 50.0         => 2
  75, 50.0             => 2
  99.9, 33.3           => 3
  99.901, 33.3         => 4
  100, 33.333333333333 => 4
  100, 33.333333333334 => 3
  1000, 1.0            => 1000
}

test "no exact multiple of a spacing is rounded up, and anything more is" {
  // The spacing is in steps of 100 kHz, so it may have more decimals than a width can.
  for steps in 10_000..=1_000_000 by 125 + 8 * each(0, 109) {
    spacing = F64(steps) / 10_000.0
    for slot in 1..=40 {
      if slot * steps % 10 != 0 { continue }
      exact = Gigahertz.units(slot * steps / 10)
      expect of(Width.of(exact) else break, spacing) == slot
      expect of(Width.of(exact + 0.001) else break, spacing) == slot + 1
    }
  }
}
