fn snapped(low: F64, high: F64, resolution: F64, angle: F64) -> F64 {
  arm = Arm.new([Joint { low, high, rate: 1.0 }], 0.0, 0.0).with_resolution(resolution)
  snap(arm, [angle])[0]
}

test "an angle goes to the nearest step, counting from 0" {
  expect snapped(-5.1, 5.1, 0.25, -2.35) == -2.25
  expect snapped(-5.1, 5.1, 0.25, -2.4) == -2.5
  expect snapped(-5.1, 5.1, 0.25, 2.4) == 2.5
  expect snapped(-5.1, 5.1, 0.25, -0.1).bits() == 0
  expect snapped(-1e12, 1e12, 1e-9, 9e11).is_near(9e11, 1e-15)
}

test "snapping leaves an angle as it is if there's no resolution" {
  expect snapped(-5.1, 5.1, 0.0, -2.35) == -2.35
}

test "a step that's past a limit gives way to the next one in" {
  expect snapped(-5.2, 5.2, 0.25, 5.19) == 5.0
  expect snapped(-5.2, 5.2, 0.25, -5.19) == -5.0
  expect snapped(0.0, 0.299999999999, 0.1, 0.29) == 0.2
}

test "a limit that's a whole step but for rounding can be reached" {
  expect snapped(0.0, 0.3, 0.1, 0.29) == 0.3
  expect snapped(-0.3, -0.25, 0.1, -0.25) == -0.3
}

test "a limit that's further from a step, but within rounding, is used only if nothing else is" {
  expect snapped(5e-17, 0.2, 0.25, 0.19) == 5e-17
  expect snapped(0.05, 0.25 - 2e-15, 0.25, 0.1) == 0.25 - 2e-15
  expect snapped(5e-17, 0.3, 0.25, 0.01) == 0.25
}
