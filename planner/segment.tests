import ./arm { Joint }

// Checks a move from 0 to 1 of one joint whose rate is 1.
fn sweep(margin: F64, edit budget: Budget, simulator: Simulator) -> Segment? {
  arm = Arm.new([Joint { low: 0.0, high: 1.0, rate: 1.0 }], margin, 0.0)
  from = try budget.ask([0.0], simulator)
  to = try budget.ask([1.0], simulator)
  show_clear(arm, from, to, 1.0, edit budget, simulator)
}

fn is_clear(margin: F64, simulator: Simulator) -> Bool {
  var budget = Budget.new(10_000, 1000)
  sweep(margin, edit budget, simulator) is not none
}

test "ends with enough to spare need no more queries" {
  var budget = Budget.new(100, 100)
  segment = sweep(0.1, edit budget, _ => 0.61) else panic("blocked")
  expect budget.effort.queries == 2
  expect segment.start().angles == [0.0] and segment.end().angles == [1.0]
}

test "ends whose stretches only just fail to meet need one more" {
  var budget = Budget.new(100, 100)
  expect sweep(0.1, edit budget, _ => 0.6) is not none
  expect budget.effort.queries == 3
}

test "a long move through open space still has probes at the spacing that was asked for" {
  arm = Arm.new([Joint { low: 0.0, high: 20.0, rate: 1.0 }], 0.0, 0.0)
  var budget = Budget.new(100, 100)
  from = budget.ask([0.0], _ => 99.0) else panic("unanswered")
  to = budget.ask([4.0], _ => 99.0) else panic("unanswered")
  segment = show_clear(arm, from, to, 1.0, edit budget, _ => 99.0) else panic("blocked")
  expect segment.probes.map(probe => probe.reading.angles[0]) == [0.0, 1.0, 2.0, 3.0, 4.0]
}

test "a wire with no thickness is found wherever it is" (position: u16) {
  wire = F64(position) / 65535.0
  expect not is_clear(0.0, angles => (angles[0] - wire).abs())
}

test "a near miss is clear only if it keeps the margin" (position: u16) {
  nearest = F64(position) / 65535.0
  expect is_clear(0.01, angles => 0.010001 + (angles[0] - nearest).abs())
  expect not is_clear(0.01, angles => 0.009999 + (angles[0] - nearest).abs())
}

test "an end that's touching is blocked, even with no margin" {
  expect not is_clear(0.0, angles => angles[0])
  expect not is_clear(0.0, angles => 1.0 - angles[0])
}

test "one unanswered query blocks the move, whichever it is" {
  var full = Budget.new(100, 100)
  expect sweep(0.0, edit full, _ => 0.1) is not none

  silent = each(0..full.effort.queries)
  var asked = 0
  expect not is_clear(0.0, _ => {
    asked += 1
    if asked == silent + 1 { none } else { 0.1 }
  })
}

test "a move that would take too many queries is blocked" {
  var per_segment = Budget.new(1000, 20), overall = Budget.new(15, 1000)
  expect sweep(0.0, edit per_segment, _ => 0.001) is none
  expect per_segment.effort.queries == 2 + 15  // The next pass would need 16 more.
  expect sweep(0.0, edit overall, _ => 0.001) is none
  expect overall.effort.queries == 15
}

test "a gap that's too small to split is blocked, without using up the queries" {
  // The first end has too little to spare for one tick, and no probe next to it reaches it.
  var budget = Budget.new(1000, 1000)
  expect sweep(0.0, edit budget, angles => 1e-9 + 1e-15 + 0.25 * angles[0]) is none
  expect 40 < budget.effort.queries < 200
}

test "answers that change faster than the rate are reported" {
  expect is_clear(0.0, angles => 0.1 + 1.5 * angles[0]) fails :bounds_broken(_)
  expect is_clear(0.0, angles => if angles[0] == 0.5 { 0.7 } else { 0.1 }) fails :bounds_broken(_)
}

// The ends reach 0.1 and 0.3 along the move, so the next query is near 0.4, or 0.6 if they're
// swapped.
test "an answer that contradicts just one of its neighbors is reported with that one" {
  low_end = each(0.0, 1.0)
  _ = is_clear(0.0, angles => {
    if angles[0] == low_end { 0.1 } else if angles[0] == 1.0 - low_end { 0.3 } else { 0.6 }
  }) catch Problem.bounds_broken(found) {
    ends = [
      (found.first_angles[0], found.first_clearance),
      (found.second_angles[0], found.second_clearance),
    ]

    expect ends.has((low_end, 0.1))
    expect ends.any(((angle, clearance)) => {
      clearance == 0.6 and (angle - low_end).abs().is_near(0.4, 1e-6)
    })

    return
  }

  panic("it wasn't reported")
}

test "a collision that one of its neighbors rules out is reported as a contradiction" {
  // The margin leaves a gap next to the high end, too near it for the clearance to fall to 0.
  high_end = each(0.0, 1.0)
  expect is_clear(0.29, angles => {
    if angles[0] == high_end { 0.8 } else if angles[0] == 1.0 - high_end { 0.3 } else { -1.0 }
  }) fails :bounds_broken(_)
}

test "two answers may each be off by the accuracy, and no more" {
  arm = Arm.new([Joint { low: 0.0, high: 1.0, rate: 1.0 }], 0.0, 0.125)
  var budget = Budget.new(3, 0)
  near = budget.ask([0.0], _ => 1.0) else panic("unanswered")
  just_possible = budget.ask([0.5], _ => 1.75) else panic("unanswered")
  impossible = budget.ask([0.5], _ => 1.750001) else panic("unanswered")
  expect expect_within_bounds(arm, near, just_possible) succeeds
  expect expect_within_bounds(arm, near, impossible) fails :bounds_broken(_)
  expect expect_within_bounds(arm, impossible, near) fails :bounds_broken(_)
}

test "a simulator may answer -1 for any collision" {
  expect not is_clear(0.0, angles => {
    clearance = (angles[0] - 0.5).abs() - 0.1
    if clearance <= 0.0 { -1.0 } else { clearance }
  })
}
