import ./arm { Joint }

test "the least answer for each pose is kept, in the order that those were given" {
  arm = Arm.new([Joint { low: 0.0, high: 10.0, rate: 1.0 }], 10.0, 0.0)
  var budget = Budget.new(10, 10)
  for (angle, clearance) in [
    (1.0, 5.0),
    (2.0, 3.0),
    (1.0, 3.0),
    (2.0, 3.0),
    (3.0, 9.0),
    (1.0, 4.0),
  ] {
    _ = budget.ask([angle], _ => clearance)
  }

  _ = budget.ask([4.0], _ => 11.0)  // This one isn't too close.
  expect find_least_too_close(arm, budget.answers) == [1, 2, 4]
}
