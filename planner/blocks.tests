import ./arm { Joint }

test "the least answer for each pose is kept, in the order that those were given" {
  arm = Arm.new([Joint { low: 0.0, high: 10.0, rate: 1.0 }], 10.0, 0.0)
  var budget = Budget.new(10, 10)
  for (angle, clearance) in [
    (1.0, 5.0),
    (2.0, 3.0),
    (1.0, 3.0),
    (2.0, 3.0),
    (3.0, 9.0),
    (1.0, 4.0),
  ] {
    _ = budget.ask([angle], _ => clearance)
  }

  _ = budget.ask([4.0], _ => 11.0)  // This one isn't too close.
  expect find_least_too_close(arm, budget.answers) == [1, 2, 4]
}

test "a pose that's too close or unanswered blocks a detour on any of its moves, and not off it" {
  arm = Arm.new([Joint { low: 0.0, high: 10.0, rate: 1.0 }; 2], 0.1, 0.0)
  zigzag = List.filled_by(10, at => [F64(at), F64(at % 2)])
  moves = List.filled_by(9, at => Move { from: zigzag[at], to: zigzag[at + 1] })
  (is_on_detour, is_silent) = (each(false, true), each(false, true))
  pose = [F64(each(0..9)) + 0.5, if is_on_detour { 0.5 } else { 0.6 }]

  var budget = Budget.new(10, 10)
  _ = budget.ask(pose, _ => if is_silent { none } else { 0.0 })
  expect Blocks.of(arm, budget, each(Method.all)).miss(arm, moves) == (not is_on_detour)
  expect has_unanswered(arm, moves, budget) == (is_on_detour and is_silent)
}
