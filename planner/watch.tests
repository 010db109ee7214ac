import ./arm { Joint }

// Watches the stretch from 1 to 9 while one pose gets these answers, and then follows them up.
fn loss_after(angle: F64, answers: [F64?], answer_again: F64?) -> Loss? {
  arm = Arm.new([Joint { low: 0.0, high: 10.0, rate: 1.0 }], 0.1, 0.0)
  var budget = Budget.new(10_000, 0), watch = Watch.new(arm, [])
  watch.turn_to(arm, [1.0], [9.0], edit budget)
  for answer in answers { _ = budget.ask([angle], _ => answer) }
  watch.follow_up(arm, edit budget, _ => answer_again)
}

test "an answer that's too close is a loss only at a watched waypoint" {
  expect loss_after(9.0, [1.0, 0.05, 0.0], 1.0) is some(:too_close(first))
    and first.clearance == 0.05
  expect loss_after(5.0, [0.05], 1.0) is none
}

test "two silences in a row are a loss unless a third query is answered" {
  expect loss_after(9.0, [none, none], none) is some(:unanswered)
  expect loss_after(9.0, [none, none], 1.0) is none
  expect loss_after(9.0, [none, none], 0.05) is some(:too_close(_))
}

test "an answer for a watched waypoint makes up for the silences before it" {
  expect loss_after(9.0, [none, 1.0, none], none) is none
  expect loss_after(9.0, [none, none, 1.0], none) is none
}
