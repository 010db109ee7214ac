test "an answer becomes a reading of the pose that was asked about" {
  var budget = Budget.new(10, 10)
  reading = budget.ask([1.0, 2.0], angles => angles[0] - angles[1])
  expect reading == Reading { angles: [1.0, 2.0], clearance: -1.0 }
  expect budget.effort == Effort { queries: 1, unanswered: 0 }
}

test "silence, NaN and infinity all count as unanswered" {
  answer: F64? = each(none, some(F64.nan()), some(F64.infinity()), some(-F64.infinity()))
  var budget = Budget.new(10, 10)
  expect budget.ask([0.0], _ => answer) is none
  expect budget.effort == Effort { queries: 1, unanswered: 1 }
}

test "the simulator isn't asked once the budget is spent" {
  var budget = Budget.new(1, 10)
  expect budget.ask([0.0], _ => 1.0) is not none
  expect budget.ask([0.0], _ => panic("asked again")) is none
  expect budget.effort == Effort { queries: 1, unanswered: 0 }
}
