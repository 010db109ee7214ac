test "an answer becomes a reading of the pose that was asked about" {
  var budget = Budget.new(10, 10)
  reading = budget.ask([1.0, 2.0], angles => angles[0] - angles[1])
  expect reading == Reading { angles: [1.0, 2.0], clearance: -1.0 }
  expect budget.effort == Effort { queries: 1, unanswered: 0 }
}

test "any pose and any finite answer are passed on as they are" (angles: List<F64>, answer: F64) {
  var budget = Budget.new(10, 10)
  reading = budget.ask(angles, asked => {
    expect asked.map(angle => angle.bits()) == angles.map(angle => angle.bits())
    answer
  })

  expect reading?.clearance == if answer.is_finite() { some(answer) } else { none }
}

test "silence, NaN and infinity all count as unanswered" {
  answer: F64? = each(none, some(F64.nan()), some(F64.infinity()), some(-F64.infinity()))
  var budget = Budget.new(10, 10)
  expect budget.ask([0.0], _ => answer) is none
  expect budget.effort == Effort { queries: 1, unanswered: 1 }
}

test "the simulator isn't asked once the budget is spent" {
  var budget = Budget.new(1, 10)
  expect budget.ask([0.0], _ => 1.0) is not none
  expect budget.ask([0.0], _ => panic("asked again")) is none
  expect budget.effort == Effort { queries: 1, unanswered: 0 }
}

test "the latest query about exactly a pose decides whether it's unanswered" (
  queries: List<(u8, Bool)>,
) {
  angles = [0.0, -0.0, 5.0, 5.000000000000001]
  var budget = Budget.new(queries.size, 0), unanswered = List<F64>()
  for (choice, is_answered) in queries {
    angle = angles[choice % 4]
    _ = budget.ask([1.0, angle], _ => if is_answered { 1.0 } else { none })
    unanswered.retain(other => other != angle)
    if not is_answered { unanswered.push(angle) }
    expect budget.unanswered_poses.map((_, silence) => silence.angles[1]).sorted()
      == unanswered.sorted()
  }
}
