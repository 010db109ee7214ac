import ./arm { Joint }

// Searches open space along the first joint, after a query about a pose on the way was dropped.
// Any later query about that pose gets `answer`.
fn search_after_silence(joint_count: Size, answer: F64?) -> Outcome {
  arm = Arm.new(List.filled(joint_count, Joint { low: 0.0, high: 10.0, rate: 1.0 }), 0.0, 0.0)
  others = List.filled(joint_count - 1, 5.0)
  var budget = Budget.new(1000, 1000), state = SearchState.new(0)
  start = budget.ask([1.0] + others, _ => 1.0) else panic("unanswered")
  goal = budget.ask([9.0] + others, _ => 1.0) else panic("unanswered")
  dropped = [4.3] + others
  _ = budget.ask(dropped, _ => none)
  find_path(arm, start, goal, edit state, edit budget, pose => {
    if pose == dropped { answer } else { 1.0 }
  })
}

test "a second search doesn't take the straight line through a pose that gets no answer" {
  :found(path) = search_after_silence(2, none) else panic("no path")
  expect path.segments.size > 1
}

test "a second search's trees don't step over a pose that gets no answer" {
  expect search_after_silence(1, none) is :out_of_queries
}

test "a search asks again about a silent pose, and keeps the straight line if that's answered" {
  :found(path) = search_after_silence(each(1, 2), 1.0) else panic("no path")
  expect path.segments.size == 1
}

test "on a grid, the trees don't grow through a pose that's being avoided" (seed: u64) {
  arm = Arm.new([Joint { low: 0.0, high: 10.0, rate: 1.0 }], 0.0, 0.5).with_resolution(1.0)
  var budget = Budget.new(1000, 1000), state = SearchState.new(seed)
  blocker = budget.ask([4.3], _ => 0.4) else panic("unanswered")
  state.avoided.add(arm, [blocker])

  var tree = Tree.new(:outward, budget.ask([1.0], _ => 1.0) else panic("unanswered"))
  for _ in 0..50 {
    if tree.explore(arm, edit state, edit budget, _ => 1.0) is some(tip) {
      expect tree.reading(tip).angles[0] <= 4.0
    }
  }
}
