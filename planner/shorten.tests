import ../tests/helpers { wide_pillar }
import ./arm { Joint }
import ./problem { Problem }
import ./segment { Segment }
import ./watch { Watch }

// Returns the waypoints that are left after `change` has edited the path through these ones. The
// joints slide a point around the wide pillar.
fn waypoints_after(
  waypoints: [List<F64>],
  change: fn(Arm, edit Path, edit Budget) fails Problem,
) -> List<List<F64>> {
  arm = Arm.new([Joint { low: 0.0, high: 10.0, rate: 1.0 }; 2], 0.1, 0.0)
  var budget = Budget.new(10_000, 1000), segments = List<Segment>()
  for index in 1..waypoints.size {
    from = budget.ask(waypoints[index - 1], scene) else panic("unanswered")
    to = budget.ask(waypoints[index], scene) else panic("unanswered")
    segments.push(show_clear(arm, from, to, arm.step, edit budget, scene) else panic("blocked"))
  }

  var path = Path.of(segments)
  change(arm, edit path, edit budget)
  path.waypoints()
}

fn scene(pose: [F64]) -> F64? { wide_pillar.clearance(pose) }

test "a bend that's too slight for a random shortcut is still dropped" (seed: u64) {
  bent: List<List<F64>> = [[1.0, 1.0], [3.0, 1.01], [5.0, 0.99], [7.0, 1.01], [9.0, 1.0]]
  var state = SearchState.new(seed)
  attempts = each(1, 50)
  expect waypoints_after(bent, (arm, edit path, edit budget) => {
    shorten(arm, edit path, attempts, edit state, edit budget, scene)
  }) == [[1.0, 1.0], [9.0, 1.0]]
}

test "a waypoint that's needed is kept, and those on each side of it are dropped" {
  around: List<List<F64>> = [[1.0, 5.0], [2.0, 7.0], [5.0, 8.0], [8.0, 7.0], [9.0, 5.0]]
  expect waypoints_after(around, (arm, edit path, edit budget) => {
    var state = SearchState.new(0)
    drop_waypoints(arm, edit path, edit state, edit budget, scene)
  }) == [[1.0, 5.0], [5.0, 8.0], [9.0, 5.0]]
}

test "a shortcut that saves nothing isn't taken, whatever the estimate says" {
  straight: List<List<F64>> = [[1.0, 1.0], [5.0, 1.0], [9.0, 1.0]]
  expect waypoints_after(straight, (arm, edit path, edit budget) => {
    from = Place { segment: 0, probe: 0 }
    to = Place { segment: 1, probe: path.segments[1].probes.size - 1 }
    var avoided = Avoided.new()
    expect not try_shortcut(arm, edit path, from, to, -1.0, edit avoided, edit budget, scene)
  }) == straight
}

test "a shortcut through a pose whose latest query got no answer is skipped" {
  // The pose is on the shortcut, but between those that its check asks about.
  (dropped, is_answered_later) = ([4.3, 1.0], each(false, true))
  bent: List<List<F64>> = [[1.0, 1.0], [5.0, 2.0], [9.0, 1.0]]
  waypoints = waypoints_after(bent, (arm, edit path, edit budget) => {
    _ = budget.ask(dropped, _ => none)
    if is_answered_later { _ = budget.ask(dropped, scene) }
    var state = SearchState.new(0)
    drop_waypoints(arm, edit path, edit state, edit budget, pose => {
      expect pose != dropped
      scene(pose)
    })
  })

  expect waypoints == if is_answered_later { [bent[0], bent[2]] } else { bent }
}

test "shortening stops for a fixed waypoint that's blocked, but not for one dropped query" {
  (fixed, silences) = ([9.0, 9.0], each(1, 2))
  bent: List<List<F64>> = [[1.0, 1.0], [5.0, 2.0], [9.0, 1.0]]
  var state = SearchState.new(0)
  waypoints = waypoints_after(bent, (arm, edit path, edit budget) => {
    state.watch = Watch.new(arm, [fixed])
    state.watch.turn_to(arm, bent[0], bent[2], edit budget)
    for _ in 0..silences { _ = budget.ask(fixed, _ => none) }
    shorten(arm, edit path, 50, edit state, edit budget, pose => {
      if pose == fixed { none } else { scene(pose) }
    })
  })

  expect waypoints == if silences == 1 { [bent[0], bent[2]] } else { bent }
}
