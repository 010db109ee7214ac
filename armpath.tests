// Two sliding joints make a point in a square, so these scenes can be worked out on paper.
const slide = Joint { low: 0.0, high: 10.0, rate: 1.0 }
const square: [Joint; 2] = [slide, slide]
const usual = Options { margin: 0.1, max_queries: 20_000 }

data Disc { x: F64, y: F64, radius: F64 }

fn Disc.clearance(self, pose: [F64]) -> F64 { (pose[0] - @x).hypot(pose[1] - @y) - @radius }

const pillar = Disc { x: 5.0, y: 5.0, radius: 2.0 }

fn around_pillar(start: [F64], goal: [F64], options: Options = usual) -> Plan {
  plan(square, start, goal, options, pose => pillar.clearance(pose))
}

test "a clear straight line is the path" {
  found = around_pillar([1.0, 2.0], [9.0, 2.0])
  expect found.waypoints == [[1.0, 2.0], [9.0, 2.0]]
  expect found.length == 8.0
  expect found.tightest == Spot { segment: 0, angles: [5.0, 2.0], clearance: 1.0 }
}

test "an arm that's already at its goal gets a path with no length" {
  found = around_pillar([1.0, 2.0], [1.0, 2.0])
  expect found.waypoints == [[1.0, 2.0], [1.0, 2.0]] and found.length == 0.0
}

test "the ends come back bit for bit" {
  found = around_pillar([-0.0, 5e-324], [0.1 + 0.2, 10.0])
  expect found.waypoints.flat_map(pose => pose.map(angle => angle.bits()))
    == [-0.0, 5e-324, 0.1 + 0.2, 10.0].map(angle => angle.bits())
}

test "a start or a goal that can't be used is named, with the reason" {
  fine = [1.0, 1.0]
  expect around_pillar([1.0], fine) fails :bad_start(:wrong_size)
  expect around_pillar(fine, [1.0, 1.0, 1.0]) fails :bad_goal(:wrong_size)
  expect around_pillar([1.0, 10.5], fine) fails :bad_start(:past_limit(1))
  expect around_pillar(fine, [F64.nan(), 1.0]) fails :bad_goal(:past_limit(0))
  expect around_pillar([5.0, 5.0], fine) fails :bad_start(:too_close(_))
  expect around_pillar(fine, [5.0, 7.05]) fails :bad_goal(:too_close(_))
  expect plan(square, fine, fine, usual, _ => none) fails :bad_start(:unanswered)
  expect plan(square, fine, [2.0, 1.0], usual, pose => if pose == fine {
    1.0
  } else {
    none
  }) fails :bad_goal(:unanswered)
}

test "the budget has to cover both ends" {
  fine = [1.0, 1.0]
  expect around_pillar(fine, fine, Options { max_queries: 2, max_queries_per_segment: 0 }) succeeds
  expect around_pillar(fine, fine, Options { max_queries: 1 }) fails :bad_budget
  expect around_pillar(fine, fine, Options { max_queries_per_segment: -1 }) fails :bad_budget
}

test "a wall across the whole square leaves no path" {
  expect plan(
    square,
    [1.0, 1.0],
    [9.0, 1.0],
    usual,
    pose => (pose[0] - 4.3).abs(),
  ) fails :not_found(_)
}

test explain {
  :bad_goal(:past_limit(3))   => "the goal is outside the limits of joint 3"
  :bad_start(:too_close(0.5)) => "the start has a clearance of 0.5, too little to keep the margin"
}
