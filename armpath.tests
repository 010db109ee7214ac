import random
import ./tests/helpers {
  Disc, Query, apart, around_pillar, clearance_among, expect_answered, expect_none_too_close,
  expect_real, expect_safe, expect_tightest, is_in_square, measure, pillar_at, plan_logged, slide,
  small_budget, square, tenth_accuracy, wide_pillar,
}

test "a clear straight line is the path" {
  found = around_pillar(small_budget, [1.0, 2.0], [9.0, 2.0])
  expect found.waypoints == [[1.0, 2.0], [9.0, 2.0]]
  expect found.length == 8.0
  expect found.tightest == Spot { segment: 0, angles: [5.0, 2.0], clearance: 1.0 }
}

test "a clear straight line is a long arm's path too, with no shortening" {
  (start, goal) = (List.filled(12, 1.0), List.filled(12, 9.0))
  found = plan([slide; 12], start, goal, Options { shortcut_attempts: 0 }, _ => 5.0)
  expect found.waypoints == [start, goal]
}

test "a segment may take exactly max_queries_per_segment queries, besides its ends" {
  // Each answer vouches for 0.1 each way, and halving 8 down to that takes 63 queries.
  options = Options { max_queries_per_segment: each(62, 63), shortcut_attempts: 0 }
  found = plan([slide], [1.0], [9.0], options, _ => 0.1)
  expect (found.waypoints.size == 2) == (options.max_queries_per_segment == 63)
}

test "an arm that's already at its goal gets a path with no length" {
  found = around_pillar(small_budget, [1.0, 2.0], [1.0, 2.0])
  expect found.waypoints == [[1.0, 2.0], [1.0, 2.0]] and found.length == 0.0
}

test "the ends come back bit for bit" {
  found = around_pillar(small_budget, [-0.0, 5e-324], [0.1 + 0.2, 10.0])
  expect found.waypoints.flat_map(pose => pose.map(angle => angle.bits()))
    == [-0.0, 5e-324, 0.1 + 0.2, 10.0].map(angle => angle.bits())
}

test "a start or a goal that can't be used is named, with the reason" {
  fine = [1.0, 1.0]
  expect around_pillar(small_budget, [1.0], fine) fails :bad_start(:wrong_size)
  expect around_pillar(small_budget, fine, [1.0, 1.0, 1.0]) fails :bad_goal(:wrong_size)
  expect around_pillar(small_budget, [1.0, 10.5], fine) fails :bad_start(:past_limit(1))
  expect around_pillar(small_budget, fine, [F64.nan(), 1.0]) fails :bad_goal(:past_limit(0))
  expect around_pillar(small_budget, [5.0, 5.0], fine) fails :bad_start(:too_close(_))
  expect around_pillar(small_budget, fine, [5.0, 7.05]) fails :bad_goal(:too_close(_))
  expect plan(square, fine, fine, small_budget, _ => none) fails :bad_start(:unanswered)
  expect plan(square, fine, [2.0, 1.0], small_budget, pose => if pose == fine {
    1.0
  } else {
    none
  }) fails :bad_goal(:unanswered)
}

test "the defaults are those in the README" {
  expect default_options() == Options {
    margin: 0.0,
    accuracy: 1e-6,
    seed: 0,
    max_queries: 1_000_000,
    max_queries_per_segment: 2000,
    shortcut_attempts: 300,
    resolution: 0.0,
  }
}

test "by default, an answer that could be a simulator's error doesn't show a pose clear" {
  fine = [1.0, 1.0]
  expect plan(square, fine, fine, default_options(), _ => 1e-6) fails :bad_start(:too_close(_))
  expect plan(square, fine, fine, default_options(), _ => 1.1e-6) succeeds
}

test "the true clearance keeps the margin when the answers are off by the accuracy" (seed: u64) {
  var rng = random.new(seed)
  share_too_high = each(0.5, 1.0)
  options = Options { ..small_budget, seed, accuracy: 0.05, shortcut_attempts: 100 }
  found = plan(square, [1.0, 5.0], [9.0, 5.0], options, pose => {
    wide_pillar.clearance(pose) + if rng.chance(share_too_high) { 0.05 } else { -0.05 }
  })

  for index in 1..found.waypoints.size {
    (from, to) = (found.waypoints[index - 1], found.waypoints[index])
    expect wide_pillar.least_clearance(from, to) >= small_budget.margin
  }
}

test "the budget has to cover both ends" {
  fine = [1.0, 1.0]
  expect around_pillar(Options { max_queries: 2, max_queries_per_segment: 0 }, fine, fine) succeeds
  expect around_pillar(Options { max_queries: 1 }, fine, fine) fails :bad_budget
  expect around_pillar(Options { max_queries_per_segment: -1 }, fine, fine) fails :bad_budget
  expect around_pillar(Options { shortcut_attempts: -1 }, fine, fine) fails :bad_budget
}

test "the simulator is never asked more than max_queries times, wherever they run out" {
  options = Options { ..small_budget, shortcut_attempts: 5 }
  for max_queries in 2..=around_pillar(options).effort.queries {
    var asked = 0
    effort = plan(square, [1.0, 5.0], [9.0, 5.0], Options { ..options, max_queries }, pose => {
      asked += 1
      wide_pillar.clearance(pose)
    }).effort catch Problem.not_found(spent) {
      spent
    }

    expect asked <= max_queries and effort == Effort { queries: asked, unanswered: 0 }
  }
}

test "a wall across the whole square leaves no path" {
  expect plan(
    square,
    [1.0, 1.0],
    [9.0, 1.0],
    small_budget,
    pose => (pose[0] - 4.3).abs(),
  ) fails :not_found(Effort { queries: 20_000, unanswered: 0 })
}

test "a search ends in good time even if the limits differ only by rounding" {
  // A step is too small to change the angle, so the trees add the same poses over and over.
  barely = Joint { low: 0.3, high: 0.3 + 1e-16, rate: 1.0 }
  var asked = 0
  expect plan([barely], [barely.low], [barely.high], Options { max_queries: 200_000 }, _ => {
    asked += 1
    if asked == 3 { none } else { 1.0 }
  }) fails :not_found(_)
}

test "no joint of a long arm can swing through a wall that has no thickness" {
  swung = each(0..12)
  (start, goal) =
    (List.filled(12, 1.0), List.filled_by(12, at => if at == swung { 9.0 } else { 1.0 }))
  options = Options { max_queries: 300 }
  expect plan([slide; 12], start, goal, options, pose => {
    (pose[swung] - 4.3).abs()
  }) fails :not_found(_)
}

test "joints that each use the whole of their rate can't swing through a wall together" (
  position: u8,
) {
  // Every other joint turns backward, so turns that were added with their signs would cancel out.
  joints = List.filled_by(each(2, 7, 30), at => Joint { low: -1.0, high: 1.0, rate: F64(at + 1) })
  start = List.filled(joints.size, 0.0)
  goal = List.filled_by(joints.size, at => if at % 2 == 0 { 1.0 } else { -1.0 })
  wall = joints.sum(joint => joint.rate) * (F64(position) + 0.5) / 256.0
  expect plan(joints, start, goal, Options { max_queries: 300 }, pose => {
    var travel = 0.0
    for at, joint in joints { travel += joint.rate * goal[at] * pose[at] }
    (travel - wall).abs()
  }) fails :not_found(_)
}

test "a simulator that only sees so far may answer that distance for anything further" (at: u8) {
  (wall, range) = (3.0 + F64(at) / 64.0, 0.1)
  expect plan(square, [1.0, 5.0], [9.0, 5.0], Options { max_queries: 2000 }, pose => {
    min((pose[0] - wall).abs() - 0.01, range)
  }) fails :not_found(_)
}

test "a wall of silence leaves no path, and the failure counts the queries that it swallowed" {
  var silent = 0
  effort = plan(
    square,
    [1.0, 1.0],
    [9.0, 1.0],
    Options { ..small_budget, max_queries: 2000 },
    pose => {
      if (pose[0] - 5.0).abs() > 0.5 { return 0.3 }
      silent += 1
      none
    },
  ).effort catch Problem.not_found(spent) {
    expect silent > 0 and spent == Effort { queries: 2000, unanswered: silent }
    return
  }

  panic("it got through, with {effort}")
}

test "a path among scattered discs keeps every rule" (seed: u64) {
  // One disc in each cell of a grid can't close the way, and the middle one blocks the diagonal.
  var rng = random.new(seed), discs: List<Disc> = [Disc { x: 5.0, y: 5.0, radius: 0.7 }]
  for cell in [0, 1, 2, 3, 5, 6, 7, 8] {
    x = 2.0 + 2.5 * F64(cell % 3) + rng.float()
    y = 2.0 + 2.5 * F64(cell / 3) + rng.float()
    discs.push(Disc { x, y, radius: 0.7 * rng.float() })
  }

  var asked = 0
  found = plan(square, [0.0, 0.0], [10.0, 10.0], Options { ..small_budget, seed }, pose => {
    expect is_in_square(pose)
    asked += 1
    clearance_among(discs, pose)
  })

  expect_safe(found, [0.0, 0.0], [10.0, 10.0], discs)
  expect found.effort == Effort { queries: asked, unanswered: 0 }
}

// How near a segment comes to a point, from the sides of the triangle that they make.
fn least_distance(from: [F64], to: [F64], center: [F64]) -> F64 {
  (start, end, chord) = (apart(from, center), apart(to, center), apart(from, to))
  along = ((start * start - end * end + chord * chord) / (2.0 * chord)).clamp(0.0, chord)
  if along == chord { end } else { (start * start - along * along).sqrt() }
}

test "a path for a long arm keeps every rule" (seed: u64) {
  // Only the last two joints have to move, so nothing here works if they're left out.
  count = each(3, 8, 13)
  (joints, center) = (List.filled(count, slide), List.filled(count, 5.0))
  (start, goal) = (center[2..] + [2.0, 3.0], center[2..] + [8.0, 7.0])
  options = Options { ..small_budget, seed, shortcut_attempts: 30 }
  found = plan(joints, start, goal, options, pose => {
    expect pose.size == count and pose.all(angle => 0.0 <= angle <= 10.0)
    apart(pose, center) - 2.0
  })

  expect found.waypoints.first() == start and found.waypoints.last() == goal
  for index in 1..found.waypoints.size {
    expect least_distance(found.waypoints[index - 1], found.waypoints[index], center) - 2.0
      >= small_budget.margin
  }

  raw = plan(joints, start, goal, Options { ..options, shortcut_attempts: 0 }, pose => {
    apart(pose, center) - 2.0
  })

  expect found.length.is_near(measure(found.waypoints), 1e-12)
  expect found.length_before_shortening.is_near(measure(raw.waypoints), 1e-12)
  expect measure(found.waypoints) <= measure(raw.waypoints)
}

test "a narrow door in a wall is found" (seed: u64) {
  wall = [Disc { x: 5.0, y: 3.0, radius: 3.7 }, Disc { x: 5.0, y: 9.0, radius: 1.9 }]
  options = Options { ..small_budget, seed, max_queries: 200_000 }
  found = plan(square, [0.5, 0.5], [9.5, 0.5], options, pose => clearance_among(wall, pose))
  expect_safe(found, [0.5, 0.5], [9.5, 0.5], wall)
}

test "a region where the simulator is silent is avoided like an obstacle" (seed: u64) {
  found = plan(square, [1.0, 5.0], [9.0, 5.0], Options { ..small_budget, seed }, pose => {
    if wide_pillar.clearance(pose) < 0.0 { none } else { 0.3 }
  })

  // An answer vouches for 0.2 around it, so that's as far as the path can reach into the region.
  expect found.effort.unanswered > 0
  for index in 1..found.waypoints.size {
    expect wide_pillar.least_clearance(found.waypoints[index - 1], found.waypoints[index]) >= -0.2
  }
}

test "a simulator that drops queries at random still gets a safe path" (seed: u64) {
  var rng = random.new(seed)
  found = plan(square, [1.0, 5.0], [9.0, 5.0], Options { ..small_budget, seed }, pose => {
    if 1.0 != pose[0] and pose[0] != 9.0 and rng.chance(0.2) { return none }
    wide_pillar.clearance(pose)
  })

  expect_safe(found, [1.0, 5.0], [9.0, 5.0], [wide_pillar])
}

test "a straight line that's blocked by an unanswered query doesn't come back as the path" {
  // The silent pose is the first that's asked about on the line.
  found = plan(square, [1.0, 5.0], [9.0, 5.0], small_budget, pose => {
    if apart(pose, [4.96, 5.0]) < 0.001 { none } else { 0.2 + 0.01 * pose[0] }
  })

  expect found.effort.unanswered > 0 and found.waypoints.size > 2
}

// Plans with a simulator that drops a share of its queries, and returns whether there was a path.
fn plan_with_dropped_queries(joints: [Joint], options: Options, share_dropped: F64) -> Bool {
  var rng = random.new(~options.seed), log = List<Query>()
  found = plan_logged(joints, options, edit log, (pose, number) => {
    if number > 2 and rng.chance(share_dropped) { none } else { 0.3 + 0.02 * pose[0] }
  }) catch Problem.not_found(_) {
    return false
  }

  expect_answered(found, log)
  true
}

test "a path goes round every pose whose latest query got no answer" (seed: u64) {
  joints = List.filled(each(2, 7), slide)
  expect plan_with_dropped_queries(joints, Options { ..small_budget, seed }, each(0.02, 0.2))
}

test "an arm with one free joint never goes through a pose that's unanswered" (seed: u64) {
  // With few queries for a segment, even a clear line is left to the trees.
  joints = [slide] + List.filled(each(0, 2), Joint { ..slide, low: 5.0, high: 5.0 })
  options = Options {
    ..small_budget,
    seed,
    max_queries: 1000,
    max_queries_per_segment: each(3, 2000),
  }

  _ = plan_with_dropped_queries(joints, options, each(0.02, 0.2))
  expect plan_with_dropped_queries(joints, options, 0.0)
}

test "a pose on the path is asked about again if a shortcut's query on it is dropped" {
  // With this seed, a shortcut runs along a line that the start's tree had grown part of.
  expect plan_with_dropped_queries(square, Options { ..small_budget, seed: 14 }, 0.2)
}

test "a collision that a low rate lets the path step over is a contradiction" {
  (joints, options) = ([Joint { ..slide, rate: 0.1 }], Options { seed: u64(each(0..100)) })
  var log = List<Query>()
  found = plan_logged(joints, options, edit log, (pose, _) => {
    min(0.05, (pose[0] - 5.0).abs() - 0.05)
  }) catch Problem.bounds_broken(named) {
    expect_real(named, joints, options, log)
    return
  }

  panic("it got through, with a tightest spot of {found.tightest.clearance}")
}

test "no path goes through a pose that was ever answered as a collision" (seed: u64) {
  joints = List.filled(each(1, 2, 7), Joint { ..slide, rate: 0.1 })
  options = Options { seed, max_queries: 2000, shortcut_attempts: each(0, 30) }
  var rng = random.new(~seed), log = List<Query>()
  found = plan_logged(joints, options, edit log, (_, number) => {
    if number > 2 and rng.chance(0.03) { -1.0 } else { 0.02 }
  }) catch Problem.bounds_broken(named) {
    expect_real(named, joints, options, log)
    return
  }

  expect_none_too_close(found, options, log)
}

test "a path goes round every pose that was too close by no more than noise" (seed: u64) {
  // 20 queries are enough for a tree's step, but not for the straight line.
  options = Options { ..tenth_accuracy, seed, max_queries_per_segment: each(20, 2000) }
  var rng = random.new(~seed), log = List<Query>()
  found = plan_logged(List.filled(each(2, 7), slide), options, edit log, (_, number) => {
    if number > 2 and rng.chance(0.02) { 0.2 } else { 0.35 }
  })

  expect_none_too_close(found, options, log)
}

test "one answer that noise makes too close blocks the straight line for good" {
  (joints, spoiled) = (List.filled(each(1, 2), slide), each(3..=33))
  options = Options { ..tenth_accuracy, max_queries: 3000 }
  var log = List<Query>()
  found = plan_logged(joints, options, edit log, (_, number) => {
    if number == spoiled { 0.2 } else { 0.35 }
  }) catch Problem.not_found(_) {
    expect joints.size == 1
    return
  }

  expect_none_too_close(found, options, log)
}

test "an answer from a check that was given up is the tightest spot if it's on the path" {
  options = Options { margin: 0.1, seed: 9, max_queries_per_segment: 10 }
  var log = List<Query>()
  found = plan_logged([slide], options, edit log, (pose, _) => 0.2 + (pose[0] - 4.3).abs())

  spot = found.tightest
  expect spot.clearance.is_near(0.25, 1e-9) and spot.angles[0].is_near(4.25, 1e-9)
  expect spot.clearance
    == log.filter(query => 1.0 <= query.pose[0] <= 9.0).filter_map(query => query.answer).min()
  expect found.waypoints[spot.segment][0] <= 4.25 <= found.waypoints[spot.segment + 1][0]
}

test "the tightest spot is the least of all the answers on the path" (seed: u64) {
  options = Options {
    ..tenth_accuracy,
    seed,
    max_queries_per_segment: 20,
    shortcut_attempts: each(0, 30),
  }

  var rng = random.new(~seed), log = List<Query>()
  found = plan_logged(List.filled(each(1, 2, 7), slide), options, edit log, (_, _) => {
    0.35 + 0.1 * rng.float()
  })

  expect_tightest(found, log)
}

test "an answer that only ties doesn't move the tightest spot" {
  // The straight line's check gets 0.9 first, in the middle, and is then given up.
  options = Options { ..small_budget, max_queries_per_segment: 10 }
  found = plan([slide], [1.0], [9.0], options, pose => if 1.0 < pose[0] < 9.0 { 0.9 } else { 1.0 })
  expect found.tightest == Spot { segment: 0, angles: found.waypoints[1], clearance: 0.9 }
}

test "a tie between two answers from a check that was given up goes to the earlier" {
  options = Options { margin: 0.1, accuracy: 0.1, max_queries_per_segment: 10 }
  var log = List<Query>()
  found = plan_logged([slide], options, edit log, (_, number) => {
    if number is 3 | 4 { 0.9 } else { 1.0 }
  })

  expect log[2].pose == [5.0] and log[3].pose == [3.0]
  expect found.tightest.angles == [5.0] and found.tightest.clearance == 0.9
}

test "a plan whose goal falls silent goes on until its queries run out" {
  options = Options { margin: 0.1, resolution: 1.0, seed: 8, max_queries: 20_000 }
  var log = List<Query>()
  expect plan_logged(square, options, edit log, (pose, number) => {
    if pose == [9.0, 5.0] and number > 2 { none } else { pillar_at(5.0, 5.0).clearance(pose) }
  }) fails :not_found(Effort { queries: 20_000, unanswered: 564 })
}

test "one dropped query doesn't stop an arm with one joint" {
  var log = List<Query>()
  found = plan_logged([slide], Options { margin: 0.1 }, edit log, (_, number) => {
    if number == 3 { none } else { 1.0 }
  })

  expect found.effort == Effort { queries: log.size, unanswered: 1 } and log.size < 1000
  expect log[2] == Query { pose: [5.0], answer: none }
  expect log[3..].has(Query { pose: [5.0], answer: 1.0 })
}

test "one free joint gets a path whichever query is dropped" (seed: u64) {
  joints = [slide] + List.filled(each(0, 6), Joint { ..slide, low: 5.0, high: 5.0 })
  options = Options {
    ..small_budget,
    seed,
    max_queries: 1000,
    max_queries_per_segment: each(3, 2000),
  }

  var full = List<Query>()
  _ = plan_logged(joints, options, edit full, (_, _) => 1.0)

  for dropped in 3..=full.size {
    var log = List<Query>()
    found = plan_logged(joints, options, edit log, (_, number) => {
      if number == dropped { none } else { 1.0 }
    })

    expect_answered(found, log)
  }
}

test "one joint gets a path when one query in twenty is dropped" {
  options = Options { margin: 0.1, seed: u64(each(0..100)) }
  var rng = random.new(~options.seed), log = List<Query>()
  found = plan_logged([slide], options, edit log, (_, number) => {
    if number > 2 and rng.chance(0.05) { none } else { 1.0 }
  })

  expect_answered(found, log)
}

test "the answer for a pose that's asked about again is heeded like any other" (seed: u64) {
  options = Options { ..tenth_accuracy, seed, max_queries: 1000 }
  expect plan_with_second_answer(options, 0.3).tightest.clearance == 0.3
  expect plan_with_second_answer(options, 0.2) fails :not_found(_)
  expect plan_with_second_answer(Options { ..small_budget, seed }, -1.0) fails :bounds_broken(_)
}

// The first query about 5 is dropped, and any later one gets `answer`.
fn plan_with_second_answer(options: Options, answer: F64) -> Plan {
  var log = List<Query>()
  plan_logged([slide], options, edit log, (pose, number) => {
    if number == 3 { none } else if pose[0] == 5.0 { answer } else { 0.35 }
  })
}

test "a pose that's never answered leaves one joint no path" {
  expect plan([slide], [1.0], [9.0], small_budget, pose => if pose[0] == 5.0 {
    none
  } else {
    1.0
  }) fails :not_found(Effort { queries: 20_000, .. })
}

test "a locked joint stays where it is" {
  locked = Joint { low: 0.1, high: 0.1, rate: 3.0 }
  found = plan([slide, slide, locked], [1.0, 5.0, 0.1], [9.0, 5.0, 0.1], small_budget, pose => {
    wide_pillar.clearance(pose)
  })

  expect found.waypoints.size > 2 and found.waypoints.all(pose => pose[2] == 0.1)
}

test "the seed alone decides the path" {
  first = around_pillar(small_budget)
  expect around_pillar(small_budget) == first
  for seed in [u64(1), u64(1) << 32, u64(1) << 63] {
    expect around_pillar(Options { ..small_budget, seed }) != first
  }
}

// Returns a path's length round the pillar, as a multiple of the shortest that there is.
fn detour_ratio(seed: u64) -> F64 {
  // The shortest has a tangent from each end, and an arc between them.
  radius = wide_pillar.radius + small_budget.margin
  shortest = 2.0 * ((16.0 - radius * radius).sqrt() + radius * (radius / 4.0).asin())

  found = around_pillar(Options { ..small_budget, seed })
  expect_safe(found, [1.0, 5.0], [9.0, 5.0], [wide_pillar])
  expect found.length >= shortest
  found.length / shortest
}

// The shortcuts are random, and 3 seeds in 10,000 end up further off, so this allows a second try.
test "shortening gets within 2% of the shortest way round a pillar" (seed: u64) {
  expect detour_ratio(seed) <= 1.02 or detour_ratio(seed ^ 1) <= 1.02
}

test "shortening cuts corners in open space and on long segments" {
  expect detour_ratio(each(18426480074409639935, 2412061629531102732, 83)) <= 1.02
}

test "the length before shortening is that of the trees' own path" (seed: u64) {
  raw = around_pillar(Options { ..small_budget, seed, shortcut_attempts: 0 })
  expect_safe(raw, [1.0, 5.0], [9.0, 5.0], [wide_pillar])
  expect raw.length == raw.length_before_shortening

  shortcut_attempts = each(1, 10)
  found = around_pillar(Options { ..small_budget, seed, shortcut_attempts })
  expect found.length_before_shortening == raw.length and found.length <= raw.length
}

test "more shortcut attempts take more queries, and leave a shorter path" {
  plans = [3, 30, 3000].map(shortcut_attempts => {
    around_pillar(Options { margin: small_budget.margin, shortcut_attempts })
  })

  expect plans[0].length > plans[1].length > plans[2].length
  by_default = around_pillar(Options { margin: small_budget.margin })
  expect plans[1].effort.queries < by_default.effort.queries < plans[2].effort.queries
}

test "asking for shortcuts until the queries run out ends, even if none is worth a query" {
  // The pillar only just blocks the straight line, so the path soon has almost nothing to save.
  options = Options { ..small_budget, shortcut_attempts: Int.max_value() }
  expect_safe(
    around_pillar(options, [1.0, 2.91], [9.0, 2.91]),
    [1.0, 2.91],
    [9.0, 2.91],
    [wide_pillar],
  )
}

test "max_queries ends a plan, whatever the other counts are" (seed: u64) {
  // From the middle of the pillar to its very edge.
  y = 5.0 - 2.1 * random.new(seed).float().sqrt()
  options = Options {
    ..small_budget,
    seed,
    max_queries: 500,
    max_queries_per_segment: each(0, 1, Int.max_value()),
    shortcut_attempts: each(1, Int.max_value()),
  }

  found = around_pillar(options, [1.0, y], [9.0, y]) catch Problem.not_found(_) { return }
  expect_safe(found, [1.0, y], [9.0, y], [wide_pillar])
}

test "the path stays safe if the queries run out while it's being shortened" (extra: u8) {
  raw = around_pillar(Options { ..small_budget, shortcut_attempts: 0 })
  max_queries = raw.effort.queries + extra
  options = Options { ..small_budget, max_queries, shortcut_attempts: 10_000 }
  found = around_pillar(options)
  expect_safe(found, [1.0, 5.0], [9.0, 5.0], [wide_pillar])
  expect found.effort.queries <= max_queries
}

test "the path stays safe if the simulator goes silent while it's being shortened" (extra: u8) {
  raw = around_pillar(Options { ..small_budget, shortcut_attempts: 0 })
  var answers_left = raw.effort.queries + extra
  found = plan(square, [1.0, 5.0], [9.0, 5.0], small_budget, pose => {
    answers_left -= 1
    if answers_left < 0 { none } else { wide_pillar.clearance(pose) }
  })

  expect_safe(found, [1.0, 5.0], [9.0, 5.0], [wide_pillar])
}

test "the arm can leave and reach poses that only just keep the margin" (seed: u64) {
  (start, goal) = ([2.899998, 5.0], [7.100002, 5.0])
  expect_safe(around_pillar(Options { ..small_budget, seed }, start, goal), start, goal, [
    wide_pillar,
  ])
}

test "a scene that moves during planning is reported" {
  var asked = 0
  expect plan(square, [1.0, 5.0], [9.0, 5.0], small_budget, pose => {
    asked += 1
    wide_pillar.clearance(pose) + if asked > 2 { 3.0 } else { 0.0 }
  }) fails :bounds_broken(_)
}

test "one impossible answer ends the plan, whichever it is, even after a path has been found" {
  options = Options { ..small_budget, shortcut_attempts: 5 }
  honest = around_pillar(options)
  expect honest.length < honest.length_before_shortening

  for wrong in 1..=honest.effort.queries {
    var asked = 0
    expect plan(square, [1.0, 5.0], [9.0, 5.0], options, pose => {
      asked += 1
      if asked == wrong { 30.0 } else { wide_pillar.clearance(pose) }
    }) fails :bounds_broken(_)
  }
}

test "the same scene can be planned in very small or very large units" {
  scale = each(1e-30, 1e-3, 1e10)
  scaled = Joint { low: 0.0, high: 10.0 * scale, rate: 1.0 }
  options = Options { ..small_budget, margin: small_budget.margin * scale, accuracy: 0.0 }
  found = plan(
    [scaled, scaled],
    [scale, 5.0 * scale],
    [9.0 * scale, 5.0 * scale],
    options,
    pose => {
      wide_pillar.clearance(pose.map(angle => angle / scale)) * scale
    },
  )

  waypoints = found.waypoints.map(pose => pose.map(angle => angle / scale))
  for index in 1..waypoints.size {
    expect wide_pillar.least_clearance(waypoints[index - 1], waypoints[index])
      >= small_budget.margin
  }
}

test "rounding isn't taken for a contradiction when the angles are huge" (seed: u64) {
  // Near 1e11 the angles are 1.5e-5 apart, and this simulator rounds as coarsely as they do.
  far = Joint { low: 1e11, high: 1e11 + 1e4, rate: 0.3 }
  options = Options { accuracy: 0.0, seed, max_queries: 200 }
  wall = 0.3 * far.low + 1234.5
  expect plan([far], [far.low], [far.high], options, pose => {
    (0.3 * pose[0] - wall).abs()
  }) fails :not_found(_)
}

test "any numbers give a failure or a path within the limits" (
  a: F64,
  b: F64,
  rate: F64,
  answers: List<F64?>,
) {
  joint = Joint { low: min(a, b), high: max(a, b), rate }
  var asked = 0
  found = plan([joint, slide], [a, 0.0], [b, 10.0], Options { max_queries: 500 }, _ => {
    asked += 1
    if asked <= answers.size { answers[asked - 1] } else { 1.0 }
  }) catch _ {
    return
  }

  expect found.waypoints.all(pose => joint.low <= pose[0] <= joint.high)
  expect found.length <= found.length_before_shortening and found.tightest.clearance > 0.0
}

test explain {
  :bad_goal(:past_limit(3))   => "the goal is outside the limits of joint 3"
  :bad_start(:too_close(0.5)) => "the start has a clearance of 0.5, too little to keep the margin"
  :bad_start(:wrong_size)     => "the start doesn't have one angle for each joint"
  :bad_joint(2)               => "joint 2 needs -1e12 <= low <= high <= 1e12, and a rate from 0 to 1e12"
  :bad_margin                 => "the margin has to be from 0 to 1e12"
  :bad_accuracy               => "the accuracy has to be from 0 to 1e12"
}

test "a failure's message gives its numbers in the right places" {
  expect explain(:not_found(Effort { queries: 50, unanswered: 7 }))
    == "no path was found in 50 queries (max_queries), of which 7 got no answer"

  found = Contradiction {
    first_angles: [0.5],
    first_clearance: 3.0,
    second_angles: [1.0],
    second_clearance: 9.0,
  }

  expect explain(:bounds_broken(found))
    == "the clearance is 3 at [0.5] and 9 at [1], which the rates don't allow"
}
