import random
import ../armpath { Joint, Options, Plan, Problem, check, explain, plan, repair }
import ./helpers {
  Disc, Query, apart, around_pillar, check_logged, clearance_among, expect_answered,
  expect_none_too_close, expect_safe, expect_tightest, full_budget, is_covered, is_in_square,
  is_in_steps, pillar_at, plan_logged, signed, slide, small_budget, square, tenth_accuracy, unasked,
  unreliable_answer, wide_pillar,
}

const quarter_steps = Options { ..full_budget, resolution: 0.25 }

type Call = plan | check | repair

fn call_with(
  call: Call,
  options: Options,
  simulator: fn([F64]) -> F64?,
  stored: [List<F64>] = signed,
) {
  match call {
    :plan => _ = plan(square, stored[0], stored[stored.size - 1], options, simulator)
    :check => _ = check(square, stored, options, simulator)
    :repair => _ = repair(square, stored, [], options, simulator)
  }
}

test "a bad resolution is refused before any query, and after the joints and other options" {
  resolution = each(-0.25, 1e-10, 2e12, F64.infinity(), 0.0 / 0.0)
  (call, options) = (each(Call.all), Options { ..full_budget, resolution })
  expect call_with(call, options, unasked) fails :bad_resolution
  expect call_with(call, Options { ..options, margin: -1.0 }, unasked) fails :bad_margin
  expect call_with(call, Options { ..options, accuracy: -1.0 }, unasked) fails :bad_accuracy
  expect call_with(call, Options { ..options, max_queries: 1 }, unasked) fails :bad_budget
  expect plan([], [], [], options, unasked) fails :no_joints
}

expect explain(:bad_resolution) == "the resolution has to be 0, or from 1e-9 to 1e12"

test "a resolution may be 0, or at either end of its range" {
  options = Options { resolution: each(0.0, -0.0, 1e-9, 1e12) }
  stored: List<List<F64>> = if options.resolution > 1.0 { [[0.0, 0.0], [0.0, 0.0]] } else { signed }
  expect call_with(each(Call.all), options, _ => 1.0, stored) succeeds
}

fn plan_unasked(start: [F64], goal: [F64], resolution: F64 = 0.25) -> Plan {
  plan(square, start, goal, Options { ..full_budget, resolution }, unasked)
}

test "a start or a goal that's between steps is refused before any query" {
  expect plan_unasked([1.1, 5.0], [9.0, 5.1]) fails problem
    and explain(problem) == "the start is between steps in joint 0"
  expect plan_unasked([1.0, 5.0], [9.0, 5.0000001], 0.001) fails problem
    and explain(problem) == "the goal is between steps in joint 1"
}

test "a joint that has no step within its limits is refused before any query" {
  joints = [slide, slide, Joint { ..slide, low: 0.05, high: 0.2 }]
  expect plan(joints, [1.0, 5.0, 0.1], [9.0, 5.0, 0.1], quarter_steps, unasked) fails problem
    and explain(problem) == "the start is between steps in joint 2"
}

test "a waypoint that's between steps is refused by repair, but not by check" {
  stored = signed[..2] + [[5.0, 5.1]] + signed[3..]
  expect repair(square, stored, [], quarter_steps, unasked) fails problem
    and explain(problem) == "waypoint 2 is between steps in joint 1"
  expect check(square, stored, quarter_steps, _ => 1.0).verdicts == [:clear, :clear, :clear, :clear]
}

test "repair refuses a waypoint between steps that it would have dropped" {
  stored = signed[..2] + [[5.0, 5.1]] + signed[3..]
  expect repair(
    square,
    stored,
    [],
    quarter_steps,
    pose => pillar_at(5.0, 5.0).clearance(pose),
  ) fails :between_steps(:waypoint(2), 1)
}

test "a pose that's also the wrong size or past a limit is refused for that, with no query" {
  expect plan_unasked([10.1, 5.0], [9.0, 5.0]) fails :bad_start(:past_limit(0))
  expect plan_unasked([1.0, 5.0], [9.1, 11.0]) fails :bad_goal(:past_limit(1))
  expect plan_unasked([1.1], [9.0, 5.0]) fails :bad_start(:wrong_size)
  expect plan_unasked([1.0, 5.0], [9.1, 5.0, 0.1]) fails :bad_goal(:wrong_size)
  expect call_with(:repair, quarter_steps, unasked, [signed[0], [5.1, 11.0]]) fails :bad_waypoint(
    1,
    :past_limit(1),
  )
}

test "the first pose with any fault is named, after the options and before a fixed index" {
  stored: List<List<F64>> = [[1.0, 1.1], [11.0, 5.0]]
  call = each(Call.plan, Call.repair)
  expect call_with(call, quarter_steps, unasked, stored) fails :between_steps(_, 1)
  expect call_with(call, quarter_steps, unasked, stored.reversed()) fails :bad_start(:past_limit(0))
    | :bad_waypoint(0, :past_limit(0))
  expect call_with(
    call,
    Options { ..quarter_steps, max_queries: 1 },
    unasked,
    stored,
  ) fails :bad_budget
  expect repair(square, [stored[0], signed[1]], [7], quarter_steps, unasked) fails :between_steps(
    _,
    1,
  )
}

test "a bad goal is refused before the start is asked about just if it's between steps" {
  (x, refusal, queries) = each(
    (9.1, Problem.between_steps(:goal, 0), 0),
    (11.1, Problem.bad_goal(:past_limit(0)), 0),
    (11.0, Problem.bad_start(:too_close(0.0)), 1),
  )

  var asked = 0
  expect plan(square, [1.0, 5.0], [x, 5.0], quarter_steps, _ => {
    asked += 1
    0.0
  }) fails problem and problem == refusal

  expect asked == queries
}

test "an angle is whole just if it's within 1e-14 of its joint's largest angle of a step" (
  seed: u64,
) {
  var rng = random.new(seed)
  (largest, resolution) = each((10.0, 0.25), (3.0, 0.001), (1e-3, 1e-7), (1e9, 0.1))
  joints = [Joint { low: -largest, high: largest / 2.0, rate: 0.0 }]
  step = each(0.0, ((1.2 * rng.float() - 0.8) * largest / resolution).round() * resolution)
  (options, error) = (Options { resolution }, each(-1e-14, 1e-14) * largest)
  (near, far) = ([step + 0.9 * error], [step + 1.1 * error])
  expect plan(joints, near, near, options, _ => 1.0).waypoints == [near, near]
  expect plan(joints, near, far, options, unasked) fails :between_steps(:goal, 0)
}

test "check ignores a good resolution" {
  pillar = pillar_at(3.0, 5.0)
  var plain_log = List<Query>(), log = List<Query>()
  plain = check_logged(signed, full_budget, edit plain_log, (pose, _) => pillar.clearance(pose))
  expect plain.verdicts is [:clear, :too_close(_), :clear, :clear]

  options = each(quarter_steps, Options { ..quarter_steps, resolution: 0.7 })
  report = check_logged(signed, options, edit log, (pose, _) => pillar.clearance(pose))
  expect report == plain and log == plain_log
}

fn expect_new_in_steps(found: Plan, resolution: F64) {
  for pose in found.waypoints[1..found.waypoints.size - 1] { expect is_in_steps(pose, resolution) }
}

// Plans round the wide pillar, and expects the path to be safe and in whole steps.
fn safe_plan_in_steps(
  options: Options,
  start: [F64] = [1.0, 5.0],
  goal: [F64] = [9.0, 5.0],
) -> Plan {
  found = around_pillar(options, start, goal)
  expect_safe(found, start, goal, [wide_pillar])
  expect_new_in_steps(found, options.resolution)
  found
}

test "with a resolution, a clear straight line is the path" {
  found = plan(square, [1.0, 5.0], [9.0, 5.0], quarter_steps, _ => 1.0)
  expect found.waypoints == [[1.0, 5.0], [9.0, 5.0]] and found.length == 8.0
}

test "the trees grow in whole steps, even ones that are longer than their own" (seed: u64) {
  options = Options {
    ..quarter_steps,
    seed,
    shortcut_attempts: 0,
    resolution: each(1e-9, 0.25, 5.0),
  }

  expect safe_plan_in_steps(options, [0.0, 5.0], [10.0, 5.0]).waypoints.size >= 3
}

test "a search ends if whole steps leave no way through" {
  // The way round is beyond the last step, at 9.
  options = Options { ..quarter_steps, max_queries: 5000, resolution: each(4.5, 9.0) }
  pillar = Disc { ..wide_pillar, radius: 4.2 }
  expect plan(
    square,
    [0.0, 0.0],
    [9.0, 9.0],
    options,
    pose => pillar.clearance(pose),
  ) fails :not_found(effort) and effort.queries == 5000
}

test "a path round a pillar is shortened in whole steps" (seed: u64) {
  (resolution, longest) = each((0.25, 11.0), (0.01, 9.6))
  found = safe_plan_in_steps(Options { ..full_budget, resolution, seed: each(0, seed) })
  expect found.waypoints.size >= 3 and 9.13 < found.length < longest
}

test "steps count from 0, and not from a limit" (seed: u64) {
  (start, goal, pillar) = ([-4.0, 0.0], [4.0, 0.0], Disc { x: 0.0, y: 0.0, radius: 2.0 })
  joints = [Joint { ..slide, low: -5.1, high: 5.1 }; 2]
  options = Options { ..quarter_steps, seed: each(0, seed) }
  found = plan(joints, start, goal, options, pose => pillar.clearance(pose))
  expect found.waypoints.all(pose => is_in_steps(pose, 0.25)) and 9.13 < found.length < 11.0
}

test "a repair's detour is in whole steps" (seed: u64) {
  (pillar, options) = (pillar_at(3.0, 5.0), Options { ..quarter_steps, seed: each(0, seed) })
  repaired = repair(square, signed, [], options, pose => pillar.clearance(pose))
  var origins = repaired.origins
  origins.dedup()
  expect origins == [0, 1, none, 2, 3, 4]
  expect repaired.plan.waypoints.all(pose => is_in_steps(pose, 0.25))
  expect 16.62 < repaired.plan.length < 18.5
  expect_safe(repaired.plan, signed[0], signed[4], [pillar])
}

test "the search doesn't repeat a waypoint, even but for rounding" (seed: u64) {
  // Three steps of 1.1 are 3.3000000000000003.
  (resolution, start, goal) = each((0.25, [1.0, 5.0], [9.0, 5.0]), (1.1, [3.3, 3.3], [6.6, 6.6]))
  options = Options { ..full_budget, resolution, seed, shortcut_attempts: 0 }
  waypoints = safe_plan_in_steps(options, start, goal).waypoints
  for index in 1..waypoints.size { expect apart(waypoints[index - 1], waypoints[index]) > 0.2 }
}

test "a start and a goal that are within rounding of steps come back exactly" (seed: u64) {
  (start, goal) = ([1.0 + 9e-14, 5.0 - 1e-15], [9.0 - 9e-14, 5.0])
  waypoints = safe_plan_in_steps(Options { ..quarter_steps, seed }, start, goal).waypoints
  expect waypoints[0] == start and waypoints[waypoints.size - 1] == goal

  ends: List<List<F64>> = [[0.7, 0.30000000000000004], [9.0, 5.551115123125783e-17]]
  options = Options { ..full_budget, resolution: 0.001 }
  expect plan(square, ends[0], ends[1], options, _ => 1.0).waypoints == ends
}

test "kept waypoints that are within rounding of steps come back exactly" (seed: u64) {
  stored = signed.map(pose => pose.map(angle => angle + 7e-14))
  options = Options { ..quarter_steps, seed }
  expect repair(square, stored, [], options, _ => 1.0).plan.waypoints == stored

  found = repair(square, stored, [], options, pose => pillar_at(3.0, 5.0).clearance(pose)).plan
  expect found.waypoints.size > stored.size
  expect found.waypoints.filter(pose => pose.any(angle => angle % 0.25 != 0.0)) == stored
}

test "a joint whose only step is within rounding of a limit stays at that limit" (seed: u64) {
  (low, high, angle) =
    each((5e-17, 0.2, 5e-17), (0.05, 0.25 - 2e-15, 0.25 - 2e-15), (0.25 + 2e-15, 0.4, 0.25 + 2e-15))
  (start, goal) = ([1.0, 5.0, angle], [9.0, 5.0, angle])
  joints = [slide, slide, Joint { ..slide, low, high }]
  found = plan(joints, start, goal, Options { ..quarter_steps, seed }, pose => {
    expect low <= pose[2] <= high
    wide_pillar.clearance(pose)
  })

  expect found.waypoints.all(pose => is_in_steps(pose[..2], 0.25) and pose[2] == angle)
}

test "a gap between the last step and a limit isn't a way through" {
  // The wall leaves y over 9.7 clear. Steps of 0.6 go from 9.6 to 10.2, which is past the limit.
  expect plan_over_wall(0.1).waypoints.any(pose => pose[1] > 9.7)
  expect plan_over_wall(0.6) fails :not_found(_)
}

fn plan_over_wall(resolution: F64) -> Plan {
  plan(square, [3.0, 9.0], [6.0, 9.0], Options { ..small_budget, resolution }, pose => {
    expect is_in_square(pose)
    (pose[0] - 5.0).hypot(max(pose[1] - 9.6, 0.0))
  })
}

test "the path is safe and in whole steps wherever the queries run out" {
  options = Options { ..quarter_steps, shortcut_attempts: 5 }
  needed = safe_plan_in_steps(Options { ..options, shortcut_attempts: 0 }).effort.queries
  for max_queries in 2..=safe_plan_in_steps(options).effort.queries {
    found = safe_plan_in_steps(Options { ..options, max_queries }) catch :not_found(effort) {
      expect effort.queries == max_queries and max_queries < needed
      continue
    }

    expect found.effort.queries <= max_queries
  }
}

test "a path among scattered discs is safe and in whole steps" (seed: u64) {
  // The discs leave a way round the edge, at any of these resolutions.
  var rng = random.new(seed)
  discs = List.filled_by(8, _ => {
    Disc { x: 3.0 + 4.0 * rng.float(), y: 3.0 + 4.0 * rng.float(), radius: rng.float() }
  })

  resolution = each(0.001, 0.3, 1.5)
  start = List.filled_by(2, _ => (rng.float() / resolution).floor() * resolution)
  goal = List.filled_by(2, _ => ((10.0 - rng.float()) / resolution).floor() * resolution)
  options = Options { ..small_budget, seed, resolution, shortcut_attempts: 30 }
  found = plan(square, start, goal, options, pose => clearance_among(discs, pose))
  expect_safe(found, start, goal, discs)
  expect_new_in_steps(found, options.resolution)
}

test "a path heeds noisy and dropped answers, though a grid repeats its queries" (seed: u64) {
  plan_unreliably(Options { ..tenth_accuracy, seed, resolution: each(0.25, 1.0) })
}

test "a search on a coarse grid doesn't keep finding a path that noise has ruled out" {
  seed: u64 = each(1098420863236, 4391909999026644752)
  plan_unreliably(Options { ..tenth_accuracy, seed, resolution: 1.0 })
}

fn plan_unreliably(options: Options) {
  var rng = random.new(options.seed), log = List<Query>()
  found = plan_logged(square, options, edit log, (pose, _) => {
    if pose == [1.0, 5.0] or pose == [9.0, 5.0] { return 0.35 }
    unreliable_answer(0.02, edit rng).map(answer => min(answer, wide_pillar.clearance(pose)))
  })

  expect_new_in_steps(found, options.resolution)
  expect_answered(found, log)
  expect_none_too_close(found, options, log)
  expect_tightest(found, log)
  for end in 1..found.waypoints.size {
    expect is_covered(found.waypoints[end - 1], found.waypoints[end], options, log)
  }
}

test "shortening doesn't spend the queries on the same few shortcuts" {
  options = Options { ..small_budget, resolution: 1.0, shortcut_attempts: 20_000 }
  expect safe_plan_in_steps(options).effort.queries < 2000
}
