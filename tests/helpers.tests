// Scenes that can be worked out on paper, and the rules that any path has to keep.

import random
import ../armpath {
  Contradiction, Effort, Joint, Options, Plan, Repair, Report, check, plan, repair,
}

// Two sliding joints make a point in a square, so these scenes can be worked out on paper.
pub const slide = Joint { low: 0.0, high: 10.0, rate: 1.0 }
pub const square: [Joint; 2] = [slide, slide]

// The path that was signed off.
pub const signed: List<List<F64>> = [[1.0, 1.0], [1.0, 5.0], [5.0, 5.0], [9.0, 5.0], [9.0, 9.0]]

// The options that tests start from all have this margin.
pub const full_budget = Options { margin: 0.1 }
pub const small_budget = Options { ..full_budget, max_queries: 20_000 }
pub const hundredth_accuracy = Options { ..full_budget, accuracy: 0.01 }

// With these, 0.35 is clear and 0.2 is too close, but both may be answers for the same pose.
pub const tenth_accuracy = Options { ..small_budget, accuracy: 0.1, shortcut_attempts: 30 }

pub data Disc { x: F64, y: F64, radius: F64 }

pub const wide_pillar = Disc { x: 5.0, y: 5.0, radius: 2.0 }

pub fn pillar_at(x: F64, y: F64) -> Disc { Disc { x, y, radius: 1.0 } }

pub fn Disc.clearance(self, pose: [F64]) -> F64 { (pose[0] - @x).hypot(pose[1] - @y) - @radius }

// The least clearance on a whole segment, by geometry, with no sampling and no rates.
pub fn Disc.least_clearance(self, from: [F64], to: [F64]) -> F64 {
  (dx, dy) = (to[0] - from[0], to[1] - from[1])
  if dx == 0.0 and dy == 0.0 { return @clearance(from) }

  along = (((@x - from[0]) * dx + (@y - from[1]) * dy) / (dx * dx + dy * dy)).clamp(0.0, 1.0)
  @clearance([from[0] + along * dx, from[1] + along * dy])
}

pub fn is_in_square(pose: [F64]) -> Bool {
  pose.size == 2 and pose.all(angle => 0.0 <= angle <= 10.0)
}

pub fn is_in_steps(pose: [F64], resolution: F64) -> Bool {
  pose.all(angle => (angle - (angle / resolution).round() * resolution).abs() <= 1e-12)
}

pub fn expect_safe(found: Plan, start: [F64], goal: [F64], discs: [Disc]) {
  expect found.waypoints[0] == start and found.waypoints[found.waypoints.size - 1] == goal
  expect found.waypoints.all(pose => is_in_square(pose))
  for index in 1..found.waypoints.size {
    (from, to) = (found.waypoints[index - 1], found.waypoints[index])
    expect discs.all(disc => disc.least_clearance(from, to) >= small_budget.margin)
  }

  expect found.length.is_near(measure(found.waypoints), 1e-12)
  expect found.length <= found.length_before_shortening

  spot = found.tightest
  expect spot.clearance == clearance_among(discs, spot.angles)
  expect found.waypoints.all(pose => spot.clearance <= clearance_among(discs, pose))
  point = Disc { x: spot.angles[0], y: spot.angles[1], radius: 0.0 }
  expect point.least_clearance(found.waypoints[spot.segment], found.waypoints[spot.segment + 1])
    < 1e-12
}

pub fn measure(waypoints: [List<F64>]) -> F64 {
  var length = 0.0
  for index in 1..waypoints.size { length += apart(waypoints[index - 1], waypoints[index]) }

  length
}

pub fn apart(from: [F64], to: [F64]) -> F64 {
  var length = 0.0
  for joint, angle in from { length = length.hypot(to[joint] - angle) }
  length
}

pub fn clearance_among(discs: [Disc], pose: [F64]) -> F64 {
  discs.map(disc => disc.clearance(pose)).min() else panic("no discs")
}

pub data Query { pose: List<F64>, answer: F64? }

pub fn goes_through(found: Plan, pose: [F64]) -> Bool {
  for index in 1..found.waypoints.size {
    if distance_to_move(pose, found.waypoints[index - 1], found.waypoints[index]) <= 1e-14 {
      return true
    }
  }

  false
}

// The last query about each pose on the path was answered, and every query is counted.
pub fn expect_answered(found: Plan, log: [Query]) {
  for at, query in log {
    if query.answer is none and goes_through(found, query.pose) {
      expect log[at + 1..].any(later => later.pose == query.pose)
    }
  }

  expect found.effort
    == Effort { queries: log.size, unanswered: log.count(query => query.answer is none) }
}

pub fn distance_to_move(pose: [F64], from: [F64], to: [F64]) -> F64 {
  if from == to { return apart(pose, from) }

  var product = 0.0
  for joint, angle in pose { product += (angle - from[joint]) * (to[joint] - from[joint]) }
  along = (product / apart(from, to).powi(2)).clamp(0.0, 1.0)
  apart(pose, List.filled_by(pose.size, joint => from[joint] + along * (to[joint] - from[joint])))
}

// Both answers were really given, and they do break the rates.
pub fn expect_real(found: Contradiction, joints: [Joint], options: Options, log: [Query]) {
  expect log.has(Query { pose: found.first_angles, answer: found.first_clearance })
  expect log.has(Query { pose: found.second_angles, answer: found.second_clearance })

  var allowed = 2.0 * options.accuracy
  for at, joint in joints {
    allowed += joint.rate * (found.first_angles[at] - found.second_angles[at]).abs()
  }

  expect (max(found.first_clearance, 0.0) - max(found.second_clearance, 0.0)).abs() > allowed
}

pub fn expect_none_too_close(found: Plan, options: Options, log: [Query]) {
  for query in log {
    if query.answer is some(clearance) and clearance <= options.margin + options.accuracy {
      expect not goes_through(found, query.pose)
    }
  }
}

pub fn expect_tightest(found: Plan, log: [Query]) {
  spot = found.tightest
  (from, to) = (found.waypoints[spot.segment], found.waypoints[spot.segment + 1])
  expect log.has(Query { pose: spot.angles, answer: spot.clearance })
  expect distance_to_move(spot.angles, from, to) < 1e-12
  for query in log {
    if query.answer is some(clearance) and clearance < spot.clearance {
      expect not goes_through(found, query.pose)
    }
  }
}

// The simulator is also given the query's number, counting from 1.
pub fn ask_logged(pose: [F64], edit log: List<Query>, simulator: fn([F64], Int) -> F64?) -> F64? {
  answer = simulator(pose, log.size + 1)
  log.push(Query { pose, answer })
  answer
}

// Moves the first joint from 1 to 9, with any others at 5.
pub fn plan_logged(
  joints: [Joint],
  options: Options,
  edit log: List<Query>,
  simulator: fn([F64], Int) -> F64?,
) -> Plan {
  others = List.filled(joints.size - 1, 5.0)
  plan(joints, [1.0] + others, [9.0] + others, options, pose => {
    ask_logged(pose, edit log, simulator)
  })
}

pub fn check_logged(
  waypoints: [List<F64>],
  options: Options,
  edit log: List<Query>,
  simulator: fn([F64], Int) -> F64?,
) -> Report {
  joints = List.filled(waypoints[0].size, slide)
  check(joints, waypoints, options, pose => ask_logged(pose, edit log, simulator))
}

pub fn repair_logged(
  waypoints: [List<F64>],
  fixed: [Int],
  options: Options,
  edit log: List<Query>,
  simulator: fn([F64], Int) -> F64?,
) -> Repair {
  joints = List.filled(waypoints[0].size, slide)
  repair(joints, waypoints, fixed, options, pose => ask_logged(pose, edit log, simulator))
}

pub fn around_pillar(
  options: Options,
  start: [F64] = [1.0, 5.0],
  goal: [F64] = [9.0, 5.0],
) -> Plan {
  plan(square, start, goal, options, pose => wide_pillar.clearance(pose))
}

// The simulator for a call that has to be refused before any query.
pub fn unasked(_pose: [F64]) -> F64? { panic("it was asked") }

// Returns a path through whole numbers, so that its segments often repeat, overlap and cross.
pub fn tangled_path(joint_count: Size, edit rng: random.Rng, least: Size = 2) -> List<List<F64>> {
  List.filled_by(
    least + rng.below(6),
    _ => List.filled_by(joint_count, _ => F64(1 + 2 * rng.below(4))),
  )
}

// A path with this many waypoints has its blocked poses looked up, and not tried one by one.
pub const long_enough = 34

// With the `tenth_accuracy` options, this is now and then silent or too close, and never a
// contradiction.
pub fn unreliable_answer(share_spoiled: F64, edit rng: random.Rng) -> F64? {
  if rng.chance(share_spoiled) { return none }
  if rng.chance(share_spoiled / 2.0) {
    0.2 - 0.01 * F64(rng.below(2))
  } else {
    0.35 + 0.03 * rng.float()
  }
}

pub fn is_too_close(query: Query, options: Options) -> Bool {
  query.answer is some(clearance) and clearance <= options.margin + options.accuracy
}

pub fn is_unanswered(pose: [F64], log: [Query]) -> Bool {
  log.last_where(query => query.pose == pose) is some(latest) and latest.answer is none
}

pub fn queries_on(from: [F64], to: [F64], log: [Query]) -> List<Query> {
  log.filter(query => distance_to_move(query.pose, from, to) <= 1e-14)
}

// Whether the answers on a move of sliding joints vouch for all of it, from the log alone.
pub fn is_covered(from: [F64], to: [F64], options: Options, log: [Query]) -> Bool {
  var stretches = List<(F64, F64)>()
  for query in queries_on(from, to, log) {
    spare = (query.answer else continue) - options.margin - options.accuracy
    stretches.push((travel(from, query.pose) - spare, travel(from, query.pose) + spare))
  }

  var covered = 0.0
  for (begins, ends) in stretches.sorted_by(stretch => stretch.0) {
    if begins <= covered { covered = max(covered, ends) }
  }

  covered > travel(from, to)
}

fn travel(from: [F64], to: [F64]) -> F64 {
  var total = 0.0
  for joint, angle in from { total += (to[joint] - angle).abs() }
  total
}
