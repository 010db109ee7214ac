// The caller's own path, and what this call's queries show about it.

import ./arm { Arm, distance, is_within }
import ./path { Path, ask_once_more }
import ./problem { PoseProblem, Problem }
import ./segment { Segment, check }
import ./simulator { Budget, Reading, Simulator }

// A pose, and what the simulator answered there.
pub data Answer { angles: List<F64>, clearance: F64 }

// A segment's verdict is the first of these that applies.
pub type Verdict =
  // This is the least of the answers for poses on it, ends included, and the earliest on a tie.
  | too_close(Answer)
  // The latest query about this pose on it got no answer.
  | unanswered(List<F64>)
  | clear
  // It isn't shown clear, as when either limit on queries runs out.
  | undecided

pub type StoredPath {
  pub readonly waypoints: List<List<F64>>,
  // The answer for each waypoint, once it has one.
  readings: List<Reading?>,
  // Each segment that its own check showed clear. Another query may still block it.
  pub readonly segments: List<Segment?>,
}
  claim @waypoints.size >= 2
  claim @readings.size == @waypoints.size and @segments.size == @waypoints.size - 1

pub fn StoredPath.new(arm: Arm, waypoints: [List<F64>]) -> StoredPath {
  if waypoints.size < 2 { fail Problem.too_few_waypoints }
  for index, pose in waypoints {
    if arm.problem_with(pose) is some(reason) { fail Problem.bad_waypoint(index, reason) }
  }

  StoredPath {
    waypoints,
    readings: List.filled(waypoints.size, none),
    segments: List.filled(waypoints.size - 1, none),
  }
}

// Asks about each waypoint, and then along each segment.
pub fn StoredPath.survey(edit self, arm: Arm, edit budget: Budget, simulator: Simulator) {
  // The second pass asks once more about those that were silent.
  for _ in 0..2 {
    for index in 0..@waypoints.size { @read_waypoint(index, edit budget, simulator) }
  }

  for index in 0..@segments.size {
    from = @reading(index, edit budget, simulator) else continue
    to = @reading(index + 1, edit budget, simulator) else continue
    @segments[index] = check_with_second_try(arm, from, to, edit budget, simulator)
  }
}

// Returns the answer for a waypoint. If it was silent, but another query about the same pose has
// lifted its block since, it's asked about again.
pub fn StoredPath.reading(
  edit self,
  index: Size,
  edit budget: Budget,
  simulator: Simulator,
) -> Reading? {
  require index < @waypoints.size

  if not budget.is_unanswered(@waypoints[index]) { @read_waypoint(index, edit budget, simulator) }
  @readings[index]
}

// Asks about a waypoint, unless it has its answer.
fn StoredPath.read_waypoint(edit self, index: Size, edit budget: Budget, simulator: Simulator) {
  require index < @waypoints.size

  if @readings[index] is none { @readings[index] = budget.ask(@waypoints[index], simulator) }
}

// Checks a move, and once more if that ends in silence.
fn check_with_second_try(
  arm: Arm,
  from: Reading,
  to: Reading,
  edit budget: Budget,
  simulator: Simulator,
) -> Segment? {
  before = budget.effort
  first = check(arm, from, to, arm.step, edit budget, simulator)
  [silent] = budget.unanswered_since(before) else return first

  between = budget.effort
  second = check(arm, from, to, arm.step, edit budget, simulator)

  // Noisy answers lead the second check to other poses, which would leave the first one blocked.
  if budget.effort.unanswered == between.unanswered and budget.is_unanswered(silent) {
    _ = ask_once_more(arm, silent, edit budget, simulator)
  }

  second
}

// Fails if an answer that's too close contradicts those that showed its segment clear.
pub fn StoredPath.verdicts(self, arm: Arm, budget: Budget) -> List<Verdict> {
  too_close = budget.too_close(arm)
  var verdicts = List<Verdict>()
  for index in 0..@segments.size { verdicts.push(@verdict(index, arm, too_close, budget)) }
  verdicts
}

fn StoredPath.verdict(
  self,
  index: Size,
  arm: Arm,
  too_close: [Reading],
  budget: Budget,
) -> Verdict {
  require index < @segments.size

  var least: Answer? = none
  for answer in too_close {
    if not @is_on_segment(index, arm, answer.angles) { continue }

    if @segments[index] is some(segment) { segment.compare_with(arm, answer) }
    if least is some(earlier) and earlier.clearance <= answer.clearance { continue }
    least = Answer { angles: answer.angles, clearance: answer.clearance }
  }

  if least is some(answer) { return :too_close(answer) }
  for _, silence in budget.unanswered_poses {
    if @is_on_segment(index, arm, silence.angles) { return :unanswered(silence.angles) }
  }

  if @segments[index] is none { :undecided } else { :clear }
}

fn StoredPath.is_on_segment(self, index: Size, arm: Arm, pose: [F64]) -> Bool {
  require index < @segments.size

  if pose.size != arm.joints.size { panic("a pose has an angle for each joint") }
  arm.passes_through(@waypoints[index], @waypoints[index + 1], pose)
}

// Returns why a waypoint is itself blocked, if it is.
pub fn StoredPath.block_at(
  self,
  index: Size,
  too_close: [Reading],
  budget: Budget,
) -> PoseProblem? {
  require index < @waypoints.size

  pose = @waypoints[index]
  answers = too_close.filter(answer => answer.angles == pose)
  if answers.min_by(answer => answer.clearance) is some(least) {
    return PoseProblem.too_close(least.clearance)
  }

  if budget.is_unanswered(pose) { PoseProblem.unanswered } else { none }
}

// Returns the whole path, if each segment's own check showed it clear.
pub fn StoredPath.as_path(self) -> Path? {
  var segments = List<Segment>()
  for segment in @segments { segments.push(try segment) }
  Path.of(segments)
}

pub fn StoredPath.length(self) -> F64 {
  var length = 0.0
  for index in 1..@waypoints.size { length += distance(@waypoints[index - 1], @waypoints[index]) }
  length
}
