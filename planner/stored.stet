// The caller's own path, and what this call's queries show about it.

import ./arm { Arm, is_on_move, is_within }
import ./blocks { Blocks, too_close_on }
import ./lookup { Move, method_for }
import ./path { Path, is_unblocked, length_along, length_through }
import ./problem { PoseProblem, Problem }
import ./refusal { is_acceptable, refusal_of }
import ./segment { Segment, show_clear }
import ./simulator { Budget, Reading, Simulator, ask_once_more }

// A pose, and what the simulator answered there.
pub data Answer { angles: List<F64>, clearance: F64 }

// A segment's verdict is the first of these that applies.
pub type Verdict =
  // This is the least of the answers for poses on it, ends included, and the earliest on a tie.
  | too_close(Answer)
  // The latest query about this pose on it got no answer.
  | unanswered(List<F64>)
  | clear
  // It isn't shown clear, as when either limit on queries runs out.
  | undecided

pub type StoredPath {
  pub readonly waypoints: List<List<F64>>,
  // The answer for each waypoint, once it has one.
  readings: List<Reading?>,
  // Each segment that its own check showed clear. Another query may still block it.
  pub readonly segments: List<Segment?>,
}
  claim @waypoints.size >= 2 and every pose in @waypoints { pose.size == @waypoints[0].size }
  claim @readings.size == @waypoints.size and @segments.size == @waypoints.size - 1

// The waypoints are within the limits, and each answer and segment belongs where it's kept.
pub spec fn StoredPath.is_sound(self, arm: Arm) -> Bool {
  (every pose in @waypoints { is_within(arm.joints, pose) })
    and (every index, reading in @readings {
      if reading is some(answer) { identical(answer.angles, @waypoints[index]) }
    })
    and every index, shown in @segments {
      if shown is some(segment) {
        segment.is_shown_clear(arm)
          and identical(segment.start().angles, @waypoints[index])
          and identical(segment.end().angles, @waypoints[index + 1])
      }
    }
}

// The arm is at this pose at some point between the waypoint at this index and the next.
pub spec fn StoredPath.visits(self, index: Int, arm: Arm, pose: [F64]) -> Bool {
  opaque

  0 <= index < @segments.size
    and pose.size == arm.joints.size
    and @waypoints[index].size == arm.joints.size
    and @waypoints[index + 1].size == arm.joints.size
    and arm.passes_through(@waypoints[index], @waypoints[index + 1], pose)
}

// The segment at this index was shown clear, and no query has blocked it.
pub spec fn StoredPath.is_clear(self, index: Int, arm: Arm, budget: Budget) -> Bool {
  0 <= index < @segments.size
    and @segments[index] is some(segment)
    and is_unblocked(segment, arm, budget)
}

// The waypoint at this index, or a pose within rounding of it, is too close or unanswered.
pub spec fn StoredPath.is_blocked(self, index: Int, arm: Arm, budget: Budget) -> Bool {
  0 <= index < @waypoints.size
    and ((any _, silence in budget.unanswered_poses {
      is_at(arm, @waypoints[index], silence.angles)
    })
      or any answer in budget.answers {
        not answer.clearance > arm.needed and is_at(arm, @waypoints[index], answer.angles)
      })
}

spec fn is_at(arm: Arm, waypoint: [F64], pose: [F64]) -> Bool {
  is_on_move(arm, waypoint, waypoint, pose)
}

// The verdict is the first that applies to the segment at this index, and names a pose that shows
// it.
pub spec fn StoredPath.deserves(
  self,
  index: Int,
  verdict: Verdict,
  arm: Arm,
  budget: Budget,
) -> Bool {
  spec was_too_close = any answer in budget.answers {
    not answer.clearance > arm.needed and @visits(index, arm, answer.angles)
  }

  spec is_silent = any _, silence in budget.unanswered_poses { @visits(index, arm, silence.angles) }

  0 <= index < @segments.size and match verdict {
    :too_close(least) => not least.clearance > arm.needed
      and @visits(index, arm, least.angles)
      and (any answer in budget.answers {
        identical(answer.angles, least.angles) and identical(answer.clearance, least.clearance)
      })
      and every answer in budget.answers {
        not (answer.clearance < least.clearance and @visits(index, arm, answer.angles))
      }
    :unanswered(pose) =>
      not was_too_close and @visits(index, arm, pose) and budget.is_unanswered(pose)
    :clear => not was_too_close and not is_silent and @segments[index] is not none
    :undecided => not was_too_close and not is_silent and @segments[index] is none
  }
}

pub fn StoredPath.new(arm: Arm, waypoints: [List<F64>]) -> StoredPath {
  claim succeeds == (waypoints.size >= 2 and every pose in waypoints { is_acceptable(arm, pose) })
  claim if succeeds {
    identical(result.waypoints, waypoints) and result.is_sound(arm)
  }

  if waypoints.size < 2 { fail Problem.too_few_waypoints }
  for index, pose in waypoints {
    if refusal_of(arm, pose, :waypoint(index)) is some(refusal) { fail refusal }
  }

  StoredPath {
    waypoints,
    readings: List.filled(waypoints.size, none),
    segments: List.filled(waypoints.size - 1, none),
  }
}

// Asks about each waypoint, and then along each segment.
pub fn StoredPath.survey(edit self, arm: Arm, edit budget: Budget, simulator: Simulator) {
  proved require @is_sound(arm)
  claim if succeeds { @is_sound(arm) }

  // The second pass asks once more about those that were silent.
  for _ in 0..2 {
    invariant @is_sound(arm)

    for index in 0..@waypoints.size {
      invariant @is_sound(arm)

      @read_waypoint(index, edit budget, simulator)
    }
  }

  for index in 0..@segments.size {
    invariant @is_sound(arm)

    from = @reading(index, edit budget, simulator) else continue
    to = @reading(index + 1, edit budget, simulator) else continue
    @segments[index] = show_clear_in_two_tries(arm, from, to, edit budget, simulator)
  }
}

// Returns the answer for a waypoint. If it was silent, but another query about the same pose has
// lifted its block since, it's asked about again.
pub fn StoredPath.reading(
  edit self,
  index: Size,
  edit budget: Budget,
  simulator: Simulator,
) -> Reading? {
  require index < @waypoints.size
  claim every arm: Arm {
    if (old self).is_sound(arm) {
      @is_sound(arm) and if result is some(answer) { identical(answer.angles, @waypoints[index]) }
    }
  }

  if not budget.is_unanswered(@waypoints[index]) { @read_waypoint(index, edit budget, simulator) }
  @readings[index]
}

// Asks about a waypoint, unless it has its answer.
fn StoredPath.read_waypoint(edit self, index: Size, edit budget: Budget, simulator: Simulator) {
  require index < @waypoints.size
  claim every arm: Arm {
    if (old self).is_sound(arm) { @is_sound(arm) }
  }

  if @readings[index] is none { @readings[index] = budget.ask(@waypoints[index], simulator) }
}

// The second try is made only if the first ends in silence.
fn show_clear_in_two_tries(
  arm: Arm,
  from: Reading,
  to: Reading,
  edit budget: Budget,
  simulator: Simulator,
) -> Segment? {
  proved require is_within(arm.joints, from.angles), is_within(arm.joints, to.angles)
  claim if succeeds and result is some(segment) {
    segment.is_shown_clear(arm)
      and identical(segment.start(), from)
      and identical(segment.end(), to)
  }

  before = budget.effort
  first = show_clear(arm, from, to, arm.step, edit budget, simulator)
  [dropped] = budget.unanswered_since(before) else return first
  silent = copy dropped

  between = budget.effort
  second = show_clear(arm, from, to, arm.step, edit budget, simulator)

  // Noisy answers lead the second check to other poses, which would leave the first one blocked.
  if budget.effort.unanswered == between.unanswered and budget.is_unanswered(silent) {
    _ = ask_once_more(arm, silent, edit budget, simulator)
  }

  second
}

// Fails if an answer that's too close contradicts those that showed its segment clear.
pub fn StoredPath.verdicts(self, arm: Arm, budget: Budget) -> List<Verdict> {
  proved require @is_sound(arm)
  claim if succeeds {
    result.size == @segments.size
      and every index, verdict in result { @deserves(index, verdict, arm, budget) }
  }

  blocks = Blocks.of(arm, budget, method_for(@segments.size))
  var verdicts = List<Verdict>()
  for index in 0..@segments.size { verdicts.push(@verdict(index, arm, blocks, budget)) }
  verdicts
}

fn StoredPath.verdict(self, index: Size, arm: Arm, blocks: Blocks, budget: Budget) -> Verdict {
  require index < @segments.size
  proved require @is_sound(arm), blocks.are_from(arm, budget)
  claim if succeeds { @deserves(index, result, arm, budget) }

  (from, to) = (@waypoints[index], @waypoints[index + 1])
  match take blocks.on(arm, from, to) {
    some(:too_close(found)) => {
      if @segments[index] is some(segment) {
        expect_no_contradiction(segment, arm, found.least_by_pose, budget)
      }

      :too_close(Answer { angles: found.least.angles, clearance: found.least.clearance })
    }
    some(:unanswered(pose)) => :unanswered(pose)
    none => if @segments[index] is none { :undecided } else { :clear }
  }
}

// Fails with the earliest answer that's too close on a segment and contradicts it.
fn expect_no_contradiction(segment: Segment, arm: Arm, least_by_pose: [Reading], budget: Budget) {
  proved require segment.is_shown_clear(arm)
  proved require every answer in least_by_pose { answer.angles.size == arm.joints.size }

  // If a pose's least answer agrees then so do the rest, and there's no need to look for them.
  if least_by_pose.all(least => segment.agrees_with(arm, least)) { return }

  move = Move { from: segment.start().angles, to: segment.end().angles }
  for answer in too_close_on(arm, [move], budget.answers) { segment.expect_agreement(arm, answer) }
}

// Returns why a waypoint is blocked, if it is.
pub fn StoredPath.block_at(self, index: Size, arm: Arm, blocks: Blocks) -> PoseProblem? {
  require index < @waypoints.size
  proved require @is_sound(arm)
  claim every budget: Budget {
    if blocks.are_from(arm, budget) { (result is not none) == @is_blocked(index, arm, budget) }
  }

  match try blocks.on(arm, @waypoints[index], @waypoints[index]) {
    :too_close(found) => PoseProblem.too_close(found.least.clearance)
    :unanswered(_) => PoseProblem.unanswered
  }
}

// Returns the whole path, if each segment's own check showed it clear.
pub fn StoredPath.as_path(self) -> Path? {
  claim (result is not none) == every shown in @segments { shown is not none }
  claim if result is some(path) {
    path.segments.size == @segments.size
      and every index, segment in path.segments { identical(@segments[index], some(segment)) }
  }

  var segments = List<Segment>()
  for segment in @segments { segments.push(try segment) }
  Path.of(segments)
}

pub fn StoredPath.length(self) -> F64 {
  claim identical(result, length_through(@waypoints))

  length_along(@waypoints)
}
