// The ways in which a call can fail.

// How much was asked of the simulator.
pub data Effort {
  queries: Size,
  // How many of the queries got no answer.
  unanswered: Size,
}

// Two answers that differ by more than the joints' rates allow.
pub data Contradiction {
  first_angles: List<F64>,
  first_clearance: F64,
  second_angles: List<F64>,
  second_clearance: F64,
}

// The indexes of two kept waypoints, between which a repair has no path.
pub data Gap { from: Size, to: Size, effort: Effort }

// What's wrong with the start, the goal or a waypoint.
pub type PoseProblem =
  // It doesn't have one angle for each joint.
  | wrong_size
  // The angle at this index is outside its joint's limits.
  | past_limit(Int)
  | unanswered
  // Its clearance is this, which doesn't show that the margin is kept.
  | too_close(F64)

PoseProblem is Shown {
  fn text(self) -> Text {
    match self {
      :wrong_size => "doesn't have one angle for each joint"
      :past_limit(index) => "is outside the limits of joint {index}"
      :unanswered => "got no answer from the simulator, so it counts as blocked"
      :too_close(clearance) => "has a clearance of {clearance}, too little to keep the margin"
    }
  }
}

// One of the poses that the caller gave.
pub type PoseName = start | goal | waypoint(Size)

PoseName is Shown {
  fn text(self) -> Text {
    match self {
      :start => "the start"
      :goal => "the goal"
      :waypoint(index) => "waypoint {index}"
    }
  }
}

pub fn PoseName.refused_for(self, reason: PoseProblem) -> Problem {
  match self {
    :start => :bad_start(reason)
    :goal => :bad_goal(reason)
    :waypoint(index) => :bad_waypoint(index, reason)
  }
}

pub type Problem =
  | no_joints
  // The limits of the joint at this index are out of order, or it has a number that isn't usable.
  | bad_joint(Int)
  | bad_margin
  | bad_accuracy
  | bad_budget
  | bad_start(PoseProblem)
  | bad_goal(PoseProblem)
  // The queries ran out. That doesn't show that there's no path.
  | not_found(Effort)
  // The rates or the accuracy are too low, or the scene moved, so nothing can be shown clear.
  | bounds_broken(Contradiction)
  | too_few_waypoints
  // The waypoint at this index has the wrong size, or is past a limit.
  | bad_waypoint(Size, PoseProblem)
  // No waypoint has this index.
  | bad_fixed_index(Int)
  // The waypoint at this index is too close or unanswered, and can't be dropped.
  | fixed_waypoint_blocked(Size, PoseProblem)
  // A repair's queries ran out. This is the first stretch that has no path.
  | no_detour(Gap)
  | bad_resolution
  // This pose's angle for the joint at this index isn't a whole multiple of the resolution.
  | between_steps(PoseName, Int)

Problem is Shown {
  fn text(self) -> Text {
    match self {
      :no_joints => "the arm has no joints"
      :bad_joint(index) =>
        "joint {index} needs -1e12 <= low <= high <= 1e12, and a rate from 0 to 1e12"
      :bad_margin => "the margin has to be from 0 to 1e12"
      :bad_accuracy => "the accuracy has to be from 0 to 1e12"
      :bad_budget => "max_queries has to be at least 2, and no other count can be negative"
      :bad_start(problem) => "the start {problem}"
      :bad_goal(problem) => "the goal {problem}"
      :not_found(effort) => "no path was found in {effort.queries} queries (max_queries), "
        + "of which {effort.unanswered} got no answer"
      :bounds_broken(found) =>
        "the clearance is {found.first_clearance} at {found.first_angles} and "
          + "{found.second_clearance} at {found.second_angles}, which the rates don't allow"
      :too_few_waypoints => "a path needs at least two waypoints"
      :bad_waypoint(index, problem) => "waypoint {index} {problem}"
      :bad_fixed_index(index) =>
        "index {index} is listed as fixed, but the path has no such waypoint"
      :fixed_waypoint_blocked(index, problem) => "waypoint {index} is fixed, but {problem}"
      :no_detour(gap) => "no path was found between waypoints {gap.from} and {gap.to} in "
        + "{gap.effort.queries} queries (max_queries), "
        + "of which {gap.effort.unanswered} got no answer"
      :bad_resolution => "the resolution has to be 0, or from 1e-9 to 1e12"
      :between_steps(pose, joint) => "{pose} is between steps in joint {joint}"
    }
  }
}
