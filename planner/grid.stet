// The poses that the controller can store, which have each angle at a whole number of its steps.
//
// Besides having its new waypoints snapped, a search or a shortening differs on a grid in just
// three ways, which are poses_recur, can_cut_anywhere and stride_of. Neither reads the resolution
// itself.

import ./arm { Arm, Joint, is_within }

// Each angle is within rounding of a whole number of steps.
pub spec fn is_in_whole_steps(joints: [Joint], resolution: F64, pose: [F64]) -> Bool {
  opaque

  pose.size == joints.size
    and every index, joint in joints { is_multiple(joint, resolution, pose[index]) }
}

pub spec fn is_on_grid(arm: Arm, pose: [F64]) -> Bool {
  opaque

  arm.resolution == 0.0 or is_in_whole_steps(arm.joints, arm.resolution, pose)
}

// Each joint has a step within its limits, so there's a pose to snap to.
pub spec fn can_snap(arm: Arm) -> Bool {
  opaque

  arm.resolution == 0.0 or every joint in arm.joints { has_step(joint, arm.resolution) }
}

spec fn is_multiple(joint: Joint, resolution: F64, angle: F64) -> Bool {
  any count: F64 {
    is_whole(count) and is_within_rounding(joint, angle, count * resolution)
  }
}

// This is the size that README.md gives.
spec fn is_within_rounding(joint: Joint, angle: F64, multiple: F64) -> Bool {
  (angle - multiple).abs() <= 1e-14 * max(joint.low.abs(), joint.high.abs()) + 1e-30
}

spec fn has_step(joint: Joint, resolution: F64) -> Bool {
  any count: F64 { is_whole(count) and is_in_reach(joint, count * resolution) }
}

spec fn is_in_reach(joint: Joint, multiple: F64) -> Bool {
  joint.low <= joint.high
    and is_within_rounding(joint, multiple.clamp(joint.low, joint.high), multiple)
}

spec fn is_whole(count: F64) -> Bool { count.floor() == count and count.ceil() == count }

// On a grid, the same poses and moves keep coming up. So a path may have a waypoint twice in a row,
// and new trees would keep taking a move that noise has ruled out.
pub fn poses_recur(arm: Arm) -> Bool { arm.resolution != 0.0 }

// Whether a shortcut may begin or end at any pose along a segment. Few of those are on a grid.
pub fn can_cut_anywhere(arm: Arm) -> Bool { arm.resolution == 0.0 }

// How far a tree grows at once. Less than a cell's diagonal could be snapped back to where it
// began.
pub fn stride_of(arm: Arm) -> F64 { max(arm.step, arm.resolution * F64(arm.joints.size).sqrt()) }

// Returns the first joint whose angle is between steps. The pose may be the wrong size.
pub fn joint_between_steps(arm: Arm, pose: [F64]) -> Int? {
  claim if result is none and arm.resolution != 0.0 and is_within(arm.joints, pose) {
    is_in_whole_steps(arm.joints, arm.resolution, pose)
  }

  if arm.resolution == 0.0 { return none }

  for index, angle in pose.first_items(arm.joints.size) {
    nearest = (angle / arm.resolution).round() * arm.resolution
    if (angle - nearest).abs() > arm.joints[index].rounding() { return index }
  }

  none
}

// One pose that's in whole steps shows that every joint has a step.
pub proof fn one_pose_shows_steps(arm: Arm, accepted: [F64]) {
  require is_within(arm.joints, accepted), is_on_grid(arm, accepted)
  claim can_snap(arm)

  if arm.resolution == 0.0 { return }

  prove every index, joint in arm.joints { has_step(joint, arm.resolution) } by {
    prove every count: F64 {
      if is_within_rounding(joint, accepted[index], count * arm.resolution) {
        is_in_reach(joint, count * arm.resolution)
      }
    } by {
      is_in_reach_if_near(joint, accepted[index], count * arm.resolution)
    }
  }
}

proof fn is_in_reach_if_near(joint: Joint, angle: F64, multiple: F64) {
  require -1e12 <= joint.low <= angle <= joint.high <= 1e12
  require is_within_rounding(joint, angle, multiple)
  claim is_in_reach(joint, multiple)

  if multiple < joint.low {
    prove 0.0 <= joint.low - multiple <= angle - multiple
  } else if multiple > joint.high {
    prove angle - multiple <= joint.high - multiple <= 0.0
  }
}

// Returns the nearest pose that's on the grid. With no resolution, every pose is.
pub fn snap(arm: Arm, take pose: List<F64>) -> List<F64> {
  proved require can_snap(arm), is_within(arm.joints, pose)
  claim is_within(arm.joints, result) and is_on_grid(arm, result)

  if arm.resolution == 0.0 { return pose }

  List.filled_by(pose.size, index => snap_angle(arm.joints[index], arm.resolution, pose[index]))
}

fn snap_angle(joint: Joint, resolution: F64, angle: F64) -> F64 {
  proved require -1e12 <= joint.low <= angle <= joint.high <= 1e12, 1e-9 <= resolution <= 1e12
  proved require has_step(joint, resolution)
  claim joint.low <= result <= joint.high
  claim is_multiple(joint, resolution, result)

  steps = angle / resolution
  (below, above) = (steps.floor(), steps.ceil())

  // If any step is in reach, so is the nearest on that side.
  prove every count: F64 {
    if is_whole(count) and is_in_reach(joint, count * resolution) {
      is_in_reach(joint, below * resolution) or is_in_reach(joint, above * resolution)
    }
  } by {
    a_neighbor_is_in_reach(joint, resolution, angle, count)
  }

  nearest = (steps + 0.5).floor()
  count = if reaches(joint, nearest * resolution, :last_digit) {
    nearest
  } else if reaches(joint, below * resolution, :last_digit) {
    below
  } else if reaches(joint, above * resolution, :last_digit) {
    above
  } else if reaches(joint, below * resolution, :rounding) {
    below
  } else {
    above
  }

  angle_at(joint, resolution, count)
}

// How far a limit may be from a step that's past it, and still stand for that step. Three steps of
// 0.1 are past a limit of 0.3 only in the last digit. A limit that's only within rounding of a step
// is for a joint that has no better one.
type Leeway = last_digit | rounding

fn reaches(joint: Joint, multiple: F64, leeway: Leeway) -> Bool {
  proved require -1e12 <= joint.low <= joint.high <= 1e12, not multiple.is_nan()
  claim if result {
    is_in_reach(joint, multiple)
  } else {
    leeway is :last_digit or not is_in_reach(joint, multiple)
  }

  angle = multiple.clamp(joint.low, joint.high)
  allowed = match leeway {
    :last_digit => 1e-15 * angle.abs()
    :rounding => joint.rounding()
  }

  prove allowed + 1e-30 <= joint.rounding() + 1e-30

  (angle - multiple).abs() <= allowed + 1e-30
}

// Returns the angle of this many steps. The count is a float because it may be as much as 1e21.
fn angle_at(joint: Joint, resolution: F64, count: F64) -> F64 {
  proved require -1e12 <= joint.low <= joint.high <= 1e12
  proved require is_whole(count), is_in_reach(joint, count * resolution)
  claim joint.low <= result <= joint.high and is_multiple(joint, resolution, result)

  multiple = count * resolution
  angle = multiple.clamp(joint.low, joint.high)
  prove is_within_rounding(joint, angle + 0.0, multiple) by {
    prove (angle + 0.0 - multiple).abs() == (angle - multiple).abs()
  }

  // Adding 0 turns -0 into 0, which prints better.
  angle + 0.0
}

proof fn last_digit_is_within_rounding(joint: Joint, angle: F64) {
  require -1e12 <= joint.low <= angle <= joint.high <= 1e12
  claim 1e-15 * angle.abs() <= joint.rounding()
}

proof fn a_neighbor_is_in_reach(joint: Joint, resolution: F64, angle: F64, count: F64) {
  require -1e12 <= joint.low <= angle <= joint.high <= 1e12, 1e-9 <= resolution <= 1e12
  require is_whole(count), is_in_reach(joint, count * resolution)
  claim is_in_reach(joint, (angle / resolution).floor() * resolution)
    or is_in_reach(joint, (angle / resolution).ceil() * resolution)

  spec steps = angle / resolution
  prove joint.low / resolution <= steps <= joint.high / resolution
  if count <= steps {
    prove count.floor() <= steps.floor() <= joint.high / resolution
    prove count * resolution <= steps.floor() * resolution <= joint.high / resolution * resolution
    limit_stands_for(joint, joint.high, resolution, steps.floor() * resolution)
    if steps.floor() * resolution < joint.low {
      prove 0.0 <= joint.low - steps.floor() * resolution <= joint.low - count * resolution
    }
  } else {
    prove joint.low / resolution <= steps.ceil() <= count.ceil()
    prove joint.low / resolution * resolution <= steps.ceil() * resolution <= count * resolution
    limit_stands_for(joint, joint.low, resolution, steps.ceil() * resolution)
    if steps.ceil() * resolution > joint.high {
      prove joint.high - count * resolution <= joint.high - steps.ceil() * resolution <= 0.0
    }
  }
}

proof fn limit_stands_for(joint: Joint, limit: F64, resolution: F64, multiple: F64) {
  require -1e12 <= joint.low <= limit <= joint.high <= 1e12, 1e-9 <= resolution <= 1e12

  spec rounded = limit / resolution * resolution
  claim if limit <= multiple <= rounded or rounded <= multiple <= limit {
    is_within_rounding(joint, limit, multiple)
  }

  last_digit_is_within_rounding(joint, limit)
}
