// The poses that the controller can store, which have each angle at a whole number of its steps.

import ./arm { Arm, Joint, is_within }

// Each angle is within rounding of a whole number of steps.
pub spec fn is_in_whole_steps(joints: [Joint], resolution: F64, pose: [F64]) -> Bool {
  opaque

  pose.size == joints.size
    and every index, joint in joints { is_multiple(joint, resolution, pose[index]) }
}

// The same, but for any joint that has no step within its limits.
pub spec fn is_on_grid(arm: Arm, pose: [F64]) -> Bool {
  opaque

  arm.resolution == 0.0
    or (pose.size == arm.joints.size and every index, joint in arm.joints {
      is_multiple(joint, arm.resolution, pose[index]) or not has_step(joint, arm.resolution)
    })
}

spec fn is_multiple(joint: Joint, resolution: F64, angle: F64) -> Bool {
  any count: F64 {
    is_whole(count) and is_within_rounding(joint, angle, count * resolution)
  }
}

// This is the size that README.md gives.
spec fn is_within_rounding(joint: Joint, angle: F64, multiple: F64) -> Bool {
  (angle - multiple).abs() <= 1e-14 * max(joint.low.abs(), joint.high.abs()) + 1e-30
}

spec fn has_step(joint: Joint, resolution: F64) -> Bool {
  any count: F64 {
    is_whole(count) and joint.low <= count * resolution <= joint.high
  }
}

spec fn is_whole(count: F64) -> Bool { count.floor() == count and count.ceil() == count }

// Returns the nearest pose that's on the grid. With no resolution, every pose is.
pub fn snap(arm: Arm, take pose: List<F64>) -> List<F64> {
  proved require is_within(arm.joints, pose)
  claim is_within(arm.joints, result) and is_on_grid(arm, result)

  if arm.resolution == 0.0 { return pose }

  List.filled_by(pose.size, index => snap_angle(arm.joints[index], arm.resolution, pose[index]))
}

// If the joint has no whole step within its limits, the limits win and the angle stays as it is.
fn snap_angle(joint: Joint, resolution: F64, angle: F64) -> F64 {
  proved require -1e12 <= joint.low <= angle <= joint.high <= 1e12, 1e-9 <= resolution <= 1e12
  claim joint.low <= result <= joint.high
  claim is_multiple(joint, resolution, result) or not has_step(joint, resolution)

  steps = angle / resolution

  // If any step is within the limits, so is the nearest on that side.
  prove every count: F64 {
    if is_whole(count) and joint.low <= count * resolution <= joint.high {
      is_in_reach(joint, steps.floor() * resolution)
        or is_in_reach(joint, steps.ceil() * resolution)
    }
  } by {
    a_neighbor_is_in_reach(joint, resolution, angle, count)
  }

  angle_at(joint, resolution, (steps + 0.5).floor())
    else angle_at(joint, resolution, steps.floor())
    else angle_at(joint, resolution, steps.ceil())
    else angle
}

// Returns the angle of this many steps, if the joint can reach it. The count is a float because it
// may be as much as 1e21.
fn angle_at(joint: Joint, resolution: F64, count: F64) -> F64? {
  proved require -1e12 <= joint.low <= joint.high <= 1e12, is_whole(count)
  claim if result is some(found) {
    joint.low <= found <= joint.high and is_multiple(joint, resolution, found)
  } else {
    not is_in_reach(joint, count * resolution)
  }

  multiple = count * resolution

  // Only rounding puts three steps of 0.1 past a limit of 0.3, so that limit stands for them.
  angle = multiple.clamp(joint.low, joint.high)

  // Adding 0 turns -0 into 0, which prints better.
  if stands_for(angle, multiple) { angle + 0.0 } else { none }
}

fn stands_for(angle: F64, multiple: F64) -> Bool {
  (angle - multiple).abs() <= 1e-15 * angle.abs() + 1e-30
}

spec fn is_in_reach(joint: Joint, multiple: F64) -> Bool {
  joint.low <= joint.high and stands_for(multiple.clamp(joint.low, joint.high), multiple)
}

proof fn a_neighbor_is_in_reach(joint: Joint, resolution: F64, angle: F64, count: F64) {
  require -1e12 <= joint.low <= angle <= joint.high <= 1e12, 1e-9 <= resolution <= 1e12
  require is_whole(count), joint.low <= count * resolution <= joint.high
  claim is_in_reach(joint, (angle / resolution).floor() * resolution)
    or is_in_reach(joint, (angle / resolution).ceil() * resolution)

  spec steps = angle / resolution
  prove joint.low / resolution <= steps <= joint.high / resolution
  if count <= steps {
    prove count.floor() <= steps.floor() <= joint.high / resolution
    prove count * resolution <= steps.floor() * resolution <= joint.high / resolution * resolution
    limit_stands_for(joint.high, resolution, steps.floor() * resolution)
  } else {
    prove joint.low / resolution <= steps.ceil() <= count.ceil()
    prove joint.low / resolution * resolution <= steps.ceil() * resolution <= count * resolution
    limit_stands_for(joint.low, resolution, steps.ceil() * resolution)
  }
}

proof fn limit_stands_for(limit: F64, resolution: F64, multiple: F64) {
  require limit.abs() <= 1e12, 1e-9 <= resolution <= 1e12

  spec rounded = limit / resolution * resolution
  claim if limit <= multiple <= rounded or rounded <= multiple <= limit {
    stands_for(limit, multiple)
  }
}
