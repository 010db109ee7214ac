// The poses that the controller can store, which have each angle at a whole number of its steps.

import ./arm { Arm, Joint, is_within }

// Returns the nearest pose that's on the grid. With no resolution, every pose is.
pub fn snap(arm: Arm, take pose: List<F64>) -> List<F64> {
  proved require is_within(arm.joints, pose)
  claim is_within(arm.joints, result)

  if arm.resolution == 0.0 { return pose }

  List.filled_by(pose.size, index => snap_angle(arm.joints[index], arm.resolution, pose[index]))
}

// If the joint has no whole step within its limits, the limits win and the angle stays as it is.
fn snap_angle(joint: Joint, resolution: F64, angle: F64) -> F64 {
  nearest = (angle / resolution).round()
  angle_at(joint, resolution, nearest)
    else angle_at(joint, resolution, nearest - 1.0)
    else angle_at(joint, resolution, nearest + 1.0)
    else angle
}

// Returns the angle of this many steps, if the joint can reach it. The count is a float because it
// may be as much as 1e21.
fn angle_at(joint: Joint, resolution: F64, count: F64) -> F64? {
  // Adding 0 turns -0 into 0, which prints better.
  multiple = count * resolution + 0.0

  // Only rounding puts three steps of 0.1 past a limit of 0.3, so that limit stands for them.
  angle = multiple.clamp(joint.low, joint.high)
  if (angle - multiple).abs() <= 5e-16 * angle.abs() { angle } else { none }
}
