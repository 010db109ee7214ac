import random
import ./arm { pose_between }

test "sorting finds just the poses on a move that trying each one would, in any units" (seed: u64) {
  var rng = random.new(seed)
  (scale, count) = (each(1e-300, 1.0, 1e11), each(1, 2, 7))
  joint = Joint { low: each(-2.0, 1.999) * scale, high: 2.0 * scale, rate: 1.0 }
  arm = Arm.new(List.filled(count, joint), 0.0, 0.0)
  from = arm.random_pose(edit rng)
  to = each(from, arm.random_pose(edit rng))

  // Most are about as far from the move or its ends as rounding allows.
  var poses = List.filled_by(10, _ => arm.random_pose(edit rng))
  for _ in 0..30 {
    poses.push(pose_between(from, to, [0.0, 1.0, rng.float()][rng.below(3)]).map(angle => {
      (angle + 2.4 * (rng.float() - 0.5) * joint.rounding()).clamp(joint.low, joint.high)
    }))
  }

  poses += [to, from, to]
  var lookup = SortedPoses.of(arm, poses[..20])
  lookup.append(arm, poses[20..])
  expect lookup.all_on(arm, from, to).map(number => Int(number))
    == List.filled_by(poses.size, at => at).filter(at => arm.passes_through(from, to, poses[at]))
  for pose in poses {
    expect SortedPoses.of(arm, [pose]).has_any_on(arm, from, to)
      == arm.passes_through(from, to, pose)
  }
}
