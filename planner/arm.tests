const shoulder = Joint { low: -1.0, high: 2.0, rate: 0.5 }
const elbow = Joint { low: 0.0, high: 4.0, rate: 0.25 }

test "an arm needs joints with limits in order and usable numbers" {
  expect Arm.new([], 0.0, 0.0) fails :no_joints
  expect Arm.new([Joint { low: 1.0, high: 1.0, rate: 0.0 }], 0.0, 0.0) succeeds
  expect Arm.new([shoulder, Joint { ..elbow, low: 5.0 }], 0.0, 0.0) fails :bad_joint(1)

  bad = each(F64.nan(), F64.infinity(), -F64.infinity(), 2e12, -2e12)
  expect Arm.new([Joint { ..elbow, low: bad }], 0.0, 0.0) fails :bad_joint(0)
  expect Arm.new([Joint { ..elbow, high: bad }], 0.0, 0.0) fails :bad_joint(0)
}

test "a rate, a margin or an accuracy can't be negative, huge or NaN" {
  bad = each(-0.001, 2e12, F64.infinity(), F64.nan())
  expect Arm.new([Joint { ..elbow, rate: bad }], 0.0, 0.0) fails :bad_joint(0)
  expect Arm.new([elbow], bad, 0.0) fails :bad_margin
  expect Arm.new([elbow], 0.0, bad) fails :bad_accuracy
}

test "an answer has to beat the margin by the accuracy, and an allowance for floating-point error" {
  arm = Arm.new([shoulder, elbow], 0.25, 0.125)
  expect 0.375 < arm.needed < 0.37500001
  expect 0.25 < arm.noise < 0.25000001
}

test "the allowance for floating-point error grows with each joint's rate and its largest angle" {
  far = Joint { low: -4e6, high: 1e6, rate: 500.0 }
  expect Arm.new([far], 0.0, 0.0).needed.is_near(2.0, 1e-12)
  expect Arm.new([Joint { ..far, low: -1e6, high: 4e6 }], 0.0, 0.0).needed.is_near(2.0, 1e-12)
  expect Arm.new([far; 20], 0.0, 0.0).needed.is_near(40.0, 1e-12)
  expect Arm.new([far; 20], 0.0, 0.0).noise.is_near(80.0, 1e-12)
}

test "a pose may be on a limit but not past it" {
  arm = Arm.new([shoulder, elbow], 0.0, 0.0)
  expect arm.joint_past_limit([-1.0, 4.0]) is none
  expect arm.joint_past_limit([-1.0000000000000002, 4.0]) == 0
  expect arm.joint_past_limit([2.0, 4.000000000000001]) == 1
  expect arm.joint_past_limit([0.0, F64.nan()]) == 1
}

test "each joint adds to the change in clearance, whichever way it turns" {
  arm = Arm.new([shoulder, elbow], 0.0, 0.0)
  expect arm.greatest_change([1.0, 0.0], [-1.0, 2.0]) == 1.5
}

test "no joint of a long arm is left out of the change in clearance" {
  count = each(1..=40)
  arm = Arm.new(List.filled_by(count, index => Joint { ..elbow, rate: F64(1 << index) }), 0.0, 0.0)
  expect arm.greatest_change(List.filled(count, 1.0), List.filled(count, 0.0))
    == F64((1 << count) - 1)
}

test "distances are Euclidean" {
  expect distance([1.0, 5.0], [4.0, 1.0]) == 5.0
  expect Arm.new([shoulder, elbow], 0.0, 0.0).step == 5.0 / 20.0
}

test "no joint of a long arm is left out of a distance" {
  count = each(1..=40)
  expect distance(List.filled(count, 1.0), List.filled(count, 3.0)) == F64(4 * count).sqrt()
}

test "a pose between two others is on the line, and isn't rounded past its end" {
  expect pose_between([0.0, 4.0], [2.0, 0.0], 0.25) == [0.5, 3.0]
  expect -1.0 + (0.1 - -1.0) > 0.1
  expect angle_between(-1.0, 0.1, 1.0) == 0.1
}

test "a move passes through its ends and the poses between them, and no others" {
  arm = Arm.new([shoulder, elbow], 0.0, 0.0)
  (from, to) = ([1.0, 1.0], [0.0, 3.0])
  expect arm.passes_through(from, to, each(from, [0.75, 1.5], to))
  expect not arm.passes_through(from, to, each([1.25, 0.5], [-0.25, 3.5], [0.75, 1.5 + 1e-12]))
  expect arm.passes_through(from, from, from) and not arm.passes_through(from, from, to)
}

test "rounding doesn't take a pose off any part of its line, in any units" (seed: u64) {
  scale = each(1e-300, 1.0, 1e11)
  arm = Arm.new(
    [Joint { low: each(-2.0, 1.999) * scale, high: 2.0 * scale, rate: 1.0 }; 5],
    0.0,
    0.0,
  )
  var rng = random.new(seed)
  (from, to) = (arm.random_pose(edit rng), arm.random_pose(edit rng))
  poses = List.filled_by(3, _ => rng.float()).sorted().map(at => pose_between(from, to, at))
  expect arm.passes_through(from, to, poses[1])
  expect arm.passes_through(poses[2], poses[0], poses[1])
}

test "random poses are within the limits" (seed: u64) {
  arm = Arm.new([shoulder, elbow], 0.0, 0.0)
  var rng = random.new(seed)
  expect arm.joint_past_limit(arm.random_pose(edit rng)) is none
}

test "random poses reach both ends of each joint's range" {
  arm = Arm.new([shoulder, elbow], 0.0, 0.0)
  var rng = random.new(0)
  poses = List.filled_by(1000, _ => arm.random_pose(edit rng))
  for index, joint in arm.joints {
    expect poses.any(pose => pose[index] < joint.low + 0.05)
    expect poses.any(pose => pose[index] > joint.high - 0.05)
  }
}
