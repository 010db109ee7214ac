// Bounds what rounding can do to the change in clearance along a line. There's no code here, only
// lemmas. The parts have the steps: one for a single joint, and one for the sum over all of them.

part rounding/joint, rounding/sums

import ./arm { Joint, allowed_by_first, allowed_change, angle_between, is_within, sweep_of_first }

// A joint's largest angle, which is what its rounding errors grow with.
pub spec fn extent(joint: Joint) -> F64 { max(joint.low.abs(), joint.high.abs()) }

// The arms that these lemmas cover. The prover can't follow a wider range of angles at once.
pub spec fn are_ordinary(joints: [Joint]) -> Bool {
  joints.size <= 1000 and every joint in joints { is_ordinary(joint) }
}

pub spec fn is_ordinary(joint: Joint) -> Bool {
  0.0 <= joint.rate <= 1e12 and (extent(joint) == 0.0 or 1e-6 <= extent(joint) <= 1e9)
}

// The pose is this fraction of the way between two others, give or take rounding.
pub spec fn is_on_line(joints: [Joint], pose: [F64], from: [F64], to: [F64], at: F64) -> Bool {
  pose.size == joints.size
    and from.size == joints.size
    and to.size == joints.size
    and every index, joint in joints { is_near(joint, pose[index], from[index], to[index], at) }
}

pub spec fn is_near(joint: Joint, angle: F64, from: F64, to: F64, at: F64) -> Bool {
  opaque

  joint.low <= angle <= joint.high
    and joint.low <= from <= joint.high
    and joint.low <= to <= joint.high
    and 0.0 <= at <= 1.0
    and (angle - (from + (to - from) * at)).abs() <= 1e-14 * extent(joint)
}

pub proof fn ends_are_on_line(joints: [Joint], from: [F64], to: [F64]) {
  require are_ordinary(joints), is_within(joints, from), is_within(joints, to)
  claim is_on_line(joints, from, from, to, 0.0), is_on_line(joints, to, from, to, 1.0)

  prove every index, joint in joints {
    is_near(joint, from[index], from[index], to[index], 0.0)
      and is_near(joint, to[index], from[index], to[index], 1.0)
  } by {
    angles_are_near(joint, from[index], to[index], 0.0)
  }
}

pub proof fn between_is_on_line(joints: [Joint], pose: [F64], from: [F64], to: [F64], at: F64) {
  require are_ordinary(joints), is_within(joints, from), is_within(joints, to), 0.0 <= at <= 1.0
  require pose.size == joints.size,
    every index in 0..joints.size {
      identical(pose[index], angle_between(from[index], to[index], at))
    }

  claim is_on_line(joints, pose, from, to, at)

  prove every index, joint in joints {
    is_near(joint, pose[index], from[index], to[index], at)
  } by {
    angles_are_near(joint, from[index], to[index], at)
  }
}

// A pose, and how far along some line it is.
pub spec data Mark { pose: [F64], at: F64 }

// `start` and `end` mark a part of a line, and `other` is on that part. If it's within a share of
// the line from `asked`, the rates allow only that share of the line's change between the two, plus
// a tenth of the allowance for floating-point error.
pub proof fn change_is_in_proportion(
  joints: [Joint],
  from: [F64],
  to: [F64],
  asked: Mark,
  start: Mark,
  end: Mark,
  other: Mark,
  apart: F64,
) {
  require are_ordinary(joints), is_on_line(joints, asked.pose, from, to, asked.at)
  require is_on_line(joints, start.pose, from, to, start.at)
  require is_on_line(joints, end.pose, from, to, end.at), start.at <= end.at
  require is_on_line(joints, other.pose, start.pose, end.pose, other.at)
  require -apart <= angle_between(start.at, end.at, other.at) - asked.at <= apart,
    0.0 <= apart <= 2.0

  spec whole = allowed_change(joints, from, to)
  spec sweep = sweep_of_first(joints.size, joints)
  claim 0.0 <= sweep <= 1e25, 0.0 <= whole <= 4.0 * sweep + 1e-35
  claim 0.0
    <= allowed_change(joints, asked.pose, other.pose)
    <= apart * whole + 1e-10 * sweep + 1e-35

  prove every index, joint in joints {
    terms_for(joint, from[index], to[index], asked.pose[index], other.pose[index]).is_bounded(apart)
  } by {
    joint_is_bounded(
      joint,
      from[index],
      to[index],
      asked.angle(index),
      start.angle(index),
      end.angle(index),
      other.angle(index),
      apart,
    )
  }

  sums_are_bounded(joints.size, joints, from, to, asked.pose, other.pose, apart)
}

spec fn Mark.angle(self, index: Int) -> Point {
  Point { angle: @pose.get(index) else 0.0, at: @at }
}
