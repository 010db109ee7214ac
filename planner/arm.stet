// The arm as the planner knows it: its joints' limits, and how fast they can change the clearance.
// A pose is a list with an angle for each joint.

import random
import ./problem { PoseProblem, Problem }

pub data Joint {
  // The lowest angle that the joint may have.
  low: F64,
  // The highest angle that it may have.
  high: F64,
  // Turning just this joint by d changes the clearance by at most `rate * d`, in any pose.
  rate: F64,
}

// Larger numbers are refused, so that no sum or product of them can overflow.
const largest = 1e12

const finest_resolution = 1e-9

// The share of a clearance's calculation that's set aside for floating-point error. An operation
// loses at most 2^-53 of it. segment/margin.stet proves that this is enough for a thousand joints.
const float_allowance_share = 1e-9

// README.md's "within rounding" means within this share of a joint's largest angle. Working out a
// pose along a line takes it off that line by less.
const rounding_share = 1e-14

// A step is this share of the distance between the two most distant poses.
const step_share = 0.05

pub type Arm {
  pub readonly joints: List<Joint>,
  // An answer shows that the margin is kept only if it's above this.
  pub readonly needed: F64,
  // How much two answers may differ beyond what the rates allow.
  pub readonly noise: F64,
  // The furthest that a tree grows at once, unless the resolution is too coarse for that.
  pub readonly step: F64,
  // The size of the controller's steps, or 0 if it can store any angle.
  pub readonly resolution: F64 = 0.0,
}
  claim @resolution == 0.0 or finest_resolution <= @resolution <= largest
  claim @joints.size >= 1 and not @step < 0.0
  claim every joint in @joints { -largest <= joint.low <= joint.high <= largest }

pub spec fn is_within(joints: [Joint], pose: [F64]) -> Bool {
  pose.size == joints.size
    and every index in 0..joints.size { joints[index].low <= pose[index] <= joints[index].high }
}

// What the rates allow between two poses: the sum, over every joint, of its rate times its turn.
pub spec fn allowed_change(joints: [Joint], from: [F64], to: [F64]) -> F64 {
  allowed_by_first(joints.size, joints, from, to)
}

pub spec fn allowed_by_first(count: Int, joints: [Joint], from: [F64], to: [F64]) -> F64 {
  if not 1 <= count <= min(joints.size, min(from.size, to.size)) { return 0.0 }

  last = count - 1
  allowed_by_first(last, joints, from, to) + joints[last].rate * (to[last] - from[last]).abs()
}

// The Euclidean distance between two poses, with every joint weighted alike.
pub spec fn euclidean(from: [F64], to: [F64]) -> F64 {
  squares_of_first(from.size, from, to).sqrt()
}

spec fn squares_of_first(count: Int, from: [F64], to: [F64]) -> F64 {
  if not 1 <= count <= min(from.size, to.size) { return 0.0 }

  turn = to[count - 1] - from[count - 1]
  squares_of_first(count - 1, from, to) + turn * turn
}

// The sum, over the first joints, of each one's rate times its largest angle.
pub spec fn sweep_of_first(count: Int, joints: [Joint]) -> F64 {
  if not 1 <= count <= joints.size { return 0.0 }

  joint = joints[count - 1]
  sweep_of_first(count - 1, joints) + joint.rate * max(joint.low.abs(), joint.high.abs())
}

// What's set aside for floating-point error, as NOTES.md gives it.
pub spec fn float_allowance(joints: [Joint], margin: F64, accuracy: F64) -> F64 {
  1e-9 * (margin + accuracy + sweep_of_first(joints.size, joints))
}

pub spec fn are_usable(joints: [Joint]) -> Bool {
  joints.size >= 1 and every joint in joints {
    -1e12 <= joint.low <= joint.high <= 1e12 and 0.0 <= joint.rate <= 1e12
  }
}

// `margin` is the clearance to keep, and `accuracy` is how far off the simulator's answers may be.
pub fn Arm.new(joints: [Joint], margin: F64, accuracy: F64) -> Arm {
  claim if succeeds {
    identical(result.joints, joints) and result.needed >= margin + accuracy
  }

  claim succeeds == (are_usable(joints) and 0.0 <= margin <= 1e12 and 0.0 <= accuracy <= 1e12)

  spec doubt = accuracy + float_allowance(joints, margin, accuracy)
  claim if succeeds {
    identical(result.needed, margin + doubt) and identical(result.noise, 2.0 * doubt)
  }

  if joints.is_empty() { fail Problem.no_joints }
  if joints.find_where(joint => not joint.is_usable()) is some(index) {
    fail Problem.bad_joint(index)
  }

  if not 0.0 <= margin <= largest { fail Problem.bad_margin }
  if not 0.0 <= accuracy <= largest { fail Problem.bad_accuracy }

  sweep = joints.sum(joint => joint.rate * max(joint.low.abs(), joint.high.abs()))
  allowance = accuracy + float_allowance_share * (margin + accuracy + sweep)
  diagonal = distance(joints.map(joint => joint.low), joints.map(joint => joint.high))
  Arm { joints, needed: margin + allowance, noise: 2.0 * allowance, step: step_share * diagonal }
}

pub fn Arm.with_resolution(self, resolution: F64) -> Arm {
  claim succeeds == (resolution == 0.0 or 1e-9 <= resolution <= 1e12)

  if resolution != 0.0 and not finest_resolution <= resolution <= largest {
    fail Problem.bad_resolution
  }

  Arm { ..self, resolution }
}

fn Joint.is_usable(self) -> Bool {
  -largest <= @low <= @high <= largest and 0.0 <= @rate <= largest
}

// Two of the joint's angles are within rounding of each other if they differ by no more than this.
pub fn Joint.rounding(self) -> F64 { rounding_share * max(@low.abs(), @high.abs()) }

// Returns the least and the greatest angle that could count as on a move between these two.
pub fn Joint.span(self, from: F64, to: F64) -> (F64, F64) {
  // This is quicker than min and max, which allow for NaN.
  (lesser, greater) = if from < to { (from, to) } else { (to, from) }
  (lesser - 2.0 * @rounding(), greater + 2.0 * @rounding())
}

pub spec fn is_in_span(joints: [Joint], from: [F64], to: [F64], pose: [F64]) -> Bool {
  from.size == joints.size
    and to.size == joints.size
    and pose.size == joints.size
    and every index, joint in joints {
      joint.span(from[index], to[index]).0 <= pose[index] <= joint.span(from[index], to[index]).1
    }
}

// A tie isn't clear, since a simulator may answer 0 for a collision, and the margin may be 0.
pub fn Arm.is_clear(self, clearance: F64) -> Bool { clearance > @needed }

// Returns the first joint that the pose puts outside its limits.
pub fn Arm.joint_past_limit(self, pose: [F64]) -> Int? {
  require pose.size == @joints.size
  claim (result is none) == is_within(@joints, pose)
  claim if result is some(past) {
    0 <= past < @joints.size and not @joints[past].low <= pose[past] <= @joints[past].high
  }

  for index, joint in @joints {
    if not joint.low <= pose[index] <= joint.high { return index }
  }

  none
}

// Returns why the arm can't take a pose that the caller gave, if it can't.
pub fn Arm.problem_with(self, pose: [F64]) -> PoseProblem? {
  claim (result is none) == is_within(@joints, pose)

  if pose.size != @joints.size { return PoseProblem.wrong_size }
  @joint_past_limit(pose).map(index => PoseProblem.past_limit(index))
}

// Returns the most that the clearance can change along the straight line between two poses.
pub fn Arm.greatest_change(self, from: [F64], to: [F64]) -> F64 {
  require from.size == @joints.size, to.size == @joints.size
  claim identical(result, allowed_change(@joints, from, to))

  var change = 0.0
  for index, joint in @joints { change += joint.rate * (to[index] - from[index]).abs() }
  change
}

// Returns whether a pose is on the straight move between two others, give or take rounding.
pub fn Arm.passes_through(self, from: [F64], to: [F64], pose: [F64]) -> Bool {
  require from.size == @joints.size, to.size == @joints.size, pose.size == @joints.size
  claim if result { is_in_span(@joints, from, to, pose) }

  // Each joint narrows down the fractions of the move at which the arm could be at the pose.
  var earliest = 0.0, latest = 1.0
  for index, joint in @joints {
    (least, greatest) = joint.span(from[index], to[index])
    if not least <= pose[index] <= greatest { return false }

    rounding = joint.rounding()
    (turn, offset) = (to[index] - from[index], pose[index] - from[index])
    if turn == 0.0 {
      if offset.abs() > rounding { return false }
      continue
    }

    (first, second) = ((offset - rounding) / turn, (offset + rounding) / turn)
    earliest = max(earliest, min(first, second))
    latest = min(latest, max(first, second))
    if earliest > latest { return false }
  }

  true
}

// The arm is at this pose at some point of the move between two others.
pub spec fn is_on_move(arm: Arm, from: [F64], to: [F64], pose: [F64]) -> Bool {
  from.size == arm.joints.size
    and to.size == arm.joints.size
    and pose.size == arm.joints.size
    and arm.passes_through(from, to, pose)
}

// As passes_through, for a pose from the record of queries, whose size isn't proved.
pub fn is_on(arm: Arm, from: [F64], to: [F64], pose: [F64]) -> Bool {
  require from.size == arm.joints.size, to.size == arm.joints.size
  claim result == is_on_move(arm, from, to, pose)

  if pose.size != arm.joints.size { panic("a pose has an angle for each joint") }
  arm.passes_through(from, to, pose)
}

// Returns whether two poses differ by no more than rounding, as 0.3 and three steps of 0.1 do.
pub fn Arm.are_same(self, first: [F64], second: [F64]) -> Bool {
  require first.size == @joints.size, second.size == @joints.size

  @passes_through(first, first, second)
}

pub fn Arm.random_pose(self, edit rng: random.Rng) -> List<F64> {
  claim is_within(@joints, result)

  @joints.map(joint => angle_between(joint.low, joint.high, rng.float()))
}

pub fn distance(from: [F64], to: [F64]) -> F64 {
  require from.size == to.size
  claim identical(result, euclidean(from, to))

  squared_distance(from, to).sqrt()
}

pub fn squared_distance(from: [F64], to: [F64]) -> F64 {
  require from.size == to.size
  claim identical(result, squares_of_first(from.size, from, to))

  var squares = 0.0
  for index, angle in from { squares += (to[index] - angle) * (to[index] - angle) }
  squares
}

// Returns the pose that's a fraction of the way along the straight line between two others.
pub fn pose_between(from: [F64], to: [F64], fraction: F64) -> List<F64> {
  require from.size == to.size
  claim result.size == from.size
  claim every index in 0..from.size {
    identical(result[index], angle_between(from[index], to[index], fraction))
  }

  List.filled_by(from.size, index => angle_between(from[index], to[index], fraction))
}

// The clamp keeps rounding from taking an angle past an end, which may be a joint's limit.
pub fn angle_between(from: F64, to: F64, fraction: F64) -> F64 {
  claim if -largest <= from <= largest and -largest <= to <= largest and 0.0 <= fraction <= 1.0 {
    from <= result <= to or to <= result <= from
  }

  // For any angle that a real joint has, rounding moves it very little from the line.
  claim if from.abs() <= 100.0 and to.abs() <= 100.0 and 0.0 <= fraction <= 1.0 {
    (result - (from * (1.0 - fraction) + to * fraction)).abs() <= 1e-12
  }

  (from + (to - from) * fraction).clamp(min(from, to), max(from, to))
}
