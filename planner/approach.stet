// Gets a search round a blocked pose that crowds one of its ends.
//
// A pose that's only just beyond rounding of an end doesn't block that end, but it's on every move
// that reaches the end from its side. In open space the trees would take the same side every time,
// so each path that they found would be ruled out.

import ./arm { Arm }
import ./avoided { Avoided }
import ./simulator { Budget }

// How a tree heads for the other: from its nearest node, or from a node that's not its root.
pub type Approach = straight | from_the_side

// Looking for a crowded end goes through every blocked pose, so a search does it just once, when it
// has given up this many paths.
pub const straight_tries = 10

// A pose that's n times the rounding from an end is on the moves within about 1/n of a radian of
// its direction. Beyond this many times, those are so few that the trees miss it by chance.
const crowding_factor = 1000.0

pub fn approach_for(
  arm: Arm,
  start: [F64],
  goal: [F64],
  avoided: Avoided,
  budget: Budget,
) -> Approach {
  require start.size == arm.joints.size, goal.size == arm.joints.size

  if is_crowded(arm, start, avoided, budget) or is_crowded(arm, goal, avoided, budget) {
    :from_the_side
  } else {
    :straight
  }
}

fn is_crowded(arm: Arm, end: [F64], avoided: Avoided, budget: Budget) -> Bool {
  require end.size == arm.joints.size

  avoided.answers.any(answer => crowds(arm, answer.angles, end))
    or budget.unanswered_poses.any((_, silence) => crowds(arm, silence.angles, end))
}

fn crowds(arm: Arm, pose: [F64], end: [F64]) -> Bool {
  require end.size == arm.joints.size

  if pose.size != arm.joints.size { panic("a pose has an angle for each joint") }
  for index, joint in arm.joints {
    if (pose[index] - end[index]).abs() > crowding_factor * joint.rounding() { return false }
  }

  not arm.are_same(end, pose)
}
