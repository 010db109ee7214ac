// The poses that are too close or unanswered, arranged to be compared with a long path.

import ./arm { Arm }
import ./lookup { PoseLookup }
import ./simulator { Budget, Reading, least_for_each_pose }

pub type Blocks {
  // The least answer for each pose that was too close, in the order that they were given.
  too_close: List<Reading>,
  too_close_poses: PoseLookup,
  silent_poses: PoseLookup,
}

pub fn Blocks.of(arm: Arm, budget: Budget) -> Blocks {
  too_close = least_for_each_pose(budget.too_close(arm))
  Blocks {
    too_close_poses: PoseLookup.of(arm, too_close.map(answer => answer.angles)),
    too_close,
    silent_poses: PoseLookup.of(arm, budget.unanswered_poses.map((_, silence) => silence.angles)),
  }
}

// Returns the least answer for each pose on a move that was too close, the earliest first.
pub fn Blocks.too_close_on(self, arm: Arm, from: [F64], to: [F64]) -> List<Reading> {
  require from.size == arm.joints.size, to.size == arm.joints.size

  @too_close_poses.all_on(arm, from, to).map(number => @too_close[number])
}

// Returns a pose on a move whose latest query got no answer.
pub fn Blocks.silence_on(self, arm: Arm, from: [F64], to: [F64]) -> List<F64>? {
  require from.size == arm.joints.size, to.size == arm.joints.size

  @silent_poses.poses[try @silent_poses.all_on(arm, from, to).first()]
}
