// Decides whether to refuse one of the caller's poses, which takes no query.

import ./arm { Arm, is_within }
import ./grid { joint_between_steps }
import ./problem { PoseName, Problem }

pub spec fn is_acceptable(arm: Arm, pose: [F64]) -> Bool {
  is_within(arm.joints, pose) and joint_between_steps(arm, pose) is none
}

// Returns the first of these that applies: it's the wrong size, past a limit, or between steps.
pub fn refusal_of(arm: Arm, pose: [F64], name: PoseName) -> Problem? {
  claim (result is none) == is_acceptable(arm, pose)

  if arm.problem_with(pose) is some(reason) { return name.refused_for(reason) }
  Problem.between_steps(name, try joint_between_steps(arm, pose))
}
