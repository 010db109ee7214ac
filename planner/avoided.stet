// The answers that were too close, and have ruled out a finished path or are likely to. Later
// searches and shortcuts keep off just these, since looking at every answer each time is slow.

import ./arm { Arm }
import ./lookup { PoseLookup }
import ./simulator { Budget, Reading, least_for_each_pose }

pub type Avoided {
  pub readonly answers: List<Reading> = [],
  // An index of those answers' poses.
  poses: PoseLookup = PoseLookup.empty(),
  // How many of the call's answers add_near_misses has looked at.
  answers_seen: Size = 0,
}

pub fn Avoided.new() -> Avoided { Avoided {} }

pub fn Avoided.add(edit self, arm: Arm, answers: [Reading]) {
  @answers.extend(answers)
  @poses.append(arm, least_for_each_pose(answers).map(answer => answer.angles))
}

// A near miss is too close by no more than noise, so another check may show its pose clear. That's
// only likely on a grid, where the same moves keep coming up.
pub fn Avoided.add_near_misses(edit self, arm: Arm, budget: Budget) {
  if arm.resolution == 0.0 { return }

  var near_misses = List<Reading>()
  for at in @answers_seen..budget.answers.size {
    answer = budget.answers[at]
    if max(arm.needed - arm.noise, 0.0) < answer.clearance <= arm.needed {
      near_misses.push(answer)
    }
  }

  @add(arm, near_misses)
  @answers_seen = budget.answers.size
}

// Returns whether the straight move between two poses goes through one that's being avoided.
pub fn Avoided.has_any_on(self, arm: Arm, from: [F64], to: [F64]) -> Bool {
  require from.size == arm.joints.size, to.size == arm.joints.size

  @poses.has_any_on(arm, from, to)
}
