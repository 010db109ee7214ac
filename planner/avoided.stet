// The answers that were too close, and have ruled out a finished path or are likely to. Later
// searches and shortcuts keep off just these, since looking at every answer each time is slow.

import ./arm { Arm }
import ./blocks { find_least_too_close, too_close_on }
import ./grid { poses_recur }
import ./path { Path, Ruling }
import ./simulator { Budget, Reading }
import ./sorted_poses { SortedPoses }

pub type Avoided {
  pub readonly answers: List<Reading> = [],
  // An index of those answers' poses.
  poses: SortedPoses = SortedPoses.empty(),
  // How many of the call's answers add_near_misses has looked at.
  answers_seen: Size = 0,
}

pub fn Avoided.new() -> Avoided { Avoided {} }

// Adds those of the answers that are too close.
pub fn Avoided.add(edit self, arm: Arm, answers: [Reading]) {
  @answers.append(answers.filter(answer => not arm.is_clear(answer.clearance)))
  @poses.append(arm, find_least_too_close(arm, answers).map(at => answers[at].angles))
}

// Rules a path out if any of the call's answers on it was too close, and avoids those from now on,
// so that later searches don't find it again. Fails if one of them contradicts the path's own.
pub fn Avoided.learn_from(edit self, arm: Arm, path: Path, budget: Budget) -> Ruling {
  proved require every segment in path.segments { segment.is_shown_clear(arm) }
  claim if succeeds {
    (result is :open) == path.is_never_too_close(arm, budget.answers)
  }

  blockers = too_close_on(arm, path.moves(), budget.answers)
  for answer in blockers { path.expect_agreement(arm, answer) }
  @add(arm, blockers)
  if blockers.is_empty() { :open } else { :blocked }
}

// Takes in any new near misses, and rules a path out if it goes through a pose that's avoided.
// Fails if that pose's answer contradicts the path's own.
pub fn Avoided.screen(edit self, arm: Arm, path: Path, budget: Budget) -> Ruling {
  proved require every segment in path.segments { segment.is_shown_clear(arm) }

  @add_near_misses(arm, budget)
  moves = path.moves()
  if not moves.any(move => @poses.has_any_on(arm, move.from, move.to)) { return :open }

  for answer in too_close_on(arm, moves, @answers) { path.expect_agreement(arm, answer) }
  :blocked
}

// A near miss is too close by no more than noise, so another check may show its pose clear. That's
// only likely on a grid, where the same moves keep coming up.
fn Avoided.add_near_misses(edit self, arm: Arm, budget: Budget) {
  if not poses_recur(arm) { return }

  var near_misses = List<Reading>()
  for at in @answers_seen..budget.answers.size {
    answer = budget.answers[at]
    if max(arm.needed - arm.noise, 0.0) < answer.clearance <= arm.needed {
      near_misses.push(answer)
    }
  }

  @add(arm, near_misses)
  @answers_seen = budget.answers.size
}

// Returns whether a tree mustn't take this step. Off a grid it's unlikely to meet an avoided pose
// again, so only its finished paths are screened.
pub fn Avoided.bars_step(self, arm: Arm, from: [F64], to: [F64]) -> Bool {
  require from.size == arm.joints.size, to.size == arm.joints.size

  poses_recur(arm) and @poses.has_any_on(arm, from, to)
}
