// Says what's blocked on a move, going by the queries so far. Nothing here makes a query, changes
// anything or fails.
//
// To ask about a whole path at once, call too_close_on, unanswered_on or has_unanswered. To ask
// about each of its segments and waypoints in turn, make a Blocks.

import ./arm { Arm, is_on_move, is_within }
import ./lookup { BoxedMoves, Method, Move, PoseLookup, is_on_any, poses_on }
import ./problem { Effort }
import ./simulator { Budget, Reading }

// Returns those of the answers that are too close and are for poses on the moves, in order.
pub fn too_close_on(
  arm: Arm,
  moves: [Move],
  answers: [Reading],
  method: Method = :try_each,
) -> List<Reading> {
  proved require every move in moves { move.is_within(arm) }
  claim every found in result { found.angles.size == arm.joints.size }
  claim result.is_empty() == every answer in answers {
    answer.clearance > arm.needed or not is_on_any(arm, moves, answer.angles)
  }

  answers_on(arm, moves, answers, method, clearance => not arm.is_clear(clearance))
}

// Returns those of the answers that have a wanted clearance and are on the moves, in order.
pub fn answers_on(
  arm: Arm,
  moves: [Move],
  answers: [Reading],
  method: Method,
  is_wanted: pure fn(F64) -> Bool,
) -> List<Reading> {
  proved require every move in moves { move.is_within(arm) }
  claim every found in result {
    is_wanted(found.clearance)
      and is_on_any(arm, moves, found.angles)
      and any answer in answers { identical(answer, found) }
  }

  claim every answer in answers {
    if is_wanted(answer.clearance) and is_on_any(arm, moves, answer.angles) {
      any found in result { identical(answer, found) }
    }
  }

  wanted = find_wanted(answers, is_wanted)
  poses_on(arm, moves, wanted.map(at => answers[at].angles[..]), method)
    .map(number => answers[wanted[number]])
}

fn find_wanted(answers: [Reading], is_wanted: pure fn(F64) -> Bool) -> List<Size> {
  claim every at in result { at < answers.size and is_wanted(answers[at].clearance) }
  claim every at, answer in answers { result.has(at) or not is_wanted(answer.clearance) }

  var wanted = List<Size>()
  for at, answer in answers {
    if is_wanted(answer.clearance) { wanted.push(at) }
  }

  wanted
}

// Returns the poses on the moves whose latest query got no answer, and came after `since`.
pub fn unanswered_on(
  arm: Arm,
  moves: [Move],
  budget: Budget,
  since: Effort,
  method: Method,
) -> List<List<F64>> {
  proved require every move in moves { move.is_within(arm) }

  poses = budget.unanswered_since(since)
  poses_on(arm, moves, poses, method).map(number => copy poses[number])
}

// Returns whether the moves go through any pose whose latest query got no answer. It's asked of
// each shortcut, so unlike unanswered_on, it makes no list of the poses.
pub fn has_unanswered(arm: Arm, moves: [Move], budget: Budget) -> Bool {
  proved require every move in moves { move.is_within(arm) }
  claim result
    == any _, silence in budget.unanswered_poses { is_on_any(arm, moves, silence.angles) }

  if budget.unanswered_poses.is_empty() { return false }

  boxed = BoxedMoves.of(arm, moves)
  budget.unanswered_poses.any((_, silence) => boxed.pass_through(silence.angles))
}

// Why a move is blocked. If it's both too close and unanswered, it counts as too close.
pub type Block = too_close(TooClose) | unanswered(List<F64>)

pub data TooClose {
  // The least answer on the move, and the earliest on a tie.
  least: Reading,
  // The same for each pose on it that's too close. Their other answers may be here too.
  least_by_pose: List<Reading>,
}

// All of the poses that are too close or unanswered, ready to be compared with many moves.
pub type Blocks {
  answers: [Reading],
  // Where the answer for each of too_close_poses is. Each pose's least answer is among them.
  least_at: List<Size>,
  too_close_poses: PoseLookup,
  silent_poses: PoseLookup,
}
  claim @too_close_poses.poses.size == @least_at.size
  claim every number, at in @least_at {
    at < @answers.size and identical(@too_close_poses.poses[number], @answers[at].angles)
  }

// They stand for all of the queries so far.
pub spec fn Blocks.are_from(self, arm: Arm, budget: Budget) -> Bool {
  identical(@answers, budget.answers)
    and stand_for_too_close(@least_at, arm, @answers)
    and (every pose in @silent_poses.poses {
      any _, silence in budget.unanswered_poses { identical(silence.angles, pose) }
    })
    and every _, silence in budget.unanswered_poses {
      any pose in @silent_poses.poses { identical(silence.angles, pose) }
    }
}

pub fn Blocks.of(arm: Arm, budget: Budget, method: Method) -> Blocks {
  claim result.are_from(arm, budget)

  // Leaving out repeats, like sorting, only pays for a long path.
  least_at = match method {
    :try_each => find_wanted(budget.answers, clearance => not arm.is_clear(clearance))
    :sort => find_least_too_close(arm, budget.answers)
  }

  too_close = least_at.map(at => budget.answers[at].angles[..])
  silent = budget.unanswered_poses.map((_, silence) => silence.angles[..])
  Blocks {
    answers: budget.answers,
    least_at,
    too_close_poses: PoseLookup.of(arm, too_close, method),
    silent_poses: PoseLookup.of(arm, silent, method),
  }
}

// Returns why a move is blocked, if it is. For a waypoint, give the same pose twice.
pub fn Blocks.on(self, arm: Arm, from: [F64], to: [F64]) -> Block? {
  proved require is_within(arm.joints, from), is_within(arm.joints, to)
  claim if result is some(:too_close(found)) {
    every least in found.least_by_pose { is_on_move(arm, from, to, least.angles) }
  }

  claim every budget: Budget {
    if @are_from(arm, budget) {
      if result is some(:too_close(found)) {
        is_on_move(arm, from, to, found.least.angles)
          and not found.least.clearance > arm.needed
          and (any answer in budget.answers { identical(answer, found.least) })
          and every answer in budget.answers {
            not (answer.clearance < found.least.clearance
              and is_on_move(arm, from, to, answer.angles))
          }
      } else {
        every answer in budget.answers {
          answer.clearance > arm.needed or not is_on_move(arm, from, to, answer.angles)
        }
      }
    }
  }

  claim every budget: Budget {
    if @are_from(arm, budget) {
      if result is some(:unanswered(pose)) {
        is_on_move(arm, from, to, pose)
          and any _, silence in budget.unanswered_poses { identical(silence.angles, pose) }
      } else if result is none {
        every _, silence in budget.unanswered_poses {
          not is_on_move(arm, from, to, silence.angles)
        }
      }
    }
  }

  least_by_pose = @too_close_poses.all_on(arm, from, to).map(number => @answers[@least_at[number]])
  if least_by_pose.min_by(answer => answer.clearance) is some(least) {
    return Block.too_close(TooClose { least, least_by_pose })
  }

  Block.unanswered(@silent_poses.poses[try @silent_poses.all_on(arm, from, to).first()])
}

// Returns whether none of the moves is blocked.
pub fn Blocks.miss(self, arm: Arm, moves: [Move]) -> Bool {
  proved require every move in moves { move.is_within(arm) }
  claim every budget: Budget {
    if @are_from(arm, budget) {
      result
        == ((every answer in budget.answers {
          answer.clearance > arm.needed or not is_on_any(arm, moves, answer.angles)
        })
          and every _, silence in budget.unanswered_poses {
            not is_on_any(arm, moves, silence.angles)
          })
    }
  }

  not @too_close_poses.has_any_on(arm, moves) and not @silent_poses.has_any_on(arm, moves)
}

// The answers at these positions are too close, and no other for the same pose is less.
spec fn stand_for_too_close(positions: [Size], arm: Arm, answers: [Reading]) -> Bool {
  (every at in positions { at < answers.size and not answers[at].clearance > arm.needed })
    and every answer in answers {
      answer.clearance > arm.needed or any at in positions {
        identical(answers[at].angles, answer.angles) and answers[at].clearance <= answer.clearance
      }
    }
}

// Returns where the least answer is for each pose that's too close, in order. On a tie it's the
// earliest. A recorded pause may have thousands of answers for one pose.
pub fn find_least_too_close(arm: Arm, answers: [Reading]) -> List<Size> {
  claim stand_for_too_close(result, arm, answers)

  var least_at = Map<List<u64>, Size>()
  for at, answer in answers {
    invariant every key, least in least_at {
      least < at
        and key == exact_bits(answers[least].angles)
        and not answers[least].clearance > arm.needed
    }

    invariant every earlier in answers[..at] {
      earlier.clearance > arm.needed
        or (least_at.get(exact_bits(earlier.angles)) is some(least)
          and least < at
          and answers[least].clearance <= earlier.clearance)
    }

    if arm.is_clear(answer.clearance) { continue }

    edit least = least_at.get_or_insert(exact_bits(answer.angles), at)
    if answer.clearance < answers[least].clearance { least = at }
  }

  least_at.values().sorted()
}

// Unlike simulator.key_of, this tells -0 from 0. One answer stands for all those with its bits, and
// the proof that they're on the same moves needs their poses to be identical, and not just equal.
fn exact_bits(pose: [F64]) -> List<u64> { pose.map(angle => angle.bits()) }
