// The poses that are too close or unanswered, arranged to be compared with a long path.

import ./arm { Arm, is_on_move, is_within }
import ./lookup { PoseLookup, few_moves, is_on }
import ./simulator { Budget, Reading, least_for_each_pose }

pub type Blocks {
  // The least answer for each pose that was too close, in the order that they were given. For a
  // short path, the other answers stay too, and there's no lookup of their poses.
  too_close: List<Reading>,
  too_close_poses: PoseLookup?,
  silent_poses: PoseLookup,
}
  claim if @too_close_poses is some(lookup) {
    lookup.poses.size == @too_close.size
      and every number, answer in @too_close { identical(lookup.poses[number], answer.angles) }
  }

// They stand for all of the queries so far.
pub spec fn Blocks.are_from(self, arm: Arm, budget: Budget) -> Bool {
  (every least in @too_close {
    not least.clearance > arm.needed and any answer in budget.answers { identical(answer, least) }
  })
    and (every answer in budget.answers {
      answer.clearance > arm.needed or any least in @too_close {
        identical(least.angles, answer.angles) and least.clearance <= answer.clearance
      }
    })
    and (every pose in @silent_poses.poses {
      any _, silence in budget.unanswered_poses { identical(silence.angles, pose) }
    })
    and every _, silence in budget.unanswered_poses {
      any pose in @silent_poses.poses { identical(silence.angles, pose) }
    }
}

// `moves` is how many segments the path has.
pub fn Blocks.of(arm: Arm, budget: Budget, moves: Size) -> Blocks {
  claim result.are_from(arm, budget)

  silent_poses = PoseLookup.of(arm, budget.unanswered_poses.map((_, silence) => silence.angles))
  if moves <= few_moves {
    return Blocks { too_close: budget.too_close(arm), too_close_poses: none, silent_poses }
  }

  too_close = least_for_each_pose(budget.too_close(arm))
  too_close_poses = PoseLookup.of(arm, too_close.map(answer => answer.angles))
  Blocks { too_close, too_close_poses, silent_poses }
}

// Returns answers on a move that were too close, the earliest first. Each pose's least is there.
pub fn Blocks.too_close_on(self, arm: Arm, from: [F64], to: [F64]) -> List<Reading> {
  proved require is_within(arm.joints, from), is_within(arm.joints, to)
  claim every least in result { is_on_move(arm, from, to, least.angles) }
  claim every budget: Budget {
    if @are_from(arm, budget) {
      (every least in result {
        not least.clearance > arm.needed
          and any answer in budget.answers { identical(answer, least) }
      })
        and every answer in budget.answers {
          if not answer.clearance > arm.needed and is_on_move(arm, from, to, answer.angles) {
            any least in result { least.clearance <= answer.clearance }
          }
        }
    }
  }

  lookup =
    @too_close_poses else return @too_close.filter(answer => is_on(arm, from, to, answer.angles))
  lookup.all_on(arm, from, to).map(number => @too_close[number])
}

// Returns a pose on a move whose latest query got no answer.
pub fn Blocks.silence_on(self, arm: Arm, from: [F64], to: [F64]) -> List<F64>? {
  proved require is_within(arm.joints, from), is_within(arm.joints, to)
  claim every budget: Budget {
    if @are_from(arm, budget) {
      if result is some(pose) {
        is_on_move(arm, from, to, pose)
          and any _, silence in budget.unanswered_poses { identical(silence.angles, pose) }
      } else {
        every _, silence in budget.unanswered_poses {
          not is_on_move(arm, from, to, silence.angles)
        }
      }
    }
  }

  @silent_poses.poses[try @silent_poses.all_on(arm, from, to).first()]
}
