// Finds which of many poses some moves pass through.

import ./arm { Arm, is_on, is_on_move, is_within }
import ./sorted_poses { SortedPoses }

// With no more moves than this, trying each pose on each is quicker than sorting the poses.
const few_moves = 32

// With fewer there are more boxes to try, and with more, each box lets more poses through.
const moves_per_box = 4

// Both methods find the same poses. Sorting only pays for many short moves, as a recording has. A
// search's moves are long, so for a path that was just found or shortened it's best to try each.
pub type Method = try_each | sort

// Returns the method for a path that may be a recording.
pub fn method_for(move_count: Size) -> Method {
  if move_count <= few_moves { :try_each } else { :sort }
}

pub data Move { from: [F64], to: [F64] }

pub spec fn Move.is_within(self, arm: Arm) -> Bool {
  is_within(arm.joints, @from) and is_within(arm.joints, @to)
}

pub spec fn is_on_any(arm: Arm, moves: [Move], pose: [F64]) -> Bool {
  any move in moves { is_on_move(arm, move.from, move.to, pose) }
}

// The poses are numbered from 0 in the order that they were given.
pub type PoseLookup { pub readonly poses: List<[F64]>, sorted: SortedPoses? }
  claim if @sorted is some(sorted) {
    sorted.poses.size == @poses.size
      and every number, pose in @poses { identical(sorted.poses[number], pose) }
  }

pub fn PoseLookup.of(arm: Arm, take poses: List<[F64]>, method: Method) -> PoseLookup {
  claim identical(result.poses, poses)

  if method is :try_each { return PoseLookup { poses, sorted: none } }
  PoseLookup { sorted: SortedPoses.of(arm, poses.map(pose => copy pose)), poses }
}

// Returns the numbers of the poses that the move passes through, in order.
pub fn PoseLookup.all_on(self, arm: Arm, from: [F64], to: [F64]) -> List<Size> {
  proved require is_within(arm.joints, from), is_within(arm.joints, to)
  claim every number in result {
    number < @poses.size and is_on_move(arm, from, to, @poses[number])
  }

  claim every number, pose in @poses { result.has(number) or not is_on_move(arm, from, to, pose) }

  if @sorted is some(sorted) { return sorted.all_on(arm, from, to) }

  var numbers = List<Size>()
  for number, pose in @poses {
    if is_on(arm, from, to, pose) { numbers.push(number) }
  }

  numbers
}

pub fn PoseLookup.has_any_on(self, arm: Arm, moves: [Move]) -> Bool {
  proved require every move in moves { move.is_within(arm) }
  claim result == any pose in @poses { is_on_any(arm, moves, pose) }

  if @poses.is_empty() { return false }
  if @sorted is not none {
    return moves.any(move => not @all_on(arm, move.from, move.to).is_empty())
  }

  boxed = BoxedMoves.of(arm, moves)
  @poses.any(pose => boxed.pass_through(pose))
}

// Returns the numbers of the poses that any of the moves passes through, in order.
pub fn poses_on(arm: Arm, moves: [Move], take poses: List<[F64]>, method: Method) -> List<Size> {
  proved require every move in moves { move.is_within(arm) }
  claim every number in result { number < poses.size and is_on_any(arm, moves, poses[number]) }
  claim every number, pose in poses { result.has(number) or not is_on_any(arm, moves, pose) }

  if poses.is_empty() { return [] }

  is_visited = match method {
    :try_each => {
      boxed = BoxedMoves.of(arm, moves)
      poses.map(pose => boxed.pass_through(pose))
    }
    :sort => PoseLookup.of(arm, poses, method).visited_by(arm, moves)
  }

  var numbers = List<Size>()
  for number in 0..is_visited.size {
    if is_visited[number] { numbers.push(number) }
  }

  numbers
}

fn PoseLookup.visited_by(self, arm: Arm, moves: [Move]) -> List<Bool> {
  proved require every move in moves { move.is_within(arm) }
  claim result.size == @poses.size
  claim every number, pose in @poses { result[number] == is_on_any(arm, moves, pose) }

  var is_visited = List.filled(@poses.size, false)
  for move in moves { mark(edit is_visited, @all_on(arm, move.from, move.to)) }

  is_visited
}

fn mark(edit flags: List<Bool>, numbers: [Size]) {
  proved require every number in numbers { number < flags.size }
  claim flags.size == old flags.size
  claim every number, flag in flags { flag == ((old flags)[number] or numbers.has(number)) }

  for number in numbers { flags[number] = true }
}

// Moves that are ready to be compared with many poses. Each run of them has a box around it, and a
// pose that's outside the box needn't be tried on that run.
pub type BoxedMoves { pub readonly arm: read Arm, pub readonly moves: [Move], runs: List<Run> }
  claim every run in @runs { run.is_sound(@arm) }
  claim are_runs_of(@runs, @arm, @moves)

// The box has the least and the greatest angle of each joint.
data Run { moves: [Move], box: List<(F64, F64)> }

spec fn are_runs_of(runs: [Run], arm: Arm, moves: [Move]) -> Bool {
  every pose: List<F64> {
    is_on_any(arm, moves, pose) == any run in runs { is_on_any(arm, run.moves, pose) }
  }
}

// The box leaves out no pose that's on the run.
spec fn Run.is_sound(self, arm: Arm) -> Bool {
  (every move in @moves { move.is_within(arm) })
    and every pose: List<F64> { is_in_box(@box, pose) or not is_on_any(arm, @moves, pose) }
}

spec fn is_in_box(box: [(F64, F64)], pose: [F64]) -> Bool {
  pose.size == box.size and every joint, span in box { span.0 <= pose[joint] <= span.1 }
}

pub fn BoxedMoves.of(arm: Arm, moves: [Move]) -> BoxedMoves {
  proved require every move in moves { move.is_within(arm) }
  claim identical(result.arm, arm) and identical(result.moves, moves)

  var runs = List<Run>()
  for first in 0..moves.size by moves_per_box {
    runs.push(Run.of(arm, moves[first..].first_items(moves_per_box)))
  }

  BoxedMoves { arm, moves, runs }
}

pub inline fn BoxedMoves.pass_through(self, pose: [F64]) -> Bool {
  claim result == is_on_any(@arm, @moves, pose)

  @runs.any(run => {
    run.surrounds(pose) and run.moves.any(move => is_on(@arm, move.from, move.to, pose))
  })
}

fn Run.of(arm: Arm, moves: [Move]) -> Run {
  proved require every move in moves { move.is_within(arm) }
  claim identical(result.moves, moves) and result.is_sound(arm)

  Run { moves, box: List.filled_by(arm.joints.size, joint => span_of(arm, moves, joint)) }
}

fn Run.surrounds(self, pose: [F64]) -> Bool {
  claim result == is_in_box(@box, pose)

  if pose.size != @box.size { panic("a pose has an angle for each joint") }
  for joint, (least, greatest) in @box {
    if not least <= pose[joint] <= greatest { return false }
  }

  true
}

// As Joint.span, for all of the moves together.
fn span_of(arm: Arm, moves: [Move], joint: Size) -> (F64, F64) {
  proved require joint < arm.joints.size, every move in moves { move.is_within(arm) }
  claim every pose: List<F64> {
    if is_on_any(arm, moves, pose) { result.0 <= pose[joint] <= result.1 }
  }

  var least = F64.infinity(), greatest = -F64.infinity()
  for done, move in moves {
    invariant not least.is_nan() and not greatest.is_nan()
    invariant every pose: List<F64> {
      if is_on_any(arm, moves[..done], pose) { least <= pose[joint] <= greatest }
    }

    (low, high) = arm.joints[joint].span(move.from[joint], move.to[joint])
    if low < least { least = low }
    if high > greatest { greatest = high }
  }

  (least, greatest)
}
