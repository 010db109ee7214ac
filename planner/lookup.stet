// Finds which of many poses some moves pass through.

import ./arm { Arm, is_on, is_on_move, is_within }
import ./sorted_poses { SortedPoses }

// With no more moves than this, trying each pose on each is quicker than sorting the poses.
const few_moves = 32

// Both methods find the same poses. Sorting only pays for many short moves, as a recording has. A
// search's moves are long, so for a path that was just found or shortened it's best to try each.
pub type Method = try_each | sort

// Returns the method for a path that may be a recording.
pub fn method_for(move_count: Size) -> Method {
  if move_count <= few_moves { :try_each } else { :sort }
}

pub data Move { from: [F64], to: [F64] }

pub spec fn Move.is_within(self, arm: Arm) -> Bool {
  is_within(arm.joints, @from) and is_within(arm.joints, @to)
}

pub spec fn is_on_any(arm: Arm, moves: [Move], pose: [F64]) -> Bool {
  any move in moves { is_on_move(arm, move.from, move.to, pose) }
}

// The poses are numbered from 0 in the order that they were given.
pub type PoseLookup { pub readonly poses: List<[F64]>, sorted: SortedPoses? }
  claim if @sorted is some(sorted) {
    sorted.poses.size == @poses.size
      and every number, pose in @poses { identical(sorted.poses[number], pose) }
  }

pub fn PoseLookup.of(arm: Arm, take poses: List<[F64]>, method: Method) -> PoseLookup {
  claim identical(result.poses, poses)

  if method is :try_each { return PoseLookup { poses, sorted: none } }
  PoseLookup { sorted: SortedPoses.of(arm, poses.map(pose => copy pose)), poses }
}

// Returns the numbers of the poses that the move passes through, in order.
pub fn PoseLookup.all_on(self, arm: Arm, from: [F64], to: [F64]) -> List<Size> {
  proved require is_within(arm.joints, from), is_within(arm.joints, to)
  claim every number in result {
    number < @poses.size and is_on_move(arm, from, to, @poses[number])
  }

  claim every number, pose in @poses { result.has(number) or not is_on_move(arm, from, to, pose) }

  if @sorted is some(sorted) { return sorted.all_on(arm, from, to) }

  var numbers = List<Size>()
  for number, pose in @poses {
    if is_on(arm, from, to, pose) { numbers.push(number) }
  }

  numbers
}

// Returns the numbers of the poses that any of the moves passes through, in order.
pub fn poses_on(arm: Arm, moves: [Move], take poses: List<[F64]>, method: Method) -> List<Size> {
  proved require every move in moves { move.is_within(arm) }
  claim every number in result { number < poses.size and is_on_any(arm, moves, poses[number]) }
  claim every number, pose in poses { result.has(number) or not is_on_any(arm, moves, pose) }

  if poses.is_empty() { return [] }

  is_visited = match method {
    :try_each => poses.map(pose => moves.any(move => is_on(arm, move.from, move.to, pose)))
    :sort => PoseLookup.of(arm, poses, method).visited_by(arm, moves)
  }

  var numbers = List<Size>()
  for number in 0..is_visited.size {
    if is_visited[number] { numbers.push(number) }
  }

  numbers
}

fn PoseLookup.visited_by(self, arm: Arm, moves: [Move]) -> List<Bool> {
  proved require every move in moves { move.is_within(arm) }
  claim result.size == @poses.size
  claim every number, pose in @poses { result[number] == is_on_any(arm, moves, pose) }

  var is_visited = List.filled(@poses.size, false)
  for move in moves { mark(edit is_visited, @all_on(arm, move.from, move.to)) }

  is_visited
}

fn mark(edit flags: List<Bool>, numbers: [Size]) {
  proved require every number in numbers { number < flags.size }
  claim flags.size == old flags.size
  claim every number, flag in flags { flag == ((old flags)[number] or numbers.has(number)) }

  for number in numbers { flags[number] = true }
}
