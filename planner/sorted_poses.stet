// Finds which of many poses a straight move passes through. A recorded path has thousands of
// segments and a search has thousands of blocked poses, so trying each pair would take minutes.
//
// The poses are sorted by a weighted sum of their angles. A short move spans few such sums.

import ./arm { Arm, Joint, is_in_span, is_on, is_on_move, is_within }

// The poses are numbered from 0 in the order that they were given.
pub type SortedPoses { pub readonly poses: List<List<F64>>, entries: List<Entry> }
  claim are_entries_of(@entries, @poses)
  claim every early in 0..@entries.size, late in 0..@entries.size {
    early > late or @entries[early].sum <= @entries[late].sum
  }

data Entry { sum: F64, number: Size }

spec fn are_entries_of(entries: [Entry], poses: [List<F64>]) -> Bool {
  (every entry in entries {
    entry.number < poses.size
      and not entry.sum.is_nan()
      and identical(entry.sum, sum_of_first(poses[entry.number].size, poses[entry.number]))
  })
    and every number in 0..poses.size {
      any entry in entries { entry.number == number }
    }
}

spec fn sum_of_first(count: Int, pose: [F64]) -> F64 {
  if not 1 <= count <= min(pose.size, 1 << 56) { return 0.0 }

  sum_of_first(count - 1, pose) + weight(count - 1) * pose[count - 1]
}

pub fn SortedPoses.empty() -> SortedPoses { SortedPoses { poses: [], entries: [] } }

pub fn SortedPoses.of(arm: Arm, take poses: List<List<F64>>) -> SortedPoses {
  claim identical(result.poses, poses)

  var lookup = SortedPoses.empty()
  lookup.append(arm, poses)
  lookup
}

pub fn SortedPoses.append(edit self, arm: Arm, take poses: List<List<F64>>) {
  claim identical(@poses, old @poses + poses)

  if poses.is_empty() { return }

  first = @poses.size
  @poses.append(poses)
  for number in first..@poses.size {
    invariant are_entries_of(@entries, @poses[..number])

    @entries.push(Entry { sum: sum_of(arm, @poses[number]), number })
  }

  @entries.sort_by(entry => entry.sum)
}

// Returns the numbers of the poses that the move passes through, in order.
pub fn SortedPoses.all_on(self, arm: Arm, from: [F64], to: [F64]) -> List<Size> {
  proved require is_within(arm.joints, from), is_within(arm.joints, to)
  claim every number in result {
    number < @poses.size and is_on_move(arm, from, to, @poses[number])
  }

  claim every number, pose in @poses { result.has(number) or not is_on_move(arm, from, to, pose) }

  var numbers = List<Size>()
  (first, end) = @candidates(arm, from, to)
  for at in first..end {
    number = @entries[at].number
    if is_on(arm, from, to, @poses[number]) { numbers.push(number) }
  }

  numbers.sort()
  numbers
}

pub fn SortedPoses.has_any_on(self, arm: Arm, from: [F64], to: [F64]) -> Bool {
  require from.size == arm.joints.size, to.size == arm.joints.size

  (first, end) = @candidates(arm, from, to)
  @entries[first..end].any(entry => is_on(arm, from, to, @poses[entry.number]))
}

// Returns the range of the entries whose sums a pose on the move could have.
fn SortedPoses.candidates(self, arm: Arm, from: [F64], to: [F64]) -> (Size, Size) {
  require from.size == arm.joints.size, to.size == arm.joints.size
  claim result.0 <= result.1 <= @entries.size
  claim if is_within(arm.joints, from) and is_within(arm.joints, to) {
    every at, entry in @entries {
      result.0 <= at < result.1 or not is_on_move(arm, from, to, @poses[entry.number])
    }
  }

  if @entries.is_empty() { return (0, 0) }

  (least, most) = sums_on(arm, from, to)
  first = @entries.partition_point(entry => entry.sum < least)
  (first, first + @entries[first..].partition_point(entry => entry.sum <= most))
}

// Returns the least and the greatest sum that a pose on the move could have.
fn sums_on(arm: Arm, from: [F64], to: [F64]) -> (F64, F64) {
  require from.size == arm.joints.size, to.size == arm.joints.size
  claim every pose: List<F64> {
    if is_within(arm.joints, from)
        and is_within(arm.joints, to)
        and is_in_span(arm.joints, from, to, pose) {
      result.0 <= sum_of_first(pose.size, pose) <= result.1
    }
  }

  var least = 0.0, most = 0.0
  for index, joint in arm.joints {
    invariant every pose: List<F64> {
      if is_within(arm.joints, from)
          and is_within(arm.joints, to)
          and is_in_span(arm.joints, from, to, pose) {
        least <= sum_of_first(index, pose) <= most
      }
    }

    (low, high) = joint.span(from[index], to[index])
    prove if is_within(arm.joints, from) and is_within(arm.joints, to) {
      -2e12 <= low and high <= 2e12
    } by {
      span_is_bounded(joint, from[index], to[index])
    }

    prove every pose: List<F64> {
      if is_within(arm.joints, from)
          and is_within(arm.joints, to)
          and is_in_span(arm.joints, from, to, pose) {
        least + weight(index) * low <= sum_of_first(index + 1, pose) <= most + weight(index) * high
      }
    } by {
      adding_keeps_order(least, sum_of_first(index, pose), weight(index), low, pose[index])
      adding_keeps_order(sum_of_first(index, pose), most, weight(index), pose[index], high)
    }

    least += weight(index) * low
    most += weight(index) * high
  }

  (least, most)
}

proof fn span_is_bounded(joint: Joint, from: F64, to: F64) {
  require -1e12 <= joint.low <= from <= joint.high <= 1e12, joint.low <= to <= joint.high
  claim -2e12 <= joint.span(from, to).0 and joint.span(from, to).1 <= 2e12
}

proof fn adding_keeps_order(lesser: F64, greater: F64, factor: F64, low: F64, high: F64) {
  require lesser <= greater, 1.0 <= factor <= 1e9, -2e12 <= low <= high <= 2e12
  claim lesser + factor * low <= greater + factor * high

  prove -1e22 <= factor * low <= factor * high <= 1e22

  // A rounded sum keeps its order as each of its two terms is raised in turn.
  prove lesser + factor * low <= greater + factor * low
  prove greater + factor * low <= greater + factor * high
}

fn sum_of(arm: Arm, pose: [F64]) -> F64 {
  claim identical(result, sum_of_first(pose.size, pose)) and not result.is_nan()

  if arm.problem_with(pose) is not none { panic("every query was within the limits") }

  var sum = 0.0
  for index, angle in pose {
    proof adding_keeps_order(sum, sum, weight(index), angle, angle)
    sum += weight(index) * angle
  }

  sum
}

// With equal weights, the poses along a diagonal could all have the same sum.
fn weight(joint: Size) -> F64 {
  claim 1.0 <= result <= 1e9

  (F64(joint) + 2.0).sqrt()
}
