// Finds which of many poses a straight move passes through. A recorded path has thousands of
// segments and a search has thousands of blocked poses, so trying each pair would take minutes.
//
// The poses are sorted by a weighted sum of their angles. A short move spans few such sums.

import ./arm { Arm, Joint, is_within }

// The poses are numbered from 0 in the order that they were given.
pub type PoseLookup { pub readonly poses: List<List<F64>>, entries: List<Entry> }

data Entry { sum: F64, number: Size }

pub fn PoseLookup.empty() -> PoseLookup { PoseLookup { poses: [], entries: [] } }

pub fn PoseLookup.of(arm: Arm, take poses: List<List<F64>>) -> PoseLookup {
  var lookup = PoseLookup.empty()
  lookup.append(arm, poses)
  lookup
}

pub fn PoseLookup.append(edit self, arm: Arm, take poses: List<List<F64>>) {
  if poses.is_empty() { return }

  for pose in take poses {
    if arm.problem_with(pose) is not none { panic("every query was within the limits") }
    @entries.push(Entry { sum: sum_of(pose), number: @poses.size })
    @poses.push(pose)
  }

  @entries.sort_by(entry => entry.sum)
}

// Returns the numbers of the poses that the move passes through, in order.
pub fn PoseLookup.all_on(self, arm: Arm, from: [F64], to: [F64]) -> List<Size> {
  require from.size == arm.joints.size, to.size == arm.joints.size

  var numbers = List<Size>()
  for entry in @candidates(arm, from, to) {
    if @is_on(entry.number, arm, from, to) { numbers.push(entry.number) }
  }

  numbers.sort()
  numbers
}

pub fn PoseLookup.has_any_on(self, arm: Arm, from: [F64], to: [F64]) -> Bool {
  require from.size == arm.joints.size, to.size == arm.joints.size

  @candidates(arm, from, to).any(entry => @is_on(entry.number, arm, from, to))
}

fn PoseLookup.is_on(self, number: Size, arm: Arm, from: [F64], to: [F64]) -> Bool {
  require number < @poses.size, from.size == arm.joints.size, to.size == arm.joints.size

  if @poses[number].size != arm.joints.size { panic("a pose has an angle for each joint") }
  arm.passes_through(from, to, @poses[number])
}

// Returns the entries whose sums a pose on the move could have.
fn PoseLookup.candidates(self, arm: Arm, from: [F64], to: [F64]) -> [Entry] {
  require from.size == arm.joints.size, to.size == arm.joints.size

  if @entries.is_empty() { return @entries }

  var least = 0.0, most = 0.0
  for index, joint in arm.joints {
    least += weight(index) * (min(from[index], to[index]) - 2.0 * joint.width())
    most += weight(index) * (max(from[index], to[index]) + 2.0 * joint.width())
  }

  first = @entries.partition_point(entry => entry.sum < least)
  @entries[first..first + @entries[first..].partition_point(entry => entry.sum <= most)]
}

fn sum_of(pose: [F64]) -> F64 {
  var sum = 0.0
  for index, angle in pose { sum += weight(index) * angle }
  sum
}

// With equal weights, the poses along a diagonal could all have the same sum.
fn weight(joint: Size) -> F64 { (F64(joint) + 2.0).sqrt() }
