// A path is a chain of clear segments, each of which starts where the one before it ends.

import ./arm { Arm, distance, euclidean, is_on, is_within }
import ./grid { is_on_grid }
import ./lookup { BoxedMoves, Move, is_on_any }
import ./segment { Segment }
import ./simulator { Budget, Reading, Simulator, ask_once_more }

pub type Path { pub readonly segments: List<Segment> } where segments.size >= 1

// One of the answers that show a path to be clear.
pub data Place { segment: Size, probe: Size }

// Whether a path can still be taken. A function that returns this does more than look: it may make
// queries, add to what's avoided, or fail the call with a contradiction.
pub type Ruling = open | blocked

// These segments are all shown clear, and take the arm from one pose to the other without a jump.
// They meet only at poses on the grid.
pub spec fn leads(segments: [Segment], arm: Arm, from: Reading, to: Reading) -> Bool {
  if segments.size == 0 { return identical(from, to) }

  identical(segments[0].start(), from)
    and identical(segments[segments.size - 1].end(), to)
    and (every segment in segments { segment.is_shown_clear(arm) })
    and every index in 1..segments.size {
      identical(segments[index - 1].end(), segments[index].start())
        and is_on_grid(arm, segments[index].start().angles)
    }
}

pub proof fn leads_on(
  first: [Segment],
  second: [Segment],
  arm: Arm,
  from: Reading,
  via: Reading,
  to: Reading,
) {
  require leads(first, arm, from, via), leads(second, arm, via, to), is_on_grid(arm, via.angles)
  claim leads(first + second, arm, from, to)
}

// As for `leads`, but two segments that meet may have different answers for the pose that they
// share.
pub spec fn is_chain(segments: [Segment], arm: Arm) -> Bool {
  (every segment in segments { segment.is_shown_clear(arm) }) and every index in 1..segments.size {
    identical(segments[index - 1].end().angles, segments[index].start().angles)
  }
}

// How far the joints move in all, in a straight line from each waypoint to the next.
pub spec fn length_through(waypoints: [List<F64>]) -> F64 {
  if waypoints.size < 2 { return 0.0 }

  last = waypoints.size - 1
  length_through(waypoints[..last]) + euclidean(waypoints[last - 1], waypoints[last])
}

// A path's length is that of the lines through its waypoints.
pub proof fn is_measured_by_waypoints(segments: [Segment], waypoints: [List<F64>]) {
  require waypoints.size == segments.size + 1
  require every index, segment in segments {
    identical(waypoints[index], segment.start().angles)
      and identical(waypoints[index + 1], segment.end().angles)
  }

  claim identical(length_of(segments), length_through(waypoints))
  decreases segments.size

  if segments.size > 0 {
    is_measured_by_waypoints(segments[..segments.size - 1], waypoints[..segments.size])
  }
}

pub spec fn length_of(segments: [Segment]) -> F64 {
  last = segments.last() else return 0.0
  length_of(segments[..segments.size - 1]) + euclidean(last.start().angles, last.end().angles)
}

pub spec fn Path.has(self, place: Place) -> Bool {
  place.segment < @segments.size and place.probe < @segments[place.segment].probes.size
}

// A shortcut between these places leaves no new waypoint off the grid.
pub spec fn Path.can_be_cut(self, arm: Arm, from: Place, to: Place) -> Bool {
  arm.resolution == 0.0
    or (from.segment < to.segment < @segments.size and @is_waypoint(from) and @is_waypoint(to))
}

pub spec fn Path.visits(self, arm: Arm, pose: [F64]) -> Bool {
  any segment in @segments { segment.visits(arm, pose) }
}

pub spec fn Path.is_answered(self, arm: Arm, budget: Budget) -> Bool {
  every _, silence in budget.unanswered_poses { not @visits(arm, silence.angles) }
}

pub spec fn Path.is_never_too_close(self, arm: Arm, answers: [Reading]) -> Bool {
  every answer in answers {
    answer.clearance > arm.needed or not @visits(arm, answer.angles)
  }
}

// Nothing on the segment was ever too close, or is still unanswered.
pub spec fn is_unblocked(segment: Segment, arm: Arm, budget: Budget) -> Bool {
  (every answer in budget.answers {
    answer.clearance > arm.needed or not segment.visits(arm, answer.angles)
  }) and every _, silence in budget.unanswered_poses { not segment.visits(arm, silence.angles) }
}

pub fn Path.of(take segments: List<Segment>) -> Path {
  require segments.size >= 1

  Path { segments }
}

pub fn Path.start(self) -> read Reading { @segments[0].start() }

pub fn Path.end(self) -> read Reading { @segments[@segments.size - 1].end() }

pub fn Path.reading_at(self, place: Place) -> read Reading {
  require place.segment < @segments.size, place.probe < @segments[place.segment].probes.size

  @segments[place.segment].probes[place.probe].reading
}

// Returns the first segment on which the arm would be at this pose.
pub fn Path.segment_through(self, arm: Arm, pose: [F64]) -> Size? {
  proved require every segment in @segments { segment.is_shown_clear(arm) }
  claim (result is not none) == @visits(arm, pose)
  claim if result is some(index) {
    index < @segments.size and @segments[index].visits(arm, pose)
  }

  @segments.find_where(segment => is_on(arm, segment.start().angles, segment.end().angles, pose))
}

pub fn Path.moves(self) -> List<Move> {
  claim every arm: Arm {
    if every segment in @segments { segment.is_shown_clear(arm) } {
      (every move in result { move.is_within(arm) })
        and every pose: List<F64> { is_on_any(arm, result, pose) == @visits(arm, pose) }
    }
  }

  @segments.map(segment => Move { from: segment.start().angles, to: segment.end().angles })
}

// Asks again about the unanswered poses on the path, and rules it out at the first that still gets
// no answer.
pub fn Path.ask_again(self, arm: Arm, edit budget: Budget, simulator: Simulator) -> Ruling {
  proved require every segment in @segments { segment.is_shown_clear(arm) }
  claim if result is :open { @is_answered(arm, budget) }
  claim before Budget.ask(_, angles, _) { is_within(arm.joints, angles) }

  if budget.unanswered_poses.is_empty() { return :open }

  moves = @moves()
  boxed = BoxedMoves.of(arm, moves)

  // Old poses that are off every path pile up, so starting from them would make a search quadratic.
  // An answer removes its pose, and fills the gap with one that has been looked at already.
  for index in reverse 0..budget.unanswered_poses.size {
    invariant index <= budget.unanswered_poses.size
    invariant every later in index..budget.unanswered_poses.size {
      not @visits(arm, budget.unanswered_poses.value_at(later).angles)
    }

    pose = budget.unanswered_poses.value_at(index).angles
    if not boxed.pass_through(pose) { continue }
    if not ask_once_more(arm, pose, edit budget, simulator) { return :blocked }
  }

  :open
}

// Fails if the answer is for a pose on the path, and contradicts a probe that's next to it.
pub fn Path.expect_agreement(self, arm: Arm, answer: Reading) {
  proved require every segment in @segments { segment.is_shown_clear(arm) }
  proved require answer.angles.size == arm.joints.size

  for segment in @segments { segment.expect_agreement(arm, answer) }
}

// Returns the place that's nearest to being this far along the path.
pub fn Path.place_near(self, along: F64) -> Place {
  claim @has(result)

  var remaining = along, segment: Size = 0
  while segment + 1 < @segments.size and remaining > @segments[segment].length() {
    remaining -= @segments[segment].length()
    segment += 1
  }

  Place { segment, probe: @segments[segment].probe_near(remaining) }
}

// Returns the place where a segment ends.
pub fn Path.end_of(self, segment: Size) -> Place {
  require segment < @segments.size

  Place { segment, probe: @segments[segment].probes.size - 1 }
}

pub fn Path.is_waypoint(self, place: Place) -> Bool {
  require place.segment < @segments.size

  place.probe == 0 or place == @end_of(place.segment)
}

// Returns the path that takes `shortcut` to get from one place to the other.
pub fn Path.with_shortcut(self, from: Place, take shortcut: List<Segment>, to: Place) -> Path {
  proved require @has(from), @has(to), shortcut.size >= 1
  claim every arm: Arm, start: Reading, goal: Reading {
    if leads(@segments, arm, start, goal)
        and @can_be_cut(arm, from, to)
        and leads(shortcut, arm, @reading_at(from), @reading_at(to)) {
      leads(result.segments, arm, start, goal)
    }
  }

  var segments = copy @segments[..from.segment]
  if from.probe > 0 {
    segments.push(@segments[from.segment].part_between(0, from.probe))
  }

  segments.append(shortcut)

  last = @segments[to.segment].probes.size - 1
  if to.probe < last {
    segments.push(@segments[to.segment].part_between(to.probe, last))
  }

  segments.extend(@segments[to.segment + 1..])
  Path { segments }
}

pub fn Path.waypoints(self) -> List<List<F64>> {
  claim result.size == @segments.size + 1
  claim identical(result[0], @start().angles)
  claim every index, segment in @segments { identical(result[index + 1], segment.end().angles) }

  var waypoints: List<List<F64>> = [@start().angles]
  for segment in @segments { waypoints.push(segment.end().angles) }
  waypoints
}

pub fn Path.length(self) -> F64 { total_length(@segments) }

// Returns how far along the path a place is.
pub fn Path.length_to(self, place: Place) -> F64 {
  proved require @has(place)

  total_length(@segments[..place.segment])
    + distance(@segments[place.segment].start().angles, @reading_at(place).angles)
}

// Returns the length of the straight lines through these poses, which needn't have been checked.
pub fn length_along(poses: [List<F64>]) -> F64 {
  proved require every pose in poses { pose.size == poses[0].size }
  claim identical(result, length_through(poses))

  var length = 0.0
  for index in 1..poses.size { length += distance(poses[index - 1], poses[index]) }

  length
}

fn total_length(segments: [Segment]) -> F64 {
  claim identical(result, length_of(segments))

  var length = 0.0
  for segment in segments { length += segment.length() }

  length
}

// Returns the first of the answers with the least clearance.
pub fn Path.tightest(self) -> Place {
  claim @has(result)
  claim every segment in @segments {
    every probe in segment.probes { not probe.reading.clearance < @reading_at(result).clearance }
  }

  var tightest = Place { segment: 0, probe: 0 }
  for segment_index, segment in @segments {
    for probe_index, probe in segment.probes {
      if probe.reading.clearance < @reading_at(tightest).clearance {
        tightest = Place { segment: segment_index, probe: probe_index }
      }
    }
  }

  tightest
}
