// Shows that a straight move in joint space is clear, from a finite number of answers.
//
// An answer with clearance to spare also vouches for the poses around it, as far as the joints'
// rates couldn't use that spare up. A move is clear once those stretches leave no gap.

part segment/margin

import ./arm {
  Arm, Joint, allowed_change, angle_between, distance, float_allowance, is_within, pose_between,
  sweep_of_first,
}
import ./problem { Contradiction, Problem }
import ./rounding {
  Mark, are_ordinary, between_is_on_line, change_is_in_proportion, ends_are_on_line, is_near,
  is_on_line,
}
import ./simulator { Budget, Reading, Simulator }

// Positions on a line are whole ticks, so that rounding can't hide a gap between two stretches.
const ticks = 1 << 40

type Tick = Int where 0 <= it <= ticks

// An answer at a position on a line. It shows that the line is clear for `reach` ticks each way.
pub type Probe { tick: Tick, reach: Tick, pub readonly reading: Reading }

// A clear move from its first probe to its last. A shortcut may have cut it from a longer line, so
// `from` and `to` are the ends of the line that was checked.
pub type Segment {
  pub readonly probes: List<Probe>,
  from: ProofOnly<List<F64>>,
  to: ProofOnly<List<F64>>,
} where probes.size >= 2
  claim every probe in @probes { probe.reading.angles.size == @from.size }

// The probes are sound, and each one's reach meets the next one's.
pub spec fn Segment.is_shown_clear(self, arm: Arm) -> Bool {
  opaque

  claim if result {
    every probe in @probes { is_within(arm.joints, probe.reading.angles) }
  }

  are_sound(@probes, arm, @from, @to) and every index in 1..@probes.size {
    @probes[index - 1].tick + @probes[index - 1].reach >= @probes[index].tick - @probes[index].reach
  }
}

// The arm is at this pose at some point of the move.
pub spec fn Segment.visits(self, arm: Arm, pose: [F64]) -> Bool {
  opaque

  pose.size == arm.joints.size
    and @start().angles.size == arm.joints.size
    and arm.passes_through(@start().angles, @end().angles, pose)
}

// No part of a segment slips between the answers: each stretch from one tick to the next is wholly
// within the reach of a single sound probe.
pub proof fn nothing_is_missed(segment: Segment, arm: Arm, tick: Int) {
  require segment.is_shown_clear(arm)
  require segment.probes[0].tick <= tick < segment.probes[segment.probes.size - 1].tick
  claim any probe in segment.probes {
    probe.is_sound(arm, segment.from, segment.to)
      and probe.tick - probe.reach <= tick
      and tick + 1 <= probe.tick + probe.reach
  }

  // It's within the reach of one of the two probes that it lies between, since those meet.
  if segment.probes.find_where(probe => probe.tick > tick) is some(index) {
    prove index >= 1 and segment.probes[index - 1].tick <= tick < segment.probes[index].tick
  }
}

spec fn are_sound(probes: [Probe], arm: Arm, from: List<F64>, to: List<F64>) -> Bool {
  (every probe in probes { probe.is_sound(arm, from, to) })
    and every index in 1..probes.size { probes[index].follows(probes[index - 1], arm) }
}

spec fn Probe.follows(self, left: Probe, arm: Arm) -> Bool {
  left.tick < @tick and not contradict(arm, left.reading, @reading)
}

// The two answers differ by more than the rates and the simulator's accuracy can explain.
spec fn contradict(arm: Arm, first: Reading, second: Reading) -> Bool {
  opaque

  (max(first.clearance, 0.0) - max(second.clearance, 0.0)).abs()
    > allowed_change(arm.joints, first.angles, second.angles) + arm.noise
}

// The answer is for the pose at the probe's tick, and has enough to spare for the probe's reach.
spec fn Probe.is_sound(self, arm: Arm, from: List<F64>, to: List<F64>) -> Bool {
  opaque

  claim if result {
    is_within(arm.joints, @reading.angles) and from.size == arm.joints.size
  }

  is_within(arm.joints, from)
    and is_within(arm.joints, to)
    and is_within(arm.joints, @reading.angles)
    and is_at(@reading.angles, from, to, @tick)
    and @reading.clearance > arm.needed
    and @reach <= ticks_for(@reading.clearance - arm.needed, allowed_change(arm.joints, from, to))
}

spec fn is_at(pose: [F64], from: [F64], to: [F64], tick: Tick) -> Bool {
  if tick == 0 { return identical(pose, from) }
  if tick == ticks { return identical(pose, to) }

  pose.size == from.size and pose.size == to.size and every index in 0..pose.size {
    identical(pose[index], angle_between(from[index], to[index], F64(tick) / F64(ticks)))
  }
}

pub fn Segment.start(self) -> read Reading { @probes[0].reading }

pub fn Segment.end(self) -> read Reading { @probes[@probes.size - 1].reading }

pub fn Segment.length(self) -> F64 { distance(@start().angles, @end().angles) }

// Returns the index of the probe that's nearest to being this far from the start.
pub fn Segment.probe_near(self, along: F64) -> Size {
  @probes.find_min_by(probe => (distance(@start().angles, probe.reading.angles) - along).abs())
    else panic("a segment has probes")
}

// Fails if the answer is for a pose on the move, and contradicts a probe that's next to it.
pub fn Segment.expect_agreement(self, arm: Arm, answer: Reading) {
  proved require @is_shown_clear(arm), answer.angles.size == arm.joints.size

  for index in 1..@probes.size {
    (left, right) = (@probes[index - 1].reading, @probes[index].reading)
    if arm.passes_through(left.angles, right.angles, answer.angles) {
      expect_within_bounds(arm, left, answer)
      expect_within_bounds(arm, answer, right)
    }
  }
}

pub fn Segment.agrees_with(self, arm: Arm, answer: Reading) -> Bool {
  proved require @is_shown_clear(arm), answer.angles.size == arm.joints.size

  @expect_agreement(arm, answer) catch _ { return false }
  true
}

// Returns the move between two of the probes, which those from one to the other show to be clear.
pub fn Segment.part_between(self, first: Size, last: Size) -> Segment {
  require first < last < @probes.size
  claim identical(result.probes, @probes[first..last + 1])
  claim every arm: Arm {
    if @is_shown_clear(arm) { result.is_shown_clear(arm) }
  }

  Segment { probes: @probes[first..last + 1], from: @from, to: @to }
}

// Returns the move between two poses if it can be shown clear, and none if it can't. Its probes
// are at most `spacing` apart, even in open space.
pub fn show_clear(
  arm: Arm,
  from: Reading,
  to: Reading,
  spacing: F64,
  edit budget: Budget,
  simulator: Simulator,
) -> Segment? {
  proved require is_within(arm.joints, from.angles), is_within(arm.joints, to.angles)
  claim if succeeds and result is some(segment) {
    segment.is_shown_clear(arm)
      and identical(segment.start(), from)
      and identical(segment.end(), to)
  }

  // One unanswered query is enough to block the move.
  claim if succeeds and result is not none {
    budget.effort.unanswered == old budget.effort.unanswered
  }

  claim if contradict(arm, from, to) { fails }

  expect_within_bounds(arm, from, to)
  line = Line {
    from: from.angles,
    to: to.angles,
    change: arm.greatest_change(from.angles, to.angles),
    longest_reach: ticks_for(spacing / 2.0, distance(from.angles, to.angles)),
  }

  // Each pass asks about the middle of every gap, which finds an obstacle in fewer queries than
  // working along the line would.
  var probes: List<Probe> = [try line.probe(arm, 0, from), try line.probe(arm, ticks, to)]
  loop {
    invariant probes.size >= 2 and are_sound(probes, arm, line.from, line.to)
    invariant identical(probes[0].reading, from) and identical(probes[probes.size - 1].reading, to)
    invariant budget.effort.unanswered == old budget.effort.unanswered

    gaps = count_gaps(probes)
    if gaps == 0 {
      return Segment { probes, from: proof_only(line.from), to: proof_only(line.to) }
    }

    if probes.size - 2 + gaps > budget.max_queries_per_segment { return none }
    probes = try line.split_gaps(arm, probes, edit budget, simulator)
  }
}

fn meet(left: Probe, right: Probe) -> Bool { left.tick + left.reach >= right.tick - right.reach }

fn count_gaps(probes: [Probe]) -> Size {
  claim result <= probes.size
  claim if result == 0 {
    every index in 1..probes.size { meet(probes[index - 1], probes[index]) }
  }

  var gaps: Size = 0
  for index in 1..probes.size {
    if not meet(probes[index - 1], probes[index]) { gaps += 1 }
  }

  gaps
}

// The move that's being checked. `change` is the most that the clearance can change along it.
data Line { from: List<F64>, to: List<F64>, change: F64, longest_reach: Tick }

spec fn Line.fits(self, arm: Arm) -> Bool {
  is_within(arm.joints, @from)
    and is_within(arm.joints, @to)
    and identical(@change, allowed_change(arm.joints, @from, @to))
}

// Returns the probes with one more in each gap, or none if one of those is blocked.
fn Line.split_gaps(
  self,
  arm: Arm,
  take probes: List<Probe>,
  edit budget: Budget,
  simulator: Simulator,
) -> List<Probe>? {
  proved require @fits(arm), probes.size >= 2, are_sound(probes, arm, @from, @to)
  claim if succeeds and result is some(finer) {
    finer.size >= 2
      and are_sound(finer, arm, @from, @to)
      and identical(finer[0], probes[0])
      and identical(finer[finer.size - 1], probes[probes.size - 1])
      and budget.effort.unanswered == old budget.effort.unanswered
  }

  spec coarse = probes
  var finer = List<Probe>()
  finer.reserve(probes.size + count_gaps(probes))
  for done, right in take probes {
    invariant finer.size >= done and (done > 0 or finer.size == 0)
    invariant if done > 0 {
      identical(finer[0], coarse[0]) and identical(finer[finer.size - 1], coarse[done - 1])
    }

    invariant every probe in finer { probe.is_sound(arm, @from, @to) }
    invariant every index in 1..finer.size { finer[index].follows(finer[index - 1], arm) }
    invariant budget.effort.unanswered == old budget.effort.unanswered

    if finer.last() is some(left) and not meet(left, right) {
      finer.push(try @probe_gap(arm, left, right, edit budget, simulator))
    }

    finer.push(right)
  }

  finer
}

// Asks about the middle of a gap. Returns none if that's blocked, or the gap can't be split.
fn Line.probe_gap(
  self,
  arm: Arm,
  left: Probe,
  right: Probe,
  edit budget: Budget,
  simulator: Simulator,
) -> Probe? {
  proved require @fits(arm), not meet(left, right)
  proved require left.is_sound(arm, @from, @to), right.is_sound(arm, @from, @to)
  claim before Budget.ask(_, angles, _) { is_within(arm.joints, angles) }
  claim if succeeds and result is some(middle) {
    middle.is_sound(arm, @from, @to)
      and middle.follows(left, arm)
      and right.follows(middle, arm)
      and budget.effort.unanswered == old budget.effort.unanswered
  }

  // Even an answer that blocks the move is compared with those on both sides of it.
  claim fails
    == any Budget.ask returned some(answer) {
      contradict(arm, left.reading, answer) or contradict(arm, answer, right.reading)
    }

  tick = (left.tick + left.reach + right.tick - right.reach) / 2
  if tick == left.tick { return none }

  reading = try budget.ask(pose_between(@from, @to, F64(tick) / F64(ticks)), simulator)
  expect_within_bounds(arm, left.reading, reading)
  expect_within_bounds(arm, reading, right.reading)
  @probe(arm, tick, reading)
}

// Returns none if the reading itself is too close to something.
fn Line.probe(self, arm: Arm, tick: Tick, take reading: Reading) -> Probe? {
  proved require @fits(arm), is_within(arm.joints, reading.angles)
  proved require is_at(reading.angles, @from, @to, tick)
  claim if result is some(probe) {
    probe.is_sound(arm, @from, @to) and probe.tick == tick and identical(probe.reading, reading)
  }

  if not arm.is_clear(reading.clearance) { return none }

  spare = reading.clearance - arm.needed
  Probe { tick, reach: min(ticks_for(spare, @change), @longest_reach), reading }
}

// Returns how many whole ticks `amount` lasts for, if all of them together use up `total`.
fn ticks_for(amount: F64, total: F64) -> Tick {
  // Apart from rounding, those ticks use up no more than the amount.
  claim if 0.0 <= amount <= 1e30 and 1e-30 <= total <= 1e30 {
    total * (F64(result) / F64(ticks)) <= amount * (1.0 + 1e-12) + 1e-30
  }

  if amount >= total { return ticks }
  (amount / total * F64(ticks)).to_int_clamped(0, ticks)
}

// Any collision counts as a clearance of 0, since many simulators just answer -1 for one.
pub fn expect_within_bounds(arm: Arm, first: Reading, second: Reading) {
  proved require first.angles.size == arm.joints.size, second.angles.size == arm.joints.size
  claim fails == contradict(arm, first, second)

  difference = (max(first.clearance, 0.0) - max(second.clearance, 0.0)).abs()
  if difference > arm.greatest_change(first.angles, second.angles) + arm.noise {
    fail Problem.bounds_broken(Contradiction {
      first_angles: first.angles,
      first_clearance: first.clearance,
      second_angles: second.angles,
      second_clearance: second.clearance,
    })
  }
}
