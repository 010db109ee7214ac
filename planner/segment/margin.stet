// The step from "covered by probes" to "keeps the margin", with all of the rounding counted.

part of segment

// Wherever the arm is between the segment's ends, one of its answers vouches for that pose. This is
// in the caller's terms alone, and says nothing of ticks or reaches.
pub spec fn Segment.keeps_margin(self, joints: [Joint], margin: F64, accuracy: F64) -> Bool {
  opaque

  every pose: List<F64>, at: F64 {
    if is_on_line(joints, pose, @start().angles, @end().angles, at) {
      any probe in @probes { vouches_for(probe.reading, pose, joints, margin, accuracy) }
    }
  }
}

// The margin is left even if the answer is too high by the accuracy, and the clearance falls as
// fast as the rates allow on the way to the pose. Half of the allowance is left too, which is far
// more than this sum's own rounding. The 1e-29 is for numbers that underflow.
spec fn vouches_for(
  answer: Reading,
  pose: [F64],
  joints: [Joint],
  margin: F64,
  accuracy: F64,
) -> Bool {
  margin
      + accuracy
      + allowed_change(joints, answer.angles, pose)
      + 0.5 * float_allowance(joints, margin, accuracy)
    <= answer.clearance + 1e-29
}

pub proof fn shown_clear_keeps_margin(segment: Segment, arm: Arm, margin: F64, accuracy: F64) {
  require segment.is_shown_clear(arm), is_made_for(arm, margin, accuracy)
  claim segment.keeps_margin(arm.joints, margin, accuracy)

  prove every pose: List<F64>, at: F64 {
    if is_on_line(arm.joints, pose, segment.start().angles, segment.end().angles, at) {
      any probe in segment.probes {
        vouches_for(probe.reading, pose, arm.joints, margin, accuracy)
      }
    }
  } by {
    if is_on_line(arm.joints, pose, segment.start().angles, segment.end().angles, at) {
      pose_is_vouched_for(segment, arm, margin, accuracy, pose, at)
    }
  }
}

pub spec fn is_made_for(arm: Arm, margin: F64, accuracy: F64) -> Bool {
  are_ordinary(arm.joints)
    and 0.0 <= margin <= 1e12
    and 0.0 <= accuracy <= 1e12
    and identical(arm.needed, margin + (accuracy + float_allowance(arm.joints, margin, accuracy)))
}

spec fn share(tick: Tick) -> F64 { F64(tick) / F64(ticks) }

spec fn Probe.mark(self) -> Mark { Mark { pose: @reading.angles, at: share(@tick) } }

proof fn pose_is_vouched_for(
  segment: Segment,
  arm: Arm,
  margin: F64,
  accuracy: F64,
  pose: [F64],
  at: F64,
) {
  require segment.is_shown_clear(arm), is_made_for(arm, margin, accuracy)
  require is_on_line(arm.joints, pose, segment.start().angles, segment.end().angles, at)
  claim any probe in segment.probes {
    vouches_for(probe.reading, pose, arm.joints, margin, accuracy)
  }

  spec (first, last) = (segment.probes[0], segment.probes[segment.probes.size - 1])
  spec position = angle_between(share(first.tick), share(last.tick), at)
  spec tick = tick_below(first.tick, last.tick, at)
  nothing_is_missed(segment, arm, tick)
  if segment.probes.find_where(probe => probe.tick - probe.reach <= tick < probe.tick + probe.reach)
      is some(index) {
    spec probe = segment.probes[index]
    is_within_reach(position, tick, probe.tick, probe.reach)
    probe_vouches(arm, margin, accuracy, segment.from, segment.to, first, last, probe, Mark {
      pose,
      at,
    })
  }
}

// The tick that begins the stretch in which a position lies.
spec fn tick_below(first: Tick, last: Tick, at: F64) -> Tick {
  require first < last, 0.0 <= at <= 1.0

  spec position = angle_between(share(first), share(last), at)
  claim first <= result < last, 0.0 <= position <= 1.0, share(first) <= share(last)
  claim share(result) - 2e-15 <= position <= share(result + 1) + 2e-15

  (angle_between(share(first), share(last), at) * F64(ticks)).to_int_clamped(first, last - 1)
}

proof fn is_within_reach(position: F64, tick: Tick, center: Tick, reach: Tick) {
  require center - reach <= tick < center + reach, tick < ticks, 0.0 <= position <= 1.0
  require share(tick) - 2e-15 <= position <= share(tick + 1) + 2e-15
  claim -(share(reach) + 1e-14) <= position - share(center) <= share(reach) + 1e-14
}

proof fn probe_is_on_line(probe: Probe, arm: Arm, from: List<F64>, to: List<F64>) {
  require are_ordinary(arm.joints), probe.is_sound(arm, from, to)
  claim is_on_line(arm.joints, probe.reading.angles, from, to, share(probe.tick))

  ends_are_on_line(arm.joints, from, to)
  if 0 < probe.tick < ticks {
    between_is_on_line(arm.joints, probe.reading.angles, from, to, share(probe.tick))
  }
}

proof fn probe_vouches(
  arm: Arm,
  margin: F64,
  accuracy: F64,
  from: List<F64>,
  to: List<F64>,
  first: Probe,
  last: Probe,
  probe: Probe,
  other: Mark,
) {
  require is_made_for(arm, margin, accuracy), probe.is_sound(arm, from, to)
  require first.is_sound(arm, from, to),
    last.is_sound(arm, from, to),
    share(first.tick) <= share(last.tick)
  require is_on_line(arm.joints, other.pose, first.reading.angles, last.reading.angles, other.at)

  spec apart = share(probe.reach) + 1e-14

  require -apart
    <= angle_between(share(first.tick), share(last.tick), other.at) - share(probe.tick)
    <= apart

  claim vouches_for(probe.reading, other.pose, arm.joints, margin, accuracy)

  probe_is_on_line(first, arm, from, to)
  probe_is_on_line(last, arm, from, to)
  probe_is_on_line(probe, arm, from, to)
  change_is_in_proportion(
    arm.joints,
    from,
    to,
    probe.mark(),
    first.mark(),
    last.mark(),
    other,
    apart,
  )

  spec sweep = sweep_of_first(arm.joints.size, arm.joints)
  spec whole = allowed_change(arm.joints, from, to)
  spec near = allowed_change(arm.joints, probe.reading.angles, other.pose)
  reach_is_afforded(probe.reading.clearance, arm.needed, whole, probe.reach, sweep)
  allowance_is_enough(
    probe.reading.clearance,
    margin,
    accuracy,
    sweep,
    whole,
    near,
    share(probe.reach),
  )
}

proof fn reach_is_afforded(clearance: F64, needed: F64, whole: F64, reach: Tick, sweep: F64) {
  require 0.0 <= sweep <= 1e25, 0.0 <= whole <= 4.0 * sweep + 1e-35, 0.0 <= needed <= 1e17
  require clearance > needed, reach <= ticks_for(clearance - needed, whole)
  claim 0.0 <= share(reach) <= 1.0
  claim clearance > 1e29
    or needed + share(reach) * whole <= clearance + 1e-11 * sweep + 1e-15 * needed + 5e-30

  if clearance <= 1e29 and whole >= 1e-30 {
    spec spare = clearance - needed
    spec most = ticks_for(spare, whole)
    prove share(reach) <= share(most)
    prove share(reach) * whole <= whole * share(most)
    prove share(reach) * whole <= spare * (1.0 + 1e-12) + 1e-30
    prove share(reach) * whole <= whole
    prove share(reach) * whole <= spare + 8e-12 * sweep + 2e-30
  }
}

proof fn allowance_is_enough(
  clearance: F64,
  margin: F64,
  accuracy: F64,
  sweep: F64,
  whole: F64,
  near: F64,
  reach: F64,
) {
  spec allowance = 1e-9 * (margin + accuracy + sweep)
  spec needed = margin + (accuracy + allowance)

  require 0.0 <= margin <= 1e12, 0.0 <= accuracy <= 1e12, 0.0 <= reach <= 1.0
  require 0.0 <= sweep <= 1e25, 0.0 <= whole <= 4.0 * sweep + 1e-35
  require 0.0 <= near <= (reach + 1e-14) * whole + 1e-10 * sweep + 1e-35
  require clearance > needed
  require clearance > 1e29
    or needed + reach * whole <= clearance + 1e-11 * sweep + 1e-15 * needed + 5e-30

  claim margin + accuracy + near + 0.5 * allowance <= clearance + 1e-29

  prove 0.0 <= reach * whole <= whole
}
