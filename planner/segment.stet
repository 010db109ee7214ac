// Shows that a straight move in joint space is clear, from a finite number of answers.
//
// An answer with clearance to spare also vouches for the poses around it, as far as the joints'
// rates couldn't use that spare up. A move is clear once those stretches leave no gap.

import ./arm { Arm, distance, pose_between }
import ./problem { Contradiction, Problem }
import ./simulator { Budget, Reading, Simulator }

// Positions on a line are whole ticks, so that rounding can't hide a gap between two stretches.
const ticks = 1 << 40

type Tick = Int where 0 <= it <= ticks

// An answer at a position on a line. It shows that the line is clear for `reach` ticks each way.
pub type Probe { tick: Tick, reach: Tick, pub readonly reading: Reading }

// A clear move from its first probe to its last.
pub type Segment { pub readonly probes: List<Probe> } where probes.size >= 2

pub fn Segment.start(self) -> read Reading { @probes[0].reading }

pub fn Segment.end(self) -> read Reading { @probes[@probes.size - 1].reading }

pub fn Segment.length(self) -> F64 { distance(@start().angles, @end().angles) }

// Returns the index of the probe that's nearest to being this far from the start.
pub fn Segment.probe_near(self, along: F64) -> Size {
  @probes.find_min_by(probe => (distance(@start().angles, probe.reading.angles) - along).abs())
    else panic("a segment has probes")
}

// Returns the move between two of the probes, which those from one to the other show to be clear.
pub fn Segment.part_between(self, first: Size, last: Size) -> Segment {
  require first < last < @probes.size

  Segment { probes: @probes[first..last + 1] }
}

// Returns the move between two poses if it can be shown clear, and none if it can't. Its probes
// are at most `spacing` apart, even in open space.
pub fn check(
  arm: Arm,
  from: Reading,
  to: Reading,
  spacing: F64,
  edit budget: Budget,
  simulator: Simulator,
) -> Segment? {
  line = Line {
    change: arm.greatest_change(from.angles, to.angles),
    longest_reach: ticks_for(spacing / 2.0, distance(from.angles, to.angles)),
  }

  expect_within_bounds(arm, from, to)
  var probes: List<Probe> = [try line.probe(arm, 0, from), try line.probe(arm, ticks, to)]
  var asked = 0

  // Each pass asks about the middle of every gap, which finds an obstacle in fewer queries than
  // working along the line would.
  while has_gap(probes) {
    var finer = List<Probe>()
    for right in take probes {
      if finer.last() is some(left) and not meet(left, right) {
        tick = (left.tick + left.reach + right.tick - right.reach) / 2
        if tick == left.tick or asked >= budget.max_queries_per_segment { return none }

        asked += 1
        reading = try budget.ask(pose_between(from.angles, to.angles, fraction(tick)), simulator)
        expect_within_bounds(arm, left.reading, reading)
        expect_within_bounds(arm, reading, right.reading)
        finer.push(try line.probe(arm, tick, reading))
      }

      finer.push(right)
    }

    probes = finer
  }

  Segment { probes }
}

fn fraction(tick: Tick) -> F64 { F64(tick) / F64(ticks) }

fn meet(left: Probe, right: Probe) -> Bool { left.tick + left.reach >= right.tick - right.reach }

fn has_gap(probes: [Probe]) -> Bool {
  any index in 1..probes.size { not meet(probes[index - 1], probes[index]) }
}

// `change` is the most that the clearance can change from one end to the other.
data Line { change: F64, longest_reach: Tick }

// Returns none if the reading itself is too close to something.
fn Line.probe(self, arm: Arm, tick: Tick, take reading: Reading) -> Probe? {
  if not arm.is_clear(reading.clearance) { return none }

  spare = reading.clearance - arm.needed
  Probe { tick, reach: min(ticks_for(spare, @change), @longest_reach), reading }
}

// Returns how many whole ticks `amount` lasts for, if all of them together use up `total`.
fn ticks_for(amount: F64, total: F64) -> Tick {
  if amount >= total { return ticks }
  (amount / total * F64(ticks)).to_int_clamped(0, ticks)
}

// Any collision counts as a clearance of 0, since many simulators just answer -1 for one.
fn expect_within_bounds(arm: Arm, first: Reading, second: Reading) {
  difference = (max(first.clearance, 0.0) - max(second.clearance, 0.0)).abs()
  if difference > arm.greatest_change(first.angles, second.angles) + arm.noise {
    fail Problem.bounds_broken(Contradiction {
      first_angles: first.angles,
      first_clearance: first.clearance,
      second_angles: second.angles,
      second_clearance: second.clearance,
    })
  }
}
