// Repairs the caller's path, by keeping what's clear of it and finding detours for the rest.
//
// Any query may block something that was kept, or lift a block. So the work goes in rounds, and
// each begins by working out afresh what stays, from all of the answers so far.

import random
import ./arm { Arm }
import ./path { Path, ask_once_more }
import ./problem { Effort, Gap, Problem }
import ./search { find_path }
import ./segment { Segment }
import ./shorten { shorten }
import ./simulator { Budget, Reading, Simulator }
import ./stored { StoredPath }

// The part of the path from one kept waypoint to the next. It has no leg until a way is known.
data Stretch { from: Size, to: Size, leg: Leg? }

// One of the caller's own segments, or a detour.
data Leg { path: Path, before_shortening: Path? = none }

// The caller's own segments are straight, so this is only ever true of a detour.
fn Leg.awaits_shortening(self) -> Bool { @before_shortening is none and @path.segments.size > 1 }

pub data Mended {
  path: Path,
  // Each waypoint's index in the caller's path, or none if it's new.
  origins: List<Size?>,
  length_before_shortening: F64,
}

// `original` has been surveyed, and `is_fixed` says which of its waypoints can't be dropped.
pub fn mend(
  arm: Arm,
  edit original: StoredPath,
  is_fixed: [Bool],
  attempts: Int,
  edit rng: random.Rng,
  edit budget: Budget,
  simulator: Simulator,
) -> Mended {
  // A search tries the straight line first, and noise may hide what the survey found on it.
  budget.avoid(budget.too_close(arm))

  var stretches = List<Stretch>()
  loop {
    stretches = lay_out(arm, original, is_fixed, stretches, edit budget)
    if stretches.any(stretch => stretch.leg is none) {
      find_detours(arm, edit original, edit stretches, edit rng, edit budget, simulator)
    } else if stretches.any(stretch => stretch.leg is some(leg) and leg.awaits_shortening()) {
      shorten_detours(arm, original, edit stretches, attempts, edit rng, edit budget, simulator)
    } else {
      return join(stretches)
    }
  }
}

// Returns the stretches between the waypoints that aren't blocked.
fn lay_out(
  arm: Arm,
  original: StoredPath,
  is_fixed: [Bool],
  earlier: [Stretch],
  edit budget: Budget,
) -> List<Stretch> {
  too_close = budget.too_close(arm)
  var stretches = List<Stretch>(), from: Size = 0
  for to in 0..original.waypoints.size {
    if original.block_at(to, too_close, budget) is some(reason) {
      if is_fixed[to] { fail Problem.fixed_waypoint_blocked(to, reason) }
    } else if to > 0 {
      leg = usable_leg(arm, original, earlier, from, to, too_close, edit budget)
      stretches.push(Stretch { from, to, leg })
      from = to
    }
  }

  stretches
}

// Returns the caller's own segment if it's clear, or else an earlier detour that still is.
fn usable_leg(
  arm: Arm,
  original: StoredPath,
  earlier: [Stretch],
  from: Size,
  to: Size,
  too_close: [Reading],
  edit budget: Budget,
) -> Leg? {
  if to == from + 1 and original.segments[from] is some(segment) {
    path = Path.of([segment])
    if is_unblocked(path, arm, too_close, edit budget) { return Leg { path } }
  }

  stretch = try earlier.get(earlier.partition_point(stretch => stretch.from < from))
  if stretch.from != from or stretch.to != to { return none }

  leg = try stretch.leg
  if is_unblocked(leg.path, arm, too_close, edit budget) { leg } else { none }
}

// Later searches keep off whatever is too close on the path, or they could find it again forever.
fn is_unblocked(path: Path, arm: Arm, too_close: [Reading], edit budget: Budget) -> Bool {
  blockers = path.blockers_among(arm, too_close)
  budget.avoid(blockers)
  blockers.is_empty() and not path.has_unanswered(arm, budget)
}

// Finds a detour for each stretch that has no leg. It stops at the first that gets none, or whose
// search blocks any part of the path.
fn find_detours(
  arm: Arm,
  edit original: StoredPath,
  edit stretches: List<Stretch>,
  edit rng: random.Rng,
  edit budget: Budget,
  simulator: Simulator,
) {
  laid_out = budget.effort
  for index in 0..stretches.size {
    if stretches[index].leg is not none { continue }

    (from, to, before) = (stretches[index].from, stretches[index].to, budget.effort)
    stretches[index].leg =
      find_detour(arm, edit original, from, to, edit rng, edit budget, simulator)

    // After any query, it takes another round to know which stretch is the first without a leg.
    is_found = stretches[index].leg is not none
    if not is_found and budget.effort == laid_out {
      fail Problem.no_detour(Gap { from, to, effort: laid_out })
    }

    if is_disturbed(arm, original, stretches, before, edit budget, simulator) or not is_found {
      return
    }
  }
}

// Returns none if the queries run out, or an end turns out to be blocked.
fn find_detour(
  arm: Arm,
  edit original: StoredPath,
  from: Size,
  to: Size,
  edit rng: random.Rng,
  edit budget: Budget,
  simulator: Simulator,
) -> Leg? {
  start = try original.reading(from, edit budget, simulator)
  goal = try original.reading(to, edit budget, simulator)
  if not arm.is_clear(start.clearance) or not arm.is_clear(goal.clearance) { return none }

  Leg { path: try find_path(arm, start, goal, edit rng, edit budget, simulator) }
}

// Shortens each detour that hasn't been, and stops if that blocks any part of the path.
fn shorten_detours(
  arm: Arm,
  original: StoredPath,
  edit stretches: List<Stretch>,
  attempts: Int,
  edit rng: random.Rng,
  edit budget: Budget,
  simulator: Simulator,
) {
  for index in 0..stretches.size {
    edit leg = stretches[index].leg else continue
    if not leg.awaits_shortening() { continue }

    before = budget.effort
    leg.before_shortening = leg.path
    shorten(arm, edit leg.path, attempts, edit rng, edit budget, simulator)
    if is_disturbed(arm, original, stretches, before, edit budget, simulator) { return }
  }
}

// Returns whether the queries since `before` have blocked a kept waypoint or a leg. One dropped
// query mustn't do that, so it first asks once more about each such pose.
fn is_disturbed(
  arm: Arm,
  original: StoredPath,
  stretches: [Stretch],
  before: Effort,
  edit budget: Budget,
  simulator: Simulator,
) -> Bool {
  var is_blocked = false
  for pose in budget.unanswered_since(before) {
    if stretches.any(stretch => stretch.visits(arm, original, pose))
        and not ask_once_more(arm, pose, edit budget, simulator) {
      is_blocked = true
    }
  }

  for answer in budget.answers_since(before) {
    if arm.is_clear(answer.clearance) { continue }

    for stretch in stretches {
      if not stretch.visits(arm, original, answer.angles) { continue }

      // The next round won't look at the legs of a waypoint that it drops.
      if stretch.leg is some(leg) { leg.path.compare_with(arm, answer) }
      is_blocked = true
    }
  }

  is_blocked
}

fn Stretch.visits(self, arm: Arm, original: StoredPath, pose: [F64]) -> Bool {
  if @leg is some(leg) { return leg.path.segment_through(arm, pose) is not none }

  pose == original.waypoints[@from] or pose == original.waypoints[@to]
}

fn join(stretches: [Stretch]) -> Mended {
  var segments = List<Segment>(), origins: List<Size?> = [0], found_length = 0.0
  for stretch in stretches {
    leg = stretch.leg else panic("every stretch has a leg")
    segments.extend(leg.path.segments)
    origins.grow_by(leg.path.segments.size - 1, none)
    origins.push(stretch.to)
    for segment in (leg.before_shortening else leg.path).segments {
      found_length += segment.length()
    }
  }

  // No detour is longer than it was, but a tiny saving can be lost in the rounding of these sums.
  path = Path.of(segments)
  Mended { origins, length_before_shortening: max(found_length, path.length()), path }
}
