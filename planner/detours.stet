// Repairs the caller's path, by keeping what's clear of it and finding detours for the rest.
//
// Any query may block something that was kept, or lift a block. So the work goes in rounds, and
// each begins by working out afresh what stays, from all of the answers so far.

import ./arm { Arm, is_on, is_within }
import ./avoided { Avoided }
import ./blocks { Blocks, too_close_on, unanswered_on }
import ./grid { can_snap, is_on_grid }
import ./lookup { Move, method_for }
import ./path { Path, Ruling, is_chain, is_unblocked, leads }
import ./problem { Effort, Gap, Problem }
import ./search { find_path }
import ./search_state { SearchState }
import ./segment { Segment, expect_within_bounds }
import ./shorten { shorten }
import ./simulator { Budget, Reading, Simulator, ask_once_more }
import ./stored { StoredPath }
import ./watch { Watch }

// The part of the path from one kept waypoint to the next. It has no leg until a way is known.
data Stretch { from: Size, to: Size, leg: Leg? }

// One of the caller's own segments, or a detour.
data Leg { path: Path, before_shortening: Path? = none }

// The caller's own segments are straight, so this is only ever true of a detour.
fn Leg.awaits_shortening(self) -> Bool { @before_shortening is none and @path.segments.size > 1 }

pub data RepairedPath {
  path: Path,
  // Each waypoint's index in the caller's path, or none if it's new.
  origins: List<Size?>,
  length_before_shortening: F64,
}

// The leg is shown clear, and goes from one waypoint to the other. Shortening hasn't made it
// longer.
spec fn Leg.joins(self, from: [F64], to: [F64], arm: Arm) -> Bool {
  leads(@path.segments, arm, @path.start(), @path.end())
    and identical(@path.start().angles, from)
    and identical(@path.end().angles, to)
    and if @before_shortening is some(found) {
      identical(@path, found) or @path.length() < found.length()
    }
}

spec fn Stretch.is_sound(self, arm: Arm, waypoints: [List<F64>]) -> Bool {
  @from < @to < waypoints.size
    and if @leg is some(leg) { leg.joins(waypoints[@from], waypoints[@to], arm) }
}

spec fn are_sound(stretches: [Stretch], arm: Arm, waypoints: [List<F64>]) -> Bool {
  every stretch in stretches { stretch.is_sound(arm, waypoints) }
}

// The stretches follow on from each other, from the first waypoint to this one.
spec fn reach(stretches: [Stretch], waypoint: Int) -> Bool {
  if stretches.size == 0 { return waypoint == 0 }

  stretches[0].from == 0
    and stretches[stretches.size - 1].to == waypoint
    and every index in 1..stretches.size { stretches[index - 1].to == stretches[index].from }
}

// The stretch skips only blocked waypoints, and its leg isn't blocked. A clear segment is its own
// leg.
spec fn Stretch.is_up_to_date(self, arm: Arm, original: StoredPath, budget: Budget) -> Bool {
  (every index in @from + 1..@to { original.is_blocked(index, arm, budget) })
    and (if @leg is some(leg) {
      every segment in leg.path.segments { is_unblocked(segment, arm, budget) }
    })
    and if @to == @from + 1 and original.is_clear(@from, arm, budget) {
      @leg is some(leg) and leg.path.segments.size == 1
    }
}

// Of the caller's waypoints up to `last`, each that isn't blocked is among the origins, in order,
// and nothing comes between the ends of a clear segment.
pub spec fn keeps(
  origins: [Size?],
  original: StoredPath,
  last: Int,
  arm: Arm,
  budget: Budget,
) -> Bool {
  (every index in 0..=last {
    original.is_blocked(index, arm, budget)
      or any origin in origins { origin is some(kept) and kept == index }
  })
    and every at in 1..origins.size {
      if origins[at - 1] is some(index)
          and original.is_clear(index, arm, budget)
          and not original.is_blocked(index + 1, arm, budget) {
        origins[at] is some(next) and next == index + 1
      }
    }
}

// The origins go up from 0 to `last`, apart from those of new waypoints.
pub spec fn are_in_order(origins: [Size?], last: Int) -> Bool {
  origins.size >= 1
    and origins[0] is some(first)
    and first == 0
    and origins[origins.size - 1] is some(final)
    and final == last
    and (every origin in origins {
      if origin is some(index) { index <= last }
    })
    and every early in 0..origins.size, late in 0..origins.size {
      if early < late and origins[early] is some(a) and origins[late] is some(b) { a < b }
    }
}

// Each segment that ends at one of the caller's waypoints ends exactly there, and the first begins
// at the first.
pub spec fn are_exact(origins: [Size?], segments: [Segment], waypoints: [List<F64>]) -> Bool {
  origins.size == segments.size + 1
    and waypoints.size >= 1
    and (segments.size == 0 or identical(segments[0].start().angles, waypoints[0]))
    and every at, segment in segments {
      if origins[at + 1] is some(index) {
        index < waypoints.size and identical(segment.end().angles, waypoints[index])
      }
    }
}

pub spec fn new_ones_are_on_grid(origins: [Size?], segments: [Segment], arm: Arm) -> Bool {
  origins.size == segments.size + 1 and every at, segment in segments {
    origins[at + 1] is not none or is_on_grid(arm, segment.end().angles)
  }
}

// `original` has been surveyed, and `is_fixed` says which of its waypoints can't be dropped.
pub fn repair_path(
  arm: Arm,
  edit original: StoredPath,
  is_fixed: [Bool],
  attempts: Int,
  edit state: SearchState,
  edit budget: Budget,
  simulator: Simulator,
) -> RepairedPath {
  proved require can_snap(arm), original.is_sound(arm)
  proved require is_fixed.size == original.waypoints.size, is_fixed[0], is_fixed[is_fixed.size - 1]
  claim if succeeds {
    is_chain(result.path.segments, arm)
      and (every segment in result.path.segments { is_unblocked(segment, arm, budget) })
      and not result.path.length() > result.length_before_shortening
  }

  claim if succeeds {
    are_in_order(result.origins, original.waypoints.size - 1)
      and are_exact(result.origins, result.path.segments, original.waypoints)
      and new_ones_are_on_grid(result.origins, result.path.segments, arm)
      and keeps(result.origins, original, original.waypoints.size - 1, arm, budget)
      and every index, must_stay in is_fixed {
        not (must_stay and original.is_blocked(index, arm, budget))
      }
  }

  claim before Budget.ask(_, angles, _) { is_within(arm.joints, angles) }

  // A search tries the straight line first, and noise may hide what the survey found on it.
  state.avoided.add(arm, budget.answers)

  var fixed = List<List<F64>>()
  for index, pose in original.waypoints {
    if is_fixed[index] { fixed.push(pose) }
  }

  state.watch = Watch.new(arm, fixed)

  var stretches = List<Stretch>()
  loop {
    // Each round starts from legs that were shown clear, even if they have been blocked since.
    invariant original.is_sound(arm) and are_sound(stretches, arm, original.waypoints)

    stretches = lay_out(arm, original, is_fixed, stretches, edit state.avoided, budget)
    if stretches.any(stretch => stretch.leg is none) {
      find_detours(arm, edit original, edit stretches, edit state, edit budget, simulator)
    } else if stretches.any(stretch => stretch.leg is some(leg) and leg.awaits_shortening()) {
      shorten_detours(arm, original, edit stretches, attempts, edit state, edit budget, simulator)
    } else {
      return join(stretches)
    }
  }
}

// Returns the stretches between the waypoints that aren't blocked.
fn lay_out(
  arm: Arm,
  original: StoredPath,
  is_fixed: [Bool],
  earlier: [Stretch],
  edit avoided: Avoided,
  budget: Budget,
) -> List<Stretch> {
  proved require original.is_sound(arm), are_sound(earlier, arm, original.waypoints)
  proved require is_fixed.size == original.waypoints.size, is_fixed[0], is_fixed[is_fixed.size - 1]
  claim if succeeds {
    are_sound(result, arm, original.waypoints)
      and reach(result, original.waypoints.size - 1)
      and (every stretch in result { stretch.is_up_to_date(arm, original, budget) })
      and every index, must_stay in is_fixed {
        not (must_stay and original.is_blocked(index, arm, budget))
      }
  }

  blocks = Blocks.of(arm, budget, method_for(original.segments.size))
  var stretches = List<Stretch>(), from: Size = 0
  for to in 0..original.waypoints.size {
    invariant from < max(to, 1)
      and reach(stretches, from)
      and are_sound(stretches, arm, original.waypoints)
    invariant every index in from + 1..to { original.is_blocked(index, arm, budget) }

    if original.block_at(to, arm, blocks) is some(reason) {
      if is_fixed[to] { fail Problem.fixed_waypoint_blocked(to, reason) }
    } else if to > 0 {
      leg = reuse_leg(arm, original, earlier, from, to, blocks, edit avoided, budget)
      stretches.push(Stretch { from, to, leg })
      from = to
    }
  }

  stretches
}

// Returns the caller's own segment if it's clear, or else an earlier detour that still is.
fn reuse_leg(
  arm: Arm,
  original: StoredPath,
  earlier: [Stretch],
  from: Size,
  to: Size,
  blocks: Blocks,
  edit avoided: Avoided,
  budget: Budget,
) -> Leg? {
  proved require original.is_sound(arm), are_sound(earlier, arm, original.waypoints)
  proved require from < to < original.waypoints.size, blocks.are_from(arm, budget)
  claim if succeeds and result is some(leg) {
    leg.joins(original.waypoints[from], original.waypoints[to], arm)
      and every segment in leg.path.segments { is_unblocked(segment, arm, budget) }
  }

  claim if succeeds and to == from + 1 and original.is_clear(from, arm, budget) {
    result is some(leg) and leg.path.segments.size == 1
  }

  if to == from + 1 and original.segments[from] is some(segment) {
    path = Path.of([segment])
    if vet_leg(path, arm, blocks, edit avoided, budget) is :open { return Leg { path } }
  }

  stretch = try earlier.get(earlier.partition_point(stretch => stretch.from < from))
  if stretch.from != from or stretch.to != to { return none }

  leg = try stretch.leg
  if vet_leg(leg.path, arm, blocks, edit avoided, budget) is :open { leg } else { none }
}

// Rules a leg out if any pose on it is blocked. Later searches avoid those that are too close.
fn vet_leg(path: Path, arm: Arm, blocks: Blocks, edit avoided: Avoided, budget: Budget) -> Ruling {
  proved require every segment in path.segments { segment.is_shown_clear(arm) }
  proved require blocks.are_from(arm, budget)
  claim if succeeds {
    (result is :open) == every segment in path.segments { is_unblocked(segment, arm, budget) }
  }

  // A detour is seldom blocked, and it's quicker to ask about all of its segments at once.
  if path.segments.size > 1 and blocks.miss(arm, path.moves()) { return :open }

  var ruling = Ruling.open
  for segment in path.segments {
    block = blocks.on(arm, segment.start().angles, segment.end().angles) else continue
    if block is :too_close(_) { return avoided.learn_from(arm, path, budget) }
    ruling = :blocked
  }

  ruling
}

// Finds a detour for each stretch that has no leg. It stops at the first that gets none, or whose
// search blocks any part of the path.
fn find_detours(
  arm: Arm,
  edit original: StoredPath,
  edit stretches: List<Stretch>,
  edit state: SearchState,
  edit budget: Budget,
  simulator: Simulator,
) {
  proved require can_snap(arm)
  proved require original.is_sound(arm), are_sound(stretches, arm, original.waypoints)
  claim if succeeds {
    original.is_sound(arm) and are_sound(stretches, arm, original.waypoints)
  }

  laid_out = budget.effort
  for index in 0..stretches.size {
    invariant original.is_sound(arm) and are_sound(stretches, arm, original.waypoints)

    if stretches[index].leg is not none { continue }

    (from, to, before) = (stretches[index].from, stretches[index].to, budget.effort)
    stretches[index].leg =
      find_detour(arm, edit original, from, to, edit state, edit budget, simulator)

    // After any query, it takes another round to know which stretch is the first without a leg.
    is_found = stretches[index].leg is not none
    if not is_found and budget.effort == laid_out {
      fail Problem.no_detour(Gap { from, to, effort: laid_out })
    }

    if recheck_kept(arm, original, stretches, before, edit budget, simulator) is :blocked
        or not is_found {
      return
    }
  }
}

// Returns none if the queries run out, or an end or a fixed waypoint turns out to be blocked.
fn find_detour(
  arm: Arm,
  edit original: StoredPath,
  from: Size,
  to: Size,
  edit state: SearchState,
  edit budget: Budget,
  simulator: Simulator,
) -> Leg? {
  proved require can_snap(arm), original.is_sound(arm), from < to < original.waypoints.size
  claim if succeeds {
    original.is_sound(arm)
      and if result is some(leg) {
        leg.joins(original.waypoints[from], original.waypoints[to], arm)
      }
  }

  start = try original.reading(from, edit budget, simulator)
  goal = try original.reading(to, edit budget, simulator)
  if not arm.is_clear(start.clearance) or not arm.is_clear(goal.clearance) { return none }

  state.watch.turn_to(arm, start.angles, goal.angles, edit budget)
  match find_path(arm, start, goal, edit state, edit budget, simulator) {
    :found(path) => Leg { path }
    :out_of_queries | :lost_waypoint(:unanswered) => none
    :lost_waypoint(:too_close(answer)) => {
      // There may be no leg to compare it with, and a contradiction mustn't just drop the waypoint.
      for end in [start, goal] {
        if is_on(arm, end.angles, end.angles, answer.angles) {
          expect_within_bounds(arm, end, answer)
        }
      }

      none
    }
  }
}

// Shortens each detour that hasn't been, and stops if that blocks any part of the path.
fn shorten_detours(
  arm: Arm,
  original: StoredPath,
  edit stretches: List<Stretch>,
  attempts: Int,
  edit state: SearchState,
  edit budget: Budget,
  simulator: Simulator,
) {
  proved require can_snap(arm)
  proved require original.is_sound(arm), are_sound(stretches, arm, original.waypoints)
  claim if succeeds { are_sound(stretches, arm, original.waypoints) }

  for index in 0..stretches.size {
    invariant are_sound(stretches, arm, original.waypoints)

    edit leg = stretches[index].leg else continue
    if not leg.awaits_shortening() { continue }

    before = budget.effort
    state.watch.turn_to(arm, leg.path.start().angles, leg.path.end().angles, edit budget)
    leg.before_shortening = leg.path
    shorten(arm, edit leg.path, attempts, edit state, edit budget, simulator)
    if recheck_kept(arm, original, stretches, before, edit budget, simulator) is :blocked { return }
  }
}

// Rules on the kept waypoints and the legs, going by the queries since `before`. One dropped query
// mustn't block them, so it first asks once more about each such pose. Fails on a contradiction.
fn recheck_kept(
  arm: Arm,
  original: StoredPath,
  stretches: [Stretch],
  before: Effort,
  edit budget: Budget,
  simulator: Simulator,
) -> Ruling {
  proved require original.is_sound(arm), are_sound(stretches, arm, original.waypoints)
  proved require 0 <= before.queries - before.unanswered <= budget.answers.size

  kept = kept_moves(arm, original, stretches)
  method = method_for(kept.size)
  var ruling = Ruling.open
  for pose in unanswered_on(arm, kept, budget, before, method) {
    if not ask_once_more(arm, pose, edit budget, simulator) { ruling = :blocked }
  }

  for answer in too_close_on(arm, kept, budget.answers_since(before), method) {
    // The next round won't look at the legs of a waypoint that it drops.
    for stretch in stretches {
      if stretch.leg is some(leg) and leg.path.segment_through(arm, answer.angles) is not none {
        leg.path.expect_agreement(arm, answer)
      }
    }

    ruling = :blocked
  }

  ruling
}

// Returns the segments of the legs, and a move that goes nowhere for each kept waypoint.
fn kept_moves(arm: Arm, original: StoredPath, stretches: [Stretch]) -> List<Move> {
  proved require original.is_sound(arm), are_sound(stretches, arm, original.waypoints)
  claim every move in result { move.is_within(arm) }

  var moves = List<Move>()
  for stretch in stretches {
    (from, to) = (original.waypoints[stretch.from], original.waypoints[stretch.to])
    moves.push(Move { from, to: from })
    moves.push(Move { from: to, to })
    if stretch.leg is some(leg) { moves.append(leg.path.moves()) }
  }

  moves
}

fn join(stretches: [Stretch]) -> RepairedPath {
  proved require stretches.size >= 1, reach(stretches, stretches[stretches.size - 1].to)
  proved require every stretch in stretches { stretch.from < stretch.to }
  claim are_in_order(result.origins, stretches[stretches.size - 1].to)
  claim not result.path.length() > result.length_before_shortening
  claim every arm: Arm, waypoints: List<List<F64>> {
    if are_sound(stretches, arm, waypoints) {
      is_chain(result.path.segments, arm)
        and are_exact(result.origins, result.path.segments, waypoints)
        and new_ones_are_on_grid(result.origins, result.path.segments, arm)
    }
  }

  claim every arm: Arm, original: StoredPath, budget: Budget {
    if every stretch in stretches { stretch.is_up_to_date(arm, original, budget) } {
      (every segment in result.path.segments { is_unblocked(segment, arm, budget) })
        and keeps(result.origins, original, stretches[stretches.size - 1].to, arm, budget)
    }
  }

  var segments = List<Segment>(), origins: List<Size?> = [0], found_length = 0.0
  spec var reached = 0
  for done, stretch in stretches {
    invariant reached == if done == 0 { 0 } else { stretches[done - 1].to }
    invariant origins.size == segments.size + 1
      and segments.size >= done
      and are_in_order(origins, reached)

    invariant every arm: Arm, original: StoredPath, budget: Budget {
      if every each in stretches { each.is_up_to_date(arm, original, budget) } {
        (every segment in segments { is_unblocked(segment, arm, budget) })
          and keeps(origins, original, reached, arm, budget)
      }
    }

    leg = stretch.leg else panic("every stretch has a leg")
    segments.extend(leg.path.segments)
    origins.grow_by(leg.path.segments.size - 1, none)
    origins.push(stretch.to)
    spec reached = stretch.to
    for segment in (leg.before_shortening else leg.path).segments {
      found_length += segment.length()
    }
  }

  // No detour is longer than it was, but a tiny saving can be lost in the rounding of these sums.
  path = Path.of(segments)
  RepairedPath { origins, length_before_shortening: max(found_length, path.length()), path }
}
