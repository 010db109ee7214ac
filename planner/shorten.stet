// Shortens a path by replacing parts of it with straight segments.
//
// A shortcut runs between two poses that the simulator has already answered for. What's left of a
// segment that it cuts is then still shown clear by that segment's own answers.
//
// With a resolution, a new waypoint has to be on the grid, which takes it off the segment that it
// cuts. So the moves to and from such a shortcut are new too, and have to be checked.

import random
import ./arm { Arm, distance, is_within }
import ./avoided { Avoided }
import ./blocks { has_unanswered }
import ./grid { can_cut_anywhere, can_snap, is_on_grid, snap }
import ./path { Path, Place, leads, length_along }
import ./search_state { SearchState }
import ./segment { Segment, show_clear }
import ./simulator { Budget, PoseKey, Reading, Simulator, key_of }

// A random shortcut may add waypoints, so it has to save this share of the path's length.
const worthwhile_saving = 1e-3

// Dropping a waypoint only has to save more than rounding could account for.
const real_saving = 1e-9

// A shortcut has at least this many probes in each step, so that later ones can cut its corners.
const probes_per_step = 4.0

spec fn is_clear(path: Path, arm: Arm) -> Bool {
  leads(path.segments, arm, path.start(), path.end())
}

// The path is still clear, has the same ends, and either hasn't changed or is shorter.
spec fn is_no_worse(path: Path, earlier: Path, arm: Arm) -> Bool {
  leads(path.segments, arm, earlier.start(), earlier.end())
    and (identical(path, earlier) or path.length() < earlier.length())
}

// Stops early, with the best path so far, if the queries run out or block a watched waypoint.
pub fn shorten(
  arm: Arm,
  edit path: Path,
  attempts: Int,
  edit state: SearchState,
  edit budget: Budget,
  simulator: Simulator,
) {
  proved require can_snap(arm), is_clear(path, arm)
  claim if succeeds { is_no_worse(path, old path, arm) }
  claim before Budget.ask(_, angles, _) { is_within(arm.joints, angles) }

  if attempts == 0 { return }

  var tried = Set<List<PoseKey>>()

  // An attempt may make no query, so waiting for the budget to be spent could take forever.
  for _ in 0..min(attempts, budget.max_queries) {
    invariant is_no_worse(path, old path, arm)

    if state.watch.follow_up(arm, edit budget, simulator) is not none { return }
    if budget.is_spent() or path.segments.size == 1 { break }

    // Only a shortcut across a corner can save anything.
    corner =
      path.length_to(Place { segment: 1 + state.rng.below(path.segments.size - 1), probe: 0 })
    from = path.place_near(corner - random_span(path, edit state.rng))
    to = path.place_near(corner + random_span(path, edit state.rng))
    if from.segment >= to.segment { continue }

    if can_cut_anywhere(arm) {
      _ = try_shortcut(
        arm,
        edit path,
        from,
        to,
        worthwhile_saving,
        edit state.avoided,
        edit budget,
        simulator,
      )
    } else {
      try_shortcut_on_grid(
        arm,
        edit path,
        from,
        to,
        edit tried,
        edit state.avoided,
        edit budget,
        simulator,
      )
    }
  }

  drop_waypoints(arm, edit path, edit state, edit budget, simulator)
}

// Long spans remove detours, but most are short, since those are the ones that fit near obstacles.
fn random_span(path: Path, edit rng: random.Rng) -> F64 { rng.float().powi(3) * path.length() }

fn drop_waypoints(
  arm: Arm,
  edit path: Path,
  edit state: SearchState,
  edit budget: Budget,
  simulator: Simulator,
) {
  proved require is_clear(path, arm)
  claim if succeeds { is_no_worse(path, old path, arm) }

  var index: Size = 0
  while index + 1 < path.segments.size {
    invariant is_no_worse(path, old path, arm)

    if state.watch.follow_up(arm, edit budget, simulator) is not none { return }

    from = Place { segment: index, probe: 0 }
    to = path.end_of(index + 1)
    if not try_shortcut(
      arm,
      edit path,
      from,
      to,
      real_saving,
      edit state.avoided,
      edit budget,
      simulator,
    ) {
      index += 1
    }
  }
}

// Takes the shortcut if it's clear and saves more than `least_saving`, as a share of the length.
fn try_shortcut(
  arm: Arm,
  edit path: Path,
  from: Place,
  to: Place,
  least_saving: F64,
  edit avoided: Avoided,
  edit budget: Budget,
  simulator: Simulator,
) -> Bool {
  proved require path.has(from), path.has(to), path.can_be_cut(arm, from, to)
  proved require is_clear(path, arm)
  claim if succeeds { is_no_worse(path, old path, arm) }

  (start, end) = (path.reading_at(from), path.reading_at(to))

  // This estimate only saves queries. The new path's own length decides.
  saving = path.length_to(to) - path.length_to(from) - distance(start.angles, end.angles)
  if not saving > least_saving * path.length() { return false }

  shortcut = show_clear(arm, start, end, arm.step / probes_per_step, edit budget, simulator)
    else return false
  take_if_better(arm, edit path, path.with_shortcut(from, [shortcut], to), edit avoided, budget)
}

// As try_shortcut, but between the poses on the grid that are nearest to the two places.
fn try_shortcut_on_grid(
  arm: Arm,
  edit path: Path,
  from: Place,
  to: Place,
  edit tried: Set<List<PoseKey>>,
  edit avoided: Avoided,
  edit budget: Budget,
  simulator: Simulator,
) {
  proved require can_snap(arm), path.has(from), path.has(to), from.segment < to.segment
  proved require is_clear(path, arm)
  claim if succeeds { is_no_worse(path, old path, arm) }

  leaves = if path.is_waypoint(from) { from } else { Place { ..from, probe: 0 } }
  rejoins = if path.is_waypoint(to) { to } else { path.end_of(to.segment) }
  (first, last) = (path.reading_at(leaves), path.reading_at(rejoins))

  var corners = List<List<F64>>()
  for place in [from, to] {
    if path.is_waypoint(place) { continue }

    corner = snap(arm, path.reading_at(place).angles)
    is_repeat =
      arm.are_same(corner, first.angles) or arm.are_same(corner, last.angles) or corners.has(corner)
    if not is_repeat { corners.push(corner) }
  }

  poses = [first.angles] + corners + [last.angles]
  saving = path.length_to(rejoins) - path.length_to(leaves) - length_along(poses)
  if not saving > worthwhile_saving * path.length() { return }

  // Many attempts round to the same shortcut. Checking it each time would give noise ever more
  // chances to block the poses that it shares with the path.
  if not tried.add(poses.map(pose => key_of(pose))) { return }

  shortcut = show_clear_through(arm, first, corners, last, edit budget, simulator) else return
  shorter = path.with_shortcut(leaves, shortcut, rejoins)
  _ = take_if_better(arm, edit path, shorter, edit avoided, budget)
}

// Returns the moves from one answer to another by way of the corners, if they're all shown clear.
fn show_clear_through(
  arm: Arm,
  first: Reading,
  corners: [List<F64>],
  last: Reading,
  edit budget: Budget,
  simulator: Simulator,
) -> List<Segment>? {
  proved require is_within(arm.joints, first.angles), is_within(arm.joints, last.angles)
  proved require corners.size <= 2
  proved require every corner in corners {
    is_within(arm.joints, corner) and is_on_grid(arm, corner)
  }

  claim if succeeds and result is some(moves) { moves.size >= 1 and leads(moves, arm, first, last) }

  spacing = arm.step / probes_per_step
  start = if corners.size >= 1 { try budget.ask(corners[0], simulator) } else { first }
  end = if corners.size == 2 { try budget.ask(corners[1], simulator) } else { last }

  // The middle move is much the likeliest to be blocked, so it goes first.
  var segments: List<Segment> = [try show_clear(arm, start, end, spacing, edit budget, simulator)]
  if corners.size >= 1 {
    segments.insert(0, try show_clear(arm, first, start, spacing, edit budget, simulator))
  }

  if corners.size == 2 {
    segments.push(try show_clear(arm, end, last, spacing, edit budget, simulator))
  }

  segments
}

// Replaces the path, if the other really is shorter and no earlier query has blocked it.
fn take_if_better(
  arm: Arm,
  edit path: Path,
  take shorter: Path,
  edit avoided: Avoided,
  budget: Budget,
) -> Bool {
  proved require is_clear(path, arm), leads(shorter.segments, arm, path.start(), path.end())
  claim if succeeds { is_no_worse(path, old path, arm) }

  if not shorter.length() < path.length() { return false }

  if avoided.screen(arm, shorter, budget) is :blocked { return false }
  if has_unanswered(arm, shorter.moves(), budget) { return false }

  path = shorter
  true
}
