// Plans a jointed arm's movement among obstacles that only the caller's simulator knows about, and
// checks and repairs a path that was planned before.

pub module

// A panic would abort the caller's process.
must only panic explicitly

import ./planner/arm { Arm, is_within }
import ./planner/blocks { answers_on }
import ./planner/detours { are_exact, are_in_order, keeps, repair_path }
import ./planner/grid {
  can_snap, is_in_whole_steps, is_on_grid, joint_between_steps, one_pose_shows_steps,
}
import ./planner/lookup { method_for }
import ./planner/path { Path, is_chain, is_measured_by_waypoints, leads, length_of, length_through }
import ./planner/problem
import ./planner/refusal { is_acceptable, refusal_of }
import ./planner/rounding { are_ordinary }
import ./planner/search
import ./planner/search_state { SearchState }
import ./planner/segment { shown_clear_keeps_margin }
import ./planner/shorten { shorten }
import ./planner/simulator { Budget, Reading, Simulator }
import ./planner/stored { StoredPath }

pub type Joint = arm.Joint
pub type Effort = problem.Effort
pub type Problem = problem.Problem
pub type PoseProblem = problem.PoseProblem
pub type PoseName = problem.PoseName
pub type Contradiction = problem.Contradiction
pub type Gap = problem.Gap
pub type Answer = stored.Answer
pub type Verdict = stored.Verdict

// Angles and clearances may be in any units, as long as the rates match them.
pub data Options {
  // The clearance that the arm has to keep all along the path.
  margin: F64 = 0.0,
  // How far the simulator's answers may be from the true clearance.
  accuracy: F64 = 1e-6,
  // The same request, seed and answers always give the same path.
  seed: u64 = 0,
  // The most queries to make in all.
  max_queries: Int = 1_000_000,
  // A segment counts as blocked if showing it clear would take more queries than this.
  max_queries_per_segment: Int = 2000,
  // How many random shortcuts to try, up to max_queries. With 0, the path is returned as the trees
  // found it.
  shortcut_attempts: Int = 300,
  // The size of the controller's steps, or 0 for none. Each angle of every waypoint is a whole
  // multiple of it. Planning and repair refuse a pose of the caller's that's between steps.
  resolution: F64 = 0.0,
}

// A pose on the path, and what the simulator answered there.
pub data Spot {
  // It's between the waypoint at this index and the next.
  segment: Size,
  angles: List<F64>,
  clearance: F64,
}

pub data Plan {
  // From each waypoint to the next, the joints have to move together in a straight line.
  waypoints: List<List<F64>>,
  // The least of all the answers for poses on the path. Between them, the true clearance may be
  // less, but never less than the margin.
  tightest: Spot,
  // The path's Euclidean length in joint space.
  length: F64,
  length_before_shortening: F64,
  effort: Effort,
}

// What a check found out about a path.
pub data Report {
  // The verdict at each index is for the segment from that waypoint to the next.
  verdicts: List<Verdict>,
  // As for a plan. It's given only if every segment is clear.
  tightest: Spot?,
  length: F64,
  effort: Effort,
}

pub data Repair {
  plan: Plan,
  // For each of the plan's waypoints, its index in the path that was given, or none if it's new.
  origins: List<Size?>,
}

// Returns the options to start from, for a caller whose language doesn't see their defaults.
export fn default_options() -> Options { Options {} }

// Finds a path from `start` to `goal`. `simulator` is given an angle for each joint, and returns
// the clearance there, or none if it can't tell.
export fn plan(
  joints: [Joint],
  start: [F64],
  goal: [F64],
  options: Options,
  simulator: Simulator,
) -> Plan fails Problem {
  // The path begins and ends at exactly the poses that were asked for.
  claim if succeeds {
    result.waypoints.size >= 2
      and identical(result.waypoints[0], start)
      and identical(result.waypoints[result.waypoints.size - 1], goal)
  }

  // No waypoint is past a joint's limits.
  claim if succeeds {
    every waypoint in result.waypoints { is_within(joints, waypoint) }
  }

  // Nor is any pose that the simulator is asked about.
  claim before Budget.ask(_, angles, _) { is_within(joints, angles) }

  // With a resolution, every waypoint is in whole steps.
  claim if succeeds and options.resolution != 0.0 {
    every waypoint in result.waypoints { is_in_whole_steps(joints, options.resolution, waypoint) }
  }

  // The queries stay within the budget.
  claim if succeeds { result.effort.queries <= options.max_queries }

  // The length is that of the straight lines through the waypoints.
  claim if succeeds { identical(result.length, length_through(result.waypoints)) }

  // Shortening doesn't make the path longer.
  claim if succeeds {
    last search.find_path returned :found(first)
      and identical(result.length_before_shortening, length_of(first.segments))
      and (result.length < result.length_before_shortening
        or identical(result.length, result.length_before_shortening))
  }

  // The waypoints, the length and the tightest spot are those of a path whose segments are all
  // shown clear, for these joints, this margin and this accuracy.
  claim if succeeds {
    any describe(path, _, _, _) returned _ {
      Arm.new(joints, options.margin, options.accuracy) returns made
        and made.with_resolution(options.resolution) returns arm
        and (every segment in path.segments { segment.is_shown_clear(arm) })
        and result.describes(path)
    }
  }

  // So if the rates and the accuracy are right, the arm keeps the margin at every pose on the way.
  claim if succeeds and are_ordinary(joints) {
    any describe(path, _, _, _) returned _ {
      result.describes(path) and every segment in path.segments {
        segment.keeps_margin(joints, options.margin, options.accuracy)
      }
    }
  }

  // Of all the plan's answers, none for a pose on the path was too close, and the tightest spot is
  // the least. No pose on the path is one whose latest query got no answer.
  claim if succeeds {
    any describe(path, _, arm, budget) returned _ {
      result.describes(path)
        and identical(arm.joints, joints)
        and arm.needed >= options.margin + options.accuracy
        and budget.answers.size == result.effort.queries - result.effort.unanswered
        and path.is_never_too_close(arm, budget.answers)
        and result.tightest.is_tightest(path, arm, budget.answers)
        and path.is_answered(arm, budget)
    }
  }

  stepless = Arm.new(joints, options.margin, options.accuracy)
  var budget = budget_for(options)
  arm = stepless.with_resolution(options.resolution)

  (from, to) = read_ends(arm, start, goal, edit budget, simulator)
  proof one_pose_shows_steps(arm, start)

  (found, length_before_shortening) =
    find_and_shorten(arm, from, to, options, edit budget, simulator)

  prove every segment in found.segments {
    if are_ordinary(joints) {
      segment.keeps_margin(joints, options.margin, options.accuracy)
    }
  } by {
    shown_clear_keeps_margin(segment, arm, options.margin, options.accuracy)
  }

  describe(found, length_before_shortening, arm, budget)
}

// Gives a verdict on each segment of a path, asking only about poses on it. A blocked path isn't a
// failure.
export fn check(
  joints: [Joint],
  waypoints: [List<F64>],
  options: Options,
  simulator: Simulator,
) -> Report fails Problem {
  // No pose that the simulator is asked about is past a joint's limits.
  claim before Budget.ask(_, angles, _) { is_within(joints, angles) }

  claim if succeeds {
    result.effort.queries <= options.max_queries
      and identical(result.length, length_through(waypoints))
  }

  // Each segment gets the first verdict that applies, going by all of the call's queries. One
  // that's called clear is shown clear, for these joints, this margin and this accuracy.
  claim if succeeds {
    any report_on(original, arm, budget) returned _ {
      Arm.new(joints, options.margin, options.accuracy) returns made
        and identical(arm, made)
        and identical(original.waypoints, waypoints)
        and original.is_sound(arm)
        and budget.answers.size == result.effort.queries - result.effort.unanswered
        and result.is_about(original, arm, budget)
        and if result.tightest is some(spot) {
          original.as_path() is some(whole) and spot.is_tightest(whole, arm, budget.answers)
        }
    }
  }

  // So if the rates and the accuracy are right, the arm keeps the margin all along such a segment.
  claim if succeeds and are_ordinary(joints) {
    any report_on(original, _, _) returned _ {
      result.verdicts.size == original.segments.size and every index, verdict in result.verdicts {
        if verdict is :clear {
          original.segments[index] is some(segment)
            and identical(segment.start().angles, waypoints[index])
            and identical(segment.end().angles, waypoints[index + 1])
            and segment.keeps_margin(joints, options.margin, options.accuracy)
        }
      }
    }
  }

  arm = Arm.new(joints, options.margin, options.accuracy)
  var budget = budget_for(options)
  _ = arm.with_resolution(options.resolution)  // A bad one is refused, and a good one is ignored.
  var original = StoredPath.new(arm, waypoints)
  original.survey(arm, edit budget, simulator)

  prove every shown in original.segments {
    if are_ordinary(joints) and shown is some(segment) {
      segment.keeps_margin(joints, options.margin, options.accuracy)
    }
  } by {
    if shown is some(segment) {
      shown_clear_keeps_margin(segment, arm, options.margin, options.accuracy)
    }
  }

  report_on(original, arm, budget)
}

// Checks a path, and replaces just the parts of it that aren't clear. `fixed` has the indexes of
// waypoints that mustn't be dropped, besides the two ends.
export fn repair(
  joints: [Joint],
  waypoints: [List<F64>],
  fixed: [Int],
  options: Options,
  simulator: Simulator,
) -> Repair fails Problem {
  // No waypoint is past a joint's limits, and nor is any pose that the simulator is asked about.
  claim if succeeds {
    every waypoint in result.plan.waypoints { is_within(joints, waypoint) }
  }

  claim before Budget.ask(_, angles, _) { is_within(joints, angles) }

  claim if succeeds {
    result.plan.effort.queries <= options.max_queries
      and identical(result.plan.length, length_through(result.plan.waypoints))
      and not result.plan.length > result.plan.length_before_shortening
  }

  // The path begins and ends where the caller's does, and has the kept waypoints exactly and in
  // order.
  claim if succeeds {
    result.origins.size == result.plan.waypoints.size
      and are_in_order(result.origins, waypoints.size - 1)
      and every at, origin in result.origins {
        if origin is some(index) { identical(result.plan.waypoints[at], waypoints[index]) }
      }
  }

  // With a resolution, every waypoint is in whole steps. So is each of the caller's, kept or not.
  claim if succeeds and options.resolution != 0.0 {
    (every waypoint in waypoints { is_in_whole_steps(joints, options.resolution, waypoint) })
      and every waypoint in result.plan.waypoints {
        is_in_whole_steps(joints, options.resolution, waypoint)
      }
  }

  // Every fixed waypoint is kept.
  claim if succeeds {
    every index in fixed {
      any origin in result.origins { origin is some(kept) and kept == index }
    }
  }

  // So is every other that isn't blocked, and nothing is added within a clear segment.
  claim if succeeds {
    any repair_path(_, original, _, _, _, _, _) returned _ {
      identical(original.waypoints, waypoints) and any describe(_, _, arm, budget) returned _ {
        keeps(result.origins, original, waypoints.size - 1, arm, budget)
      }
    }
  }

  // As for a plan, every segment is shown clear, and the path heeds all of the call's queries.
  claim if succeeds {
    any describe(path, _, arm, budget) returned _ {
      Arm.new(joints, options.margin, options.accuracy) returns made
        and made.with_resolution(options.resolution) returns stepped
        and identical(arm, stepped)
        and result.plan.describes(path)
        and is_chain(path.segments, arm)
        and budget.answers.size == result.plan.effort.queries - result.plan.effort.unanswered
        and path.is_never_too_close(arm, budget.answers)
        and result.plan.tightest.is_tightest(path, arm, budget.answers)
        and path.is_answered(arm, budget)
    }
  }

  // So if the rates and the accuracy are right, the arm keeps the margin at every pose on the way.
  claim if succeeds and are_ordinary(joints) {
    any describe(path, _, _, _) returned _ {
      result.plan.describes(path) and every segment in path.segments {
        segment.keeps_margin(joints, options.margin, options.accuracy)
      }
    }
  }

  stepless = Arm.new(joints, options.margin, options.accuracy)
  var budget = budget_for(options)
  arm = stepless.with_resolution(options.resolution)
  var original = StoredPath.new(arm, waypoints)
  proof one_pose_shows_steps(arm, waypoints[0])
  is_fixed = mark_fixed(waypoints.size, fixed)
  original.survey(arm, edit budget, simulator)

  var state = SearchState.new(options.seed)
  repaired = repair_path(
    arm,
    edit original,
    is_fixed,
    options.shortcut_attempts,
    edit state,
    edit budget,
    simulator,
  )

  prove every segment in repaired.path.segments {
    if are_ordinary(joints) {
      segment.keeps_margin(joints, options.margin, options.accuracy)
    }
  } by {
    shown_clear_keeps_margin(segment, arm, options.margin, options.accuracy)
  }

  prove every index in fixed {
    is_fixed[index] and not original.is_blocked(index, arm, budget)
  }

  Repair {
    plan: describe(repaired.path, repaired.length_before_shortening, arm, budget),
    origins: repaired.origins,
  }
}

// Returns a sentence that says what went wrong.
export fn explain(failure: Problem) -> Text { "{failure}" }

fn budget_for(options: Options) -> Budget {
  if options.max_queries < 2
      or options.max_queries_per_segment < 0
      or options.shortcut_attempts < 0 {
    fail Problem.bad_budget
  }

  Budget.new(options.max_queries, options.max_queries_per_segment)
}

fn mark_fixed(count: Size, fixed: [Int]) -> List<Bool> {
  claim if succeeds {
    result.size == count
      and (every index in fixed { 0 <= index < count })
      and every index, is_fixed in result {
        is_fixed == (index == 0 or index == count - 1 or fixed.has(index))
      }
  }

  var is_fixed = List.filled_by(count, index => index == 0 or index == count - 1)
  for index in fixed {
    if not 0 <= index < count { fail Problem.bad_fixed_index(index) }
    is_fixed[index] = true
  }

  is_fixed
}

// Returns the answers for the start and the goal, or refuses one of them, in the order below.
fn read_ends(
  arm: Arm,
  start: [F64],
  goal: [F64],
  edit budget: Budget,
  simulator: Simulator,
) -> (Reading, Reading) {
  claim if succeeds {
    identical(result.0.angles, start)
      and is_acceptable(arm, start)
      and identical(result.1.angles, goal)
      and is_acceptable(arm, goal)
  }

  if refusal_of(arm, start, :start) is some(refusal) { fail refusal }

  // A goal that's between steps is refused before any query, even if it's for another fault.
  // Any other bad goal waits until the start has been found clear.
  goal_refusal = refusal_of(arm, goal, :goal)
  if goal_refusal is some(refusal) and joint_between_steps(arm, goal) is not none { fail refusal }

  from = read_clear(arm, start, :start, edit budget, simulator)
  if goal_refusal is some(refusal) { fail refusal }
  (from, read_clear(arm, goal, :goal, edit budget, simulator))
}

// Returns the answer for a pose, or refuses the pose if it's unanswered or too close.
fn read_clear(
  arm: Arm,
  pose: [F64],
  name: PoseName,
  edit budget: Budget,
  simulator: Simulator,
) -> Reading {
  proved require is_within(arm.joints, pose)
  claim if succeeds { identical(result.angles, pose) }

  reading = budget.ask(pose, simulator) else fail name.refused_for(:unanswered)
  if not arm.is_clear(reading.clearance) { fail name.refused_for(:too_close(reading.clearance)) }
  reading
}

// Returns a path, and how long it was before it was shortened.
fn find_and_shorten(
  arm: Arm,
  from: Reading,
  to: Reading,
  options: Options,
  edit budget: Budget,
  simulator: Simulator,
) -> (Path, F64) {
  proved require can_snap(arm)
  proved require is_within(arm.joints, from.angles), is_within(arm.joints, to.angles)
  claim if succeeds { leads(result.0.segments, arm, from, to) }
  claim if succeeds {
    last search.find_path returned :found(first)
      and identical(result.1, length_of(first.segments))
      and (result.0.length() < result.1 or identical(result.0.length(), result.1))
  }

  claim if succeeds {
    result.0.is_answered(arm, budget) and result.0.is_never_too_close(arm, budget.answers)
  }

  var state = SearchState.new(options.seed)
  loop {
    :found(unshortened) = search.find_path(arm, from, to, edit state, edit budget, simulator)
      else fail Problem.not_found(budget.effort)
    var found = unshortened
    length = found.length()
    shorten(arm, edit found, options.shortcut_attempts, edit state, edit budget, simulator)

    // A shortcut that runs along the path may have asked about a pose on it, and got no answer.
    if found.ask_again(arm, edit budget, simulator) is :blocked { continue }

    // This waits until now, because shortening may take the path off a pose that was too close.
    if state.avoided.learn_from(arm, found, budget) is :open { return (found, length) }
  }
}

spec fn Plan.describes(self, path: Path) -> Bool {
  @waypoints.size == path.segments.size + 1
    and identical(@length, path.length())
    and (every index, segment in path.segments {
      identical(@waypoints[index], segment.start().angles)
        and identical(@waypoints[index + 1], segment.end().angles)
        and every probe in segment.probes { not probe.reading.clearance < @tightest.clearance }
    })
    and @tightest.segment < path.segments.size
}

// The spot is an answer for a pose on its segment, and no answer on the path is tighter.
spec fn Spot.is_tightest(self, path: Path, arm: Arm, answers: [Reading]) -> Bool {
  @is_on(path, arm, answers) and every answer in answers {
    not (answer.clearance < @clearance and path.visits(arm, answer.angles))
  }
}

spec fn Spot.is_on(self, path: Path, arm: Arm, answers: [Reading]) -> Bool {
  @segment < path.segments.size
    and ((any probe in path.segments[@segment].probes { @is_answer(probe.reading) })
      or (path.segments[@segment].visits(arm, @angles)
        and any answer in answers { @is_answer(answer) }))
}

spec fn Spot.is_answer(self, answer: Reading) -> Bool {
  identical(answer.angles, @angles) and identical(answer.clearance, @clearance)
}

fn describe(path: Path, length_before_shortening: F64, arm: Arm, budget: Budget) -> Plan {
  proved require is_chain(path.segments, arm)

  claim result.describes(path)
    and identical(result.length_before_shortening, length_before_shortening)
  claim result.tightest.is_tightest(path, arm, budget.answers)
  claim identical(result.length, length_through(result.waypoints)) by {
    is_measured_by_waypoints(path.segments, result.waypoints)
  }

  Plan {
    waypoints: path.waypoints(),
    tightest: tightest_spot(path, arm, budget.answers),
    length: path.length(),
    length_before_shortening,
    effort: budget.effort,
  }
}

// Each verdict is deserved, and there's a tightest spot just when they're all clear.
spec fn Report.is_about(self, original: StoredPath, arm: Arm, budget: Budget) -> Bool {
  @verdicts.size == original.segments.size
    and (every index, verdict in @verdicts { original.deserves(index, verdict, arm, budget) })
    and (@tightest is not none) == (every verdict in @verdicts { verdict is :clear })
}

fn report_on(original: StoredPath, arm: Arm, budget: Budget) -> Report {
  proved require original.is_sound(arm)
  claim if succeeds { result.is_about(original, arm, budget) }
  claim if succeeds and result.tightest is some(spot) {
    original.as_path() is some(whole) and spot.is_tightest(whole, arm, budget.answers)
  }

  verdicts = original.verdicts(arm, budget)
  var tightest: Spot? = none
  if verdicts.all(verdict => verdict is :clear) and original.as_path() is some(whole) {
    tightest = tightest_spot(whole, arm, budget.answers)
  }

  Report { verdicts, tightest, length: original.length(), effort: budget.effort }
}

// A tie goes to the answers that show the path clear.
fn tightest_spot(path: Path, arm: Arm, answers: [Reading]) -> Spot {
  proved require every segment in path.segments { segment.is_shown_clear(arm) }
  claim result.is_tightest(path, arm, answers)
  claim every segment in path.segments {
    every probe in segment.probes { not probe.reading.clearance < result.clearance }
  }

  place = path.tightest()
  var tightest = Spot.of_answer(path.reading_at(place), place.segment)
  least_probed = tightest.clearance
  method = method_for(path.segments.size)
  lower = answers_on(arm, path.moves(), answers, method, clearance => clearance < least_probed)
  for done, answer in lower {
    invariant tightest.clearance <= least_probed and tightest.is_on(path, arm, answers)
    invariant every earlier in lower[..done] {
      not (earlier.clearance < tightest.clearance and path.visits(arm, earlier.angles))
    }

    if answer.clearance < tightest.clearance
        and path.segment_through(arm, answer.angles) is some(segment) {
      tightest = Spot.of_answer(answer, segment)
    }
  }

  tightest
}

fn Spot.of_answer(answer: Reading, segment: Size) -> Spot {
  Spot { segment, angles: answer.angles, clearance: answer.clearance }
}
