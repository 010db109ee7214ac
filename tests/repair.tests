import random
import ../armpath { Effort, Gap, Joint, Options, Problem, Repair, check, explain, plan, repair }
import ./helpers {
  Disc, Query, apart, check_logged, clearance_among, expect_answered, expect_none_too_close,
  expect_safe, expect_tightest, full_budget, hundredth_accuracy, is_covered, is_in_steps,
  is_too_close, is_unanswered, long_enough, measure, pillar_at, queries_on, repair_logged, signed,
  slide, square, tangled_path, tenth_accuracy, unasked, unreliable_answer,
}

fn repair_among(discs: [Disc], options: Options = full_budget, fixed: [Int] = []) -> Repair {
  repaired = repair(square, signed, fixed, options, pose => clearance_among(discs, pose))
  expect_safe(repaired.plan, signed[0], signed[4], discs)
  expect_origins(repaired, signed)
  repaired
}

fn expect_origins(repaired: Repair, waypoints: [List<F64>]) {
  expect repaired.origins.size == repaired.plan.waypoints.size
  for at, origin in repaired.origins {
    if origin is some(index) {
      expect repaired.plan.waypoints[at].map(angle => angle.bits())
        == waypoints[index].map(angle => angle.bits())
    }
  }
}

// The origins, with one + for each run of new waypoints.
fn outline(repaired: Repair) -> Text {
  var marks = repaired.origins.map(origin => if origin is some(index) { "{index}" } else { "+" })
  marks.dedup()
  marks.join(" ")
}

test "repair leaves a clear path as it is, after just the check's queries" {
  var checked = List<Query>(), log = List<Query>()
  report = check_logged(
    signed,
    full_budget,
    edit checked,
    (pose, _) => pillar_at(5.0, 2.0).clearance(pose),
  )
  repaired = repair_logged(
    signed,
    [],
    full_budget,
    edit log,
    (pose, _) => pillar_at(5.0, 2.0).clearance(pose),
  )

  expect log == checked and repaired.plan.waypoints == signed and outline(repaired) == "0 1 2 3 4"
  expect repaired.plan.length == 16.0 and repaired.plan.length_before_shortening == 16.0
  expect report.tightest == repaired.plan.tightest and report.effort == repaired.plan.effort
}

test "repair leaves a clear path as it is, whichever query of its check was dropped" {
  for dropped in 1..=repair(square, signed, [], full_budget, _ => 1.0).plan.effort.queries {
    var log = List<Query>()
    repaired = repair_logged(signed, [], full_budget, edit log, (_, number) => {
      if number == dropped { none } else { 1.0 }
    })

    expect repaired.plan.waypoints == signed and repaired.plan.effort.unanswered == 1
  }
}

test "a blocked segment gets a detour between its own ends" (seed: u64) {
  repaired = repair_among([pillar_at(3.0, 5.0)], Options { ..full_budget, seed })
  expect outline(repaired) == "0 1 + 2 3 4" and repaired.plan.length > 16.62
}

test "repair shortens a detour, and not the rest of the path" {
  repaired = repair_among([pillar_at(3.0, 5.0)], Options { ..full_budget, seed: u64(each(0..20)) })
  expect outline(repaired) == "0 1 + 2 3 4" and 16.62 < repaired.plan.length < 17.5
}

test "each detour has its own attempts, and none is shortened until all are found" (seed: u64) {
  pillars = [pillar_at(3.0, 5.0), pillar_at(7.0, 5.0)]
  options = Options { ..full_budget, seed }
  raw = repair_among(pillars, Options { ..options, shortcut_attempts: 0 }).plan
  expect raw.length == raw.length_before_shortening

  just_enough = Options { ..options, max_queries: raw.effort.queries }
  expect outline(repair_among(pillars, just_enough)) == "0 1 + 2 + 3 4"

  repaired = repair_among(pillars, options)
  expect repaired.plan.length_before_shortening == raw.length
  (left, right) = lengths_beside_middle(repaired.plan.waypoints)
  (raw_left, raw_right) = lengths_beside_middle(raw.waypoints)
  expect left < raw_left and right < raw_right
}

fn lengths_beside_middle(waypoints: [List<F64>]) -> (F64, F64) {
  middle = waypoints.find(signed[2]) else panic("it was dropped")
  (measure(waypoints[..middle + 1]), measure(waypoints[middle..]))
}

test "a detour is the path that a plan between its ends would be" (seed: u64) {
  options = Options { ..full_budget, seed, shortcut_attempts: each(0, 3, 300) }
  pillar = pillar_at(3.0, 5.0)
  found = plan(square, signed[1], signed[2], options, pose => pillar.clearance(pose))
  expect repair_among([pillar], options).plan.waypoints
    == signed[..1] + found.waypoints + signed[3..]
}

test "max_queries covers the whole repair, wherever they run out" {
  (pillars, options) =
    ([pillar_at(3.0, 5.0), pillar_at(7.0, 5.0)], Options { ..full_budget, shortcut_attempts: 3 })
  needed = repair_among(pillars, Options { ..options, shortcut_attempts: 0 }).plan.effort.queries
  for max_queries in 2..=repair_among(pillars, options).plan.effort.queries {
    var log = List<Query>()
    repaired = repair_logged(
      signed,
      [],
      Options { ..options, max_queries },
      edit log,
      (pose, _) => { clearance_among(pillars, pose) },
    ) catch Problem.no_detour(gap) {
      expect log.size == max_queries and gap.effort.queries == max_queries and max_queries < needed
      continue
    }

    expect_safe(repaired.plan, signed[0], signed[4], pillars)
    expect log.size <= max_queries and repaired.plan.effort.queries == log.size
  }
}

test "a waypoint that's too close is dropped" {
  expect outline(repair_among([pillar_at(5.0, 5.0)])) == "0 1 + 3 4"
  expect outline(repair_among([pillar_at(5.0, 5.0)], fixed: [3, 1, 3])) == "0 1 + 3 4"
}

test "a clear waypoint between two blocked segments is kept" {
  expect outline(repair_among([pillar_at(3.0, 5.0), pillar_at(7.0, 5.0)])) == "0 1 + 2 + 3 4"
}

test "a silent waypoint is dropped, and a detour may need no new ones" {
  repaired =
    repair(square, signed, [], full_budget, pose => if pose == signed[1] { none } else { 1.0 })
  expect outline(repaired) == "0 2 3 4"
}

test "repeats of a blocked waypoint are all dropped, and repeats of a clear one are all kept" {
  waypoints: List<List<F64>> = [[-0.0, 1.0], [0.0, 1.0], [5.0, 5.0], [5.0, 5.0], [0.0, 1.0]]
  repaired = repair(square, waypoints, [], full_budget, pose => pillar_at(5.0, 5.0).clearance(pose))
  expect outline(repaired) == "0 1 4" and repaired.plan.length == 0.0
  expect_origins(repaired, waypoints)
}

test "the first fixed waypoint that's blocked is named, with the reason" {
  middle = pillar_at(5.0, 5.0)
  expect repair_among([middle], fixed: [2]) fails :fixed_waypoint_blocked(2, :too_close(least))
    and least == -1.0
  expect repair_among([middle, pillar_at(9.0, 5.0)], fixed: [3, 2]) fails :fixed_waypoint_blocked(
    2,
    _,
  )
  expect repair_among([middle, pillar_at(1.0, 1.0)], fixed: [2]) fails :fixed_waypoint_blocked(0, _)
  expect repair_among([middle, pillar_at(9.0, 9.0)]) fails :fixed_waypoint_blocked(4, _)
  expect repair(square, signed, [], full_budget, _ => none) fails :fixed_waypoint_blocked(
    0,
    :unanswered,
  )
}

test "running out of queries names the first stretch that has no path" {
  options = Options { ..full_budget, max_queries: 20_000 }
  expect repair(square, signed, [], options, pose => {
    (pose[0] - 3.0).abs() - 0.5
  }) fails :no_detour(Gap { from: 1, to: 2, effort: Effort { queries: 20_000, unanswered: 0 } })

  expect repair(square, signed, [], options, pose => {
    min((pose[0] - 5.0).abs() - 0.5, (pose[0] - 1.0).hypot(pose[1] - 3.0) - 0.5)
  }) fails :no_detour(Gap { from: 1, to: 3, .. })

  expect repair_among([pillar_at(5.0, 2.0)], Options {
    ..options,
    max_queries: 2,
  }) fails :no_detour(Gap { from: 0, to: 1, .. })
}

fn repair_unasked(waypoints: [List<F64>], fixed: [Int], options: Options = full_budget) -> Repair {
  repair(square, waypoints, fixed, options, unasked)
}

test "repair refuses a bad request before any query" {
  expect repair_unasked(signed[..1], []) fails :too_few_waypoints
  expect repair_unasked(signed[..3] + [[11.0, 5.0], signed[4]], []) fails :bad_waypoint(
    3,
    :past_limit(0),
  )
  expect repair_unasked(signed, [4, 5]) fails :bad_fixed_index(5)
  expect repair_unasked(signed, [-1]) fails :bad_fixed_index(-1)
  expect repair_unasked(signed, [], Options { margin: -1.0 }) fails :bad_margin
  expect repair_unasked(signed, [], Options { max_queries: 1 }) fails :bad_budget
}

test "rates that are too low fail the repair with a contradiction" {
  expect repair([Joint { ..slide, rate: 0.1 }; 2], signed, [], full_budget, pose => {
    pillar_at(3.0, 5.0).clearance(pose)
  }) fails :bounds_broken(_)
}

test "a repair's failures say which waypoints they're about" {
  expect explain(:bad_fixed_index(5))
    == "index 5 is listed as fixed, but the path has no such waypoint"
  expect explain(:fixed_waypoint_blocked(2, :too_close(-1.0)))
    == "waypoint 2 is fixed, but has a clearance of -1, too little to keep the margin"
  expect explain(:no_detour(Gap { from: 1, to: 2, effort: Effort { queries: 50, unanswered: 7 } }))
    == "no path was found between waypoints 1 and 2 in 50 queries (max_queries), of which 7 got no answer"
}

// Waypoint 1 is too close, and the straight line that would replace it crosses the last part of the
// path at (5, 5). The queries there get `answers` in turn, and then the last of them again.
fn repair_crossing(
  last_part: [List<F64>],
  answers: [F64?],
  fixed: [Int] = [],
  options: Options = Options { ..tenth_accuracy, shortcut_attempts: 0 },
) -> Repair {
  waypoints: List<List<F64>> = [[1.0, 5.0], [5.0, 9.0], [9.0, 5.0]] + last_part
  var log = List<Query>(), asked = 0
  repaired = repair_logged(waypoints, fixed, options, edit log, (pose, _) => {
    if pose == waypoints[1] { return 0.2 }
    if pose != [5.0, 5.0] { return 0.35 }
    asked += 1
    answers[min(asked, answers.size) - 1]
  })

  expect_repaired(repaired, waypoints, options, log)
  repaired
}

// The check of this segment steps over (5, 5).
const across: List<List<F64>> = [[5.0, 1.0], [5.0, 7.0]]
const through_waypoint: List<List<F64>> = [[5.0, 1.0], [5.0, 5.0], [5.0, 7.0]]

test "a kept segment that a later query blocks gets a detour too" {
  expect outline(repair_crossing(across, [each(some(0.2), none)])) == "0 + 2 3 + 4"
}

test "a kept waypoint that a later query blocks is dropped, unless it's fixed" {
  later = each(some(0.2), none)
  expect outline(repair_crossing(through_waypoint, [0.35, later])) == "0 + 2 3 + 5"
  expect repair_crossing(through_waypoint, [0.35, later], [4]) fails :fixed_waypoint_blocked(
    4,
    reason,
  ) and (reason is :unanswered) == (later is none)
}

test "one dropped query in a search costs neither a kept segment nor a kept waypoint" {
  expect outline(repair_crossing(across, [none, 0.35])) == "0 + 2 3 4"
  expect outline(repair_crossing(through_waypoint, [0.35, none, 0.35], [4])) == "0 + 2 3 4 5"
}

test "a later answer that's too close is compared with those that showed the kept part clear" {
  options = Options { margin: 0.25 }
  expect repair_crossing(across, [-1.0], [], options) fails :bounds_broken(_)
  expect repair_crossing(through_waypoint, [0.35, -1.0], [], options) fails :bounds_broken(_)
}

test "a later answer on a kept segment can be the tightest spot" {
  spot = repair_crossing(across, [0.3]).plan.tightest
  expect spot.clearance == 0.3 and spot.angles == [5.0, 5.0]
}

test "a waypoint that one search blocks doesn't make the next use up the queries" {
  // The search past waypoint 1 silences waypoint 3 for good, and the next stretch would start
  // there.
  waypoints: List<List<F64>> = [
    [1.0, 5.0],
    [5.0, 9.0],
    [9.0, 5.0],
    [5.0, 5.0],
    [5.0, 3.0],
    [5.0, 1.0],
  ]
  var log = List<Query>()
  repaired = repair_logged(waypoints, [], tenth_accuracy, edit log, (pose, number) => {
    if pose == waypoints[3] and number > 6 { return none }
    if pose == waypoints[1] or pose == waypoints[4] { 0.2 } else { 0.35 }
  })

  expect_repaired(repaired, waypoints, tenth_accuracy, log)
  expect repaired.origins.filter_map(origin => origin) == [0, 2, 5]
}

test "a silent waypoint is kept after all if a later query there is answered" {
  // The straight line from waypoint 1 to waypoint 3 is first asked about at waypoint 2.
  var log = List<Query>()
  repaired = repair_logged(signed, [], full_budget, edit log, (_, number) => {
    if number is 3 | 6 { none } else { 1.0 }
  })

  expect log[2].pose == signed[2] and log[5].pose == signed[2]
  expect outline(repaired) == "0 1 2 3 4"
}

test "a segment that was too close by no more than noise isn't just checked again" {
  var log = List<Query>()
  repaired = repair_logged(signed, [], tenth_accuracy, edit log, (_, number) => {
    if number == 6 { 0.2 } else { 0.35 }
  })

  expect outline(repaired) == "0 + 1 2 3 4"
  expect_repaired(repaired, signed, tenth_accuracy, log)
}

test "a failed repair names a walled stretch, and not an earlier one that noise blocked" {
  var log = List<Query>()
  expect repair_logged(signed, [], tenth_accuracy, edit log, (pose, number) => {
    if number == 6 { 0.2 } else { min(0.35, (pose[0] - 7.0).abs()) }
  }) fails :no_detour(Gap { from: 2, to: 3, .. })
}

test "a waypoint with no leg yet on either side is dropped only if it stays silent" {
  stays_silent = each(false, true)

  // The search past waypoint 1 begins with the eighth query, which is at waypoint 4.
  waypoints: List<List<F64>> = [
    [1.0, 5.0],
    [5.0, 9.0],
    [9.0, 5.0],
    [8.0, 8.0],
    [5.0, 5.0],
    [4.0, 3.0],
    [5.0, 1.0],
  ]
  var log = List<Query>()
  repaired = repair_logged(waypoints, [], tenth_accuracy, edit log, (pose, number) => {
    if number == 8 or (stays_silent and number > 8 and pose == waypoints[4]) { return none }
    if number is 2 | 4 | 6 { 0.2 } else { 0.35 }
  })

  expect log[7].pose == waypoints[4] and repaired.origins.has(4) != stays_silent
  expect_repaired(repaired, waypoints, tenth_accuracy, log)
}

test "a silent waypoint that turns out to be too close stays dropped" {
  var log = List<Query>(), asked = 0
  repaired = repair_logged(signed, [], tenth_accuracy, edit log, (pose, _) => {
    if pose != signed[2] { return 0.35 }
    asked += 1
    if asked <= 2 { none } else if asked == 3 { 0.35 } else { 0.2 }
  })

  expect asked >= 4 and outline(repaired) == "0 1 + 3 4" and log.size < tenth_accuracy.max_queries
}

test "a fixed waypoint that repeats is reported with its least answer" {
  var log = List<Query>()
  expect repair_logged([[1.0], [3.0], [1.0], [1.0]], [], tenth_accuracy, edit log, (_, number) => {
    [some(0.2), some(0.35), some(0.15), none][min(number, 4) - 1]
  }) fails :fixed_waypoint_blocked(0, :too_close(least)) and least == 0.15
}

test "one dropped query in shortening doesn't cost the detour" {
  // With one joint, a detour that doubles back is shortened along itself. Further attempts would
  // often ask about the dropped pose again by chance.
  waypoints: List<List<F64>> = [[1.0], [9.0]]
  var tried = 0
  for seed in 0..100 {
    options = Options {
      ..full_budget,
      seed: u64(seed),
      max_queries_per_segment: 10,
      shortcut_attempts: 1,
    }

    raw = repair([slide], waypoints, [], Options { ..options, shortcut_attempts: 0 }, _ => 1.0).plan
    shortened = repair([slide], waypoints, [], options, _ => 1.0).plan
    for dropped in raw.effort.queries + 1..=shortened.effort.queries {
      var log = List<Query>()
      repaired = repair_logged(waypoints, [], options, edit log, (_, number) => {
        if number == dropped { none } else { 1.0 }
      })

      expect_repaired(repaired, waypoints, options, log)
      expect repaired.plan.length_before_shortening == raw.length
      tried += 1
    }
  }

  expect tried > 0
}

test "a noisy move that goes out and comes back past a pillar is repaired" {
  options = Options { ..hundredth_accuracy, max_queries: 100_000, seed: u64(each(0..20)) }
  waypoints: List<List<F64>> = List.filled_by(1601, at => {
    [if at <= 800 { 1.0 + F64(at) * 0.01 } else { 9.0 - F64(at - 800) * 0.01 }, 5.0]
  })

  var asked = 0
  repaired = repair(square, waypoints, [], options, pose => {
    asked += 1
    pillar_at(5.0, 6.05).clearance(pose) + 0.01 * F64(asked).sin()
  })

  expect_origins(repaired, waypoints)
  found = repaired.plan.waypoints
  for end in 1..found.size {
    expect pillar_at(5.0, 6.05).least_clearance(found[end - 1], found[end]) >= 0.1
  }
}

// Waypoint 1 is only clear by noise, and waypoint 3 is the same pose but for rounding.
fn repair_out_and_back(fixed: [Int], edit log: List<Query>) -> Repair {
  waypoints: List<List<F64>> = [
    [1.0, 5.0],
    [5.1, 5.0],
    [9.0, 5.0],
    [5.1000000000000005, 5.0],
    [1.0, 5.0],
  ]
  repair_logged(waypoints, fixed, hundredth_accuracy, edit log, (pose, number) => {
    pillar_at(5.1, 6.105).clearance(pose) + if number == 2 { 0.009 } else { 0.0 }
  })
}

test "a waypoint is dropped if a pose within rounding of it is too close" {
  var log = List<Query>()
  expect outline(repair_out_and_back([], edit log)) == "0 + 2 + 4" and log.size < 10_000
}

test "a fixed waypoint that's blocked from within rounding is named with that pose's answer" {
  var log = List<Query>()
  expect repair_out_and_back([2, 1], edit log) fails :fixed_waypoint_blocked(1, :too_close(least))
    and least.is_near(0.105, 1e-12)
  expect log.size < 100
}

test "a pose blocks a waypoint just if every angle is within rounding of it" (seed: u64) {
  // With limits of 0 and 10, that's 1e-13.
  var rng = random.new(seed), log = List<Query>()
  (offset, answer) = (each(0.9e-13, 1.1e-13), each(some(0.2), none))
  var twin = signed[2].map(angle => angle + 1.8e-13 * (rng.float() - 0.5))
  twin[rng.below(2)] = 5.0 + each(-offset, offset)

  waypoints = signed + [twin, signed[0]]
  (fixed, options) = (each(0, 2), Options { ..tenth_accuracy, seed, shortcut_attempts: 3 })
  repaired = repair_logged(waypoints, [fixed], options, edit log, (pose, _) => {
    if pose == twin { answer } else { 0.35 }
  }) catch Problem.fixed_waypoint_blocked(index, reason) {
    expect offset < 1e-13 and fixed == 2 and index == 2
    expect reason == if answer is none { :unanswered } else { :too_close(0.2) }
    return
  }

  expect repaired.origins.has(2) == (offset > 1e-13) and repaired.origins.has(fixed)
}

test "a waypoint is reached round a pose that's only just too far from it to block it" {
  twin = [5.0 + each(-1.0, 1.0) * each(1.1e-13, 2e-13, 5e-13, 1e-12), 5.0]
  (waypoints, answer) = (signed + [twin, signed[0]], each(some(0.2), none))
  repaired =
    repair(square, waypoints, [2], tenth_accuracy, pose => if pose == twin { answer } else { 0.35 })
  expect repaired.origins.filter_map(origin => origin) == [0, 1, 2, 3, 4, 6]
}

// Waypoint 2 is only clear by noise, and on a grid the search for a way to it asks about it again.
fn repair_grazed(options: Options, fixed: [Int], edit log: List<Query>) -> Repair {
  repair_logged(signed, fixed, options, edit log, (pose, number) => {
    pillar_at(3.89, 5.0).clearance(pose) + if number == 3 { 0.005 } else { 0.0 }
  })
}

test "a waypoint that the search for it finds too close is dropped" {
  options = Options {
    ..hundredth_accuracy,
    max_queries: 30_000,
    seed: u64(each(0..100)),
    resolution: each(0.25, 0.5),
  }

  var log = List<Query>()
  repaired = repair_grazed(options, [], edit log)
  expect_repaired(repaired, signed, options, log)
  expect log.size < 30_000
  expect repaired.origins.has(2) == (log.count(query => query.pose == signed[2]) == 1)
}

test "a fixed waypoint that a search finds too close is named before the queries run out" {
  options = Options {
    ..hundredth_accuracy,
    max_queries: 30_000,
    seed: u64(each(0..100)),
    resolution: each(0.25, 0.5),
  }

  var log = List<Query>()
  repaired = repair_grazed(options, [2], edit log) catch Problem.fixed_waypoint_blocked(index, _) {
    expect index == 2 and is_blocked(signed[2], options, log) and log.size < 30_000
    return
  }

  expect repaired.origins.has(2) and log.size < 30_000
}

test "a waypoint that falls silent during the search for it is dropped" {
  options = Options { ..full_budget, seed: u64(each(0..100)), resolution: 0.5, max_queries: 30_000 }
  var log = List<Query>()
  repaired = repair_logged(signed, [], options, edit log, (pose, number) => {
    if pose == signed[2] and number > 3 { none } else { pillar_at(3.0, 5.0).clearance(pose) }
  })

  expect_repaired(repaired, signed, options, log)
  expect log.size < 30_000
  expect repaired.origins.has(2) == (log.count(query => query.pose == signed[2]) == 1)
}

type Mishap = too_close | silent_for_good | dropped_once

test "a search with no way through stops just if that blocks its end or a fixed waypoint" (
  seed: u64,
) {
  // A fence surrounds waypoint 2, and the search for a way to it also asks about waypoints 1 and 3.
  var rng = random.new(seed), log = List<Query>(), asked = 0
  (spoiled, fixed) = each((2, 0), (2, 2), (1, 1), (3, 3))
  (mishap, turn) = (each(Mishap.all), 2 + rng.below(2))
  options = Options {
    ..tenth_accuracy,
    seed,
    resolution: 1.0,
    max_queries: 8000,
    shortcut_attempts: 3,
  }

  repaired = repair_logged(signed, [fixed], options, edit log, (pose, _) => {
    if pose == signed[spoiled] {
      asked += 1
      if asked == turn and mishap is :too_close { return 0.2 }
      if asked == turn or (asked > turn and mishap is :silent_for_good) { return none }
    }

    min(0.35, (apart(pose, signed[2]) - 1.5).abs())
  }) catch problem {
    if mishap is :dropped_once or asked < turn {
      expect problem is :no_detour(Gap { from: 1, to: 2, .. })
    } else {
      expect problem is :fixed_waypoint_blocked(index, reason)
        and index == fixed
        and (reason is :unanswered) == (mishap is :silent_for_good)
      mishap_at = log.find_where(query => query.pose == signed[spoiled] and query.answer != 0.35)
      expect log.size - (mishap_at else 0) < if mishap is :too_close { 200 } else { 1200 }
    }

    return
  }

  expect fixed == 0 and mishap is not :dropped_once and outline(repaired) == "0 1 + 3 4"
}

test "a search asks again about a silent waypoint after 1,000 queries, or half of those left" {
  (max_queries, needed) = each((30_000, 1174), (1000, 780))
  options = Options { ..full_budget, resolution: 1.0, max_queries }
  var log = List<Query>()
  expect repair_logged(signed, [2], options, edit log, (pose, number) => {
    if pose == signed[2] and number > 3 { return none }
    min(0.35, (apart(pose, signed[2]) - 1.5).abs())
  }) fails :fixed_waypoint_blocked(2, :unanswered)

  expect log.find_where(query => query.answer is none) == 549 and log.size == needed
}

test "a path is checked and repaired alike whether or not its blocked poses are sorted" {
  (count, length, queries) = each((long_enough - 1, 9.1223, 840), (long_enough, 9.3723, 841))
  waypoints: List<List<F64>> = List.filled_by(count, at => [1.0 + 0.25 * F64(at), 5.0])

  verdicts = check(square, waypoints, full_budget, pillar_and_silent_pose).verdicts
  expect verdicts.size == count - 1
  for index, verdict in verdicts {
    match index {
      11..=20 => expect verdict is :too_close(_)
      27 | 28 => expect verdict is :unanswered(_)
      else => expect verdict is :clear
    }
  }

  repaired = repair(square, waypoints, [], full_budget, pillar_and_silent_pose)
  for index in 0..count {
    expect repaired.origins.has(index) != (index is 12..=20 | 28)
  }

  expect (repaired.plan.length - length).abs() < 5e-5 and repaired.plan.effort.queries == queries
}

fn pillar_and_silent_pose(pose: [F64]) -> F64? {
  if pose == [8.0, 5.0] { none } else { pillar_at(5.0, 5.0).clearance(pose) }
}

test "an answer that stops a search is still compared with the waypoint's first" {
  // Waypoint 2 has no clear segment on either side.
  var log = List<Query>()
  options = Options { ..full_budget, resolution: 1.0, max_queries: 20_000 }
  expect repair_logged(signed, [], options, edit log, (pose, number) => {
    if pose == signed[2] and number > 3 { return -1.0 }
    min(0.25, (apart(pose, signed[2]) - 1.5).abs())
  }) fails :bounds_broken(found)
    and found.first_angles == signed[2]
    and found.second_angles == signed[2]
}

fn is_blocked(pose: [F64], options: Options, log: [Query]) -> Bool {
  log.any(query => {
    (is_too_close(query, options) or query.answer is none)
      and apart(query.pose, pose) < 1e-13
      and (query.answer is not none or is_unanswered(query.pose, log))
  })
}

// Checks the rules for a repair against the log.
fn expect_repaired(repaired: Repair, waypoints: [List<F64>], options: Options, log: [Query]) {
  found = repaired.plan
  expect_origins(repaired, waypoints)
  expect repaired.origins.filter_map(origin => origin.map(index => Int(index)))
    == List
      .filled_by(waypoints.size, index => index)
      .filter(index => not is_blocked(waypoints[index], options, log))
  expect repaired.origins[0] == 0
    and repaired.origins[found.waypoints.size - 1] == waypoints.size - 1
  for end in 1..found.waypoints.size {
    expect is_covered(found.waypoints[end - 1], found.waypoints[end], options, log)
  }

  expect_answered(found, log)
  expect_none_too_close(found, options, log)
  expect_tightest(found, log)
  expect found.length.is_near(measure(found.waypoints), 1e-12)
  expect found.length <= found.length_before_shortening and log.size <= options.max_queries
}

test "the repair of a tangled path keeps every rule" (seed: u64) {
  var rng = random.new(seed)
  jitter = each(0.0, 2e-15)
  waypoints = tangled_path(each(1, 2, 3), edit rng)
    .map(pose => pose.map(angle => angle + jitter * rng.float()))
  resolution = each(0.0, 0.2, 1.0)
  options = Options { ..tenth_accuracy, seed, max_queries: 3000, shortcut_attempts: 5, resolution }
  repair_tangled(waypoints, options, each(0.005, 0.05, 0.2), edit rng)
}

test "the repair of a long tangled path keeps every rule" {
  seed = u64(each(0..10))
  var rng = random.new(seed)
  options = Options { ..tenth_accuracy, seed, shortcut_attempts: 5, resolution: each(0.0, 0.2) }
  repair_tangled(tangled_path(each(2, 3), edit rng, long_enough), options, 0.02, edit rng)
}

fn repair_tangled(
  waypoints: [List<F64>],
  options: Options,
  share_spoiled: F64,
  edit rng: random.Rng,
) {
  (fixed, resolution) = ([rng.below(waypoints.size)], options.resolution)

  // The check and the repair get the same answers, for as long as they ask the same.
  var check_rng = copy rng, checked = List<Query>(), log = List<Query>()
  report = check_logged(waypoints, options, edit checked, (_, _) => {
    unreliable_answer(share_spoiled, edit check_rng)
  })

  repaired = repair_logged(waypoints, fixed, options, edit log, (_, _) => {
    unreliable_answer(share_spoiled, edit rng)
  }) catch problem {
    must_stay = [0, fixed[0], waypoints.size - 1]
    first_blocked = must_stay.first_where(index => is_blocked(waypoints[index], options, log))
    match problem {
      :fixed_waypoint_blocked(index, _) => {
        expect first_blocked == index

        // No search goes on for long once a fixed waypoint is too close.
        earlier = log.first_items(max(log.size - 200, 0)).filter(query => query.answer is not none)
        expect earlier.size <= checked.size or not is_blocked(waypoints[index], options, earlier)
      }
      :no_detour(_) => expect first_blocked is none and log.size == options.max_queries
      else => panic("{problem}")
    }

    return
  }

  expect_repaired(repaired, waypoints, options, log)
  expect log[..checked.size] == checked and repaired.origins.has(fixed[0])
  for at, pose in repaired.plan.waypoints {
    if resolution > 0.0 and repaired.origins[at] is none { expect is_in_steps(pose, resolution) }
  }

  for index, verdict in report.verdicts {
    on_it = queries_on(waypoints[index], waypoints[index + 1], log)
    if verdict is :clear and not on_it.any(query => is_blocked(query.pose, options, log)) {
      expect repaired.origins.find(index).map(at => at + 1) == repaired.origins.find(index + 1)
    }
  }
}
