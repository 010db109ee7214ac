import random
import ../armpath {
  Answer, Effort, Joint, Options, Problem, Report, Spot, Verdict, check, explain, plan,
}
import ./helpers {
  Query, ask_logged, check_logged, expect_real, full_budget, is_covered, is_too_close,
  is_unanswered, long_enough, measure, pillar_at, queries_on, signed, slide, square, tangled_path,
  tenth_accuracy, unasked, unreliable_answer,
}

fn check_with_pillar(x: F64, y: F64, options: Options = full_budget) -> Report {
  check(square, signed, options, pose => pillar_at(x, y).clearance(pose))
}

test "a clear path gets its length and its tightest spot" {
  report = check_with_pillar(5.0, 2.0)
  expect report.verdicts == [:clear, :clear, :clear, :clear] and report.length == 16.0
  expect report.tightest == Spot { segment: 1, angles: [5.0, 5.0], clearance: 2.0 }
}

test "a pillar on one segment blocks just that one" {
  report = check_with_pillar(3.0, 5.0)
  [:clear, :too_close(answer), :clear, :clear] = report.verdicts else panic("{report.verdicts}")
  expect answer.angles[1] == 5.0 and 1.89 <= answer.angles[0] <= 4.11
  expect report.tightest is none and report.length == 16.0
}

test "a pillar on a waypoint blocks the segments on both sides" {
  blocked = Verdict.too_close(Answer { angles: [5.0, 5.0], clearance: -1.0 })
  expect check_with_pillar(5.0, 5.0).verdicts == [:clear, blocked, blocked, :clear]
}

test "a silent region leaves its segment unanswered" {
  report = check(square, signed, full_budget, pose => {
    if 2.0 <= pose[0] <= 4.0 and 4.0 <= pose[1] <= 6.0 { none } else { 1.0 }
  })

  [:clear, :unanswered(pose), :clear, :clear] = report.verdicts else panic("{report.verdicts}")
  expect 2.0 <= pose[0] <= 4.0 and pose[1] == 5.0
}

test "one dropped query leaves the path clear, whichever it is" (seed: u64) {
  // Noise moves the poses that a second check asks about.
  (options, noise) = each((full_budget, 0.0), (tenth_accuracy, 0.05))
  waypoints = each(signed, [signed[0], signed[0], signed[1], signed[0]])
  var rng = random.new(seed), full = List<Query>()
  answers = List.filled_by(1000, _ => 0.4 + noise * rng.float())
  _ = check_logged(waypoints, options, edit full, (_, number) => answers[number])

  var log = List<Query>()
  dropped = 1 + rng.below(full.size)
  report = check_logged(waypoints, options, edit log, (_, number) => {
    if number == dropped { none } else { answers[number] }
  })

  expect report.verdicts.all(verdict => verdict is :clear) and report.effort.unanswered == 1
}

test "a path in open space checks as clear when each query in turn is dropped" {
  for dropped in 1..=check(square, signed, full_budget, _ => 1.0).effort.queries {
    var log = List<Query>()
    report = check_logged(signed, full_budget, edit log, (_, number) => {
      if number == dropped { none } else { 1.0 }
    })

    expect report.verdicts == [:clear, :clear, :clear, :clear] and report.effort.unanswered == 1
  }
}

test "a pose that's never answered is asked about just twice" {
  (silent, blocked) = each(([5.0, 5.0], 2), ([3.0, 5.0], 1))
  report = check(square, signed, full_budget, pose => if pose == silent { none } else { 1.0 })
  expect report.verdicts.count(verdict => verdict == :unanswered(silent)) == blocked
  expect report.verdicts.count(verdict => verdict is :clear) == 4 - blocked
  expect report.effort.unanswered == 2
}

test "a repeated waypoint is clear if only the last of its queries is answered" {
  var log = List<Query>()
  report = check_logged([[1.0], [3.0], [1.0]], full_budget, edit log, (_, number) => {
    if number is 1 | 3 | 4 { none } else { 1.0 }
  })

  expect report.verdicts == [:clear, :clear]
}

test "segments are undecided if either limit on queries runs out" {
  options = each(
    Options { ..full_budget, max_queries: 2 },
    Options { ..full_budget, max_queries_per_segment: 0 },
  )

  report = check_with_pillar(5.0, 2.0, options)
  expect report.verdicts == List.filled(4, Verdict.undecided) and report.tightest is none
}

fn check_unasked(joints: [Joint], waypoints: [List<F64>], options: Options) -> Report {
  check(joints, waypoints, options, unasked)
}

test "check refuses a bad request before any query" {
  expect check_unasked(square, signed[..each(0, 1)], full_budget) fails :too_few_waypoints
  expect check_unasked([], signed, full_budget) fails :no_joints
  expect check_unasked(
    [slide, Joint { ..slide, rate: -1.0 }],
    signed,
    full_budget,
  ) fails :bad_joint(1)
  expect check_unasked(square, signed, Options { margin: -1.0 }) fails :bad_margin
  expect check_unasked(square, signed, Options { accuracy: F64.nan() }) fails :bad_accuracy
  expect check_unasked(square, signed, Options { max_queries: 1 }) fails :bad_budget
  expect check_unasked(square, signed, Options { shortcut_attempts: -1 }) fails :bad_budget
}

test "the first bad waypoint is named" {
  var waypoints = copy signed
  waypoints[4] = [9.0]
  expect check_unasked(square, waypoints, full_budget) fails :bad_waypoint(4, :wrong_size)
  waypoints[3] = [11.0, 5.0]
  expect check_unasked(square, waypoints, full_budget) fails :bad_waypoint(3, :past_limit(0))
  waypoints[0] = [1.0, F64.nan()]
  expect check_unasked(square, waypoints, full_budget) fails :bad_waypoint(0, :past_limit(1))
}

test explain {
  :too_few_waypoints               => "a path needs at least two waypoints"
  :bad_waypoint(3, :past_limit(0)) => "waypoint 3 is outside the limits of joint 0"
}

test "rates that are too low fail the check with a contradiction" {
  joints = [Joint { ..slide, rate: 0.1 }; 2]
  var log = List<Query>()
  _ = check(joints, signed, full_budget, pose => {
    ask_logged(pose, edit log, (_, _) => pillar_at(3.0, 5.0).clearance(pose))
  }) catch Problem.bounds_broken(named) {
    expect_real(named, joints, full_budget, log)
    return
  }

  panic("it wasn't reported")
}

// The way back is longer, so its check asks about 4.5, which the way out steps over.
fn check_out_and_back(options: Options, answer: F64?) -> Report {
  check([slide], [[1.0], [8.3], [0.7]], options, pose => {
    if (pose[0] - 4.5).abs() < 1e-9 { answer } else { 0.35 }
  })
}

test "a query from one segment's check can block another that was shown clear" {
  expect check_out_and_back(tenth_accuracy, 0.2).verdicts is [:too_close(_), :too_close(_)]
  expect check_out_and_back(tenth_accuracy, none).verdicts is [:unanswered(_), :unanswered(_)]
  expect check_out_and_back(full_budget, 0.0) fails :bounds_broken(_)
}

test "a contradiction names the earliest answer for a pose, even if a later one is less" {
  // The first segment's check steps over 4.5, which is then given twice as a waypoint.
  var log = List<Query>()
  waypoints: List<List<F64>> =
    [[1.0], [8.3], [4.5], [4.5]] + List.filled(each(0, long_enough), [9.0])
  expect check_logged(waypoints, tenth_accuracy, edit log, (_, number) => {
    if number == 3 { 0.01 } else if number == 4 { 0.0 } else { 0.45 }
  }) fails :bounds_broken(found) and found.first_clearance + found.second_clearance == 0.46
}

test "a straight line is checked with the same queries as it's planned with" {
  var planned = List<Query>(), checked = List<Query>()
  found = plan(square, [1.0, 2.0], [9.0, 3.0], full_budget, pose => {
    ask_logged(pose, edit planned, (_, _) => pillar_at(5.0, 4.0).clearance(pose))
  })

  options = Options { ..full_budget, seed: each(0, 7) }
  report = check_logged(found.waypoints, options, edit checked, (pose, _) => {
    pillar_at(5.0, 4.0).clearance(pose)
  })

  expect checked == planned
  expect report.tightest == found.tightest and report.length == found.length
}

// Works out a verdict from the log, by README.md's table.
fn expect_verdict(verdict: Verdict, from: [F64], to: [F64], options: Options, log: [Query]) {
  on_it = queries_on(from, to, log)
  too_close = on_it.filter(query => is_too_close(query, options))
  silent = on_it.map(query => query.pose).filter(pose => is_unanswered(pose, log))
  if too_close.min_by(query => query.answer else 0.0) is some(least) {
    expect verdict is :too_close(named)
      and least == Query { pose: named.angles, answer: named.clearance }
  } else if not silent.is_empty() {
    expect verdict is :unanswered(pose) and silent.has(pose)
  } else if verdict is :clear {
    expect is_covered(from, to, options, log)
  } else {
    expect verdict is :undecided
  }
}

test "every verdict on a tangled path follows from the log" (seed: u64) {
  var rng = random.new(seed)
  waypoints = tangled_path(each(1, 2), edit rng)
  options = Options { ..tenth_accuracy, max_queries: each(2 + rng.below(100), 20_000) }
  check_tangled(waypoints, options, each(0.0, 0.02, 0.3), edit rng)
}

test "every verdict on a long tangled path follows from the log" {
  var rng = random.new(u64(each(0..10)))
  check_tangled(
    tangled_path(each(1, 2, 3), edit rng, long_enough),
    tenth_accuracy,
    each(0.02, 0.3),
    edit rng,
  )
}

fn check_tangled(
  waypoints: [List<F64>],
  options: Options,
  share_spoiled: F64,
  edit rng: random.Rng,
) {
  var log = List<Query>()
  report = check_logged(waypoints, options, edit log, (_, _) => {
    unreliable_answer(share_spoiled, edit rng)
  })

  expect report.verdicts.size == waypoints.size - 1
  for index, verdict in report.verdicts {
    expect_verdict(verdict, waypoints[index], waypoints[index + 1], options, log)
  }

  expect log.first_items(waypoints.size).map(query => query.pose)
    == waypoints.first_items(options.max_queries)
  for query in log {
    expect any end in 1..waypoints.size {
      queries_on(waypoints[end - 1], waypoints[end], [query]).size == 1
    }
  }

  is_clear = report.verdicts.all(verdict => verdict is :clear)
  expect is_clear or share_spoiled > 0.0 or log.size == options.max_queries
  expect report.tightest?.clearance
    == if is_clear { log.filter_map(query => query.answer).min() } else { none }
  expect report.length.is_near(measure(waypoints), 1e-12) and log.size <= options.max_queries
  expect report.effort
    == Effort { queries: log.size, unanswered: log.count(query => query.answer is none) }
}
