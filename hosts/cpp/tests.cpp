// Tests the built library from C++.
#include <pthread.h>
#include <sanitizer/lsan_interface.h>

#include <algorithm>
#include <cmath>
#include <cstdio>
#include <cstdlib>
#include <future>
#include <memory>
#include <random>
#include <set>
#include <thread>

#include "armpath.hpp"
#include "test_helpers.hpp"
#include "theatre.hpp"

using armpath::Joint;
using armpath::Options;
using armpath::Plan;
using armpath::Pose;

namespace {

// Two sliding joints move a point in a square, which has a pillar in the middle.
const std::vector<Joint> square = {{0, 10, 1}, {0, 10, 1}};

double pillar(const Pose &pose) { return std::hypot(pose[0] - 5, pose[1] - 5) - 2; }

void a_plan_arrives_whole() {
  int asked = 0;
  const Plan plan = armpath::plan(square, {1, 2}, {9, 2}, Options(), [&](const Pose &pose) {
    asked++;
    return pillar(pose);
  });
  CHECK((plan.waypoints == std::vector<Pose>{{1, 2}, {9, 2}}));
  CHECK(plan.length == 8 && plan.length_before_shortening == 8);
  CHECK((plan.tightest.segment == 0 && plan.tightest.angles == Pose{5, 2}));
  CHECK(plan.tightest.clearance == 1);
  CHECK(plan.effort.queries == asked && plan.effort.unanswered == 0);
}

void a_simulator_may_answer_with_an_int() {
  const Plan plan = armpath::plan(square, {1, 5}, {9, 5}, {}, [](const Pose &) { return 1; });
  CHECK((plan.waypoints == std::vector<Pose>{{1, 5}, {9, 5}}) && plan.tightest.clearance == 1);
}

void options_begin_with_the_defaults() {
  const Options options;
  CHECK(options.margin == 0 && options.accuracy == 1e-6 && options.seed == 0);
  CHECK(options.max_queries == 1000000 && options.max_queries_per_segment == 2000);
  CHECK(options.shortcut_attempts == 300 && options.resolution == 0);
}

void bad_requests_throw() {
  const auto past_limit = error_from([] { armpath::plan(square, {1, 2}, {9, 11}, {}, pillar); });
  CHECK(past_limit.kind == armpath_Problem_bad_goal);
  CHECK(std::string(past_limit.what()) == "the goal is outside the limits of joint 1");

  const auto inside = error_from([] { armpath::plan(square, {5, 5}, {9, 2}, {}, pillar); });
  CHECK(inside.kind == armpath_Problem_bad_start);
  CHECK(std::string(inside.what()) ==
        "the start has a clearance of -2, too little to keep the margin");

  CHECK(error_from([] { armpath::plan({}, {}, {}, {}, pillar); }).kind ==
        armpath_Problem_no_joints);

  const std::vector<Joint> understated = {{0, 10, 0.1}, {0, 10, 0.1}};
  CHECK(error_from([&] { armpath::plan(understated, {0, 0}, {5, 2}, {}, pillar); }).kind ==
        armpath_Problem_bounds_broken);
}

void silence_and_exceptions_are_unanswered() {
  const std::string expected = "the start got no answer from the simulator, so it counts as blocked";
  const auto silent = [](const Pose &) { return std::nullopt; };
  const auto throwing = [](const Pose &) -> double { throw std::runtime_error("bad mesh"); };
  CHECK(error_from([&] { armpath::plan(square, {1, 2}, {9, 2}, {}, silent); }).what() == expected);
  CHECK(error_from([&] { armpath::plan(square, {1, 2}, {9, 2}, {}, throwing); }).what() == expected);
}

// Each kind of silence has to block just the same queries, so the plans are the same too.
void every_kind_of_silence_gives_the_same_plan() {
  const auto plan_with = [](auto silence) {
    return armpath::plan(square, {1, 5}, {9, 5}, {}, [&](const Pose &pose) -> std::optional<double> {
      if (pillar(pose) < 0.5) return silence();
      return 0.1;
    });
  };

  const Plan expected = plan_with([] { return std::nullopt; });
  CHECK(expected.waypoints.size() > 2 && expected.effort.unanswered > 0);
  for (const Plan &plan : {plan_with([] { return NAN; }), plan_with([] { return INFINITY; }),
                           plan_with([]() -> double { throw 7; })}) {
    CHECK(plan.waypoints == expected.waypoints);
    CHECK(plan.effort.unanswered == expected.effort.unanswered);
  }
}

// Many simulators hold a current pose, and move the arm there to answer a query.
void the_goal_may_be_the_simulators_own_pose() {
  Pose current = {9, 5};
  const Plan plan = armpath::plan(square, {1, 5}, current, {}, [&](const Pose &pose) {
    current = pose;
    return pillar(current);
  });
  CHECK((plan.waypoints.front() == Pose{1, 5} && plan.waypoints.back() == Pose{9, 5}));
}

// The sanitizer also reports any read of the request once it's been freed.
void the_plan_is_for_the_request_as_it_was_made() {
  struct Request {
    std::vector<Joint> joints = square;
    Pose start = {1, 5}, goal = {9, 5};
    Options options;
  };

  const Request made;
  const Plan expected = armpath::plan(made.joints, made.start, made.goal, made.options, pillar);
  for (int64_t freed_at = 1; freed_at <= expected.effort.queries; freed_at *= 2) {
    auto request = std::make_unique<Request>();
    int64_t asked = 0;
    const auto simulator = [&](const Pose &pose) {
      if (++asked == freed_at) request.reset();
      if (request) {
        for (Joint &joint : request->joints) joint = {0, 20, 2};
        request->start[0] = request->goal[0] = 0.5;
        request->options.seed = request->options.shortcut_attempts = 1;
        request->options.margin = 1;
      }
      return pillar(pose);
    };

    const Plan plan =
        armpath::plan(request->joints, request->start, request->goal, request->options, simulator);
    CHECK(plan.waypoints == expected.waypoints);
  }
}

double length_of(const std::vector<Pose> &waypoints) {
  long double length = 0;
  for (size_t i = 1; i < waypoints.size(); i++) {
    long double segment = 0;
    for (size_t j = 0; j < waypoints[i].size(); j++) {
      segment = std::hypot(segment, static_cast<long double>(waypoints[i][j]) - waypoints[i - 1][j]);
    }
    length += segment;
  }
  return length;
}

bool is_near(double a, double b) { return std::abs(a - b) <= 1e-12 * b; }

struct Answer {
  Pose angles;
  double clearance;
};

double distance_to_move(const Pose &pose, const Pose &from, const Pose &to) {
  double product = 0, squares = 0;
  for (size_t j = 0; j < pose.size(); j++) {
    product += (pose[j] - from[j]) * (to[j] - from[j]);
    squares += (to[j] - from[j]) * (to[j] - from[j]);
  }

  const double along = std::clamp(product / squares, 0.0, 1.0);
  double distance = 0;
  for (size_t j = 0; j < pose.size(); j++) {
    distance = std::hypot(distance, from[j] + along * (to[j] - from[j]) - pose[j]);
  }
  return distance;
}

// Checks that the answers which lie on a segment leave no part of it unaccounted for, and returns
// the least of them. It uses only what the simulator saw, and none of the planner's own sums.
double audit(const std::vector<Joint> &joints, const Pose &from, const Pose &to,
             const std::vector<Answer> &answers, const Options &options) {
  size_t widest = 0;
  long double change = 0;
  for (size_t j = 0; j < joints.size(); j++) {
    change += joints[j].rate * std::abs(static_cast<long double>(to[j]) - from[j]);
    if (std::abs(to[j] - from[j]) > std::abs(to[widest] - from[widest])) widest = j;
  }

  double least = INFINITY;
  std::vector<std::pair<long double, long double>> stretches;
  for (const Answer &answer : answers) {
    const long double along = (static_cast<long double>(answer.angles[widest]) - from[widest]) /
                              (static_cast<long double>(to[widest]) - from[widest]);
    long double off_line = 0;  // How much the clearance could differ from that on the line.
    for (size_t j = 0; j < joints.size(); j++) {
      off_line += joints[j].rate * std::abs(from[j] + along * (to[j] - from[j]) - answer.angles[j]);
    }
    if (along < 0 || along > 1 || off_line > 1e-12) continue;

    const long double spare = answer.clearance - options.accuracy - options.margin - off_line;
    stretches.push_back({along - spare / change, along + spare / change});
    least = std::min(least, answer.clearance);
  }

  std::sort(stretches.begin(), stretches.end());
  long double covered = 0;
  for (const auto &[begins, ends] : stretches) {
    if (begins <= covered) covered = std::max(covered, ends);
  }
  CHECK(covered >= 1);
  return least;
}

bool is_within(const std::vector<Joint> &joints, const Pose &pose) {
  for (size_t j = 0; j < joints.size(); j++) {
    if (!(joints[j].low <= pose.at(j) && pose[j] <= joints[j].high)) return false;
  }
  return true;
}

// Plans in the theatre, with a simulator that drops some of its queries, and checks every rule.
Plan plan_and_check(uint64_t seed, double share_dropped, double resolution = 0) {
  const std::vector<Joint> joints = theatre::joints();
  Options options;
  options.margin = 0.02;
  options.seed = seed;
  options.resolution = resolution;

  std::mt19937_64 random(seed);
  std::vector<Answer> answers;
  int64_t dropped = 0;
  std::set<Pose> unanswered;  // The poses whose latest query was dropped.
  const auto simulator = [&](const Pose &pose) -> std::optional<double> {
    CHECK(is_within(joints, pose));
    if (answers.size() >= 2 && std::bernoulli_distribution(share_dropped)(random)) {
      dropped++;
      unanswered.insert(pose);
      return std::nullopt;
    }
    unanswered.erase(pose);
    answers.push_back({pose, theatre::clearance(pose)});
    return answers.back().clearance;
  };

  const Plan plan = armpath::plan(joints, theatre::parked, theatre::setup, options, simulator);
  CHECK(plan.waypoints.size() > 2);
  CHECK(plan.waypoints.front() == theatre::parked && plan.waypoints.back() == theatre::setup);
  CHECK(plan.length < plan.length_before_shortening);
  CHECK(is_near(plan.length, length_of(plan.waypoints)));
  CHECK(plan.effort.unanswered == dropped);
  CHECK(plan.effort.queries == dropped + static_cast<int64_t>(answers.size()));
  CHECK(plan.tightest.clearance == theatre::clearance(plan.tightest.angles));

  for (size_t i = 0; i + 1 < plan.waypoints.size(); i++) {
    const Pose &from = plan.waypoints[i], &to = plan.waypoints[i + 1];
    const double least = audit(joints, from, to, answers, options);
    CHECK(i == plan.tightest.segment ? least == plan.tightest.clearance
                                     : least >= plan.tightest.clearance);
    for (const Pose &pose : unanswered) CHECK(distance_to_move(pose, from, to) > 1e-14);

    // This doesn't rely on the rates, so it would also notice if the theatre's were wrong.
    for (int step = 0; step <= 1000; step++) {
      Pose pose = from;
      for (size_t j = 0; j < pose.size(); j++) pose[j] += (to[j] - from[j]) * step / 1000;
      CHECK(theatre::clearance(pose) >= options.margin);
    }
  }
  return plan;
}

void theatre_paths_keep_every_rule() {
  for (uint64_t seed = 0; seed < 20; seed++) {
    plan_and_check(seed, 0);
    CHECK(plan_and_check(seed, 0.02).effort.unanswered > 0);
  }
}

// The rates are all that keeps the demo's arm off the equipment between answers.
void the_theatre_keeps_to_its_rates() {
  const std::vector<Joint> joints = theatre::joints();
  std::mt19937_64 random(0);
  for (int trial = 0; trial < 5000; trial++) {
    Pose pose;
    for (const Joint &joint : joints) {
      pose.push_back(std::uniform_real_distribution<>(joint.low, joint.high)(random));
    }
    for (size_t j = 0; j < joints.size(); j++) {
      Pose turned = pose;
      turned[j] += 0.01;
      const double change = std::abs(theatre::clearance(turned) - theatre::clearance(pose));
      CHECK(change <= joints[j].rate * 0.01 + 1e-9);
    }
  }
}

// A ball in the middle of a twelve-joint arm's range. Each joint has a different rate.
struct Ball {
  static double rate(size_t joint) { return 1 + 0.1 * joint; }

  double operator()(const Pose &pose) {
    double distance = 0;
    for (size_t j = 0; j < pose.size(); j++) distance = std::hypot(distance, rate(j) * pose[j]);
    answers.push_back({pose, distance - 1});
    return distance - 1;
  }

  std::vector<Answer> answers;
};

// This asks the C interface too, and expects the header to change nothing on the way in or out.
void a_long_arm_gets_just_what_the_library_planned() {
  std::vector<Joint> joints;
  for (size_t j = 0; j < 12; j++) joints.push_back({-2, 3, Ball::rate(j)});
  Pose start(12, 0.0), goal(12, 0.0);
  start.back() = -1.1;
  goal.back() = 1.3;

  Options options;
  options.margin = 0.05;
  options.accuracy = 0.01;
  options.seed = 0xfedcba9876543210;
  options.max_queries = 50000;
  options.max_queries_per_segment = 10;
  options.shortcut_attempts = 40;

  Ball ball, other_ball;
  const Plan plan = armpath::plan(joints, start, goal, options, ball);
  CHECK(plan.waypoints.size() > 2 && plan.waypoints.front() == start);
  CHECK(plan.waypoints.back() == goal && is_near(plan.length, length_of(plan.waypoints)));
  for (size_t i = 0; i + 1 < plan.waypoints.size(); i++) {
    audit(joints, plan.waypoints[i], plan.waypoints[i + 1], ball.answers, options);
  }

  const auto ask = [](void *context, armpath_F64Slice angles) -> armpath_F64OrNone {
    return {true, (*static_cast<Ball *>(context))(Pose(angles.data, angles.data + angles.size))};
  };
  armpath_PlanOrProblem result = armpath_plan({joints.data(), 12}, {start.data(), 12},
                                              {goal.data(), 12}, &options, ask, &other_ball);
  CHECK(result.kind == armpath_PlanOrProblem_ok);

  const armpath_Plan &raw = result.ok;
  const auto is_same = [](const Pose &pose, const armpath_F64List &list) {
    return std::equal(pose.begin(), pose.end(), list.data, list.data + list.size);
  };
  CHECK(std::equal(plan.waypoints.begin(), plan.waypoints.end(), raw.waypoints.data,
                   raw.waypoints.data + raw.waypoints.size, is_same));
  CHECK(plan.tightest.segment == static_cast<size_t>(raw.tightest.segment));
  CHECK(is_same(plan.tightest.angles, raw.tightest.angles));
  CHECK(plan.tightest.clearance == raw.tightest.clearance && plan.length == raw.length);
  CHECK(plan.length_before_shortening == raw.length_before_shortening);
  CHECK(plan.effort.queries == raw.effort.queries && plan.effort.unanswered == 0);
  armpath_drop_Plan(&result.ok);

  options.shortcut_attempts = 0;
  const Plan unshortened = armpath::plan(joints, start, goal, options, ball);
  CHECK(is_near(plan.length_before_shortening, length_of(unshortened.waypoints)));
}

void an_impossible_move_ends_when_the_default_budget_is_spent() {
  int64_t asked = 0;
  const auto walled = [&](const Pose &pose) {
    asked++;
    return std::min(theatre::clearance(pose), 0.5 * std::abs(pose[0] - 1.3));
  };
  const auto error = error_from(
      [&] { armpath::plan(theatre::joints(), theatre::parked, theatre::setup, {}, walled); });
  CHECK(error.kind == armpath_Problem_not_found && asked == 1000000);
}

// Thousands of paths are found and given up, while the unanswered poses pile up.
void so_does_one_joints_move_through_a_silent_pose() {
  std::vector<Joint> joints(7, {5, 5, 1});
  joints[0] = {0, 10, 1};
  std::mt19937_64 random(0);
  int64_t asked = 0;
  const auto flaky = [&](const Pose &pose) -> std::optional<double> {
    if (++asked > 2 && (pose[0] == 5 || random() % 2 == 0)) return std::nullopt;
    return 1;
  };
  const auto error = error_from(
      [&] { armpath::plan(joints, {1, 5, 5, 5, 5, 5, 5}, {9, 5, 5, 5, 5, 5, 5}, {}, flaky); });
  CHECK(error.kind == armpath_Problem_not_found && asked == 1000000);
}

void threads_can_plan_at_the_same_time() {
  std::vector<std::future<Plan>> plans;
  for (uint64_t seed = 0; seed < 4; seed++) {
    plans.push_back(std::async(std::launch::async, plan_and_check, seed, 0, 0));
  }
  for (uint64_t seed = 0; seed < 4; seed++) {
    CHECK(plans[seed].get().waypoints == plan_and_check(seed, 0).waypoints);
  }
}

// Ends a thread from inside its simulator. The library has no way to free what that plan held.
void end_a_planning_thread(void (*end)(), int ended_at) {
  struct Unwound {
    bool &happened;
    ~Unwound() { happened = true; }
  };

  bool unwound = false, returned = false;
  std::thread([&] {
    const __lsan::ScopedDisabler leak_is_expected;
    const Unwound guard{unwound};
    int asked = 0;
    armpath::plan(square, {1, 5}, {9, 5}, {}, [&](const Pose &pose) {
      if (++asked == ended_at) end();
      return pillar(pose);
    });
    returned = true;
  }).join();
  CHECK(unwound && !returned);
}

void cancel_this_thread() {
  pthread_cancel(pthread_self());
  pthread_testcancel();
}

void canceling_a_thread_ends_just_that_thread() { end_a_planning_thread(cancel_this_thread, 3); }

void a_thread_may_end_either_way_at_any_query() {
  const int64_t queries = armpath::plan(square, {1, 5}, {9, 5}, {}, pillar).effort.queries;
  for (int ended_at = 1; ended_at <= queries; ended_at++) {
    end_a_planning_thread([] { pthread_exit(nullptr); }, ended_at);
    end_a_planning_thread(cancel_this_thread, ended_at);
  }
}

const std::vector<Pose> signed_off = {{1, 1}, {1, 5}, {5, 5}, {9, 5}, {9, 9}};

auto pillar_at(double x, double y) {
  return [=](const Pose &pose) { return std::hypot(pose[0] - x, pose[1] - y) - 1; };
}

Options with_margin(double margin) {
  Options options;
  options.margin = margin;
  return options;
}

void a_report_arrives_whole() {
  int asked = 0;
  const auto report = armpath::check(square, signed_off, with_margin(0.1), [&](const Pose &pose) {
    asked++;
    return pillar_at(5, 2)(pose);
  });
  CHECK(report.verdicts.size() == 4 && report.length == 16);
  for (const armpath::Verdict &verdict : report.verdicts) {
    CHECK(verdict.kind == armpath_Verdict_clear && verdict.angles.empty() && !verdict.clearance);
  }
  CHECK(report.tightest && report.tightest->segment == 1 && report.tightest->clearance == 2);
  CHECK((report.tightest->angles == Pose{5, 5}));
  CHECK(report.effort.queries == asked && report.effort.unanswered == 0);
}

void so_does_each_kind_of_verdict() {
  Options options = with_margin(0.1);
  options.max_queries_per_segment = 0;
  const auto report = armpath::check(square, signed_off, options, [](const Pose &pose) {
    if (pose == Pose{9, 9}) throw std::runtime_error("bad mesh");
    return pillar_at(1, 1)(pose);
  });

  const auto &verdicts = report.verdicts;
  CHECK(verdicts[0].kind == armpath_Verdict_too_close && verdicts[0].clearance == -1);
  CHECK(verdicts[1].kind == armpath_Verdict_undecided && verdicts[1].angles.empty());
  CHECK(verdicts[3].kind == armpath_Verdict_unanswered && !verdicts[3].clearance);
  CHECK((verdicts[0].angles == Pose{1, 1} && verdicts[3].angles == Pose{9, 9}));
  CHECK(!report.tightest && report.effort.unanswered == 2);
}

void bad_paths_throw() {
  const auto refusal = [](const std::vector<Pose> &waypoints) {
    return error_from([&] { armpath::check(square, waypoints, {}, pillar); });
  };
  CHECK(refusal({}).kind == armpath_Problem_too_few_waypoints);
  CHECK(refusal({{1, 1}, {}}).kind == armpath_Problem_bad_waypoint);
  CHECK(std::string(refusal({{1, 1}, {1, 5}, {5, 5}, {11, 5}, {9, 9}}).what()) ==
        "waypoint 3 is outside the limits of joint 0");
}

std::vector<Pose> demo_path() {
  return armpath::plan(theatre::joints(), theatre::parked, theatre::setup, with_margin(0.02),
                       theatre::clearance)
      .waypoints;
}

double with_the_column_moved(const Pose &pose) {
  std::vector<theatre::Capsule> moved = theatre::equipment;
  moved[2].from.y = moved[2].to.y = -0.40;
  return theatre::clearance_among(moved, pose);
}

void the_demos_path_is_clear_until_the_column_moves() {
  const std::vector<Pose> path = demo_path();
  const Options options = with_margin(0.02);
  std::vector<Answer> answers;
  const auto before = armpath::check(theatre::joints(), path, options, [&](const Pose &pose) {
    answers.push_back({pose, theatre::clearance(pose)});
    return answers.back().clearance;
  });
  const auto after = armpath::check(theatre::joints(), path, options, with_the_column_moved);

  CHECK(before.verdicts.size() == 8 && std::abs(before.length - 9.159) < 0.0005);
  for (size_t i = 0; i < 8; i++) {
    CHECK(before.verdicts[i].kind == armpath_Verdict_clear);
    CHECK(audit(theatre::joints(), path[i], path[i + 1], answers, options) >=
          before.tightest.value().clearance);
    CHECK(after.verdicts[i].kind == (i == 7 ? armpath_Verdict_too_close : armpath_Verdict_clear));
  }
}

using Origins = std::vector<std::optional<size_t>>;

void a_repair_arrives_whole() {
  const auto clear = armpath::repair(square, signed_off, with_margin(0.1), pillar_at(5, 2));
  CHECK((clear.plan.waypoints == signed_off && clear.origins == Origins{0, 1, 2, 3, 4}));
  CHECK(clear.plan.length == 16 && clear.plan.length_before_shortening == 16);

  const auto bent = armpath::repair(square, signed_off, with_margin(0.1), pillar_at(5, 5), {1, 3});
  Origins expected = {0, 1, 3, 4};
  CHECK(bent.plan.waypoints.size() > 4);
  expected.insert(expected.begin() + 2, bent.plan.waypoints.size() - 4, std::nullopt);
  CHECK(bent.origins == expected && bent.plan.length < bent.plan.length_before_shortening);
}

void failed_repairs_throw() {
  Options options = with_margin(0.1);
  options.max_queries = 20000;
  const auto failure = [&](auto simulator, std::vector<size_t> fixed) {
    return error_from([&] { armpath::repair(square, signed_off, options, simulator, fixed); });
  };

  CHECK(failure(pillar_at(5, 2), {5}).kind == armpath_Problem_bad_fixed_index);
  CHECK(failure(pillar_at(5, 2), {SIZE_MAX}).kind == armpath_Problem_bad_fixed_index);
  CHECK(std::string(failure(pillar_at(5, 5), {2}).what()) ==
        "waypoint 2 is fixed, but has a clearance of -1, too little to keep the margin");

  const auto walled = failure([](const Pose &pose) { return std::abs(pose[0] - 3) - 0.5; }, {});
  CHECK(walled.kind == armpath_Problem_no_detour);
  CHECK(std::string(walled.what()).find("no path was found between waypoints 1 and 2") == 0);
}

// The second answer is the only one that finds waypoint 1 clear.
void a_fixed_waypoint_is_blocked_by_a_pose_within_rounding() {
  Options options = with_margin(0.1);
  options.accuracy = 0.01;
  const std::vector<Pose> path = {{1, 5}, {5.1, 5}, {9, 5}, {5.1000000000000005, 5}, {1, 5}};
  int asked = 0;
  const auto simulator = [&](const Pose &pose) {
    return pillar_at(5.1, 6.105)(pose) + (++asked == 2 ? 0.009 : 0);
  };

  const auto error = error_from([&] { armpath::repair(square, path, options, simulator, {2, 1}); });
  CHECK(error.kind == armpath_Problem_fixed_waypoint_blocked && asked < 100);
  double clearance = 0;
  std::sscanf(error.what(), "waypoint 1 is fixed, but has a clearance of %lf", &clearance);
  CHECK(is_near(clearance, 0.105));
}

void the_stored_path_may_be_the_simulators_own() {
  auto path = std::make_unique<std::vector<Pose>>(signed_off);
  auto fixed = std::make_unique<std::vector<size_t>>(1, 2);
  const auto simulator = [&](const Pose &pose) {
    path.reset();
    fixed.reset();
    return pillar_at(3, 5)(pose);
  };
  CHECK(armpath::repair(square, *path, {}, simulator, *fixed).plan.waypoints ==
        armpath::repair(square, signed_off, {}, pillar_at(3, 5)).plan.waypoints);
}

void the_demos_path_is_repaired_only_where_the_column_blocks_it() {
  const std::vector<Pose> path = demo_path();
  Options options = with_margin(0.02);
  for (options.seed = 0; options.seed < 5; options.seed++) {
    std::vector<Answer> answers;
    const auto repaired = armpath::repair(theatre::joints(), path, options, [&](const Pose &pose) {
      answers.push_back({pose, with_the_column_moved(pose)});
      return answers.back().clearance;
    });

    const std::vector<Pose> &waypoints = repaired.plan.waypoints;
    CHECK(waypoints.size() > 9 && waypoints.back() == path.back());
    CHECK(std::equal(path.begin(), path.begin() + 8, waypoints.begin()));

    Origins expected = {0, 1, 2, 3, 4, 5, 6, 7, 8};
    expected.insert(expected.begin() + 8, waypoints.size() - 9, std::nullopt);
    CHECK(repaired.origins == expected);
    for (size_t i = 0; i + 1 < waypoints.size(); i++) {
      CHECK(audit(theatre::joints(), waypoints[i], waypoints[i + 1], answers, options) >=
            repaired.plan.tightest.clearance);
    }
  }
}

// The path winds to and fro through a grid of pillars.
void a_long_path_gets_hundreds_of_detours() {
  const size_t rows = 15, pillars = rows * rows;
  std::vector<Pose> path;
  for (size_t row = 0; row < rows; row++) {
    for (size_t i = 0; i <= 10 * rows; i++) {
      path.push_back({0.4 * (row % 2 == 0 ? i : 10 * rows - i), 4.0 * row + 2});
    }
  }

  const std::vector<Joint> hall(2, {0, 4 * rows + 1, 1});
  const auto repaired = armpath::repair(hall, path, with_margin(0.1), [](const Pose &pose) {
    return std::hypot(std::fmod(pose[0], 4) - 2, std::fmod(pose[1], 4) - 2) - 0.5;
  });

  // Each pillar blocks three waypoints.
  const size_t added = std::count(repaired.origins.begin(), repaired.origins.end(), std::nullopt);
  CHECK(added >= pillars && repaired.origins.size() - added == path.size() - 3 * pillars);
}

bool is_in_steps(const Pose &pose, double resolution) {
  return std::all_of(pose.begin(), pose.end(), [&](double angle) {
    return std::abs(std::remainder(angle, resolution)) <= 1e-12;
  });
}

void theatre_paths_in_whole_steps_keep_every_rule() {
  for (uint64_t seed = 0; seed < 6; seed++) {
    for (double resolution : {0.001, 0.1}) {
      const Plan plan = plan_and_check(seed, seed % 2 == 0 ? 0 : 0.02, resolution);
      for (const Pose &pose : plan.waypoints) CHECK(is_in_steps(pose, resolution));

      // Repair doesn't refuse it.
      Options options = with_margin(0.02);
      options.resolution = resolution;
      armpath::repair(theatre::joints(), plan.waypoints, options, theatre::clearance);
    }
  }
}

void the_demos_move_in_whole_steps_takes_the_same_queries_as_ever() {
  Options options = with_margin(0.02);
  options.resolution = 0.001;
  const Plan plan = armpath::plan(theatre::joints(), theatre::parked, theatre::setup, options,
                                  theatre::clearance);
  CHECK(plan.waypoints.size() == 9 && plan.effort.queries == 14613);
  CHECK(std::abs(plan.length - 9.1915) < 0.00005);
}

// The demo's path was planned with no resolution, so its waypoints are between steps.
void an_old_path_is_repaired_only_once_it_has_been_rounded() {
  std::vector<Pose> path = demo_path();
  Options options = with_margin(0.02);
  options.resolution = 0.001;
  const auto refusal =
      error_from([&] { armpath::repair(theatre::joints(), path, options, theatre::clearance); });
  CHECK(refusal.kind == armpath_Problem_between_steps);
  CHECK(std::string(refusal.what()) == "waypoint 1 is between steps in joint 0");

  for (Pose &pose : path) {
    for (double &angle : pose) angle = std::round(angle * 1000) / 1000;
  }
  for (const auto simulator : {theatre::clearance, with_the_column_moved}) {
    const auto repaired = armpath::repair(theatre::joints(), path, options, simulator);
    CHECK(simulator == theatre::clearance || repaired.origins.size() > path.size());
    for (size_t i = 0; i < repaired.origins.size(); i++) {
      const Pose &pose = repaired.plan.waypoints[i];
      CHECK(is_in_steps(pose, 0.001));
      CHECK(!repaired.origins[i] || pose == path[*repaired.origins[i]]);
    }
  }
}

void a_bad_resolution_throws() {
  Options options;
  options.resolution = -0.25;
  for (const auto &error :
       {error_from([&] { armpath::plan(square, {1, 5}, {9, 5}, options, pillar); }),
        error_from([&] { armpath::check(square, signed_off, options, pillar); }),
        error_from([&] { armpath::repair(square, signed_off, options, pillar); })}) {
    CHECK(error.kind == armpath_Problem_bad_resolution);
    CHECK(std::string(error.what()) == "the resolution has to be 0, or from 1e-9 to 1e12");
  }
}

}  // namespace

int main() {
  a_plan_arrives_whole();
  a_simulator_may_answer_with_an_int();
  options_begin_with_the_defaults();
  bad_requests_throw();
  silence_and_exceptions_are_unanswered();
  every_kind_of_silence_gives_the_same_plan();
  the_plan_is_for_the_request_as_it_was_made();
  the_goal_may_be_the_simulators_own_pose();
  theatre_paths_keep_every_rule();
  the_theatre_keeps_to_its_rates();
  a_long_arm_gets_just_what_the_library_planned();
  an_impossible_move_ends_when_the_default_budget_is_spent();
  so_does_one_joints_move_through_a_silent_pose();
  threads_can_plan_at_the_same_time();
  a_thread_may_end_either_way_at_any_query();
  canceling_a_thread_ends_just_that_thread();
  a_report_arrives_whole();
  so_does_each_kind_of_verdict();
  bad_paths_throw();
  the_demos_path_is_clear_until_the_column_moves();
  a_repair_arrives_whole();
  failed_repairs_throw();
  a_fixed_waypoint_is_blocked_by_a_pose_within_rounding();
  the_stored_path_may_be_the_simulators_own();
  the_demos_path_is_repaired_only_where_the_column_blocks_it();
  a_long_path_gets_hundreds_of_detours();
  theatre_paths_in_whole_steps_keep_every_rule();
  the_demos_move_in_whole_steps_takes_the_same_queries_as_ever();
  an_old_path_is_repaired_only_once_it_has_been_rounded();
  a_bad_resolution_throws();
  std::puts("The C++ tests passed.");
}
