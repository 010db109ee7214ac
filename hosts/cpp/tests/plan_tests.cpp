// Tests plan, its options and its refusals through armpath.hpp.
#include <algorithm>
#include <cmath>
#include <memory>
#include <random>

#include "audit.hpp"
#include "harness.hpp"
#include "scenes.hpp"

namespace {

// A ball in the middle of a twelve-joint arm's range. Each joint has a different rate.
struct Ball {
  static double rate(size_t joint) { return 1 + 0.1 * joint; }

  double operator()(const Pose &pose) {
    double distance = 0;
    for (size_t j = 0; j < pose.size(); j++) distance = std::hypot(distance, rate(j) * pose[j]);
    answers.push_back({pose, distance - 1});
    return distance - 1;
  }

  std::vector<Answer> answers;
};

}  // namespace

TEST(a_plan_arrives_whole) {
  int asked = 0;
  const Plan plan = armpath::plan(square, {1, 2}, {9, 2}, Options(), [&](const Pose &pose) {
    asked++;
    return wide_pillar(pose);
  });
  EXPECT((plan.waypoints == std::vector<Pose>{{1, 2}, {9, 2}}));
  EXPECT(plan.length == 8 && plan.length_before_shortening == 8);
  EXPECT((plan.tightest.segment == 0 && plan.tightest.angles == Pose{5, 2}));
  EXPECT(plan.tightest.clearance == 1);
  EXPECT(plan.effort.queries == asked && plan.effort.unanswered == 0);
}

// readme.sh checks what it prints.
TEST(the_readmes_move_takes_808_queries) {
  const Plan plan = armpath::plan(square, {1, 5}, {9, 5}, with_margin(0.1), wide_pillar);
  EXPECT(plan.effort.queries == 808);
}

TEST(a_simulator_may_answer_with_an_int) {
  const Plan plan = armpath::plan(square, {1, 5}, {9, 5}, {}, [](const Pose &) { return 1; });
  EXPECT((plan.waypoints == std::vector<Pose>{{1, 5}, {9, 5}}) && plan.tightest.clearance == 1);
}

TEST(options_begin_with_the_defaults) {
  const Options options;
  EXPECT(options.margin == 0 && options.accuracy == 1e-6 && options.seed == 0);
  EXPECT(options.max_queries == 1000000 && options.max_queries_per_segment == 2000);
  EXPECT(options.shortcut_attempts == 300 && options.resolution == 0);
}

TEST(bad_requests_throw) {
  const auto past_limit =
      error_from([] { armpath::plan(square, {1, 2}, {9, 11}, {}, wide_pillar); });
  EXPECT(past_limit.kind == armpath_Problem_bad_goal);
  EXPECT(std::string(past_limit.what()) == "the goal is outside the limits of joint 1");

  const auto inside = error_from([] { armpath::plan(square, {5, 5}, {9, 2}, {}, wide_pillar); });
  EXPECT(inside.kind == armpath_Problem_bad_start);
  EXPECT(std::string(inside.what()) ==
         "the start has a clearance of -2, too little to keep the margin");

  EXPECT(error_from([] { armpath::plan({}, {}, {}, {}, wide_pillar); }).kind ==
         armpath_Problem_no_joints);

  const std::vector<Joint> understated = {{0, 10, 0.1}, {0, 10, 0.1}};
  EXPECT(error_from([&] { armpath::plan(understated, {0, 0}, {5, 2}, {}, wide_pillar); }).kind ==
         armpath_Problem_bounds_broken);
}

TEST(silence_and_exceptions_are_unanswered) {
  const std::string expected =
      "the start got no answer from the simulator, so it counts as blocked";
  const auto silent = [](const Pose &) { return std::nullopt; };
  const auto throwing = [](const Pose &) -> double { throw std::runtime_error("bad mesh"); };
  EXPECT(error_from([&] { armpath::plan(square, {1, 2}, {9, 2}, {}, silent); }).what() == expected);
  EXPECT(error_from([&] { armpath::plan(square, {1, 2}, {9, 2}, {}, throwing); }).what() ==
         expected);
}

// Each kind of silence has to block just the same queries, so the plans are the same too.
TEST(every_kind_of_silence_gives_the_same_plan) {
  const auto plan_with = [](auto silence) {
    const auto simulator = [&](const Pose &pose) -> std::optional<double> {
      if (wide_pillar(pose) < 0.5) return silence();
      return 0.1;
    };
    return armpath::plan(square, {1, 5}, {9, 5}, {}, simulator);
  };

  const Plan expected = plan_with([] { return std::nullopt; });
  EXPECT(expected.waypoints.size() > 2 && expected.effort.unanswered > 0);
  for (const Plan &plan : {plan_with([] { return NAN; }), plan_with([] { return INFINITY; }),
                           plan_with([]() -> double { throw 7; })}) {
    EXPECT(plan.waypoints == expected.waypoints);
    EXPECT(plan.effort.unanswered == expected.effort.unanswered);
  }
}

// Many simulators hold a current pose, and move the arm there to answer a query.
TEST(the_goal_may_be_the_simulators_own_pose) {
  Pose current = {9, 5};
  const Plan plan = armpath::plan(square, {1, 5}, current, {}, [&](const Pose &pose) {
    current = pose;
    return wide_pillar(current);
  });
  EXPECT((plan.waypoints.front() == Pose{1, 5} && plan.waypoints.back() == Pose{9, 5}));
}

// The sanitizer also reports any read of the request once it's been freed.
TEST(the_plan_is_for_the_request_as_it_was_made) {
  struct Request {
    std::vector<Joint> joints = square;
    Pose start = {1, 5}, goal = {9, 5};
    Options options;
  };

  const Request made;
  const Plan expected =
      armpath::plan(made.joints, made.start, made.goal, made.options, wide_pillar);
  for (int64_t freed_at = 1; freed_at <= expected.effort.queries; freed_at *= 2) {
    auto request = std::make_unique<Request>();
    int64_t asked = 0;
    const auto simulator = [&](const Pose &pose) {
      if (++asked == freed_at) request.reset();
      if (request) {
        for (Joint &joint : request->joints) joint = {0, 20, 2};
        request->start[0] = request->goal[0] = 0.5;
        request->options.seed = request->options.shortcut_attempts = 1;
        request->options.margin = 1;
      }
      return wide_pillar(pose);
    };

    const Plan plan =
        armpath::plan(request->joints, request->start, request->goal, request->options, simulator);
    EXPECT(plan.waypoints == expected.waypoints);
  }
}

// This asks the C interface too, and expects the header to change nothing on the way in or out.
TEST(a_long_arm_gets_just_what_the_library_planned) {
  std::vector<Joint> joints;
  for (size_t j = 0; j < 12; j++) joints.push_back({-2, 3, Ball::rate(j)});
  Pose start(12, 0.0), goal(12, 0.0);
  start.back() = -1.1;
  goal.back() = 1.3;

  Options options;
  options.margin = 0.05;
  options.accuracy = 0.01;
  options.seed = 0xfedcba9876543210;
  options.max_queries = 50000;
  options.max_queries_per_segment = 10;
  options.shortcut_attempts = 40;

  Ball ball, other_ball;
  const Plan plan = armpath::plan(joints, start, goal, options, ball);
  EXPECT(plan.waypoints.size() > 2 && plan.waypoints.front() == start);
  EXPECT(plan.waypoints.back() == goal && is_near(plan.length, length_of(plan.waypoints)));
  for (size_t i = 0; i + 1 < plan.waypoints.size(); i++) {
    audit_segment(joints, plan.waypoints[i], plan.waypoints[i + 1], ball.answers, options);
  }

  const auto ask = [](void *context, armpath_F64Slice angles) -> armpath_F64OrNone {
    return {true, (*static_cast<Ball *>(context))(Pose(angles.data, angles.data + angles.size))};
  };
  armpath_PlanOrProblem result = armpath_plan({joints.data(), 12}, {start.data(), 12},
                                              {goal.data(), 12}, &options, ask, &other_ball);
  EXPECT(result.kind == armpath_PlanOrProblem_ok);

  const armpath_Plan &raw = result.ok;
  const auto is_same = [](const Pose &pose, const armpath_F64List &list) {
    return std::equal(pose.begin(), pose.end(), list.data, list.data + list.size);
  };
  EXPECT(std::equal(plan.waypoints.begin(), plan.waypoints.end(), raw.waypoints.data,
                    raw.waypoints.data + raw.waypoints.size, is_same));
  EXPECT(plan.tightest.segment == static_cast<size_t>(raw.tightest.segment));
  EXPECT(is_same(plan.tightest.angles, raw.tightest.angles));
  EXPECT(plan.tightest.clearance == raw.tightest.clearance && plan.length == raw.length);
  EXPECT(plan.length_before_shortening == raw.length_before_shortening);
  EXPECT(plan.effort.queries == raw.effort.queries && plan.effort.unanswered == 0);
  armpath_drop_Plan(&result.ok);

  options.shortcut_attempts = 0;
  const Plan unshortened = armpath::plan(joints, start, goal, options, ball);
  EXPECT(is_near(plan.length_before_shortening, length_of(unshortened.waypoints)));
}

// Thousands of paths are found and given up, while the unanswered poses pile up.
TEST(one_joints_move_through_a_silent_pose_ends_when_the_budget_is_spent) {
  std::vector<Joint> joints(7, {5, 5, 1});
  joints[0] = {0, 10, 1};
  std::mt19937_64 random(0);
  int64_t asked = 0;
  const auto flaky = [&](const Pose &pose) -> std::optional<double> {
    if (++asked > 2 && (pose[0] == 5 || random() % 2 == 0)) return std::nullopt;
    return 1;
  };
  const auto error = error_from(
      [&] { armpath::plan(joints, {1, 5, 5, 5, 5, 5, 5}, {9, 5, 5, 5, 5, 5, 5}, {}, flaky); });
  EXPECT(error.kind == armpath_Problem_not_found && asked == 1000000);
}

TEST(a_bad_resolution_throws) {
  Options options;
  options.resolution = -0.25;
  for (const auto &error :
       {error_from([&] { armpath::plan(square, {1, 5}, {9, 5}, options, wide_pillar); }),
        error_from([&] { armpath::check(square, signed_off, options, wide_pillar); }),
        error_from([&] { armpath::repair(square, signed_off, options, wide_pillar); })}) {
    EXPECT(error.kind == armpath_Problem_bad_resolution);
    EXPECT(std::string(error.what()) == "the resolution has to be 0, or from 1e-9 to 1e12");
  }
}
