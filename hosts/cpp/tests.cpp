// Tests the built library from C++.
#include <cmath>
#include <cstdio>
#include <cstdlib>
#include <future>
#include <random>

#include "armpath.hpp"
#include "theatre.hpp"

using armpath::Joint;
using armpath::Options;
using armpath::Plan;
using armpath::Pose;

#define CHECK(condition)                                                         \
  do {                                                                           \
    if (!(condition)) {                                                          \
      std::fprintf(stderr, "%s:%d: failed: %s\n", __FILE__, __LINE__, #condition); \
      std::exit(1);                                                              \
    }                                                                            \
  } while (false)

namespace {

// Two sliding joints move a point in a square, which has a pillar in the middle.
const std::vector<Joint> square = {{0, 10, 1}, {0, 10, 1}};

double pillar(const Pose &pose) { return std::hypot(pose[0] - 5, pose[1] - 5) - 2; }

template <class Call>
armpath::Error error_from(Call call) {
  try {
    call();
  } catch (const armpath::Error &error) {
    return error;
  }
  CHECK(!"an error is thrown");
}

void a_plan_arrives_whole() {
  int asked = 0;
  const Plan plan = armpath::plan(square, {1, 2}, {9, 2}, Options(), [&](const Pose &pose) {
    asked++;
    return pillar(pose);
  });
  CHECK((plan.waypoints == std::vector<Pose>{{1, 2}, {9, 2}}));
  CHECK(plan.length == 8 && plan.length_before_shortening == 8);
  CHECK((plan.tightest.segment == 0 && plan.tightest.angles == Pose{5, 2}));
  CHECK(plan.tightest.clearance == 1);
  CHECK(plan.effort.queries == asked && plan.effort.unanswered == 0);
}

void bad_requests_throw() {
  const auto past_limit = error_from([] { armpath::plan(square, {1, 2}, {9, 11}, {}, pillar); });
  CHECK(past_limit.kind == armpath_Problem_bad_goal);
  CHECK(std::string(past_limit.what()) == "the goal is outside the limits of joint 1");

  CHECK(error_from([] { armpath::plan({}, {}, {}, {}, pillar); }).kind ==
        armpath_Problem_no_joints);

  const std::vector<Joint> understated = {{0, 10, 0.1}, {0, 10, 0.1}};
  CHECK(error_from([&] { armpath::plan(understated, {0, 0}, {5, 2}, {}, pillar); }).kind ==
        armpath_Problem_bounds_broken);
}

void silence_and_exceptions_are_unanswered() {
  const std::string expected = "the start got no answer from the simulator, so it counts as blocked";
  const auto silent = [](const Pose &) { return std::nullopt; };
  const auto throwing = [](const Pose &) -> double { throw std::runtime_error("bad mesh"); };
  CHECK(error_from([&] { armpath::plan(square, {1, 2}, {9, 2}, {}, silent); }).what() == expected);
  CHECK(error_from([&] { armpath::plan(square, {1, 2}, {9, 2}, {}, throwing); }).what() == expected);
}

struct Answer {
  Pose angles;
  double clearance;
};

// Checks that the answers which lie on a segment leave no part of it unaccounted for, and returns
// the least of them. It uses only what the simulator saw, and none of the planner's own sums.
double audit(const std::vector<Joint> &joints, const Pose &from, const Pose &to,
             const std::vector<Answer> &answers, const Options &options) {
  size_t widest = 0;
  long double change = 0;
  for (size_t j = 0; j < joints.size(); j++) {
    change += joints[j].rate * std::abs(static_cast<long double>(to[j]) - from[j]);
    if (std::abs(to[j] - from[j]) > std::abs(to[widest] - from[widest])) widest = j;
  }

  double least = INFINITY;
  std::vector<std::pair<long double, long double>> stretches;
  for (const Answer &answer : answers) {
    const long double along = (static_cast<long double>(answer.angles[widest]) - from[widest]) /
                              (static_cast<long double>(to[widest]) - from[widest]);
    long double off_line = 0;  // How much the clearance could differ from that on the line.
    for (size_t j = 0; j < joints.size(); j++) {
      off_line += joints[j].rate * std::abs(from[j] + along * (to[j] - from[j]) - answer.angles[j]);
    }
    if (along < 0 || along > 1 || off_line > 1e-12) continue;

    const long double spare = answer.clearance - options.accuracy - options.margin - off_line;
    stretches.push_back({along - spare / change, along + spare / change});
    least = std::min(least, answer.clearance);
  }

  std::sort(stretches.begin(), stretches.end());
  long double covered = 0;
  for (const auto &[begins, ends] : stretches) {
    if (begins <= covered) covered = std::max(covered, ends);
  }
  CHECK(covered >= 1);
  return least;
}

bool is_within(const std::vector<Joint> &joints, const Pose &pose) {
  for (size_t j = 0; j < joints.size(); j++) {
    if (!(joints[j].low <= pose.at(j) && pose[j] <= joints[j].high)) return false;
  }
  return true;
}

// Plans in the theatre, with a simulator that drops some of its queries, and checks every rule.
Plan plan_and_check(uint64_t seed, double share_dropped) {
  const std::vector<Joint> joints = theatre::joints();
  Options options;
  options.margin = 0.02;
  options.seed = seed;

  std::mt19937_64 random(seed);
  std::vector<Answer> answers;
  int64_t dropped = 0;
  const auto simulator = [&](const Pose &pose) -> std::optional<double> {
    CHECK(is_within(joints, pose));
    if (answers.size() >= 2 && std::bernoulli_distribution(share_dropped)(random)) {
      dropped++;
      return std::nullopt;
    }
    answers.push_back({pose, theatre::clearance(pose)});
    return answers.back().clearance;
  };

  const Plan plan = armpath::plan(joints, theatre::parked, theatre::setup, options, simulator);
  CHECK(plan.waypoints.size() > 2);
  CHECK(plan.waypoints.front() == theatre::parked && plan.waypoints.back() == theatre::setup);
  CHECK(plan.length < plan.length_before_shortening);
  CHECK(plan.effort.unanswered == dropped);
  CHECK(plan.effort.queries == dropped + static_cast<int64_t>(answers.size()));
  CHECK(plan.tightest.clearance == theatre::clearance(plan.tightest.angles));

  for (size_t i = 0; i + 1 < plan.waypoints.size(); i++) {
    const Pose &from = plan.waypoints[i], &to = plan.waypoints[i + 1];
    const double least = audit(joints, from, to, answers, options);
    CHECK(i == plan.tightest.segment ? least == plan.tightest.clearance
                                     : least >= plan.tightest.clearance);

    // This doesn't rely on the rates, so it would also notice if the theatre's were wrong.
    for (int step = 0; step <= 1000; step++) {
      Pose pose = from;
      for (size_t j = 0; j < pose.size(); j++) pose[j] += (to[j] - from[j]) * step / 1000;
      CHECK(theatre::clearance(pose) >= options.margin);
    }
  }
  return plan;
}

void theatre_paths_keep_every_rule() {
  for (uint64_t seed = 0; seed < 20; seed++) {
    plan_and_check(seed, 0);
    CHECK(plan_and_check(seed, 0.02).effort.unanswered > 0);
  }
}

void an_impossible_move_ends_when_the_default_budget_is_spent() {
  int64_t asked = 0;
  const auto walled = [&](const Pose &pose) {
    asked++;
    return std::min(theatre::clearance(pose), 0.5 * std::abs(pose[0] - 1.3));
  };
  const auto error = error_from(
      [&] { armpath::plan(theatre::joints(), theatre::parked, theatre::setup, {}, walled); });
  CHECK(error.kind == armpath_Problem_not_found && asked == 1000000);
}

void threads_can_plan_at_the_same_time() {
  std::vector<std::future<Plan>> plans;
  for (uint64_t seed = 0; seed < 4; seed++) {
    plans.push_back(std::async(std::launch::async, plan_and_check, seed, 0));
  }
  for (uint64_t seed = 0; seed < 4; seed++) {
    CHECK(plans[seed].get().waypoints == plan_and_check(seed, 0).waypoints);
  }
}

}  // namespace

int main() {
  a_plan_arrives_whole();
  bad_requests_throw();
  silence_and_exceptions_are_unanswered();
  theatre_paths_keep_every_rule();
  an_impossible_move_ends_when_the_default_budget_is_spent();
  threads_can_plan_at_the_same_time();
  std::puts("The C++ tests passed.");
}
