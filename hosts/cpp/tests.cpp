// Tests the built library from C++.
#include <cmath>
#include <cstdio>
#include <cstdlib>

#include "armpath.hpp"

using armpath::Joint;
using armpath::Options;
using armpath::Plan;
using armpath::Pose;

#define CHECK(condition)                                                         \
  do {                                                                           \
    if (!(condition)) {                                                          \
      std::fprintf(stderr, "%s:%d: failed: %s\n", __FILE__, __LINE__, #condition); \
      std::exit(1);                                                              \
    }                                                                            \
  } while (false)

namespace {

// Two sliding joints move a point in a square, which has a pillar in the middle.
const std::vector<Joint> square = {{0, 10, 1}, {0, 10, 1}};

double pillar(const Pose &pose) { return std::hypot(pose[0] - 5, pose[1] - 5) - 2; }

template <class Call>
armpath::Error error_from(Call call) {
  try {
    call();
  } catch (const armpath::Error &error) {
    return error;
  }
  CHECK(!"an error is thrown");
}

void a_plan_arrives_whole() {
  int asked = 0;
  const Plan plan = armpath::plan(square, {1, 2}, {9, 2}, Options(), [&](const Pose &pose) {
    asked++;
    return pillar(pose);
  });
  CHECK((plan.waypoints == std::vector<Pose>{{1, 2}, {9, 2}}));
  CHECK(plan.length == 8 && plan.length_before_shortening == 8);
  CHECK((plan.tightest.segment == 0 && plan.tightest.angles == Pose{5, 2}));
  CHECK(plan.tightest.clearance == 1);
  CHECK(plan.effort.queries == asked && plan.effort.unanswered == 0);
}

void bad_requests_throw() {
  const auto past_limit = error_from([] { armpath::plan(square, {1, 2}, {9, 11}, {}, pillar); });
  CHECK(past_limit.kind == armpath_Problem_bad_goal);
  CHECK(std::string(past_limit.what()) == "the goal is outside the limits of joint 1");

  CHECK(error_from([] { armpath::plan({}, {}, {}, {}, pillar); }).kind ==
        armpath_Problem_no_joints);

  const std::vector<Joint> understated = {{0, 10, 0.1}, {0, 10, 0.1}};
  CHECK(error_from([&] { armpath::plan(understated, {0, 0}, {5, 2}, {}, pillar); }).kind ==
        armpath_Problem_bounds_broken);
}

void silence_and_exceptions_are_unanswered() {
  const std::string expected = "the start got no answer from the simulator, so it counts as blocked";
  const auto silent = [](const Pose &) { return std::nullopt; };
  const auto throwing = [](const Pose &) -> double { throw std::runtime_error("bad mesh"); };
  CHECK(error_from([&] { armpath::plan(square, {1, 2}, {9, 2}, {}, silent); }).what() == expected);
  CHECK(error_from([&] { armpath::plan(square, {1, 2}, {9, 2}, {}, throwing); }).what() == expected);
}

}  // namespace

int main() {
  a_plan_arrives_whole();
  bad_requests_throw();
  silence_and_exceptions_are_unanswered();
  std::puts("The C++ tests passed.");
}
