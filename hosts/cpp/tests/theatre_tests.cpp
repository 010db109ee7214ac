// Tests planning, checking and repairing the demo's seven-joint move.
#include <algorithm>
#include <cmath>
#include <random>

#include "audit.hpp"
#include "harness.hpp"
#include "scenes.hpp"
#include "theatre.hpp"

namespace {

std::vector<Pose> demo_path() {
  return armpath::plan(theatre::joints(), theatre::parked, theatre::setup, with_margin(0.02),
                       theatre::clearance)
      .waypoints;
}

double with_the_column_moved(const Pose &pose) {
  std::vector<theatre::Capsule> moved = theatre::equipment;
  moved[2].from.y = moved[2].to.y = -0.40;
  return theatre::clearance_among(moved, pose);
}

}  // namespace

TEST(theatre_paths_keep_every_rule) {
  for (uint64_t seed = 0; seed < 20; seed++) {
    plan_and_audit(seed, 0);
    EXPECT(plan_and_audit(seed, 0.02).effort.unanswered > 0);
  }
}

// The rates are all that keeps the demo's arm off the equipment between answers.
TEST(the_theatre_keeps_to_its_rates) {
  const std::vector<Joint> joints = theatre::joints();
  std::mt19937_64 random(0);
  for (int trial = 0; trial < 5000; trial++) {
    Pose pose;
    for (const Joint &joint : joints) {
      pose.push_back(std::uniform_real_distribution<>(joint.low, joint.high)(random));
    }
    for (size_t j = 0; j < joints.size(); j++) {
      Pose turned = pose;
      turned[j] += 0.01;
      const double change = std::abs(theatre::clearance(turned) - theatre::clearance(pose));
      EXPECT(change <= joints[j].rate * 0.01 + 1e-9);
    }
  }
}

TEST(an_impossible_move_ends_when_the_default_budget_is_spent) {
  int64_t asked = 0;
  const auto walled = [&](const Pose &pose) {
    asked++;
    return std::min(theatre::clearance(pose), 0.5 * std::abs(pose[0] - 1.3));
  };
  const auto error = error_from(
      [&] { armpath::plan(theatre::joints(), theatre::parked, theatre::setup, {}, walled); });
  EXPECT(error.kind == armpath_Problem_not_found && asked == 1000000);
}

TEST(the_demos_path_is_clear_until_the_column_moves) {
  const std::vector<Pose> path = demo_path();
  const Options options = with_margin(0.02);
  std::vector<Answer> answers;
  const auto before = armpath::check(theatre::joints(), path, options, [&](const Pose &pose) {
    answers.push_back({pose, theatre::clearance(pose)});
    return answers.back().clearance;
  });
  const auto after = armpath::check(theatre::joints(), path, options, with_the_column_moved);

  EXPECT(before.verdicts.size() == 8 && std::abs(before.length - 9.159) < 0.0005);
  for (size_t i = 0; i < 8; i++) {
    EXPECT(before.verdicts[i].kind == armpath_Verdict_clear);
    EXPECT(audit_segment(theatre::joints(), path[i], path[i + 1], answers, options) >=
           before.tightest.value().clearance);
    EXPECT(after.verdicts[i].kind == (i == 7 ? armpath_Verdict_too_close : armpath_Verdict_clear));
  }
}

TEST(the_demos_path_is_repaired_only_where_the_column_blocks_it) {
  const std::vector<Pose> path = demo_path();
  Options options = with_margin(0.02);
  for (options.seed = 0; options.seed < 5; options.seed++) {
    std::vector<Answer> answers;
    const auto repaired = armpath::repair(theatre::joints(), path, options, [&](const Pose &pose) {
      answers.push_back({pose, with_the_column_moved(pose)});
      return answers.back().clearance;
    });

    const std::vector<Pose> &waypoints = repaired.plan.waypoints;
    EXPECT(waypoints.size() > 9 && waypoints.back() == path.back());
    EXPECT(std::equal(path.begin(), path.begin() + 8, waypoints.begin()));

    Origins expected = {0, 1, 2, 3, 4, 5, 6, 7, 8};
    expected.insert(expected.begin() + 8, waypoints.size() - 9, std::nullopt);
    EXPECT(repaired.origins == expected);
    for (size_t i = 0; i + 1 < waypoints.size(); i++) {
      EXPECT(audit_segment(theatre::joints(), waypoints[i], waypoints[i + 1], answers, options) >=
             repaired.plan.tightest.clearance);
    }
  }
}

TEST(theatre_paths_in_whole_steps_keep_every_rule) {
  for (uint64_t seed = 0; seed < 6; seed++) {
    for (double resolution : {0.001, 0.1}) {
      const Plan plan = plan_and_audit(seed, seed % 2 == 0 ? 0 : 0.02, resolution);
      for (const Pose &pose : plan.waypoints) EXPECT(is_in_steps(pose, resolution));

      // Repair doesn't refuse it.
      Options options = with_margin(0.02);
      options.resolution = resolution;
      armpath::repair(theatre::joints(), plan.waypoints, options, theatre::clearance);
    }
  }
}

TEST(the_demos_move_in_whole_steps_takes_the_same_queries_as_ever) {
  Options options = with_margin(0.02);
  options.resolution = 0.001;
  const Plan plan = armpath::plan(theatre::joints(), theatre::parked, theatre::setup, options,
                                  theatre::clearance);
  EXPECT(plan.waypoints.size() == 9 && plan.effort.queries == 14613);
  EXPECT(std::abs(plan.length - 9.1915) < 0.00005);
}

// The demo's path was planned with no resolution, so its waypoints are between steps.
TEST(an_old_path_is_repaired_only_once_it_has_been_rounded) {
  std::vector<Pose> path = demo_path();
  Options options = with_margin(0.02);
  options.resolution = 0.001;
  const auto refusal =
      error_from([&] { armpath::repair(theatre::joints(), path, options, theatre::clearance); });
  EXPECT(refusal.kind == armpath_Problem_between_steps);
  EXPECT(std::string(refusal.what()) == "waypoint 1 is between steps in joint 0");

  for (Pose &pose : path) {
    for (double &angle : pose) angle = std::round(angle * 1000) / 1000;
  }
  for (const auto simulator : {theatre::clearance, with_the_column_moved}) {
    const auto repaired = armpath::repair(theatre::joints(), path, options, simulator);
    EXPECT(simulator == theatre::clearance || repaired.origins.size() > path.size());
    for (size_t i = 0; i < repaired.origins.size(); i++) {
      const Pose &pose = repaired.plan.waypoints[i];
      EXPECT(is_in_steps(pose, 0.001));
      EXPECT(!repaired.origins[i] || pose == path[*repaired.origins[i]]);
    }
  }
}
