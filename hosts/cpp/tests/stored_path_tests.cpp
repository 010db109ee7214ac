// Tests check and repair through armpath.hpp.
#include <algorithm>
#include <cmath>
#include <cstdio>
#include <memory>

#include "audit.hpp"
#include "harness.hpp"
#include "scenes.hpp"

TEST(a_report_arrives_whole) {
  int asked = 0;
  const auto report = armpath::check(square, signed_off, with_margin(0.1), [&](const Pose &pose) {
    asked++;
    return pillar_at(5, 2)(pose);
  });
  EXPECT(report.verdicts.size() == 4 && report.length == 16);
  for (const armpath::Verdict &verdict : report.verdicts) {
    EXPECT(verdict.kind == armpath_Verdict_clear && verdict.angles.empty() && !verdict.clearance);
  }
  EXPECT(report.tightest && report.tightest->segment == 1 && report.tightest->clearance == 2);
  EXPECT((report.tightest->angles == Pose{5, 5}));
  EXPECT(report.effort.queries == asked && report.effort.unanswered == 0);
}

TEST(each_kind_of_verdict_arrives_whole) {
  Options options = with_margin(0.1);
  options.max_queries_per_segment = 0;
  const auto report = armpath::check(square, signed_off, options, [](const Pose &pose) {
    if (pose == Pose{9, 9}) throw std::runtime_error("bad mesh");
    return pillar_at(1, 1)(pose);
  });

  const auto &verdicts = report.verdicts;
  EXPECT(verdicts[0].kind == armpath_Verdict_too_close && verdicts[0].clearance == -1);
  EXPECT(verdicts[1].kind == armpath_Verdict_undecided && verdicts[1].angles.empty());
  EXPECT(verdicts[3].kind == armpath_Verdict_unanswered && !verdicts[3].clearance);
  EXPECT((verdicts[0].angles == Pose{1, 1} && verdicts[3].angles == Pose{9, 9}));
  EXPECT(!report.tightest && report.effort.unanswered == 2);
}

TEST(bad_paths_throw) {
  const auto refusal = [](const std::vector<Pose> &waypoints) {
    return error_from([&] { armpath::check(square, waypoints, {}, wide_pillar); });
  };
  EXPECT(refusal({}).kind == armpath_Problem_too_few_waypoints);
  EXPECT(refusal({{1, 1}, {}}).kind == armpath_Problem_bad_waypoint);
  EXPECT(std::string(refusal({{1, 1}, {1, 5}, {5, 5}, {11, 5}, {9, 9}}).what()) ==
         "waypoint 3 is outside the limits of joint 0");
}

TEST(a_repair_arrives_whole) {
  const auto clear = armpath::repair(square, signed_off, with_margin(0.1), pillar_at(5, 2));
  EXPECT((clear.plan.waypoints == signed_off && clear.origins == Origins{0, 1, 2, 3, 4}));
  EXPECT(clear.plan.length == 16 && clear.plan.length_before_shortening == 16);

  const auto bent = armpath::repair(square, signed_off, with_margin(0.1), pillar_at(5, 5), {1, 3});
  Origins expected = {0, 1, 3, 4};
  EXPECT(bent.plan.waypoints.size() > 4);
  expected.insert(expected.begin() + 2, bent.plan.waypoints.size() - 4, std::nullopt);
  EXPECT(bent.origins == expected && bent.plan.length < bent.plan.length_before_shortening);
}

TEST(failed_repairs_throw) {
  Options options = with_margin(0.1);
  options.max_queries = 20000;
  const auto failure = [&](auto simulator, std::vector<size_t> fixed) {
    return error_from([&] { armpath::repair(square, signed_off, options, simulator, fixed); });
  };

  EXPECT(failure(pillar_at(5, 2), {5}).kind == armpath_Problem_bad_fixed_index);
  EXPECT(failure(pillar_at(5, 2), {SIZE_MAX}).kind == armpath_Problem_bad_fixed_index);
  EXPECT(std::string(failure(pillar_at(5, 5), {2}).what()) ==
         "waypoint 2 is fixed, but has a clearance of -1, too little to keep the margin");

  const auto walled = failure([](const Pose &pose) { return std::abs(pose[0] - 3) - 0.5; }, {});
  EXPECT(walled.kind == armpath_Problem_no_detour);
  EXPECT(std::string(walled.what()).find("no path was found between waypoints 1 and 2") == 0);
}

// The second answer is the only one that finds waypoint 1 clear.
TEST(a_fixed_waypoint_is_blocked_by_a_pose_within_rounding) {
  Options options = with_margin(0.1);
  options.accuracy = 0.01;
  const std::vector<Pose> path = {{1, 5}, {5.1, 5}, {9, 5}, {5.1000000000000005, 5}, {1, 5}};
  int asked = 0;
  const auto simulator = [&](const Pose &pose) {
    return pillar_at(5.1, 6.105)(pose) + (++asked == 2 ? 0.009 : 0);
  };

  const auto error = error_from([&] { armpath::repair(square, path, options, simulator, {2, 1}); });
  EXPECT(error.kind == armpath_Problem_fixed_waypoint_blocked && asked < 100);
  double clearance = 0;
  std::sscanf(error.what(), "waypoint 1 is fixed, but has a clearance of %lf", &clearance);
  EXPECT(is_near(clearance, 0.105));
}

TEST(the_stored_path_may_be_the_simulators_own) {
  auto path = std::make_unique<std::vector<Pose>>(signed_off);
  auto fixed = std::make_unique<std::vector<size_t>>(1, 2);
  const auto simulator = [&](const Pose &pose) {
    path.reset();
    fixed.reset();
    return pillar_at(3, 5)(pose);
  };
  EXPECT(armpath::repair(square, *path, {}, simulator, *fixed).plan.waypoints ==
         armpath::repair(square, signed_off, {}, pillar_at(3, 5)).plan.waypoints);
}

// The path winds to and fro through a grid of pillars.
TEST(a_long_path_gets_hundreds_of_detours) {
  const size_t rows = 15, pillars = rows * rows;
  std::vector<Pose> path;
  for (size_t row = 0; row < rows; row++) {
    for (size_t i = 0; i <= 10 * rows; i++) {
      path.push_back({0.4 * (row % 2 == 0 ? i : 10 * rows - i), 4.0 * row + 2});
    }
  }

  const std::vector<Joint> hall(2, {0, 4 * rows + 1, 1});
  const auto repaired = armpath::repair(hall, path, with_margin(0.1), [](const Pose &pose) {
    return std::hypot(std::fmod(pose[0], 4) - 2, std::fmod(pose[1], 4) - 2) - 0.5;
  });

  // Each pillar blocks three waypoints.
  const size_t added = std::count(repaired.origins.begin(), repaired.origins.end(), std::nullopt);
  EXPECT(added >= pillars && repaired.origins.size() - added == path.size() - 3 * pillars);
}
