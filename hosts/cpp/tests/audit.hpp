// The tests' own geometry, which judges a path from what the simulator saw.
#pragma once

#include <algorithm>
#include <cmath>
#include <random>
#include <set>

#include "harness.hpp"
#include "scenes.hpp"
#include "theatre.hpp"

struct Answer {
  Pose angles;
  double clearance;
};

inline bool is_near(double a, double b) { return std::abs(a - b) <= 1e-12 * b; }

inline double length_of(const std::vector<Pose> &waypoints) {
  long double length = 0;
  for (size_t i = 1; i < waypoints.size(); i++) {
    long double segment = 0;
    for (size_t j = 0; j < waypoints[i].size(); j++) {
      const long double turn = static_cast<long double>(waypoints[i][j]) - waypoints[i - 1][j];
      segment = std::hypot(segment, turn);
    }
    length += segment;
  }
  return length;
}

inline double distance_to_move(const Pose &pose, const Pose &from, const Pose &to) {
  double product = 0, squares = 0;
  for (size_t j = 0; j < pose.size(); j++) {
    product += (pose[j] - from[j]) * (to[j] - from[j]);
    squares += (to[j] - from[j]) * (to[j] - from[j]);
  }

  const double along = std::clamp(product / squares, 0.0, 1.0);
  double distance = 0;
  for (size_t j = 0; j < pose.size(); j++) {
    distance = std::hypot(distance, from[j] + along * (to[j] - from[j]) - pose[j]);
  }
  return distance;
}

inline bool is_within(const std::vector<Joint> &joints, const Pose &pose) {
  for (size_t j = 0; j < joints.size(); j++) {
    if (!(joints[j].low <= pose.at(j) && pose[j] <= joints[j].high)) return false;
  }
  return true;
}

inline bool is_in_steps(const Pose &pose, double resolution) {
  return std::all_of(pose.begin(), pose.end(), [&](double angle) {
    return std::abs(std::remainder(angle, resolution)) <= 1e-12;
  });
}

// Checks that the answers which lie on a segment leave no part of it unaccounted for, and returns
// the least of them. It uses only what the simulator saw, and none of the planner's own sums.
inline double audit_segment(const std::vector<Joint> &joints, const Pose &from, const Pose &to,
                            const std::vector<Answer> &answers, const Options &options) {
  size_t widest = 0;
  long double change = 0;
  for (size_t j = 0; j < joints.size(); j++) {
    change += joints[j].rate * std::abs(static_cast<long double>(to[j]) - from[j]);
    if (std::abs(to[j] - from[j]) > std::abs(to[widest] - from[widest])) widest = j;
  }

  double least = INFINITY;
  std::vector<std::pair<long double, long double>> stretches;
  for (const Answer &answer : answers) {
    const long double along = (static_cast<long double>(answer.angles[widest]) - from[widest]) /
                              (static_cast<long double>(to[widest]) - from[widest]);
    long double off_line = 0;  // How much the clearance could differ from that on the line.
    for (size_t j = 0; j < joints.size(); j++) {
      off_line += joints[j].rate * std::abs(from[j] + along * (to[j] - from[j]) - answer.angles[j]);
    }
    if (along < 0 || along > 1 || off_line > 1e-12) continue;

    const long double spare = answer.clearance - options.accuracy - options.margin - off_line;
    stretches.push_back({along - spare / change, along + spare / change});
    least = std::min(least, answer.clearance);
  }

  std::sort(stretches.begin(), stretches.end());
  long double covered = 0;
  for (const auto &[begins, ends] : stretches) {
    if (begins <= covered) covered = std::max(covered, ends);
  }
  EXPECT(covered >= 1);
  return least;
}

// Plans in the theatre, with a simulator that drops some of its queries, and checks every rule.
inline Plan plan_and_audit(uint64_t seed, double share_dropped, double resolution = 0) {
  const std::vector<Joint> joints = theatre::joints();
  Options options;
  options.margin = 0.02;
  options.seed = seed;
  options.resolution = resolution;

  std::mt19937_64 random(seed);
  std::vector<Answer> answers;
  int64_t dropped = 0;
  std::set<Pose> unanswered;  // The poses whose latest query was dropped.
  const auto simulator = [&](const Pose &pose) -> std::optional<double> {
    EXPECT(is_within(joints, pose));
    if (answers.size() >= 2 && std::bernoulli_distribution(share_dropped)(random)) {
      dropped++;
      unanswered.insert(pose);
      return std::nullopt;
    }
    unanswered.erase(pose);
    answers.push_back({pose, theatre::clearance(pose)});
    return answers.back().clearance;
  };

  const Plan plan = armpath::plan(joints, theatre::parked, theatre::setup, options, simulator);
  EXPECT(plan.waypoints.size() > 2);
  EXPECT(plan.waypoints.front() == theatre::parked && plan.waypoints.back() == theatre::setup);
  EXPECT(plan.length < plan.length_before_shortening);
  EXPECT(is_near(plan.length, length_of(plan.waypoints)));
  EXPECT(plan.effort.unanswered == dropped);
  EXPECT(plan.effort.queries == dropped + static_cast<int64_t>(answers.size()));
  EXPECT(plan.tightest.clearance == theatre::clearance(plan.tightest.angles));

  for (size_t i = 0; i + 1 < plan.waypoints.size(); i++) {
    const Pose &from = plan.waypoints[i], &to = plan.waypoints[i + 1];
    const double least = audit_segment(joints, from, to, answers, options);
    EXPECT(i == plan.tightest.segment ? least == plan.tightest.clearance
                                      : least >= plan.tightest.clearance);
    for (const Pose &pose : unanswered) EXPECT(distance_to_move(pose, from, to) > 1e-14);

    // This doesn't rely on the rates, so it would also notice if the theatre's were wrong.
    for (int step = 0; step <= 1000; step++) {
      Pose pose = from;
      for (size_t j = 0; j < pose.size(); j++) pose[j] += (to[j] - from[j]) * step / 1000;
      EXPECT(theatre::clearance(pose) >= options.margin);
    }
  }
  return plan;
}
