// Scenes that can be worked out on paper.
#pragma once

#include <cmath>
#include <optional>
#include <vector>

#include "armpath.hpp"

using armpath::Joint;
using armpath::Options;
using armpath::Plan;
using armpath::Pose;
using Origins = std::vector<std::optional<size_t>>;

// Two sliding joints move a point in a square.
const std::vector<Joint> square = {{0, 10, 1}, {0, 10, 1}};

const std::vector<Pose> signed_off = {{1, 1}, {1, 5}, {5, 5}, {9, 5}, {9, 9}};

inline double wide_pillar(const Pose &pose) { return std::hypot(pose[0] - 5, pose[1] - 5) - 2; }

inline auto pillar_at(double x, double y) {
  return [=](const Pose &pose) { return std::hypot(pose[0] - x, pose[1] - y) - 1; };
}

inline Options with_margin(double margin) {
  Options options;
  options.margin = margin;
  return options;
}
