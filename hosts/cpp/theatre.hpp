// A small stand-in for a real simulator: a seven-joint arm in an operating theatre, all made of
// capsules. Lengths are in metres, and angles are in radians.
#pragma once

#include <algorithm>
#include <array>
#include <cmath>
#include <limits>
#include <vector>

#include "armpath.hpp"

namespace theatre {

struct Point {
  double x, y, z;
};

inline Point operator+(Point a, Point b) { return {a.x + b.x, a.y + b.y, a.z + b.z}; }
inline Point operator-(Point a, Point b) { return {a.x - b.x, a.y - b.y, a.z - b.z}; }
inline Point operator*(Point a, double k) { return {a.x * k, a.y * k, a.z * k}; }
inline double dot(Point a, Point b) { return a.x * b.x + a.y * b.y + a.z * b.z; }

// Everything within `radius` of the line from one point to another, which must differ.
struct Capsule {
  Point from, to;
  double radius;
};

// Returns the distance between two capsules, which is negative if they overlap.
inline double gap(const Capsule &a, const Capsule &b) {
  const Point u = a.to - a.from, v = b.to - b.from, w = a.from - b.from;
  const double uu = dot(u, u), uv = dot(u, v), vv = dot(v, v), uw = dot(u, w), vw = dot(v, w);
  const double determinant = uu * vv - uv * uv;  // It's 0 if they're parallel.
  double s = determinant > 1e-14 ? std::clamp((uv * vw - vv * uw) / determinant, 0.0, 1.0) : 0.0;
  const double t = std::clamp((uv * s + vw) / vv, 0.0, 1.0);
  s = std::clamp((uv * t - uw) / uu, 0.0, 1.0);
  const Point between = w + u * s - v * t;
  return std::sqrt(dot(between, between)) - a.radius - b.radius;
}

// Each joint carries a link. The even joints turn about that link, and the odd ones bend it.
struct Link {
  double limit, length, radius;
};

constexpr Point base = {0, 0, 0.8};
constexpr std::array<Link, 7> links = {{{2.96, 0.34, 0.07},
                                        {2.09, 0.20, 0.06},
                                        {2.96, 0.20, 0.06},
                                        {2.09, 0.20, 0.05},
                                        {2.96, 0.20, 0.05},
                                        {2.09, 0.10, 0.04},
                                        {3.05, 0.15, 0.01}}};

const std::vector<Capsule> equipment = {
    {{0.80, -0.9, 0.70}, {0.80, 0.9, 0.70}, 0.25},     // The patient and the table.
    {{0.20, 0.45, 0.00}, {0.20, 0.45, 2.00}, 0.03},    // An infusion stand.
    {{0.20, -0.45, 0.00}, {0.20, -0.45, 2.00}, 0.05},  // A monitor's column.
    {{0.15, -0.60, 1.85}, {0.15, 0.60, 1.85}, 0.06},   // A boom overhead.
    {{0.70, 0.00, 1.75}, {0.70, 0.00, 2.40}, 0.22},    // The lamp.
    {{-0.55, -0.70, 0.00}, {-0.55, -0.70, 1.60}, 0.25},  // A nurse.
};

const armpath::Pose parked = {2.6, 0.7, 0, 1.9, 0, 0.5, 0};
const armpath::Pose setup = {0, 0.9, 0, 0.9, 0, 1.2, 0};

// A joint moves no point faster than its distance from that joint's axis, and that's at most the
// length of the links from there on. A link that's turned about itself doesn't move at all.
inline std::vector<armpath::Joint> joints() {
  std::vector<armpath::Joint> result(links.size());
  double beyond = 0;
  for (size_t i = links.size(); i-- > 0;) {
    const bool bends = i % 2 == 1;
    result[i] = {-links[i].limit, links[i].limit, bends ? beyond + links[i].length : beyond};
    beyond += links[i].length;
  }
  return result;
}

// Returns the least distance between the arm and the obstacles.
inline double clearance_among(const std::vector<Capsule> &obstacles, const armpath::Pose &angles) {
  const auto turn = [](Point &a, Point &b, double angle) {
    const Point turned = a * std::cos(angle) + b * std::sin(angle);
    b = b * std::cos(angle) - a * std::sin(angle);
    a = turned;
  };

  Point at = base, x = {1, 0, 0}, y = {0, 1, 0}, z = {0, 0, 1};
  double least = std::numeric_limits<double>::infinity();
  for (size_t i = 0; i < links.size(); i++) {
    i % 2 == 0 ? turn(x, y, angles[i]) : turn(z, x, angles[i]);
    const Capsule link = {at, at + z * links[i].length, links[i].radius};
    for (const Capsule &obstacle : obstacles) least = std::min(least, gap(link, obstacle));
    at = link.to;
  }
  return least;
}

inline double clearance(const armpath::Pose &angles) { return clearance_among(equipment, angles); }

}  // namespace theatre
