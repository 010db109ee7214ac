// A C++17 interface to the planner, over the generated armpath.h. It frees what the library
// returns, and keeps the simulator's exceptions from unwinding through it.
#pragma once

#include <memory>
#include <optional>
#include <stdexcept>
#include <string>
#include <type_traits>
#include <utility>
#include <vector>

#ifdef __GLIBCXX__
#include <cxxabi.h>
#endif

// Otherwise the C types are hidden, and GCC warns about every class that has one as a member.
#ifndef STET_HIDES_NOTHING
#define STET_HIDES_NOTHING
#endif
#include "armpath.h"

namespace armpath {

using Pose = std::vector<double>;
using Joint = armpath_Joint;
using Effort = armpath_Effort;

// This begins with the library's defaults, where a plain armpath_Options would begin with zeros.
struct Options : armpath_Options {
  Options() : armpath_Options(armpath_default_options()) {}
};

// armpath.h explains the fields of these.
struct Spot {
  size_t segment;
  Pose angles;
  double clearance;
};

struct Plan {
  std::vector<Pose> waypoints;
  Spot tightest;
  double length;
  double length_before_shortening;
  Effort effort;
};

struct Verdict {
  int kind;                         // One of the armpath_Verdict_ constants.
  Pose angles;                      // The pose that's too close or unanswered, and otherwise empty.
  std::optional<double> clearance;  // The answer there, if it's too close.
};

struct Report {
  std::vector<Verdict> verdicts;
  std::optional<Spot> tightest;
  double length;
  Effort effort;
};

struct Repair {
  Plan plan;
  std::vector<std::optional<size_t>> origins;
};

namespace detail {

// Frees a value of the library's when the result goes out of scope.
template <class Value>
std::unique_ptr<Value, void (*)(Value *)> own(Value &value, void (*drop)(Value *)) {
  return {&value, drop};
}

// A capacity of 0 tells the library that it doesn't own a list.
inline std::vector<armpath_F64List> lend(std::vector<Pose> &poses) {
  std::vector<armpath_F64List> lists;
  for (Pose &pose : poses) lists.push_back({pose.data(), pose.size(), 0});
  return lists;
}

inline Pose to_pose(const armpath_F64List &list) { return Pose(list.data, list.data + list.size); }

inline Spot to_spot(const armpath_Spot &spot) {
  return {static_cast<size_t>(spot.segment), to_pose(spot.angles), spot.clearance};
}

inline Plan to_plan(const armpath_Plan &found) {
  Plan plan{{}, to_spot(found.tightest), found.length, found.length_before_shortening,
            found.effort};
  for (size_t i = 0; i < found.waypoints.size; i++) {
    plan.waypoints.push_back(to_pose(found.waypoints.data[i]));
  }
  return plan;
}

inline Verdict to_verdict(const armpath_Verdict &verdict) {
  switch (verdict.kind) {
    case armpath_Verdict_too_close:
      return {verdict.kind, to_pose(verdict.too_close.angles), verdict.too_close.clearance};
    case armpath_Verdict_unanswered:
      return {verdict.kind, to_pose(verdict.unanswered), std::nullopt};
    default:
      return {verdict.kind, {}, std::nullopt};
  }
}

inline std::string explain(const armpath_Problem &problem) {
  armpath_Text text = armpath_explain(&problem);
  const auto owner = own(text, armpath_drop_Text);
  return std::string(text.data, text.size);
}

// Whether an answer is an enumeration, or true or false. Overloading decides the second, so that it
// also covers a class that stands for a bool, such as an item of a std::vector<bool>.
std::true_type prefers_bool(bool);
std::false_type prefers_bool(double);

template <class Answer, class = void>
struct IsStatus : std::is_enum<Answer> {};

template <class Answer>
struct IsStatus<Answer, std::enable_if_t<decltype(prefers_bool(std::declval<Answer>()))::value>>
    : std::true_type {};

template <class Answer>
struct IsStatus<std::optional<Answer>> : IsStatus<Answer> {};

template <class Simulator>
armpath_F64OrNone ask(void *context, armpath_F64Slice angles) {
  static_assert(!IsStatus<std::invoke_result_t<Simulator &, const Pose &>>::value,
                "a clearance is a distance, so the simulator can't return true or false");

  try {
    const Pose pose(angles.data, angles.data + angles.size);
    const std::optional<double> answer = (*static_cast<Simulator *>(context))(pose);
    if (answer) return {true, *answer};
#ifdef __GLIBCXX__
  } catch (const abi::__forced_unwind &) {
    // The thread is being canceled or is exiting, and stopping that would abort the process.
    throw;
#endif
  } catch (...) {
    // A query that throws has no answer. The planner takes it as blocked, and counts it.
  }
  return {false, 0.0};
}

}  // namespace detail

struct Error : std::runtime_error {
  explicit Error(const armpath_Problem &problem)
      : std::runtime_error(detail::explain(problem)), kind(problem.kind) {}

  int kind;  // One of the armpath_Problem_ constants.
};

namespace detail {

[[noreturn]] inline void throw_error(armpath_Problem &problem) {
  const auto owner = own(problem, armpath_drop_Problem);
  throw Error(problem);
}

}  // namespace detail

// Finds a path from `start` to `goal`, or throws Error. `simulator` takes a `const Pose &`, and
// returns the clearance there as a double, or std::nullopt if it can't tell.
//
// The request is copied, since the library reads it between queries, and the simulator may own it.
template <class Simulator>
Plan plan(std::vector<Joint> joints, Pose start, Pose goal, Options options,
          Simulator &&simulator) {
  auto call = [&](const Pose &pose) { return simulator(pose); };
  armpath_PlanOrProblem result =
      armpath_plan({joints.data(), joints.size()}, {start.data(), start.size()},
                   {goal.data(), goal.size()}, &options, detail::ask<decltype(call)>, &call);
  if (result.kind == armpath_PlanOrProblem_failed) detail::throw_error(result.failed);

  const auto found = detail::own(result.ok, armpath_drop_Plan);
  return detail::to_plan(*found);
}

// Gives a verdict on each segment of a path, asking only about poses on it. It throws Error for a
// bad request or a contradiction, but not for a blocked path. The rest is as for `plan`.
template <class Simulator>
Report check(std::vector<Joint> joints, std::vector<Pose> waypoints, Options options,
             Simulator &&simulator) {
  auto call = [&](const Pose &pose) { return simulator(pose); };
  const std::vector<armpath_F64List> lists = detail::lend(waypoints);
  armpath_ReportOrProblem result =
      armpath_check({joints.data(), joints.size()}, {lists.data(), lists.size()}, &options,
                    detail::ask<decltype(call)>, &call);
  if (result.kind == armpath_ReportOrProblem_failed) detail::throw_error(result.failed);

  const auto found = detail::own(result.ok, armpath_drop_Report);
  Report report{{}, std::nullopt, found->length, found->effort};
  for (size_t i = 0; i < found->verdicts.size; i++) {
    report.verdicts.push_back(detail::to_verdict(found->verdicts.data[i]));
  }
  if (found->tightest.is_some) report.tightest = detail::to_spot(found->tightest.value);
  return report;
}

// Checks a path, and replaces just the parts of it that aren't clear, or throws Error. `fixed` has
// the indexes of waypoints that mustn't be dropped, besides the ends. The rest is as for `plan`.
template <class Simulator>
Repair repair(std::vector<Joint> joints, std::vector<Pose> waypoints, Options options,
              Simulator &&simulator, const std::vector<size_t> &fixed = {}) {
  auto call = [&](const Pose &pose) { return simulator(pose); };
  const std::vector<armpath_F64List> lists = detail::lend(waypoints);
  const std::vector<int64_t> indexes(fixed.begin(), fixed.end());
  armpath_RepairOrProblem result =
      armpath_repair({joints.data(), joints.size()}, {lists.data(), lists.size()},
                     {indexes.data(), indexes.size()}, &options, detail::ask<decltype(call)>,
                     &call);
  if (result.kind == armpath_RepairOrProblem_failed) detail::throw_error(result.failed);

  const auto found = detail::own(result.ok, armpath_drop_Repair);
  Repair repaired{detail::to_plan(found->plan), {}};
  for (size_t i = 0; i < found->origins.size; i++) {
    const auto &origin = found->origins.data[i];
    repaired.origins.push_back(origin.is_some ? std::optional<size_t>(origin.value) : std::nullopt);
  }
  return repaired;
}

}  // namespace armpath
