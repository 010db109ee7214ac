// A C++17 interface to the planner, over the generated armpath.h. It frees what the library
// returns, and keeps the simulator's exceptions from unwinding through it.
#pragma once

#include <memory>
#include <optional>
#include <stdexcept>
#include <string>
#include <type_traits>
#include <utility>
#include <vector>

#ifdef __GLIBCXX__
#include <cxxabi.h>
#endif

// Otherwise the C types are hidden, and GCC warns about every class that has one as a member.
#ifndef STET_HIDES_NOTHING
#define STET_HIDES_NOTHING
#endif
#include "armpath.h"

namespace armpath {

using Pose = std::vector<double>;
using Joint = armpath_Joint;
using Effort = armpath_Effort;

// This begins with the library's defaults, where a plain armpath_Options would begin with zeros.
struct Options : armpath_Options {
  Options() : armpath_Options(armpath_default_options()) {}
};

// armpath.h explains the fields of these two.
struct Spot {
  size_t segment;
  Pose angles;
  double clearance;
};

struct Plan {
  std::vector<Pose> waypoints;
  Spot tightest;
  double length;
  double length_before_shortening;
  Effort effort;
};

namespace detail {

inline Pose to_pose(const armpath_F64List &list) { return Pose(list.data, list.data + list.size); }

inline std::string explain(const armpath_Problem &problem) {
  armpath_Text text = armpath_explain(&problem);
  std::unique_ptr<armpath_Text, void (*)(armpath_Text *)> owner(&text, armpath_drop_Text);
  return std::string(text.data, text.size);
}

// Whether an answer is true or false. Overloading decides, so that this also covers a class that
// stands for a bool, such as an item of a std::vector<bool>.
std::true_type prefers_bool(bool);
std::false_type prefers_bool(double);

template <class Answer, class = void>
struct IsBool : std::false_type {};

template <class Answer>
struct IsBool<Answer, std::enable_if_t<decltype(prefers_bool(std::declval<Answer>()))::value>>
    : std::true_type {};

template <class Answer>
struct IsBool<std::optional<Answer>> : IsBool<Answer> {};

template <class Simulator>
armpath_F64OrNone ask(void *context, armpath_F64Slice angles) {
  try {
    const Pose pose(angles.data, angles.data + angles.size);
    const std::optional<double> answer = (*static_cast<Simulator *>(context))(pose);
    if (answer) return {true, *answer};
#ifdef __GLIBCXX__
  } catch (const abi::__forced_unwind &) {
    // The thread is being canceled or is exiting, and stopping that would abort the process.
    throw;
#endif
  } catch (...) {
    // A query that throws has no answer. The planner takes it as blocked, and counts it.
  }
  return {false, 0.0};
}

}  // namespace detail

struct Error : std::runtime_error {
  explicit Error(const armpath_Problem &problem)
      : std::runtime_error(detail::explain(problem)), kind(problem.kind) {}

  int kind;  // One of the armpath_Problem_ constants.
};

// Finds a path from `start` to `goal`, or throws Error. `simulator` takes a `const Pose &`, and
// returns the clearance there as a double, or std::nullopt if it can't tell.
//
// The request is copied, since the library reads it between queries, and the simulator may own it.
template <class Simulator>
Plan plan(std::vector<Joint> joints, Pose start, Pose goal, Options options,
          Simulator &&simulator) {
  auto call = [&](const Pose &pose) { return simulator(pose); };
  static_assert(!detail::IsBool<decltype(call(start))>::value,
                "a clearance is a distance, so the simulator can't return true or false");

  armpath_PlanOrProblem result =
      armpath_plan({joints.data(), joints.size()}, {start.data(), start.size()},
                   {goal.data(), goal.size()}, &options, detail::ask<decltype(call)>, &call);

  if (result.kind == armpath_PlanOrProblem_failed) {
    std::unique_ptr<armpath_Problem, void (*)(armpath_Problem *)> problem(&result.failed,
                                                                          armpath_drop_Problem);
    throw Error(*problem);
  }

  std::unique_ptr<armpath_Plan, void (*)(armpath_Plan *)> found(&result.ok, armpath_drop_Plan);
  Plan converted{};
  for (size_t i = 0; i < found->waypoints.size; i++) {
    converted.waypoints.push_back(detail::to_pose(found->waypoints.data[i]));
  }
  converted.tightest = {static_cast<size_t>(found->tightest.segment),
                        detail::to_pose(found->tightest.angles), found->tightest.clearance};
  converted.length = found->length;
  converted.length_before_shortening = found->length_before_shortening;
  converted.effort = found->effort;
  return converted;
}

}  // namespace armpath
