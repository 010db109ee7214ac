// Times calls in mazes whose walls give no answer, and so leave a great many unanswered poses.
//
// Machines differ, so each time is given as a multiple of that of a plan through the same maze with
// walls that do answer, which makes the same search.
#include <algorithm>
#include <cmath>
#include <cstdio>
#include <ctime>
#include <random>

#include "harness.hpp"
#include "scenes.hpp"

namespace {

enum class Call { plan, repair };

// Wall i stands where joint `across` is at i. The gaps are at each end of the other joint in turn.
struct Maze {
  int walls;
  size_t across = 0;

  Pose start() const { return across == 0 ? Pose{0, 5} : Pose{5, 0}; }
  Pose goal() const { return across == 0 ? Pose{10, 5} : Pose{5, 10}; }

  double clearance(const Pose &pose) const {
    const double x = pose[across], y = pose[1 - across];
    double least = INFINITY;
    for (int i = 1; i <= walls; i++) {
      least = std::min(least, std::hypot(x - i, std::max(0.0, i % 2 ? y - 9 : 1 - y)) - 0.38);
    }
    return least;
  }
};

Plan with_answering_walls(const Maze &maze, const Options &options) {
  const auto simulator = [&](const Pose &pose) { return maze.clearance(pose); };
  return armpath::plan(square, maze.start(), maze.goal(), options, simulator);
}

Plan with_silent_walls(Call call, const Maze &maze, const Options &options) {
  const auto simulator = [&](const Pose &pose) {
    const double clearance = maze.clearance(pose);
    return clearance > 0 ? std::optional(clearance) : std::nullopt;
  };
  return call == Call::plan
             ? armpath::plan(square, maze.start(), maze.goal(), options, simulator)
             : armpath::repair(square, {maze.start(), maze.goal()}, options, simulator).plan;
}

template <class Work>
double processor_time_of(Work work) {
  const std::clock_t began = std::clock();
  work();
  return std::clock() - began;
}

// Returns the path among silent walls, and fails if they make the call more than `limit` times as
// slow. A busy machine can spoil a timing, so the best of three counts.
Plan expect_slowdown_within(double limit, Call call, const Maze &maze, const Options &options) {
  Plan plan;
  double slowdown = INFINITY;
  for (int tries = 0; tries < 3 && slowdown > limit; tries++) {
    slowdown = processor_time_of([&] { plan = with_silent_walls(call, maze, options); }) /
               processor_time_of([&] { with_answering_walls(maze, options); });
    std::printf("%s: %.1f times as long, of %g allowed\n", running_test, slowdown, limit);
  }
  EXPECT(slowdown <= limit);
  return plan;
}

void expect_figures(const Plan &plan, int64_t queries, size_t waypoints, double length) {
  EXPECT(plan.effort.queries == queries);
  EXPECT(plan.waypoints.size() == waypoints);
  EXPECT(std::abs(plan.length - length) < 0.00005);
}

}  // namespace

TEST(a_plan_passes_three_silent_walls) {
  const Plan plan = expect_slowdown_within(3, Call::plan, Maze{3}, with_margin(0.1));
  expect_figures(plan, 205380, 13, 34.0397);
}

TEST(a_plan_passes_five_silent_walls) {
  const Plan plan = expect_slowdown_within(4, Call::plan, Maze{5}, with_margin(0.1));
  expect_figures(plan, 292500, 20, 52.4020);
}

TEST(a_plan_in_whole_steps_passes_five_silent_walls) {
  Options options = with_margin(0.1);
  options.resolution = 0.001;
  const Plan plan = expect_slowdown_within(3.5, Call::plan, Maze{5}, options);
  expect_figures(plan, 290340, 20, 52.3403);
}

TEST(a_repair_passes_five_silent_walls) {
  const Plan plan = expect_slowdown_within(4.5, Call::repair, Maze{5}, with_margin(0.1));
  expect_figures(plan, 292502, 20, 52.4020);
}

TEST(an_unshortened_plan_passes_nine_silent_walls) {
  Options options = with_margin(0.1);
  options.shortcut_attempts = 0;
  const Plan plan = expect_slowdown_within(1.8, Call::plan, Maze{9}, options);
  expect_figures(plan, 562758, 197, 91.6318);
}

TEST(a_plan_passes_nine_silent_walls) {
  const Plan plan = expect_slowdown_within(7, Call::plan, Maze{9}, with_margin(0.1));
  expect_figures(plan, 604194, 39, 90.0760);
}

// These paths have a great many segments, so a call is too slow if it keeps trying every
// unanswered pose on each of them, whether in a search, a shortening or a round of a repair.
TEST(silent_walls_cost_little_in_any_call) {
  std::mt19937_64 random(0);
  for (const size_t across : {0, 1}) {
    for (const Call call : {Call::plan, Call::repair}) {
      for (const bool shortens : {false, true}) {
        const Maze maze{6 + static_cast<int>(random() % 3), across};
        Options options = with_margin(0.1);
        options.seed = random();
        options.resolution = random() % 2 ? 0.001 : 0;
        if (!shortens) options.shortcut_attempts = 0;
        expect_slowdown_within(shortens ? 7 : 1.8, call, maze, options);
      }
    }
  }
}

int main() {
  for (const Test &test : all_tests) run(test);
}
