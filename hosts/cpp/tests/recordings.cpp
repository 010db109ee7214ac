// Times long recorded moves and long searches, each of which has to take seconds and not minutes.
#include <signal.h>
#include <sys/time.h>
#include <unistd.h>

#include <algorithm>
#include <cmath>
#include <cstdio>
#include <cstdlib>
#include <ctime>

#include "harness.hpp"
#include "scenes.hpp"

using Path = std::vector<Pose>;

namespace {

double wall(const Pose &pose) { return std::abs(pose[0] - 5) - 0.5; }

double silent_wall(const Pose &pose) { return wall(pose) > 0.2 ? wall(pose) : NAN; }

Options with_budget(int64_t max_queries, double resolution = 0) {
  Options options = with_margin(0.1);
  options.max_queries = max_queries;
  options.resolution = resolution;
  return options;
}

// Goes from (1, 5) to (9, 5) in even steps.
Path sweep(int waypoints) {
  Path path;
  for (int i = 0; i < waypoints; i++) path.push_back({1 + 8.0 * i / (waypoints - 1), 5});
  return path;
}

// Has a minute's pause at (5, 5), recorded 1,000 times a second.
Path paused() {
  Path path = {{1, 1}, {1, 5}, {9, 5}, {9, 9}};
  path.insert(path.begin() + 2, 60000, Pose{5, 5});
  return path;
}

template <class Simulator>
std::string failure_of(const Path &path, const Options &options, Simulator simulator) {
  return error_from([&] { armpath::repair(square, path, options, simulator); }).what();
}

// Ends the program if the test takes more than this many seconds of the processor's time.
void run_within(long seconds, const Test &test) {
  std::printf("%s: ", test.name);
  std::fflush(stdout);
  const itimerval limit = {{0, 0}, {seconds, 0}};
  setitimer(ITIMER_PROF, &limit, nullptr);

  const std::clock_t began = std::clock();
  run(test);
  std::printf("%.1f s\n", static_cast<double>(std::clock() - began) / CLOCKS_PER_SEC);
}

}  // namespace

TEST(a_sweep_meets_a_wall) {
  EXPECT(failure_of(sweep(8001), with_margin(0.1), wall) ==
         "no path was found between waypoints 3399 and 4601 in 1000000 queries (max_queries), "
         "of which 0 got no answer");
}

TEST(a_blocked_pause_is_repaired) {
  const auto repaired = armpath::repair(square, paused(), with_margin(0.1), pillar_at(5, 5));
  EXPECT((repaired.origins == Origins{0, 1, std::nullopt, std::nullopt, 60002, 60003}));
  EXPECT(std::abs(repaired.plan.length - 16.3225) < 0.00005);
  EXPECT(repaired.plan.effort.queries == 60704);
}

TEST(a_blocked_pause_is_checked) {
  const auto report = armpath::check(square, paused(), with_margin(0.1), pillar_at(5, 5));
  EXPECT(report.verdicts.size() == 60003 && report.effort.queries == 60018);
  for (size_t i = 0; i < report.verdicts.size(); i++) {
    const bool is_end = i == 0 || i == 60002;
    EXPECT(report.verdicts[i].kind == (is_end ? armpath_Verdict_clear : armpath_Verdict_too_close));
  }
}

// The next four vary what's recorded, what's in the way and the options. Each has many waypoints
// and many blocked poses, so it's too slow if anything compares every pair of those.

TEST(a_wall_stops_any_recording) {
  for (const Path &path : {sweep(80001), paused()}) {
    for (const auto simulator : {wall, silent_wall}) {
      EXPECT(failure_of(path, with_budget(200000, 0.0001), simulator).find("no path") == 0);
    }
  }
}

TEST(a_long_search_gets_through_a_slit) {
  const auto slit = [](const Pose &pose) {
    return std::max(wall(pose), 0.11 - std::abs(pose[1] - 8));
  };
  EXPECT(armpath::repair(square, sweep(400001), with_margin(0.1), slit).plan.length > 10);
}

TEST(a_sweep_is_blocked_for_much_of_its_way) {
  for (const auto simulator : {wall, silent_wall}) {
    const auto report = armpath::check(square, sweep(300001), with_margin(0.1), simulator);
    EXPECT(report.verdicts[0].kind == armpath_Verdict_clear);
    EXPECT(report.verdicts[150000].kind != armpath_Verdict_clear);
  }
}

// The answers drift down, or noise takes some of them over the margin, or the encoders flicker.
TEST(a_pause_need_not_repeat_exactly) {
  Options options = with_margin(0.1);
  options.accuracy = 0.01;
  int asked = 0;
  const auto pillar = pillar_at(5, 5);
  const auto expect_dropped = [&](const Path &path, auto simulator) {
    const auto report = armpath::check(square, path, options, simulator);
    EXPECT(report.verdicts[30000].kind == armpath_Verdict_too_close);
    EXPECT(armpath::repair(square, path, options, simulator).origins.size() < 50);
  };

  expect_dropped(paused(), [&](const Pose &pose) { return pillar(pose) - 1e-8 * ++asked; });
  expect_dropped(paused(), [&](const Pose &pose) {
    return pillar({pose[0], pose[1] - 1.11}) + 0.01 * std::sin(++asked);
  });

  Path flickering = paused();
  for (int i = 2; i < 60002; i++) flickering[i] = {5 + 0.001 * (i % 3), 5 + 0.001 * (i % 5)};
  expect_dropped(flickering, pillar);
}

// Noise keeps showing a gap clear that's a little too tight, so the avoided poses pile up.
TEST(a_noisy_plan_in_whole_steps_gives_up) {
  Options options = with_budget(1000000, 0.001);
  options.accuracy = 0.01;
  int asked = 0;
  const auto gap = [&](const Pose &pose) {
    return std::hypot(pose[0] - 5, 1) - 0.894 + 0.01 * std::sin(++asked);
  };
  const auto error = error_from([&] { armpath::plan({square[0]}, {1}, {9}, options, gap); });
  EXPECT(error.kind == armpath_Problem_not_found && asked == 1000000);
}

int main() {
  signal(SIGPROF, [](int) {
    const char message[] = "took too long\n";
    _exit(write(STDOUT_FILENO, message, sizeof message - 1) < 0 ? 2 : 1);
  });

  // Each call gets 10 s. On a slow machine, it gets thrice what a path of just two waypoints needs.
  failure_of(sweep(2), with_margin(0.1), wall);
  const long seconds = std::max<long>(10, 3 * std::clock() / CLOCKS_PER_SEC);

  for (const Test &test : all_tests) run_within(seconds, test);
}
