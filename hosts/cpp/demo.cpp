// Plans a move from the parked pose to the setup pose, and prints it.
#include <cstdio>

#include "armpath.hpp"
#include "theatre.hpp"

static void print(const armpath::Pose &pose) {
  for (double angle : pose) std::printf(" %6.3f", angle);
  std::puts("");
}

int main() {
  armpath::Options options;
  options.margin = 0.02;

  try {
    const armpath::Plan plan = armpath::plan(theatre::joints(), theatre::parked, theatre::setup,
                                             options, theatre::clearance);

    std::puts("Waypoints, in radians:");
    for (const armpath::Pose &waypoint : plan.waypoints) print(waypoint);
    std::printf("Tightest spot found: %.1f mm, between waypoints %zu and %zu, at\n",
                plan.tightest.clearance * 1000, plan.tightest.segment, plan.tightest.segment + 1);
    print(plan.tightest.angles);
    std::printf("Length: %.3f, shortened from %.3f\n", plan.length, plan.length_before_shortening);
    std::printf("Queries: %lld, of which %lld got no answer\n",
                static_cast<long long>(plan.effort.queries),
                static_cast<long long>(plan.effort.unanswered));
  } catch (const armpath::Error &error) {
    std::fprintf(stderr, "No path: %s\n", error.what());
    return 1;
  }
}
