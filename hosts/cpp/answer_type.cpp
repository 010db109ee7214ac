// Plans with a simulator that returns the type ANSWER, which test/hosts.sh sets.
#include <cmath>

#include "armpath.hpp"

int main() {
  const auto is_free = [](const armpath::Pose &pose) -> ANSWER {
    return std::abs(pose[0] - 5.2) > 0.1;
  };
  armpath::plan({{0, 10, 1}, {0, 10, 1}}, {1, 5}, {9, 5}, {}, is_free);
}
