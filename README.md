# armpath

Plans a jointed arm's movement around obstacles, for a C++ simulator that keeps the geometry. It
grows a random tree from each end until they meet (RRT-Connect), and then cuts the path's corners.
You get the waypoints and the tightest spot that was found.

## Try it

    stet build --lib c armpath.stet -o dist/c
    make -f hosts/cpp/Makefile
    dist/demo     # moves a seven-joint arm through an operating theatre
    dist/tests

For a library to ship, write `release` in place of `build`, which checks the proofs first.

## Call it

Save this as move.cpp. Two sliding joints take a point around a pillar.

```cpp
#include <cmath>
#include <cstdio>

#include "armpath.hpp"

int main() {
  const std::vector<armpath::Joint> joints = {{0, 10, 1}, {0, 10, 1}};  // low, high, rate
  armpath::Options options;
  options.margin = 0.1;

  const auto simulator = [](const armpath::Pose &pose) -> std::optional<double> {
    return std::hypot(pose[0] - 5, pose[1] - 5) - 2;  // or std::nullopt, if it can't tell
  };

  try {
    const armpath::Plan plan = armpath::plan(joints, {1, 5}, {9, 5}, options, simulator);
    for (const armpath::Pose &pose : plan.waypoints) std::printf("%g %g\n", pose[0], pose[1]);
    std::printf("tightest: %g\n", plan.tightest.clearance);
  } catch (const armpath::Error &error) {
    std::puts(error.what());
    return 1;
  }
}
```

    c++ -std=c++17 -iquote hosts/cpp -iquote dist/c move.cpp dist/armpath_rt.o dist/c/libarmpath.a -pthread -o dist/move
    dist/move

- **A joint's `rate` is your bound.** Turning just that joint by d must change the clearance by at
  most `rate * d`, in any pose. For a joint that turns, the arm's greatest reach from its axis will
  do, and hosts/cpp/theatre.hpp works those out. A rate that's too high only costs queries. One
  that's too low can let a collision through, and the planner notices that only if two neighboring
  answers contradict it.
- **No answer means blocked.** That covers `std::nullopt`, an exception, NaN and infinity, so give
  a large finite number when nothing is near. `plan.effort` counts the queries that got no answer.
- **Move the joints together,** in a straight line from each waypoint to the next. A controller
  that rounds the corners leaves the path that was checked.
- **Set a margin.** Shortening pulls the path close to it, so with 0 the arm all but touches things.
- **The tightest spot** is the least of the answers that show the path clear. Between those, the
  true clearance may be lower, down to the margin.
- **"No path was found"** means that the queries ran out, and not that there's no path.

| Option | Default | Meaning |
|-|-|-|
| `margin` | 0 | The clearance to keep all along the path |
| `accuracy` | 1e-6 | How far the simulator's answers may be from the truth |
| `seed` | 0 | The same request, seed and answers give the same path |
| `max_queries` | 1,000,000 | The most queries in all |
| `max_queries_per_segment` | 2,000 | A segment that needs more counts as blocked |
| `shortcut_attempts` | 300 | How many random shortcuts to try. 0 turns shortening off |

Units are yours. Calls share nothing, so several threads can plan at once, and each calls its
simulator on its own thread. The demo takes about 12,000 queries and 20 ms. With seven joints and no
way through, using up the default queries takes 4 to 8 s, plus your simulator's time.

## How a segment is shown clear

An answer that beats the margin vouches for the poses around it, as far as the rates couldn't use up
the difference. The planner asks about the middle of each gap between those stretches until there's
none left. So it can't step over an obstacle, however thin.

## What's proved

For any request and any answers, when `plan` returns a path:

- It begins and ends at exactly the requested poses, and every waypoint is within the joint limits.
  So is every pose that the simulator is asked about, even if planning fails.
- Each segment is covered from end to end, with no gap, by the stretches of answers that were given
  for poses along it. Each of those answers is above the margin plus the accuracy.
- A check of a segment in which any query goes unanswered never passes.
- Its computed length is no more than that of the path that the trees found.
- The tightest spot is one of those answers, and none of them is lower.

No index or conversion in the library can fail either, and only a counter could overflow.

## What's only tested

- The floating-point sums for a path's length and for how much the clearance can change along a
  line, and that the allowance for rounding is enough. So the last step, from "covered" to "the
  true clearance keeps the margin", rests on tests and on your rates being right. The tests compare
  paths with exact geometry, and redo the covering in C++ from a log of the simulator's answers.
- That a path is found when there is one, and that shortening shortens it well.
- Refusing bad requests, noticing answers that contradict the rates, and keeping to `max_queries`.
- The C++ header and the demo.

## Where things are

| Path | What it has |
|-|-|
| armpath.stet | `plan`, its options and its result, and the claims about them |
| planner/ | The check of a segment, the trees and the shortening, each with its tests |
| hosts/cpp/ | armpath.hpp, which is the C++ interface, and the demo and tests that use it |
| NOTES.md | Open questions about the spec, and the rules |
