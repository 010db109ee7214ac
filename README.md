# armpath

armpath is a library that plans how a jointed arm can move from one pose to another without hitting
anything. You call it from C++, and your own simulator keeps the geometry. The library gives the
simulator a *pose*, which is an angle for each joint, and the simulator answers with the
*clearance*, which is the distance from the arm to the nearest obstacle. That's called a *query*.

There are three calls:

- `plan` finds a path, and returns its waypoints and its tightest spot. It grows a random tree from
  each end until the two meet (RRT-Connect), and then cuts the path's corners.
- `check` says whether each *segment* of a stored path, from one waypoint to the next, is still
  clear after the equipment has shifted.
- `repair` replaces just the parts of a stored path that aren't clear.

Before you rely on it, read its [limits](#limits) and
[what's proved and what's only tested](#whats-proved-and-whats-only-tested).

## Build it

You need `stet`, `make` and a C++17 compiler. Run these commands from the project's top. The demo
moves a seven-joint arm through an operating theatre.

    stet build --lib c armpath.stet -o dist/c
    make -f hosts/cpp/Makefile
    dist/demo

For a library to ship, write `release` in place of `build`, which checks the proofs first.

## Plan a path

Save this as move.cpp. Its two sliding joints take a point from (1, 5) to (9, 5), and keep it a
*margin* of 0.1 away from a pillar.

```cpp
#include <cmath>
#include <cstdio>

#include "armpath.hpp"

int main() {
  const std::vector<armpath::Joint> joints = {{0, 10, 1}, {0, 10, 1}};  // low, high, rate
  armpath::Options options;
  options.margin = 0.1;

  const auto simulator = [](const armpath::Pose &pose) -> std::optional<double> {
    return std::hypot(pose[0] - 5, pose[1] - 5) - 2;  // or std::nullopt, if it can't tell
  };

  try {
    const armpath::Plan plan = armpath::plan(joints, {1, 5}, {9, 5}, options, simulator);
    for (const armpath::Pose &pose : plan.waypoints) std::printf("%g %g\n", pose[0], pose[1]);
    std::printf("tightest: %g\n", plan.tightest.clearance);
  } catch (const armpath::Error &error) {
    std::puts(error.what());
    return 1;
  }
}
```

Build it and run it:

```sh
c++ -std=c++17 -iquote hosts/cpp -iquote dist/c move.cpp dist/armpath_rt.o dist/c/libarmpath.a -pthread -o dist/move
dist/move
```

After 808 queries, it prints the waypoints and the least clearance that was found on the path:

```text
1 5
4.24334 2.97497
4.49962 2.89008
5.38446 2.90173
6.11217 3.15244
9 5
tightest: 0.103148
```

Keep these points in mind when you connect your own simulator.

- **A joint's `rate` is your bound.** Turning just that joint by d must change the clearance by at
  most `rate * d`, in any pose. For a joint that turns, the arm's greatest reach from its axis will
  do, and hosts/cpp/theatre.hpp works those out. A rate that's too high only costs queries. One
  that's too low can let a collision through. The planner notices that only if two neighboring
  answers contradict it, or the simulator reported the collision at a pose that's on the path.
- **Too close means blocked for the whole call,** whatever is answered for that pose later. An
  answer is *too close* unless it's above the margin plus the accuracy, with a tiny allowance for
  floating-point error.
- **No answer means blocked.** That covers `std::nullopt`, an exception, NaN and infinity.
  `plan.effort` counts the queries that got no answer. The latest query about a pose decides, and
  the planner asks again before it gives up a path that goes through one.
- **A clearance is a distance.** A simulator that returns `bool` or an enumeration, optional or not,
  doesn't compile. Don't get round that by converting it, since 1 would vouch for poses up to 1
  away.
- **Don't overstate the clearance.** If your simulator only looks so far, answer that distance when
  nothing is within it. A larger number vouches for poses that it hasn't looked at, and can let the
  path through an obstacle.
- **Move the joints together,** in a straight line from each waypoint to the next. A controller
  that rounds the corners leaves the path that was checked.
- **Set a margin.** Shortening pulls the path close to it, so with 0 the arm all but touches things.
- **The tightest spot** is the least of all the answers for poses on the path, whichever check
  asked for them. Between those, the true clearance may be lower, down to the margin.

| Option | Default | Meaning |
|-|-|-|
| `margin` | 0 | The clearance to keep all along the path |
| `accuracy` | 1e-6 | How far the simulator's answers may be from the truth |
| `seed` | 0 | The same request, seed and answers give the same path |
| `max_queries` | 1,000,000 | The most queries in all |
| `max_queries_per_segment` | 2,000 | A segment that needs more counts as blocked |
| `shortcut_attempts` | 300 | How many random shortcuts to try, up to `max_queries`. 0 turns shortening off |
| `resolution` | 0 | The size of your controller's steps, from 1e-9 to 1e12. Every waypoint is in whole steps. 0 turns that off |

Units are yours. `armpath::plan` copies its request first, but if you call the C function yourself,
your simulator mustn't change what you passed it. Calls share nothing, so several threads can plan
at once, and each calls its simulator on its own thread. The demo takes about 12,000 queries and
20 ms. With seven joints and no way through, using up the default queries takes a few seconds, plus
your simulator's time. Every answer is kept until the plan ends, so that takes 100 to 200 MB.

## Get waypoints in your controller's steps

With `options.resolution = 0.001`, every angle of every waypoint that `plan` or `repair` returns is a
whole multiple of 0.001, counting from 0. The segments that are shown clear are those between these
very waypoints. To count an angle's steps, use `std::llround(angle / resolution)`, since the
quotient may fall just short. `check` refuses a bad resolution, and otherwise ignores it.

- **Give your own poses in whole steps too.** They're never moved, so a start, a goal or a waypoint
  that's between steps is refused before any query, with `armpath_Problem_between_steps`. The
  message names the pose and the joint. To convert an old path, round it first, and then repair it.
- **An angle within rounding of a step is whole,** and comes back exactly as you gave it. *Within
  rounding* means within 1e-14 of the joint's largest angle, which is the larger of its two limits
  in size. For limits of 0 and 10, that's 1e-13. A pose counts as on a segment by the same
  allowance.
- **Every joint needs a whole step within its limits.** One that's locked between two is refused.
- **It takes more queries,** about a quarter more in the demo's theatre. Coarse steps give longer
  paths.

## Check a stored path, and repair it

Both calls take your waypoints, and the same joints, options and simulator as `plan`. Indexes count
from 0, and a waypoint may repeat. `max_queries` covers the whole call.

Save this as repair.cpp. A pillar now stands on the middle waypoint of its stored path.

```cpp
#include <cmath>
#include <cstdio>

#include "armpath.hpp"

int main() {
  const std::vector<armpath::Joint> joints = {{0, 10, 1}, {0, 10, 1}};
  const std::vector<armpath::Pose> path = {{1, 1}, {1, 5}, {5, 5}, {9, 5}, {9, 9}};
  armpath::Options options;
  options.margin = 0.1;

  const auto simulator = [](const armpath::Pose &pose) {
    return std::hypot(pose[0] - 5, pose[1] - 5) - 1;
  };

  try {
    const armpath::Report report = armpath::check(joints, path, options, simulator);
    for (size_t i = 0; i < report.verdicts.size(); i++) {
      const bool is_clear = report.verdicts[i].kind == armpath_Verdict_clear;
      std::printf("segment %zu %s clear\n", i, is_clear ? "is" : "isn't");
    }

    // The last argument is optional. It lists waypoints that are fixed, as the two ends always are.
    const armpath::Repair repaired = armpath::repair(joints, path, options, simulator, {1, 3});
    for (size_t i = 0; i < repaired.origins.size(); i++) {
      const armpath::Pose &pose = repaired.plan.waypoints[i];
      std::printf("%g %g (%s)\n", pose[0], pose[1], repaired.origins[i] ? "kept" : "new");
    }
  } catch (const armpath::Error &error) {
    std::puts(error.what());
    return 1;
  }
}
```

Build it and run it:

```sh
c++ -std=c++17 -iquote hosts/cpp -iquote dist/c repair.cpp dist/armpath_rt.o dist/c/libarmpath.a -pthread -o dist/repair
dist/repair
```

It prints the check's verdicts, and then the repaired path:

```text
segment 0 is clear
segment 1 isn't clear
segment 2 isn't clear
segment 3 is clear
1 1 (kept)
1 5 (kept)
4.62649 6.09811 (new)
5.09543 6.12584 (new)
9 5 (kept)
9 9 (kept)
```

**`check`** asks about each waypoint, and then along each segment, and never off your path. A silent
waypoint or segment gets a second try. It returns the length, the effort, the tightest spot if all
is clear, and for each segment the first of these verdicts that applies:

| `armpath_Verdict_` | Meaning | It gives |
|-|-|-|
| `too_close` | An answer for a pose on it, ends included, was too close | The least, as `clearance` and `angles` |
| `unanswered` | The latest query about a pose on it got no answer | That pose, as `angles` |
| `clear` | It's shown clear | |
| `undecided` | It isn't, as when either limit on queries runs out | |

A blocked path isn't an error, but a bad request or a contradiction is.

**`repair`** checks in the same way, and returns a clear path with no further query. Otherwise it
drops the waypoints that are blocked, keeps the clear segments, and plans a detour for each other
stretch. A waypoint is *blocked* if it, or a pose within rounding of it, is too close or unanswered.
Once it has all the detours, it shortens each, with `shortcut_attempts` of its own. You get a
`plan`, and in `origins` each waypoint's index in your path, or `std::nullopt` if it's new. It throws
`armpath_Problem_fixed_waypoint_blocked` if a fixed waypoint would be dropped, and
`armpath_Problem_no_detour` if the queries run out before the path is whole. The messages name the
waypoints. If a later query blocks a waypoint that was kept, even in the search for a way to it,
`repair` drops it and goes on, or throws without delay if it's fixed.

These times leave out your simulator's:

| Path, with two joints | `check` | `repair` |
|-|-|-|
| A million waypoints, all clear | 0.7 s, 750 MB | 1.2 s, 1 GB |
| 100,000 waypoints, a quarter of them too close | 0.05 s | 0.2 s |
| A million such waypoints, with queries to spare | 0.7 s | 3 s |
| 1,000 segments that each need a detour | | 0.8 s |
| 8,001 waypoints and no way through, with the default queries | | 4 s |
| A pause of 60,000 waypoints at a blocked pose, or flickering among a few | 0.04 s | 0.06 s |
| Such a pause, with noise that makes each of its poses differ | 40 s | 0.1 s |

The last is slow to check because each of its segments is close to thousands of blocked poses.

## Limits

- **"No path was found" doesn't mean that there's none.** It means that the queries ran out.
- **A detour may stray far from the old path.** Nothing keeps it near, so look at a repaired path
  before you use it. In the demo's theatre, lowering the boom by 1 cm sent one 4 radians away.
- **A simulator can't stop a call.** One that keeps throwing is asked until the queries run out, and
  what it threw is lost.
- **A path may cross a region that's never answered,** if answers from outside vouch for it. Silence
  blocks only the pose that was asked about.
- **Silence is slow.** A maze that takes 1.3 s takes 3.6 s if its walls give no answer. Dropped
  queries can also leave a simulator that only looks a short way with no path.
- **Very wide limits on a joint can cause needless swings, or leave no path.** With limits of -100
  and 100, the demo's last joint swings 42 radians out and back.
- **Coarse steps can miss a slit,** even one that a path in whole steps could go through.
- **A fresh plan can, rarely, check as undecided,** though nothing has moved. For move.cpp, that
  happened with one seed in 10,000.

## How a segment is shown clear

An answer that beats the margin vouches for the poses around it, as far as the rates couldn't use up
the difference. The planner asks about the middle of each gap between those stretches until there's
none left. So it can't step over an obstacle, however thin.

## What's proved, and what's only tested

**It's proved** that a path which you get keeps the margin along the whole of every segment, if your
rates and accuracy are right and your units aren't extreme. The path begins and ends at exactly your
poses. Its waypoints are within the joint limits, and in whole steps if you set a resolution. It
goes through no pose that was too close or is unanswered, and shortening never makes it longer.
Repair keeps every waypoint of yours that isn't blocked, and check calls a segment clear only if
it's shown clear.

**It's only tested** that a good request is accepted, that a path is found and is short, that calls
are quick, and that a failure gives the right reason. The helper that says whether a blocked pose
lies on a segment is only tested too, and so is the C++ header.

**Nothing can prove** that your rates and accuracy are right.

`stet prove --thorough` checks the proofs, and `stet test --thorough --scripts` runs all the tests.
The rest of this section has the details.

### What's proved

For any request and any answers, when `plan` returns a path:

- It begins and ends at exactly the requested poses, and every waypoint is within the joint limits.
  So is every pose that the simulator is asked about, even if planning fails.
- Answers for poses along each segment vouch for all of it, with no gap. None of them is too close,
  and no two neighbors among them contradict the rates, give or take some slack for noise.
- **The arm keeps the margin at every pose between two waypoints, if your rates and accuracy are
  right.** That is, for each such pose there's an answer that still leaves the margin once the
  accuracy is taken off, and all that the rates allow on the way there. Rounding is counted.
- A check of a segment in which any query goes unanswered never passes.
- No pose on the path was ever answered as too close, and none is a pose whose latest query went
  unanswered.
- `length` is the Euclidean length of the lines through the waypoints, over every joint. It's no
  more than `length_before_shortening`, the length of the last path that the search found.
- The tightest spot is an answer for a pose on the segment that it names, and no answer for a pose
  on the path is lower, whichever check asked for it.
- The count of queries that's reported is at most `max_queries`.
- With a resolution, every waypoint is within rounding of whole steps (or within 1e-30), your own
  included.

When `repair` returns a path, all of that holds for the whole of it, over all of the call's answers,
except that it's only tested that `length_before_shortening` is right. Also:

- Shortening leaves no detour longer than it was.
- The path has every fixed waypoint, and every other that isn't blocked. They are exact and in
  order, and `origins` says where they are.
- No fixed waypoint is blocked. With a resolution, all of yours were in whole steps, kept or not.
- No waypoint is added within a segment of yours that the check showed clear, unless a pose on it
  was too close or is unanswered.

When `check` returns:

- A segment is called too close just when an answer on it was, and the verdict gives the least.
  Failing that, it's called unanswered just when a pose on it is, and the verdict gives one.
- A segment that's called clear is vouched for from end to end, and keeps the margin, as in a plan.
- There's a tightest spot just when every segment is clear. The claims above about the tightest
  spot, `length`, the count of queries and the limits of each query hold too.

No call succeeds if a limit, a rate, the margin or the accuracy is out of range. Nor does `plan` or
`repair` if the resolution is. No index or conversion in the library can fail.

### Where the proofs stop

- Nothing can prove that your rates and accuracy are right. Neighboring answers are checked against
  them on every call, but answers that are wrong and agree with each other get through. The slack
  for noise is about twice the accuracy. Its size is proved for `check`, but not `plan` or `repair`.
- Keeping the margin is proved for up to 1,000 joints, each of whose largest angle is 0, or from
  1e-6 to 1e9 in size, and to within a clearance of 1e-29. In other units, it's still proved that
  the answers leave no gap, but only tested that the allowance for floating-point error is enough.
- The claims about too close, unanswered and tighter poses, and blocked waypoints, rely on two
  helpers that are only tested: whether a pose is within rounding of a segment or a waypoint, and
  whether two poses are exactly the same.
- It isn't proved that the library never aborts your process. Its own assumptions are checked in
  eight places as it runs, such as that a pose which it asks about again is within the limits. It
  aborts if one of them fails, if a counter overflows, or if memory runs out.
- Lengths are sums in floating point, so "no more than" is about those sums. A repair's
  `length_before_shortening` is raised to its `length` if their rounding would put it below.
- The claims about queries are about the one function that asks the simulator and counts the query.
  That nothing goes around it is only tested. That it passes an answer on unchanged is proved for a
  simulator with no state, and tested for others.
- The proofs end at the C interface. They would all hold for a library that refused good requests,
  never found a path, or never showed a segment clear.

### What's only tested

- A good request is accepted, a path is found, and shortening shortens it well. The tests compare
  paths with exact geometry, for up to 13 joints.
- The planner asks again about a dropped query, and looks for another path round a pose that's
  blocked. One test drops each query of a plan in turn.
- A contradiction ends the whole plan, and names the right poses, including one with an answer on
  the path that was too close. One test spoils each query of a plan in turn.
- A tie for the tightest spot is settled as NOTES.md says.
- A refusal gives the right reason, and a start or a goal that's too close is refused. The defaults
  are as listed, and `seed`, `max_queries_per_segment` and `shortcut_attempts` are heeded.
- A plan ends, and its searches and its shortcuts stop within `max_queries`.
- `check` asks about the waypoints first and never off the path, ignores the seed, gives silence a
  second try, and names the earliest of equal answers. One test drops each query in turn.
- `repair` makes no further query on a clear path, finds every detour before it shortens any, asks
  again about a dropped query, gives the right `length_before_shortening`, and names the right
  waypoints when it fails. Both calls are compared with a log of their queries, on random paths that
  repeat, overlap and cross, with noisy and dropped answers.
- `repair` drops a blocked waypoint that isn't fixed, stops searching for a way to one, and reaches
  one that a blocked pose only just misses.
- Long recordings take seconds. test/recordings.sh times them.
- Walls that give no answer make a maze only a few times slower. test/mazes.sh times that.
- A pose between steps is refused before any query and is named, and one within rounding of whole
  steps is accepted.
- Each call refuses a bad resolution before any query, and `check` ignores a good one.
- The C++ header passes everything on unchanged. The C++ tests redo the covering from a log of the
  simulator's answers, measure the lengths again, and compare the header's plan with the C
  interface's. A script checks which types of answer compile.
- The demo gives the same path from the same count of queries each time, and this page's examples
  print what's shown.

## Where things are

| Path | What it has |
|-|-|
| armpath.stet | `plan`, `check` and `repair`, their options and results, and the claims about them |
| planner/arm.stet, grid.stet | The joints and their geometry, and whole steps with all that they change |
| planner/problem.stet, refusal.stet | The failures, and the refusal of a pose |
| planner/simulator.stet | The one way to the simulator, and the `Budget` that limits and records the queries |
| planner/segment.stet, path.stet | Showing a segment clear, and paths made of such segments |
| planner/blocks.stet | What's blocked on a move. lookup.stet and sorted_poses.stet make that quick |
| planner/search.stet, shorten.stet | Finding a path and shortening it. nearest.stet and approach.stet help the search |
| planner/search_state.stet | What those two carry along: the poses to avoid (avoided.stet), and a repair's watch on its waypoints (watch.stet) |
| planner/stored.stet, detours.stet | The verdicts on a stored path, and its repair |
| planner/segment/, planner/rounding* | The proof that a covered segment keeps the margin. There's no code in them |
| armpath.tests, tests/ | The tests of the three calls. A module's own tests are beside it |
| hosts/cpp/ | armpath.hpp, which is the C++ interface, and the demo |
| hosts/cpp/tests/ | The C++ tests, which the scripts in test/ run |
| NOTES.md | The rules that must always hold, and the smaller ones that this page doesn't give |
