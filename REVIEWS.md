# Reviews

## 2027-01-07, at 7e45187

Three bugs: one repair that fails when it shouldn't, and two calls that take minutes. No unsafe
path was seen while the rates and the accuracy were right.

Unless a case says otherwise, there are two joints, x and y, each with limits 0 and 10 and rate 1,
the margin is 0.1, and the other options are the defaults.

### What was tried

All of it was from C++ callers that aren't committed.

- 250,000 random plans, checks and repairs, compared with exact geometry and a log of the queries.
  They had 1 to 7 joints, locked joints, repeated waypoints, ties with the margin, noisy and dropped
  answers, small budgets, and steps from 1e-9 to 1.
- Dropping each query in turn, at five resolutions. The ticket's cases 2 to 4, with 5,000 seeds each.
- Checking 6,600 fresh plans, and rounding and then repairing 200 in the demo's theatre.
- Units from 1e-9 to 1e11, eight threads at once, a call from inside the simulator, long stored
  paths, and scenes with no way through.

### Bugs

**1. With a resolution, repair finds no path where it only had to drop a waypoint.**

- Input: repair (1, 1), (1, 5), (5, 5), (9, 5), (9, 9), with nothing fixed, accuracy 0.01,
  resolution 0.25 and seed 85. The simulator answers the distance from (3.89, 5), less 1. Its first
  answer for (5, 5) is 0.005 higher, which is within the accuracy.
- Right: a path without waypoint 2. Query 51 finds that waypoint too close, and the repair ticket
  (662ff50) says that if a later query blocks a kept waypoint, "it isn't clear after all, and these
  rules apply to it". If the first answer isn't raised, repair needs under 2,000 queries.
- Seen: "no path was found between waypoints 1 and 3 in 1000000 queries", though there's only one
  small pillar between them.
- Of seeds 0 to 99, one fails with steps of 0.1 or 0.25, six with 0.5, and none with 0.001 or 0.
  With random noise of up to 0.01 on every answer, and 30,000 queries, 42 of 1,000 fail with 0.5.
- NOTES.md warns that noise "may leave no path", but here it leaves plenty. It does admit the same
  failure for a waypoint that falls silent, which happens with steps of 0.5 and seed 1.

**2. Repairing a long path that has no way through takes minutes.**

- Input: repair 8,001 waypoints, evenly spaced from (1, 5) to (9, 5), as a move that was recorded at
  each step of 0.001 would be. The simulator answers |x - 5| - 0.5, which is a wall.
- Right: no path found, within seconds. With just the two ends as waypoints it takes 3 s.
- Seen: that failure after 244 s, though the last query was made after 3 s. With 1,001 waypoints it
  takes 26 s, and the last query is after 1 s. README.md gives that smaller case's time.

**3. A resolution makes a plan with noisy answers 100 times slower to give up.**

- Input: one joint, from 1 to 9, with accuracy 0.01 and resolution 0.001. The simulator's nth answer,
  counting from 1, is hypot(x - 5, 1) - 0.894 + 0.01 sin(n). So the gap at 5 is a little too tight.
- Right: no path found, within seconds. Without the resolution, its million queries take 0.9 s.
- Seen: that failure after 107 s. Random noise in place of the sine takes 111 s. With 0.892 in place
  of 0.894 it takes 45 s, or 101 s if six locked joints come before x.

### For the owner to decide

README.md or NOTES.md names each of these gaps, but each could hurt a user.

- **Should a pose that's between steps be refused?** With resolution 0.001, repair returns a clear
  path with sixteen-digit angles unchanged, and with no warning. So does plan with its start and
  goal. A controller that rounds them leaves the path that was checked: in the theatre, 20 of 200
  plans needed repair once they'd been rounded to 0.001.
- **Should a joint with no whole step be refused?** With steps of 0.25, a third joint with limits
  0.05 and 0.2, which starts and ends at 0.1, wanders through angles such as 0.1158051, unannounced.
- **Should a coarse grid miss a way that exists?** The simulator answers the greater of |x - 5| - 1
  and 0.2 - |y - 5.125|, which is a slit in a wall. With steps of 0.25, no path is found from (1, 1)
  to (9, 1). Yet check calls (1, 1), (1, 5), (9, 5.25), (9, 1) clear, and that's in whole steps.
- **Should a path cross a region that's never answered?** The simulator is silent for x from 4.8 to
  5.2, and otherwise answers 1. All 100 seeds cross it from (1, 5) to (9, 5). Seed 0 does so after
  106 unanswered queries.
- **Is the README's warning about low rates enough?** With rates of 0.1, a margin of 0 and answers
  of the lesser of 0.05 and |x - 5.2| - 0.05, the same move goes straight through the wall.
- **Should a joint with wide limits swing far for nothing?** Give the demo's last joint limits of
  -100 and 100, and it swings 42 radians out and back, though it starts and ends at 0.
