# Reviews

## 2027-01-07, at 7e45187

Three bugs: one repair that fails when it shouldn't, and two calls that take minutes. No unsafe
path was seen while the rates and the accuracy were right.

Unless a case says otherwise, there are two joints, x and y, each with limits 0 and 10 and rate 1,
the margin is 0.1, and the other options are the defaults.

### What was tried

All of it was from C++ callers that aren't committed.

- 250,000 random plans, checks and repairs, compared with exact geometry and a log of the queries.
  They had 1 to 7 joints, locked joints, repeated waypoints, ties with the margin, noisy and dropped
  answers, small budgets, and steps from 1e-9 to 1.
- Dropping each query in turn, at five resolutions. The ticket's cases 2 to 4, with 5,000 seeds each.
- Checking 6,600 fresh plans, and rounding and then repairing 200 in the demo's theatre.
- Units from 1e-9 to 1e11, eight threads at once, a call from inside the simulator, long stored
  paths, and scenes with no way through.

### Bugs

**1. With a resolution, repair finds no path where it only had to drop a waypoint.**

- Input: repair (1, 1), (1, 5), (5, 5), (9, 5), (9, 9), with nothing fixed, accuracy 0.01,
  resolution 0.25 and seed 85. The simulator answers the distance from (3.89, 5), less 1. Its first
  answer for (5, 5) is 0.005 higher, which is within the accuracy.
- Right: a path without waypoint 2. Query 51 finds that waypoint too close, and the repair ticket
  (662ff50) says that if a later query blocks a kept waypoint, "it isn't clear after all, and these
  rules apply to it". If the first answer isn't raised, repair needs under 2,000 queries.
- Seen: "no path was found between waypoints 1 and 3 in 1000000 queries", though there's only one
  small pillar between them.
- Of seeds 0 to 99, one fails with steps of 0.1 or 0.25, six with 0.5, and none with 0.001 or 0.
  With random noise of up to 0.01 on every answer, and 30,000 queries, 42 of 1,000 fail with 0.5.
- NOTES.md warns that noise "may leave no path", but here it leaves plenty. It does admit the same
  failure for a waypoint that falls silent, which happens with steps of 0.5 and seed 1.

**2. Repairing a long path that has no way through takes minutes.**

- Input: repair 8,001 waypoints, evenly spaced from (1, 5) to (9, 5), as a move that was recorded at
  each step of 0.001 would be. The simulator answers |x - 5| - 0.5, which is a wall.
- Right: no path found, within seconds. With just the two ends as waypoints it takes 3 s.
- Seen: that failure after 244 s, though the last query was made after 3 s. With 1,001 waypoints it
  takes 26 s, and the last query is after 1 s. README.md gives that smaller case's time.

**3. A resolution makes a plan with noisy answers 100 times slower to give up.**

- Input: one joint, from 1 to 9, with accuracy 0.01 and resolution 0.001. The simulator's nth answer,
  counting from 1, is hypot(x - 5, 1) - 0.894 + 0.01 sin(n). So the gap at 5 is a little too tight.
- Right: no path found, within seconds. Without the resolution, its million queries take 0.9 s.
- Seen: that failure after 107 s. Random noise in place of the sine takes 111 s. With 0.892 in place
  of 0.894 it takes 45 s, or 101 s if six locked joints come before x.

### For the owner to decide

README.md or NOTES.md names each of these gaps, but each could hurt a user.

- **Should a pose that's between steps be refused?** With resolution 0.001, repair returns a clear
  path with sixteen-digit angles unchanged, and with no warning. So does plan with its start and
  goal. A controller that rounds them leaves the path that was checked: in the theatre, 20 of 200
  plans needed repair once they'd been rounded to 0.001.
- **Should a joint with no whole step be refused?** With steps of 0.25, a third joint with limits
  0.05 and 0.2, which starts and ends at 0.1, wanders through angles such as 0.1158051, unannounced.
- **Should a coarse grid miss a way that exists?** The simulator answers the greater of |x - 5| - 1
  and 0.2 - |y - 5.125|, which is a slit in a wall. With steps of 0.25, no path is found from (1, 1)
  to (9, 1). Yet check calls (1, 1), (1, 5), (9, 5.25), (9, 1) clear, and that's in whole steps.
- **Should a path cross a region that's never answered?** The simulator is silent for x from 4.8 to
  5.2, and otherwise answers 1. All 100 seeds cross it from (1, 5) to (9, 5). Seed 0 does so after
  106 unanswered queries.
- **Is the README's warning about low rates enough?** With rates of 0.1, a margin of 0 and answers
  of the lesser of 0.05 and |x - 5.2| - 0.05, the same move goes straight through the wall.
- **Should a joint with wide limits swing far for nothing?** Give the demo's last joint limits of
  -100 and 100, and it swings 42 radians out and back, though it starts and ends at 0.

## 2027-01-07, a second look, at 51a6836

Two more bugs, both in repairing a recorded move: one wrongly fails and one takes minutes. No unsafe
path was seen while the answers were distances and the rates and the accuracy were right.

The joints, the margin and the options are as above, unless a case says otherwise.

### What was tried

All of it was from C++ callers that aren't committed.

- Awkward hosts: floating-point traps, the other rounding modes, 16 KB stacks, fibers that move
  between threads, a fork, 20,000 short-lived threads, and calls while a thread or the process ends.
- The demo's theatre, with simulators that answer in floats or to the millimeter, look only a short
  way, or give -1 or no answer for a collision. Also a goal that's barely clear, and up to a million
  shortcut attempts or queries per segment.
- 720 repairs in the theatre, with waypoints as close as 0.001 and equipment moved by 1 mm to 5 cm.
- 10,000 random plans and repairs, with paths that double back, bursts of silence, and a simulator
  that dies partway. None gave an unsafe path, a false contradiction or a wrong count.
- Mazes, narrow slits, and recordings that pause or come back the way they went.

### Bugs

The numbers go on from the first review's.

**4. With noisy answers, repair finds no path for a move that goes out and comes back.**

- Input: repair 1,601 waypoints with y = 5, and accuracy 0.01. Going out, x is 1 + i * 0.01, for i
  from 0 to 800. Coming back, it's 9 - i * 0.01, for i from 1 to 800. The simulator's nth answer,
  counting from 1, is hypot(x - 5, y - 6.05) - 1 + 0.01 sin(n). There's no resolution.
- Right: a path. One pillar grazes the move, the rest of the room is empty, and the noise is within
  the accuracy. If the way back is an exact copy of the way out, which changes only the rounding,
  seeds 0 to 19 all succeed within 3,300 queries.
- Seen: "no path was found between waypoints 361 and 364 in 1000000 queries". With 100,000 queries,
  all of those 20 seeds fail. With random noise in place of the sine, and 200,000, 19 of 20 do.
- A small case: repair (1, 5), (5.1, 5), (9, 5), (51 * 0.1, 5), (1, 5), with accuracy 0.01. The
  simulator answers hypot(x - 5.1, y - 6.105) - 1, and its second answer is 0.009 higher. No path is
  found between waypoints 0 and 1. With 5.1 in place of 51 * 0.1, repair takes 447 queries.
- NOTES.md does say that "a blocked pose that's within rounding of a kept waypoint leaves no path".
  It's counted here because an ordinary move meets that nearly every time, and the message sends
  the user after more queries, which don't help.

**5. Repairing a recording that pauses at a blocked pose takes minutes.**

- Input: repair (1, 1), (1, 5), then (5, 5) 60,000 times, and then (9, 5), (9, 9). That's a minute's
  pause, recorded 1,000 times a second. The simulator answers the distance from (5, 5), less 1.
- Right: a path within seconds. README.md lets a waypoint repeat. It warns of "long paths with a lot
  in the way", but here there's just one pillar and one detour, and the time that it
  gives for 100,000 waypoints, a quarter of them too close, is 45 s.
- Seen: a path of six waypoints after 377 s. With 30,000 repeats it takes 99 s, with 10,000 it takes
  11 s, and with no pause it takes under 0.1 s. With the pillar at (3, 5), so that the pause is
  clear, all 60,000 take 0.2 s.

### For the owner to decide

None of these breaks a rule, but each could hurt a user.

- **Should a detour stay near the path that was signed off?** Take the demo's path, of length 9.159,
  lower the boom by 1 cm, from 1.85 to 1.84, and repair it. Of 100 seeds, 57 stray more than half a
  radian from the old path, which is what the repair ticket (662ff50) complains of in fresh plans.
  Seed 19 strays 4.2 radians, for a length of 15.946. The best seed stays within 0.16.
- **Should an enum be refused as a bool is?** With `enum { Hit, Free }`, a simulator that returns
  `std::abs(x - 5.2) > 0.1 ? Free : Hit` compiles. The plan from (1, 5) to (9, 5) then goes straight
  through the wall.
- **Should a simulator be able to stop a call?** One that throws from its 101st query on, as if it
  had lost its connection, is asked 999,900 more times. Then no path is found, and what it threw is
  lost. If each query waited a second before it failed, that would take 11 days.
- **Should a fresh plan always pass its check?** In README.md's example, with seed 7138, check calls
  the plan's last segment undecided, though nothing has moved, and so repair plans it again. That
  was 1 of 10,000 seeds, and none of 4,000 plans in the theatre.
- **Should one dropped query waste a long segment's check?** In the theatre, with a margin of 0.02,
  a simulator that looks only 0.03 far and drops one query in 20 gets no path for 5 of 10 seeds. All
  10 succeed if it drops one in 100, or looks 0.05 far.
- **Should wide limits stop a plan?** A joint that turns freely can only be given wide limits. With
  -1,000 and 1,000 for the demo's first joint, 3 of 10 seeds find no path. With a million, all 10
  fail, and with 100, none does.
- **Should silence cost so much more than a collision?** Plan from (0, 5) to (10, 5) in a maze. The
  answer is the least of hypot(x - i, max(0, h)) - 0.38, for i from 1 to 9, where h is y - 9 for odd
  i and 1 - y for even i. That takes 1.4 s. If the simulator gives no answer where it would give 0
  or less, it takes 39 s, for the same 604,194 queries and the same length.
