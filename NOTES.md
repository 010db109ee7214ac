# Notes

## Rules that must always hold
A path here is a plan's, or the whole of a repaired one. All of the call's answers count.

1. A segment is returned, or called clear, only if this call's answers and my bounds show the arm
   clear along the whole of it, and not only at the poses that were asked about.
2. No path goes through a pose that my simulator ever said was too close, or whose latest query it
   didn't answer. A query that it doesn't answer ends the check of its segment.
3. My own poses are never moved, so a path begins and ends at exactly the poses that I asked for.
4. No joint ever goes past its limits, on the path or in a query.
5. Shortening never makes the path longer.
6. The tightest spot is on the path, and no answer for any pose on the path was tighter.
7. With a resolution set, every waypoint that I get is in whole steps, with no exception.
8. Check only ever asks about poses on my path.
9. Repair drops just the waypoints that are blocked, and never keeps searching for a way to one. It
   keeps the rest in order, and adds nothing between the ends of a clear segment.

## Other rules that a user would notice
- The allowance for floating-point error is a billionth of the sum of the margin, the accuracy and
  each joint's rate times its largest angle.
- A start or a goal that's the wrong size, past a limit, too close or unanswered fails before any
  search, with the reason. The start is asked about before the goal is refused, unless the goal is
  between steps.
- A plan doesn't stop if a later query blocks its start or its goal. It uses up its queries, and
  says that no path was found.
- Only an answer for exactly an unanswered pose lifts its block, and not one for a pose nearby. 0
  and -0 are the same angle.
- Unanswered poses on a path are asked about again when it's found, and once more after shortening.
  At the first that still gets no answer, the search starts again. Those queries count like any
  others. A shortcut that would leave such a pose on the path is just skipped.
- An arm with one free joint can't go round a pose. Unless it meets a contradiction, it uses up its
  queries if a pose on its way was too close or is never answered. It may also use them up if as
  many as a third are dropped.
- Limits, rates, the margin and the accuracy have to be finite and at most 1e12 in size.
- A joint doesn't wrap around at a full turn. One whose limits are equal is locked.
- A contradiction fails the call and names the two poses, even if a path had already been found.
  Neighbors in the check of a segment are compared with the rates. So is an answer that's too close
  on a finished path, or on a stored segment that was shown clear, with its neighbors among those
  that showed it clear. Answers off the path aren't compared with the path's.
- If an answer that's too close on a finished path doesn't contradict its neighbors, the search
  starts again. Any later path or shortcut through its pose is compared with it too, and refused.
- A clear answer from a discarded check, or from asking again, needn't be compared with the rates.
  It lifts its pose's block and may be the tightest spot, even if it contradicts the answers that
  show the path clear.
- Any negative answer counts as 0 when answers are compared with the rates, so a simulator may
  answer -1 for every collision.
- A segment is asked about at least every twentieth of the distance between the two most distant
  poses, even in open space. So with `max_queries_per_segment` under about 32, a long straight line
  may count as blocked however clear it is. Shortcuts are asked about four times as closely, so for
  them that's about 128.
- Distances under about 1e-154 lose precision, and under about 1e-162 they count as 0. A path in
  such units is still shown clear, but its `length` is wrong and it may not be shortened.
- If several answers tie for the tightest spot, it's the first along the path of those that show it
  clear. If none of those ties, it's the one that was given first.
- If the straight line is shown clear, it's the path. There are always at least two waypoints, even
  if the start is the goal.
- A simulator that returns a class that stands for a bool, such as an item of a `std::vector<bool>`,
  doesn't compile. One that returns a class that converts to an enumeration does.
- A thread may be canceled or exit inside its simulator, with GCC's C++ library. The memory that its
  plan held is then lost.
- If the queries run out during shortening, the shortest path so far is returned, unless a pose on
  it is blocked.

### Checking and repairing a stored path
- Check asks about every waypoint in order, repeats included, and then once more about each that
  was silent. It doesn't look along a segment that has a silent or too close end.
- A segment whose check ends in silence is checked once more, with a fresh
  `max_queries_per_segment`. If that check steps over the silent pose, as it may when answers are
  noisy, the pose is asked about by itself.
- A segment's verdict heeds every query about a pose on it, even one from another segment's check.
- A waypoint that the queries ran out before isn't unanswered. Its segments are undecided, and
  repair doesn't drop it.
- A fixed waypoint that's both too close and unanswered is reported as too close, with the least
  answer within rounding of it. That's reported even if the queries have run out.
- Fixed indexes may repeat, and be in any order.
- If a later query on a kept segment or waypoint, or on a detour, gets no answer, repair asks about
  that pose once more before it counts as blocked. A detour that's blocked is searched for again.
- A later answer can lift a block too. A waypoint that was dropped as unanswered is then kept after
  all, and so is a segment that was shown clear.
- A search or a shortening stops if it finds one of its own ends, or any fixed waypoint, too close.
  That answer is still compared with the rates. Any other waypoint that it blocks is dropped once
  it has ended.
- It also stops for silence there, but asks about the pose again first. It does so at once after a
  second silence, and otherwise within about 1,000 queries, or half of those that are left. If the
  queries run out first, the pose stays unanswered.
- A detour is the straight line if that's shown clear, so it may have no new waypoints.
- If shortening saves less than the rounding in the whole path's length, the length before
  shortening is given as the same.

### Waypoints in whole steps
- A bad resolution is refused after the joints and the other options, and before any fault in a
  pose, a path or a fixed index. -0 counts as 0.
- My poses are looked at in order, and the first that's the wrong size, past a limit or between
  steps is the one that's named. That comes before a bad fixed index.
- A limit that misses a whole step only in its last digit counts as that step, as 0.3 does with
  steps of 0.1. One that's further off, but within rounding, is given to a new waypoint only if its
  joint has no better step.
- A search drops a waypoint that repeats the one before it, unless the check of the joined segment
  fails. Shortening may, rarely, leave a repeat too. Waypoints in a straight line may all stay.
- Shortcut attempts that round to the same waypoints are checked only once, but each counts.
- A positive answer that's too close by no more than twice the accuracy rules out a path or a
  shortcut through its pose as soon as that's found, and not only after shortening.
- With coarse steps, the same few poses are asked about many times, including the start and the
  goal. If noise ever makes one of them too close, rule 2 blocks it, which may leave a plan no
  path.
