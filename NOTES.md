# Notes

## Open questions about the spec
- **What form do the bounds take?** We take one number for each joint, good for the whole joint
  range: turning only that joint by d changes the clearance by at most `rate * d`. Bounds that come
  with each answer, and hold only near it, aren't supported.
- **How much does an unanswered query block?** It blocks the pose or the segment that was being
  checked. It isn't remembered, so another segment may cross the same pose if its own answers show
  that it's clear.
- **What if the answers contradict the bounds?** Then nothing can be shown clear, so planning fails
  and names the two poses.
- **What is a path's length?** We take the Euclidean distance in joint space, with every joint
  weighted alike, and not the distance that the tool travels.

## Rules that must always hold
1. The arm is shown clear along the whole of every segment that I get, by the simulator's answers
   and my bounds, and not only at the poses that were asked about.
2. A query that my simulator doesn't answer counts as blocked.
3. The path begins and ends at exactly the poses that I asked for.
4. No joint ever goes past its limits, on the path or in a query.
5. Shortening never makes the path longer.
6. The tightest spot is on the path, and none of the answers that show the path clear is tighter.
