import random
import ./arm { Joint, pose_between }

test "boxes find just the poses on a path that trying each move would, in any units" (seed: u64) {
  var rng = random.new(seed)
  (scale, count) = (each(1e-300, 1.0, 1e11), each(1, 2, 7))
  joint = Joint { low: each(-2.0, 1.999) * scale, high: 2.0 * scale, rate: 1.0 }
  arm = Arm.new(List.filled(count, joint), 0.0, 0.0)
  waypoints = List.filled_by(1 + rng.below(3 * moves_per_box), _ => arm.random_pose(edit rng))
  moves =
    List.filled_by(waypoints.size - 1, at => Move { from: waypoints[at], to: waypoints[at + 1] })

  // Most are about as far from a move or its ends as rounding allows.
  var poses = waypoints + List.filled_by(5, _ => arm.random_pose(edit rng))
  for move in moves {
    for fraction in [0.0, rng.float(), 1.0] {
      poses.push(pose_between(move.from, move.to, fraction)
        .map(angle => { angle + 2.4 * (rng.float() - 0.5) * joint.rounding() }))
    }
  }

  boxed = BoxedMoves.of(arm, moves)
  for pose in poses {
    expect boxed.pass_through(pose) == moves.any(move => is_on(arm, move.from, move.to, pose))
  }
}
