import random

// With so few angles, many poses tie or repeat.
type Coarse = Int where -3 <= it <= 3

fn expect_nearest(poses: [List<F64>], target: [F64]) {
  var index = PoseIndex.new(poses[0])
  for pose in poses[1..] { index.add(pose) }

  squares = poses.map(pose => {
    var sum = 0.0
    for joint, angle in pose { sum += (angle - target[joint]) * (angle - target[joint]) }
    sum
  })

  expect squares[index.nearest(target, max_descents: poses.size)] == squares.min()
}

test "the index's nearest pose is as near as a look at every pose finds" (
  others: List<[Coarse; 2]>,
  target: [Coarse; 2],
) {
  var poses: List<List<F64>> = [[0.0, 0.0]]
  for pose in others { poses.push(pose.map(angle => F64(angle))) }
  expect_nearest(poses, target.map(angle => F64(angle)))
}

test "the index finds the nearest of many poses, for targets among them and far away" (seed: u64) {
  joints = each(1, 3, 7)
  var rng = random.new(seed)
  poses = List.filled_by(300, _ => List.filled_by(joints, _ => rng.float()))
  expect_nearest(poses, List.filled_by(joints, _ => rng.float()))
  expect_nearest(poses, List.filled_by(joints, _ => 6.0 * rng.float() - 3.0))
}

test "the usual number of descents finds poses that are nearly the nearest" (seed: u8) {
  var rng = random.new(seed), index = PoseIndex.new([0.5; 7])
  for _ in 0..2000 { index.add(List.filled_by(7, _ => rng.float())) }

  var found = 0.0, least = 0.0
  for _ in 0..50 {
    target = List.filled_by(7, _ => rng.float())
    found += squared_distance(index.pose(index.nearest(target)), target).sqrt()
    least += squared_distance(index.pose(index.nearest(target, 2001)), target).sqrt()
  }

  expect found <= 1.05 * least
}

// The most nodes that one descent can pass.
fn PoseIndex.depth(self, top: Size? = 0) -> Int {
  node = @nodes[top else return 0]
  1 + max(@depth(node.lower), @depth(node.higher))
}

test "adding poses again doesn't make a descent any longer" (poses: List<[Coarse; 2]>) {
  var index = PoseIndex.new([0.0, 0.0])
  for pose in poses { index.add(pose.map(angle => F64(angle))) }
  depth = index.depth()

  index.add([0.0, 0.0])
  for pose in reverse poses { index.add(pose.map(angle => F64(angle))) }
  expect index.depth() == depth
}
