// Finds a near one of many poses, with a k-d tree. A search for a path that doesn't exist adds
// poses until its queries run out, and looking at every one each time would take minutes.

import ./arm { squared_distance }

// A node divides those below it by the angle of one joint. Each child is an index of a node.
type Node { joint: Size, lower: Size? = none, higher: Size? = none }

// The poses are numbered from 0 in the order that they were added. They arrive in a fairly random
// order, so the tree isn't rebalanced.
pub type PoseIndex { pub readonly joint_count: Size, angles: List<F64>, nodes: List<Node> }
  claim @nodes.size >= 1 and @angles.size == @nodes.size * @joint_count
  claim every node in @nodes { node.joint < @joint_count }
  claim every node in @nodes {
    (node.lower else 0) < @nodes.size and (node.higher else 0) < @nodes.size
  }

pub fn PoseIndex.new(first: [F64]) -> PoseIndex {
  require first.size >= 1

  PoseIndex { joint_count: first.size, angles: first, nodes: [Node { joint: 0 }] }
}

pub fn PoseIndex.size(self) -> Size { @nodes.size }

fn PoseIndex.pose(self, number: Size) -> [F64] {
  require number < @nodes.size
  claim result.size == @joint_count

  @angles[number * @joint_count..(number + 1) * @joint_count]
}

pub fn PoseIndex.add(edit self, pose: [F64]) {
  require pose.size == @joint_count
  claim @size() == old @size() + 1

  var parent: Size = 0
  while @pose(parent) != pose and @child_toward(parent, pose) is some(child) { parent = child }

  // A repeat gets a number but no place in the tree, where repeats would form a long chain.
  if @pose(parent) != pose {
    number = @nodes.size
    if @offset(parent, pose) < 0.0 {
      @nodes[parent].lower = number
    } else {
      @nodes[parent].higher = number
    }
  }

  @nodes.push(Node { joint: (@nodes[parent].joint + 1) % @joint_count })
  @angles.extend(pose)
}

// Returns how far a pose is above the angle at which a node divides.
fn PoseIndex.offset(self, number: Size, pose: [F64]) -> F64 {
  require number < @nodes.size, pose.size == @joint_count

  joint = @nodes[number].joint
  pose[joint] - @pose(number)[joint]
}

fn PoseIndex.child_toward(self, number: Size, pose: [F64]) -> Size? {
  require number < @nodes.size, pose.size == @joint_count

  if @offset(number, pose) < 0.0 { @nodes[number].lower } else { @nodes[number].higher }
}

// Returns the number of the nearest pose that's found in this many descents of the tree. With
// several joints an exact search visits much of the tree, and a pose that's nearly the nearest is
// as good to grow from.
pub fn PoseIndex.nearest(self, target: [F64], max_descents: Int = 32) -> Size {
  require target.size == @joint_count
  claim result < @size()

  var best: Size = 0, least = F64.infinity()
  var skipped = Heap<Subtree>()
  skipped.push(Subtree { top: 0, bound: 0.0 }, is_more_promising)

  for _ in 0..max_descents {
    subtree = skipped.pop(is_more_promising) else break
    if subtree.bound >= least { break }

    var next: Size? = subtree.top
    while next is some(number) {
      squares = squared_distance(@pose(number), target)
      if squares < least { (best, least) = (number, squares) }

      node = @nodes[number]
      offset = @offset(number, target)
      (near, far) = if offset < 0.0 { (node.lower, node.higher) } else { (node.higher, node.lower) }
      if far is some(top) {
        skipped.push(Subtree { top, bound: max(subtree.bound, offset * offset) }, is_more_promising)
      }

      next = near
    }
  }

  best
}

// No pose in the subtree has a squared distance from the target that's less than `bound`.
data Subtree { top: Size, bound: F64 }

fn is_more_promising(a: Subtree, b: Subtree) -> Bool { a.bound < b.bound }
