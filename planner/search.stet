// Finds a first path by growing a random tree from each end until they meet (RRT-Connect).

import random
import ./arm { Arm, distance, pose_between }
import ./nearest { PoseIndex }
import ./path { Path }
import ./segment { Segment, check }
import ./simulator { Budget, Reading, Simulator }

// A segment always runs the way that the arm will move: out from the start, or in to the goal.
type Direction = outward | inward

type Branch { parent: Size, segment: Segment }

// Node 0 is the root, and node n is the tip of branch n - 1.
type Tree { direction: Direction, root: Reading, branches: List<Branch>, index: PoseIndex }

// Returns none if the queries run out first.
pub fn find_path(
  arm: Arm,
  start: Reading,
  goal: Reading,
  edit rng: random.Rng,
  edit budget: Budget,
  simulator: Simulator,
) -> Path? {
  if check(arm, start, goal, arm.step, edit budget, simulator) is some(direct) {
    return Path.of([direct])
  }

  var from_start = Tree.new(:outward, start), to_goal = Tree.new(:inward, goal)
  while not budget.is_spent() {
    if from_start.explore(arm, edit rng, edit budget, simulator) is some(tip)
        and to_goal.connect(arm, from_start.reading(tip), edit budget, simulator) is some(other) {
      return join(from_start, tip, to_goal, other)
    }

    if to_goal.explore(arm, edit rng, edit budget, simulator) is some(tip)
        and from_start.connect(arm, to_goal.reading(tip), edit budget, simulator) is some(other) {
      return join(from_start, other, to_goal, tip)
    }
  }

  none
}

// Returns the path through two nodes that are at the same pose.
fn join(from_start: Tree, start_node: Size, to_goal: Tree, goal_node: Size) -> Path {
  Path.of(from_start.route(start_node) + to_goal.route(goal_node))
}

fn Tree.new(direction: Direction, take root: Reading) -> Tree {
  Tree { direction, index: PoseIndex.new(root.angles), root, branches: [] }
}

fn Tree.reading(self, node: Size) -> read Reading {
  if node == 0 { return @root }

  match @direction {
    :outward => @branches[node - 1].segment.end()
    :inward => @branches[node - 1].segment.start()
  }
}

// Takes one step toward a random pose, and returns the new node unless the step is blocked.
fn Tree.explore(
  edit self,
  arm: Arm,
  edit rng: random.Rng,
  edit budget: Budget,
  simulator: Simulator,
) -> Size? {
  target = arm.random_pose(edit rng)
  node = @index.nearest(target)
  pose = step_toward(arm, @reading(node).angles, target) else target
  @grow(arm, node, try budget.ask(pose, simulator), edit budget, simulator)
}

// Steps toward a pose of the other tree, and returns a new node at that pose if it gets there.
fn Tree.connect(
  edit self,
  arm: Arm,
  target: Reading,
  edit budget: Budget,
  simulator: Simulator,
) -> Size? {
  var node = @index.nearest(target.angles)
  while step_toward(arm, @reading(node).angles, target.angles) is some(pose) {
    node = try @grow(arm, node, try budget.ask(pose, simulator), edit budget, simulator)
  }

  @grow(arm, node, target, edit budget, simulator)
}

// Returns the pose one step along the way, or none if the target is no further than that.
fn step_toward(arm: Arm, from: [F64], target: [F64]) -> List<F64>? {
  remaining = distance(from, target)
  if remaining > arm.step { pose_between(from, target, arm.step / remaining) } else { none }
}

// Adds a node at `tip`, if the move between it and its parent can be shown clear.
fn Tree.grow(
  edit self,
  arm: Arm,
  parent: Size,
  tip: Reading,
  edit budget: Budget,
  simulator: Simulator,
) -> Size? {
  segment = try match @direction {
    :outward => check(arm, @reading(parent), tip, arm.step, edit budget, simulator)
    :inward => check(arm, tip, @reading(parent), arm.step, edit budget, simulator)
  }

  @branches.push(Branch { parent, segment })
  @index.add(tip.angles)
  @branches.size
}

// Returns the segments between the root and a node, in the order that the arm moves along them.
fn Tree.route(self, node: Size) -> List<Segment> {
  var segments = List<Segment>(), at = node
  while at > 0 {
    branch = @branches[at - 1]
    match @direction {
      :outward => segments.insert(0, branch.segment)
      :inward => segments.push(branch.segment)
    }

    at = branch.parent
  }

  segments
}
