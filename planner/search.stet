// Finds a first path by growing a random tree from each end until they meet (RRT-Connect).

import ./approach { Approach, approach_for, straight_tries }
import ./arm { Arm, distance, is_within, pose_between }
import ./avoided { Avoided }
import ./grid { can_snap, is_on_grid, poses_recur, snap, stride_of }
import ./nearest { PoseIndex }
import ./path { Path, Place, Ruling, leads, leads_on }
import ./search_state { SearchState }
import ./segment { Segment, show_clear }
import ./simulator { Budget, Reading, Simulator }
import ./watch { Loss }

// How a search ended.
pub type Outcome = found(Path) | out_of_queries | lost_waypoint(Loss)

// A segment always runs the way that the arm will move: out from the start, or in to the goal.
type Direction = outward | inward

type Branch { parent: Size, segment: Segment }

// Node 0 is the root, and node n is the tip of branch n - 1.
type Tree { direction: Direction, root: Reading, branches: List<Branch>, index: PoseIndex }
  claim @index.joint_count == @root.angles.size
  claim @index.size() == @branches.size + 1
  claim every index, branch in @branches { branch.parent <= index }

const first_tip = 1

// Each branch is shown clear, and joins an earlier node to a pose on the grid.
spec fn Tree.is_sound(self, arm: Arm) -> Bool {
  is_within(arm.joints, @root.angles) and every branch in @branches {
    branch.segment.is_shown_clear(arm) and match @direction {
      :outward => identical(branch.segment.start(), @reading(branch.parent))
        and is_on_grid(arm, branch.segment.end().angles)
      :inward => identical(branch.segment.end(), @reading(branch.parent))
        and is_on_grid(arm, branch.segment.start().angles)
    }
  }
}

spec fn Tree.grew_from(self, earlier: Tree, arm: Arm) -> Bool {
  @is_sound(arm) and @direction == earlier.direction and identical(@root, earlier.root)
}

// Looks for a path that misses the poses that are unanswered or being avoided.
pub fn find_path(
  arm: Arm,
  start: Reading,
  goal: Reading,
  edit state: SearchState,
  edit budget: Budget,
  simulator: Simulator,
) -> Outcome {
  proved require can_snap(arm)
  proved require is_within(arm.joints, start.angles), is_within(arm.joints, goal.angles)
  claim if succeeds and result is :found(path) { leads(path.segments, arm, start, goal) }

  if show_clear(arm, start, goal, arm.step, edit budget, simulator) is some(direct) {
    path = Path.of([direct])
    if vet(path, arm, edit state.avoided, edit budget, simulator) is :open { return :found(path) }
  }

  var tries = 0, approach = Approach.straight
  loop {
    outcome = grow_trees(arm, start, goal, approach, edit state, edit budget, simulator)
    :found(found) = outcome else return outcome
    var path = found
    if poses_recur(arm) { drop_repeats(arm, edit path, edit budget, simulator) }
    if vet(path, arm, edit state.avoided, edit budget, simulator) is :open { return :found(path) }

    tries += 1
    if tries == straight_tries {
      approach = approach_for(arm, start.angles, goal.angles, state.avoided, budget)
    }
  }
}

// On a grid, a node may be at the same pose as its parent. The two have answers of their own, so
// it takes a fresh check to join the segments on each side.
fn drop_repeats(arm: Arm, edit path: Path, edit budget: Budget, simulator: Simulator) {
  proved require leads(path.segments, arm, path.start(), path.end())
  claim if succeeds {
    leads(path.segments, arm, (old path).start(), (old path).end())
  }

  var index: Size = 0
  while index + 1 < path.segments.size {
    invariant leads(path.segments, arm, (old path).start(), (old path).end())

    (from, to) = (Place { segment: index, probe: 0 }, path.end_of(index + 1))
    (start, middle, end) = (path.reading_at(from), path.segments[index].end(), path.reading_at(to))
    if (arm.are_same(middle.angles, start.angles) or arm.are_same(middle.angles, end.angles))
        and show_clear(arm, start, end, arm.step, edit budget, simulator) is some(joined) {
      prove path.can_be_cut(arm, from, to)
      prove leads([joined], arm, path.reading_at(from), path.reading_at(to))
      path = path.with_shortcut(from, [joined], to)
      prove leads(path.segments, arm, (old path).start(), (old path).end())
    } else {
      index += 1
    }
  }
}

// Rules out a path that was just found if it goes through a pose that's avoided, or stays silent.
fn vet(
  path: Path,
  arm: Arm,
  edit avoided: Avoided,
  edit budget: Budget,
  simulator: Simulator,
) -> Ruling {
  proved require every segment in path.segments { segment.is_shown_clear(arm) }

  if avoided.screen(arm, path, budget) is :blocked { return :blocked }
  path.ask_again(arm, edit budget, simulator)
}

// Grows a new tree from each end, until they meet or the search has to stop.
fn grow_trees(
  arm: Arm,
  start: Reading,
  goal: Reading,
  approach: Approach,
  edit state: SearchState,
  edit budget: Budget,
  simulator: Simulator,
) -> Outcome {
  proved require can_snap(arm)
  proved require is_within(arm.joints, start.angles), is_within(arm.joints, goal.angles)
  claim if succeeds and result is :found(path) { leads(path.segments, arm, start, goal) }

  var from_start = Tree.new(:outward, start)
  var to_goal = Tree.new(:inward, goal)
  loop {
    invariant from_start.is_sound(arm)
      and from_start.direction == :outward
      and identical(from_start.root, start)
    invariant to_goal.is_sound(arm)
      and to_goal.direction == :inward
      and identical(to_goal.root, goal)

    if state.watch.follow_up(arm, edit budget, simulator) is some(loss) {
      return :lost_waypoint(loss)
    }

    if budget.is_spent() { return :out_of_queries }

    if meet(arm, edit from_start, edit to_goal, approach, edit state, edit budget, simulator)
        is some((start_node, goal_node)) {
      return :found(join(from_start, start_node, to_goal, goal_node))
    }

    if meet(arm, edit to_goal, edit from_start, approach, edit state, edit budget, simulator)
        is some((goal_node, start_node)) {
      return :found(join(from_start, start_node, to_goal, goal_node))
    }
  }
}

// One tree takes a random step, and the other heads for its new node. If that gets there, this
// returns the node of each at which they meet.
fn meet(
  arm: Arm,
  edit leader: Tree,
  edit follower: Tree,
  approach: Approach,
  edit state: SearchState,
  edit budget: Budget,
  simulator: Simulator,
) -> (Size, Size)? {
  proved require can_snap(arm), leader.is_sound(arm), follower.is_sound(arm)
  claim if succeeds {
    leader.grew_from(old leader, arm) and follower.grew_from(old follower, arm)
  }

  claim if succeeds and result is some((tip, other)) {
    1 <= tip <= leader.branches.size
      and other <= follower.branches.size
      and identical(follower.reading(other), leader.reading(tip))
  }

  claim before Budget.ask(_, angles, _) { is_within(arm.joints, angles) }

  tip = try leader.explore(arm, edit state, edit budget, simulator)
  target = leader.reading(tip)
  from = try follower.node_to_leave_from(target.angles, approach)
  (tip, try follower.connect(arm, from, target, state.avoided, edit budget, simulator))
}

// Returns the path through two nodes that are at the same pose.
fn join(from_start: Tree, start_node: Size, to_goal: Tree, goal_node: Size) -> Path {
  proved require start_node <= from_start.branches.size, goal_node <= to_goal.branches.size
  proved require start_node + goal_node >= 1
  proved require from_start.direction == :outward, to_goal.direction == :inward
  proved require identical(from_start.reading(start_node), to_goal.reading(goal_node))
  claim every arm: Arm {
    if from_start.is_sound(arm) and to_goal.is_sound(arm) {
      leads(result.segments, arm, from_start.root, to_goal.root)
    }
  }

  Path.of(from_start.route(start_node) + to_goal.route(goal_node))
}

fn Tree.new(direction: Direction, take root: Reading) -> Tree {
  require root.angles.size >= 1

  Tree { direction, index: PoseIndex.new(root.angles), root, branches: [] }
}

fn Tree.reading(self, node: Size) -> read Reading {
  require node <= @branches.size

  if node == 0 { return @root }

  match @direction {
    :outward => @branches[node - 1].segment.end()
    :inward => @branches[node - 1].segment.start()
  }
}

// Takes one step toward a random pose, and returns the new node unless the step is blocked.
fn Tree.explore(
  edit self,
  arm: Arm,
  edit state: SearchState,
  edit budget: Budget,
  simulator: Simulator,
) -> Size? {
  proved require can_snap(arm), @is_sound(arm)
  claim if succeeds { @grew_from(old self, arm) }
  claim if succeeds and result is some(tip) { 1 <= tip <= @branches.size }

  target = arm.random_pose(edit state.rng)
  node = @index.nearest(target)
  pose = step_toward(arm, @reading(node).angles, target) else snap(arm, target)
  @grow(arm, node, try budget.ask(pose, simulator), state.avoided, edit budget, simulator)
}

// Returns the node from which to head for the other tree, if there's one yet.
fn Tree.node_to_leave_from(self, target: [F64], approach: Approach) -> Size? {
  require target.size == @root.angles.size
  claim if result is some(node) { node <= @branches.size }

  nearest = @index.nearest(target)
  if approach is :straight or nearest != 0 { return nearest }

  // The first branch left the root in a random direction, so its tip stands in for the root.
  if @branches.is_empty() { none } else { first_tip }
}

// Steps toward a pose of the other tree, and returns a new node at that pose if it gets there.
fn Tree.connect(
  edit self,
  arm: Arm,
  from: Size,
  target: Reading,
  avoided: Avoided,
  edit budget: Budget,
  simulator: Simulator,
) -> Size? {
  proved require can_snap(arm), @is_sound(arm), is_within(arm.joints, target.angles)
  proved require is_on_grid(arm, target.angles), from <= @branches.size
  claim if succeeds { @grew_from(old self, arm) }
  claim if succeeds and result is some(tip) {
    tip <= @branches.size and identical(@reading(tip), target)
  }

  var node = from
  while step_toward(arm, @reading(node).angles, target.angles) is some(pose) {
    invariant @grew_from(old self, arm) and node <= @branches.size

    node = try @grow(arm, node, try budget.ask(pose, simulator), avoided, edit budget, simulator)
  }

  @grow(arm, node, target, avoided, edit budget, simulator)
}

// Returns the pose on the grid that's one stride along the way, or none if the target is no further
// than that.
fn step_toward(arm: Arm, from: [F64], target: [F64]) -> List<F64>? {
  proved require can_snap(arm), is_within(arm.joints, from), is_within(arm.joints, target)
  claim if result is some(pose) { is_within(arm.joints, pose) and is_on_grid(arm, pose) }

  remaining = distance(from, target)
  stride = stride_of(arm)
  if not remaining > stride { return none }

  // The stride is a proper fraction of the way, so each angle stays between two that are in limits.
  prove 0.0 <= stride / remaining <= 1.0
  snap(arm, pose_between(from, target, stride / remaining))
}

// Adds a node at `tip`, if the move between it and its parent can be shown clear.
fn Tree.grow(
  edit self,
  arm: Arm,
  parent: Size,
  tip: Reading,
  avoided: Avoided,
  edit budget: Budget,
  simulator: Simulator,
) -> Size? {
  proved require @is_sound(arm), parent <= @branches.size, is_within(arm.joints, tip.angles)
  proved require is_on_grid(arm, tip.angles)
  claim if succeeds { @grew_from(old self, arm) }
  claim if succeeds and result is some(node) {
    1 <= node <= @branches.size and identical(@reading(node), tip)
  }

  if avoided.bars_step(arm, @reading(parent).angles, tip.angles) { return none }

  segment = try match @direction {
    :outward => show_clear(arm, @reading(parent), tip, arm.step, edit budget, simulator)
    :inward => show_clear(arm, tip, @reading(parent), arm.step, edit budget, simulator)
  }

  @branches.push(Branch { parent, segment })
  @index.add(tip.angles)
  @branches.size
}

// Returns the segments between the root and a node, in the order that the arm moves along them.
fn Tree.route(self, node: Size) -> List<Segment> {
  proved require node <= @branches.size
  claim node == 0 or result.size >= 1
  claim every arm: Arm {
    if @is_sound(arm) {
      match @direction {
        :outward => leads(result, arm, @root, @reading(node))
        :inward => leads(result, arm, @reading(node), @root)
      }
    }
  }

  var segments = List<Segment>(), at = node
  while at > 0 {
    invariant every arm: Arm {
      if @is_sound(arm) {
        match @direction {
          :outward => leads(segments, arm, @reading(at), @reading(node))
          :inward => leads(segments, arm, @reading(node), @reading(at))
        }
      }
    }

    branch = @branches[at - 1]
    match @direction {
      :outward => segments.insert(0, branch.segment)
      :inward => segments.push(branch.segment)
    }

    at = branch.parent
  }

  segments
}
