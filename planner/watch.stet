// Notices when a query blocks a waypoint that a repair can't go on without, which is a fixed one or
// an end of the stretch that's being worked on.

import ./arm { Arm }
import ./lookup { PoseLookup }
import ./path { ask_once_more }
import ./simulator { Budget, Reading, Simulator }

// A search asks again about a dropped pose once it has a path through it. If that takes this many
// queries, or half of those that are left, it may have no path, so the watch asks instead.
const patience = 1000

// A watched pose that got no answer. It's asked about again once this many queries have been made.
data Doubt { angles: List<F64>, due: Int }

pub type Watch {
  arm: Arm,
  fixed: PoseLookup,
  ends: PoseLookup = PoseLookup.empty(),
  doubts: List<Doubt> = [],
  // The first answer that was too close at a watched waypoint.
  pub readonly blocker: Reading? = none,
}

pub fn Watch.new(take arm: Arm, take fixed: List<List<F64>>) -> Watch {
  Watch { fixed: PoseLookup.of(arm, fixed), arm }
}

// Starts afresh, for the stretch between these two waypoints.
pub fn Watch.turn_to(edit self, from: [F64], to: [F64]) {
  @ends = PoseLookup.of(@arm, [from, to])
  @doubts.clear()
  @blocker = none
}

fn Watch.covers(self, pose: [F64]) -> Bool {
  if pose.size != @arm.joints.size { panic("a pose has an angle for each joint") }
  @ends.has_any_on(@arm, pose, pose) or @fixed.has_any_on(@arm, pose, pose)
}

pub fn Watch.note_answer(edit self, answer: Reading) {
  @doubts.retain(doubt => doubt.angles != answer.angles)
  if @blocker is none and not @arm.is_clear(answer.clearance) and @covers(answer.angles) {
    @blocker = answer
  }
}

// `made` queries have been made, counting this one.
pub fn Watch.note_silence(edit self, pose: [F64], made: Size, max_queries: Int) {
  require made <= max_queries

  if @doubts.find_where(doubt => doubt.angles == pose) is some(index) {
    @doubts[index].due = made
  } else if @covers(pose) {
    @doubts.push(Doubt { angles: pose, due: made + min(patience, (max_queries - made) / 2) })
  }
}

// Returns a pose that it's time to ask about again, and forgets it.
pub fn Watch.take_due(edit self, made: Size) -> List<F64>? {
  @doubts.remove(try @doubts.find_where(doubt => doubt.due <= made)).angles
}

// Returns whether a search or a shortening has to stop, which a plan's never does. One dropped
// query isn't enough for that.
pub fn has_lost_waypoint(arm: Arm, edit budget: Budget, simulator: Simulator) -> Bool {
  while budget.take_due_pose() is some(pose) {
    if not ask_once_more(arm, pose, edit budget, simulator) { return true }
  }

  budget.watch is some(watch) and watch.blocker is not none
}
