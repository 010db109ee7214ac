// Notices when a query blocks a waypoint that a repair can't go on without, which is a fixed one or
// an end of the stretch that's being worked on. It reads the budget's record of the queries.

import ./arm { Arm }
import ./sorted_poses { SortedPoses }
import ./simulator { Budget, Reading, Silence, Simulator, ask_once_more }

// A search asks again about a dropped pose once it has a path through it. If that takes this many
// queries, or half of those that are left, it may have no path, so the watch asks instead.
const patience = 1000

// How a watched waypoint has been blocked.
pub type Loss = too_close(Reading) | unanswered

// A watched pose that got no answer. It's asked about again once this many queries have been made.
data Doubt { angles: List<F64>, due: Int }

pub type Watch {
  fixed: SortedPoses,
  ends: SortedPoses = SortedPoses.empty(),
  doubts: List<Doubt> = [],
  // How many of the call's answers it has looked at.
  answers_seen: Size = 0,
}

// A watch notices nothing until it has been turned to a stretch.
pub fn Watch.new(arm: Arm, take fixed: List<List<F64>>) -> Watch {
  Watch { fixed: SortedPoses.of(arm, fixed) }
}

pub fn Watch.idle() -> Watch { Watch { fixed: SortedPoses.empty() } }

// Starts afresh from the next query, for the stretch between these two waypoints.
pub fn Watch.turn_to(edit self, arm: Arm, from: [F64], to: [F64], edit budget: Budget) {
  @ends = SortedPoses.of(arm, [from, to])
  @doubts.clear()
  @answers_seen = budget.answers.size
  budget.list_new_silences()
}

// Goes through the queries since it last did, and returns the loss if they've blocked a waypoint.
// One dropped query isn't a loss, so it asks again about such a pose when that's due.
pub fn Watch.follow_up(edit self, arm: Arm, edit budget: Budget, simulator: Simulator) -> Loss? {
  if @ends.poses.is_empty() { return none }

  for silence in budget.take_new_silences() { @note_silence(arm, silence, budget.max_queries) }
  @doubts.retain(doubt => budget.is_unanswered(doubt.angles))

  var stays_silent = false
  while not stays_silent and @take_due(budget.effort.queries) is some(pose) {
    stays_silent = not ask_once_more(arm, pose, edit budget, simulator)
  }

  while budget.answers.get(@answers_seen) is some(answer) {
    @answers_seen += 1
    if not arm.is_clear(answer.clearance) and @covers(arm, answer.angles) {
      return Loss.too_close(answer)
    }
  }

  if stays_silent { Loss.unanswered } else { none }
}

fn Watch.covers(self, arm: Arm, pose: [F64]) -> Bool {
  if pose.size != arm.joints.size { panic("a pose has an angle for each joint") }
  @ends.has_any_on(arm, pose, pose) or @fixed.has_any_on(arm, pose, pose)
}

// A second silence in a row makes a doubt due at once. One after an answer starts a new doubt.
fn Watch.note_silence(edit self, arm: Arm, silence: Silence, max_queries: Int) {
  require max_queries >= 0

  if silence.is_repeat and @doubts.find_where(doubt => doubt.angles == silence.angles) is some(at) {
    @doubts[at].due = silence.number
  } else if @covers(arm, silence.angles) {
    due = silence.number + min(patience, (max_queries - silence.number) / 2)
    @doubts.retain(doubt => doubt.angles != silence.angles)
    @doubts.push(Doubt { angles: silence.angles, due })
  }
}

// Returns a pose that it's time to ask about again, and forgets it.
fn Watch.take_due(edit self, made: Size) -> List<F64>? {
  @doubts.remove(try @doubts.find_where(doubt => doubt.due <= made)).angles
}
