// The one way to the caller's simulator. Only this module can make a Reading, so every Reading is
// an answer that the simulator gave.

import ./arm { Arm }
import ./problem { Effort }

// Returns the clearance at a pose, or none if it can't tell.
pub type Simulator = fn([F64]) -> F64?

pub type Reading { pub readonly angles: List<F64>, pub readonly clearance: F64 }
  claim @clearance.is_finite()

// A query that got no answer.
pub data Silence {
  angles: List<F64>,
  // Which query it was, counting from 1.
  number: Size,
  // Whether the previous query about the same pose got no answer either.
  is_repeat: Bool,
}

// A float can't be a map's key, so this has the bits of each angle.
pub type PoseKey = List<u64>

// Adding 0 turns -0 into 0. They're the same angle, so an answer for one lifts the other's block.
pub fn key_of(pose: [F64]) -> PoseKey { pose.map(angle => (angle + 0.0).bits()) }

// The limits on one call's queries, and the record of what came of each. A copy would lose count.
pub unique type Budget {
  pub readonly max_queries: Int,
  pub readonly max_queries_per_segment: Int,
  pub readonly effort: Effort = Effort { queries: 0, unanswered: 0 },
  // Every answer, in the order that they were given.
  pub readonly answers: List<Reading> = [],
  // The poses whose latest query got no answer. One that gets none again moves to the end.
  pub readonly unanswered_poses: Map<PoseKey, Silence> = Map(),
  // The silences that are waiting to be taken, in order. They're only listed on request, since one
  // pose may be silent a million times.
  new_silences: List<Silence>? = none,
}
  claim @answers.size == @effort.queries - @effort.unanswered
  claim every key, silence in @unanswered_poses { key == key_of(silence.angles) }
  claim @effort.unanswered <= @effort.queries <= @max_queries

pub fn Budget.new(max_queries: Int, max_queries_per_segment: Int) -> Budget {
  require max_queries >= 0

  Budget { max_queries, max_queries_per_segment }
}

pub fn Budget.is_spent(self) -> Bool { @effort.queries >= @max_queries }

// Returns the answers that were given after this much effort.
pub fn Budget.answers_since(self, earlier: Effort) -> [Reading] {
  require 0 <= earlier.queries - earlier.unanswered <= @answers.size

  @answers[earlier.queries - earlier.unanswered..]
}

// Returns whether the latest query about exactly this pose got no answer.
pub fn Budget.is_unanswered(self, pose: [F64]) -> Bool { @unanswered_poses.has(key_of(pose)) }

// Returns the poses whose latest query got no answer, and was made after this much effort.
pub fn Budget.unanswered_since(self, earlier: Effort) -> List<[F64]> {
  if @effort.unanswered == earlier.unanswered { return [] }

  @unanswered_poses.filter_map((_, silence) => {
    if silence.number > earlier.queries { some(silence.angles[..]) } else { none }
  })
}

// Lists the silences from the next query on, and forgets any earlier ones.
pub fn Budget.list_new_silences(edit self) { @new_silences = List<Silence>() }

pub fn Budget.take_new_silences(edit self) -> List<Silence> {
  edit silences = @new_silences else return []
  replace(edit silences, [])
}

// Returns none if the budget is spent or the simulator has no answer. NaN and infinity aren't
// answers, since a simulator is likelier to give them by mistake than on purpose.
pub fn Budget.ask(edit self, take angles: List<F64>, simulator: Simulator) -> Reading? {
  // A reading is only ever a finite answer to one query about these very angles.
  claim query.calls.size <= 1
  claim before query(asked, _) { identical(asked, angles) }
  claim if result is some(reading) {
    identical(reading.angles, angles)
      and reading.clearance.is_finite()
      and any query(asked, _) returned some(answer) {
        identical(asked, angles) and identical(answer, reading.clearance)
      }
  }

  // There's one query unless the budget is spent, and it's counted.
  claim query.calls.size == if old @effort.queries < @max_queries { 1 } else { 0 }
  claim @effort.queries == old @effort.queries + query.calls.size

  // Every query that gives no reading is counted as unanswered, and no other is.
  claim @effort.unanswered
    == old @effort.unanswered + if result is none { query.calls.size } else { 0 }

  // The query decides whether its own pose is unanswered, and no other's.
  claim if query called {
    identical(
      @unanswered_poses.get(key_of(angles)),
      if result is none {
        Silence {
          angles,
          number: @effort.queries,
          is_repeat: (old @unanswered_poses).has(key_of(angles)),
        }
      } else {
        none
      },
    )
  }

  claim every key: PoseKey {
    (query called and key == key_of(angles))
      or identical(@unanswered_poses.get(key), (old @unanswered_poses).get(key))
  }

  // Every answer is kept.
  claim identical(
    @answers,
    if result is some(reading) { old @answers + [reading] } else { old @answers },
  )

  if @is_spent() { return none }

  @effort.queries += 1

  // Most calls have no unanswered poses, and then an answer needs no key.
  key = if @unanswered_poses.is_empty() { none } else { some(key_of(angles)) }
  was_unanswered = key is some(known) and @unanswered_poses.swap_remove(known) is not none
  if query(angles, simulator) is some(clearance) and clearance.is_finite() {
    reading = Reading { angles, clearance }
    @answers.push(reading)
    return reading
  }

  @effort.unanswered += 1
  silence = Silence { angles, number: @effort.queries, is_repeat: was_unanswered }
  if edit @new_silences is some(silences) { silences.push(silence) }
  @unanswered_poses.put(key else key_of(silence.angles), silence)
  none
}

// Asks about a pose that has been asked about before, and returns whether it got an answer.
pub fn ask_once_more(arm: Arm, pose: [F64], edit budget: Budget, simulator: Simulator) -> Bool {
  if arm.problem_with(pose) is not none { panic("every query was within the limits") }
  budget.ask(pose, simulator) is not none
}

// A claim can't name the calls of a callback, so they all go through this.
pub fn query(angles: [F64], simulator: Simulator) -> F64? {
  claim identical(result, simulator(angles))

  simulator(angles)
}
