// The ways in which planning can fail.

// How much was asked of the simulator.
pub data Effort {
  queries: Size,
  // How many of the queries got no answer.
  unanswered: Size,
}

// Two answers that differ by more than the joints' rates allow.
pub data Contradiction {
  first_angles: List<F64>,
  first_clearance: F64,
  second_angles: List<F64>,
  second_clearance: F64,
}

pub type Problem =
  | no_joints
  // The limits of the joint at this index are out of order, or it has a number that isn't usable.
  | bad_joint(Int)
  | bad_margin
  | bad_accuracy
  // The rates or the accuracy are too low, or the scene moved, so nothing can be shown clear.
  | bounds_broken(Contradiction)

Problem is Shown {
  fn text(self) -> Text {
    match self {
      :no_joints => "the arm has no joints"
      :bad_joint(index) =>
        "joint {index} needs -1e12 <= low <= high <= 1e12, and a rate from 0 to 1e12"
      :bad_margin => "the margin has to be from 0 to 1e12"
      :bad_accuracy => "the accuracy has to be from 0 to 1e12"
      :bounds_broken(found) =>
        "the clearance is {found.first_clearance} at {found.first_angles} and "
          + "{found.second_clearance} at {found.second_angles}, which the rates don't allow"
    }
  }
}
