// The ways in which planning can fail.

pub type Problem =
  | no_joints
  // The limits of the joint at this index are out of order, or it has a number that isn't usable.
  | bad_joint(Int)
  | bad_margin
  | bad_accuracy

Problem is Shown {
  fn text(self) -> Text {
    match self {
      :no_joints => "the arm has no joints"
      :bad_joint(index) =>
        "joint {index} needs -1e12 <= low <= high <= 1e12, and a rate from 0 to 1e12"
      :bad_margin => "the margin has to be from 0 to 1e12"
      :bad_accuracy => "the accuracy has to be from 0 to 1e12"
    }
  }
}
