// What the counts alone make of a sample. The tracker works that out, and hands it to the joint's
// switch, which may then correct it.
import ./counter { Step }
import ./drive { Pose }

// An `unhomed` joint has had no doubtful step, but its count runs from wherever the log began.
pub type Status = unhomed | certain | uncertain

pub data Progress {
  step: Step,
  from: Pose,
  to: Pose,
  status: Status,  // certain if the count can still be trusted
  was_pressed: Bool,
  is_pressed: Bool,
  has_rested: Bool,  // the switch was pressed, and the counter reads the same
}

// A parked joint is taken not to have moved, however doubtful the step is.
pub fn Progress.is_parked(self) -> Bool { @has_rested and @is_pressed }
