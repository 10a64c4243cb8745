// A joint's home switch, of either kind.
import ./drive { Drive, Pose }
import ./point_switch { PointSwitch }
import ./progress { Progress, Status }
import ./visit { Placement }
import ./wide_switch { WideSwitch }

pub type HomeSwitch = point(PointSwitch) | wide(WideSwitch)

pub fn HomeSwitch.new(drive: Drive) -> HomeSwitch {
  claim match result {
    :point(point) => drive.switch_width is none and point == PointSwitch(drive)
    :wide(wide) => drive.switch_width is some(width) and wide == WideSwitch(width)
  }

  if drive.switch_width is some(width) {
    :wide(WideSwitch(width))
  } else {
    :point(PointSwitch(drive))
  }
}

// The switch is the one that the drive has, and what it remembers suits the joint's last sample.
pub spec fn HomeSwitch.agrees_with(
  self,
  drive: Drive,
  pose: Pose,
  status: Status,
  is_pressed: Bool,
) -> Bool {
  match self {
    :point(point) => drive.switch_width is none and point.agrees_with(pose.play, status)
    :wide(wide) => drive.switch_width == wide.width and wide.agrees_with(drive, status, is_pressed)
  }
}

// What a switch becomes after a sample, and its answer. This lets a claim name `add`, which edits.
pub spec fn HomeSwitch.after(self, drive: Drive, progress: Progress) -> (HomeSwitch, Placement?) {
  match self {
    :point(before) => {
      var point = before
      placement = point.add(drive, progress)
      (:point(point), placement)
    }
    :wide(before) => {
      var wide = before
      placement = wide.add(drive, progress)
      (:wide(wide), placement)
    }
  }
}
