// Places a joint on a home switch that's taken to be a point, since it has no `switch` line.
import ./drive { Drive, PlayRange, Pose, SlackParts }
import ./progress { Progress, Status }
import ./visit { Placement, Span, Visit }

// While `plays` has several, the play in the joint's pose is only an assumption.
pub type PointSwitch { plays: PlayRange }

pub fn PointSwitch.new(drive: Drive) -> PointSwitch {
  claim result.plays == drive.any_play()

  PointSwitch { plays: drive.any_play() }
}

// What holds between samples. The joint's play is possible, and is the only one if it's certain.
pub spec fn PointSwitch.agrees_with(self, play: SlackParts, status: Status) -> Bool {
  @plays.has(play) and (status != :certain or @plays == PlayRange.only(play))
}

// Returns the pose of a joint that's on the switch.
fn PointSwitch.place(self, drive: Drive, progress: Progress) -> Pose {
  counted = progress.to
  if progress.is_parked() { return counted }
  if progress.status == :certain {
    return if drive.may_be_home(counted) { counted } else { drive.at_home(counted.play) }
  }

  // The joint had to move to reach the switch, which may show that the assumed play was wrong.
  drive.at_home(drive.moving_play(@plays) else counted.play)
}

// Follows a sample, and places the joint if that's a visit.
pub fn PointSwitch.add(edit self, drive: Drive, progress: Progress) -> Placement? {
  spec step = progress.step
  spec is_trusted = progress.status == :certain
  spec plays = if step.doubt is none {
    drive.plays_after(old @plays, step.move)
  } else {
    drive.any_play()
  }

  // Every new press is a visit. A switch that stays pressed is another only after a doubtful step.
  claim (result is not none)
    == (progress.is_pressed and (not progress.was_pressed or step.doubt is not none))

  // Until a visit, any play is possible that the motor's moves haven't ruled out.
  claim if result is none { @plays == plays }

  // A visit leaves the slack as the motor took it up, unless it was assumed and the counts allow
  // only one side.
  claim if result is some(placed) and not progress.is_parked() {
    counted = progress.to.play
    placed.pose.play == if is_trusted { counted } else { drive.moving_play(plays) else counted }
  }

  // It leaves a trusted count alone if it may be true, and a parked joint. Any other count is set
  // to home's.
  claim if result is some(placed) {
    is_kept = progress.is_parked() or (is_trusted and drive.may_be_home(progress.to))
    placed.pose == if is_kept { progress.to } else { drive.at_home(placed.pose.play) }
  }

  // So it puts the joint less than a tick from home, and exactly there in the homing direction.
  claim if result is some(placed) and not progress.is_parked() {
    error = drive.position(placed.pose) - drive.home
    error.abs() < drive.tick.abs() and (error == 0 or placed.pose.play != drive.homing_play())
  }

  // The ticks that were gained or lost are the correction to the count, with no margin.
  claim if result is some(placed) {
    match placed.visit {
      :unmeasured(window_size) => window_size == 0
      :measured(gains, is_new_reference) =>
        is_new_reference and gains.low == gains.high == progress.to.ticks - placed.pose.ticks
    }
  }

  is_doubtful = progress.step.doubt is not none
  @plays = if is_doubtful {
    drive.any_play()
  } else {
    drive.plays_after(@plays, progress.step.move)
  }

  // A switch that stays pressed is one visit, unless the joint may have left and come back unseen.
  if not progress.is_pressed or (progress.was_pressed and not is_doubtful) { return none }
  pose = @place(drive, progress)
  @plays = PlayRange.only(pose.play)
  visit: Visit = if progress.status == :certain {
    :measured(Span.only(i128(progress.to.ticks) - pose.ticks), is_new_reference: true)
  } else {
    :unmeasured(window_size: 0)
  }

  Placement { pose, visit }
}
