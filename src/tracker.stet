// Follows one joint from sample to sample, and keeps track of what can be trusted.
import ./counter { Doubt, Step }
import ./drive { Pose }
import ./home_switch { HomeSwitch }
import ./joint { Joint }
import ./progress { Progress, Status }
import ./visit { Visit }

pub data Sample { nanoseconds: Int, count: Int, is_home: Bool }

// A reading with no count repeats the pose and the status of the one before it.
pub data Reading {
  pose: Pose,
  status: Status,
  doubt: Doubt?,
  visit: Visit?,
  has_count: Bool = true,
}

pub type BadSample = count_out_of_range(count: Int) | time_runs_backward

pub type Tracker {
  pub readonly joint: Joint,
  last: Sample? = none,  // the next step is timed from this, and not from a row with no count
  last_row_nanoseconds: Int? = none,  // with a count or without
  pub readonly pose: Pose,
  status: Status = :unhomed,
  switch: HomeSwitch,
}
  claim @joint.drive.allows(@pose)
  claim @switch.agrees_with(@joint.drive, @pose, @status, is_pressed: @last?.is_home == true)
  claim if @last is some(last) {
    @last_row_nanoseconds is some(time) and last.nanoseconds <= time
  }
  claim if @last is some(last) {
    @joint.counter.has(last.count) and (@status == :certain or not last.is_home)
  } else {
    @status == :unhomed
      and @pose.ticks == 0
      and @pose.play == @joint.drive.homing_play()
      and @switch == HomeSwitch(@joint.drive)
  }

pub fn Tracker.new(joint: Joint) -> Tracker {
  claim result.status == :unhomed and result.last is none and result.joint == joint
  claim result.last_row_nanoseconds is none

  drive = joint.drive
  Tracker { joint, pose: Pose { ticks: 0, play: drive.homing_play() }, switch: HomeSwitch(drive) }
}

spec fn Tracker.is_in_order(self, nanoseconds: Int) -> Bool {
  @last_row_nanoseconds is not some(time) or time <= nanoseconds
}

spec fn Tracker.is_possible(self, sample: Sample) -> Bool {
  @joint.counter.has(sample.count) and @is_in_order(sample.nanoseconds)
}

// What the counter and the speed limit make of the last sample and this one.
spec fn Tracker.expected_step(self, sample: Sample) -> Step {
  require @is_possible(sample)

  last = @last else return Step { move: 0, doubt: none }
  reach = @joint.limit.reach(sample.nanoseconds - last.nanoseconds)
  @joint.counter.step(last.count, sample.count, reach)
}

// A sample is refused only if it's impossible, or the count would outgrow 64 bits.
spec fn Tracker.accepts(self, sample: Sample) -> Bool {
  @is_possible(sample)
    and Int.min_value() <= @pose.ticks + @expected_step(sample).move <= Int.max_value()
}

fn Tracker.check_order(self, nanoseconds: Int) {
  if @last_row_nanoseconds is some(time) and nanoseconds < time {
    fail BadSample.time_runs_backward
  }
}

fn Tracker.step_to(self, sample: Sample) -> Step {
  claim succeeds == @is_possible(sample)

  if not @joint.counter.has(sample.count) { fail BadSample.count_out_of_range(sample.count) }
  @check_order(sample.nanoseconds)
  last = @last else return Step { move: 0, doubt: none }
  elapsed = i128(sample.nanoseconds) - last.nanoseconds
  @joint.counter.step(last.count, sample.count, @joint.limit.reach(elapsed))
}

fn Tracker.progress_to(self, sample: Sample) -> Progress {
  claim succeeds == @accepts(sample)

  claim if succeeds {
    was_pressed = @last?.is_home == true
    has_rested = was_pressed and @last?.count == sample.count
    (result.was_pressed, result.is_pressed) == (was_pressed, sample.is_home)
      and (result.has_rested, result.is_parked()) == (has_rested, has_rested and sample.is_home)
  }

  // Only a doubtful step makes a joint uncertain.
  claim if succeeds {
    result.step == @expected_step(sample)
      and result.status == if result.step.doubt is none { @status } else { :uncertain }
  }

  // The joint follows the motor through the drive's slack. After a doubtful step, the slack is
  // assumed to be taken up in the homing direction, unless the joint is parked.
  claim if succeeds {
    moved = @joint.drive.moved(@pose, result.step.move)
    result.from == @pose
      and result.to
        == if result.is_parked() {
          @pose
        } else if result.step.doubt is none {
          moved
        } else {
          Pose { ticks: moved.ticks, play: @joint.drive.homing_play() }
        }
  }

  step = @step_to(sample)
  var progress = Progress {
    step,
    from: @pose,
    to: @joint.drive.moved(@pose, step.move),
    status: @status,
    was_pressed: @last is some(last) and last.is_home,
    is_pressed: sample.is_home,
    has_rested: @last is some(last) and last.is_home and last.count == sample.count,
  }

  if step.doubt is not none {
    progress.status = :uncertain

    // Nothing is known of how the motor turned, so the slack is assumed, as it is at the start.
    if not progress.is_parked() { progress.to.play = @joint.drive.homing_play() }
  }

  progress
}

pub fn Tracker.add(edit self, sample: Sample) -> Reading {
  claim succeeds == (old self).accepts(sample)
  claim if fails {
    identical(self, old self)
  } else {
    @last == sample and @pose == result.pose and @status == result.status and @joint == old @joint
  }

  claim if succeeds {
    result.has_count and @last_row_nanoseconds == sample.nanoseconds
  }

  // The switch is told of every sample. The joint is where its counts put it, unless a visit places
  // it.
  claim if succeeds {
    progress = (old self).progress_to(sample)
    (switch, placement) = (old @switch).after(@joint.drive, progress)
    @switch == switch
      and result.doubt == progress.step.doubt
      and result.visit == placement?.visit
      and result.pose == (placement?.pose else progress.to)
  }

  // The rest holds for either kind of switch. Whatever the first count is, the log begins as if at
  // home.
  claim if succeeds and old @last is none {
    result.doubt is none
      and result.pose.ticks == 0
      and @joint.drive.position(result.pose) == @joint.drive.home
  }

  // Time alone never moves a joint: if a sample reads as the last one did, and its position is
  // certain, it's the same position.
  claim if succeeds and result.status == :certain and old @last is some(last) {
    sample.count != last.count or sample.is_home != last.is_home or result.pose == old @pose
  }

  // Even at a visit, a doubtful step leaves the slack as it's assumed to be.
  claim if succeeds and result.doubt is not none {
    (old self).progress_to(sample).is_parked() or result.pose.play == @joint.drive.homing_play()
  }

  // Only a doubtful step makes a joint uncertain, and only the home switch makes it certain.
  claim if succeeds {
    result.status
      == if sample.is_home {
        :certain
      } else if result.doubt is not none {
        :uncertain
      } else {
        old @status
      }
  }

  // Once trust is lost, only a visit restores it. Nobody is told of a drift that could be a missed
  // wrap, and every other visit is measured.
  claim if succeeds {
    is_trusted = old @status == :certain and result.doubt is none
    match result.visit {
      none => (result.status == :certain) == is_trusted
      some(:measured(_, _)) => is_trusted
      some(:unmeasured(_)) => not is_trusted
    }
  }

  progress = @progress_to(sample)
  placement = match edit @switch {
    :point(point) => point.add(@joint.drive, progress)
    :wide(wide) => wide.add(@joint.drive, progress)
  }

  (@pose, @status) = match placement {
    some(placed) => (placed.pose, :certain)
    none => (progress.to, progress.status)
  }

  (@last, @last_row_nanoseconds) = (sample, sample.nanoseconds)
  Reading { pose: @pose, status: @status, doubt: progress.step.doubt, visit: placement?.visit }
}

// Repeats the joint's pose for a row that has no count.
pub fn Tracker.hold(edit self, nanoseconds: Int) -> Reading {
  claim succeeds == (old self).is_in_order(nanoseconds)

  // Only its time is kept, to check the next row's. The last count, when that was read and what's
  // known of the switch are all as they were.
  claim if fails {
    identical(self, old self)
  } else {
    identical(self, Tracker { ..old self, last_row_nanoseconds: nanoseconds })
  }

  claim if succeeds {
    result.pose == old @pose
      and result.status == old @status
      and result.doubt is none
      and result.visit is none
      and not result.has_count
  }

  // Before the joint's first count, it's shown as a log begins.
  claim if succeeds and @last is none {
    result.status == :unhomed
      and result.pose == Pose { ticks: 0, play: @joint.drive.homing_play() }
      and @joint.drive.position(result.pose) == @joint.drive.home
  }

  @check_order(nanoseconds)
  @last_row_nanoseconds = nanoseconds
  Reading { pose: @pose, status: @status, doubt: none, visit: none, has_count: false }
}
