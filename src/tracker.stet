// Follows one joint from sample to sample, and keeps track of what can be trusted.
import ./counter { Counter, Doubt, SpeedLimit, Step }
import ./drive { Drive, PlayRange, Pose }

pub type Unit = deg | mm

pub data Joint { name: Text, unit: Unit, counter: Counter, limit: SpeedLimit, drive: Drive }

pub data Sample { nanoseconds: Int, count: Int, is_home: Bool }

// An `unhomed` joint has had no doubtful step, but its count runs from wherever the log began.
pub type Status = unhomed | certain | uncertain

// A visit to the home switch. It's measured if every step since the last one was trusted, and then
// `drift` is the ticks that the count has gained, or lost if it's negative.
pub type Visit = measured(drift: i128) | unmeasured

pub data Reading { pose: Pose, status: Status, doubt: Doubt?, visit: Visit? }

pub type BadSample = count_out_of_range | time_runs_backward

pub type Tracker {
  pub readonly joint: Joint,
  last: Sample? = none,
  pose: Pose,
  plays: PlayRange,  // while this has several, the pose's play is only an assumption
  status: Status = :unhomed,
}
  claim @joint.drive.allows(@pose) and @plays.has(@pose.play)
  claim if @status == :certain { @plays == PlayRange.only(@pose.play) }
  claim if @last is some(last) {
    @joint.counter.has(last.count) and (@status == :certain or not last.is_home)
  } else {
    @status == :unhomed
      and @pose.ticks == 0
      and @pose.play == @joint.drive.homing_play()
      and @plays == @joint.drive.any_play()
  }

pub fn Tracker.new(joint: Joint) -> Tracker {
  claim result.status == :unhomed and result.last is none and result.joint == joint

  drive = joint.drive
  Tracker { joint, pose: Pose { ticks: 0, play: drive.homing_play() }, plays: drive.any_play() }
}

// What the counter and the speed limit make of two samples in a row.
spec fn Joint.step(self, from: Sample, to: Sample) -> Step {
  require @counter.has(from.count), @counter.has(to.count), from.nanoseconds <= to.nanoseconds

  @counter.step(from.count, to.count, @limit.reach(to.nanoseconds - from.nanoseconds))
}

// The switch is pressed, as it was at the last sample, and the counter hasn't changed.
fn Tracker.is_parked(self, sample: Sample) -> Bool {
  @last is some(last) and last.is_home and sample.is_home and last.count == sample.count
}

fn Tracker.step_to(self, sample: Sample) -> Step {
  claim succeeds
    == (@joint.counter.has(sample.count)
      and (@last is not some(last) or last.nanoseconds <= sample.nanoseconds))

  if not @joint.counter.has(sample.count) { fail BadSample.count_out_of_range }
  last = @last else return Step { move: 0, doubt: none }
  elapsed = i128(sample.nanoseconds) - last.nanoseconds
  if elapsed < 0 { fail BadSample.time_runs_backward }
  @joint.counter.step(last.count, sample.count, @joint.limit.reach(elapsed))
}

pub fn Tracker.add(edit self, sample: Sample) -> Reading {
  spec reads_as_parked =
    sample.is_home and (old @last)?.is_home == true and (old @last)?.count == sample.count

  claim if fails {
    identical(self, old self)
  } else {
    @last == sample and @pose == result.pose and @status == result.status and @joint == old @joint
  }

  // A sample is refused only if it's impossible, or the count would outgrow 64 bits.
  claim succeeds
    == (@joint.counter.has(sample.count)
      and if old @last is some(last) {
        last.nanoseconds <= sample.nanoseconds
          and Int.min_value()
            <= (old @pose).ticks + @joint.step(last, sample).move
            <= Int.max_value()
      } else {
        true
      })

  // Whatever the first count is, the log begins as if at home.
  claim if succeeds and old @last is none {
    result.doubt is none
      and result.pose.ticks == 0
      and @joint.drive.position(result.pose) == @joint.drive.home
  }

  // Time alone never moves a joint: if a sample reads as the last one did, and its position is
  // certain, it's the same position.
  claim if succeeds and result.status == :certain and old @last is some(last) {
    sample.count != last.count or sample.is_home != last.is_home or result.pose == old @pose
  }

  // Only a doubtful step makes a joint uncertain, and only the home switch makes it certain.
  claim if succeeds {
    result.status
      == if sample.is_home {
        :certain
      } else if result.doubt is not none {
        :uncertain
      } else {
        old @status
      }
  }

  // The count changes by the counter's step, apart from the drift that a visit home reports.
  claim if succeeds and old @last is some(last) {
    step = @joint.step(last, sample)
    result.doubt == step.doubt and match result.visit {
      none => result.pose.ticks == (old @pose).ticks + step.move
      some(:measured(drift)) => result.pose.ticks + drift == (old @pose).ticks + step.move
      some(:unmeasured) => true
    }
  }

  // Between visits and gaps, the joint follows the motor through the drive's slack.
  claim if succeeds and result.doubt is none and result.visit is none {
    result.pose == @joint.drive.moved(old @pose, i128(result.pose.ticks) - (old @pose).ticks)
  }

  // After a doubtful step, the slack is assumed to be taken up in the homing direction. A visit
  // leaves it as the motor took it up, unless it was assumed and the counts allow only one side.
  claim if succeeds and old @last is some(last) and not reads_as_parked {
    move = @joint.step(last, sample).move
    followed = @joint.drive.moved(old @pose, move).play
    result.pose.play
      == if result.doubt is not none {
        @joint.drive.homing_play()
      } else if result.visit is some(:unmeasured) {
        @joint.drive.moving_play(@joint.drive.plays_after(old @plays, move)) else followed
      } else {
        followed
      }
  }

  // Until that visit, any play is possible that the motor's moves haven't ruled out.
  claim if succeeds and result.status != :certain {
    @plays
      == if old @last is some(last) and result.doubt is none {
        @joint.drive.plays_after(old @plays, @joint.step(last, sample).move)
      } else {
        @joint.drive.any_play()
      }
  }

  // Every arrival at the switch is a visit. A switch that stays pressed isn't another one, unless
  // the step was doubtful.
  claim if succeeds {
    (result.visit is not none)
      == (sample.is_home and ((old @last)?.is_home != true or result.doubt is not none))
  }

  // A visit leaves a trusted count alone if it may be true. Any other count is set to home's,
  // unless the joint was parked there.
  claim if succeeds and result.visit is some(visit) and not reads_as_parked {
    if visit is :measured(drift)
        and old @last is some(last)
        and @joint.drive.may_be_home(
          @joint.drive.moved(old @pose, @joint.step(last, sample).move)
        ) {
      drift == 0
    } else {
      result.pose == @joint.drive.at_home(result.pose.play)
    }
  }

  // So it puts the joint less than a tick from home, and exactly there in the homing direction.
  claim if succeeds and result.visit is not none and not reads_as_parked {
    error = @joint.drive.position(result.pose) - @joint.drive.home
    error.abs() < @joint.drive.tick.abs()
      and (error == 0 or result.pose.play != @joint.drive.homing_play())
  }

  // Once trust is lost, only a visit restores it. Nobody is told of a drift that could be a missed
  // wrap, and every other visit is measured.
  claim if succeeds {
    is_trusted = old @status == :certain and result.doubt is none
    match result.visit {
      none => (result.status == :certain) == is_trusted
      some(:measured(_)) => is_trusted
      some(:unmeasured) => not is_trusted
    }
  }

  step = @step_to(sample)
  var pose = @joint.drive.moved(@pose, step.move), status = @status, visit: Visit? = none
  var plays = @joint.drive.plays_after(@plays, step.move)
  if step.doubt is not none {
    // Nothing is known of how the motor turned, so the slack is assumed, as it is at the start.
    (pose.play, plays) = (@joint.drive.homing_play(), @joint.drive.any_play())
    status = :uncertain
  }

  // A switch that stays pressed is one visit, unless the joint may have left and come back unseen.
  is_still_home = @last is some(previous) and previous.is_home and step.doubt is none
  if sample.is_home and not is_still_home {
    may_be_true = status == :certain and @joint.drive.may_be_home(pose)

    // The joint had to move to reach the switch, which may show that the assumed play was wrong.
    play = @joint.drive.moving_play(plays) else pose.play
    home = if @is_parked(sample) {
      @pose
    } else if may_be_true {
      pose
    } else {
      @joint.drive.at_home(play)
    }

    visit = if status == :certain { :measured(i128(pose.ticks) - home.ticks) } else { :unmeasured }
    (pose, plays, status) = (home, PlayRange.only(home.play), :certain)
  }

  (@last, @pose, @plays, @status) = (sample, pose, plays, status)
  Reading { pose, status, doubt: step.doubt, visit }
}
