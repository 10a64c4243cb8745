// Follows one joint from sample to sample, and keeps track of what can be trusted.
import ./counter { Doubt, Move, Step }
import ./drive { Direction, Drive, Pose, WidthParts }
import ./joint { Joint }
import ./point_switch { PointSwitch }
import ./progress { Progress, Status }
import ./visit { Placement, Visit }
import ./wide_switch { Watch }
import ./window { Approach, RealStep }

pub data Sample { nanoseconds: Int, count: Int, is_home: Bool }

// A reading with no count repeats the pose and the status of the one before it.
pub data Reading {
  pose: Pose,
  status: Status,
  doubt: Doubt?,
  visit: Visit?,
  has_count: Bool = true,
}

// The report says that ticks were gained or lost.
spec fn Reading.reports_slip(self) -> Bool {
  @visit is some(:measured(gains, _)) and (gains.low > 0 or gains.high < 0)
}

pub type BadSample = count_out_of_range(count: Int) | time_runs_backward

pub type Tracker {
  pub readonly joint: Joint,
  last: Sample? = none,  // the next step is timed from this, and not from a row with no count
  last_row_nanoseconds: Int? = none,  // with a count or without
  pub readonly pose: Pose,
  point: PointSwitch,  // this is only used if the switch has no width
  status: Status = :unhomed,
  watch: Watch = Watch {},  // this is only used if the switch has a width
}
  claim @joint.drive.allows(@pose)
  claim if @last is some(last) {
    @last_row_nanoseconds is some(time) and last.nanoseconds <= time
  }
  claim if @joint.drive.switch_width is none { @point.agrees_with(@pose.play, @status) }
  claim (@watch.reference is not none)
    == (@status == :certain and @joint.drive.switch_width is not none)
  claim if @joint.drive.switch_width is none { @watch == Watch {} }
  claim if @last?.is_home == true { not @watch.has_risen and not @watch.has_fallen }
  claim if @last?.is_home == true { not @is_far_off(0) }
  claim if @watch.may_have_stayed { @status == :uncertain }
  claim if @last is some(last) {
    @joint.counter.has(last.count) and (@status == :certain or not last.is_home)
  } else {
    @status == :unhomed
      and @pose.ticks == 0
      and @pose.play == @joint.drive.homing_play()
      and @point == PointSwitch(@joint.drive)
      and @watch == Watch {}
  }

pub fn Tracker.new(joint: Joint) -> Tracker {
  claim result.status == :unhomed and result.last is none and result.joint == joint
  claim result.last_row_nanoseconds is none

  drive = joint.drive
  Tracker { joint, pose: Pose { ticks: 0, play: drive.homing_play() }, point: PointSwitch(drive) }
}

spec fn Tracker.is_possible(self, sample: Sample) -> Bool {
  @joint.counter.has(sample.count) and @is_in_order(sample.nanoseconds)
}

// What the counter and the speed limit make of the last sample and this one.
spec fn Tracker.expected_step(self, sample: Sample) -> Step {
  require @is_possible(sample)

  last = @last else return Step { move: 0, doubt: none }
  reach = @joint.limit.reach(sample.nanoseconds - last.nanoseconds)
  @joint.counter.step(last.count, sample.count, reach)
}

// A sample is refused only if it's impossible, or the count would outgrow 64 bits.
spec fn Tracker.accepts(self, sample: Sample) -> Bool {
  @is_possible(sample)
    and Int.min_value() <= @pose.ticks + @expected_step(sample).move <= Int.max_value()
}

// How far that moves the joint. A sample that overflows the count is refused, and moves nothing.
spec fn Tracker.rise(self, move: Move) -> Int {
  moved = @joint.drive.moved(@pose, move) catch _ { return 0 }
  @joint.drive.position(moved) - @joint.drive.position(@pose)
}

// A press of a wide switch is an arrival if trust was lost, or the joint has risen and fallen.
spec fn Tracker.is_arrival(self, move: Move, doubt: Doubt?) -> Bool {
  @status != :certain
    or doubt is not none
    or ((@watch.has_risen or @rise(move) > 0) and (@watch.has_fallen or @rise(move) < 0))
}

// After this move, the smallest gain or loss that the whole window allows is more than its size.
spec fn Tracker.is_far_off(self, move: Move) -> Bool {
  (some(width), some(reference)) = (@joint.drive.switch_width, @watch.reference) else return false
  whole = Approach.unseen.window(@joint.drive, width)
  size = whole.high - whole.low
  reference.low + move - whole.high > size or reference.high + move - whole.low < -size
}

// How a visit takes the joint to have come.
spec fn Tracker.approach(self, move: Move, doubt: Doubt?, heading: Direction?) -> Approach {
  is_seen = @is_arrival(move, doubt) and not @watch.may_have_stayed
  if is_seen and heading is some(direction) { :seen(direction, move) } else { :unseen }
}

spec fn Tracker.is_in_order(self, nanoseconds: Int) -> Bool {
  @last_row_nanoseconds is not some(time) or time <= nanoseconds
}

fn Tracker.check_order(self, nanoseconds: Int) {
  if @last_row_nanoseconds is some(time) and nanoseconds < time {
    fail BadSample.time_runs_backward
  }
}

fn Tracker.step_to(self, sample: Sample) -> Step {
  claim succeeds == @is_possible(sample)

  if not @joint.counter.has(sample.count) { fail BadSample.count_out_of_range(sample.count) }
  @check_order(sample.nanoseconds)
  last = @last else return Step { move: 0, doubt: none }
  elapsed = i128(sample.nanoseconds) - last.nanoseconds
  @joint.counter.step(last.count, sample.count, @joint.limit.reach(elapsed))
}

fn Tracker.progress_to(self, sample: Sample) -> Progress {
  claim succeeds == @accepts(sample)

  claim if succeeds {
    was_pressed = @last?.is_home == true
    has_rested = was_pressed and @last?.count == sample.count
    (result.was_pressed, result.is_pressed) == (was_pressed, sample.is_home)
      and (result.has_rested, result.is_parked()) == (has_rested, has_rested and sample.is_home)
  }

  // Only a doubtful step makes a joint uncertain.
  claim if succeeds {
    result.step == @expected_step(sample)
      and result.status == if result.step.doubt is none { @status } else { :uncertain }
  }

  // The joint follows the motor through the drive's slack. After a doubtful step, the slack is
  // assumed to be taken up in the homing direction, unless the joint is parked.
  claim if succeeds {
    moved = @joint.drive.moved(@pose, result.step.move)
    result.from == @pose
      and result.to
        == if result.is_parked() {
          @pose
        } else if result.step.doubt is none {
          moved
        } else {
          Pose { ticks: moved.ticks, play: @joint.drive.homing_play() }
        }
  }

  step = @step_to(sample)
  var progress = Progress {
    step,
    from: @pose,
    to: @joint.drive.moved(@pose, step.move),
    status: @status,
    was_pressed: @last is some(last) and last.is_home,
    is_pressed: sample.is_home,
    has_rested: @last is some(last) and last.is_home and last.count == sample.count,
  }

  if step.doubt is not none {
    progress.status = :uncertain

    // Nothing is known of how the motor turned, so the slack is assumed, as it is at the start.
    if not progress.is_parked() { progress.to.play = @joint.drive.homing_play() }
  }

  progress
}

spec fn point_after(
  before: PointSwitch,
  drive: Drive,
  progress: Progress,
) -> (PointSwitch, Placement?) {
  var point = before
  placement = point.add(drive, progress)
  (point, placement)
}

// Returns the visit, if a pressed sample is one. `watch` has followed the step.
fn Tracker.visit_wide(
  self,
  progress: Progress,
  width: WidthParts,
  edit watch: Watch,
) -> Placement? {
  (drive, counted) = (@joint.drive, progress.to)
  press = watch.press(progress.step.move)
  window = press.approach.window(drive, width)
  if not press.is_arrival and not watch.is_far_off(window) { return none }
  pose = if progress.is_parked() {
    counted
  } else {
    is_usable = progress.status == :certain or window.has(counted.ticks)
    ticks = window.nearest(if is_usable { counted.ticks } else { 0 })
    play = if press.approach is :seen(heading, _) {
      drive.play_moving(heading)
    } else {
      counted.play
    }

    Pose { ticks: Int(ticks), play }
  }

  Placement { pose, visit: watch.visit(window) }
}

pub fn Tracker.add(edit self, sample: Sample) -> Reading {
  spec is_point = (old @joint).drive.switch_width is none
  spec reads_as_parked =
    sample.is_home and (old @last)?.is_home == true and (old @last)?.count == sample.count

  claim if fails {
    identical(self, old self)
  } else {
    @last == sample and @pose == result.pose and @status == result.status and @joint == old @joint
  }

  claim if succeeds {
    result.has_count and @last_row_nanoseconds == sample.nanoseconds
  }

  claim succeeds == (old self).accepts(sample)

  // Whatever the first count is, the log begins as if at home.
  claim if succeeds and old @last is none {
    result.doubt is none
      and result.pose.ticks == 0
      and @joint.drive.position(result.pose) == @joint.drive.home
  }

  // Time alone never moves a joint: if a sample reads as the last one did, and its position is
  // certain, it's the same position.
  claim if succeeds and result.status == :certain and old @last is some(last) {
    sample.count != last.count or sample.is_home != last.is_home or result.pose == old @pose
  }

  // Only a doubtful step makes a joint uncertain, and only the home switch makes it certain.
  claim if succeeds {
    result.status
      == if sample.is_home {
        :certain
      } else if result.doubt is not none {
        :uncertain
      } else {
        old @status
      }
  }

  // Between visits, the joint is where its counts put it.
  claim if succeeds {
    progress = (old self).progress_to(sample)
    result.doubt == progress.step.doubt and (result.visit is not none or result.pose == progress.to)
  }

  // Even at a visit, a doubtful step leaves the slack as it's assumed to be.
  claim if succeeds and result.doubt is not none and not reads_as_parked {
    result.pose.play == @joint.drive.homing_play()
  }

  // The switch is told of every sample, and its visits place the joint.
  claim if succeeds and is_point {
    (point, placement) = point_after(old @point, @joint.drive, (old self).progress_to(sample))
    @point == point
      and result.visit == placement?.visit
      and (placement is none or result.pose == placement?.pose)
  }

  // Once trust is lost, only a visit restores it. Nobody is told of a drift that could be a missed
  // wrap, and every other visit is measured.
  claim if succeeds {
    is_trusted = old @status == :certain and result.doubt is none
    match result.visit {
      none => (result.status == :certain) == is_trusted
      some(:measured(_, _)) => is_trusted
      some(:unmeasured(_)) => not is_trusted
    }
  }

  // The rest is about a switch that has a width. The heading is the way that a trusted step last
  // changed the count.
  claim if succeeds and not is_point {
    move = (old self).expected_step(sample).move
    rise = (old self).rise(move)
    (has_risen, has_fallen) =
      ((old @watch).has_risen or rise > 0, (old @watch).has_fallen or rise < 0)
    is_away = not sample.is_home and result.doubt is none
    (@watch.has_risen, @watch.has_fallen) == (is_away and has_risen, is_away and has_fallen)
      and @watch.heading
        == if result.doubt is not none {
          none
        } else if move == 0 {
          (old @watch).heading
        } else if (move > 0) == (@joint.drive.tick > 0) {
          some(Direction.forward)
        } else {
          some(Direction.backward)
        }
  }

  // A joint that was pressed before a doubtful step, and whose counter reads the same after it, may
  // have stayed on its switch. Only a press ends that.
  claim if succeeds and not is_point {
    has_paused_there = result.doubt is not none
      and (old @last)?.is_home == true
      and (old @last)?.count == sample.count
    @watch.may_have_stayed
      == (not sample.is_home and (has_paused_there or (old @watch).may_have_stayed))
  }

  // A press is a visit if it's an arrival, or if the count is far off. Then the slip is reported.
  claim if succeeds and not is_point {
    move = (old self).expected_step(sample).move
    is_far_off = result.doubt is none and (old self).is_far_off(move)
    (result.visit is not none)
        == (sample.is_home and ((old self).is_arrival(move, result.doubt) or is_far_off))
      and (result.reports_slip() or not (sample.is_home and is_far_off))
  }

  // A visit takes up the slack the way that the joint came, or leaves it if that isn't known. It
  // keeps a count that's in the window. Otherwise a trusted count moves to the nearer end, and any
  // other is the one nearest 0.
  claim if succeeds and @joint.drive.switch_width is some(width) and result.visit is not none {
    move = (old self).expected_step(sample).move
    approach = (old self).approach(move, result.doubt, @watch.heading)
    window = approach.window(@joint.drive, width)
    counted = (old @pose).ticks + move
    is_trusted = old @status == :certain and result.doubt is none
    target = if is_trusted or window.has(counted) { counted } else { 0 }
    if reads_as_parked {
      result.pose == old @pose
    } else {
      result.pose.ticks == max(window.low, min(target, window.high))
        and result.pose.play
          == if approach is :seen(direction, _) {
            @joint.drive.play_moving(direction)
          } else if result.doubt is none {
            @joint.drive.moved(old @pose, move).play
          } else {
            @joint.drive.homing_play()
          }
    }
  }

  // The reference follows the counter and ignores corrections. A visit replaces it if there was
  // none to trust, if ticks were gained or lost, or if its own window is strictly smaller.
  claim if succeeds
      and @joint.drive.switch_width is some(width)
      and @watch.reference is some(after) {
    move = (old self).expected_step(sample).move
    approach = (old self).approach(move, result.doubt, @watch.heading)
    window = approach.window(@joint.drive, width)
    match (result.visit, (old @watch).reference) {
      (some(:unmeasured(size)), _) => size == window.high - window.low and after == window
      (some(:measured(gains, is_new)), some(before)) => gains.low == before.low + move - window.high
        and gains.high == before.high + move - window.low
        and is_new == (gains.low > 0 or gains.high < 0 or window.size() < before.size())
        and if is_new { after == window } else { after.is_shifted(before, move) }
      (none, some(before)) => after.is_shifted(before, move)
      else => false
    }
  }

  // A visit never changes a true count.
  claim if succeeds and @joint.drive.switch_width is some(width) and result.visit is not none {
    move = (old self).expected_step(sample).move
    approach = (old self).approach(move, result.doubt, @watch.heading)
    every real: RealStep {
      if real.fits(@joint.drive, width, approach) and (old @pose).ticks + move == real.true_count {
        result.pose.ticks == real.true_count
      }
    }
  }

  // What was really gained or lost is within what a visit finds. A visit that becomes the reference
  // has its true count in it. From there the reference follows the counter, so it holds the true
  // count plus whatever has been `gained` since.
  claim if succeeds
      and @joint.drive.switch_width is some(width)
      and result.visit is some(finding)
      and @watch.reference is some(after) {
    move = (old self).expected_step(sample).move
    approach = (old self).approach(move, result.doubt, @watch.heading)
    every real: RealStep {
      if real.fits(@joint.drive, width, approach) {
        (finding is :measured(_, false) or after.low <= real.true_count <= after.high)
          and if finding is :measured(gains, _) and (old @watch).reference is some(before) {
            every gained: Int {
              if before.low <= real.true_count - move + gained <= before.high {
                gains.low <= gained <= gains.high
              }
            }
          } else {
            true
          }
      }
    }
  }

  // A pressed switch never hides a large slip, however the joint got there. If the encoder has
  // really `gained` more than the reference's window and twice the whole one, that's reported.
  claim if succeeds
      and result.doubt is none
      and sample.is_home
      and @joint.drive.switch_width is some(width)
      and (old @watch).reference is some(before)
      and not result.reports_slip() {
    move = (old self).expected_step(sample).move
    whole = Approach.unseen.window(@joint.drive, width)
    every real: RealStep {
      every gained: Int {
        if real.fits(@joint.drive, width, :unseen)
            and before.low <= real.true_count - move + gained <= before.high {
          gained.abs() <= before.high - before.low + 2 * (whole.high - whole.low)
        }
      }
    }
  }

  progress = @progress_to(sample)
  (drive, step) = (@joint.drive, progress.step)
  var watch = @watch
  if drive.switch_width is not none {
    if step.doubt is none {
      watch.follow(drive, step.move, rise: drive.position(progress.to) - drive.position(@pose))
    } else {
      watch = Watch { may_have_stayed: watch.may_have_stayed or progress.has_rested }
    }
  }

  placement = match drive.switch_width {
    none => @point.add(drive, progress)
    some(_) if not sample.is_home => none
    some(width) => @visit_wide(progress, width, edit watch)
  }

  var reading = Reading {
    pose: progress.to,
    status: progress.status,
    doubt: step.doubt,
    visit: none,
  }

  if placement is some(found) {
    (reading.pose, reading.status, reading.visit) = (found.pose, :certain, found.visit)
  }

  (@last, @pose, @status, @watch) = (sample, reading.pose, reading.status, watch)
  @last_row_nanoseconds = sample.nanoseconds
  reading
}

// Repeats the joint's pose for a row that has no count.
pub fn Tracker.hold(edit self, nanoseconds: Int) -> Reading {
  claim succeeds == (old self).is_in_order(nanoseconds)

  // Only its time is kept, to check the next row's. The last count, when that was read and what's
  // known of the switch are all as they were.
  claim if fails {
    identical(self, old self)
  } else {
    identical(self, Tracker { ..old self, last_row_nanoseconds: nanoseconds })
  }

  claim if succeeds {
    result.pose == old @pose
      and result.status == old @status
      and result.doubt is none
      and result.visit is none
      and not result.has_count
  }

  // Before the joint's first count, it's shown as a log begins.
  claim if succeeds and @last is none {
    result.status == :unhomed
      and result.pose == Pose { ticks: 0, play: @joint.drive.homing_play() }
      and @joint.drive.position(result.pose) == @joint.drive.home
  }

  @check_order(nanoseconds)
  @last_row_nanoseconds = nanoseconds
  Reading { pose: @pose, status: @status, doubt: none, visit: none, has_count: false }
}
