// Places a joint on a home switch that has a width, and compares its visits.
import ./counter { Move, Step }
import ./drive { Direction, Drive, Pose, WidthParts }
import ./progress { Progress, Status }
import ./visit { Placement, Span, Visit }
import ./window { Approach, RealStep }

// It remembers what trusted steps have shown, and forgets that after a doubtful one.
pub type WideSwitch {
  pub readonly width: WidthParts,
  heading: Direction? = none,  // the way that the count last changed
  has_risen: Bool = false,     // since the last pressed sample
  has_fallen: Bool = false,
  reference: Span? = none,  // its window, shifted by the ticks that were counted since
  // The joint may have stayed on its switch through a pause, which then ended on a bounce. This
  // lasts until the next press, even through doubtful steps.
  may_have_stayed: Bool = false,
}

pub fn WideSwitch.new(width: WidthParts) -> WideSwitch {
  claim result.width == width and result.heading is none and result.reference is none
  claim not (result.has_risen or result.has_fallen or result.may_have_stayed)

  WideSwitch { width }
}

// Follows a trusted step of `move` ticks, in which the position rose by `rise` parts.
fn WideSwitch.follow(edit self, drive: Drive, move: Move, rise: i128) {
  if move != 0 {
    @heading = if move * drive.tick > 0 { :forward } else { :backward }
  }

  if rise > 0 { @has_risen = true }
  if rise < 0 { @has_fallen = true }
  if @reference is some(span) {
    @reference = Span { low: span.low + move, high: span.high + move }
  }
}

// Starts afresh after a doubtful step.
fn WideSwitch.forget(edit self, has_rested: Bool) {
  (@heading, @has_risen, @has_fallen, @reference) = (none, false, false, none)
  if has_rested { @may_have_stayed = true }
}

data Press { is_arrival: Bool, approach: Approach }

// Notes a pressed sample at the end of a step of `move` ticks. It's an arrival unless the joint
// hasn't turned back since the last press, and so is still passing over a switch that may bounce.
fn WideSwitch.press(edit self, move: Move) -> Press {
  is_arrival = @reference is none or (@has_risen and @has_fallen)
  approach: Approach = match @heading {
    some(heading) if is_arrival and not @may_have_stayed => :seen(heading, move)
    else => :unseen
  }

  (@has_risen, @has_fallen, @may_have_stayed) = (false, false, false)
  Press { is_arrival, approach }
}

// Returns whether the count is further from the `whole` window than a switch that releases late
// could explain.
fn WideSwitch.is_far_off(self, whole: Span) -> Bool {
  @reference is some(span) and max(span.low - whole.high, whole.low - span.high) > whole.size()
}

// Returns the pose of a joint that this approach has brought into this window.
fn place(drive: Drive, progress: Progress, approach: Approach, window: Span) -> Pose {
  counted = progress.to
  if progress.is_parked() { return counted }
  is_usable = progress.status == :certain or window.has(counted.ticks)
  ticks = window.nearest(if is_usable { counted.ticks } else { 0 })
  play = if approach is :seen(heading, _) { drive.play_moving(heading) } else { counted.play }
  Pose { ticks: Int(ticks), play }
}

// Compares a visit's window with the reference. That's kept if it may still be right and is no
// looser, so that a slow creep adds up until it shows.
fn WideSwitch.compare(edit self, window: Span) -> Visit {
  reference = @reference else {
    @reference = window
    return :unmeasured(window.size())
  }

  gains = Span { low: reference.low - window.high, high: reference.high - window.low }
  is_new_reference = not gains.has(0) or window.size() < reference.size()
  if is_new_reference { @reference = window }
  :measured(gains, is_new_reference)
}

// Follows a sample, and places the joint if that's a visit.
pub fn WideSwitch.add(edit self, drive: Drive, progress: Progress) -> Placement? {
  proved require (progress.status == :certain)
    == (@reference is not none and progress.step.doubt is none)

  spec before = old self
  spec move = progress.step.move
  spec approach = before.expected_approach(drive, progress)
  spec window = approach.window(drive, before.width)

  claim @remembers(before, drive, progress)

  // A press is a visit if it's an arrival, or if the count is far off. Then the slip is reported.
  claim if progress.is_pressed {
    is_far_off = progress.step.doubt is none and before.is_far_off_after(drive, move)
    (result is not none) == (before.is_arrival(drive, progress) or is_far_off)
      and (reports_slip(result) or not is_far_off)
  } else {
    result is none
  }

  // So no press leaves the count far off.
  claim if progress.is_pressed { not @is_far_off_after(drive, 0) }

  // A visit takes up the slack the way that the joint came, or leaves it if that isn't known. It
  // keeps a count that's in the window. Otherwise a trusted count moves to the nearer end, and any
  // other is the one nearest 0.
  claim if result is some(placed) {
    counted = progress.to
    target = if progress.status == :certain or window.has(counted.ticks) {
      counted.ticks
    } else {
      0
    }

    play = if approach is :seen(heading, _) { drive.play_moving(heading) } else { counted.play }
    if progress.is_parked() {
      placed.pose == counted
    } else {
      placed.pose.ticks == max(window.low, min(target, window.high)) and placed.pose.play == play
    }
  }

  // The reference follows the counter and ignores corrections. A visit replaces it if there was
  // none to trust, if ticks were gained or lost, or if its own window is strictly smaller.
  claim if @reference is some(after) {
    match (result?.visit, before.reference) {
      (some(:unmeasured(size)), _) => size == window.high - window.low and after == window
      (some(:measured(gains, is_new)), some(reference)) => gains.low
          == reference.low + move - window.high
        and gains.high == reference.high + move - window.low
        and is_new == (reports_slip(result) or window.size() < reference.size())
        and if is_new { after == window } else { after.is_shifted(reference, move) }
      (none, some(reference)) => after.is_shifted(reference, move)
      else => false
    }
  }

  // A visit never changes a true count.
  claim if result is some(placed) {
    every real: RealStep {
      if real.fits(drive, @width, approach) and progress.to.ticks == real.true_count {
        placed.pose.ticks == real.true_count
      }
    }
  }

  // What was really gained or lost is within what a visit finds. A visit that becomes the reference
  // has its true count in it. From there the reference follows the counter, so it holds the true
  // count plus whatever has been `gained` since.
  claim if result is some(placed) and @reference is some(after) {
    every real: RealStep {
      if real.fits(drive, @width, approach) {
        (placed.visit is :measured(_, false) or after.low <= real.true_count <= after.high)
          and every gained: Int {
            if placed.visit is :measured(gains, _) and before.allows_gain(real, move, gained) {
              gains.low <= gained <= gains.high
            }
          }
      }
    }
  }

  // A pressed switch never hides a large slip, however the joint got there. If the encoder has
  // really `gained` more than the reference's window and twice the whole one, that's reported.
  claim if progress.is_pressed
      and progress.step.doubt is none
      and before.reference is some(reference)
      and not reports_slip(result) {
    whole = Approach.unseen.window(drive, @width)
    every real: RealStep {
      every gained: Int {
        if real.fits(drive, @width, :unseen) and before.allows_gain(real, move, gained) {
          gained.abs() <= reference.high - reference.low + 2 * (whole.high - whole.low)
        }
      }
    }
  }

  step = progress.step
  if step.doubt is none {
    @follow(drive, step.move, rise: drive.position(progress.to) - drive.position(progress.from))
  } else {
    @forget(progress.has_rested)
  }

  if not progress.is_pressed { return none }
  press = @press(step.move)
  found = press.approach.window(drive, @width)
  if not press.is_arrival and not @is_far_off(found) { return none }
  Placement { pose: place(drive, progress, press.approach, found), visit: @compare(found) }
}

// The rest gives the terms of the claims.

// What holds between samples. A joint has a reference just while it's certain, and a pressed sample
// leaves it with no rise or fall, and with a count that isn't far off.
pub spec fn WideSwitch.agrees_with(self, drive: Drive, status: Status, is_pressed: Bool) -> Bool {
  (@reference is not none) == (status == :certain)
    and (not @may_have_stayed or status == :uncertain)
    and not (is_pressed and (@has_risen or @has_fallen or @is_far_off_after(drive, 0)))
}

// Whether the joint has risen and whether it has fallen since the last press, counting this step.
spec fn WideSwitch.turns_after(self, drive: Drive, progress: Progress) -> (Bool, Bool) {
  (from, to) = (drive.position(progress.from), drive.position(progress.to))
  (@has_risen or to > from, @has_fallen or to < from)
}

// The heading is the way that a trusted step last changed the count.
spec fn WideSwitch.heading_after(self, drive: Drive, step: Step) -> Direction? {
  if step.doubt is not none { return none }
  if step.move == 0 { return @heading }
  if (step.move > 0) == (drive.tick > 0) { :forward } else { :backward }
}

// What's remembered of a sample, apart from the reference. A joint that rested through a doubtful
// step may have stayed on its switch, and only a press ends that.
spec fn WideSwitch.remembers(self, before: WideSwitch, drive: Drive, progress: Progress) -> Bool {
  (is_away, is_doubtful) = (not progress.is_pressed, progress.step.doubt is not none)
  turns = if is_away and not is_doubtful {
    before.turns_after(drive, progress)
  } else {
    (false, false)
  }

  @width == before.width
    and @heading == before.heading_after(drive, progress.step)
    and (@has_risen, @has_fallen) == turns
    and @may_have_stayed
      == (is_away and (before.may_have_stayed or (is_doubtful and progress.has_rested)))
}

// A press is an arrival if trust was lost, or the joint has risen and fallen.
spec fn WideSwitch.is_arrival(self, drive: Drive, progress: Progress) -> Bool {
  progress.status != :certain or @turns_after(drive, progress) == (true, true)
}

// How a visit takes the joint to have come.
spec fn WideSwitch.expected_approach(self, drive: Drive, progress: Progress) -> Approach {
  heading = @heading_after(drive, progress.step) else return :unseen
  is_seen = @is_arrival(drive, progress) and not @may_have_stayed
  if is_seen { :seen(heading, progress.step.move) } else { :unseen }
}

// After this move, the smallest gain or loss that the whole window allows is more than its size.
spec fn WideSwitch.is_far_off_after(self, drive: Drive, move: Move) -> Bool {
  reference = @reference else return false
  whole = Approach.unseen.window(drive, @width)
  size = whole.high - whole.low
  reference.low + move - whole.high > size or reference.high + move - whole.low < -size
}

// The reference's window held the true count, if the encoder has `gained` this much since, up to
// the end of a real step that it counted as `move` ticks.
spec fn WideSwitch.allows_gain(self, real: RealStep, move: Move, gained: Int) -> Bool {
  @reference is some(span) and span.low <= real.true_count - move + gained <= span.high
}

// The report says that ticks were gained or lost.
spec fn reports_slip(placement: Placement?) -> Bool {
  placement?.visit is some(:measured(gains, _)) and (gains.low > 0 or gains.high < 0)
}
