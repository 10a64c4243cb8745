// Works out the window of counts that a joint may have when it's on a switch that has a width.
import ./counter { Move }
import ./drive { Direction, Drive, Machine, PlayRange, WidthParts }
import ./visit { Span }

// How a joint came onto its switch. If that was `seen`, it crossed an edge with this heading, in a
// step of `move` ticks. Otherwise it may be anywhere on the switch, with any slack.
pub type Approach = seen(heading: Direction, move: Move) | unseen

// Returns the counts that cover the motor's places from `low` to `high`, in parts from a count of
// 0. It rounds outward, since the motor may rest anywhere between two ticks.
fn counts_covering(drive: Drive, low: i128, high: i128) -> Span {
  require low <= high

  claim every ticks: Int {
    (result.low <= ticks <= result.high)
      == (low - drive.tick.abs() < ticks * drive.tick < high + drive.tick.abs())
  }

  tick = drive.tick.abs()
  (first, last) = (low.floor_div(tick), -(-high).floor_div(tick))
  if drive.tick > 0 { Span { low: first, high: last } } else { Span { low: -last, high: -first } }
}

// The step in which a real joint reached its switch. Its motor went from `start` to `end` without
// reversing, and `true_count` is what an encoder that had never missed a tick would then give.
pub spec data RealStep { before: Machine, start: Int, end: Int, true_count: Int }

spec fn is_on_switch(machine: Machine, drive: Drive, width: WidthParts) -> Bool {
  past_home = machine.joint - drive.home * machine.fineness
  0 <= (if drive.homing == :forward { past_home } else { -past_home }) <= width * machine.fineness
}

spec fn RealStep.is_counted(self, motor: Int, ticks: Int, drive: Drive) -> Bool {
  @before.is_near(motor, drive.home + ticks * drive.tick - drive.homing_play(), drive)
}

// The joint ended on its switch. If its approach was seen, it came onto the switch that way, and
// the step was truly `move` ticks.
pub spec fn RealStep.fits(self, drive: Drive, width: WidthParts, approach: Approach) -> Bool {
  after = @before.turned_to(@end, drive)
  @before.fineness > 0
    and is_on_switch(after, drive, width)
    and @is_counted(@end, @true_count, drive)
    and if approach is :seen(heading, move) {
      @before.turned_to(@start, drive) == @before
        and not is_on_switch(@before, drive, width)
        and @is_counted(@start, @true_count - move, drive)
        and (after.joint > @before.joint) == (heading == :forward)
    } else {
      true
    }
}

// The count puts the joint on the switch, give or take less than a tick. If it was seen to come,
// it's no more than the step past the edge that it meets first.
spec fn is_allowed(ticks: Int, drive: Drive, width: WidthParts, approach: Approach) -> Bool {
  tick = drive.tick.abs()
  low_edge = if drive.homing == :backward { -width } else { 0 }
  pushed = ticks * drive.tick - drive.homing_play()
  pulled = pushed + drive.slack
  match approach {
    :seen(heading, move) => {
      past_edge = if heading == :forward { pushed - low_edge } else { low_edge + width - pulled }
      -tick < past_edge < min(move.abs() * tick, width) + tick
    }
    :unseen => low_edge - tick < pulled and pushed < low_edge + width + tick
  }
}

proof fn true_count_is_allowed(
  real: RealStep,
  drive: Drive,
  width: WidthParts,
  approach: Approach,
) {
  claim if real.fits(drive, width, approach) { is_allowed(real.true_count, drive, width, approach) }

  // The step began short of the edge, so its first count was less than a tick past it.
  if real.fits(drive, width, approach) and approach is :seen(heading, move) {
    spec tick = drive.tick.abs()
    spec low_edge = if drive.homing == :backward { -width } else { 0 }
    spec first = (real.true_count - move) * drive.tick - drive.homing_play()
    spec last = real.true_count * drive.tick - drive.homing_play()
    prove (last - first).abs() == move.abs() * tick
    if heading == :forward {
      prove real.start < (drive.home + low_edge) * real.before.fineness
      prove first - low_edge < tick
      prove last - low_edge < width + tick
    } else {
      prove real.start > (drive.home + low_edge + width - drive.slack) * real.before.fineness
      prove low_edge + width - drive.slack - first < tick
      prove low_edge - drive.slack - last < tick
    }
  }
}

// Returns the counts that are possible after this approach. An unseen one gives the whole window.
pub fn Approach.window(self, drive: Drive, width: WidthParts) -> Span {
  claim every ticks: Int {
    (result.low <= ticks <= result.high) == is_allowed(ticks, drive, width, self)
  }

  // The true count is never left out.
  claim every real: RealStep {
    if real.fits(drive, width, self) { result.low <= real.true_count <= result.high }
  } by {
    true_count_is_allowed(real, drive, width, self)
  }

  // These places are the joint's, in parts from home.
  (low_edge, high_edge) = match drive.homing {
    :forward => (i128(0), i128(width))
    :backward => (-i128(width), i128(0))
  }

  (low, high, plays) = match self {
    :seen(:forward, move) =>
      (low_edge, min(low_edge + (move * drive.tick).abs(), high_edge), PlayRange.only(0))
    :seen(:backward, move) =>
      (max(high_edge - (move * drive.tick).abs(), low_edge), high_edge, PlayRange.only(drive.slack))
    :unseen => (low_edge, high_edge, drive.any_play())
  }

  counts_covering(
    drive,
    low - plays.most + drive.homing_play(),
    high - plays.least + drive.homing_play(),
  )
}
