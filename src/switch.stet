// Places a joint on a home switch that has a width, and compares its visits.
import ./counter { Move }
import ./drive { Direction, Drive, Machine, PlayRange, WidthParts }
import ./visit { Span, Visit }

// Returns the counts that cover the motor's places from `low` to `high`, in parts from a count of
// 0. It rounds outward, since the motor may rest anywhere between two ticks.
fn counts_covering(drive: Drive, low: i128, high: i128) -> Span {
  require low <= high

  claim every ticks: Int {
    (result.low <= ticks <= result.high)
      == (low - drive.tick.abs() < ticks * drive.tick < high + drive.tick.abs())
  }

  tick = drive.tick.abs()
  (first, last) = (low.floor_div(tick), -(-high).floor_div(tick))
  if drive.tick > 0 { Span { low: first, high: last } } else { Span { low: -last, high: -first } }
}

// The step in which a real joint reached its switch. Its motor went from `start` to `end` without
// reversing, and `true_count` is what an encoder that had never missed a tick would then give.
pub spec data Arrival { before: Machine, start: Int, end: Int, true_count: Int }

spec fn is_on_switch(machine: Machine, drive: Drive, width: WidthParts) -> Bool {
  past_home = machine.joint - drive.home * machine.fineness
  0 <= (if drive.homing == :forward { past_home } else { -past_home }) <= width * machine.fineness
}

spec fn Arrival.is_counted(self, motor: Int, ticks: Int, drive: Drive) -> Bool {
  @before.is_near(motor, drive.home + ticks * drive.tick - drive.homing_play(), drive)
}

// The joint ended on its switch. If it has a heading, it came onto the switch that way, and the
// step was truly `move` ticks.
pub spec fn Arrival.fits(self, drive: Drive, heading: Direction?, move: Move) -> Bool {
  width = drive.switch_width else return false
  after = @before.turned_to(@end, drive)
  @before.fineness > 0
    and is_on_switch(after, drive, width)
    and @is_counted(@end, @true_count, drive)
    and if heading is some(direction) {
      @before.turned_to(@start, drive) == @before
        and not is_on_switch(@before, drive, width)
        and @is_counted(@start, @true_count - move, drive)
        and (after.joint > @before.joint) == (direction == :forward)
    } else {
      true
    }
}

// The count puts the joint on the switch, give or take less than a tick. With a heading, it's no
// more than the step past the edge that it meets first.
spec fn is_allowed(
  ticks: Int,
  drive: Drive,
  width: WidthParts,
  heading: Direction?,
  move: Move,
) -> Bool {
  tick = drive.tick.abs()
  low_edge = if drive.homing == :backward { -width } else { 0 }
  pushed = ticks * drive.tick - drive.homing_play()
  pulled = pushed + drive.slack
  most = min(move.abs() * tick, width)
  match heading {
    some(:forward) => -tick < pushed - low_edge < most + tick
    some(:backward) => -tick < low_edge + width - pulled < most + tick
    none => low_edge - tick < pulled and pushed < low_edge + width + tick
  }
}

proof fn true_count_is_allowed(
  arrival: Arrival,
  drive: Drive,
  width: WidthParts,
  heading: Direction?,
  move: Move,
) {
  claim if drive.switch_width == width and arrival.fits(drive, heading, move) {
    is_allowed(arrival.true_count, drive, width, heading, move)
  }

  // The step began short of the edge, so its first count was less than a tick past it.
  if drive.switch_width == width
      and arrival.fits(drive, heading, move)
      and heading is some(direction) {
    spec tick = drive.tick.abs()
    spec low_edge = if drive.homing == :backward { -width } else { 0 }
    spec first = (arrival.true_count - move) * drive.tick - drive.homing_play()
    spec last = arrival.true_count * drive.tick - drive.homing_play()
    prove (last - first).abs() == move.abs() * tick
    if direction == :forward {
      prove arrival.start < (drive.home + low_edge) * arrival.before.fineness
      prove first - low_edge < tick
      prove last - low_edge < width + tick
    } else {
      prove arrival.start > (drive.home + low_edge + width - drive.slack) * arrival.before.fineness
      prove low_edge + width - drive.slack - first < tick
      prove low_edge - drive.slack - last < tick
    }
  }
}

// Returns the counts that are possible for a joint that a step of `move` ticks has brought onto its
// switch. `heading` is the way that it came, if that's known. With none, this is the whole window.
pub fn window(drive: Drive, width: WidthParts, heading: Direction?, move: Move) -> Span {
  claim every ticks: Int {
    (result.low <= ticks <= result.high) == is_allowed(ticks, drive, width, heading, move)
  }

  // The true count is never left out.
  claim every arrival: Arrival {
    if drive.switch_width == width and arrival.fits(drive, heading, move) {
      result.low <= arrival.true_count <= result.high
    }
  } by {
    true_count_is_allowed(arrival, drive, width, heading, move)
  }

  // These places are the joint's, in parts from home.
  (low_edge, high_edge) = match drive.homing {
    :forward => (i128(0), i128(width))
    :backward => (-i128(width), i128(0))
  }

  travel = (move * drive.tick).abs()
  (low, high, plays) = match heading {
    some(:forward) => (low_edge, min(low_edge + travel, high_edge), PlayRange.only(0))
    some(:backward) => (max(high_edge - travel, low_edge), high_edge, PlayRange.only(drive.slack))
    none => (low_edge, high_edge, drive.any_play())
  }

  counts_covering(
    drive,
    low - plays.most + drive.homing_play(),
    high - plays.least + drive.homing_play(),
  )
}

// What trusted steps have shown. It starts afresh after a doubtful one, apart from
// `may_have_stayed`, which lasts until the next press.
pub data Watch {
  heading: Direction? = none,  // the way that the count last changed
  has_risen: Bool = false,     // since the last pressed sample
  has_fallen: Bool = false,
  reference: Span? = none,        // its window, shifted by the ticks that were counted since
  may_have_stayed: Bool = false,  // on its switch through a pause, which then ended on a bounce
}

// Follows a trusted step of `move` ticks, in which the position rose by `rise` parts.
pub fn Watch.follow(edit self, drive: Drive, move: Move, rise: i128) {
  if move != 0 {
    @heading = if move * drive.tick > 0 { :forward } else { :backward }
  }

  if rise > 0 { @has_risen = true }
  if rise < 0 { @has_fallen = true }
  if @reference is some(span) {
    @reference = Span { low: span.low + move, high: span.high + move }
  }
}

// Notes a pressed sample. Returns whether it's an arrival, and the way that the joint came over the
// switch's edge, if that's known. A joint that hasn't turned back since the last press is still
// passing over the switch, which may have bounced.
pub fn Watch.press(edit self) -> (Bool, Direction?) {
  is_arrival = @reference is none or (@has_risen and @has_fallen)
  heading = if is_arrival and not @may_have_stayed { @heading } else { none }
  (@has_risen, @has_fallen, @may_have_stayed) = (false, false, false)
  (is_arrival, heading)
}

// Returns whether the count has strayed from the `whole` window by more than a switch that releases
// late could explain.
pub fn Watch.has_strayed(self, whole: Span) -> Bool {
  @reference is some(span) and max(span.low - whole.high, whole.low - span.high) > whole.size()
}

// Compares a visit's window with the reference. That's kept if it may still be right and is no
// looser, so that a slow creep adds up until it shows.
pub fn Watch.visit(edit self, found: Span) -> Visit {
  reference = @reference else {
    @reference = found
    return :unmeasured(found.size())
  }

  gains = Span { low: reference.low - found.high, high: reference.high - found.low }
  is_new_reference = not gains.has(0) or found.size() < reference.size()
  if is_new_reference { @reference = found }
  :measured(gains, is_new_reference)
}
