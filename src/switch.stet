// Places a joint on a home switch that has a width, and compares its visits.
import ./counter { Move }
import ./drive { Direction, Drive, PlayRange, WidthParts }

// Whole numbers of ticks, with both ends included.
pub data Span { low: i128, high: i128 } where low <= high

pub fn Span.has(self, ticks: i128) -> Bool { @low <= ticks <= @high }

pub fn Span.size(self) -> i128 { @high - @low }

pub fn Span.nearest(self, ticks: i128) -> i128 { ticks.clamp(@low, @high) }

// Returns the counts that cover the motor's places from `low` to `high`, in parts from a count of
// 0. It rounds outward, since the motor may rest anywhere between two ticks.
fn counts_covering(drive: Drive, low: i128, high: i128) -> Span {
  require low <= high

  tick = drive.tick.abs()
  (first, last) = (low.floor_div(tick), -(-high).floor_div(tick))
  if drive.tick > 0 { Span { low: first, high: last } } else { Span { low: -last, high: -first } }
}

// Returns the counts that are possible for a joint that a step of `move` ticks has brought onto its
// switch. `heading` is the way that it came, if that's known.
pub fn window(drive: Drive, width: WidthParts, heading: Direction?, move: Move) -> Span {
  // These places are the joint's, in parts from home.
  (low_edge, high_edge) = match drive.homing {
    :forward => (i128(0), i128(width))
    :backward => (-i128(width), i128(0))
  }

  travel = (move * drive.tick).abs()
  (low, high, plays) = match heading {
    some(:forward) => (low_edge, min(low_edge + travel, high_edge), PlayRange.only(0))
    some(:backward) => (max(high_edge - travel, low_edge), high_edge, PlayRange.only(drive.slack))
    none => (low_edge, high_edge, drive.any_play())
  }

  counts_covering(
    drive,
    low - plays.most + drive.homing_play(),
    high - plays.least + drive.homing_play(),
  )
}

// A visit that has no reference is `placed` within a window of this size. Any other is `compared`,
// and `gains` are the ticks that the count may have gained, or lost if they're negative.
pub type Finding = placed(size: i128) | compared(gains: Span, is_new_reference: Bool)

// What trusted steps have shown. It starts afresh after a doubtful one.
pub data Watch {
  heading: Direction? = none,  // the way that the count last changed
  has_risen: Bool = false,     // since the last pressed sample
  has_fallen: Bool = false,
  reference: Span? = none,  // its window, shifted by the ticks that were counted since
}

// Follows a trusted step of `move` ticks, in which the position rose by `rise` parts.
pub fn Watch.follow(edit self, drive: Drive, move: Move, rise: i128) {
  if move != 0 {
    @heading = if move * drive.tick > 0 { :forward } else { :backward }
  }

  if rise > 0 { @has_risen = true }
  if rise < 0 { @has_fallen = true }
  if @reference is some(span) {
    @reference = Span { low: span.low + move, high: span.high + move }
  }
}

// Notes a pressed sample, and returns whether it's a visit. A joint that hasn't turned back since
// the last one is still passing over the switch, which may have bounced.
pub fn Watch.press(edit self) -> Bool {
  is_visit = @reference is none or (@has_risen and @has_fallen)
  (@has_risen, @has_fallen) = (false, false)
  is_visit
}

// Compares a visit's window with the reference. That's kept if it may still be right and is no
// looser, so that a slow creep adds up until it shows.
pub fn Watch.visit(edit self, found: Span) -> Finding {
  reference = @reference else {
    @reference = found
    return :placed(found.size())
  }

  gains = Span { low: reference.low - found.high, high: reference.high - found.low }
  is_new_reference = not gains.has(0) or found.size() < reference.size()
  if is_new_reference { @reference = found }
  :compared(gains, is_new_reference)
}
