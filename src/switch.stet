// Works out where a joint can be as it arrives on a home switch that has a width.
import ./counter { Move }
import ./drive { Direction, Drive, PlayRange, WidthParts }

// Whole numbers of ticks, with both ends included.
pub data Span { low: i128, high: i128 } where low <= high

pub fn Span.has(self, ticks: i128) -> Bool { @low <= ticks <= @high }

pub fn Span.size(self) -> i128 { @high - @low }

pub fn Span.nearest(self, ticks: i128) -> i128 { ticks.clamp(@low, @high) }

// Returns the counts that cover the motor's places from `low` to `high`, in parts from a count of
// 0. It rounds outward, since the motor may rest anywhere between two ticks.
fn counts_covering(drive: Drive, low: i128, high: i128) -> Span {
  require low <= high

  tick = drive.tick.abs()
  (first, last) = (low.floor_div(tick), -(-high).floor_div(tick))
  if drive.tick > 0 { Span { low: first, high: last } } else { Span { low: -last, high: -first } }
}

// Returns the counts that are possible for a joint that a step of `move` ticks has brought onto its
// switch. `heading` is the way that it came, if that's known.
pub fn window(drive: Drive, width: WidthParts, heading: Direction?, move: Move) -> Span {
  // These places are the joint's, in parts from home.
  (low_edge, high_edge) = match drive.homing {
    :forward => (i128(0), i128(width))
    :backward => (-i128(width), i128(0))
  }

  travel = (move * drive.tick).abs()
  (low, high, plays) = match heading {
    some(:forward) => (low_edge, min(low_edge + travel, high_edge), PlayRange.only(0))
    some(:backward) => (max(high_edge - travel, low_edge), high_edge, PlayRange.only(drive.slack))
    none => (low_edge, high_edge, drive.any_play())
  }

  counts_covering(
    drive,
    low - plays.most + drive.homing_play(),
    high - plays.least + drive.homing_play(),
  )
}
