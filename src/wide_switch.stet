// Places a joint on a home switch that has a width, and compares its visits.
import ./counter { Move }
import ./drive { Direction, Drive }
import ./visit { Span, Visit }
import ./window { Approach }

// What trusted steps have shown. It starts afresh after a doubtful one, apart from
// `may_have_stayed`, which lasts until the next press.
pub data Watch {
  heading: Direction? = none,  // the way that the count last changed
  has_risen: Bool = false,     // since the last pressed sample
  has_fallen: Bool = false,
  reference: Span? = none,        // its window, shifted by the ticks that were counted since
  may_have_stayed: Bool = false,  // on its switch through a pause, which then ended on a bounce
}

// Follows a trusted step of `move` ticks, in which the position rose by `rise` parts.
pub fn Watch.follow(edit self, drive: Drive, move: Move, rise: i128) {
  if move != 0 {
    @heading = if move * drive.tick > 0 { :forward } else { :backward }
  }

  if rise > 0 { @has_risen = true }
  if rise < 0 { @has_fallen = true }
  if @reference is some(span) {
    @reference = Span { low: span.low + move, high: span.high + move }
  }
}

// A pressed sample is an arrival unless the joint is still passing over the switch.
pub data Press { is_arrival: Bool, approach: Approach }

// Notes a pressed sample at the end of a step of `move` ticks. A joint that hasn't turned back
// since the last press is still passing over the switch, which may have bounced.
pub fn Watch.press(edit self, move: Move) -> Press {
  is_arrival = @reference is none or (@has_risen and @has_fallen)
  approach: Approach = match @heading {
    some(heading) if is_arrival and not @may_have_stayed => :seen(heading, move)
    else => :unseen
  }

  (@has_risen, @has_fallen, @may_have_stayed) = (false, false, false)
  Press { is_arrival, approach }
}

// Returns whether the count is further from the `whole` window than a switch that releases late
// could explain.
pub fn Watch.is_far_off(self, whole: Span) -> Bool {
  @reference is some(span) and max(span.low - whole.high, whole.low - span.high) > whole.size()
}

// Compares a visit's window with the reference. That's kept if it may still be right and is no
// looser, so that a slow creep adds up until it shows.
pub fn Watch.visit(edit self, found: Span) -> Visit {
  reference = @reference else {
    @reference = found
    return :unmeasured(found.size())
  }

  gains = Span { low: reference.low - found.high, high: reference.high - found.low }
  is_new_reference = not gains.has(0) or found.size() < reference.size()
  if is_new_reference { @reference = found }
  :measured(gains, is_new_reference)
}
