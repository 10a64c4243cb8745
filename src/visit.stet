// What a visit to a home switch finds, whichever kind of switch it is.
import ./drive { Pose }

// Whole numbers of ticks, with both ends included.
pub data Span { low: i128, high: i128 } where low <= high

pub fn Span.only(ticks: i128) -> Span { Span { low: ticks, high: ticks } }

pub fn Span.has(self, ticks: i128) -> Bool { @low <= ticks <= @high }

pub fn Span.size(self) -> i128 { @high - @low }

pub spec fn Span.is_shifted(self, before: Span, ticks: Int) -> Bool {
  @low == before.low + ticks and @high == before.high + ticks
}

pub fn Span.nearest(self, ticks: i128) -> i128 { ticks.clamp(@low, @high) }

// A visit is measured if there was an earlier one, and every step since then was trusted. `gains`
// are the ticks that the count may have gained since the reference, or lost if they're negative.
//
// A switch that's a point leaves no margin: its window has a size of 0, its gains are one number,
// and each visit is the next one's reference.
pub type Visit = unmeasured(window_size: i128) | measured(gains: Span, is_new_reference: Bool)

pub fn Visit.becomes_reference(self) -> Bool { self is not :measured(_, is_new_reference: false) }

// A visit, and the pose that it leaves the joint in.
pub data Placement { pose: Pose, visit: Visit }
