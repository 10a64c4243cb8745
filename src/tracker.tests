import ./counter { Counter, SpeedLimit }
import ./drive { Drive }
import ./positions
import ./visit { Span }

// An 8-bit counter that moves by up to 100 ticks a nanosecond, with 4 ticks of slack.
const wrist = Joint {
  name: "wrist",
  unit: :deg,
  counter: Counter { low: 0, high: 255 },
  limit: SpeedLimit { rate: 100, extra: 0, divisor: 1 },
  drive: Drive { parts_per_unit: 1, tick: 1, slack: 4, home: 0, homing: :backward },
}

fn home(nanoseconds: Int, count: Int) -> Sample { Sample { nanoseconds, count, is_home: true } }
fn away(nanoseconds: Int, count: Int) -> Sample { Sample { nanoseconds, count, is_home: false } }

// These are the visits to a switch that's a point.
const unmeasured: Visit = :unmeasured(window_size: 0)
fn measured(drift: Int) -> Visit { :measured(Span.only(drift), is_new_reference: true) }

fn readings(samples: [Sample]) -> List<Reading> {
  var tracker = Tracker(wrist)
  samples.map(sample => tracker.add(sample))
}

fn counts(samples: [Sample]) -> List<(Int, Status)> {
  readings(samples).map(reading => (reading.pose.ticks, reading.status))
}

fn visits(samples: [Sample]) -> List<Visit> {
  readings(samples).filter_map(reading => reading.visit)
}

test "counts run from the start, and then from home" {
  expect counts([away(0, 10), away(1, 250), home(2, 240), away(3, 20)])
    == [(0, :unhomed), (-16, :unhomed), (0, :certain), (36, :certain)]
}

test "a gap leaves the joint uncertain until it's home" {
  samples = [home(0, 200), away(5, 10), away(6, 250), home(7, 240), away(8, 250)]
  expect counts(samples)
    == [(0, :certain), (-190, :uncertain), (-206, :uncertain), (0, :certain), (10, :certain)]
  expect visits(samples) == [unmeasured, unmeasured]
}

test "a step that's too fast leaves the joint uncertain" {
  expect counts([home(0, 0), away(1, 128), away(2, 128)])
    == [(0, :certain), (128, :uncertain), (128, :uncertain)]
}

test "a visit reports the ticks gained or lost, and corrects them" {
  samples = [home(0, 50), away(1, 90), home(2, 53), away(3, 90), home(4, 51)]
  expect visits(samples) == [unmeasured, measured(3), measured(-2)]
  expect counts(samples)[3] == (37, :certain)
}

test "slack isn't mistaken for drift when home is reached from the other side" {
  expect visits([home(0, 50), away(1, 20), home(2, 54)]) == [unmeasured, measured(0)]
}

test "part of a tick isn't mistaken for drift, if the slack isn't a whole number of ticks" {
  // The slack is two and a half ticks, which a sound encoder counts as two or as three.
  drive = Drive { ..wrist.drive, tick: 2, slack: 5 }
  for (count, drift, ticks) in [(51, -2, 3), (52, 0, 2), (53, 0, 3), (54, 1, 3)] {
    var tracker = Tracker(Joint { ..wrist, drive })
    last = [home(0, 50), away(1, 20), home(2, count)].map(sample => tracker.add(sample))[2]
    expect last.visit == measured(drift) and last.pose.ticks == ticks
  }
}

test "a first visit from the far side has to guess part of a tick, and the next one mends it" {
  var tracker = Tracker(Joint { ..wrist, drive: Drive { ..wrist.drive, tick: 2, slack: 5 } })
  samples = [away(0, 20), home(1, 52), away(2, 90), home(3, 50)]
  expect samples.filter_map(sample => tracker.add(sample).visit) == [unmeasured, measured(1)]
}

test "a joint that reaches the switch has taken up its slack, even if that wasn't known" {
  // The motor moves forward by less than the slack. The joint follows, so it was already pushed.
  start: List<Sample> = each([], [home(-9, 50), away(-8, 30)])
  samples = start + [away(0, 53), home(1, 54), away(2, 90), home(3, 50)]
  expect counts(samples).last_items(3) == [(4, :certain), (40, :certain), (0, :certain)]
  expect visits(samples).last() == measured(0)
}

test "a switch that stays pressed is one visit, unless there's a gap" {
  expect visits([home(0, 50), home(1, 48)]) == [unmeasured]
  expect counts([home(0, 50), home(1, 48)])[1] == (-2, :certain)
  expect visits([home(0, 50), home(9, 48)]) == [unmeasured, unmeasured]
}

test "a gap doesn't move a joint that's parked on its switch" {
  // It stopped just past the switch's edge, or its motor backed into the slack.
  ticks = each(-2, 3)
  samples = [home(0, 50), home(1, 50 + ticks), home(9, 50 + ticks), away(10, 90), home(11, 50)]
  expect counts(samples).last_items(3) == [(ticks, :certain), (40, :certain), (0, :certain)]
  expect visits(samples) == [unmeasured, unmeasured, measured(0)]
}

test "impossible samples are refused" {
  expect readings([away(0, 256)]) fails BadSample.count_out_of_range(256)
  expect readings([away(1, 0), away(0, 0)]) fails BadSample.time_runs_backward
}

test "a row with no count repeats the pose, and is never shown as certain" {
  var tracker = Tracker(wrist)
  first = tracker.hold(-1)
  expect first.pose == Pose { ticks: 0, play: 4 } and first.status == :unhomed
  for (sample, shown) in [
    (away(0, 10), "unhomed"),
    (home(1, 5), "held"),
    (away(2, 7), "held"),
    (away(9, 50), "uncertain"),
  ] {
    counted = tracker.add(sample)
    repeated = tracker.hold(sample.nanoseconds)
    expect repeated == Reading { ..counted, doubt: none, visit: none, has_count: false }
    expect positions.shown_status(repeated) == shown
  }
}

test "the step after a row with no count is timed from the last count" {
  // With only the last nanosecond to go by, this would be a certain wrap to -56.
  var tracker = Tracker(wrist)
  _ = tracker.add(home(0, 0))
  _ = tracker.hold(1)
  reading = tracker.add(away(2, 200))
  expect reading.pose.ticks == 200 and reading.doubt == :ambiguous
}

test "time can't go back to a row with no count, or from it" {
  var tracker = Tracker(wrist)
  if each(false, true) {
    _ = tracker.add(away(1, 0))
    expect tracker.hold(0) fails BadSample.time_runs_backward
  }

  _ = tracker.hold(3)
  expect tracker.hold(2) fails BadSample.time_runs_backward
  expect tracker.add(away(2, 0)) fails BadSample.time_runs_backward
  expect tracker.add(away(3, 0)).doubt is none
}
