// A joint in its builder's terms, and the exact whole numbers that the tracker needs from those.
import ./counter { Counter, Motion, Nanoseconds, Rate, SpeedLimit, Term }
import ./drive { Direction, Drive, HomeParts, PartsPerUnit, SlackParts, TickParts, WidthParts }
import ./fraction { Fraction, over_common_denominator }
import ./joint { Joint, Unit }
import ./ratio { Ratio, ratio }

part proofs/top_speed

// A speed at the joint is in its unit each second.
pub type TopSpeed = at_joint(Fraction) | motor_rpm(Fraction)
pub type SlackSize = at_joint(Fraction) | ticks(Fraction)

// Two gears or pulleys, by their teeth or diameters.
pub data Pair { driving: Fraction, driven: Fraction }

// What the drive's last shaft does.
pub type Output =
  | rotary
  | screw(pitch: Fraction, starts: Fraction)
  | linear_belt(teeth: Fraction, pitch: Fraction)

pub fn Output.unit(self) -> Unit {
  if self is :rotary { :deg } else { :mm }
}

pub data Design {
  name: Text,
  counter: Counter,
  is_reversed: Bool,
  ticks_per_turn: Fraction,
  pairs: List<Pair>,  // from the motor outward
  output: Output,
  top_speed: TopSpeed,
  slack: SlackSize,
  home: Fraction,
  homing: Direction,
  switch_width: Fraction? = none,
}

// How many times the last shaft turns for each turn of the motor.
spec fn true_turns(pairs: [Pair]) -> Ratio {
  last = pairs.last() else return ratio(1, 1)
  true_turns(pairs[..pairs.size - 1]).times(last.driving.value().over(last.driven.value()))
}

// How far the joint moves for each turn of the last shaft.
spec fn Output.true_travel(self) -> Ratio {
  match self {
    :rotary => ratio(360, 1)
    :screw(pitch, starts) => pitch.value().times(starts.value())
    :linear_belt(teeth, pitch) => teeth.value().times(pitch.value())
  }
}

spec fn Design.true_travel_per_turn(self) -> Ratio {
  true_turns(@pairs).times(@output.true_travel())
}

// How far the joint moves for each tick.
spec fn Design.true_tick(self) -> Ratio { @true_travel_per_turn().over(@ticks_per_turn.value()) }

spec fn Design.true_slack(self) -> Ratio {
  match @slack {
    :at_joint(distance) => distance.value()
    :ticks(ticks) => ticks.value().times(@true_tick())
  }
}

spec fn Design.count_sign(self) -> Int {
  if @is_reversed { -1 } else { 1 }
}

spec fn Design.true_ticks_per_second(self) -> Ratio {
  match @top_speed {
    :at_joint(speed) => speed.value().over(@true_tick())
    :motor_rpm(rpm) => rpm.value().times(@ticks_per_turn.value()).over(ratio(60, 1))
  }
}

// The ticks that the motor may turn in no time.
spec fn Design.true_free_ticks(self) -> Ratio {
  match @top_speed {
    :at_joint(_) => @true_slack().over(@true_tick())
    :motor_rpm(_) => ratio(0, 1)
  }
}

// The drive has the design's numbers, with nothing rounded.
spec fn Design.has_drive(self, drive: Drive) -> Bool {
  ratio(drive.tick, drive.parts_per_unit).equals(@true_tick().times(ratio(@count_sign(), 1)))
    and ratio(drive.slack, drive.parts_per_unit).equals(@true_slack())
    and ratio(drive.home, drive.parts_per_unit).equals(@home.value())
    and drive.homing == @homing
    and match (drive.switch_width, @switch_width) {
      (some(parts), some(width)) => ratio(parts, drive.parts_per_unit).equals(width.value())
      (none, none) => true
      else => false
    }
}

// The limit is the design's top speed, and is neither looser nor tighter.
spec fn Design.has_limit(self, limit: SpeedLimit) -> Bool {
  ratio(limit.rate, limit.divisor).equals(@true_ticks_per_second().over(ratio(1_000_000_000, 1)))
    and ratio(limit.extra, limit.divisor).equals(@true_free_ticks())
}

fn Output.travel(self) -> Fraction {
  claim result.value().equals(@true_travel())

  match self {
    :rotary => Fraction(360)
    :screw(pitch, starts) => pitch.mul(starts)
    :linear_belt(teeth, pitch) => teeth.mul(pitch)
  }
}

// Returns how far the joint moves for each turn of the motor.
pub fn Design.travel_per_turn(self) -> Fraction {
  claim result.value().equals(@true_travel_per_turn())

  var turns = Fraction(1)
  for at, pair in @pairs {
    invariant turns.value().equals(true_turns(@pairs[..at]))

    turns = turns.mul(pair.driving.div(pair.driven))
  }

  turns.mul(@output.travel())
}

fn Design.tick(self) -> Fraction {
  claim result.value().equals(@true_tick())

  @travel_per_turn().div(@ticks_per_turn)
}

fn Design.slack_at_joint(self) -> Fraction {
  claim result.value().equals(@true_slack())

  match @slack {
    :at_joint(distance) => distance
    :ticks(ticks) => ticks.mul(@tick())
  }
}

fn Design.drive(self) -> Drive? {
  claim if result is some(drive) { @has_drive(drive) }

  signed_tick = @tick().mul(Fraction(if @is_reversed { -1 } else { 1 }))
  width = @switch_width else Fraction(0)
  (parts, per_unit) = try over_common_denominator([signed_tick, @slack_at_joint(), @home, width])
  Drive {
    parts_per_unit: try PartsPerUnit.of(per_unit),
    tick: try TickParts.of(parts[0]),
    slack: try SlackParts.of(parts[1]),
    home: try HomeParts.of(parts[2]),
    homing: @homing,
    switch_width: if @switch_width is none { none } else { try WidthParts.of(parts[3]) },
  }
}

fn Design.ticks_per_second(self) -> Fraction {
  claim result.value().equals(@true_ticks_per_second())

  match @top_speed {
    :at_joint(speed) => speed.div(@tick())
    :motor_rpm(rpm) => rpm.mul(@ticks_per_turn).div(Fraction(60))
  }
}

// A limit on the joint doesn't hold the motor back while it crosses the slack.
fn Design.free_ticks(self) -> Fraction {
  claim result.value().equals(@true_free_ticks())

  match @top_speed {
    :at_joint(_) => @slack_at_joint().div(@tick())
    :motor_rpm(_) => Fraction(0)
  }
}

fn Design.speed_limit(self) -> SpeedLimit? {
  claim if result is some(limit) { @has_limit(limit) }

  ticks_per_nanosecond = @ticks_per_second().div(Fraction(1_000_000_000))
  (terms, divisor) = try over_common_denominator([ticks_per_nanosecond, @free_ticks()])
  SpeedLimit {
    rate: try Rate.of(terms[0]),
    extra: try Term.of(terms[1]),
    divisor: try Term.of(divisor),
  }
}

// Returns none if the numbers have too many digits to be worked with exactly.
pub fn Design.joint(self) -> Joint? {
  claim if result is some(joint) {
    @has_drive(joint.drive)
      and @has_limit(joint.limit)
      and (joint.unit == :deg) == (@output is :rotary)
      and joint.name == @name
      and joint.counter == @counter
  }

  Joint {
    name: @name,
    unit: @output.unit(),
    counter: @counter,
    limit: try @speed_limit(),
    drive: try @drive(),
  }
}

// A motion that the top speed allows, in the builder's terms. The joint may stand still while the
// motor crosses the slack.
spec fn Design.allows(self, motion: Motion, elapsed: Nanoseconds) -> Bool {
  ticks = ratio((motion.end - motion.start).abs(), motion.fineness)
  turns = ticks.over(@ticks_per_turn.value())
  seconds = ratio(elapsed, 1_000_000_000)
  match @top_speed {
    :at_joint(speed) => turns.times(@true_travel_per_turn())
      .is_at_most(speed.value().times(seconds).plus(@true_slack()))
    :motor_rpm(rpm) => turns.is_at_most(rpm.value().times(seconds.over(ratio(60, 1))))
  }
}

// If a joint kept to the top speed that its builder gave, no step is too fast or falsely trusted.
pub proof fn top_speed_keeps_counts_true(design: Design, elapsed: Nanoseconds, motion: Motion) {
  require motion.is_counted_by(design.counter), design.allows(motion, elapsed)

  claim if design.joint() returns some(joint) {
    step = joint.counter.step(motion.from, motion.to, joint.limit.reach(elapsed))
    motion.is_told_by(design.counter, step)
  }

  if design.joint() returns some(joint) {
    allowed_motion_is_within_limit(design, joint.limit, elapsed, motion)
    counter.trusted_step_is_true(design.counter, joint.limit, elapsed, motion)
  }
}
