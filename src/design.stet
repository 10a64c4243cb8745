// A joint in its builder's terms, and the exact whole numbers that the tracker needs from those.
import ./counter { Counter, Rate, SpeedLimit, Term }
import ./drive { Direction, Drive, HomeParts, PartsPerUnit, SlackParts, TickParts }
import ./fraction { Fraction, over_common_denominator }
import ./tracker { Joint, Unit }

// A speed at the joint is in its unit each second.
pub type TopSpeed = at_joint(Fraction) | motor_rpm(Fraction)
pub type SlackSize = at_joint(Fraction) | ticks(Fraction)

pub data Design {
  name: Text,
  unit: Unit,
  counter: Counter,
  is_reversed: Bool,
  ticks_per_turn: Fraction,
  travel_per_turn: Fraction,  // how far the joint moves for each turn of the motor
  top_speed: TopSpeed,
  slack: SlackSize,
  home: Fraction,
  homing: Direction,
}

fn Design.tick(self) -> Fraction { @travel_per_turn.div(@ticks_per_turn) }

fn Design.slack_at_joint(self) -> Fraction {
  match @slack {
    :at_joint(distance) => distance
    :ticks(ticks) => ticks.mul(@tick())
  }
}

fn Design.drive(self) -> Drive? {
  signed_tick = @tick().mul(Fraction(if @is_reversed { -1 } else { 1 }))
  (parts, per_unit) = try over_common_denominator([signed_tick, @slack_at_joint(), @home])
  Drive {
    parts_per_unit: try PartsPerUnit.of(per_unit),
    tick: try TickParts.of(parts[0]),
    slack: try SlackParts.of(parts[1]),
    home: try HomeParts.of(parts[2]),
    homing: @homing,
  }
}

fn Design.speed_limit(self) -> SpeedLimit? {
  // A limit on the joint doesn't hold the motor back while it crosses the slack.
  (ticks_per_second, extra_ticks) = match @top_speed {
    :at_joint(speed) => (speed.div(@tick()), @slack_at_joint().div(@tick()))
    :motor_rpm(rpm) => (rpm.mul(@ticks_per_turn).div(Fraction(60)), Fraction(0))
  }

  ticks_per_nanosecond = ticks_per_second.div(Fraction(1_000_000_000))
  (terms, divisor) = try over_common_denominator([ticks_per_nanosecond, extra_ticks])
  SpeedLimit {
    rate: try Rate.of(terms[0]),
    extra: try Term.of(terms[1]),
    divisor: try Term.of(divisor),
  }
}

// Returns none if the numbers have too many digits to be worked with exactly.
pub fn Design.joint(self) -> Joint? {
  Joint {
    name: @name,
    unit: @unit,
    counter: @counter,
    limit: try @speed_limit(),
    drive: try @drive(),
  }
}
