// The algebra that takes a top speed from the builder's terms to the tracker's.
part of design

// `ticks` is no more than the limit allows, if the limit has this rate and these free ticks.
proof fn within_limit(
  limit: SpeedLimit,
  elapsed: Nanoseconds,
  ticks: Ratio,
  rate: Ratio,
  free: Ratio,
) {
  require ratio(limit.rate, limit.divisor).equals(rate),
    ratio(limit.extra, limit.divisor).equals(free)
  require ticks.is_at_most(rate.times(ratio(elapsed, 1)).plus(free))

  claim ticks.top * limit.divisor <= (limit.rate * elapsed + limit.extra) * ticks.bottom
}

proof fn divide_both_sides(ticks: Ratio, tick: Ratio, a: Ratio, b: Ratio) {
  require ticks.bottom > 0, tick.top > 0, a.bottom > 0
  require ticks.times(tick).is_at_most(a.plus(b))

  claim ticks.is_at_most(a.over(tick).plus(b.over(tick)))

  spec sum = a.plus(b)
  spec quotient = a.over(tick).plus(b.over(tick))
  prove b.bottom > 0
  prove quotient.top == sum.top * tick.bottom * tick.top
  prove quotient.bottom == sum.bottom * tick.top * tick.top
}

proof fn joint_speed_in_ticks(
  ticks: Ratio,
  elapsed: Nanoseconds,
  per_turn: Ratio,
  travel: Ratio,
  speed: Ratio,
  slack: Ratio,
) {
  require ticks.bottom > 0, per_turn.bottom > 0, speed.bottom > 0, travel.top > 0
  require ticks.over(per_turn)
    .times(travel)
    .is_at_most(speed.times(ratio(elapsed, 1_000_000_000)).plus(slack))

  spec tick = travel.over(per_turn)
  spec rate = speed.over(tick).over(ratio(1_000_000_000, 1))
  claim ticks.is_at_most(rate.times(ratio(elapsed, 1)).plus(slack.over(tick)))

  spec distance = speed.times(ratio(elapsed, 1_000_000_000))
  divide_both_sides(ticks, tick, distance, slack)
}

proof fn motor_speed_in_ticks(ticks: Ratio, elapsed: Nanoseconds, per_turn: Ratio, rpm: Ratio) {
  require ticks.bottom > 0, per_turn.bottom > 0
  require ticks.over(per_turn)
    .is_at_most(rpm.times(ratio(elapsed, 1_000_000_000).over(ratio(60, 1))))

  spec rate = rpm.times(per_turn).over(ratio(60, 1)).over(ratio(1_000_000_000, 1))
  claim ticks.is_at_most(rate.times(ratio(elapsed, 1)).plus(ratio(0, 1)))
}

proof fn allowed_motion_is_within_limit(
  design: Design,
  limit: SpeedLimit,
  elapsed: Nanoseconds,
  motion: Motion,
) {
  require motion.fineness > 0, design.has_limit(limit), design.allows(motion, elapsed)

  claim (motion.end - motion.start).abs() * limit.divisor
    <= (limit.rate * elapsed + limit.extra) * motion.fineness

  spec ticks = ratio((motion.end - motion.start).abs(), motion.fineness)
  spec rate = design.true_ticks_per_second().over(ratio(1_000_000_000, 1))
  spec per_turn = design.ticks_per_turn.value()
  match design.top_speed {
    :at_joint(speed) => joint_speed_in_ticks(
      ticks,
      elapsed,
      per_turn,
      design.true_travel_per_turn(),
      speed.value(),
      design.true_slack(),
    )
    :motor_rpm(rpm) => motor_speed_in_ticks(ticks, elapsed, per_turn, rpm.value())
  }

  within_limit(limit, elapsed, ticks, rate, design.true_free_ticks())
}
