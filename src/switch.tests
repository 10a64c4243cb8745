// A tick is 10 parts, and the slack is two ticks. The switch is ten ticks wide.
const arm = Drive { parts_per_unit: 100, tick: 10, slack: 20, home: 1000, homing: :backward }

fn ends(through: Drive, heading: Direction?, move: Move, width: WidthParts = 100) -> (i128, i128) {
  span = window(through, width, heading, move)
  (span.low, span.high)
}

test "a joint is up to a step past the edge that it meets first" {
  expect ends(arm, :backward, -4) == (-4, 0)
  expect ends(arm, :backward, 0) == (0, 0)
  expect ends(Drive { ..arm, homing: :forward }, :forward, 4) == (0, 4)
}

test "from the far side, the motor is across the slack too" {
  expect ends(arm, :forward, 3) == (-8, -5)
  expect ends(Drive { ..arm, homing: :forward }, :backward, -3) == (5, 8)
}

test "a long step ends at the other edge" {
  expect ends(arm, :backward, -38) == (-10, 0)
  expect ends(arm, :forward, 1 << 64) == (-8, 2)
}

test "a joint that wasn't seen to arrive is anywhere on the switch, with any slack" {
  expect ends(arm, none, 3) == (-10, 2)
  expect ends(Drive { ..arm, homing: :forward }, none, 3) == (-2, 10)
}

test "parts of a tick are rounded outward" {
  expect ends(arm, :forward, 0, width: 95) == (-8, -7)
  expect ends(arm, :backward, -4, width: 1) == (-1, 0)
  expect ends(Drive { ..arm, slack: 25 }, none, 0, width: 95) == (-10, 3)
}

test "a reversed counter mirrors the window" {
  expect ends(Drive { ..arm, tick: -10 }, :backward, 4) == (0, 4)
  expect ends(Drive { ..arm, tick: -10 }, :forward, -3, width: 95) == (4, 8)
}
