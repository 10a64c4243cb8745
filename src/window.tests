// A tick is 10 parts, and the slack is two ticks. The switch is ten ticks wide.
const arm = Drive { parts_per_unit: 100, tick: 10, slack: 20, home: 1000, homing: :backward }

fn ends(through: Drive, approach: Approach, width: WidthParts = 100) -> (i128, i128) {
  span = approach.window(through, width)
  (span.low, span.high)
}

test "a joint is up to a step past the edge that it meets first" {
  expect ends(arm, :seen(:backward, -4)) == (-4, 0)
  expect ends(arm, :seen(:backward, 0)) == (0, 0)
  expect ends(Drive { ..arm, homing: :forward }, :seen(:forward, 4)) == (0, 4)
}

test "a window from the far side has the motor across the slack" {
  expect ends(arm, :seen(:forward, 3)) == (-8, -5)
  expect ends(Drive { ..arm, homing: :forward }, :seen(:backward, -3)) == (5, 8)
}

test "the window of a long step ends at the switch's other edge" {
  expect ends(arm, :seen(:backward, -38)) == (-10, 0)
  expect ends(arm, :seen(:forward, 1 << 64)) == (-8, 2)
}

test "a joint that wasn't seen to arrive is anywhere on the switch, with any slack" {
  expect ends(arm, :unseen) == (-10, 2)
  expect ends(Drive { ..arm, homing: :forward }, :unseen) == (-2, 10)
}

test "a window's parts of a tick are rounded outward" {
  expect ends(arm, :seen(:forward, 0), width: 95) == (-8, -7)
  expect ends(arm, :seen(:backward, -4), width: 1) == (-1, 0)
  expect ends(Drive { ..arm, slack: 25 }, :unseen, width: 95) == (-10, 3)
}

test "a reversed counter mirrors the window" {
  expect ends(Drive { ..arm, tick: -10 }, :seen(:backward, 4)) == (0, 4)
  expect ends(Drive { ..arm, tick: -10 }, :seen(:forward, -3), width: 95) == (4, 8)
}
