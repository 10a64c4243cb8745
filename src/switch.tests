// A tick is 10 parts, and the slack is two ticks. The switch is ten ticks wide.
const arm = Drive { parts_per_unit: 100, tick: 10, slack: 20, home: 1000, homing: :backward }

fn ends(through: Drive, heading: Direction?, move: Move, width: WidthParts = 100) -> (i128, i128) {
  span = window(through, width, heading, move)
  (span.low, span.high)
}

test "a joint is up to a step past the edge that it meets first" {
  expect ends(arm, :backward, -4) == (-4, 0)
  expect ends(arm, :backward, 0) == (0, 0)
  expect ends(Drive { ..arm, homing: :forward }, :forward, 4) == (0, 4)
}

test "a window from the far side has the motor across the slack" {
  expect ends(arm, :forward, 3) == (-8, -5)
  expect ends(Drive { ..arm, homing: :forward }, :backward, -3) == (5, 8)
}

test "the window of a long step ends at the switch's other edge" {
  expect ends(arm, :backward, -38) == (-10, 0)
  expect ends(arm, :forward, 1 << 64) == (-8, 2)
}

test "a joint that wasn't seen to arrive is anywhere on the switch, with any slack" {
  expect ends(arm, none, 3) == (-10, 2)
  expect ends(Drive { ..arm, homing: :forward }, none, 3) == (-2, 10)
}

test "a window's parts of a tick are rounded outward" {
  expect ends(arm, :forward, 0, width: 95) == (-8, -7)
  expect ends(arm, :backward, -4, width: 1) == (-1, 0)
  expect ends(Drive { ..arm, slack: 25 }, none, 0, width: 95) == (-10, 3)
}

test "a reversed counter mirrors the window" {
  expect ends(Drive { ..arm, tick: -10 }, :backward, 4) == (0, 4)
  expect ends(Drive { ..arm, tick: -10 }, :forward, -3, width: 95) == (4, 8)
}

fn span(low: i128, high: i128) -> Span { Span { low, high } }

test "a press is an arrival at first, and then only once the joint has risen and fallen" {
  var watch = Watch {}
  expect watch.press() == (true, none)
  _ = watch.visit(span(-4, 0))
  watch.follow(arm, -5, rise: -50)
  expect watch.press() == (false, none)

  // The fall was before the last press, and crossing the slack isn't a fall.
  watch.follow(arm, 9, rise: 70)
  watch.follow(arm, -1, rise: 0)
  expect watch.press() == (false, none)
  watch.follow(arm, -9, rise: -80)
  watch.follow(arm, 3, rise: 10)
  expect watch.press() == (true, :forward)
}

test "the heading is the way that the count last changed, even within the slack" {
  var watch = Watch {}
  headings = [0, 9, -1, 0].map(move => {
    watch.follow(Drive { ..arm, tick: -10 }, move, rise: 0)
    watch.heading
  })

  expect headings == [none, :backward, :forward, :forward]
}

test "a slow creep adds up until it shows" {
  var watch = Watch {}
  expect watch.visit(span(-2, 0)) == :unmeasured(2)
  findings = [1, 1, 1, 0].map(move => {
    watch.follow(arm, move, rise: 0)
    watch.visit(span(-2, 0))
  })

  expect findings == [
    :measured(span(-1, 3), false),
    :measured(span(0, 4), false),
    :measured(span(1, 5), true),
    :measured(span(-2, 2), false),
  ]
}

test "a smaller window becomes the reference" {
  var watch = Watch { reference: span(-4, 0) }
  expect watch.visit(span(-5, 0)) == :measured(span(-4, 5), false)
  expect watch.visit(span(-3, 0)) == :measured(span(-4, 3), true)
  expect watch.reference == span(-3, 0)
}
