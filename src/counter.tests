const byte = Counter { low: 0, high: 255 }

test "a wrap is inferred in either direction" {
  expect byte.step(250, 4, 20) == Step { move: 10, doubt: none }
  expect byte.step(4, 250, 20) == Step { move: -10, doubt: none }
  expect Counter { low: -128, high: 127 }.step(127, -128, 1) == Step { move: 1, doubt: none }
}

test "a reach of over half the counter can still leave one possibility" {
  expect byte.step(250, 4, 245) == Step { move: 10, doubt: none }
  expect byte.step(250, 4, 246) == Step { move: -246, doubt: :ambiguous }
}

test "a count that hasn't changed may hide a whole wrap" {
  expect byte.step(7, 7, 255) == Step { move: 0, doubt: none }
  expect byte.step(7, 7, 256) == Step { move: 0, doubt: :ambiguous }
}

test "a count that's out of reach is too fast" {
  expect byte.step(250, 4, 9) == Step { move: -246, doubt: :too_fast }
}

test "a 64-bit counter wraps" {
  counter = Counter { low: Int.min_value(), high: Int.max_value() }
  expect counter.step(counter.high, counter.low, 5) == Step { move: 1, doubt: none }
}

test "part of a tick counts as a whole one in a speed limit" {
  limit = SpeedLimit { rate: 1, extra: 0, divisor: 1000 }
  expect limit.reach(0) == 0
  expect limit.reach(1) == 1
  expect limit.reach(1000) == 1
  expect limit.reach(1001) == 2
}
