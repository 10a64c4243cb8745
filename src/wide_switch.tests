// A tick is 10 parts, and the slack is two ticks.
const arm = Drive { parts_per_unit: 100, tick: 10, slack: 20, home: 1000, homing: :backward }

fn span(low: i128, high: i128) -> Span { Span { low, high } }

test "a press is an arrival at first, and then only once the joint has risen and fallen" {
  passing = Press { is_arrival: false, approach: :unseen }
  var switch = WideSwitch(100)
  expect switch.press(0) == Press { is_arrival: true, approach: :unseen }
  _ = switch.compare(span(-4, 0))
  switch.follow(arm, -5, rise: -50)
  expect switch.press(-5) == passing

  // The fall was before the last press, and crossing the slack isn't a fall.
  switch.follow(arm, 9, rise: 70)
  switch.follow(arm, -1, rise: 0)
  expect switch.press(-1) == passing
  switch.follow(arm, -9, rise: -80)
  switch.follow(arm, 3, rise: 10)
  expect switch.press(3) == Press { is_arrival: true, approach: :seen(:forward, 3) }
}

test "the heading is the way that the count last changed, even within the slack" {
  var switch = WideSwitch(100)
  headings = [0, 9, -1, 0].map(move => {
    switch.follow(Drive { ..arm, tick: -10 }, move, rise: 0)
    switch.heading
  })

  expect headings == [none, :backward, :forward, :forward]
}

test "a slow creep adds up until it shows" {
  var switch = WideSwitch(100)
  expect switch.compare(span(-2, 0)) == :unmeasured(2)
  findings = [1, 1, 1, 0].map(move => {
    switch.follow(arm, move, rise: 0)
    switch.compare(span(-2, 0))
  })

  expect findings == [
    :measured(span(-1, 3), false),
    :measured(span(0, 4), false),
    :measured(span(1, 5), true),
    :measured(span(-2, 2), false),
  ]
}

test "a smaller window becomes the reference" {
  var switch = WideSwitch { width: 100, reference: span(-4, 0) }
  expect switch.compare(span(-5, 0)) == :measured(span(-4, 5), false)
  expect switch.compare(span(-3, 0)) == :measured(span(-4, 3), true)
  expect switch.reference == span(-3, 0)
}
