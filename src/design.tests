// A tick is 72/1000 of a degree, and the top speed is 1,250 ticks a second.
fn elbow() -> Design {
  Design {
    name: "elbow",
    counter: Counter { low: 0, high: 65535 },
    is_reversed: false,
    ticks_per_turn: Fraction(1000),
    pairs: [Pair { driving: Fraction(12), driven: Fraction(60) }],
    output: :rotary,
    top_speed: :at_joint(Fraction(90)),
    slack: :at_joint(Fraction(1, 4)),
    home: Fraction(-10),
    homing: :backward,
  }
}

fn reach_in_a_second(design: Design) -> i128? { design.speed_limit()?.reach(1_000_000_000) }

test "the tick, the slack and home are whole numbers of parts" {
  expect elbow().drive()
    == Drive { parts_per_unit: 500, tick: 36, slack: 125, home: -5000, homing: :backward }
  expect Design { ..elbow(), is_reversed: true, slack: :ticks(Fraction(3)) }.drive()
    == Drive { parts_per_unit: 125, tick: -9, slack: 27, home: -1250, homing: :backward }
}

test "the switch's width is a whole number of parts" {
  drive = Design { ..elbow(), switch_width: Fraction(2, 3) }.drive()
  expect (drive?.parts_per_unit, drive?.tick, drive?.switch_width) == (1500, 108, 1000)
}

test "the slack adds to a joint's speed limit, but not to a motor's" {
  expect reach_in_a_second(elbow()) == 1254
  expect reach_in_a_second(Design { ..elbow(), top_speed: :motor_rpm(Fraction(75)) }) == 1250
}

test "numbers that can't be held exactly are refused" {
  expect Design { ..elbow(), home: Fraction(1, 1 << 110) }.joint() is none
  expect Design { ..elbow(), switch_width: Fraction(1 << 60) }.joint() is none
}
