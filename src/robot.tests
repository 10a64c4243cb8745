// Lines 1 to 3 of a joint, which still needs a top speed.
const start = "joint a\nencoder 1000 ticks/turn\ncounter 0..255\n"

fn design_of(settings: Str) -> Design { read_sections(start + settings)[0].design() }

fn travel_of(stages: Str) -> Text {
  design = design_of("top_speed 60 motor_rpm\n{stages}")
  "{design.travel_per_turn()} {design.output.unit().name}"
}

fn mistake_in(text: Str) -> Text {
  _ = read_joints(text) catch mistake { return "{mistake.line}: {mistake.message}" }
  "none"
}

test "a drive's stages multiply" {
  expect travel_of("") == "360 deg"
  expect travel_of("gear 12:60\ngear 11:13\nbelt 12.5:25") == "396/13 deg"
  expect travel_of("belt 20:30\nscrew 2 mm") == "4/3 mm"
  expect travel_of("screw 2 mm 4 starts") == "8 mm"
  expect travel_of("gear 1:3\nlinear_belt 20 teeth 2.032 mm") == "1016/75 mm"
}

test "every setting is read, in any order, among comments" {
  text = "\u{feff}# arm\r\njoint z # lift\r\n\thome -1.5 mm moving forward\r\nslack 0.1 mm\r\n\r\n"
    + "switch 0.3 mm\r\n"
    + "top_speed 20 mm/s\r\nscrew 2 mm\r\ncounter -128..127 reversed\r\nencoder 48 ticks/turn"
  expect read_sections(text)[0].design() == Design {
    name: "z",
    counter: Counter { low: -128, high: 127 },
    is_reversed: true,
    ticks_per_turn: Fraction(48),
    pairs: [],
    output: :screw(Fraction(2), Fraction(1)),
    top_speed: :at_joint(Fraction(20)),
    slack: :at_joint(Fraction(1, 10)),
    home: Fraction(-3, 2),
    homing: :forward,
    switch_width: Fraction(3, 10),
  }
}

test "by default there's no slack, and home is 0 and is reached backward" {
  design = design_of("top_speed 1 deg/s")
  expect (design.slack, design.home, design.homing) == (:ticks(Fraction(0)), Fraction(0), :backward)
}

expect design_of("top_speed 1 deg/s").switch_width is none

test "a mistake in a setting names its line" {
  for (settings, expected) in [
    ("gear 12", "5: expected `gear DRIVING:DRIVEN`"),
    ("gear 12:0", "5: `0` has to be more than 0"),
    ("gear 1.5:2", "5: `1.5` has to be a whole number"),
    ("belt x:2", "5: `x` isn't a number"),
    ("screw 2 mm\ngear 1:2", "6: no stage can follow a screw or a linear belt"),
    ("slack -1 deg", "5: the slack can't be negative"),
    ("slack 1 mm", "5: this joint needs `deg` here, and not `mm`"),
    ("home 0 deg moving up", "5: expected `home N deg|mm [moving forward|backward]`"),
    ("switch 0 deg", "5: `0` has to be more than 0"),
    ("switch -2 deg", "5: `-2` has to be more than 0"),
    ("switch 2 mm", "5: this joint needs `deg` here, and not `mm`"),
    ("switch 2 ticks", "5: this joint needs `deg` here, and not `ticks`"),
    ("switch 2 deg\nscrew 2 mm", "5: this joint needs `mm` here, and not `deg`"),
    ("switch 2", "5: expected `switch WIDTH deg|mm`"),
    ("switch 2 deg\nswitch 2 deg", "6: `switch` was already given on line 5"),
    ("counter 0..9", "5: `counter` was already given on line 3"),
    ("home 1e-40 deg", "1: this joint's numbers have too many digits to stay exact"),
    ("{start}top_speed 1 deg/s", "5: there's already a joint named `a`"),
  ] {
    expect mistake_in("{start}top_speed 60 motor_rpm\n{settings}") == expected
  }
}

test "a mistake in the description's outline names its line" {
  expect mistake_in("") == "1: expected `joint NAME`"
  expect mistake_in("\ngear 1:2") == "2: expected `joint NAME` first"
  expect mistake_in(start) == "1: this joint needs a line `top_speed N deg/s|mm/s|motor_rpm`"
  expect mistake_in("joint a\ncounter 5..5")
    == "2: the counter's low end has to be below its high end"
  expect mistake_in("joint a\ngears 1:2").starts_with("2: `gears` isn't one of joint, encoder,")
}
