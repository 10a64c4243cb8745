// Runs of the command for joints that have a `switch` line.
import server/scenarios
import ../main { Results, refusal, refusal_of, results_of }
import ./arms { plain_arm, wide_arm }

test "a wide switch that bounces or is sampled late blames nothing on the encoder" with scenarios {
  log = """
    time,joint,count,home
    0,arm,120,0
    1,arm,103,0
    2,arm,99,1
    3,arm,97,0
    4,arm,95,1
    5,arm,80,0
    6,arm,88,0
    7,arm,94,1
    8,arm,130,0
    9,arm,101,0
    10,arm,100,1
    11,arm,130,0
    12,arm,92,1
    """
  rows = """
    time,joint,ticks,slack,position,unit,status,event
    0,arm,0,backward,0.000000,deg,unhomed,
    1,arm,-17,backward,-17.000000,deg,unhomed,
    2,arm,0,backward,0.000000,deg,certain,home
    3,arm,-2,backward,-2.000000,deg,certain,
    4,arm,-4,backward,-4.000000,deg,certain,
    5,arm,-19,backward,-19.000000,deg,certain,
    6,arm,-11,forward,-13.000000,deg,certain,
    7,arm,-5,forward,-7.000000,deg,certain,home
    8,arm,31,forward,29.000000,deg,certain,
    9,arm,2,backward,2.000000,deg,certain,
    10,arm,0,backward,0.000000,deg,certain,home
    11,arm,30,forward,28.000000,deg,certain,
    12,arm,-8,backward,-8.000000,deg,certain,home

    """
  report = """
    arm (1 deg a tick): 13 samples, 0 uncertain, 2 unhomed
      2 s (line 4): home, first visit, placed to within 4 ticks
      7 s (line 9): home, no ticks gained or lost since 2 s, to within 7 ticks
      10 s (line 12): home, no ticks gained or lost since 2 s, to within 3 ticks
      12 s (line 14): home, no ticks gained or lost since 10 s, to within 9 ticks

    """
  expect results_of(wide_arm, log) == Results { rows, report }
}

test "a wide switch shows a creep once it adds up, and moves the count into its window"
    with scenarios {
  log = """
    time,joint,count,home
    0,arm,110,0
    1,arm,102,0
    2,arm,99,1
    3,arm,130,0
    4,arm,100,0
    5,arm,97,1
    6,arm,130,0
    7,arm,98,0
    8,arm,95,1
    9,arm,130,0
    10,arm,108,0
    11,arm,108,1
    12,arm,130,0
    13,arm,107,0
    14,arm,107,1
    """
  rows = """
    time,joint,ticks,slack,position,unit,status,event
    0,arm,0,backward,0.000000,deg,unhomed,
    1,arm,-8,backward,-8.000000,deg,unhomed,
    2,arm,0,backward,0.000000,deg,certain,home
    3,arm,31,forward,29.000000,deg,certain,
    4,arm,1,backward,1.000000,deg,certain,
    5,arm,-2,backward,-2.000000,deg,certain,home
    6,arm,31,forward,29.000000,deg,certain,
    7,arm,-1,backward,-1.000000,deg,certain,
    8,arm,-3,backward,-3.000000,deg,certain,home
    9,arm,32,forward,30.000000,deg,certain,
    10,arm,10,backward,10.000000,deg,certain,
    11,arm,0,backward,0.000000,deg,certain,home
    12,arm,22,forward,20.000000,deg,certain,
    13,arm,-1,backward,-1.000000,deg,certain,
    14,arm,0,backward,0.000000,deg,certain,home

    """
  report = """
    arm (1 deg a tick): 15 samples, 0 uncertain, 2 unhomed
      2 s (line 4): home, first visit, placed to within 3 ticks
      5 s (line 7): home, no ticks gained or lost since 2 s, to within 5 ticks
      8 s (line 10): home, lost 1 to 7 ticks (1.000000 to 7.000000 deg) since 2 s
      11 s (line 13): home, gained 10 to 13 ticks (10.000000 to 13.000000 deg) since 8 s
      14 s (line 16): home, lost 1 tick (1.000000 deg) since 11 s

    """
  expect results_of(wide_arm, log) == Results { rows, report }
}

test "only the joint with a `switch` line gets ranges" with scenarios {
  joints = """
    joint lift
      encoder 48 ticks/turn
      counter -128..127 reversed
      screw 2 mm
      top_speed 300 motor_rpm
      slack 0.1 mm
      switch 0.3 mm
      home 50 mm moving forward

    joint wrist
      encoder 360 ticks/turn
      counter 0..255
      top_speed 60 deg/s
    """
  log = """
    time,joint,count,home
    0,lift,110,0
    0,wrist,10,1
    0.1,lift,126,0
    0.2,lift,-128,1
    0.3,lift,-108,0
    0.4,lift,-118,0
    0.5,lift,-119,1
    0.5,wrist,8,0
    1,wrist,6,1
    """
  report = """
    lift (-1/24 mm a tick): 6 samples, 0 uncertain, 2 unhomed
      0.2 s (line 5): home, first visit, placed to within 3 ticks
      0.5 s (line 8): home, gained 4 to 8 ticks (1/6 to 1/3 mm) since 0.2 s
    wrist (1 deg a tick): 3 samples, 0 uncertain, 0 unhomed
      0 s (line 3): home, first visit
      1 s (line 10): home, lost 4 ticks (4 deg) since 0 s

    """
  expect results_of(joints, log, "--exact").report == report
}

test "a switch with no width is refused with its line" with scenarios {
  expect refusal_of(
    wide_arm.replace("switch 10", "switch 0"),
    "time,joint,count,home\n",
    options: "",
  ) == refusal(1, "robot:7: `0` has to be more than 0")
}

test "an encoder that counts nothing on the way home is reported" with scenarios {
  log = """
    time,joint,count,home
    0,arm,0,1
    1,arm,50,0
    2,arm,50,0
    3,arm,50,1
    4,arm,60,0
    """
  rows = """
    time,joint,ticks,slack,position,unit,status,event
    0,arm,0,,0.000000,deg,certain,home
    1,arm,50,,50.000000,deg,certain,
    2,arm,50,,50.000000,deg,certain,
    3,arm,0,,0.000000,deg,certain,home
    4,arm,10,,10.000000,deg,certain,

    """
  results = results_of("{plain_arm}\nswitch 2 deg", log)
  expect results.rows == rows
  expect results.has_entry(
    "3 s (line 5): home, gained 48 to 52 ticks (48.000000 to 52.000000 deg) since 0 s"
  )
}

test "a belt that skips on the switch is reported" with scenarios {
  log = """
    time,joint,count,home
    0,arm,100,1
    1,arm,50,1
    100,arm,50,1
    101,arm,60,0
    102,arm,51,0
    103,arm,50,1
    """
  report = """
    arm (1 deg a tick): 6 samples, 0 uncertain, 0 unhomed
      0 s (line 2): home, first visit, placed to within 2 ticks
      1 s (line 3): home, lost 48 to 52 ticks (48.000000 to 52.000000 deg) since 0 s
      100 s (line 4): ambiguous gap
      100 s (line 4): home, can't tell what was gained or lost since 1 s, placed to within 2 ticks
      103 s (line 7): home, no ticks gained or lost since 100 s, to within 2 ticks

    """
  expect results_of("{plain_arm}\nswitch 2 deg", log).report == report
}

test "a switch may release late by as much as the whole window, and no more" with scenarios {
  log = """
    time,joint,count,home
    0,arm,101,0
    1,arm,100,1
    2,arm,109,1
    3,arm,110,1
    4,arm,120,0
    """
  rows = """
    time,joint,ticks,slack,position,unit,status,event
    0,arm,0,backward,0.000000,deg,unhomed,
    1,arm,-1,backward,-1.000000,deg,certain,home
    2,arm,8,forward,5.000000,deg,certain,
    3,arm,3,forward,0.000000,deg,certain,home
    4,arm,13,forward,10.000000,deg,certain,

    """
  results = results_of("{plain_arm}\nslack 3 deg\nswitch 2 deg", log)
  expect results.rows == rows
  expect results.has_entry(
    "3 s (line 5): home, gained 6 to 12 ticks (6.000000 to 12.000000 deg) since 1 s"
  )
}

test "a visit with the whole window leaves the slack loose" with scenarios {
  log = """
    time,joint,count,home
    0,arm,100,1
    1,arm,140,0
    2,arm,139,1
    """
  rows = """
    time,joint,ticks,slack,position,unit,status,event
    0,arm,0,backward,0.000000,deg,certain,home
    1,arm,40,forward,37.000000,deg,certain,
    2,arm,3,loose,1.000000,deg,certain,home

    """
  results = results_of("{plain_arm}\nslack 3 deg\nswitch 2 deg", log)
  expect results.rows == rows
  expect results.has_entry(
    "2 s (line 4): home, gained 34 to 44 ticks (34.000000 to 44.000000 deg) since 0 s"
  )
}

test "a wide switch places a joint afresh after each gap" with scenarios {
  log = """
    time,joint,count,home
    0,arm,100,1
    1,arm,95,1
    9,arm,96,1
    10,arm,130,0
    11,arm,107,0
    12,arm,105,1
    20,arm,60,0
    21,arm,63,1
    30,arm,200,1
    """
  rows = """
    time,joint,ticks,slack,position,unit,status,event
    0,arm,0,backward,0.000000,deg,certain,home
    1,arm,-5,backward,-5.000000,deg,certain,
    9,arm,-4,backward,-4.000000,deg,certain,ambiguous gap then home
    10,arm,30,forward,28.000000,deg,certain,
    11,arm,7,backward,7.000000,deg,certain,
    12,arm,0,backward,0.000000,deg,certain,home
    20,arm,-45,backward,-45.000000,deg,uncertain,ambiguous gap
    21,arm,-5,forward,-7.000000,deg,certain,home
    30,arm,0,backward,0.000000,deg,certain,ambiguous gap then home

    """
  report = """
    arm (1 deg a tick): 9 samples, 1 uncertain, 0 unhomed
      0 s (line 2): home, first visit, placed to within 12 ticks
      9 s (line 4): ambiguous gap
      9 s (line 4): home, can't tell what was gained or lost since 0 s, placed to within 12 ticks
      12 s (line 7): home, no ticks gained or lost since 9 s, to within 13 ticks
      20 s (line 8): ambiguous gap
      21 s (line 9): home, can't tell what was gained or lost since 12 s, placed to within 3 ticks
      30 s (line 10): ambiguous gap
      30 s (line 10): home, can't tell what was gained or lost since 21 s, placed to within 12 ticks

    """
  expect results_of(wide_arm, log) == Results { rows, report }
}

test "a parked joint keeps its count, even outside the window" with scenarios {
  log = """
    time,joint,count,home
    0,arm,100,1
    1,arm,96,1
    100,arm,96,1
    101,arm,92,1
    """
  rows = """
    time,joint,ticks,slack,position,unit,status,event
    0,arm,0,,0.000000,deg,certain,home
    1,arm,-4,,-4.000000,deg,certain,
    100,arm,-4,,-4.000000,deg,certain,ambiguous gap then home
    101,arm,-8,,-8.000000,deg,certain,

    """
  results = results_of("{plain_arm}\nswitch 2 deg", log)
  expect results.rows == rows
  expect results.has_entry(
    "100 s (line 4): home, can't tell what was gained or lost since 0 s, placed to within 2 ticks"
  )
}

test "a pause that ends on a bounce leaves the joint where it was" with scenarios {
  log = """
    time,joint,count,home
    0,arm,101,0
    1,arm,100,1
    2,arm,93,1
    100,arm,93,0
    101,arm,92,1
    102,arm,120,0
    103,arm,101,0
    104,arm,100,1
    """
  rows = """
    time,joint,ticks,slack,position,unit,status,event
    0,arm,0,,0.000000,deg,unhomed,
    1,arm,-1,,-1.000000,deg,certain,home
    2,arm,-8,,-8.000000,deg,certain,
    100,arm,-8,,-8.000000,deg,uncertain,ambiguous gap
    101,arm,-9,,-9.000000,deg,certain,home
    102,arm,19,,19.000000,deg,certain,
    103,arm,0,,0.000000,deg,certain,
    104,arm,-1,,-1.000000,deg,certain,home

    """
  results = results_of("{plain_arm}\nswitch 10 deg", log)
  expect results.rows == rows
  expect results.has_entry(
    "104 s (line 9): home, no ticks gained or lost since 101 s, to within 9 ticks"
  )
}

test "after a pause that ends on a bounce, even a late visit uses the whole window" with scenarios {
  log = """
    time,joint,count,home
    0,arm,100,1
    100,arm,100,0
    101,arm,130,0
    200,arm,120,0
    201,arm,99,0
    202,arm,98,1
    300,arm,97,0
    301,arm,96,1
    """
  report = """
    arm (1 deg a tick): 8 samples, 5 uncertain, 0 unhomed
      0 s (line 2): home, first visit, placed to within 10 ticks
      100 s (line 3): ambiguous gap
      202 s (line 7): home, can't tell what was gained or lost since 0 s, placed to within 10 ticks
      300 s (line 8): ambiguous gap
      301 s (line 9): home, can't tell what was gained or lost since 202 s, placed to within 1 tick

    """
  expect results_of("{plain_arm}\nswitch 10 deg", log).report == report
}
