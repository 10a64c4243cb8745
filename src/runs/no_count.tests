// Runs of the command on logs that have rows with no count.
import server/scenarios
import ../main { refusal, refusal_of, results_of }
import ./arms { point_arm, wide_arm }

const point_lift = """
  joint lift
    encoder 48 ticks/turn
    counter -128..127
    screw 2 mm
    top_speed 2 mm/s
    slack 3 ticks
    home 5 mm moving forward
  """

test "a row with no count is held, and the next count goes on from the last" with scenarios {
  log = """
    time,joint,count,home
    0.5,arm,220,1
    1.0,arm,240,0
    1.5,arm,,0
    2.0,arm,9,0
    2.5,arm,8,0
    3.0,arm,,0
    3.5,arm,,
    4.0,arm,250,0
    """
  rows = """
    time,joint,ticks,slack,position,unit,status,event
    0.5,arm,0,backward,0.000000,deg,certain,home
    1.0,arm,20,forward,18.000000,deg,certain,
    1.5,arm,20,forward,18.000000,deg,held,no count
    2.0,arm,45,forward,43.000000,deg,certain,
    2.5,arm,44,loose,43.000000,deg,certain,
    3.0,arm,44,loose,43.000000,deg,held,no count
    3.5,arm,44,loose,43.000000,deg,held,no count
    4.0,arm,30,backward,30.000000,deg,certain,

    """
  expect results_of(point_arm, log).rows == rows
}

test "a row with no count repeats its own joint, or shows it as a log begins" with scenarios {
  log = """
    time,joint,count,home
    0,arm,100,1
    0,lift,,1
    0.5,arm,120,0
    0.5,lift,40,0
    1,arm, ,0
    1,lift,30,0
    1.5,arm,125,0
    1.5,lift,,0
    2,lift,37,1
    """
  rows = """
    time,joint,ticks,slack,position,unit,status,event
    0,arm,0,backward,0,deg,certain,home
    0,lift,0,forward,5,mm,unhomed,no count
    0.5,arm,20,forward,18,deg,certain,
    0.5,lift,0,forward,5,mm,unhomed,
    1,arm,20,forward,18,deg,held,no count
    1,lift,-10,backward,113/24,mm,unhomed,
    1.5,arm,25,forward,23,deg,certain,
    1.5,lift,-10,backward,113/24,mm,unhomed,no count
    2,lift,0,forward,5,mm,certain,home

    """
  expect results_of("{point_arm}\n{point_lift}", log, "--exact").rows == rows
}

test "a row with no count neither begins nor ends a press" with scenarios {
  log = """
    time,joint,count,home
    0,arm,100,1
    0.5,arm,,0
    1,arm,100,1
    1.5,arm,125,0
    2,arm,,1
    2.5,arm,97,1
    """
  rows = """
    time,joint,ticks,slack,position,unit,status,event
    0,arm,0,backward,0.000000,deg,certain,home
    0.5,arm,0,backward,0.000000,deg,held,no count
    1,arm,0,backward,0.000000,deg,certain,
    1.5,arm,25,forward,23.000000,deg,certain,
    2,arm,25,forward,23.000000,deg,held,no count
    2.5,arm,0,backward,0.000000,deg,certain,home

    """
  expect results_of(point_arm, log).rows == rows
}

test "a row with no count leaves a joint unhomed or uncertain" with scenarios {
  log = """
    time,joint,count,home
    0,arm,,0
    0.5,arm,110,0
    1,arm,100,1
    1.5,arm,,0
    2,arm,120,0
    9,arm,130,0
    9.5,arm,,1
    10,arm,115,0
    10.5,arm,100,1
    """
  rows = """
    time,joint,ticks,slack,position,unit,status,event
    0,arm,0,backward,0.000000,deg,unhomed,no count
    0.5,arm,0,backward,0.000000,deg,unhomed,
    1,arm,0,backward,0.000000,deg,certain,home
    1.5,arm,0,backward,0.000000,deg,held,no count
    2,arm,20,forward,18.000000,deg,certain,
    9,arm,30,backward,30.000000,deg,uncertain,ambiguous gap
    9.5,arm,30,backward,30.000000,deg,uncertain,no count
    10,arm,15,backward,15.000000,deg,uncertain,
    10.5,arm,0,backward,0.000000,deg,certain,home

    """
  expect results_of(point_arm, log).rows == rows
}

test "the report counts the rows with no count, for a joint that has any" with scenarios {
  log = """
    time,joint,count,home
    0,arm,,0
    0.5,arm,110,0
    1,arm,100,1
    1.5,arm,,0
    2,arm,120,0
    9,arm,130,0
    9.5,arm,,1
    10,arm,115,0
    10.5,arm,100,1
    10.5,lift,7,1
    """
  report = """
    arm (1 deg a tick): 9 samples, 3 uncertain, 2 unhomed, 3 with no count
      1 s (line 4): home, first visit
      9 s (line 7): ambiguous gap
      10.5 s (line 10): home, can't tell what was gained or lost since 1 s
    lift (1/24 mm a tick): 1 sample, 0 uncertain, 0 unhomed
      10.5 s (line 11): home, first visit

    """
  expect results_of("{point_arm}\n{point_lift}", log).report == report
}

test "a wide switch's window covers the whole step since the last count" with scenarios {
  log = """
    time,joint,count,home
    0,arm,103,0
    0.5,arm,99,1
    1,arm,125,0
    1.5,arm,104,0
    2,arm,,1
    2.5,arm,96,1
    """
  report = """
    arm (1 deg a tick): 6 samples, 0 uncertain, 1 unhomed, 1 with no count
      0.5 s (line 3): home, first visit, placed to within 4 ticks
      2.5 s (line 7): home, no ticks gained or lost since 0.5 s, to within 7 ticks

    """
  expect results_of(wide_arm, log).report == report
}

test "a mistake after a row with no count names its line" with scenarios {
  (rows, message) = each(
    ("1,arm,,0\n0.5,arm,110,0", "arm: the time 0.5 is before its last sample's"),
    ("0.5,arm,,0\n1,arm,NaN,0", "the count `NaN` isn't a signed 64-bit whole number"),
  )
  expect refusal_of(point_arm, "time,joint,count,home\n0,arm,100,1\n{rows}\n")
    == refusal(1, "log:4: {message}")
}
