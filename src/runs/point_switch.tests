// Runs of the command for joints that have no `switch` line.
import server/scenarios
import ../main { results_of }
import ./arms { plain_arm }

test "a joint that moves too fast is uncertain until it's home" with scenarios {
  joints = """
    joint shoulder
      encoder 1000 ticks/turn
      counter 0..4095
      gear 12:60
      belt 20:40
      top_speed 90 deg/s
      slack 0.18 deg
      home -10 deg moving backward
    """
  log = """
    time,joint,count,home
    0,shoulder,4000,1
    0.5,shoulder,909,0
    0.6,shoulder,906,0
    0.7,shoulder,1500,0
    0.8,shoulder,1400,0
    0.9,shoulder,3997,1
    """
  rows = """
    time,joint,ticks,slack,position,unit,status,event
    0,shoulder,0,backward,-10.000000,deg,certain,home
    0.5,shoulder,1005,forward,26.000000,deg,certain,
    0.6,shoulder,1002,loose,26.000000,deg,certain,
    0.7,shoulder,1596,backward,47.456000,deg,uncertain,too fast
    0.8,shoulder,1496,backward,43.856000,deg,uncertain,
    0.9,shoulder,0,backward,-10.000000,deg,certain,too fast then home

    """
  results = results_of(joints, log)
  expect results.rows == rows
  expect results.has_entry("0.9 s (line 7): home, can't tell what was gained or lost since 0 s")
}

test "a gap is ambiguous once a whole wrap fits in it, and the next visit can't tell"
    with scenarios {
  log = """
    time,joint,count,home
    0,arm,7,1
    4.25,arm,7,0
    8.51,arm,7,0
    20,arm,9,0
    21,arm,7,1
    22,arm,30,0
    23,arm,8,1
    """
  report = """
    arm (1 deg a tick): 7 samples, 2 uncertain, 0 unhomed
      0 s (line 2): home, first visit
      8.51 s (line 4): ambiguous gap
      21 s (line 6): home, can't tell what was gained or lost since 0 s
      23 s (line 8): home, gained 1 tick (1.000000 deg) since 21 s

    """
  expect results_of(plain_arm, log).report == report
}
