// These tests run the real main on a simulated machine.
import server/scenarios { CommandResult, check_all_or_nothing, read_file, run_command, write_file }

// The arm's tick is 1/3 of a degree, and it can move by 90 ticks a second and 3 of slack.
const description = """
  joint arm
    encoder 360 ticks/turn
    counter 0..255
    gear 10:30
    top_speed 30 deg/s
    slack 1 deg
    home 10 deg
  joint lift
    encoder 100 ticks/turn
    counter -128..127 reversed
    screw 2 mm
    top_speed 60 motor_rpm
  """

const counts = """
  time,joint,count,home
  0,arm,250,1
  0,lift,127,0
  1,arm,10,0
  1,lift,-127,0
  2,arm,248,1
  9,arm,20,0
  10,arm,19,0
  11,arm,250,1
  """

const position_log = """
  time,joint,ticks,slack,position,unit,status,event
  0,arm,0,backward,10.000000,deg,certain,home
  0,lift,0,,0.000000,mm,unhomed,
  1,arm,16,forward,14.333333,deg,certain,
  1,lift,2,,-0.040000,mm,unhomed,
  2,arm,0,backward,10.000000,deg,certain,home
  9,arm,-228,backward,-66.000000,deg,uncertain,ambiguous gap
  10,arm,-229,backward,-66.333333,deg,uncertain,
  11,arm,0,backward,10.000000,deg,certain,home

  """

const report_text = """
  arm (1/3 deg a tick): 6 samples, 2 uncertain, 0 unhomed
    0 s (line 2): home, first visit
    2 s (line 6): home, lost 2 ticks (0.666667 deg) since 0 s
    9 s (line 7): ambiguous gap
    11 s (line 9): home, can't tell what was gained or lost since 2 s
  lift (-1/50 mm a tick): 2 samples, 0 uncertain, 2 unhomed

  """

fn with_files(robot_text: Str, log: Str, scene: fn()) {
  scenarios.run(main, autostart: false, files: [("robot", robot_text), ("log", log)], scene)
}

fn with_tool(scene: fn()) { with_files(description, counts, scene) }

data Results { rows: Text = "", report: Text = "" }

// Returns the position log and the report. The run has to succeed, and to give the same results
// whether it prints the position log or saves it.
fn results_of(robot_text: Str, log: Str, options: Str = "") -> Results {
  var results = Results {}
  with_files(robot_text, log, () => {
    printed = run_command("robot log {options}")
    expect printed.exit_code == 0
    expect run_command("robot log --out out {options}") == CommandResult { stdout: printed.stderr }
    expect read_file("out") == printed.stdout
    results = Results { rows: printed.stdout, report: printed.stderr }
  })

  results
}

fn Results.has_entry(self, entry: Str) -> Bool { @report.contains("\n  {entry}\n") }

fn refusal(exit_code: Int, message: Str) -> CommandResult {
  CommandResult { exit_code, stderr: "unwind: {message}\n" }
}

test "the position log is printed or saved, apart from the report" with scenarios {
  with_tool(() => {
    expect run_command("robot log") == CommandResult { stdout: position_log, stderr: report_text }
    expect run_command("robot log --out out") == CommandResult { stdout: report_text }
    expect read_file("out") == position_log
  })
}

test "--exact writes fractions" with scenarios {
  with_tool(() => {
    exact = run_command("robot log --exact")
    expect exact.stdout.contains("\n1,arm,16,forward,43/3,deg,")
    expect exact.stderr.contains("lost 2 ticks (2/3 deg)")
  })
}

test "the report has every visit, and the first doubt of each stretch" with scenarios {
  with_tool(() => {
    rows = ["0,0,1", "1,5,0", "2,0,1", "3,5,0", "4,1,1", "4,9,0", "9,9,0", "10,1,1", "20,1,1"]
    write_file("log", "joint,time,count,home\n" + rows.map(row => "lift,{row}\n").join(""))
    expect run_command("robot log -o out").stdout == """
      arm (1/3 deg a tick): 0 samples, 0 uncertain, 0 unhomed
      lift (-1/50 mm a tick): 9 samples, 2 uncertain, 0 unhomed
        0 s (line 2): home, first visit
        2 s (line 4): home, no ticks gained or lost since 0 s
        4 s (line 6): home, gained 1 tick (0.020000 mm) since 2 s
        4 s (line 7): too fast
        10 s (line 9): home, can't tell what was gained or lost since 4 s
        20 s (line 10): ambiguous gap
        20 s (line 10): home, can't tell what was gained or lost since 10 s

      """
  })
}

test "a mistake in the log names its line, and leaves the old output" with scenarios {
  with_tool(() => {
    write_file("out", "old")
    for (row, message) in [
      ("12,leg,0,0", "the robot has no joint named `leg`"),
      ("12,arm,256,0", "arm: the count 256 is outside its counter, 0..255"),
      ("10.9,arm,0,0", "arm: the time 10.9 is before its last sample's"),
      ("12,leg,,0", "the robot has no joint named `leg`"),
      ("10.9,arm,,0", "arm: the time 10.9 is before its last sample's"),
    ] {
      write_file("bad", "{counts}\n{row}")
      expect run_command("robot bad -o out") == refusal(1, "bad:10: {message}")
      expect read_file("out") == "old"
    }
  })
}

test "lines are counted as an editor counts them" with scenarios {
  with_tool(() => {
    start = "\u{feff}time,joint,count,home,note\r\n\r\n0,arm,0,1,\"a, b\"\r\n\r\n \r\n"
    write_file("log", start + "9,arm,0,0,\r\n")
    expect run_command("robot log").stderr
      .contains("\n  0 s (line 3): home, first visit\n  9 s (line 6): ambiguous gap\n")
    write_file("log", start + "9,leg,0,0,\r\n")
    expect run_command("robot log -o out")
      == refusal(1, "log:6: the robot has no joint named `leg`")
    expect read_file("out") is none
  })
}

test "a description that isn't UTF-8 is refused with its line" with scenarios {
  with_tool(() => {
    write_file("latin1", concat(["joint arm\n\n# up to 90", [0xb0], "\n"]))
    expect run_command("latin1 log") == refusal(1, "latin1:3: this line isn't UTF-8 text")
  })
}

test "files that can't be used are refused" with scenarios {
  with_tool(() => {
    write_file("empty", "")
    expect run_command("empty log") == refusal(1, "empty:1: expected `joint NAME`")
    expect run_command("robot x") == refusal(2, "x: no such file or folder")
    expect run_command("robot log -o ./log") == refusal(2, "--out would replace an input")
    expect run_command("robot log -o robot") == refusal(2, "--out would replace an input")
  })
}

test "whatever fails, the saved log is the old one or the new one" with scenarios {
  with_tool(() => {
    write_file("out", "old")
    check_all_or_nothing("robot log -o out")
  })
}

const wide_arm = """
  joint arm
    encoder 360 ticks/turn
    counter 0..255
    top_speed 60 deg/s
    slack 2 deg
    home 0 deg moving backward
    switch 10 deg
  """

test "a wide switch that bounces or is sampled late blames nothing on the encoder" with scenarios {
  log = """
    time,joint,count,home
    0,arm,120,0
    1,arm,103,0
    2,arm,99,1
    3,arm,97,0
    4,arm,95,1
    5,arm,80,0
    6,arm,88,0
    7,arm,94,1
    8,arm,130,0
    9,arm,101,0
    10,arm,100,1
    11,arm,130,0
    12,arm,92,1
    """
  rows = """
    time,joint,ticks,slack,position,unit,status,event
    0,arm,0,backward,0.000000,deg,unhomed,
    1,arm,-17,backward,-17.000000,deg,unhomed,
    2,arm,0,backward,0.000000,deg,certain,home
    3,arm,-2,backward,-2.000000,deg,certain,
    4,arm,-4,backward,-4.000000,deg,certain,
    5,arm,-19,backward,-19.000000,deg,certain,
    6,arm,-11,forward,-13.000000,deg,certain,
    7,arm,-5,forward,-7.000000,deg,certain,home
    8,arm,31,forward,29.000000,deg,certain,
    9,arm,2,backward,2.000000,deg,certain,
    10,arm,0,backward,0.000000,deg,certain,home
    11,arm,30,forward,28.000000,deg,certain,
    12,arm,-8,backward,-8.000000,deg,certain,home

    """
  report = """
    arm (1 deg a tick): 13 samples, 0 uncertain, 2 unhomed
      2 s (line 4): home, first visit, placed to within 4 ticks
      7 s (line 9): home, no ticks gained or lost since 2 s, to within 7 ticks
      10 s (line 12): home, no ticks gained or lost since 2 s, to within 3 ticks
      12 s (line 14): home, no ticks gained or lost since 10 s, to within 9 ticks

    """
  expect results_of(wide_arm, log) == Results { rows, report }
}

test "a wide switch shows a creep once it adds up, and moves the count into its window"
    with scenarios {
  log = """
    time,joint,count,home
    0,arm,110,0
    1,arm,102,0
    2,arm,99,1
    3,arm,130,0
    4,arm,100,0
    5,arm,97,1
    6,arm,130,0
    7,arm,98,0
    8,arm,95,1
    9,arm,130,0
    10,arm,108,0
    11,arm,108,1
    12,arm,130,0
    13,arm,107,0
    14,arm,107,1
    """
  rows = """
    time,joint,ticks,slack,position,unit,status,event
    0,arm,0,backward,0.000000,deg,unhomed,
    1,arm,-8,backward,-8.000000,deg,unhomed,
    2,arm,0,backward,0.000000,deg,certain,home
    3,arm,31,forward,29.000000,deg,certain,
    4,arm,1,backward,1.000000,deg,certain,
    5,arm,-2,backward,-2.000000,deg,certain,home
    6,arm,31,forward,29.000000,deg,certain,
    7,arm,-1,backward,-1.000000,deg,certain,
    8,arm,-3,backward,-3.000000,deg,certain,home
    9,arm,32,forward,30.000000,deg,certain,
    10,arm,10,backward,10.000000,deg,certain,
    11,arm,0,backward,0.000000,deg,certain,home
    12,arm,22,forward,20.000000,deg,certain,
    13,arm,-1,backward,-1.000000,deg,certain,
    14,arm,0,backward,0.000000,deg,certain,home

    """
  report = """
    arm (1 deg a tick): 15 samples, 0 uncertain, 2 unhomed
      2 s (line 4): home, first visit, placed to within 3 ticks
      5 s (line 7): home, no ticks gained or lost since 2 s, to within 5 ticks
      8 s (line 10): home, lost 1 to 7 ticks (1.000000 to 7.000000 deg) since 2 s
      11 s (line 13): home, gained 10 to 13 ticks (10.000000 to 13.000000 deg) since 8 s
      14 s (line 16): home, lost 1 tick (1.000000 deg) since 11 s

    """
  expect results_of(wide_arm, log) == Results { rows, report }
}

test "a wide switch places a joint afresh after each gap" with scenarios {
  log = """
    time,joint,count,home
    0,arm,100,1
    1,arm,95,1
    9,arm,96,1
    10,arm,130,0
    11,arm,107,0
    12,arm,105,1
    20,arm,60,0
    21,arm,63,1
    30,arm,200,1
    """
  rows = """
    time,joint,ticks,slack,position,unit,status,event
    0,arm,0,backward,0.000000,deg,certain,home
    1,arm,-5,backward,-5.000000,deg,certain,
    9,arm,-4,backward,-4.000000,deg,certain,ambiguous gap then home
    10,arm,30,forward,28.000000,deg,certain,
    11,arm,7,backward,7.000000,deg,certain,
    12,arm,0,backward,0.000000,deg,certain,home
    20,arm,-45,backward,-45.000000,deg,uncertain,ambiguous gap
    21,arm,-5,forward,-7.000000,deg,certain,home
    30,arm,0,backward,0.000000,deg,certain,ambiguous gap then home

    """
  report = """
    arm (1 deg a tick): 9 samples, 1 uncertain, 0 unhomed
      0 s (line 2): home, first visit, placed to within 12 ticks
      9 s (line 4): ambiguous gap
      9 s (line 4): home, can't tell what was gained or lost since 0 s, placed to within 12 ticks
      12 s (line 7): home, no ticks gained or lost since 9 s, to within 13 ticks
      20 s (line 8): ambiguous gap
      21 s (line 9): home, can't tell what was gained or lost since 12 s, placed to within 3 ticks
      30 s (line 10): ambiguous gap
      30 s (line 10): home, can't tell what was gained or lost since 21 s, placed to within 12 ticks

    """
  expect results_of(wide_arm, log) == Results { rows, report }
}

test "only the joint with a `switch` line gets ranges" with scenarios {
  joints = """
    joint lift
      encoder 48 ticks/turn
      counter -128..127 reversed
      screw 2 mm
      top_speed 300 motor_rpm
      slack 0.1 mm
      switch 0.3 mm
      home 50 mm moving forward

    joint wrist
      encoder 360 ticks/turn
      counter 0..255
      top_speed 60 deg/s
    """
  log = """
    time,joint,count,home
    0,lift,110,0
    0,wrist,10,1
    0.1,lift,126,0
    0.2,lift,-128,1
    0.3,lift,-108,0
    0.4,lift,-118,0
    0.5,lift,-119,1
    0.5,wrist,8,0
    1,wrist,6,1
    """
  report = """
    lift (-1/24 mm a tick): 6 samples, 0 uncertain, 2 unhomed
      0.2 s (line 5): home, first visit, placed to within 3 ticks
      0.5 s (line 8): home, gained 4 to 8 ticks (1/6 to 1/3 mm) since 0.2 s
    wrist (1 deg a tick): 3 samples, 0 uncertain, 0 unhomed
      0 s (line 3): home, first visit
      1 s (line 10): home, lost 4 ticks (4 deg) since 0 s

    """
  expect results_of(joints, log, "--exact").report == report
}

test "a switch with no width is refused with its line" with scenarios {
  with_files(wide_arm.replace("switch 10", "switch 0"), counts, () => {
    expect run_command("robot log") == refusal(1, "robot:7: `0` has to be more than 0")
  })
}

const point_arm = """
  joint arm
    encoder 360 ticks/turn
    counter 0..255
    top_speed 60 deg/s
    slack 2 deg
    home 0 deg moving backward
  """

const point_lift = """
  joint lift
    encoder 48 ticks/turn
    counter -128..127
    screw 2 mm
    top_speed 2 mm/s
    slack 3 ticks
    home 5 mm moving forward
  """

test "a row with no count is held, and the next count goes on from the last" with scenarios {
  log = """
    time,joint,count,home
    0.5,arm,220,1
    1.0,arm,240,0
    1.5,arm,,0
    2.0,arm,9,0
    2.5,arm,8,0
    3.0,arm,,0
    3.5,arm,,
    4.0,arm,250,0
    """
  rows = """
    time,joint,ticks,slack,position,unit,status,event
    0.5,arm,0,backward,0.000000,deg,certain,home
    1.0,arm,20,forward,18.000000,deg,certain,
    1.5,arm,20,forward,18.000000,deg,held,no count
    2.0,arm,45,forward,43.000000,deg,certain,
    2.5,arm,44,loose,43.000000,deg,certain,
    3.0,arm,44,loose,43.000000,deg,held,no count
    3.5,arm,44,loose,43.000000,deg,held,no count
    4.0,arm,30,backward,30.000000,deg,certain,

    """
  expect results_of(point_arm, log).rows == rows
}

test "a row with no count repeats its own joint, or shows it as a log begins" with scenarios {
  log = """
    time,joint,count,home
    0,arm,100,1
    0,lift,,1
    0.5,arm,120,0
    0.5,lift,40,0
    1,arm, ,0
    1,lift,30,0
    1.5,arm,125,0
    1.5,lift,,0
    2,lift,37,1
    """
  rows = """
    time,joint,ticks,slack,position,unit,status,event
    0,arm,0,backward,0,deg,certain,home
    0,lift,0,forward,5,mm,unhomed,no count
    0.5,arm,20,forward,18,deg,certain,
    0.5,lift,0,forward,5,mm,unhomed,
    1,arm,20,forward,18,deg,held,no count
    1,lift,-10,backward,113/24,mm,unhomed,
    1.5,arm,25,forward,23,deg,certain,
    1.5,lift,-10,backward,113/24,mm,unhomed,no count
    2,lift,0,forward,5,mm,certain,home

    """
  expect results_of("{point_arm}\n{point_lift}", log, "--exact").rows == rows
}

test "a row with no count neither begins nor ends a press" with scenarios {
  log = """
    time,joint,count,home
    0,arm,100,1
    0.5,arm,,0
    1,arm,100,1
    1.5,arm,125,0
    2,arm,,1
    2.5,arm,97,1
    """
  rows = """
    time,joint,ticks,slack,position,unit,status,event
    0,arm,0,backward,0.000000,deg,certain,home
    0.5,arm,0,backward,0.000000,deg,held,no count
    1,arm,0,backward,0.000000,deg,certain,
    1.5,arm,25,forward,23.000000,deg,certain,
    2,arm,25,forward,23.000000,deg,held,no count
    2.5,arm,0,backward,0.000000,deg,certain,home

    """
  expect results_of(point_arm, log).rows == rows
}

test "a row with no count leaves a joint unhomed or uncertain" with scenarios {
  log = """
    time,joint,count,home
    0,arm,,0
    0.5,arm,110,0
    1,arm,100,1
    1.5,arm,,0
    2,arm,120,0
    9,arm,130,0
    9.5,arm,,1
    10,arm,115,0
    10.5,arm,100,1
    """
  rows = """
    time,joint,ticks,slack,position,unit,status,event
    0,arm,0,backward,0.000000,deg,unhomed,no count
    0.5,arm,0,backward,0.000000,deg,unhomed,
    1,arm,0,backward,0.000000,deg,certain,home
    1.5,arm,0,backward,0.000000,deg,held,no count
    2,arm,20,forward,18.000000,deg,certain,
    9,arm,30,backward,30.000000,deg,uncertain,ambiguous gap
    9.5,arm,30,backward,30.000000,deg,uncertain,no count
    10,arm,15,backward,15.000000,deg,uncertain,
    10.5,arm,0,backward,0.000000,deg,certain,home

    """
  expect results_of(point_arm, log).rows == rows
}

test "the report counts the rows with no count, for a joint that has any" with scenarios {
  log = """
    time,joint,count,home
    0,arm,,0
    0.5,arm,110,0
    1,arm,100,1
    1.5,arm,,0
    2,arm,120,0
    9,arm,130,0
    9.5,arm,,1
    10,arm,115,0
    10.5,arm,100,1
    10.5,lift,7,1
    """
  report = """
    arm (1 deg a tick): 9 samples, 3 uncertain, 2 unhomed, 3 with no count
      1 s (line 4): home, first visit
      9 s (line 7): ambiguous gap
      10.5 s (line 10): home, can't tell what was gained or lost since 1 s
    lift (1/24 mm a tick): 1 sample, 0 uncertain, 0 unhomed
      10.5 s (line 11): home, first visit

    """
  expect results_of("{point_arm}\n{point_lift}", log).report == report
}

test "a wide switch's window covers the whole step since the last count" with scenarios {
  log = """
    time,joint,count,home
    0,arm,103,0
    0.5,arm,99,1
    1,arm,125,0
    1.5,arm,104,0
    2,arm,,1
    2.5,arm,96,1
    """
  report = """
    arm (1 deg a tick): 6 samples, 0 uncertain, 1 unhomed, 1 with no count
      0.5 s (line 3): home, first visit, placed to within 4 ticks
      2.5 s (line 7): home, no ticks gained or lost since 0.5 s, to within 7 ticks

    """
  expect results_of(wide_arm, log).report == report
}

test "a mistake after a row with no count names its line" with scenarios {
  (rows, message) = each(
    ("1,arm,,0\n0.5,arm,110,0", "arm: the time 0.5 is before its last sample's"),
    ("0.5,arm,,0\n1,arm,NaN,0", "the count `NaN` isn't a signed 64-bit whole number"),
  )
  with_files(point_arm, "time,joint,count,home\n0,arm,100,1\n{rows}\n", () => {
    expect run_command("robot log --out out") == refusal(1, "log:4: {message}")
  })
}

// A tick is a degree. It has no slack, and its switch is a point.
const plain_arm = """
  joint arm
    encoder 360 ticks/turn
    counter 0..255
    top_speed 60 deg/s
  """

test "an encoder that counts nothing on the way home is reported" with scenarios {
  log = """
    time,joint,count,home
    0,arm,0,1
    1,arm,50,0
    2,arm,50,0
    3,arm,50,1
    4,arm,60,0
    """
  rows = """
    time,joint,ticks,slack,position,unit,status,event
    0,arm,0,,0.000000,deg,certain,home
    1,arm,50,,50.000000,deg,certain,
    2,arm,50,,50.000000,deg,certain,
    3,arm,0,,0.000000,deg,certain,home
    4,arm,10,,10.000000,deg,certain,

    """
  results = results_of("{plain_arm}\nswitch 2 deg", log)
  expect results.rows == rows
  expect results.has_entry(
    "3 s (line 5): home, gained 48 to 52 ticks (48.000000 to 52.000000 deg) since 0 s"
  )
}

test "so is a belt that skips on the switch" with scenarios {
  log = """
    time,joint,count,home
    0,arm,100,1
    1,arm,50,1
    100,arm,50,1
    101,arm,60,0
    102,arm,51,0
    103,arm,50,1
    """
  report = """
    arm (1 deg a tick): 6 samples, 0 uncertain, 0 unhomed
      0 s (line 2): home, first visit, placed to within 2 ticks
      1 s (line 3): home, lost 48 to 52 ticks (48.000000 to 52.000000 deg) since 0 s
      100 s (line 4): ambiguous gap
      100 s (line 4): home, can't tell what was gained or lost since 1 s, placed to within 2 ticks
      103 s (line 7): home, no ticks gained or lost since 100 s, to within 2 ticks

    """
  expect results_of("{plain_arm}\nswitch 2 deg", log).report == report
}

test "a switch may release late by as much as the whole window, and no more" with scenarios {
  log = """
    time,joint,count,home
    0,arm,101,0
    1,arm,100,1
    2,arm,109,1
    3,arm,110,1
    4,arm,120,0
    """
  rows = """
    time,joint,ticks,slack,position,unit,status,event
    0,arm,0,backward,0.000000,deg,unhomed,
    1,arm,-1,backward,-1.000000,deg,certain,home
    2,arm,8,forward,5.000000,deg,certain,
    3,arm,3,forward,0.000000,deg,certain,home
    4,arm,13,forward,10.000000,deg,certain,

    """
  results = results_of("{plain_arm}\nslack 3 deg\nswitch 2 deg", log)
  expect results.rows == rows
  expect results.has_entry(
    "3 s (line 5): home, gained 6 to 12 ticks (6.000000 to 12.000000 deg) since 1 s"
  )
}

test "a visit with the whole window leaves the slack loose" with scenarios {
  log = """
    time,joint,count,home
    0,arm,100,1
    1,arm,140,0
    2,arm,139,1
    """
  rows = """
    time,joint,ticks,slack,position,unit,status,event
    0,arm,0,backward,0.000000,deg,certain,home
    1,arm,40,forward,37.000000,deg,certain,
    2,arm,3,loose,1.000000,deg,certain,home

    """
  results = results_of("{plain_arm}\nslack 3 deg\nswitch 2 deg", log)
  expect results.rows == rows
  expect results.has_entry(
    "2 s (line 4): home, gained 34 to 44 ticks (34.000000 to 44.000000 deg) since 0 s"
  )
}

test "ditto marks are refused, and take no row with them" with scenarios {
  log = """
    time,joint,count,home,note
    0,arm,0,1,"ok, homed"
    0.5,arm,30,0,"
    1,arm,10,1,"
    1.5,arm,30,0,

    """
  with_files(plain_arm, log, () => {
    expect run_command("robot log --out out") == refusal(1, "log:3: a quote isn't closed")
    expect read_file("out") is none
  })
}

test "so is a quote that the header leaves open" with scenarios {
  with_files(plain_arm, "\ntime,joint,count,home,\"note\n0,arm,0,1,\"\n1,arm,9,0,\n", () => {
    expect run_command("robot log --out out") == refusal(1, "log:2: a quote isn't closed")
  })
}

const cut_short = "this row has no line ending, so it may be cut short"

test "a last count that may be cut short is refused" with scenarios {
  with_files(plain_arm, "time,joint,home,count\n0,arm,1,200\n1,arm,0,240\n2,arm,0,24", () => {
    expect run_command("robot log --out out") == refusal(1, "log:4: {cut_short}")
    expect read_file("out") is none
  })
}

// Each of these times, names and counts is still a valid one if it loses its last byte.
const uncut_logs: List<Text> = [
  "time,joint,home,count\n0.25,arm2,1,200\n1.25,arm2,0,245\n",
  "count,time,home,Joint\r\n200,0.25,1,arm2\r\n245,1.25,0,arm2\r\n",
  "joint,note,count,home, time\narm2,,200,1,0.25\narm2,\"90°\",245,0,1.25\n",
]

test "a log that's cut at any byte gives no row that the whole log doesn't" with scenarios {
  log = uncut_logs[each(0..uncut_logs.size)]
  with_files("{plain_arm}\n{plain_arm.replace("arm", "arm2")}", log, () => {
    rows = run_command("robot log").stdout
    expect rows.count("\n") == 3
    for size in 0..log.size {
      write_file("cut", log.bytes[..size])
      expect rows.starts_with(run_command("robot cut").stdout)
    }
  })
}

test "a row that's cut at any byte is refused as cut short, whatever else is wrong with it"
    with scenarios {
  log = uncut_logs[each(0..uncut_logs.size)]
  with_files("{plain_arm}\n{plain_arm.replace("arm", "arm2")}", log, () => {
    for size in log.find_or_end('\n') + 1..log.size {
      kept = log.bytes[..size]
      write_file("cut", kept)
      outcome = run_command("robot cut --out out")
      line = 1 + kept.count(byte => byte == '\n')
      if kept.ends_with("\n") {
        expect outcome.exit_code == 0
      } else {
        expect outcome == refusal(1, "cut:{line}: {cut_short}")
      }
    }
  })
}

test "a pause that ends on a bounce leaves the joint where it was" with scenarios {
  log = """
    time,joint,count,home
    0,arm,101,0
    1,arm,100,1
    2,arm,93,1
    100,arm,93,0
    101,arm,92,1
    102,arm,120,0
    103,arm,101,0
    104,arm,100,1
    """
  rows = """
    time,joint,ticks,slack,position,unit,status,event
    0,arm,0,,0.000000,deg,unhomed,
    1,arm,-1,,-1.000000,deg,certain,home
    2,arm,-8,,-8.000000,deg,certain,
    100,arm,-8,,-8.000000,deg,uncertain,ambiguous gap
    101,arm,-9,,-9.000000,deg,certain,home
    102,arm,19,,19.000000,deg,certain,
    103,arm,0,,0.000000,deg,certain,
    104,arm,-1,,-1.000000,deg,certain,home

    """
  results = results_of("{plain_arm}\nswitch 10 deg", log)
  expect results.rows == rows
  expect results.has_entry(
    "104 s (line 9): home, no ticks gained or lost since 101 s, to within 9 ticks"
  )
}

test "the visit after such a pause uses the whole window, however late it comes" with scenarios {
  log = """
    time,joint,count,home
    0,arm,100,1
    100,arm,100,0
    101,arm,130,0
    200,arm,120,0
    201,arm,99,0
    202,arm,98,1
    300,arm,97,0
    301,arm,96,1
    """
  report = """
    arm (1 deg a tick): 8 samples, 5 uncertain, 0 unhomed
      0 s (line 2): home, first visit, placed to within 10 ticks
      100 s (line 3): ambiguous gap
      202 s (line 7): home, can't tell what was gained or lost since 0 s, placed to within 10 ticks
      300 s (line 8): ambiguous gap
      301 s (line 9): home, can't tell what was gained or lost since 202 s, placed to within 1 tick

    """
  expect results_of("{plain_arm}\nswitch 10 deg", log).report == report
}

test "a log that has been through pandas, a spreadsheet and Windows is read" with scenarios {
  log = "time,joint,count,home\r\r\n0,arm,200.0,1.0\r\r\n,,,\r\r\n1,arm,240.00,0.0\r\r\n"
    + "1.5,arm,,\r\r\n2,arm,203.0,1"
  rows = """
    time,joint,ticks,slack,position,unit,status,event
    0,arm,0,,0.000000,deg,certain,home
    1,arm,40,,40.000000,deg,certain,
    1.5,arm,40,,40.000000,deg,held,no count
    2,arm,0,,0.000000,deg,certain,home

    """
  results = results_of(plain_arm, log)
  expect results.rows == rows
  expect results.has_entry("2 s (line 6): home, gained 3 ticks (3.000000 deg) since 0 s")
}

test "but a count with a fraction is still refused" with scenarios {
  with_files(plain_arm, "time,joint,count,home\n0,arm,200.0,1\n1,arm,240.5,0\n", () => {
    expect run_command("robot log --out out")
      == refusal(1, "log:3: the count `240.5` isn't a signed 64-bit whole number")
  })
}
