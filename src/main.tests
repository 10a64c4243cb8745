// These tests run the real main on a simulated machine. Those here are about the command's files
// and options, and those in runs/ each take one subject.
import server/scenarios { CommandResult, check_all_or_nothing, read_file, run_command, write_file }

pub fn with_files(robot_text: Str, log: Str, scene: fn()) {
  scenarios.run(main, autostart: false, files: [("robot", robot_text), ("log", log)], scene)
}

pub fn refusal(exit_code: Int, message: Str) -> CommandResult {
  CommandResult { exit_code, stderr: "unwind: {message}\n" }
}

pub data Results { rows: Text = "", report: Text = "" }

pub fn Results.has_entry(self, entry: Str) -> Bool { @report.contains("\n  {entry}\n") }

// Returns the position log and the report. The run has to succeed, and to give the same results
// whether it prints the position log or saves it.
pub fn results_of(robot_text: Str, log: Str, options: Str = "") -> Results {
  var results = Results {}
  with_files(robot_text, log, () => {
    printed = run_command("robot log {options}")
    expect printed.exit_code == 0
    expect run_command("robot log --out out {options}") == CommandResult { stdout: printed.stderr }
    expect read_file("out") == printed.stdout
    results = Results { rows: printed.stdout, report: printed.stderr }
  })

  results
}

// Returns how a run ends that has to leave its inputs as they were, and save nothing.
pub fn refusal_of(robot_text: Str, log: Str, options: Str = "--out out") -> CommandResult {
  var outcome = CommandResult {}
  with_files(robot_text, log, () => {
    outcome = run_command("robot log {options}")
    expect read_file("robot") == robot_text and read_file("log") == log
    expect read_file("out") is none
  })

  outcome
}

// The arm's tick is 1/3 of a degree, and it can move by 90 ticks a second and 3 of slack.
const description = """
  joint arm
    encoder 360 ticks/turn
    counter 0..255
    gear 10:30
    top_speed 30 deg/s
    slack 1 deg
    home 10 deg
  joint lift
    encoder 100 ticks/turn
    counter -128..127 reversed
    screw 2 mm
    top_speed 60 motor_rpm
  """

const counts = """
  time,joint,count,home
  0,arm,250,1
  0,lift,127,0
  1,arm,10,0
  1,lift,-127,0
  2,arm,248,1
  9,arm,20,0
  10,arm,19,0
  11,arm,250,1
  """

const position_log = """
  time,joint,ticks,slack,position,unit,status,event
  0,arm,0,backward,10.000000,deg,certain,home
  0,lift,0,,0.000000,mm,unhomed,
  1,arm,16,forward,14.333333,deg,certain,
  1,lift,2,,-0.040000,mm,unhomed,
  2,arm,0,backward,10.000000,deg,certain,home
  9,arm,-228,backward,-66.000000,deg,uncertain,ambiguous gap
  10,arm,-229,backward,-66.333333,deg,uncertain,
  11,arm,0,backward,10.000000,deg,certain,home

  """

const report_text = """
  arm (1/3 deg a tick): 6 samples, 2 uncertain, 0 unhomed
    0 s (line 2): home, first visit
    2 s (line 6): home, lost 2 ticks (0.666667 deg) since 0 s
    9 s (line 7): ambiguous gap
    11 s (line 9): home, can't tell what was gained or lost since 2 s
  lift (-1/50 mm a tick): 2 samples, 0 uncertain, 2 unhomed

  """

fn with_tool(scene: fn()) { with_files(description, counts, scene) }

test "the position log is printed or saved, apart from the report" with scenarios {
  with_tool(() => {
    expect run_command("robot log") == CommandResult { stdout: position_log, stderr: report_text }
    expect run_command("robot log --out out") == CommandResult { stdout: report_text }
    expect read_file("out") == position_log
  })
}

test "--exact writes fractions" with scenarios {
  with_tool(() => {
    exact = run_command("robot log --exact")
    expect exact.stdout.contains("\n1,arm,16,forward,43/3,deg,")
    expect exact.stderr.contains("lost 2 ticks (2/3 deg)")
  })
}

test "--exact carries counts through a linear belt and a screw with several starts" with scenarios {
  joints = """
    joint x
      encoder 400 ticks/turn
      counter -128..127 reversed
      gear 10:30
      linear_belt 20 teeth 2 mm
      top_speed 10 mm/s

    joint z  # the lift
      encoder 48 ticks/turn
      counter 0..255
      screw 2 mm 4 starts
      top_speed 150 motor_rpm
      slack 2 ticks
      home 5 mm moving forward
    """
  log = """
    time,joint,count,home
    0,x,120,1
    0,z,10,1
    0.25,x,-116,0
    0.5,x,100,0
    0.25,z,250,0
    0.5,z,251,0
    """
  rows = """
    time,joint,ticks,slack,position,unit,status,event
    0,x,0,,0,mm,certain,home
    0,z,0,forward,5,mm,certain,home
    0.25,x,20,,-2/3,mm,certain,
    0.5,x,-20,,2/3,mm,certain,
    0.25,z,-16,backward,8/3,mm,certain,
    0.5,z,-15,loose,8/3,mm,certain,

    """
  results = results_of(joints, log, "--exact")
  expect results.rows == rows
  expect results.report.starts_with("x (-1/30 mm a tick): 3 samples")
}

test "the report has every visit, and the first doubt of each stretch" with scenarios {
  with_tool(() => {
    rows = ["0,0,1", "1,5,0", "2,0,1", "3,5,0", "4,1,1", "4,9,0", "9,9,0", "10,1,1", "20,1,1"]
    write_file("log", "joint,time,count,home\n" + rows.map(row => "lift,{row}\n").join(""))
    expect run_command("robot log -o out").stdout == """
      arm (1/3 deg a tick): 0 samples, 0 uncertain, 0 unhomed
      lift (-1/50 mm a tick): 9 samples, 2 uncertain, 0 unhomed
        0 s (line 2): home, first visit
        2 s (line 4): home, no ticks gained or lost since 0 s
        4 s (line 6): home, gained 1 tick (0.020000 mm) since 2 s
        4 s (line 7): too fast
        10 s (line 9): home, can't tell what was gained or lost since 4 s
        20 s (line 10): ambiguous gap
        20 s (line 10): home, can't tell what was gained or lost since 10 s

      """
  })
}

test "a mistake in the log names its line, and leaves the old output" with scenarios {
  with_tool(() => {
    write_file("out", "old")
    for (row, message) in [
      ("12,leg,0,0", "the robot has no joint named `leg`"),
      ("12,arm,256,0", "arm: the count 256 is outside its counter, 0..255"),
      ("10.9,arm,0,0", "arm: the time 10.9 is before its last sample's"),
      ("12,leg,,0", "the robot has no joint named `leg`"),
      ("10.9,arm,,0", "arm: the time 10.9 is before its last sample's"),
    ] {
      write_file("bad", "{counts}\n{row}")
      expect run_command("robot bad -o out") == refusal(1, "bad:10: {message}")
      expect read_file("out") == "old"
    }
  })
}

test "lines are counted as an editor counts them" with scenarios {
  with_tool(() => {
    start = "\u{feff}time,joint,count,home,note\r\n\r\n0,arm,0,1,\"a, b\"\r\n\r\n \r\n"
    write_file("log", start + "9,arm,0,0,\r\n")
    expect run_command("robot log").stderr
      .contains("\n  0 s (line 3): home, first visit\n  9 s (line 6): ambiguous gap\n")
    write_file("log", start + "9,leg,0,0,\r\n")
    expect run_command("robot log -o out")
      == refusal(1, "log:6: the robot has no joint named `leg`")
    expect read_file("out") is none
  })
}

test "a description that isn't UTF-8 is refused with its line" with scenarios {
  with_tool(() => {
    write_file("latin1", concat(["joint arm\n\n# up to 90", [0xb0], "\n"]))
    expect run_command("latin1 log") == refusal(1, "latin1:3: this line isn't UTF-8 text")
  })
}

test "files that can't be used are refused" with scenarios {
  with_tool(() => {
    write_file("empty", "")
    expect run_command("empty log") == refusal(1, "empty:1: expected `joint NAME`")
    expect run_command("robot x") == refusal(2, "x: no such file or folder")
    expect run_command("robot log -o ./log") == refusal(2, "--out would replace an input")
    expect run_command("robot log -o robot") == refusal(2, "--out would replace an input")
  })
}

test "an --out that names the log leaves it as it was" with scenarios {
  expect refusal_of(description, counts, "--out ./log")
    == refusal(2, "--out would replace an input")
}

test "a count outside its counter is refused, and the rows above it aren't saved" with scenarios {
  expect refusal_of(description, "time,joint,count,home\n0,arm,250,1\n1,arm,256,0\n")
    == refusal(1, "log:3: arm: the count 256 is outside its counter, 0..255")
}

test "a stage after a screw is refused, and nothing is saved" with scenarios {
  joints = """
    joint lift
      encoder 48 ticks/turn
      counter 0..255
      screw 2 mm
      gear 1:2
      top_speed 2 mm/s
    """
  expect refusal_of(joints, "time,joint,count,home\n0,lift,0,1\n")
    == refusal(1, "robot:5: no stage can follow a screw or a linear belt")
}

test "whatever fails, the saved log is the old one or the new one" with scenarios {
  with_tool(() => {
    write_file("out", "old")
    check_all_or_nothing("robot log -o out")
  })
}
