// These tests go from the text of both files to the text of the results. The simulated robot
// shares no code with the program.
import ./builds { Build, Few, Mechanism, Small, convert }

// A robot that keeps to its top speed, and whose encoder may miss ticks or add them.
type Rig {
  build: Build,
  mechanism: Mechanism,
  time: Int = 0,
  count: Int = 0,
  lines: List<Text> = [],
  true_positions: List<Text> = [],
}

// Turns the motor by some ticks away from the switch, and then logs a sample.
fn Rig.move(edit self, ticks: Int, miscount: Int = 0, is_home: Bool = false) {
  forward_ticks = if @build.homes_forward { -ticks } else { ticks }
  before = @mechanism.joint
  @mechanism.turn(forward_ticks * @build.tick())
  travel = if @build.limits_motor { ticks * @build.tick() } else { @mechanism.joint - before }
  distance = travel.abs() + miscount.abs() * @build.tick()
  @time += (1000 * distance).ceil_div(@build.grains_per_second())
  @count += forward_ticks * @build.count_sign() + miscount
  @lines.push(@build.log_line("j", @time, @count, is_home))
  @true_positions.push(@build.fraction_text(@build.home_grains() + @mechanism.joint))
}

// Goes out from home, wanders, and comes back in the homing direction.
fn Rig.round_trip(edit self, moves: [Small], miscount: Int) {
  var out = 0
  for ticks in moves {
    @move(ticks - 6)
    out += ticks - 6
  }

  @move(0, miscount)
  while out * @build.tick() <= @build.slack_grains() {
    @move(1)
    out += 1
  }

  for left in reverse 0..out { @move(-1, is_home: left == 0) }
}

fn Build.rig(self) -> Rig {
  var rig = Rig { build: self, mechanism: @homed_mechanism() }
  rig.move(0, is_home: true)
  rig
}

test "a position that's marked certain is where the robot really was" (
  build: Build,
  trips: List<List<Small>>,
) {
  var rig = build.rig()
  for trip in trips { rig.round_trip(trip, 0) }
  (rows, report) = convert(build.description("j"), rig.lines)
  for index, row in rows {
    cells = row.split(',').list()
    expect cells[6] == "uncertain" or cells[4] == rig.true_positions[index]
  }

  expect not report.contains("too fast")
  expect not report.contains("home, gained") and not report.contains("home, lost")
}

test "the ticks that an encoder really gained or lost are reported" (
  small_build: Build,
  trip: List<Small>,
  ticks: Few,
  is_gain: Bool,
) {
  // This counter is large enough, and the slack small enough, for no step to be ambiguous.
  build = Build {
    ..small_build,
    extra_size: 12,
    slack: if small_build.is_worn { small_build.slack / 4 } else { small_build.slack },
  }

  var rig = build.rig()
  rig.round_trip(trip, if is_gain { ticks } else { -ticks })
  (_, report) = convert(build.description("j"), rig.lines)
  expect report.contains("home, {if is_gain { "gained" } else { "lost" }} {ticks} tick")
}

// Changes one byte of the text, or cuts it off there.
fn damaged(text: [u8], position: u16, new_byte: u8?) -> Text {
  var bytes = copy text
  index = Int(position) % bytes.size
  if new_byte is some(byte) { bytes[index] = byte } else { bytes.truncate(index) }
  bytes.utf8_lossy()
}

const example_robot: [u8] = embed "../example/robot.txt"
const example_log: [u8] = embed "../example/counts.csv"

test "a damaged file is converted, or refused with a line" (position: u16, new_byte: u8?) {
  for (description, log) in [
    (damaged(example_robot, position, new_byte), example_log.utf8_lossy()),
    (example_robot.utf8_lossy(), damaged(example_log, position, new_byte)),
  ] {
    lines = log.lines().map(line => "{line}")
    _ = convert([description], lines.last_items(max(lines.size - 1, 0))) catch mistake {
      expect mistake.line >= 1
    }
  }
}

test "the largest numbers are exact, and a count beyond them is refused" {
  description = """
    joint j
    encoder 1 ticks/turn
    counter -9223372036854775808..9223372036854775807
    screw 1e18 mm
    top_speed 6e10 motor_rpm
    home 1e30 mm
    """
  lines: List<Text> = ["-9e9,j,9223372036854775807,1", "0,j,-223372036854775809,0"]
  expect convert([description], lines).0[1]
    == "0,j,9000000000000000000,,9000001000000000000000000000000000000,mm,certain,\n"
  expect convert([description], lines + ["1e9,j,776627963145224191,0"]) fails Mistake {
    line: 4,
    message: "j: the unwrapped count doesn't fit in 64 bits",
  }
}
