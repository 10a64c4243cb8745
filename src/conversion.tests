// These tests go from the text of both files to the text of the results. The model and the
// simulated robot share no code with the program.
import ./robot

type Few = Int where 1 <= it <= 4
type Small = Int where 0 <= it <= 12

// The motor's turn is 360 degrees, or 360 mm on a screw. The top speed is in turns a second, and
// the slack and home are in eighths of a turn, so they seldom come to whole ticks.
data Build {
  ticks_per_turn: Few,
  driving: Few,
  driven: Few,
  has_screw: Bool,
  low: Small,
  extra_size: Small,
  is_reversed: Bool,
  speed: Few,
  slack: Small,
  home: Small,
  homes_forward: Bool,
}

fn Build.first_count(self) -> Int { @low - 6 }
fn Build.counter_size(self) -> Int { 4 + 3 * @extra_size }

fn Build.unit(self) -> Str {
  if @has_screw { "mm" } else { "deg" }
}

// The tests measure in grains, of which there are this many in an eighth of a turn.
fn Build.eighth(self) -> Int { @ticks_per_turn * @driven }
fn Build.tick(self) -> Int { 8 * @driving }

fn Build.count_sign(self) -> Int {
  if @is_reversed { -1 } else { 1 }
}

fn Build.slack_grains(self) -> Int { @slack * @eighth() }

fn Build.position_text(self, grains_from_home: Int) -> Text {
  numerator = 45 * (grains_from_home + @home * @eighth())
  common = numerator.abs().gcd(@eighth())
  if common == @eighth() {
    "{numerator / common}"
  } else {
    "{numerator / common}/{@eighth() / common}"
  }
}

fn Build.description(self) -> Text {
  """
    joint j
    encoder {@ticks_per_turn} ticks/turn
    counter {@first_count()}..{@first_count() + @counter_size() - 1} {if @is_reversed { "reversed" } else { "" }}
    gear {@driving}:{@driven}
    {if @has_screw { "screw 180 mm 2 starts" } else { "" }}
    top_speed {360 * @speed} {@unit()}/s
    slack {45 * @slack} {@unit()}
    home {45 * @home} {@unit()} moving {if @homes_forward { "forward" } else { "backward" }}
    """
}

// A sample, whose time is in eighths of a second.
fn Build.log_line(self, time: Int, total_count: Int, is_home: Bool) -> Text {
  count = @first_count() + total_count.floor_mod(@counter_size())
  "{time * 125}e-3,j,{count},{if is_home { 1 } else { 0 }}"
}

// Returns the position log's rows, and the report.
fn convert(description: Str, lines: [Text]) -> (List<Text>, Text) {
  var conversion = Conversion(robot.read_joints(description), :exact), rows = List<Text>()
  _ = conversion.add_line("time,joint,count,home")
  for line in lines {
    if conversion.add_line(line) is some(row) { rows.push(row) }
  }

  conversion.end()
  (rows, conversion.report())
}

// The motor pushes the joint from behind, or pulls it from the far side of the slack. Both are in
// grains from home.
type Mechanism { slack: Int, motor: Int, joint: Int }

fn Mechanism.turn(edit self, grains: Int) {
  @motor += grains
  if @joint < @motor { @joint = @motor }
  if @joint > @motor + @slack { @joint = @motor + @slack }
}

fn Mechanism.side(self) -> Str {
  if @slack == 0 { return "" }
  if @joint == @motor { return "forward" }
  if @joint == @motor + @slack { "backward" } else { "loose" }
}

fn Build.homed_mechanism(self) -> Mechanism {
  slack = @slack_grains()
  Mechanism { slack, motor: if @homes_forward { 0 } else { -slack }, joint: 0 }
}

data Entry { wait: Small, change: Small, is_home: Bool }

test "any log gives the rows that a plain model does" (build: Build, entries: List<Entry>) {
  size = build.counter_size()
  tick = build.tick() * build.count_sign()
  homed = build.homed_mechanism()
  var lines = List<Text>(), expected = List<Text>(), mechanism = copy homed
  var time = 0, count = 0, status = "unhomed", was_home = false
  for index, entry in entries {
    next_count = (count + entry.change - 6).floor_mod(size)
    var events = List<Text>()
    if index > 0 {
      // A motor that's about to tick gets its first tick for next to nothing.
      allowed = build.speed * entry.wait * build.eighth() + homed.slack
      moves = List
        .filled_by(201, wraps => next_count - count + (wraps - 100) * size)
        .filter(move => (move.abs() - 1) * build.tick() < allowed)
      if moves is [only] {
        mechanism.turn(only * tick)
      } else {
        mechanism.motor += (next_count - count) * tick
        mechanism.joint = mechanism.motor - homed.motor
        events.push(if moves.is_empty() { "too fast" } else { "ambiguous gap" })
        status = "uncertain"
      }
    }

    if entry.is_home and (not was_home or not events.is_empty()) {
      // Shift by whole ticks to be nearest home. A tie goes to the count that's further from 0.
      gap = mechanism.joint - mechanism.motor
      motor = List
          .filled_by(101, ticks => homed.motor + (ticks - 50) * tick)
          .min_by(place => ((place + gap).abs(), -(place - homed.motor).abs()))
        else panic("the list isn't empty")
      mechanism = Mechanism { slack: homed.slack, motor, joint: motor + gap }
      events.push("home")
      status = "certain"
    }

    (time, count, was_home) = (time + entry.wait, next_count, entry.is_home)
    lines.push(build.log_line(time, count, entry.is_home))
    ticks = (mechanism.motor - homed.motor) / tick
    place = "{ticks},{mechanism.side()},{build.position_text(mechanism.joint)},{build.unit()}"
    expected.push("{time * 125}e-3,j,{place},{status},{events.join(" then ")}\n")
  }

  expect convert(build.description(), lines).0 == expected
}

// A robot that keeps to its top speed, and whose encoder may miss ticks or add them.
type Rig {
  build: Build,
  mechanism: Mechanism,
  time: Int = 0,
  count: Int = 0,
  lines: List<Text> = [],
  true_positions: List<Text> = [],
}

// Turns the motor by some ticks away from the switch, and then logs a sample.
fn Rig.move(edit self, ticks: Int, miscount: Int = 0, is_home: Bool = false) {
  forward_ticks = if @build.homes_forward { -ticks } else { ticks }
  before = @mechanism.joint
  @mechanism.turn(forward_ticks * @build.tick())
  distance = (@mechanism.joint - before).abs() + miscount.abs() * @build.tick()
  @time += distance.ceil_div(@build.speed * @build.eighth())
  @count += forward_ticks * @build.count_sign() + miscount
  @lines.push(@build.log_line(@time, @count, is_home))
  @true_positions.push(@build.position_text(@mechanism.joint))
}

// Goes out from home, wanders, and comes back in the homing direction.
fn Rig.round_trip(edit self, moves: [Small], miscount: Int) {
  var out = 0
  for ticks in moves {
    @move(ticks - 6)
    out += ticks - 6
  }

  @move(0, miscount)
  while out * @build.tick() <= @build.slack_grains() {
    @move(1)
    out += 1
  }

  for left in reverse 0..out { @move(-1, is_home: left == 0) }
}

fn Build.rig(self) -> Rig {
  var rig = Rig { build: self, mechanism: @homed_mechanism() }
  rig.move(0, is_home: true)
  rig
}

test "a position that's marked certain is where the robot really was" (
  build: Build,
  trips: List<List<Small>>,
) {
  var rig = build.rig()
  for trip in trips { rig.round_trip(trip, 0) }
  (rows, report) = convert(build.description(), rig.lines)
  for index, row in rows {
    cells = row.split(',').list()
    expect cells[6] == "uncertain" or cells[4] == rig.true_positions[index]
  }

  expect not report.contains("too fast")
  expect not report.contains("home, gained") and not report.contains("home, lost")
}

test "the ticks that an encoder really gained or lost are reported" (
  small_build: Build,
  trip: List<Small>,
  ticks: Few,
  is_gain: Bool,
) {
  // This counter is large enough, and the joint slow enough, for no step to be ambiguous.
  build = Build { ..small_build, extra_size: 12, speed: 1, slack: small_build.slack / 4 }
  var rig = build.rig()
  rig.round_trip(trip, if is_gain { ticks } else { -ticks })
  (_, report) = convert(build.description(), rig.lines)
  expect report.contains("home, {if is_gain { "gained" } else { "lost" }} {ticks} tick")
}

// Changes one byte of the text, or cuts it off there.
fn damaged(text: [u8], position: u16, new_byte: u8?) -> Text {
  var bytes = copy text
  index = Int(position) % bytes.size
  if new_byte is some(byte) { bytes[index] = byte } else { bytes.truncate(index) }
  bytes.utf8_lossy()
}

const example_robot: [u8] = embed "../example/robot.txt"
const example_log: [u8] = embed "../example/counts.csv"

test "a damaged file is converted, or refused with a line" (position: u16, new_byte: u8?) {
  for (description, log) in [
    (damaged(example_robot, position, new_byte), example_log.utf8_lossy()),
    (example_robot.utf8_lossy(), damaged(example_log, position, new_byte)),
  ] {
    lines = log.lines().map(line => "{line}")
    _ = convert(description, lines.last_items(max(lines.size - 1, 0))) catch mistake {
      expect mistake.line >= 1
    }
  }
}

test "the largest numbers are exact, and a count beyond them is refused" {
  description = """
    joint j
    encoder 1 ticks/turn
    counter -9223372036854775808..9223372036854775807
    screw 1e18 mm
    top_speed 6e10 motor_rpm
    home 1e30 mm
    """
  lines: List<Text> = ["-9e9,j,9223372036854775807,1", "0,j,-223372036854775809,0"]
  expect convert(description, lines).0[1]
    == "0,j,9000000000000000000,,9000001000000000000000000000000000000,mm,certain,\n"
  expect convert(description, lines + ["1e9,j,776627963145224191,0"]) fails Mistake {
    line: 4,
    message: "j: the unwrapped count doesn't fit in 64 bits",
  }
}
