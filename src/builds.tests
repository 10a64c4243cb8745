// Drawn joints, and the plain mechanics that the model and the simulated robot share. None of that
// uses the program's arithmetic.
import ./conversion { Conversion }
import ./positions { Notation }
import ./robot

pub type Few = Int where 1 <= it <= 4
pub type Small = Int where 0 <= it <= 12
pub type SmallSigned = Int where -6 <= it <= 6
pub type Speed = Int where 1 <= it <= 256
pub type Width = Int where 1 <= it <= 48  // of a switch, in quarters of a tick

pub data Pair { is_belt: Bool, driving: Few, driven: Few }
pub type Pairs = List<Pair> where it.size <= 3

// A pitch is in halves of a millimeter.
pub type Output = rotary | screw(pitch: Few, starts: Few) | linear_belt(teeth: Few, pitch: Few)

// The speed and the slack are drawn by the tick, so that they matter whatever the gearing is. If
// they're written for the joint, they're rounded up to three places, and seldom come to whole
// ticks.
pub data Build {
  ticks_per_turn: Few,
  pairs: Pairs,
  output: Output,
  first_count: SmallSigned,
  extra_size: Small,
  is_reversed: Bool,
  speed: Speed,  // in quarters of a tick each second
  limits_motor: Bool,
  slack: Small,  // in quarters of a tick, or in eight times that if the drive is worn
  is_worn: Bool,
  has_slack_in_ticks: Bool,
  home: i16,  // in thousandths of the joint's unit
  homes_forward: Bool,
}

pub fn Build.counter_size(self) -> Int { 4 + 3 * @extra_size }

pub fn Build.unit(self) -> Str {
  if @output is :rotary { "deg" } else { "mm" }
}

pub fn Build.count_sign(self) -> Int {
  if @is_reversed { -1 } else { 1 }
}

// The tests measure in grains, of which there are this many in a thousandth of the joint's unit.
pub fn Build.thousandth(self) -> Int {
  var grains = 8 * @ticks_per_turn
  for pair in @pairs { grains *= pair.driven }
  grains
}

pub fn Build.tick(self) -> Int {
  var grains = 8 * match @output {
    :rotary => 360_000
    :screw(pitch, starts) => 500 * pitch * starts
    :linear_belt(teeth, pitch) => 500 * pitch * teeth
  }

  for pair in @pairs { grains *= pair.driving }
  grains
}

pub fn Build.grains_per_second(self) -> Int {
  grains = @speed * @tick() / 4
  if @limits_motor { grains } else { grains.round_up(@thousandth()) }
}

pub fn Build.slack_grains(self) -> Int {
  grains = @slack * (if @is_worn { 8 } else { 1 }) * @tick() / 4
  if @has_slack_in_ticks { grains } else { grains.round_up(@thousandth()) }
}

fn three_places(thousandths: Int) -> Text {
  sign = if thousandths < 0 { "-" } else { "" }
  "{sign}{thousandths.abs() / 1000}.{(thousandths.abs() % 1000).zero_pad(3)}"
}

fn Build.stages(self) -> List<Text> {
  pairs = @pairs.map(pair => if pair.is_belt {
    "belt {three_places(12_250 * pair.driving)}:{three_places(12_250 * pair.driven)}"
  } else {
    "gear {11 * pair.driving}:{11 * pair.driven}"
  })

  match @output {
    :rotary => pairs
    :screw(pitch, 1) => pairs + ["screw {three_places(500 * pitch)} mm"]
    :screw(pitch, starts) => pairs + ["screw {three_places(500 * pitch)} mm {starts} starts"]
    :linear_belt(teeth, pitch) =>
      pairs + ["linear_belt {teeth} teeth {three_places(500 * pitch)} mm"]
  }
}

// Returns the lines that describe this joint.
pub fn Build.description(self, name: Str) -> List<Text> {
  last_count = @first_count + @counter_size() - 1
  speed = if @limits_motor {
    "{three_places(15_000 * @speed / @ticks_per_turn)} motor_rpm"
  } else {
    "{three_places(@grains_per_second() / @thousandth())} {@unit()}/s"
  }

  slack = if @has_slack_in_ticks {
    "{three_places(1000 * @slack_grains() / @tick())} ticks"
  } else {
    "{three_places(@slack_grains() / @thousandth())} {@unit()}"
  }

  settings: List<Text> = [
    "joint {name}",
    "encoder {@ticks_per_turn} ticks/turn",
    "counter {@first_count}..{last_count}{if @is_reversed { " reversed" } else { "" }}",
    "top_speed {speed}",
    "slack {slack}",
    "home {three_places(@home)} {@unit()} moving {if @homes_forward { "forward" } else { "backward" }}",
  ]

  settings + @stages()
}

pub fn Build.width_grains(self, width: Width) -> Int {
  (width * @tick() / 4).round_up(@thousandth())
}

// Returns the line that gives the switch its width, if it has one.
pub fn Build.switch_lines(self, width: Width?) -> List<Text> {
  grains = @width_grains(width else return [])
  ["switch {three_places(grains / @thousandth())} {@unit()}"]
}

// Returns the switch's edges in grains from home, the lower first.
pub fn Build.edges(self, width: Width) -> (Int, Int) {
  if @homes_forward { (0, @width_grains(width)) } else { (-@width_grains(width), 0) }
}

// Writes a distance as `--exact` does.
pub fn Build.fraction_text(self, grains: Int) -> Text {
  per_unit = 1000 * @thousandth()
  common = grains.abs().gcd(per_unit)
  if common == per_unit { "{grains / common}" } else { "{grains / common}/{per_unit / common}" }
}

// Reads a distance that `--exact` wrote, in grains.
pub fn Build.read_fraction(self, text: Str) -> Int {
  (top, bottom) = text.cut('/')
  (some(numerator), some(denominator)) =
    (top.to_int(), (bottom else "1").to_int()) else panic("this isn't a fraction")
  grains = numerator * (1000 * @thousandth() / denominator)
  expect @fraction_text(grains) == text
  grains
}

pub fn Build.home_grains(self) -> Int { @home * @thousandth() }

pub fn Build.log_line(self, name: Str, milliseconds: Int, total_count: Int, is_home: Bool) -> Text {
  count = @first_count + total_count.floor_mod(@counter_size())
  "{milliseconds}e-3,{name},{count},{if is_home { 1 } else { 0 }}"
}

// The motor pushes the joint from behind, or pulls it from the far side of the slack. Both are in
// grains from home.
pub data Mechanism { slack: Int, motor: Int, joint: Int }

pub fn Mechanism.turn(edit self, grains: Int) {
  @motor += grains
  if @joint < @motor { @joint = @motor }
  if @joint > @motor + @slack { @joint = @motor + @slack }
}

pub fn Mechanism.side(self) -> Str {
  if @slack == 0 { return "" }
  if @joint == @motor { return "forward" }
  if @joint == @motor + @slack { "backward" } else { "loose" }
}

pub fn Build.homed_mechanism(self) -> Mechanism {
  slack = @slack_grains()
  Mechanism { slack, motor: if @homes_forward { 0 } else { -slack }, joint: 0 }
}

// Runs the program on a description, and on the lines under a log's header. Returns the position
// log's rows, and the report.
pub fn convert(
  description: [Text],
  lines: [Text],
  notation: Notation = :exact,
) -> (List<Text>, Text) {
  var conversion = Conversion(robot.read_joints(description.join("\n")), notation)
  var rows = List<Text>()
  _ = conversion.add_line("time,joint,count,home\n")
  for line in lines {
    if conversion.add_line("{line}\n") is some(row) { rows.push(row) }
  }

  conversion.end()
  (rows, conversion.report())
}
