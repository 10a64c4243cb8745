// A simulated robot that keeps to its top speed, and whose encoder may miss ticks or add them.
import ./builds { Build, Few, Mechanism, Small, convert }

type Eighths = Int where 0 <= it <= 7

// The motor starts `phase` eighths of the way through a tick. It stops on any eighth of a tick,
// unless it `moves_whole_ticks`.
data Setup { build: Build, phase: Eighths, moves_whole_ticks: Bool }

// A move of up to six ticks either way.
data Move { ticks: Small, eighths: Eighths }

// Where the robot really was at a sample: the ticks that had passed, and the joint's position.
data Truth { ticks: Int, grains: Int }

type Rig {
  build: Build,
  phase: Eighths,
  stride: Int,  // the motor's shortest move, in grains
  mechanism: Mechanism,
  milliseconds: Int = 0,
  miscount: Int = 0,
  has_split_a_tick: Bool = false,
  lines: List<Text> = [],
  truths: List<Truth> = [],
}

// The rig starts at home, as if it had just homed.
fn Rig.new(setup: Setup) -> Rig {
  build = setup.build
  stride = build.tick() / if setup.moves_whole_ticks { 1 } else { 8 }
  var rig = Rig { build, phase: setup.phase, stride, mechanism: build.homed_mechanism() }
  rig.move(0, is_home: true)
  rig
}

// This is 1 if moving forward is against the homing direction, and otherwise -1.
fn Rig.outward(self) -> Int {
  if @build.homes_forward { -1 } else { 1 }
}

fn Rig.turned(self) -> Int { @mechanism.motor - @build.homed_mechanism().motor }

// Turns the motor outward by some grains as fast as it may, and then logs a sample.
fn Rig.move(edit self, grains: Int, miscount: Int = 0, is_home: Bool = false) {
  (before, tick) = (@mechanism.joint, @build.tick())
  @mechanism.turn(grains * @outward())
  travel = if @build.limits_motor { grains } else { @mechanism.joint - before }
  @milliseconds += (1000 * (travel.abs() + miscount.abs() * tick)).ceil_div(
    @build.grains_per_second()
  )
  @miscount += miscount
  if grains % tick != 0 { @has_split_a_tick = true }
  ticks = (@turned() * @build.count_sign() + @phase * tick / 8).floor_div(tick)
  @lines.push(@build.log_line("j", @milliseconds, ticks + @miscount, is_home))
  @truths.push(Truth { ticks, grains: @build.home_grains() + @mechanism.joint })
}

fn Rig.wander(edit self, moves: [Move]) {
  for move in moves {
    grains = min(8 * (move.ticks - 6) + move.eighths, 48) * @build.tick() / 8
    @move(grains - grains.floor_mod(@stride))
  }
}

// Turns by some grains, up to a tick at a time.
fn Rig.creep(edit self, grains: Int, ends_at_home: Bool) {
  most = max(@stride, @build.tick() * 7 / 8)
  var left = grains
  while left != 0 {
    step = left.clamp(-most, most)
    left -= step
    @move(step, is_home: ends_at_home and left == 0)
  }
}

// Backs off until the counts show that the slack has been crossed, and comes back to the switch.
fn Rig.home(edit self) {
  clear = (@mechanism.slack + 1).round_up(@stride) + @build.tick() - @stride
  @move(0)
  @creep(max(clear - @turned() * @outward(), 0), ends_at_home: false)
  @creep(-@turned() * @outward(), ends_at_home: true)
}

// Comes to the switch from the side that the joint is on, which may be the far one.
fn Rig.reach_switch(edit self) {
  @move(0)
  if @mechanism.joint == 0 { return @move(0, is_home: true) }
  motor = if @mechanism.joint > 0 { -@mechanism.slack } else { 0 }
  @creep((motor - @mechanism.motor) * @outward(), ends_at_home: true)
}

// The logger stops for long enough to leave an ambiguous gap.
fn Rig.pause(edit self) { @milliseconds += 1_000_000 }

// What was logged so far is thrown away.
fn Rig.restart_log(edit self) { (@lines, @truths) = ([], []) }

// A row that's marked certain has the true count. Its position is less than a tick from the true
// one, and is exactly that if the motor only ever stopped on whole ticks. Both may be off by
// `guessed_ticks` more. Returns the report.
fn Rig.check_rows(self, guessed_ticks: Int = 0) -> Text {
  (rows, report) = convert(@build.description("j"), @lines)
  for index, row in rows {
    cells = row.split(',').list()
    if cells[6] != "certain" { continue }
    ticks = cells[2].to_int() else panic("a count is a whole number")
    expect (ticks - @truths[index].ticks).abs() <= guessed_ticks
    error = (@build.read_fraction(cells[4]) - @truths[index].grains).abs()
    expect error < if @has_split_a_tick { (1 + guessed_ticks) * @build.tick() } else { 1 }
  }

  report
}

// This has a large enough counter, and little enough slack, for no step to be ambiguous.
fn Setup.without_gaps(self) -> Setup {
  slack = if @build.is_worn { @build.slack / 4 } else { @build.slack }
  Setup { ..self, build: Build { ..@build, extra_size: 12, slack } }
}

test "a position that's marked certain is where the robot really was" (
  setup: Setup,
  trips: List<List<Move>>,
) {
  var rig = Rig(setup)
  for trip in trips {
    rig.wander(trip)
    rig.home()
  }

  report = rig.check_rows()
  expect not report.contains("too fast")
  expect not report.contains("home, gained") and not report.contains("home, lost")
}

test "a sound encoder gains and loses nothing, from whichever side it reaches home" (
  setup: Setup,
  trips: List<List<Move>>,
) {
  var rig = Rig(setup.without_gaps())
  for trip in trips {
    rig.wander(trip)
    rig.reach_switch()
  }

  report = rig.check_rows()
  expect report.contains(" 0 uncertain, 0 unhomed")
  expect report.count("home, no ticks gained or lost") == trips.size
}

test "a joint that's seen to reach the switch is placed truly, however the log lost track of it" (
  setup: Setup,
  is_on_far_side: Bool,
  ticks_away: Few,
  is_new_log: Bool,
  detour: List<Move>?,
  after: List<Move>,
) {
  var rig = Rig(setup.without_gaps())
  (tick, slack) = (rig.build.tick(), rig.mechanism.slack)

  // The joint is already on its way to the switch when the log loses track of it.
  side = if is_on_far_side { -1 } else { 1 }
  rig.creep(side * 12 * tick, ends_at_home: false)
  while rig.mechanism.joint.abs() >= (ticks_away + 1) * tick { rig.move(-side * tick) }
  if is_new_log { rig.restart_log() } else { rig.pause() }
  rig.move(0)
  rig.wander(detour else [])

  // The counts can't show which way a joint came if it came by less than a tick.
  while rig.mechanism.joint.abs() < tick { rig.move(tick) }

  // Nor can they show where in a tick the far side of the slack is (see NOTES.md).
  has_to_guess = rig.mechanism.joint * rig.outward() < 0 and slack % tick != 0
  rig.reach_switch()
  rig.wander(after)
  rig.home()
  report = rig.check_rows(guessed_ticks: if has_to_guess { 1 } else { 0 })
  expect has_to_guess or report.count("home, no ticks gained or lost") == 1
}

test "a pause in the log costs nothing while the joint is parked at home" (
  setup: Setup,
  before: List<Move>,
  ticks_into_slack: Small,
  after: List<Move>,
) {
  var rig = Rig(setup.without_gaps())
  rig.wander(before)
  rig.reach_switch()

  // The motor backs away from the joint, which stays on the switch.
  away = if rig.mechanism.side() == "forward" { -1 } else { 1 }
  ticks = min(ticks_into_slack, rig.mechanism.slack / rig.build.tick())
  rig.move(away * rig.outward() * ticks * rig.build.tick(), is_home: true)
  rig.pause()
  rig.move(0, is_home: true)
  rig.wander(after)
  rig.home()
  expect rig.check_rows().count("home, no ticks gained or lost") == 2
}

test "the ticks that an encoder really gained or lost are reported" (
  setup: Setup,
  trip: List<Move>,
  ticks: Few,
  is_gain: Bool,
) {
  var rig = Rig(setup.without_gaps())
  rig.wander(trip)
  rig.move(0, miscount: if is_gain { ticks } else { -ticks })
  rig.home()
  (_, report) = convert(rig.build.description("j"), rig.lines)
  expect report.contains("home, {if is_gain { "gained" } else { "lost" }} {ticks} tick")
}
