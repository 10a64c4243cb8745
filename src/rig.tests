// A simulated robot that keeps to its top speed, and whose encoder may miss ticks or add them.
import ./builds { Build, Few, Mechanism, Small, SmallSigned, Width }
import ./outputs { Comparison, ShownRow }

type Eighths = Int where 0 <= it <= 7

// The motor starts `phase` eighths of the way through a tick. It stops on any eighth of a tick,
// unless it `moves_whole_ticks`.
data Setup { build: Build, phase: Eighths, moves_whole_ticks: Bool }

// A drawn move of the motor, of up to six ticks either way.
data Jog { ticks: SmallSigned, eighths: Eighths }

// Where the robot really was at a sample: the ticks that had passed, and the joint's position.
// `miscount` is what the encoder had added by then.
data Truth { ticks: Int, grains: Int, miscount: Int }

type Rig {
  build: Build,
  phase: Eighths,
  stride: Int,  // the motor's shortest move, in grains
  mechanism: Mechanism,
  milliseconds: Int = 0,
  miscount: Int = 0,
  has_split_a_tick: Bool = false,
  lines: List<Text> = [],
  truths: List<Truth> = [],
}

// The rig starts at home, as if it had just homed.
fn Rig.new(setup: Setup) -> Rig {
  build = setup.build
  stride = build.tick() / if setup.moves_whole_ticks { 1 } else { 8 }
  var rig = Rig { build, phase: setup.phase, stride, mechanism: build.homed_mechanism() }
  rig.move(0, is_home: true)
  rig
}

// This is 1 if moving forward is against the homing direction, and otherwise -1.
fn Rig.outward(self) -> Int {
  if @build.homes_forward { -1 } else { 1 }
}

fn Rig.turned(self) -> Int { @mechanism.motor - @build.homed_mechanism().motor }

// Returns the true count for a motor that's at this place.
fn Rig.ticks_at(self, motor: Int) -> Int {
  turned = motor - @build.homed_mechanism().motor
  (turned * @build.count_sign() + @phase * @build.tick() / 8).floor_div(@build.tick())
}

// Turns the motor outward by some grains as fast as it may, and then logs a sample.
fn Rig.move(edit self, grains: Int, miscount: Int = 0, is_home: Bool = false) {
  (before, tick) = (@mechanism.joint, @build.tick())
  @mechanism.turn(grains * @outward())
  travel = if @build.limits_motor { grains } else { @mechanism.joint - before }
  @milliseconds += (1000 * (travel.abs() + miscount.abs() * tick)).ceil_div(
    @build.grains_per_second()
  )
  @miscount += miscount
  if grains % tick != 0 { @has_split_a_tick = true }
  ticks = @ticks_at(@mechanism.motor)
  @lines.push(@build.log_line("j", @milliseconds, ticks + @miscount, is_home))
  @truths.push(Truth {
    ticks,
    grains: @build.home_grains() + @mechanism.joint,
    miscount: @miscount,
  })
}

fn Rig.grains(self, jog: Jog) -> Int {
  tick = @build.tick()
  grains = min(jog.ticks * tick + jog.eighths * tick / 8, 6 * tick)
  grains - grains.floor_mod(@stride)
}

fn Rig.wander(edit self, jogs: [Jog]) {
  for jog in jogs { @move(@grains(jog)) }
}

// Turns by some grains, up to a tick at a time.
fn Rig.creep(edit self, grains: Int, ends_at_home: Bool) {
  most = max(@stride, @build.tick() * 7 / 8)
  var left = grains
  while left != 0 {
    step = left.clamp(-most, most)
    left -= step
    @move(step, is_home: ends_at_home and left == 0)
  }
}

// Backs off until the counts show that the slack has been crossed, and comes back to the switch.
fn Rig.home(edit self) {
  clear = (@mechanism.slack + 1).round_up(@stride) + @build.tick() - @stride
  @move(0)
  @creep(max(clear - @turned() * @outward(), 0), ends_at_home: false)
  @creep(-@turned() * @outward(), ends_at_home: true)
}

// Comes to the switch from the side that the joint is on, which may be the far one.
fn Rig.reach_switch(edit self) {
  @move(0)
  if @mechanism.joint == 0 { return @move(0, is_home: true) }
  motor = if @mechanism.joint > 0 { -@mechanism.slack } else { 0 }
  @creep((motor - @mechanism.motor) * @outward(), ends_at_home: true)
}

// The logger stops for long enough to leave an ambiguous gap.
fn Rig.pause(edit self) { @milliseconds += 1_000_000 }

// What was logged so far is thrown away.
fn Rig.restart_log(edit self) { (@lines, @truths) = ([], []) }

// Runs the program on what was logged. Returns the position log's rows, and the report.
fn Rig.convert(self, width: Width? = none) -> (List<ShownRow>, Text) {
  (rows, report) = builds.convert(@build.description("j") + @build.switch_lines(width), @lines)
  (rows.map(row => ShownRow.read(row)), report)
}

// A row that's marked certain has the true count. Its position is less than a tick from the true
// one, and is exactly that if the motor only ever stopped on whole ticks. Both may be off by
// `guessed_ticks` more. Returns the report.
fn Rig.check_rows(self, guessed_ticks: Int = 0) -> Text {
  (rows, report) = @convert()
  for index, row in rows {
    if row.status != "certain" { continue }
    expect (row.ticks - @truths[index].ticks).abs() <= guessed_ticks
    error = (@build.read_fraction(row.position) - @truths[index].grains).abs()
    expect error < if @has_split_a_tick { (1 + guessed_ticks) * @build.tick() } else { 1 }
  }

  report
}

// This has a large enough counter, and little enough slack, for no step to be ambiguous.
fn Setup.without_gaps(self) -> Setup {
  slack = if @build.is_worn { @build.slack / 4 } else { @build.slack }
  Setup { ..self, build: Build { ..@build, extra_size: 12, slack } }
}

test "a position that's marked certain is where the robot really was" (
  setup: Setup,
  trips: List<List<Jog>>,
) {
  var rig = Rig(setup)
  for trip in trips {
    rig.wander(trip)
    rig.home()
  }

  report = rig.check_rows()
  expect not report.contains("too fast")
  expect not report.contains("home, gained") and not report.contains("home, lost")
}

test "a sound encoder gains and loses nothing, from whichever side it reaches home" (
  setup: Setup,
  trips: List<List<Jog>>,
) {
  var rig = Rig(setup.without_gaps())
  for trip in trips {
    rig.wander(trip)
    rig.reach_switch()
  }

  report = rig.check_rows()
  expect report.contains(" 0 uncertain, 0 unhomed")
  expect report.count("home, no ticks gained or lost") == trips.size
}

test "a joint that's seen to reach the switch is placed truly, however the log lost track of it" (
  setup: Setup,
  is_on_far_side: Bool,
  ticks_away: Few,
  is_new_log: Bool,
  detour: List<Jog>?,
  after: List<Jog>,
) {
  var rig = Rig(setup.without_gaps())
  (tick, slack) = (rig.build.tick(), rig.mechanism.slack)

  // The joint is already on its way to the switch when the log loses track of it.
  side = if is_on_far_side { -1 } else { 1 }
  rig.creep(side * 12 * tick, ends_at_home: false)
  while rig.mechanism.joint.abs() >= (ticks_away + 1) * tick { rig.move(-side * tick) }
  if is_new_log { rig.restart_log() } else { rig.pause() }
  rig.move(0)
  rig.wander(detour else [])

  // The counts can't show which way a joint came if it came by less than a tick.
  while rig.mechanism.joint.abs() < tick { rig.move(tick) }

  // Nor can they show where in a tick the far side of the slack is (see README.md's limits).
  has_to_guess = rig.mechanism.joint * rig.outward() < 0 and slack % tick != 0
  rig.reach_switch()
  rig.wander(after)
  rig.home()
  report = rig.check_rows(guessed_ticks: if has_to_guess { 1 } else { 0 })
  expect has_to_guess or report.count("home, no ticks gained or lost") == 1
}

test "a pause in the log costs nothing while the joint is parked at home" (
  setup: Setup,
  before: List<Jog>,
  ticks_into_slack: Small,
  after: List<Jog>,
) {
  var rig = Rig(setup.without_gaps())
  rig.wander(before)
  rig.reach_switch()

  // The motor backs away from the joint, which stays on the switch.
  away = if rig.mechanism.side() == "forward" { -1 } else { 1 }
  ticks = min(ticks_into_slack, rig.mechanism.slack / rig.build.tick())
  rig.move(away * rig.outward() * ticks * rig.build.tick(), is_home: true)
  rig.pause()
  rig.move(0, is_home: true)
  rig.wander(after)
  rig.home()
  expect rig.check_rows().count("home, no ticks gained or lost") == 2
}

test "the ticks that an encoder really gained or lost are reported" (
  setup: Setup,
  trip: List<Jog>,
  ticks: Few,
  is_gain: Bool,
) {
  var rig = Rig(setup.without_gaps())
  rig.wander(trip)
  rig.move(0, miscount: if is_gain { ticks } else { -ticks })
  rig.home()
  (_, report) = rig.convert()
  expect report.contains("home, {if is_gain { "gained" } else { "lost" }} {ticks} tick")
}

// The logger failed to read the encoder for the latest sample.
fn Rig.lose_count(edit self) { @lines[@lines.size - 1] = "{@milliseconds}e-3,j,,0" }

// The motor may reverse unseen here, which can put the slack on the wrong side, but not the count.
test "a certain count is true, however far the robot went while its encoder was unread" (
  setup: Setup,
  jogs: List<(Jog, Bool)>,
) {
  var rig = Rig(setup)
  for (jog, is_unread) in jogs {
    rig.wander([jog])
    if is_unread { rig.lose_count() }
  }

  (rows, _) = rig.convert()
  for index, row in rows {
    expect not row.event.contains("too fast")
    if row.status == "certain" { expect row.ticks == rig.truths[index].ticks }
  }
}

type Slip = Int where -3 <= it <= 3  // in ticks

// The robot wanders, and its encoder may slip. Then it heads for its switch with steps as long as
// `pace`.
data Trip { pauses: Bool, jogs: List<Jog>, slip: Slip?, pace: Jog }

// What a move of the motor would do: the ticks that would pass, and where the joint would end.
data Forecast { ticks: Int, is_on_switch: Bool }

fn Rig.forecast(self, width: Width, grains: Int) -> Forecast {
  var after = copy @mechanism
  after.turn(grains * @outward())
  (low, high) = @build.edges(width)
  Forecast {
    ticks: @ticks_at(after.motor) - @ticks_at(@mechanism.motor),
    is_on_switch: low <= after.joint <= high,
  }
}

fn Rig.is_on_switch(self, width: Width) -> Bool { @forecast(width, grains: 0).is_on_switch }

// Returns 1 if the logged count last changed outward, -1 if inward, and 0 if it never has.
fn Rig.heading(self) -> Int {
  counts = @truths.map(truth => (truth.ticks + truth.miscount) * @build.count_sign() * @outward())
  latest = counts.last() else return 0
  (latest - (counts.last_where(count => count != latest) else latest)).sign()
}

// Moves past a switch that has a width. An arrival keeps to the terms of NOTES.md's rule 8: it has
// no miscount, and if the count last changed the other way, it goes far enough to tick.
fn Rig.pass(edit self, width: Width, grains: Int, miscount: Int = 0) {
  forecast = @forecast(width, grains)
  arrives = forecast.is_on_switch and not @is_on_switch(width)
  if arrives and forecast.ticks == 0 and @heading() == -grains.sign() {
    return @pass(width, grains + grains.sign() * @stride)
  }

  @milliseconds += 1  // so that each sample has a time of its own
  @move(grains, if arrives { 0 } else { miscount }, is_home: forecast.is_on_switch)
}

fn Rig.travel(edit self, width: Width, trip: Trip) {
  if trip.pauses { @pause() }
  for jog in trip.jogs { @pass(width, @grains(jog)) }
  if trip.slip is some(slip) { @pass(width, 0, miscount: slip) }
  side = (@mechanism.joint * @outward()).sign()
  pace = max(@grains(trip.pace).abs(), @stride)
  while not @is_on_switch(width) and (@mechanism.joint * @outward()).sign() == side {
    @pass(width, -side * pace)
  }
}

// Returns what the encoder had added by the sample that has this time.
fn Rig.miscount_at(self, time: Str) -> Int {
  index = @lines.find_where(line => line.starts_with("{time},")) else panic("a visit is a sample")
  @truths[index].miscount
}

// What was really gained or lost is within what each entry says.
fn Rig.check_gains(self, report: Str) {
  for entry in report.lines().filter_map(Comparison.read) {
    expect entry.least <= @miscount_at(entry.time) - @miscount_at(entry.since) <= entry.most
  }
}

// A count that was true stays true through any trusted step with no miscount, even at a visit.
fn Rig.check_true_counts(self, rows: [ShownRow]) {
  is_true = List.filled_by(rows.size, at => rows[at].ticks == @truths[at].ticks)
  for at in 1..rows.size {
    is_sound =
      @truths[at].miscount == @truths[at - 1].miscount and not rows[at].event.contains("gap")
    expect is_true[at] or not (is_true[at - 1] and is_sound)
  }
}

test "a wide switch brackets what was really gained or lost, and never changes a true count" (
  setup: Setup,
  width: Width,
  unlogged: List<Jog>?,
  trips: List<Trip>,
) {
  var rig = Rig(setup.without_gaps())
  if unlogged is some(jogs) {
    rig.wander(jogs)
    rig.restart_log()
    rig.pass(width, 0)
  }

  for trip in trips { rig.travel(width, trip) }
  (rows, report) = rig.convert(width)
  expect not report.contains("too fast")
  rig.check_gains(report)
  rig.check_true_counts(rows)
}

test "a wide switch finds a slip that's larger than both windows" (
  setup: Setup,
  width: Width,
  is_gain: Bool,
) {
  var rig = Rig(setup.without_gaps())
  tick = rig.build.tick()

  // Steps of a tick give windows of a tick.
  for miscount in [0, if is_gain { 3 } else { -3 }] {
    for _ in 0..12 { rig.pass(width, tick) }
    rig.pass(width, 0, miscount)
    for _ in 0..12 { rig.pass(width, -tick) }
  }

  (_, report) = rig.convert(width)
  expect report.contains("home, {if is_gain { "gained" } else { "lost" }} 2 to 4 ticks")
}

// The robot wanders with a sound encoder, which may be dead for the way back to the switch. There
// its belt skips by some ticks, for as many samples as `skips`.
data Outing { jogs: List<Jog>, is_dead: Bool, skip: SmallSigned, skips: Small }

fn Rig.go_out(edit self, width: Width, outing: Outing) {
  for jog in outing.jogs { @pass(width, @grains(jog)) }
  while not @is_on_switch(width) {
    grains = -@mechanism.joint.sign() * @outward() * @build.tick() / 8
    forecast = @forecast(width, grains)
    missed = if outing.is_dead { forecast.ticks } else { 0 }
    @move(grains, miscount: -missed, is_home: forecast.is_on_switch)
  }

  for _ in 0..outing.skips { @move(0, miscount: outing.skip, is_home: true) }
}

test "a joint on a wide switch is never shown far from it, whatever its encoder does" (
  setup: Setup,
  width: Width,
  outings: List<Outing>,
) {
  var rig = Rig(setup.without_gaps())
  for outing in outings { rig.go_out(width, outing) }
  (rows, report) = rig.convert(width)

  // The whole window is at most this large. A slip can hide in it, in the reference's window, and
  // in as much again, which is allowed for a late release.
  size = (rig.build.width_grains(width) + rig.mechanism.slack).ceil_div(rig.build.tick()) + 1
  errors = List.filled_by(rows.size, at => rows[at].ticks - rig.truths[at].ticks)
  for at in 1..rows.size {
    if not rig.lines[at].ends_with(",1") { continue }
    expect errors[at].abs() <= 3 * size

    // Nor is a larger slip put right without a word.
    slipped = errors[at - 1] + rig.truths[at].miscount - rig.truths[at - 1].miscount
    if slipped.abs() > 3 * size {
      line = at + 2  // the header is line 1
      expect report.contains("(line {line}): home, {if slipped > 0 { "gained" } else { "lost" }}")
    }
  }
}

// The switch reads as released at the end of a pause, and for these jogs, wherever the joint is.
// Some of the jogs follow another pause.
type Bounce = List<(Jog, Bool)>

fn Rig.bounce_after_pause(edit self, width: Width, bounce: Bounce) {
  @pause()
  @move(0)
  for (jog, pauses) in bounce {
    if pauses { @pause() }
    @milliseconds += 1
    @move(@grains(jog) / 4)
  }

  @pass(width, 0)
}

test "a switch that bounces after a pause blames no sound encoder, and changes no true count" (
  setup: Setup,
  width: Width,
  trips: List<(Trip, Bounce?)>,
) {
  var rig = Rig(setup.without_gaps())
  for (trip, bounce) in trips {
    rig.travel(width, trip)
    if bounce is some(jogs) and rig.is_on_switch(width) {
      rig.pass(width, 0)
      rig.bounce_after_pause(width, jogs)
    }
  }

  (rows, report) = rig.convert(width)
  rig.check_gains(report)
  rig.check_true_counts(rows)
}
