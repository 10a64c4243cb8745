// A plain model of the position log and the report, for a robot with two joints. It models each
// joint by itself, so the program can't let one joint's rows disturb the other's.
import ./builds { Build, Mechanism, Small, convert }
import ./positions { Notation }

type Name = arm | lift

// `wait` is in eighths of a second, and each joint has its own clock.
data Entry { joint: Name, wait: Small, change: Small, is_home: Bool, follows_blank_line: Bool }

// What the model made of a sample. `drift` is how far a visit found the count from home's.
data Outcome { line: Int, time: Text, status: Text, doubt: Text?, drift: Int? }

type Model {
  name: Text,
  build: Build,
  notation: Notation,
  mechanism: Mechanism,
  milliseconds: Int = 0,
  count: Int = 0,
  was_home: Bool = false,
  strayed: List<Int> = [0],  // the motor's places since its slack was assumed, from where it was
  outcomes: List<Outcome> = [],
}

fn Model.new(name: Name, build: Build, notation: Notation) -> Model {
  Model { name: name.name, build, notation, mechanism: build.homed_mechanism() }
}

fn Model.signed_tick(self) -> Int { @build.tick() * @build.count_sign() }

fn Model.ticks(self) -> Int {
  (@mechanism.motor - @build.homed_mechanism().motor) / @signed_tick()
}

fn Model.distance(self, grains: Int) -> Text {
  if @notation == :exact { return @build.fraction_text(grains) }
  millionths = (2000 * grains.abs() + @build.thousandth()) / (2 * @build.thousandth())
  sign = if grains < 0 and millionths > 0 { "-" } else { "" }
  "{sign}{millionths / 1_000_000}.{(millionths % 1_000_000).zero_pad(6)}"
}

// Turns the motor to a new count, and returns why that's doubtful, if it is.
fn Model.turn_to(edit self, count: Int, wait: Small) -> Text? {
  free = if @build.limits_motor { 0 } else { @mechanism.slack }
  allowed_in_eighths = @build.grains_per_second() * wait + 8 * free

  // A motor that's about to tick gets its first tick for next to nothing.
  moves = List
    .filled_by(201, wraps => count - @count + (wraps - 100) * @build.counter_size())
    .filter(move => 8 * (move.abs() - 1) * @build.tick() < allowed_in_eighths)
  if moves is [only] {
    @mechanism.turn(only * @signed_tick())
    @strayed.push(@strayed[@strayed.size - 1] + only * @signed_tick())
    return none
  }

  @mechanism.motor += (count - @count) * @signed_tick()
  @mechanism.joint = @mechanism.motor - @build.homed_mechanism().motor
  @strayed = [0]
  if moves.is_empty() { "too fast" } else { "ambiguous gap" }
}

// A motor that's as far against the homing direction as it has been since its slack was assumed may
// have been pushing the joint that way. One that has reached the switch must have been.
fn Model.correct_assumed_slack(edit self) {
  places = @strayed.map(place => if @build.homes_forward { -place } else { place })
  if places.last() == places.max() and places.min() != places.max() {
    @mechanism.joint = @mechanism.motor + if @build.homes_forward { @mechanism.slack } else { 0 }
  }
}

// Shifts by whole ticks to be nearest home. A tie goes to the count that's further from 0.
fn Model.shift_home(edit self) {
  homed = @build.homed_mechanism()
  gap = @mechanism.joint - @mechanism.motor
  motor = List
      .filled_by(101, ticks => homed.motor + (ticks - 50) * @signed_tick())
      .min_by(place => ((place + gap).abs(), -(place - homed.motor).abs()))
    else panic("the list isn't empty")
  @mechanism = Mechanism { slack: homed.slack, motor, joint: motor + gap }
}

// Returns the entry's line in the log of counts, and its row in the position log.
fn Model.add(edit self, entry: Entry, line: Int) -> (Text, Text) {
  count = (@count + entry.change - 6).floor_mod(@build.counter_size())
  parked = if @was_home and entry.is_home and count == @count { @mechanism } else { none }
  doubt = if @outcomes.is_empty() { none } else { @turn_to(count, entry.wait) }
  var status: Text = @outcomes.last()?.status else "unhomed", drift: Int? = none
  var events = List<Text>()
  if doubt is some(label) {
    events.push(label)
    status = "uncertain"
  }

  if entry.is_home and (not @was_home or doubt is not none) {
    counted = @ticks()
    if status != "certain" { @correct_assumed_slack() }

    // A trusted count that's less than a tick from home may be true.
    if status != "certain" or @mechanism.joint.abs() >= @build.tick() { @shift_home() }
    @mechanism = parked else @mechanism
    (drift, status) = (counted - @ticks(), "certain")
    events.push("home")
  }

  (@milliseconds, @count, @was_home) = (@milliseconds + 125 * entry.wait, count, entry.is_home)
  time = "{@milliseconds}e-3"
  position = @distance(@build.home_grains() + @mechanism.joint)
  place = "{@ticks()},{@mechanism.side()},{position},{@build.unit()}"
  row = "{time},{@name},{place},{status},{events.join(" then ")}\n"
  @outcomes.push(Outcome { line, time, status, doubt, drift })
  (@build.log_line(@name, @milliseconds, count, entry.is_home), row)
}

// `so_far` ends with the visit.
fn Model.visit_text(self, so_far: [Outcome], drift: Int) -> Text {
  previous = so_far[..so_far.size - 1].find_last_where(outcome => outcome.drift is not none)
    else return "first visit"
  since = "since {so_far[previous].time} s"
  if so_far[previous + 1..].any(outcome => outcome.doubt is not none) {
    return "can't tell what was gained or lost {since}"
  }

  if drift == 0 { return "no ticks gained or lost {since}" }
  verb = if drift > 0 { "gained" } else { "lost" }
  distance = @distance(drift.abs() * @build.tick())
  "{verb} {drift.abs().with_noun("tick")} ({distance} {@build.unit()}) {since}"
}

fn Model.report(self) -> Text {
  uncertain = @outcomes.count(outcome => outcome.status == "uncertain")
  unhomed = @outcomes.count(outcome => outcome.status == "unhomed")
  var report = "{@name} ({@build.fraction_text(@signed_tick())} {@build.unit()} a tick): "
    + "{@outcomes.size.with_noun("sample")}, {uncertain} uncertain, {unhomed} unhomed\n"
  for index, outcome in @outcomes {
    start = "  {outcome.time} s (line {outcome.line})"
    if outcome.doubt is some(label) and @outcomes[index - 1].status != "uncertain" {
      report.add("{start}: {label}\n")
    }

    if outcome.drift is some(drift) {
      report.add("{start}: home, {@visit_text(@outcomes[..index + 1], drift)}\n")
    }
  }

  report
}

test "any log gives the rows and the report that a plain model does" (
  arm: Build,
  lift: Build,
  notation: Notation,
  entries: List<Entry>,
) {
  var models = [Model(:arm, arm, notation), Model(:lift, lift, notation)]
  var lines = List<Text>(), rows = List<Text>()
  for entry in entries {
    if entry.follows_blank_line { lines.push("") }

    // The header is line 1.
    (line, row) = models[Int(entry.joint)].add(entry, lines.size + 2)
    lines.push(line)
    rows.push(row)
  }

  converted = convert(arm.description("arm") + lift.description("lift"), lines, notation)
  expect converted.0 == rows
  expect converted.1 == models[0].report() + models[1].report()
}
