// A plain model of the position log and the report, for a robot with two joints. It models each
// joint by itself, so the program can't let one joint's rows disturb the other's.
import ./builds { Build, Mechanism, Small, SmallSigned, Width, convert }
import ./positions { Notation }

type Name = arm | lift

// `wait` is in eighths of a second, and each joint has its own clock.
data Entry {
  joint: Name,
  wait: Small,
  change: SmallSigned,
  is_home: Bool,
  follows_blank_line: Bool,
}

// What the model made of a sample. `drift` is how far a visit to a point found the count from
// home's, and `finding` is what's said of a visit to a wide switch.
data Outcome {
  line: Int,
  time: Text,
  status: Text,
  doubt: Text? = none,
  drift: Int? = none,
  finding: Text? = none,
  has_count: Bool = true,
}

// What either kind of switch is told of a sample. `resting` is where the joint was, if the switch
// was pressed at the last count and the counter reads the same.
data Seen { is_home: Bool, is_doubtful: Bool, is_trusted: Bool, resting: Mechanism? }

// A visit to a wide switch, its window, and how many trusted steps had been counted by then.
data Reference { time: Text, window: List<Int>, steps: Int }

type Model {
  name: Text,
  build: Build,
  width: Width?,
  notation: Notation,
  mechanism: Mechanism,
  milliseconds: Int = 0,
  count: Int = 0,
  waited: Int = 0,  // eighths of a second since that count
  was_home: Bool = false,
  strayed: List<Int> = [0],  // the motor's places since its slack was assumed, from where it was
  moves: List<Int> = [],  // the ticks of each step since the start or the last doubtful one
  rises: List<Int> = [],  // the joint's, since the last pressed sample
  has_paused_on_switch: Bool = false,  // since the last visit
  reference: Reference? = none,
  outcomes: List<Outcome> = [],
}

fn Model.new(name: Name, build: Build, width: Width?, notation: Notation) -> Model {
  Model { name: name.name, build, width, notation, mechanism: build.homed_mechanism() }
}

fn Model.signed_tick(self) -> Int { @build.tick() * @build.count_sign() }

fn Model.ticks(self) -> Int {
  (@mechanism.motor - @build.homed_mechanism().motor) / @signed_tick()
}

fn Model.distance(self, grains: Int) -> Text {
  if @notation == :exact { return @build.fraction_text(grains) }
  millionths = (2000 * grains.abs() + @build.thousandth()) / (2 * @build.thousandth())
  sign = if grains < 0 and millionths > 0 { "-" } else { "" }
  "{sign}{millionths / 1_000_000}.{(millionths % 1_000_000).zero_pad(6)}"
}

// Unlike samples, ticks are written without commas.
fn ticks_text(ticks: Int) -> Text { ticks.with_noun("tick").replace(",", "") }

// Turns the motor to a new count, and returns why that's doubtful, if it is.
fn Model.turn_to(edit self, count: Int) -> Text? {
  free = if @build.limits_motor { 0 } else { @mechanism.slack }
  allowed_in_eighths = @build.grains_per_second() * @waited + 8 * free

  // A motor that's about to tick gets its first tick for next to nothing.
  moves = List
    .filled_by(201, wraps => count - @count + (wraps - 100) * @build.counter_size())
    .filter(move => 8 * (move.abs() - 1) * @build.tick() < allowed_in_eighths)
  if moves is [only] {
    before = @mechanism.joint
    @mechanism.turn(only * @signed_tick())
    @moves.push(only)
    @rises.push(@mechanism.joint - before)
    @strayed.push(@strayed[@strayed.size - 1] + only * @signed_tick())
    return none
  }

  @mechanism.motor += (count - @count) * @signed_tick()
  @mechanism.joint = @mechanism.motor - @build.homed_mechanism().motor
  (@strayed, @moves, @reference) = ([0], [], none)
  if moves.is_empty() { "too fast" } else { "ambiguous gap" }
}

// A motor that's as far against the homing direction as it has been since its slack was assumed may
// have been pushing the joint that way. One that has reached the switch must have been.
fn Model.correct_assumed_slack(edit self) {
  places = @strayed.map(place => if @build.homes_forward { -place } else { place })
  if places.last() == places.max() and places.min() != places.max() {
    @mechanism.joint = @mechanism.motor + if @build.homes_forward { @mechanism.slack } else { 0 }
  }
}

// Shifts by whole ticks to be nearest home. A tie goes to the count that's further from 0.
fn Model.shift_home(edit self) {
  homed = @build.homed_mechanism()
  gap = @mechanism.joint - @mechanism.motor
  motor = List
      .filled_by(101, ticks => homed.motor + (ticks - 50) * @signed_tick())
      .min_by(place => ((place + gap).abs(), -(place - homed.motor).abs()))
    else panic("the list isn't empty")
  @mechanism = Mechanism { slack: homed.slack, motor, joint: motor + gap }
}

// Returns the drift, if the sample is a visit to a switch that's a point.
fn Model.visit_point(edit self, seen: Seen) -> Int? {
  if not seen.is_home or (@was_home and not seen.is_doubtful) { return none }
  counted = @ticks()
  if not seen.is_trusted { @correct_assumed_slack() }

  // A trusted count that's less than a tick from home may be true.
  if not seen.is_trusted or @mechanism.joint.abs() >= @build.tick() { @shift_home() }
  @mechanism = seen.resting else @mechanism
  counted - @ticks()
}

// Returns whether the count last changed forward, if a trusted step has changed it.
fn Model.came_forward(self) -> Bool? {
  (try @moves.last_where(move => move != 0)) * @signed_tick() > 0
}

// Lists the counts that put the motor less than a tick from somewhere that it may be.
fn Model.window(self, width: Width, came_forward: Bool?) -> List<Int> {
  (low, high) = @build.edges(width)
  (slack, tick) = (@mechanism.slack, @build.tick())
  step = (@moves.last() else 0).abs() * tick
  (least, most) = match came_forward {
    some(true) => (low, min(low + step, high))
    some(false) => (max(high - step, low) - slack, high - slack)
    none => (low - slack, high)
  }

  List
    .filled_by(101, index => index - 50)
    .filter(ticks => least - tick < @motor_at(ticks) < most + tick)
}

fn Model.motor_at(self, ticks: Int) -> Int {
  @build.homed_mechanism().motor + ticks * @signed_tick()
}

fn Model.place_in(edit self, window: [Int], came_forward: Bool?, is_trusted: Bool) {
  target = if is_trusted or window.has(@ticks()) { @ticks() } else { 0 }
  ticks = window.min_by(other => (other - target).abs()) else panic("a window isn't empty")
  play = match came_forward {
    some(true) => 0
    some(false) => @mechanism.slack
    none => @mechanism.joint - @mechanism.motor
  }

  @mechanism.motor = @motor_at(ticks)
  @mechanism.joint = @mechanism.motor + play
}

// Lists what may have been gained since the reference, by a joint that's now in this window.
fn Model.gains(self, reference: Reference, window: [Int]) -> List<Int> {
  counted = @moves[reference.steps..].sum()
  reference.window.flat_map(then => window.map(now => then + counted - now))
}

// The smallest possible gain or loss is more than the whole window's size.
fn Model.is_far_off(self, width: Width) -> Bool {
  whole = @window(width, came_forward: none)
  @gains(@reference else return false, whole).all(gain => gain.abs() > whole.size - 1)
}

// Returns what the report says of a visit to a wide switch.
fn Model.compare(edit self, window: [Int], time: Str) -> Text {
  this_visit = Reference { time, window, steps: @moves.size }
  reference = @reference else {
    @reference = this_visit
    placed = "placed to within {ticks_text(window.size - 1)}"
    last = @outcomes.last_where(outcome => outcome.finding is not none)
      else return "first visit, {placed}"
    return "can't tell what was gained or lost since {last.time} s, {placed}"
  }

  gains = @gains(reference, window)
  amounts = gains.map(gain => gain.abs()).sorted()
  (least, most) = (amounts[0], amounts[amounts.size - 1])
  if least > 0 or window.size < reference.window.size { @reference = this_visit }
  since = "since {reference.time} s"
  if least == 0 {
    return "no ticks gained or lost {since}, to within {ticks_text(most)}"
  }

  verb = if gains[0] > 0 { "gained" } else { "lost" }
  (near, far) = (@distance(least * @build.tick()), @distance(most * @build.tick()))
  if least == most {
    return "{verb} {ticks_text(most)} ({far} {@build.unit()}) {since}"
  }

  "{verb} {least} to {most} ticks ({near} to {far} {@build.unit()}) {since}"
}

// Returns what the report says, if the sample is a visit to a wide switch.
fn Model.visit_wide(edit self, seen: Seen, width: Width, time: Str) -> Text? {
  if seen.is_doubtful and seen.resting is not none { @has_paused_on_switch = true }
  if not seen.is_home { return none }
  has_turned = @rises.any(rise => rise > 0) and @rises.any(rise => rise < 0)
  @rises = []
  has_arrived = not seen.is_trusted or has_turned
  if not has_arrived and not @is_far_off(width) { return none }

  came_forward = if has_arrived and not @has_paused_on_switch { @came_forward() } else { none }
  @has_paused_on_switch = false
  window = @window(width, came_forward)
  @place_in(window, came_forward, seen.is_trusted)
  @mechanism = seen.resting else @mechanism
  @compare(window, time)
}

// Lets some eighths of a second pass, and returns the time as the log writes it.
fn Model.wait(edit self, eighths: Small) -> Text {
  @waited += eighths
  @milliseconds += 125 * eighths
  "{@milliseconds}e-3"
}

fn Model.status(self) -> Text { @outcomes.last()?.status else "unhomed" }

fn Model.place(self) -> Text {
  position = @distance(@build.home_grains() + @mechanism.joint)
  "{@ticks()},{@mechanism.side()},{position},{@build.unit()}"
}

// Returns the entry's line in the log of counts, and its row in the position log.
fn Model.add(edit self, entry: Entry, line: Int) -> (Text, Text) {
  time = @wait(entry.wait)
  count = (@count + entry.change).floor_mod(@build.counter_size())
  resting = if @was_home and count == @count { @mechanism } else { none }
  doubt = if @outcomes.any(outcome => outcome.has_count) { @turn_to(count) } else { none }
  var status = @status(), events = List<Text>()
  if doubt is some(label) {
    events.push(label)
    status = "uncertain"
  }

  seen = Seen {
    is_home: entry.is_home,
    is_doubtful: doubt is not none,
    is_trusted: status == "certain",
    resting,
  }

  var drift: Int? = none, finding: Text? = none
  if @width is some(width) {
    finding = @visit_wide(seen, width, time)
  } else {
    drift = @visit_point(seen)
  }

  if drift is not none or finding is not none {
    events.push("home")
    status = "certain"
  }

  (@count, @waited, @was_home) = (count, 0, entry.is_home)
  row = "{time},{@name},{@place()},{status},{events.join(" then ")}\n"
  @outcomes.push(Outcome { line, time, status, doubt, drift, finding })
  (@build.log_line(@name, @milliseconds, count, entry.is_home), row)
}

// The same, if the logger failed to read the entry's count.
fn Model.add_unread(edit self, entry: Entry, line: Int) -> (Text, Text) {
  time = @wait(entry.wait)
  status = @status()
  row = "{time},{@name},{@place()},{if status == "certain" { "held" } else { status }},no count\n"
  @outcomes.push(Outcome { line, time, status, has_count: false })
  ("{time},{@name},,{if entry.is_home { 1 } else { 0 }}", row)
}

// `so_far` ends with the visit.
fn Model.visit_text(self, so_far: [Outcome], drift: Int) -> Text {
  previous = so_far[..so_far.size - 1].find_last_where(outcome => outcome.drift is not none)
    else return "first visit"
  since = "since {so_far[previous].time} s"
  if so_far[previous + 1..].any(outcome => outcome.doubt is not none) {
    return "can't tell what was gained or lost {since}"
  }

  if drift == 0 { return "no ticks gained or lost {since}" }
  verb = if drift > 0 { "gained" } else { "lost" }
  distance = @distance(drift.abs() * @build.tick())
  "{verb} {ticks_text(drift.abs())} ({distance} {@build.unit()}) {since}"
}

fn Model.report(self) -> Text {
  uncertain = @outcomes.count(outcome => outcome.status == "uncertain")
  unhomed = @outcomes.count(outcome => outcome.status == "unhomed")
  unread = @outcomes.count(outcome => not outcome.has_count)
  ending = if unread == 0 { "" } else { ", {unread.with_commas()} with no count" }
  var report = "{@name} ({@build.fraction_text(@signed_tick())} {@build.unit()} a tick): "
    + "{@outcomes.size.with_noun("sample")}, {uncertain.with_commas()} uncertain, "
    + "{unhomed.with_commas()} unhomed{ending}\n"
  for index, outcome in @outcomes {
    start = "  {outcome.time} s (line {outcome.line})"
    if outcome.doubt is some(label) and @outcomes[index - 1].status != "uncertain" {
      report.add("{start}: {label}\n")
    }

    if outcome.drift is some(drift) {
      report.add("{start}: home, {@visit_text(@outcomes[..index + 1], drift)}\n")
    }

    if outcome.finding is some(finding) { report.add("{start}: home, {finding}\n") }
  }

  report
}

fn Model.description(self) -> List<Text> { @build.description(@name) + @build.switch_lines(@width) }

// `unread` says which entries lose their counts, as far as it goes.
fn check_log(arm: Model, lift: Model, entries: [Entry], unread: [Bool] = []) {
  var models = [arm, lift]
  var lines = List<Text>(), rows = List<Text>()
  for index, entry in entries {
    if entry.follows_blank_line { lines.push("") }

    edit model = models[Int(entry.joint)]
    line_number = lines.size + 2  // the header is line 1
    (line, row) = if unread.get(index) == true {
      model.add_unread(entry, line_number)
    } else {
      model.add(entry, line_number)
    }

    lines.push(line)
    rows.push(row)
  }

  converted = convert(arm.description() + lift.description(), lines, arm.notation)
  expect converted.0 == rows
  expect converted.1 == models[0].report() + models[1].report()
}

test "any log gives the rows and the report that a plain model does" (
  arm: Build,
  lift: Build,
  notation: Notation,
  entries: List<Entry>,
) {
  check_log(Model(:arm, arm, none, notation), Model(:lift, lift, none, notation), entries)
}

test "a log for a robot with wide switches gives what the plain model does" (
  arm: Build,
  lift: Build,
  widths: (Width, Width?),
  notation: Notation,
  entries: List<Entry>,
) {
  check_log(Model(:arm, arm, widths.0, notation), Model(:lift, lift, widths.1, notation), entries)
}

test "a log that has rows with no count gives what the plain model does" (
  arm: Build,
  lift: Build,
  width: Width,
  notation: Notation,
  rows: List<(Entry, Bool)>,
) {
  (entries, unread) = (rows.map(row => row.0), rows.map(row => row.1))
  check_log(Model(:arm, arm, width, notation), Model(:lift, lift, none, notation), entries, unread)
}

// Few of the steps above are trusted for long enough to compare several visits with one reference.
test "a log where every step is trusted gives what the plain model does" (
  drawn: Build,
  width: Width,
  trips: List<List<(SmallSigned, Bool, Bool)>>,
) {
  build = Build { ..drawn, extra_size: 12, speed: 48, limits_motor: true }
  entries = trips.flat_map(trip => trip.map(((change, is_home, _)) => Entry {
    joint: :arm,
    wait: 4,
    change,
    is_home,
    follows_blank_line: false,
  }))

  lift = Model(:lift, build, none, :exact)
  check_log(Model(:arm, build, width, :exact), lift, entries)

  // A row that loses its count takes no time here, so that the step across it is trusted too.
  unread = trips.flat_map(trip => trip.map(((_, _, is_unread)) => is_unread))
  hurried = List.filled_by(entries.size, at => Entry {
    ..entries[at],
    wait: if unread[at] { 0 } else { 4 },
  })

  check_log(Model(:arm, build, width, :exact), lift, hurried, unread)
  check_log(Model(:arm, build, none, :exact), lift, hurried, unread)
}
