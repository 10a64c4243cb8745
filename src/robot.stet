// Reads the file that describes a robot's joints.
import ./counter { Counter }
import ./design { Design, Output, Pair, SlackSize, TopSpeed }
import ./drive { Direction }
import ./fraction { Fraction }
import ./joint { Joint, Unit }
import ./mistake { Mistake }

// The stages of a drive may repeat, and the other settings may not.
table Keyword | is_stage: Bool | form: Str {
  joint       | false          | "joint NAME"
  encoder     | false          | "encoder N ticks/turn"
  counter     | false          | "counter LOW..HIGH [reversed]"
  gear        | true           | "gear DRIVING:DRIVEN"
  belt        | true           | "belt DRIVING:DRIVEN"
  screw       | true           | "screw PITCH mm [N starts]"
  linear_belt | true           | "linear_belt N teeth PITCH mm"
  top_speed   | false          | "top_speed N deg/s|mm/s|motor_rpm"
  slack       | false          | "slack N deg|mm|ticks"
  home        | false          | "home N deg|mm [moving forward|backward]"
  switch      | false          | "switch WIDTH deg|mm"
}

// A line that isn't blank, with the words that follow its keyword.
type Line { number: Int, keyword: Keyword, words: List<Text> }

fn Line.mistake(self, message: Str) -> Mistake { Mistake { line: @number, message } }

fn Line.malformed(self) -> Mistake { @mistake("expected `{@keyword.form}`") }

fn Line.decimal(self, word: Str) -> Fraction {
  Fraction.read(word) else fail @mistake("`{word}` isn't a number")
}

fn Line.positive(self, word: Str) -> Fraction {
  number = @decimal(word)
  if number.sign() <= 0 { fail @mistake("`{word}` has to be more than 0") }
  number
}

fn Line.whole(self, word: Str) -> Fraction {
  number = @positive(word)
  if not number.is_whole() { fail @mistake("`{word}` has to be a whole number") }
  number
}

fn Line.check_unit(self, word: Str, expected: Str) {
  if word != expected {
    fail @mistake("this joint needs `{expected}` here, and not `{word}`")
  }
}

fn Line.ticks_per_turn(self) -> Fraction {
  [ticks, "ticks/turn"] = @words else fail @malformed()
  @positive(ticks)
}

// Returns the counter, and whether it's reversed.
fn Line.counter(self) -> (Counter, Bool) {
  (range, is_reversed) = match @words {
    [range] => (range, false)
    [range, "reversed"] => (range, true)
    else => fail @malformed()
  }

  (first, some(last)) = range.cut_text("..") else fail @malformed()
  (some(low), some(high)) = (first.to_int(), last.to_int())
    else fail @mistake("the counter's ends have to be signed 64-bit whole numbers")
  if low >= high {
    fail @mistake("the counter's low end has to be below its high end")
  }

  (Counter { low, high }, is_reversed)
}

fn Line.pair(self) -> Pair {
  [ratio] = @words else fail @malformed()
  (driving, some(driven)) = ratio.cut(':') else fail @malformed()

  // Pulleys may be given by their diameters, but gears only by their teeth.
  if @keyword == :gear {
    Pair { driving: @whole(driving), driven: @whole(driven) }
  } else {
    Pair { driving: @positive(driving), driven: @positive(driven) }
  }
}

fn Line.output(self) -> Output {
  match (@keyword, @words) {
    (:screw, [pitch, "mm"]) => :screw(@positive(pitch), Fraction(1))
    (:screw, [pitch, "mm", starts, "starts"]) => :screw(@positive(pitch), @whole(starts))
    (:linear_belt, [teeth, "teeth", pitch, "mm"]) => :linear_belt(@whole(teeth), @positive(pitch))
    else => fail @malformed()
  }
}

fn Line.top_speed(self, unit: Unit) -> TopSpeed {
  [speed, written_unit] = @words else fail @malformed()
  if written_unit == "motor_rpm" { return :motor_rpm(@positive(speed)) }
  @check_unit(written_unit, "{unit.name}/s")
  :at_joint(@positive(speed))
}

fn Line.slack(self, unit: Unit) -> SlackSize {
  [amount, written_unit] = @words else fail @malformed()
  size = @decimal(amount)
  if size.sign() < 0 { fail @mistake("the slack can't be negative") }
  if written_unit == "ticks" { return :ticks(size) }
  @check_unit(written_unit, unit.name)
  :at_joint(size)
}

fn Line.home(self, unit: Unit) -> (Fraction, Direction) {
  (position, written_unit, homing) = match @words {
    [position, written_unit] => (position, written_unit, Direction.backward)
    [position, written_unit, "moving", direction] =>
      (position, written_unit, Direction.from_name(direction) else fail @malformed())
    else => fail @malformed()
  }

  @check_unit(written_unit, unit.name)
  (@decimal(position), homing)
}

fn Line.switch_width(self, unit: Unit) -> Fraction {
  [width, written_unit] = @words else fail @malformed()
  @check_unit(written_unit, unit.name)
  @positive(width)
}

// A `joint` line, and the settings under it.
type Section { heading: Line, lines: List<Line> = [] }

fn Section.find(self, keyword: Keyword) -> Line? {
  @lines.first_where(line => line.keyword == keyword)
}

fn Section.required(self, keyword: Keyword) -> Line {
  @find(keyword) else fail @heading.mistake("this joint needs a line `{keyword.form}`")
}

fn Section.stages(self) -> (List<Pair>, Output) {
  var pairs = List<Pair>(), output = Output.rotary
  for line in @lines.filter(line => line.keyword.is_stage) {
    if output is not :rotary {
      fail line.mistake("no stage can follow a screw or a linear belt")
    }

    if line.keyword is :gear | :belt { pairs.push(line.pair()) } else { output = line.output() }
  }

  (pairs, output)
}

fn Section.design(self) -> Design {
  [name] = @heading.words else fail @heading.malformed()
  (pairs, output) = @stages()
  unit = output.unit()
  (counter, is_reversed) = @required(:counter).counter()
  (home, homing) = if @find(:home) is some(line) {
    line.home(unit)
  } else {
    (Fraction(0), Direction.backward)
  }

  Design {
    name,
    counter,
    is_reversed,
    ticks_per_turn: @required(:encoder).ticks_per_turn(),
    pairs,
    output,
    top_speed: @required(:top_speed).top_speed(unit),
    slack: if @find(:slack) is some(line) { line.slack(unit) } else { :ticks(Fraction(0)) },
    home,
    homing,
    switch_width: if @find(:switch) is some(line) { line.switch_width(unit) } else { none },
  }
}

fn read_line(number: Int, text: Str) -> Line? {
  words = text.cut('#').0.words().map(word => "{word}")
  first = try words.first()
  keyword = Keyword.from_name(first) else {
    known = Keyword.all.map(each_keyword => each_keyword.name).join(", ")
    fail Mistake { line: number, message: "`{first}` isn't one of {known}" }
  }

  Line { number, keyword, words: words[1..] }
}

fn read_sections(text: Str) -> List<Section> {
  var sections = List<Section>()
  for index, line_text in text.trim_prefix("\u{feff}").lines() {
    line = read_line(index + 1, line_text) else continue
    if line.keyword == :joint {
      sections.push(Section { heading: line })
      continue
    }

    edit section = sections.last() else fail line.mistake("expected `joint NAME` first")
    if not line.keyword.is_stage and section.find(line.keyword) is some(earlier) {
      fail line.mistake("`{line.keyword.name}` was already given on line {earlier.number}")
    }

    section.lines.push(line)
  }

  sections
}

fn decoded(bytes: [u8]) -> Str {
  bytes.utf8() else {
    index = bytes.split('\n').list().find_where(line => line.utf8() is none)
      else panic("lines of UTF-8 make a file of UTF-8")
    fail Mistake { line: index + 1, message: "this line isn't UTF-8 text" }
  }
}

// Returns the joints by name, in the order that they're described.
pub fn read_joints(description: [u8]) -> Map<Text, Joint> {
  var joints = Map<Text, Joint>()
  for section in read_sections(decoded(description)) {
    joint = section.design().joint()
      else fail section.heading.mistake("this joint's numbers have too many digits to stay exact")
    if joints.has(joint.name) {
      fail section.heading.mistake("there's already a joint named `{joint.name}`")
    }

    joints[joint.name] = joint
  }

  if joints.is_empty() { fail Mistake { line: 1, message: "expected `joint NAME`" } }
  joints
}
