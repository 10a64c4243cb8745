// A mistake in a file is refused with its own line, and no other.
import ./builds { Build }
import ./conversion { Conversion }
import ./mistake { Mistake }
import ./robot

const example_robot: [u8] = embed "../example/robot.txt"
const example_log: [u8] = embed "../example/counts.csv"
const lift_heading = 10  // the line where the second joint begins

// Changes one byte of the text, or cuts it off there.
fn damaged(text: [u8], index: Size, new_byte: u8?) -> List<u8> {
  var bytes = copy text
  if new_byte is some(byte) { bytes[index] = byte } else { bytes.truncate(index) }
  bytes
}

fn line_at(text: [u8], index: Size) -> Int { 1 + text[..index].count(byte => byte == '\n') }

fn lines_of(text: [u8]) -> List<List<u8>> { text.split('\n').map(line => copy line) }

fn mistake_in_description(description: [u8]) -> Mistake? {
  _ = robot.read_joints(description) catch mistake { return mistake }
  none
}

fn mistake_in_log(description: [u8], lines: [List<u8>]) -> Mistake? {
  var conversion = Conversion(robot.read_joints(description), :exact)
  for line in lines {
    _ = conversion.add_line(line) catch mistake { return mistake }
  }

  conversion.end() catch mistake { return mistake }
  none
}

// If the log is refused, it's sound above the line that's blamed, and not once that line is added.
fn check_log(description: [u8], log: [u8]) {
  lines = lines_of(log)
  mistake = mistake_in_log(description, lines) else return
  expect 1 <= mistake.line <= lines.size
  above = lines[..mistake.line - 1]
  expect above.all(line => line.trim().is_empty()) or mistake_in_log(description, above) is none
  expect mistake_in_log(description, lines[..mistake.line])?.line == mistake.line
}

// Returns the line to blame, if this damage to the example's description is a mistake.
fn line_to_blame(index: Size, new_byte: u8?, message: Str) -> Int {
  line = line_at(example_robot, index)

  // A setting that's missing is blamed on its joint's heading.
  if message.starts_with("this joint needs a line") {
    return if line < lift_heading { 1 } else { lift_heading }
  }

  // The settings under a heading that's now a comment belong to no joint, or to the wrong one.
  if new_byte == '#' and example_robot[index..].trim_start().starts_with("joint") {
    return line + 1
  }

  // The end of a line that's broken in two has no keyword. Its start has one, unless that's broken.
  start = lines_of(example_robot[..index + 1])[line - 1].trim_start()
  breaks_keyword = start.size > 1 and not start.has(' ')
  is_broken = new_byte == '\n' and not example_robot[index + 1..].starts_with("\n")
  if is_broken and not breaks_keyword { line + 1 } else { line }
}

fn check_damaged_description(index: Size, new_byte: u8?) {
  description = damaged(example_robot, index, new_byte)
  match mistake_in_description(description) {
    some(mistake) => expect mistake.line == line_to_blame(index, new_byte, mistake.message)
    none => check_log(description, example_log)
  }
}

test "a damaged file is converted, or refused with the right line" (position: u16, new_byte: u8?) {
  check_damaged_description(Int(position) % example_robot.size, new_byte)
  check_log(example_robot, damaged(example_log, Int(position) % example_log.size, new_byte))
}

test "a file that's cut off or gets punctuation anywhere is converted, or blames the right line" {
  set_time_limit(120s)
  new_byte: u8? = each(none, '\n', '\r', ' ', '#', ',', '"', '-', '.', '0', '9')
  for index in 0..example_robot.size { check_damaged_description(index, new_byte) }
  for index in 0..example_log.size {
    check_log(example_robot, damaged(example_log, index, new_byte))
  }
}

test "a byte that isn't UTF-8 is refused wherever it is, and so is a stray one in the log" {
  for index in 0..example_robot.size {
    mistake = mistake_in_description(damaged(example_robot, index, 0xb0))
    expect mistake?.line == line_at(example_robot, index)
  }

  stray: u8 = each(0xb0, '?')
  for index in 0..example_log.size {
    mistake = mistake_in_log(example_robot, lines_of(damaged(example_log, index, stray)))
    expect mistake?.line == line_at(example_log, index)
  }
}

table Spacing | after_line: Str {
  plain       | "\n"
  windows     | "\r\n"
  blank_line  | "\n \n"
  comments    | " # joint x\n# 90°\n"
}

test "a stray word is refused on its line, in any setting of any robot" (
  arm: Build,
  lift: Build,
  spacing: Spacing,
  position: u8,
) {
  var lines = arm.description("arm") + lift.description("lift")
  index = Int(position) % lines.size
  lines[index].add(" x")
  expected = 1 + index * spacing.after_line.count("\n")
  expect mistake_in_description(lines.join(spacing.after_line))?.line == expected
}
