// These tests go from the text of both files to the text of the results.
import ./builds { convert }

// Changes one byte of the text, or cuts it off there.
fn damaged(text: [u8], position: u16, new_byte: u8?) -> Text {
  var bytes = copy text
  index = Int(position) % bytes.size
  if new_byte is some(byte) { bytes[index] = byte } else { bytes.truncate(index) }
  bytes.utf8_lossy()
}

const example_robot: [u8] = embed "../example/robot.txt"
const example_log: [u8] = embed "../example/counts.csv"

test "a damaged file is converted, or refused with a line" (position: u16, new_byte: u8?) {
  for (description, log) in [
    (damaged(example_robot, position, new_byte), example_log.utf8_lossy()),
    (example_robot.utf8_lossy(), damaged(example_log, position, new_byte)),
  ] {
    lines = log.lines().map(line => "{line}")
    _ = convert([description], lines.last_items(max(lines.size - 1, 0))) catch mistake {
      expect mistake.line >= 1
    }
  }
}

test "the largest numbers are exact, and a count beyond them is refused" {
  description = """
    joint j
    encoder 1 ticks/turn
    counter -9223372036854775808..9223372036854775807
    screw 1e18 mm
    top_speed 6e10 motor_rpm
    home 1e30 mm
    """
  lines: List<Text> = ["-9e9,j,9223372036854775807,1", "0,j,-223372036854775809,0"]
  expect convert([description], lines).0[1]
    == "0,j,9000000000000000000,,9000001000000000000000000000000000000,mm,certain,\n"
  expect convert([description], lines + ["1e9,j,776627963145224191,0"]) fails Mistake {
    line: 4,
    message: "j: the unwrapped count doesn't fit in 64 bits",
  }
}
