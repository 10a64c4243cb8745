// These tests go from the text of both files to the text of the results.
import ./builds { convert }

test "the largest numbers are exact, and a count beyond them is refused" {
  description = """
    joint j
    encoder 1 ticks/turn
    counter -9223372036854775808..9223372036854775807
    screw 1e18 mm
    top_speed 6e10 motor_rpm
    home 1e30 mm
    """
  lines: List<Text> = ["-9e9,j,9223372036854775807,1", "0,j,-223372036854775809,0"]
  expect convert([description], lines).0[1]
    == "0,j,9000000000000000000,,9000001000000000000000000000000000000,mm,certain,\n"
  expect convert([description], lines + ["1e9,j,776627963145224191,0"]) fails Mistake {
    line: 4,
    message: "j: the unwrapped count doesn't fit in 64 bits",
  }
}

test "a thousand ticks are written without a comma" {
  description = "joint j\nencoder 1 ticks/turn\ncounter 0..39\ntop_speed 720 motor_rpm"
  lines = List.filled_by(
    168,
    at => "{5 * at}e-1,j,{(-6 * at).floor_mod(40)},{if at is 0 | 167 { 1 } else { 0 }}",
  )
  expect convert([description], lines).1.contains("home, lost 1002 ticks (360720 deg)")
}

test "a thousand samples are written with a comma" {
  description = "joint j\nencoder 1 ticks/turn\ncounter 0..39\ntop_speed 720 motor_rpm"
  lines = List.filled_by(2000, at => "{100 * at},j,{if at < 1000 { "" } else { "0" }},0")
  expect convert([description], lines + ["1e6,j,0,0"]).1
    .contains("2,001 samples, 1,000 uncertain, 1,001 unhomed, 1,000 with no count")
}
