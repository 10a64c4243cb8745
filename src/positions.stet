// Writes the position log.
import csv
import ./drive { PartsPerUnit }
import ./fraction { Fraction }
import ./joint { Joint }
import ./tracker { Reading }

pub const header = "time,joint,ticks,slack,position,unit,status,event\n"

pub type Notation = six_places | exact

const million = 1_000_000

// Returns the nearest number with six places, as its whole units and its millionths.
fn round_to_millionths(parts: i128, parts_per_unit: PartsPerUnit) -> (i128, Int) {
  require parts >= 0

  claim result.0 >= 0 and 0 <= result.1 < million
  claim -parts_per_unit
    < 2 * ((result.0 * million + result.1) * parts_per_unit - parts * million)
    <= parts_per_unit

  whole = parts / parts_per_unit
  millionths = (2 * million * (parts % parts_per_unit) + parts_per_unit) / (2 * parts_per_unit)
  if millionths == million { (whole + 1, 0) } else { (whole, Int(millionths)) }
}

pub fn Notation.distance(self, parts: i128, parts_per_unit: PartsPerUnit) -> Text {
  if self == :exact { return "{Fraction(parts, parts_per_unit)}" }
  (whole, millionths) = round_to_millionths(parts.abs(), parts_per_unit)
  sign = if parts < 0 and (whole, millionths) != (0, 0) { "-" } else { "" }
  "{sign}{whole}.{millionths.zero_pad(6)}"
}

// A certain position is only `held` in a row with no count, since that's no measurement.
pub fn shown_status(reading: Reading) -> Str {
  claim match (reading.status, reading.has_count) {
    (:certain, true) => result == "certain"
    (:certain, false) => result == "held"
    (:uncertain, _) => result == "uncertain"
    (:unhomed, _) => result == "unhomed"
  }

  if reading.status == :certain and not reading.has_count { "held" } else { reading.status.name }
}

fn event(reading: Reading) -> Text {
  if not reading.has_count { return "no count" }
  match (reading.doubt, reading.visit) {
    (none, none) => ""
    (none, some(_)) => "home"
    (some(doubt), none) => doubt.label
    (some(doubt), some(_)) => "{doubt.label} then home"
  }
}

pub fn row(time: Str, joint: Joint, reading: Reading, notation: Notation) -> Text {
  drive = joint.drive
  slack = drive.slack_at(reading.pose)
  var writer = csv.Writer.for_programs(',', line_ending: :lf)
  writer.write_cell(time)
  writer.write_cell(joint.name)
  writer.write_cell("{reading.pose.ticks}")
  writer.write_cell(if slack == :absent { "" } else { slack.name })
  writer.write_cell(notation.distance(drive.position(reading.pose), drive.parts_per_unit))
  writer.write_cell(joint.unit.name)
  writer.write_cell(shown_status(reading))
  writer.write_cell(event(reading))
  writer.take_text()
}

expect Notation.exact.distance(-10, 6) == "-5/3"
expect Notation.six_places.distance(-10, 6) == "-1.666667"
expect Notation.six_places.distance(9_999_995, 10_000_000) == "1.000000"
expect Notation.six_places.distance(-1, 2_000_000) == "-0.000001"
expect Notation.six_places.distance(-1, 2_000_001) == "0.000000"
