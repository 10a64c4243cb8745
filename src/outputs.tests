// Reads the position log and the report back, so that they can be compared with the truth.

pub data ShownRow { ticks: Int, position: Text, status: Text, event: Text }

// An entry of the report, which says that from `least` to `most` ticks were gained between two
// times. A loss is negative.
pub data Comparison { time: Text, since: Text, least: Int, most: Int }

fn whole(word: Str) -> Int { word.to_int() else panic("this isn't a whole number") }

pub fn ShownRow.read(row: Str) -> ShownRow {
  [_time, _joint, ticks, _slack, position, _unit, status, event] =
    row.trim_end().split(',').list() else panic("a row has eight cells")
  ShownRow { ticks: whole(ticks), position, status, event }
}

fn read_gains(finding: Str) -> (Int, Int)? {
  match finding.words().list() {
    ["no", .., "within", most, _] => (-whole(most), whole(most))
    ["gained", least, "to", most, ..] => (whole(least), whole(most))
    ["lost", least, "to", most, ..] => (-whole(most), -whole(least))
    ["gained", ticks, ..] => (whole(ticks), whole(ticks))
    ["lost", ticks, ..] => (-whole(ticks), -whole(ticks))
    else => none
  }
}

fn first_word(text: Str) -> Str { text.trim_start().cut(' ').0 }

// Returns none unless the line compares two visits to a wide switch.
pub fn Comparison.read(line: Str) -> Comparison? {
  finding = try line.cut_text("): home, ").1
  (least, most) = try read_gains(finding)
  since = finding.cut_text(" since ").1 else panic("a comparison says since when")
  Comparison { time: first_word(line), since: first_word(since), least, most }
}

// The rig skips a line that isn't read as a comparison, so it wouldn't notice if none were.
expect Comparison.read("  8 s (line 10): home, lost 1 to 7 ticks (1 to 7 deg) since 2 s")
  == Comparison { time: "8", since: "2", least: -7, most: -1 }

expect Comparison.read("  5 s (line 7): home, no ticks gained or lost since 2 s, to within 5 ticks")
  == Comparison { time: "5", since: "2", least: -5, most: 5 }
