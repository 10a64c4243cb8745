fn rows_of(text: Str) -> List<Row> {
  var reader = LogReader(), rows = List<Row>()
  var rest = text
  while not rest.is_empty() {
    size = min(rest.find_or_end('\n') + 1, rest.size)
    if reader.add_line(rest[..size]) is some(row) { rows.push(row) }
    rest = rest[size..]
  }

  reader.end()
  rows
}

fn mistake_in(text: Str) -> Text {
  _ = rows_of(text) catch mistake { return "{mistake.line}: {mistake.message}" }
  "none"
}

test "columns are found by name, and others are ignored" {
  sample = Sample { nanoseconds: 1_500_000_000, count: -7, is_home: true }
  expect rows_of("Home, note, count, joint, time\n\n1,\"a, b\", -7, wrist, 1.50\n")
    == [Row { line: 3, time: "1.50", joint: "wrist", logged: :counted(sample) }]
}

test "a count that's empty or blank is no count, whatever the switch reads" {
  (count, home) = (each("", "  ", "\t", `""`, `" "`), each("", "0", "1"))
  expect rows_of("time,joint,count,home\n2,wrist,{count},{home}")
    == [Row { line: 2, time: "2", joint: "wrist", logged: :no_count(2_000_000_000) }]
}

test "a line of spaces is blank" {
  rows = rows_of(" \ntime,joint,count,home\n \t\n0,a,1,0\n  ")
  expect rows.map(row => row.line) == [4]
}

test "a last row needs no line ending if its last column is `home`, or isn't read" {
  log = each(
    "time,joint,count,home\n0,a,1,1",
    "time,joint,home,count,note\n0,a,1,1,o",
    "time,joint,home,count,\n0,a,1,1,",
  )
  expect rows_of(log).size == 1 and rows_of(log) == rows_of("{log}\n")
}

test "a blank last line, or a header with no rows, needs no line ending" {
  expect rows_of("time,joint,home,count\n0,a,1,1\n ").size == 1
  expect rows_of("time,joint,home,count").is_empty()
}

test "a byte-order mark is dropped at the start of the log, and nowhere else" {
  expect rows_of("{"\u{feff}".repeat(each(1, 2))}time,joint,count,home\n0,a,1,1\n").size == 1
  expect mistake_in("time,joint,count,home\n\u{feff}0,a,1,1\n").starts_with("2: the time")
}

test "times are read to the nearest nanosecond" {
  expect read_nanoseconds("0.30000000000000004") == 300_000_000
  expect read_nanoseconds("0.7999999999999999") == 800_000_000
  expect read_nanoseconds("1.2e-05") == 12_000
  expect read_nanoseconds("1799337600.123456789") == 1_799_337_600_123_456_789
  expect read_nanoseconds("-2") == -2_000_000_000
  expect read_nanoseconds("1e10") is none
}

test "a mistake in the log names its line" {
  for (row, expected) in [
    ("0,a,1", "2: expected 4 cells, as in the header, but found 3"),
    ("nan,a,1,0", "2: the time `nan` isn't a number of seconds within 292 years of 0"),
    ("0,a,1.5,0", "2: the count `1.5` isn't a signed 64-bit whole number"),
    ("0,a,NaN,0", "2: the count `NaN` isn't a signed 64-bit whole number"),
    ("0,a,-,0", "2: the count `-` isn't a signed 64-bit whole number"),
    ("0,a,", "2: expected 4 cells, as in the header, but found 3"),
    (",a,,0", "2: the time `` isn't a number of seconds within 292 years of 0"),
    ("0,a,,yes", "2: home has to be 0, 1 or empty, and not `yes`"),
    ("0,a,1,\n1,a,1,yes", "3: home has to be 0, 1 or empty, and not `yes`"),
    ("0,\"a,1,0\n1,a,1,0", "2: a quote isn't closed"),
  ] {
    expect mistake_in("time,joint,count,home\n{row}") == expected
  }

  expect mistake_in("") == "1: expected the header `time,joint,count,home`"
  expect mistake_in("time,joint,count") == "1: the header has no column named `home`"
  expect mistake_in("time,Time,joint,count,home") == "1: two columns are named `time`"
}

// What people type in a column of notes.
table Note | text: Str | is_cell: Bool {
  empty    | ""        | true
  word     | `ok`      | true
  quoted   | `"a, b"`  | true
  escaped  | `"5"" x"` | true
  ditto    | `"`       | false
  opening  | `"a`      | false
  closing  | `b"`      | false
  reopened | `"a""`    | false
}

test "each line gets a row of its own, or the first that can't is refused" (
  heading: Note,
  notes: List<Note?>,
) {
  var lines: List<Text> = ["time,joint,count,home,{heading.text}"]
  for note in notes {
    lines.push(if note is some(typed) { "0,a,1,0,{typed.text}" } else { "" })
  }

  log = lines.join("\n")
  if ([some(heading)] + notes).find_where(note => note?.is_cell == false) is some(index) {
    expect mistake_in(log).starts_with("{index + 1}: ")
  } else {
    numbers = List.filled_by(notes.size, index => index + 2)
    expect rows_of(log).map(row => row.line) == numbers.filter(line => notes[line - 2] is not none)
  }
}

type ZeroCount = Int where 0 <= it <= 3

table Ending | text: Str {
  unix       | "\n"
  windows    | "\r\n"
  doubled    | "\r\r\n"
}

table Blank | text: Str {
  empty     | ""
  spaces    | "  "
  tab       | "\t"
  quoted    | `" "`
}

// How a tool may write a row. `zeros` follow a point in its count, and in its `home` cell.
data Spelling { blank_lines: List<List<Blank>>, zeros: (ZeroCount, ZeroCount), ending: Ending }

fn with_zeros(number: Int, zeros: ZeroCount) -> Text {
  if zeros == 0 { "{number}" } else { "{number}.{"0".repeat(zeros)}" }
}

// Adds the row to a log, after its blank lines.
fn Spelling.write(self, edit log: Text, row: Str) {
  for cells in @blank_lines {
    log.add(cells.map(cell => cell.text).join(",") + @ending.text)
  }

  log.add(row + @ending.text)
}

test "a log has the same samples, however a tool spells it" (
  header: Spelling,
  samples: List<(Int, Bool, Spelling)>,
) {
  var log = "", expected = List<Row>()
  header.write(edit log, "time,joint,home,count")
  for (count, is_home, spelling) in samples {
    home = with_zeros(if is_home { 1 } else { 0 }, spelling.zeros.1)
    spelling.write(edit log, "0,a,{home},{with_zeros(count, spelling.zeros.0)}")
    logged: Logged = :counted(Sample { nanoseconds: 0, count, is_home })
    expected.push(Row { line: log.count("\n"), time: "0", joint: "a", logged })
  }

  expect rows_of(log) == expected
}

test "near misses such as 1.5 and .0 aren't taken for a whole number, or for an empty cell" {
  cell =
    each("1.5", "1.", "1e0", "1e0.0", "1.0e0", "1.01", "1.10", "1.0.0", "1 .0", ".0", "-.0", ".")
  expect mistake_in("time,joint,count,home\n0,a,{cell},0\n")
    == "2: the count `{cell}` isn't a signed 64-bit whole number"
  expect mistake_in("time,joint,count,home\n0,a,0,{cell}\n")
    == "2: home has to be 0, 1 or empty, and not `{cell}`"
}

test "a row with anything in any cell isn't blank, and a stray CR ends no line" {
  row = each(",,,,x", ",,,0,", ",a,,,", "0,a,1,0,\r\r\r", "0,a,1,0,\r0,a,1,0,")
  expect mistake_in("time,joint,count,home,note\n{row}\n").starts_with("2: ")
}
