// Reads the log of raw counts, a line at a time.
import csv
import decimal
import ./fraction { Fraction }
import ./mistake { Mistake }
import ./tracker { Sample }

// A row with no count gives only its time. What it says of the switch is ignored.
pub type Logged = counted(Sample) | no_count(nanoseconds: Int)

// `time` is as the log wrote it, so that the output's rows can be matched with the log's.
pub data Row { line: Int, time: Text, joint: Text, logged: Logged }

// Where the header put each column that's read. It may have others.
type Columns { width: Size, time: Size, joint: Size, count: Size, home: Size }

// A time, a name or a count that's cut short can pass for a whole one.
fn Columns.needs_line_ending(self) -> Bool {
  [@time, @joint, @count].any(column => column + 1 == @width)
}

pub type LogReader { lines: csv.LineReader, columns: Columns? = none }

pub fn LogReader.new() -> LogReader { LogReader { lines: csv.line_reader(',') } }

// Times are rounded to a nanosecond, since a logger that keeps them in floats writes such times as
// 0.30000000000000004.
fn read_nanoseconds(seconds: Str) -> Int? {
  if decimal.read(seconds, 9) is some(exact) { return exact }
  nanoseconds = (try Fraction.read(seconds)).mul(Fraction(1_000_000_000))
  Int.of(try nanoseconds.rounded())
}

// A tool that keeps whole numbers in floats writes 240 as 240.0.
fn without_zero_fraction(cell: Str) -> Str {
  (whole, some(fraction)) = cell.cut('.') else return cell
  is_zero = not fraction.is_empty() and fraction.bytes.all(digit => digit == '0')
  if is_zero and not whole.is_empty() { whole } else { cell }
}

fn LogReader.mistake(self, message: Str) -> Mistake { Mistake { line: @lines.line, message } }

fn LogReader.find_column(self, name: Str) -> Size {
  names = @lines.row.map(cell => cell.trim().lower_ascii())
  if names.count(other => other == name) > 1 { fail @mistake("two columns are named `{name}`") }
  names.find_where(other => other == name)
    else fail @mistake("the header has no column named `{name}`")
}

fn LogReader.read_header(self) -> Columns {
  Columns {
    width: @lines.row.size,
    time: @find_column("time"),
    joint: @find_column("joint"),
    count: @find_column("count"),
    home: @find_column("home"),
  }
}

fn LogReader.read_count(self, cell: Str) -> Int? {
  if cell.is_empty() { return none }
  without_zero_fraction(cell).to_int()
    else fail @mistake("the count `{cell}` isn't a signed 64-bit whole number")
}

fn LogReader.read_row(self, columns: Columns) -> Row {
  cells = @lines.row
  if cells.size != columns.width {
    fail @mistake("expected {columns.width} cells, as in the header, but found {cells.size}")
  }

  time = cells[columns.time].trim()
  nanoseconds = read_nanoseconds(time)
    else fail @mistake("the time `{time}` isn't a number of seconds within 292 years of 0")
  count = @read_count(cells[columns.count].trim())
  home = cells[columns.home].trim()
  is_home = match without_zero_fraction(home) {
    "1" => true
    "0" | "" => false
    else => fail @mistake("home has to be 0, 1 or empty, and not `{home}`")
  }

  logged: Logged = match count {
    some(number) => :counted(Sample { nanoseconds, count: number, is_home })
    none => :no_count(nanoseconds)
  }

  Row { line: @lines.line, time, joint: cells[columns.joint].trim(), logged }
}

// Drops the line's ending, and a byte-order mark at the start of the log. Python's csv module ends
// its lines in CR LF, which becomes CR CR LF in a file that's opened as text on Windows.
fn content(line: [u8], is_first: Bool) -> [u8] {
  rest = if is_first { line.strip_prefix("\u{feff}") else line } else { line }
  rest.strip_suffix("\r\r\n") else rest.strip_suffix("\r\n") else rest.strip_suffix("\n") else rest
}

type LineKind = blank | cells | malformed(csv.ErrorKind)

// Splits a line into cells, which it leaves in `@lines.row`.
fn LogReader.split_line(edit self, line: [u8]) -> LineKind {
  match @lines.add_line(content(line, is_first: @lines.line == 0)) {
    :row if @lines.row.all(cell => cell.is_blank()) => :blank
    :row => :cells
    // CSV lets a quoted cell run on, but it would swallow the rows below.
    :need_input if @lines.is_mid_row() => :malformed(:unclosed_quote)
    :need_input => :blank
    :invalid(reason) => :malformed(reason)
  }
}

// The header needs no line ending, since it has no rows below it to get wrong.
fn LogReader.may_be_cut_short(self, line: [u8]) -> Bool {
  not line.ends_with("\n") and @columns is some(columns) and columns.needs_line_ending()
}

// Takes a line with its ending, which the last may lack. A blank line or the header gives none.
pub fn LogReader.add_line(edit self, line: [u8]) -> Row? {
  kind = @split_line(line)
  if kind is :blank { return none }

  // A cut can leave a quote open or split a character. It's refused first, so that the message
  // names the cause and not one of those symptoms.
  if @may_be_cut_short(line) {
    fail @mistake("this row has no line ending, so it may be cut short")
  }

  if kind is :malformed(reason) { fail @mistake("{reason.message()}") }
  if @columns is some(columns) { return @read_row(columns) }
  @columns = @read_header()
  none
}

pub fn LogReader.end(self) {
  if @columns is none {
    fail Mistake { line: 1, message: "expected the header `time,joint,count,home`" }
  }
}
