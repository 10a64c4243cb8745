// Turns the lines of a log of counts into the rows of a position log, and a report.
import ./drive { CountOverflow }
import ./joint { Joint }
import ./mistake { Mistake }
import ./positions { Notation }
import ./report { JointReport }
import ./samples { LogReader, Row }
import ./tracker { BadSample, Reading, Tracker }

type JointState { tracker: Tracker, report: JointReport = JointReport() }

pub type Conversion { log: LogReader, states: Map<Text, JointState>, notation: Notation }

pub fn Conversion.new(joints: Map<Text, Joint>, notation: Notation) -> Conversion {
  states = Map.of(joints.values(), joint => (joint.name, JointState { tracker: Tracker(joint) }))
  Conversion { log: LogReader(), states, notation }
}

fn track(edit tracker: Tracker, row: Row) -> Reading {
  // Each row shows its joint's pose. One with no count never moves it, and is never shown as
  // certain.
  claim if succeeds { result.pose == tracker.pose }
  claim if succeeds and row.logged is :no_count(_) {
    result.pose == (old tracker).pose
      and positions.shown_status(result) != "certain"
      and not result.has_count
  }

  // A measurement is never shown as held.
  claim if succeeds and row.logged is :counted(_) {
    positions.shown_status(result) != "held" and result.has_count
  }

  match row.logged {
    :counted(sample) => tracker.add(sample)
    :no_count(nanoseconds) => tracker.hold(nanoseconds)
  } catch failure {
    counter = tracker.joint.counter
    message = match failure {
      BadSample(:count_out_of_range(count)) =>
        "the count {count} is outside its counter, {counter.low}..{counter.high}"
      BadSample(:time_runs_backward) => "the time {row.time} is before its last sample's"
      CountOverflow(_) => "the unwrapped count doesn't fit in 64 bits"
    }

    fail Mistake { line: row.line, message: "{row.joint}: {message}" }
  }
}

fn Conversion.add_row(edit self, row: Row) -> Text {
  // A row changes nothing about any other joint.
  claim every name: Text {
    name == row.joint or identical(@states.get(name), (old @states).get(name))
  }

  claim if fails Mistake(mistake) { mistake.line == row.line }

  edit state = @states.get(row.joint)
    else fail Mistake { line: row.line, message: "the robot has no joint named `{row.joint}`" }
  reading = track(edit state.tracker, row)
  state.report.add(row, reading, state.tracker.joint, @notation)
  positions.row(row.time, state.tracker.joint, reading, @notation)
}

// Takes a line with its ending, and returns its row in the position log if it has one.
pub fn Conversion.add_line(edit self, line: [u8]) -> Text? { @add_row(try @log.add_line(line)) }

pub fn Conversion.end(self) { @log.end() }

pub fn Conversion.report(self) -> Text {
  @states.map((_, state) => state.report.text(state.tracker.joint)).join("")
}
