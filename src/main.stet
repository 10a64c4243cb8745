// unwind ROBOT LOG [--out FILE] [--exact]
import cli
import io
import streams
import system
import ./conversion { Conversion }
import ./mistake { Mistake }
import ./positions
import ./robot

// Turns wrapping encoder counts into exact joint positions.
data Options {
  robot: cli.File,  // describes each joint
  log: cli.File,    // a CSV file with the columns time, joint, count and home
  out: cli.File?,   // save the position log here, and print only the report
  exact: Bool,      // write distances as fractions, and not to six places
}

Options is cli.Cli { robot as "ROBOT", log as "LOG", out as "-o --out FILE" }

// The only way that a file is changed is by a save in `run`, which is all or nothing.
claim never uses files except [files.read, io.save_or_print]
claim never uses files except [files.read, run]

// Each holds the message for the user.
type Failure = mistake(Text) | bad_file(Text)

fn mistake_in(file: cli.File, mistake: Mistake) -> Failure {
  :mistake("{file.text()}:{mistake.line}: {mistake.message}")
}

fn refuse_to_replace(input: Path, out: Path) {
  if io.is_same_file(out, input) { fail Failure.bad_file("--out would replace an input") }
}

// The report keeps out of the position log's way.
fn print_report(report: Str, is_log_on_stdout: Bool) {
  if not is_log_on_stdout { return io.write_stdout(report) }
  if Stderr.write(report) is :failed(_) { fail Failure.bad_file("the report couldn't be written") }
}

fn run(options: Options) {
  // Nothing is saved until it's known not to be one of the inputs.
  claim before io.save_or_print(saved, _) {
    if saved is some(out) {
      io.is_same_file(out, options.robot.path()) returned false
        and io.is_same_file(out, options.log.path()) returned false
    }
  }

  if options.out is some(out) {
    refuse_to_replace(options.robot.path(), out.path())
    refuse_to_replace(options.log.path(), out.path())
  }

  description = io.read(options.robot.path())
  joints = robot.read_joints(description) catch mistake { fail mistake_in(options.robot, mistake) }

  var conversion = Conversion(joints, if options.exact { :exact } else { :six_places })
  var log = io.reader(options.log.path()), lines = streams.LineReader.new(system.no_limit)
  io.save_or_print(options.out?.path(), add => {
    add(positions.header)
    while lines.next(() => log.next()) {
      if conversion.add_line(lines.line_with_ending()) is some(row) { add(row) }
    }

    conversion.end()
  }) catch Mistake(mistake) {
    fail mistake_in(options.log, mistake)
  }

  print_report(conversion.report(), is_log_on_stdout: options.out is none)
}

fn report_error(exit_code: u8, message: Str) -> u8 {
  io.report(exit_code, "unwind: {system.unquoted_line(message)}")
}

fn main() -> u8 {
  options = cli.read<Options>("unwind") catch e { return cli.report(e) }
  run(options) catch failure {
    return match failure {
      Failure(:mistake(message)) => report_error(1, message)
      Failure(:bad_file(message)) => report_error(2, message)
      io.Error(error) => report_error(2, error.unquoted())
      streams.LineTooLong(_) => panic("the log's lines are read with no limit")
    }
  }

  0
}
