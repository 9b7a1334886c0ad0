// tiefall BALLOTS --seats N
import cli
import io
import system
import ./ballot_file
import ./election { Positive }
import ./report

// Follows every drawing of lots through a ranked-ballot election.
data Options {
  ballots: cli.FileOrDash,  // the file of ballots, or - for standard input
  seats: Positive,          // how many seats to fill
}

Options is cli.Cli { ballots as "BALLOTS", seats as "-s --seats N" }

fn run(options: Options) -> Text {
  file = io.reader_or_stdin(options.ballots.path()).read_all()
  report.write(ballot_file.parse(file, options.seats))
}

fn report_error(exit_code: u8, message: Str) -> u8 {
  io.report(exit_code, "tiefall: {system.unquoted_line(message)}")
}

fn main() -> u8 {
  options = cli.read<Options>("tiefall") catch e { return cli.report(e) }
  output = run(options) catch e {
    return match e {
      ballot_file.Problem(problem) => report_error(1, problem.message())
      io.Error(reason) => report_error(2, "{reason}")
    }
  }

  io.with_stdout(add => add(output)) catch e {
    return report_error(3, "the output is incomplete: {e}")
  }

  0
}
