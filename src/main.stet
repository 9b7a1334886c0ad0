// tiefall BALLOTS --seats N [--ties RULE] [--rounds [--lost NAME]... [--decimals N]]
import cli
import io
import system
import ./ballot_file
import ./decimals { Places }
import ./draws
import ./election { Positive, TieRule }
import ./replay
import ./report
import ./sheet

// Follows every drawing of lots through a ranked-ballot election.
data Options {
  ballots: cli.FileOrDash,  // the file of ballots, or - for standard input
  seats: Positive,          // how many seats to fill
  ties: TieRule = :lot,     // whether to look at the earlier rounds before drawing a lot
  rounds: Bool,             // show one count round by round, up to its next tie
  lost: List<Text>,         // with --rounds, who lost each lot so far, in order
  decimals: Places?,        // with --rounds, show votes to N decimal places
}
  where rounds or lost.is_empty(), "--lost needs --rounds",
    rounds or decimals is none, "--decimals needs --rounds"

Options is cli.Cli {
  ballots as "BALLOTS",
  seats as "-s --seats N",
  ties as "--ties RULE",
  lost as "--lost NAME",
  decimals as "--decimals N"
}

type LostOutput { reason: io.Error }

// The text is written out by the time this returns, even to a pipe or a file.
fn print(text: Str) {
  io.with_stdout(add => add(text)) catch reason { fail LostOutput { reason } }
}

fn run(options: Options) {
  // Following the draws can take very long, so the rounds never wait for it.
  claim before draws.follow_from(_) { not options.rounds or io.with_stdout returned _ }

  file = io.reader_or_stdin(options.ballots.path()).read_all()
  var election = ballot_file.parse(file, options.seats)
  election.tie_rule = options.ties
  if options.rounds {
    sheet.write(election, options.lost, options.decimals).print_with(print)
  } else {
    print(report.write(election))
  }
}

fn report_error(exit_code: u8, message: Str) -> u8 {
  io.report(exit_code, "tiefall: {system.unquoted_line(message)}")
}

fn main() -> u8 {
  options = cli.read<Options>("tiefall") catch e { return cli.report(e) }
  run(options) catch e {
    return match e {
      ballot_file.Problem(problem) => report_error(1, problem.message())
      replay.WrongLoser(wrong) => report_error(2, wrong.message())
      io.Error(reason) => report_error(2, "{reason}")
      LostOutput(lost) => report_error(3, "the output is incomplete: {lost.reason}")
    }
  }

  0
}
