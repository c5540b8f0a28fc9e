import cli
import io
import system
import ./plan
import ./report
import ./trial
import ./verdict

const no_workable_interval: u8 = 1
const bad_input: u8 = 2
const output_lost: u8 = 3

// Compares push intervals for an apricot drying tunnel, and recommends the shortest that works.
// Exits with 1 if none of them does.
data Options {
  // a JSON file that describes the tunnel and the fruit, or - for standard input
  plan: cli.FileOrDash,
}

Options is cli.Cli { plan as "PLAN" }

fn stop(exit_code: u8, message: Str) -> u8 {
  io.report(exit_code, "apricot: {system.unquoted_line(message)}")
}

fn main() -> u8 {
  options = cli.read<Options>("apricot") catch e { return cli.report(e) }
  given = plan.parse(io.reader_or_stdin(options.plan.path()).read_all()) catch e {
    return stop(bad_input, "{e}")
  }

  trials = trial.run_all(given) catch e { return stop(bad_input, "{e}") }

  chosen = verdict.recommend(given.limits, trials)
  io.write_stdout(report.write(given, trials, chosen)) catch e {
    return stop(output_lost, "the report is incomplete: {e}")
  }

  if chosen is none { no_workable_interval } else { 0 }
}
