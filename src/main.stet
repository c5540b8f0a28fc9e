import cli
import io
import system
import ./plan { Plan }
import ./report
import ./trial
import ./verdict

const no_workable_interval: u8 = 1
const bad_input: u8 = 2
const output_lost: u8 = 3

// Compares push intervals for an apricot drying tunnel, and recommends the shortest that works.
// Exits with 1 if none of them does.
data Options {
  // a JSON file that describes the tunnel and the fruit, or - for standard input
  plan: cli.FileOrDash,
}

Options is cli.Cli { plan as "PLAN" }

fn stop(exit_code: u8, message: Str) -> u8 {
  io.report(exit_code, "apricot: {system.unquoted_line(message)}")
}

fn main() -> u8 {
  claim never uses Stdout except [cli.read, cli.report, compare]
  claim compare.calls.size <= 1
  claim before compare(tried) {
    last plan.parse(_) returned given and identical(tried, given)
  }

  claim after plan.parse(_) returned _ { compare called }
  claim every compare(_) returned code { result == code }

  // Without a report there's no 0 or 1, except after `--help`.
  claim compare called or cli.report called or result == 2

  options = cli.read<Options>("apricot") catch e { return cli.report(e) }
  given = plan.parse(io.reader_or_stdin(options.plan.path()).read_all()) catch e {
    return stop(bad_input, "{e}")
  }

  compare(given)
}

// Simulates the plan, prints the report, and returns the exit code.
fn compare(given: Plan) -> u8 {
  claim result <= 3
  claim (result == 2) == (trial.run_all failed _)
  claim (result == 3) == (io.write_stdout failed _)
  claim if result == 2 { io.printed() == "" }
  claim if result <= 1 {
    any trial.run_all(tried) returned trials {
      identical(tried, given)
        and (result == 0) == (any each in trials { verdict.meets_limits(given.limits, each) })
        and io.printed() is some(out)
        and report.is_truthful(out, given, trials)
    }
  }

  trials = trial.run_all(given) catch e { return stop(bad_input, "{e}") }

  chosen = verdict.recommend(given.limits, trials)
  io.write_stdout(report.write(given, trials, chosen)) catch e {
    return stop(output_lost, "the report is incomplete: {e}")
  }

  if chosen is none { no_workable_interval } else { 0 }
}
