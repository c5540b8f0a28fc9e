import cli
import io
import system
import ./lot { Start, Weight }
import ./plan { Plan }
import ./report
import ./schedule { Job }
import ./trial
import ./verdict

const not_recommended: u8 = 1
const bad_input: u8 = 2
const output_lost: u8 = 3

// Compares push intervals for an apricot drying tunnel, and recommends the shortest that works.
// Exits with 1 if none of them does, or if a cart of the lot would leave outside the limits.
data Options {
  // a JSON file that describes the tunnel and the fruit, or - for standard input
  plan: cli.FileOrDash,

  // schedule a lot that weighs KG as it goes in (at least 1, and at most 1000 carts)
  lot: Text?,

  // with --lot, put the first N carts in together, or as many as fit (the default is 1)
  start: Text?,
}

Options is cli.Cli { plan as "PLAN", lot as "--lot KG", start as "--start N" }

fn stop(exit_code: u8, message: Str) -> u8 {
  io.report(exit_code, "apricot: {system.unquoted_line(message)}")
}

fn main() -> u8 {
  claim never uses Stdout except [cli.read, cli.report, compare, schedule_lot]
  claim compare.calls.size + schedule_lot.calls.size <= 1
  claim before compare(tried) {
    last plan.parse(_) returned given and identical(tried, given)
  }

  claim before schedule_lot(tried, kg, _) {
    (last plan.parse(_) returned given and identical(tried, given))
      and (last lot.parse_weight(_) returned asked and identical(kg, asked))
  }

  // The options are taken as they were given, and `--start` is never ignored.
  claim before schedule_lot(_, _, carts) {
    last cli.read<Options> returned read
      and if read.start is some(text) {
        last lot.parse_start(parsed) returned asked and parsed == text and carts == asked
      } else {
        carts == 1
      }
  }

  claim before compare { last cli.read<Options> returned read and read.start is none }
  claim before compare { lot.parse_weight never called }
  claim after plan.parse(_) returned _ { compare called or schedule_lot called }
  claim every compare(_) returned code { result == code }
  claim every schedule_lot(_, _, _) returned code { result == code }

  // Without a report there's no 0 or 1, except after `--help`.
  claim compare called or schedule_lot called or cli.report called or result == 2

  options = cli.read<Options>("apricot") catch e { return cli.report(e) }
  var start: Start = 1
  if options.start is some(text) {
    if options.lot is none {
      return stop(bad_input, "--start can only be used with --lot")
    }

    start = lot.parse_start(text) catch e { return stop(bad_input, e.message) }
  }

  var lot_kg: Weight? = none
  if options.lot is some(text) {
    lot_kg = lot.parse_weight(text) catch e { return stop(bad_input, e.message) }
  }

  given = plan.parse(io.reader_or_stdin(options.plan.path()).read_all()) catch e {
    return stop(bad_input, "{e}")
  }

  if lot_kg is some(kg) { schedule_lot(given, kg, start) } else { compare(given) }
}

// Simulates the plan, prints the report, and returns the exit code.
fn compare(given: Plan) -> u8 {
  claim result <= 3
  claim (result == 2) == (trial.run_all failed _)
  claim (result == 3) == (io.write_stdout failed _)
  claim if result == 2 { io.printed() == "" }
  claim if result <= 1 {
    any trial.run_all(tried) returned trials {
      identical(tried, given)
        and (result == 0) == (any each in trials { verdict.meets_limits(given.limits, each) })
        and io.printed() is some(out)
        and report.is_truthful(out, given, trials)
    }
  }

  trials = trial.run_all(given) catch e { return stop(bad_input, "{e}") }

  is_recommended = verdict.recommend(given.limits, trials) is not none
  print_report(report.write(given, trials), is_recommended)
}

// The same, and if an interval works, runs a lot of `kg` at the shortest such one.
fn schedule_lot(given: Plan, kg: Weight, start: Start) -> u8 {
  claim result <= 3
  claim (result == 2) == (lot.split failed _ or trial.run_all failed _ or schedule.run failed _)
  claim (result == 3) == (io.write_stdout failed _)
  claim if result == 2 { io.printed() == "" }

  // Nothing is simulated for a lot that's refused.
  claim before trial.run_all(tried) { lot.split returned _ and identical(tried, given) }

  // This lot runs, at the shortest workable interval and no other.
  claim schedule.run.calls.size <= 1
  claim before lot.split(weight, full_kg) {
    identical(weight, kg) and identical(full_kg, given.tunnel.cart_load_kg)
  }

  claim before schedule.run(job) {
    identical(job.plan, given)
      and job.start == start
      and (last lot.split returned shared and identical(job.loads, shared))
      and last trial.run_all returned trials
      and any best in trials {
        verdict.is_shortest_workable(given.limits, trials, best) and best.minutes == job.interval
      }
  }

  claim if result <= 1 {
    any trial.run_all returned trials {
      io.printed() is some(out)
        and if trials.any(each => verdict.meets_limits(given.limits, each)) {
          any schedule.run returned ran {
            (result == 0) == ran.meets_limits(given.limits)
              and report.is_truthful_of_lot(out, given, trials, ran)
          }
        } else {
          result == 1 and report.is_truthful(out, given, trials)
        }
    }
  }

  loads = lot.split(kg, given.tunnel.cart_load_kg) catch e { return stop(bad_input, e.message) }
  trials = trial.run_all(given) catch e { return stop(bad_input, "{e}") }

  chosen = verdict.recommend(given.limits, trials)
    else return print_report(report.write(given, trials), is_recommended: false)

  job = Job { plan: given, interval: chosen.minutes, loads, start }
  ran = schedule.run(job) catch e { return stop(bad_input, "{e}") }
  is_recommended = ran.carts_outside(given.limits) == 0
  print_report(report.write_lot(given, trials, ran), is_recommended)
}

// Returns the exit code.
fn print_report(text: Str, is_recommended: Bool) -> u8 {
  io.write_stdout(text) catch e { return stop(output_lost, "the report is incomplete: {e}") }

  if is_recommended { 0 } else { not_recommended }
}
