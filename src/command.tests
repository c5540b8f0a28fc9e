// Helpers for the tests that run the real main, on a simulated machine.
import json
import server/scenarios { CommandResult, run_command }
import ./main
import ./plan { Celsius, Intervals, Minutes, Plan }
import ./samples { example_plan }

pub fn with_tool(scene: fn()) { scenarios.run(main.main, autostart: false, scene) }

// Runs the command on a file that holds this text.
pub fn run_source(source: [u8], options: Str = "") -> CommandResult {
  var result = CommandResult {}
  with_tool(() => {
    scenarios.write_file("plan.json", source)
    result = run_command("{options} plan.json")
  })

  result
}

pub fn run_plan(given: Plan, options: Str = "") -> CommandResult {
  run_source(json.encode(given), options)
}

pub fn refusal(message: Str) -> CommandResult {
  CommandResult { exit_code: 2, stderr: "apricot: {message}\n" }
}

// The example with other temperatures, at other intervals.
pub fn plan_at(
  air: Celsius,
  fruit_limit: Celsius,
  from: Minutes,
  to: Minutes,
  step: Minutes,
) -> Plan {
  var changed = example_plan()
  changed.heat.air_celsius = air
  changed.limits.max_fruit_celsius = fruit_limit
  changed.intervals = Intervals { from_minutes: from, to_minutes: to, step_minutes: step }
  changed
}

// The example's table, from 35 to 45 minutes.
pub const example_table = """
  Push  Stay    small   medium    large  Peak  Output    Fuel  Fuel  Verdict
   min     h  % water  % water  % water    °C  kg/day  m3/day  m3/t
    35   5.8     22.1     24.7     26.9  61.5    9009   367.3  40.8  too wet: large
    40   6.7     19.6     22.4     24.8  62.1    7650   353.2  46.2  workable
    45   7.5     17.4     20.4     22.8  62.5    6624   340.4  51.4  too dry: small
  """
