// These tests run the real main on a simulated machine.
import server/scenarios { CommandResult, run_command, start_command }
import ./samples { example, example_with }

const intervals = `"from_minutes": 30, "to_minutes": 60`

fn with_tool(scene: fn()) { scenarios.run(main, autostart: false, scene) }

// The example, with only the interval of 40 minutes, and one part of it replaced.
fn run_changed(part: Str, replacement: Str) -> CommandResult {
  changed =
    example_with(part, replacement).replace(intervals, `"from_minutes": 40, "to_minutes": 40`)
  run_command("-", input: changed)
}

test "a workable interval is recommended" with scenarios {
  set_time_limit(120s)
  with_tool(() => {
    scenarios.write_file(
      "plan.json",
      example_with(intervals, `"from_minutes": 35, "to_minutes": 45`),
    )
    stdout = """
      Push  Stay    small   medium    large  Peak  Output    Fuel  Fuel  Verdict
       min     h  % water  % water  % water    °C  kg/day  m3/day  m3/t
        35   5.8     22.1     24.7     26.9  61.5    9009   367.3  40.8  too wet: large
        40   6.7     19.6     22.4     24.8  62.1    7650   353.2  46.2  workable
        45   7.5     17.4     20.4     22.8  62.5    6624   340.4  51.4  too dry: small

      Recommended: push a cart every 40 minutes.
      That gives 7650 kg of dried fruit a day, for 353.2 m3 of fuel.
      Each cart loses 87.50 kg of water, and the air carries off 87.50 kg.

      """
    expect run_command("plan.json") == CommandResult { stdout }
  })
}

test "fruit that overheats isn't recommended, though it's dry enough" with scenarios {
  with_tool(() => {
    result = run_changed(`"max_fruit_celsius": 68`, `"max_fruit_celsius": 60`)
    expect result.exit_code == 1 and result.stderr == ""
    expect result.stdout.contains(
      "  too hot: small, medium, large\n\nNo interval that was tried is workable.\n"
    )
  })
}

fn refusal(message: Str) -> CommandResult {
  CommandResult { exit_code: 2, stderr: "apricot: {message}\n" }
}

test "bad input is refused with its reason" with scenarios {
  with_tool(() => {
    expect run_command("x") == refusal(`"x": no such file or folder`)
    expect run_command("").exit_code == 2
    expect run_command("-", input: "").exit_code == 2
    expect run_changed(`"places": 10`, `"places": -1`)
      == refusal(`"tunnel.places": must be at least 1`)
    expect run_changed(`"m3"`, `"m\u001b[2J"`)
      == refusal(`"heat.fuel_unit": can't be blank, or have control characters`)
  })
}

test "numbers too extreme to work with give an error, and no report" with scenarios {
  with_tool(() => {
    expect run_changed("9.6", "1e-310")
      == refusal("the totals are too large to work out. Look for an extreme number in the plan")
    unbalanced = run_changed("18000", "1e20")
    expect unbalanced.exit_code == 2 and unbalanced.stdout == ""
    expect unbalanced.stderr.starts_with("apricot: the water doesn't balance: ")
  })
}

test "a report that nobody reads ends with 3" with scenarios {
  with_tool(() => {
    scenarios.write_file(
      "plan.json",
      example_with(intervals, `"from_minutes": 60, "to_minutes": 60`),
    )
    process = start_command("plan.json")
    process.close_output()
    expect process.wait_for_exit(1m) == 3
  })
}

test "a damaged plan is read or refused, without a panic" (position: u16, new_byte: u8?) {
  var input = copy example
  index = Int(position) % input.size
  if new_byte is some(byte) { input[index] = byte } else { input.truncate(index) }
  _ = plan.parse(input) catch _ { return }
}
